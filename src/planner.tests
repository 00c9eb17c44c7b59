import ./meat { Cut }
import ./samples {
  break_lamb, chop, in_cooler, into_chops, into_mince, into_roast, lamb, loin, march, mince, order,
  roast, some_of, trim,
}

const usual_patterns: List<Pattern> = [into_chops, into_roast, into_mince, break_lamb]

fn shop_with(supplies: [Lot], orders: [Order], patterns: [Pattern] = usual_patterns) -> Shop {
  Shop {
    today: march(1),
    carcass_cuts: Set.of([lamb.id]),
    patterns: copy patterns,
    supplies: copy supplies,
    orders: copy orders,
  }
}

// Each step that cuts, as its pattern's id and the grams that go in.
fn Proposal.cuts(self) -> List<(Int, Int)> {
  @plan.steps.filter_map(step => {
    :cut(pattern_id, _) = step.purpose else return none
    (pattern_id, Int(step.amount.grams))
  })
}

fn Proposal.spare_grams(self, cut: Cut) -> Int {
  var total = 0
  for at, lot in @plan.lots {
    if lot.meat.cut_id == cut.id { total += @plan.left[at].grams }
  }

  total
}

fn Proposal.fills_everything(self) -> Bool { @shortfalls.all((_, short) => short == 0) }

const whole_lamb = in_cooler(1, some_of(lamb, 10_000, 1))
const one_loin = in_cooler(2, some_of(loin, 2000, 1))

test "with no orders, nothing is cut" {
  expect propose(shop_with([whole_lamb, one_loin], [])).plan.steps.is_empty()
}

test "chops come from the tray, then from a loin, and last from a carcass" {
  stock = [whole_lamb, one_loin, in_cooler(3, some_of(chop, 800, 4))]
  expect propose(shop_with(stock, [order(1, chop, 4, :pieces)])).cuts().is_empty()
  expect propose(shop_with(stock, [order(1, chop, 12, :pieces)])).cuts() == [(into_chops.id, 2000)]
  expect propose(shop_with(stock, [order(1, chop, 13, :pieces)])).cuts()
    == [(into_chops.id, 2000), (break_lamb.id, 10_000), (into_chops.id, 2000)]
}

test "one loin can't be both chops and a roast, so the order that's due first gets it" {
  orders = [order(1, chop, 8, :pieces, day: 3), order(2, roast, 1, :pieces, day: 2)]
  proposal = propose(shop_with([one_loin], orders))
  expect proposal.cuts() == [(into_roast.id, 2000)]
  expect proposal.shortfalls[1] == 8 and proposal.shortfalls[2] == 0
}

test "one order's trimmings become another's mince, and only as much as it needs" {
  proposal =
    propose(shop_with([one_loin], [order(1, chop, 8, :pieces), order(2, mince, 147, :grams)]))
  expect proposal.cuts() == [(into_chops.id, 2000), (into_mince.id, 150)]
  expect proposal.fills_everything() and proposal.spare_grams(trim) == 50
}

test "an order by weight gets whole chops" {
  proposal =
    propose(shop_with([in_cooler(1, some_of(chop, 800, 4))], [order(1, chop, 401, :grams)]))
  expect proposal.fills_everything() and proposal.spare_grams(chop) == 200
}

test "the oldest meat that lasts until the order's day goes first" {
  tubs = [9, 2, 3].map(day => in_cooler(day, some_of(trim, 500), use_by_day: day))
  plan = propose(shop_with(tubs, [order(1, trim, 600, :grams, day: 3)])).plan
  expect plan.left.map(left => left.grams) == [400, 500, 0]
}

test "spare chops that won't keep for a later order aren't promised to it" {
  for (day, short) in [(5, 0), (6, 4)] {
    orders = [order(1, chop, 4, :pieces), order(2, chop, 4, :pieces, day)]
    expect propose(shop_with([one_loin], orders)).shortfalls[2] == short
  }
}

test "a scrap too small to grind doesn't hide the tub behind it" {
  tubs = [in_cooler(1, some_of(trim, 1), use_by_day: 2), in_cooler(2, some_of(trim, 1000))]
  expect propose(shop_with(tubs, [order(1, mince, 980, :grams)])).cuts() == [(into_mince.id, 1000)]
}
