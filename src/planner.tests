import ./cutting { Portion }
import ./meat { Cut, Unit }
import ./samples {
  bone, pattern, break_lamb, chop, in_cooler, into_chops, into_mince, into_roast, lamb, loin, march,
  mince, order, roast, some_of, trim,
}

const usual_patterns: List<Pattern> = [into_chops, into_roast, into_mince, break_lamb]

fn shop_with(supplies: [Lot], orders: [Order], patterns: [Pattern] = usual_patterns) -> Shop {
  Shop {
    today: march(1),
    carcass_cuts: Set.of([lamb.id]),
    patterns: copy patterns,
    supplies: copy supplies,
    orders: orders.sorted_by(each => each.day),
  }
}

// Each step that cuts, as its pattern's id and the grams that go in.
fn Proposal.cuts(self) -> List<(Int, Int)> {
  @plan.steps.filter_map(step => {
    :cut(pattern_id, _) = step.purpose else return none
    (pattern_id, Int(step.amount.grams))
  })
}

fn Proposal.spare_grams(self, cut: Cut) -> Int {
  var total = 0
  for at, lot in @plan.lots {
    if lot.meat.cut_id == cut.id { total += @plan.left[at].grams }
  }

  total
}

fn Proposal.fills_everything(self) -> Bool { @shortfalls.all((_, short) => short == 0) }

const whole_lamb = in_cooler(1, some_of(lamb, 10_000, 1))
const one_loin = in_cooler(2, some_of(loin, 2000, 1))

test "with no orders, nothing is cut" {
  expect propose(shop_with([whole_lamb, one_loin], [])).plan.steps.is_empty()
}

test "chops come from the tray, then from a loin, and last from a carcass" {
  stock = [whole_lamb, one_loin, in_cooler(3, some_of(chop, 800, 4))]
  expect propose(shop_with(stock, [order(1, chop, 4, :pieces)])).cuts().is_empty()
  expect propose(shop_with(stock, [order(1, chop, 12, :pieces)])).cuts() == [(into_chops.id, 2000)]
  expect propose(shop_with(stock, [order(1, chop, 13, :pieces)])).cuts()
    == [(into_chops.id, 2000), (break_lamb.id, 10_000), (into_chops.id, 2000)]
}

test "one loin can't be both chops and a roast, so the order that's due first gets it" {
  orders = [order(1, chop, 8, :pieces, day: 3), order(2, roast, 1, :pieces, day: 2)]
  proposal = propose(shop_with([one_loin], orders))
  expect proposal.cuts() == [(into_roast.id, 2000)]
  expect proposal.shortfalls[1] == 8 and proposal.shortfalls[2] == 0
}

test "one order's trimmings become another's mince, and only as much as it needs" {
  proposal =
    propose(shop_with([one_loin], [order(1, chop, 8, :pieces), order(2, mince, 147, :grams)]))
  expect proposal.cuts() == [(into_chops.id, 2000), (into_mince.id, 150)]
  expect proposal.fills_everything() and proposal.spare_grams(trim) == 50
}

test "an order by weight gets whole chops" {
  proposal =
    propose(shop_with([in_cooler(1, some_of(chop, 800, 4))], [order(1, chop, 401, :grams)]))
  expect proposal.fills_everything() and proposal.spare_grams(chop) == 200
}

test "the oldest meat that lasts until the order's day goes first" {
  tubs = [9, 2, 3].map(day => in_cooler(day, some_of(trim, 500), use_by_day: day))
  plan = propose(shop_with(tubs, [order(1, trim, 600, :grams, day: 3)])).plan
  expect plan.left.map(left => left.grams) == [400, 500, 0]
}

test "spare chops that won't keep for a later order aren't promised to it" {
  for (day, short) in [(5, 0), (6, 4)] {
    orders = [order(1, chop, 4, :pieces), order(2, chop, 4, :pieces, day)]
    expect propose(shop_with([one_loin], orders)).shortfalls[2] == short
  }
}

test "a scrap too small to grind doesn't hide the tub behind it" {
  tubs = [in_cooler(1, some_of(trim, 1), use_by_day: 2), in_cooler(2, some_of(trim, 1000))]
  expect propose(shop_with(tubs, [order(1, mince, 980, :grams)])).cuts() == [(into_mince.id, 1000)]
}

test "what a pattern leaves of its own input isn't put through it again" {
  sift = pattern(9, some_of(trim, 1000), [some_of(mince, 1), some_of(trim, 999)])
  shop = shop_with(
    [in_cooler(1, some_of(trim, 2_000_000))],
    [order(1, mince, 2_000_000, :grams)],
    [sift],
  )
  expect propose(shop).cuts() == [(sift.id, 2_000_000)]
}

// ## Looking ahead

const shoulder = Cut { id: 8, kind: :cut }
const one_shoulder = in_cooler(3, some_of(shoulder, 3000, 1))

const roll_shoulder =
  pattern(5, some_of(shoulder, 3000, 1), [some_of(roast, 1500, 1), some_of(bone, 1400)])

test "the roast comes from the shoulder when a later order needs the loin" {
  orders = [order(1, roast, 1, :pieces), order(2, chop, 8, :pieces, day: 2)]
  shop = shop_with([one_loin, one_shoulder], orders, usual_patterns + [roll_shoulder])
  expect propose(shop).cuts() == [(roll_shoulder.id, 3000), (into_chops.id, 2000)]
  expect not propose(shop, effort: 0).fills_everything()

  // Nor is a carcass broken to make up for the wrong choice.
  expect propose(Shop { ..shop, supplies: shop.supplies + [whole_lamb] }).spare_grams(lamb)
    == 10_000
}

test "a carcass is divided the way that leaves the least unsold" {
  saddle = pattern(6, some_of(lamb, 10_000, 1), [
    some_of(loin, 2000, 1),
    some_of(roast, 4000, 1),
    some_of(bone, 3900),
  ])

  for (second, pattern_id) in [
    (order(2, bone, 2000, :grams), saddle.id),
    (order(2, trim, 2000, :grams), break_lamb.id),
  ] {
    orders = [order(1, loin, 1, :pieces), order(3, roast, 1, :pieces), second]
    proposal = propose(shop_with([whole_lamb], orders, usual_patterns + [saddle]))
    expect proposal.fills_everything() and proposal.cuts()[0] == (pattern_id, 10_000)
  }
}

// ## Any shop

const all_cuts: List<Cut> = [lamb, loin, chop, roast, trim, bone, mince, shoulder]

type CutIndex = Int where 0 <= it < 8
type Day = Int where 1 <= it <= 8
type Weight = Int where 1 <= it <= 2_000_000
type Count = Int where 1 <= it <= 12

data AnyMeat { cut: CutIndex, grams: Weight, pieces: Count }
data AnyPattern { input: CutIndex, pieces: Count, outputs: [AnyMeat; 3], loss: Weight }
data AnyOrder { meat: AnyMeat, unit: Unit, day: Day }
data AnyShop { patterns: List<AnyPattern>, stock: List<(AnyMeat, Day)>, orders: List<AnyOrder> }

fn AnyMeat.portion(self) -> Portion { portion_of(@cut, @grams, @pieces) }

fn portion_of(index: CutIndex, grams: Int, pieces: Count) -> Portion {
  cut = all_cuts[index]
  some_of(cut, grams, if cut.kind.is_counted { min(pieces, grams) } else { 0 })
}

fn AnyShop.shop(self) -> Shop {
  var shop = shop_with([], [])
  for at, each in @patterns {
    input =
      portion_of(each.input, each.outputs.sum(output => output.grams) + each.loss, each.pieces)
    shop.patterns.push(pattern(10 + at, input, each.outputs.map(output => output.portion())))
  }

  for id, (stocked, day) in @stock { shop.supplies.push(in_cooler(id, stocked.portion(), day)) }
  for id, each in @orders {
    wanted = each.meat.portion()
    unit = if wanted.amount.is_counted() { each.unit } else { Unit.grams }
    shop.orders.push(order(id, wanted.cut, wanted.amount.measured_in(unit), unit, each.day))
  }

  shop.orders.sort_by(each => each.day)
  shop
}

const test_effort = 200_000

test "an order's shortfall is just what the plan doesn't give it" (any_shop: AnyShop) {
  shop = any_shop.shop()
  proposal = propose(shop, test_effort)
  for each in shop.orders {
    given = proposal.plan.steps
      .filter(step => step.order == each and step.purpose == :hand_over)
      .map(step => step.amount.measured_in(each.unit))
    expect proposal.shortfalls[each.id] == max(each.quantity - given.sum(), 0)
    expect given.sum() - (given.last() else 0) < each.quantity
  }
}

test "no order is cut for or left short while the cooler has its cut to spare" (any_shop: AnyShop) {
  shop = any_shop.shop()
  Proposal { plan, shortfalls } = propose(shop, test_effort)
  for each in shop.orders {
    is_cut_for = plan.steps.any(step => step.order == each and step.purpose is :cut(_, _))
    if not is_cut_for and shortfalls[each.id] == 0 { continue }
    for at, lot in shop.supplies {
      expect lot.meat.cut_id != each.cut_id
        or lot.meat.use_by < each.day
        or plan.left[at].is_empty()
    }
  }
}

test "nothing is cut unless some of it is used" (any_shop: AnyShop) {
  plan = propose(any_shop.shop(), test_effort).plan
  for at, step in plan.steps {
    expect step.purpose == :hand_over
      or plan.steps.any(later => plan.lots[later.lot].origin == :step(at))
  }
}

test "looking ahead never makes a plan worse, wherever it stops" (any_shop: AnyShop, effort: u16) {
  shop = any_shop.shop()
  expect cost_with(shop, effort) <= cost_with(shop, 0)
}

fn cost_with(shop: Shop, effort: Int) -> Cost {
  proposal = propose(shop, effort)
  cost_of(proposal.plan, proposal.shortfalls.values(), shop)
}
