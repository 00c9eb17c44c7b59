import ./samples {
  chop, in_cooler, into_chops, into_mince, into_roast, loin, march, order, pattern, piece,
  shop_with, some_of, trim,
}

const four_chops = order(1, chop, 4, :pieces, day: 2)
const a_loin = Amount { grams: 2000, pieces: 1 }

fn chops(count: Quantity) -> Amount { Amount { grams: 200 * count, pieces: count } }

fn with_loins(grams: Grams, count: Quantity, use_by_day: Int = 10) -> Plan {
  loins = in_cooler(7, some_of(loin, grams, count), use_by_day)
  Plan.new(shop_with([loins], [four_chops], [into_chops, into_roast, into_mince]))
}

test "cutting a loin makes lots that an order can draw on" {
  var plan = with_loins(2001, 1)
  plan.cut([Draw { lot: 0, amount: plan.left[0] }], 0, into_chops.id)
  plan.hand_over(1, chops(4), 0)
  expect plan.left.map(left => left.grams) == [0, 800, 200, 180]
  expect plan.steps[0].purpose == :cut(into_chops.id, 21)
  expect plan.lots[1].meat.use_by == march(6) and plan.lots[2].meat.use_by == march(10)
}

test "an order is short by what it isn't handed, whatever is cut for it" {
  var plan = with_loins(2000, 1)
  plan.cut([Draw { lot: 0, amount: a_loin }], 0, into_chops.id)
  expect plan.short(0) == 4
  plan.hand_over(1, chops(3), 0)
  expect plan.short(0) == 1
  plan.hand_over(1, chops(2), 0)
  expect plan.short(0) == 0
}

test "two loins in one lot may go to two patterns, and the odd gram isn't lost" {
  var plan = with_loins(4001, 2)
  plan.cut([Draw { lot: 0, amount: plan.left[0].split(1).0 }], 0, into_chops.id)
  plan.cut([Draw { lot: 0, amount: plan.left[0].split(1).0 }], 0, into_roast.id)
  expect plan.steps.map(step => step.amount.grams) == [2000, 2001] and plan.left[0].is_empty()
}

test "a loin is on offer until it's cut or out of date" {
  var plan = with_loins(2000, 1, use_by_day: 2)
  expect plan.offers(0, a_loin, march(2)) and not plan.offers(0, a_loin, march(3))
  plan.cut([Draw { lot: 0, amount: a_loin }], 0, into_chops.id)
  expect not plan.offers(0, a_loin, march(2))
  expect plan.offers(1, chops(8), march(2)) and not plan.offers(1, chops(8), march(1))
}

test "a loin is only cut by one of the shop's patterns for loins" {
  plan = with_loins(2000, 1)
  expect plan.pattern_for(0, into_roast.id)?.id == into_roast.id
  expect plan.pattern_for(0, into_mince.id) is none and plan.pattern_for(0, 99) is none
}

test "only whole loins that are there are on offer" {
  (grams, pieces) = each((0, 0), (2000, 0), (4000, 1), (3999, 2), (4001, 2), (4000, 3))
  expect not with_loins(4000, 2).offers(0, Amount { grams, pieces }, march(2))
}

test "some of a lot's pieces are only on offer at their share of its weight" {
  (grams, pieces) = each((1, 1), (1999, 1), (2002, 1), (5000, 1), (3999, 2), (4003, 2))
  expect not with_loins(6002, 3).offers(0, Amount { grams, pieces }, march(2))
}

test "a lot's odd grams go one to a piece, in what's taken and in what's left" {
  plan = with_loins(6002, 3)
  for (grams, pieces) in [(2000, 1), (2001, 1), (4001, 2), (4002, 2), (6002, 3)] {
    expect plan.offers(0, Amount { grams, pieces }, march(2))
  }

  expect not plan.offers(0, Amount { grams: 4000, pieces: 2 }, march(2))
}

// ## Pooling

const tie = pattern(5, some_of(loin, 4000, 2), [some_of(chop, 3000, 1), some_of(trim, 800)])

// Two lots of a loin each, and a tub.
fn with_lots() -> Plan {
  lots = [piece(7, loin, 2000, 3), piece(8, loin, 2000, 9), in_cooler(9, some_of(trim, 2000), 9)]
  Plan.new(shop_with(lots, [four_chops], [tie]))
}

fn Plan.all_of(self, lots: [Int]) -> Draws { lots.map(lot => Draw { lot, amount: @left[lot] }) }

test "pooled lots give what their total does, and nothing outlasts the earliest" {
  var plan = with_lots()
  plan.cut(plan.all_of([0, 1]), 0, tie.id)
  expect plan.left.map(left => left.grams) == [0, 0, 2000, 3000, 800]
  expect plan.steps[0].purpose == :cut(tie.id, 200)
  expect plan.lots[3..].all(lot => lot.meat.use_by == march(3))
}

test "lots are only pooled if they're of one cut and in date, each listed once, earliest first" {
  plan = with_lots()
  expect plan.offers_all(plan.all_of([0, 1]), march(3))
  expect not plan.offers_all(plan.all_of([0, 1]), march(4))
  expect not plan.offers_all(plan.all_of(each([1, 0], [0, 0], [1, 2])), march(3))
}
