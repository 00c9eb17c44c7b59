import ./samples { chop, in_cooler, into_chops, into_roast, loin, march, order, some_of }

const four_chops = order(1, chop, 4, :pieces, day: 2)

fn with_loins(grams: Grams, count: Quantity, use_by_day: Int = 10) -> Plan {
  var plan = Plan.new()
  plan.supply(in_cooler(7, some_of(loin, grams, count), use_by_day))
  plan
}

test "cutting a loin makes lots that an order can draw on" {
  var plan = with_loins(2001, 1)
  plan.cut(0, 1, four_chops, into_chops)
  plan.hand_over(1, 4, four_chops)
  expect plan.left.map(left => left.grams) == [0, 800, 200, 180]
  expect plan.steps[0].purpose == :cut(into_chops.id, 21)
  expect plan.lots[1].meat.use_by == march(6) and plan.lots[2].meat.use_by == march(10)
}

test "two loins in one lot may go to two patterns, and the odd gram isn't lost" {
  var plan = with_loins(4001, 2)
  plan.cut(0, 1, four_chops, into_chops)
  plan.cut(0, 1, four_chops, into_roast)
  expect plan.steps.map(step => step.amount.grams) == [2000, 2001] and plan.left[0].is_empty()
}

test "a loin is on offer until it's cut or out of date" {
  var plan = with_loins(2000, 1, use_by_day: 2)
  expect plan.offers(0, 1, march(2)) and not plan.offers(0, 1, march(3))
  plan.cut(0, 1, four_chops, into_chops)
  expect not plan.offers(0, 1, march(2))
  expect plan.offers(1, 8, march(2)) and not plan.offers(1, 8, march(1))
}
