import ./drawn_shops { Count, Day }
import ./meat { Cut, Quantity, Unit }
import ./models { expect_nothing_to_spare }
import ./plan { Lot, Order }
import ./planner { propose }
import ./reading {
  count_cut, fills_everything, plan_trim, sources, spare_grams, steps_cut, surplus,
}
import ./samples {
  bone_leg, break_with_trim, chop, chop_with_trim, fore, grind, in_cooler, into_roast, lamb, leg,
  loin, march, mince, order, pattern, piece, roast, roast_loin, shop_with, some_of, trim,
  trim_patterns,
}

const two_lambs: List<Lot> = [piece(1, lamb, 20_000), piece(2, lamb, 20_000)]
const mince_and_legs: List<Order> = [order(1, mince, 1200, :grams), order(2, leg, 3, :pieces)]

test "a loin isn't chopped for trimmings that another order's lamb leaves" {
  plan = plan_trim(two_lambs, each(mince_and_legs, mince_and_legs.reversed()))
  expect trim_patterns.map(used => count_cut(plan, used)) == [2, 0, 1200]
  expect spare_grams(plan, loin) == 4 * 1400 and spare_grams(plan, trim) == 800
}

test "an old loin is spared even if that takes fresher trimmings" {
  plan = plan_trim([piece(1, lamb, 20_000, 6), piece(2, lamb, 20_000, 10)], mince_and_legs)
  expect trim_patterns.map(used => count_cut(plan, used)) == [2, 0, 1200]
  expect surplus(plan, trim) == [(800, march(10))]
}

test "no loin is chopped for an order that needs a second lamb's trimmings anyway" {
  plan = plan_trim(two_lambs, [order(1, trim, 1900, :grams)])
  expect trim_patterns.map(used => count_cut(plan, used)) == [2, 0, 0]
  expect spare_grams(plan, trim) == 100
}

test "a step that's still needed chops one loin and not two" {
  plan = plan_trim(two_lambs, [order(1, mince, 2200, :grams)])
  expect trim_patterns.map(used => count_cut(plan, used)) == [2, 1, 2200]
  expect spare_grams(plan, trim) == 60
}

test "a lamb isn't broken to spare a loin" {
  plan = plan_trim(two_lambs, [order(1, mince, 1200, :grams)])
  expect trim_patterns.map(used => count_cut(plan, used)) == [1, 1, 1200]
  expect spare_grams(plan, lamb) == 20_000
}

test "a second lamb of one lot isn't broken while the first's legs and loins would do" {
  pair = in_cooler(1, some_of(lamb, 40_000, 2))
  plan = plan_trim([pair], [order(1, mince, 6000, :grams)], trim_patterns + [bone_leg])
  expect count_cut(plan, break_with_trim) == 1
}

test "trimmings that won't keep don't spare a loin" {
  stock = [piece(1, lamb, 20_000, 2), piece(2, loin, 1400, 7)]
  plan = plan_trim(stock, [order(1, leg, 1, :pieces), order(2, mince, 200, :grams, day: 4)])
  expect sources(plan) == [(march(1), :lot(1)), (march(4), :lot(2)), (march(4), :step(1))]
}

test "trimmings that aren't ready don't spare a loin" {
  orders = [order(1, mince, 1200, :grams), order(2, leg, 3, :pieces, day: 2)]
  expect count_cut(plan_trim(two_lambs, orders), chop_with_trim) == 1
}

test "a spared loin is free for a later order, whole or cut" {
  later = order(3, each(loin, roast), 4, :pieces, day: each(1, 2))
  plan = plan_trim(two_lambs, mince_and_legs + [later], trim_patterns + [roast_loin])
  expect count_cut(plan, chop_with_trim) == 0
}

test "a spared loin spares the lamb that a later order would have needed" {
  lambs = two_lambs + [piece(3, lamb, 20_000)]
  later = order(3, loin, 4, :pieces, day: each(1, 2))
  expect spare_grams(plan_trim(lambs, mince_and_legs + [later]), lamb) == 20_000
}

test "an old loin isn't spared with fresh trimmings that a later order needs" {
  stock = [piece(1, lamb, 20_000, 2), piece(2, lamb, 20_000, 10)]
  later = [order(3, loin, 2, :pieces, day: 5), order(4, trim, 1000, :grams, day: 6)]
  plan = propose(shop_with(stock, mince_and_legs + later, trim_patterns))
  expect fills_everything(plan) and count_cut(plan, chop_with_trim) == 1
}

test "a loin that's spared today is chopped on the day that its chops are due" {
  orders = [order(1, trim, 1731, :grams), order(2, chop, 4, :pieces, day: 2)]
  expect sources(plan_trim(two_lambs, orders))
    == [(march(1), :lot(1)), (march(1), :lot(2)), (march(2), :step(0))]
}

test "today's work is all listed before tomorrow's, though some is redone after that's planned" {
  plan = plan_trim(two_lambs, mince_and_legs + [order(3, mince, 500, :grams, day: 2)])
  days = sources(plan).map(((day, _)) => day)
  expect days.is_sorted()

  today = steps_cut(plan)[..days.count(day => day == march(1))]
  expect today.count(cut => cut == (break_with_trim.id, 20_000)) == 2
  expect today.filter(((id, _)) => id == grind.id).sum(((_, grams)) => grams) == 1200
  expect steps_cut(plan)[today.size..].sum(((_, grams)) => grams) == 500
}

test "an old lamb that's spared stands in for a fresher one" {
  lambs = [2, 4, 5].map(day => piece(day, lamb, 20_000, day))
  plan = plan_trim(lambs, [order(1, trim, 2059, :grams), order(2, loin, 3, :pieces)])
  expect surplus(plan, lamb) == [(20_000, march(5))]
}

test "a loin is spared even if the orders have to swap their light and heavy chops" {
  orders = [
    order(1, trim, 797, :grams),
    order(2, trim, 1081, :grams, day: 2),
    order(3, chop, 4, :pieces, day: 2),
    order(4, chop, 4, :pieces, day: 2),
    order(5, chop, 455, :grams, day: 2),
    order(6, chop, 1218, :grams, day: 2),
  ]

  tray = in_cooler(3, some_of(chop, 1817, 12))
  expect count_cut(plan_trim(two_lambs + [tray], orders), chop_with_trim) == 1
}

test "sparing comes before older meat when patterns go round in a circle" {
  into_loins = pattern(17, some_of(roast, 4623, 1), [some_of(loin, 3299, 8)])
  stock = [in_cooler(1, some_of(loin, 1314, 2), 2), in_cooler(2, some_of(roast, 93_007, 4), 4)]
  shop = shop_with(stock, [order(1, trim, 1403, :grams)], [into_roast, into_loins])
  expect_nothing_to_spare(shop, propose(shop))
}

type Wanted = trimmings | ground | roasts

// The cut, its unit, and the most of it that a leg and a whole lamb can give.
fn Wanted.figures(self) -> (Cut, Unit, Int, Int) {
  from_a_lamb = 1000 + 2 * 2300 + 2 * 260
  match self {
    :trimmings => (trim, :grams, 2300, from_a_lamb)
    :ground => (mince, :grams, 2300, from_a_lamb)
    :roasts => (roast, :pieces, 0, 2 * 1 + 2 * 3)
  }
}

test "one order breaks just as many lambs as it takes, however they were delivered" (
  wanted: Wanted,
  lots: List<(Count, Day)>,
  legs: Count?,
  share: u8,
) {
  no_trim = pattern(11, some_of(fore, 5000, 1), [some_of(roast, 3100, 3)])
  patterns = trim_patterns + [bone_leg, roast_loin, no_trim]
  var stock = List<Lot>()
  for id, (count, day) in lots.first_items(6) {
    stock.push(in_cooler(id, some_of(lamb, 20_000 * count, count), day))
  }

  lambs = stock.sum(lot => lot.meat.amount.pieces)
  if legs is some(count) { stock.push(in_cooler(9, some_of(leg, 3000 * count, count))) }

  (cut, unit, from_a_leg, from_a_lamb) = wanted.figures()
  from_legs = from_a_leg * (legs else 0)
  quantity = Quantity.of((from_legs + from_a_lamb * lambs) * share / 255) else return
  plan = plan_trim(stock, [order(1, cut, quantity, unit)], patterns)
  expect count_cut(plan, break_with_trim) == max(quantity - from_legs, 0).ceil_div(from_a_lamb)
}
