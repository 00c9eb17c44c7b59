import ./cutting { Meat }
import ./drawn_shops { Count, Day }
import ./plan { Lot }
import ./planner { first_draft, propose }
import ./reading {
  count_cut, fills_everything, grams_for, inputs_to, plan_pooling, shortfalls, spare_grams,
  steps_cut, surplus,
}
import ./samples {
  bone_breast, break_with_breasts, breast, burger, chop, crown, grind_with_loss, haggis, in_cooler,
  lamb, loin, lots_of, march, mince, order, pattern, piece, pooling_patterns, press, rack, roast,
  shop_with, some_of, stuff, tie_crown, trim, usual_patterns,
}

const one_lamb: List<Lot> = [piece(1, lamb, 20_000)]

test "two tubs of mince make a burger, and the lamb stays whole" {
  stock = lots_of(mince, [(100, 2), (100, 3)]) + one_lamb
  shop = shop_with(stock, [order(1, burger, 1, :pieces)], pooling_patterns)
  plan = each(propose(shop), first_draft(shop))
  expect steps_cut(plan) == [(press.id, 150)] and inputs_to(plan, press) == [[100, 50]]
  expect plan.lots[3].meat
    == Meat { cut_id: burger.id, amount: Amount { grams: 150, pieces: 1 }, use_by: march(2) }
  expect surplus(plan, mince) == [(50, march(3))] and spare_grams(plan, lamb) == 20_000
}

test "three tubs make two haggises, or one if the first tub won't keep" {
  tubs = lots_of(trim, [(2000, 4), (2000, 5), (2000, 6)])
  all = plan_pooling(tubs, [order(1, haggis, 3, :pieces)])
  expect grams_for(all, 1).sum() == 4800 and all.short(0) == 1
  expect surplus(all, trim) == [(1000, march(6))]

  stale = lots_of(trim, [(2000, 1), (2000, 5), (2000, 6)])
  late = plan_pooling(stale, [order(1, haggis, 3, :pieces, day: 2)])
  expect grams_for(late, 1) == [2400] and late.short(0) == 2
  expect surplus(late, trim) == [(2000, march(1)), (1500, march(6))]
}

test "the two oldest racks make a crown, and the third doesn't make it heavier" {
  stock = lots_of(rack, [(900, 3), (1100, 4), (1000, 6)])
  plan = plan_pooling(stock, [order(1, crown, 2500, :grams)])
  expect inputs_to(plan, tie_crown) == [[900, 1100]] and plan.lots[3].meat.use_by == march(3)
  expect grams_for(plan, 1) == [1800] and plan.short(0) == 700
  expect surplus(plan, rack) == [(1000, march(6))]
}

test "lots that make as many pieces apart aren't pooled" {
  tubs = lots_of(mince, [(300, 2), (100, 3), (100, 4), (150, 5)])
  expect inputs_to(plan_pooling(tubs, [order(1, burger, 3, :pieces)]), press) == [[300], [100, 50]]

  pairs = lots_of(rack, [(1000, 2), (1001, 3), (1002, 4), (1003, 5)])
  expect inputs_to(plan_pooling(pairs, [order(1, crown, 2, :pieces)]), tie_crown)
    == [[1000, 1001], [1002, 1003]]
}

test "an old scrap goes into a burger before more of a fresh tub does" {
  plan = plan_pooling(lots_of(mince, [(100, 2), (1000, 6)]), [order(1, burger, 1, :pieces)])
  expect inputs_to(plan, press) == [[100, 50]]
}

test "an old rack goes into a crown, unless it's so light that the order would be short" {
  stock = lots_of(rack, [(500, 2)]) + [in_cooler(1, some_of(rack, 2000, 2), 6)]
  cases: List<(Int, List<Int>)> = [(1350, [500, 1000]), (1351, [2000])]
  for (grams, inputs) in cases {
    plan = plan_pooling(stock, [order(1, crown, grams, :grams)])
    expect fills_everything(plan) and inputs_to(plan, tie_crown) == [inputs]
  }
}

test "of racks with one date, the heavy ones are pooled if the first would be too light" {
  stock = lots_of(rack, [(900, 2), (1100, 2), (1000, 2)])
  expect grams_for(plan_pooling(stock, [order(1, crown, 1800, :grams)]), 1) == [1800]
  expect grams_for(plan_pooling(stock, [order(1, crown, 1801, :grams)]), 1) == [1890]
}

test "old racks that come free go into the crowns, though those then need no pooling" {
  tying = pattern(1, some_of(rack, 3000, 3), [some_of(crown, 2100, 1), some_of(trim, 300)])
  stock = [
    in_cooler(1, some_of(rack, 4824, 6), 3),
    in_cooler(2, some_of(rack, 3552, 3), 4),
    in_cooler(3, some_of(rack, 3702, 3), 1),
  ]

  orders = [order(1, trim, 179, :grams), order(2, crown, 3, :pieces)]
  plan = propose(shop_with(stock, orders, [tying]))
  expect fills_everything(plan) and surplus(plan, rack) == [(3552, march(4))]
}

test "a pool takes what there is of an old lot, even if another order shares its trimmings" {
  tying = pattern(1, some_of(rack, 4000, 4), [some_of(crown, 2800, 1), some_of(trim, 400)])
  stock = [in_cooler(1, some_of(rack, 4872, 4), 3), in_cooler(2, some_of(rack, 2403, 3), 4)]
  orders = [order(1, trim, 364, :grams), order(2, crown, 1, :pieces)]
  plan = propose(shop_with(stock, orders, [tying]))
  expect fills_everything(plan) and plan.left[0].is_empty()
}

test "one old rack that's heavy enough goes into a pool, though two older ones are too light" {
  patterns = [
    pattern(1, some_of(rack, 5000, 5), [some_of(crown, 3500, 1), some_of(trim, 500)]),
    pattern(2, some_of(lamb, 20_000, 1), [
      some_of(rack, 1000, 1),
      some_of(loin, 2800, 2),
      some_of(trim, 300),
    ]),
    pattern(3, some_of(crown, 1400, 1), [some_of(roast, 900, 2)]),
  ]

  stock = [
    in_cooler(1, some_of(rack, 2421, 3), 1),
    in_cooler(2, some_of(rack, 3240, 3), 4),
    in_cooler(3, some_of(lamb, 42_160, 2), 2),
    in_cooler(4, some_of(rack, 1784, 2), 4),
    piece(5, rack, 1105, 3),
  ]

  orders = [
    order(1, roast, 2205, :grams),
    order(2, trim, 478, :grams),
    order(3, loin, 2, :pieces, 2),
  ]
  plan = propose(shop_with(stock, orders, patterns))
  expect fills_everything(plan) and plan.left[4].is_empty()
}

test "old racks aren't pooled if a later order needs them, or the chops that fresh ones leave" {
  tying = pattern(1, some_of(rack, 3000, 3), [some_of(crown, 2100, 1), some_of(chop, 420, 5)])
  stock = [in_cooler(1, some_of(rack, 2338, 2), 1), in_cooler(2, some_of(rack, 5748, 6), 3)]
  later = each(order(2, rack, 2250, :grams), order(2, chop, 4, :pieces, day: 2))
  expect fills_everything(propose(shop_with(stock, [order(1, crown, 2, :pieces), later], [tying])))
}

test "a scrap of mince isn't pressed if a later order needs it, and there's more to grind" {
  stock = lots_of(mince, [(51, 4)]) + lots_of(trim, [(2134, 2)])
  orders = [order(1, burger, 9, :pieces, day: 2), order(2, mince, 51, :grams, day: 3)]
  expect fills_everything(plan_pooling(stock, orders))
}

test "the cooler's loin is pooled before a second one that has come round from chops" {
  patterns = usual_patterns + [
    pattern(10, some_of(loin, 7, 4), [some_of(lamb, 6, 6)]),
    pattern(11, some_of(chop, 7, 1), [some_of(lamb, 2, 2), some_of(loin, 4, 1)]),
  ]

  orders = [order(1, chop, 1, :grams), order(2, lamb, 2, :pieces)]
  plan = propose(shop_with([in_cooler(1, some_of(loin, 58, 2), 1)], orders, patterns))
  expect fills_everything(plan) and plan.left[0].is_empty()
}

test "an order by weight pools for another haggis, but not just for a heavier one" {
  wanted = [order(1, haggis, 3000, :grams)]
  cases: List<(Int, Int, List<Int>)> = [
    (2000, 2000, [2000, 1125]),
    (2600, 2400, [2600, 2400]),
    (2600, 2399, [2600]),
  ]
  for (first, second, inputs) in cases {
    expect inputs_to(plan_pooling(lots_of(trim, [(first, 2), (second, 3)]), wanted), stuff)
      == [inputs]
  }
}

test "a step pools at most 200 lots, and scraps don't hide a tub that would make up a haggis" {
  wanted = [order(1, haggis, 1, :pieces)]
  enough = lots_of(trim, List.filled(100, (12, 2)) + List.filled(100, (13, 2)))
  expect inputs_to(plan_pooling(enough, wanted), stuff).map(inputs => inputs.size) == [200]

  scraps = List.filled(300, (10, 2))
  expect plan_pooling(lots_of(trim, scraps), wanted).steps.is_empty()
  expect inputs_to(plan_pooling(lots_of(trim, scraps + [(600, 3)]), wanted), stuff)
    == [List.filled(199, 10) + [510]]
}

test "a step pools at most ten tonnes" {
  vats = lots_of(trim, List.filled(3, (9_999_999, 2)))
  plan = plan_pooling(vats, [order(1, haggis, 12_000, :pieces)])
  expect plan.short(0) == 1 and steps_cut(plan).all(((_, grams)) => grams <= 10_000_000)
}

// ## Gathering for a pool

test "the trimmings of a lamb and its loins make eight burgers, so no breast is boned" {
  orders = [order(1, chop, 16, :pieces), order(2, burger, 8, :pieces)]
  plan = plan_pooling(one_lamb, each(orders, orders.reversed()))
  expect fills_everything(plan) and spare_grams(plan, breast) == 2000
  expect spare_grams(plan, mince) == 0
}

test "scraps of trimmings are ground apart and pressed together, so the lamb stays whole" {
  stock = lots_of(trim, [(60, 2), (60, 3)]) + lots_of(mince, [(50, 4)]) + one_lamb
  plan = plan_pooling(stock, [order(1, burger, 1, :pieces)])
  expect inputs_to(plan, grind_with_loss) == [[60], [43]]
    and inputs_to(plan, press) == [[58, 42, 50]]
  expect fills_everything(plan) and spare_grams(plan, lamb) == 20_000
}

test "no gram is lost to rounding where there are just enough trimmings" {
  plan = plan_pooling(lots_of(trim, [(900, 2), (325, 3)]), [order(1, burger, 8, :pieces)])
  expect fills_everything(plan)
}

test "one lamb makes a haggis from all of its trimmings, and a second isn't broken" {
  plan = plan_pooling([in_cooler(1, some_of(lamb, 40_000, 2))], [order(1, haggis, 1, :pieces)])
  expect fills_everything(plan) and count_cut(plan, break_with_breasts) == 1
}

test "two lambs of one rack each make a crown" {
  split_lamb = pattern(1, some_of(lamb, 20_000, 1), [some_of(rack, 1000, 1)])
  plan = propose(
    shop_with(
      [piece(1, lamb, 20_000), piece(2, lamb, 20_000)],
      [order(1, crown, 1, :pieces)],
      [split_lamb, tie_crown],
    )
  )
  expect inputs_to(plan, tie_crown) == [[1000, 1000]] and fills_everything(plan)
}

test "nothing is cut for a haggis that can't be made, so a later order has the breast" {
  stock = lots_of(breast, [(1000, 2)]) + lots_of(trim, [(1000, 2)])
  plan = plan_pooling(stock, [order(1, haggis, 1, :pieces), order(2, breast, 1, :pieces)])
  expect steps_cut(plan).is_empty() and shortfalls(plan) == [1, 0]
}

test "an order that's left short only keeps the breasts that its haggis needs" {
  stock = [in_cooler(1, some_of(breast, 6000, 6))]
  plan = plan_pooling(stock, [order(1, haggis, 2, :pieces), order(2, breast, 2, :pieces)])
  expect count_cut(plan, bone_breast) == 4 and shortfalls(plan) == [1, 0]
}

test "heavy burgers don't use up mince that would have made another with a scrap" {
  stock = lots_of(trim, [(900, 2), (130, 3)]) + each(List<Lot>(), one_lamb)
  plan = plan_pooling(stock, [order(1, burger, 1000, :grams)])
  expect grams_for(plan, 1).sum() == 1000 and count_cut(plan, break_with_breasts) == 0
}

test "a scrap that adds no burger isn't counted on, so an order by weight gets all of a tub" {
  stock = lots_of(mince, [(38, 2)]) + lots_of(trim, [(842, 2)])
  plan = plan_pooling(stock, [order(1, burger, 832, :grams)])
  expect grams_for(plan, 1) == [825] and spare_grams(plan, mince) == 38
}

test "loins are only pooled for the odd chop if the order needs it" {
  odd = pattern(1, some_of(loin, 7000, 5), [some_of(chop, 5600, 37)])
  loins = lots_of(loin, [(1400, 2), (1400, 3), (1400, 4)])
  for (chops, steps) in [(21, 3), (22, 1)] {
    plan = propose(shop_with(loins, [order(1, chop, chops, :pieces)], [odd]))
    expect fills_everything(plan) and plan.cut_count == steps
  }
}

type Tubs = List<(u8, Day)> where it.size <= 8

test "a lamb is broken for burgers just when all the tubs together wouldn't make them" (
  minced: Tubs,
  trimmed: Tubs,
  burgers: Count,
) {
  (mince_tubs, trim_tubs) = (
    minced.map(((grams, day)) => (Int(grams) + 1, Int(day))),
    trimmed.map(((grams, day)) => (Int(grams) + 1, Int(day))),
  )

  // Tubs of one date would share a batch, so they can be ground together.
  batches = trim_tubs.group_by(((_, day)) => day).map((_, tubs) => tubs.sum(((grams, _)) => grams))
  at_hand = mince_tubs.sum(((grams, _)) => grams) + batches.sum(grams => grams * 980 / 1000)
  stock = lots_of(mince, mince_tubs) + lots_of(trim, trim_tubs) + one_lamb
  plan = plan_pooling(stock, [order(1, burger, burgers, :pieces)])
  expect fills_everything(plan)
  expect count_cut(plan, break_with_breasts) == if at_hand >= 150 * burgers { 0 } else { 1 }
  expect count_cut(plan, press) == 150 * burgers
}
