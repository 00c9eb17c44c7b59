import ./plan { Lot, Origin }
import ./planner { propose }
import ./reading {
  fills_everything, freshest_lot, grams_for, plan_lamb, sources, steps_cut, surplus,
}
import ./samples {
  bone, bone_leg, break_lamb, chop, chop_loin, in_cooler, into_roast, lamb, lamb_patterns, leg,
  loin, march, mince, order, other_patterns, pattern, piece, roast, roast_fore, shop_with, some_of,
  trim,
}

const old_lamb = piece(1, lamb, 20_000, use_by_day: 3)
const fresh_loin = piece(2, loin, 1400, use_by_day: 7)

test "an old lamb's loin is chopped before the cooler's fresh one" {
  plan = plan_lamb(
    [old_lamb, fresh_loin],
    [
      order(1, leg, 1, :pieces),
      order(2, chop, 8, :pieces, day: 2),
      order(3, chop, 8, :pieces, day: 6),
    ],
  )

  expect fills_everything(plan)
  expect sources(plan) == [(march(1), :lot(1)), (march(2), :step(0)), (march(6), :lot(2))]
}

test "old chops on the block go before fresh ones, but on one date the cooler's go first" {
  tray = in_cooler(1, some_of(chop, 560, 4), use_by_day: 7)
  orders = [order(1, chop, 4, :pieces, day: 2), order(2, chop, 4, :pieces, day: 6)]
  for (use_by_day, origins) in [(3, [Origin.job(1), :lot(1)]), (7, [Origin.lot(1), :job(1)])] {
    on_block = Lot { ..in_cooler(1, some_of(chop, 1120, 8), use_by_day), origin: :job(1) }
    plan = plan_lamb([on_block, tray], orders)
    expect fills_everything(plan)
    expect plan.steps.map(step => plan.lots[freshest_lot(step)].origin) == origins
  }
}

test "a lamb isn't broken just to get an older loin" {
  plan = plan_lamb([old_lamb, fresh_loin], [order(1, chop, 8, :pieces, day: 2)])
  expect sources(plan) == [(march(2), :lot(2))]
}

test "the old loin goes first even if the lamb is broken for a later order that day" {
  plan = plan_lamb(
    [old_lamb, fresh_loin],
    [
      order(1, chop, 4, :pieces),
      order(2, chop, 500, :grams),
      order(3, leg, 1, :pieces),
      order(4, chop, 8, :pieces, day: 6),
    ],
  )

  expect fills_everything(plan)
  expect sources(plan) == [(march(1), :lot(1)), (march(1), :step(0)), (march(6), :lot(2))]
}

test "an order that needs a lamb broken uses both of its loins before a fresh one" {
  orders = [order(1, chop, 16, :pieces), order(2, roast, 1, :pieces, day: 6)]
  expect fills_everything(plan_lamb([old_lamb, fresh_loin], orders))
}

const old_loin_and_fresh_chops: List<Lot> = [
  piece(1, loin, 1400, use_by_day: 3),
  in_cooler(2, some_of(chop, 600, 4), use_by_day: 7),
]

test "an order that an old loin is cut for leaves the fresh chops that a later one needs" {
  later = each(1, 2)
  orders = [order(1, chop, 10, :pieces), order(2, chop, later, :pieces, day: 6)]
  plan = plan_lamb(old_loin_and_fresh_chops, orders)
  expect fills_everything(plan) and grams_for(plan, 1) == [300, 1120]
  expect plan.left[1].pieces == 2 - later
}

test "an order that's cut for anyway takes the old loin's chops before the cooler's fresh ones" {
  plan = plan_lamb(old_loin_and_fresh_chops, [order(1, chop, 10, :pieces)])
  expect grams_for(plan, 1) == [300, 1120] and surplus(plan, chop) == [(300, march(7))]
}

test "a second old loin isn't chopped to keep the cooler's fresh chops" {
  stock = [in_cooler(1, some_of(chop, 1200, 8), 7), in_cooler(2, some_of(loin, 2800, 2), 3)]
  plan = plan_lamb(stock, [order(1, chop, 10, :pieces)])
  expect steps_cut(plan) == [(chop_loin.id, 1400)]
  expect grams_for(plan, 1) == [300, 1120] and surplus(plan, chop) == [(900, march(7))]
}

test "bones go oldest first once other orders need the loin that was cut for them" {
  stock = [in_cooler(1, some_of(loin, 5600, 4), 5), in_cooler(2, some_of(bone, 990), 6)]
  orders = [order(1, bone, 1130, :grams), order(2, chop, 24, :pieces), order(3, roast, 1, :pieces)]
  plan = propose(shop_with(stock, orders, lamb_patterns), effort: 0)
  expect plan.left[1].grams == 990
}

test "a step can be redone when its meat came round through the ordered cut" {
  patterns = [
    pattern(1, some_of(trim, 15), [some_of(lamb, 2, 2), some_of(loin, 12, 3)]),
    pattern(2, some_of(loin, 5, 1), [some_of(lamb, 2, 2), some_of(loin, 2, 2)]),
  ]

  tubs = [in_cooler(1, some_of(trim, 1), 1), in_cooler(2, some_of(trim, 19), 2)]
  orders = [order(1, loin, 2, :pieces), order(2, lamb, 1, :pieces), order(3, lamb, 1, :pieces)]
  expect fills_everything(propose(shop_with(tubs, orders, patterns), effort: 0))
}

test "a lamb isn't broken today if in the end only tomorrow's order needs it" {
  stock = [piece(1, lamb, 20_000, 2), piece(2, loin, 1400, 1), in_cooler(3, some_of(trim, 100))]
  patterns = [
    pattern(1, some_of(lamb, 20_000, 1), [some_of(leg, 6000, 2), some_of(trim, 9000)]),
    pattern(2, some_of(loin, 1400, 1), [some_of(roast, 900, 1), some_of(trim, 400)]),
  ]

  orders = [order(1, trim, 300, :grams), order(2, roast, 1, :pieces), order(3, leg, 1, :pieces, 2)]
  expect sources(propose(shop_with(stock, orders, patterns), effort: 0))
    == [(march(1), :lot(2)), (march(2), :lot(1))]
}

test "a fresh scrap of bone doesn't get a step redone a gram at a time" {
  patterns = [pattern(5, some_of(mince, 1516), [some_of(lamb, 1515, 3)]), into_roast, break_lamb]

  tubs = [(mince, 1, 1), (mince, 1_030_626, 2), (bone, 1, 3)].map(
    ((cut, grams, day)) => in_cooler(day, some_of(cut, grams), day)
  )
  expect fills_everything(propose(shop_with(tubs, [order(1, bone, 343_747, :grams)], patterns)))
}

test "an old scrap of loin doesn't get a step redone a gram at a time" {
  patterns = [
    pattern(1, some_of(trim, 1_371_831), [some_of(loin, 402_695, 3), some_of(lamb, 969_135, 3)]),
    pattern(2, some_of(lamb, 7219, 1), [
      some_of(loin, 1, 1),
      some_of(lamb, 6795, 1),
      some_of(chop, 422, 1),
    ]),
    pattern(3, some_of(chop, 4, 1), [some_of(lamb, 1, 1), some_of(trim, 1), some_of(loin, 1, 1)]),
  ]

  stock = [in_cooler(1, some_of(trim, 531_306), 6), piece(2, loin, 1, 1)]
  expect fills_everything(propose(shop_with(stock, [order(1, loin, 153_034, :grams)], patterns)))
}

test "two days' orders don't trade old bones for fresh ones a gram at a time" {
  boning = pattern(1, some_of(lamb, 2_000_000, 1), [some_of(bone, 2_000_000)])
  stock = [piece(1, lamb, 2_000_000, 3), in_cooler(2, some_of(bone, 1_000_000))]
  orders = [order(1, bone, 2_000_000, :grams), order(2, bone, 999_999, :grams, day: 2)]
  plan = propose(shop_with(stock, orders, [boning]))
  expect grams_for(plan, 1) == [2_000_000] and grams_for(plan, 2) == [999_999]
}

test "an order by weight does without a fresh leg if a lamb is broken for it anyway" {
  plan = plan_lamb([old_lamb, piece(2, leg, 3200)], [order(1, leg, 5000, :grams)])
  expect grams_for(plan, 1) == [6000]
}

test "a fresh loin stays in the cooler if the orders that are cut for can do without it" {
  stock = [in_cooler(1, some_of(loin, 2738, 2), 4), in_cooler(2, some_of(lamb, 45_160, 2), 1)]
  orders = [
    order(1, loin, 1579, :grams),
    order(2, loin, 1253, :grams),
    order(3, loin, 3253, :grams),
    order(4, chop, 4, :pieces, day: 2),
  ]

  expect grams_for(propose(shop_with(stock, orders, [chop_loin] + other_patterns)), 2) == [1863]
}

test "an old roast goes first though its step passes back and forth between orders" {
  stock = [
    in_cooler(1, some_of(roast, 1765, 2), 2),
    in_cooler(2, some_of(chop, 1029, 8), 2),
    in_cooler(3, some_of(trim, 2551), 3),
    Lot { ..piece(4, roast, 923, 3), origin: :job(4) },
    in_cooler(5, some_of(lamb, 41_360, 2), 1),
  ]

  orders = [
    order(0, chop, 4, :pieces),
    order(1, chop, 8, :pieces),
    order(2, trim, 3021, :grams),
    order(3, roast, 1, :pieces),
    order(4, roast, 2462, :grams),
    order(5, bone, 1257, :grams),
    order(6, loin, 3362, :grams),
  ]

  plan = propose(shop_with(stock, orders, lamb_patterns + [bone_leg, roast_fore]))
  expect grams_for(plan, 3).sum() + grams_for(plan, 4).sum() == 3205 + 882
}

test "an older piece goes first even if it only saves a fresh lot's odd gram" {
  stock = [in_cooler(1, some_of(loin, 9, 6), 3), piece(2, lamb, 8, 1), piece(3, loin, 1, 2)]
  expect grams_for(propose(shop_with(stock, [order(1, loin, 11, :grams)])), 1) == [1, 3, 7]
}
