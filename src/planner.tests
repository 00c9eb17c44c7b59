import random
import ./cutting { Meat }
import ./drawn_shops {
  AnyShop, Count, Day, after_jobs, all_cuts, crumb, lamb_shops, portion_of, two_order_shop,
  with_tonnes_and_scraps,
}
import ./meat { Amount, Cut, Quantity, Unit }
import ./models { expect_nothing_to_spare, expect_promises_kept }
import ./plan { Lot, Order, Origin }
import ./reading {
  count_cut, fills_everything, freshest_lot, grams_for, hand_overs, inputs_to, plan_both_ways,
  plan_lamb, plan_pooling, plan_trim, short_for, shortfalls, sources, spare_grams, steps_cut,
  surplus, warning,
}
import ./samples {
  bone, bone_breast, bone_leg, break_for_loins, break_lamb, break_with_breasts, break_with_trim,
  breast, burger, chop, chop_loin, chop_with_trim, crown, fore, grind, grind_with_loss, haggis,
  in_cooler, into_chops, into_mince, into_roast, lamb, lamb_patterns, leg, loin, lots_of, march,
  mince, order, other_patterns, pattern, piece, plain_burger, pooling_patterns, press, quarter_lamb,
  rack, roast, roast_fore, roast_loin, shop_with, shoulder, some_of, stuff, tie_crown,
  tie_with_trim, trim, trim_patterns, usual_patterns,
}

const whole_lamb = in_cooler(1, some_of(lamb, 10_000, 1))
const one_loin = in_cooler(2, some_of(loin, 2000, 1))

test "with no orders, nothing is cut" {
  expect propose(shop_with([whole_lamb, one_loin], [])).steps.is_empty()
}

test "chops come from the tray, then from a loin, and last from a carcass" {
  stock = [whole_lamb, one_loin, in_cooler(3, some_of(chop, 800, 4))]
  expect steps_cut(propose(shop_with(stock, [order(1, chop, 4, :pieces)]))).is_empty()
  expect steps_cut(propose(shop_with(stock, [order(1, chop, 12, :pieces)])))
    == [(into_chops.id, 2000)]
  expect steps_cut(propose(shop_with(stock, [order(1, chop, 13, :pieces)])))
    == [(into_chops.id, 2000), (break_lamb.id, 10_000), (into_chops.id, 2000)]
}

test "a first draft also takes chops from the tray, then a loin, and last a carcass" {
  stock = [whole_lamb, one_loin, in_cooler(3, some_of(chop, 800, 4))]
  plan = first_draft(shop_with(stock, [order(1, chop, 13, :pieces), order(2, trim, 100, :grams)]))
  expect steps_cut(plan) == [(into_chops.id, 2000), (break_lamb.id, 10_000), (into_chops.id, 2000)]
  expect fills_everything(plan)
}

test "one loin can't be both chops and a roast, so the order that's due first gets it" {
  orders = [order(1, chop, 8, :pieces, day: 3), order(2, roast, 1, :pieces, day: 2)]
  plan = propose(shop_with([one_loin], orders))
  expect steps_cut(plan) == [(into_roast.id, 2000)]
  expect short_for(plan, 1) == 8 and short_for(plan, 2) == 0
}

test "one order's trimmings become another's mince, and only as much as it needs" {
  plan = propose(shop_with([one_loin], [order(1, chop, 8, :pieces), order(2, mince, 147, :grams)]))
  expect steps_cut(plan) == [(into_chops.id, 2000), (into_mince.id, 150)]
  expect fills_everything(plan) and spare_grams(plan, trim) == 50
}

test "an order by weight gets whole chops" {
  plan = propose(shop_with([in_cooler(1, some_of(chop, 800, 4))], [order(1, chop, 401, :grams)]))
  expect fills_everything(plan) and spare_grams(plan, chop) == 200
}

test "the oldest meat that lasts until the order's day goes first" {
  tubs = [9, 2, 3].map(day => in_cooler(day, some_of(trim, 500), use_by_day: day))
  plan = propose(shop_with(tubs, [order(1, trim, 600, :grams, day: 3)]))
  expect plan.left.map(left => left.grams) == [400, 500, 0]
}

test "spare chops that won't keep for a later order aren't promised to it" {
  for (day, short) in [(5, 0), (6, 4)] {
    orders = [order(1, chop, 4, :pieces), order(2, chop, 4, :pieces, day)]
    expect short_for(propose(shop_with([one_loin], orders)), 2) == short
  }
}

test "a scrap too small to grind doesn't hide the tub behind it" {
  tubs = [in_cooler(1, some_of(trim, 1), use_by_day: 2), in_cooler(2, some_of(trim, 1000))]
  expect steps_cut(propose(shop_with(tubs, [order(1, mince, 980, :grams)])))
    == [(into_mince.id, 1000)]
}

test "what a pattern leaves of its own input isn't put through it again" {
  sift = pattern(9, some_of(trim, 1000), [some_of(mince, 1), some_of(trim, 999)])
  shop = shop_with(
    [in_cooler(1, some_of(trim, 2_000_000))],
    [order(1, mince, 2_000_000, :grams)],
    [sift],
  )
  expect steps_cut(propose(shop)) == [(sift.id, 2_000_000)]
}

test "a lamb is broken for a short order if only its fifth joint is big enough" {
  salami = Cut { id: 20, kind: :cut }
  joints = [400, 500, 600, 700, 3000].map(grams => some_of(Cut { id: grams, kind: :cut }, grams, 1))
  patterns = [pattern(1, some_of(lamb, 10_000, 1), joints)]
    + joints.map(joint => pattern(joint.cut.id, joint, [some_of(trim, joint.amount.grams)]))
    + [pattern(2, some_of(trim, 2500), [some_of(salami, 1800, 1)])]
  plan = propose(shop_with([whole_lamb], [order(1, salami, 1, :pieces)], patterns))
  expect steps_cut(plan) == [(1, 10_000), (3000, 3000), (2, 2500)]
}

test "a short order gets a chop from bones, though dozens of shorter ways give nothing" {
  patterns = usual_patterns
    + [
      pattern(10, some_of(shoulder, 26, 1), [some_of(lamb, 20, 2), some_of(chop, 5, 1)]),
      pattern(11, some_of(roast, 6, 1), [some_of(lamb, 2, 2), some_of(shoulder, 3, 1)]),
      pattern(15, some_of(roast, 4, 1), [some_of(lamb, 2, 2), some_of(mince, 1)]),
      pattern(16, some_of(bone, 20), [
        some_of(lamb, 1, 1),
        some_of(trim, 17),
        some_of(roast, 1, 1),
      ]),
      pattern(17, some_of(mince, 12), [some_of(roast, 9, 1), some_of(lamb, 2, 2)]),
      pattern(18, some_of(roast, 4, 1), [some_of(lamb, 3, 3)]),
    ]
    + [12, 13, 14].map(id => pattern(id, some_of(lamb, 4, 1), [
      some_of(loin, 1, 1),
      some_of(lamb, 2, 2),
    ]))

  orders = [order(1, loin, 1, :grams), order(2, chop, 14, :grams)]
  expect fills_everything(propose(shop_with([piece(1, lamb, 84)], orders, patterns)))
}

test "dozens of patterns that give back their own loose meat don't upset joining" {
  sifting =
    List.filled_by(70, id => pattern(id, some_of(trim, 10), [some_of(mince, 5), some_of(trim, 5)]))
  shop = shop_with([in_cooler(1, some_of(trim, 100))], [order(1, mince, 50, :grams)], sifting)
  expect fills_everything(propose(shop))
}

// ## Looking ahead

const one_shoulder = in_cooler(3, some_of(shoulder, 3000, 1))

const roll_shoulder =
  pattern(5, some_of(shoulder, 3000, 1), [some_of(roast, 1500, 1), some_of(bone, 1400)])

test "the roast comes from the shoulder when a later order needs the loin" {
  orders = [order(1, roast, 1, :pieces), order(2, chop, 8, :pieces, day: 2)]
  shop = shop_with([one_loin, one_shoulder], orders, usual_patterns + [roll_shoulder])
  expect steps_cut(propose(shop)) == [(roll_shoulder.id, 3000), (into_chops.id, 2000)]
  expect not fills_everything(first_draft(shop))

  // Nor is a carcass broken to make up for the wrong choice.
  expect spare_grams(propose(Shop { ..shop, supplies: shop.supplies + [whole_lamb] }), lamb)
    == 10_000
}

test "a carcass is divided the way that leaves the least unsold" {
  saddle = pattern(6, some_of(lamb, 10_000, 1), [
    some_of(loin, 2000, 1),
    some_of(roast, 4000, 1),
    some_of(bone, 3900),
  ])

  for (second, pattern_id) in [
    (order(2, bone, 2000, :grams), saddle.id),
    (order(2, trim, 2000, :grams), break_lamb.id),
  ] {
    orders = [order(1, loin, 1, :pieces), order(3, roast, 1, :pieces), second]
    plan = propose(shop_with([whole_lamb], orders, usual_patterns + [saddle]))
    expect fills_everything(plan) and steps_cut(plan)[0] == (pattern_id, 10_000)
  }
}

// ## Which meat an order gets

test "an order by weight leaves a leg that it can do without for the next" {
  legs = [piece(1, leg, 2950), piece(2, leg, 3050)]
  plan = plan_lamb(legs, [order(1, leg, 3000, :grams), order(2, leg, 2900, :grams)])
  expect grams_for(plan, 1) == [3050] and grams_for(plan, 2) == [2950]
  expect fills_everything(plan)
}

test "of two legs with one date, an order gets the lightest that finishes it" {
  legs = [piece(1, leg, 3050), piece(2, leg, 2950)]
  plan = plan_lamb(legs, [order(1, leg, 2900, :grams), order(2, leg, 3000, :grams)])
  expect grams_for(plan, 1) == [2950] and grams_for(plan, 2) == [3050]
  expect fills_everything(plan)
}

test "the lightest chop that finishes an order may be on another tray" {
  trays = [in_cooler(1, some_of(chop, 1120, 8)), in_cooler(2, some_of(chop, 800, 8))]
  expect grams_for(plan_lamb(trays, [order(1, chop, 500, :grams)]), 1) == [100, 420]
  expect grams_for(plan_lamb(trays, [order(1, chop, 530, :grams)]), 1) == [560]
}

test "of two loins with one date, the lightest that gives a big enough roast is cut" {
  loins = [piece(1, loin, 1680), piece(2, loin, 1400)]
  plan = plan_lamb(loins, [order(1, roast, 900, :grams), order(2, roast, 1000, :grams)])
  expect grams_for(plan, 1) == [900] and grams_for(plan, 2) == [1080]
}

test "a light leg stays in the cooler when a lamb has to be broken anyway" {
  stock = [piece(1, leg, 2500), piece(2, lamb, 20_000, use_by_day: 10)]
  plan = plan_lamb(stock, [order(1, leg, 3000, :grams)])
  expect steps_cut(plan) == [(quarter_lamb.id, 20_000)] and grams_for(plan, 1) == [3000]
  expect spare_grams(plan, leg) == 5500
}

test "a loin isn't cut for a roast that the order can do without" {
  loins = [piece(1, loin, 1400, use_by_day: 5), piece(2, loin, 1680)]
  plan = plan_lamb(loins, [order(1, roast, 1000, :grams)])
  expect steps_cut(plan) == [(roast_loin.id, 1680)] and grams_for(plan, 1) == [1080]
  expect spare_grams(plan, loin) == 1400

  // It's still whole for the next order.
  expect fills_everything(plan_lamb(loins, [
    order(1, roast, 1000, :grams),
    order(2, chop, 8, :pieces),
  ]))
}

test "a step cuts one loin of two, if the order can do without the other's roast" {
  loins = [in_cooler(1, some_of(loin, 2800, 2), use_by_day: 5), piece(2, loin, 1680)]
  plan = plan_lamb(loins, [order(1, roast, 1900, :grams)])
  expect grams_for(plan, 1) == [900, 1080] and spare_grams(plan, loin) == 1400
}

test "old chops that an order needs still go before fresh ones" {
  trays = [in_cooler(1, some_of(chop, 280, 2), 3), in_cooler(2, some_of(chop, 1200, 8), 6)]
  expect grams_for(plan_lamb(trays, [order(1, chop, 700, :grams)]), 1) == [280, 450]
}

const old_lamb = piece(1, lamb, 20_000, use_by_day: 3)
const fresh_loin = piece(2, loin, 1400, use_by_day: 7)

test "an old lamb's loin is chopped before the cooler's fresh one" {
  plan = plan_lamb(
    [old_lamb, fresh_loin],
    [
      order(1, leg, 1, :pieces),
      order(2, chop, 8, :pieces, day: 2),
      order(3, chop, 8, :pieces, day: 6),
    ],
  )

  expect fills_everything(plan)
  expect sources(plan) == [(march(1), :lot(1)), (march(2), :step(0)), (march(6), :lot(2))]
}

test "old chops on the block go before fresh ones, but on one date the cooler's go first" {
  tray = in_cooler(1, some_of(chop, 560, 4), use_by_day: 7)
  orders = [order(1, chop, 4, :pieces, day: 2), order(2, chop, 4, :pieces, day: 6)]
  for (use_by_day, origins) in [(3, [Origin.job(1), :lot(1)]), (7, [Origin.lot(1), :job(1)])] {
    on_block = Lot { ..in_cooler(1, some_of(chop, 1120, 8), use_by_day), origin: :job(1) }
    plan = plan_lamb([on_block, tray], orders)
    expect fills_everything(plan)
    expect plan.steps.map(step => plan.lots[freshest_lot(step)].origin) == origins
  }
}

test "a lamb isn't broken just to get an older loin" {
  plan = plan_lamb([old_lamb, fresh_loin], [order(1, chop, 8, :pieces, day: 2)])
  expect sources(plan) == [(march(2), :lot(2))]
}

test "the old loin goes first even if the lamb is broken for a later order that day" {
  plan = plan_lamb(
    [old_lamb, fresh_loin],
    [
      order(1, chop, 4, :pieces),
      order(2, chop, 500, :grams),
      order(3, leg, 1, :pieces),
      order(4, chop, 8, :pieces, day: 6),
    ],
  )

  expect fills_everything(plan)
  expect sources(plan) == [(march(1), :lot(1)), (march(1), :step(0)), (march(6), :lot(2))]
}

test "an order that needs a lamb broken uses both of its loins before a fresh one" {
  orders = [order(1, chop, 16, :pieces), order(2, roast, 1, :pieces, day: 6)]
  expect fills_everything(plan_lamb([old_lamb, fresh_loin], orders))
}

const old_loin_and_fresh_chops: List<Lot> = [
  piece(1, loin, 1400, use_by_day: 3),
  in_cooler(2, some_of(chop, 600, 4), use_by_day: 7),
]

test "an order that an old loin is cut for leaves the fresh chops that a later one needs" {
  later = each(1, 2)
  orders = [order(1, chop, 10, :pieces), order(2, chop, later, :pieces, day: 6)]
  plan = plan_lamb(old_loin_and_fresh_chops, orders)
  expect fills_everything(plan) and grams_for(plan, 1) == [300, 1120]
  expect plan.left[1].pieces == 2 - later
}

test "an order that's cut for anyway takes the old loin's chops before the cooler's fresh ones" {
  plan = plan_lamb(old_loin_and_fresh_chops, [order(1, chop, 10, :pieces)])
  expect grams_for(plan, 1) == [300, 1120] and surplus(plan, chop) == [(300, march(7))]
}

test "a second old loin isn't chopped to keep the cooler's fresh chops" {
  stock = [in_cooler(1, some_of(chop, 1200, 8), 7), in_cooler(2, some_of(loin, 2800, 2), 3)]
  plan = plan_lamb(stock, [order(1, chop, 10, :pieces)])
  expect steps_cut(plan) == [(chop_loin.id, 1400)]
  expect grams_for(plan, 1) == [300, 1120] and surplus(plan, chop) == [(900, march(7))]
}

test "bones go oldest first once other orders need the loin that was cut for them" {
  stock = [in_cooler(1, some_of(loin, 5600, 4), 5), in_cooler(2, some_of(bone, 990), 6)]
  orders = [order(1, bone, 1130, :grams), order(2, chop, 24, :pieces), order(3, roast, 1, :pieces)]
  plan = propose(shop_with(stock, orders, lamb_patterns), effort: 0)
  expect plan.left[1].grams == 990
}

test "a step can be redone when its meat came round through the ordered cut" {
  patterns = [
    pattern(1, some_of(trim, 15), [some_of(lamb, 2, 2), some_of(loin, 12, 3)]),
    pattern(2, some_of(loin, 5, 1), [some_of(lamb, 2, 2), some_of(loin, 2, 2)]),
  ]

  tubs = [in_cooler(1, some_of(trim, 1), 1), in_cooler(2, some_of(trim, 19), 2)]
  orders = [order(1, loin, 2, :pieces), order(2, lamb, 1, :pieces), order(3, lamb, 1, :pieces)]
  expect fills_everything(propose(shop_with(tubs, orders, patterns), effort: 0))
}

test "a lamb isn't broken today if in the end only tomorrow's order needs it" {
  stock = [piece(1, lamb, 20_000, 2), piece(2, loin, 1400, 1), in_cooler(3, some_of(trim, 100))]
  patterns = [
    pattern(1, some_of(lamb, 20_000, 1), [some_of(leg, 6000, 2), some_of(trim, 9000)]),
    pattern(2, some_of(loin, 1400, 1), [some_of(roast, 900, 1), some_of(trim, 400)]),
  ]

  orders = [order(1, trim, 300, :grams), order(2, roast, 1, :pieces), order(3, leg, 1, :pieces, 2)]
  expect sources(propose(shop_with(stock, orders, patterns), effort: 0))
    == [(march(1), :lot(2)), (march(2), :lot(1))]
}

test "a fresh scrap of bone doesn't get a step redone a gram at a time" {
  patterns = [pattern(5, some_of(mince, 1516), [some_of(lamb, 1515, 3)]), into_roast, break_lamb]

  tubs = [(mince, 1, 1), (mince, 1_030_626, 2), (bone, 1, 3)].map(
    ((cut, grams, day)) => in_cooler(day, some_of(cut, grams), day)
  )
  expect fills_everything(propose(shop_with(tubs, [order(1, bone, 343_747, :grams)], patterns)))
}

test "an old scrap of loin doesn't get a step redone a gram at a time" {
  patterns = [
    pattern(1, some_of(trim, 1_371_831), [some_of(loin, 402_695, 3), some_of(lamb, 969_135, 3)]),
    pattern(2, some_of(lamb, 7219, 1), [
      some_of(loin, 1, 1),
      some_of(lamb, 6795, 1),
      some_of(chop, 422, 1),
    ]),
    pattern(3, some_of(chop, 4, 1), [some_of(lamb, 1, 1), some_of(trim, 1), some_of(loin, 1, 1)]),
  ]

  stock = [in_cooler(1, some_of(trim, 531_306), 6), piece(2, loin, 1, 1)]
  expect fills_everything(propose(shop_with(stock, [order(1, loin, 153_034, :grams)], patterns)))
}

test "two days' orders don't trade old bones for fresh ones a gram at a time" {
  boning = pattern(1, some_of(lamb, 2_000_000, 1), [some_of(bone, 2_000_000)])
  stock = [piece(1, lamb, 2_000_000, 3), in_cooler(2, some_of(bone, 1_000_000))]
  orders = [order(1, bone, 2_000_000, :grams), order(2, bone, 999_999, :grams, day: 2)]
  plan = propose(shop_with(stock, orders, [boning]))
  expect grams_for(plan, 1) == [2_000_000] and grams_for(plan, 2) == [999_999]
}

test "an order by weight does without a fresh leg if a lamb is broken for it anyway" {
  plan = plan_lamb([old_lamb, piece(2, leg, 3200)], [order(1, leg, 5000, :grams)])
  expect grams_for(plan, 1) == [6000]
}

test "a fresh loin stays in the cooler if the orders that are cut for can do without it" {
  stock = [in_cooler(1, some_of(loin, 2738, 2), 4), in_cooler(2, some_of(lamb, 45_160, 2), 1)]
  orders = [
    order(1, loin, 1579, :grams),
    order(2, loin, 1253, :grams),
    order(3, loin, 3253, :grams),
    order(4, chop, 4, :pieces, day: 2),
  ]

  expect grams_for(propose(shop_with(stock, orders, [chop_loin] + other_patterns)), 2) == [1863]
}

test "an old roast goes first though its step passes back and forth between orders" {
  stock = [
    in_cooler(1, some_of(roast, 1765, 2), 2),
    in_cooler(2, some_of(chop, 1029, 8), 2),
    in_cooler(3, some_of(trim, 2551), 3),
    Lot { ..piece(4, roast, 923, 3), origin: :job(4) },
    in_cooler(5, some_of(lamb, 41_360, 2), 1),
  ]

  orders = [
    order(0, chop, 4, :pieces),
    order(1, chop, 8, :pieces),
    order(2, trim, 3021, :grams),
    order(3, roast, 1, :pieces),
    order(4, roast, 2462, :grams),
    order(5, bone, 1257, :grams),
    order(6, loin, 3362, :grams),
  ]

  plan = propose(shop_with(stock, orders, lamb_patterns + [bone_leg, roast_fore]))
  expect grams_for(plan, 3).sum() + grams_for(plan, 4).sum() == 3205 + 882
}

test "an older piece goes first even if it only saves a fresh lot's odd gram" {
  stock = [in_cooler(1, some_of(loin, 9, 6), 3), piece(2, lamb, 8, 1), piece(3, loin, 1, 2)]
  expect grams_for(propose(shop_with(stock, [order(1, loin, 11, :grams)])), 1) == [1, 3, 7]
}

// ## Sparing pieces

const two_lambs: List<Lot> = [piece(1, lamb, 20_000), piece(2, lamb, 20_000)]
const mince_and_legs: List<Order> = [order(1, mince, 1200, :grams), order(2, leg, 3, :pieces)]

test "a loin isn't chopped for trimmings that another order's lamb leaves" {
  plan = plan_trim(two_lambs, each(mince_and_legs, mince_and_legs.reversed()))
  expect trim_patterns.map(used => count_cut(plan, used)) == [2, 0, 1200]
  expect spare_grams(plan, loin) == 4 * 1400 and spare_grams(plan, trim) == 800
}

test "an old loin is spared even if that takes fresher trimmings" {
  plan = plan_trim([piece(1, lamb, 20_000, 6), piece(2, lamb, 20_000, 10)], mince_and_legs)
  expect trim_patterns.map(used => count_cut(plan, used)) == [2, 0, 1200]
  expect surplus(plan, trim) == [(800, march(10))]
}

test "no loin is chopped for an order that needs a second lamb's trimmings anyway" {
  plan = plan_trim(two_lambs, [order(1, trim, 1900, :grams)])
  expect trim_patterns.map(used => count_cut(plan, used)) == [2, 0, 0]
  expect spare_grams(plan, trim) == 100
}

test "a step that's still needed chops one loin and not two" {
  plan = plan_trim(two_lambs, [order(1, mince, 2200, :grams)])
  expect trim_patterns.map(used => count_cut(plan, used)) == [2, 1, 2200]
  expect spare_grams(plan, trim) == 60
}

test "a lamb isn't broken to spare a loin" {
  plan = plan_trim(two_lambs, [order(1, mince, 1200, :grams)])
  expect trim_patterns.map(used => count_cut(plan, used)) == [1, 1, 1200]
  expect spare_grams(plan, lamb) == 20_000
}

test "a second lamb of one lot isn't broken while the first's legs and loins would do" {
  pair = in_cooler(1, some_of(lamb, 40_000, 2))
  plan = plan_trim([pair], [order(1, mince, 6000, :grams)], trim_patterns + [bone_leg])
  expect count_cut(plan, break_with_trim) == 1
}

test "trimmings that won't keep don't spare a loin" {
  stock = [piece(1, lamb, 20_000, 2), piece(2, loin, 1400, 7)]
  plan = plan_trim(stock, [order(1, leg, 1, :pieces), order(2, mince, 200, :grams, day: 4)])
  expect sources(plan) == [(march(1), :lot(1)), (march(4), :lot(2)), (march(4), :step(1))]
}

test "trimmings that aren't ready don't spare a loin" {
  orders = [order(1, mince, 1200, :grams), order(2, leg, 3, :pieces, day: 2)]
  expect count_cut(plan_trim(two_lambs, orders), chop_with_trim) == 1
}

test "a spared loin is free for a later order, whole or cut" {
  later = order(3, each(loin, roast), 4, :pieces, day: each(1, 2))
  plan = plan_trim(two_lambs, mince_and_legs + [later], trim_patterns + [roast_loin])
  expect count_cut(plan, chop_with_trim) == 0
}

test "a spared loin spares the lamb that a later order would have needed" {
  lambs = two_lambs + [piece(3, lamb, 20_000)]
  later = order(3, loin, 4, :pieces, day: each(1, 2))
  expect spare_grams(plan_trim(lambs, mince_and_legs + [later]), lamb) == 20_000
}

test "an old loin isn't spared with fresh trimmings that a later order needs" {
  stock = [piece(1, lamb, 20_000, 2), piece(2, lamb, 20_000, 10)]
  later = [order(3, loin, 2, :pieces, day: 5), order(4, trim, 1000, :grams, day: 6)]
  plan = propose(shop_with(stock, mince_and_legs + later, trim_patterns))
  expect fills_everything(plan) and count_cut(plan, chop_with_trim) == 1
}

test "a loin that's spared today is chopped on the day that its chops are due" {
  orders = [order(1, trim, 1731, :grams), order(2, chop, 4, :pieces, day: 2)]
  expect sources(plan_trim(two_lambs, orders))
    == [(march(1), :lot(1)), (march(1), :lot(2)), (march(2), :step(0))]
}

test "today's work is all listed before tomorrow's, though some is redone after that's planned" {
  plan = plan_trim(two_lambs, mince_and_legs + [order(3, mince, 500, :grams, day: 2)])
  days = sources(plan).map(((day, _)) => day)
  expect days.is_sorted()

  today = steps_cut(plan)[..days.count(day => day == march(1))]
  expect today.count(cut => cut == (break_with_trim.id, 20_000)) == 2
  expect today.filter(((id, _)) => id == grind.id).sum(((_, grams)) => grams) == 1200
  expect steps_cut(plan)[today.size..].sum(((_, grams)) => grams) == 500
}

test "an old lamb that's spared stands in for a fresher one" {
  lambs = [2, 4, 5].map(day => piece(day, lamb, 20_000, day))
  plan = plan_trim(lambs, [order(1, trim, 2059, :grams), order(2, loin, 3, :pieces)])
  expect surplus(plan, lamb) == [(20_000, march(5))]
}

test "a loin is spared even if the orders have to swap their light and heavy chops" {
  orders = [
    order(1, trim, 797, :grams),
    order(2, trim, 1081, :grams, day: 2),
    order(3, chop, 4, :pieces, day: 2),
    order(4, chop, 4, :pieces, day: 2),
    order(5, chop, 455, :grams, day: 2),
    order(6, chop, 1218, :grams, day: 2),
  ]

  tray = in_cooler(3, some_of(chop, 1817, 12))
  expect count_cut(plan_trim(two_lambs + [tray], orders), chop_with_trim) == 1
}

test "sparing comes before older meat when patterns go round in a circle" {
  into_loins = pattern(17, some_of(roast, 4623, 1), [some_of(loin, 3299, 8)])
  stock = [in_cooler(1, some_of(loin, 1314, 2), 2), in_cooler(2, some_of(roast, 93_007, 4), 4)]
  shop = shop_with(stock, [order(1, trim, 1403, :grams)], [into_roast, into_loins])
  expect_nothing_to_spare(shop, propose(shop))
}

// ## Meat that comes free

test "a loin that comes free goes to today's short order, and not to a later day's" {
  (later_grams, short) = each((874, 0), (3000, 0))
  orders = [
    order(1, roast, 2948, :grams),
    order(2, roast, 2219, :grams),
    order(3, chop, 427, :grams),
    order(4, chop, later_grams, :grams, day: 3),
  ]

  stock = [Lot { ..piece(1, loin, 1470, 5), origin: :job(1) }, piece(2, lamb, 24_380, 4)]
  plan = propose(shop_with(stock, orders, lamb_patterns + [roast_fore]))
  expect shortfalls(plan) == [0, 0, 0, short]
}

test "a loin that comes free is roasted for a short order, and not handed to the next" {
  orders = [
    order(1, loin, 2156, :grams),
    order(2, chop, 493, :grams),
    order(3, chop, 12, :pieces),
    order(4, roast, 3, :pieces),
    order(5, loin, 1320, :grams),
  ]

  loins = Lot { ..in_cooler(1, some_of(loin, 3670, 3), 2), origin: :job(1) }
  plan = plan_lamb([loins, in_cooler(2, some_of(lamb, 40_560, 2), 1)], orders)
  expect shortfalls(plan) == [0, 0, 0, 0, 1320]
}

test "racks that a later order was handed in two parts make a crown for an earlier one" {
  // Where the bones weigh most, a single rack can be cut for its trimmings.
  (bone_grams, crown_grams) = each((0, 3304), (1400, 550))
  tying = pattern(1, some_of(rack, 3000, 3), [
    some_of(crown, 2100 - bone_grams, 1),
    some_of(trim, 300),
    some_of(chop, 420, 2),
    some_of(bone, bone_grams),
  ])

  stock = [in_cooler(1, some_of(rack, 4530, 6), 1), in_cooler(2, some_of(rack, 4722, 6), 2)]
  orders = [
    order(1, trim, 454, :grams),
    order(2, rack, 1606, :grams),
    order(3, crown, 4195, :grams, day: 2),
    order(4, rack, 1832, :grams, day: 2),
  ]

  expect shortfalls(propose(shop_with(stock, orders, [tying]))) == [0, 0, 4195 - crown_grams, 1832]
}

test "racks that a later order has from two lots make a crown for an earlier one" {
  tying = pattern(1, some_of(rack, 5000, 5), [some_of(crown, 3500, 4), some_of(trim, 500)])
  stock = [in_cooler(1, some_of(rack, 2700, 3), 4), in_cooler(2, some_of(rack, 3300, 3), 1)]
  orders = [
    order(1, crown, 2478, :grams),
    order(2, crown, 4834, :grams),
    order(3, rack, 3507, :grams),
    order(4, trim, 418, :grams, day: 2),
  ]

  plan = propose(shop_with(stock, orders, [tying]))
  expect grams_for(plan, 2).sum() > 0 and grams_for(plan, 3).sum() < 2000
}

// ## Patterns that take several pieces

type Counts = List<Count> where it.size <= 6

// The owner says that so many loins make so many roasts, and there are lots and orders of each
// size.
fn plan_roasts(loins_in: Count, roasts_out: Count, lots: [Count], wanted: [Count]) -> Plan {
  roasting = pattern(1, some_of(loin, 1000 * loins_in, loins_in), [
    some_of(roast, 900 * loins_in, roasts_out),
  ])

  stock = List.filled_by(lots.size, at => in_cooler(at, some_of(loin, 1000 * lots[at], lots[at])))
  orders = List.filled_by(wanted.size, at => order(at, roast, wanted[at], :pieces))
  propose(shop_with(stock, orders, [roasting]))
}

test "however the work is split, no step promises pieces that its meat can't make" (
  loins_in: Count,
  roasts_out: Count,
  lots: Counts,
  wanted: Counts,
) {
  plan = plan_roasts(loins_in, roasts_out, lots, wanted)
  for made in plan.lots {
    :step(maker) = made.origin else continue
    expect made.meat.amount.pieces * loins_in <= plan.steps[maker].amount.pieces * roasts_out
  }
}

test "an order gets all the whole pieces that its lots can make for it" (
  loins_in: Count,
  roasts_out: Count,
  lots: Counts,
  wanted: Count,
) {
  plan = plan_roasts(loins_in, roasts_out, lots, [wanted])
  expect plan.short(0) == max(wanted - lots.sum() * roasts_out / loins_in, 0)
}

fn racks(count: Int) -> Lot { in_cooler(1, some_of(rack, 1000 * count, count), 6) }

test "three racks aren't promised as one big crown" {
  shop = shop_with([racks(3)], [order(1, crown, 2500, :grams)], [tie_crown])
  plan = each(propose(shop), first_draft(shop))
  expect steps_cut(plan) == [(tie_crown.id, 2000)] and grams_for(plan, 1) == [1800]
  expect plan.short(0) == 700 and spare_grams(plan, rack) == 1000
}

test "four racks make two crowns, though three would weigh enough" {
  shop = shop_with([racks(4)], [order(1, crown, 2500, :grams)], [tie_crown])
  plan = each(propose(shop), first_draft(shop))
  expect hand_overs(plan, 1).sum(step => step.amount.pieces) == 2
    and grams_for(plan, 1).sum() == 3600
}

test "a step that's cut for trimmings may take a third rack" {
  plan = plan_trim([racks(3)], [order(1, trim, 300, :grams)], [tie_with_trim])
  expect steps_cut(plan) == [(tie_with_trim.id, 3000)]
}

test "a rack isn't spared by making one big crown, even if three would give enough trimmings" {
  orders = [order(1, crown, 2500, :grams), order(2, trim, 300, :grams)]
  expect grams_for(plan_trim([racks(4)], orders, [tie_with_trim]), 1) == [3600]
}

test "a third rack isn't left in a crown once its trimmings are found elsewhere" {
  stock = [racks(3), piece(2, lamb, 20_000, 2)]
  orders = [order(1, trim, 300, :grams), order(2, crown, 2500, :grams), order(3, leg, 1, :pieces)]
  plan = plan_both_ways(shop_with(stock, orders, [tie_with_trim, break_with_trim]))
  expect shortfalls(plan) == [0, 700, 0] and spare_grams(plan, rack) == 1000
}

test "a lamb isn't broken for a rack that makes no crown, however the grams round" {
  split_lamb = pattern(1, some_of(lamb, 20_000, 1), [some_of(rack, 1900, 1)])
  stock = in_cooler(1, some_of(lamb, 60_000 + each(0..40), 3))
  plan = propose(shop_with([stock], [order(1, crown, 9000, :grams)], [split_lamb, tie_crown]))
  expect count_cut(plan, split_lamb) == 2 and count_cut(plan, tie_crown) == 2
}

test "a third roast isn't cut just to make a loin heavy enough to chop" {
  undo = pattern(10, some_of(roast, 6, 5), [some_of(loin, 3, 3)])
  shop = shop_with(
    [in_cooler(1, some_of(roast, 20, 3))],
    [order(1, chop, 1, :grams)],
    [into_chops, undo],
  )
  expect propose(shop).steps.is_empty() and warning(propose(shop)) == ""
}

test "an order by weight gets what whole crowns weigh, and no rack is cut that makes none" (
  racks_in: Count,
  crowns_out: Count,
  stock: Count,
  wanted: u16,
) {
  tying = pattern(1, some_of(rack, 1000 * racks_in, racks_in), [
    some_of(crown, 900 * racks_in, crowns_out),
  ])

  grams = 1 + wanted % 12_000
  plan = propose(shop_with([racks(stock)], [order(1, crown, grams, :grams)], [tying]))
  for step in plan.steps[..plan.cut_count] {
    taken = step.amount.pieces
    expect (taken - 1) * crowns_out / racks_in < taken * crowns_out / racks_in
  }

  useful_racks = (stock * crowns_out / racks_in * racks_in).ceil_div(crowns_out)
  expect plan.short(0) == max(grams - 900 * useful_racks, 0)
}

// ## Pooling

const one_lamb: List<Lot> = [piece(1, lamb, 20_000)]

test "two tubs of mince make a burger, and the lamb stays whole" {
  stock = lots_of(mince, [(100, 2), (100, 3)]) + one_lamb
  shop = shop_with(stock, [order(1, burger, 1, :pieces)], pooling_patterns)
  plan = each(propose(shop), first_draft(shop))
  expect steps_cut(plan) == [(press.id, 150)] and inputs_to(plan, press) == [[100, 50]]
  expect plan.lots[3].meat
    == Meat { cut_id: burger.id, amount: Amount { grams: 150, pieces: 1 }, use_by: march(2) }
  expect surplus(plan, mince) == [(50, march(3))] and spare_grams(plan, lamb) == 20_000
}

test "three tubs make two haggises, or one if the first tub won't keep" {
  tubs = lots_of(trim, [(2000, 4), (2000, 5), (2000, 6)])
  all = plan_pooling(tubs, [order(1, haggis, 3, :pieces)])
  expect grams_for(all, 1).sum() == 4800 and all.short(0) == 1
  expect surplus(all, trim) == [(1000, march(6))]

  stale = lots_of(trim, [(2000, 1), (2000, 5), (2000, 6)])
  late = plan_pooling(stale, [order(1, haggis, 3, :pieces, day: 2)])
  expect grams_for(late, 1) == [2400] and late.short(0) == 2
  expect surplus(late, trim) == [(2000, march(1)), (1500, march(6))]
}

test "the two oldest racks make a crown, and the third doesn't make it heavier" {
  stock = lots_of(rack, [(900, 3), (1100, 4), (1000, 6)])
  plan = plan_pooling(stock, [order(1, crown, 2500, :grams)])
  expect inputs_to(plan, tie_crown) == [[900, 1100]] and plan.lots[3].meat.use_by == march(3)
  expect grams_for(plan, 1) == [1800] and plan.short(0) == 700
  expect surplus(plan, rack) == [(1000, march(6))]
}

test "lots that make as many pieces apart aren't pooled" {
  tubs = lots_of(mince, [(300, 2), (100, 3), (100, 4), (150, 5)])
  expect inputs_to(plan_pooling(tubs, [order(1, burger, 3, :pieces)]), press) == [[300], [100, 50]]

  pairs = lots_of(rack, [(1000, 2), (1001, 3), (1002, 4), (1003, 5)])
  expect inputs_to(plan_pooling(pairs, [order(1, crown, 2, :pieces)]), tie_crown)
    == [[1000, 1001], [1002, 1003]]
}

test "an old scrap goes into a burger before more of a fresh tub does" {
  plan = plan_pooling(lots_of(mince, [(100, 2), (1000, 6)]), [order(1, burger, 1, :pieces)])
  expect inputs_to(plan, press) == [[100, 50]]
}

test "an old rack goes into a crown, unless it's so light that the order would be short" {
  stock = lots_of(rack, [(500, 2)]) + [racks(2)]
  cases: List<(Int, List<Int>)> = [(1350, [500, 1000]), (1351, [2000])]
  for (grams, inputs) in cases {
    plan = plan_pooling(stock, [order(1, crown, grams, :grams)])
    expect fills_everything(plan) and inputs_to(plan, tie_crown) == [inputs]
  }
}

test "of racks with one date, the heavy ones are pooled if the first would be too light" {
  stock = lots_of(rack, [(900, 2), (1100, 2), (1000, 2)])
  expect grams_for(plan_pooling(stock, [order(1, crown, 1800, :grams)]), 1) == [1800]
  expect grams_for(plan_pooling(stock, [order(1, crown, 1801, :grams)]), 1) == [1890]
}

test "old racks that come free go into the crowns, though those then need no pooling" {
  tying = pattern(1, some_of(rack, 3000, 3), [some_of(crown, 2100, 1), some_of(trim, 300)])
  stock = [
    in_cooler(1, some_of(rack, 4824, 6), 3),
    in_cooler(2, some_of(rack, 3552, 3), 4),
    in_cooler(3, some_of(rack, 3702, 3), 1),
  ]

  orders = [order(1, trim, 179, :grams), order(2, crown, 3, :pieces)]
  plan = propose(shop_with(stock, orders, [tying]))
  expect fills_everything(plan) and surplus(plan, rack) == [(3552, march(4))]
}

test "a pool takes what there is of an old lot, even if another order shares its trimmings" {
  tying = pattern(1, some_of(rack, 4000, 4), [some_of(crown, 2800, 1), some_of(trim, 400)])
  stock = [in_cooler(1, some_of(rack, 4872, 4), 3), in_cooler(2, some_of(rack, 2403, 3), 4)]
  orders = [order(1, trim, 364, :grams), order(2, crown, 1, :pieces)]
  plan = propose(shop_with(stock, orders, [tying]))
  expect fills_everything(plan) and plan.left[0].is_empty()
}

test "one old rack that's heavy enough goes into a pool, though two older ones are too light" {
  patterns = [
    pattern(1, some_of(rack, 5000, 5), [some_of(crown, 3500, 1), some_of(trim, 500)]),
    pattern(2, some_of(lamb, 20_000, 1), [
      some_of(rack, 1000, 1),
      some_of(loin, 2800, 2),
      some_of(trim, 300),
    ]),
    pattern(3, some_of(crown, 1400, 1), [some_of(roast, 900, 2)]),
  ]

  stock = [
    in_cooler(1, some_of(rack, 2421, 3), 1),
    in_cooler(2, some_of(rack, 3240, 3), 4),
    in_cooler(3, some_of(lamb, 42_160, 2), 2),
    in_cooler(4, some_of(rack, 1784, 2), 4),
    piece(5, rack, 1105, 3),
  ]

  orders = [
    order(1, roast, 2205, :grams),
    order(2, trim, 478, :grams),
    order(3, loin, 2, :pieces, 2),
  ]
  plan = propose(shop_with(stock, orders, patterns))
  expect fills_everything(plan) and plan.left[4].is_empty()
}

test "old racks aren't pooled if a later order needs them, or the chops that fresh ones leave" {
  tying = pattern(1, some_of(rack, 3000, 3), [some_of(crown, 2100, 1), some_of(chop, 420, 5)])
  stock = [in_cooler(1, some_of(rack, 2338, 2), 1), in_cooler(2, some_of(rack, 5748, 6), 3)]
  later = each(order(2, rack, 2250, :grams), order(2, chop, 4, :pieces, day: 2))
  expect fills_everything(propose(shop_with(stock, [order(1, crown, 2, :pieces), later], [tying])))
}

test "a scrap of mince isn't pressed if a later order needs it, and there's more to grind" {
  stock = lots_of(mince, [(51, 4)]) + lots_of(trim, [(2134, 2)])
  orders = [order(1, burger, 9, :pieces, day: 2), order(2, mince, 51, :grams, day: 3)]
  expect fills_everything(plan_pooling(stock, orders))
}

test "the cooler's loin is pooled before a second one that has come round from chops" {
  patterns = usual_patterns + [
    pattern(10, some_of(loin, 7, 4), [some_of(lamb, 6, 6)]),
    pattern(11, some_of(chop, 7, 1), [some_of(lamb, 2, 2), some_of(loin, 4, 1)]),
  ]

  orders = [order(1, chop, 1, :grams), order(2, lamb, 2, :pieces)]
  plan = propose(shop_with([in_cooler(1, some_of(loin, 58, 2), 1)], orders, patterns))
  expect fills_everything(plan) and plan.left[0].is_empty()
}

test "an order by weight pools for another haggis, but not just for a heavier one" {
  wanted = [order(1, haggis, 3000, :grams)]
  cases: List<(Int, Int, List<Int>)> = [
    (2000, 2000, [2000, 1125]),
    (2600, 2400, [2600, 2400]),
    (2600, 2399, [2600]),
  ]
  for (first, second, inputs) in cases {
    expect inputs_to(plan_pooling(lots_of(trim, [(first, 2), (second, 3)]), wanted), stuff)
      == [inputs]
  }
}

test "a step pools at most 200 lots, and scraps don't hide a tub that would make up a haggis" {
  wanted = [order(1, haggis, 1, :pieces)]
  enough = lots_of(trim, List.filled(100, (12, 2)) + List.filled(100, (13, 2)))
  expect inputs_to(plan_pooling(enough, wanted), stuff).map(inputs => inputs.size) == [200]

  scraps = List.filled(300, (10, 2))
  expect plan_pooling(lots_of(trim, scraps), wanted).steps.is_empty()
  expect inputs_to(plan_pooling(lots_of(trim, scraps + [(600, 3)]), wanted), stuff)
    == [List.filled(199, 10) + [510]]
}

test "a step pools at most ten tonnes" {
  vats = lots_of(trim, List.filled(3, (9_999_999, 2)))
  plan = plan_pooling(vats, [order(1, haggis, 12_000, :pieces)])
  expect plan.short(0) == 1 and steps_cut(plan).all(((_, grams)) => grams <= 10_000_000)
}

// ## Gathering for a pool

test "the trimmings of a lamb and its loins make eight burgers, so no breast is boned" {
  orders = [order(1, chop, 16, :pieces), order(2, burger, 8, :pieces)]
  plan = plan_pooling(one_lamb, each(orders, orders.reversed()))
  expect fills_everything(plan) and spare_grams(plan, breast) == 2000
  expect spare_grams(plan, mince) == 0
}

test "scraps of trimmings are ground apart and pressed together, so the lamb stays whole" {
  stock = lots_of(trim, [(60, 2), (60, 3)]) + lots_of(mince, [(50, 4)]) + one_lamb
  plan = plan_pooling(stock, [order(1, burger, 1, :pieces)])
  expect inputs_to(plan, grind_with_loss) == [[60], [43]]
    and inputs_to(plan, press) == [[58, 42, 50]]
  expect fills_everything(plan) and spare_grams(plan, lamb) == 20_000
}

test "no gram is lost to rounding where there are just enough trimmings" {
  plan = plan_pooling(lots_of(trim, [(900, 2), (325, 3)]), [order(1, burger, 8, :pieces)])
  expect fills_everything(plan)
}

test "one lamb makes a haggis from all of its trimmings, and a second isn't broken" {
  plan = plan_pooling([in_cooler(1, some_of(lamb, 40_000, 2))], [order(1, haggis, 1, :pieces)])
  expect fills_everything(plan) and count_cut(plan, break_with_breasts) == 1
}

test "two lambs of one rack each make a crown" {
  split_lamb = pattern(1, some_of(lamb, 20_000, 1), [some_of(rack, 1000, 1)])
  plan = propose(shop_with(two_lambs, [order(1, crown, 1, :pieces)], [split_lamb, tie_crown]))
  expect inputs_to(plan, tie_crown) == [[1000, 1000]] and fills_everything(plan)
}

test "nothing is cut for a haggis that can't be made, so a later order has the breast" {
  stock = lots_of(breast, [(1000, 2)]) + lots_of(trim, [(1000, 2)])
  plan = plan_pooling(stock, [order(1, haggis, 1, :pieces), order(2, breast, 1, :pieces)])
  expect steps_cut(plan).is_empty() and shortfalls(plan) == [1, 0]
}

test "an order that's left short only keeps the breasts that its haggis needs" {
  stock = [in_cooler(1, some_of(breast, 6000, 6))]
  plan = plan_pooling(stock, [order(1, haggis, 2, :pieces), order(2, breast, 2, :pieces)])
  expect count_cut(plan, bone_breast) == 4 and shortfalls(plan) == [1, 0]
}

test "heavy burgers don't use up mince that would have made another with a scrap" {
  stock = lots_of(trim, [(900, 2), (130, 3)]) + each(List<Lot>(), one_lamb)
  plan = plan_pooling(stock, [order(1, burger, 1000, :grams)])
  expect grams_for(plan, 1).sum() == 1000 and count_cut(plan, break_with_breasts) == 0
}

test "a scrap that adds no burger isn't counted on, so an order by weight gets all of a tub" {
  stock = lots_of(mince, [(38, 2)]) + lots_of(trim, [(842, 2)])
  plan = plan_pooling(stock, [order(1, burger, 832, :grams)])
  expect grams_for(plan, 1) == [825] and spare_grams(plan, mince) == 38
}

test "loins are only pooled for the odd chop if the order needs it" {
  odd = pattern(1, some_of(loin, 7000, 5), [some_of(chop, 5600, 37)])
  loins = lots_of(loin, [(1400, 2), (1400, 3), (1400, 4)])
  for (chops, steps) in [(21, 3), (22, 1)] {
    plan = propose(shop_with(loins, [order(1, chop, chops, :pieces)], [odd]))
    expect fills_everything(plan) and plan.cut_count == steps
  }
}

test "lots that were joined are cut apart again if that spares a rack" {
  tying = pattern(1, some_of(rack, 3000, 3), [some_of(crown, 2100, 2)])
  stock = [in_cooler(1, some_of(rack, 3408, 3), 1), in_cooler(2, some_of(rack, 2388, 3), 1)]
  orders = [order(1, crown, 1, :pieces), order(2, crown, 1176, :grams), order(3, crown, 3, :pieces)]
  shop = shop_with(stock, orders, [tying])
  expect_nothing_to_spare(shop, propose(shop))
}

test "a seventh rack joins six others for its trimmings, and an older lamb stays whole" {
  patterns = [
    pattern(1, some_of(rack, 2000, 2), [
      some_of(crown, 1400, 1),
      some_of(chop, 280, 3),
      some_of(trim, 200),
    ]),
    pattern(2, some_of(lamb, 20_000, 1), [some_of(rack, 2000, 2), some_of(trim, 300)]),
  ]

  stock = [
    piece(1, rack, 814, 3),
    in_cooler(2, some_of(rack, 4776, 6), 3),
    in_cooler(3, some_of(lamb, 55_620, 3), 1),
  ]

  expect spare_grams(plan_trim(stock, [order(1, trim, 487, :grams)], patterns), lamb) == 55_620
}

// ## Rules for every plan

test "an order gets the lightest leg that will do, however they're listed" (
  extra: List<u8>,
  over: u8,
) {
  weights = extra.map(grams => 3000 + Int(grams))
  wanted = 3000 + Int(over)
  lightest = weights.filter(grams => grams >= wanted).min() else return
  legs = List.filled_by(weights.size, at => piece(at, leg, weights[at]))
  expect grams_for(plan_lamb(legs, [order(1, leg, wanted, :grams)]), 1) == [lightest]
}

type Tubs = List<(u8, Day)> where it.size <= 8

test "a lamb is broken for burgers just when all the tubs together wouldn't make them" (
  minced: Tubs,
  trimmed: Tubs,
  burgers: Count,
) {
  (mince_tubs, trim_tubs) = (
    minced.map(((grams, day)) => (Int(grams) + 1, Int(day))),
    trimmed.map(((grams, day)) => (Int(grams) + 1, Int(day))),
  )

  // Tubs of one date would share a batch, so they can be ground together.
  batches = trim_tubs.group_by(((_, day)) => day).map((_, tubs) => tubs.sum(((grams, _)) => grams))
  at_hand = mince_tubs.sum(((grams, _)) => grams) + batches.sum(grams => grams * 980 / 1000)
  stock = lots_of(mince, mince_tubs) + lots_of(trim, trim_tubs) + one_lamb
  plan = plan_pooling(stock, [order(1, burger, burgers, :pieces)])
  expect fills_everything(plan)
  expect count_cut(plan, break_with_breasts) == if at_hand >= 150 * burgers { 0 } else { 1 }
  expect count_cut(plan, press) == 150 * burgers
}

// The shop's meat has one date, so all the steps by a pattern would share a batch.
test "however an order for pieces is split up, as much is filled and no more is cut" (seed: u32) {
  var rng = random.new(seed)
  for _ in 0..30 {
    (loins_in, pieces_out) = (rng.between(1, 4), rng.between(1, 7))
    patterns = [
      pattern(1, some_of(lamb, 20_000, 1), [some_of(loin, 2800, 2), some_of(trim, 1800)]),
      pattern(2, some_of(loin, 1400 * loins_in, loins_in), [some_of(roast, 900, pieces_out)]),
      grind_with_loss,
      pattern(3, some_of(mince, 1000), [some_of(plain_burger, 980, pieces_out)]),
    ]

    counts = List.filled_by(rng.between(2, 6), _ => rng.between(1, 4))

    // There's about as much as it takes, so that what each step rounds off can matter.
    minced = (1000 * counts.sum()).ceil_div(pieces_out) + rng.between(-2, 3)
    loins = (loins_in * counts.sum()).ceil_div(pieces_out) + rng.below(3)
    (wanted, source) = [
      (burger, some_of(mince, minced)),
      (burger, some_of(trim, (minced * 1000).ceil_div(980))),
      (roast, some_of(loin, 1400 * loins, loins)),
      (roast, some_of(loin, 1400 * (loins / 2 + 1), loins / 2 + 1)),
    ][rng.below(4)]

    stock = [in_cooler(1, source), in_cooler(2, some_of(lamb, 60_000, 3))][..rng.between(1, 2)]
    orders = List.filled_by(counts.size, at => order(at, wanted, counts[at], :pieces))
    split = propose(shop_with(stock, orders, patterns))
    whole = propose(shop_with(stock, [order(1, wanted, counts.sum(), :pieces)], patterns))
    expect shortfalls(split).sum() <= whole.short(0)
    if fills_everything(whole) {
      expect patterns[..2].all(used => count_cut(split, used) <= count_cut(whole, used))
    }
  }
}

test "nor is either part of a batch that's too large for one job" (seed: u32) {
  var rng = random.new(seed)
  loins = lots_of(loin, List.filled(rng.between(201, 230), (1400, 5)))
  orders = List.filled_by(30, id => order(id, chop, rng.between(50, 70), :pieces))
  shop = after_jobs(shop_with(loins, orders, [chop_loin]), edit rng)
  expect_promises_kept(shop, propose(shop))
}

test "two orders are filled as well as by any way to divide the lots between them" (seed: u32) {
  var rng = random.new(seed)
  for _ in 0..100 {
    shop = two_order_shop(edit rng)
    plan = propose(shop)
    for division in 0..1 << shop.supplies.size {
      apart = [0, 1].map(basket => {
        lots =
          shop.supplies.filter(lot => lot.origin is :lot(id) and (division >> id) & 1 == basket)
        propose(shop_with(lots, [shop.orders[basket]], shop.patterns))
      })

      if not apart.all(each => fills_everything(each)) { continue }
      expect fills_everything(plan)
      expect count_cut(plan, quarter_lamb) <= apart.sum(each => count_cut(each, quarter_lamb))
    }
  }
}

type Wanted = trimmings | ground | roasts

// The cut, its unit, and the most of it that a leg and a whole lamb can give.
fn Wanted.figures(self) -> (Cut, Unit, Int, Int) {
  from_a_lamb = 1000 + 2 * 2300 + 2 * 260
  match self {
    :trimmings => (trim, :grams, 2300, from_a_lamb)
    :ground => (mince, :grams, 2300, from_a_lamb)
    :roasts => (roast, :pieces, 0, 2 * 1 + 2 * 3)
  }
}

test "one order breaks just as many lambs as it takes, however they were delivered" (
  wanted: Wanted,
  lots: List<(Count, Day)>,
  legs: Count?,
  share: u8,
) {
  no_trim = pattern(11, some_of(fore, 5000, 1), [some_of(roast, 3100, 3)])
  patterns = trim_patterns + [bone_leg, roast_loin, no_trim]
  var stock = List<Lot>()
  for id, (count, day) in lots.first_items(6) {
    stock.push(in_cooler(id, some_of(lamb, 20_000 * count, count), day))
  }

  lambs = stock.sum(lot => lot.meat.amount.pieces)
  if legs is some(count) { stock.push(in_cooler(9, some_of(leg, 3000 * count, count))) }

  (cut, unit, from_a_leg, from_a_lamb) = wanted.figures()
  from_legs = from_a_leg * (legs else 0)
  quantity = Quantity.of((from_legs + from_a_lamb * lambs) * share / 255) else return
  plan = plan_trim(stock, [order(1, cut, quantity, unit)], patterns)
  expect count_cut(plan, break_with_trim) == max(quantity - from_legs, 0).ceil_div(from_a_lamb)
}

// ## Warnings

// Every order can be filled if the shoulders are roasted, though a loin is the likelier way.
fn roasts_and_chops(joints: Int, chop_orders: Int) -> Shop {
  patterns = [
    chop_loin,
    pattern(1, some_of(loin, 1400, 1), [some_of(roast, 1200, 1), some_of(bone, 180)]),
    pattern(2, some_of(shoulder, 2300, 1), [some_of(roast, 1600, 1), some_of(bone, 680)]),
  ]

  stock = [
    in_cooler(1, some_of(loin, 1400 * joints, joints), 6),
    in_cooler(2, some_of(shoulder, 2300 * joints, joints), 6),
  ]

  orders = List.filled_by(joints, id => order(id, roast, 1, :pieces))
    + List.filled_by(chop_orders, id => order(joints + id, chop, 8, :pieces, day: 2))
  shop_with(stock, orders, patterns)
}

test "hundreds of orders that could be filled aren't shown as short without a warning" {
  set_time_limit(120s)
  plan = propose(roasts_and_chops(800, 800))
  expect fills_everything(plan) or warning(plan).starts_with("Looking ahead ran out of budget")
}

test "a plan that reaches no limit has no warning, even if an order is short" {
  filled = propose(roasts_and_chops(100, 100))
  expect fills_everything(filled) and warning(filled) == ""

  short = propose(roasts_and_chops(2, 3))
  expect shortfalls(short) == [0, 0, 0, 0, 8] and warning(short) == ""
}

// Each haggis can be gathered from a breast or from loins, and a last order wants the breasts.
fn haggises_and_breasts(count: Int) -> Shop {
  bone_loin = pattern(1, some_of(loin, 1400, 1), [some_of(trim, 900)])
  stock = lots_of(breast, List.filled(count, (1000, 3)))
    + lots_of(loin, List.filled(3 * count, (1400, 3)))
  orders = List.filled_by(count, id => order(id, haggis, 1, :pieces))
    + [order(count, breast, count, :pieces)]
  shop_with(stock, orders, [bone_breast, bone_loin, stuff])
}

test "looking ahead finds what to gather, and says so if its budget for that runs out" {
  set_time_limit(120s)
  small = propose(haggises_and_breasts(1))
  expect fills_everything(small) and warning(small) == ""
  expect not fills_everything(first_draft(haggises_and_breasts(1)))

  // Swapping makes up for what looking ahead missed, so there has to be a breast too few.
  var shop = haggises_and_breasts(200)
  shop.orders[200].quantity += 1
  large = propose(shop)
  expect short_for(large, 200) > 0 and warning(large).starts_with("Looking ahead ran out")
}

test "wherever looking ahead stops, orders are only short without a warning if it had finished" (
  seed: u32,
  effort: u16,
) {
  for shop in lamb_shops(seed) + [roasts_and_chops(1 + seed % 12, 1 + seed % 13)] {
    (hurried, full) = (propose(shop, effort), propose(shop))
    expect warning(full) == ""
    if fills_everything(hurried) {
      expect warning(hurried) == ""
    } else {
      expect hurried.steps == full.steps or warning(hurried).starts_with("Looking ahead")
    }
  }
}

// Lambs can be broken two ways here, and sparing some lets more be spared in the next round.
fn wholesale(chop_grams: Quantity, legs: Quantity) -> Shop {
  shop_with(
    [in_cooler(1, some_of(lamb, 2_145_000, 130))],
    [order(1, chop, chop_grams, :grams), order(2, leg, legs, :pieces)],
    [break_with_trim, chop_with_trim, break_for_loins],
  )
}

test "a plan says that sparing ran out of rounds, even if it fills every order" {
  plan = propose(wholesale(240_000, 130))
  expect fills_everything(plan) and warning(plan).starts_with("Sparing ran out of rounds")
}

test "a plan that reaches both limits names both" {
  told = warning(propose(wholesale(260_000, 130), effort: 0))
  expect told.starts_with("Looking ahead ran out") and told.contains("Sparing ran out")
}

test "a plan is only without a warning if sparing it over again would change nothing" (seed: u32) {
  var rng = random.new(seed)
  for _ in 0..10 {
    shop = wholesale(rng.between(200_000, 280_000), rng.between(50, 220))
    var draft = Draft.new(shop.supplies)
    for _ in 0..2 { draft.finish(Demand.of(shop)) }

    plan = propose(shop, effort: 0)
    expect plan.steps == draft.worksheet.to_plan(shop).steps or warning(plan).contains("Sparing")
  }
}

// ## How long it takes

// The work of serving, revising and sparing, which `effort` doesn't limit.
fn looks_to_finish(shop: Shop) -> Int {
  var draft = Draft.new(shop.supplies)
  draft.finish(Demand.of(shop))
  draft.worksheet.effort.looks
}

// The most in 600,000 of these was 194,000.
test "revising a lamb shop's plan ends soon, whatever its meat weighs" (seed: u32) {
  var rng = random.new(seed)
  for shop in lamb_shops(seed) {
    expect looks_to_finish(shop) <= 500_000
    expect looks_to_finish(with_tonnes_and_scraps(shop, edit rng)) <= 500_000
  }
}

// A draft of hundreds of steps, counting those that revising struck out, gets longer, since sparing
// each may search what all of the others leave over.
test "revising any shop's plan takes no longer than looking ahead may" (any_shop: AnyShop) {
  set_time_limit(120s)
  shop = any_shop.shop()
  var draft = Draft.new(shop.supplies)
  draft.serve_rest(Demand.of(shop))
  steps = draft.worksheet.entries.size
  expect looks_to_finish(shop) <= usual_effort + if steps > 500 { 25 * steps * steps } else { 0 }
}

test "scraps that can't make a haggis aren't gathered again for each of its orders" {
  orders = List.filled_by(200, id => order(id, haggis, 1, :pieces))
  shop = shop_with(lots_of(loin, List.filled(100, (100, 2))), orders, pooling_patterns)
  expect looks_to_finish(shop) <= 500_000 and propose(shop).steps.is_empty()
}

test "a step that serves an order in two ways isn't shaved for hundreds of rounds" {
  both_ways = pattern(10, some_of(trim, 6837), [some_of(roast, 18, 10), some_of(loin, 3275, 1)])
  stock = [in_cooler(1, some_of(trim, 1_568_606), 1), in_cooler(2, some_of(roast, 2, 2), 2)]
  shop = shop_with(stock, [order(1, roast, 89_928, :grams)], [into_roast, both_ways])
  expect looks_to_finish(shop) <= 15_000 and fills_everything(propose(shop))
}

test "a shop of circles and crumbs stops gathering soon, and says so" {
  set_time_limit(120s)
  var rng = random.new(3), shop = shop_with([], [])
  for id in 10..rng.between(14, 28) {
    outputs = List.filled_by(3, _ => crumb(edit rng, 0.08))
    input = portion_of(rng.below(8), outputs.sum(each => each.amount.grams) + 5, rng.between(1, 12))
    shop.patterns.push(pattern(id, input, outputs))
  }

  for id in 0..100 { shop.supplies.push(in_cooler(id, crumb(edit rng, 0.1))) }
  for id, cut in all_cuts[1..4] { shop.orders.push(order(id, cut, 2_000_000, :grams)) }
  expect looks_to_finish(shop) <= 20_000_000 and warning(propose(shop, 0)).contains("Sparing")
}

// This took half a minute, and 128 million looks.
test "sparing stops when a circle of patterns keeps splitting its steps" {
  set_time_limit(120s)
  circle = [
    pattern(10, some_of(loin, 1_274_272, 3), [
      some_of(trim, 3),
      some_of(roast, 1_269_952, 2),
      some_of(lamb, 4095, 2),
    ]),
    pattern(11, some_of(lamb, 35_983, 3), [
      some_of(lamb, 3, 3),
      some_of(chop, 3479, 2),
      some_of(loin, 30_889, 3),
    ]),
    pattern(12, some_of(roast, 454_033, 3), [some_of(lamb, 424_580, 9), some_of(trim, 29_439)]),
    pattern(13, some_of(trim, 504), [
      some_of(loin, 112, 2),
      some_of(trim, 95),
      some_of(lamb, 294, 1),
    ]),
  ]

  stock = [
    piece(1, loin, 1201),
    in_cooler(2, some_of(chop, 3, 3), 6),
    in_cooler(3, some_of(trim, 997_129), 5),
    in_cooler(4, some_of(trim, 1), 6),
    in_cooler(5, some_of(trim, 4), 2),
  ]
  orders = [
    order(1, chop, 327_005, :grams),
    order(2, loin, 6643, :grams),
    order(3, roast, 1, :grams, day: 3),
    order(4, chop, 34_984, :grams, day: 3),
    order(5, loin, 6, :pieces, day: 3),
    order(6, roast, 2, :pieces, day: 4),
    order(7, chop, 2, :pieces, day: 5),
  ]

  shop = shop_with(stock, orders, usual_patterns + circle)
  expect looks_to_finish(shop) <= 5_000_000 and warning(propose(shop, 0)).contains("Sparing")
}

// This took 172 million looks.
test "sparing stops when a circle of patterns leaves it thousands of steps to search" {
  set_time_limit(120s)
  circle = [
    pattern(10, some_of(roast, 14, 1), [
      some_of(trim, 3),
      some_of(lamb, 3, 2),
      some_of(chop, 3, 3),
    ]),
    pattern(11, some_of(chop, 2_092_233, 1), [
      some_of(roast, 92_229, 6),
      some_of(lamb, 1_999_998, 3),
    ]),
    pattern(12, some_of(bone, 280), [
      some_of(trim, 16),
      some_of(roast, 1, 1),
      some_of(loin, 256, 8),
    ]),
  ]

  stock = [
    in_cooler(1, some_of(loin, 202_627, 5), 3),
    in_cooler(2, some_of(bone, 1999), 3),
    in_cooler(3, some_of(bone, 293_033), 5),
    in_cooler(4, some_of(loin, 1_878_069, 9), 5),
    in_cooler(5, some_of(loin, 1_011_201, 4), 6),
    in_cooler(6, some_of(mince, 7), 6),
    in_cooler(7, some_of(roast, 1_999_998, 12), 3),
    in_cooler(8, some_of(bone, 1396), 3),
  ]

  orders = [
    order(1, roast, 1, :pieces, day: 3),
    order(2, mince, 2_000_000, :grams, day: 3),
    order(3, lamb, 3, :grams, day: 4),
  ]

  shop = shop_with(stock, orders, usual_patterns + circle)
  expect looks_to_finish(shop) <= usual_effort and warning(propose(shop, 0)).contains("Sparing")
}
