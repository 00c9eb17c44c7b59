// ## Ways that the likeliest ones miss
import ./meat { Cut }
import ./plan { Lot }
import ./planner { propose }
import ./reading { fills_everything, grams_for, plan_lamb, shortfalls, steps_cut }
import ./samples {
  bone, chop, crown, in_cooler, lamb, lamb_patterns, loin, mince, order, pattern, piece, rack,
  roast, roast_fore, shop_with, shoulder, some_of, trim, usual_patterns,
}

test "a lamb is broken for a short order if only its fifth joint is big enough" {
  salami = Cut { id: 20, kind: :cut }
  joints = [400, 500, 600, 700, 3000].map(grams => some_of(Cut { id: grams, kind: :cut }, grams, 1))
  patterns = [pattern(1, some_of(lamb, 10_000, 1), joints)]
    + joints.map(joint => pattern(joint.cut.id, joint, [some_of(trim, joint.amount.grams)]))
    + [pattern(2, some_of(trim, 2500), [some_of(salami, 1800, 1)])]
  plan = propose(shop_with([piece(1, lamb, 10_000, 10)], [order(1, salami, 1, :pieces)], patterns))
  expect steps_cut(plan) == [(1, 10_000), (3000, 3000), (2, 2500)]
}

test "a short order gets a chop from bones, though dozens of shorter ways give nothing" {
  patterns = usual_patterns
    + [
      pattern(10, some_of(shoulder, 26, 1), [some_of(lamb, 20, 2), some_of(chop, 5, 1)]),
      pattern(11, some_of(roast, 6, 1), [some_of(lamb, 2, 2), some_of(shoulder, 3, 1)]),
      pattern(15, some_of(roast, 4, 1), [some_of(lamb, 2, 2), some_of(mince, 1)]),
      pattern(16, some_of(bone, 20), [
        some_of(lamb, 1, 1),
        some_of(trim, 17),
        some_of(roast, 1, 1),
      ]),
      pattern(17, some_of(mince, 12), [some_of(roast, 9, 1), some_of(lamb, 2, 2)]),
      pattern(18, some_of(roast, 4, 1), [some_of(lamb, 3, 3)]),
    ]
    + [12, 13, 14].map(id => pattern(id, some_of(lamb, 4, 1), [
      some_of(loin, 1, 1),
      some_of(lamb, 2, 2),
    ]))

  orders = [order(1, loin, 1, :grams), order(2, chop, 14, :grams)]
  expect fills_everything(propose(shop_with([piece(1, lamb, 84)], orders, patterns)))
}

// ## Meat that comes free

test "a loin that comes free goes to today's short order, and not to a later day's" {
  (later_grams, short) = each((874, 0), (3000, 0))
  orders = [
    order(1, roast, 2948, :grams),
    order(2, roast, 2219, :grams),
    order(3, chop, 427, :grams),
    order(4, chop, later_grams, :grams, day: 3),
  ]

  stock = [Lot { ..piece(1, loin, 1470, 5), origin: :job(1) }, piece(2, lamb, 24_380, 4)]
  plan = propose(shop_with(stock, orders, lamb_patterns + [roast_fore]))
  expect shortfalls(plan) == [0, 0, 0, short]
}

test "a loin that comes free is roasted for a short order, and not handed to the next" {
  orders = [
    order(1, loin, 2156, :grams),
    order(2, chop, 493, :grams),
    order(3, chop, 12, :pieces),
    order(4, roast, 3, :pieces),
    order(5, loin, 1320, :grams),
  ]

  loins = Lot { ..in_cooler(1, some_of(loin, 3670, 3), 2), origin: :job(1) }
  plan = plan_lamb([loins, in_cooler(2, some_of(lamb, 40_560, 2), 1)], orders)
  expect shortfalls(plan) == [0, 0, 0, 0, 1320]
}

test "racks that a later order was handed in two parts make a crown for an earlier one" {
  // Where the bones weigh most, a single rack can be cut for its trimmings.
  (bone_grams, crown_grams) = each((0, 3304), (1400, 550))
  tying = pattern(1, some_of(rack, 3000, 3), [
    some_of(crown, 2100 - bone_grams, 1),
    some_of(trim, 300),
    some_of(chop, 420, 2),
    some_of(bone, bone_grams),
  ])

  stock = [in_cooler(1, some_of(rack, 4530, 6), 1), in_cooler(2, some_of(rack, 4722, 6), 2)]
  orders = [
    order(1, trim, 454, :grams),
    order(2, rack, 1606, :grams),
    order(3, crown, 4195, :grams, day: 2),
    order(4, rack, 1832, :grams, day: 2),
  ]

  expect shortfalls(propose(shop_with(stock, orders, [tying]))) == [0, 0, 4195 - crown_grams, 1832]
}

test "racks that a later order has from two lots make a crown for an earlier one" {
  tying = pattern(1, some_of(rack, 5000, 5), [some_of(crown, 3500, 4), some_of(trim, 500)])
  stock = [in_cooler(1, some_of(rack, 2700, 3), 4), in_cooler(2, some_of(rack, 3300, 3), 1)]
  orders = [
    order(1, crown, 2478, :grams),
    order(2, crown, 4834, :grams),
    order(3, rack, 3507, :grams),
    order(4, trim, 418, :grams, day: 2),
  ]

  plan = propose(shop_with(stock, orders, [tying]))
  expect grams_for(plan, 2).sum() > 0 and grams_for(plan, 3).sum() < 2000
}
