import ./reading { fills_everything, short_for, spare_grams, steps_cut }
import ./samples {
  bone, break_lamb, chop, in_cooler, into_chops, into_mince, into_roast, lamb, loin, mince, order,
  pattern, roast, shop_with, shoulder, some_of, trim, usual_patterns,
}

const whole_lamb = in_cooler(1, some_of(lamb, 10_000, 1))
const one_loin = in_cooler(2, some_of(loin, 2000, 1))

test "with no orders, nothing is cut" {
  expect propose(shop_with([whole_lamb, one_loin], [])).steps.is_empty()
}

test "chops come from the tray, then from a loin, and last from a carcass" {
  stock = [whole_lamb, one_loin, in_cooler(3, some_of(chop, 800, 4))]
  expect steps_cut(propose(shop_with(stock, [order(1, chop, 4, :pieces)]))).is_empty()
  expect steps_cut(propose(shop_with(stock, [order(1, chop, 12, :pieces)])))
    == [(into_chops.id, 2000)]
  expect steps_cut(propose(shop_with(stock, [order(1, chop, 13, :pieces)])))
    == [(into_chops.id, 2000), (break_lamb.id, 10_000), (into_chops.id, 2000)]
}

test "a first draft also takes chops from the tray, then a loin, and last a carcass" {
  stock = [whole_lamb, one_loin, in_cooler(3, some_of(chop, 800, 4))]
  plan = first_draft(shop_with(stock, [order(1, chop, 13, :pieces), order(2, trim, 100, :grams)]))
  expect steps_cut(plan) == [(into_chops.id, 2000), (break_lamb.id, 10_000), (into_chops.id, 2000)]
  expect fills_everything(plan)
}

test "one loin can't be both chops and a roast, so the order that's due first gets it" {
  orders = [order(1, chop, 8, :pieces, day: 3), order(2, roast, 1, :pieces, day: 2)]
  plan = propose(shop_with([one_loin], orders))
  expect steps_cut(plan) == [(into_roast.id, 2000)]
  expect short_for(plan, 1) == 8 and short_for(plan, 2) == 0
}

test "one order's trimmings become another's mince, and only as much as it needs" {
  plan = propose(shop_with([one_loin], [order(1, chop, 8, :pieces), order(2, mince, 147, :grams)]))
  expect steps_cut(plan) == [(into_chops.id, 2000), (into_mince.id, 150)]
  expect fills_everything(plan) and spare_grams(plan, trim) == 50
}

test "an order by weight gets whole chops" {
  plan = propose(shop_with([in_cooler(1, some_of(chop, 800, 4))], [order(1, chop, 401, :grams)]))
  expect fills_everything(plan) and spare_grams(plan, chop) == 200
}

test "the oldest meat that lasts until the order's day goes first" {
  tubs = [9, 2, 3].map(day => in_cooler(day, some_of(trim, 500), use_by_day: day))
  plan = propose(shop_with(tubs, [order(1, trim, 600, :grams, day: 3)]))
  expect plan.left.map(left => left.grams) == [400, 500, 0]
}

test "spare chops that won't keep for a later order aren't promised to it" {
  for (day, short) in [(5, 0), (6, 4)] {
    orders = [order(1, chop, 4, :pieces), order(2, chop, 4, :pieces, day)]
    expect short_for(propose(shop_with([one_loin], orders)), 2) == short
  }
}

test "a scrap too small to grind doesn't hide the tub behind it" {
  tubs = [in_cooler(1, some_of(trim, 1), use_by_day: 2), in_cooler(2, some_of(trim, 1000))]
  expect steps_cut(propose(shop_with(tubs, [order(1, mince, 980, :grams)])))
    == [(into_mince.id, 1000)]
}

test "what a pattern leaves of its own input isn't put through it again" {
  sift = pattern(9, some_of(trim, 1000), [some_of(mince, 1), some_of(trim, 999)])
  shop = shop_with(
    [in_cooler(1, some_of(trim, 2_000_000))],
    [order(1, mince, 2_000_000, :grams)],
    [sift],
  )
  expect steps_cut(propose(shop)) == [(sift.id, 2_000_000)]
}

// ## Looking ahead

const one_shoulder = in_cooler(3, some_of(shoulder, 3000, 1))

const roll_shoulder =
  pattern(5, some_of(shoulder, 3000, 1), [some_of(roast, 1500, 1), some_of(bone, 1400)])

test "the roast comes from the shoulder when a later order needs the loin" {
  orders = [order(1, roast, 1, :pieces), order(2, chop, 8, :pieces, day: 2)]
  shop = shop_with([one_loin, one_shoulder], orders, usual_patterns + [roll_shoulder])
  expect steps_cut(propose(shop)) == [(roll_shoulder.id, 3000), (into_chops.id, 2000)]
  expect not fills_everything(first_draft(shop))

  // Nor is a carcass broken to make up for the wrong choice.
  expect spare_grams(propose(Shop { ..shop, supplies: shop.supplies + [whole_lamb] }), lamb)
    == 10_000
}

test "a carcass is divided the way that leaves the least unsold" {
  saddle = pattern(6, some_of(lamb, 10_000, 1), [
    some_of(loin, 2000, 1),
    some_of(roast, 4000, 1),
    some_of(bone, 3900),
  ])

  for (second, pattern_id) in [
    (order(2, bone, 2000, :grams), saddle.id),
    (order(2, trim, 2000, :grams), break_lamb.id),
  ] {
    orders = [order(1, loin, 1, :pieces), order(3, roast, 1, :pieces), second]
    plan = propose(shop_with([whole_lamb], orders, usual_patterns + [saddle]))
    expect fills_everything(plan) and steps_cut(plan)[0] == (pattern_id, 10_000)
  }
}
