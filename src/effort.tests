// The search's limits: that it keeps to them, and that a plan says when it has reached one.
import random
import ./demand { Demand }
import ./draft { Draft }
import ./drawn_shops { AnyShop, all_cuts, crumb, lamb_shops, portion_of, with_tonnes_and_scraps }
import ./meat { Quantity }
import ./plan { Shop }
import ./planner { first_draft, propose, usual_effort }
import ./reading { fills_everything, short_for, shortfalls, warning }
import ./samples {
  bone, bone_breast, break_for_loins, break_with_trim, breast, chop, chop_loin, chop_with_trim,
  haggis, in_cooler, into_roast, lamb, leg, loin, lots_of, mince, order, pattern, piece,
  pooling_patterns, roast, shop_with, shoulder, some_of, stuff, trim, usual_patterns,
}

// ## Warnings

// Every order can be filled if the shoulders are roasted, though a loin is the likelier way.
fn roasts_and_chops(joints: Int, chop_orders: Int) -> Shop {
  patterns = [
    chop_loin,
    pattern(1, some_of(loin, 1400, 1), [some_of(roast, 1200, 1), some_of(bone, 180)]),
    pattern(2, some_of(shoulder, 2300, 1), [some_of(roast, 1600, 1), some_of(bone, 680)]),
  ]

  stock = [
    in_cooler(1, some_of(loin, 1400 * joints, joints), 6),
    in_cooler(2, some_of(shoulder, 2300 * joints, joints), 6),
  ]

  orders = List.filled_by(joints, id => order(id, roast, 1, :pieces))
    + List.filled_by(chop_orders, id => order(joints + id, chop, 8, :pieces, day: 2))
  shop_with(stock, orders, patterns)
}

test "hundreds of orders that could be filled aren't shown as short without a warning" {
  set_time_limit(120s)
  plan = propose(roasts_and_chops(800, 800))
  expect fills_everything(plan) or warning(plan).starts_with("Looking ahead ran out of budget")
}

test "a plan that reaches no limit has no warning, even if an order is short" {
  filled = propose(roasts_and_chops(100, 100))
  expect fills_everything(filled) and warning(filled) == ""

  short = propose(roasts_and_chops(2, 3))
  expect shortfalls(short) == [0, 0, 0, 0, 8] and warning(short) == ""
}

// Each haggis can be gathered from a breast or from loins, and a last order wants the breasts.
fn haggises_and_breasts(count: Int) -> Shop {
  bone_loin = pattern(1, some_of(loin, 1400, 1), [some_of(trim, 900)])
  stock = lots_of(breast, List.filled(count, (1000, 3)))
    + lots_of(loin, List.filled(3 * count, (1400, 3)))
  orders = List.filled_by(count, id => order(id, haggis, 1, :pieces))
    + [order(count, breast, count, :pieces)]
  shop_with(stock, orders, [bone_breast, bone_loin, stuff])
}

test "looking ahead finds what to gather, and says so if its budget for that runs out" {
  set_time_limit(120s)
  small = propose(haggises_and_breasts(1))
  expect fills_everything(small) and warning(small) == ""
  expect not fills_everything(first_draft(haggises_and_breasts(1)))

  // Swapping makes up for what looking ahead missed, so there has to be a breast too few.
  var shop = haggises_and_breasts(200)
  shop.orders[200].quantity += 1
  large = propose(shop)
  expect short_for(large, 200) > 0 and warning(large).starts_with("Looking ahead ran out")
}

test "wherever looking ahead stops, orders are only short without a warning if it had finished" (
  seed: u32,
  effort: u16,
) {
  for shop in lamb_shops(seed) + [roasts_and_chops(1 + seed % 12, 1 + seed % 13)] {
    (hurried, full) = (propose(shop, effort), propose(shop))
    expect warning(full) == ""
    if fills_everything(hurried) {
      expect warning(hurried) == ""
    } else {
      expect hurried.steps == full.steps or warning(hurried).starts_with("Looking ahead")
    }
  }
}

// Lambs can be broken two ways here, and sparing some lets more be spared in the next round.
fn wholesale(chop_grams: Quantity, legs: Quantity) -> Shop {
  shop_with(
    [in_cooler(1, some_of(lamb, 2_145_000, 130))],
    [order(1, chop, chop_grams, :grams), order(2, leg, legs, :pieces)],
    [break_with_trim, chop_with_trim, break_for_loins],
  )
}

test "a plan says that sparing ran out of rounds, even if it fills every order" {
  plan = propose(wholesale(240_000, 130))
  expect fills_everything(plan) and warning(plan).starts_with("Sparing ran out of rounds")
}

test "a plan that reaches both limits names both" {
  told = warning(propose(wholesale(260_000, 130), effort: 0))
  expect told.starts_with("Looking ahead ran out") and told.contains("Sparing ran out")
}

test "a plan is only without a warning if sparing it over again would change nothing" (seed: u32) {
  var rng = random.new(seed)
  for _ in 0..10 {
    shop = wholesale(rng.between(200_000, 280_000), rng.between(50, 220))
    var draft = Draft.new(shop.supplies)
    for _ in 0..2 { draft.finish(Demand.of(shop)) }

    plan = propose(shop, effort: 0)
    expect plan.steps == draft.worksheet.to_plan(shop).steps or warning(plan).contains("Sparing")
  }
}

// ## How long it takes

// The work of serving, revising and sparing, which `effort` doesn't limit.
fn looks_to_finish(shop: Shop) -> Int {
  var draft = Draft.new(shop.supplies)
  draft.finish(Demand.of(shop))
  draft.worksheet.effort.looks
}

// The most in 600,000 of these was 194,000.
test "revising a lamb shop's plan ends soon, whatever its meat weighs" (seed: u32) {
  var rng = random.new(seed)
  for shop in lamb_shops(seed) {
    expect looks_to_finish(shop) <= 500_000
    expect looks_to_finish(with_tonnes_and_scraps(shop, edit rng)) <= 500_000
  }
}

// A draft of hundreds of steps, counting those that revising struck out, gets longer, since sparing
// each may search what all of the others leave over.
test "revising any shop's plan takes no longer than looking ahead may" (any_shop: AnyShop) {
  set_time_limit(120s)
  shop = any_shop.shop()
  var draft = Draft.new(shop.supplies)
  draft.serve_rest(Demand.of(shop))
  steps = draft.worksheet.entries.size
  expect looks_to_finish(shop) <= usual_effort + if steps > 500 { 25 * steps * steps } else { 0 }
}

test "scraps that can't make a haggis aren't gathered again for each of its orders" {
  orders = List.filled_by(200, id => order(id, haggis, 1, :pieces))
  shop = shop_with(lots_of(loin, List.filled(100, (100, 2))), orders, pooling_patterns)
  expect looks_to_finish(shop) <= 500_000 and propose(shop).steps.is_empty()
}

test "a step that serves an order in two ways isn't shaved for hundreds of rounds" {
  both_ways = pattern(10, some_of(trim, 6837), [some_of(roast, 18, 10), some_of(loin, 3275, 1)])
  stock = [in_cooler(1, some_of(trim, 1_568_606), 1), in_cooler(2, some_of(roast, 2, 2), 2)]
  shop = shop_with(stock, [order(1, roast, 89_928, :grams)], [into_roast, both_ways])
  expect looks_to_finish(shop) <= 15_000 and fills_everything(propose(shop))
}

test "a shop of circles and crumbs stops gathering soon, and says so" {
  set_time_limit(120s)
  var rng = random.new(3), shop = shop_with([], [])
  for id in 10..rng.between(14, 28) {
    outputs = List.filled_by(3, _ => crumb(edit rng, 0.08))
    input = portion_of(rng.below(8), outputs.sum(each => each.amount.grams) + 5, rng.between(1, 12))
    shop.patterns.push(pattern(id, input, outputs))
  }

  for id in 0..100 { shop.supplies.push(in_cooler(id, crumb(edit rng, 0.1))) }
  for id, cut in all_cuts[1..4] { shop.orders.push(order(id, cut, 2_000_000, :grams)) }
  expect looks_to_finish(shop) <= 20_000_000 and warning(propose(shop, 0)).contains("Sparing")
}

// This took half a minute, and 128 million looks.
test "sparing stops when a circle of patterns keeps splitting its steps" {
  set_time_limit(120s)
  circle = [
    pattern(10, some_of(loin, 1_274_272, 3), [
      some_of(trim, 3),
      some_of(roast, 1_269_952, 2),
      some_of(lamb, 4095, 2),
    ]),
    pattern(11, some_of(lamb, 35_983, 3), [
      some_of(lamb, 3, 3),
      some_of(chop, 3479, 2),
      some_of(loin, 30_889, 3),
    ]),
    pattern(12, some_of(roast, 454_033, 3), [some_of(lamb, 424_580, 9), some_of(trim, 29_439)]),
    pattern(13, some_of(trim, 504), [
      some_of(loin, 112, 2),
      some_of(trim, 95),
      some_of(lamb, 294, 1),
    ]),
  ]

  stock = [
    piece(1, loin, 1201),
    in_cooler(2, some_of(chop, 3, 3), 6),
    in_cooler(3, some_of(trim, 997_129), 5),
    in_cooler(4, some_of(trim, 1), 6),
    in_cooler(5, some_of(trim, 4), 2),
  ]
  orders = [
    order(1, chop, 327_005, :grams),
    order(2, loin, 6643, :grams),
    order(3, roast, 1, :grams, day: 3),
    order(4, chop, 34_984, :grams, day: 3),
    order(5, loin, 6, :pieces, day: 3),
    order(6, roast, 2, :pieces, day: 4),
    order(7, chop, 2, :pieces, day: 5),
  ]

  shop = shop_with(stock, orders, usual_patterns + circle)
  expect looks_to_finish(shop) <= 5_000_000 and warning(propose(shop, 0)).contains("Sparing")
}

// This took 172 million looks.
test "sparing stops when a circle of patterns leaves it thousands of steps to search" {
  set_time_limit(120s)
  circle = [
    pattern(10, some_of(roast, 14, 1), [
      some_of(trim, 3),
      some_of(lamb, 3, 2),
      some_of(chop, 3, 3),
    ]),
    pattern(11, some_of(chop, 2_092_233, 1), [
      some_of(roast, 92_229, 6),
      some_of(lamb, 1_999_998, 3),
    ]),
    pattern(12, some_of(bone, 280), [
      some_of(trim, 16),
      some_of(roast, 1, 1),
      some_of(loin, 256, 8),
    ]),
  ]

  stock = [
    in_cooler(1, some_of(loin, 202_627, 5), 3),
    in_cooler(2, some_of(bone, 1999), 3),
    in_cooler(3, some_of(bone, 293_033), 5),
    in_cooler(4, some_of(loin, 1_878_069, 9), 5),
    in_cooler(5, some_of(loin, 1_011_201, 4), 6),
    in_cooler(6, some_of(mince, 7), 6),
    in_cooler(7, some_of(roast, 1_999_998, 12), 3),
    in_cooler(8, some_of(bone, 1396), 3),
  ]

  orders = [
    order(1, roast, 1, :pieces, day: 3),
    order(2, mince, 2_000_000, :grams, day: 3),
    order(3, lamb, 3, :grams, day: 4),
  ]

  shop = shop_with(stock, orders, usual_patterns + circle)
  expect looks_to_finish(shop) <= usual_effort and warning(propose(shop, 0)).contains("Sparing")
}
