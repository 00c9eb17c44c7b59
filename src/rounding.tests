import random
import ./drawn_shops { after_jobs }
import ./models { expect_promises_kept }
import ./plan { Lot, Order }
import ./planner { propose }
import ./reading { fills_everything, plan_in_full, shortfalls, spare_pieces }
import ./samples {
  break_into_sides, chop, chop_loin, chop_with_trim, crown, estimate_of, job_of, lamb, leg, loin,
  lots_like, lots_of, mince, order, orders_like, pattern, plain_chop, plain_mince, rack, roast,
  shop_with, side, some_of, tie_with_loss, trim, with_jobs,
}

const a_loin = some_of(loin, 1400, 1)
const a_lamb = some_of(lamb, 20_000, 1)
const roll_loin = pattern(41, a_loin, [some_of(roast, 900, 1), some_of(trim, 480)])

const seven_chops = job_of(a_loin, [some_of(plain_chop, 1120, 7), some_of(trim, 260)])

// A lot of this many loins, or a lot for each.
fn loins(count: Int) -> List<Lot> {
  lots = each(1, count)
  lots_like(lots, 1, some_of(loin, 1400 * count / lots, count / lots))
}

fn chop_orders(count: Int) -> List<Order> { orders_like(count, order(1, chop, 8, :pieces)) }
fn roast_orders(count: Int) -> List<Order> { orders_like(count, order(1, roast, 1, :pieces)) }

test "ten loins that average seven and a half chops are promised as 75" {
  plan =
    plan_in_full(loins(10), chop_orders(10), [with_jobs(chop_with_trim, [seven_chops]), roll_loin])
  expect plan.lots.sum(lot => if lot.meat.cut_id == chop.id { lot.meat.amount.pieces } else { 0 })
    == 75
  expect shortfalls(plan) == List.filled(9, 0) + [5]
}

test "one job of seven chops in twenty doesn't stop a loin from giving eight" {
  learned = with_jobs(chop_with_trim, [seven_chops] + List.filled(19, estimate_of(chop_with_trim)))
  expect fills_everything(plan_in_full(loins(1), chop_orders(1), [learned, roll_loin]))

  // Twenty loins give 159.
  expect shortfalls(plan_in_full(loins(20), chop_orders(20), [learned])) == List.filled(19, 0) + [1]
}

const spoiled = with_jobs(roll_loin, [job_of(a_loin, [some_of(trim, 1380)])])

test "one spoiled job doesn't stop a loin from giving a roast, but ten loins give five" {
  expect fills_everything(plan_in_full(loins(1), roast_orders(1), [chop_with_trim, spoiled]))

  plan = plan_in_full(loins(10), roast_orders(10), [chop_with_trim, spoiled])
  expect shortfalls(plan) == List.filled(5, 0) + List.filled(5, 1)
}

test "each batch rounds on its own" {
  two_dates = lots_of(loin, [(1400, 3), (1400, 6)])
  expect fills_everything(plan_in_full(two_dates, roast_orders(2), [spoiled]))
}

// One lamb gave a single leg of this weight, and so many since have given the usual two.
fn after_one_leg(grams: Int, usual_jobs: Int) -> Pattern {
  one_leg = job_of(a_lamb, [some_of(leg, grams, 1), some_of(side, 12_000, 2)])
  with_jobs(break_into_sides, [one_leg] + List.filled(usual_jobs, estimate_of(break_into_sides)))
}

test "lambs that nearly always give two legs aren't broken for one each" {
  orders = orders_like(39, order(1, leg, 2, :pieces))
  plan = plan_in_full(lots_like(80, 1, a_lamb), orders, [after_one_leg(3000, usual_jobs: 19)])
  expect fills_everything(plan) and spare_pieces(plan, lamb) == 40
}

test "a lamb that's promised one leg, as its batch has rounded up, doesn't make the rest give one" {
  boning = pattern(1, some_of(leg, 3000, 1), [some_of(plain_mince, 2000)])
  orders = List.filled_by(20, id => {
    if id % 2 == 0 { order(id, leg, 1, :pieces) } else { order(id, mince, 2000, :grams) }
  })

  plan =
    plan_in_full(lots_like(30, 1, a_lamb), orders, [after_one_leg(6000, usual_jobs: 3), boning])
  expect fills_everything(plan) and spare_pieces(plan, lamb) >= 19
}

test "a lamb isn't broken for a pair of racks if its batch would only have it give one" {
  breaking = pattern(1, a_lamb, [some_of(rack, 2000, 2)])
  learned = with_jobs(breaking, [job_of(a_lamb, [some_of(rack, 2000, 1)])])
  orders = orders_like(2, order(1, crown, 1, :pieces))
  plan = plan_in_full(lots_like(2, 1, a_lamb), orders, [learned, tie_with_loss])
  expect shortfalls(plan) == [0, 1] and spare_pieces(plan, lamb) == 1
}

test "neither part of a batch that's too large for one job is promised too many pieces" (
  seed: u32,
) {
  var rng = random.new(seed)
  stock = lots_of(loin, List.filled(rng.between(201, 230), (1400, 5)))
  orders = List.filled_by(30, id => order(id, chop, rng.between(50, 70), :pieces))
  shop = after_jobs(shop_with(stock, orders, [chop_loin]), edit rng)
  expect_promises_kept(shop, propose(shop))
}
