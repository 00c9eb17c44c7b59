import random
import ./drawn_shops { after_jobs }
import ./models { expect_promises_kept }
import ./planner { propose }
import ./samples { chop, chop_loin, loin, lots_of, order, shop_with }

test "neither part of a batch that's too large for one job is promised too many pieces" (
  seed: u32,
) {
  var rng = random.new(seed)
  loins = lots_of(loin, List.filled(rng.between(201, 230), (1400, 5)))
  orders = List.filled_by(30, id => order(id, chop, rng.between(50, 70), :pieces))
  shop = after_jobs(shop_with(loins, orders, [chop_loin]), edit rng)
  expect_promises_kept(shop, propose(shop))
}
