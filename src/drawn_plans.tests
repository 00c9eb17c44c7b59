// Tries each rule that models.tests has on the plans of drawn shops.
import random
import ./drawn_shops { AnyShop, after_jobs, small_shops }
import ./models {
  cost_of_plan, expect_heaviest_outputs, expect_no_needless_piece, expect_no_padding,
  expect_none_to_cut, expect_none_to_hand_over, expect_none_to_pool, expect_none_to_take_back,
  expect_none_to_take_back_and_pool, expect_nothing_to_spare, expect_older_meat_first,
  expect_pools_to_gain, expect_promises_kept, expect_steps_in_order, expect_steps_used,
  expect_stock_used_first, expect_true_shortfalls, expect_whole_batches_promised,
}
import ./plan { Plan, Shop }
import ./planner { first_draft, propose }
import ./reading { fills_everything, freshest_lot }
import ./samples { lamb, shop_with }

const test_effort = 200_000

// ## Small shops

fn check_plans(seed: u32, rule: fn(Shop, Plan)) {
  for shop in small_shops(seed) { rule(shop, propose(shop, test_effort)) }
}

fn check_learned_plans(seed: u32, rule: fn(Shop, Plan)) {
  var rng = random.new(seed)
  for shop in small_shops(seed) {
    learned = after_jobs(shop, edit rng)
    rule(learned, propose(learned, test_effort))
  }
}

test "an order's shortfall is just what the plan doesn't give it" (seed: u32) {
  check_plans(seed, expect_true_shortfalls)
}

test "steps are listed by day, and each comes after the one that makes its input" (seed: u32) {
  check_plans(seed, expect_steps_in_order)
}

test "nothing is cut unless some of it is used, and by its own order if by any that day" (
  seed: u32,
) {
  check_plans(seed, expect_steps_used)
}

test "no order is given a piece that it can do without" (seed: u32) {
  check_plans(seed, expect_no_needless_piece)
}

test "each step makes some of its pattern's heaviest output, if that's counted" (seed: u32) {
  check_plans(seed, expect_heaviest_outputs)
  check_learned_plans(seed, expect_heaviest_outputs)
}

test "no step takes a piece that only makes a counted cut heavier" (seed: u32) {
  check_plans(seed, expect_no_padding)
}

test "a step only pools lots that would share a batch, or make a piece that they wouldn't apart" (
  seed: u32,
) {
  check_plans(seed, expect_pools_to_gain)
}

test "nothing is cut for an order while what the shop has will do" (seed: u32) {
  check_plans(seed, expect_stock_used_first)
}

test "no order is left short while the plan has its cut to spare" (seed: u32) {
  check_plans(seed, expect_none_to_hand_over)
}

test "no order is left short while unsold meat could be cut for it" (seed: u32) {
  check_plans(seed, expect_none_to_cut)
}

test "no order is left short while unsold meat could be pooled for it" (seed: u32) {
  check_plans(seed, expect_none_to_pool)
}

test "no order is short while a later one has meat that would have given it more" (seed: u32) {
  check_plans(seed, expect_none_to_take_back)
}

test "no order is short while later ones have meat that could be pooled for it" (seed: u32) {
  check_plans(seed, expect_none_to_take_back_and_pool)
}

test "no plan uses fresher meat and leaves older meat unsold that would have done" (seed: u32) {
  check_plans(seed, expect_older_meat_first)
}

test "no piece is cut that spare meat would have saved" (seed: u32) {
  check_plans(seed, expect_nothing_to_spare)
}

test "no batch is promised more pieces than its job would be expected to give" (seed: u32) {
  check_learned_plans(seed, expect_promises_kept)
}

test "no order for pieces is short of any that a batch's job would give" (seed: u32) {
  check_learned_plans(seed, expect_whole_batches_promised)
}

// Each order is tried alone. With others, which meat is left for it depends on the search.
test "no lamb is broken for an order that the shop could fill without its lambs" (seed: u32) {
  for shop in small_shops(seed) {
    broken = shop.supplies.filter(lot => lot.meat.cut_id != lamb.id)
    for only in shop.orders {
      for effort in [0, test_effort] {
        if not fills_everything(propose(shop_with(broken, [only], shop.patterns), effort)) {
          continue
        }

        plan = propose(shop_with(shop.supplies, [only], shop.patterns), effort)
        expect fills_everything(plan)
        expect plan.steps.all(step => plan.lots[freshest_lot(step)].meat.cut_id != lamb.id)
      }
    }
  }
}

// ## Any shop at all
// Planning one can be slow, so each plan is made once and held to all of the rules above.

test "any shop's plan keeps every rule" (any_shop: AnyShop) {
  set_time_limit(5m)
  shop = any_shop.shop()
  plan = propose(shop, test_effort)
  expect_true_shortfalls(shop, plan)
  expect_steps_in_order(shop, plan)
  expect_steps_used(shop, plan)
  expect_no_needless_piece(shop, plan)
  expect_heaviest_outputs(shop, plan)
  expect_no_padding(shop, plan)
  expect_pools_to_gain(shop, plan)
  expect_stock_used_first(shop, plan)
  expect_none_to_hand_over(shop, plan)
  expect_none_to_cut(shop, plan)
  expect_none_to_pool(shop, plan)
  expect_none_to_take_back(shop, plan)
  expect_none_to_take_back_and_pool(shop, plan)
  expect_older_meat_first(shop, plan)
  expect_nothing_to_spare(shop, plan)
}

test "any shop's plan keeps the rules for yields, whatever its past jobs gave" (
  any_shop: AnyShop,
  seed: u32,
) {
  set_time_limit(5m)
  var rng = random.new(seed)
  shop = after_jobs(any_shop.shop(), edit rng)
  plan = propose(shop, test_effort)
  expect_heaviest_outputs(shop, plan)
  expect_promises_kept(shop, plan)
  expect_whole_batches_promised(shop, plan)
}

// With no slow model to wait for, this tries many more.
test "the books accept any shop's plan, and its first draft" (any_shops: [AnyShop; 16], seed: u32) {
  set_time_limit(5m)
  var rng = random.new(seed)
  for at, any_shop in any_shops {
    shop = if at < 2 { after_jobs(any_shop.shop(), edit rng) } else { any_shop.shop() }
    expect propose(shop, test_effort).shop == shop and first_draft(shop).shop == shop
  }
}

test "looking ahead never makes a plan worse, wherever it stops" (any_shop: AnyShop, effort: u16) {
  set_time_limit(120s)
  shop = any_shop.shop()
  expect cost_of_plan(propose(shop, effort)) <= cost_of_plan(propose(shop, 0))
}
