import random
import ./drawn_shops { two_order_shop }
import ./planner { propose }
import ./reading { count_cut, fills_everything }
import ./samples { quarter_lamb, shop_with }

test "two orders are filled as well as by any way to divide the lots between them" (seed: u32) {
  var rng = random.new(seed)
  for _ in 0..100 {
    shop = two_order_shop(edit rng)
    plan = propose(shop)
    for division in 0..1 << shop.supplies.size {
      apart = [0, 1].map(basket => {
        lots =
          shop.supplies.filter(lot => lot.origin is :lot(id) and (division >> id) & 1 == basket)
        propose(shop_with(lots, [shop.orders[basket]], shop.patterns))
      })

      if not apart.all(each => fills_everything(each)) { continue }
      expect fills_everything(plan)
      expect count_cut(plan, quarter_lamb) <= apart.sum(each => count_cut(each, quarter_lamb))
    }
  }
}
