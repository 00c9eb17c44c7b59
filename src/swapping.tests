import random
import ./drawn_shops { two_order_shop }
import ./plan { Lot, Origin }
import ./planner { propose }
import ./reading {
  count_cut, fills_everything, grams_cut, grams_for, grams_given, hand_overs, inputs_to, left_over,
  plan_in_full, shortfalls, sources, spare_pieces, steps_cut, surplus, written,
}
import ./samples {
  break_into_sides, chop, chop_with_trim, crown, in_cooler, lamb, leg, loin, lots_like, lots_of,
  march, mince, order, orders_like, piece, quarter_lamb, rack, shop_with, some_of, tie_with_loss,
  trim,
}

const heavy_and_light_leg: List<Lot> = [piece(1, leg, 3000), piece(2, leg, 2000)]

test "an order for any leg leaves the heavy one for an order by weight, and the lamb whole" {
  lambs = each(0, 1)
  stock = heavy_and_light_leg + List.filled(lambs, piece(3, lamb, 20_000))
  orders = [order(1, leg, 1, :pieces), order(2, leg, 2500, :grams)]
  plan = plan_in_full(stock, orders, [break_into_sides, chop_with_trim])
  expect grams_given(plan) == [2000, 3000] and spare_pieces(plan, lamb) == lambs
}

test "an order for any loin, or any chops, leaves the heavy loin for chops by weight" {
  (first, grams) = each((order(1, loin, 1, :pieces), 1200), (order(1, chop, 8, :pieces), 960))
  stock = [piece(1, loin, 1800), piece(2, loin, 1200)]
  plan =
    plan_in_full(stock, [first, order(2, chop, 1400, :grams)], [break_into_sides, chop_with_trim])
  expect grams_given(plan) == [grams, 1440]
  expect hand_overs(plan, 2).sum(step => step.amount.pieces) == 8
}

const tray_and_old_loin: List<Lot> = [
  in_cooler(1, some_of(chop, 1120, 8), 7),
  piece(2, loin, 1400, 2),
]

test "an old loin is chopped today if a later order needs the fresh tray" {
  orders = [order(1, chop, 8, :pieces), order(2, chop, 8, :pieces, day: 5)]
  plan = plan_in_full(tray_and_old_loin, orders, [chop_with_trim])
  expect fills_everything(plan) and sources(plan) == [(march(1), :lot(2))]
  expect written(plan).orders.map(each => each.meat[0].from) == [Origin.step(1), :lot(1)]
  expect left_over(plan) == [(trim.id, 260, 0)] and surplus(plan, trim) == [(260, march(2))]
}

test "old trimmings are ground today if that keeps a lamb whole later" {
  stock = lots_of(mince, [(980, 6)]) + lots_of(trim, [(1000, 2)]) + [piece(1, lamb, 20_000)]
  plan = plan_in_full(stock, [order(1, mince, 980, :grams), order(2, mince, 980, :grams, day: 5)])
  expect fills_everything(plan) and grams_cut(plan) == [1000]
}

test "an old loin stays whole if no later order gains by it" {
  plan = plan_in_full(tray_and_old_loin, [order(1, chop, 8, :pieces)], [chop_with_trim])
  expect steps_cut(plan).is_empty() and written(plan).orders[0].meat[0].from == :lot(1)
}

test "an order keeps the heavy leg if it would be short with the light one" {
  orders = [order(1, leg, 2001, :grams), order(2, leg, 2500, :grams)]
  expect shortfalls(plan_in_full(heavy_and_light_leg, orders, [])) == [0, 500]
}

test "a swap isn't made if it would leave another order shorter" {
  stock = [
    piece(1, rack, 700),
    in_cooler(2, some_of(rack, 2000, 2), 6),
    piece(3, rack, 1000),
    in_cooler(4, some_of(crown, 2600, 2), 6),
  ]

  orders = [
    order(1, trim, 200, :grams),
    order(2, crown, 2, :pieces),
    order(3, rack, 1400, :grams, day: 3),
  ]
  plan = plan_in_full(stock, orders, [tie_with_loss])
  expect inputs_to(plan, tie_with_loss) == [[700, 2000]]
  expect shortfalls(plan) == [0, 0, 400] and grams_for(plan, 3) == [1000]
}

test "hundreds of orders give up meat that later ones need" {
  legs = lots_like(200, 1, some_of(leg, 3000, 1)) + lots_like(200, 201, some_of(leg, 2000, 1))
  orders = orders_like(200, order(1, leg, 1, :pieces)) + [order(201, leg, 600_000, :grams)]
  expect fills_everything(plan_in_full(legs, orders, []))

  trays = [
    in_cooler(1, some_of(chop, 224_000, 1600), 7),
    in_cooler(2, some_of(loin, 280_000, 200), 2),
  ]
  chops = [1, 5].flat_map(day => orders_like(200, order(200 * day, chop, 8, :pieces, day)))
  expect fills_everything(plan_in_full(trays, chops, [chop_with_trim]))
}

test "two orders are filled as well as by any way to divide the lots between them" (seed: u32) {
  var rng = random.new(seed)
  for _ in 0..100 {
    shop = two_order_shop(edit rng)
    plan = propose(shop)
    for division in 0..1 << shop.supplies.size {
      apart = [0, 1].map(basket => {
        lots =
          shop.supplies.filter(lot => lot.origin is :lot(id) and (division >> id) & 1 == basket)
        propose(shop_with(lots, [shop.orders[basket]], shop.patterns))
      })

      if not apart.all(each => fills_everything(each)) { continue }
      expect fills_everything(plan)
      expect count_cut(plan, quarter_lamb) <= apart.sum(each => count_cut(each, quarter_lamb))
    }
  }
}
