import random
import ./meat { Cut }
import ./models { expect_nothing_to_spare }
import ./plan { Lot, Order }
import ./planner { propose }
import ./reading {
  count_cut, fills_everything, grams_cut, grams_given, plan_in_full, plan_trim, shortfalls,
  spare_grams, spare_pieces,
}
import ./samples {
  break_into_sides, burger, chop, crown, grind_with_loss, in_cooler, lamb, loin, lots_like, lots_of,
  mince, order, orders_like, pattern, piece, plain_burger, rack, roast, shop_with, some_of,
  tie_with_loss, trim,
}

const a_lamb = piece(99, lamb, 20_000)

fn tub(cut: Cut, grams: Int) -> Lot { in_cooler(1, some_of(cut, grams), 6) }
fn joints(cut: Cut, grams: Int, pieces: Int) -> Lot { in_cooler(2, some_of(cut, grams, pieces), 6) }

fn burger_orders(count: Int) -> List<Order> { orders_like(count, order(100, burger, 2, :pieces)) }
fn roast_orders(count: Int) -> List<Order> { orders_like(count, order(10, roast, 1, :pieces)) }

test "a tub that makes six burgers fills three orders for two, and the lamb stays whole" {
  (stock, lambs) = (each(tub(mince, 1000), tub(trim, 1021)), each(0, 1))
  plan = plan_in_full([stock] + List.filled(lambs, a_lamb), burger_orders(3))
  expect fills_everything(plan) and spare_pieces(plan, lamb) == lambs
}

test "a hundred tubs' worth of burgers don't break a lamb, however many orders they're for" {
  plan = plan_in_full([tub(mince, 100_000), a_lamb], burger_orders(300))
  expect fills_everything(plan) and grams_cut(plan) == [100_000]
}

test "two loins fill three orders for a roast, and twenty fill thirty" {
  (loins, lots) = each((2, 1), (2, 2), (20, 1), (20, 20))
  stock = lots_like(lots, 1, some_of(loin, 1400 * loins / lots, loins / lots))
  expect fills_everything(plan_in_full(stock, roast_orders(loins * 3 / 2)))
}

test "no loin is cut for roasts that the others would give together" {
  plan = plan_in_full([joints(loin, 42_000, 30)], roast_orders(30))
  expect fills_everything(plan) and spare_pieces(plan, loin) == 10
}

test "a roast that today's orders leave goes to tomorrow's" {
  orders = roast_orders(2) + [order(1, roast, 1, :pieces, day: 2)]
  plan = plan_in_full([joints(loin, 4200, 3)], orders)
  expect fills_everything(plan) and spare_pieces(plan, loin) == 1
}

test "the last burger comes before a later order for the mince that makes it" {
  plan = plan_in_full([tub(mince, 1000)], burger_orders(3) + [order(1, mince, 100, :grams)])
  expect shortfalls(plan) == [0, 0, 0, 100]
}

test "a lamb isn't broken for the grams that grinding or pressing apart rounds off" {
  ground = orders_like(2, order(1, mince, 327, :grams)) + [order(3, mince, 326, :grams)]
  expect grams_cut(plan_in_full([tub(trim, 1000), a_lamb], ground)) == [1000]

  tubs = lots_of(trim, [(510, 6), (510, 6)]) + [a_lamb]
  expect grams_cut(plan_in_full(tubs, [order(1, mince, 999, :grams)])) == [1020]

  pressed = burger_orders(3) + [order(1, mince, 500, :grams)]
  expect grams_cut(plan_in_full([tub(mince, 1500), a_lamb], pressed)) == [1000]
}

test "the gram that two tubs save by being ground together makes up a pool with older mince" {
  stock = lots_of(mince, [(24, 2)]) + lots_of(trim, [(73, 6), (73, 6)]) + [a_lamb]
  plan = plan_in_full(stock, [order(1, burger, 1, :pieces)])
  expect fills_everything(plan) and grams_cut(plan) == [146, 167]
}

test "racks that were cut for trimmings are joined by one that makes a second crown" {
  orders = [order(1, trim, 250, :grams), order(2, crown, 2, :pieces)]
  expect fills_everything(plan_in_full([joints(rack, 4000, 4)], orders, [tie_with_loss]))
}

test "a rack that's too little for a step of its own joins a crown's, for its trimmings" {
  stock = [joints(rack, 3000, 3)] + List.filled(each(0, 1), a_lamb)
  orders = [order(1, crown, 1, :pieces), order(2, trim, 250, :grams)]
  plan = plan_in_full(stock, orders, [break_into_sides, tie_with_loss])
  expect fills_everything(plan) and grams_cut(plan) == [3000]
}

test "three orders for two burgers keep a lamb whole, whatever its date and the other orders" {
  stock = [tub(mince, 1000), piece(3, lamb, 20_000, each(2, 6, 9)), joints(loin, 2800, 2)]
  others = roast_orders(each(0, 3))
  plan = plan_in_full(stock, each(others + burger_orders(3), burger_orders(3) + others))
  expect fills_everything(plan) and spare_pieces(plan, lamb) == 1
}

test "orders by weight share a batch's pieces too" {
  orders = orders_like(3, order(1, roast, 800, :grams))
  expect grams_given(plan_in_full([joints(loin, 2800, 2)], orders)) == [800, 800, 800]
}

test "steps stay apart if joining them gains nothing, or they wouldn't share a batch" {
  expect grams_cut(plan_in_full([tub(mince, 2000)], burger_orders(3))) == [334, 334, 334]

  days = [1, 2, 3].map(day => order(day, burger, 2, :pieces, day))
  expect shortfalls(plan_in_full([tub(mince, 1000)], days)) == [0, 0, 1]

  loins = lots_of(loin, [(1400, 3), (1400, 6)])
  expect grams_cut(plan_in_full(loins, roast_orders(2))) == [1400, 1400]
}

test "dozens of patterns that give back their own loose meat don't upset joining" {
  sifting =
    List.filled_by(70, id => pattern(id, some_of(trim, 10), [some_of(mince, 5), some_of(trim, 5)]))
  shop = shop_with([in_cooler(1, some_of(trim, 100))], [order(1, mince, 50, :grams)], sifting)
  expect fills_everything(propose(shop))
}

test "lots that were joined are cut apart again if that spares a rack" {
  tying = pattern(1, some_of(rack, 3000, 3), [some_of(crown, 2100, 2)])
  stock = [in_cooler(1, some_of(rack, 3408, 3), 1), in_cooler(2, some_of(rack, 2388, 3), 1)]
  orders = [order(1, crown, 1, :pieces), order(2, crown, 1176, :grams), order(3, crown, 3, :pieces)]
  shop = shop_with(stock, orders, [tying])
  expect_nothing_to_spare(shop, propose(shop))
}

test "a seventh rack joins six others for its trimmings, and an older lamb stays whole" {
  patterns = [
    pattern(1, some_of(rack, 2000, 2), [
      some_of(crown, 1400, 1),
      some_of(chop, 280, 3),
      some_of(trim, 200),
    ]),
    pattern(2, some_of(lamb, 20_000, 1), [some_of(rack, 2000, 2), some_of(trim, 300)]),
  ]

  stock = [
    piece(1, rack, 814, 3),
    in_cooler(2, some_of(rack, 4776, 6), 3),
    in_cooler(3, some_of(lamb, 55_620, 3), 1),
  ]

  expect spare_grams(plan_trim(stock, [order(1, trim, 487, :grams)], patterns), lamb) == 55_620
}

// The shop's meat has one date, so all the steps by a pattern would share a batch.
test "however an order for pieces is split up, as much is filled and no more is cut" (seed: u32) {
  var rng = random.new(seed)
  for _ in 0..30 {
    (loins_in, pieces_out) = (rng.between(1, 4), rng.between(1, 7))
    breaking = pattern(1, some_of(lamb, 20_000, 1), [some_of(loin, 2800, 2), some_of(trim, 1800)])
    roasting =
      pattern(2, some_of(loin, 1400 * loins_in, loins_in), [some_of(roast, 900, pieces_out)])
    pressing = pattern(3, some_of(mince, 1000), [some_of(plain_burger, 980, pieces_out)])
    patterns = [breaking, roasting, grind_with_loss, pressing]

    counts = List.filled_by(rng.between(2, 6), _ => rng.between(1, 4))

    // There's about as much as it takes, so that what each step rounds off can matter.
    minced = (1000 * counts.sum()).ceil_div(pieces_out) + rng.between(-2, 3)
    loins = (loins_in * counts.sum()).ceil_div(pieces_out) + rng.below(3)
    (wanted, source) = [
      (burger, some_of(mince, minced)),
      (burger, some_of(trim, (minced * 1000).ceil_div(980))),
      (roast, some_of(loin, 1400 * loins, loins)),
      (roast, some_of(loin, 1400 * (loins / 2 + 1), loins / 2 + 1)),
    ][rng.below(4)]

    stock = [in_cooler(1, source), in_cooler(2, some_of(lamb, 60_000, 3))][..rng.between(1, 2)]
    orders = List.filled_by(counts.size, at => order(at, wanted, counts[at], :pieces))
    split = propose(shop_with(stock, orders, patterns))
    whole = propose(shop_with(stock, [order(1, wanted, counts.sum(), :pieces)], patterns))
    expect shortfalls(split).sum() <= whole.short(0)
    if fills_everything(whole) {
      expect [breaking, roasting].all(used => count_cut(split, used) <= count_cut(whole, used))
    }
  }
}
