import random
import ./models { expect_nothing_to_spare }
import ./planner { propose }
import ./reading { count_cut, fills_everything, plan_trim, shortfalls, spare_grams }
import ./samples {
  burger, chop, crown, grind_with_loss, in_cooler, lamb, loin, mince, order, pattern, piece,
  plain_burger, rack, roast, shop_with, some_of, trim,
}

test "dozens of patterns that give back their own loose meat don't upset joining" {
  sifting =
    List.filled_by(70, id => pattern(id, some_of(trim, 10), [some_of(mince, 5), some_of(trim, 5)]))
  shop = shop_with([in_cooler(1, some_of(trim, 100))], [order(1, mince, 50, :grams)], sifting)
  expect fills_everything(propose(shop))
}

test "lots that were joined are cut apart again if that spares a rack" {
  tying = pattern(1, some_of(rack, 3000, 3), [some_of(crown, 2100, 2)])
  stock = [in_cooler(1, some_of(rack, 3408, 3), 1), in_cooler(2, some_of(rack, 2388, 3), 1)]
  orders = [order(1, crown, 1, :pieces), order(2, crown, 1176, :grams), order(3, crown, 3, :pieces)]
  shop = shop_with(stock, orders, [tying])
  expect_nothing_to_spare(shop, propose(shop))
}

test "a seventh rack joins six others for its trimmings, and an older lamb stays whole" {
  patterns = [
    pattern(1, some_of(rack, 2000, 2), [
      some_of(crown, 1400, 1),
      some_of(chop, 280, 3),
      some_of(trim, 200),
    ]),
    pattern(2, some_of(lamb, 20_000, 1), [some_of(rack, 2000, 2), some_of(trim, 300)]),
  ]

  stock = [
    piece(1, rack, 814, 3),
    in_cooler(2, some_of(rack, 4776, 6), 3),
    in_cooler(3, some_of(lamb, 55_620, 3), 1),
  ]

  expect spare_grams(plan_trim(stock, [order(1, trim, 487, :grams)], patterns), lamb) == 55_620
}

// The shop's meat has one date, so all the steps by a pattern would share a batch.
test "however an order for pieces is split up, as much is filled and no more is cut" (seed: u32) {
  var rng = random.new(seed)
  for _ in 0..30 {
    (loins_in, pieces_out) = (rng.between(1, 4), rng.between(1, 7))
    breaking = pattern(1, some_of(lamb, 20_000, 1), [some_of(loin, 2800, 2), some_of(trim, 1800)])
    roasting =
      pattern(2, some_of(loin, 1400 * loins_in, loins_in), [some_of(roast, 900, pieces_out)])
    pressing = pattern(3, some_of(mince, 1000), [some_of(plain_burger, 980, pieces_out)])
    patterns = [breaking, roasting, grind_with_loss, pressing]

    counts = List.filled_by(rng.between(2, 6), _ => rng.between(1, 4))

    // There's about as much as it takes, so that what each step rounds off can matter.
    minced = (1000 * counts.sum()).ceil_div(pieces_out) + rng.between(-2, 3)
    loins = (loins_in * counts.sum()).ceil_div(pieces_out) + rng.below(3)
    (wanted, source) = [
      (burger, some_of(mince, minced)),
      (burger, some_of(trim, (minced * 1000).ceil_div(980))),
      (roast, some_of(loin, 1400 * loins, loins)),
      (roast, some_of(loin, 1400 * (loins / 2 + 1), loins / 2 + 1)),
    ][rng.below(4)]

    stock = [in_cooler(1, source), in_cooler(2, some_of(lamb, 60_000, 3))][..rng.between(1, 2)]
    orders = List.filled_by(counts.size, at => order(at, wanted, counts[at], :pieces))
    split = propose(shop_with(stock, orders, patterns))
    whole = propose(shop_with(stock, [order(1, wanted, counts.sum(), :pieces)], patterns))
    expect shortfalls(split).sum() <= whole.short(0)
    if fills_everything(whole) {
      expect [breaking, roasting].all(used => count_cut(split, used) <= count_cut(whole, used))
    }
  }
}
