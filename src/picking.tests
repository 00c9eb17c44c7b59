import ./reading { fills_everything, grams_for, plan_lamb, spare_grams, steps_cut }
import ./samples {
  chop, in_cooler, lamb, leg, loin, order, piece, quarter_lamb, roast, roast_loin, some_of,
}

test "an order by weight leaves a leg that it can do without for the next" {
  legs = [piece(1, leg, 2950), piece(2, leg, 3050)]
  plan = plan_lamb(legs, [order(1, leg, 3000, :grams), order(2, leg, 2900, :grams)])
  expect grams_for(plan, 1) == [3050] and grams_for(plan, 2) == [2950]
  expect fills_everything(plan)
}

test "of two legs with one date, an order gets the lightest that finishes it" {
  legs = [piece(1, leg, 3050), piece(2, leg, 2950)]
  plan = plan_lamb(legs, [order(1, leg, 2900, :grams), order(2, leg, 3000, :grams)])
  expect grams_for(plan, 1) == [2950] and grams_for(plan, 2) == [3050]
  expect fills_everything(plan)
}

test "the lightest chop that finishes an order may be on another tray" {
  trays = [in_cooler(1, some_of(chop, 1120, 8)), in_cooler(2, some_of(chop, 800, 8))]
  expect grams_for(plan_lamb(trays, [order(1, chop, 500, :grams)]), 1) == [100, 420]
  expect grams_for(plan_lamb(trays, [order(1, chop, 530, :grams)]), 1) == [560]
}

test "of two loins with one date, the lightest that gives a big enough roast is cut" {
  loins = [piece(1, loin, 1680), piece(2, loin, 1400)]
  plan = plan_lamb(loins, [order(1, roast, 900, :grams), order(2, roast, 1000, :grams)])
  expect grams_for(plan, 1) == [900] and grams_for(plan, 2) == [1080]
}

test "a light leg stays in the cooler when a lamb has to be broken anyway" {
  stock = [piece(1, leg, 2500), piece(2, lamb, 20_000, use_by_day: 10)]
  plan = plan_lamb(stock, [order(1, leg, 3000, :grams)])
  expect steps_cut(plan) == [(quarter_lamb.id, 20_000)] and grams_for(plan, 1) == [3000]
  expect spare_grams(plan, leg) == 5500
}

test "a loin isn't cut for a roast that the order can do without" {
  loins = [piece(1, loin, 1400, use_by_day: 5), piece(2, loin, 1680)]
  plan = plan_lamb(loins, [order(1, roast, 1000, :grams)])
  expect steps_cut(plan) == [(roast_loin.id, 1680)] and grams_for(plan, 1) == [1080]
  expect spare_grams(plan, loin) == 1400

  // It's still whole for the next order.
  expect fills_everything(plan_lamb(loins, [
    order(1, roast, 1000, :grams),
    order(2, chop, 8, :pieces),
  ]))
}

test "a step cuts one loin of two, if the order can do without the other's roast" {
  loins = [in_cooler(1, some_of(loin, 2800, 2), use_by_day: 5), piece(2, loin, 1680)]
  plan = plan_lamb(loins, [order(1, roast, 1900, :grams)])
  expect grams_for(plan, 1) == [900, 1080] and spare_grams(plan, loin) == 1400
}

test "old chops that an order needs still go before fresh ones" {
  trays = [in_cooler(1, some_of(chop, 280, 2), 3), in_cooler(2, some_of(chop, 1200, 8), 6)]
  expect grams_for(plan_lamb(trays, [order(1, chop, 700, :grams)]), 1) == [280, 450]
}

test "an order gets the lightest leg that will do, however they're listed" (
  extra: List<u8>,
  over: u8,
) {
  weights = extra.map(grams => 3000 + Int(grams))
  wanted = 3000 + Int(over)
  lightest = weights.filter(grams => grams >= wanted).min() else return
  legs = List.filled_by(weights.size, at => piece(at, leg, weights[at]))
  expect grams_for(plan_lamb(legs, [order(1, leg, wanted, :grams)]), 1) == [lightest]
}
