const tray = Amount { grams: 2400, pieces: 12 }
const tub = Amount { grams: 5000 }

fn withdraw_new(lot: Amount, taken: Amount) -> Withdrawal {
  withdraw(lot, taken, History { first_grams: lot.grams })
}

test "some chops leave the rest of the tray" {
  expect withdraw_new(tray, Amount { grams: 790, pieces: 4 })
    == Withdrawal { left: Amount { grams: 1610, pieces: 8 }, shrink_grams: 0 }
}

test "the last pieces empty the lot, even if they've dried" {
  expect withdraw_new(tray, Amount { grams: 2350, pieces: 12 })
    == Withdrawal { left: no_meat, shrink_grams: 50 }
}

test "loose meat goes by weight alone" {
  expect withdraw_new(tub, Amount { grams: 1 }).left == Amount { grams: 4999 }
  expect withdraw_new(tub, Amount { grams: 100, pieces: 1 }) fails :wrong_measure
  expect withdraw_new(tray, Amount { grams: 100 }) fails :wrong_measure
  expect withdraw_new(tub, no_meat) fails :wrong_measure
}

test "a lot can't give more than it has" {
  expect withdraw_new(tub, Amount { grams: 5001 }) fails :not_enough
  expect withdraw_new(tray, Amount { grams: 2400, pieces: 13 }) fails :not_enough
  expect withdraw_new(tray, Amount { grams: 2400, pieces: 11 }) fails :not_enough
  expect withdraw_new(no_meat, Amount { grams: 200, pieces: 1 }) fails :not_enough
}

test "the pieces within a weight leave none that would fit too" {
  stock = Amount { grams: each(4..=14), pieces: each(1..=4) }
  limit = each(0..=15)
  part = stock.pieces_within(limit)
  rest = stock.minus(part)
  expect part.grams <= limit and (part.is_empty() or stock.has(part))
  expect rest.is_empty() or part.grams + rest.one_part().grams > limit
}
