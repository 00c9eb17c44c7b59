import ./samples { bone, march, mince, trim }

fn tub(grams: Grams, use_by: Date) -> Meat {
  Meat { cut_id: trim.id, amount: Amount { grams }, use_by }
}

fn portion(cut: Cut, grams: Grams) -> Portion { Portion { cut, amount: Amount { grams } } }

test "one gram too many or too few is refused" {
  sources = [tub(600, march(9)), tub(400, march(9))]
  portions = [portion(mince, 900), portion(bone, 80)]
  expect divide(sources, march(1), portions, 20).size == 2
  expect divide(sources, march(1), portions, 19) fails Unbalanced { in_grams: 1000, out_grams: 999 }
  expect divide(sources, march(1), portions, 21) fails Unbalanced {
    in_grams: 1000,
    out_grams: 1001,
  }
}

test "a gram of old trimmings dates the whole batch" {
  sources = [tub(500, march(20)), tub(1, march(2)), tub(499, march(9))]
  expect divide(sources, march(1), [portion(mince, 1000)], 0)[0].use_by == march(2)
}

test "mince keeps for its own two days, and bone for as long as its source" {
  made = divide([tub(1000, march(20))], march(1), [portion(mince, 900), portion(bone, 100)], 0)
  expect made[0].use_by == march(3) and made[1].use_by == march(20)
}

test "a shelf life may run past the end of the calendar" {
  last = Date.of(9999, 12, 31) else panic("that's a date")
  expect divide([tub(1, last)], last, [portion(mince, 1)], 0)[0].use_by == last
}
