import ./samples { bone, chop, trim }

fn counted(grams: Grams, pieces: Grams) -> Amount { Amount { grams, pieces } }

fn chopped(loin_grams: Grams, chop_grams: Grams, chops: Grams) -> Sample {
  Sample {
    input: counted(loin_grams, 1),
    portions: [Portion { cut: chop, amount: counted(chop_grams, chops) }],
  }
}

fn expected(samples: [Sample], input: Amount) -> List<Amount> {
  learn(samples).portions_of(input).map(portion => portion.amount)
}

test "weight scales with weight, and pieces with pieces" {
  expect expected([chopped(2000, 1500, 8)], counted(3000, 1)) == [counted(2250, 8)]
  expect expected([chopped(2000, 1500, 8)], counted(4001, 2)) == [counted(3000, 16)]
}

test "samples are pooled by weight" {
  expect expected([chopped(1000, 900, 8), chopped(3000, 1500, 11)], counted(2000, 1))
    == [counted(1200, 10)]
}

test "only the latest twenty samples count" {
  var samples = [chopped(2000, 2000, 8)] + List.filled(19, chopped(2000, 1000, 8))
  expect expected(samples, counted(2000, 1)) == [counted(1050, 8)]
  samples.push(chopped(2000, 1000, 8))
  expect expected(samples, counted(2000, 1)) == [counted(1000, 8)]
}

test "pieces round up only as far as some job has gone" {
  spoiled = Sample { input: counted(2000, 1), portions: [] }
  expect expected([chopped(2000, 1500, 1), spoiled], counted(2000, 1)) == [counted(750, 1)]

  pair = Sample { ..chopped(4000, 3000, 1), input: counted(4000, 2) }
  expect expected([pair, pair], counted(2000, 1)).is_empty()
  expect expected([pair, pair], counted(4000, 2)) == [counted(3000, 1)]
}

test "a job's trays of one cut count together" {
  tray = Portion { cut: chop, amount: counted(750, 4) }
  in_two_trays = Sample { input: counted(2000, 1), portions: [tray, tray] }
  expect expected([in_two_trays], counted(2000, 1)) == [counted(1500, 8)]
}

test "loose meat gives only whole pieces" {
  patties = Sample {
    input: Amount { grams: 1000 },
    portions: [Portion { cut: chop, amount: counted(1000, 8) }],
  }

  expect expected([patties], Amount { grams: 374 }) == [counted(374, 2)]
  expect expected([patties], Amount { grams: 124 }).is_empty()
}

type Count = Int where 1 <= it <= 12

// Each job makes so many pieces, and takes from a fiftieth under the estimate to a fiftieth over.
test "while its jobs keep within a fiftieth of the estimate, loose meat gives its pieces" (
  estimate: (u16, Count),
  jobs: List<(Count, u8)>,
  tub: u16,
) {
  (grams, pieces) = (1000 + Int(estimate.0), estimate.1)
  var samples: List<Sample> = [pressed(grams, pieces)]
  for (made, share) in jobs {
    (least, most) = ((49 * grams * made).ceil_div(50 * pieces), 51 * grams * made / (50 * pieces))
    samples.push(pressed(most - (most - least) * share / 255, made))
  }

  for weight in [grams, Int(tub)] {
    expect meat.total(expected(samples, Amount { grams: weight })).pieces >= weight * pieces / grams
  }
}

fn pressed(grams: Grams, pieces: Count) -> Sample {
  Sample {
    input: Amount { grams },
    portions: [Portion { cut: chop, amount: counted(grams * 9 / 10, pieces) }],
  }
}

type Part = Int where 1 <= it <= 2_500_000

test "a pattern is never expected to give more than goes in" (
  first: (Part, Part, Part, Part),
  others: List<(Part, Part, Part, Part)>,
  input: Amount,
) {
  samples = ([first] + others).map(((chops, trimmings, bones, loss)) => Sample {
    input: counted(chops + trimmings + bones + loss, 1),
    portions: [
      Portion { cut: chop, amount: counted(chops, min(chops, 8)) },
      Portion { cut: trim, amount: Amount { grams: trimmings } },
      Portion { cut: bone, amount: Amount { grams: bones } },
    ],
  })

  portions = learn(samples).portions_of(input)
  expect portions.sum(portion => portion.amount.grams) <= input.grams
  expect portions.all(portion => portion.amount.suits(portion.cut.kind))
}
