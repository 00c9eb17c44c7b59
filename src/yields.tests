import ./meat { Quantity }
import ./plan { Plan }
import ./reading {
  fills_everything, grams_cut, hand_overs, left_over, plan_in_full, shortfalls, spare_pieces,
  steps_cut, written,
}
import ./samples {
  bone, break_into_sides, burger, chop, chop_with_trim, crown, grind_with_loss, haggis, in_cooler,
  job_of, lamb, loin, lots_like, lots_of, mince, order, orders_like, pattern, piece, plain_burger,
  plain_mince, press_six, rack, some_of, stuff_mince, tie_with_loss, trim, with_jobs,
}

fn counted(grams: Grams, pieces: Grams) -> Amount { Amount { grams, pieces } }

fn chopped(loin_grams: Grams, chop_grams: Grams, chops: Grams) -> Sample {
  Sample {
    input: counted(loin_grams, 1),
    portions: [Portion { cut: chop, amount: counted(chop_grams, chops) }],
  }
}

fn expected(samples: [Sample], input: Amount) -> List<Amount> {
  learn(samples).portions_of(input).map(portion => portion.amount)
}

test "weight scales with weight, and pieces with pieces" {
  expect expected([chopped(2000, 1500, 8)], counted(3000, 1)) == [counted(2250, 8)]
  expect expected([chopped(2000, 1500, 8)], counted(4001, 2)) == [counted(3000, 16)]
}

test "samples are pooled by weight" {
  expect expected([chopped(1000, 900, 8), chopped(3000, 1500, 11)], counted(2000, 1))
    == [counted(1200, 10)]
}

test "only the latest twenty samples count" {
  var samples = [chopped(2000, 2000, 8)] + List.filled(19, chopped(2000, 1000, 8))
  expect expected(samples, counted(2000, 1)) == [counted(1050, 8)]
  samples.push(chopped(2000, 1000, 8))
  expect expected(samples, counted(2000, 1)) == [counted(1000, 8)]
}

test "pieces round up only as far as some job has gone" {
  spoiled = Sample { input: counted(2000, 1), portions: [] }
  expect expected([chopped(2000, 1500, 1), spoiled], counted(2000, 1)) == [counted(750, 1)]

  pair = Sample { ..chopped(4000, 3000, 1), input: counted(4000, 2) }
  expect expected([pair, pair], counted(2000, 1)).is_empty()
  expect expected([pair, pair], counted(4000, 2)) == [counted(3000, 1)]
}

test "a job's trays of one cut count together" {
  tray = Portion { cut: chop, amount: counted(750, 4) }
  in_two_trays = Sample { input: counted(2000, 1), portions: [tray, tray] }
  expect expected([in_two_trays], counted(2000, 1)) == [counted(1500, 8)]
}

test "loose meat gives only whole pieces" {
  patties = Sample {
    input: Amount { grams: 1000 },
    portions: [Portion { cut: chop, amount: counted(1000, 8) }],
  }

  expect expected([patties], Amount { grams: 374 }) == [counted(374, 2)]
  expect expected([patties], Amount { grams: 124 }).is_empty()
}

type Count = Int where 1 <= it <= 12

// Each job makes so many pieces, and takes from a fiftieth under the estimate to a fiftieth over.
test "while its jobs keep within a fiftieth of the estimate, loose meat gives its pieces" (
  estimate: (u16, Count),
  jobs: List<(Count, u8)>,
  tub: u16,
) {
  (grams, pieces) = (1000 + Int(estimate.0), estimate.1)
  var samples: List<Sample> = [pressed(grams, pieces)]
  for (made, share) in jobs {
    (least, most) = ((49 * grams * made).ceil_div(50 * pieces), 51 * grams * made / (50 * pieces))
    samples.push(pressed(most - (most - least) * share / 255, made))
  }

  for weight in [grams, Int(tub)] {
    expect meat.total(expected(samples, Amount { grams: weight })).pieces >= weight * pieces / grams
  }
}

fn pressed(grams: Grams, pieces: Count) -> Sample {
  Sample {
    input: Amount { grams },
    portions: [Portion { cut: chop, amount: counted(grams * 9 / 10, pieces) }],
  }
}

type Part = Int where 1 <= it <= 2_500_000

test "a pattern is never expected to give more than goes in" (
  first: (Part, Part, Part, Part),
  others: List<(Part, Part, Part, Part)>,
  input: Amount,
) {
  samples = ([first] + others).map(((chops, trimmings, bones, loss)) => Sample {
    input: counted(chops + trimmings + bones + loss, 1),
    portions: [
      Portion { cut: chop, amount: counted(chops, min(chops, 8)) },
      Portion { cut: trim, amount: Amount { grams: trimmings } },
      Portion { cut: bone, amount: Amount { grams: bones } },
    ],
  })

  portions = learn(samples).portions_of(input)
  expect portions.sum(portion => portion.amount.grams) <= input.grams
  expect portions.all(portion => portion.amount.suits(portion.cut.kind))
}

// ## Plans, when jobs take a little more than the estimate

fn stuffed(grams: Grams) -> Sample {
  job_of(some_of(mince, grams), [some_of(haggis, 2400, 1), some_of(trim, 50)])
}

fn plan_haggis(jobs: [Sample], tub_grams: Int) -> Plan {
  tub = in_cooler(1, some_of(mince, tub_grams), 6)
  plan_in_full([tub], [order(1, haggis, 1, :pieces)], [with_jobs(stuff_mince, jobs)])
}

test "one gram in one job of twenty doesn't lose a haggis" {
  jobs = [stuffed(2501)] + List.filled(19, stuffed(2500))
  expect with_jobs(stuff_mince, jobs).yield.portions_of(Amount { grams: 2500 })
    == [some_of(haggis, 2399, 1), some_of(trim, 49)]

  plan = plan_haggis(jobs, 2500)
  expect fills_everything(plan) and written(plan).cutting_list[0].loss_grams == 52
  expect hand_overs(plan, 1).map(step => step.amount) == [counted(2399, 1)]
}

test "haggises go by the estimate until the average is over a fiftieth more" {
  expect fills_everything(plan_haggis([stuffed(2600)], 2500))
  expect [2500, 2550, 2551].map(grams => plan_haggis([stuffed(2602)], grams).short(0)) == [1, 1, 0]
}

fn plan_burgers(jobs: [Sample], count: Quantity) -> Plan {
  stock = [in_cooler(1, some_of(mince, 1000), 6), piece(2, lamb, 20_000)]
  patterns = [break_into_sides, grind_with_loss, with_jobs(press_six, jobs)]
  plan_in_full(stock, [order(1, burger, count, :pieces)], patterns)
}

test "pressing single burgers as the sheet says doesn't break a lamb for the sixth" {
  jobs = List.filled(each(1, 20), job_of(some_of(mince, 167), [some_of(plain_burger, 163, 1)]))
  six = plan_burgers(jobs, 6)
  expect fills_everything(six) and grams_cut(six) == [1000] and spare_pieces(six, lamb) == 1
  expect grams_cut(plan_burgers(jobs, 1)) == [167]
}

test "burgers that take less mince than the estimate go by the average" {
  plan = plan_burgers([job_of(some_of(mince, 1000), [some_of(plain_burger, 980, 8)])], 7)
  expect fills_everything(plan) and grams_cut(plan) == [1000]
}

// ## Steps that are too small

const ways_to_trim: List<Pattern> = [tie_with_loss, chop_with_trim, stuff_mince]

test "a rack isn't thrown away for its trimmings" {
  wanted = [order(1, trim, 50, :grams)]
  plan = plan_in_full([piece(1, rack, 1000), piece(2, loin, 1400)], wanted, ways_to_trim)
  expect left_over(plan) == [(chop.id, 1120, 8), (trim.id, 210, 0), (rack.id, 1000, 1)]

  short = plan_in_full([piece(1, rack, 1000)], wanted, ways_to_trim)
  expect steps_cut(short).is_empty() and shortfalls(short) == [50]
  expect left_over(short) == [(rack.id, 1000, 1)]
}

test "a step that's cut for trimmings takes enough mince for its haggis" {
  plan = plan_in_full(lots_of(mince, [(5000, 6)]), [order(1, trim, 40, :grams)], ways_to_trim)
  expect grams_cut(plan) == [2500]
  expect left_over(plan) == [(trim.id, 10, 0), (mince.id, 2500, 0), (haggis.id, 2400, 1)]
}

test "racks that are cut for trimmings still make their crown, from one lot or two" {
  racks = each(lots_like(1, 1, some_of(rack, 2000, 2)), lots_like(2, 1, some_of(rack, 1000, 1)))
  (count, grams, unsold) = each((1, 50, 130), (2, 80, 20))
  orders = orders_like(count, order(1, trim, grams, :grams)) + [order(3, crown, 1, :pieces)]
  plan = plan_in_full(racks, orders, [tie_with_loss])
  expect fills_everything(plan) and left_over(plan) == [(trim.id, unsold, 0)]
}

test "two lots of one rack are pooled for their trimmings" {
  racks = lots_of(rack, [(1000, 3), (1000, 6)])
  plan = plan_in_full(racks, [order(1, trim, 50, :grams)], [tie_with_loss])
  expect fills_everything(plan) and grams_cut(plan) == [2000]
}

test "a step may be too small for a lighter output, which is then loss" {
  sifting =
    pattern(1, some_of(trim, 1000), [some_of(plain_mince, 800), some_of(plain_burger, 150, 1)])
  plan = plan_in_full(lots_of(trim, [(1000, 6)]), [order(1, mince, 400, :grams)], [sifting])
  expect grams_cut(plan) == [500] and written(plan).cutting_list[0].loss_grams == 100
}

test "a step makes a piece of an output that ties for the heaviest, or isn't planned" {
  splitting = pattern(1, some_of(trim, 1000), [some_of(plain_mince, 450), some_of(haggis, 450, 1)])
  wanted = [order(1, mince, 45, :grams)]
  plan = plan_in_full(lots_of(trim, [(2000, 6)]), wanted, [splitting])
  expect grams_cut(plan) == [1000] and written(plan).cutting_list[0].loss_grams == 100
  expect left_over(plan) == [(trim.id, 1000, 0), (mince.id, 405, 0), (haggis.id, 450, 1)]

  short = plan_in_full(lots_of(trim, [(999, 6)]), wanted, [splitting])
  expect steps_cut(short).is_empty() and shortfalls(short) == [45]
}
