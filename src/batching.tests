import ./report { Item }
import ./samples { bone, into_chops, into_mince, loin, march, mince, pattern, some_of, trim }

// Its bones keep for as long as the trimmings do, though its mince doesn't.
const sift = pattern(5, some_of(trim, 1000), [some_of(mince, 990), some_of(bone, 1)])
const crumble = pattern(6, some_of(mince, 1000), [some_of(trim, 1000)])
const patterns: List<Pattern> = [into_chops, into_mince, sift, crumble]

// A step with just what batching looks at. Its mince keeps for two days.
fn step(
  used: Pattern,
  from: Origin,
  grams: Int = 100,
  use_by: Int = 9,
  day: Int = 1,
) -> PlannedStep {
  input = Item { from, cut_id: used.cut_id, cut: "", grams, pieces: 0, use_by: march(use_by) }
  PlannedStep {
    step: 0,
    cut_on: march(day),
    pattern_id: used.id,
    pattern: "",
    order_id: 0,
    inputs: [input],
    outputs: [],
    loss_grams: 0,
  }
}

test "steps share a batch if they have one day and pattern, and give the same dates" {
  steps = [
    step(into_mince, :lot(1), use_by: 9),
    step(into_mince, :lot(2), use_by: 2),
    step(into_mince, :job(1), use_by: 3),
    step(sift, :lot(1), use_by: 9),
    step(into_mince, :lot(1), use_by: 9, day: 2),
  ]

  expect assign(steps, patterns) == [0, 1, 0, 2, 3]
}

test "each of a pattern's cuts counts, even if the steps are too small to give it" {
  steps = [step(sift, :lot(1), use_by: 8), step(sift, :lot(2), use_by: 9)]
  expect assign(steps, patterns) == [0, 1]
}

test "the first step that doesn't fit in ten tonnes starts a batch, and later ones follow it" {
  weights = [6_000_000, 4_000_000, 1, 6_000_000, 4_000_000, 1]
  expect assign(weights.map(grams => step(into_mince, :lot(grams), grams)), patterns)
    == [0, 0, 1, 1, 2, 2]
}

test "a batch takes 200 lots, however many steps each is for" {
  lots = List.filled_by(200, id => id) + [0, 200, 0]
  expect assign(lots.map(id => step(into_mince, :lot(id))), patterns)
    == List.filled(201, 0) + [1, 1]
}

test "all that comes from one batch counts as one lot" {
  chopping = List.filled(300, step(into_chops, :lot(1)))
  grinding = List.filled_by(300, at => step(into_mince, :step(at + 1)))
  expect assign(chopping + grinding, patterns) == List.filled(300, 0) + List.filled(300, 1)
}

test "a batch waits for its inputs, and then goes before those with later steps" {
  steps = [
    step(into_mince, :lot(1)),
    step(into_chops, :lot(2)),
    step(sift, :lot(3)),
    step(into_mince, :step(2)),
  ]

  expect assign(steps, patterns) == [1, 0, 2, 1]
}

test "a circle of patterns only splits off the steps that would leave a batch waiting for itself" {
  steps = [
    step(into_mince, :lot(1), use_by: 2),
    step(crumble, :step(1), use_by: 2),
    step(into_mince, :step(2), use_by: 2),
    step(into_mince, :lot(2), use_by: 2),
    step(into_mince, :step(3), use_by: 2),
  ]

  expect assign(steps, patterns) == [0, 1, 2, 0, 3]
}
