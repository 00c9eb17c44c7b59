// A piece is padding if it only adds weight to the counted cut that its step is cut for, as a third
// rack does to a crown. No order picks one, but changing a step can leave one in it.
import ./chains { Stage }
import ./plan { Draw }
import ./pooling
import ./replaying
import ./worksheet { Cutting, Worksheet }

fn is_padded(worksheet: Worksheet, at: Size) -> Bool {
  input = worksheet.entries[at].amount
  if input.pieces < 2 { return false }
  useful = aims_of(worksheet, at).map(aim => chains.worth_cutting(input, input.pieces, [aim]))
  useful.max() is some(most) and most < input.pieces
}

// Whether any step from this index on has some.
pub fn has_padding(worksheet: Worksheet, first: Size) -> Bool {
  worksheet.standing_from(first).any(at => is_padded(worksheet, at))
}

// The step's pattern, with each of its outputs that the step is cut for.
pub fn aims_of(worksheet: Worksheet, at: Size) -> List<Stage> {
  basket = worksheet.cut_for(at) else return []
  users = worksheet.standing_users(at).filter(user => worksheet.entries[user].basket == basket)
  replaying.stages_to(worksheet, at, users)
}

// Meat may be cut in one step, or in two so that it pads nothing. Of three racks, two then make a
// crown, and the third is only cut for what else it gives.
pub fn ways_to_cut(inputs: [Draw], cutting: Cutting) -> List<List<List<Draw>>> {
  if inputs.is_empty() { return [[]] }

  total = plan.total(inputs)
  var ways: List<List<List<Draw>>> = [[copy inputs]]
  for output in cutting.pattern.yield.shares {
    count = chains.worth_cutting(total, total.count(), [cutting.stage_for(output)])
    (useful, rest) = pooling.split(inputs, count)
    if not rest.is_empty() { ways.push_unique([useful, rest]) }
  }

  ways
}

// Three racks may be cut for trimmings that are then found elsewhere, so that the step is only for
// its crown. Its orders are served afresh, even if one is then short. Returns whether they were.
pub fn recut_if_padded(edit worksheet: Worksheet, at: Size) -> Bool {
  if not is_padded(worksheet, at) { return false }

  replays = replaying.strike_out(edit worksheet, worksheet.with_dependents(at))
  for replay in replays { replay.serve(edit worksheet) }
  true
}
