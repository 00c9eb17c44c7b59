// Rounds a batch's pieces as a whole, so that it's never promised more than its job would be
// expected to give (rule 16 in NOTES.md).
//
// A job's pieces go to the nearest, so it rounds up by at most half a piece. The steps of a batch
// share that half, and one that would take them over it rounds down. Four things uphold that:
// 1. `Batches` keeps count of each batch's `Rounding`, and a new step's pieces come from
//    `pieces_of`, given the rounding `before` it.
// 2. Meat is picked before its steps are written, so picking uses `Batches.foresee` wherever a
//    piece fewer would matter.
// 3. Striking out a step that rounded down can leave its batch promised too many, so
//    `Worksheet.attempt` refuses any change that adds to `Batches.pieces_over`.
// 4. Not every change is an attempt, and a sheet may have to split a batch. So every draft ends
//    with `promising.keep_promises`, which compares each batch with its job, and mends it.
import time { Date }
import ./chains { Stage }
import ./cutting
import ./meat { Amount }
import ./worksheet { Cutting }
import ./yields { Likeness, Pattern, Share, Yield }

// How far some steps' pieces are over the average, for each of a yield's shares in turn. It counts
// in parts, of which the yield's `in_pieces` make a piece, and any that it doesn't list are 0. So
// `Rounding {}` is what comes before a batch's first step, or before a job.
pub data Rounding { parts: List<Int> = [] }

// How many of a share's pieces come of cutting so many `whole` ones, in a batch that has been
// rounded as `before`.
pub fn pieces_of(yield: Yield, share: Share, whole: Int, before: Rounding) -> Int {
  (parts, per_piece) = (whole * share.pieces, yield.in_pieces)
  added = per_piece - parts % per_piece

  // Steps that have rounded down don't let this one round up by more than half.
  already = max(before.parts.get(share.place) else 0, 0)
  rounds_up = 2 * (already + added) <= per_piece

  // One spoiled job doesn't stop a loin from giving a roast, but half of a crown isn't a crown.
  min(parts / per_piece + Int(rounds_up), whole * share.best.made / share.best.used)
}

// How many more pieces some steps are promised than rounding their total could give.
fn Rounding.pieces_over(self, yield: Yield) -> Int {
  @parts.sum(parts => max(2 * parts - yield.in_pieces, 0).ceil_div(2 * yield.in_pieces))
}

// ## A worksheet's batches

// The entries that cut with one likeness, even if struck out, and the rounding of those that stand.
pub data Batch { entries: List<Size> = [], rounding: Rounding = Rounding {} }

pub type Batches {
  pub readonly by_pattern: Map<Int, Map<Likeness, Batch>> = Map(),

  // How many pieces too many they're promised, in all.
  pub readonly pieces_over: Int = 0,

  // It's the last resort for `promising`, since a step that rounds down can't be to blame.
  pub only_round_down: Bool = false,
}

pub fn Batches.new() -> Batches { Batches {} }

pub fn Batches.add_entry(edit self, likeness: Likeness, at: Size) {
  edit batches = @by_pattern.get_or_insert(likeness.pattern_id, Map())
  batches.get_or_insert(likeness, Batch {}).entries.push(at)
}

pub fn Batches.remove_last_entry(edit self, likeness: Likeness) {
  _ = @by_pattern[likeness.pattern_id][likeness].entries.pop()
}

// Adds a step's rounding to its batch's, or with a `sign` of -1, takes it away.
pub fn Batches.count(edit self, step: Cutting, input: Amount, sign: Int) {
  yield = step.pattern.yield
  if not yield.can_round_up { return }

  edit rounding = @by_pattern[step.pattern.id][step.likeness].rounding
  was_over = rounding.pieces_over(yield)
  rounding.parts.grow_to(yield.shares.size, 0)
  for share in yield.shares {
    promised = yield.amount_of(share, input, step.before).pieces
    rounding.parts[share.place] += sign * (promised * yield.in_pieces - input.pieces * share.pieces)
  }

  @pieces_over += rounding.pieces_over(yield) - was_over
}

// What comes before one more step on `day`, whose earliest input has this date.
pub fn Batches.rounding_before(self, pattern: Pattern, earliest: Date, day: Date) -> Rounding {
  yield = pattern.yield
  if not yield.can_round_up { return Rounding {} }

  // After a whole piece too many of each share, there's no half left to round up by.
  if @only_round_down {
    return Rounding { parts: List.filled(yield.shares.size, Int(yield.in_pieces)) }
  }

  batches = @by_pattern.get(pattern.id) else return Rounding {}
  batch = batches.get(pattern.likeness(earliest, day)) else return Rounding {}
  batch.rounding
}

// ## Foreseeing

// A step may give a piece fewer than it was picked for, if its batch has rounded up already. The
// order then just cuts more, so that only matters where it could leave some stage with none.
pub fn matters_to(stages: [Stage]) -> Bool {
  var may_be_fewer = false
  for stage in stages {
    yield = stage.pattern.yield
    if yield.can_round_up { may_be_fewer = true }
    if may_be_fewer and yield.may_need_several { return true }
  }

  false
}

// These stages as they'd round on `day`, for meat that's good to `first_use_by`.
pub fn Batches.foresee(self, stages: [Stage], first_use_by: Date, day: Date) -> List<Stage> {
  var use_by = first_use_by, foreseen = List<Stage>()
  for stage in stages {
    foreseen.push(Stage { ..stage, before: @rounding_before(stage.pattern, use_by, day) })
    use_by = cutting.use_by(use_by, day, stage.output.cut.keeps_days)
  }

  foreseen
}
