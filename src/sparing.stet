// Leaves whole the pieces that turn out not to be needed. A step is planned before it's known what
// later ones will leave over, and that may serve its orders as well.
import ./cutting { Meat }
import ./demand { Demand }
import ./effort
import ./padding
import ./picking { Picker }
import ./pooling
import ./replaying { Replay }
import ./revising
import ./sharing
import ./shortfalls
import ./worksheet { Cutting, Worksheet }

// Sparing one piece can let another be spared, but seldom for more than a few rounds.
const max_rounds = 24

// If patterns go round in a circle, two cuts could each be spared by cutting more of the other. So
// after this many rounds, no later pattern may cut more than it did.
const max_free_rounds = 4

// In such a circle, older meat can also keep bringing back a piece that was spared. Sparing comes
// first, so after this many rounds the draft isn't settled again.
const max_settled_rounds = 16

// There, each round can also split every step in two, and the next has to search among them all. So
// sparing stops at this many entries or looks, which are far more than a draft otherwise needs.
data Budget { entries: Int, looks: Int }

fn Budget.new(worksheet: Worksheet) -> Budget {
  size = worksheet.entries.size
  Budget {
    entries: 10_000 + 10 * size,
    looks: worksheet.effort.looks + 40_000_000 + 20 * size * size,
  }
}

fn Budget.is_spent(self, worksheet: Worksheet) -> Bool {
  worksheet.entries.size > @entries
    or worksheet.effort.looks > @looks
    or effort.has_gathered_too_long(worksheet)
}

// Spares what it can in a draft that's settled. Returns whether it finished within its limits.
pub fn spare_pieces(edit worksheet: Worksheet, demand: Demand) -> Bool {
  budget = Budget.new(worksheet)
  for round in 0..max_rounds {
    var has_changed = false, has_skipped = false
    for at in worksheet.standing_from(0) {
      has_skipped = budget.is_spent(worksheet)
      if has_skipped { break }
      if cut_less(edit worksheet, at, demand, may_cut_more: round < max_free_rounds)
          or padding.recut_if_padded(edit worksheet, at) {
        has_changed = true
      }
    }

    if shortfalls.make_up(edit worksheet, demand) { has_changed = true }
    if not has_changed {
      return not has_skipped and not is_held_back(edit worksheet, demand, round, budget)
    }

    if budget.is_spent(worksheet) { return false }
    if round < max_settled_rounds { revising.settle(edit worksheet, 0) }
  }

  false
}

// Whether all that's used of a step's last part is within what's unsold, and `more` of each cut.
pub fn is_nearly_spare(edit worksheet: Worksheet, cutting: Cutting, more: Map<Int, Int>) -> Bool {
  entry = worksheet.entries[cutting.at]
  (yield, day, kept) = (cutting.pattern.yield, entry.order.day, entry.amount.split(1).1)
  for lot in copy entry.made {
    Meat { cut_id, amount, .. } = worksheet.lots[lot].meat
    used = amount.count() - worksheet.left[lot].count()
    var lack = used
      - yield.step_gives(yield.share_of(cut_id), kept, cutting.before).count()
      - (more.get(cut_id) else 0)
    worksheet.visit_lots(cut_id, day, (seen, other) => {
      if other != lot { lack -= seen.left[other].count() }
      lack > 0
    })

    if lack > 0 { return false }
  }

  true
}

// A late round may only change nothing because it has fewer moves. This tries the others, and keeps
// none of them.
fn is_held_back(edit worksheet: Worksheet, demand: Demand, round: Int, budget: Budget) -> Bool {
  if round < max_free_rounds { return false }
  if round > max_settled_rounds and not revising.is_settled(edit worksheet) { return true }

  for at in worksheet.standing_from(0) {
    cutting = worksheet.entries[at].cutting else continue
    if budget.is_spent(worksheet)
        or worksheet.would_work(
          trial => do_without(edit trial, cutting, 1, demand, may_cut_more: true)
        ) {
      return true
    }
  }

  false
}

// Has a step cut only as much as it must, and returns whether that's less than it did.
fn cut_less(edit worksheet: Worksheet, at: Size, demand: Demand, may_cut_more: Bool) -> Bool {
  if worksheet.entries[at].is_struck { return false }
  cutting = worksheet.entries[at].cutting else return false
  if effort.is_unwieldy(worksheet, at) and not is_nearly_spare(edit worksheet, cutting, Map()) {
    return false
  }

  // Most steps can't do without even one piece, so that's tried first.
  var most = 0, count = 1, too_many = worksheet.entries[at].amount.count() + 1
  while most < count {
    if worksheet.would_work(trial => do_without(edit trial, cutting, count, demand, may_cut_more)) {
      most = count
    } else {
      too_many = count
    }

    count = (most + too_many) / 2
  }

  most > 0
    and worksheet.attempt(trial => do_without(edit trial, cutting, most, demand, may_cut_more))
}

// Does without `count` of a step's parts. Its orders are served again from what's unsold, by the
// same later patterns, or by any if that keeps a carcass whole. Returns whether none is the
// shorter.
fn do_without(
  edit worksheet: Worksheet,
  cutting: Cutting,
  count: Int,
  demand: Demand,
  may_cut_more: Bool,
) -> Bool {
  is_carcass = demand.carcass_cuts.has(cutting.pattern.cut_id)
  family = worksheet.with_dependents(cutting.at)
  wants = sharing.wants_of(worksheet, family[1..])
  take_out(edit worksheet, cutting, family, count, (redone, replays) => {
    (may_cut_more and redone.attempt(trial => serve_in_turn(edit trial, replays)))
      or sharing.share_out(edit redone, wants)
      or (may_cut_more and is_carcass and redone.attempt(trial => {
        pickers = replays.map(replay => replay.picker)
        serve_from_broken_meat(edit trial, pickers, demand) is none
      }))
  })
}

// Strikes out a step and the rest of its `family`, and cuts it again with `count` fewer pieces, or
// grams if it's loose, freshest first. Returns whether `serve` can then make up for that.
pub fn take_out(
  edit worksheet: Worksheet,
  cutting: Cutting,
  family: [Size],
  count: Int,
  serve: fn(edit Worksheet, [Replay]) -> Bool,
) -> Bool {
  cut_id = cutting.pattern.cut_id
  replays = replaying.strike_out(edit worksheet, family).map(replay => after(replay, cut_id))
  kept = pooling.without_last(worksheet.entries[cutting.at].inputs, count)

  // Joining evens out the weights of the pieces, so with less meat, lots may do better apart.
  var ways = padding.ways_to_cut(kept, cutting)
  if pooling.joins_lots(worksheet, cutting) {
    ways.push_unique(kept.map(input => List.filled(1, input)))
  }

  first_new = worksheet.entries.size
  ways.any(steps => worksheet.attempt(redone => {
    for inputs in steps { pooling.cut_all(edit redone, cutting, inputs) }
    serve(edit redone, replays) and not padding.has_padding(redone, first_new)
  }))
}

// The part of a replay that no longer cuts `cut_id`. Patterns can come round to the same cut, and
// cutting another piece of it would spare nothing.
fn after(replay: Replay, cut_id: Int) -> Replay {
  ways = replay.ways.filter_map(way => {
    last = way.stages.find_last_where(stage => stage.pattern.cut_id == cut_id)
      else panic("the step's own pattern is the first stage")
    way.after(last)
  })

  Replay { picker: replay.picker, ways }
}

// Returns whether every order is served. Each has a second turn, since what's cut for a later one
// may leave it something, if there is a later one.
fn serve_in_turn(edit worksheet: Worksheet, replays: [Replay]) -> Bool {
  for _ in 0..min(replays.size, 2) {
    for replay in replays { replay.serve(edit worksheet) }
  }

  replaying.all_served(worksheet, replays)
}

// Serves these in turn, by any ways that break no carcass. It stops at the first that still lacks
// something, and returns its index.
pub fn serve_from_broken_meat(
  edit worksheet: Worksheet,
  pickers: [Picker],
  demand: Demand,
) -> Size? {
  for at, picker in pickers {
    cut_id = worksheet.baskets[picker.basket].order.cut_id
    picker.serve_by_any(edit worksheet, demand.broken_ways[cut_id])
    if picker.need(worksheet) is not none { return at }
  }

  none
}
