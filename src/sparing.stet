// Leaves whole the pieces that turn out not to be needed. A step is planned before it's known what
// later ones will leave over, and that may serve its orders as well. finishing.stet says when.
import ./cutting { Meat }
import ./demand { Demand }
import ./effort
import ./padding
import ./picking { Picker }
import ./pooling
import ./replaying { Replay }
import ./sharing
import ./worksheet { Cutting, Worksheet }

// Has a step cut only as much as it must, and returns whether that's less than it did. If it
// `may_cut_more`, later patterns may take more than they did to make up for it.
pub fn cut_less(edit worksheet: Worksheet, at: Size, demand: Demand, may_cut_more: Bool) -> Bool {
  if worksheet.entries[at].is_struck { return false }
  cutting = worksheet.entries[at].cutting else return false
  if effort.is_unwieldy(worksheet, at) and not is_nearly_spare(edit worksheet, cutting, Map()) {
    return false
  }

  // Most steps can't do without even one piece, so that's tried first.
  var most = 0, count = 1, too_many = worksheet.entries[at].amount.count() + 1
  while most < count {
    if worksheet.would_work(trial => do_without(edit trial, cutting, count, demand, may_cut_more)) {
      most = count
    } else {
      too_many = count
    }

    count = (most + too_many) / 2
  }

  most > 0
    and worksheet.attempt(trial => do_without(edit trial, cutting, most, demand, may_cut_more))
}

// Whether a step could do without one part, by any of the moves. It changes nothing.
pub fn could_cut_less(edit worksheet: Worksheet, cutting: Cutting, demand: Demand) -> Bool {
  worksheet.would_work(trial => do_without(edit trial, cutting, 1, demand, may_cut_more: true))
}

// Whether all that's used of a step's last part is within what's unsold, and `more` of each cut.
pub fn is_nearly_spare(edit worksheet: Worksheet, cutting: Cutting, more: Map<Int, Int>) -> Bool {
  entry = worksheet.entries[cutting.at]
  (yield, day, kept) = (cutting.pattern.yield, entry.order.day, entry.amount.split(1).1)
  for lot in copy entry.made {
    Meat { cut_id, amount, .. } = worksheet.lots[lot].meat
    used = amount.count() - worksheet.left[lot].count()
    var lack = used
      - yield.step_gives(yield.share_of(cut_id), kept, cutting.before).count()
      - (more.get(cut_id) else 0)
    worksheet.visit_lots(cut_id, day, (seen, other) => {
      if other != lot { lack -= seen.left[other].count() }
      lack > 0
    })

    if lack > 0 { return false }
  }

  true
}

// Does without `count` of a step's parts. Its orders are served again from what's unsold, by the
// same later patterns, or by any if that keeps a carcass whole. Returns whether none is the
// shorter.
fn do_without(
  edit worksheet: Worksheet,
  cutting: Cutting,
  count: Int,
  demand: Demand,
  may_cut_more: Bool,
) -> Bool {
  is_carcass = demand.carcass_cuts.has(cutting.pattern.cut_id)
  family = worksheet.with_dependents(cutting.at)
  wants = sharing.wants_of(worksheet, family[1..])
  take_out(edit worksheet, cutting, family, count, (redone, replays) => {
    (may_cut_more and redone.attempt(trial => serve_in_turn(edit trial, replays)))
      or sharing.share_out(edit redone, wants)
      or (may_cut_more and is_carcass and redone.attempt(trial => {
        pickers = replays.map(replay => replay.picker)
        serve_from_broken_meat(edit trial, pickers, demand) is none
      }))
  })
}

// Strikes out a step and the rest of its `family`, and cuts it again with `count` fewer pieces, or
// grams if it's loose, freshest first. Returns whether `serve` can then make up for that.
pub fn take_out(
  edit worksheet: Worksheet,
  cutting: Cutting,
  family: [Size],
  count: Int,
  serve: fn(edit Worksheet, [Replay]) -> Bool,
) -> Bool {
  cut_id = cutting.pattern.cut_id
  replays = replaying.strike_out(edit worksheet, family).map(replay => after(replay, cut_id))
  kept = pooling.without_last(worksheet.entries[cutting.at].inputs, count)

  // Joining evens out the weights of the pieces, so with less meat, lots may do better apart.
  var ways = padding.ways_to_cut(kept, cutting)
  if pooling.joins_lots(worksheet, cutting) {
    ways.push_unique(kept.map(input => List.filled(1, input)))
  }

  first_new = worksheet.entries.size
  ways.any(steps => worksheet.attempt(redone => {
    for inputs in steps { pooling.cut_all(edit redone, cutting, inputs) }
    serve(edit redone, replays) and not padding.has_padding(redone, first_new)
  }))
}

// The part of a replay that no longer cuts `cut_id`. Patterns can come round to the same cut, and
// cutting another piece of it would spare nothing.
fn after(replay: Replay, cut_id: Int) -> Replay {
  ways = replay.ways.filter_map(way => {
    last = way.stages.find_last_where(stage => stage.pattern.cut_id == cut_id)
      else panic("the step's own pattern is the first stage")
    way.after(last)
  })

  Replay { picker: replay.picker, ways }
}

// Returns whether every order is served. Each has a second turn, since what's cut for a later one
// may leave it something, if there is a later one.
fn serve_in_turn(edit worksheet: Worksheet, replays: [Replay]) -> Bool {
  for _ in 0..min(replays.size, 2) {
    for replay in replays { replay.serve(edit worksheet) }
  }

  replaying.all_served(worksheet, replays)
}

// Serves these in turn, by any ways that break no carcass. It stops at the first that still lacks
// something, and returns its index.
pub fn serve_from_broken_meat(
  edit worksheet: Worksheet,
  pickers: [Picker],
  demand: Demand,
) -> Size? {
  for at, picker in pickers {
    cut_id = worksheet.baskets[picker.basket].order.cut_id
    picker.serve_by_any(edit worksheet, demand.broken_ways[cut_id])
    if picker.need(worksheet) is not none { return at }
  }

  none
}
