// Uses joining and swapping on a draft that sparing can do no more for. They change steps that
// other orders were content with, so they're only kept if an order gets more or a piece stays
// whole. finishing.stet says when.
import ./cutting { Meat }
import ./demand { Demand }
import ./effort
import ./joining
import ./picking { Picker }
import ./replaying { Replay }
import ./shortfalls { Shortfall, Takers }
import ./sparing
import ./swapping { Swapper }
import ./worksheet { Cutting, Worksheet }

// Gives each short order what joining and swapping can find. Returns whether any got more.
pub fn fill_short_orders(edit worksheet: Worksheet, demand: Demand) -> Bool {
  if not shortfalls.has_any(worksheet) { return false }

  takers = shortfalls.takers_of(worksheet)
  swapper = Swapper.new(edit worksheet, demand.ways, takers)
  shortfalls.serve_each(edit worksheet, (mended, shortfall) => {
    if not shortfall.is_in_vain { fill(edit mended, shortfall, demand, swapper, takers) }
  })
}

fn fill(
  edit worksheet: Worksheet,
  shortfall: Shortfall,
  demand: Demand,
  swapper: Swapper,
  takers: Takers,
) {
  picker = Picker { basket: shortfall.basket, goal: shortfall.order.quantity }
  ways = demand.ways[shortfall.order.cut_id][..]
  if shortfall.follows_a_gain { picker.serve_by_any(edit worksheet, ways) }
  _ = joining.serve(edit worksheet, picker, ways, demand.patterns, _ => true)
  swapper.serve(edit worksheet, picker, first_kept: shortfall.basket)
  if picker.need(worksheet) is not none and ways.any(way => way.may_pool()) {
    sources = Set.of(ways.map(way => way.source())).keys()
    shortfalls.take_back_all(edit worksheet, picker, sources, takers, trial => {
      _ = joining.serve(edit trial, picker, ways, demand.patterns, _ => true)
    })
  }
}

// Has each step do without one piece, if joining or swapping makes up for that. Returns whether
// any did.
pub fn keep_pieces_whole(edit worksheet: Worksheet, demand: Demand) -> Bool {
  reach = joining.reach(edit worksheet, demand.patterns)
  swapper = Swapper.new(edit worksheet, demand.broken_ways, shortfalls.takers_of(worksheet))
  var has_changed = false
  for at in worksheet.standing_from(0) {
    entry = worksheet.entries[at]
    if entry.is_struck or not entry.amount.is_counted() { continue }
    cutting = entry.cutting else continue
    is_carcass = demand.carcass_cuts.has(cutting.pattern.cut_id)
    is_spared = (is_within(reach, worksheet, at)
        and sparing.is_nearly_spare(edit worksheet, cutting, reach)
        and without_a_piece(edit worksheet, cutting, (redone, replays) => {
          serve_by_joining(edit redone, replays, demand, is_carcass)
        }))
      or (is_carcass
        and not effort.is_unwieldy(worksheet, at)
        and without_a_piece(edit worksheet, cutting, (redone, replays) => {
          serve_without_carcass(edit redone, replays, demand, swapper)
        }))

    if is_spared { has_changed = true }
  }

  has_changed
}

fn without_a_piece(
  edit worksheet: Worksheet,
  cutting: Cutting,
  serve: fn(edit Worksheet, [Replay]) -> Bool,
) -> Bool {
  worksheet.attempt(
    trial => sparing.take_out(edit trial, cutting, trial.with_dependents(cutting.at), 1, serve)
  )
}

// Whether joining can find any of a cut that's used of a step.
fn is_within(reach: Map<Int, Int>, worksheet: Worksheet, at: Size) -> Bool {
  worksheet.entries[at].made.any(lot => {
    Meat { cut_id, amount, .. } = worksheet.lots[lot].meat
    worksheet.left[lot] != amount and (reach.get(cut_id) else 0) > 0
  })
}

// Returns whether every order is served. As in sparing, more meat only goes through the same later
// patterns, and only if it's loose, unless that keeps a carcass whole.
fn serve_by_joining(
  edit worksheet: Worksheet,
  replays: [Replay],
  demand: Demand,
  is_for_carcass: Bool,
) -> Bool {
  for replay in replays { replay.serve(edit worksheet) }
  for replay in replays {
    picker = replay.picker
    replay.serve(edit worksheet)
    if picker.need(worksheet) is none { continue }

    ways = demand.ways[worksheet.baskets[picker.basket].order.cut_id][..]
    _ = joining.serve(edit worksheet, picker, ways, demand.patterns, pattern => {
      if is_for_carcass { return not demand.carcass_cuts.has(pattern.cut_id) }
      pattern.yield.is_of_loose_meat()
        and replay.ways.any(way => way.stages.any(stage => stage.pattern.id == pattern.id))
    })

    if picker.need(worksheet) is not none { return false }
  }

  true
}

// Returns whether every order is served from broken meat, though one may have to swap for it, or
// in a small shop, join what has just been cut for it.
fn serve_without_carcass(
  edit worksheet: Worksheet,
  replays: [Replay],
  demand: Demand,
  swapper: Swapper,
) -> Bool {
  // An order's last replay is for all that it lacks.
  pickers = replays.chunks_by(replay => replay.picker.basket).map(own => own[own.size - 1].picker)
  lacking = sparing.serve_from_broken_meat(edit worksheet, pickers, demand) else return true
  if sparing.serve_from_broken_meat(edit worksheet, pickers[lacking + 1..], demand) is not none {
    return false
  }

  picker = pickers[lacking]
  if not demand.is_large() {
    ways = demand.broken_ways[worksheet.baskets[picker.basket].order.cut_id][..]
    _ = joining.serve(edit worksheet, picker, ways, demand.patterns, _ => true)
  }

  swapper.serve(edit worksheet, picker, first_kept: worksheet.baskets.size)
  picker.need(worksheet) is none
}
