// The planner's second thoughts, in the order that they run. Each order is served without knowing
// what later ones will leave, so a draft can nearly always be improved.
//
// While a draft is being written, draft.stet *settles* it after each order and each day. That
// redoes steps which took too much, or meat that's too fresh (revising.stet). The rest has to wait
// until every order has had its turn, since only then is it known what's unsold:
//
// 1. *Keep promises* (promising.stet), so that nothing below counts on a piece that a batch won't
//    give.
// 2. *Spare*, in rounds, since one change can allow another. Each round:
//    - has each step cut only as much as it must (sparing.stet, padding.stet),
//    - gives what has come free to short orders, earliest first (shortfalls.stet),
//    - and settles the draft, since what came free may be older than what's used.
// 3. *Rescue*, in passes (rescuing.stet). It comes after sparing because it's slower, and changes
//    steps that other orders were content with. Each pass:
//    - joins the steps of each batch that then takes fewer pieces (joining.stet),
//    - fills short orders by joining, and by swapping meat between orders (swapping.stet),
//    - keeps pieces whole in the same two ways, with what the short orders have left,
//    - and if any of that worked, settles and spares again.
// 4. *Wrap up*, by keeping promises again, and naming the order that each step is now for.
import ./demand { Demand }
import ./effort { SparingBudget }
import ./joining
import ./padding
import ./promising
import ./rescuing
import ./revising
import ./shortfalls
import ./sparing
import ./worksheet { Worksheet }

const max_rescue_passes = 12

// Finishes a draft that's settled. Returns whether sparing came to its end within its limits.
pub fn finish(edit worksheet: Worksheet, demand: Demand) -> Bool {
  promising.keep_promises(edit worksheet, demand)
  var is_spared = spare(edit worksheet, demand)
  if is_spared and not demand.is_large() {
    is_spared = rescue(edit worksheet, demand, max_rescue_passes)
  }

  wrap_up(edit worksheet, demand, is_spared)
}

// Rescuing is slow in a large shop, so there it's left until one of the finished drafts has been
// chosen, and has one pass. `is_spared` is what `finish` returned, and this returns the same.
pub fn finish_chosen(edit worksheet: Worksheet, demand: Demand, is_spared: Bool) -> Bool {
  if not demand.is_large() { return is_spared }

  is_still_spared = is_spared and rescue(edit worksheet, demand, passes: 1)
  wrap_up(edit worksheet, demand, is_still_spared)
}

// ## Sparing

// Sparing one piece can let another be spared, but seldom for more than a few rounds.
const max_sparing_rounds = 24

// If patterns go round in a circle, two cuts could each be spared by cutting more of the other. So
// after this many rounds, no later pattern may cut more than it did.
const max_rounds_cutting_more = 4

// In such a circle, older meat can also keep bringing back a piece that was spared. Sparing comes
// first, so after this many rounds the draft isn't settled again.
const max_rounds_settling = 16

// Returns whether it finished within its limits.
fn spare(edit worksheet: Worksheet, demand: Demand) -> Bool {
  budget = SparingBudget.new(worksheet)
  for round in 0..max_sparing_rounds {
    may_cut_more = round < max_rounds_cutting_more
    var has_changed = false, has_skipped = false
    for at in worksheet.standing_from(0) {
      has_skipped = budget.is_spent(worksheet)
      if has_skipped { break }
      if sparing.cut_less(edit worksheet, at, demand, may_cut_more)
          or padding.recut_if_padded(edit worksheet, at) {
        has_changed = true
      }
    }

    if shortfalls.make_up(edit worksheet, demand) { has_changed = true }
    if not has_changed {
      return not has_skipped and not is_held_back(edit worksheet, demand, round, budget)
    }

    if budget.is_spent(worksheet) { return false }
    if round < max_rounds_settling { revising.settle(edit worksheet, 0) }
  }

  false
}

// A late round may only change nothing because it has fewer moves. This tries the others, and keeps
// none of them.
fn is_held_back(
  edit worksheet: Worksheet,
  demand: Demand,
  round: Int,
  budget: SparingBudget,
) -> Bool {
  if round < max_rounds_cutting_more { return false }
  if round > max_rounds_settling and not revising.is_settled(edit worksheet) { return true }

  for at in worksheet.standing_from(0) {
    cutting = worksheet.entries[at].cutting else continue
    if budget.is_spent(worksheet) or sparing.could_cut_less(edit worksheet, cutting, demand) {
      return true
    }
  }

  false
}

// ## Rescuing

// Returns whether the sparing after each pass kept within its limits.
fn rescue(edit worksheet: Worksheet, demand: Demand, passes: Int) -> Bool {
  of_pieces = demand.patterns.filter(pattern => not pattern.yield.is_of_loose_meat())
  for _ in 0..passes {
    has_tightened = joining.tighten_all(edit worksheet, of_pieces)
    has_filled = rescuing.fill_short_orders(edit worksheet, demand)
    has_kept = rescuing.keep_pieces_whole(edit worksheet, demand)
    if not (has_tightened or has_filled or has_kept) { break }

    revising.settle(edit worksheet, 0)
    if not spare(edit worksheet, demand) { return false }
  }

  true
}

// ## Wrapping up

// Returns whether the draft still counts as spared. It doesn't if it has gathered for so long that
// any of the work above may have been cut short.
fn wrap_up(edit worksheet: Worksheet, demand: Demand, is_spared: Bool) -> Bool {
  was_cut_short = effort.has_gathered_too_long(worksheet)
  promising.keep_promises(edit worksheet, demand)
  pass_on_steps(edit worksheet)
  is_spared and not was_cut_short
}

// If an order has put back all that was cut for it, the step passes to one that uses it that day.
fn pass_on_steps(edit worksheet: Worksheet) {
  for at in reverse worksheet.standing_from(0) {
    heir = worksheet.cut_for(at) else continue
    if worksheet.baskets[heir].order.day == worksheet.entries[at].order.day {
      worksheet.pass_on(at, heir)
    }
  }
}
