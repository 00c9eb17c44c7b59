// Second thoughts about a draft. Each step is chosen without knowing what the next will make, so
// this redoes those that turn out to have taken too much, or meat that's too fresh.
import ./effort
import ./meat { Amount }
import ./picking { Picker, Redo }
import ./plan { Draw }
import ./pooling
import ./repeating
import ./replaying
import ./worksheet { Worksheet }

// Nearly every draft settles in a few rounds. After this many, fewer changes are allowed.
const max_rounds_shaving = 20

// Revises the baskets from this index on, until none of their steps can be improved.
pub fn settle(edit worksheet: Worksheet, first_basket: Size) {
  // A step that serves an order in two ways can lose a few grams in each round, almost without end.
  // So in late rounds, one that cuts is only redone if it then leaves its lot alone.
  var round = 0
  while revise(edit worksheet, first_basket, may_shave: round < max_rounds_shaving) { round += 1 }
}

pub fn is_settled(edit worksheet: Worksheet) -> Bool {
  not worksheet.would_work(trial => revise(edit trial, 0, may_shave: false))
}

// Returns whether anything changed.
fn revise(edit worksheet: Worksheet, first_basket: Size, may_shave: Bool) -> Bool {
  var has_changed = false
  for basket in first_basket..worksheet.baskets.size {
    if top_up(edit worksheet, basket) { has_changed = true }
    for index in 0..worksheet.baskets[basket].entries.size {
      at = worksheet.baskets[basket].entries[index]
      if effort.has_gathered_too_long(worksheet) { return false }
      if not is_doubtful(edit worksheet, at) { continue }
      is_redone = not effort.is_unwieldy(worksheet, at)
        and worksheet.attempt(trial => redo(edit trial, at, may_shave))
      if is_redone or cut_older(edit worksheet, at) { has_changed = true }
    }
  }

  has_changed
}

// Gives a short order any of its cut that has come free since its turn, and returns whether it did.
fn top_up(edit worksheet: Worksheet, basket: Size) -> Bool {
  short = worksheet.baskets[basket].short()
  if short > 0 {
    Picker { basket, goal: worksheet.baskets[basket].order.quantity }.serve(edit worksheet)
  }

  worksheet.baskets[basket].short() < short
}

// Whether some of what a step makes has been put back, or none is used until a later day, or it
// gathered too much, or there's meat with an earlier turn than what it takes.
fn is_doubtful(edit worksheet: Worksheet, at: Size) -> Bool {
  if worksheet.entries[at].is_struck { return false }
  (lot, day) = (worksheet.entries[at].freshest_lot(), worksheet.entries[at].order.day)
  users = worksheet.entries[at].users
  if users.any(user => worksheet.entries[user].is_struck) { return true }
  if users.size > 0 and users.all(user => worksheet.entries[user].order.day > day) { return true }

  if has_gathered_too_much(worksheet, at) { return true }

  worksheet.first_lot(worksheet.lots[lot].meat.cut_id, day, worksheet.turn_of(lot), (_, _) => true)
    is not none
}

// An order that ends up short has gathered whole lots, of which its last piece may need only part.
fn has_gathered_too_much(worksheet: Worksheet, at: Size) -> Bool {
  entry = worksheet.entries[at]
  worksheet.baskets[entry.basket].short() > 0 and entry.users.any(user => {
    used = worksheet.entries[user].cutting?.pattern else return false
    used.yield.shares.any(share => used.yield.can_gain_pieces_of(share))
      and entry.made.any(
        lot => worksheet.lots[lot].meat.cut_id == used.cut_id and not worksheet.left[lot].is_empty()
      )
  })
}

// Strikes out a step and all that depends on it, and serves those orders again by the same
// patterns. Returns whether less of the step's lot is taken that day, with no order the shorter.
fn redo(edit worksheet: Worksheet, at: Size, may_shave: Bool) -> Bool {
  entry = worksheet.entries[at]
  (lot, day, is_cut) = (entry.freshest_lot(), entry.order.day, not entry.is_hand_over())
  drawn = entry.taken_from(lot).grams
  family = worksheet.with_dependents(at)
  companions = family
    .filter(each => worksheet.entries[each].has_several_lots())
    .flat_map(each => worksheet.entries[each].inputs.map(input => input.lot))
  redoing = Redo { lot, is_cut, companions, first_entry: worksheet.entries.size }
  replays = replaying.strike_out(edit worksheet, family, redoing)
  for replay in replays { replay.serve(edit worksheet) }

  taken = worksheet.standing_from(redoing.first_entry)
    .filter(each => worksheet.entries[each].order.day == day)
    .sum(each => worksheet.entries[each].taken_from(lot).grams)
  is_less = taken == 0 or (taken < drawn and (may_shave or not is_cut))
  is_less and replaying.all_served(worksheet, replays)
}

// When a step is redone, one order may take what another needs, so that it fails though the very
// same steps would work on older meat. This tries those, and returns whether they did.
fn cut_older(edit worksheet: Worksheet, at: Size) -> Bool {
  entry = worksheet.entries[at]
  cutting = entry.cutting else return false
  (own_lot, own_inputs, day) = (entry.freshest_lot(), entry.inputs, entry.order.day)
  (turn, freshest) = (worksheet.turn_of(own_lot), entry.taken_from(own_lot))
  family = worksheet.with_dependents(at)
  days = family.map(each => worksheet.entries[each].order.day)

  // A step that can pool may take what there is of an older lot, and keep the rest of its own.
  stages = replaying.stages_to(worksheet, at, worksheet.standing_users(at))
  may_pool = entry.has_several_lots() or stages.any(stage => stage.may_pool())
  least = if may_pool { 1 } else { freshest.count() }
  var too_light = (-meat.max_grams, 0)
  loop {
    older = worksheet.first_lot(cutting.pattern.cut_id, day, turn, (seen, lot) => {
      seen.left[lot].count() >= least
        and heft(seen.left[lot], freshest) > too_light
        and days.all(needed => needed <= seen.lots[lot].meat.use_by)
        and not seen.has_come_round(lot)
    }) else return false

    amount = in_place_of(freshest, worksheet.left[older])
    inputs = pooling.without_last(own_inputs, amount.count()) + [Draw { lot: older, amount }]
    if worksheet.attempt(trial => repeating.move_step(edit trial, cutting, family, inputs)) {
      return true
    }

    too_light = heft(worksheet.left[older], freshest)
  }
}

fn in_place_of(drawn: Amount, stock: Amount) -> Amount {
  stock.split(min(drawn.count(), stock.count())).0
}

// The grams that a step gains by taking `stock` in place of what it had `drawn`, and that it takes.
fn heft(stock: Amount, drawn: Amount) -> (Int, Int) {
  taken = in_place_of(drawn, stock)
  (taken.grams - in_place_of(taken, drawn).grams, taken.grams)
}
