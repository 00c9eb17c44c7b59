// Second thoughts about a draft. Each step is chosen without knowing what the next will make, so
// this redoes those that turn out to have taken too much, or meat that's too fresh.
import ./chains { Stage }
import ./picking { Picker, Redo }
import ./worksheet { Worksheet }

// Nearly every draft settles in a few rounds. After this many, fewer changes are allowed.
const max_free_rounds = 20

// Revises the baskets from this index on, until none of their steps can be improved.
pub fn settle(edit sheet: Worksheet, first_basket: Size) {
  // A step that serves an order in two ways can lose a few grams in each round, almost without end.
  // So in late rounds, one that cuts is only redone if it then leaves its lot alone.
  var round = 0
  while revise(edit sheet, first_basket, may_shave: round < max_free_rounds) { round += 1 }
}

// Returns whether anything changed.
fn revise(edit sheet: Worksheet, first_basket: Size, may_shave: Bool) -> Bool {
  var has_changed = false
  for basket in first_basket..sheet.baskets.size {
    if top_up(edit sheet, basket) { has_changed = true }
    for index in 0..sheet.baskets[basket].entries.size {
      at = sheet.baskets[basket].entries[index]
      if is_doubtful(edit sheet, at) and sheet.attempt(trial => redo(edit trial, at, may_shave)) {
        has_changed = true
      }
    }
  }

  has_changed
}

// Gives a short order any of its cut that has come free since its turn, and returns whether it did.
fn top_up(edit sheet: Worksheet, basket: Size) -> Bool {
  short = sheet.baskets[basket].short()
  if short > 0 {
    Picker { basket, goal: sheet.baskets[basket].order.quantity }.serve(edit sheet)
  }

  sheet.baskets[basket].short() < short
}

// Whether some of what a step makes has been put back, or there's meat with an earlier turn than
// what it takes.
fn is_doubtful(edit sheet: Worksheet, at: Size) -> Bool {
  if sheet.entries[at].is_struck { return false }
  if sheet.entries[at].users.any(user => sheet.entries[user].is_struck) { return true }

  (lot, day) = (sheet.entries[at].step.lot, sheet.entries[at].step.order.day)
  sheet.first_lot(sheet.lots[lot].meat.cut_id, day, sheet.turn_of(lot), (_, _) => true) is not none
}

// Strikes out a step and all that depends on it, and serves those orders again by the same
// patterns. Returns whether less of the step's lot is taken that day, with no order the shorter.
fn redo(edit sheet: Worksheet, at: Size, may_shave: Bool) -> Bool {
  step = sheet.entries[at].step
  redoing = Redo { step, first_entry: sheet.entries.size }
  family = sheet.with_dependents(at)
  replays = replays_of(sheet, family, redoing)
  for each in reverse family { sheet.strike(each) }
  for (picker, stages) in replays { picker.serve_by(edit sheet, stages) }

  taken = sheet.standing_from(redoing.first_entry)
    .map(each => sheet.entries[each].step)
    .filter(each => each.lot == step.lot and each.order.day == step.order.day)
    .sum(each => each.amount.grams)
  is_less = taken == 0 or (taken < step.amount.grams and (may_shave or step.purpose == :hand_over))
  is_less and replays.all(((picker, _)) => picker.need(sheet) is none)
}

// How to make up for each hand-over that depends on the first of `family`, in the orders' turn.
// Each only has to give what the order's later ones don't, and nothing over its quantity.
fn replays_of(sheet: Worksheet, family: [Size], redoing: Redo) -> List<(Picker, List<Stage>)> {
  hand_overs = family
    .filter(at => sheet.entries[at].pattern is none)
    .sorted_by(at => (sheet.entries[at].basket, at))
  var replays = List<(Picker, List<Stage>)>(), goals = Map<Size, Int>()
  for at in reverse hand_overs {
    basket = sheet.entries[at].basket
    edit goal = goals.get_or_insert(
      basket,
      min(sheet.baskets[basket].given, sheet.baskets[basket].order.quantity),
    )
    replays.push((Picker { basket, goal, redoing }, stages_between(sheet, family[0], at)))
    goal -= sheet.entries[at].step.given()
  }

  replays.reverse()
  replays
}

// How the meat that the entry at `last` takes was made from what the one at `first` takes.
fn stages_between(sheet: Worksheet, first: Size, last: Size) -> List<Stage> {
  var stages = List<Stage>(), at = last
  while at != first {
    lot = sheet.lots[sheet.entries[at].step.lot]
    :step(maker) = lot.origin else panic("one step depends on the other")
    pattern = sheet.entries[maker].pattern else panic("only cutting makes a lot")
    output = pattern.yield.shares.first_where(share => share.cut.id == lot.meat.cut_id)
      else panic("a pattern only makes its own outputs")
    stages.insert(0, Stage { pattern, output })
    at = maker
  }

  stages
}

// If an order has put back all that was cut for it, the step passes to one that uses it that day.
pub fn pass_on_steps(edit sheet: Worksheet) {
  for at in reverse sheet.standing_from(0) {
    users = sheet.standing_users(at).map(user => sheet.entries[user].basket)
    if users.has(sheet.entries[at].basket) { continue }
    heirs = users.filter(user => sheet.baskets[user].order.day == sheet.entries[at].step.order.day)
    sheet.pass_on(at, heirs.min() else continue)
  }
}
