// Second thoughts about a draft. Each step is chosen without knowing what the next will make, so
// this redoes those that turn out to have taken more than they should.
import ./chains { Stage }
import ./picking { Picker, Redo }
import ./worksheet { Worksheet }

// Revises the baskets from this index on, until none of their steps can be improved.
pub fn settle(edit sheet: Worksheet, first_basket: Size) {
  while revise(edit sheet, first_basket) {}
}

// Returns whether anything changed.
fn revise(edit sheet: Worksheet, first_basket: Size) -> Bool {
  var has_changed = false
  for basket in first_basket..sheet.baskets.size {
    for index in 0..sheet.baskets[basket].entries.size {
      at = sheet.baskets[basket].entries[index]
      if is_doubtful(sheet, at) and sheet.attempt(trial => redo(edit trial, at)) {
        has_changed = true
      }
    }
  }

  has_changed
}

// Whether some of what a step makes has been put back.
fn is_doubtful(sheet: Worksheet, at: Size) -> Bool {
  entry = sheet.entries[at]
  not entry.is_struck and entry.users.any(user => sheet.entries[user].is_struck)
}

// Strikes out a step and all that depends on it, and serves those orders again by the same
// patterns. Returns whether that took less of the step's lot, with no order the shorter for it.
fn redo(edit sheet: Worksheet, at: Size) -> Bool {
  step = sheet.entries[at].step
  redoing = Redo { step, first_entry: sheet.entries.size }
  family = sheet.with_dependents(at)
  hand_overs = family
    .filter(each => sheet.entries[each].pattern is none)
    .sorted_by(each => (sheet.entries[each].basket, each))
  shortfalls = hand_overs.map(each => sheet.baskets[sheet.entries[each].basket].short())
  for each in reverse family { sheet.strike(each) }

  for each in hand_overs {
    basket = sheet.entries[each].basket
    lost = min(sheet.entries[each].step.given(), sheet.baskets[basket].short())
    picker = Picker { basket, goal: sheet.baskets[basket].given + lost, redoing }
    picker.serve_by(edit sheet, stages_between(sheet, at, each))
  }

  taken = sheet.entries[redoing.first_entry..].sum(entry => {
    if entry.step.lot == step.lot and not entry.is_struck { entry.step.amount.count() } else { 0 }
  })

  for index, each in hand_overs {
    if sheet.baskets[sheet.entries[each].basket].short() > shortfalls[index] { return false }
  }

  taken < step.amount.count()
}

// How the meat that the entry at `last` takes was made from what the one at `first` takes.
fn stages_between(sheet: Worksheet, first: Size, last: Size) -> List<Stage> {
  if first == last { return [] }

  lot = sheet.lots[sheet.entries[last].step.lot]
  :step(maker) = lot.origin else panic("one step depends on the other")
  pattern = sheet.entries[maker].pattern else panic("only cutting makes a lot")
  output = pattern.yield.shares.first_where(share => share.cut.id == lot.meat.cut_id)
    else panic("a pattern only makes its own outputs")
  stages_between(sheet, first, maker) + [Stage { pattern, output }]
}
