// Makes up what orders are still short of, once every one has had its turn. Meat can come free
// after an order's turn, and a later order may have taken it since.
import ./chains { Chain, Stage }
import ./picking { Picker }
import ./worksheet { Worksheet }

// The entries that draw on each cut, as the first basket that each serves and its own index. Those
// for the latest orders come first.
type Takers = Map<Int, List<(Size, Size)>>

// Gives each short order, in turn, what it can have. Returns whether any got more. `ways` has the
// chains that make each ordered cut.
pub fn make_up(edit sheet: Worksheet, ways: Map<Int, List<Chain>>) -> Bool {
  if sheet.baskets.all(basket => basket.short() == 0) { return false }

  takers = takers_of(sheet)
  var has_changed = false
  for basket in 0..sheet.baskets.size {
    (order, short) = (sheet.baskets[basket].order, sheet.baskets[basket].short())
    if short == 0 { continue }

    picker = Picker { basket, goal: order.quantity }
    picker.serve_by_any(edit sheet, ways[order.cut_id])
    take_back(edit sheet, picker, [], takers)
    for chain in ways[order.cut_id] { take_back(edit sheet, picker, chain.stages, takers) }
    if sheet.baskets[basket].short() < short { has_changed = true }
  }

  has_changed
}

// Strikes out the steps of later orders whose meat would give this one something by `stages`, until
// it has enough. Those orders are made up in their own turn.
fn take_back(edit sheet: Worksheet, picker: Picker, stages: [Stage], takers: Takers) {
  order = sheet.baskets[picker.basket].order
  for (first, at) in takers.get(stages.first()?.pattern.cut_id else order.cut_id) else return {
    if first <= picker.basket or picker.need(sheet) is none { return }
    lot = sheet.lots[sheet.entries[at].step.lot]
    if sheet.entries[at].is_struck or lot.ready_on > order.day { continue }

    // An earlier order may have been given some of what it makes since `takers` was listed.
    if first_served(sheet, at) <= picker.basket { continue }

    short = sheet.baskets[picker.basket].short()
    _ = sheet.attempt(trial => {
      for each in reverse trial.with_dependents(at) { trial.strike(each) }
      picker.serve_by(edit trial, stages)
      trial.baskets[picker.basket].short() < short
    })
  }
}

fn takers_of(sheet: Worksheet) -> Takers {
  var takers = Takers()
  for at in sheet.standing_from(0) {
    cut_id = sheet.lots[sheet.entries[at].step.lot].meat.cut_id
    takers.get_or_insert(cut_id, []).push((first_served(sheet, at), at))
  }

  for _, edit entries in takers { entries.sort_with((a, b) => a > b) }
  takers
}

// The first basket that gets any of what comes of an entry. It's past the last if none does.
fn first_served(sheet: Worksheet, at: Size) -> Size {
  hand_overs = sheet.with_dependents(at).filter(each => sheet.entries[each].pattern is none)
  hand_overs.map(each => sheet.entries[each].step.basket).min() else sheet.baskets.size
}
