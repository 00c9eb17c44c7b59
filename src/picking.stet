// Which meat an order takes from the shelves, whether to be handed over or to be cut.
import ./chains { Stage }
import ./meat { Amount, Quantity }
import ./worksheet { Worksheet }

// Fills the basket at this index up to `goal`, in its order's unit.
pub data Picker { basket: Size, goal: Int }

// It's none once the basket has enough.
pub fn Picker.need(self, sheet: Worksheet) -> Quantity? {
  Quantity.of(@goal - sheet.baskets[@basket].given)
}

// Takes what it can of the meat that's already cut.
pub fn Picker.serve(self, edit sheet: Worksheet) {
  while @next(edit sheet, []) is some((at, amount)) { sheet.hand_over(at, amount, @basket) }
}

// Cuts the next lot through `stages`, as far as the order needs. What each stage makes along the
// way may already be enough.
pub fn Picker.cut_through(self, edit sheet: Worksheet, stages: [Stage]) {
  var (at, amount) = @next(edit sheet, stages) else return
  for index, stage in stages {
    made = sheet.cut(at, amount, @basket, stage.pattern)
    @serve(edit sheet)

    need = @need(sheet) else return
    if index + 1 == stages.size { return }
    at = made.first_where(lot => sheet.lots[lot].meat.cut_id == stage.output.cut.id)
      else panic("a lot is only picked if each stage gives something")
    amount = @least_of(sheet, at, stages[index + 1..], need)
  }
}

// The lot to take from next, and how much of it.
fn Picker.next(self, edit sheet: Worksheet, stages: [Stage]) -> (Size, Amount)? {
  need = try @need(sheet)
  first = try @first_lot(edit sheet, stages)
  amount = @least_of(sheet, first, stages, need)
  weighs_pieces = sheet.baskets[@basket].order.unit == :grams
    and amount.is_counted()
    and chains.output_of(stages, amount).is_counted()
  if weighs_pieces { @among_ties(edit sheet, first, stages, need) } else { (first, amount) }
}

// Of the lots that tie with `first`, an order by weight gets the lightest piece that finishes it.
// Until one would, it takes from `first`.
fn Picker.among_ties(
  self,
  edit sheet: Worksheet,
  first: Size,
  stages: [Stage],
  need: Quantity,
) -> (Size, Amount) {
  usual = grams_from_one(sheet.left[first], stages)
  var lightest: (Int, Size)? = none, heaviest_other = 0, looks = 0
  for at in sheet.tied_with(first) {
    looks += 1
    if not can_use(sheet, at, stages) { continue }
    grams = grams_from_one(sheet.left[at], stages)
    if grams != usual { heaviest_other = max(heaviest_other, grams) }
    if grams >= need { lightest = min(lightest else (grams, at), (grams, at)) }
  }

  sheet.looks += looks
  if lightest is some((_, at)) { return (at, sheet.left[at].one_part()) }
  (first, @least_of(sheet, first, stages, need - heaviest_other))
}

fn grams_from_one(stock: Amount, stages: [Stage]) -> Int {
  chains.output_of(stages, stock.one_part()).grams
}

fn Picker.least_of(self, sheet: Worksheet, at: Size, stages: [Stage], need: Quantity) -> Amount {
  unit = sheet.baskets[@basket].order.unit
  sheet.left[at].split(chains.least_to_take(sheet.left[at], stages, need, unit)).0
}

// The first lot that would give the order anything if it went through `stages`. What's in the
// cooler comes before what's yet to be cut, and then the earliest date comes first.
pub fn Picker.first_lot(self, edit sheet: Worksheet, stages: [Stage]) -> Size? {
  order = sheet.baskets[@basket].order
  cut_id = stages.first()?.pattern.cut_id else order.cut_id
  var first: Size? = none, looks = 1
  for is_in_cooler in [true, false] {
    for at in sheet.shelf(cut_id, is_in_cooler, order.day) {
      if first is not none { break }
      looks += 1
      if can_use(sheet, at, stages) { first = at }
    }
  }

  sheet.looks += looks
  first
}

fn can_use(sheet: Worksheet, at: Size, stages: [Stage]) -> Bool {
  stages.is_empty()
    or (not chains.output_of(stages, sheet.left[at]).is_empty() and not sheet.has_come_round(at))
}
