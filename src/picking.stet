// Which meat an order takes from the shelves, whether to be handed over or to be cut.
import ./chains { Chain, Stage }
import ./meat { Amount, Quantity }
import ./plan { Draw, Step }
import ./worksheet { Worksheet }

// Fills the basket at this index up to `goal`, in its order's unit.
pub data Picker { basket: Size, goal: Int, redoing: Redo? = none }

// A step that's being redone, by the entries from this index on.
pub data Redo { step: Step, first_entry: Size }

// It's none once the basket has enough.
pub fn Picker.need(self, sheet: Worksheet) -> Quantity? {
  Quantity.of(@goal - sheet.baskets[@basket].given)
}

// Takes what it can of the meat that's already cut.
pub fn Picker.serve(self, edit sheet: Worksheet) {
  while @next(edit sheet, []) is some((at, amount)) { sheet.hand_over(at, amount, @basket) }
  @put_back_spare_pieces(edit sheet)
}

// The piece that finishes an order by weight can make earlier ones needless. Those whose turn is
// last go back first, so none that goes back could stand in for a later one that stays.
pub fn Picker.put_back_spare_pieces(self, edit sheet: Worksheet) {
  if @excess(sheet) <= 0 { return }

  var spare = sheet.baskets[@basket].entries.filter(at => @has_spare_piece(sheet, at))
  spare.sort_by(at => sheet.turn_of(sheet.entries[at].step.lot()))
  for at in reverse spare {
    if not @has_spare_piece(sheet, at) { continue }
    step = sheet.entries[at].step
    kept = step.amount.minus(step.amount.pieces_within(@excess(sheet)))
    sheet.strike(at)
    if not kept.is_empty() { sheet.hand_over(step.lot(), kept, @basket) }
  }
}

fn Picker.has_spare_piece(self, sheet: Worksheet, at: Size) -> Bool {
  entry = sheet.entries[at]
  not entry.is_struck
    and entry.step.purpose == :hand_over
    and entry.step.amount.one_part().grams <= @excess(sheet)
}

// The grams over the order's weight. Only whole pieces that are ordered by weight can go over.
fn Picker.excess(self, sheet: Worksheet) -> Int {
  sheet.baskets[@basket].given - sheet.baskets[@basket].order.quantity
}

// Serves the order, and cuts what it still needs by `stages`, which it joins as late as it can.
pub fn Picker.serve_by(self, edit sheet: Worksheet, stages: [Stage]) {
  @serve(edit sheet)
  var joined_at = stages.size
  while joined_at > 0 and @need(sheet) is not none {
    joined_at -= 1
    if @first_lot(edit sheet, stages[joined_at..]) is none { continue }
    @cut_through(edit sheet, stages[joined_at..])
    joined_at = stages.size
  }
}

// Serves the order, and cuts what it still needs by each of `ways` in turn.
pub fn Picker.serve_by_any(self, edit sheet: Worksheet, ways: [Chain]) {
  @serve(edit sheet)
  for chain in ways { @serve_by(edit sheet, chain.stages) }
}

// Cuts the next lot through `stages`, as far as the order needs. What each stage makes along the
// way may already be enough.
pub fn Picker.cut_through(self, edit sheet: Worksheet, stages: [Stage]) {
  var (at, amount) = @next(edit sheet, stages) else return
  for index, stage in stages {
    made = sheet.cut([Draw { lot: at, amount }], @basket, stage.pattern)
    @serve(edit sheet)

    need = @need(sheet) else return
    at = made.first_where(lot => sheet.lots[lot].meat.cut_id == stage.output.cut.id)
      else panic("a lot is only picked if each stage gives something")
    if sheet.left[at].is_empty() { return }  // It was the order's own cut.
    amount = @least_of(sheet, at, stages[index + 1..], need)
  }
}

// The lot to take from next, and how much of it.
fn Picker.next(self, edit sheet: Worksheet, stages: [Stage]) -> (Size, Amount)? {
  need = try @need(sheet)
  first = try @first_lot(edit sheet, stages)
  amount = @least_of(sheet, first, stages, need)
  weighs_pieces = sheet.baskets[@basket].order.unit == :grams
    and amount.is_counted()
    and chains.output_of(stages, amount).is_counted()
  if weighs_pieces { @among_ties(edit sheet, first, stages, need) } else { (first, amount) }
}

// Of the lots that tie with `first`, an order by weight gets the lightest piece that finishes it.
// Until one would, it takes from `first`.
fn Picker.among_ties(
  self,
  edit sheet: Worksheet,
  first: Size,
  stages: [Stage],
  need: Quantity,
) -> (Size, Amount) {
  day = sheet.baskets[@basket].order.day
  usual = grams_from_one(sheet.left[first], stages)
  var lightest: (Int, Size)? = none, heaviest_other = 0, looks = 0
  for at in sheet.tied_with(first) {
    looks += 1
    if sheet.lots[at].ready_on > day or not @can_use(sheet, at, stages) { continue }
    grams = grams_from_one(sheet.left[at], stages)
    if grams != usual { heaviest_other = max(heaviest_other, grams) }
    if grams >= need { lightest = min(lightest else (grams, at), (grams, at)) }
  }

  sheet.looks += looks
  if lightest is some((_, at)) { return (at, sheet.left[at].one_part()) }
  (first, @least_of(sheet, first, stages, need - heaviest_other))
}

fn grams_from_one(stock: Amount, stages: [Stage]) -> Int {
  chains.output_of(stages, stock.one_part()).grams
}

fn Picker.least_of(self, sheet: Worksheet, at: Size, stages: [Stage], need: Quantity) -> Amount {
  unit = sheet.baskets[@basket].order.unit
  sheet.left[at].split(chains.least_to_take(sheet.left[at], stages, need, unit)).0
}

// The first lot in turn that would give the order anything if it went through `stages`.
pub fn Picker.first_lot(self, edit sheet: Worksheet, stages: [Stage]) -> Size? {
  order = sheet.baskets[@basket].order
  cut_id = stages.first()?.pattern.cut_id else order.cut_id
  sheet.first_lot(cut_id, order.day, none, (seen, at) => @can_use(seen, at, stages))
}

fn Picker.can_use(self, sheet: Worksheet, at: Size, stages: [Stage]) -> Bool {
  is_to_cut = not stages.is_empty()
  if @redoing is some(redo) and not redo.allows(sheet, at, is_to_cut) { return false }
  if not is_to_cut { return true }
  not chains.output_of(stages, sheet.left[at]).is_empty() and not sheet.has_come_round(at)
}

// A step is redone from its own lot, those with an earlier turn, and what it makes of them. One
// that cuts may also give way to any meat that needs no cutting. Neither works the other way round,
// so revising comes to an end.
fn Redo.allows(self, sheet: Worksheet, at: Size, is_to_cut: Bool) -> Bool {
  at == @step.lot()
    or sheet.turn_of(at) < sheet.turn_of(@step.lot())
    or (sheet.lots[at].origin is :step(maker) and maker >= @first_entry)
    or (@step.purpose != :hand_over and not is_to_cut)
}
