// Which meat an order takes from the shelves, whether to be handed over or to be cut.
import ./chains { Chain, Stage }
import ./meat { Amount, Quantity }
import ./plan { Draw, Draws, Order }
import ./pooling { Aim }
import ./worksheet { Worksheet }

// Fills the basket at this index up to `goal`, in its order's unit.
pub data Picker { basket: Size, goal: Int, redoing: Redo? = none }

// A step that's being redone, by the entries from this index on. `pooled` has the lots that it or
// any step that depends on it had pooled.
pub data Redo { lot: Size, is_cut: Bool, pooled: List<Size>, first_entry: Size }

// It's none once the basket has enough.
pub fn Picker.need(self, sheet: Worksheet) -> Quantity? {
  Quantity.of(@goal - sheet.baskets[@basket].given)
}

// Takes what it can of the meat that's already cut.
pub fn Picker.serve(self, edit sheet: Worksheet) {
  while @next(edit sheet, []) is some((at, amount)) { sheet.hand_over(at, amount, @basket) }
  @put_back_spare_pieces(edit sheet)
}

// The piece that finishes an order by weight can make earlier ones needless. Those whose turn is
// last go back first, so none that goes back could stand in for a later one that stays.
pub fn Picker.put_back_spare_pieces(self, edit sheet: Worksheet) {
  if @excess(sheet) <= 0 { return }

  var spare = sheet.baskets[@basket].entries.filter(at => @has_spare_piece(sheet, at))
  spare.sort_by(at => sheet.turn_of(sheet.entries[at].step.lot()))
  for at in reverse spare {
    if not @has_spare_piece(sheet, at) { continue }
    step = sheet.entries[at].step
    kept = step.amount.minus(step.amount.pieces_within(@excess(sheet)))
    sheet.strike(at)
    if not kept.is_empty() { sheet.hand_over(step.lot(), kept, @basket) }
  }
}

fn Picker.has_spare_piece(self, sheet: Worksheet, at: Size) -> Bool {
  entry = sheet.entries[at]
  not entry.is_struck
    and entry.step.purpose == :hand_over
    and entry.step.amount.one_part().grams <= @excess(sheet)
}

// The grams over the order's weight. Only whole pieces that are ordered by weight can go over.
fn Picker.excess(self, sheet: Worksheet) -> Int {
  sheet.baskets[@basket].given - sheet.baskets[@basket].order.quantity
}

// Serves the order, and cuts what it still needs by `stages`, which it joins as late as it can.
pub fn Picker.serve_by(self, edit sheet: Worksheet, stages: [Stage]) {
  @serve(edit sheet)
  var joined_at = stages.size
  while joined_at > 0 and @need(sheet) is not none {
    joined_at -= 1
    if not @can_start(edit sheet, stages[joined_at..]) { continue }
    @cut_through(edit sheet, stages[joined_at..])
    joined_at = stages.size
  }
}

// Serves the order, and cuts what it still needs by each of `ways` in turn.
pub fn Picker.serve_by_any(self, edit sheet: Worksheet, ways: [Chain]) {
  @serve(edit sheet)
  for chain in ways { @serve_by(edit sheet, chain.stages) }
}

// Cuts the next lot through `stages`, as far as the order needs. What each stage makes along the
// way may already be enough.
pub fn Picker.cut_through(self, edit sheet: Worksheet, stages: [Stage]) {
  var inputs = @first_inputs(edit sheet, stages) else return
  for index, stage in stages {
    made = sheet.cut(inputs, @basket, stage.pattern)
    @serve(edit sheet)

    need = @need(sheet) else return
    at = made.first_where(lot => sheet.lots[lot].meat.cut_id == stage.output.cut.id)
      else panic("a lot is only picked if each stage gives something")
    if sheet.left[at].is_empty() { return }  // It was the order's own cut.
    later = stages[index + 1..]
    inputs = @pool(edit sheet, later, made: at)
      else [Draw { lot: at, amount: @least_of(sheet, at, later, need) }]
  }
}

fn Picker.first_inputs(self, edit sheet: Worksheet, stages: [Stage]) -> Draws? {
  alone = @next(edit sheet, stages)

  // An old piece may be light, so an order by weight first takes what needs no pooling. Revising
  // puts the old piece in afterward, if the order is none the shorter.
  is_weighed = alone is some((_, amount))
    and amount.is_counted()
    and sheet.baskets[@basket].order.unit == :grams
  if not is_weighed or @redoing is not none {
    if @pool(edit sheet, stages) is some(inputs) { return inputs }
  }

  (lot, amount) = try alone
  [Draw { lot, amount }]
}

// The lots to pool for the first of `stages`, if any. One that was `made` for it may be among them
// even if it has come round.
fn Picker.pool(self, edit sheet: Worksheet, stages: [Stage], made: Size? = none) -> Draws? {
  if not (try stages.first()).may_pool() { return none }

  Order { day, unit, .. } = sheet.baskets[@basket].order
  aim = Aim { stages, day, need: try @need(sheet), unit }
  pooling.inputs_for(edit sheet, aim, (seen, at) => at == made or @can_cut(seen, at))
}

// The lot to take from next, and how much of it.
fn Picker.next(self, edit sheet: Worksheet, stages: [Stage]) -> (Size, Amount)? {
  need = try @need(sheet)
  first = try @first_lot(edit sheet, stages)
  amount = @least_of(sheet, first, stages, need)
  weighs_pieces = sheet.baskets[@basket].order.unit == :grams
    and amount.is_counted()
    and chains.output_of(stages, amount).is_counted()
  if weighs_pieces { @among_ties(edit sheet, first, stages, need) } else { (first, amount) }
}

// Of the lots that tie with `first`, an order by weight gets the lightest piece that finishes it.
// Until one would, it takes from `first`.
fn Picker.among_ties(
  self,
  edit sheet: Worksheet,
  first: Size,
  stages: [Stage],
  need: Quantity,
) -> (Size, Amount) {
  day = sheet.baskets[@basket].order.day
  usual = grams_from_one(sheet.left[first], stages)
  var lightest: (Int, Size)? = none, heaviest_other = 0, looks = 0
  for at in sheet.tied_with(first) {
    looks += 1
    if sheet.lots[at].ready_on > day or not @can_use(sheet, at, stages) { continue }
    grams = grams_from_one(sheet.left[at], stages)
    if grams != usual { heaviest_other = max(heaviest_other, grams) }
    if grams >= need { lightest = min(lightest else (grams, at), (grams, at)) }
  }

  sheet.looks += looks
  if lightest is some((_, at)) { return (at, sheet.left[at].one_part()) }
  (first, @least_of(sheet, first, stages, need - heaviest_other))
}

fn grams_from_one(stock: Amount, stages: [Stage]) -> Int {
  chains.output_of(stages, stock.one_part()).grams
}

fn Picker.least_of(self, sheet: Worksheet, at: Size, stages: [Stage], need: Quantity) -> Amount {
  unit = sheet.baskets[@basket].order.unit
  sheet.left[at].split(chains.least_to_take(sheet.left[at], stages, need, unit)).0
}

// Whether there's meat that would give the order anything if it went through `stages`.
pub fn Picker.can_start(self, edit sheet: Worksheet, stages: [Stage]) -> Bool {
  @first_lot(edit sheet, stages) is not none or @pool(edit sheet, stages) is not none
}

// The first lot in turn that would do so alone.
fn Picker.first_lot(self, edit sheet: Worksheet, stages: [Stage]) -> Size? {
  order = sheet.baskets[@basket].order
  cut_id = stages.first()?.pattern.cut_id else order.cut_id
  sheet.first_lot(cut_id, order.day, none, (seen, at) => @can_use(seen, at, stages))
}

fn Picker.can_use(self, sheet: Worksheet, at: Size, stages: [Stage]) -> Bool {
  if stages.is_empty() { return @may_take(sheet, at, is_to_cut: false) }
  @can_cut(sheet, at) and not chains.output_of(stages, sheet.left[at]).is_empty()
}

fn Picker.can_cut(self, sheet: Worksheet, at: Size) -> Bool {
  @may_take(sheet, at, is_to_cut: true) and not sheet.has_come_round(at)
}

// A step is redone from its own lot, those with an earlier turn, what it makes of them, and what
// that was pooled with. One that cuts may also give way to any meat that needs no cutting. Neither
// works the other way round, so revising comes to an end.
fn Picker.may_take(self, sheet: Worksheet, at: Size, is_to_cut: Bool) -> Bool {
  redo = @redoing else return true
  at == redo.lot
    or sheet.turn_of(at) < sheet.turn_of(redo.lot)
    or (sheet.lots[at].origin is :step(maker) and maker >= redo.first_entry)
    or (redo.is_cut and not is_to_cut)
    or redo.pooled.has(at)
}
