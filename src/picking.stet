// Which meat an order takes from the shelves, whether to be handed over or to be cut.
import ./chains { Chain, Stage }
import ./cutting
import ./meat { Amount, Quantity }
import ./plan { Draw, Draws, Order }
import ./pooling { Aim }
import ./worksheet { Worksheet }

// Fills the basket at this index up to `goal`, in its order's unit, from any lot but one that it
// `shuns`.
pub data Picker {
  basket: Size,
  goal: Int,
  redoing: Redo? = none,
  manner: Manner = :gathering,
  shuns: Size? = none,
}

// A `gathering` picker also cuts meat that gives nothing yet, in the hope of pooling what it makes.
// The others only cut what gives the order something, and one that cuts lots `apart` never pools.
pub type Manner = gathering | sure | repooling | apart

pub fn Picker.sure(self) -> Picker {
  if @manner == :gathering { Picker { ..self, manner: :sure } } else { self }
}

// A step that's being redone, by the entries from this index on. `pooled` has the lots that it or
// any step that depends on it had pooled.
pub data Redo { lot: Size, is_cut: Bool, pooled: List<Size>, first_entry: Size }

// It's none once the basket has enough.
pub fn Picker.need(self, sheet: Worksheet) -> Quantity? {
  Quantity.of(@goal - sheet.baskets[@basket].given)
}

// Takes what it can of the meat that's already cut.
pub fn Picker.serve(self, edit sheet: Worksheet) {
  while @next(edit sheet, []) is some((at, amount)) { sheet.hand_over(at, amount, @basket) }
  @put_back_spare_pieces(edit sheet)
}

// The piece that finishes an order by weight can make earlier ones needless. Those whose turn is
// last go back first, so none that goes back could stand in for a later one that stays.
pub fn Picker.put_back_spare_pieces(self, edit sheet: Worksheet) {
  if @excess(sheet) <= 0 { return }

  var spare = sheet.baskets[@basket].entries.filter(at => @has_spare_piece(sheet, at))
  spare.sort_by(at => sheet.turn_of(sheet.entries[at].step.lot()))
  for at in reverse spare {
    if not @has_spare_piece(sheet, at) { continue }
    step = sheet.entries[at].step
    kept = step.amount.minus(step.amount.pieces_within(@excess(sheet)))
    sheet.strike(at)
    if not kept.is_empty() { sheet.hand_over(step.lot(), kept, @basket) }
  }
}

fn Picker.has_spare_piece(self, sheet: Worksheet, at: Size) -> Bool {
  entry = sheet.entries[at]
  not entry.is_struck
    and entry.step.purpose == :hand_over
    and entry.step.amount.one_part().grams <= @excess(sheet)
}

// The grams over the order's weight. Only whole pieces that are ordered by weight can go over.
fn Picker.excess(self, sheet: Worksheet) -> Int {
  sheet.baskets[@basket].given - sheet.baskets[@basket].order.quantity
}

// Serves the order, and cuts what it still needs by `stages`.
pub fn Picker.serve_by(self, edit sheet: Worksheet, stages: [Stage]) {
  @serve(edit sheet)
  while @cut_next(edit sheet, stages) {}
}

// Serves the order, and cuts what it still needs by each of `ways` in turn.
pub fn Picker.serve_by_any(self, edit sheet: Worksheet, ways: [Chain]) {
  if @manner != :gathering or not ways.any(way => way.may_pool()) {
    return @serve_by_each(edit sheet, ways)
  }

  if sheet.has_gathered_too_long() {
    return Picker { ..self, manner: :apart }.serve_by_each(edit sheet, ways)
  }

  @serve(edit sheet)

  // One pool may take meat that comes by several ways, so each lot goes by the first that's open.
  (first_entry, given) = (sheet.entries.size, sheet.baskets[@basket].given)
  _ = sheet.attempt(trial => {
    var has_cut = true
    while has_cut and not trial.has_gathered_too_long() {
      looks = trial.looks
      has_cut = ways.any(way => @cut_next(edit trial, way.stages))
      trial.gathering_looks += trial.looks - looks
    }

    @end_gathering(edit trial, ways, first_entry)
    trial.baskets[@basket].given > given
  })
}

fn Picker.serve_by_each(self, edit sheet: Worksheet, ways: [Chain]) {
  @serve(edit sheet)
  for way in ways {
    while @cut_next(edit sheet, way.stages) {}
  }
}

// Joins `stages` as late as it can, if the order needs more. Returns whether it cut anything.
fn Picker.cut_next(self, edit sheet: Worksheet, stages: [Stage]) -> Bool {
  if @need(sheet) is none { return false }
  for joined_at in reverse 0..stages.size {
    if not @can_start(edit sheet, stages[joined_at..]) { continue }
    @cut_through(edit sheet, stages[joined_at..])
    return true
  }

  false
}

// Cuts the next lot or pool through `stages`, as far as the order needs. What each stage makes
// along the way may already be enough, or may have to wait for more.
pub fn Picker.cut_through(self, edit sheet: Worksheet, stages: [Stage]) {
  first = @next(edit sheet, stages)
  var inputs = @inputs(edit sheet, stages, first) else return
  for index, stage in stages {
    made = sheet.cut(inputs, @basket, stage.pattern)
    @serve(edit sheet)

    need = @need(sheet) else return
    at = made.first_where(lot => sheet.lots[lot].meat.cut_id == stage.output.cut.id)
      else panic("a lot is only picked if each stage gives something")
    if sheet.left[at].is_empty() { return }  // It was the order's own cut.

    later = stages[index + 1..]
    alone = if @is_worth_cutting(sheet, at, later) {
      some((at, @least_of(edit sheet, at, later, need)))
    } else {
      none
    }

    inputs = @inputs(edit sheet, later, alone, made: at) else return
  }
}

// A pool for the first of `stages`, or else the meat that would go through `alone`.
fn Picker.inputs(
  self,
  edit sheet: Worksheet,
  stages: [Stage],
  alone: (Size, Amount)?,
  made: Size? = none,
) -> Draws? {
  // An old piece may be light, so an order by weight first takes what needs no pooling. Revising
  // puts the old piece in afterward, if the order is none the shorter.
  is_weighed = alone is some((_, amount))
    and amount.is_counted()
    and sheet.baskets[@basket].order.unit == :grams
  if not is_weighed or @redoing is not none or @manner == :repooling {
    if @pool(edit sheet, stages, made) is some(inputs) { return inputs }
  }

  (lot, amount) = try alone
  [Draw { lot, amount }]
}

// The lots to pool for the first of `stages`, if any. One that was `made` for it may be among them
// even if it has come round.
fn Picker.pool(self, edit sheet: Worksheet, stages: [Stage], made: Size? = none) -> Draws? {
  stage = try stages.first()
  day = sheet.baskets[@basket].order.day
  if @manner == :apart or not stage.may_pool() { return none }
  if sheet.count_lots(stage.pattern.cut_id, day) < 2 { return none }

  var rounded: List<Stage>? = none
  if depend_on_rounding(stages) {
    first = try sheet.first_lot(stage.pattern.cut_id, day, none, (_, _) => true)
    rounded = @as_rounded(sheet, first, stages)
  }

  aim = @aim(edit sheet, rounded else stages, try @need(sheet))
  inputs = try aim.inputs(edit sheet, (seen, at) => at == made or @can_cut(seen, at))
  if sheet.may_cut(inputs, stage.pattern, day) { inputs } else { none }
}

// A step may give a piece fewer than it was picked for, if its batch has rounded up already. The
// order then just cuts more, so that's only foreseen where it could leave some stage with none.
fn depend_on_rounding(stages: [Stage]) -> Bool {
  var may_be_fewer = false
  for stage in stages {
    yield = stage.pattern.yield
    if yield.can_round_up { may_be_fewer = true }
    if may_be_fewer and yield.may_need_several { return true }
  }

  false
}

// These stages as they'd round for the meat of this lot, if that matters.
fn Picker.as_rounded(self, sheet: Worksheet, at: Size, stages: [Stage]) -> List<Stage>? {
  if not depend_on_rounding(stages) { return none }

  day = sheet.baskets[@basket].order.day
  var use_by = sheet.lots[at].meat.use_by, rounded = List<Stage>()
  for stage in stages {
    rounded.push(Stage { ..stage, pattern: sheet.as_rounded(stage.pattern, use_by, day) })
    use_by = cutting.use_by(use_by, day, stage.output.cut.keeps_days)
  }

  rounded
}

fn Picker.aim(self, edit sheet: Worksheet, stages: [Stage], need: Quantity) -> Aim {
  Order { day, unit, .. } = sheet.baskets[@basket].order
  var aim = Aim { stages: copy stages, day, need, unit, gathers: @manner == :gathering }
  if aim.gathers {
    aim.count_scraps(edit sheet, (seen, at) => @can_cut(seen, at))
  }

  aim
}

// The lot to take from next, and how much of it.
fn Picker.next(self, edit sheet: Worksheet, stages: [Stage]) -> (Size, Amount)? {
  need = try @need(sheet)
  first = try @first_lot(edit sheet, stages)
  amount = @least_of(edit sheet, first, stages, need)
  weighs_pieces = sheet.baskets[@basket].order.unit == :grams
    and amount.is_counted()
    and chains.output_of(stages, amount).is_counted()
  if not weighs_pieces { return (first, amount) }
  rounded = @as_rounded(sheet, first, stages)
  @among_ties(edit sheet, first, rounded else stages, need)
}

// Of the lots that tie with `first`, an order by weight gets the lightest piece that finishes it.
// Until one would, it takes from `first`.
fn Picker.among_ties(
  self,
  edit sheet: Worksheet,
  first: Size,
  stages: [Stage],
  need: Quantity,
) -> (Size, Amount) {
  day = sheet.baskets[@basket].order.day
  usual = grams_from_one(sheet.left[first], stages)
  var lightest: (Int, Size)? = none, heaviest_other = 0, looks = 0
  for at in sheet.tied_with(first) {
    looks += 1
    if sheet.lots[at].ready_on > day or not @can_use(sheet, at, stages) { continue }
    grams = grams_from_one(sheet.left[at], stages)
    if grams != usual { heaviest_other = max(heaviest_other, grams) }
    if grams >= need { lightest = min(lightest else (grams, at), (grams, at)) }
  }

  sheet.looks += looks
  if lightest is some((_, at)) { return (at, sheet.left[at].one_part()) }
  (first, @least_of(edit sheet, first, stages, need - heaviest_other))
}

fn grams_from_one(stock: Amount, stages: [Stage]) -> Int {
  chains.output_of(stages, stock.one_part()).grams
}

fn Picker.least_of(
  self,
  edit sheet: Worksheet,
  at: Size,
  usual: [Stage],
  need: Quantity,
) -> Amount {
  rounded = @as_rounded(sheet, at, usual)
  stages = rounded else usual
  if @must_pass(sheet, at, stages).size < stages.size {
    aim = @aim(edit sheet, stages, need)
    return aim.part_of(sheet.left[at])
  }

  unit = sheet.baskets[@basket].order.unit
  sheet.left[at].split(chains.least_to_take(sheet.left[at], stages, need, unit)).0
}

// Whether there's meat that's worth putting through `stages`.
pub fn Picker.can_start(self, edit sheet: Worksheet, stages: [Stage]) -> Bool {
  @first_lot(edit sheet, stages) is not none or @pool(edit sheet, stages) is not none
}

// The first lot in turn that's worth it alone.
fn Picker.first_lot(self, edit sheet: Worksheet, stages: [Stage]) -> Size? {
  order = sheet.baskets[@basket].order
  cut_id = stages.first()?.pattern.cut_id else order.cut_id
  sheet.first_lot(cut_id, order.day, none, (seen, at) => @can_use(seen, at, stages))
}

fn Picker.can_use(self, sheet: Worksheet, at: Size, stages: [Stage]) -> Bool {
  if stages.is_empty() { return @may_take(sheet, at, is_to_cut: false) }
  @can_cut(sheet, at) and @is_worth_cutting(sheet, at, stages)
}

fn Picker.is_worth_cutting(self, sheet: Worksheet, at: Size, stages: [Stage]) -> Bool {
  rounded = @as_rounded(sheet, at, stages)
  not chains.output_of(@must_pass(sheet, at, rounded else stages), sheet.left[at]).is_empty()
}

// The stages that a lot has to get through without the help of others. What has come round can't
// wait for a pool, since it's only cut again at once.
fn Picker.must_pass(self, sheet: Worksheet, at: Size, stages: [Stage]) -> [Stage] {
  if @manner != :gathering { return stages }

  feed = chains.before_pooling(stages)
  pooled = stages.get(feed.size)?.pattern.cut_id else return stages
  would_come_round = sheet.comes_of(at, pooled) or feed.any(stage => stage.pattern.cut_id == pooled)
  if would_come_round { stages } else { feed }
}

fn Picker.can_cut(self, sheet: Worksheet, at: Size) -> Bool {
  @may_take(sheet, at, is_to_cut: true) and not sheet.has_come_round(at)
}

// A step is redone from its own lot, those with an earlier turn, what it makes of them, and what
// that was pooled with. One that cuts may also give way to any meat that needs no cutting. Neither
// works the other way round, so revising comes to an end.
fn Picker.may_take(self, sheet: Worksheet, at: Size, is_to_cut: Bool) -> Bool {
  if at == @shuns { return false }
  redo = @redoing else return true
  at == redo.lot
    or sheet.turn_of(at) < sheet.turn_of(redo.lot)
    or (sheet.lots[at].origin is :step(maker) and maker >= redo.first_entry)
    or (redo.is_cut and not is_to_cut)
    or redo.pooled.has(at)
}

// ## When there's no more to gather

// Makes the most of what the order has cut by `ways`, and puts back what it gathered in vain, from
// this entry on.
pub fn Picker.end_gathering(self, edit sheet: Worksheet, ways: [Chain], first_entry: Size) {
  if not ways.any(way => way.may_pool()) { return }

  if @redoing is none and @need(sheet) is not none {
    cuts = @own_cuts(sheet)
    for pattern_id in Set.of(cuts.filter_map(at => sheet.entries[at].pattern?.id)) {
      @repool(edit sheet, from_pool(ways, pattern_id) else continue)
    }
  }

  // That meat may give something by another way.
  if @put_back_unused_cuts(edit sheet, first_entry) { @sure().serve_by_each(edit sheet, ways) }
}

// Returns whether the order had any, from this entry on.
pub fn Picker.put_back_unused_cuts(self, edit sheet: Worksheet, first_entry: Size) -> Bool {
  var has_put_back = false
  for at in reverse @own_cuts(sheet, first_entry) {
    if not sheet.standing_users(at).is_empty() { continue }
    sheet.strike(at)
    has_put_back = true
  }

  has_put_back
}

fn Picker.own_cuts(self, sheet: Worksheet, first_entry: Size = 0) -> List<Size> {
  entries = sheet.baskets[@basket].entries
  entries[entries.partition_point(at => at < first_entry)..].filter(at => {
    not sheet.entries[at].is_struck and sheet.entries[at].pattern is not none
  })
}

// The rest of the first way in which this pattern may pool.
fn from_pool(ways: [Chain], pattern_id: Int) -> [Stage]? {
  for way in ways {
    at = way.stages.find_where(stage => stage.pattern.id == pattern_id and stage.may_pool())
    if at is some(first) { return way.stages[first..] }
  }

  none
}

// Meat is cut as it comes, so each step may have used up part of a piece that a later one lacked.
// This cuts it all again at once, if the order then gets more.
fn Picker.repool(self, edit sheet: Worksheet, stages: [Stage]) {
  steps = @own_cuts(sheet).filter(at => {
    sheet.entries[at].pattern?.id == stages[0].pattern.id
      and sheet.with_dependents(at).all(each => sheet.entries[each].step.basket == @basket)
  })

  (given, day) = (sheet.baskets[@basket].given, sheet.baskets[@basket].order.day)
  if not pooling.would_make_more(edit sheet, steps, stages[0], day) { return }
  _ = sheet.attempt(trial => {
    for at in steps { trial.strike_with_dependents(at) }
    Picker { ..self, manner: :repooling }.serve_by(edit trial, stages)
    trial.baskets[@basket].given > given
  })
}
