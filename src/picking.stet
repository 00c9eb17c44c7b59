// Which meat an order takes from the shelves, whether to be handed over or to be cut.
import ./chains { Chain, Stage }
import ./effort
import ./meat { Amount, Quantity }
import ./plan { Draw, Draws, Order }
import ./pooling { Aim }
import ./rounding
import ./worksheet { Worksheet }

// Fills the basket at this index up to `goal`, in its order's unit, from any lot but one that it
// `shuns`.
pub data Picker {
  basket: Size,
  goal: Int,
  redoing: Redo? = none,
  manner: Manner = :gathering,
  shuns: Size? = none,
}

// How far a picker goes to pool lots.
// - `gathering` also cuts meat that gives nothing yet, in the hope of pooling what it makes.
// - `sure` only cuts what gives the order something, alone or pooled with what's there.
// - `repooling` is for cutting an order's meat again all at once. It's like `sure`, but pools even
//   where an order by weight would otherwise take a piece that does alone.
// - `apart` is like `sure`, but never pools.
pub type Manner = gathering | sure | repooling | apart

pub fn Picker.sure(self) -> Picker {
  if @manner == :gathering { Picker { ..self, manner: :sure } } else { self }
}

// A step that's being redone, by the entries from this index on. `companions` has the lots that it
// or any step that depends on it had taken together with others.
pub data Redo { lot: Size, is_cut: Bool, companions: List<Size>, first_entry: Size }

// It's none once the basket has enough.
pub fn Picker.need(self, worksheet: Worksheet) -> Quantity? {
  Quantity.of(@goal - worksheet.baskets[@basket].given)
}

// Takes what it can of the meat that's already cut.
pub fn Picker.serve(self, edit worksheet: Worksheet) {
  while @next(edit worksheet, []) is some((at, amount)) { worksheet.hand_over(at, amount, @basket) }
  @put_back_spare_pieces(edit worksheet)
}

// The piece that finishes an order by weight can make earlier ones needless. Those whose turn is
// last go back first, so none that goes back could stand in for a later one that stays.
pub fn Picker.put_back_spare_pieces(self, edit worksheet: Worksheet) {
  if @excess(worksheet) <= 0 { return }

  var spare = worksheet.baskets[@basket].entries.filter(at => @has_spare_piece(worksheet, at))
  spare.sort_by(at => worksheet.turn_of(worksheet.entries[at].freshest_lot()))
  for at in reverse spare {
    if not @has_spare_piece(worksheet, at) { continue }
    (lot, amount) = (worksheet.entries[at].freshest_lot(), worksheet.entries[at].amount)
    kept = amount.minus(amount.pieces_within(@excess(worksheet)))
    worksheet.strike(at)
    if not kept.is_empty() { worksheet.hand_over(lot, kept, @basket) }
  }
}

fn Picker.has_spare_piece(self, worksheet: Worksheet, at: Size) -> Bool {
  entry = worksheet.entries[at]
  not entry.is_struck
    and entry.is_hand_over()
    and entry.amount.one_part().grams <= @excess(worksheet)
}

// The grams over the order's weight. Only whole pieces that are ordered by weight can go over.
fn Picker.excess(self, worksheet: Worksheet) -> Int {
  worksheet.baskets[@basket].given - worksheet.baskets[@basket].order.quantity
}

// Serves the order, and cuts what it still needs by `stages`.
pub fn Picker.serve_by(self, edit worksheet: Worksheet, stages: [Stage]) {
  @serve(edit worksheet)
  while @cut_next(edit worksheet, stages) {}
}

// Serves the order, and cuts what it still needs by each of `ways` in turn.
pub fn Picker.serve_by_any(self, edit worksheet: Worksheet, ways: [Chain]) {
  if @manner != :gathering or not ways.any(way => way.may_pool()) {
    return @serve_by_each(edit worksheet, ways)
  }

  if effort.has_gathered_too_long(worksheet) {
    return Picker { ..self, manner: :apart }.serve_by_each(edit worksheet, ways)
  }

  @serve(edit worksheet)

  // One pool may take meat that comes by several ways, so each lot goes by the first that's open.
  (first_entry, given) = (worksheet.entries.size, worksheet.baskets[@basket].given)
  _ = worksheet.attempt(trial => {
    var has_cut = true
    while has_cut and not effort.has_gathered_too_long(trial) {
      looks = trial.effort.looks
      has_cut = ways.any(way => @cut_next(edit trial, way.stages))
      trial.effort.gathering_looks += trial.effort.looks - looks
    }

    @end_gathering(edit trial, ways, first_entry)
    trial.baskets[@basket].given > given
  })
}

fn Picker.serve_by_each(self, edit worksheet: Worksheet, ways: [Chain]) {
  @serve(edit worksheet)
  for way in ways {
    while @cut_next(edit worksheet, way.stages) {}
  }
}

// Joins `stages` as late as it can, if the order needs more. Returns whether it cut anything.
fn Picker.cut_next(self, edit worksheet: Worksheet, stages: [Stage]) -> Bool {
  if @need(worksheet) is none { return false }
  for joined_at in reverse 0..stages.size {
    if not @can_start(edit worksheet, stages[joined_at..]) { continue }
    @cut_through(edit worksheet, stages[joined_at..])
    return true
  }

  false
}

// Cuts the next lot or pool through `stages`, as far as the order needs. What each stage makes
// along the way may already be enough, or may have to wait for more.
pub fn Picker.cut_through(self, edit worksheet: Worksheet, stages: [Stage]) {
  first = @next(edit worksheet, stages)
  var inputs = @inputs(edit worksheet, stages, first) else return
  for index, stage in stages {
    made = worksheet.cut(inputs, @basket, stage.pattern)
    @serve(edit worksheet)

    need = @need(worksheet) else return
    at = made.first_where(lot => worksheet.lots[lot].meat.cut_id == stage.output.cut.id)
      else panic("a lot is only picked if each stage gives something")
    if worksheet.left[at].is_empty() { return }  // It was the order's own cut.

    later = stages[index + 1..]
    alone = if @is_worth_cutting(worksheet, at, later) {
      some((at, @least_of(edit worksheet, at, later, need)))
    } else {
      none
    }

    inputs = @inputs(edit worksheet, later, alone, made: at) else return
  }
}

// A pool for the first of `stages`, or else the meat that would go through `alone`.
fn Picker.inputs(
  self,
  edit worksheet: Worksheet,
  stages: [Stage],
  alone: (Size, Amount)?,
  made: Size? = none,
) -> Draws? {
  // An old piece may be light, so an order by weight first takes what needs no pooling. Revising
  // puts the old piece in afterward, if the order is none the shorter.
  is_weighed = alone is some((_, amount))
    and amount.is_counted()
    and worksheet.baskets[@basket].order.unit == :grams
  if not is_weighed or @redoing is not none or @manner == :repooling {
    if @pool(edit worksheet, stages, made) is some(inputs) { return inputs }
  }

  (lot, amount) = try alone
  [Draw { lot, amount }]
}

// The lots to pool for the first of `stages`, if any. One that was `made` for it may be among them
// even if it has come round.
fn Picker.pool(self, edit worksheet: Worksheet, stages: [Stage], made: Size? = none) -> Draws? {
  stage = try stages.first()
  day = worksheet.baskets[@basket].order.day
  if @manner == :apart or not stage.may_pool() { return none }
  if worksheet.count_lots(stage.pattern.cut_id, day) < 2 { return none }

  var foreseen: List<Stage>? = none
  if rounding.matters_to(stages) {
    first = try worksheet.first_lot(stage.pattern.cut_id, day, none, (_, _) => true)
    foreseen = @foresee(worksheet, first, stages)
  }

  aim = @aim(edit worksheet, foreseen else stages, try @need(worksheet))
  inputs = try aim.inputs(edit worksheet, (seen, at) => at == made or @can_cut(seen, at))
  if pooling.may_cut(worksheet, inputs, stage.pattern, day) { inputs } else { none }
}

// These stages as they'd round for the meat of this lot, if that matters.
fn Picker.foresee(self, worksheet: Worksheet, at: Size, stages: [Stage]) -> List<Stage>? {
  if not rounding.matters_to(stages) { return none }

  day = worksheet.baskets[@basket].order.day
  worksheet.batches.foresee(stages, worksheet.lots[at].meat.use_by, day)
}

fn Picker.aim(self, edit worksheet: Worksheet, stages: [Stage], need: Quantity) -> Aim {
  Order { day, unit, .. } = worksheet.baskets[@basket].order
  var aim = Aim { stages: copy stages, day, need, unit, gathers: @manner == :gathering }
  if aim.gathers {
    aim.count_scraps(edit worksheet, (seen, at) => @can_cut(seen, at))
  }

  aim
}

// The lot to take from next, and how much of it.
fn Picker.next(self, edit worksheet: Worksheet, stages: [Stage]) -> (Size, Amount)? {
  need = try @need(worksheet)
  first = try @first_lot(edit worksheet, stages)
  amount = @least_of(edit worksheet, first, stages, need)
  weighs_pieces = worksheet.baskets[@basket].order.unit == :grams
    and amount.is_counted()
    and chains.output_of(stages, amount).is_counted()
  if not weighs_pieces { return (first, amount) }
  foreseen = @foresee(worksheet, first, stages)
  @among_ties(edit worksheet, first, foreseen else stages, need)
}

// Of the lots that tie with `first`, an order by weight gets the lightest piece that finishes it.
// Until one would, it takes from `first`.
fn Picker.among_ties(
  self,
  edit worksheet: Worksheet,
  first: Size,
  stages: [Stage],
  need: Quantity,
) -> (Size, Amount) {
  day = worksheet.baskets[@basket].order.day
  usual = grams_from_one(worksheet.left[first], stages)
  var lightest: (Int, Size)? = none, heaviest_other = 0, looks = 0
  for at in worksheet.tied_with(first) {
    looks += 1
    if worksheet.lots[at].ready_on > day or not @can_use(worksheet, at, stages) { continue }
    grams = grams_from_one(worksheet.left[at], stages)
    if grams != usual { heaviest_other = max(heaviest_other, grams) }
    if grams >= need { lightest = min(lightest else (grams, at), (grams, at)) }
  }

  worksheet.effort.looks += looks
  if lightest is some((_, at)) { return (at, worksheet.left[at].one_part()) }
  (first, @least_of(edit worksheet, first, stages, need - heaviest_other))
}

fn grams_from_one(stock: Amount, stages: [Stage]) -> Int {
  chains.output_of(stages, stock.one_part()).grams
}

fn Picker.least_of(
  self,
  edit worksheet: Worksheet,
  at: Size,
  usual: [Stage],
  need: Quantity,
) -> Amount {
  foreseen = @foresee(worksheet, at, usual)
  stages = foreseen else usual
  if @must_pass(worksheet, at, stages).size < stages.size {
    aim = @aim(edit worksheet, stages, need)
    return aim.part_of(worksheet.left[at])
  }

  unit = worksheet.baskets[@basket].order.unit
  worksheet.left[at].split(chains.least_to_take(worksheet.left[at], stages, need, unit)).0
}

// Whether there's meat that's worth putting through `stages`.
pub fn Picker.can_start(self, edit worksheet: Worksheet, stages: [Stage]) -> Bool {
  @first_lot(edit worksheet, stages) is not none or @pool(edit worksheet, stages) is not none
}

// The first lot in turn that's worth it alone.
fn Picker.first_lot(self, edit worksheet: Worksheet, stages: [Stage]) -> Size? {
  order = worksheet.baskets[@basket].order
  cut_id = stages.first()?.pattern.cut_id else order.cut_id
  worksheet.first_lot(cut_id, order.day, none, (seen, at) => @can_use(seen, at, stages))
}

fn Picker.can_use(self, worksheet: Worksheet, at: Size, stages: [Stage]) -> Bool {
  if stages.is_empty() { return @may_take(worksheet, at, is_to_cut: false) }
  @can_cut(worksheet, at) and @is_worth_cutting(worksheet, at, stages)
}

fn Picker.is_worth_cutting(self, worksheet: Worksheet, at: Size, stages: [Stage]) -> Bool {
  foreseen = @foresee(worksheet, at, stages)
  not chains.output_of(@must_pass(worksheet, at, foreseen else stages), worksheet.left[at])
    .is_empty()
}

// The stages that a lot has to get through without the help of others. What has come round can't
// wait for a pool, since it's only cut again at once.
fn Picker.must_pass(self, worksheet: Worksheet, at: Size, stages: [Stage]) -> [Stage] {
  if @manner != :gathering { return stages }

  feed = chains.before_pooling(stages)
  pooled = stages.get(feed.size)?.pattern.cut_id else return stages
  would_come_round =
    worksheet.comes_of(at, pooled) or feed.any(stage => stage.pattern.cut_id == pooled)
  if would_come_round { stages } else { feed }
}

fn Picker.can_cut(self, worksheet: Worksheet, at: Size) -> Bool {
  @may_take(worksheet, at, is_to_cut: true) and not worksheet.has_come_round(at)
}

// A step is redone from its own lot, those with an earlier turn, what it makes of them, and what
// that was cut with. One that cuts may also give way to any meat that needs no cutting. Neither
// works the other way round, so revising comes to an end.
fn Picker.may_take(self, worksheet: Worksheet, at: Size, is_to_cut: Bool) -> Bool {
  if at == @shuns { return false }
  redo = @redoing else return true
  at == redo.lot
    or worksheet.turn_of(at) < worksheet.turn_of(redo.lot)
    or (worksheet.lots[at].origin is :step(maker) and maker >= redo.first_entry)
    or (redo.is_cut and not is_to_cut)
    or redo.companions.has(at)
}

// ## When there's no more to gather

// Makes the most of what the order has cut by `ways`, and puts back what it gathered in vain, from
// this entry on.
pub fn Picker.end_gathering(self, edit worksheet: Worksheet, ways: [Chain], first_entry: Size) {
  if not ways.any(way => way.may_pool()) { return }

  if @redoing is none and @need(worksheet) is not none {
    cuts = @own_cuts(worksheet)
    for pattern_id in Set.of(cuts.filter_map(at => worksheet.entries[at].cutting?.pattern.id)) {
      @repool(edit worksheet, from_pool(ways, pattern_id) else continue)
    }
  }

  // That meat may give something by another way.
  if @put_back_unused_cuts(edit worksheet, first_entry) {
    @sure().serve_by_each(edit worksheet, ways)
  }
}

// Returns whether the order had any, from this entry on.
pub fn Picker.put_back_unused_cuts(self, edit worksheet: Worksheet, first_entry: Size) -> Bool {
  var has_put_back = false
  for at in reverse @own_cuts(worksheet, first_entry) {
    if not worksheet.standing_users(at).is_empty() { continue }
    worksheet.strike(at)
    has_put_back = true
  }

  has_put_back
}

fn Picker.own_cuts(self, worksheet: Worksheet, first_entry: Size = 0) -> List<Size> {
  entries = worksheet.baskets[@basket].entries
  entries[entries.partition_point(at => at < first_entry)..].filter(at => {
    not worksheet.entries[at].is_struck and worksheet.entries[at].cutting is not none
  })
}

// The rest of the first way in which this pattern may pool.
fn from_pool(ways: [Chain], pattern_id: Int) -> [Stage]? {
  for way in ways {
    at = way.stages.find_where(stage => stage.pattern.id == pattern_id and stage.may_pool())
    if at is some(first) { return way.stages[first..] }
  }

  none
}

// Meat is cut as it comes, so each step may have used up part of a piece that a later one lacked.
// This cuts it all again at once, if the order then gets more.
fn Picker.repool(self, edit worksheet: Worksheet, stages: [Stage]) {
  steps = @own_cuts(worksheet).filter(at => {
    worksheet.entries[at].cutting?.pattern.id == stages[0].pattern.id
      and worksheet.with_dependents(at).all(each => worksheet.entries[each].basket == @basket)
  })

  (given, day) = (worksheet.baskets[@basket].given, worksheet.baskets[@basket].order.day)
  if not pooling.would_make_more(edit worksheet, steps, stages[0], day) { return }
  _ = worksheet.attempt(trial => {
    for at in steps { trial.strike_with_dependents(at) }
    Picker { ..self, manner: :repooling }.serve_by(edit trial, stages)
    trial.baskets[@basket].given > given
  })
}
