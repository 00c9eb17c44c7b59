// Which lots a step may take together, and which it should, to make a piece that they wouldn't make
// apart.
import time { Date }
import ./chains { Stage }
import ./meat { Amount, Quantity, Unit, no_meat }
import ./plan { Draw, Draws }
import ./rounding { Rounding }
import ./worksheet { Cutting, Worksheet }
import ./yields { Pattern }

// ## What one step may take

// Whether the books would accept one step that cuts these.
pub fn may_cut(worksheet: Worksheet, inputs: [Draw], pattern: Frozen<Pattern>, day: Date) -> Bool {
  if inputs.size > meat.max_lots or inputs.sum(input => input.amount.grams) > meat.max_grams {
    return false
  }

  before = rounding_before(worksheet, inputs, pattern, day)
  not pattern.yield.is_too_little(plan.total(inputs), before)
    and (inputs.size == 1 or pattern.may_take(plan.meat_of(inputs, worksheet.lots), day, before))
}

// Whether these make a piece in one step that they wouldn't make apart.
pub fn may_pool(worksheet: Worksheet, inputs: [Draw], pattern: Frozen<Pattern>, day: Date) -> Bool {
  if inputs.size < 2 or not may_cut(worksheet, inputs, pattern, day) { return false }

  before = rounding_before(worksheet, inputs, pattern, day)
  pattern.yield.gains_by_pooling(inputs.map(input => input.amount), before)
}

// Whether a step only takes several lots because they'd share a batch.
pub fn joins_lots(worksheet: Worksheet, cutting: Cutting) -> Bool {
  entry = worksheet.entries[cutting.at]
  entry.has_several_lots()
    and not cutting.pattern.yield.gains_by_pooling(
      entry.inputs.map(input => input.amount),
      cutting.before,
    )
}

// Whether a step that's moved to `inputs` is still one step. Lots that were joined stay so.
pub fn stays_together(worksheet: Worksheet, cutting: Cutting, inputs: [Draw]) -> Bool {
  (pattern, day) = (cutting.pattern, worksheet.entries[cutting.at].order.day)
  if joins_lots(worksheet, cutting) {
    may_cut(worksheet, inputs, pattern, day)
  } else {
    may_pool(worksheet, inputs, pattern, day)
  }
}

// Cuts these as a step cut its own. That's in one step if they stay together, and otherwise apart.
pub fn cut_all(edit worksheet: Worksheet, cutting: Cutting, inputs: [Draw]) {
  basket = worksheet.entries[cutting.at].basket
  if stays_together(worksheet, cutting, inputs) {
    _ = worksheet.cut(copy inputs, basket, cutting.pattern)
  } else {
    cut_apart(edit worksheet, inputs, basket, cutting.pattern)
  }
}

// Cuts each of these that's enough for a step of its own.
pub fn cut_apart(
  edit worksheet: Worksheet,
  inputs: [Draw],
  basket: Size,
  pattern: Frozen<Pattern>,
) {
  for input in inputs {
    if may_cut(worksheet, [input], pattern, worksheet.baskets[basket].order.day) {
      _ = worksheet.cut([input], basket, pattern)
    }
  }
}

fn rounding_before(worksheet: Worksheet, inputs: [Draw], pattern: Pattern, day: Date) -> Rounding {
  earliest =
    inputs.map(input => worksheet.lots[input.lot].meat.use_by).min() else panic("there's an input")
  worksheet.batches.rounding_before(pattern, earliest, day)
}

// ## Choosing a pool

// So much of what comes out of `stages`, which are to be cut on `day`. If it `gathers`, meat is
// also worth cutting for what a later stage may pool.
pub data Aim { stages: List<Stage>, day: Date, need: Quantity, unit: Unit, gathers: Bool }

// Counts on the lots that `suits` picks, where they're too little for a later stage on their own.
pub fn Aim.count_scraps(edit self, edit worksheet: Worksheet, suits: fn(Worksheet, Size) -> Bool) {
  for at in 1..@stages.size {
    stage = @stages[at]
    if not stage.may_pool() { continue }

    // One place is kept for the lot that they're waiting for.
    lots = oldest_lots(
      edit worksheet,
      stage,
      @day,
      meat.max_lots - 1,
      suits,
      pool => pool.pieces(stage) > 0,
    )
    pool = Pool.of(lots, stage)
    if pool.pieces(stage) == 0 { @stages[at - 1].scraps = pool.total }
  }
}

// How much to take of one lot. Scraps only count if they add a piece, or they won't be pooled.
pub fn Aim.part_of(self, stock: Amount) -> Amount {
  part = @least_part(stock)
  if @stages.all(stage => stage.scraps.is_empty()) { return part }

  alone = Aim { ..self, stages: @stages.map(stage => Stage { ..stage, scraps: no_meat }) }
  pieces = chains.output_of(alone.stages, part).pieces
  if 0 < pieces == chains.output_of(@stages, part).pieces { alone.least_part(stock) } else { part }
}

fn Aim.least_part(self, stock: Amount) -> Amount {
  aim = @given_only(@given_together(stock))
  stock.split(chains.least_to_take(stock, aim.stages, aim.need, aim.unit)).0
}

// The inputs for the first stage, from the lots that `suits` picks. It's none if the next step does
// as well with one lot.
pub fn Aim.inputs(self, edit worksheet: Worksheet, suits: fn(Worksheet, Size) -> Bool) -> Draws? {
  stage = @stages[0]
  var lots =
    oldest_lots(edit worksheet, stage, @day, meat.max_lots, suits, pool => @given_by(pool) >= @need)
  if lots.size < 2 { return none }

  // Where lots tie, an order by weight mustn't be short for having taken the light pieces.
  if @unit == :grams and lots[0].amount.is_counted() and @most_from(lots) < @need {
    lots.sort_by(draw => (worksheet.turn_of(draw.lot), -draw.amount.one_part().grams))
  }

  aim = @given_only(@given_by(Pool.of(lots, stage)))
  inputs = aim.first_step(aim.least_of(lots))
  if Pool.of(inputs, stage).gains(stage) { inputs } else { none }
}

// If meat gives less than is needed, the aim is to gather all that it can for the next pool.
fn Aim.given_only(self, given: Int) -> Aim {
  var feed = copy chains.before_pooling(@stages)
  if given >= @need or not @gathers or feed.size == @stages.size { return self }

  edit last = feed[feed.size - 1]
  last.scraps = no_meat
  unit = if last.output.cut.kind.is_counted { @unit } else { Unit.grams }
  Aim { ..self, stages: feed, need: meat.max_grams, unit }
}

// Whether the meat of some steps would make more pieces if it were all pooled with what's left.
pub fn would_make_more(edit worksheet: Worksheet, steps: [Size], stage: Stage, day: Date) -> Bool {
  var amounts = steps.map(at => worksheet.entries[at].amount)
  made = amounts.sum(amount => Pool { total: amount }.pieces(stage))
  worksheet.visit_lots(stage.pattern.cut_id, day, (seen, at) => {
    amounts.push(seen.left[at])
    true
  })

  amounts.sum(amount => amount.grams) > meat.max_grams
    or Pool { total: meat.total(amounts) }.pieces(stage) > made
}

// The first `count` of these draws' pieces, or of their grams if they're loose, and the rest.
pub fn split(draws: [Draw], count: Int) -> (List<Draw>, List<Draw>) {
  var first = List<Draw>(), rest = List<Draw>(), wanted = count
  for draw in draws {
    (taken, left) = if wanted == 0 {
      (no_meat, draw.amount)
    } else {
      draw.amount.split(min(wanted, draw.amount.count()))
    }

    wanted -= taken.count()
    if not taken.is_empty() { first.push(Draw { ..draw, amount: taken }) }
    if not left.is_empty() { rest.push(Draw { ..draw, amount: left }) }
  }

  (first, rest)
}

pub fn without_last(draws: [Draw], count: Int) -> List<Draw> {
  split(draws.reversed(), count).1.reversed()
}

// What some lots come to, and what a stage would make of them apart.
data Pool { total: Amount = no_meat, apart: Amount = no_meat, pieces_apart: Int = 0 }

fn Pool.of(draws: [Draw], stage: Stage) -> Pool {
  var pool = Pool {}
  for draw in draws { pool.add(draw.amount, stage) }
  pool
}

fn Pool.add(edit self, amount: Amount, stage: Stage) {
  @total = @total.plus(amount)
  @apart = @apart.plus(chains.output_of([Stage { ..stage, scraps: no_meat }], amount))
  @pieces_apart += stage.pieces_from(amount)
}

fn Pool.pieces(self, stage: Stage) -> Int { stage.pieces_from(@total) }

fn Pool.gains(self, stage: Stage) -> Bool { @pieces(stage) > @pieces_apart }

// What's left of the first lots in turn, until they're enough or a job could take no more.
fn oldest_lots(
  edit worksheet: Worksheet,
  stage: Stage,
  day: Date,
  max_lots: Int,
  suits: fn(Worksheet, Size) -> Bool,
  is_enough: fn(Pool) -> Bool,
) -> List<Draw> {
  var lots = List<Draw>(), pool = Pool {}, smallest = 0
  worksheet.visit_lots(stage.pattern.cut_id, day, (seen, at) => {
    if not suits(seen, at) { return true }

    // So many scraps that they make nothing mustn't hide the larger lots behind them.
    if lots.size == max_lots {
      if pool.pieces(stage) > 0 { return false }
      if seen.left[at].count() <= smallest { return true }
      _ = lots.remove(
        lots.find_last_where(lot => lot.amount.count() == smallest)
          else panic("one of them is the smallest")
      )
      pool = Pool.of(lots, stage)
    }

    amount = seen.left[at].part_within(meat.max_grams - pool.total.grams)
    if amount.is_empty() { return false }
    lots.push(Draw { lot: at, amount })
    pool.add(amount, stage)
    if lots.size == max_lots {
      smallest = lots.map(lot => lot.amount.count()).min() else panic("it's full")
    }

    not is_enough(pool)
  })

  lots
}

fn Aim.given_together(self, total: Amount) -> Int {
  chains.output_of(@stages, total).measured_in(@unit)
}

fn Aim.given_apart(self, pool: Pool) -> Int {
  chains.output_of(@stages[1..], @stages[0].with_scraps(pool.apart)).measured_in(@unit)
}

// Lots are cut apart unless pooling them makes another piece.
fn Aim.given_by(self, pool: Pool) -> Int {
  if pool.gains(@stages[0]) { @given_together(pool.total) } else { @given_apart(pool) }
}

fn Aim.most_from(self, lots: [Draw]) -> Int {
  all = plan.total(lots)
  @given_together(@worth_cutting(lots, all, all.count()))
}

// The least of `lots`, oldest first, that gives what's needed, or as much as they all would.
fn Aim.least_of(self, lots: [Draw]) -> List<Draw> {
  stage = @stages[0]
  all = Pool.of(lots, stage)
  goal = min(@need, @most_from(lots))
  least = @least_where(lots, total => @given_together(total) >= goal)

  // For an order by weight, that may only make the same pieces heavier, which isn't a reason to
  // pool. One more piece is.
  pool = Pool.of(least, stage)
  if pool.gains(stage) or @given_apart(all) >= goal or all.pieces(stage) <= pool.pieces(stage) {
    return least
  }

  @least_where(lots, total => Pool { total }.pieces(stage) > pool.pieces(stage))
}

fn Aim.least_where(self, lots: [Draw], is_enough: fn(Amount) -> Bool) -> List<Draw> {
  all = plan.total(lots)
  count = chains.fewest(all.count(), each => is_enough(@worth_cutting(lots, all, each)))
  split(lots, chains.worth_cutting(all, count, @stages)).0
}

// What the first `count` parts of `lots` come to, but for any that would only make a counted cut
// heavier. `all` is their total.
fn Aim.worth_cutting(self, lots: [Draw], all: Amount, count: Quantity) -> Amount {
  if not all.is_counted() { return Amount { grams: count } }
  plan.total(split(lots, chains.worth_cutting(all, count, @stages)).0)
}

// The fewest of `inputs` that can be cut on their own with nothing lost. What the rest make then
// keeps its own date.
fn Aim.first_step(self, inputs: [Draw]) -> List<Draw> {
  stage = @stages[0]
  goal = min(@need, @given_by(Pool.of(inputs, stage)))
  var first = Pool {}
  for count in 1..inputs.size {
    first.add(inputs[count - 1].amount, stage)
    given = @given_by(first)
    if given > 0 and given + @given_by(Pool.of(inputs[count..], stage)) >= goal {
      return copy inputs[..count]
    }
  }

  copy inputs
}
