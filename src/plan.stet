// A plan's books: the meat that it starts with or expects to make, and what each part is for. Only
// this module can write in them, so no search for a good plan can produce one that breaks a rule.
import json { Json }
import sql { Row }
import time { Date }
import ./cutting { Meat }
import ./meat { Amount, Grams, Quantity, Unit }
import ./rounding { Rounding }
import ./yields { Pattern }

// The id of a lot in the cooler or of a job that's under way, or the index of one of the plan's
// steps.
pub type Origin = lot(Int) | job(Int) | step(Size)
pub Origin is Json

pub data Lot { origin: Origin, meat: Meat, ready_on: Date }

pub fn Lot.is_in_cooler(self) -> Bool { @origin is :lot(_) }

// `day` is when it's to be handed over.
pub data Order { id: Int, cut_id: Int, quantity: Quantity, unit: Unit, day: Date }
pub Order is Row

// Some of the lot at index `lot`.
pub data Draw { lot: Size, amount: Amount }
pub type Draws = List<Draw> where 1 <= it.size <= meat.max_lots

pub fn total(draws: [Draw]) -> Amount {
  Amount {
    grams: draws.sum(draw => draw.amount.grams),
    pieces: draws.sum(draw => draw.amount.pieces),
  }
}

// Meat that's taken for an order on that order's day. `inputs` go from the earliest date to the
// latest, and `amount` is their total. `basket` is the order's index in the shop.
pub data Step { inputs: Draws, amount: Amount, basket: Size, order: Order, purpose: Purpose }
pub type Purpose = hand_over | cut(pattern_id: Int, loss_grams: Grams)

// What it gives its order, in that order's unit.
pub fn Step.given(self) -> Int {
  if @purpose is :hand_over { @amount.measured_in(@order.unit) } else { 0 }
}

// `orders` go from the first day to the last, and none is before `today`. When meat is short, it
// goes to those that come first.
pub data Shop {
  today: Date,
  carcass_cuts: Set<Int>,
  patterns: List<Pattern>,
  supplies: List<Lot>,
  orders: List<Order>,
}

// The parts of the search for a plan that stopped at a limit with work still to do.
pub data Unfinished { looking_ahead: Bool = false, sparing: Bool = false }

// `left` says how much of each lot has no use yet, and `given` how much each order gets.
pub type Plan {
  pub readonly shop: Shop,
  pub readonly lots: List<Lot>,
  pub readonly left: List<Amount>,
  pub readonly steps: List<Step> = [],
  pub readonly cut_count: Size = 0,
  given: List<Int>,
  pub unfinished: Unfinished = Unfinished {},
}
  claim @left.size == @lots.size
  claim every step in @steps {
    every input in step.inputs { input.lot < @lots.size and input.amount.grams > 0 }
  }

  claim every lot in @lots {
    if lot.origin is :step(at) { at < @cut_count }
  }

  // The steps that cut come first.
  claim @cut_count <= @steps.size
  claim every at, step in @steps { (step.purpose is :hand_over) == (at >= @cut_count) }

  // A step takes the total of its inputs, and only one that cuts has more than one.
  claim every step in @steps {
    step.amount.grams == step.inputs.sum(input => input.amount.grams)
      and step.amount.pieces == step.inputs.sum(input => input.amount.pieces)
      and (step.purpose is not :hand_over or step.inputs.size == 1)
  }

  // A plan starts with all of the shop's meat, and any more is made by its steps.
  claim every method { identical(@shop, old @shop) }
  claim @shop.supplies.is_prefix_of(@lots)
  claim every at, lot in @lots { (lot.origin is :step(_)) == (at >= @shop.supplies.size) }

  // Each step is for one of the shop's orders, which counts just what's handed over for it.
  claim every step in @steps { @shop.orders.get(step.basket) == step.order }
  claim @given.size == @shop.orders.size
  claim every basket, total in @given { total == given_to(@steps, basket) }

  // Meat is only cut by a pattern that the shop has for it.
  claim every step in @steps {
    every input in step.inputs {
      if step.purpose is :cut(id, _) { takes(@shop.patterns, id, @lots[input.lot].meat.cut_id) }
    }
  }

  // Each gram and each piece is either left over or has exactly one use.
  claim every at, lot in @lots {
    lot.meat.amount.grams == @left[at].grams + grams_drawn(@steps, at)
  }

  claim every at, lot in @lots {
    lot.meat.amount.pieces == @left[at].pieces + pieces_drawn(@steps, at)
  }

  // Counted meat is only ever drawn in whole pieces.
  claim every at, lot in @lots {
    if lot.meat.amount.pieces > 0 and @left[at].grams > 0 { @left[at].pieces > 0 }
  }

  claim every step in @steps {
    every input in step.inputs {
      if @lots[input.lot].meat.amount.pieces > 0 { input.amount.pieces > 0 }
    }
  }

  // A lot's pieces weigh the same, to the gram, whether they're drawn or left.
  claim every step in @steps {
    every input in step.inputs { weighs_its_share(input.amount, @lots[input.lot].meat.amount) }
  }

  claim every at, lot in @lots { weighs_its_share(@left[at], lot.meat.amount) }

  // What a step makes and loses adds up to what it cuts.
  claim every at, step in @steps {
    grams_made(@lots, at)
      == if step.purpose is :cut(_, loss) { step.amount.grams - loss } else { 0 }
  }

  // Nothing outlasts any of its sources, or is ready before it's cut.
  claim every lot in @lots {
    if lot.origin is :step(at) {
      lot.ready_on == @steps[at].order.day
        and every input in @steps[at].inputs { lot.meat.use_by <= @lots[input.lot].meat.use_by }
    }
  }

  // Meat is only used once it exists, and while it's in date.
  claim every step in @steps {
    every input in step.inputs {
      @lots[input.lot].ready_on <= step.order.day <= @lots[input.lot].meat.use_by
    }
  }

  // A customer gets the cut that they asked for.
  claim every step in @steps {
    every input in step.inputs {
      if step.purpose is :hand_over { @lots[input.lot].meat.cut_id == step.order.cut_id }
    }
  }

pub spec fn takes(patterns: [Pattern], pattern_id: Int, cut_id: Int) -> Bool {
  any pattern in patterns { pattern.id == pattern_id and pattern.cut_id == cut_id }
}

// Each piece weighs the lot's average, rounded down or up.
spec fn weighs_its_share(part: Amount, lot: Amount) -> Bool {
  if lot.pieces > 0 {
    part.pieces * (lot.grams / lot.pieces) <= part.grams
      and part.grams <= part.pieces * lot.grams.ceil_div(lot.pieces)
  }
}

pub spec fn grams_drawn(steps: [Step], lot: Int) -> Int {
  steps.sum(step => grams_of(step.inputs, lot))
}

pub spec fn pieces_drawn(steps: [Step], lot: Int) -> Int {
  steps.sum(step => pieces_of(step.inputs, lot))
}

pub spec fn grams_of(draws: [Draw], lot: Int) -> Int {
  draws.sum(draw => if draw.lot == lot { draw.amount.grams } else { 0 })
}

pub spec fn pieces_of(draws: [Draw], lot: Int) -> Int {
  draws.sum(draw => if draw.lot == lot { draw.amount.pieces } else { 0 })
}

pub spec fn given_to(steps: [Step], basket: Int) -> Int {
  steps.sum(step => if step.basket == basket { step.given() } else { 0 })
}

pub spec fn grams_made(lots: [Lot], step: Int) -> Int {
  lots.sum(lot => if lot.origin is :step(at) and at == step { lot.meat.amount.grams } else { 0 })
}

// No two steps get the same carcass or joint, whether to cut it or to hand it over.
pub proof fn a_piece_has_one_use(plan: Plan, first: Size, second: Size, one: Draw, other: Draw) {
  require first < second < plan.steps.size
  require plan.steps[first].inputs.has(one) and plan.steps[second].inputs.has(other)
  require plan.lots[one.lot].meat.amount.pieces == 1
  claim one.lot != other.lot

  prove every step in plan.steps { pieces_of(step.inputs, one.lot) >= 0 }
  prove pieces_of(plan.steps[first].inputs, one.lot) >= 1
  prove if one.lot == other.lot { pieces_of(plan.steps[second].inputs, one.lot) >= 1 }
}

pub fn Plan.new(shop: Shop) -> Plan {
  require shop.supplies.all(lot => lot.origin is not :step(_))
  claim identical(result.shop, shop)

  Plan {
    shop,
    lots: shop.supplies,
    left: shop.supplies.map(lot => lot.meat.amount),
    given: List.filled(shop.orders.size, 0),
  }
}

// What the order at this index still lacks, in its own unit.
pub fn Plan.short(self, basket: Size) -> Int {
  claim result == max(@shop.orders[basket].quantity - given_to(@steps, basket), 0)

  max(@shop.orders[basket].quantity - @given[basket], 0)
}

// Whether the lot at `at` has `amount` that's fit to use on `day`.
fn Plan.offers(self, at: Size, amount: Amount, day: Date) -> Bool {
  at < @lots.size
    and can_draw(amount, @left[at], @lots[at].meat.amount)
    and @lots[at].ready_on <= day <= @lots[at].meat.use_by
}

fn can_draw(amount: Amount, left: Amount, lot: Amount) -> Bool {
  left.has(amount) and amount.is_share_of(lot) and left.minus(amount).is_share_of(lot)
}

// The shop's pattern with this id, if it takes the cut of the lot at `at`.
fn Plan.pattern_for(self, at: Size, id: Int) -> read Pattern? {
  @shop.patterns.first_where(each => each.id == id and each.cut_id == @lots[at].meat.cut_id)
}

pub fn Plan.hand_over(edit self, at: Size, amount: Amount, basket: Size) {
  require @offers(at, amount, @shop.orders[basket].day)
  require @lots[at].meat.cut_id == @shop.orders[basket].cut_id

  order = @shop.orders[basket]
  step = Step { inputs: [Draw { lot: at, amount }], amount, basket, order, purpose: :hand_over }
  @left[at] = @left[at].minus(amount)
  @given[basket] += step.given()
  @steps.push(step)
}

// Whether these are all of one cut and on offer, with each lot listed once and the earliest first.
fn Plan.offers_all(self, inputs: Draws, day: Date) -> Bool {
  inputs.all(input => @offers(input.lot, input.amount, day))
    and inputs.all(input => @lots[input.lot].meat.cut_id == @lots[inputs[0].lot].meat.cut_id)
    and Set.of(inputs.map(input => input.lot)).size == inputs.size
    and inputs.map(input => @lots[input.lot].meat.use_by).is_sorted()
}

// The lots that this is expected to make go at the end of `lots`. Its pieces are rounded as if the
// rest of its batch had the rounding `before`.
pub fn Plan.cut(
  edit self,
  inputs: Draws,
  basket: Size,
  pattern_id: Int,
  before: Rounding = Rounding {},
) {
  require @offers_all(inputs, @shop.orders[basket].day) and @cut_count == @steps.size

  order = @shop.orders[basket]
  pattern =
    @pattern_for(inputs[0].lot, pattern_id) else panic("a lot is only cut by a pattern for its cut")
  check_step(pattern, meat_of(inputs, @lots), order.day, before)

  (made, loss_grams) = pattern.yield.forecast(meat_of(inputs, @lots), order.day, before)
  prove made.sum(each => each.amount.grams) + loss_grams == inputs.sum(input => input.amount.grams)
  prove grams_made(@lots, @steps.size) == 0
  (origin, purpose) = (Origin.step(@steps.size), Purpose.cut(pattern_id, loss_grams))

  draw_from(edit @left, @lots, inputs)
  @steps.push(Step { inputs, amount: total(inputs), basket, order, purpose })
  @cut_count += 1
  proof undrawn_from(@steps, @lots.size)
  @lots.append(made.map(meat => Lot { origin, meat, ready_on: order.day }))
  @left.append(made.map(meat => meat.amount))
  prove every at: Int {
    grams_made(@lots, at)
      == grams_made(old @lots, at)
        + if at == (old @steps).size { made.sum(each => each.amount.grams) } else { 0 }
  }
}

fn check_step(pattern: Pattern, inputs: [Meat], day: Date, before: Rounding) {
  if pattern.yield.is_too_little(meat.total(inputs.map(input => input.amount)), before) {
    panic("a step makes a piece of its pattern's heaviest output, if that's counted")
  }

  if not pattern.may_take(inputs, day, before) {
    panic("a step only pools for another piece, unless its lots would share a batch")
  }
}

fn draw_from(edit left: List<Amount>, lots: [Lot], draws: [Draw]) {
  require left.size == lots.size
  claim left.size == lots.size
  claim every at, was in old left { was.grams == left[at].grams + grams_of(draws, at) }
  claim every at, was in old left { was.pieces == left[at].pieces + pieces_of(draws, at) }
  claim every at, was in old left {
    left[at] == was or is_whole_share(left[at], lots[at].meat.amount)
  }

  for done, draw in draws {
    invariant every at, was in old left {
      was.grams == left[at].grams + grams_of(draws[..done], at)
    }

    invariant every at, was in old left {
      left[at] == was or is_whole_share(left[at], lots[at].meat.amount)
    }

    if not can_draw(draw.amount, left[draw.lot], lots[draw.lot].meat.amount) {
      panic("it was on offer")
    }

    left[draw.lot] = left[draw.lot].minus(draw.amount)
  }
}

// No step has drawn on a lot that's yet to be made.
proof fn undrawn_from(steps: [Step], first: Int) {
  require every step in steps {
    every input in step.inputs { input.lot < first }
  }

  claim every lot: Int {
    if lot >= first {
      grams_drawn(steps, lot) == 0 and pieces_drawn(steps, lot) == 0
    }
  }
}

spec fn is_whole_share(part: Amount, lot: Amount) -> Bool {
  weighs_its_share(part, lot) and if lot.pieces > 0 and part.grams > 0 { part.pieces > 0 }
}

pub fn meat_of(draws: [Draw], lots: [Lot]) -> List<Meat> {
  claim result.sum(each => each.amount.grams) == draws.sum(draw => draw.amount.grams)
  claim result.size == draws.size
  claim every at, draw in draws { result[at].use_by == lots[draw.lot].meat.use_by }

  draws.map(draw => Meat { ..lots[draw.lot].meat, amount: draw.amount })
}
