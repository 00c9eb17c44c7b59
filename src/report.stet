// A plan as the shop reads it: what to cut, how each order is met, and what's left to sell.
import json { Json }
import time { Date }
import ./meat { Amount, Grams, Pieces, Quantity, Unit }
import ./plan {
  Draw, Order, Origin, Plan, Step, given_to, grams_drawn, grams_made, pieces_drawn, takes,
}

// By their ids.
pub data Names { cuts: Map<Int, Text>, patterns: Map<Int, Text> }

pub data Report is Json {
  date: Date,
  warning: Text? = none,
  cutting_list: List<PlannedStep>,
  orders: List<Supplied>,
  surplus: List<Item>,
  expired: List<Item>,
}

// Some of the plan's lot at index `lot`. If it's `from` a step, that's a `step` of the cutting
// list.
pub data Item {
  lot: ProofOnly<Size> = proof_only(0),
  from: Origin,
  cut_id: Int,
  cut: Text,
  grams: Grams,
  pieces: Pieces,
  use_by: Date,
}

Item is Json { skip lot }

// One line of the cutting list.
pub data PlannedStep is Json {
  step: Size,
  cut_on: Date,
  pattern_id: Int,
  pattern: Text,
  order_id: Int,
  inputs: List<Item>,
  outputs: List<Item>,
  loss_grams: Grams,
}

// `short` is in the order's unit.
pub data Supplied is Json {
  order_id: Int,
  cut: Text,
  quantity: Quantity,
  unit: Unit,
  hand_over_on: Date,
  meat: List<Item>,
  short: Int,
}

pub fn write(plan: Plan, names: Names) -> Report {
  // Each gram and each piece of a lot is listed once: to be cut, handed over, sold or written off.
  claim every at, lot in plan.lots {
    every unit: Unit {
      lot.meat.amount.measured_in(unit)
        == to_cut(result.cutting_list, at, unit)
          + to_hand_over(result.orders, at, unit)
          + total(result.surplus, at, unit)
          + total(result.expired, at, unit)
    }
  }

  claim every at, planned in result.cutting_list {
    is_step(planned, at, plan) and is_sound(planned, plan)
  }

  claim result.orders.size == plan.shop.orders.size
  claim every basket, supplied in result.orders {
    answers(supplied, plan.shop.orders[basket], plan)
  }

  claim result.date == plan.shop.today
  claim every item in result.surplus { is_true(item, plan) and item.use_by >= result.date }
  claim every item in result.expired { is_true(item, plan) and item.use_by < result.date }

  // No order is shown as short without a warning, if looking ahead might have filled it.
  claim (result.warning is not none)
    == (plan.unfinished.sparing
      or (plan.unfinished.looking_ahead and any supplied in result.orders { supplied.short > 0 }))

  today = plan.shop.today
  proof drawn_by_unit(plan.steps)
  (surplus, expired) = by_date(unsold(plan, names), today)
  supplied = orders(plan, names)
  may_be_filled = plan.unfinished.looking_ahead and supplied.any(order => order.short > 0)

  Report {
    date: today,
    warning: warning(may_be_filled, plan.unfinished.sparing),
    cutting_list: cutting_list(plan, names),
    orders: supplied,
    surplus,
    expired,
  }
}

const stopped_looking_ahead: Str =
  "Looking ahead ran out of budget, so there may be a way to fill orders that are shown as short."

const stopped_sparing: Str =
  "Sparing ran out of rounds or budget, so the plan may cut meat needlessly or leave orders short."

table warning(may_be_filled: Bool, may_be_spared: Bool) -> Text? {
  false | false => none
  true  | false => stopped_looking_ahead
  false | true  => stopped_sparing
  true  | true  => "{stopped_looking_ahead} {stopped_sparing}"
}

// ## What the claims mean

// It gives its lot's origin, cut and date. Steps are numbered from 1.
spec fn is_true(item: Item, plan: Plan) -> Bool {
  lot = plan.lots.get(item.lot) else return false
  item.cut_id == lot.meat.cut_id
    and item.use_by == lot.meat.use_by
    and if lot.origin is :step(at) {
      item.from is :step(number) and number == at + 1
    } else {
      item.from == lot.origin
    }
}

// It's also ready and in date on `day`.
spec fn is_fit(item: Item, day: Date, plan: Plan) -> Bool {
  is_true(item, plan) and plan.lots[item.lot].ready_on <= day <= item.use_by
}

// It's the plan's step at this index.
spec fn is_step(planned: PlannedStep, at: Int, plan: Plan) -> Bool {
  step = plan.steps.get(at) else return false
  planned.step == at + 1
    and planned.inputs.size == step.inputs.size
    and (every index, input in planned.inputs { input.lot == step.inputs[index].lot })
    and planned.order_id == step.order.id
    and planned.cut_on == step.order.day
    and step.purpose == :cut(planned.pattern_id, planned.loss_grams)
}

// It cuts fit meat by a pattern for that cut, it adds up, and nothing outlasts any input.
spec fn is_sound(planned: PlannedStep, plan: Plan) -> Bool {
  planned.outputs.sum(output => output.grams) + planned.loss_grams
      == planned.inputs.sum(input => input.grams)
    and (every input in planned.inputs {
      is_fit(input, planned.cut_on, plan)
        and takes(plan.shop.patterns, planned.pattern_id, input.cut_id)
    })
    and every output in planned.outputs {
      is_whole(output, plan)
        and output.from == :step(planned.step)
        and plan.lots[output.lot].ready_on == planned.cut_on
        and every input in planned.inputs { output.use_by <= input.use_by }
    }
}

spec fn is_whole(item: Item, plan: Plan) -> Bool {
  is_true(item, plan)
    and item.grams == plan.lots[item.lot].meat.amount.grams
    and item.pieces == plan.lots[item.lot].meat.amount.pieces
}

// It gives the order fit meat of its own cut, and is short by just what that leaves.
spec fn answers(supplied: Supplied, order: Order, plan: Plan) -> Bool {
  supplied.order_id == order.id
    and supplied.quantity == order.quantity
    and supplied.unit == order.unit
    and supplied.hand_over_on == order.day
    and supplied.short
      == max(order.quantity - supplied.meat.sum(item => measure(item, order.unit)), 0)
    and every item in supplied.meat {
      item.cut_id == order.cut_id and is_fit(item, order.day, plan)
    }
}

spec fn measure(item: Item, unit: Unit) -> Int {
  if unit is :grams { item.grams } else { item.pieces }
}

// How much of the lot at this index an item or a list has.
spec fn part(item: Item, lot: Int, unit: Unit) -> Int {
  if item.lot == lot { measure(item, unit) } else { 0 }
}

spec fn total(items: [Item], lot: Int, unit: Unit) -> Int {
  items.sum(item => part(item, lot, unit))
}

spec fn to_cut(listed: [PlannedStep], lot: Int, unit: Unit) -> Int {
  listed.sum(planned => total(planned.inputs, lot, unit))
}

spec fn to_hand_over(orders: [Supplied], lot: Int, unit: Unit) -> Int {
  orders.sum(order => total(order.meat, lot, unit))
}

spec fn drawn(steps: [Step], lot: Int, unit: Unit) -> Int {
  steps.sum(step => taken(step.inputs, lot, unit))
}

spec fn taken(draws: [Draw], lot: Int, unit: Unit) -> Int {
  draws.sum(draw => if draw.lot == lot { draw.amount.measured_in(unit) } else { 0 })
}

proof fn drawn_by_unit(steps: [Step]) {
  claim every lot: Int { drawn(steps, lot, :grams) == grams_drawn(steps, lot) }
  claim every lot: Int { drawn(steps, lot, :pieces) == pieces_drawn(steps, lot) }
}

// ## The lists

fn cutting_list(plan: Plan, names: Names) -> List<PlannedStep> {
  claim every lot: Int, unit: Unit {
    to_cut(result, lot, unit) == drawn(plan.steps[..plan.cut_count], lot, unit)
  }

  claim every at, planned in result { is_step(planned, at, plan) and is_sound(planned, plan) }

  made = outputs(plan, names)
  var listed = List<PlannedStep>()
  for at in 0..plan.cut_count {
    invariant listed.size == at
    invariant every lot: Int, unit: Unit {
      to_cut(listed, lot, unit) == drawn(plan.steps[..at], lot, unit)
    }

    invariant every index, planned in listed {
      is_step(planned, index, plan) and is_sound(planned, plan)
    }

    step = plan.steps[at]
    :cut(pattern_id, loss_grams) = step.purpose else panic("the steps that cut come first")
    listed.push(PlannedStep {
      step: at + 1,
      cut_on: step.order.day,
      pattern_id,
      pattern: names.patterns[pattern_id],
      order_id: step.order.id,
      inputs: step.inputs.map(input => item_of(plan, input.lot, input.amount, names)),
      outputs: made[at],
      loss_grams,
    })
  }

  listed
}

// What each step that cuts makes.
fn outputs(plan: Plan, names: Names) -> List<List<Item>> {
  claim result.size == plan.cut_count
  claim every step, items in result { items.sum(item => item.grams) == grams_made(plan.lots, step) }
  claim every step, items in result {
    every item in items {
      is_whole(item, plan) and plan.lots[item.lot].origin == :step(step)
    }
  }

  var made = List.filled(plan.cut_count, List<Item>())
  for at, lot in plan.lots {
    invariant every step, items in made {
      items.sum(item => item.grams) == grams_made(plan.lots[..at], step)
    }

    if lot.origin is :step(step) { made[step].push(item_of(plan, at, lot.meat.amount, names)) }
  }

  made
}

fn orders(plan: Plan, names: Names) -> List<Supplied> {
  claim every lot: Int, unit: Unit {
    to_hand_over(result, lot, unit) == drawn(plan.steps[plan.cut_count..], lot, unit)
  }

  claim result.size == plan.shop.orders.size
  claim every basket, supplied in result { answers(supplied, plan.shop.orders[basket], plan) }

  meat = hand_overs(plan, names)
  List.filled_by(plan.shop.orders.size, basket => {
    order = plan.shop.orders[basket]
    Supplied {
      order_id: order.id,
      cut: names.cuts[order.cut_id],
      quantity: order.quantity,
      unit: order.unit,
      hand_over_on: order.day,
      meat: meat[basket],
      short: plan.short(basket),
    }
  })
}

// What each order is handed.
fn hand_overs(plan: Plan, names: Names) -> List<List<Item>> {
  claim result.size == plan.shop.orders.size
  claim every lot: Int, unit: Unit {
    result.sum(items => total(items, lot, unit)) == drawn(plan.steps[plan.cut_count..], lot, unit)
  }

  claim every basket, order in plan.shop.orders {
    result[basket].sum(item => measure(item, order.unit)) == given_to(plan.steps, basket)
  }

  claim every basket, order in plan.shop.orders {
    every item in result[basket] {
      item.cut_id == order.cut_id and is_fit(item, order.day, plan)
    }
  }

  var meat = List.filled(plan.shop.orders.size, List<Item>())
  for at in plan.cut_count..plan.steps.size {
    invariant meat.size == plan.shop.orders.size
    invariant every lot: Int, unit: Unit {
      meat.sum(items => total(items, lot, unit)) == drawn(plan.steps[plan.cut_count..at], lot, unit)
    }

    invariant every basket, order in plan.shop.orders {
      meat[basket].sum(item => measure(item, order.unit)) == given_to(plan.steps[..at], basket)
    }

    invariant every basket, order in plan.shop.orders {
      every item in meat[basket] {
        item.cut_id == order.cut_id and is_fit(item, order.day, plan)
      }
    }

    step = plan.steps[at]
    meat[step.basket].push(item_of(plan, step.inputs[0].lot, step.amount, names))
  }

  meat
}

fn unsold(plan: Plan, names: Names) -> List<Item> {
  claim every item in result { is_true(item, plan) }
  claim every lot, left in plan.left {
    every unit: Unit { total(result, lot, unit) == left.measured_in(unit) }
  }

  var items = List<Item>()
  for at, amount in plan.left {
    invariant every lot, left in plan.left {
      every unit: Unit {
        total(items, lot, unit) == if lot < at { left.measured_in(unit) } else { 0 }
      }
    }

    if not amount.is_empty() { items.push(item_of(plan, at, amount, names)) }
  }

  items
}

// Returns those that are in date and those that aren't, each with the earliest first.
fn by_date(items: [Item], today: Date) -> (List<Item>, List<Item>) {
  claim every item in result.0 {
    any each in items { identical(each, item) } and item.use_by >= today
  }

  claim every item in result.1 {
    any each in items { identical(each, item) } and item.use_by < today
  }

  claim every lot: Int, unit: Unit {
    total(result.0, lot, unit) + total(result.1, lot, unit) == total(items, lot, unit)
  }

  sorted = items.sorted_by(item => (item.use_by, item.cut_id))
  (sorted.filter(item => item.use_by >= today), sorted.filter(item => item.use_by < today))
}

fn item_of(plan: Plan, at: Size, amount: Amount, names: Names) -> Item {
  claim result.lot == at and is_true(result, plan)
  claim result.grams == amount.grams and result.pieces == amount.pieces

  lot = plan.lots[at]
  Item {
    lot: proof_only(at),
    from: if lot.origin is :step(maker) { :step(maker + 1) } else { lot.origin },
    cut_id: lot.meat.cut_id,
    cut: names.cuts[lot.meat.cut_id],
    grams: amount.grams,
    pieces: amount.pieces,
    use_by: lot.meat.use_by,
  }
}
