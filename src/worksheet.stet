// The planner's rough copy of a plan. Nothing here is taken on trust, since `to_plan` writes each
// step in a plan's books, which check it.
import time { Date }
import ./cutting { Meat }
import ./meat { Amount, no_meat }
import ./plan { Lot, Order, Origin, Plan, Step }
import ./yields { Pattern }

// `given` is in the order's unit.
pub data Basket { order: Order, given: Int = 0 }

// A step for the basket at this index. One that cuts has a pattern, and the lots that it makes.
pub data Entry { step: Step, basket: Size, pattern: Frozen<Pattern>? = none, made: List<Size> = [] }

pub type Worksheet {
  // A lot that's made by a step has that entry's index as its origin.
  pub readonly lots: List<Lot> = [],
  pub readonly left: List<Amount> = [],
  pub readonly entries: List<Entry> = [],

  // There's one for each order that the planner has come to.
  pub readonly baskets: List<Basket> = [],

  // The lots that have meat left, earliest date first. Each cut has one shelf for what's in the
  // cooler, and another for what's expected.
  shelves: Map<(Int, Bool), List<Size>> = Map(),

  // How many times a shelf or a lot has been looked at, as a measure of the time that it took.
  pub looks: Int = 0,
}

pub fn Worksheet.new(supplies: [Lot]) -> Worksheet {
  var sheet = Worksheet {}
  for lot in supplies { _ = sheet.add_lot(lot) }
  sheet
}

pub fn Worksheet.add_basket(edit self, order: Order) { @baskets.push(Basket { order }) }

pub fn Worksheet.hand_over(edit self, at: Size, amount: Amount, basket: Size) {
  step = Step { lot: at, amount, order: @baskets[basket].order, purpose: :hand_over }
  @add_entry(Entry { step, basket })
}

// Returns the lots that this is expected to make.
pub fn Worksheet.cut(
  edit self,
  at: Size,
  amount: Amount,
  basket: Size,
  pattern: Frozen<Pattern>,
) -> List<Size> {
  order = @baskets[basket].order
  (outputs, loss_grams) = pattern.yield.forecast([Meat { ..@lots[at].meat, amount }], order.day)
  origin = Origin.step(@entries.size)
  made = outputs.map(meat => @add_lot(Lot { origin, meat, ready_on: order.day }))
  step = Step { lot: at, amount, order, purpose: :cut(pattern.id, loss_grams) }
  @add_entry(Entry { step, basket, pattern, made })
  made
}

fn Worksheet.add_lot(edit self, lot: Lot) -> Size {
  at = @lots.size
  @lots.push(lot)
  @left.push(no_meat)
  @set_left(at, lot.meat.amount)
  at
}

fn Worksheet.add_entry(edit self, take entry: Entry) {
  step = entry.step
  @set_left(step.lot, @left[step.lot].minus(step.amount))
  @baskets[entry.basket].given += step.given()
  @entries.push(entry)
}

pub fn Worksheet.steps(self) -> List<Step> { @entries.map(entry => entry.step) }

pub fn Worksheet.to_plan(self) -> Plan {
  var plan = Plan.new()
  for lot in @lots {
    if lot.origin is not :step(_) { plan.supply(lot) }
  }

  // An order may come back to a lot, and has one step for all that it takes of it.
  var handed_over = Map<(Size, Size), Amount>()
  for entry in @entries {
    Step { lot, amount, order, .. } = entry.step
    match entry.pattern {
      some(pattern) => plan.cut(lot, amount, order, pattern.value)
      none => {
        edit total = handed_over.get_or_insert((entry.basket, lot), no_meat)
        total = total.plus(amount)
      }
    }
  }

  for (basket, lot), total in handed_over { plan.hand_over(lot, total, @baskets[basket].order) }
  plan
}

// Whether a lot is planned to be made from its own cut, as the trimmings left by grinding are. Such
// a lot isn't cut again, or a plan could grind the same meat thousands of times.
pub fn Worksheet.has_come_round(self, at: Size) -> Bool {
  var source = at
  while @lots[source].origin is :step(maker) {
    source = @entries[maker].step.lot
    if @lots[source].meat.cut_id == @lots[at].meat.cut_id { return true }
  }

  false
}

// ## Shelves

// The lots on one shelf that are still in date on `day`.
pub fn Worksheet.shelf(self, cut_id: Int, is_in_cooler: Bool, day: Date) -> [Size] {
  shelf = @shelves.get((cut_id, is_in_cooler)) else return []
  shelf[shelf.partition_point(at => @lots[at].meat.use_by < day)..]
}

// The lots that have the same shelf and date as this one, which is among them.
pub fn Worksheet.tied_with(self, at: Size) -> [Size] {
  lot = @lots[at]
  shelf = @shelf(lot.meat.cut_id, lot.is_in_cooler(), lot.meat.use_by)
  shelf[..shelf.partition_point(other => @lots[other].meat.use_by == lot.meat.use_by)]
}

fn Worksheet.set_left(edit self, at: Size, amount: Amount) {
  was_empty = replace(edit @left[at], amount).is_empty()
  if was_empty == amount.is_empty() { return }

  lot = @lots[at]
  edit shelf = @shelves.get_or_insert((lot.meat.cut_id, lot.is_in_cooler()), [])
  place = shelf.partition_point(other => (@lots[other].meat.use_by, other) < (lot.meat.use_by, at))
  if was_empty { shelf.insert(place, at) } else { _ = shelf.remove(place) }
}
