// The planner's rough copy of a plan, in which a step can be struck out again. Nothing here is
// taken on trust, since `to_plan` writes each step that stands in a plan's books, which check it.
part striking

import time { Date }
import ./chains { Stage }
import ./effort { Effort }
import ./meat { Amount, Grams, no_meat }
import ./plan { Draw, Draws, Lot, Order, Origin, Plan, Shop }
import ./rounding { Batches, Rounding }
import ./shelves { Shelves, Turn }
import ./yields { Likeness, Pattern, Share }

// `given` is in the order's unit. `entries` has those that were written for it, even if struck out.
pub data Basket { order: Order, given: Int = 0, entries: List<Size> = [] }

pub fn Basket.short(self) -> Int { max(@order.quantity - @given, 0) }

// Meat that's taken for the order in `basket`. `inputs` are in turn, and `amount` is their total.
pub data Entry {
  inputs: Draws,
  amount: Amount,
  basket: Size,
  order: Order,
  is_struck: Bool = false,

  // The meat is handed over unless it has this.
  cutting: Cutting? = none,

  // The lots that it makes, and the entries that have drawn on those.
  made: List<Size> = [],
  users: List<Size> = [],

  // The cut that it cuts, and each that any of its meat was made from.
  cuts_behind: List<Int> = [],
}

// How the entry at index `at` cuts its meat. A function that's only for a step that cuts takes this
// in place of the index.
pub data Cutting {
  at: Size,
  pattern: Frozen<Pattern>,
  loss_grams: Grams,

  // Its batch, and how the rest of that was rounded when this step was written.
  likeness: Likeness,
  before: Rounding,
}

// The step's pattern, as it rounded, with one of its outputs.
pub fn Cutting.stage_for(self, output: Share) -> Stage {
  Stage { pattern: @pattern, output, before: @before }
}

pub fn Entry.is_hand_over(self) -> Bool { @cutting is none }

// They may have been pooled for a piece, or only joined because they'd share a batch.
pub fn Entry.has_several_lots(self) -> Bool { @inputs.size > 1 }

pub fn Entry.freshest_lot(self) -> Size { @inputs[@inputs.size - 1].lot }

pub fn Entry.taken_from(self, lot: Size) -> Amount {
  @inputs.first_where(input => input.lot == lot)?.amount else no_meat
}

// What it gives its order, in that order's unit.
pub fn Entry.given(self) -> Int {
  if @is_hand_over() { @amount.measured_in(@order.unit) } else { 0 }
}

pub type Worksheet {
  // A lot that's made by a step has that entry's index as its origin.
  pub readonly lots: List<Lot> = [],
  pub readonly left: List<Amount> = [],
  pub readonly entries: List<Entry> = [],

  // There's one for each order that the planner has come to.
  pub readonly baskets: List<Basket> = [],

  // The entries that have been struck out, in the order that they were.
  struck: List<Size> = [],

  // These are kept up to date as entries are written and struck out.
  shelves: Shelves = Shelves.new(),
  pub readonly batches: Batches = Batches.new(),

  pub effort: Effort = Effort {},
}

pub fn Worksheet.new(supplies: [Lot]) -> Worksheet {
  var worksheet = Worksheet {}
  for lot in supplies {
    at = worksheet.add_lot(lot)
    worksheet.set_left(at, lot.meat.amount)
  }

  worksheet
}

pub fn Worksheet.add_basket(edit self, order: Order) { @baskets.push(Basket { order }) }

pub fn Worksheet.hand_over(edit self, at: Size, amount: Amount, basket: Size) {
  order = @baskets[basket].order
  @add_entry(Entry { inputs: [Draw { lot: at, amount }], amount, basket, order })
}

// Returns the lots that this is expected to make.
pub fn Worksheet.cut(
  edit self,
  inputs: Draws,
  basket: Size,
  pattern: Frozen<Pattern>,
) -> List<Size> {
  order = @baskets[basket].order
  in_turn = inputs.sorted_by(input => (@turn_of(input.lot), input.lot))
  earliest = @lots[in_turn[0].lot].meat.use_by
  before = @batches.rounding_before(pattern, earliest, order.day)
  (outputs, loss_grams) = pattern.yield.forecast(plan.meat_of(inputs, @lots), order.day, before)
  origin = Origin.step(@entries.size)
  made = outputs.map(meat => @add_lot(Lot { origin, meat, ready_on: order.day }))
  likeness = pattern.likeness(earliest, order.day)
  cutting = Cutting { at: @entries.size, pattern, loss_grams, likeness, before }
  var cuts_behind: List<Int> = [pattern.cut_id]
  for input in inputs {
    :step(maker) = @lots[input.lot].origin else continue
    for cut_id in @entries[maker].cuts_behind { cuts_behind.push_unique(cut_id) }
  }

  amount = plan.total(inputs)
  @add_entry(Entry { inputs: in_turn, amount, basket, order, cutting, made, cuts_behind })
  made
}

// No step that `change` writes rounds up.
pub fn Worksheet.rounding_down(edit self, change: fn(edit Worksheet)) {
  @batches.only_round_down = true
  change(edit self)
  @batches.only_round_down = false
}

fn Worksheet.add_lot(edit self, lot: Lot) -> Size {
  at = @lots.size
  @lots.push(lot)
  @left.push(no_meat)
  at
}

fn Worksheet.add_entry(edit self, take entry: Entry) {
  at = @entries.size
  @baskets[entry.basket].entries.push(at)
  for input in entry.inputs {
    if @lots[input.lot].origin is :step(maker) { @entries[maker].users.push(at) }
  }

  if entry.cutting is some(cutting) { @batches.add_entry(cutting.likeness, at) }
  @entries.push(entry)
  @apply(at)
}

fn Worksheet.apply(edit self, at: Size) {
  @entries[at].is_struck = false
  @baskets[@entries[at].basket].given += @entries[at].given()
  if @entries[at].cutting is some(cutting) { @batches.count(cutting, @entries[at].amount, 1) }
  for input in copy @entries[at].inputs {
    @set_left(input.lot, @left[input.lot].minus(input.amount))
  }

  for lot in copy @entries[at].made { @set_left(lot, @lots[lot].meat.amount) }
}

fn Worksheet.set_left(edit self, at: Size, amount: Amount) {
  was_empty = replace(edit @left[at], amount).is_empty()
  if was_empty != amount.is_empty() { @shelves.update(@lots, at, has_meat: was_empty) }
}

pub fn Worksheet.cut_taken_by(self, entry: Entry) -> Int { @lots[entry.freshest_lot()].meat.cut_id }

// Whether a lot is planned to be made from its own cut, as the trimmings left by grinding are. Such
// a lot isn't cut again, or a plan could grind the same meat thousands of times.
pub fn Worksheet.has_come_round(self, at: Size) -> Bool { @comes_of(at, @lots[at].meat.cut_id) }

pub fn Worksheet.comes_of(self, at: Size, cut_id: Int) -> Bool {
  @lots[at].origin is :step(maker) and @entries[maker].cuts_behind.has(cut_id)
}

// The basket that a step is cut for. That's its own, or else the first that uses what it makes.
pub fn Worksheet.cut_for(self, at: Size) -> Size? {
  users = @standing_users(at).map(user => @entries[user].basket)
  own = @entries[at].basket
  if users.has(own) { own } else { users.min() }
}

// Makes a step that cuts count as being for another order of its day.
pub fn Worksheet.pass_on(edit self, at: Size, basket: Size) {
  require @entries[at].cutting is not none and @baskets[basket].order.day == @entries[at].order.day

  @entries[at].basket = basket
  @entries[at].order = @baskets[basket].order
}

// ## The steps that stand

pub fn Worksheet.standing_from(self, first: Size) -> List<Size> {
  var standing = List<Size>()
  for at in first..@entries.size {
    if not @entries[at].is_struck { standing.push(at) }
  }

  standing
}

pub fn Worksheet.in_plan_order(self) -> List<Size> {
  @standing_from(0).sorted_by(at => @entries[at].order.day)
}

// `shop` is the one whose supplies it started with.
pub fn Worksheet.to_plan(self, shop: Shop) -> Plan {
  claim identical(result.shop, shop)

  var plan = Plan.new(shop), index_in_plan = Map<Size, Size>()
  for at in 0..shop.supplies.size { index_in_plan[at] = at }

  // An order may come back to a lot, and has one step for all that it takes of it.
  var handed_over = Map<(Size, Size), Amount>()
  for at in @in_plan_order() {
    entry = @entries[at]
    if entry.cutting is some(cutting) {
      for offset, made in entry.made { index_in_plan[made] = plan.lots.size + offset }
      inputs = entry.inputs.map(input => Draw { ..input, lot: index_in_plan[input.lot] })
      plan.cut(inputs, entry.basket, cutting.pattern.id, cutting.before)
    } else {
      lot = index_in_plan[entry.freshest_lot()]
      edit total = handed_over.get_or_insert((entry.basket, lot), no_meat)
      total = total.plus(entry.amount)
    }
  }

  for (basket, lot), total in handed_over { plan.hand_over(lot, total, basket) }
  plan
}

// ## Finding meat
// These only see lots that have meat left. Each says more in shelves.stet.

pub fn Worksheet.turn_of(self, at: Size) -> Turn { shelves.turn_of(@lots[at]) }

pub fn Worksheet.first_lot(
  edit self,
  cut_id: Int,
  day: Date,
  before: Turn?,
  suits: fn(Worksheet, Size) -> Bool,
) -> Size? {
  (first, looks) = @shelves.first(@lots, cut_id, day, before, at => suits(self, at))
  @effort.looks += looks
  first
}

pub fn Worksheet.visit_lots(edit self, cut_id: Int, day: Date, visit: fn(Worksheet, Size) -> Bool) {
  looks = @shelves.visit(@lots, cut_id, day, at => visit(self, at))
  @effort.looks += looks
}

pub fn Worksheet.count_lots(self, cut_id: Int, day: Date) -> Int {
  @shelves.count(@lots, cut_id, day)
}

pub fn Worksheet.tied_with(self, at: Size) -> [Size] { @shelves.tied_with(@lots, at) }
