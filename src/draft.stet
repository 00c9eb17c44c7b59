// A plan that's being written, one order at a time. It serves each from meat that's already cut,
// and stops whenever there's a choice of what to cut next.
import time { Date }
import ./chains { Chain, Stage }
import ./meat { Quantity }
import ./plan { Lot, Order, Plan }

// `orders` are in the order that they're served, so their days never go back. `chains` has the ways
// to make each ordered cut, with the likeliest first.
pub data Demand { orders: List<Order>, chains: Map<Int, List<Chain>> }

// Cutting the lot at this index, by the chain at this index among those for the current order.
pub data Choice { lot: Size, chain: Size }

pub type Draft {
  pub readonly plan: Plan = Plan.new(),

  // What each order that has had its turn still lacks, in its own unit.
  pub readonly shortfalls: List<Int> = [],

  // What the current order has been given so far.
  given: Int = 0,

  // For each cut, the lots that still have usable meat, in the order that they're to be used.
  shelves: Map<Int, List<Size>> = Map(),
  day: Date,

  // How many times it has looked at a shelf or a lot, as a measure of the time that it took.
  pub readonly looks: Int = 0,
}

pub fn Draft.new(supplies: [Lot], today: Date) -> Draft {
  var draft = Draft { day: today }
  for lot in supplies { draft.plan.supply(lot) }
  draft.shelve_from(0)
  draft
}

// Serves orders until one needs more meat cut, and returns the likeliest way to do that. It returns
// none once every order has had its turn.
pub fn Draft.advance(edit self, demand: Demand) -> Choice? {
  while demand.orders.get(@shortfalls.size) is some(order) {
    if order.day > @day { @move_on_to(order.day) }
    @serve(order)
    if @need(order) is not none {
      for chain in 0..demand.chains[order.cut_id].size {
        if @choice_for(demand, chain) is some(choice) { return choice }
      }
    }

    @shortfalls.push(@need(order) else 0)
    @given = 0
  }

  none
}

// Cuts through a choice's chain, as far as the current order needs. What each stage makes along the
// way may already be enough.
pub fn Draft.follow(edit self, demand: Demand, choice: Choice) {
  order = demand.orders[@shortfalls.size]
  stages = demand.chains[order.cut_id][choice.chain].stages
  var at = choice.lot
  for index, stage in stages {
    need = @need(order) else return
    first_made = @plan.lots.size
    count = chains.least_to_take(@plan.left[at], stages[index..], need, order.unit)
    @plan.cut(at, count, order, stage.pattern)
    @unshelve_if_empty(at)
    @shelve_from(first_made)
    @serve(order)

    offset = @plan.lots[first_made..].find_where(lot => lot.meat.cut_id == stage.output.cut.id)
      else panic("a chain is only chosen if each stage gives something")
    at = first_made + offset
  }
}

// Every way to cut more for the order that `advance` stopped at, with the likeliest first.
pub fn Draft.choices(edit self, demand: Demand) -> List<Choice> {
  var choices = List<Choice>()
  for chain in 0..demand.chains[demand.orders[@shortfalls.size].cut_id].size {
    if @choice_for(demand, chain) is some(choice) { choices.push(choice) }
  }

  choices
}

// A chain isn't a choice if it could be joined partway, since that would make a loin, say, while
// there's one on the shelf.
fn Draft.choice_for(edit self, demand: Demand, chain: Size) -> Choice? {
  stages = demand.chains[demand.orders[@shortfalls.size].cut_id][chain].stages
  lot = try @first_lot_for(stages)
  for joined_at in 1..stages.size {
    if @first_lot_for(stages[joined_at..]) is not none { return none }
  }

  Choice { lot, chain }
}

// The first lot on the shelf that would give anything if it went through `stages`.
fn Draft.first_lot_for(edit self, stages: [Stage]) -> Size? {
  @looks += 1
  for at in try @shelves.get(stages[0].pattern.cut_id) {
    @looks += 1
    if not chains.output_of(stages, @plan.left[at]).is_empty() and not @has_come_round(at) {
      return at
    }
  }

  none
}

// Whether a lot is planned to be made from its own cut, as the trimmings left by grinding are. Such
// a lot isn't cut again, or a plan could grind the same meat thousands of times.
fn Draft.has_come_round(self, at: Size) -> Bool {
  var source = at
  while @plan.lots[source].origin is :step(step) {
    source = @plan.steps[step].lot
    if @plan.lots[source].meat.cut_id == @plan.lots[at].meat.cut_id { return true }
  }

  false
}

// It's none once the current order has enough.
fn Draft.need(self, order: Order) -> Quantity? { Quantity.of(order.quantity - @given) }

fn Draft.serve(edit self, order: Order) {
  while @need(order) is some(need) {
    at: Size = @shelves.get(order.cut_id)?.first() else return
    before = @plan.left[at].measured_in(order.unit)
    @plan.hand_over(at, chains.least_to_take(@plan.left[at], [], need, order.unit), order)
    @given += before - @plan.left[at].measured_in(order.unit)
    @unshelve_if_empty(at)
  }
}

// ## Shelves

// What's in the cooler comes before what's yet to be cut, and then the earliest date comes first.
fn turn_of(lot: Lot) -> (Bool, Date) { (lot.origin is not :lot(_), lot.meat.use_by) }

fn Draft.shelve_from(edit self, first: Size) {
  for at in first..@plan.lots.size {
    lot = @plan.lots[at]
    if lot.meat.use_by < @day { continue }
    edit shelf = @shelves.get_or_insert(lot.meat.cut_id, [])
    shelf.insert(shelf.partition_point(other => turn_of(@plan.lots[other]) <= turn_of(lot)), at)
  }
}

fn Draft.unshelve_if_empty(edit self, at: Size) {
  if not @plan.left[at].is_empty() { return }
  edit shelf = @shelves[@plan.lots[at].meat.cut_id]
  _ = shelf.remove(shelf.find(at) else panic("meat is only taken from a shelf"))
}

fn Draft.move_on_to(edit self, day: Date) {
  @day = day
  @looks += @plan.lots.size
  for _, edit shelf in @shelves { shelf.retain(at => @plan.lots[at].meat.use_by >= day) }
}
