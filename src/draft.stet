// A plan that's being written, one order at a time. It serves each from meat that's already cut,
// and stops whenever there's a choice of what to cut next.
import time { Date }
import ./chains { Chain }
import ./meat { Quantity }
import ./plan { Lot, Order, Plan }

// `orders` are in the order that they're served, so their days never go back. `chains` has the ways
// to make each ordered cut, with the likeliest first.
pub data Demand { orders: List<Order>, chains: Map<Int, List<Chain>> }

// Cutting the lot at this index, by the chain at this index among those for the current order.
pub data Choice { lot: Size, chain: Size }

pub type Draft {
  pub readonly plan: Plan = Plan.new(),

  // What each order that has had its turn still lacks, in its own unit.
  pub readonly shortfalls: List<Int> = [],

  // What the current order has been given so far.
  given: Int = 0,

  // For each cut, the lots that still have usable meat, in the order that they're to be used.
  shelves: Map<Int, List<Size>> = Map(),
  day: Date,
}

pub fn Draft.new(supplies: [Lot], today: Date) -> Draft {
  var draft = Draft { day: today }
  for lot in supplies { draft.plan.supply(lot) }
  draft.shelve_from(0)
  draft
}

// Serves orders until one needs more meat cut, and returns the likeliest way to do that. It returns
// none once every order has had its turn.
pub fn Draft.advance(edit self, demand: Demand) -> Choice? {
  while demand.orders.get(@shortfalls.size) is some(order) {
    if order.day > @day { @move_on_to(order.day) }
    @serve(order)
    if @need(order) is not none {
      for chain in 0..demand.chains[order.cut_id].size {
        if @choice_for(demand, chain) is some(choice) { return choice }
      }
    }

    @shortfalls.push(@need(order) else 0)
    @given = 0
  }

  none
}

// Cuts through a choice's chain, as far as the current order needs. What each stage makes along the
// way may already be enough.
pub fn Draft.follow(edit self, demand: Demand, choice: Choice) {
  order = demand.orders[@shortfalls.size]
  stages = demand.chains[order.cut_id][choice.chain].stages
  var at = choice.lot
  for index, stage in stages {
    need = @need(order) else return
    first_made = @plan.lots.size
    count = chains.least_to_take(@plan.left[at], stages[index..], need, order.unit)
    @plan.cut(at, count, order, stage.pattern)
    @unshelve_if_empty(at)
    @shelve_from(first_made)
    @serve(order)

    offset = @plan.lots[first_made..].find_where(lot => lot.meat.cut_id == stage.output.cut.id)
      else panic("a chain is only chosen if each stage gives something")
    at = first_made + offset
  }
}

// The first lot on the shelf that's large enough to give anything by this chain.
fn Draft.choice_for(self, demand: Demand, chain: Size) -> Choice? {
  way = demand.chains[demand.orders[@shortfalls.size].cut_id][chain]
  shelf = try @shelves.get(way.source())
  lot = try shelf.first_where(at => not chains.output_of(way.stages, @plan.left[at]).is_empty())
  Choice { lot, chain }
}

// It's none once the current order has enough.
fn Draft.need(self, order: Order) -> Quantity? { Quantity.of(order.quantity - @given) }

fn Draft.serve(edit self, order: Order) {
  while @need(order) is some(need) {
    at: Size = @shelves.get(order.cut_id)?.first() else return
    before = @plan.left[at].measured_in(order.unit)
    @plan.hand_over(at, chains.least_to_take(@plan.left[at], [], need, order.unit), order)
    @given += before - @plan.left[at].measured_in(order.unit)
    @unshelve_if_empty(at)
  }
}

// ## Shelves

// What's in the cooler comes before what's yet to be cut, and then the earliest date comes first.
fn turn_of(lot: Lot) -> (Bool, Date) { (lot.origin is not :lot(_), lot.meat.use_by) }

fn Draft.shelve_from(edit self, first: Size) {
  for at in first..@plan.lots.size {
    lot = @plan.lots[at]
    if lot.meat.use_by < @day { continue }
    edit shelf = @shelves.get_or_insert(lot.meat.cut_id, [])
    shelf.insert(shelf.partition_point(other => turn_of(@plan.lots[other]) <= turn_of(lot)), at)
  }
}

fn Draft.unshelve_if_empty(edit self, at: Size) {
  if not @plan.left[at].is_empty() { return }
  edit shelf = @shelves[@plan.lots[at].meat.cut_id]
  _ = shelf.remove(shelf.find(at) else panic("meat is only taken from a shelf"))
}

fn Draft.move_on_to(edit self, day: Date) {
  @day = day
  for _, edit shelf in @shelves { shelf.retain(at => @plan.lots[at].meat.use_by >= day) }
}
