// A plan that's being written, one order at a time. It serves each from meat that's already cut,
// and stops whenever there's a choice of what to cut next.
import time { Date }
import ./demand { Demand }
import ./finishing
import ./picking { Manner, Picker }
import ./plan { Lot, Order }
import ./promising
import ./revising
import ./worksheet { Worksheet }

// Cutting by the chain at this index, among those for the current order.
pub data Choice { chain: Size }

pub type Draft {
  pub readonly worksheet: Worksheet,

  // The index of the order that's being served.
  current: Size = 0,

  // The cuts that an order has been left short of, with its day. Pooling again for the next would
  // be in vain, and meat that turns up later is owed to the first.
  run_out: Set<(Int, Date)> = Set(),

  // Whether sparing has been done, and came to its end within its limits.
  pub readonly is_spared: Bool = false,
}

pub fn Draft.new(supplies: [Lot]) -> Draft { Draft { worksheet: Worksheet.new(supplies) } }

// Serves every order in the likeliest way, with no second thoughts.
pub fn Draft.rough(supplies: [Lot], demand: Demand, manner: Manner) -> Draft {
  var worksheet = Worksheet.new(supplies)
  for basket, order in demand.orders {
    worksheet.add_basket(order)
    picker = Picker { basket, goal: order.quantity, manner }
    picker.serve_by_any(edit worksheet, demand.ways[order.cut_id])
  }

  promising.keep_promises(edit worksheet, demand)
  Draft { worksheet, current: demand.orders.size }
}

pub fn Draft.settle(edit self) { revising.settle(edit @worksheet, 0) }

// Serves orders until one needs more meat cut, and returns the likeliest way to do that. It returns
// none once every order has had its turn.
pub fn Draft.advance(edit self, demand: Demand) -> Choice? {
  while demand.orders.get(@current) is some(order) {
    if @worksheet.baskets.size == @current { @worksheet.add_basket(order) }
    @picker().serve(edit @worksheet)
    if @picker().need(@worksheet) is not none {
      for chain in 0..demand.ways[order.cut_id].size {
        if @can_follow(demand, chain) { return Choice { chain } }
      }
    }

    @move_on(demand)
  }

  none
}

// Each order is settled before the next, and each day too, so that what one puts back is there for
// those that follow.
fn Draft.move_on(edit self, demand: Demand) {
  Order { day, cut_id, .. } = demand.orders[@current]
  @picker().end_gathering(edit @worksheet, demand.ways[cut_id], first_entry: 0)
  revising.settle(edit @worksheet, @current)
  if @worksheet.baskets[@current].short() > 0 { @run_out.add((cut_id, day)) }
  @current += 1
  if demand.orders.get(@current)?.day != day {
    revising.settle(edit @worksheet, demand.orders.partition_point(order => order.day < day))
  }
}

// Serves the orders that remain, in the likeliest way.
pub fn Draft.serve_rest(edit self, demand: Demand) {
  while @advance(demand) is some(choice) { @follow(demand, choice) }
}

// Serves the orders that remain, and then has the second thoughts that finishing.stet lists.
pub fn Draft.finish(edit self, demand: Demand) {
  @serve_rest(demand)
  @is_spared = finishing.finish(edit @worksheet, demand)
}

// It's for the one finished draft that becomes the plan.
pub fn Draft.finish_as_chosen(edit self, demand: Demand) {
  @is_spared = finishing.finish_chosen(edit @worksheet, demand, @is_spared)
}

// A choice that's only gathering goes on to the next lot, or a pool of three would take three
// unlikely choices. It stops at one carcass, whose joints may give the rest.
pub fn Draft.follow(edit self, demand: Demand, choice: Choice) {
  chain = demand.ways[demand.orders[@current].cut_id][choice.chain]
  given = @worksheet.baskets[@current].given
  loop {
    @picker().cut_through(edit @worksheet, chain.stages)
    is_gathering = @worksheet.baskets[@current].given == given and chain.may_pool()
    if not is_gathering or demand.carcass_cuts.has(chain.source()) { return }
    if not @can_follow(demand, choice.chain) { return }
  }
}

// Every way to cut more for the order that `advance` stopped at, with the likeliest first.
pub fn Draft.choices(edit self, demand: Demand) -> List<Choice> {
  var choices = List<Choice>()
  for chain in 0..demand.ways[demand.orders[@current].cut_id].size {
    if @can_follow(demand, chain) { choices.push(Choice { chain }) }
  }

  choices
}

// Whether a choice gives the order something, with no more gathered for it.
pub fn Draft.is_sure(edit self, demand: Demand, choice: Choice) -> Bool {
  chain = demand.ways[demand.orders[@current].cut_id][choice.chain]
  not chain.may_pool() or @picker().sure().can_start(edit @worksheet, chain.stages)
}

// What each order still lacks, in its own unit.
pub fn Draft.shortfalls(self) -> List<Int> { @worksheet.baskets.map(basket => basket.short()) }

// A chain isn't a choice if it could be joined partway, since that would make a loin, say, while
// there's one on the shelf.
fn Draft.can_follow(edit self, demand: Demand, chain: Size) -> Bool {
  stages = demand.ways[demand.orders[@current].cut_id][chain].stages
  picker = @picker()
  if not picker.can_start(edit @worksheet, stages) { return false }
  for joined_at in 1..stages.size {
    if picker.can_start(edit @worksheet, stages[joined_at..]) { return false }
  }

  true
}

fn Draft.picker(self) -> Picker {
  Order { cut_id, day, quantity, .. } = @worksheet.baskets[@current].order
  manner: Manner = if @run_out.has((cut_id, day)) { :apart } else { :gathering }
  Picker { basket: @current, goal: quantity, manner }
}
