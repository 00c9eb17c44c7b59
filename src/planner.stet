// Chooses what to cut for the orders, and how.
import time { Date }
import ./chains { Chain }
import ./draft { Demand, Draft }
import ./plan { Lot, Order, Plan }
import ./yields { Pattern }

// No order's day is before `today`.
pub data Shop {
  today: Date,
  carcass_cuts: Set<Int>,
  patterns: List<Pattern>,
  supplies: List<Lot>,
  orders: List<Order>,
}

// `shortfalls` has what each order still lacks, in its own unit, by its id.
pub data Proposal { plan: Plan, shortfalls: Map<Int, Int> }

pub fn propose(shop: Shop) -> Proposal {
  demand = demand_of(shop)
  var draft = Draft.new(shop.supplies, shop.today)
  while draft.advance(demand) is some(choice) { draft.follow(demand, choice) }

  var shortfalls = Map<Int, Int>()
  for at, order in demand.orders { shortfalls[order.id] = draft.shortfalls[at] }
  Proposal { plan: draft.plan, shortfalls }
}

// When meat is short, it goes to the order that's due first, and then to the one placed first.
fn demand_of(shop: Shop) -> Demand {
  patterns = shop.patterns.map(pattern => Frozen.of(pattern))
  var ways = Map<Int, List<Chain>>()
  for cut_id in Set.of(shop.orders.map(order => order.cut_id)) {
    ways[cut_id] = chains.leading_to(cut_id, patterns).sorted_by(chain => rank(chain, shop))
  }

  Demand { orders: shop.orders.sorted_by(order => (order.day, order.id)), chains: ways }
}

// Broken meat comes before a whole carcass, and then the chain that gives the most of what's
// wanted.
fn rank(chain: Chain, shop: Shop) -> (Bool, F64) {
  var kept = 1.0
  for stage in chain.stages { kept *= stage.pattern.yield.fraction(stage.output) }
  (shop.carcass_cuts.has(chain.source()), -kept)
}
