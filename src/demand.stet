// What a shop's orders ask for, and the ways to make each ordered cut. It's the same for all
// drafts.
import ./chains { Chain }
import ./plan { Order, Shop }
import ./yields { Pattern }

// `orders` are in the order that they're served, so their days never go back. `ways` has the ways
// to make each ordered cut, with the likeliest first, and `broken_ways` those of them that break no
// carcass.
pub data Demand {
  orders: List<Order>,
  ways: Map<Int, List<Chain>>,
  broken_ways: Map<Int, List<Chain>>,
  patterns: List<Frozen<Pattern>>,
  carcass_cuts: Set<Int>,
}

pub fn Demand.of(shop: Shop) -> Demand {
  patterns = shop.patterns.map(pattern => Frozen.of(pattern))
  var ways = Map<Int, List<Chain>>(), broken_ways = Map<Int, List<Chain>>()
  for cut_id in Set.of(shop.orders.map(order => order.cut_id)) {
    ways[cut_id] = chains.leading_to(cut_id, patterns).sorted_by(chain => rank(chain, shop))
    broken_ways[cut_id] = ways[cut_id].filter(way => {
      not way.stages.any(stage => shop.carcass_cuts.has(stage.pattern.cut_id))
    })
  }

  Demand { orders: shop.orders, ways, broken_ways, patterns, carcass_cuts: shop.carcass_cuts }
}

// Broken meat comes before a whole carcass, and then the chain that gives the most of what's
// wanted.
fn rank(chain: Chain, shop: Shop) -> (Bool, F64) {
  var kept = 1.0
  for stage in chain.stages { kept *= stage.pattern.yield.fraction(stage.output) }
  (shop.carcass_cuts.has(chain.source()), -kept)
}

pub fn Demand.is_large(self) -> Bool { @orders.size > 500 }
