// The ways to get from one cut to another, such as lamb to loin to chops.
import ./meat { Amount, Quantity, Unit }
import ./yields { Pattern, Share }

// A pattern, and the one of its outputs that's wanted.
pub data Stage { pattern: Frozen<Pattern>, output: Share }

// Each stage's output is the next one's input.
pub data Chain { stages: List<Stage> } where not stages.is_empty()

pub fn Chain.source(self) -> Int { @stages[0].pattern.cut_id }

// Chains multiply with each level of patterns, so only the shortest few that start with any one
// pattern are tried at each choice. More are tried for an order that would be left short, since the
// shortest may all give too little to make a piece.
pub const usual_limit = 4
pub const widest_limit = 32

// Returns the ways to make `target`, shortest first. None passes through a cut twice, and no more
// than `limit` start with one pattern.
pub fn leading_to(
  target: Int,
  patterns: [Frozen<Pattern>],
  limit: Int = usual_limit,
) -> List<Chain> {
  var makers = Map<Int, List<Stage>>()
  for pattern in patterns {
    for output in pattern.yield.shares {
      makers.get_or_insert(output.cut.id, []).push(Stage { pattern, output })
    }
  }

  var chains = List<Chain>(), started_by = Map<Int, Int>()
  var waiting = Deque<List<Stage>>()
  waiting.push_back([])
  while waiting.pop_front() is some(later) {
    wanted = later.first()?.pattern.cut_id else target
    for stage in makers.get(wanted) else continue {
      source = stage.pattern.cut_id
      if source == target or later.any(each => each.pattern.cut_id == source) { continue }

      edit count = started_by.get_or_insert(stage.pattern.id, 0)
      if count == limit { continue }
      count += 1

      stages = [stage] + later
      chains.push(Chain { stages })
      waiting.push_back(stages)
    }
  }

  chains
}

// What should come out of the last of `stages`, if `input` goes through them all.
pub fn output_of(stages: [Stage], input: Amount) -> Amount {
  var amount = input
  for stage in stages { amount = stage.pattern.yield.amount_of(stage.output, amount) }
  amount
}

// Returns the fewest of `stock`'s pieces, or of its grams if it's loose, that give `need` at the
// end of `stages`. If all of it would give less, it's the fewest that give that much.
pub fn least_to_take(stock: Amount, stages: [Stage], need: Quantity, unit: Unit) -> Quantity {
  require not stock.is_empty()

  goal = min(need, output_of(stages, stock).measured_in(unit))
  var too_few = 0, enough = stock.count()
  while too_few + 1 < enough {
    count = (too_few + enough) / 2
    (taken, _) = stock.split(count)
    if output_of(stages, taken).measured_in(unit) >= goal {
      enough = count
    } else {
      too_few = count
    }
  }

  enough
}
