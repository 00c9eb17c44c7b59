// The ways to get from one cut to another, such as lamb to loin to chops.
import ./meat { Amount, Quantity, Unit, no_meat }
import ./rounding { Rounding }
import ./yields { Pattern, Share }

// A pattern, and the one of its outputs that's wanted. `scraps` of that cut may be waiting to be
// pooled with it in the next stage. Its pieces are rounded as if its batch had the rounding
// `before`.
pub data Stage {
  pattern: Frozen<Pattern>,
  output: Share,
  scraps: Amount = no_meat,
  before: Rounding = Rounding {},
}

// What there is for the next stage, if this one cuts `input`.
pub fn Stage.gives(self, input: Amount) -> Amount {
  @with_scraps(@pattern.yield.step_gives(@output, input, @before))
}

pub fn Stage.with_scraps(self, made: Amount) -> Amount {
  if @scraps.is_empty() or made.is_empty() { return made }
  @scraps.plus(made.part_within(meat.max_grams - @scraps.grams))
}

// Lots may be pooled for more of the wanted pieces, or to be enough for a step at all.
pub fn Stage.may_pool(self) -> Bool {
  yield = @pattern.yield
  yield.can_gain_pieces_of(@output) or yield.required.any(share => yield.can_gain_pieces_of(share))
}

// The pieces that a pool is judged by. If the wanted cut is loose, they're those that a step has to
// make.
pub fn Stage.pieces_from(self, input: Amount) -> Int {
  yield = @pattern.yield
  if @output.cut.kind.is_counted { return yield.step_gives(@output, input, @before).pieces }
  yield.required.sum(share => yield.step_gives(share, input, @before).pieces)
}

// Each stage's output is the next one's input.
pub data Chain { stages: List<Stage> } where not stages.is_empty()

pub fn Chain.source(self) -> Int { @stages[0].pattern.cut_id }

// The stages after the one at this index, if there are any.
pub fn Chain.after(self, at: Size) -> Chain? {
  if at + 1 < @stages.size { Chain { stages: copy @stages[at + 1..] } } else { none }
}

pub fn Chain.may_pool(self) -> Bool { @stages.any(stage => stage.may_pool()) }

// The stages as far as the next that may pool what they make.
pub fn before_pooling(stages: [Stage]) -> [Stage] {
  for at in 1..stages.size {
    if stages[at].may_pool() { return stages[..at] }
  }

  stages
}

// Chains multiply with each level of patterns, so only the shortest few that start with any one
// pattern are kept.
const max_chains_per_pattern = 4

// Returns the ways to make `target`, shortest first. None passes through a cut twice.
pub fn leading_to(target: Int, patterns: [Frozen<Pattern>]) -> List<Chain> {
  var makers = Map<Int, List<Stage>>()
  for pattern in patterns {
    for output in pattern.yield.shares {
      makers.get_or_insert(output.cut.id, []).push(Stage { pattern, output })
    }
  }

  var chains = List<Chain>(), started_by = Map<Int, Int>()
  var waiting = Deque<List<Stage>>()
  waiting.push_back([])
  while waiting.pop_front() is some(later) {
    wanted = later.first()?.pattern.cut_id else target
    for stage in makers.get(wanted) else continue {
      source = stage.pattern.cut_id
      if source == target or later.any(each => each.pattern.cut_id == source) { continue }

      edit count = started_by.get_or_insert(stage.pattern.id, 0)
      if count == max_chains_per_pattern { continue }
      count += 1

      stages = [stage] + later
      chains.push(Chain { stages })
      waiting.push_back(stages)
    }
  }

  chains
}

// What should come out of the last of `stages`, if each takes what's worth cutting of `input` or of
// what the one before made.
pub fn output_of(stages: [Stage], input: Amount) -> Amount {
  var amount = input
  for at, stage in stages {
    if may_be_padded(stages[at..], amount) {
      amount = amount.split(worth_cutting(amount, amount.pieces, stages[at..])).0
    }

    amount = stage.gives(amount)
  }

  amount
}

// Returns the fewest of `stock`'s pieces, or of its grams if it's loose, that give `need` at the
// end of `stages`. If all of it would give less, it's the fewest that give that much.
pub fn least_to_take(stock: Amount, stages: [Stage], need: Quantity, unit: Unit) -> Quantity {
  require not stock.is_empty()

  goal = min(need, output_of(stages, stock).measured_in(unit))
  enough = fewest(stock.count(), count => {
    (taken, _) = stock.split(worth_cutting(stock, count, stages))
    output_of(stages, taken).measured_in(unit) >= goal
  })

  worth_cutting(stock, enough, stages)
}

// How many of `count` of `stock`'s parts are worth cutting. A piece isn't if it would only make a
// counted cut heavier.
pub fn worth_cutting(stock: Amount, count: Quantity, stages: [Stage]) -> Quantity {
  if stages.size < 2 { return unpadded(stock, count, stages) }

  // That goes for the first stage's own cut too, even if a later one could use the weight.
  unpadded(stock, unpadded(stock, count, stages[..1]), stages)
}

fn unpadded(stock: Amount, count: Quantity, stages: [Stage]) -> Quantity {
  if count == 1 or not may_be_padded(stages, stock) { return count }

  made = pieces_made(stages, stock.split(count).0)
  if made == 0 or pieces_made(stages, stock.split(count - 1).0) < made { return count }
  fewest(count - 1, fewer => pieces_made(stages, stock.split(fewer).0) >= made)
}

fn may_be_padded(stages: [Stage], input: Amount) -> Bool {
  input.pieces > 1 and stages.any(stage => stage.pattern.yield.takes_several_for(stage.output))
}

// The pieces that come of `input`, as far along `stages` as the meat is counted.
fn pieces_made(stages: [Stage], input: Amount) -> Int {
  var amount = input
  for stage in stages {
    if not stage.output.cut.kind.is_counted { break }
    amount = stage.gives(amount)
  }

  amount.pieces
}

// The least count that `is_enough`, given that `most` is, and that more is never worse.
pub fn fewest(most: Quantity, is_enough: fn(Quantity) -> Bool) -> Quantity {
  var too_few = 0, enough = most
  while too_few + 1 < enough {
    count = (too_few + enough) / 2
    if is_enough(count) { enough = count } else { too_few = count }
  }

  enough
}

// ## Other ways

// The chains that are kept may all give too little to make a piece, when a longer one wouldn't.
// This looks for one, starting from the meat that's there.
pub type Finder {
  target: Int,

  // The stages that can lead to the target, by the cut that they take.
  stages: Map<Int, List<Stage>>,
  dead_ends: Set<(Int, Amount)> = Set(),
}

// `ways` are the chains that are kept for `target`.
pub fn Finder.new(target: Int, ways: [Chain], patterns: [Frozen<Pattern>]) -> Finder {
  var stages = Map.of(ways, chain => (chain.source(), List<Stage>()))
  for pattern in patterns {
    for output in pattern.yield.shares {
      if output.cut.id != target and not stages.has(output.cut.id) { continue }
      if edit stages.get(pattern.cut_id) is some(onward) { onward.push(Stage { pattern, output }) }
    }
  }

  Finder { target, stages }
}

// The target, and then each cut that it can be made from.
pub fn Finder.sources(self) -> List<Int> { [@target] + @stages.keys() }

// Small amounts soon come to nothing, and large ones to the target, so this is seldom reached.
const max_amounts_tried = 2000

// The fewest stages by which this meat gives any of the target, and passes through no cut twice.
pub fn Finder.way_from(edit self, cut_id: Int, amount: Amount) -> List<Stage>? {
  if @dead_ends.has((cut_id, amount)) { return none }

  var tried = Set<(Int, Amount)>(), waiting = Deque<(Int, Amount, List<Stage>)>()
  waiting.push_back((cut_id, amount, []))
  while waiting.pop_front() is some((reached, left, way)) {
    if reached == @target { return way }
    if tried.size == max_amounts_tried { break }
    if way.any(stage => stage.pattern.cut_id == reached) or not tried.add((reached, left)) {
      continue
    }

    for stage in @stages[reached] {
      made = output_of([stage], left)
      if not made.is_empty() {
        waiting.push_back((stage.output.cut.id, made, way + [stage]))
      }
    }
  }

  _ = @dead_ends.add((cut_id, amount))
  none
}
