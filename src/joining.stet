// Joins steps that would share a batch, where that gains something. Each order has its own steps,
// and each step rounds down, so together they can give more, or take less.
import time { Date }
import ./chains { Chain, Stage }
import ./cutting
import ./meat { Amount, Quantity, no_meat }
import ./padding
import ./picking { Picker }
import ./plan { Draw }
import ./pooling
import ./repeating { StandIns }
import ./replaying
import ./worksheet { Worksheet }
import ./yields { Likeness, Pattern }

// Steps that could be one. `inputs` has what they take of each lot, and `made` the parts that they
// make of each cut.
data Group {
  pattern: Frozen<Pattern>,
  likeness: Likeness,
  steps: List<Size> = [],
  inputs: Map<Size, Amount> = Map(),
  total: Amount = no_meat,
  made: Map<Int, Int> = Map(),
}

fn Group.has_room(self, draws: [Draw]) -> Bool {
  @total.grams + draws.sum(draw => draw.amount.grams) <= meat.max_grams
    and @inputs.size + draws.count(draw => not @inputs.has(draw.lot)) <= meat.max_lots
}

fn Group.add_input(edit self, draw: Draw) {
  edit taken = @inputs.get_or_insert(draw.lot, no_meat)
  taken = taken.plus(draw.amount)
  @total = @total.plus(draw.amount)
}

fn Group.add_step(edit self, worksheet: Worksheet, at: Size) {
  @steps.push(at)
  for input in worksheet.entries[at].inputs { @add_input(input) }
  for lot in worksheet.entries[at].made {
    @made.get_or_insert(
      worksheet.lots[lot].meat.cut_id,
      0,
    ) += worksheet.lots[lot].meat.amount.count()
  }
}

// A batch's steps, in as many groups as a job's limits call for. One whose meat has come round may
// have to wait for the others.
fn groups_in(
  worksheet: Worksheet,
  pattern: Frozen<Pattern>,
  likeness: Likeness,
  entries: [Size],
) -> List<Group> {
  var groups = List<Group>()
  for at in entries {
    entry = worksheet.entries[at]
    if entry.is_struck or entry.inputs.any(input => worksheet.has_come_round(input.lot)) {
      continue
    }

    if not (groups.last() is some(last) and last.has_room(entry.inputs)) {
      groups.push(Group { pattern, likeness })
    }

    groups[groups.size - 1].add_step(worksheet, at)
  }

  groups
}

// A pattern's groups, or just those that are cut by some day.
fn groups_of(worksheet: Worksheet, pattern: Frozen<Pattern>, by_day: Date? = none) -> List<Group> {
  var groups = List<Group>()
  for likeness, batch in worksheet.batches.by_pattern.get(pattern.id) else return [] {
    if by_day is some(day) and likeness.cut_on > day { continue }
    groups += groups_in(worksheet, pattern, likeness, batch.entries)
  }

  groups
}

// What cutting it all at once, with `more`, would add to the stage's cut.
fn Group.gain(self, stage: Stage, more: Amount = no_meat) -> Amount {
  given = stage.gives(topped_up(@total, more))
  extra = Quantity.of(given.count() - (@made.get(stage.output.cut.id) else 0)) else return no_meat
  given.split(extra).0
}

fn topped_up(amount: Amount, more: Amount) -> Amount {
  amount.plus(more.part_within(meat.max_grams - amount.grams))
}

// Whether what it makes of the stage's cut keeps until `day`.
fn Group.lasts(self, stage: Stage, day: Date) -> Bool {
  day <= cutting.use_by(@likeness.use_by, @likeness.cut_on, stage.output.cut.keeps_days)
}

// Cuts the first `count` parts of its meat in one step for this basket, in place of its steps.
// Returns whether it did, which it doesn't if an order would be the shorter.
fn Group.cut_as_one(self, edit worksheet: Worksheet, count: Int, basket: Size) -> Bool {
  inputs = pooling.split(@draws(worksheet), count).0
  worksheet.attempt(trial => @join(edit trial, inputs, basket))
}

// Moves all that used its steps' meat to what one step makes of `inputs`.
fn Group.join(self, edit worksheet: Worksheet, inputs: [Draw], basket: Size) -> Bool {
  dependents =
    Set.of(@steps.flat_map(at => copy worksheet.with_dependents(at)[1..])).keys().sorted()
  replays = replaying.strike_out(edit worksheet, dependents)
  for at in reverse @steps { worksheet.strike(at) }
  if inputs.is_empty() { return dependents.is_empty() }

  day = worksheet.baskets[basket].order.day
  if not pooling.may_cut(worksheet, inputs, @pattern, day) { return false }

  if @steps.size > 1 { worksheet.effort.has_joined = true }
  var stand_ins = StandIns()
  made = worksheet.cut(copy inputs, basket, @pattern)
  for at in @steps { repeating.stand_in(worksheet, made, at, edit stand_ins) }
  repeating.repeat(edit worksheet, dependents, edit stand_ins)
    and replaying.top_up_all(edit worksheet, replays)
}

fn Group.draws(self, worksheet: Worksheet) -> List<Draw> {
  @inputs
    .map((lot, amount) => Draw { lot, amount })
    .sorted_by(draw => (worksheet.turn_of(draw.lot), draw.lot))
}

// The order that its step would be for. One that wants loose meat comes first, since no piece that
// the step takes is then padding.
fn Group.basket(self, worksheet: Worksheet) -> Size {
  at = @steps.first_where(each => {
    padding.aims_of(worksheet, each).any(aim => not aim.output.cut.kind.is_counted)
  })

  worksheet.entries[at else @steps[0]].basket
}

// Joining evens out the weights of the pieces. If an order can't have that, it leaves out the steps
// whose pieces are wanted for their weight.
fn Group.without_weighed(self, worksheet: Worksheet) -> Group? {
  var rest = Group { pattern: @pattern, likeness: @likeness }
  for at in @steps {
    if not is_weighed(worksheet, at) { rest.add_step(worksheet, at) }
  }

  if 0 < rest.steps.size < @steps.size { rest } else { none }
}

fn is_weighed(worksheet: Worksheet, at: Size) -> Bool {
  worksheet.standing_users(at).any(user => {
    entry = worksheet.entries[user]
    entry.amount.is_counted() and (not entry.is_hand_over() or entry.order.unit == :grams)
  })
}

// ## Taking less

// The fewest of its parts that would give all that's used of what it makes.
fn Group.least_needed(self, worksheet: Worksheet) -> Int {
  var used = Map<Int, (Int, Int)>()
  for at in @steps {
    for lot in worksheet.entries[at].made {
      taken = worksheet.lots[lot].meat.amount.minus(worksheet.left[lot])
      if taken.is_empty() { continue }
      edit sum = used.get_or_insert(worksheet.lots[lot].meat.cut_id, (0, 0))
      sum = (sum.0 + taken.count(), sum.1 + taken.grams)
    }
  }

  if used.is_empty() { return 0 }
  keeps_weight = not @total.is_counted() and @steps.any(at => is_weighed(worksheet, at))
  (draws, yield) = (@draws(worksheet), @pattern.yield)
  chains.fewest(@total.count(), count => {
    input = if @total.is_counted() {
      plan.total(pooling.split(draws, count).0)
    } else {
      Amount { grams: count }
    }

    used.all((cut_id, wanted) => {
      given = yield.step_gives(yield.share_of(cut_id), input)
      given.count() >= wanted.0 and (not keeps_weight or given.grams >= wanted.1)
    })
  })
}

// Joins its steps if they then take less, and returns whether it did.
fn Group.tighten(self, edit worksheet: Worksheet) -> Bool {
  @take_less(edit worksheet)
    or (@without_weighed(worksheet) is some(rest) and rest.take_less(edit worksheet))
}

fn Group.take_less(self, edit worksheet: Worksheet) -> Bool {
  count = @least_needed(worksheet)
  count < @total.count() and @cut_as_one(edit worksheet, count, @basket(worksheet))
}

// Joins each batch by these patterns that then takes less, and returns whether there were any.
pub fn tighten_all(edit worksheet: Worksheet, patterns: [Frozen<Pattern>]) -> Bool {
  var has_changed = false
  for pattern in patterns {
    for group in groups_of(worksheet, pattern) {
      if group.is_standing(worksheet) and group.tighten(edit worksheet) { has_changed = true }
    }
  }

  has_changed
}

// Where patterns go round in a circle, joining one group can redo the steps of another.
fn Group.is_standing(self, worksheet: Worksheet) -> Bool {
  @steps.all(at => not worksheet.entries[at].is_struck)
}

// ## Giving more

// For each cut, about the most parts of it that joining could find for one order.
pub fn reach(edit worksheet: Worksheet, patterns: [Frozen<Pattern>]) -> Map<Int, Int> {
  var most = Map<Int, Int>()
  for pattern in patterns {
    for group in groups_of(worksheet, pattern) {
      // A step of loose meat rounds off up to a gram of what it takes, and of what it makes.
      if pattern.yield.is_of_loose_meat() {
        most.get_or_insert(pattern.cut_id, 0) += 2 * group.steps.size
      }

      unsold = unsold_total(edit worksheet, pattern, group.likeness.cut_on)
      for output in pattern.yield.shares {
        stage = Stage { pattern, output }
        grown = group.gain(stage, unsold).count() - stage.gives(unsold).count()
        most.get_or_insert(output.cut.id, 0) += max(group.gain(stage).count(), grown)
      }
    }
  }

  // Mince that's found saves the trimmings that it would be ground from.
  found = copy most
  for pattern in patterns {
    if not pattern.yield.is_of_loose_meat() { continue }
    for share in pattern.yield.shares {
      if share.cut.kind.is_counted { continue }
      most.get_or_insert(pattern.cut_id, 0) += 2 * (found.get(share.cut.id) else 0)
    }
  }

  most
}

// Gives the picker's order what it can by joining steps along `ways`. Unsold meat may be added to
// them, if `may_add` to their pattern. Returns whether the order got more.
pub fn serve(
  edit worksheet: Worksheet,
  picker: Picker,
  ways: [Chain],
  patterns: [Frozen<Pattern>],
  may_add: fn(Pattern) -> Bool,
) -> Bool {
  has_gained = serve_by_ways(edit worksheet, picker, ways, may_add)
  if picker.need(worksheet) is none { return has_gained }

  // Other orders' steps may take a few grams more of the loose meat than they would together.
  given = worksheet.baskets[picker.basket].given
  rivals = rivals_of(ways, patterns)
  worksheet.attempt(trial => {
    var has_freed = false
    while tighten_all(edit trial, rivals) { has_freed = true }
    if not has_freed { return false }
    picker.serve(edit trial)
    _ = serve_by_ways(edit trial, picker, ways, may_add)
    trial.baskets[picker.basket].given > given
  }) or has_gained
}

// The patterns that take loose meat which is along these ways, or is made from such meat.
fn rivals_of(ways: [Chain], patterns: [Frozen<Pattern>]) -> List<Frozen<Pattern>> {
  var cuts = Set<Int>(), rivals = List<Frozen<Pattern>>()
  for way in ways {
    for stage in way.stages { cuts.extend([stage.pattern.cut_id, stage.output.cut.id]) }
  }

  var others = patterns.filter(pattern => pattern.yield.is_of_loose_meat())
  while others.find_where(pattern => cuts.has(pattern.cut_id)) is some(at) {
    rival = others.remove(at)
    cuts.extend(rival.yield.shares.map(share => share.cut.id))
    rivals.push(rival)
  }

  rivals
}

fn serve_by_ways(
  edit worksheet: Worksheet,
  picker: Picker,
  ways: [Chain],
  may_add: fn(Pattern) -> Bool,
) -> Bool {
  (day, given) =
    (worksheet.baskets[picker.basket].order.day, worksheet.baskets[picker.basket].given)
  var prospects = Map<Int, Prospect>()
  for way in ways {
    need = picker.need(worksheet) else break

    // Joining is slow, so the sums are done first.
    var gain = no_meat
    for stage in way.stages {
      gain = prospects
        .get_or_insert_by(stage.pattern.id, () => Prospect.new(edit worksheet, stage, day, may_add))
        .gain(stage, day, if may_add(stage.pattern) { gain } else { no_meat })
    }

    if gain.is_empty() { continue }

    // Joints aren't cut together just for a few grams of trimmings, unless those fill the order.
    first = way.stages[0].pattern
    is_rounding = not first.yield.is_of_loose_meat() and prospects[first.id].unsold.is_empty()
    if is_rounding and not gain.is_counted() and gain.grams < need { continue }

    if worksheet.attempt(trial => serve_by(edit trial, picker, way, may_add)) { prospects.clear() }
  }

  worksheet.baskets[picker.basket].given > given
}

// A pattern's steps up to some day, and the `unsold` meat that could be added on that day.
data Prospect { groups: List<Group>, unsold: Amount }

fn Prospect.new(
  edit worksheet: Worksheet,
  stage: Stage,
  day: Date,
  may_add: fn(Pattern) -> Bool,
) -> Prospect {
  unsold = if may_add(stage.pattern) {
    unsold_total(edit worksheet, stage.pattern, day)
  } else {
    no_meat
  }

  Prospect { groups: groups_of(worksheet, stage.pattern, day), unsold }
}

// About the most that joining could add to the stage's cut, if the stage before gave `more`.
fn Prospect.gain(self, stage: Stage, day: Date, more: Amount) -> Amount {
  spare = topped_up(@unsold, more)
  var joined = no_meat, grown = stage.gives(spare)
  for group in @groups {
    if not group.lasts(stage, day) { continue }
    joined = topped_up(joined, group.gain(stage))
    if group.likeness.cut_on < day or spare.is_empty() { continue }
    gain = group.gain(stage, spare)
    if gain.count() > grown.count() { grown = gain }
  }

  topped_up(joined, grown)
}

fn unsold_total(edit worksheet: Worksheet, pattern: Pattern, day: Date) -> Amount {
  var total = no_meat
  for draw in unsold_for(edit worksheet, pattern, day) { total = topped_up(total, draw.amount) }
  total
}

fn unsold_for(edit worksheet: Worksheet, pattern: Pattern, day: Date) -> List<Draw> {
  var draws = List<Draw>()
  worksheet.visit_lots(pattern.cut_id, day, (seen, lot) => {
    if not seen.has_come_round(lot) { draws.push(Draw { lot, amount: seen.left[lot] }) }
    draws.size < meat.max_lots
  })

  draws
}

// Makes all that it can at each stage, serves the order, and puts back what it then didn't need.
// Returns whether the order got more.
fn serve_by(
  edit worksheet: Worksheet,
  picker: Picker,
  way: Chain,
  may_add: fn(Pattern) -> Bool,
) -> Bool {
  (day, given) =
    (worksheet.baskets[picker.basket].order.day, worksheet.baskets[picker.basket].given)
  first_new = worksheet.entries.size
  var grown = List<(Size, Frozen<Pattern>, Likeness)>()
  for stage in way.stages {
    unsold = if may_add(stage.pattern) {
      unsold_for(edit worksheet, stage.pattern, day)
    } else {
      []
    }

    for (group, more) in options(worksheet, stage, day, unsold) {
      if not group.is_standing(worksheet) { continue }
      at = worksheet.entries.size
      var outcome = group.make_more(edit worksheet, stage, more, picker.basket)
      if outcome == :unchanged and group.without_weighed(worksheet) is some(rest) {
        outcome = rest.make_more(edit worksheet, stage, more, picker.basket)
      }

      if outcome == :grown { grown.push((at, stage.pattern, group.likeness)) }
    }
  }

  picker.serve(edit worksheet)
  if worksheet.baskets[picker.basket].given <= given { return false }
  for (at, pattern, likeness) in reverse grown {
    for group in groups_in(worksheet, pattern, likeness, [at]) { _ = group.tighten(edit worksheet) }
  }

  worksheet.baskets[picker.basket].given > given and not padding.has_padding(worksheet, first_new)
}

// The groups that might give more of the stage's cut, each with the `unsold` meat that it could
// take. Some have no steps yet.
fn options(
  worksheet: Worksheet,
  stage: Stage,
  day: Date,
  unsold: [Draw],
) -> List<(Group, List<Draw>)> {
  pattern = stage.pattern
  alike = unsold.group_by(draw => pattern.likeness(worksheet.lots[draw.lot].meat.use_by, day))
  var all = List<(Group, List<Draw>)>()

  // What joining has found may be just what a pool of several dates lacked.
  if alike.size > 1 and pooling.may_pool(worksheet, unsold, pattern, day) {
    all.push((Group { pattern, likeness: alike.keys()[0] }, copy unsold))
  }

  for group in groups_of(worksheet, pattern, day) {
    if group.lasts(stage, day) { all.push((group, copy alike.get(group.likeness) else [])) }
  }

  for likeness, draws in alike { all.push((Group { pattern, likeness }, draws)) }
  all
}

type Outcome = unchanged | joined | grown

// Joins its steps if that gives more of the stage's cut. If what's still unsold of the lots in
// `more` gives more again, it's grown by that, into a step for this basket.
fn Group.make_more(
  self,
  edit worksheet: Worksheet,
  stage: Stage,
  more: [Draw],
  basket: Size,
) -> Outcome {
  var larger = copy self
  for draw in more {
    amount = worksheet.left[draw.lot].part_within(meat.max_grams - larger.total.grams)
    if not amount.is_empty() and larger.has_room([Draw { ..draw, amount }]) {
      larger.add_input(Draw { ..draw, amount })
    }
  }

  if larger.gain(stage).count() > @gain(stage).count()
      and larger.cut_as_one(edit worksheet, larger.total.count(), basket) {
    return :grown
  }

  is_joined =
    not @gain(stage).is_empty() and @cut_as_one(edit worksheet, @total.count(), @basket(worksheet))
  if is_joined { :joined } else { :unchanged }
}
