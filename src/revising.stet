// Second thoughts about a draft. Each step is chosen without knowing what the next will make, so
// this redoes those that turn out to have taken too much, or meat that's too fresh.
import ./chains { Chain, Stage }
import ./effort
import ./meat { Amount }
import ./picking { Picker, Redo }
import ./plan { Draw }
import ./pooling
import ./sharing
import ./worksheet { Worksheet }
import ./yields { Pattern }

// Nearly every draft settles in a few rounds. After this many, fewer changes are allowed.
const max_free_rounds = 20

// Revises the baskets from this index on, until none of their steps can be improved.
pub fn settle(edit worksheet: Worksheet, first_basket: Size) {
  // A step that serves an order in two ways can lose a few grams in each round, almost without end.
  // So in late rounds, one that cuts is only redone if it then leaves its lot alone.
  var round = 0
  while revise(edit worksheet, first_basket, may_shave: round < max_free_rounds) { round += 1 }
}

pub fn is_settled(edit worksheet: Worksheet) -> Bool {
  not worksheet.would_work(trial => revise(edit trial, 0, may_shave: false))
}

// Returns whether anything changed.
fn revise(edit worksheet: Worksheet, first_basket: Size, may_shave: Bool) -> Bool {
  var has_changed = false
  for basket in first_basket..worksheet.baskets.size {
    if top_up(edit worksheet, basket) { has_changed = true }
    for index in 0..worksheet.baskets[basket].entries.size {
      at = worksheet.baskets[basket].entries[index]
      if effort.has_gathered_too_long(worksheet) { return false }
      if not is_doubtful(edit worksheet, at) { continue }
      is_redone = not effort.is_unwieldy(worksheet, at)
        and worksheet.attempt(trial => redo(edit trial, at, may_shave))
      if is_redone or cut_older(edit worksheet, at) { has_changed = true }
    }
  }

  has_changed
}

// Gives a short order any of its cut that has come free since its turn, and returns whether it did.
fn top_up(edit worksheet: Worksheet, basket: Size) -> Bool {
  short = worksheet.baskets[basket].short()
  if short > 0 {
    Picker { basket, goal: worksheet.baskets[basket].order.quantity }.serve(edit worksheet)
  }

  worksheet.baskets[basket].short() < short
}

// Whether some of what a step makes has been put back, or none is used until a later day, or it
// gathered too much, or there's meat with an earlier turn than what it takes.
fn is_doubtful(edit worksheet: Worksheet, at: Size) -> Bool {
  if worksheet.entries[at].is_struck { return false }
  (lot, day) = (worksheet.entries[at].freshest_lot(), worksheet.entries[at].order.day)
  users = worksheet.entries[at].users
  if users.any(user => worksheet.entries[user].is_struck) { return true }
  if users.size > 0 and users.all(user => worksheet.entries[user].order.day > day) { return true }

  if has_gathered_too_much(worksheet, at) { return true }

  worksheet.first_lot(worksheet.lots[lot].meat.cut_id, day, worksheet.turn_of(lot), (_, _) => true)
    is not none
}

// An order that ends up short has gathered whole lots, of which its last piece may need only part.
fn has_gathered_too_much(worksheet: Worksheet, at: Size) -> Bool {
  entry = worksheet.entries[at]
  worksheet.baskets[entry.basket].short() > 0 and entry.users.any(user => {
    used = worksheet.entries[user].cutting?.pattern else return false
    used.yield.shares.any(share => used.yield.can_gain_pieces_of(share))
      and entry.made.any(
        lot => worksheet.lots[lot].meat.cut_id == used.cut_id and not worksheet.left[lot].is_empty()
      )
  })
}

// Strikes out a step and all that depends on it, and serves those orders again by the same
// patterns. Returns whether less of the step's lot is taken that day, with no order the shorter.
fn redo(edit worksheet: Worksheet, at: Size, may_shave: Bool) -> Bool {
  entry = worksheet.entries[at]
  (lot, day, is_cut) = (entry.freshest_lot(), entry.order.day, not entry.is_hand_over())
  drawn = entry.taken_from(lot).grams
  family = worksheet.with_dependents(at)
  companions = family
    .filter(each => worksheet.entries[each].has_several_lots())
    .flat_map(each => worksheet.entries[each].inputs.map(input => input.lot))
  redoing = Redo { lot, is_cut, companions, first_entry: worksheet.entries.size }
  replays = replays_of(worksheet, family, redoing)
  for each in reverse family { worksheet.strike(each) }
  for replay in replays { replay.serve(edit worksheet) }

  taken = worksheet.standing_from(redoing.first_entry)
    .filter(each => worksheet.entries[each].order.day == day)
    .sum(each => worksheet.entries[each].taken_from(lot).grams)
  is_less = taken == 0 or (taken < drawn and (may_shave or not is_cut))
  is_less and replays.all(replay => replay.picker.need(worksheet) is none)
}

// When a step is redone, one order may take what another needs, so that it fails though the very
// same steps would work on older meat. This tries those, and returns whether they did.
fn cut_older(edit worksheet: Worksheet, at: Size) -> Bool {
  if worksheet.entries[at].is_hand_over() { return false }
  step = worksheet.entries[at]
  family = worksheet.with_dependents(at)
  days = family.map(each => worksheet.entries[each].order.day)
  (cut_id, freshest) = (worksheet.cut_taken_by(step), step.taken_from(step.freshest_lot()))

  // A step that can pool may take what there is of an older lot, and keep the rest of its own.
  may_pool = stages_to(worksheet, at, worksheet.standing_users(at)).any(stage => stage.may_pool())
  least = if step.has_several_lots() or may_pool { 1 } else { freshest.count() }
  var too_light = (-meat.max_grams, 0)
  loop {
    older = worksheet.first_lot(
      cut_id,
      step.order.day,
      worksheet.turn_of(step.freshest_lot()),
      (seen, lot) => {
        seen.left[lot].count() >= least
          and heft(seen.left[lot], freshest) > too_light
          and days.all(day => day <= seen.lots[lot].meat.use_by)
          and not seen.has_come_round(lot)
      },
    ) else return false

    amount = in_place_of(freshest, worksheet.left[older])
    inputs = pooling.without_last(step.inputs, amount.count()) + [Draw { lot: older, amount }]
    if worksheet.attempt(trial => repeat_on(edit trial, family, inputs)) { return true }
    too_light = heft(worksheet.left[older], freshest)
  }
}

fn in_place_of(drawn: Amount, stock: Amount) -> Amount {
  stock.split(min(drawn.count(), stock.count())).0
}

// The grams that a step gains by taking `stock` in place of what it had `drawn`, and that it takes.
fn heft(stock: Amount, drawn: Amount) -> (Int, Int) {
  taken = in_place_of(drawn, stock)
  (taken.grams - in_place_of(taken, drawn).grams, taken.grams)
}

// Moves the first of `family` to `sources`, and the rest to what comes of that. Returns whether no
// order is the shorter.
fn repeat_on(edit worksheet: Worksheet, family: [Size], sources: [Draw]) -> Bool {
  replays = replays_of(worksheet, family, none)
  for each in reverse family { worksheet.strike(each) }
  repeat(edit worksheet, family, sources, Map()) and top_up_all(edit worksheet, replays)
}

// Cuts `inputs` in one step for this basket in place of `steps`, and moves all that used their meat
// to what that makes. Returns whether no order is the shorter.
pub fn join(
  edit worksheet: Worksheet,
  steps: [Size],
  inputs: [Draw],
  basket: Size,
  pattern: Frozen<Pattern>,
) -> Bool {
  dependents = Set.of(steps.flat_map(at => copy worksheet.with_dependents(at)[1..])).keys().sorted()
  replays = replays_of(worksheet, dependents, none)
  for each in reverse steps + dependents { worksheet.strike(each) }
  if inputs.is_empty() { return dependents.is_empty() }
  if not pooling.may_cut(worksheet, inputs, pattern, worksheet.baskets[basket].order.day) {
    return false
  }

  if steps.size > 1 { worksheet.effort.has_joined = true }
  var stand_ins = Map<Size, Size>()
  made = worksheet.cut(copy inputs, basket, pattern)
  for at in steps { stand_in(worksheet, made, at, edit stand_ins) }
  repeat(edit worksheet, dependents, none, stand_ins) and top_up_all(edit worksheet, replays)
}

// Writes entries that were struck out again, on the stand-ins for their lots. The first takes
// `sources`, if there are any. Returns whether the meat was there.
fn repeat(
  edit worksheet: Worksheet,
  family: [Size],
  sources: [Draw]?,
  take known: Map<Size, Size>,
) -> Bool {
  var stand_ins = known
  for index, each in family {
    entry = copy worksheet.entries[each]
    own = if index == 0 { sources } else { none }
    inputs = moved(worksheet, own else entry.inputs[..], stand_ins) else return false
    cutting = entry.cutting else {
      worksheet.hand_over(inputs[0].lot, inputs[0].amount, entry.basket)
      continue
    }

    // What the first step keeps of its own meat may have been made just to be cut.
    if own is none and inputs.any(input => worksheet.has_come_round(input.lot)) { return false }

    // With the older lot they may need no pooling, and then no one lot stands in for what it made.
    if inputs.size > 1 and not pooling.stays_together(worksheet, cutting, inputs) {
      if not entry.has_several_lots() { return false }
      pooling.cut_all(edit worksheet, cutting, inputs)
      return sharing.share_out(
        edit worksheet,
        sharing.wants_of(worksheet, family[index + 1..]),
        tries: 1,
      )
    }

    if not pooling.may_cut(worksheet, inputs, cutting.pattern, entry.order.day) { return false }
    made = worksheet.cut(inputs, entry.basket, cutting.pattern)
    stand_in(worksheet, made, each, edit stand_ins)
  }

  true
}

// Each lot that was `made` stands in for the one of its cut that the entry at this index made.
fn stand_in(worksheet: Worksheet, made: [Size], at: Size, edit stand_ins: Map<Size, Size>) {
  for new in made {
    cut_id = worksheet.lots[new].meat.cut_id
    replaced =
      worksheet.entries[at].made.first_where(lot => worksheet.lots[lot].meat.cut_id == cut_id)
    stand_ins[replaced else continue] = new
  }
}

// Returns whether each order has enough, once it has taken what's already cut.
fn top_up_all(edit worksheet: Worksheet, replays: [Replay]) -> Bool {
  for replay in replays { replay.picker.serve(edit worksheet) }
  replays.all(replay => replay.picker.need(worksheet) is none)
}

// As many parts of each input's stand-in, or of its own lot if it has none, if they're there.
fn moved(worksheet: Worksheet, inputs: [Draw], stand_ins: Map<Size, Size>) -> List<Draw>? {
  var counts = Map<Size, Int>(), draws = List<Draw>()
  for input in inputs {
    counts.get_or_insert(stand_ins.get(input.lot) else input.lot, 0) += input.amount.count()
  }

  for lot, count in counts {
    if worksheet.left[lot].count() < count { return none }
    draws.push(Draw { lot, amount: worksheet.left[lot].split(count).0 })
  }

  draws
}

// How to make up for a hand-over that's been struck out. Its meat only came by more than one way if
// it was pooled.
pub data Replay { picker: Picker, ways: List<Chain> }

pub fn Replay.serve(self, edit worksheet: Worksheet) {
  if @ways.size < 2 { return @picker.serve_by_any(edit worksheet, @ways) }

  // All that one lot makes is used before the next lot is cut.
  onward = @ways.filter_map(way => way.after(0))
  @picker.serve_by_any(edit worksheet, onward + @ways)
}

// One for each hand-over that depends on the first of `family`, in the orders' turn.
// Each only has to give what the order's later ones don't, and nothing over its quantity.
pub fn replays_of(worksheet: Worksheet, family: [Size], redoing: Redo?) -> List<Replay> {
  hand_overs = family
    .filter(at => worksheet.entries[at].is_hand_over())
    .sorted_by(at => (worksheet.entries[at].basket, at))
  ways = ways_through(worksheet, family)
  var replays = List<Replay>(), goals = Map<Size, Int>()
  for at in reverse hand_overs {
    basket = worksheet.entries[at].basket
    edit goal = goals.get_or_insert(
      basket,
      min(worksheet.baskets[basket].given, worksheet.baskets[basket].order.quantity),
    )
    picker = Picker { basket, goal, redoing }
    replays.push(Replay { picker, ways: ways[at] })
    goal -= worksheet.entries[at].given()
  }

  replays.reverse()
  replays
}

// For each of `family`, the ways that its meat was made from what the first takes.
fn ways_through(worksheet: Worksheet, family: [Size]) -> Map<Size, List<Chain>> {
  var ways = Map<Size, List<Chain>>()
  for at in family {
    var own = List<Chain>()
    for input in worksheet.entries[at].inputs {
      :step(maker) = worksheet.lots[input.lot].origin else continue
      earlier = ways.get(maker) else continue
      last = stage_making(worksheet, input.lot)
      if maker == family[0] { own.push(Chain { stages: [last] }) }
      for way in earlier { own.push_unique(Chain { stages: way.stages + [last] }) }
    }

    ways[at] = own
  }

  ways
}

fn stage_making(worksheet: Worksheet, lot: Size) -> Stage {
  :step(maker) = worksheet.lots[lot].origin else panic("a step made it")
  cutting = worksheet.entries[maker].cutting else panic("only cutting makes a lot")
  cutting.stage_for(cutting.pattern.yield.share_of(worksheet.lots[lot].meat.cut_id))
}

// If an order has put back all that was cut for it, the step passes to one that uses it that day.
pub fn pass_on_steps(edit worksheet: Worksheet) {
  for at in reverse worksheet.standing_from(0) {
    heir = cut_for(worksheet, at) else continue
    if worksheet.baskets[heir].order.day == worksheet.entries[at].order.day {
      worksheet.pass_on(at, heir)
    }
  }
}

// The basket that a step is cut for. That's its own, or else the first that uses what it makes.
fn cut_for(worksheet: Worksheet, at: Size) -> Size? {
  users = worksheet.standing_users(at).map(user => worksheet.entries[user].basket)
  own = worksheet.entries[at].basket
  if users.has(own) { own } else { users.min() }
}

// A piece is padding if it only adds weight to the counted cut that its step is cut for, as a third
// rack does to a crown. No order picks one, but changing a step can leave one in it.
pub fn is_padded(worksheet: Worksheet, at: Size) -> Bool {
  input = worksheet.entries[at].amount
  if input.pieces < 2 { return false }
  useful = aims_of(worksheet, at).map(aim => chains.worth_cutting(input, input.pieces, [aim]))
  useful.max() is some(most) and most < input.pieces
}

// Whether any step from this index on has some.
pub fn has_padding(worksheet: Worksheet, first: Size) -> Bool {
  worksheet.standing_from(first).any(at => is_padded(worksheet, at))
}

// The step's pattern, with each of its outputs that the step is cut for.
pub fn aims_of(worksheet: Worksheet, at: Size) -> List<Stage> {
  basket = cut_for(worksheet, at) else return []
  users = worksheet.standing_users(at).filter(user => worksheet.entries[user].basket == basket)
  stages_to(worksheet, at, users)
}

// The step's pattern, with the output that each of these users takes.
fn stages_to(worksheet: Worksheet, at: Size, users: [Size]) -> List<Stage> {
  worksheet.entries[at].made
    .filter(lot => users.any(user => not worksheet.entries[user].taken_from(lot).is_empty()))
    .map(lot => stage_making(worksheet, lot))
}
