// Slow, plain models of the rules that every plan has to keep, which drawn_plans.tests tries. Keep
// them apart from the planner's code, however alike they
// look.
import time { Date }
import ./batching
import ./cutting { Meat }
import ./demand { Demand }
import ./draft { Draft }
import ./meat { Amount }
import ./plan { Lot, Order, Plan, Shop, Step }
import ./planner { first_draft, propose }
import ./reading {
  freshest_lot, hand_overs, pattern_of, short_for, shortfalls, sources, steps_cut, written,
}
import ./samples { march }
import ./yields { Pattern }

// ## Steps and hand-overs

pub fn expect_true_shortfalls(shop: Shop, plan: Plan) {
  for each in shop.orders {
    expect short_for(plan, each.id) == max(-plan.excess(each), 0)
  }

  // Drafts are compared by a count of their own.
  var draft = Draft.new(shop.supplies)
  draft.finish(Demand.of(shop))
  expect draft.shortfalls() == shortfalls(draft.worksheet.to_plan(shop))
}

pub fn expect_steps_in_order(shop: Shop, proposed: Plan) {
  for plan in [copy proposed, first_draft(shop)] {
    expect sources(plan).map(((day, _)) => day).is_sorted()
    for at, step in plan.steps { expect plan.makers_of(step).all(maker => maker < at) }
  }
}

pub fn expect_steps_used(_shop: Shop, plan: Plan) {
  for at, step in plan.steps {
    if step.purpose == :hand_over { continue }
    users = plan.users_of(at).map(user => plan.steps[user].order)
    expect not users.is_empty()
    expect users.has(step.order) or users.all(user => user.day > step.order.day)
  }
}

pub fn expect_no_needless_piece(shop: Shop, proposed: Plan) {
  for plan in [copy proposed, first_draft(shop)] {
    for step in plan.steps {
      if step.purpose == :hand_over { expect step.least_part() > plan.excess(step.order) }
    }
  }
}

// What an order is given over its quantity, in its own unit. It's negative if the order is short.
fn Plan.excess(self, served: Order) -> Int {
  hand_overs(self, served.id).sum(step => step.amount.measured_in(served.unit)) - served.quantity
}

// What the lightest piece of a hand-over counts for, or a gram if it's loose.
fn Step.least_part(self) -> Int { @amount.measured_in(@order.unit) / @amount.count() }

pub fn expect_heaviest_outputs(shop: Shop, proposed: Plan) {
  for plan in [copy proposed, first_draft(shop)] {
    for at, step in plan.steps[..plan.cut_count] {
      made = plan.lots.filter(lot => lot.origin == :step(at)).map(lot => lot.meat)
      expect has_heaviest(made, pattern_of(step, shop))
    }
  }
}

fn has_heaviest(made: [Meat], used: Pattern) -> Bool {
  shares = used.yield.shares[..]
  shares.all(share => {
    not share.cut.kind.is_counted
      or shares.any(other => other.grams > share.grams)
      or made.any(each => each.cut_id == share.cut.id)
  })
}

fn can_be_cut(input: Amount, used: Pattern) -> Bool {
  source = Meat { cut_id: used.cut_id, amount: input, use_by: march(1) }
  has_heaviest(used.yield.forecast([source], march(1)).0, used)
}

pub fn expect_no_padding(shop: Shop, plan: Plan) {
  for at, step in plan.steps { expect not plan.would_pad(shop, at, step.amount) }
}

// Whether, if the step at this index cut `input`, its last piece would add nothing to the number of
// any cut that the step's order takes from it.
fn Plan.would_pad(self, shop: Shop, at: Size, input: Amount) -> Bool {
  step = @steps[at]
  if step.purpose == :hand_over or input.pieces < 2 { return false }

  used = pattern_of(step, shop)
  users = @users_of(at).map(user => @steps[user])
  served = if users.any(user => user.order == step.order) { step.basket } else { @first_served(at) }
  aims =
    users.filter(user => user.basket == served).map(user => @lots[freshest_lot(user)].meat.cut_id)
  not aims.is_empty() and aims.all(cut_id => {
    share = used.yield.share_of(cut_id)
    fewer = input.split(input.pieces - 1).0
    can_be_cut(fewer, used)
      and 0 < used.yield.amount_of(share, fewer).pieces == used.yield.amount_of(share, input).pieces
  })
}

pub fn expect_pools_to_gain(shop: Shop, proposed: Plan) {
  for plan in [copy proposed, first_draft(shop)] {
    for at, step in plan.steps {
      if not step.has_several_lots() { continue }
      inputs = step.inputs.map(input => plan.spare(input.lot, input.amount))
      made = plan.lots.filter(lot => lot.origin == :step(at)).map(lot => lot.meat)
      apart = inputs.flat_map(input => cut_as([input], shop, step))
      expect made.any(meat => meat.amount.pieces > pieces_of(apart, meat.cut_id))
        or Set.of(inputs.map(input => input.dates_by(shop, step))).size == 1
      expect made.all(meat => meat.use_by <= inputs[0].lot.meat.use_by)
      expect inputs.map(input => input.lot.meat.use_by).is_sorted()
    }
  }
}

pub fn expect_stock_used_first(shop: Shop, _plan: Plan) {
  only = shop.orders.first() else return
  stock =
    shop.supplies.filter(lot => lot.meat.cut_id == only.cut_id and lot.meat.use_by >= only.day)
  if stock.sum(lot => lot.meat.amount.measured_in(only.unit)) >= only.quantity {
    expect steps_cut(propose(Shop { ..shop, orders: [only] })).is_empty()
  }
}

// ## Short orders

pub fn expect_none_to_hand_over(shop: Shop, plan: Plan) {
  for each in shop.orders {
    if short_for(plan, each.id) == 0 { continue }
    expect plan.unsold(each.cut_id, each.day, _ => true).is_empty()
  }
}

// The lots of one cut that have meat left, are ready and in date on `day`, and that `counts` picks.
fn Plan.unsold(self, cut_id: Int, day: Date, counts: fn(Lot) -> Bool) -> List<Size> {
  var unsold = List<Size>()
  for at, lot in @lots {
    if lot.is_fit(cut_id, day) and counts(lot) and not @left[at].is_empty() { unsold.push(at) }
  }

  unsold
}

pub fn expect_none_to_cut(shop: Shop, plan: Plan) {
  for basket, each in shop.orders {
    if plan.short(basket) == 0 { continue }
    for at, left in plan.left { expect not plan.spare(at, left).could_serve(shop, each) }
  }
}

// Whether any patterns, one after another, would make something for this order on its day.
fn Spare.could_serve(self, shop: Shop, served: Order) -> Bool {
  meat = @lot.meat
  if meat.amount.is_empty() or not @lot.is_fit(meat.cut_id, served.day) { return false }
  if meat.cut_id == served.cut_id { return true }
  not @made_from.has(meat.cut_id) and shop.patterns.any(used => {
    used.cut_id == meat.cut_id
      and cut_together([self], used, served.day).any(made => made.could_serve(shop, served))
  })
}

pub fn expect_none_to_pool(shop: Shop, plan: Plan) {
  unsold = List.filled_by(plan.lots.size, at => plan.spare(at, plan.left[at]))
  for basket, each in shop.orders {
    expect plan.short(basket) == 0 or not could_pool_for(shop, each, unsold)
  }
}

// Whether this meat would make something for the order, if patterns took turns to cut all that
// there is of their cut.
fn could_pool_for(shop: Shop, served: Order, spares: [Spare]) -> Bool {
  var tries = max_tries
  fit = spares.filter(spare => {
    not spare.lot.meat.amount.is_empty() and spare.lot.is_fit(spare.lot.meat.cut_id, served.day)
  })

  could_make(served, fit, shop.patterns, edit tries)
}

fn could_make(served: Order, spares: [Spare], patterns: [Pattern], edit tries: Int) -> Bool {
  if spares.any(spare => spare.lot.meat.cut_id == served.cut_id) { return true }
  for used in patterns {
    taken = spares.filter(spare => spare.can_go_through(used))
    if taken.is_empty() or tries == 0 { continue }
    tries -= 1

    // Pooling is for the sake of a piece, and not for a gram that it saves from rounding.
    apart = taken.flat_map(spare => cut_by([spare], used, served.day))
    gained = cut_by(taken, used, served.day).filter(made => made.has_more_than(apart))
    rest = spares.filter(spare => not spare.can_go_through(used))
      + gained
      + apart.filter(made => pieces_of(gained, made.lot.meat.cut_id) == 0)
    if could_make(served, rest, patterns, edit tries) { return true }
  }

  false
}

pub fn expect_none_to_take_back(shop: Shop, plan: Plan) {
  for at, step in plan.steps {
    for input in step.inputs {
      meat = plan.spare(input.lot, input.amount.plus(plan.left[input.lot]))
      for basket, earlier in shop.orders[..plan.first_served(at)] {
        expect plan.short(basket) == 0 or not meat.could_serve(shop, earlier)
      }
    }
  }
}

pub fn expect_none_to_take_back_and_pool(shop: Shop, plan: Plan) {
  for basket, earlier in shop.orders {
    if plan.short(basket) == 0 { continue }
    var free = copy plan.left
    for at, step in reverse plan.steps {
      if plan.first_served(at) <= basket { continue }
      for input in step.inputs { free[input.lot] = free[input.lot].plus(input.amount) }
      for made, lot in plan.lots {
        if lot.origin == :step(at) { free[made] = meat.no_meat }
      }
    }

    spares = List.filled_by(free.size, at => plan.spare(at, free[at]))
    expect not could_pool_for(shop, earlier, spares)
  }
}

// ## Older meat first

pub fn expect_older_meat_first(shop: Shop, plan: Plan) {
  for at, step in plan.steps {
    used = plan.lots[freshest_lot(step)]
    older = plan.unsold(used.meat.cut_id, plan.last_needed(at), lot => {
      lot.ready_on <= step.order.day
        and goes_before(lot, used)
        and not plan.would_come_round(lot, at)
    })

    if older.is_empty() { continue }
    if step.purpose == :hand_over {
      instead = older.sum(lot => plan.left[lot].measured_in(step.order.unit))
      expect plan.excess(step.order) + instead < step.least_part()
    } else {
      expect not older.any(lot => {
        plan.could_join(shop, step, lot)
          and plan.would_do(shop, [at], freshest_lot(step), plan.left[lot])
      })

      expect not older.any(lot => plan.would_pool(shop, at, lot))
    }
  }
}

fn goes_before(lot: Lot, other: Lot) -> Bool {
  lot.meat.use_by < other.meat.use_by
    or (lot.meat.use_by == other.meat.use_by and lot.is_in_cooler() and not other.is_in_cooler())
}

// Lots that make no piece by being together are only one step because they'd share a batch. Another
// lot can't be among them unless it would too.
fn Plan.could_join(self, shop: Shop, step: Step, lot: Size) -> Bool {
  amounts = step.inputs.map(input => input.amount)
  if not step.has_several_lots() or pattern_of(step, shop).yield.gains_by_pooling(amounts) {
    return true
  }

  @spare(lot, @left[lot]).dates_by(shop, step)
    == @spare(freshest_lot(step), amounts[0]).dates_by(shop, step)
}

// Whether using `lot` for the step at this index would cut the same meat twice as one cut.
fn Plan.would_come_round(self, lot: Lot, at: Size) -> Bool {
  :step(maker) = lot.origin else return false
  @steps[at].purpose != :hand_over
    and (@cuts_behind(maker).has(@lots[freshest_lot(@steps[at])].meat.cut_id)
      or @users_of(at).any(user => @would_come_round(lot, user)))
}

// Whether these steps could all draw on `stock` in place of the lot at `replaced`, with no order
// the shorter for it.
fn Plan.would_do(self, shop: Shop, steps: [Size], replaced: Size, stock: Amount) -> Bool {
  at = steps.first() else return true
  step = @steps[at]
  drawn = step.taken_from(replaced)
  if stock.count() < drawn.count() { return false }

  // Whether a lot gives pieces of about a gram at all depends on how much of it is cut.
  if stock.grams < 2 * stock.pieces { return false }

  (amount, rest) = stock.split(drawn.count())
  is_enough = match step.purpose {
    :hand_over => amount.measured_in(step.order.unit) >= min(step.given(), step.order.quantity)
    :cut(_, _) if step.has_several_lots() => amount.grams >= drawn.grams
    :cut(_, _) => {
      used = pattern_of(step, shop)
      can_be_cut(amount, used) and used.yield.shares.all(share => {
        made = @lots.find_where(lot => lot.origin == :step(at) and lot.meat.cut_id == share.cut.id)
          else return true
        users = @users_of(at).filter(user => not @steps[user].taken_from(made).is_empty())
        @would_do(shop, users, made, used.yield.amount_of(share, amount))
      })
    }
  }

  is_enough and @would_do(shop, steps[1..], replaced, rest)
}

// Whether the step at this index could pool all that's left of an `older` lot in place of some of
// its freshest meat, and make as many pieces that weigh as much.
fn Plan.would_pool(self, shop: Shop, at: Size, older: Size) -> Bool {
  step = @steps[at]
  (stock, freshest) = (@left[older], step.taken_from(freshest_lot(step)))
  if stock.count() >= freshest.count() { return false }

  inputs = step.inputs
      .filter(input => input.lot != older and input.lot != freshest_lot(step))
      .map(input => @spare(input.lot, input.amount))
    + [
      @spare(older, stock.plus(step.taken_from(older))),
      @spare(freshest_lot(step), freshest.split(stock.count()).1),
    ]

  if inputs.size > 200 or inputs.sum(input => input.lot.meat.amount.grams) > 10_000_000 {
    return false
  }

  apart = inputs.flat_map(input => cut_as([input], shop, step))
  total_of(inputs).grams >= step.amount.grams and @users_of(at).any(user => {
    cut_id = @lots[freshest_lot(@steps[user])].meat.cut_id
    pieces_of(cut_as(inputs, shop, step), cut_id) > pieces_of(apart, cut_id)
  })
}

// ## Sparing

pub fn expect_nothing_to_spare(shop: Shop, plan: Plan) {
  for at, step in plan.steps {
    if step.purpose != :hand_over { expect not plan.could_cut_less(shop, at) }
  }
}

// What a step still has to take: parts to cut, or what to hand over in its order's unit.
data Want { step: Step, cut_id: Int, quantity: Int, taken: List<Spare> = [] }

fn Want.is_to_hand_over(self, served: Order) -> Bool {
  @step.purpose == :hand_over and @step.order == served
}

// Whether the step at this index could cut a piece less, or a gram if its meat is loose, and
// everything that comes of it be done with the rest and what's unsold.
fn Plan.could_cut_less(self, shop: Shop, at: Size) -> Bool {
  var family: List<Size> = [at], wants = List<Want>()
  for user, step in @steps {
    lot = @lots[freshest_lot(step)]
    if not @makers_of(step).any(maker => family.has(maker)) { continue }
    family.push(user)
    if step.purpose != :hand_over {
      wants.push(Want { step, cut_id: lot.meat.cut_id, quantity: step.amount.count() })
    } else if wants.find_where(want => want.is_to_hand_over(step.order)) is some(earlier) {
      wants[earlier].quantity += step.given()
    } else {
      quantity = step.given() - max(@excess(step.order), 0)
      wants.push(Want { step, cut_id: lot.meat.cut_id, quantity })
    }
  }

  // What would only pad the step has to be cut apart from it.
  step = @steps[at]
  var together = step.inputs.map(input => @spare(input.lot, input.amount)), padding = List<Spare>()
  _ = take_last_part(edit together)
  while @would_pad(shop, at, total_of(together)) { padding.push(take_last_part(edit together)) }

  var pool = cut_as(together, shop, step) + cut_as(padding, shop, step)
  var tries = max_tries
  for index, lot in @lots {
    if family.any(maker => lot.origin == :step(maker)) { continue }
    pool.push(@spare(index, @left[index]))
  }

  can_meet(shop, wants, pool.filter(spare => not spare.lot.meat.amount.is_empty()), edit tries)
}

fn take_last_part(edit spares: List<Spare>) -> Spare {
  var last = spares.pop() else panic("there's some"), part = copy last
  (part.lot.meat.amount, last.lot.meat.amount) = last.lot.meat.amount.split(1)
  if not last.lot.meat.amount.is_empty() { spares.push(last) }
  part
}

// There can be very many ways to share out a pool. Nearly every search ends long before this.
const max_tries = 2000

// Tries the pool's lots in every order, for each want in turn.
fn can_meet(shop: Shop, wants: [Want], pool: [Spare], edit tries: Int) -> Bool {
  want = wants.first() else return true
  if want.quantity <= 0 {
    return can_meet(shop, wants[1..], pool + cut_as(want.taken, shop, want.step), edit tries)
  }

  is_cut = want.step.purpose != :hand_over
  for at, spare in pool {
    stock = spare.lot.meat.amount
    if stock.is_empty() or not spare.lot.is_fit(want.cut_id, want.step.order.day) { continue }
    if is_cut and spare.made_from.has(want.cut_id) { continue }
    if tries == 0 { return false }
    tries -= 1

    worth = if is_cut { stock.count() } else { stock.measured_in(want.step.order.unit) }
    count = min((want.quantity * stock.count()).ceil_div(worth), stock.count())
    var taken = copy spare, rest = copy pool, later = copy wants
    (taken.lot.meat.amount, rest[at].lot.meat.amount) = stock.split(count)
    later[0].quantity -= worth * count / stock.count()
    later[0].taken.push(taken)
    if can_meet(shop, later, rest, edit tries) { return true }
  }

  false
}

// ## Batches

pub fn expect_promises_kept(shop: Shop, proposed: Plan) {
  for plan in [copy proposed, first_draft(shop)] {
    for batch in plan.batches() {
      expected = plan.expected_of(batch)
      for share in pattern_of(plan.steps[batch[0]], shop).yield.shares {
        expect plan.promised_by(batch, share.cut.id)
          <= expected.filter(made => made.cut_id == share.cut.id).sum(made => made.amount.pieces)
      }
    }
  }
}

pub fn expect_whole_batches_promised(shop: Shop, plan: Plan) {
  for batch in plan.batches().filter(steps => plan.is_plain(steps)) {
    for made in plan.expected_of(batch) {
      // A job may give fewer pieces than usual so that each weighs a gram, but no step does.
      if made.amount.pieces == made.amount.grams { continue }

      is_wanted = shop.orders.any(each => {
        each.cut_id == made.cut_id
          and each.unit == :pieces
          and plan.steps[batch[0]].order.day <= each.day <= made.use_by
          and short_for(plan, each.id) > 0
      })

      expect not is_wanted or made.amount.pieces == plan.promised_by(batch, made.cut_id)
    }
  }
}

// Whether none of a batch's meat has come round, and all that's used of it is handed over, with no
// piece wanted for its weight. Cutting together evens out the weights.
fn Plan.is_plain(self, batch: [Size]) -> Bool {
  batch.all(at => {
    cut_id = pattern_of(@steps[at], @shop).cut_id
    not @makers_of(@steps[at]).any(maker => @cuts_behind(maker).has(cut_id))
      and @users_of(at).map(user => @steps[user]).all(user => {
        user.purpose == :hand_over and (user.order.unit == :pieces or not user.amount.is_counted())
      })
  })
}

// The steps of each batch on the plan's sheet.
fn Plan.batches(self) -> List<List<Size>> {
  places = batching.assign(written(self).cutting_list, @shop.patterns)
  List.filled_by(places.size, at => Size(at)).group_by(at => places[at]).values()
}

// What a batch's job would be expected to give, once it's under way.
fn Plan.expected_of(self, batch: [Size]) -> List<Meat> {
  first = @steps[batch[0]]
  sources = batch.flat_map(at => plan.meat_of(@steps[at].inputs, @lots))
  pattern_of(first, @shop).yield.forecast_job(sources, first.order.day).0
}

fn Plan.promised_by(self, batch: [Size], cut_id: Int) -> Int {
  @lots
    .filter(lot => lot.origin is :step(at) and batch.has(at) and lot.meat.cut_id == cut_id)
    .sum(lot => lot.meat.amount.pieces)
}

// ## Cost

// What's short, the weight of carcasses that's broken, and the weight that nobody asked for.
pub fn cost_of_plan(plan: Plan) -> (List<Int>, Int, Int) {
  shop = plan.shop
  var carcass_grams = 0, unwanted_grams = 0
  for at, lot in plan.lots {
    if not lot.is_in_cooler() { unwanted_grams += plan.left[at].grams }
  }

  for step in plan.steps {
    if step.purpose is :cut(_, loss_grams) {
      unwanted_grams += loss_grams
      if shop.carcass_cuts.has(pattern_of(step, shop).cut_id) { carcass_grams += step.amount.grams }
    } else if step.order.unit == :grams {
      unwanted_grams += step.amount.grams
    }
  }

  (shortfalls(plan), carcass_grams, unwanted_grams)
}

// ## Following meat through a plan

fn Step.has_several_lots(self) -> Bool { @inputs.size > 1 }

fn Step.taken_from(self, lot: Size) -> Amount {
  @inputs.first_where(input => input.lot == lot)?.amount else meat.no_meat
}

fn Lot.is_fit(self, cut_id: Int, day: Date) -> Bool {
  @meat.cut_id == cut_id and @ready_on <= day <= @meat.use_by
}

fn Plan.makers_of(self, step: Step) -> List<Size> {
  step.inputs.filter_map(input => if @lots[input.lot].origin is :step(maker) {
    maker
  } else {
    none
  })
}

// The steps that draw on what the step at this index makes.
fn Plan.users_of(self, at: Size) -> List<Size> {
  List.filled_by(@steps.size, user => Size(user)).filter(user => @makers_of(@steps[user]).has(at))
}

// The index of the first order that gets any of the meat that the step at this index takes.
fn Plan.first_served(self, at: Size) -> Size {
  @users_of(at).map(user => @first_served(user)).min() else @steps[at].basket
}

// The last day that anything is done with the meat that the step at this index takes.
fn Plan.last_needed(self, at: Size) -> Date {
  @users_of(at).map(user => @last_needed(user)).max() else @steps[at].order.day
}

// The cut that the step at this index takes, and all that its meat was made from.
fn Plan.cuts_behind(self, at: Size) -> List<Int> {
  step = @steps[at]
  [@lots[freshest_lot(step)].meat.cut_id] + @makers_of(step).flat_map(maker => @cuts_behind(maker))
}

// ## Cutting meat that has no use

// Meat that has no use yet, and the cuts that it's planned to be made from.
data Spare { lot: Lot, made_from: List<Int> = [] }

fn Plan.spare(self, at: Size, amount: Amount) -> Spare {
  var spare = Spare { lot: @lots[at] }
  spare.lot.meat.amount = amount
  if spare.lot.origin is :step(maker) { spare.made_from = @cuts_behind(maker) }
  spare
}

fn Spare.can_go_through(self, used: Pattern) -> Bool {
  @lot.meat.cut_id == used.cut_id and not @made_from.has(used.cut_id)
}

// The dates that the step's pattern would give each of its cuts, from this meat.
fn Spare.dates_by(self, shop: Shop, step: Step) -> List<Date> {
  pattern_of(step, shop).yield.shares.map(share => {
    cutting.use_by(@lot.meat.use_by, step.order.day, share.cut.keeps_days)
  })
}

fn Spare.has_more_than(self, others: [Spare]) -> Bool {
  @lot.meat.amount.pieces > pieces_of(others, @lot.meat.cut_id)
}

fn pieces_of(spares: [Spare], cut_id: Int) -> Int {
  spares.sum(spare => if spare.lot.meat.cut_id == cut_id {
    spare.lot.meat.amount.pieces
  } else {
    0
  })
}

fn total_of(spares: [Spare]) -> Amount { meat.total(spares.map(spare => spare.lot.meat.amount)) }

// What comes of this meat, by the pattern and on the day of `step`.
fn cut_as(spares: [Spare], shop: Shop, step: Step) -> List<Spare> {
  if step.purpose == :hand_over { return [] }
  cut_by(spares, pattern_of(step, shop), step.order.day)
}

// It's pooled if a job could take it all, and would make more of some counted cut.
fn cut_by(spares: [Spare], used: Pattern, day: Date) -> List<Spare> {
  apart = spares.flat_map(spare => cut_together([spare], used, day))
  grams = spares.sum(spare => spare.lot.meat.amount.grams)
  if not 1 < spares.size <= 200 or grams > 10_000_000 { return apart }

  pooled = cut_together(spares, used, day)
  if pooled.any(made => made.has_more_than(apart)) { pooled } else { apart }
}

fn cut_together(spares: [Spare], used: Pattern, day: Date) -> List<Spare> {
  (made, _) = used.yield.forecast(spares.map(spare => spare.lot.meat), day)
  if not has_heaviest(made, used) { return [] }
  made.map(meat => Spare {
    lot: Lot { ..spares[0].lot, meat: unpadded(meat, total_of(spares), used), ready_on: day },
    made_from: spares.flat_map(spare => spare.made_from) + [used.cut_id],
  })
}

// What's `made` of `input`, without the weight of any pieces that add nothing to its number.
fn unpadded(made: Meat, input: Amount, used: Pattern) -> Meat {
  var least = made
  for count in reverse 1..input.pieces {
    fewer = input.split(count).0
    amount = used.yield.amount_of(used.yield.share_of(made.cut_id), fewer)
    if not amount.is_counted() or amount.pieces < made.amount.pieces { break }
    if not can_be_cut(fewer, used) { break }
    least.amount = amount
  }

  least
}
