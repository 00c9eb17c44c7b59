// Chooses what to cut for the orders, and how. At each choice it tries every way, finishes each
// plan by taking the likeliest ways from there, and keeps the one that ends best. That sees what a
// cut leaves for later orders, though it can miss a plan that needs two unlikely choices together.
// The drafts that come of that are then improved, as finishing.stet describes.
import ./demand { Demand }
import ./draft { Choice, Draft }
import ./plan { Plan, Shop, Unfinished }

// The search is limited by a count and not by the clock, so the same shop always gets the same
// plan. Once that's spent, the remaining orders are planned in the likeliest way, and the plan says
// so.
pub const usual_effort = 50_000_000

// A pool can be gathered in many ways, a lot at a time. Trying those has a small budget of its own,
// so that it can't hold up a large plan, or leave nothing for the other choices.
const max_gathering_effort = 2_000_000

// It has only run out once a choice has gone untried.
data Budget { left: Int, has_run_out: Bool = false }

pub fn propose(shop: Shop, effort: Int = usual_effort) -> Plan {
  require shop.orders.map(order => order.day).is_sorted()
  claim identical(result.shop, shop)

  demand = Demand.of(shop)
  var draft = Draft.new(shop.supplies), budget = Budget { left: effort }
  var gathering = Budget { left: min(effort, max_gathering_effort) }
  var plain: Draft? = none  // The draft as it was before its first unlikely choice.
  while draft.advance(demand) is some(likeliest) {
    choices = if budget.has_run_out { List<Choice>() } else { draft.choices(demand) }
    best = if choices.size < 2 {
      likeliest
    } else if choices.count(choice => draft.is_sure(demand, choice)) < 2 {
      best_of(choices, draft, demand, shop, edit gathering)
    } else {
      best_of(choices, draft, demand, shop, edit budget)
    }

    if best != likeliest and plain is none { plain = copy draft }
    draft.follow(demand, best)
  }

  // Finishing is too slow to do for each trial, and it can change which draft is better.
  draft.finish(demand)
  if edit plain is some(other) {
    other.finish(demand)
    if cost_of(other, shop) < cost_of(draft, shop) { draft = copy other }
  }

  if pooled_last(draft, shop, demand) is some(other)
      and cost_of(other, shop) < cost_of(draft, shop) {
    draft = other
  }

  draft.finish_as_chosen(demand)
  var plan = draft.worksheet.to_plan(shop)
  plan.unfinished = Unfinished {
    looking_ahead: budget.has_run_out or gathering.has_run_out,
    sparing: not draft.is_spared,
  }

  plan
}

// Serves each order in the likeliest way, with no gathering, looking ahead, revising or sparing.
// It's for when `propose` fails, so it shares as little with it as it can.
pub fn first_draft(shop: Shop) -> Plan {
  claim identical(result.shop, shop)

  Draft.rough(shop.supplies, Demand.of(shop), :sure).worksheet.to_plan(shop)
}

// A scrap that's pooled for one order can be just what a later one needed, or shorten the life of
// what the step leaves. So this is a draft that only pools once every order has had its turn, if
// that fills orders which `draft` doesn't.
fn pooled_last(draft: Draft, shop: Shop, demand: Demand) -> Draft? {
  shortfalls = draft.shortfalls()
  takes_several_lots = draft.worksheet.entries.any(entry => entry.has_several_lots())
  if not takes_several_lots or shortfalls.all(short => short == 0) { return none }

  var other = Draft.rough(shop.supplies, demand, :apart)
  if other.shortfalls() >= shortfalls { return none }
  other.settle()
  other.finish(demand)
  other
}

fn best_of(
  choices: [Choice],
  draft: Draft,
  demand: Demand,
  shop: Shop,
  edit budget: Budget,
) -> Choice {
  var best = choices[0], least: Cost? = none
  for choice in choices {
    if budget.left <= 0 {
      budget.has_run_out = true
      break
    }

    var trial = copy draft
    trial.follow(demand, choice)
    trial.serve_rest(demand)
    worksheet = trial.worksheet
    budget.left -= worksheet.effort.looks
      - draft.worksheet.effort.looks
      + worksheet.lots.size
      + demand.orders.size
      + effort_per_step * (worksheet.entries.size - draft.worksheet.entries.size)

    cost = cost_of(trial, shop)
    if least is some(so_far) and so_far <= cost { continue }
    best = choice
    least = cost
  }

  best
}

// About how many looks take as long as one step does.
const effort_per_step = 30

// Plans are compared by these, in this order.
data Cost {
  // Each order's, so that none goes short for the sake of a later one.
  shortfalls: List<Int>,

  // Whole carcasses are only broken when the rest of the cooler won't do.
  carcass_grams: Int,

  // What's lost, what's cut that nobody asked for, and what's given over an ordered weight.
  unwanted_grams: Int,
}

Cost is Ordered

fn cost_of(draft: Draft, shop: Shop) -> Cost {
  worksheet = draft.worksheet
  var carcass_grams = 0, unwanted_grams = 0
  for at, lot in worksheet.lots {
    if not lot.is_in_cooler() { unwanted_grams += worksheet.left[at].grams }
  }

  for entry in worksheet.entries {
    if entry.is_struck { continue }
    if entry.cutting is some(cutting) {
      unwanted_grams += cutting.loss_grams
      if shop.carcass_cuts.has(cutting.pattern.cut_id) { carcass_grams += entry.amount.grams }
    } else if entry.order.unit == :grams {
      // The weights that were ordered are the same in any plans whose shortfalls tie, so this
      // differs by just what's given over them.
      unwanted_grams += entry.amount.grams
    }
  }

  Cost { shortfalls: draft.shortfalls(), carcass_grams, unwanted_grams }
}
