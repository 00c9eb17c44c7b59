// Ways to make a plan for a sample shop, and to read what it says.
import time { Date }
import ./meat { Cut }
import ./plan { Lot, Order, Origin, Plan, Shop, Step }
import ./planner { propose, usual_effort }
import ./report { Names, Report }
import ./samples { kitchen_patterns, lamb_patterns, pooling_patterns, shop_with, trim_patterns }
import ./yields { Pattern }

// ## Making a plan

// A large shop's plan is mostly made without looking ahead, so this is tried both ways.
pub fn plan_both_ways(shop: Shop) -> Plan { propose(shop, each(usual_effort, 0)) }

pub fn plan_lamb(supplies: [Lot], orders: [Order]) -> Plan {
  propose(shop_with(supplies, orders, lamb_patterns))
}

// Returns a plan that fills every order.
pub fn plan_trim(supplies: [Lot], orders: [Order], patterns: [Pattern] = trim_patterns) -> Plan {
  plan = plan_both_ways(shop_with(supplies, orders, patterns))
  expect fills_everything(plan)
  plan
}

pub fn plan_pooling(supplies: [Lot], orders: [Order]) -> Plan {
  plan_both_ways(shop_with(supplies, orders, pooling_patterns))
}

// Returns a plan that has no warning.
pub fn plan_in_full(
  supplies: [Lot],
  orders: [Order],
  patterns: [Pattern] = kitchen_patterns,
) -> Plan {
  plan = propose(shop_with(supplies, orders, patterns))
  expect warning(plan) == ""
  plan
}

// ## Reading it

// As the shop would be sent it, with made-up names.
pub fn written(plan: Plan) -> Report {
  cut_ids = plan.lots.map(lot => lot.meat.cut_id) + plan.shop.orders.map(each => each.cut_id)
  cuts = Map.of(cut_ids, id => (id, "cut {id}"))
  patterns = Map.of(plan.shop.patterns, each => (each.id, "pattern {each.id}"))
  report.write(plan, Names { cuts, patterns })
}

// Each step that cuts, as its pattern's id and the grams that go in.
pub fn steps_cut(plan: Plan) -> List<(Int, Int)> {
  plan.steps.filter_map(step => {
    :cut(pattern_id, _) = step.purpose else return none
    (pattern_id, Int(step.amount.grams))
  })
}

pub fn grams_cut(plan: Plan) -> List<Int> { steps_cut(plan).map(((_, grams)) => grams) }

// The pieces that go through a pattern, or the grams if they're loose.
pub fn count_cut(plan: Plan, used: Pattern) -> Int {
  plan.steps.sum(step => {
    if step.purpose is :cut(id, _) and id == used.id { step.amount.count() } else { 0 }
  })
}

// The grams of each input, for each step by this pattern.
pub fn inputs_to(plan: Plan, used: Pattern) -> List<List<Int>> {
  plan.steps.filter_map(step => {
    if not (step.purpose is :cut(id, _) and id == used.id) { return none }
    step.inputs.map(input => Int(input.amount.grams))
  })
}

// Each step that cuts, as its day and where its meat is from.
pub fn sources(plan: Plan) -> List<(Date, Origin)> {
  cuts = plan.steps.filter(step => step.purpose != :hand_over)
  cuts.map(step => (step.order.day, plan.lots[freshest_lot(step)].origin))
}

pub fn hand_overs(plan: Plan, order_id: Int) -> List<Step> {
  plan.steps.filter(step => step.order.id == order_id and step.purpose == :hand_over)
}

// The grams that an order gets of each lot, least first.
pub fn grams_for(plan: Plan, order_id: Int) -> List<Int> {
  hand_overs(plan, order_id).map(step => Int(step.amount.grams)).sorted()
}

// The grams that each order gets in all.
pub fn grams_given(plan: Plan) -> List<Int> {
  plan.shop.orders.map(each => grams_for(plan, each.id).sum())
}

pub fn shortfalls(plan: Plan) -> List<Int> {
  List.filled_by(plan.shop.orders.size, at => plan.short(at))
}

pub fn short_for(plan: Plan, order_id: Int) -> Int {
  plan.short(plan.shop.orders.find_where(each => each.id == order_id) else panic("it's the shop's"))
}

pub fn fills_everything(plan: Plan) -> Bool { shortfalls(plan).all(short => short == 0) }

// The grams that are left of each lot of one cut, and when they have to sell by.
pub fn surplus(plan: Plan, cut: Cut) -> List<(Int, Date)> {
  var lots = List<(Int, Date)>()
  for at, lot in plan.lots {
    left = plan.left[at]
    if lot.meat.cut_id == cut.id and not left.is_empty() {
      lots.push((left.grams, lot.meat.use_by))
    }
  }

  lots
}

pub fn spare_grams(plan: Plan, cut: Cut) -> Int { surplus(plan, cut).sum(((grams, _)) => grams) }

pub fn spare_pieces(plan: Plan, cut: Cut) -> Int {
  written(plan).surplus.sum(item => if item.cut_id == cut.id { item.pieces } else { 0 })
}

// The surplus as the shop would read it, with each item's cut id, grams and pieces.
pub fn left_over(plan: Plan) -> List<(Int, Int, Int)> {
  written(plan).surplus.map(item => (item.cut_id, Int(item.grams), Int(item.pieces)))
}

// What the shop is told, which is empty if there's no warning.
pub fn warning(plan: Plan) -> Text { written(plan).warning else "" }

pub fn pattern_of(step: Step, shop: Shop) -> read Pattern {
  :cut(pattern_id, _) = step.purpose else panic("it cuts")
  shop.patterns.first_where(each => each.id == pattern_id) else panic("it's the shop's")
}

pub fn freshest_lot(step: Step) -> Size { step.inputs[step.inputs.size - 1].lot }
