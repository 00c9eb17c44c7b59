// A plan as the shop reads it: what to cut, how each order is met, and what's left to sell.
import json { Json }
import time { Date }
import ./meat { Amount, Grams, Pieces, Quantity, Unit }
import ./plan { Order, Origin, Plan }

// By their ids.
pub data Names { cuts: Map<Int, Text>, patterns: Map<Int, Text> }

pub data Report is Json {
  date: Date,
  cutting_list: List<Job>,
  orders: List<Supplied>,
  surplus: List<Item>,
  expired: List<Item>,
}

// Some of one lot. If it's `from` a step, that's a `step` of the cutting list.
data Item is Json {
  from: Origin,
  cut_id: Int,
  cut: Text,
  grams: Grams,
  pieces: Pieces,
  use_by: Date,
}

data Job is Json {
  step: Size,
  cut_on: Date,
  pattern_id: Int,
  pattern: Text,
  order_id: Int,
  input: Item,
  outputs: List<Item> = [],
  loss_grams: Grams,
}

// `short` is in the order's unit.
data Supplied is Json {
  order_id: Int,
  cut: Text,
  quantity: Quantity,
  unit: Unit,
  hand_over_on: Date,
  meat: List<Item> = [],
  short: Int,
}

pub fn write(plan: Plan, names: Names) -> Report {
  shop = plan.shop
  lots = name_lots(plan, names)

  var orders = List.filled_by(shop.orders.size, basket => supplied(plan, basket, names))
  var jobs = Map<Size, Job>()
  for at, step in plan.steps {
    drawn = lots[step.lot].with_amount(step.amount)
    match step.purpose {
      :hand_over => orders[step.basket].meat.push(drawn)
      :cut(pattern_id, loss_grams) => jobs[at] = Job {
        step: jobs.size + 1,
        cut_on: step.order.day,
        pattern_id,
        pattern: names.patterns[pattern_id],
        order_id: step.order.id,
        input: drawn,
        loss_grams,
      }
    }
  }

  var unsold = List<Item>()
  for at, lot in plan.lots {
    if lot.origin is :step(step) { jobs[step].outputs.push(lots[at]) }
    if not plan.left[at].is_empty() { unsold.push(lots[at].with_amount(plan.left[at])) }
  }

  unsold.sort_by(item => (item.use_by, item.cut_id))
  Report {
    date: shop.today,
    cutting_list: jobs.values(),
    orders,
    surplus: unsold.filter(item => item.use_by >= shop.today),
    expired: unsold.filter(item => item.use_by < shop.today),
  }
}

// Returns the whole of each lot. The cutting list has only the steps that cut, and numbers them
// from 1.
fn name_lots(plan: Plan, names: Names) -> List<Item> {
  var numbers = Map<Size, Size>()
  for at, step in plan.steps {
    if step.purpose is :cut(_, _) { numbers[at] = numbers.size + 1 }
  }

  plan.lots.map(lot => Item {
    from: if lot.origin is :step(at) { :step(numbers[at]) } else { lot.origin },
    cut_id: lot.meat.cut_id,
    cut: names.cuts[lot.meat.cut_id],
    grams: lot.meat.amount.grams,
    pieces: lot.meat.amount.pieces,
    use_by: lot.meat.use_by,
  })
}

fn Item.with_amount(self, amount: Amount) -> Item {
  Item { ..self, grams: amount.grams, pieces: amount.pieces }
}

fn supplied(plan: Plan, basket: Size, names: Names) -> Supplied {
  order = plan.shop.orders[basket]
  Supplied {
    order_id: order.id,
    cut: names.cuts[order.cut_id],
    quantity: order.quantity,
    unit: order.unit,
    hand_over_on: order.day,
    short: plan.short(basket),
  }
}
