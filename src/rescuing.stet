// The last things to try for a draft that sparing can do no more for. They change steps that other
// orders were content with, so they're only kept if an order gets more or a piece stays whole.
import time { Date }
import ./draft { Demand }
import ./joining
import ./picking { Picker }
import ./shortfalls { Takers }
import ./worksheet { Worksheet }

// Returns whether anything changed.
pub fn rescue(edit sheet: Worksheet, demand: Demand) -> Bool {
  fill_short_orders(edit sheet, demand)
}

fn fill_short_orders(edit sheet: Worksheet, demand: Demand) -> Bool {
  if sheet.baskets.all(basket => basket.short() == 0) { return false }

  takers = shortfalls.takers_of(sheet)
  var run_out = Set<(Int, Date)>(), has_changed = false
  for basket in 0..sheet.baskets.size {
    (order, short) = (sheet.baskets[basket].order, sheet.baskets[basket].short())

    // What couldn't be found for one order can't be for the next, unless that has meat to add.
    if short == 0 or (short == order.quantity and run_out.has((order.cut_id, order.day))) {
      continue
    }

    (picker, ways) = (Picker { basket, goal: order.quantity }, demand.chains[order.cut_id][..])
    if has_changed { picker.serve_by_any(edit sheet, ways) }
    _ = joining.serve(edit sheet, picker, ways, _ => true)
    if picker.need(sheet) is not none and ways.any(way => way.may_pool()) {
      sources = Set.of(ways.map(way => way.source())).keys()
      shortfalls.take_back_all(edit sheet, picker, sources, takers, trial => {
        _ = joining.serve(edit trial, picker, ways, _ => true)
      })
    }

    if sheet.baskets[basket].short() < short { has_changed = true }
    if sheet.baskets[basket].short() > 0 { run_out.add((order.cut_id, order.day)) }
  }

  has_changed
}
