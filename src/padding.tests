// Patterns that take several pieces to make one, as two racks make a crown.
import ./drawn_shops { Count }
import ./plan { Lot, Plan }
import ./planner { first_draft, propose }
import ./reading {
  count_cut, grams_for, hand_overs, plan_both_ways, plan_trim, shortfalls, spare_grams, steps_cut,
  warning,
}
import ./samples {
  break_with_trim, chop, crown, in_cooler, into_chops, lamb, leg, loin, order, pattern, piece, rack,
  roast, shop_with, some_of, tie_crown, tie_with_trim, trim,
}

type Counts = List<Count> where it.size <= 6

// The owner says that so many loins make so many roasts, and there are lots and orders of each
// size.
fn plan_roasts(loins_in: Count, roasts_out: Count, lots: [Count], wanted: [Count]) -> Plan {
  roasting = pattern(1, some_of(loin, 1000 * loins_in, loins_in), [
    some_of(roast, 900 * loins_in, roasts_out),
  ])

  stock = List.filled_by(lots.size, at => in_cooler(at, some_of(loin, 1000 * lots[at], lots[at])))
  orders = List.filled_by(wanted.size, at => order(at, roast, wanted[at], :pieces))
  propose(shop_with(stock, orders, [roasting]))
}

test "however the work is split, no step promises pieces that its meat can't make" (
  loins_in: Count,
  roasts_out: Count,
  lots: Counts,
  wanted: Counts,
) {
  plan = plan_roasts(loins_in, roasts_out, lots, wanted)
  for made in plan.lots {
    :step(maker) = made.origin else continue
    expect made.meat.amount.pieces * loins_in <= plan.steps[maker].amount.pieces * roasts_out
  }
}

test "an order gets all the whole pieces that its lots can make for it" (
  loins_in: Count,
  roasts_out: Count,
  lots: Counts,
  wanted: Count,
) {
  plan = plan_roasts(loins_in, roasts_out, lots, [wanted])
  expect plan.short(0) == max(wanted - lots.sum() * roasts_out / loins_in, 0)
}

fn racks(count: Int) -> Lot { in_cooler(1, some_of(rack, 1000 * count, count), 6) }

test "three racks aren't promised as one big crown" {
  shop = shop_with([racks(3)], [order(1, crown, 2500, :grams)], [tie_crown])
  plan = each(propose(shop), first_draft(shop))
  expect steps_cut(plan) == [(tie_crown.id, 2000)] and grams_for(plan, 1) == [1800]
  expect plan.short(0) == 700 and spare_grams(plan, rack) == 1000
}

test "four racks make two crowns, though three would weigh enough" {
  shop = shop_with([racks(4)], [order(1, crown, 2500, :grams)], [tie_crown])
  plan = each(propose(shop), first_draft(shop))
  expect hand_overs(plan, 1).sum(step => step.amount.pieces) == 2
    and grams_for(plan, 1).sum() == 3600
}

test "a step that's cut for trimmings may take a third rack" {
  plan = plan_trim([racks(3)], [order(1, trim, 300, :grams)], [tie_with_trim])
  expect steps_cut(plan) == [(tie_with_trim.id, 3000)]
}

test "a rack isn't spared by making one big crown, even if three would give enough trimmings" {
  orders = [order(1, crown, 2500, :grams), order(2, trim, 300, :grams)]
  expect grams_for(plan_trim([racks(4)], orders, [tie_with_trim]), 1) == [3600]
}

test "a third rack isn't left in a crown once its trimmings are found elsewhere" {
  stock = [racks(3), piece(2, lamb, 20_000, 2)]
  orders = [order(1, trim, 300, :grams), order(2, crown, 2500, :grams), order(3, leg, 1, :pieces)]
  plan = plan_both_ways(shop_with(stock, orders, [tie_with_trim, break_with_trim]))
  expect shortfalls(plan) == [0, 700, 0] and spare_grams(plan, rack) == 1000
}

test "a lamb isn't broken for a rack that makes no crown, however the grams round" {
  split_lamb = pattern(1, some_of(lamb, 20_000, 1), [some_of(rack, 1900, 1)])
  stock = in_cooler(1, some_of(lamb, 60_000 + each(0..40), 3))
  plan = propose(shop_with([stock], [order(1, crown, 9000, :grams)], [split_lamb, tie_crown]))
  expect count_cut(plan, split_lamb) == 2 and count_cut(plan, tie_crown) == 2
}

test "a third roast isn't cut just to make a loin heavy enough to chop" {
  undo = pattern(10, some_of(roast, 6, 5), [some_of(loin, 3, 3)])
  shop = shop_with(
    [in_cooler(1, some_of(roast, 20, 3))],
    [order(1, chop, 1, :grams)],
    [into_chops, undo],
  )
  expect propose(shop).steps.is_empty() and warning(propose(shop)) == ""
}

test "an order by weight gets what whole crowns weigh, and no rack is cut that makes none" (
  racks_in: Count,
  crowns_out: Count,
  stock: Count,
  wanted: u16,
) {
  tying = pattern(1, some_of(rack, 1000 * racks_in, racks_in), [
    some_of(crown, 900 * racks_in, crowns_out),
  ])

  grams = 1 + wanted % 12_000
  plan = propose(shop_with([racks(stock)], [order(1, crown, grams, :grams)], [tying]))
  for step in plan.steps[..plan.cut_count] {
    taken = step.amount.pieces
    expect (taken - 1) * crowns_out / racks_in < taken * crowns_out / racks_in
  }

  useful_racks = (stock * crowns_out / racks_in * racks_in).ceil_div(crowns_out)
  expect plan.short(0) == max(grams - 900 * useful_racks, 0)
}
