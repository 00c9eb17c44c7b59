// Plans for an everyday shop, as its staff would read them. None of its cuts has a shelf life.
import time { Date }
import ./cutting { Meat, Portion }
import ./meat { Amount, Cut, Quantity, Unit }
import ./plan { Lot, Order, Origin, Shop }
import ./planner
import ./report { Item, Names, Report }
import ./samples { march, some_of }
import ./yields { Pattern, Sample }

const lamb = Cut { id: 1, kind: :carcass }
const leg = Cut { id: 2, kind: :cut }
const side = Cut { id: 3, kind: :cut }
const loin = Cut { id: 4, kind: :cut }
const chop = Cut { id: 5, kind: :cut }
const roast = Cut { id: 6, kind: :cut }
const rack = Cut { id: 7, kind: :cut }
const crown = Cut { id: 8, kind: :cut }
const burger = Cut { id: 9, kind: :cut }
const haggis = Cut { id: 10, kind: :cut }
const trim = Cut { id: 11, kind: :trim }
const mince = Cut { id: 12, kind: :ground }

// A pattern, with the owner's estimate and then its past jobs.
data Recipe { id: Int, cut: Cut, samples: List<Sample> }

fn recipe(id: Int, input: Portion, outputs: [Portion]) -> Recipe {
  Recipe { id, cut: input.cut, samples: [Sample { input: input.amount, portions: copy outputs }] }
}

fn Recipe.after(self, input: Portion, outputs: [Portion], times: Int = 1) -> Recipe {
  job = Sample { input: input.amount, portions: copy outputs }
  Recipe { ..self, samples: @samples + List.filled(times, job) }
}

fn Recipe.pattern(self) -> Pattern {
  Pattern { id: @id, cut_id: @cut.id, yield: yields.learn(@samples) }
}

const breaking = recipe(1, some_of(lamb, 20_000, 1), [
  some_of(leg, 6000, 2),
  some_of(side, 12_000, 2),
  some_of(trim, 1800),
])

const grinding = recipe(2, some_of(trim, 1000), [some_of(mince, 980)])
const pressing = recipe(3, some_of(mince, 1000), [some_of(burger, 980, 6)])
const a_haggis: List<Portion> = [some_of(haggis, 2400, 1), some_of(trim, 50)]
const stuffing = recipe(4, some_of(mince, 2500), a_haggis)
const tying = recipe(5, some_of(rack, 2000, 2), [some_of(crown, 1800, 1), some_of(trim, 180)])
const chopping = recipe(6, some_of(loin, 1400, 1), [some_of(chop, 1120, 8), some_of(trim, 260)])
const roasting = recipe(7, some_of(loin, 2800, 2), [some_of(roast, 2400, 3), some_of(trim, 380)])
const rolling = recipe(8, some_of(loin, 1400, 1), [some_of(roast, 900, 1), some_of(trim, 480)])

// Days count from today.
fn day(number: Int) -> Date { march(1 + number) }

fn lot(cut: Cut, grams: Int, pieces: Int = 0, good_to: Int = 5) -> Meat {
  Meat { cut_id: cut.id, amount: Amount { grams, pieces }, use_by: day(good_to) }
}

const a_lamb = lot(lamb, 20_000, 1)

fn order(quantity: Quantity, unit: Unit, cut: Cut, due: Int = 0) -> Order {
  Order { id: 0, cut_id: cut.id, quantity, unit, day: day(due) }
}

// Lots and orders are numbered from 0, as they're listed.
fn plan_for(recipes: [Recipe], lots: [Meat], orders: [Order]) -> Report {
  shop = Shop {
    today: day(0),
    carcass_cuts: Set.of([lamb.id]),
    patterns: recipes.map(each => each.pattern()),
    supplies: List.filled_by(lots.size, id => Lot {
      origin: :lot(id),
      meat: lots[id],
      ready_on: day(0),
    }),
    orders: List.filled_by(orders.size, id => Order { ..orders[id], id }),
  }

  names = Map.of_pairs(List.filled_by(13, id => (id, "name {id}")))
  plan = report.write(planner.propose(shop), Names { cuts: names, patterns: names })
  expect plan.warning is none
  plan
}

fn Report.shortfalls(self) -> List<Int> { @orders.map(each => each.short) }
fn Report.fills_everything(self) -> Bool { @orders.all(each => each.short == 0) }

fn amount_of(items: [Item], cut: Cut) -> Amount {
  meat.total(items
    .filter(item => item.cut_id == cut.id)
    .map(item => Amount { grams: item.grams, pieces: item.pieces }))
}

fn Report.unsold(self, cut: Cut) -> Amount { amount_of(@surplus, cut) }

// What each step takes.
fn Report.grams_cut(self) -> List<Int> {
  @cutting_list.map(step => step.inputs.sum(input => input.grams))
}

// ## Jobs that take a little more than the estimate

fn plan_haggis(learned: Recipe, tub_grams: Int) -> Report {
  plan_for([learned], [lot(mince, tub_grams)], [order(1, :pieces, haggis)])
}

test "one gram in one job of twenty doesn't lose a haggis" {
  learned =
    stuffing.after(some_of(mince, 2501), a_haggis).after(some_of(mince, 2500), a_haggis, times: 19)
  expected = [some_of(haggis, 2399, 1), some_of(trim, 49)]
  expect learned.pattern().yield.portions_of(Amount { grams: 2500 }) == expected

  plan = plan_haggis(learned, 2500)
  expect plan.fills_everything() and plan.cutting_list[0].loss_grams == 52
  expect amount_of(plan.orders[0].meat, haggis) == expected[0].amount
}

test "haggises go by the estimate until the average is over a fiftieth more" {
  expect plan_haggis(stuffing.after(some_of(mince, 2600), a_haggis), 2500).fills_everything()

  heavier = stuffing.after(some_of(mince, 2602), a_haggis)
  expect [2500, 2550, 2551].map(grams => plan_haggis(heavier, grams).orders[0].short) == [1, 1, 0]
}

fn plan_burgers(learned: Recipe, count: Quantity) -> Report {
  plan_for(
    [breaking, grinding, learned],
    [lot(mince, 1000), a_lamb],
    [order(count, :pieces, burger)],
  )
}

test "pressing single burgers as the sheet says doesn't break a lamb for the sixth" {
  learned = pressing.after(some_of(mince, 167), [some_of(burger, 163, 1)], times: each(1, 20))
  six = plan_burgers(learned, 6)
  expect six.fills_everything() and six.grams_cut() == [1000] and six.unsold(lamb).pieces == 1
  expect plan_burgers(learned, 1).grams_cut() == [167]
}

test "burgers that take less mince than the estimate go by the average" {
  plan = plan_burgers(pressing.after(some_of(mince, 1000), [some_of(burger, 980, 8)]), 7)
  expect plan.fills_everything() and plan.grams_cut() == [1000]
}

// ## Steps that are too small

// What's unsold of each cut, as its id, grams and pieces.
fn Report.left_over(self) -> List<(Int, Int, Int)> {
  @surplus.map(item => (item.cut_id, Int(item.grams), Int(item.pieces)))
}

test "a rack isn't thrown away for its trimmings" {
  (patterns, wanted) = ([tying, chopping, stuffing], [order(50, :grams, trim)])
  plan = plan_for(patterns, [lot(rack, 1000, 1), lot(loin, 1400, 1)], wanted)
  expect plan.left_over() == [(chop.id, 1120, 8), (rack.id, 1000, 1), (trim.id, 210, 0)]

  short = plan_for(patterns, [lot(rack, 1000, 1)], wanted)
  expect short.cutting_list.is_empty() and short.shortfalls() == [50]
  expect short.left_over() == [(rack.id, 1000, 1)]
}

test "a step that's cut for trimmings takes enough mince for its haggis" {
  plan = plan_for([tying, chopping, stuffing], [lot(mince, 5000)], [order(40, :grams, trim)])
  expect plan.grams_cut() == [2500]
  expect plan.left_over() == [(haggis.id, 2400, 1), (trim.id, 10, 0), (mince.id, 2500, 0)]
}

test "racks that are cut for trimmings still make their crown, from one lot or two" {
  racks = each(List.filled(1, lot(rack, 2000, 2)), List.filled(2, lot(rack, 1000, 1)))
  (count, grams, unsold) = each((1, 50, 130), (2, 80, 20))
  trimmings = List.filled(count, order(grams, :grams, trim))
  plan = plan_for([tying], racks, trimmings + [order(1, :pieces, crown)])
  expect plan.fills_everything() and plan.left_over() == [(trim.id, unsold, 0)]
}

test "two lots of one rack are pooled for their trimmings" {
  racks = [lot(rack, 1000, 1, good_to: 2), lot(rack, 1000, 1)]
  plan = plan_for([tying], racks, [order(50, :grams, trim)])
  expect plan.fills_everything() and plan.grams_cut() == [2000]
}

test "a step may be too small for a lighter output, which is then loss" {
  sifting = recipe(9, some_of(trim, 1000), [some_of(mince, 800), some_of(burger, 150, 1)])
  plan = plan_for([sifting], [lot(trim, 1000)], [order(400, :grams, mince)])
  expect plan.grams_cut() == [500] and plan.cutting_list[0].loss_grams == 100
}

test "a step makes a piece of an output that ties for the heaviest, or isn't planned" {
  splitting = recipe(9, some_of(trim, 1000), [some_of(mince, 450), some_of(haggis, 450, 1)])
  wanted = [order(45, :grams, mince)]
  plan = plan_for([splitting], [lot(trim, 2000)], wanted)
  expect plan.grams_cut() == [1000] and plan.cutting_list[0].loss_grams == 100
  expect plan.left_over() == [(haggis.id, 450, 1), (trim.id, 1000, 0), (mince.id, 405, 0)]

  short = plan_for([splitting], [lot(trim, 999)], wanted)
  expect short.cutting_list.is_empty() and short.shortfalls() == [45]
}

// ## Cutting together

const kitchen: List<Recipe> = [breaking, grinding, pressing, roasting]

fn burger_orders(count: Int) -> List<Order> { List.filled(count, order(2, :pieces, burger)) }
fn roast_orders(count: Int) -> List<Order> { List.filled(count, order(1, :pieces, roast)) }

test "a tub that makes six burgers fills three orders for two, and the lamb stays whole" {
  (tub, lambs) = (each(lot(mince, 1000), lot(trim, 1021)), each(0, 1))
  plan = plan_for(kitchen, [tub] + List.filled(lambs, a_lamb), burger_orders(3))
  expect plan.fills_everything() and plan.unsold(lamb).pieces == lambs
}

test "a hundred tubs' worth of burgers don't break a lamb, however many orders they're for" {
  plan = plan_for(kitchen, [lot(mince, 100_000), a_lamb], burger_orders(300))
  expect plan.fills_everything() and plan.grams_cut() == [100_000]
}

test "two loins fill three orders for a roast, and twenty fill thirty" {
  (loins, lots) = each((2, 1), (2, 2), (20, 1), (20, 20))
  stock = List.filled(lots, lot(loin, 1400 * loins / lots, loins / lots))
  expect plan_for(kitchen, stock, roast_orders(loins * 3 / 2)).fills_everything()
}

test "no loin is cut for roasts that the others would give together" {
  plan = plan_for(kitchen, [lot(loin, 42_000, 30)], roast_orders(30))
  expect plan.fills_everything() and plan.unsold(loin).pieces == 10
}

test "a roast that today's orders leave goes to tomorrow's" {
  orders = roast_orders(2) + [order(1, :pieces, roast, due: 1)]
  plan = plan_for(kitchen, [lot(loin, 4200, 3)], orders)
  expect plan.fills_everything() and plan.unsold(loin).pieces == 1
}

test "the last burger comes before a later order for the mince that makes it" {
  plan = plan_for(kitchen, [lot(mince, 1000)], burger_orders(3) + [order(100, :grams, mince)])
  expect plan.shortfalls() == [0, 0, 0, 100]
}

test "a lamb isn't broken for the grams that grinding or pressing apart rounds off" {
  ground = [327, 327, 326].map(grams => order(grams, :grams, mince))
  expect plan_for(kitchen, [lot(trim, 1000), a_lamb], ground).grams_cut() == [1000]

  tubs = [lot(trim, 510), lot(trim, 510), a_lamb]
  expect plan_for(kitchen, tubs, [order(999, :grams, mince)]).grams_cut() == [1020]

  pressed = burger_orders(3) + [order(500, :grams, mince)]
  expect plan_for(kitchen, [lot(mince, 1500), a_lamb], pressed).grams_cut() == [1000]
}

test "the gram that two tubs save by being ground together makes up a pool with older mince" {
  stock = [lot(mince, 24, good_to: 1), lot(trim, 73), lot(trim, 73), a_lamb]
  plan = plan_for(kitchen, stock, [order(1, :pieces, burger)])
  expect plan.fills_everything() and plan.grams_cut() == [146, 167]
}

test "racks that were cut for trimmings are joined by one that makes a second crown" {
  orders = [order(250, :grams, trim), order(2, :pieces, crown)]
  expect plan_for([tying], [lot(rack, 4000, 4)], orders).fills_everything()
}

test "a rack that's too little for a step of its own joins a crown's, for its trimmings" {
  stock = [lot(rack, 3000, 3)] + List.filled(each(0, 1), a_lamb)
  plan = plan_for([breaking, tying], stock, [order(1, :pieces, crown), order(250, :grams, trim)])
  expect plan.fills_everything() and plan.grams_cut() == [3000]
}

test "three orders for two burgers keep a lamb whole, whatever its date and the other orders" {
  stock = [lot(mince, 1000), lot(lamb, 20_000, 1, each(1, 5, 8)), lot(loin, 2800, 2)]
  others = List.filled(each(0, 3), order(1, :pieces, roast))
  plan = plan_for(kitchen, stock, each(others + burger_orders(3), burger_orders(3) + others))
  expect plan.fills_everything() and plan.unsold(lamb).pieces == 1
}

test "orders by weight share a batch's pieces too" {
  orders = List.filled(3, order(800, :grams, roast))
  expect plan_for(kitchen, [lot(loin, 2800, 2)], orders).given() == [800, 800, 800]
}

test "steps stay apart if joining them gains nothing, or they wouldn't share a batch" {
  expect plan_for(kitchen, [lot(mince, 2000)], burger_orders(3)).grams_cut() == [334, 334, 334]

  days = [0, 1, 2].map(due => order(2, :pieces, burger, due))
  expect plan_for(kitchen, [lot(mince, 1000)], days).shortfalls() == [0, 0, 1]

  loins = [lot(loin, 1400, 1, good_to: 2), lot(loin, 1400, 1)]
  expect plan_for(kitchen, loins, roast_orders(2)).grams_cut() == [1400, 1400]
}

// ## Pieces that round up

const a_loin = some_of(loin, 1400, 1)
const seven_chops: List<Portion> = [some_of(chop, 1120, 7), some_of(trim, 260)]

// A lot of this many loins, or a lot for each.
fn loins(count: Int) -> List<Meat> {
  lots = each(1, count)
  List.filled(lots, lot(loin, 1400 * count / lots, count / lots))
}

fn Report.made(self, cut: Cut) -> Amount {
  amount_of(@cutting_list.flat_map(step => step.outputs), cut)
}

test "ten loins that average seven and a half chops are promised as 75" {
  orders = List.filled(10, order(8, :pieces, chop))
  plan = plan_for([chopping.after(a_loin, seven_chops), rolling], loins(10), orders)
  expect plan.made(chop).pieces == 75 and plan.shortfalls() == List.filled(9, 0) + [5]
}

test "one job of seven chops in twenty doesn't stop a loin from giving eight" {
  learned =
    chopping.after(a_loin, seven_chops).after(a_loin, chopping.samples[0].portions, times: 19)
  expect plan_for([learned, rolling], loins(1), [order(8, :pieces, chop)]).fills_everything()

  // Twenty loins give 159.
  plan = plan_for([learned], loins(20), List.filled(20, order(8, :pieces, chop)))
  expect plan.shortfalls() == List.filled(19, 0) + [1]
}

const spoiled = rolling.after(a_loin, [some_of(trim, 1380)])

test "one spoiled job doesn't stop a loin from giving a roast, but ten loins give five" {
  expect plan_for([chopping, spoiled], loins(1), roast_orders(1)).fills_everything()

  plan = plan_for([chopping, spoiled], loins(10), roast_orders(10))
  expect plan.shortfalls() == List.filled(5, 0) + List.filled(5, 1)
}

test "each batch rounds on its own" {
  two_dates = [lot(loin, 1400, 1, good_to: 2), lot(loin, 1400, 1)]
  expect plan_for([spoiled], two_dates, roast_orders(2)).fills_everything()
}

test "lambs that nearly always give two legs aren't broken for one each" {
  (usual, one_leg) =
    (breaking.samples[0].portions, [some_of(leg, 3000, 1), some_of(side, 12_000, 2)])
  whole = some_of(lamb, 20_000, 1)
  learned = breaking.after(whole, one_leg).after(whole, usual, times: 19)
  plan = plan_for([learned], List.filled(80, a_lamb), List.filled(39, order(2, :pieces, leg)))
  expect plan.fills_everything() and plan.unsold(lamb).pieces == 40
}

test "a lamb that's promised one leg, as its batch has rounded up, doesn't make the rest give one" {
  whole = some_of(lamb, 20_000, 1)
  learned = breaking
    .after(whole, [some_of(leg, 6000, 1), some_of(side, 12_000, 2)])
    .after(whole, breaking.samples[0].portions, times: 3)
  boning = recipe(9, some_of(leg, 3000, 1), [some_of(mince, 2000)])
  orders =
    List.filled(10, [order(1, :pieces, leg), order(2000, :grams, mince)]).flat_map(two => copy two)
  plan = plan_for([learned, boning], List.filled(30, a_lamb), orders)
  expect plan.fills_everything() and plan.unsold(lamb).pieces >= 19
}

test "a lamb isn't broken for a pair of racks if its batch would only have it give one" {
  whole = some_of(lamb, 20_000, 1)
  learned = recipe(9, whole, [some_of(rack, 2000, 2)]).after(whole, [some_of(rack, 2000, 1)])
  plan = plan_for([learned, tying], [a_lamb, a_lamb], List.filled(2, order(1, :pieces, crown)))
  expect plan.shortfalls() == [0, 1] and plan.unsold(lamb).pieces == 1
}

// ## Meat that a later order needs

fn Report.given(self) -> List<Int> { @orders.map(each => each.meat.sum(item => item.grams)) }

test "an order for any leg leaves the heavy one for an order by weight, and the lamb whole" {
  lambs = each(0, 1)
  stock = [lot(leg, 3000, 1), lot(leg, 2000, 1)] + List.filled(lambs, a_lamb)
  plan = plan_for([breaking, chopping], stock, [order(1, :pieces, leg), order(2500, :grams, leg)])
  expect plan.given() == [2000, 3000] and plan.unsold(lamb).pieces == lambs
}

test "an order for any loin, or any chops, leaves the heavy loin for chops by weight" {
  (first, grams) = each((order(1, :pieces, loin), 1200), (order(8, :pieces, chop), 960))
  stock = [lot(loin, 1800, 1), lot(loin, 1200, 1)]
  plan = plan_for([breaking, chopping], stock, [first, order(1400, :grams, chop)])
  expect plan.given() == [grams, 1440] and amount_of(plan.orders[1].meat, chop).pieces == 8
}

const tray_and_old_loin: List<Meat> = [
  lot(chop, 1120, 8, good_to: 6),
  lot(loin, 1400, 1, good_to: 1),
]

test "an old loin is chopped today if a later order needs the fresh tray" {
  orders = [order(8, :pieces, chop), order(8, :pieces, chop, due: 4)]
  plan = plan_for([chopping], tray_and_old_loin, orders)
  expect plan.fills_everything() and plan.cutting_list.map(step => step.cut_on) == [day(0)]
  expect plan.orders.map(each => each.meat[0].from) == [Origin.step(1), :lot(0)]
  expect plan.left_over() == [(trim.id, 260, 0)] and plan.surplus[0].use_by == day(1)
}

test "old trimmings are ground today if that keeps a lamb whole later" {
  stock = [lot(mince, 980), lot(trim, 1000, good_to: 1), a_lamb]
  orders = [order(980, :grams, mince), order(980, :grams, mince, due: 4)]
  plan = plan_for(kitchen, stock, orders)
  expect plan.fills_everything() and plan.grams_cut() == [1000]
}

test "an old loin stays whole if no later order gains by it" {
  plan = plan_for([chopping], tray_and_old_loin, [order(8, :pieces, chop)])
  expect plan.cutting_list.is_empty() and plan.orders[0].meat[0].from == :lot(0)
}

test "an order keeps the heavy leg if it would be short with the light one" {
  legs = [lot(leg, 3000, 1), lot(leg, 2000, 1)]
  plan = plan_for([], legs, [order(2001, :grams, leg), order(2500, :grams, leg)])
  expect plan.shortfalls() == [0, 500]
}

test "a swap isn't made if it would leave another order shorter" {
  stock = [lot(rack, 700, 1), lot(rack, 2000, 2), lot(rack, 1000, 1), lot(crown, 2600, 2)]
  orders = [order(200, :grams, trim), order(2, :pieces, crown), order(1400, :grams, rack, due: 2)]
  plan = plan_for([tying], stock, orders)
  expect plan.cutting_list.size == 1 and plan.grams_cut() == [2700]
  expect plan.cutting_list[0].inputs.map(input => input.from) == [Origin.lot(0), :lot(1)]
  expect plan.shortfalls() == [0, 0, 400] and plan.given()[2] == 1000
}

test "hundreds of orders give up meat that later ones need" {
  legs = List.filled(200, lot(leg, 3000, 1)) + List.filled(200, lot(leg, 2000, 1))
  orders = List.filled(200, order(1, :pieces, leg)) + [order(600_000, :grams, leg)]
  expect plan_for([], legs, orders).fills_everything()

  trays = [lot(chop, 224_000, 1600, good_to: 6), lot(loin, 280_000, 200, good_to: 1)]
  chops = [0, 4].flat_map(due => List.filled(200, order(8, :pieces, chop, due)))
  expect plan_for([chopping], trays, chops).fills_everything()
}
