// Shops that are drawn at random, for tests of the rules that every plan or sheet has to keep.
import random
import ./cutting { Portion }
import ./meat { Amount, Cut, Unit }
import ./plan { Lot, Order, Shop }
import ./samples {
  bone, bone_leg, break_for_loins, breast, burger, chop, chop_loin, chop_with_trim, crown,
  estimate_of, fore, grind, haggis, in_cooler, into_roast, lamb, lamb_patterns, leg, loin, mince,
  order, other_patterns, pattern, piece, pooling_patterns, press_with_trim, quarter_lamb, rack,
  roast, roast_fore, roast_loin, shop_with, shoulder, some_of, trim, trim_patterns,
}
import ./yields { Sample }

// ## Lots and orders

const a_lamb = some_of(lamb, 20_000, 1)
const a_loin = some_of(loin, 1400, 1)
const four_chops = some_of(chop, 560, 4)
const a_roast = some_of(roast, 900, 1)
const a_rack = some_of(rack, 1000, 1)

pub fn any_of(typical: [Portion], edit rng: random.Rng) -> Portion {
  typical[rng.below(typical.size)]
}

// A few times as much as `typical`, and a little light or heavy.
fn roughly(typical: Portion, edit rng: random.Rng) -> Portion {
  times = rng.between(1, 3)
  grams = typical.amount.grams * times * rng.between(750, 1250) / 1000
  some_of(typical.cut, grams, typical.amount.pieces * times)
}

// Roughly one of `typical`, which is good until `last_day` at most.
fn draw_lot(id: Int, typical: [Portion], last_day: Int, edit rng: random.Rng) -> Lot {
  portion = roughly(any_of(typical, edit rng), edit rng)
  in_cooler(id, portion, rng.between(1, last_day))
}

// So many of those, each of which has this chance of coming from a job that's under way.
pub fn draw_lots(
  count: Int,
  typical: [Portion],
  last_day: Int,
  job_chance: F64,
  edit rng: random.Rng,
) -> List<Lot> {
  List.filled_by(count, id => {
    lot = draw_lot(id, typical, last_day, edit rng)
    if rng.chance(job_chance) { Lot { ..lot, origin: :job(id) } } else { lot }
  })
}

// An order for roughly one of `typical`. If that's counted, it has this chance of going by the
// piece.
fn draw_order(
  id: Int,
  typical: [Portion],
  last_day: Int,
  piece_chance: F64,
  edit rng: random.Rng,
) -> Order {
  wanted = roughly(any_of(typical, edit rng), edit rng)
  unit = if wanted.amount.is_counted() and rng.chance(piece_chance) {
    Unit.pieces
  } else {
    Unit.grams
  }

  order(id, wanted.cut, wanted.amount.measured_in(unit), unit, rng.between(1, last_day))
}

// ## Small shops that look like real ones

pub fn small_shops(seed: u32) -> List<Shop> {
  var rng = random.new(seed)
  lamb_shops(seed)
    + List.filled_by(20, _ => crown_shop(edit rng))
    + List.filled_by(20, _ => scrap_shop(edit rng))
}

pub fn lamb_shops(seed: u32) -> List<Shop> {
  var shops = List<Shop>(), rng = random.new(seed)
  for _ in 0..40 { shops.push(crowded_shop(edit rng)) }
  for _ in 0..20 { shops.push(trimming_shop(edit rng)) }
  shops
}

// An AnyShop seldom has two lots that could stand in for each other. This has few cuts, few days
// and close weights, so that most do.
fn crowded_shop(edit rng: random.Rng) -> Shop {
  patterns = lamb_patterns + rng.sample(other_patterns, rng.below(6))
  joints = [
    a_loin,
    four_chops,
    a_roast,
    some_of(leg, 3000, 1),
    some_of(bone, 400),
    some_of(trim, 900),
    some_of(mince, 600),
    some_of(burger, 390, 3),
    some_of(fore, 5500, 1),
  ]

  (sold, days) = (joints[..rng.between(2, joints.size)], rng.between(1, 4))
  lots = draw_lots(rng.between(1, 12), [a_lamb] + sold, days + 2, 0.2, edit rng)
  orders = List.filled_by(rng.between(1, 8), id => draw_order(id, sold, days, 0.4, edit rng))
  shop_with(lots, orders, patterns)
}

// One with more lambs and few days, where trimmings come of most patterns.
fn trimming_shop(edit rng: random.Rng) -> Shop {
  var shop = crowded_shop(edit rng)
  others = [bone_leg, roast_fore, break_for_loins, press_with_trim, into_roast]
  shop.patterns = trim_patterns + rng.sample(others, rng.below(5))
  shop.supplies.truncate(rng.below(5))
  for id in 20..rng.between(21, 24) {
    shop.supplies.push(in_cooler(id, roughly(a_lamb, edit rng), rng.between(1, 5)))
  }

  for id in 20..rng.between(21, 23) {
    wanted = if rng.chance(0.5) { trim } else { mince }
    shop.orders.insert(
      rng.between(0, shop.orders.size),
      order(id, wanted, rng.between(100, 3000), :grams, rng.between(1, 2)),
    )
  }

  shop.orders.sort_by(each => each.day)
  shop
}

// One where a crown takes several racks, and may leave chops or trimmings that others want.
fn crown_shop(edit rng: random.Rng) -> Shop {
  (racks_in, racks_per_lamb) = (rng.between(2, 5), rng.between(1, 2))
  leftovers = [some_of(trim, 100 * racks_in), some_of(chop, 140 * racks_in, rng.between(1, 6))]
  crowns = some_of(crown, 700 * racks_in, rng.between(1, racks_in - 1))
  outputs = [crowns] + rng.sample(leftovers, rng.below(3))
  tying = pattern(20, some_of(rack, 1000 * racks_in, racks_in), outputs)
  breaking = pattern(21, a_lamb, [
    some_of(rack, 1000 * racks_per_lamb, racks_per_lamb),
    some_of(loin, 2800, 2),
    some_of(trim, 300),
  ])

  (a_crown, a_scrap) = (some_of(crown, 1400, 1), some_of(trim, 200))
  carving = pattern(22, a_crown, [some_of(roast, 900, 2), some_of(bone, 400)])
  patterns = [tying, breaking] + rng.sample([carving, chop_with_trim, grind], rng.below(4))

  stocked = [
    some_of(rack, 2000, 2),
    some_of(rack, 3000, 3),
    a_rack,
    a_crown,
    a_scrap,
    a_lamb,
    a_loin,
    four_chops,
  ]
  ordered = [
    a_crown,
    a_crown,
    a_crown,
    a_rack,
    a_scrap,
    some_of(mince, 200),
    a_loin,
    four_chops,
    a_roast,
  ]
  lots = List.filled_by(rng.between(1, 6), id => draw_lot(id, stocked, 4, edit rng))
  orders = List.filled_by(rng.between(1, 6), id => draw_order(id, ordered, 2, 0.3, edit rng))
  shop_with(lots, orders, patterns)
}

// One with many small lots, few of which make a burger, a haggis or a crown alone.
fn scrap_shop(edit rng: random.Rng) -> Shop {
  patterns = pooling_patterns.filter(_ => rng.chance(0.9))
  scraps: List<Portion> = [
    some_of(mince, 50),
    some_of(trim, 50),
    some_of(trim, 600),
    a_rack,
    some_of(breast, 1000, 1),
    a_loin,
  ]

  stocked = scraps + [a_lamb]
  (kinds, days) = (rng.between(2, stocked.size), rng.between(1, 3))
  lots = draw_lots(rng.between(2, 10), stocked[..kinds], days + 2, 0.1, edit rng)

  of_loose_meat: List<Portion> = [
    some_of(burger, 150, 1),
    some_of(burger, 450, 3),
    some_of(haggis, 2400, 1),
  ]
  anything = of_loose_meat + [some_of(crown, 1800, 1), four_chops] + scraps
  orders = List.filled_by(rng.between(1, 6), id => {
    ordered = if rng.chance(0.5) { of_loose_meat[..] } else { anything[..] }
    draw_order(id, ordered, days, 0.6, edit rng)
  })

  shop_with(lots, orders, patterns)
}

// The lots that last for both orders have one date, and the rest are loins.
pub fn two_order_shop(edit rng: random.Rng) -> Shop {
  var shop = shop_with([], [], [chop_loin, roast_loin, quarter_lamb])
  later_day = rng.between(1, 2)
  for id in 0..rng.between(2, 3) {
    typical = any_of([a_loin, four_chops, a_roast], edit rng)
    grams = typical.amount.grams * rng.between(600, 1400) / 1000
    is_old = typical.cut == loin and later_day == 2 and rng.chance(0.5)
    portion = some_of(typical.cut, grams, typical.amount.pieces)
    shop.supplies.push(in_cooler(id, portion, if is_old { 1 } else { 5 }))
  }

  if rng.chance(0.3) {
    shop.supplies.push(piece(shop.supplies.size, lamb, 20_000, 5))
  }

  for id, day in [1, later_day] {
    wanted = any_of([a_loin, four_chops, a_roast], edit rng)
    shop.orders.push(
      if rng.chance(0.5) {
        order(id, wanted.cut, wanted.amount.pieces, :pieces, day)
      } else {
        order(id, wanted.cut, wanted.amount.grams * rng.between(600, 1400) / 1000, :grams, day)
      }
    )
  }

  shop
}

// ## Any shop at all

pub const all_cuts: List<Cut> = [lamb, loin, chop, roast, trim, bone, mince, shoulder]

pub type CutIndex = Int where 0 <= it < 8
pub type Day = Int where 1 <= it <= 8
pub type Weight = Int where 1 <= it <= 2_000_000
pub type Count = Int where 1 <= it <= 12

pub data AnyMeat { cut: CutIndex, grams: Weight, pieces: Count }
pub data AnyPattern { input: CutIndex, pieces: Count, outputs: [AnyMeat; 3], loss: Weight }
pub data AnyOrder { meat: AnyMeat, unit: Unit, day: Day }

// One of these can have hundreds of lots, and sparing may then spend its whole budget. Unoptimized,
// that can outlast a test's usual time limit, so each test that draws one sets a longer limit.
pub data AnyShop { patterns: List<AnyPattern>, stock: List<(AnyMeat, Day)>, orders: List<AnyOrder> }

fn AnyMeat.portion(self) -> Portion { portion_of(@cut, @grams, @pieces) }

pub fn portion_of(index: CutIndex, grams: Int, pieces: Count) -> Portion {
  cut = all_cuts[index]
  some_of(cut, grams, if cut.kind.is_counted { min(pieces, grams) } else { 0 })
}

pub fn AnyShop.shop(self) -> Shop {
  var shop = shop_with([], [])
  for at, each in @patterns {
    input =
      portion_of(each.input, each.outputs.sum(output => output.grams) + each.loss, each.pieces)
    shop.patterns.push(pattern(10 + at, input, each.outputs.map(output => output.portion())))
  }

  for id, (stocked, day) in @stock { shop.supplies.push(in_cooler(id, stocked.portion(), day)) }
  for id, each in @orders {
    wanted = each.meat.portion()
    unit = if wanted.amount.is_counted() { each.unit } else { Unit.grams }
    shop.orders.push(order(id, wanted.cut, wanted.amount.measured_in(unit), unit, each.day))
  }

  shop.orders.sort_by(each => each.day)
  shop
}

// A few grams of any cut, or with this chance, up to two tonnes.
pub fn crumb(edit rng: random.Rng, chance: F64) -> Portion {
  grams = rng.between(1, if rng.chance(chance) { 2_000_000 } else { 12 })
  portion_of(rng.below(8), grams, rng.between(1, 12))
}

// ## Changing a shop

// The same shop, once some of its patterns have had jobs that gave a piece more or less, or none.
pub fn after_jobs(shop: Shop, edit rng: random.Rng) -> Shop {
  var learned = copy shop
  for edit used in learned.patterns {
    estimate = estimate_of(used)
    var samples = [estimate] + List.filled(rng.below(3), estimate)
    for _ in 0..rng.below(3) {
      portions = estimate.portions.filter_map(portion => {
        Amount { grams, pieces } = portion.amount
        if pieces == 0 { return portion }
        count = min(pieces + rng.between(-1, 1), grams)
        if count > 0 { some_of(portion.cut, grams, count) } else { none }
      })

      samples.push(Sample { ..estimate, portions })
    }

    used.yield = yields.learn(samples)
  }

  learned
}

// A hundred times the weights, but for some lots that are scraps. A step that was redone a gram at
// a time would take millions of looks.
pub fn with_tonnes_and_scraps(shop: Shop, edit rng: random.Rng) -> Shop {
  var heavy = copy shop
  for edit lot in heavy.supplies {
    Amount { grams, pieces } = lot.meat.amount
    lot.meat.amount.grams = if rng.chance(0.25) { pieces + rng.between(1, 3) } else { 100 * grams }
  }

  for edit each in heavy.orders {
    if each.unit == :grams { each.quantity *= 100 }
  }

  heavy
}
