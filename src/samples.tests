// The cuts and patterns of a lamb shop, and ways to stock it, for the tests that need no server.
// Today is the 1st of March.
import time { Date }
import ./cutting { Meat, Portion }
import ./meat { Amount, Cut, Grams, Pieces, Quantity, Unit }
import ./plan { Lot, Order, Shop }
import ./yields { Pattern, Sample }

pub const lamb = Cut { id: 1, kind: :carcass }
pub const loin = Cut { id: 2, kind: :cut }
pub const chop = Cut { id: 3, kind: :cut, keeps_days: 4 }
pub const roast = Cut { id: 4, kind: :cut }
pub const trim = Cut { id: 5, kind: :trim }
pub const bone = Cut { id: 6, kind: :bone }
pub const mince = Cut { id: 7, kind: :ground, keeps_days: 2 }
pub const shoulder = Cut { id: 8, kind: :cut }
pub const leg = Cut { id: 9, kind: :cut }
pub const fore = Cut { id: 10, kind: :cut }
pub const burger = Cut { id: 11, kind: :cut, keeps_days: 2 }
pub const rack = Cut { id: 12, kind: :cut }
pub const crown = Cut { id: 13, kind: :cut }
pub const side = Cut { id: 14, kind: :cut }
pub const breast = Cut { id: 15, kind: :cut }
pub const haggis = Cut { id: 16, kind: :cut }

// A pattern that makes these has them keep for as long as its input does.
pub const plain_chop = Cut { ..chop, keeps_days: none }
pub const plain_mince = Cut { ..mince, keeps_days: none }
pub const plain_burger = Cut { ..burger, keeps_days: none }

// ## Building a shop

pub fn march(day: Int) -> Date { Date.of(2027, 3, day) else panic("March has that day") }

pub fn some_of(cut: Cut, grams: Grams, pieces: Pieces = 0) -> Portion {
  Portion { cut, amount: Amount { grams, pieces } }
}

pub fn job_of(input: Portion, outputs: [Portion]) -> Sample {
  Sample { input: input.amount, portions: copy outputs }
}

pub fn pattern(id: Int, input: Portion, outputs: [Portion]) -> Pattern {
  Pattern { id, cut_id: input.cut.id, yield: yields.learn([job_of(input, outputs)]) }
}

pub fn estimate_of(unlearned: Pattern) -> Sample {
  yield = unlearned.yield
  Sample {
    input: Amount { grams: yield.in_grams, pieces: yield.in_pieces },
    portions: yield.shares.map(share => some_of(share.cut, share.grams, share.pieces)),
  }
}

// The pattern, once it has learned from these jobs, oldest first.
pub fn with_jobs(unlearned: Pattern, jobs: [Sample]) -> Pattern {
  Pattern { ..unlearned, yield: yields.learn([estimate_of(unlearned)] + jobs) }
}

pub fn in_cooler(id: Int, portion: Portion, use_by_day: Int = 10) -> Lot {
  meat = Meat { cut_id: portion.cut.id, amount: portion.amount, use_by: march(use_by_day) }
  Lot { origin: :lot(id), meat, ready_on: march(1) }
}

pub fn piece(id: Int, cut: Cut, grams: Int, use_by_day: Int = 6) -> Lot {
  in_cooler(id, some_of(cut, grams, 1), use_by_day)
}

// A lot of one cut for each weight and use-by day. Each has one piece, if it's counted.
pub fn lots_of(cut: Cut, lots: [(Int, Int)]) -> List<Lot> {
  List.filled_by(lots.size, at => {
    (grams, day) = lots[at]
    in_cooler(100 * cut.id + at, some_of(cut, grams, Int(cut.kind.is_counted)), day)
  })
}

// So many lots that are just alike, numbered from `first_id`.
pub fn lots_like(count: Int, first_id: Int, portion: Portion, use_by_day: Int = 6) -> List<Lot> {
  List.filled_by(count, at => in_cooler(first_id + at, portion, use_by_day))
}

pub fn order(id: Int, cut: Cut, quantity: Quantity, unit: Unit, day: Int = 1) -> Order {
  Order { id, cut_id: cut.id, quantity, unit, day: march(day) }
}

// So many orders like this one, numbered from its id.
pub fn orders_like(count: Int, first: Order) -> List<Order> {
  List.filled_by(count, at => Order { ..first, id: first.id + at })
}

pub fn shop_with(supplies: [Lot], orders: [Order], patterns: [Pattern] = usual_patterns) -> Shop {
  Shop {
    today: march(1),
    carcass_cuts: Set.of([lamb.id]),
    patterns: copy patterns,
    supplies: copy supplies,
    orders: orders.sorted_by(each => each.day),
  }
}

// ## Patterns

pub const into_chops = pattern(1, some_of(loin, 2000, 1), [
  some_of(chop, 1600, 8),
  some_of(trim, 200),
  some_of(bone, 180),
])

pub const into_roast = pattern(2, some_of(loin, 2000, 1), [
  some_of(roast, 1200, 1),
  some_of(trim, 300),
  some_of(bone, 480),
])

pub const into_mince = pattern(3, some_of(trim, 1000), [some_of(mince, 980)])

pub const break_lamb = pattern(4, some_of(lamb, 10_000, 1), [
  some_of(loin, 4000, 2),
  some_of(trim, 3500),
  some_of(bone, 2400),
])

pub const usual_patterns: List<Pattern> = [into_chops, into_roast, into_mince, break_lamb]

// These give no trimmings.
pub const quarter_lamb = pattern(7, some_of(lamb, 20_000, 1), [
  some_of(leg, 6000, 2),
  some_of(loin, 2800, 2),
  some_of(fore, 11_000, 2),
])

pub const roast_loin =
  pattern(8, some_of(loin, 1400, 1), [some_of(roast, 900, 1), some_of(bone, 480)])

pub const chop_loin =
  pattern(9, some_of(loin, 1400, 1), [some_of(plain_chop, 1120, 8), some_of(bone, 260)])

pub const lamb_patterns: List<Pattern> = [quarter_lamb, roast_loin, chop_loin]

// Trimmings come of most of these, and none are lost in grinding.
pub const break_with_trim = pattern(14, some_of(lamb, 20_000, 1), [
  some_of(leg, 6000, 2),
  some_of(loin, 2800, 2),
  some_of(fore, 10_000, 2),
  some_of(trim, 1000),
])

pub const chop_with_trim =
  pattern(15, some_of(loin, 1400, 1), [some_of(plain_chop, 1120, 8), some_of(trim, 260)])

pub const grind = pattern(16, some_of(trim, 1000), [some_of(plain_mince, 1000)])

pub const trim_patterns: List<Pattern> = [break_with_trim, chop_with_trim, grind]

// More ways to cut what those give.
pub const bone_leg = pattern(10, some_of(leg, 3000, 1), [some_of(trim, 2300), some_of(bone, 650)])

pub const roast_fore =
  pattern(11, some_of(fore, 5500, 1), [some_of(roast, 3100, 3), some_of(trim, 1300)])

pub const break_for_loins =
  pattern(12, some_of(lamb, 20_000, 1), [some_of(loin, 3301, 2), some_of(trim, 9000)])

pub const press_with_trim =
  pattern(13, some_of(mince, 1000), [some_of(burger, 900, 7), some_of(trim, 60)])

pub const other_patterns: List<Pattern> = [
  into_mince,
  bone_leg,
  roast_fore,
  break_for_loins,
  press_with_trim,
]

// These lead to burgers, haggises and crowns, which may each take several lots.
pub const break_with_breasts = pattern(30, some_of(lamb, 20_000, 1), [
  some_of(side, 14_000, 2),
  some_of(loin, 2800, 2),
  some_of(breast, 2000, 2),
  some_of(trim, 900),
])

pub const chop_with_less_trim =
  pattern(31, some_of(loin, 1400, 1), [some_of(plain_chop, 1120, 8), some_of(trim, 170)])

pub const bone_breast = pattern(32, some_of(breast, 1000, 1), [some_of(trim, 700)])

pub const grind_with_loss = pattern(33, some_of(trim, 1000), [some_of(plain_mince, 980)])

pub const press = pattern(34, some_of(mince, 1200), [some_of(plain_burger, 1200, 8)])

pub const stuff = pattern(35, some_of(trim, 2500), [some_of(haggis, 2400, 1)])

pub const tie_crown = pattern(18, some_of(rack, 2000, 2), [some_of(crown, 1800, 1)])

pub const pooling_patterns: List<Pattern> = [
  break_with_breasts,
  chop_with_less_trim,
  bone_breast,
  grind_with_loss,
  press,
  stuff,
  tie_crown,
]

pub const tie_with_trim =
  pattern(19, some_of(rack, 2000, 2), [some_of(crown, 1800, 1), some_of(trim, 200)])

// Each of these loses a little, and none of their cuts has a shelf life.
pub const break_into_sides = pattern(36, some_of(lamb, 20_000, 1), [
  some_of(leg, 6000, 2),
  some_of(side, 12_000, 2),
  some_of(trim, 1800),
])

pub const press_six = pattern(37, some_of(mince, 1000), [some_of(plain_burger, 980, 6)])

pub const stuff_mince =
  pattern(38, some_of(mince, 2500), [some_of(haggis, 2400, 1), some_of(trim, 50)])

pub const tie_with_loss =
  pattern(39, some_of(rack, 2000, 2), [some_of(crown, 1800, 1), some_of(trim, 180)])

pub const roast_pair =
  pattern(40, some_of(loin, 2800, 2), [some_of(roast, 2400, 3), some_of(trim, 380)])

pub const kitchen_patterns: List<Pattern> = [
  break_into_sides,
  grind_with_loss,
  press_six,
  roast_pair,
]
