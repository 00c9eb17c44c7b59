// A small lamb shop, for the tests that need no server.
import time { Date }
import ./cutting { Meat, Portion }
import ./meat { Amount, Cut, Grams, Pieces, Quantity, Unit }
import ./plan { Lot, Order }
import ./yields { Pattern, Sample }

pub const lamb = Cut { id: 1, kind: :carcass }
pub const loin = Cut { id: 2, kind: :cut }
pub const chop = Cut { id: 3, kind: :cut, keeps_days: 4 }
pub const roast = Cut { id: 4, kind: :cut }
pub const trim = Cut { id: 5, kind: :trim }
pub const bone = Cut { id: 6, kind: :bone }
pub const mince = Cut { id: 7, kind: :ground, keeps_days: 2 }

pub fn march(day: Int) -> Date { Date.of(2027, 3, day) else panic("March has that day") }

pub fn some_of(cut: Cut, grams: Grams, pieces: Pieces = 0) -> Portion {
  Portion { cut, amount: Amount { grams, pieces } }
}

pub fn pattern(id: Int, input: Portion, outputs: [Portion]) -> Pattern {
  estimate = Sample { input: input.amount, portions: copy outputs }
  Pattern { id, cut_id: input.cut.id, yield: yields.learn([estimate]) }
}

pub const into_chops = pattern(1, some_of(loin, 2000, 1), [
  some_of(chop, 1600, 8),
  some_of(trim, 200),
  some_of(bone, 180),
])

pub const into_roast = pattern(2, some_of(loin, 2000, 1), [
  some_of(roast, 1200, 1),
  some_of(trim, 300),
  some_of(bone, 480),
])

pub const into_mince = pattern(3, some_of(trim, 1000), [some_of(mince, 980)])

pub fn in_cooler(id: Int, portion: Portion, use_by_day: Int = 10) -> Lot {
  meat = Meat { cut_id: portion.cut.id, amount: portion.amount, use_by: march(use_by_day) }
  Lot { origin: :lot(id), meat, ready_on: march(1) }
}

pub fn order(id: Int, cut: Cut, quantity: Quantity, unit: Unit, day: Int = 1) -> Order {
  Order { id, cut_id: cut.id, quantity, unit, day: march(day) }
}

pub const break_lamb = pattern(4, some_of(lamb, 10_000, 1), [
  some_of(loin, 4000, 2),
  some_of(trim, 3500),
  some_of(bone, 2400),
])
