// Finds a worksheet's lots of one cut, in the order that they should be used. The shelves only hold
// indexes, so each function is given the `lots` that those refer to.
import time { Date }
import ./plan { Lot }

// Meat is used in this order: the earliest date first, and on one date, what's in the cooler.
pub data Turn { use_by: Date, is_expected: Bool }
pub Turn is Ordered

pub fn turn_of(lot: Lot) -> Turn {
  Turn { use_by: lot.meat.use_by, is_expected: not lot.is_in_cooler() }
}

// The lots that have meat left, earliest date first. Each cut has one shelf for what's expected,
// and a second for what's in the cooler.
pub type Shelves { by_cut: Map<Int, [List<Size>; 2]> = Map() }

pub fn Shelves.new() -> Shelves { Shelves {} }

// Puts the lot at this index on its shelf, or takes it off.
pub fn Shelves.update(edit self, lots: [Lot], at: Size, has_meat: Bool) {
  lot = lots[at]
  edit shelf = @by_cut.get_or_insert(lot.meat.cut_id, [[], []])[Int(lot.is_in_cooler())]
  place = shelf.partition_point(other => (lots[other].meat.use_by, other) < (lot.meat.use_by, at))
  if has_meat { shelf.insert(place, at) } else { _ = shelf.remove(place) }
}

// About how many looks it takes to find a day's place on a cut's shelves.
const looks_per_search = 8

// Returns the first lot in turn that's ready and in date on `day` and that `suits`, and how many
// looks that took. If there's a turn that it has to come `before`, no others are looked at.
pub fn Shelves.first(
  self,
  lots: [Lot],
  cut_id: Int,
  day: Date,
  before: Turn?,
  suits: fn(Size) -> Bool,
) -> (Size?, Int) {
  var first: Size? = none, to_beat = before, looks = looks_per_search
  for shelf in @by_cut.get(cut_id) else return (none, looks) {
    for at in in_date(shelf, lots, day) {
      turn = turn_of(lots[at])
      if to_beat is some(best) and best <= turn { break }
      looks += 1
      if lots[at].ready_on <= day and suits(at) {
        first = at
        to_beat = turn
      }
    }
  }

  (first, looks)
}

// Visits each lot that's ready and in date on `day`, in turn, for as long as `goes_on` returns
// true. Returns how many looks that took.
pub fn Shelves.visit(self, lots: [Lot], cut_id: Int, day: Date, goes_on: fn(Size) -> Bool) -> Int {
  var looks = looks_per_search
  both = @by_cut.get(cut_id) else return looks
  var expected = in_date(both[0], lots, day), stocked = in_date(both[1], lots, day)
  while not (expected.is_empty() and stocked.is_empty()) {
    is_stocked = expected.is_empty()
      or (not stocked.is_empty() and turn_of(lots[stocked[0]]) < turn_of(lots[expected[0]]))
    at = if is_stocked { stocked[0] } else { expected[0] }
    if is_stocked { stocked = stocked[1..] } else { expected = expected[1..] }

    looks += 1
    if lots[at].ready_on <= day and not goes_on(at) { break }
  }

  looks
}

// How many lots of a cut are in date on `day`, whether or not they're ready.
pub fn Shelves.count(self, lots: [Lot], cut_id: Int, day: Date) -> Int {
  both = @by_cut.get(cut_id) else return 0
  both.sum(shelf => in_date(shelf, lots, day).size)
}

// The lots that have the same shelf and date as this one, which is among them.
pub fn Shelves.tied_with(self, lots: [Lot], at: Size) -> [Size] {
  lot = lots[at]
  shelf = in_date(@by_cut[lot.meat.cut_id][Int(lot.is_in_cooler())], lots, lot.meat.use_by)
  shelf[..shelf.partition_point(other => lots[other].meat.use_by == lot.meat.use_by)]
}

fn in_date(shelf: [Size], lots: [Lot], day: Date) -> [Size] {
  shelf[shelf.partition_point(at => lots[at].meat.use_by < day)..]
}
