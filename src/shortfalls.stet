// Makes up what orders are still short of, once every one has had its turn. Meat can come free
// after an order's turn, and a later order may have taken it since.
import time { Date }
import ./chains { Chain, Finder }
import ./demand { Demand }
import ./picking { Manner, Picker }
import ./plan { Order }
import ./worksheet { Worksheet }

// The entries that draw on each cut, as the first basket that each serves and its own index. Those
// for the latest orders come first.
pub type Takers = Map<Int, List<(Size, Size)>>

// An order that's short, as its turn comes.
pub data Shortfall {
  basket: Size,
  order: Order,

  // What couldn't be found for one order can't be for the next of its cut and day, unless that has
  // meat to add. So searching hard for this one would be in vain.
  is_in_vain: Bool,

  // Whether an earlier order has just got more, which may have left something for this one.
  follows_a_gain: Bool,
}

pub fn has_any(worksheet: Worksheet) -> Bool { worksheet.baskets.any(basket => basket.short() > 0) }

// Calls `serve_one` for each order that's short, earliest first. Returns whether any got more.
pub fn serve_each(edit worksheet: Worksheet, serve_one: fn(edit Worksheet, Shortfall)) -> Bool {
  var run_out = Set<(Int, Date)>(), has_gained = false
  for basket in 0..worksheet.baskets.size {
    (order, short) = (worksheet.baskets[basket].order, worksheet.baskets[basket].short())
    if short == 0 { continue }

    is_in_vain = short == order.quantity and run_out.has((order.cut_id, order.day))
    serve_one(edit worksheet, Shortfall { basket, order, is_in_vain, follows_a_gain: has_gained })
    if worksheet.baskets[basket].short() < short { has_gained = true }
    if worksheet.baskets[basket].short() > 0 { run_out.add((order.cut_id, order.day)) }
  }

  has_gained
}

// Gives each short order what it can have of unsold meat, and then of later orders' meat. Returns
// whether any got more.
pub fn make_up(edit worksheet: Worksheet, demand: Demand) -> Bool {
  if not has_any(worksheet) { return false }

  takers = takers_of(worksheet)
  var finders = Map<Int, Finder>()
  serve_each(edit worksheet, (mended, shortfall) => {
    cut_id = shortfall.order.cut_id
    known = demand.ways[cut_id][..]
    edit finder = finders.get_or_insert_by(cut_id, () => Finder.new(cut_id, known, demand.patterns))
    make_up_one(edit mended, shortfall, known, edit finder, takers)
  })
}

fn make_up_one(
  edit worksheet: Worksheet,
  shortfall: Shortfall,
  known: [Chain],
  edit finder: Finder,
  takers: Takers,
) {
  manner: Manner = if shortfall.is_in_vain { :apart } else { :gathering }
  picker = Picker { basket: shortfall.basket, goal: shortfall.order.quantity, manner }
  serve(edit worksheet, picker, known, edit finder)
  for source in finder.sources() {
    take_back(edit worksheet, picker, known, edit finder, takers.get(source) else continue)
  }

  if shortfall.is_in_vain or picker.need(worksheet) is none { return }
  if known.any(way => way.may_pool()) {
    take_back_all(edit worksheet, picker, finder.sources(), takers, trial => {
      picker.serve_by_any(edit trial, known)
    })
  }
}

// Serves an order from what's unsold, by the known ways and then by any other.
fn serve(edit worksheet: Worksheet, picker: Picker, known: [Chain], edit finder: Finder) {
  picker.serve_by_any(edit worksheet, known)
  day = worksheet.baskets[picker.basket].order.day
  for source in finder.sources() {
    while picker.need(worksheet) is not none {
      lot = worksheet.first_lot(source, day, none, (seen, at) => {
        not seen.has_come_round(at) and finder.way_from(source, seen.left[at]) is not none
      }) else break

      way = finder.way_from(source, worksheet.left[lot]) else panic("it was just found")

      // The way may need a piece that a batch can't round up to.
      given = worksheet.baskets[picker.basket].given
      has_gained = worksheet.attempt(trial => {
        picker.sure().serve_by(edit trial, way)
        trial.baskets[picker.basket].given > given
      })

      if not has_gained { break }
    }
  }
}

// Strikes out those of `takers` that are for later orders, if their meat would give this one
// something, until it has enough. Those orders are made up in their own turn.
fn take_back(
  edit worksheet: Worksheet,
  picker: Picker,
  known: [Chain],
  edit finder: Finder,
  takers: [(Size, Size)],
) {
  day = worksheet.baskets[picker.basket].order.day
  for (first, at) in takers {
    if first <= picker.basket or picker.need(worksheet) is none { return }
    if worksheet.entries[at].is_struck { continue }

    parts = parts_of(worksheet, at)
    is_of_use = worksheet.entries[at].inputs.any(input => {
      lot = worksheet.lots[input.lot]
      if lot.ready_on > day { return false }
      var freed = worksheet.left[input.lot]
      for part in parts {
        freed = freed.plus(worksheet.entries[part].taken_from(input.lot))
      }

      finder.way_from(lot.meat.cut_id, freed) is not none
    })

    if not is_of_use { continue }

    // An earlier order may have been given some of what it makes since `takers` was listed.
    if first_served(worksheet, at) <= picker.basket { continue }

    short = worksheet.baskets[picker.basket].short()
    _ = worksheet.attempt(trial => {
      for part in reverse parts { trial.strike_with_dependents(part) }
      serve(edit trial, picker, known, edit finder)
      trial.baskets[picker.basket].short() < short
    })
  }
}

// Later orders may each have a scrap that's no use alone. This strikes out all that they take of
// `sources`, if `serve_again` then gives this order more.
pub fn take_back_all(
  edit worksheet: Worksheet,
  picker: Picker,
  sources: [Int],
  takers: Takers,
  serve_again: fn(edit Worksheet),
) {
  day = worksheet.baskets[picker.basket].order.day
  var later = List<Size>()
  for source in sources {
    for (first, at) in takers.get(source) else continue {
      if first <= picker.basket { break }
      entry = worksheet.entries[at]
      is_ready = entry.inputs.any(input => worksheet.lots[input.lot].ready_on <= day)
      if not entry.is_struck and is_ready and first_served(worksheet, at) > picker.basket {
        later.push(at)
      }
    }
  }

  if later.is_empty() { return }
  short = worksheet.baskets[picker.basket].short()
  _ = worksheet.attempt(trial => {
    for at in later { trial.strike_with_dependents(at) }
    serve_again(edit trial)
    trial.baskets[picker.basket].short() < short
  })
}

// An entry, with any others that hand the same lot to the same order. It can take all of their meat
// to make one piece.
fn parts_of(worksheet: Worksheet, at: Size) -> List<Size> {
  entry = worksheet.entries[at]
  if not entry.is_hand_over() { return [at] }
  is_only_taker = entry.amount.plus(worksheet.left[entry.freshest_lot()])
    == worksheet.lots[entry.freshest_lot()].meat.amount
  if is_only_taker { return [at] }
  worksheet.baskets[entry.basket].entries.filter(each => {
    other = worksheet.entries[each]
    not other.is_struck and other.is_hand_over() and other.freshest_lot() == entry.freshest_lot()
  })
}

pub fn takers_of(worksheet: Worksheet) -> Takers {
  var takers = Takers()
  for at in worksheet.standing_from(0) {
    cut_id = worksheet.cut_taken_by(worksheet.entries[at])
    takers.get_or_insert(cut_id, []).push((first_served(worksheet, at), at))
  }

  for _, edit entries in takers { entries.sort_with((a, b) => a > b) }
  takers
}

// The first basket that gets any of what comes of an entry. It's past the last if none does.
fn first_served(worksheet: Worksheet, at: Size) -> Size {
  hand_overs = worksheet.with_dependents(at).filter(each => worksheet.entries[each].is_hand_over())
  hand_overs.map(each => worksheet.entries[each].basket).min() else worksheet.baskets.size
}
