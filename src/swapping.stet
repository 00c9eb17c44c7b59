// Has one order give up meat that another needs, if it can do as well with something else. That's
// a piece of the same cut and date that the other has, or unsold meat that's cut for it.
import time { Date }
import ./chains { Chain }
import ./padding
import ./picking { Picker }
import ./plan { Order }
import ./shortfalls { Takers }
import ./worksheet { Worksheet }

// What's known of a draft before any swap. `ways` are those that orders may be served by, and
// `sources` has each ordered cut with those that its ways start from. `has_unsold` has each cut and
// day for which there's unsold meat to start on.
pub type Swapper {
  ways: Map<Int, List<Chain>>,
  sources: Map<Int, Set<Int>>,
  takers: Takers,
  has_unsold: Set<(Int, Date)>,
}

pub fn Swapper.new(
  edit worksheet: Worksheet,
  ways: Map<Int, List<Chain>>,
  takers: Takers,
) -> Swapper {
  var seen = Set<(Int, Date)>(), has_unsold = Set<(Int, Date)>()
  for basket in 0..worksheet.baskets.size {
    Order { cut_id, day, quantity, .. } = worksheet.baskets[basket].order
    if not seen.add((cut_id, day)) { continue }

    picker = Picker { basket, goal: worksheet.baskets[basket].given + quantity }
    if picker.can_start(edit worksheet, [])
        or ways[cut_id].any(way => picker.can_start(edit worksheet, way.stages)) {
      has_unsold.add((cut_id, day))
    }
  }

  sources = Map.of_pairs(ways.map((cut_id, known) => {
    (cut_id, Set.of([cut_id] + known.map(way => way.source())))
  }))

  Swapper { ways, sources, takers, has_unsold }
}

// An order gives up after this many swaps in a row that don't work.
const max_failures = 16

// Gives the picker's order what it can by swapping with the orders before `first_kept`.
pub fn Swapper.serve(self, edit worksheet: Worksheet, picker: Picker, first_kept: Size) {
  if picker.need(worksheet) is none { return }

  order = worksheet.baskets[picker.basket].order
  var failed = Set<Try>(), held = held_by(worksheet, picker.basket)
  for source in @sources[order.cut_id] {
    for (first, taker) in @takers.get(source) else continue {
      if first >= first_kept or first == picker.basket { continue }

      // What the other order takes in place of one entry may be worth swapping too.
      var wanted: List<Size> = [taker]
      while wanted.pop() is some(at) {
        first_new = worksheet.entries.size
        if @swap_any(edit worksheet, picker, at, first, held, edit failed) {
          failed.clear()
          held = held_by(worksheet, picker.basket)
          wanted += worksheet.standing_from(first_new).filter(each => {
            entry = worksheet.entries[each]
            entry.basket == first and worksheet.cut_taken_by(entry) == source
          })
        }

        if failed.size >= max_failures or picker.need(worksheet) is none { return }
      }
    }
  }
}

// What an order was asked to give up, and what it was offered. Another like it would fail too.
data Try { order: Order, lot: Size, offer: Size? }

// Tries to get the meat of the entry at this index from the `other` basket, for each of `held` that
// may stand in for it, and then for nothing. Returns whether that worked.
fn Swapper.swap_any(
  self,
  edit worksheet: Worksheet,
  picker: Picker,
  at: Size,
  other: Size,
  held: [Size],
  edit failed: Set<Try>,
) -> Bool {
  (lot, day) = (worksheet.entries[at].freshest_lot(), worksheet.baskets[picker.basket].order.day)
  if worksheet.entries[at].is_struck { return false }
  if not worksheet.lots[lot].ready_on <= day <= worksheet.lots[lot].meat.use_by { return false }

  order = Order { ..worksheet.baskets[other].order, id: 0 }
  has_unsold = @has_unsold.has((order.cut_id, order.day))
  var offers =
    held.filter(own => may_stand_in(worksheet, own, at, has_unsold)).map(own => some(own))
  if has_unsold { offers.push(none) }
  offers.any(offer => {
    failed.size < max_failures
      and failed.add(Try { order, lot, offer })
      and worksheet.attempt(trial => @swap(edit trial, picker, at, offer))
  })
}

// The entries that take pieces for this basket.
fn held_by(worksheet: Worksheet, basket: Size) -> List<Size> {
  worksheet.baskets[basket].entries.filter(at => {
    not worksheet.entries[at].is_struck and worksheet.entries[at].amount.is_counted()
  })
}

// Whether one entry has pieces that are worth swapping for another's. They have that one's cut and
// date, or it makes that cut, and so its meat could be cut for the other order instead.
fn may_stand_in(worksheet: Worksheet, own: Size, wanted: Size, has_unsold: Bool) -> Bool {
  (offered, entry) = (worksheet.entries[own], worksheet.entries[wanted])
  meat = worksheet.lots[entry.freshest_lot()].meat
  is_alike = worksheet.cut_taken_by(offered) == meat.cut_id
    and worksheet.lots[offered.freshest_lot()].meat.use_by == meat.use_by
  lot = if is_alike {
    offered.freshest_lot()
  } else {
    worksheet.entries[own].made.first_where(made => worksheet.lots[made].meat.cut_id == meat.cut_id)
      else return false
  }

  stock = worksheet.lots[lot].meat.amount
  lighter_by = meat.amount.one_part().grams - stock.one_part().grams
  if entry.order.unit == :pieces or lighter_by == 0 { return lighter_by > 0 }

  // An order by weight may need fewer heavy pieces, and has to make up for light ones.
  basket = worksheet.baskets[entry.basket]
  if lighter_by < 0 { return basket.entries.size > 1 or entry.amount.pieces > 1 }
  has_unsold
    or stock.pieces > 1
    or not entry.is_hand_over()
    or lighter_by <= basket.given - basket.order.quantity
}

// A swap serves no more orders again than this, counting the one that it's for.
const max_orders = 3

// Strikes out the entry at this index and any `offer`, and serves their other orders again, from
// the entry's lot last. Returns whether the picker's order then gets more, and no other gets less.
fn Swapper.swap(self, edit worksheet: Worksheet, picker: Picker, at: Size, offer: Size?) -> Bool {
  var family = worksheet.with_dependents(at)
  if offer is some(own) { family += worksheet.with_dependents(own) }

  baskets = Set.of(family.map(each => worksheet.entries[each].basket)).keys().sorted()
  others = baskets.filter(basket => basket != picker.basket).map(basket => Picker {
    basket,
    goal: min(worksheet.baskets[basket].given, worksheet.baskets[basket].order.quantity),
  })

  if others.size >= max_orders { return false }
  (given, first_new) = (worksheet.baskets[picker.basket].given, worksheet.entries.size)
  lot = worksheet.entries[at].freshest_lot()
  for each in family { worksheet.strike_with_dependents(each) }
  _ = picker.put_back_unused_cuts(edit worksheet, first_entry: 0)
  for other in others {
    @serve_usually(edit worksheet, Picker { ..other, shuns: lot })
  }

  for other in others {
    @serve_usually(edit worksheet, other)
    if other.need(worksheet) is not none { return false }
    _ = other.put_back_unused_cuts(edit worksheet, first_entry: 0)
  }

  @serve_usually(edit worksheet, picker)
  worksheet.baskets[picker.basket].given > given and not padding.has_padding(worksheet, first_new)
}

fn Swapper.serve_usually(self, edit worksheet: Worksheet, picker: Picker) {
  if picker.need(worksheet) is none { return }
  picker.serve_by_any(edit worksheet, @ways[worksheet.baskets[picker.basket].order.cut_id])
}
