// Finds other meat for steps that have been struck out. When orders just take turns, one may get
// the heavy or fresh piece that only another needs, so this tries other ways to share it out.
import ./chains
import ./picking { Picker }
import ./plan { Draw, Order }
import ./pooling
import ./worksheet { Entry, Worksheet }
import ./yields { Pattern }

// Meat for the basket at this index. With a pattern, `quantity` is the pieces to cut, or the grams
// if they're loose. Otherwise it's what to hand over, in the order's unit.
pub type Want {
  basket: Size,
  cut_id: Int,
  is_counted: Bool,
  quantity: Int,
  pattern: Frozen<Pattern>?,
}

// What it would take to stand in for these entries. Each day's cutting comes before its hand-overs.
pub fn wants_of(worksheet: Worksheet, entries: [Size]) -> List<Want> {
  var cuts = List<Want>(), hand_overs = Map<Size, Want>()
  for at in entries.sorted() {
    entry = worksheet.entries[at]
    (basket, pattern) = (entry.basket, entry.cutting?.pattern)
    (cut_id, is_counted) = (worksheet.cut_taken_by(entry), entry.amount.is_counted())
    want = Want { basket, cut_id, is_counted, quantity: entry.amount.count(), pattern }
    if pattern is none {
      excess = max(worksheet.baskets[basket].given - entry.order.quantity, 0)
      hand_overs.get_or_insert(basket, Want { ..want, quantity: -excess }).quantity += entry.given()
    } else {
      cuts.push(want)
    }
  }

  (cuts + hand_overs.values()).sorted_by(want => worksheet.baskets[want.basket].order.day)
}

// There can be too many ways to share out pieces of different weights to try them all.
const max_tries = 100

// The lots that a want may take from next. The first is the one that's being tried.
data Pick { want: Want, lots: List<Size> }

// Meets every want from what's unsold and returns true, or else changes nothing.
pub fn share_out(edit worksheet: Worksheet, wants: [Want], tries: Int = max_tries) -> Bool {
  var picks = List<Pick>(), scarce_cuts = Set<Int>()
  for _ in 0..tries {
    if worksheet.attempt(trial => meet(edit trial, wants, edit picks, edit scarce_cuts)) {
      return true
    }

    if not change_last_pick(edit picks, edit scarce_cuts) { break }
  }

  false
}

// Follows `picks`, and adds to them when they run out. Returns whether that meets every want, and
// if not, adds the cut that ran out to `scarce_cuts`.
fn meet(
  edit worksheet: Worksheet,
  wants: [Want],
  edit picks: List<Pick>,
  edit scarce_cuts: Set<Int>,
) -> Bool {
  var followed = 0
  for want in wants {
    first_entry = worksheet.entries.size
    var need = want.quantity
    while need > 0 {
      if followed == picks.size {
        picks.push(Pick { want, lots: want.unlike_lots(edit worksheet) })
      }

      lot = picks[followed].lots.first() else {
        scarce_cuts.add(want.cut_id)
        return false
      }

      need -= want.take_from(edit worksheet, lot, need)
      followed += 1
    }

    want.pool_from(edit worksheet, first_entry)
  }

  true
}

// Moves on to the next lot for the last pick that could make a difference, if there's one left.
fn change_last_pick(edit picks: List<Pick>, edit scarce_cuts: Set<Int>) -> Bool {
  while picks.pop() is some(pick) {
    is_maker = pick.want.makes_any(scarce_cuts)
    if is_maker { scarce_cuts.add(pick.want.cut_id) }

    // Of loose meat, the first lot in turn is the one that the others will miss least.
    is_rival = pick.want.is_counted and scarce_cuts.has(pick.want.cut_id)
    if (is_maker or is_rival) and pick.lots.size > 1 {
      picks.push(Pick { want: pick.want, lots: copy pick.lots[1..] })
      return true
    }
  }

  false
}

fn Want.makes_any(self, cut_ids: Set<Int>) -> Bool {
  @pattern is some(used) and used.yield.shares.any(share => cut_ids.has(share.cut.id))
}

// Takes as much of `need` as the lot has, and returns how much that is.
fn Want.take_from(self, edit worksheet: Worksheet, lot: Size, need: Int) -> Int {
  stock = worksheet.left[lot]
  if @pattern is some(used) {
    (amount, _) = stock.split(min(need, stock.count()))
    _ = worksheet.cut([Draw { lot, amount }], @basket, used)
    return amount.count()
  }

  Order { quantity, unit, .. } = worksheet.baskets[@basket].order
  (amount, _) = stock.split(chains.least_to_take(stock, [], need, unit))
  worksheet.hand_over(lot, amount, @basket)
  Picker { basket: @basket, goal: quantity }.put_back_spare_pieces(edit worksheet)
  amount.measured_in(unit)
}

// Makes one step of those from this index on, if that makes a piece more. Otherwise it drops any
// that's too small to stand alone.
fn Want.pool_from(self, edit worksheet: Worksheet, first_entry: Size) {
  used = @pattern else return
  apart = worksheet.standing_from(first_entry)
  inputs = apart.flat_map(at => worksheet.entries[at].inputs)
  day = worksheet.baskets[@basket].order.day
  if apart.size == 1 and not is_too_small(worksheet.entries[apart[0]]) { return }

  for at in apart { worksheet.strike(at) }
  if pooling.may_pool(worksheet, inputs, used, day) {
    _ = worksheet.cut(inputs, @basket, used)
  } else {
    pooling.cut_apart(edit worksheet, inputs, @basket, used)
  }
}

fn is_too_small(entry: Entry) -> Bool {
  entry.cutting is some(cutting)
    and cutting.pattern.yield.is_too_little(entry.amount, cutting.before)
}

const max_lots_per_pick = 8

// The first few lots in turn that it could take from, without those that are just like another.
fn Want.unlike_lots(self, edit worksheet: Worksheet) -> List<Size> {
  var lots = List<Size>()
  while lots.size < max_lots_per_pick {
    found = worksheet.first_lot(@cut_id, worksheet.baskets[@basket].order.day, none, (seen, at) => {
      if @pattern is not none and seen.has_come_round(at) { return false }
      (left, turn) = (seen.left[at], seen.turn_of(at))
      not lots.any(other => seen.left[other] == left and seen.turn_of(other) == turn)
    }) else break

    lots.push(found)
  }

  lots
}
