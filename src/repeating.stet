// Writes the very same entries again on other lots, once they've been struck out. Unlike replaying,
// it picks nothing afresh, so no order can take what another needs.
import ./plan { Draw }
import ./pooling
import ./replaying
import ./sharing
import ./worksheet { Cutting, Worksheet }

// New lots, by the lot that each stands in for.
pub type StandIns = Map<Size, Size>

// Moves a step to `sources`, and the rest of its `family` to what comes of that. Returns whether no
// order is the shorter.
pub fn move_step(
  edit worksheet: Worksheet,
  cutting: Cutting,
  family: [Size],
  sources: [Draw],
) -> Bool {
  replays = replaying.strike_out(edit worksheet, family)
  var stand_ins = StandIns()

  // These may have come round, since what it keeps of its own meat may have been made to be cut.
  inputs = moved(worksheet, sources, stand_ins) else return false
  is_written = match cut_again(edit worksheet, cutting, inputs, edit stand_ins) {
    :in_one_step => repeat(edit worksheet, family[1..], edit stand_ins)
    :apart => share_out(edit worksheet, family[1..])
    :not_at_all => false
  }

  is_written and replaying.top_up_all(edit worksheet, replays)
}

// Writes these entries again, on the stand-ins for their lots. Returns whether the meat was there.
pub fn repeat(edit worksheet: Worksheet, entries: [Size], edit stand_ins: StandIns) -> Bool {
  for index, at in entries {
    inputs = moved(worksheet, worksheet.entries[at].inputs, stand_ins) else return false
    cutting = worksheet.entries[at].cutting else {
      worksheet.hand_over(inputs[0].lot, inputs[0].amount, worksheet.entries[at].basket)
      continue
    }

    if inputs.any(input => worksheet.has_come_round(input.lot)) { return false }
    match cut_again(edit worksheet, cutting, inputs, edit stand_ins) {
      :in_one_step => {}
      :apart => return share_out(edit worksheet, entries[index + 1..])
      :not_at_all => return false
    }
  }

  true
}

// A step's new lots may need no pooling. They're then cut `apart`, and no one lot stands in for
// what it made.
type HowCut = in_one_step | apart | not_at_all

fn cut_again(
  edit worksheet: Worksheet,
  cutting: Cutting,
  inputs: [Draw],
  edit stand_ins: StandIns,
) -> HowCut {
  entry = worksheet.entries[cutting.at]
  if inputs.size > 1 and not pooling.stays_together(worksheet, cutting, inputs) {
    if not entry.has_several_lots() { return :not_at_all }
    pooling.cut_apart(edit worksheet, inputs, entry.basket, cutting.pattern)
    return :apart
  }

  if not pooling.may_cut(worksheet, inputs, cutting.pattern, entry.order.day) { return :not_at_all }
  made = worksheet.cut(copy inputs, entry.basket, cutting.pattern)
  stand_in(worksheet, made, cutting.at, edit stand_ins)
  :in_one_step
}

// Returns whether the first way to share out what's unsold makes up for these entries.
fn share_out(edit worksheet: Worksheet, entries: [Size]) -> Bool {
  sharing.share_out(edit worksheet, sharing.wants_of(worksheet, entries), tries: 1)
}

// Each lot that was `made` stands in for the one of its cut that the entry at this index made.
pub fn stand_in(worksheet: Worksheet, made: [Size], at: Size, edit stand_ins: StandIns) {
  for new in made {
    cut_id = worksheet.lots[new].meat.cut_id
    replaced =
      worksheet.entries[at].made.first_where(lot => worksheet.lots[lot].meat.cut_id == cut_id)
    stand_ins[replaced else continue] = new
  }
}

// As many parts of each input's stand-in, or of its own lot if it has none, if they're there.
fn moved(worksheet: Worksheet, inputs: [Draw], stand_ins: StandIns) -> List<Draw>? {
  var counts = Map<Size, Int>(), draws = List<Draw>()
  for input in inputs {
    counts.get_or_insert(stand_ins.get(input.lot) else input.lot, 0) += input.amount.count()
  }

  for lot, count in counts {
    if worksheet.left[lot].count() < count { return none }
    draws.push(Draw { lot, amount: worksheet.left[lot].split(count).0 })
  }

  draws
}
