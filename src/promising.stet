// Sees to it that no batch is promised more pieces than its job would be expected to give. It's the
// last of the safeguards that rounding.stet lists, and the only one that goes by the real sheet.
import ./batching { Work }
import ./demand { Demand }
import ./meat
import ./picking { Picker }
import ./plan { Origin }
import ./worksheet { Cutting, Worksheet }

// After this many rounds, steps only round down. Those can't be to blame, so the rounds end.
const max_rounds_rounding_up = 3

// Serves again the orders of each step that's to blame, even if they're then short.
pub fn keep_promises(edit worksheet: Worksheet, demand: Demand) {
  if not demand.patterns.any(pattern => pattern.yield.can_round_up) { return }

  var round = 0
  loop {
    blamed = batches_of(worksheet).filter_map(batch => step_to_blame(worksheet, batch))
    if blamed.is_empty() { return }

    round += 1
    if round <= max_rounds_rounding_up {
      serve_again(edit worksheet, blamed, demand)
    } else {
      worksheet.rounding_down(careful => serve_again(edit careful, blamed, demand))
    }
  }
}

fn serve_again(edit worksheet: Worksheet, blamed: [Size], demand: Demand) {
  family = blamed.flat_map(at => worksheet.with_dependents(at))
  for at in blamed { worksheet.strike_with_dependents(at) }
  for basket in Set.of(family.map(at => worksheet.entries[at].basket)).keys().sorted() {
    order = worksheet.baskets[basket].order
    picker = Picker { basket, goal: order.quantity, manner: :sure }
    picker.serve_by_any(edit worksheet, demand.ways[order.cut_id])
    _ = picker.put_back_unused_cuts(edit worksheet, first_entry: 0)
  }
}

// The steps of each batch that the plan's sheet would have.
fn batches_of(worksheet: Worksheet) -> List<List<Cutting>> {
  var numbers = Map<Size, Size>(), cuttings = List<Cutting>(), steps = List<Work>()
  for at in worksheet.in_plan_order() {
    entry = worksheet.entries[at]
    cutting = entry.cutting else continue
    sources = entry.inputs.map(input => {
      origin = worksheet.lots[input.lot].origin
      if origin is :step(maker) { Origin.step(numbers[maker]) } else { origin }
    })

    cuttings.push(cutting)
    steps.push(Work { likeness: cutting.likeness, grams: entry.amount.grams, sources })
    numbers[at] = steps.size
  }

  places = batching.assign_work(steps)
  cuttings.group_by(cutting => places[numbers[cutting.at] - 1]).values()
}

// If the batch is promised too many of some cut, the step that least depends on, of those that
// round that cut up.
fn step_to_blame(worksheet: Worksheet, cuttings: [Cutting]) -> Size? {
  batch = cuttings.map(cutting => cutting.at)
  yield = cuttings[0].pattern.yield
  total = meat.total(batch.map(at => worksheet.entries[at].amount))
  over = try yield.shares.first_where(share => {
    batch.sum(at => pieces_made(worksheet, at, share.cut.id)) > yield.job_gives(share, total).pieces
  })

  rounded_up = batch.filter(at => {
    pieces_made(worksheet, at, over.cut.id) * yield.in_pieces
      > worksheet.entries[at].amount.pieces * over.pieces
  })

  copy rounded_up.reversed().min_by(at => worksheet.with_dependents(at).size)
    else panic("steps that round down give no more than their total")
}

fn pieces_made(worksheet: Worksheet, at: Size, cut_id: Int) -> Int {
  lot = worksheet.entries[at].made.first_where(made => worksheet.lots[made].meat.cut_id == cut_id)
  worksheet.lots[lot else return 0].meat.amount.pieces
}
