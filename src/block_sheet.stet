// A plan arranged for the block: its steps added up in batches, and its surplus by date and cut.
import json { Json }
import time { Date }
import ./batching
import ./cooler { Taking }
import ./jobs { NewJob }
import ./meat { Grams, Pieces }
import ./report { PlannedStep, Report }
import ./yields { Pattern }

pub data Sheet is Json { date: Date, warning: Text?, batches: List<Batch>, to_sell: List<Line> }

// `steps` are numbers in the plan, and `job` is the body of the request that starts it.
data Batch is Json {
  batch: Size,
  cut_on: Date,
  pattern_id: Int,
  pattern: Text,
  steps: List<Size> = [],
  inputs: List<Item> = [],
  outputs: List<Item> = [],
  loss_grams: Grams = 0,
  job: NewJob? = none,
}

type Source = lot(Int) | job(Int) | batch(Size)
Source is Json

data Item is Json {
  from: Source,
  cut_id: Int,
  cut: Text,
  grams: Grams,
  pieces: Pieces,
  use_by: Date,
}

// It adds up many lots, so it may be over ten tonnes.
data Line is Json { cut_id: Int, cut: Text, grams: Int, pieces: Int, use_by: Date }

// `patterns` are those that the plan was made with.
pub fn write(plan: Report, patterns: [Pattern]) -> Sheet {
  // Each step is listed as often as the plan lists it, which is once.
  claim every number: Int {
    result.batches.sum(batch => times_in(batch, number))
      == plan.cutting_list.count(step => step.step == number)
  }

  claim is_in_order(result.batches)

  steps = plan.cutting_list[..]
  batches = add_up(steps, batching.assign(steps, patterns))
    .sorted_by(batch => batch.batch)
    .map(batch => Batch {
      ..batch,
      outputs: batch.outputs.sorted_by(output => output.cut_id),
      job: if batch.cut_on == plan.date { job_for(batch) } else { none },
    })

  if not is_in_order(batches) { panic("each batch comes after those that make its inputs") }
  Sheet { date: plan.date, warning: plan.warning, batches, to_sell: to_sell(plan.surplus) }
}

spec fn times_in(batch: Batch, number: Int) -> Int { batch.steps.count(step => step == number) }

// Whether they're numbered from 1 and go by day, and none takes meat from itself or a later one.
fn is_in_order(batches: [Batch]) -> Bool {
  for at, batch in batches {
    if batch.batch != at + 1 or (at > 0 and batch.cut_on < batches[at - 1].cut_on) { return false }
    if batch.inputs.any(input => input.from is :batch(maker) and maker > at) { return false }
  }

  true
}

// `places` has the index of each step's batch.
fn add_up(steps: [PlannedStep], places: [Size]) -> List<Batch> {
  claim every number: Int {
    result.sum(batch => times_in(batch, number)) == steps.count(step => step.step == number)
  }

  var batches = List<Batch>(), index_of = Map<Size, Size>()
  for at, step in steps {
    invariant every number: Int {
      batches.sum(batch => times_in(batch, number))
        == steps[..at].count(each => each.step == number)
    }

    index = index_of.get_or_insert(places[at], batches.size)
    if index == batches.size {
      PlannedStep { cut_on, pattern_id, pattern, .. } = step
      batches.push(Batch { batch: places[at] + 1, cut_on, pattern_id, pattern })
    }

    batches[index].add(step, places)
  }

  batches
}

fn Batch.add(edit self, step: PlannedStep, places: [Size]) {
  claim @steps == old @steps + [step.step]

  @steps.push(step.step)
  @loss_grams += step.loss_grams
  for input in step.inputs { add_to(edit @inputs, item_of(input, places)) }
  for output in step.outputs { add_to(edit @outputs, item_of(output, places)) }
}

fn item_of(planned: report.Item, places: [Size]) -> Item {
  from: Source = match planned.from {
    :lot(id) => :lot(id)
    :job(id) => :job(id)
    :step(number) => :batch(places[number - 1] + 1)
  }

  report.Item { cut_id, cut, grams, pieces, use_by, .. } = planned
  Item { from, cut_id, cut, grams, pieces, use_by }
}

// Keeps one item for each source and cut.
fn add_to(edit items: List<Item>, take more: Item) {
  edit item = items.first_where(each => each.from == more.from and each.cut_id == more.cut_id)
    else return items.push(more)
  if item.use_by != more.use_by { panic("a batch's steps give each cut the same date") }
  item.grams += more.grams
  item.pieces += more.pieces
}

// It's none unless every input is a lot in the cooler.
fn job_for(batch: Batch) -> NewJob? {
  var inputs = List<Taking>()
  for input in batch.inputs {
    :lot(lot_id) = input.from else return none
    inputs.push(Taking { lot_id, grams: input.grams, pieces: input.pieces })
  }

  NewJob { pattern_id: batch.pattern_id, inputs }
}

// A plan's surplus is already in order of date and then cut.
fn to_sell(surplus: [report.Item]) -> List<Line> {
  surplus.chunks_by(item => (item.use_by, item.cut_id)).map(items => Line {
    cut_id: items[0].cut_id,
    cut: items[0].cut,
    grams: items.sum(item => item.grams),
    pieces: items.sum(item => item.pieces),
    use_by: items[0].use_by,
  })
}
