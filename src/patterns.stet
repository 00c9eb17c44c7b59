// The ways that the shop cuts meat, and what each is expected to give.
import error
import json { Json }
import sql { Row }
import server/db { Page, Tx }
import server/http { Created }
import server/row_ids { Id }
import server/verbs { Verbs }
import ./access { Employee, Owner, Patterns }
import ./cuts { Line, Lines, Name, Paging }
import ./cutting { Portion }
import ./meat { Amount, Cut, Grams, Pieces }
import ./yields { Pattern, Sample }

pub fn add_routes(edit router: http.Router<Text>) {
  router.change("POST /patterns", add_pattern)
  router.query("GET /patterns", list_patterns)
  router.query("GET /patterns/:id", show_pattern)
  router.change("DELETE /patterns/:id", retire)
}

// The owner describes a pattern by one typical job. What its outputs leave over is loss.
data NewPattern is Json { name: Name, input: Line, outputs: Lines }

data Stored is Row {
  id: Id<Patterns>,
  name: Text,
  cut_id: Int,
  grams: Grams,
  pieces: Pieces,
  is_retired: Bool,
}

data Output is Row { pattern_id: Int, line: Line }

fn add_pattern(owner: Owner, edit tx: Tx, new: NewPattern) -> Created<PatternView> {
  input = cuts.portion(edit tx, new.input)
  outputs = new.outputs.map(line => cuts.portion(edit tx, line))
  error.check(not outputs.is_empty(), "A pattern has to give something.", code: "no_outputs")
  error.check(
    outputs.sum(output => output.amount.grams) <= input.amount.grams,
    "The outputs weigh more than the input.",
    code: "unbalanced",
  )

  stored = tx.execute_one<Stored>("""
    insert into {access.patterns_for(owner)} (name, cut_id, grams, pieces)
    values ({new.name}, {input.cut.id}, {input.amount.grams}, {input.amount.pieces})
    on conflict (name) where not is_retired do nothing returning *
    """)
    else fail error.conflict("Another pattern has that name.", code: "name_taken")

  rows = new.outputs.map(line => Output { pattern_id: stored.id.value, line })
  _ = tx.insert_all(access.pattern_outputs_for(owner), rows)
  Created(views(edit tx, [stored])[0])
}

// A retired pattern is no longer planned or started, and its jobs stay on record.
fn retire(owner: Owner, edit tx: Tx, id: Int) {
  tx.must_change("update {access.patterns_for(owner)} set is_retired = true where id = {id}")
}

// Returns the id of the cut that goes into a pattern which is still in use.
pub fn input_cut(edit tx: Tx, id: Int) -> Int {
  pattern = tx.find<Stored>(access.patterns().where("not is_retired"), id)
    else fail error.bad_request("There's no pattern {id} in use.", code: "unknown_pattern")
  pattern.cut_id
}

// `expected` is what the typical `input` should give, going by all that has been learned.
data PatternView is Json {
  id: Id<Patterns>,
  name: Text,
  is_retired: Bool,
  input: Line,
  expected: List<Line>,
  expected_loss_grams: Int,
}

fn list_patterns(_: Employee, edit tx: Tx, paging: Paging) -> Page<PatternView> {
  page = tx.page<Stored>(access.patterns().where("not is_retired"), "id", paging.page())
  Page { items: views(edit tx, page.items), next: page.next }
}

fn show_pattern(_: Employee, edit tx: Tx, id: Int) -> PatternView {
  views(edit tx, [error.found(tx.find<Stored>(access.patterns(), id))])[0]
}

fn views(edit tx: Tx, patterns: [Stored]) -> List<PatternView> {
  samples = samples_of(edit tx, patterns)
  patterns.map(pattern => {
    expected = yields.learn(samples[pattern.id.value]).portions_of(pattern.input())
    PatternView {
      id: pattern.id,
      name: pattern.name,
      is_retired: pattern.is_retired,
      input: Line { cut_id: pattern.cut_id, grams: pattern.grams, pieces: pattern.pieces },
      expected: expected.map(portion => cuts.line(portion)),
      expected_loss_grams: pattern.grams - expected.sum(portion => portion.amount.grams),
    }
  })
}

// ## Yields

pub fn in_use(edit tx: Tx) -> List<Pattern> {
  learn(
    edit tx,
    tx.all<Stored>("select * from {access.patterns()} where not is_retired order by id"),
  )
}

// These may have been retired.
pub fn by_id(edit tx: Tx, ids: [Int]) -> Map<Int, Pattern> {
  stored = tx.all<Stored>("select * from {access.patterns()} where id = any({ids})")
  Map.of(learn(edit tx, stored), pattern => (pattern.id, pattern))
}

fn learn(edit tx: Tx, patterns: [Stored]) -> List<Pattern> {
  samples = samples_of(edit tx, patterns)
  patterns.map(pattern => {
    id = pattern.id.value
    Pattern { id, cut_id: pattern.cut_id, yield: yields.learn(samples[id]) }
  })
}

fn Stored.input(self) -> Amount { Amount { grams: @grams, pieces: @pieces } }

// Returns each pattern's samples by its id, oldest first. The first is the owner's estimate.
fn samples_of(edit tx: Tx, patterns: [Stored]) -> Map<Int, List<Sample>> {
  (known, ids) = (cuts.by_id(edit tx), patterns.map(pattern => pattern.id.value))
  var samples: Map<Int, List<Sample>> = Map.of(patterns, pattern => {
    (pattern.id.value, [Sample { input: pattern.input(), portions: [] }])
  })

  for output in tx.all<Output>(
    "select * from {access.pattern_outputs()} where pattern_id = any({ids}) order by id"
  ) {
    samples[output.pattern_id][0].portions.push(portion(known, output.line))
  }

  jobs = latest_jobs(edit tx, ids)
  var made = Map<Int, List<Portion>>()
  for output in tx.all<JobOutput>(
    "select * from {access.lots()} where job_id = any({jobs.map(job => job.id)}) order by id"
  ) {
    made.get_or_insert(output.job_id, []).push(portion(known, output.line))
  }

  for job in jobs {
    portions = copy made.get(job.id) else []  // A job may have been all loss.
    samples[job.pattern_id].push(Sample { input: job.input, portions })
  }

  samples
}

data PastJob is Row { id: Int, pattern_id: Int, input: Amount }
data JobOutput is Row { job_id: Int, line: Line }

fn latest_jobs(edit tx: Tx, pattern_ids: [Int]) -> List<PastJob> {
  tx.all<PastJob>("""
    select latest.id, pattern.id as pattern_id, latest.grams, latest.pieces
    from {access.patterns()} cross join lateral (
      select job.id, job.grams, job.pieces from {access.jobs()}
      where job.pattern_id = pattern.id and job.status = 'finished'
      order by job.id desc limit {yields.max_samples}) latest
    where pattern.id = any({pattern_ids})
    order by latest.id
    """)
}

fn portion(known: Map<Int, Cut>, line: Line) -> Portion {
  Portion { cut: known[line.cut_id], amount: Amount { grams: line.grams, pieces: line.pieces } }
}
