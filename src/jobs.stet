// A cutter weighs meat into a job, which takes it out of the cooler, and later weighs out what it
// became.
import error
import format
import json { Json }
import sql { Row }
import time { Date }
import server/db { Page, Tx }
import server/http { Created }
import server/row
import server/verbs { Verbs }
import ./access { Cutter, Employee }
import ./calendar
import ./cooler { Lot, Takings, Withdrawal }
import ./cuts { Lines, Paging }
import ./cutting
import ./meat { Grams, Pieces }
import ./patterns

pub fn add_routes(edit router: http.Router<Text>) {
  router.change("POST /jobs", start)
  router.change("POST /jobs/:id/finish", finish)
  router.change("POST /jobs/:id/cancel", cancel)
  router.read("GET /jobs", list_jobs)
  router.query("GET /jobs/:id", show_job)
}

type Status = under_way | finished | canceled
Status is Json
Status is Row

// `grams` and `pieces` are what went in.
data Job is Json, Row {
  id: Int,
  pattern_id: Int?,
  status: Status,
  started_on: Date,
  grams: Grams,
  pieces: Pieces,
  loss_grams: Grams?,
}

data JobView is Json { job: format.Flat<Job>, inputs: List<Withdrawal>, outputs: List<Lot> }

// A job with no pattern may mix any cuts, as in grinding the day's leftovers.
pub data NewJob { pattern_id: Int?, inputs: Takings }
pub NewJob is Json

fn start(cutter: Cutter, edit tx: Tx, new: NewJob) -> Created<JobView> {
  total = cooler.total(new.inputs)
  cut_id = if new.pattern_id is some(id) { some(patterns.input_cut(edit tx, id)) } else { none }
  job = row.required(tx.execute_one<Job>("""
    insert into {access.jobs_for(cutter)} (pattern_id, status, started_on, grams, pieces)
    values ({new.pattern_id}, {Status.under_way}, {calendar.today()}, {total.grams}, {total.pieces})
    returning *
    """))

  cooler.withdraw_all(edit tx, cutter.employee, new.inputs, :job(job.id), cut_id)
  Created(view(edit tx, job))
}

data Outcome is Json { outputs: Lines, loss_grams: Grams }

fn finish(cutter: Cutter, edit tx: Tx, id: Int, outcome: Outcome) -> JobView {
  job = find_under_way(edit tx, cutter, id)
  portions = outcome.outputs.map(line => cuts.portion(edit tx, line))
  sources = cooler.sources_of(edit tx, id)
  made = cutting.divide(sources, job.started_on, portions, outcome.loss_grams) catch weights {
    fail error.bad_request(
      "The outputs and the loss come to {weights.out_grams} g, but {weights.in_grams} g went in.",
      code: "unbalanced",
    )
  }

  cooler.add_outputs(edit tx, cutter, id, made)
  finished = Job { ..job, status: :finished, loss_grams: outcome.loss_grams }
  tx.save(access.jobs_for(cutter), job, finished)
  view(edit tx, finished)
}

// This is for meat that hasn't been cut yet. It goes back to its lots.
fn cancel(cutter: Cutter, edit tx: Tx, id: Int) -> JobView {
  job = find_under_way(edit tx, cutter, id)
  cooler.put_back(edit tx, cutter, id)
  canceled = Job { ..job, status: :canceled }
  tx.save(access.jobs_for(cutter), job, canceled)
  view(edit tx, canceled)
}

fn find_under_way(edit tx: Tx, cutter: Cutter, id: Int) -> Job {
  job = error.found(tx.find_for_update<Job>(access.jobs_for(cutter), id))
  if job.status != :under_way { fail error.conflict("That job has ended.", code: "closed") }
  job
}

data Filter is http.Query { status: Status = :under_way }

fn list_jobs(_: Employee, filter: Filter, paging: Paging) -> Page<Job> {
  db.page<Job>(access.jobs().where("status = {filter.status}"), "id", paging.page())
}

fn show_job(_: Employee, edit tx: Tx, id: Int) -> JobView {
  view(edit tx, error.found(tx.find<Job>(access.jobs(), id)))
}

fn view(edit tx: Tx, job: Job) -> JobView {
  JobView {
    job: format.Flat(job),
    inputs: tx.all<Withdrawal>(
      "select * from {access.withdrawals()} where job_id = {job.id} order by id"
    ),
    outputs: tx.all<Lot>("select * from {access.lots()} where job_id = {job.id} order by id"),
  }
}
