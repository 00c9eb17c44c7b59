// What's in the cooler. A lot is one weighed item, such as a carcass, a tray of chops or a tub of
// trimmings. Meat only leaves a lot through `withdraw`.
import error
import json { Json }
import sql { Row }
import time { Date }
import server/db { Page, Tx }
import server/http { Created }
import server/row
import server/verbs { Verbs }
import ./access { Counter, Cutter, Employee, Owner }
import ./calendar
import ./cuts { Line, Paging }
import ./cutting { Meat }
import ./meat { Amount, Grams, History, Pieces }

pub fn add_routes(edit router: http.Router<Text>) {
  router.change("POST /lots", receive)
  router.read("GET /lots", list_lots)
  router.read("GET /lots/:id", show_lot)
  router.change("PATCH /lots/:id", correct_date)
  router.change("POST /lots/:id/sales", sell)
  router.change("POST /lots/:id/write-offs", write_off)
}

// `grams` and `pieces` are what it held at first. `job_id` made it, unless it was delivered.
pub data Lot is Json, Row {
  id: Int,
  cut_id: Int,
  grams: Grams,
  pieces: Pieces,
  left_grams: Grams,
  left_pieces: Pieces,
  use_by: Date,
  job_id: Int?,
}

pub fn Lot.left(self) -> Amount { Amount { grams: @left_grams, pieces: @left_pieces } }

data Delivery is Json { cut_id: Int, grams: Grams, pieces: Pieces = 0, use_by: Date }

fn receive(caller: Employee, edit tx: Tx, new: Delivery) -> Created<Lot> {
  portion = cuts.portion(edit tx, Line { cut_id: new.cut_id, grams: new.grams, pieces: new.pieces })
  delivered = Meat { cut_id: new.cut_id, amount: portion.amount, use_by: new.use_by }
  Created(add(edit tx, caller, delivered, job_id: none))
}

fn add(edit tx: Tx, caller: Employee, new: Meat, job_id: Int?) -> Lot {
  (grams, pieces) = (new.amount.grams, new.amount.pieces)
  row.required(tx.execute_one<Lot>("""
    insert into {access.lots_for(caller)}
      (cut_id, grams, pieces, left_grams, left_pieces, use_by, job_id)
    values ({new.cut_id}, {grams}, {pieces}, {grams}, {pieces}, {new.use_by}, {job_id})
    returning *
    """))
}

data Filter is http.Query { cut_id: Int? }

// Lists the lots that have any meat left, with the first to expire first.
fn list_lots(_: Employee, filter: Filter, paging: Paging) -> Page<Lot> {
  var rows = access.lots().where("left_grams > 0")
  if filter.cut_id is some(cut_id) { rows = rows.where("cut_id = {cut_id}") }
  db.page<Lot>(rows, "use_by, id", paging.page())
}

fn show_lot(_: Employee, id: Int) -> Lot { error.found(db.find<Lot>(access.lots(), id)) }

data Weighed is Json { grams: Grams, pieces: Pieces = 0 }

fn sell(counter: Counter, edit tx: Tx, id: Int, sold: Weighed) -> Created<Withdrawal> {
  Created(withdraw(edit tx, counter.employee, id, cuts.amount(sold.grams, sold.pieces), :sale))
}

fn write_off(caller: Employee, edit tx: Tx, id: Int, lost: Weighed) -> Created<Withdrawal> {
  Created(withdraw(edit tx, caller, id, cuts.amount(lost.grams, lost.pieces), :write_off))
}

// ## Correcting a date

data Correction is Json { use_by: Date }

fn correct_date(owner: Owner, edit tx: Tx, id: Int, correction: Correction) -> Lot {
  rows = access.lot_dates_for(owner)
  lot = error.found(tx.find_for_update<Lot>(rows, id))
  if earliest_source(edit tx, lot) is some(source) and source.use_by < correction.use_by {
    fail error.conflict(
      "Lot {id} can't outlast lot {source.id}, which it was made from.",
      code: "outlasts_source",
    )
  }

  corrected = Lot { ..lot, use_by: correction.use_by }
  tx.save(rows, lot, corrected)
  bring_forward(edit tx, owner, corrected)
  corrected
}

// Gives a lot's date to all that was made from it and would outlast it, however many jobs lie
// between. Nothing that comes of a lot that's early enough can be too late, so it stops there.
fn bring_forward(edit tx: Tx, owner: Owner, source: Lot) {
  var changed: List<Int> = [source.id]
  while not changed.is_empty() {
    changed = tx.execute_all<Int>("""
      update {access.lot_dates_for(owner)} set use_by = {source.use_by}
      where use_by > {source.use_by} and job_id in (
        select withdrawal.job_id from {access.withdrawals()}
        where withdrawal.lot_id = any({changed}))
      returning id
      """)
  }
}

// A delivery has none.
fn earliest_source(edit tx: Tx, made: Lot) -> Lot? {
  job_id = try made.job_id
  tx.one<Lot>("""
    select lot.* from {access.withdrawals()} join {access.lots()} on lot.id = withdrawal.lot_id
    where withdrawal.job_id = {job_id} order by lot.use_by, lot.id limit 1
    """)
}

// ## Taking meat out

pub type Purpose = sale | write_off | job(Int) | order(Int)

table stored_as(purpose: Purpose) -> Str {
  :sale      => "sale"
  :write_off => "write_off"
  :job(_)    => "job"
  :order(_)  => "order"
}

pub data Taking is Json { lot_id: Int, grams: Grams, pieces: Pieces = 0 }
pub type Takings = List<Taking> where 1 <= it.size <= meat.max_lots

pub fn total(takings: Takings) -> Amount {
  amounts = takings.map(taking => cuts.amount(taking.grams, taking.pieces))
  grams = Grams.of(amounts.sum(amount => amount.grams))
    else fail error.bad_request("That's over {meat.max_grams} g in all.", code: "too_heavy")
  Amount { grams, pieces: amounts.sum(amount => amount.pieces) }
}

// If there's a `cut_id`, each of the lots has to be of that cut.
pub fn withdraw_all(
  edit tx: Tx,
  caller: Employee,
  takings: Takings,
  purpose: Purpose,
  cut_id: Int?,
) {
  // Locking lots in one order keeps two requests from waiting for each other.
  for taking in takings.sorted_by(each => each.lot_id) {
    taken = cuts.amount(taking.grams, taking.pieces)
    _ = withdraw(edit tx, caller, taking.lot_id, taken, purpose, cut_id)
  }
}

pub data Withdrawal is Json, Row { lot_id: Int, grams: Grams, pieces: Pieces, shrink_grams: Grams }

// Takes meat out of a lot, and records where it went.
fn withdraw(
  edit tx: Tx,
  caller: Employee,
  lot_id: Int,
  taken: Amount,
  purpose: Purpose,
  cut_id: Int? = none,
) -> Withdrawal {
  lot = lock_lot(edit tx, caller, lot_id)
  if cut_id is some(wanted) and lot.cut_id != wanted {
    fail error.conflict("Lot {lot_id} isn't of cut {wanted}.", code: "wrong_cut")
  }

  today = calendar.today()
  if purpose != :write_off and lot.use_by < today {
    fail error.conflict("Lot {lot_id} is past its use-by date.", code: "expired")
  }

  save_withdrawal(edit tx, caller, lot, taken, purpose, today)
}

fn lock_lot(edit tx: Tx, caller: Employee, id: Int) -> Lot {
  tx.find_for_update<Lot>(access.lots_for(caller), id)
    else fail error.not_found("There's no such lot.")
}

// main.stet claims what's true of each call of this, whichever route makes it.
fn save_withdrawal(
  edit tx: Tx,
  caller: Employee,
  lot: Lot,
  taken: Amount,
  purpose: Purpose,
  today: Date,
) -> Withdrawal {
  history = History { first_grams: lot.grams, dried_grams: dried_grams(edit tx, lot) }
  outcome = meat.withdraw(lot.left(), taken, history) catch refusal { fail explain(refusal, lot) }
  tx.save(access.lots_for(caller), lot, Lot {
    ..lot,
    left_grams: outcome.left.grams,
    left_pieces: outcome.left.pieces,
  })

  job_id = if purpose is :job(id) { some(id) } else { none }
  order_id = if purpose is :order(id) { some(id) } else { none }
  row.required(tx.execute_one<Withdrawal>("""
    insert into {access.withdrawals_for(caller)}
      (lot_id, grams, pieces, shrink_grams, purpose, job_id, order_id, taken_on)
    values (
      {lot.id}, {taken.grams}, {taken.pieces}, {outcome.shrink_grams},
      {stored_as(purpose)}, {job_id}, {order_id}, {today})
    returning *
    """))
}

// A lot can dry more than once, since a canceled job may put a piece back after its last has gone.
fn dried_grams(edit tx: Tx, lot: Lot) -> Grams {
  if lot.left_grams == lot.grams { return 0 }
  tx.all<Grams>(
    "select shrink_grams from {access.withdrawals()} where lot_id = {lot.id} and shrink_grams > 0"
  ).sum()
}

fn explain(refusal: meat.Refusal, lot: Lot) -> error.Error {
  match refusal {
    :wrong_measure => cuts.wrong_measure()
    :not_enough => error.conflict(
      "Lot {lot.id} has {lot.left_grams} g and {lot.left_pieces} pieces left.",
      code: "not_enough",
    )
    :too_light => error.conflict(
      "Lot {lot.id} has {lot.left_grams} g on the books, and no more than a fifth of a lot can be put down to drying.",
      code: "too_light",
    )
  }
}

// ## A job's meat

pub fn sources_of(edit tx: Tx, job_id: Int) -> List<Meat> {
  tx.all<Meat>("""
    select lot.cut_id, withdrawal.grams, withdrawal.pieces, lot.use_by
    from {access.withdrawals()} join {access.lots()} on lot.id = withdrawal.lot_id
    where withdrawal.job_id = {job_id}
    """)
}

pub fn add_outputs(edit tx: Tx, cutter: Cutter, job_id: Int, outputs: [Meat]) {
  for output in outputs { _ = add(edit tx, cutter.employee, output, job_id) }
}

// Undoes a job's withdrawals, along with any drying that they recorded.
pub fn put_back(edit tx: Tx, cutter: Cutter, job_id: Int) {
  for undone in tx.execute_all<Withdrawal>(
    "delete from {access.withdrawals_for(cutter.employee)} where job_id = {job_id} returning *"
  ) {
    tx.must_change("""
      update {access.lots_for(cutter.employee)}
      set left_grams = left_grams + {undone.grams + undone.shrink_grams},
        left_pieces = left_pieces + {undone.pieces}
      where id = {undone.lot_id}
      """)
  }
}
