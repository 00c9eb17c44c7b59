// What's in the cooler. A lot is one weighed item, such as a carcass, a tray of chops or a tub of
// trimmings. Meat only leaves a lot through `withdraw`.
import error
import json { Json }
import sql { Row }
import time { Date }
import server/db { Page, Tx }
import server/http { Created }
import server/row
import server/verbs { Verbs }
import ./access { Counter, Employee }
import ./calendar
import ./cuts { Paging }
import ./meat { Amount, Grams, Pieces }

pub fn add_routes(edit router: http.Router<Text>) {
  router.change("POST /lots", receive)
  router.read("GET /lots", list_lots)
  router.read("GET /lots/:id", show_lot)
  router.change("POST /lots/:id/sales", sell)
  router.change("POST /lots/:id/write-offs", write_off)
}

// `grams` and `pieces` are what it held at first.
pub data Lot is Json, Row {
  id: Int,
  cut_id: Int,
  grams: Grams,
  pieces: Pieces,
  left_grams: Grams,
  left_pieces: Pieces,
  use_by: Date,
}

pub fn Lot.left(self) -> Amount { Amount { grams: @left_grams, pieces: @left_pieces } }

data Delivery is Json { cut_id: Int, grams: Grams, pieces: Pieces = 0, use_by: Date }

fn receive(caller: Employee, edit tx: Tx, new: Delivery) -> Created<Lot> {
  amount = cuts.amount_of(cuts.named_in_request(edit tx, new.cut_id), new.grams, new.pieces)
  Created(row.required(tx.execute_one<Lot>("""
    insert into {access.lots_for(caller)} (cut_id, grams, pieces, left_grams, left_pieces, use_by)
    values ({new.cut_id}, {amount.grams}, {amount.pieces}, {amount.grams}, {amount.pieces}, {new.use_by})
    returning *
    """)))
}

data Filter is http.Query { cut_id: Int? }

// Lists the lots that have any meat left, with the first to expire first.
fn list_lots(_: Employee, filter: Filter, paging: Paging) -> Page<Lot> {
  var rows = access.lots().where("left_grams > 0")
  if filter.cut_id is some(cut_id) { rows = rows.where("cut_id = {cut_id}") }
  db.page<Lot>(rows, "use_by, id", paging.page())
}

fn show_lot(_: Employee, id: Int) -> Lot { error.found(db.find<Lot>(access.lots(), id)) }

data Weighed is Json { grams: Grams, pieces: Pieces = 0 }

fn sell(counter: Counter, edit tx: Tx, id: Int, sold: Weighed) -> Created<Withdrawal> {
  Created(withdraw(edit tx, counter.employee, id, cuts.amount(sold.grams, sold.pieces), :sale))
}

fn write_off(caller: Employee, edit tx: Tx, id: Int, lost: Weighed) -> Created<Withdrawal> {
  Created(withdraw(edit tx, caller, id, cuts.amount(lost.grams, lost.pieces), :write_off))
}

pub type Purpose = sale | write_off

pub data Withdrawal is Json, Row { lot_id: Int, grams: Grams, pieces: Pieces, shrink_grams: Grams }

// Takes meat out of a lot, and records where it went.
pub fn withdraw(
  edit tx: Tx,
  caller: Employee,
  lot_id: Int,
  taken: Amount,
  purpose: Purpose,
) -> Withdrawal {
  lots = access.lots_for(caller)
  lot = tx.find_for_update<Lot>(lots, lot_id) else fail error.not_found("There's no such lot.")
  if purpose != :write_off and lot.use_by < calendar.today() {
    fail error.conflict("Lot {lot_id} is past its use-by date.", code: "expired")
  }

  outcome = meat.withdraw(lot.left(), taken) catch refusal { fail explain(refusal, lot) }
  tx.save(lots, lot, Lot {
    ..lot,
    left_grams: outcome.left.grams,
    left_pieces: outcome.left.pieces,
  })

  row.required(tx.execute_one<Withdrawal>("""
    insert into {access.withdrawals_for(caller)} (lot_id, grams, pieces, shrink_grams, purpose)
    values ({lot_id}, {taken.grams}, {taken.pieces}, {outcome.shrink_grams}, {purpose.name})
    returning *
    """))
}

fn explain(refusal: meat.Refusal, lot: Lot) -> error.Error {
  match refusal {
    :wrong_measure => cuts.wrong_measure()
    :not_enough => error.conflict(
      "Lot {lot.id} has {lot.left_grams} g and {lot.left_pieces} pieces left.",
      code: "not_enough",
    )
  }
}
