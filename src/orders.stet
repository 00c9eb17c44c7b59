// What customers have asked for. Each order is for one cut.
import error
import json { Json }
import sql { Row }
import time { Date }
import server/db { Page, Tx }
import server/http { Created }
import server/row
import server/row_ids { Id }
import server/verbs { Verbs }
import ./access { Counter, Employee, Orders }
import ./calendar
import ./cooler { Takings }
import ./cuts { Name, Paging }
import ./meat { Grams, Pieces, Quantity, Unit }

pub fn add_routes(edit router: http.Router<Text>) {
  router.change("POST /orders", add_order)
  router.change("POST /orders/:id/fill", fill)
  router.change("POST /orders/:id/cancel", cancel)
  router.read("GET /orders", list_orders)
  router.read("GET /orders/:id", show_order)
}

type Status = open | filled | canceled
Status is Json
Status is Row

data Order is Json, Row {
  id: Id<Orders>,
  customer: Text,
  cut_id: Int,
  quantity: Quantity,
  unit: Unit,
  due: Date,
  status: Status,
  filled_grams: Grams?,
  filled_pieces: Pieces?,
}

data NewOrder is Json { customer: Name, cut_id: Int, quantity: Quantity, unit: Unit, due: Date }

fn add_order(counter: Counter, edit tx: Tx, new: NewOrder) -> Created<Order> {
  cut = cuts.named_in_request(edit tx, new.cut_id)
  error.check(
    new.unit == :grams or cut.kind.is_counted,
    "That cut is only sold by weight.",
    code: "wrong_measure",
  )

  error.check(new.due >= calendar.today(), "That day has passed.", code: "past_due")
  Created(row.required(tx.execute_one<Order>("""
    insert into {access.orders_for(counter)} (customer, cut_id, quantity, unit, due, status)
    values ({new.customer}, {cut.id}, {new.quantity}, {new.unit}, {new.due}, {Status.open})
    returning *
    """)))
}

data Handover is Json { from: Takings }

// Meat seldom weighs just what was ordered, so whatever is handed over closes the order.
fn fill(counter: Counter, edit tx: Tx, id: Int, handover: Handover) -> Order {
  order = find_open(edit tx, counter, id)
  total = cooler.total(handover.from)
  cooler.withdraw_all(edit tx, counter.employee, handover.from, :order(id), order.cut_id)
  filled = Order {
    ..order,
    status: :filled,
    filled_grams: total.grams,
    filled_pieces: total.pieces,
  }

  tx.save(access.orders_for(counter), order, filled)
  filled
}

fn cancel(counter: Counter, edit tx: Tx, id: Int) -> Order {
  order = find_open(edit tx, counter, id)
  canceled = Order { ..order, status: :canceled }
  tx.save(access.orders_for(counter), order, canceled)
  canceled
}

fn find_open(edit tx: Tx, counter: Counter, id: Int) -> Order {
  order = error.found(tx.find_for_update<Order>(access.orders_for(counter), id))
  if order.status != :open { fail error.conflict("That order is closed.", code: "closed") }
  order
}

data Filter is http.Query { status: Status = :open }

fn list_orders(_: Employee, filter: Filter, paging: Paging) -> Page<Order> {
  db.page<Order>(access.orders().where("status = {filter.status}"), "due, id", paging.page())
}

fn show_order(_: Employee, id: Int) -> Order { error.found(db.find<Order>(access.orders(), id)) }
