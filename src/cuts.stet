// The owner's list of everything that can be in the cooler, from a carcass to its bones.
import error
import json { Json }
import sql { Row }
import server/db { Page, Tx }
import server/http { Created }
import server/owned
import server/row_ids { Id }
import server/verbs { Verbs }
import ./access { Cuts, Employee, Owner }
import ./cutting { Portion }
import ./meat { Amount, Cut, Days, Grams, Kind, Pieces }

pub fn add_routes(edit router: http.Router<Text>) {
  router.change("POST /cuts", add_cut)
  router.change("PATCH /cuts/:id", change_cut)
  router.read("GET /cuts", list_cuts)
}

// Reads a list's `after` and `limit` from the query string.
pub type Paging = owned.Wanted<200>

pub type Name = Text where 1 <= it.char_count() <= 100

data NewCut is Json { name: Name, kind: Kind, keeps_days: Days? }
data ListedCut is Json, Row { id: Id<Cuts>, name: Text, kind: Kind, keeps_days: Days? }

fn add_cut(owner: Owner, edit tx: Tx, new: NewCut) -> Created<ListedCut> {
  Created(
    tx.execute_one<ListedCut>("""
      insert into {access.cuts_for(owner)} (name, kind, keeps_days)
      values ({new.name}, {new.kind}, {new.keeps_days})
      on conflict (name) do nothing returning *
      """)
      else fail error.conflict("Another cut has that name.", code: "name_taken")
  )
}

// A cut's kind is fixed, since its lots and patterns are measured by it.
data Details is Json, Row { name: Name, keeps_days: Days? }
data Editable is Row { id: Int, details: Details }

// Lots that have already been cut keep their dates.
fn change_cut(owner: Owner, edit tx: Tx, id: Int, patch: http.Patch<Details>) -> ListedCut {
  rows = access.cuts_for(owner)
  cut = error.found(tx.find_for_update<Editable>(rows, id))
  tx.save(rows, cut, Editable { id, details: patch.applied_to(cut.details) })
  error.found(tx.find<ListedCut>(rows, id))
}

fn list_cuts(_: Employee, paging: Paging) -> Page<ListedCut> {
  db.page<ListedCut>(access.cuts(), "id", paging.page())
}

pub fn by_id(edit tx: Tx) -> Map<Int, Cut> {
  Map.of(tx.all<Cut>("select * from {access.cuts()}"), cut => (cut.id, cut))
}

// ## Cuts and amounts in requests and replies

pub data Line is Json, Row { cut_id: Int, grams: Grams, pieces: Pieces = 0 }
pub type Lines = List<Line> where it.size <= 200

pub fn line(of: Portion) -> Line {
  Line { cut_id: of.cut.id, grams: of.amount.grams, pieces: of.amount.pieces }
}

pub fn named_in_request(edit tx: Tx, id: Int) -> Cut {
  tx.find<Cut>(access.cuts(), id)
    else fail error.bad_request("There's no cut {id}.", code: "unknown_cut")
}

pub fn portion(edit tx: Tx, given: Line) -> Portion {
  (cut, weighed) = (named_in_request(edit tx, given.cut_id), amount(given.grams, given.pieces))
  if not weighed.suits(cut.kind) { fail wrong_measure() }
  Portion { cut, amount: weighed }
}

pub fn amount(grams: Grams, pieces: Pieces) -> Amount {
  if pieces > grams { fail wrong_measure() }
  Amount { grams, pieces }
}

pub fn wrong_measure() -> error.Error {
  error.bad_request(
    "Give a weight in grams, with pieces of at least a gram each for a carcass or a cut, and no pieces for anything else.",
    code: "wrong_measure",
  )
}
