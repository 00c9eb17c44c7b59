// Who is calling, and which tables they may change. A statement takes each table from one of these
// functions, so a handler can't write without the role for it.

import error
import json { Json }
import keys
import sql { Row }
import server/auth
import server/http { SignedIn, Staff }
import server/row_ids
import server/tables
import server/verbs

// ## Callers

// The library knows a role by its number, and the owner's has to be the highest.
pub type Role = counter | cutter | owner
pub Role is Json
pub Role is Row

pub type Employee = SignedIn<Text>
pub type Owner = Staff<Text>

// Counter staff, or the owner.
pub check Counter { pub employee: Employee }

pub Counter is verbs.Caller<Text> {
  checks = ["not a cutter"]
  fn admit(take by: Employee, _given: (), edit _tx: verbs.NoDatabase) -> Counter {
    require_role(by, :counter)
    Counter { employee: by }
  }
}

// A cutter, or the owner.
pub check Cutter { pub employee: Employee }

pub Cutter is verbs.Caller<Text> {
  checks = ["not counter staff"]
  fn admit(take by: Employee, _given: (), edit _tx: verbs.NoDatabase) -> Cutter {
    require_role(by, :cutter)
    Cutter { employee: by }
  }
}

fn require_role(employee: Employee, role: Role) {
  if employee.role != Int(role) and employee.role != Int(Role.owner) { fail error.forbidden() }
}

// The first migration adds this account, which is an owner.
pub const admin_id = 1

data TokenHolder is Row { id: Int, role: Role }

// The admin's token is a setting. Every other is stored, as its hash.
pub fn sign_in(request: http.SignInRequest, admin_token: keys.Key) -> auth.SignIn<Text> {
  proof = auth.verify_key("ADMIN_TOKEN", request.bearer(), admin_token) catch e {
    return auth.key_unavailable(e)
  }

  if proof is not none {
    return auth.by_proof_lookup(proof, _ => :found("{admin_id}", Int(Role.owner)))
  }

  auth.by_hash(request.bearer(), hash => {
    holder = Accounts.whole().find_by_token<TokenHolder>("token_hash", hash) else return :unknown
    :found("{holder.id}", Int(holder.role))
  })
}

// ## Tables
// The shop's rows belong to no one person. Everyone who works there may read them, but for the
// accounts.

pub type Accounts {}

Accounts is tables.OfMember {
  name = "account"
  member_column = "id"
}

pub fn accounts_for(owner: Owner) -> sql.Writable<Accounts, sql.Everyone> {
  Accounts.whole().for_staff(owner)
}

pub type Cuts {}

Cuts is tables.Shared {
  name = "cut"
  fixed = ["kind"]
}

pub Cuts is row_ids.Table {
  Key = Int
  fn column() -> row_ids.Column { Cuts.whole().ids_in("id") }
}

pub fn cuts() -> sql.Rows<Cuts> { Cuts.rows().read_only() }
pub fn cuts_for(_: Owner) -> sql.Writable<Cuts, sql.Everyone> { Cuts.rows() }

// package.stet lets only cooler.stet change lots and withdrawals.
pub type Lots {}

Lots is tables.Shared {
  name = "lot"
  fixed = ["cut_id", "grams", "pieces"]
}

pub fn lots() -> sql.Rows<Lots> { Lots.rows().read_only() }
pub fn lots_for(_: Employee) -> sql.Writable<Lots, sql.Everyone> { Lots.rows() }

// A statement that corrects a date takes its rows from here. The others that change a lot all
// change its weight, and the database refuses a new date along with that.
pub fn lot_dates_for(_: Owner) -> sql.Writable<Lots, sql.Everyone> { Lots.rows() }

pub type Withdrawals {}
Withdrawals is tables.Shared { name = "withdrawal" }

pub fn withdrawals() -> sql.Rows<Withdrawals> { Withdrawals.rows().read_only() }

pub fn withdrawals_for(_: Employee) -> sql.Writable<Withdrawals, sql.Everyone> {
  Withdrawals.rows()
}

pub type Patterns {}

Patterns is tables.Shared {
  name = "pattern"
  fixed = ["cut_id"]
}

pub Patterns is row_ids.Table {
  Key = Int
  fn column() -> row_ids.Column { Patterns.whole().ids_in("id") }
}

pub fn patterns() -> sql.Rows<Patterns> { Patterns.rows().read_only() }
pub fn patterns_for(_: Owner) -> sql.Writable<Patterns, sql.Everyone> { Patterns.rows() }

pub type PatternOutputs {}
PatternOutputs is tables.Shared { name = "pattern_output" }

pub fn pattern_outputs() -> sql.Rows<PatternOutputs> { PatternOutputs.rows().read_only() }

pub fn pattern_outputs_for(_: Owner) -> sql.Writable<PatternOutputs, sql.Everyone> {
  PatternOutputs.rows()
}

pub type Jobs {}
Jobs is tables.Shared { name = "job" }

pub fn jobs() -> sql.Rows<Jobs> { Jobs.rows().read_only() }
pub fn jobs_for(_: Cutter) -> sql.Writable<Jobs, sql.Everyone> { Jobs.rows() }

pub type Orders {}
Orders is tables.Shared { name = "customer_order" }

pub Orders is row_ids.Table {
  Key = Int
  fn column() -> row_ids.Column { Orders.whole().ids_in("id") }
}

pub fn orders() -> sql.Rows<Orders> { Orders.rows().read_only() }
pub fn orders_for(_: Counter) -> sql.Writable<Orders, sql.Everyone> { Orders.rows() }
