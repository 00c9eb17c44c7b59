// Who is calling, and which tables they may change. A statement takes each table from one of these
// functions, so a handler can't write without the role for it.

import json { Json }
import keys
import sql { Row }
import server/auth
import server/http { Staff }
import server/row_ids
import server/tables

// ## Callers

// The library knows a role by its number, and the owner's has to be the highest.
pub type Role = counter | cutter | owner
pub Role is Json
pub Role is Row

pub type Owner = Staff<Text>

// The first migration adds this account, which is an owner.
const admin_id: Str = "1"

data TokenHolder is Row { id: Int, role: Role }

// The admin's token is a setting. Every other is stored, as its hash.
pub fn sign_in(request: http.SignInRequest, admin_token: keys.Key) -> auth.SignIn<Text> {
  proof = auth.verify_key("ADMIN_TOKEN", request.bearer(), admin_token) catch e {
    return auth.key_unavailable(e)
  }

  if proof is not none {
    return auth.by_proof_lookup(proof, _ => :found(copy admin_id, Int(Role.owner)))
  }

  auth.by_hash(request.bearer(), hash => {
    holder = Accounts.whole().find_by_token<TokenHolder>("token_hash", hash) else return :unknown
    :found("{holder.id}", Int(holder.role))
  })
}

// ## Tables
// The shop's rows belong to no one person. Everyone who works there may read them.

pub type Accounts {}

Accounts is tables.OfMember {
  name = "account"
  member_column = "id"
}

pub fn accounts_for(owner: Owner) -> sql.Writable<Accounts, sql.Everyone> {
  Accounts.whole().for_staff(owner)
}

pub type Cuts {}

Cuts is tables.Shared {
  name = "cut"
  fixed = ["kind"]
}

pub Cuts is row_ids.Table {
  Key = Int
  fn column() -> row_ids.Column { Cuts.whole().ids_in("id") }
}

pub fn cuts_for(_: Owner) -> sql.Writable<Cuts, sql.Everyone> { Cuts.rows() }
