// The owner adds and lists accounts, and hands out their tokens.
import error
import json { Json }
import sql { Row }
import server/auth
import server/db { Page, Tx }
import server/http { Created }
import server/row
import server/verbs { Verbs }
import ./access { Owner, Role }
import ./cuts { Name, Paging }

pub fn add_routes(edit router: http.Router<Text>) {
  router.change("POST /accounts", add_account)
  router.read("GET /accounts", list_accounts)

  // A token is never stored, so a retry can't be sent the same one. It gets a new one.
  router.change("POST /accounts/:id/token", replace_token, key: :ignored)
}

data NewAccount is Json { name: Name, role: Role }
data Added is Json, Row { id: Int }

fn add_account(owner: Owner, edit tx: Tx, new: NewAccount) -> Created<Added> {
  Created(row.required(tx.execute_one<Added>("""
    insert into {access.accounts_for(owner)} (name, role) values ({new.name}, {new.role})
    returning *
    """)))
}

data Listed is Json, Row { id: Int, name: Text, role: Role }

fn list_accounts(owner: Owner, paging: Paging) -> Page<Listed> {
  db.page<Listed>(access.accounts_for(owner), "id", paging.page())
}

// The account's last token stops working. `must_change` fails with 404 if no row matches.
fn replace_token(owner: Owner, edit tx: Tx, id: Int) -> http.Response {
  if id == access.admin_id {
    fail error.conflict(
      "To replace the first owner's token, change ADMIN_TOKEN and restart.",
      code: "token_is_a_setting",
    )
  }

  token = auth.new_token()
  tx.must_change(
    "update {access.accounts_for(owner)} set token_hash = {token.hash} where id = {id}"
  )
  http.json_with_token(201, "token", token)
}
