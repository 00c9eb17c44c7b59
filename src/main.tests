// These tests run the real server beside an empty database, on a simulated network and clock, which
// starts on 2027-03-01.
import json
import keys { FakeKeys }
import server/db { Schema }
import server/scenarios { Reply, TestClient, anonymous, as_user }
import server/test_db

with scenarios

const admin_token: Str = "the admin's token for tests"

// The test database accepts any client, so its password is empty.
with Keys, KeyChecks =
  FakeKeys.with_keys([("DATABASE_URL", "".bytes), ("ADMIN_TOKEN", admin_token.bytes)])

fn with_server(scene: fn()) { test_db.run(main, database.Migrations.steps, scene) }

fn with_token(name: Str, token: Str) -> TestClient {
  as_user(name).with_header("authorization", "Bearer {token}")
}

fn owner() -> TestClient { with_token("owner", admin_token) }

fn hire(name: Str, role: Str) -> TestClient {
  id = created(
    owner().post("/accounts", json.object().put("name", name).put("role", role).finish())
  )
  with_token(name, owner().post("/accounts/{id}/token", "").text_at("token"))
}

// Returns the id of what was created.
fn created(reply: Reply) -> Int {
  expect reply.status() == 201
  reply.int_at("id")
}

// ## Accounts and cuts

test "only the owner hands out tokens, and a new token ends the last one" {
  with_server(() => {
    ann = hire("ann", "cutter")
    expect anonymous().post("/accounts/2/token", "").status() == 401
    expect ann.post("/accounts/2/token", "").status() == 403
    expect owner().post("/accounts/2/token", "").status() == 201
    expect ann.post("/accounts/2/token", "").status() == 401
  })
}

test "the owner names each cut once" {
  with_server(() => {
    mince = `{"name":"mince","kind":"ground","keeps_days":2}`
    expect hire("ann", "cutter").post("/cuts", mince).status() == 403
    expect owner().post("/cuts", mince).body
      == `{"id":1,"name":"mince","kind":"ground","keeps_days":2}`
    expect owner().post("/cuts", mince).text_at("code") == "name_taken"
    expect owner().post("/cuts", `{"name":"tofu","kind":"bean"}`).status() == 400
  })
}
