// These tests run the real server beside an empty database, on a simulated network and clock, which
// starts on 2027-03-01.
import json
import keys { FakeKeys }
import sql
import tasks
import server/db { Db, Schema }
import server/scenarios { Reply, TestClient, anonymous, as_user, day, kill, start, wait }
import server/test_db

with scenarios

const admin_token: Str = "the admin's token for tests"

// The test database accepts any client, so its password is empty.
with Keys, KeyChecks =
  FakeKeys.with_keys([("DATABASE_URL", "".bytes), ("ADMIN_TOKEN", admin_token.bytes)])

fn with_server(scene: fn()) { test_db.run(main, database.Migrations.steps, scene) }

// The ids of the cuts that `with_shop` starts with.
const lamb = 1
const loin = 2
const chop = 3
const roast = 4
const trim = 5
const bone = 6
const mince = 7

const shop_cuts: Sql = """
  insert into cut (name, kind, keeps_days) values
    ('lamb', 'carcass', null), ('loin', 'cut', null), ('chop', 'cut', 4), ('roast', 'cut', null),
    ('trim', 'trim', null), ('bone', 'bone', null), ('mince', 'ground', 2)
  """

fn with_shop(scene: fn()) {
  test_db.run(main, database.Migrations.steps, inserts: [shop_cuts], scene)
}

// Time passes quickest while the server is off.
fn close_for(days: Int) {
  kill()
  wait(day * days)
  start([])
}

fn with_token(name: Str, token: Str) -> TestClient {
  as_user(name).with_header("authorization", "Bearer {token}")
}

fn owner() -> TestClient { with_token("owner", admin_token) }

fn hire(name: Str, role: Str) -> TestClient {
  id = created(
    owner().post("/accounts", json.object().put("name", name).put("role", role).finish())
  )
  with_token(name, owner().post("/accounts/{id}/token", "").text_at("token"))
}

// Returns the id of what was created.
fn created(reply: Reply) -> Int {
  expect reply.status() == 201
  reply.int_at("id")
}

// ## Accounts and cuts

test "only the owner hands out tokens, and a new token ends the last one" {
  with_server(() => {
    ann = hire("ann", "cutter")
    expect anonymous().post("/accounts/2/token", "").status() == 401
    expect ann.post("/accounts/2/token", "").status() == 403
    expect owner().post("/accounts/2/token", "").status() == 201
    expect ann.post("/accounts/2/token", "").status() == 401
  })
}

test "the owner names each cut once" {
  with_server(() => {
    body = `{"name":"mince","kind":"ground","keeps_days":2}`
    expect hire("ann", "cutter").post("/cuts", body).status() == 403
    expect owner().post("/cuts", body).body
      == `{"id":1,"name":"mince","kind":"ground","keeps_days":2}`
    expect owner().post("/cuts", body).text_at("code") == "name_taken"
    expect owner().post("/cuts", `{"name":"tofu","kind":"bean"}`).status() == 400
    expect owner().get("/cuts").int_at("items.size") == 1
  })
}

// ## The cooler

fn amount(grams: Int, pieces: Int = 0) -> json.Writer {
  json.object().put("grams", grams).put("pieces", pieces)
}

fn deliver(cut_id: Int, grams: Int, pieces: Int = 0, use_by: Str = "2027-03-10") -> Reply {
  owner().post("/lots", amount(grams, pieces).put("cut_id", cut_id).put("use_by", use_by).finish())
}

fn stock(cut_id: Int, grams: Int, pieces: Int = 0, use_by: Str = "2027-03-10") -> Int {
  created(deliver(cut_id, grams, pieces, use_by))
}

fn sell(client: TestClient, lot_id: Int, grams: Int, pieces: Int = 0) -> Reply {
  client.post("/lots/{lot_id}/sales", amount(grams, pieces).finish())
}

fn grams_left(lot_id: Int) -> Int { owner().get("/lots/{lot_id}").int_at("left_grams") }

test "a delivery is counted or loose, as its cut is" {
  with_shop(() => {
    for wrong in [
      deliver(lamb, 20_000),
      deliver(trim, 500, 1),
      deliver(trim, 0),
      deliver(chop, 2, 3),
    ] {
      expect wrong.text_at("code") == "wrong_measure"
    }

    expect deliver(99, 500).text_at("code") == "unknown_cut"
    expect deliver(trim, -1).status() == 400 and deliver(trim, 10_000_001).status() == 400

    (late, early) = (stock(lamb, 20_000, 1), stock(trim, 500, use_by: "2027-03-02"))
    lots = owner().get("/lots")
    expect lots.int_at("items.0.id") == early and lots.int_at("items.1.id") == late
    expect owner().get("/lots?cut_id={lamb}").int_at("items.size") == 1
  })
}

test "sales empty a tray, and its last chops may have dried" {
  with_shop(() => {
    (cy, tray) = (hire("cy", "counter"), stock(chop, 1200, 6))
    expect sell(hire("ann", "cutter"), tray, 400, 2).status() == 403
    expect sell(cy, tray, 400, 2).status() == 201 and grams_left(tray) == 800
    expect sell(cy, tray, 801, 4).text_at("code") == "not_enough"
    expect sell(cy, tray, 780, 4).int_at("shrink_grams") == 20
    expect cy.get("/lots").int_at("items.size") == 0
    expect sell(cy, 99, 1).status() == 404
  })
}

test "meat sells on its use-by date, and after that can only be written off" {
  with_shop(() => {
    tub = stock(trim, 500, use_by: "2027-03-01")
    expect sell(owner(), tub, 100).status() == 201
    close_for(1)
    expect sell(owner(), tub, 100).text_at("code") == "expired"
    expect owner().post("/lots/{tub}/write-offs", `{"grams":400}`).status() == 201
  })
}

// At 09:00 UTC it's still the evening before in Honolulu.
test "the date is the one in the shop's own time zone" {
  steps = database.Migrations.steps
  test_db.run(main, steps, settings: ["SHOP_ZONE=Pacific/Honolulu"], inserts: [shop_cuts], () => {
    tub = stock(trim, 500, use_by: "2027-02-28")
    expect sell(owner(), tub, 100).status() == 201
    wait(1h)
    expect sell(owner(), tub, 100).text_at("code") == "expired"
  })
}

test "when three people sell one roast at once, only one does" {
  with_shop(() => {
    joint = stock(roast, 1500, 1)
    expect tasks.map_index(3, _ => sell(owner(), joint, 1500, 1).status()).sorted()
      == [201, 409, 409]
  })
}

test "a retry doesn't sell twice, even if a reply is lost" {
  with_shop(() => {
    (till, tub) = (owner().with_header("idempotency-key", "k"), stock(trim, 500))
    _ = simulate(only: [:lost_reply], () => sell(till, tub, 100))
    expect sell(till, tub, 100).status() == 201 and grams_left(tub) == 400
  })
}

// Sends a statement straight to the database, and returns the reason it's refused.
fn refusal_of(statement: Sql) -> Text {
  with db.Pool = db.new_pool(), Db = test_db.of_scene() {
    _ = db.execute(db.unchecked(statement)) catch e { return "{e.detail()}" }
  }

  "it was saved"
}

test "the database refuses to lose meat or extend its date" {
  with_shop(() => {
    _ = stock(trim, 500)
    expect refusal_of("update lot set left_grams = 499").contains("lot_adds_up")
    expect refusal_of("update lot set use_by = use_by + 1").contains("use_by_is_never_extended")
  })
}

// ## Patterns

fn line(cut_id: Int, grams: Int, pieces: Int = 0) -> cuts.Line {
  cuts.Line { cut_id, grams, pieces }
}

fn add_pattern(name: Str, input: cuts.Line, outputs: [cuts.Line]) -> Reply {
  body = json.object().put("name", name).put("input", input).put("outputs", outputs)
  owner().post("/patterns", body.finish())
}

fn add_chops() -> Int {
  outputs = [line(chop, 1600, 8), line(trim, 200), line(bone, 180)]
  created(add_pattern("chops", line(loin, 2000, 1), outputs))
}

test "a new pattern is expected to give the owner's estimate" {
  with_shop(() => {
    pattern = owner().get("/patterns/{add_chops()}")
    expect pattern.json_at("expected")
      == json.encode([line(chop, 1600, 8), line(trim, 200), line(bone, 180)])
    expect pattern.int_at("expected_loss_grams") == 20
  })
}

test "a pattern can't make meat from nothing" {
  with_shop(() => {
    for (outputs, code) in [
      (List.filled(2, line(trim, 1001)), "unbalanced"),
      (List<cuts.Line>(), "no_outputs"),
      (List.filled(1, line(99, 1)), "unknown_cut"),
      (List.filled(1, line(chop, 1000)), "wrong_measure"),
    ] {
      expect add_pattern("odd", line(loin, 2000, 1), outputs).text_at("code") == code
    }
  })
}

test "retiring a pattern frees its name" {
  with_shop(() => {
    id = add_chops()
    expect add_pattern("chops", line(loin, 2000, 1), [line(trim, 1)]).text_at("code")
      == "name_taken"
    expect hire("ann", "cutter").delete("/patterns/{id}").status() == 403
    expect owner().delete("/patterns/{id}").status() == 204
    expect owner().get("/patterns").int_at("items.size") == 0
    expect add_chops() != id
  })
}
