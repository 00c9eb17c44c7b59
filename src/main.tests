// These tests run the real server beside an empty database, on a simulated network and clock, which
// starts on 2027-03-01.
import json
import keys { FakeKeys }
import sql
import tasks
import server/access_test { Customer }
import server/db { Db, Schema }
import server/scenarios { Reply, TestClient, anonymous, as_user, day, kill, start, wait }
import server/test_db

with scenarios

const admin_token: Str = "the admin's token for tests"

// The test database accepts any client, so its password is empty.
with Keys, KeyChecks =
  FakeKeys.with_keys([("DATABASE_URL", "".bytes), ("ADMIN_TOKEN", admin_token.bytes)])

fn with_server(scene: fn()) { test_db.run(main, database.Migrations.steps, scene) }

// The ids of the cuts that `with_shop` starts with.
const lamb = 1
const loin = 2
const chop = 3
const roast = 4
const trim = 5
const bone = 6
const mince = 7

const shop_cuts: Sql = """
  insert into cut (name, kind, keeps_days) values
    ('lamb', 'carcass', null), ('loin', 'cut', null), ('chop', 'cut', 4), ('roast', 'cut', null),
    ('trim', 'trim', null), ('bone', 'bone', null), ('mince', 'ground', 2)
  """

fn with_shop(scene: fn()) {
  test_db.run(main, database.Migrations.steps, inserts: [shop_cuts], scene)
}

// Time passes quickest while the server is off.
fn close_for(days: Int) {
  kill()
  wait(day * days)
  start([])
}

fn with_token(name: Str, token: Str) -> TestClient {
  as_user(name).with_header("authorization", "Bearer {token}")
}

fn owner() -> TestClient { with_token("owner", admin_token) }

fn hire(name: Str, role: Str) -> TestClient {
  id = created(
    owner().post("/accounts", json.object().put("name", name).put("role", role).finish())
  )
  with_token(name, owner().post("/accounts/{id}/token", "").text_at("token"))
}

// Returns the id of what was created.
fn created(reply: Reply) -> Int {
  expect reply.status() == 201
  reply.int_at("id")
}

// ## Accounts and cuts

test "only the owner hands out tokens, and a new token ends the last one" {
  with_server(() => {
    ann = hire("ann", "cutter")
    expect anonymous().post("/accounts/2/token", "").status() == 401
    expect ann.post("/accounts/2/token", "").status() == 403
    expect owner().post("/accounts/2/token", "").status() == 201
    expect ann.post("/accounts/2/token", "").status() == 401
  })
}

test "the first owner's token is a setting, so a request can't claim to replace it" {
  with_server(() => {
    refused = owner().post("/accounts/1/token", "")
    expect refused.status() == 409 and refused.text_at("code") == "token_is_a_setting"
  })
}

test "a second token that an older build gave the first owner is ended" {
  older = database.Migrations.steps.first_items(3)  // as far as create_account
  give_token: Sql = "update account set token_hash = 'a hash' where id = 1"
  test_db.run(main, older, inserts: [give_token], () => {
    expect test_db.rows("select count(token_hash) from account")[0][0] == "0"
    expect refusal_of(give_token).contains("admin_has_no_stored_token")
  })
}

type Account = Int where 1 <= it <= 4
type Accounts = List<Account> where it.size <= 6

test "each account has one token that works, which is the last that it was given" (
  replaced: Accounts,
) {
  with_server(() => {
    var holders: List<List<TestClient>> = [[owner()]]
    for role in ["owner", "cutter", "counter"] { holders.push([hire("first {role}", role)]) }
    for id in replaced {
      reply = owner().post("/accounts/{id}/token", "")
      if id == 1 and reply.status() == 409 { continue }
      token = reply.text_at("token")
      holders[id - 1].push(with_token(token, token))
    }

    for clients in holders {
      expect clients.map(client => client.get("/cuts").status())
        == List.filled(clients.size - 1, 401) + [200]
    }
  })
}

test "the owner finds the account of someone who has left, and shuts them out" {
  with_server(() => {
    (ann, bob) = (hire("Ann", "cutter"), hire("Bob", "counter"))
    listed = owner().get("/accounts")
    expect listed.status() == 200
    expect listed.body
      == `{"items":[{"id":1,"name":"admin","role":"owner"},`
        + `{"id":2,"name":"Ann","role":"cutter"},{"id":3,"name":"Bob","role":"counter"}]}`
    expect [ann, bob, anonymous()].map(who => who.get("/accounts").status()) == [403, 403, 401]

    expect owner().post("/accounts/{listed.int_at("items.1.id")}/token", "").status() == 201
    expect ann.get("/cuts").status() == 401 and bob.get("/cuts").status() == 200
  })
}

type Roles = List<access.Role> where it.size <= 4
type PageSize = Int where 1 <= it <= 3

test "just the owners can page through every account, and see nothing but its id, name and role" (
  roles: Roles,
  limit: PageSize,
) {
  with_server(() => {
    var expected: List<Text> = [`{"id":1,"name":"admin","role":"owner"}`]
    for at, role in roles {
      name = "number {9 - at}"
      expect hire(name, role.name).get("/accounts").status()
        == if role == :owner { 200 } else { 403 }
      expected.push(json.object().put("id", at + 2).put("name", name).put("role", role).finish())
    }

    var after = ""
    for accounts in expected.chunks(limit) {
      page = owner().get("/accounts?limit={limit}&after={after}")
      expect page.status() == 200 and page.json_at("items") == "[{accounts.join(",")}]"
      expect page.contains(`"next"`) == (accounts.last() != expected.last())
      if page.contains(`"next"`) { after = page.text_at("next") }
    }
  })
}

test "the owner names each cut once" {
  with_server(() => {
    body = `{"name":"mince","kind":"ground","keeps_days":2}`
    expect hire("ann", "cutter").post("/cuts", body).status() == 403
    expect owner().post("/cuts", body).body
      == `{"id":1,"name":"mince","kind":"ground","keeps_days":2}`
    expect owner().post("/cuts", body).text_at("code") == "name_taken"
    expect owner().post("/cuts", `{"name":"tofu","kind":"bean"}`).status() == 400
    expect owner().get("/cuts").int_at("items.size") == 1
  })
}

// ## The cooler

fn amount(grams: Int, pieces: Int = 0) -> json.Writer {
  json.object().put("grams", grams).put("pieces", pieces)
}

fn deliver(cut_id: Int, grams: Int, pieces: Int = 0, use_by: Str = "2027-03-10") -> Reply {
  owner().post("/lots", amount(grams, pieces).put("cut_id", cut_id).put("use_by", use_by).finish())
}

fn stock(cut_id: Int, grams: Int, pieces: Int = 0, use_by: Str = "2027-03-10") -> Int {
  created(deliver(cut_id, grams, pieces, use_by))
}

fn sell(client: TestClient, lot_id: Int, grams: Int, pieces: Int = 0) -> Reply {
  client.post("/lots/{lot_id}/sales", amount(grams, pieces).finish())
}

fn grams_left(lot_id: Int) -> Int { owner().get("/lots/{lot_id}").int_at("left_grams") }

test "a delivery is counted or loose, as its cut is" {
  with_shop(() => {
    for wrong in [
      deliver(lamb, 20_000),
      deliver(trim, 500, 1),
      deliver(trim, 0),
      deliver(chop, 2, 3),
    ] {
      expect wrong.text_at("code") == "wrong_measure"
    }

    expect deliver(99, 500).text_at("code") == "unknown_cut"
    expect deliver(trim, -1).status() == 400 and deliver(trim, 10_000_001).status() == 400

    (late, early) = (stock(lamb, 20_000, 1), stock(trim, 500, use_by: "2027-03-02"))
    lots = owner().get("/lots")
    expect lots.int_at("items.0.id") == early and lots.int_at("items.1.id") == late
    expect owner().get("/lots?cut_id={lamb}").int_at("items.size") == 1
  })
}

test "sales empty a tray, and its last chops may have dried" {
  with_shop(() => {
    (cy, tray) = (hire("cy", "counter"), stock(chop, 1200, 6))
    expect sell(hire("ann", "cutter"), tray, 400, 2).status() == 403
    expect sell(cy, tray, 400, 2).status() == 201 and grams_left(tray) == 800
    expect sell(cy, tray, 801, 4).text_at("code") == "not_enough"
    expect sell(cy, tray, 780, 4).int_at("shrink_grams") == 20
    expect cy.get("/lots").int_at("items.size") == 0
    expect sell(cy, 99, 1).status() == 404
  })
}

test "meat sells on its use-by date, and after that can only be written off" {
  with_shop(() => {
    tub = stock(trim, 500, use_by: "2027-03-01")
    expect sell(owner(), tub, 100).status() == 201
    close_for(1)
    expect sell(owner(), tub, 100).text_at("code") == "expired"
    expect owner().post("/lots/{tub}/write-offs", `{"grams":400}`).status() == 201
  })
}

// At 09:00 UTC it's still the evening before in Honolulu.
test "the date is the one in the shop's own time zone" {
  steps = database.Migrations.steps
  test_db.run(main, steps, settings: ["SHOP_ZONE=Pacific/Honolulu"], inserts: [shop_cuts], () => {
    tub = stock(trim, 500, use_by: "2027-02-28")
    expect sell(owner(), tub, 100).status() == 201
    wait(1h)
    expect sell(owner(), tub, 100).text_at("code") == "expired"
  })
}

test "when three people sell one roast at once, only one does" {
  with_shop(() => {
    joint = stock(roast, 1500, 1)
    expect tasks.map_index(3, _ => sell(owner(), joint, 1500, 1).status()).sorted()
      == [201, 409, 409]
  })
}

test "a retry doesn't sell twice, even if a reply is lost" {
  with_shop(() => {
    (till, tub) = (owner().with_header("idempotency-key", "k"), stock(trim, 500))
    _ = simulate(only: [:lost_reply], () => sell(till, tub, 100))
    expect sell(till, tub, 100).status() == 201 and grams_left(tub) == 400
  })
}

// Sends a statement straight to the database, and returns the reason it's refused.
fn refusal_of(statement: Sql) -> Text {
  with db.Pool = db.new_pool(), Db = test_db.of_scene() {
    _ = db.execute(db.unchecked(statement)) catch e { return "{e.detail()}" }
  }

  "it was saved"
}

test "the database refuses to lose meat, or to change its weight along with its date" {
  with_shop(() => {
    _ = stock(trim, 500)
    expect refusal_of("update lot set left_grams = 499").contains("lot_adds_up")
    expect refusal_of("update lot set use_by = use_by + 1, grams = 501, left_grams = 501")
      .contains("a_new_date_changes_no_amount")
  })
}

// These take a gram from the only lot, as a faulty route might. An older build gives no date.
const sell_without_date: Sql = """
  with taken as (update lot set left_grams = left_grams - 1 returning id)
  insert into withdrawal (lot_id, grams, pieces, shrink_grams, purpose)
  select id, 1, 0, 0, 'sale' from taken
  """

const cut_on_the_first: Sql = """
  with taken as (update lot set left_grams = left_grams - 1 returning id)
  insert into withdrawal (lot_id, grams, pieces, shrink_grams, purpose, taken_on)
  select id, 1, 0, 0, 'job', '2027-03-01' from taken
  """

test "the database lets meat that's past its date be written off, and nothing else" {
  with_shop(() => {
    tub = stock(trim, 500, use_by: "2027-02-28")
    expect refusal_of(cut_on_the_first).contains("expired_meat_is_only_written_off")

    // It's still February in some zones, and a day later it's March in all of them.
    expect refusal_of(sell_without_date) == "it was saved"
    close_for(1)
    expect refusal_of(sell_without_date).contains("expired_meat_is_only_written_off")

    expect owner().post("/lots/{tub}/write-offs", `{"grams":400}`).status() == 201
    expect test_db.rows("select max(taken_on) from withdrawal")[0][0] == "2027-03-02"
    expect refusal_of("update withdrawal set purpose = 'sale'")
      .contains("withdrawal_keeps_its_lot_and_purpose")
  })
}

// ## Patterns

fn line(cut_id: Int, grams: Int, pieces: Int = 0) -> cuts.Line {
  cuts.Line { cut_id, grams, pieces }
}

fn add_pattern(name: Str, input: cuts.Line, outputs: [cuts.Line]) -> Reply {
  body = json.object().put("name", name).put("input", input).put("outputs", outputs)
  owner().post("/patterns", body.finish())
}

fn add_chops() -> Int {
  outputs = [line(chop, 1600, 8), line(trim, 200), line(bone, 180)]
  created(add_pattern("chops", line(loin, 2000, 1), outputs))
}

test "a new pattern is expected to give the owner's estimate" {
  with_shop(() => {
    pattern = owner().get("/patterns/{add_chops()}")
    expect pattern.json_at("expected")
      == json.encode([line(chop, 1600, 8), line(trim, 200), line(bone, 180)])
    expect pattern.int_at("expected_loss_grams") == 20
  })
}

test "a pattern can't make meat from nothing" {
  with_shop(() => {
    for (outputs, code) in [
      (List.filled(2, line(trim, 1001)), "unbalanced"),
      (List<cuts.Line>(), "no_outputs"),
      (List.filled(1, line(99, 1)), "unknown_cut"),
      (List.filled(1, line(chop, 1000)), "wrong_measure"),
    ] {
      expect add_pattern("odd", line(loin, 2000, 1), outputs).text_at("code") == code
    }
  })
}

test "retiring a pattern frees its name" {
  with_shop(() => {
    id = add_chops()
    expect add_pattern("chops", line(loin, 2000, 1), [line(trim, 1)]).text_at("code")
      == "name_taken"
    expect hire("ann", "cutter").delete("/patterns/{id}").status() == 403
    expect owner().delete("/patterns/{id}").status() == 204
    expect owner().get("/patterns").int_at("items.size") == 0
    expect add_chops() != id
  })
}

// ## Jobs

fn from(lot_id: Int, grams: Int, pieces: Int = 0) -> cooler.Taking {
  cooler.Taking { lot_id, grams, pieces }
}

fn start_job(pattern_id: Int?, inputs: [cooler.Taking], client: TestClient = owner()) -> Reply {
  client.post("/jobs", json.object().put("pattern_id", pattern_id).put("inputs", inputs).finish())
}

fn finish_job(id: Int, outputs: [cuts.Line], loss_grams: Int) -> Reply {
  body = json.object().put("outputs", outputs).put("loss_grams", loss_grams)
  owner().post("/jobs/{id}/finish", body.finish())
}

test "a job's outputs and loss add up to what was weighed in" {
  with_shop(() => {
    (chops, joint) = (add_chops(), stock(loin, 2000, 1))
    expect start_job(chops, [from(joint, 1990, 1)], hire("cy", "counter")).status() == 403
    job = created(start_job(chops, [from(joint, 1990, 1)], hire("ann", "cutter")))
    expect grams_left(joint) == 0 and owner().get("/jobs").int_at("items.0.id") == job

    outputs = [line(chop, 1500, 8), line(trim, 300), line(bone, 170)]
    for wrong_loss in [19, 21] {
      expect finish_job(job, outputs, wrong_loss).text_at("code") == "unbalanced"
    }

    done = finish_job(job, outputs, 20)
    expect done.text_at("status") == "finished" and done.int_at("inputs.0.shrink_grams") == 10
    expect done.text_at("outputs.0.use_by") == "2027-03-05"
    expect done.text_at("outputs.1.use_by") == "2027-03-10"
    expect owner().get("/jobs/{job}").body == done.body
    expect owner().get("/lots").int_at("items.size") == 3
    expect finish_job(job, outputs, 20).text_at("code") == "closed"
    expect owner().post("/jobs/{job}/cancel", "").text_at("code") == "closed"
  })
}

test "mince takes the date of its oldest source, however often it's ground" {
  with_shop(() => {
    (fresh, stale) = (stock(roast, 900, 1), stock(trim, 500, use_by: "2027-03-02"))
    first = created(start_job(none, [from(fresh, 900, 1), from(stale, 100)]))
    batch = finish_job(first, [line(mince, 1000)], 0)
    expect batch.text_at("outputs.0.use_by") == "2027-03-02" and grams_left(stale) == 400

    close_for(1)
    second = created(start_job(none, [from(batch.int_at("outputs.0.id"), 1000)]))
    expect finish_job(second, [line(mince, 1000)], 0).text_at("outputs.0.use_by") == "2027-03-02"
  })
}

test "a longer shelf life doesn't extend meat that's already cut" {
  with_shop(() => {
    first = created(start_job(none, [from(stock(trim, 500), 500)]))
    batch = finish_job(first, [line(mince, 500)], 0).int_at("outputs.0.id")
    expect owner().patch("/cuts/{mince}", `{"keeps_days":5}`).text_at("name") == "mince"
    expect owner().get("/lots/{batch}").text_at("use_by") == "2027-03-03"

    second = created(start_job(none, [from(stock(trim, 500), 500)]))
    expect finish_job(second, [line(mince, 500)], 0).text_at("outputs.0.use_by") == "2027-03-06"
    expect owner().patch("/cuts/{mince}", `{"kind":"cut"}`).status() == 400
    expect owner().patch("/cuts/{mince}", `{"name":"trim"}`).status() == 409
  })
}

test "a job that's refused takes nothing from the cooler" {
  with_shop(() => {
    (chops, joint) = (add_chops(), stock(loin, 2000, 1))
    (expired, other) = (stock(loin, 2000, 1, "2027-02-28"), stock(roast, 900, 1))
    for (second, code) in [
      (from(joint, 2000, 1), "not_enough"),
      (from(expired, 2000, 1), "expired"),
      (from(other, 900, 1), "wrong_cut"),
      (from(other, 10_000_000, 1), "too_heavy"),
    ] {
      expect start_job(chops, [from(joint, 2000, 1), second]).text_at("code") == code
    }

    _ = owner().delete("/patterns/{chops}")
    expect start_job(chops, [from(joint, 2000, 1)]).text_at("code") == "unknown_pattern"
    expect grams_left(joint) == 2000 and owner().get("/jobs").int_at("items.size") == 0
  })
}

test "canceling a job puts its meat back" {
  with_shop(() => {
    joint = stock(loin, 2000, 1)
    job = created(start_job(none, [from(joint, 1600, 1)]))
    expect owner().post("/jobs/{job}/cancel", "").text_at("status") == "canceled"
    expect grams_left(joint) == 2000
    expect finish_job(job, [line(trim, 1600)], 0).text_at("code") == "closed"
  })
}

test "when two cutters reach for one loin, only one gets it, and it ends only once" {
  with_shop(() => {
    (choices, joint) = ([some(add_chops()), none], stock(loin, 2000, 1))
    started = tasks.map_index(2, i => start_job(choices[i], [from(joint, 2000, 1)]).status())
    expect started.sorted() == [201, 409]

    job = owner().get("/jobs").int_at("items.0.id")
    ended = tasks.map_index(3, i => {
      if i == 1 { return owner().post("/jobs/{job}/cancel", "").status() }
      finish_job(job, [line(trim, 2000)], 0).status()
    })

    expect ended.sorted() == [200, 409, 409]
    expect test_db.rows("select sum(left_grams) from lot")[0][0] == "2000"
  })
}

test "the database refuses a job that doesn't add up, or that outlasts its source" {
  with_shop(() => {
    job = created(start_job(none, [from(stock(trim, 500), 500)]))
    expect finish_job(job, [line(mince, 490)], 10).status() == 200
    expect refusal_of("update job set loss_grams = 11").contains("job_adds_up")
    expect refusal_of("update lot set use_by = '2027-03-01' where job_id is null")
      .contains("no_output_outlasts_a_source")
  })
}

test "the database holds each of a job's outputs to each of its sources" {
  with_shop(() => {
    job = created(start_job(none, [1, 2].map(_ => from(stock(trim, 500), 500))))
    expect finish_job(job, [line(mince, 500), line(trim, 500)], 0).status() == 200
    expect refusal_of("update lot set use_by = use_by - 1 where id = 2")
      .contains("no_output_outlasts_a_source")
    expect refusal_of("update lot set use_by = use_by + 1 where id = 4")
      .contains("no_output_outlasts_a_source")
  })
}

// ## Learning

fn chop_a_loin(pattern_id: Int?, outputs: [cuts.Line]) {
  job = created(start_job(pattern_id, [from(stock(loin, 2000, 1), 2000, 1)]))
  expect finish_job(job, outputs, 2000 - outputs.sum(output => output.grams)).status() == 200
}

test "real yields replace the estimate, and even add a cut that it left out" {
  with_shop(() => {
    chops = add_chops()
    real = [line(chop, 1200, 6), line(trim, 400), line(bone, 200), line(mince, 100)]
    chop_a_loin(chops, real)
    expect owner().get("/patterns/{chops}").json_at("expected")
      == json.encode([line(chop, 1400, 7), line(trim, 300), line(bone, 190), line(mince, 50)])

    chop_a_loin(chops, [])
    expect owner().get("/patterns/{chops}").int_at("expected_loss_grams") == 708

    for _ in 0..20 { chop_a_loin(chops, real) }
    expect owner().get("/patterns").json_at("items.0.expected") == json.encode(real)
  })
}

test "a pattern only learns from its own finished jobs" {
  with_shop(() => {
    chops = add_chops()
    before = owner().get("/patterns/{chops}").body
    chop_a_loin(none, [line(trim, 2000)])
    chop_a_loin(created(add_pattern("boned", line(loin, 2, 1), [line(trim, 1)])), [line(trim, 900)])
    _ = created(start_job(chops, [from(stock(loin, 2000, 1), 2000, 1)]))
    expect owner().get("/patterns/{chops}").body == before
  })
}

test "one job can leave a haggis going by the estimate, and burgers by the average" {
  with_lamb_shop(() => {
    haggis = created(owner().post("/cuts", `{"name":"haggis","kind":"cut"}`))
    outputs = [line(haggis, 2000, 1), line(burger, 900, 6)]
    both = created(add_pattern("both", line(mince, 3000), outputs))
    job = created(start_job(both, [from(stock(mince, 3030), 3030)]))
    expect finish_job(job, [line(haggis, 2000, 1), line(burger, 900, 5)], 130).status() == 200

    pattern = owner().get("/patterns/{both}")
    expect pattern.json_at("expected") == json.encode([line(haggis, 1990, 1), line(burger, 895, 5)])
    expect pattern.int_at("expected_loss_grams") == 115
  })
}

test "a pattern that's retired while a job is under way still learns from it" {
  with_chop_shop(() => {
    job = created(start_job(chopping, [from(stock(loin, 1400, 1, on_day(5)), 1400, 1)]))
    expect owner().delete("/patterns/{chopping}").status() == 204
    expect finish_job(job, [line(chop, 1000, 6), line(trim, 380)], 20).status() == 200
    expect column(owner().get("/jobs?status=finished"), "items", "id") == "{job}"
    expect owner().get("/jobs").int_at("items.size") == 0
    expect owner().get("/patterns").int_at("items.size") == 0

    pattern = owner().get("/patterns/{chopping}")
    expect pattern.json_at("is_retired") == "true" and pattern.int_at("expected_loss_grams") == 20
    expect pattern.json_at("expected") == json.encode([line(chop, 1060, 7), line(trim, 320)])
  })
}

// ## Orders

fn order(
  cut_id: Int,
  quantity: Int,
  unit: Str,
  due: Str = "2027-03-02",
  client: TestClient = owner(),
) -> Reply {
  body = json.object().put("customer", "Mrs Dee").put("cut_id", cut_id).put("quantity", quantity)
  client.post("/orders", body.put("unit", unit).put("due", due).finish())
}

fn fill(id: Int, lots: [cooler.Taking]) -> Reply {
  owner().post("/orders/{id}/fill", json.object().put("from", lots).finish())
}

test "counter staff take orders by piece or by weight" {
  with_shop(() => {
    cy = hire("cy", "counter")
    later = created(order(chop, 4, "pieces", "2027-03-05", cy))
    sooner = created(order(chop, 800, "grams", "2027-03-01", cy))
    expect order(chop, 4, "pieces", client: hire("ann", "cutter")).status() == 403
    expect order(mince, 4, "pieces").text_at("code") == "wrong_measure"
    expect order(chop, 4, "pieces", "2027-02-28").text_at("code") == "past_due"
    expect order(chop, 0, "pieces").status() == 400
    expect cy.get("/orders").int_at("items.0.id") == sooner

    expect cy.post("/orders/{sooner}/cancel", "").text_at("status") == "canceled"
    expect cy.get("/orders").int_at("items.0.id") == later
    expect fill(sooner, [from(stock(chop, 800, 4), 800, 4)]).text_at("code") == "closed"
  })
}

test "an order is filled from lots of its own cut that are in date" {
  with_shop(() => {
    id = created(order(chop, 4, "pieces"))
    (small, large) = (stock(chop, 200, 1), stock(chop, 1200, 6))
    expect fill(id, [from(stock(roast, 900, 1), 900, 1)]).text_at("code") == "wrong_cut"
    expect fill(id, [from(stock(chop, 800, 4, "2027-02-28"), 800, 4)]).text_at("code") == "expired"
    expect fill(id, [from(small, 200, 1), from(large, 610, 3)]).int_at("filled_grams") == 810
    expect grams_left(small) == 0 and grams_left(large) == 590
    expect owner().get("/orders/{id}").text_at("status") == "filled"
  })
}

test "an order that's filled with less than it asked for is closed, and leaves the plan" {
  with_shop(() => {
    (tray, id) = (stock_tray(5), created(order(chop, 8, "pieces", on_day(0))))
    filled = fill(id, [from(tray, 420, 3)])
    expect filled.text_at("status") == "filled"
    expect filled.int_at("filled_grams") == 420 and filled.int_at("filled_pieces") == 3
    expect column(owner().get("/orders?status=filled"), "items", "id") == "{id}"
    expect owner().get("/orders").int_at("items.size") == 0

    report = plan()
    expect report.int_at("orders.size") == 0
    expect column(report, "surplus", "grams") == "700" and report.int_at("surplus.0.pieces") == 5
  })
}

test "when two people fill one order at once, only one hands meat over" {
  with_shop(() => {
    (id, tubs) = (created(order(mince, 500, "grams")), [stock(mince, 500), stock(mince, 500)])
    expect tasks.map_index(2, i => fill(id, [from(tubs[i], 500)]).status()).sorted() == [200, 409]
    expect grams_left(tubs[0]) + grams_left(tubs[1]) == 500
  })
}

// ## Drying

fn write_off(lot_id: Int, grams: Int, pieces: Int = 0) -> Reply {
  owner().post("/lots/{lot_id}/write-offs", amount(grams, pieces).finish())
}

fn is_too_light(reply: Reply) -> Bool {
  reply.status() == 409 and reply.text_at("code") == "too_light"
}

test "a slice doesn't take the whole joint off the books, whichever way it goes out" {
  with_shop(() => {
    (joint, wanted) = (stock(roast, 3000, 1), created(order(roast, 1, "pieces")))
    for grams in [500, 2399] {
      for refused in [
        sell(owner(), joint, grams, 1),
        write_off(joint, grams, 1),
        start_job(none, [from(joint, grams, 1)]),
        fill(wanted, [from(joint, grams, 1)]),
      ] {
        expect is_too_light(refused) and refused.text_at("error").contains("3000 g")
      }
    }

    expect grams_left(joint) == 3000 and owner().get("/jobs").int_at("items.size") == 0
    expect owner().get("/orders/{wanted}").text_at("status") == "open"
    expect sell(owner(), joint, 2400, 1).int_at("shrink_grams") == 600
  })
}

test "a tray's last chop may have dried by a fifth of the whole tray" {
  with_shop(() => {
    tray = stock(chop, 1200, 8)
    expect sell(owner(), tray, 1000, 7).status() == 201
    expect sell(owner(), tray, 90, 1).int_at("shrink_grams") == 110
  })
}

test "a slice is sold by way of a job that takes its joint at the weight on the books" {
  with_shop(() => {
    (joint, carcass) = (stock(roast, 3000, 1), stock(lamb, 20_000, 1))
    expect is_too_light(start_job(none, [from(joint, 3000, 1), from(carcass, 2000, 1)]))
    expect grams_left(joint) == 3000 and grams_left(carcass) == 20_000

    job = created(start_job(none, [from(joint, 3000, 1)]))
    sliced = finish_job(job, [line(chop, 500, 1), line(roast, 2500, 1)], 0)
    expect sell(owner(), sliced.int_at("outputs.0.id"), 500, 1).status() == 201
  })
}

test "a piece that comes back from a canceled job doesn't let its lot dry twice" {
  with_shop(() => {
    pair = stock(roast, 6000, 2)
    job = created(start_job(none, [from(pair, 3000, 1)]))
    expect sell(owner(), pair, 2000, 1).int_at("shrink_grams") == 1000
    expect owner().post("/jobs/{job}/cancel", "").status() == 200

    refused = sell(owner(), pair, 2799, 1)
    expect is_too_light(refused) and refused.text_at("error").contains("3000 g")
    expect sell(owner(), pair, 2800, 1).int_at("shrink_grams") == 200
  })
}

const sell_a_slice_as_the_joint: Sql = """
  with taken as (update lot set left_grams = 0, left_pieces = 0 returning id)
  insert into withdrawal (lot_id, grams, pieces, shrink_grams, purpose)
  select id, 2399, 1, 601, 'sale' from taken
  """

test "the database refuses to put more than a fifth of a lot down to drying" {
  with_shop(() => {
    _ = stock(roast, 3000, 1)
    expect refusal_of(sell_a_slice_as_the_joint).contains("drying_is_at_most_a_fifth")
  })
}

// One of two roasts was sold as 500 g while the other was out in a job, which was then canceled.
const dried_by_an_older_build: Sql = """
  with pair as (
    insert into lot (cut_id, grams, pieces, left_grams, left_pieces, use_by)
    values (4, 6000, 2, 3000, 1, '2027-03-10') returning id)
  insert into withdrawal (lot_id, grams, pieces, shrink_grams, purpose)
  select id, 500, 1, 2500, 'sale' from pair
  """

test "drying that an older build recorded stands, and the rest of its lot can still be sold" {
  older = database.Migrations.steps.first_items(17)  // as far as admin_has_no_stored_token
  test_db.run(main, older, inserts: [shop_cuts, dried_by_an_older_build], () => {
    expect is_too_light(sell(owner(), 1, 2999, 1))
    expect sell(owner(), 1, 3000, 1).status() == 201
    expect test_db.rows("select sum(shrink_grams) from withdrawal")[0][0] == "2500"
  })
}

type Way = sale | write_off | job | fill

fn take_out(way: Way, lot_id: Int, grams: Int, pieces: Int) -> Reply {
  match way {
    :sale => sell(owner(), lot_id, grams, pieces)
    :write_off => write_off(lot_id, grams, pieces)
    :job => start_job(none, [from(lot_id, grams, pieces)])
    :fill => fill(created(order(roast, pieces, "pieces")), [from(lot_id, grams, pieces)])
  }
}

type Few = Int where 1 <= it <= 3
type Shortfall = Int where 0 <= it <= 9

// It takes all that's left of a lot, and weighs it so many grams under the books.
data LastTaking { way: Way, light_by: Shortfall }
type LastTakings = List<LastTaking> where it.size <= 6

// Pieces of about 10 g put the limit within reach of each shortfall. All but one start in jobs,
// and one comes back whenever the lot is empty.
test "a lot dries by up to a fifth in all, however its pieces come and go" (
  pieces: Few,
  odd_grams: Shortfall,
  takings: LastTakings,
) {
  with_shop(() => {
    grams = 10 * pieces + odd_grams
    lot = stock(roast, grams, pieces)
    var jobs = List.filled_by(pieces - 1, _ => created(start_job(none, [from(lot, 10, 1)])))
    var on_books = 10 + odd_grams, dried = 0
    for taking in takings {
      reply = take_out(taking.way, lot, on_books - taking.light_by, 1)
      if 5 * (dried + taking.light_by) > grams {
        expect is_too_light(reply) and grams_left(lot) == on_books
        continue
      }

      expect reply.status() < 300 and grams_left(lot) == 0
      dried += taking.light_by
      expect owner().post("/jobs/{jobs.pop() else break}/cancel", "").status() == 200
      on_books = 10
    }

    expect test_db.rows("select coalesce(sum(shrink_grams), 0) from withdrawal")[0][0] == "{dried}"
  })
}

// ## The plan

fn add_roast() -> Int {
  created(add_pattern("roast", line(loin, 2000, 1), [line(roast, 1500, 1), line(bone, 500)]))
}

fn plan() -> Reply { owner().get("/plan") }

test "the plan has a cutting list, each order's meat, and the surplus by date" {
  with_shop(() => {
    _ = add_chops()
    _ = created(add_pattern("break", line(lamb, 5000, 1), [line(loin, 4000, 2), line(bone, 900)]))
    (carcass, tray) = (stock(lamb, 5000, 1), stock(chop, 400, 2, "2027-03-02"))
    stale = stock(mince, 300, use_by: "2027-02-28")
    _ = created(order(chop, 6, "pieces"))
    _ = created(order(mince, 100, "grams"))

    report = hire("ann", "cutter").get("/plan")
    expect report.int_at("cutting_list.size") == 2 and not report.contains("warning")
    expect report.int_at("cutting_list.0.inputs.0.from.lot") == carcass
    expect report.int_at("cutting_list.0.outputs.size") == 2
    expect report.text_at("cutting_list.1.pattern") == "chops"
    expect report.text_at("cutting_list.1.cut_on") == "2027-03-02"
    expect report.json_at("cutting_list.1.inputs")
      == `[{"from":{"step":1},"cut_id":2,"cut":"loin","grams":2000,"pieces":1,"use_by":"2027-03-10"}]`

    expect report.int_at("orders.0.meat.0.from.lot") == tray
      and report.int_at("orders.0.short") == 0
    expect report.int_at("orders.0.meat.1.from.step") == 2
      and report.int_at("orders.1.short") == 100

    expect report.json_at("surplus.0")
      == `{"from":{"step":2},"cut_id":3,"cut":"chop","grams":800,"pieces":4,"use_by":"2027-03-06"}`
    expect [1, 2, 3, 4].map(at => report.int_at("surplus.{at}.grams")) == [2000, 200, 900, 180]
    expect report.int_at("surplus.size") == 5 and report.int_at("expired.0.from.lot") == stale
  })
}

test "once a cutter has a loin on the block, no plan offers it for anything else" {
  with_shop(() => {
    (chops, _, joint) = (add_chops(), add_roast(), stock(loin, 2000, 1))
    _ = created(order(chop, 8, "pieces", "2027-03-03"))
    job = created(start_job(chops, [from(joint, 2000, 1)]))
    _ = created(order(roast, 1, "pieces", "2027-03-01"))
    _ = owner().delete("/patterns/{chops}")

    during = plan()
    expect during.int_at("cutting_list.size") == 0 and during.int_at("orders.0.short") == 1
    expect during.int_at("orders.1.meat.0.from.job") == job

    _ = owner().post("/jobs/{job}/cancel", "")
    expect plan().text_at("cutting_list.0.pattern") == "roast"
    expect plan().int_at("orders.1.short") == 8
  })
}

test "old chops on the block go to tomorrow's order, and the cooler's fresh ones to a later one" {
  with_shop(() => {
    (tray, joint) = (stock(chop, 560, 4, "2027-03-07"), stock(loin, 1400, 1, "2027-03-03"))
    job = created(start_job(add_chops(), [from(joint, 1400, 1)]))
    for due in ["2027-03-02", "2027-03-06"] { _ = created(order(chop, 4, "pieces", due)) }

    report = plan()
    expect report.int_at("cutting_list.size") == 0
    expect report.int_at("orders.0.short") == 0 and report.int_at("orders.1.short") == 0
    expect report.int_at("orders.0.meat.0.from.job") == job
    expect report.int_at("orders.1.meat.0.from.lot") == tray
  })
}

test "mince keeps from the day that its job started, in the plan and once it's finished" {
  with_shop(() => {
    grind = created(add_pattern("mince", line(trim, 1000), [line(mince, 1000)]))
    job = created(start_job(grind, [from(stock(trim, 1000, use_by: "2027-03-06"), 1000)]))
    close_for(1)
    _ = created(order(mince, 500, "grams", "2027-03-04"))

    report = plan()
    expect report.int_at("surplus.0.from.job") == job and report.int_at("orders.0.short") == 500
    expect report.text_at("surplus.0.use_by") == "2027-03-03"
    expect finish_job(job, [line(mince, 1000)], 0).text_at("outputs.0.use_by") == "2027-03-03"
  })
}

test "a plan goes by a cut's shelf life, which a patch only changes if it names it" {
  with_shop(() => {
    _ = created(add_pattern("grind", line(trim, 1000), [line(mince, 980)]))
    _ = (stock(trim, 1000, use_by: on_day(5)), created(order(mince, 490, "grams", on_day(0))))
    for (patch, days) in [
      (`{"keeps_days":0}`, 0),
      (`{"name":"lamb mince"}`, 0),
      (`{"keeps_days":null}`, 5),
    ] {
      expect owner().patch("/cuts/{mince}", patch).status() == 200
      expect plan().text_at("orders.0.meat.0.use_by") == on_day(days)
    }
  })
}

test "a plan cuts more once real yields turn out lower" {
  with_shop(() => {
    chops = add_chops()
    _ = stock(loin, 4000, 2)
    _ = created(order(chop, 1600, "grams"))
    expect plan().int_at("cutting_list.0.inputs.0.pieces") == 1

    chop_a_loin(chops, [line(chop, 200, 1), line(trim, 1700)])
    expect plan().int_at("cutting_list.0.inputs.0.pieces") == 2
  })
}

test "two loins that make one roast aren't promised as two" {
  with_shop(() => {
    _ = created(add_pattern("crown", line(loin, 1600, 2), [line(roast, 1400, 1), line(trim, 200)]))
    _ = stock(loin, 1600, 2)
    for _ in 0..2 { _ = created(order(roast, 1, "pieces")) }

    report = plan()
    expect report.int_at("cutting_list.size") == 1
    expect report.int_at("cutting_list.0.inputs.0.pieces") == 2
    expect report.int_at("orders.0.short") == 0 and report.int_at("orders.1.short") == 1
  })
}

const hundreds_of_orders: Sql = """
  insert into customer_order (customer, cut_id, quantity, unit, due, status)
  select 'Mrs Dee', cut_id, quantity, 'pieces', due::date, 'open'
  from (values (4, 1, '2027-03-01'), (3, 8, '2027-03-02')) as each (cut_id, quantity, due),
    generate_series(1, 800)
  """

test "a plan too large to look ahead through warns of its short orders" {
  set_time_limit(120s)
  test_db.run(main, database.Migrations.steps, inserts: [shop_cuts, hundreds_of_orders], () => {
    _ = (add_chops(), add_roast(), stock(loin, 1_600_000, 800), stock(lamb, 2_000_000, 200))
    _ = created(add_pattern("roast lamb", line(lamb, 10_000, 1), [line(roast, 3000, 2)]))
    expect plan().text_at("warning").starts_with("Looking ahead ran out of budget")
    expect sheet().text_at("warning").starts_with("Looking ahead ran out of budget")
  })
}

test "overdue orders are planned for today, oldest first, and closed ones not at all" {
  with_shop(() => {
    _ = stock(trim, 500)
    _ = owner().post("/orders/{created(order(trim, 500, "grams", "2027-03-01"))}/cancel", "")
    _ = created(order(trim, 400, "grams", "2027-03-02"))
    oldest = created(order(trim, 400, "grams", "2027-03-01"))
    close_for(3)

    report = plan()
    expect report.int_at("orders.size") == 2 and report.int_at("orders.0.order_id") == oldest
    expect report.text_at("orders.0.hand_over_on") == "2027-03-04"
    expect report.int_at("orders.0.short") == 0 and report.int_at("orders.1.short") == 300
  })
}

test "dates at the ends of the calendar don't upset a plan" {
  with_shop(() => {
    _ = add_chops()
    expect deliver(loin, 2000, 1, "0000-01-01").status() == 400
    _ = stock(loin, 2000, 1, "0001-01-01")
    _ = stock(loin, 2000, 1, "9999-12-31")
    _ = created(order(chop, 10_000_000, "pieces", "9999-12-31"))
    expect plan().int_at("orders.0.short") == 9_999_992
    expect plan().text_at("expired.0.use_by") == "0001-01-01"
  })
}

test "a step lists each lot that it pools, earliest first, and a job can take just those" {
  with_shop(() => {
    press = created(add_pattern("press", line(mince, 1200), [line(roast, 1200, 8)]))
    for use_by in ["2027-03-03", "2027-03-02"] { _ = stock(mince, 100, 0, use_by) }
    _ = created(order(roast, 1, "pieces", "2027-03-01"))

    step = plan()
    expect step.json_at("cutting_list.0.inputs")
      == `[{"from":{"lot":2},"cut_id":7,"cut":"mince","grams":100,"pieces":0,"use_by":"2027-03-02"},`
        + `{"from":{"lot":1},"cut_id":7,"cut":"mince","grams":50,"pieces":0,"use_by":"2027-03-03"}]`
    expect step.text_at("cutting_list.0.outputs.0.use_by") == "2027-03-02"
    expect not step.contains(`"input"`)

    _ = created(start_job(press, [from(2, 100), from(1, 50)]))
    expect plan().json_at("orders.0.meat").replace("job", "step") == step.json_at("orders.0.meat")
  })
}

// ## The sheet

// The cuts that `with_lamb_shop` has besides those of `with_shop`.
const side = 8
const breast = 9
const burger = 10

fn with_lamb_shop(scene: fn()) {
  more_cuts: Sql =
    "insert into cut (name, kind) values ('side', 'cut'), ('breast', 'cut'), ('burger', 'cut')"
  keep_forever: Sql = "update cut set keeps_days = null"
  test_db.run(
    main,
    database.Migrations.steps,
    inserts: [shop_cuts, more_cuts, keep_forever],
    () => {
      joints = [line(side, 14_000, 2), line(loin, 2800, 2), line(breast, 2000, 2), line(trim, 900)]
      _ = created(add_pattern("break", line(lamb, 20_000, 1), joints))
      _ = created(add_pattern("chop", line(loin, 1400, 1), [line(chop, 1120, 8), line(trim, 170)]))
      _ = created(add_pattern("bone", line(breast, 1000, 1), [line(trim, 700)]))
      _ = created(add_pattern("grind", line(trim, 1000), [line(mince, 980)]))
      scene()
    },
  )
}

// The date so many days from today.
fn on_day(days: Int) -> Text { "2027-03-0{days + 1}" }

fn sheet() -> Reply { owner().get("/sheet") }

// One field of each item in a list, as JSON. It's "-" where an item doesn't have it.
fn column(reply: Reply, list: Str, field: Str) -> Text {
  items = json.decode<List<Map<Text, json.RawJson>>>(reply.json_at(list))
  items.map(item => if item.get(field) is some(value) { json.encode(value) } else { "-" }).join(" ")
}

test "two lambs are broken in one batch, whose job starts it, and the sheet follows the work" {
  with_lamb_shop(() => {
    for grams in [20_000, 22_000] { _ = stock(lamb, grams, 1, on_day(5)) }
    for due in [0, 0, 0, 1] { _ = created(order(chop, 8, "pieces", on_day(due))) }

    first = sheet()
    expect column(first, "batches", "pattern") == `"break" "chop" "chop"`
    expect column(first, "batches", "cut_on") == `"2027-03-01" "2027-03-01" "2027-03-02"`
    expect column(first, "batches", "steps") == "[1,4] [2,3,5] [6]"
    expect column(first, "batches.0.outputs", "cut") == `"loin" "trim" "side" "breast"`
    expect column(first, "batches.0.outputs", "grams") == "5880 1890 29400 4200"
    expect column(first, "batches.0.outputs", "pieces") == "4 0 4 4"
    expect first.int_at("batches.0.loss_grams") == 630
    expect first.json_at("batches.1.inputs")
      == `[{"from":{"batch":1},"cut_id":2,"cut":"loin","grams":4340,"pieces":3,"use_by":"2027-03-06"}]`
    expect column(first, "batches.2.inputs", "pieces") == "1"
    expect column(first, "to_sell", "cut") == `"trim" "side" "breast"`
    expect column(first, "to_sell", "grams") == "2604 29400 4200"
    expect column(first, "to_sell", "pieces") == "0 4 4"
    expect column(first, "batches", "job")
      == `{"pattern_id":1,"inputs":[{"lot_id":1,"grams":20000,"pieces":1},`
        + `{"lot_id":2,"grams":22000,"pieces":1}]} - -`

    job = created(hire("ann", "cutter").post("/jobs", first.json_at("batches.0.job")))
    during = sheet()
    expect column(during, "batches", "pattern") == `"chop" "chop"`
    expect column(during, "batches", "job") == "- -"
    for at in 0..2 {
      expect column(during, "batches.{at}.inputs", "from") == `{"job":1}`
    }

    outputs = json.decode<List<cuts.Line>>(first.json_at("batches.0.outputs"))
    expect finish_job(job, outputs, first.int_at("batches.0.loss_grams")).status() == 200
    expect column(sheet(), "batches", "job")
      == `{"pattern_id":2,"inputs":[{"lot_id":3,"grams":4410,"pieces":3}]} -`
  })
}

test "a batch is promised the chops that its job is expected to give, before and after it starts" {
  with_shop(() => {
    chops = add_chops()
    job = created(start_job(chops, [from(stock(loin, 2000, 1), 2000, 1)]))
    tray = finish_job(job, [line(chop, 1600, 7)], 400).int_at("outputs.0.id")
    expect sell(owner(), tray, 1600, 7).status() == 201
    _ = stock(loin, 20_000, 10)
    for _ in 0..10 { _ = created(order(chop, 8, "pieces", on_day(0))) }

    before = sheet()
    expect before.int_at("batches.size") == 1 and before.int_at("batches.0.outputs.0.pieces") == 75
    expect column(plan(), "orders", "short") == "0 0 0 0 0 0 0 0 0 5"
    _ = created(owner().post("/jobs", before.json_at("batches.0.job")))
    expect column(plan(), "orders", "short") == "0 0 0 0 0 0 0 0 0 5"
  })
}

test "a lamb's chops and burgers are four batches, and its breasts stay whole" {
  with_lamb_shop(() => {
    _ = created(add_pattern("press", line(mince, 1200), [line(burger, 1200, 8)]))
    _ = stock(lamb, 20_000, 1, on_day(5))
    for (cut_id, count) in [(chop, 16), (burger, 8)] {
      _ = created(order(cut_id, count, "pieces", on_day(0)))
    }

    shown = sheet()
    expect column(plan(), "orders", "short") == "0 0"
    expect column(shown, "batches", "pattern") == `"break" "chop" "grind" "press"`
    expect column(shown, "batches.3.inputs", "from") == `{"batch":3}`
    expect column(shown, "to_sell", "cut") == `"trim" "side" "breast"`
    expect column(shown, "to_sell", "grams") == "15 14000 2000"
  })
}

test "old trimmings aren't ground with fresh ones, unless the mince keeps no longer anyway" {
  with_lamb_shop(() => {
    for days in [1, 5] {
      _ = stock(trim, 1000, use_by: on_day(days))
      _ = created(order(mince, 980, "grams", on_day(0)))
    }

    apart = sheet()
    expect [0, 1].map(at => apart.text_at("batches.{at}.outputs.0.use_by"))
      == [on_day(1), on_day(5)]
    expect apart.json_at("to_sell") == "[]"
    expect column(apart, "batches", "job")
      == `{"pattern_id":4,"inputs":[{"lot_id":1,"grams":1000,"pieces":0}]} `
        + `{"pattern_id":4,"inputs":[{"lot_id":2,"grams":1000,"pieces":0}]}`

    expect owner().patch("/cuts/{mince}", `{"keeps_days":1}`).status() == 200
    expect sheet().body
      == `{"date":"2027-03-01","batches":[`
        + `{"batch":1,"cut_on":"2027-03-01","pattern_id":4,"pattern":"grind","steps":[1,2],"inputs":[`
        + `{"from":{"lot":1},"cut_id":5,"cut":"trim","grams":1000,"pieces":0,"use_by":"2027-03-02"},`
        + `{"from":{"lot":2},"cut_id":5,"cut":"trim","grams":1000,"pieces":0,"use_by":"2027-03-06"}`
        + `],"outputs":[`
        + `{"from":{"batch":1},"cut_id":7,"cut":"mince","grams":1960,"pieces":0,"use_by":"2027-03-02"}`
        + `],"loss_grams":40,"job":{"pattern_id":4,"inputs":[`
        + `{"lot_id":1,"grams":1000,"pieces":0},{"lot_id":2,"grams":1000,"pieces":0}]}}],"to_sell":[]}`
  })
}

test "grinding waits for the trimmings of a later step, and all staff get the same sheet" {
  with_lamb_shop(() => {
    _ = (stock(trim, 500, use_by: on_day(5)), stock(loin, 1400, 1, on_day(5)))
    for (cut_id, quantity, unit) in [
      (mince, 490, "grams"),
      (chop, 8, "pieces"),
      (mince, 147, "grams"),
    ] {
      _ = created(order(cut_id, quantity, unit, on_day(0)))
    }

    shown = hire("ann", "cutter").get("/sheet")
    expect column(shown, "batches", "pattern") == `"chop" "grind"`
    expect column(shown, "batches", "job")
      == `{"pattern_id":2,"inputs":[{"lot_id":2,"grams":1400,"pieces":1}]} -`
    expect column(shown, "batches.1.inputs", "from") == `{"lot":1} {"batch":1}`
    expect column(shown, "batches.1.inputs", "grams") == "500 150"
    expect column(shown, "batches.1.outputs", "grams") == "637"
    expect shown.int_at("batches.1.loss_grams") == 13
    expect shown.json_at("to_sell")
      == `[{"cut_id":5,"cut":"trim","grams":20,"pieces":0,"use_by":"2027-03-06"}]`

    expect hire("bob", "counter").get("/sheet").body == shown.body
    expect anonymous().get("/sheet").status() == 401
  })
}

test "250 tubs are ground in two batches, whose jobs two cutters can start at once" {
  set_time_limit(120s)
  with_lamb_shop(() => {
    for _ in 0..250 { _ = stock(trim, 100, use_by: on_day(5)) }
    _ = created(order(mince, 24_500, "grams", on_day(0)))

    shown = sheet()
    expect shown.int_at("batches.size") == 2
    expect [0, 1].map(at => shown.int_at("batches.{at}.job.inputs.size")) == [200, 50]

    cutters = [hire("ann", "cutter"), hire("bob", "cutter")]
    expect tasks.map(
      [0, 1],
      at => cutters[at].post("/jobs", shown.json_at("batches.{at}.job")).status(),
    ) == [201, 201]
    expect sheet().json_at("batches") == "[]"
  })
}

test "a line to sell may be over ten tonnes, and leaves out meat that's past its date" {
  with_shop(() => {
    for date in [on_day(1), on_day(0), on_day(1), "2027-02-28"] {
      _ = stock(trim, 10_000_000, use_by: date)
    }

    expect column(sheet(), "to_sell", "grams") == "10000000 20000000"
  })
}

test "three loins that average seven and a half chops are one batch of 23" {
  with_chop_shop(() => {
    job = created(start_job(chopping, [from(stock(loin, 1400, 1), 1400, 1)]))
    done = finish_job(job, [line(chop, 1120, 7), line(trim, 260)], 20)
    expect write_off(done.int_at("outputs.0.id"), 1120, 7).status() == 201
    expect write_off(done.int_at("outputs.1.id"), 260).status() == 201
    _ = stock(loin, 4200, 3, on_day(5))
    for _ in 0..3 { _ = created(order(chop, 8, "pieces", on_day(0))) }

    expect sheet().int_at("batches.size") == 1
      and sheet().int_at("batches.0.outputs.0.pieces") == 23
    expect column(plan(), "orders", "short") == "0 0 1"
  })
}

// ## Correcting a date

// No cut has `keeps_days`, and the one pattern chops a loin.
const chopping = 1

fn with_chop_shop(scene: fn()) {
  keep_forever: Sql = "update cut set keeps_days = null"
  test_db.run(main, database.Migrations.steps, inserts: [shop_cuts, keep_forever], () => {
    _ = created(add_pattern("chop", line(loin, 1400, 1), [line(chop, 1120, 8), line(trim, 260)]))
    scene()
  })
}

const yesterday: Str = "2027-02-28"

fn stock_tray(days: Int) -> Int { stock(chop, 1120, 8, on_day(days)) }

fn correct(lot_id: Int, use_by: Str, client: TestClient = owner()) -> Reply {
  client.patch("/lots/{lot_id}", json.object().put("use_by", use_by).finish())
}

fn date_of(lot_id: Int) -> Text { owner().get("/lots/{lot_id}").text_at("use_by") }

// Returns the lots of chops and of trimmings.
fn chop_up(joint: Int) -> (Int, Int) {
  job = created(start_job(chopping, [from(joint, 1400, 1)]))
  done = finish_job(job, [line(chop, 1120, 8), line(trim, 260)], 20)
  (done.int_at("outputs.0.id"), done.int_at("outputs.1.id"))
}

test "a loin that was entered with last year's date is good again once it's corrected" {
  with_chop_shop(() => {
    joint = stock(loin, 1400, 1, "2026-03-06")
    _ = created(order(chop, 8, "pieces", on_day(0)))
    expect plan().int_at("expired.0.from.lot") == joint and plan().int_at("orders.0.short") == 8

    corrected = correct(joint, on_day(5))
    expect corrected.status() == 200 and corrected.body == owner().get("/lots/{joint}").body
    expect corrected.body
      == `{"id":1,"cut_id":2,"grams":1400,"pieces":1,"left_grams":1400,"left_pieces":1,"use_by":"2027-03-06"}`
    expect plan().json_at("expired") == "[]" and plan().int_at("orders.0.short") == 0

    shown = sheet()
    expect shown.int_at("batches.size") == 1 and shown.text_at("batches.0.outputs.0.cut") == "chop"
    expect shown.text_at("batches.0.outputs.0.use_by") == on_day(5)
    expect owner().post("/jobs", shown.json_at("batches.0.job")).status() == 201
  })
}

test "a tray that's corrected to an earlier day is listed and handed over first" {
  with_chop_shop(() => {
    (first, second) = (stock_tray(3), stock_tray(6))
    _ = created(order(chop, 8, "pieces", on_day(0)))
    expect column(plan(), "orders.0.meat", "from") == `{"lot":1}`

    expect correct(second, on_day(1)).status() == 200
    expect column(owner().get("/lots"), "items", "id") == "{second} {first}"
    expect column(plan(), "orders.0.meat", "from") == `{"lot":2}`
    expect sheet().json_at("to_sell")
      == `[{"cut_id":3,"cut":"chop","grams":1120,"pieces":8,"use_by":"2027-03-04"}]`
  })
}

test "a tray that's corrected to yesterday can only be written off" {
  with_chop_shop(() => {
    tray = stock_tray(5)
    expect correct(tray, yesterday).status() == 200
    expect plan().int_at("expired.0.from.lot") == tray and plan().json_at("surplus") == "[]"

    for refused in [
      sell(owner(), tray, 140, 1),
      start_job(none, [from(tray, 140, 1)]),
      fill(created(order(chop, 1, "pieces")), [from(tray, 140, 1)]),
    ] {
      expect refused.status() == 409 and refused.text_at("code") == "expired"
    }

    expect write_off(tray, 1120, 8).status() == 201
  })
}

test "a tray that's partly sold keeps its weights when it's corrected, once or twice" {
  with_chop_shop(() => {
    tray = stock_tray(2)
    expect sell(owner(), tray, 420, 3).status() == 201
    _ = created(order(chop, 5, "pieces", on_day(4)))
    expect plan().int_at("orders.0.short") == 5

    for _ in 0..2 {
      corrected = correct(tray, on_day(4))
      expect corrected.status() == 200 and corrected.body == owner().get("/lots/{tray}").body
      expect corrected.body
        == `{"id":1,"cut_id":3,"grams":1120,"pieces":8,"left_grams":700,"left_pieces":5,"use_by":"2027-03-05"}`
      expect plan().int_at("orders.0.short") == 0
    }
  })
}

test "correcting a job's chops leaves its trimmings as they are" {
  with_chop_shop(() => {
    (chops, _) = chop_up(stock(loin, 1400, 1, on_day(5)))
    expect correct(chops, on_day(2)).status() == 200
    expect sheet().json_at("to_sell")
      == `[{"cut_id":3,"cut":"chop","grams":1120,"pieces":8,"use_by":"2027-03-03"},`
        + `{"cut_id":5,"cut":"trim","grams":260,"pieces":0,"use_by":"2027-03-06"}]`
  })
}

test "a correction takes an owner, a lot, and a real date with nothing else" {
  with_chop_shop(() => {
    tray = stock_tray(5)
    others = [hire("ann", "cutter"), hire("cy", "counter"), anonymous()]
    expect others.map(who => correct(tray, on_day(3), who).status()) == [403, 403, 401]
    for body in [
      `{}`,
      `{"use_by":null}`,
      `{"use_by":"2027-02-30"}`,
      `{"use_by":"0000-01-01"}`,
      `{"use_by":"2027-03-04","left_grams":1}`,
    ] {
      expect owner().patch("/lots/{tray}", body).status() == 400
    }

    expect correct(999_999, on_day(3)).status() == 404 and date_of(tray) == on_day(5)

    second_owner = hire("olga", "owner")
    for date in ["0001-01-01", "9999-12-31"] {
      expect correct(tray, date, second_owner).status() == 200 and date_of(tray) == date
    }
  })
}

test "a lot that an older build used up can be corrected, even to before its sale" {
  older = database.Migrations.steps.first_items(18)  // as far as drying_is_at_most_a_fifth
  sold_out: Sql = """
    with tub as (
      insert into lot (cut_id, grams, pieces, left_grams, left_pieces, use_by)
      values (5, 500, 0, 0, 0, '2027-03-02') returning id)
    insert into withdrawal (lot_id, grams, pieces, shrink_grams, purpose, taken_on)
    select id, 500, 0, 0, 'sale', '2027-03-01' from tub
    """
  test_db.run(main, older, inserts: [shop_cuts, sold_out], () => {
    for date in ["2027-03-09", "2027-02-01"] {
      expect correct(1, date).status() == 200 and date_of(1) == date and grams_left(1) == 0
    }
  })
}

// Grinds these into one lot of mince, and returns that.
fn grind(inputs: [cooler.Taking]) -> Int {
  job = created(start_job(none, inputs))
  finish_job(job, [line(mince, inputs.sum(input => input.grams))], 0).int_at("outputs.0.id")
}

test "mince can be corrected as far as its earliest source's date, whatever its shelf life" {
  with_shop(() => {
    (fresh, stale) = (stock(trim, 500, use_by: on_day(6)), stock(trim, 500, use_by: on_day(4)))
    batch = grind([from(fresh, 500), from(stale, 500)])
    refused = correct(batch, on_day(5))
    expect refused.status() == 409 and refused.text_at("code") == "outlasts_source"
    expect refused.text_at("error") == "Lot 3 can't outlast lot 2, which it was made from."
    expect date_of(batch) == on_day(2)
    expect correct(batch, on_day(4)).status() == 200

    expect correct(stale, on_day(8)).status() == 200 and date_of(batch) == on_day(4)
    expect correct(batch, on_day(7)).status() == 409
    expect correct(batch, on_day(6)).status() == 200 and date_of(batch) == on_day(6)
  })
}

test "an earlier date passes to all that was made from a lot, and a later one doesn't" {
  with_chop_shop(() => {
    (joint, tub) = (stock(loin, 1400, 1, on_day(5)), stock(trim, 500, use_by: on_day(6)))
    (chops, trimmings) = chop_up(joint)
    (mixed, plain) = (grind([from(trimmings, 260), from(tub, 100)]), grind([from(tub, 100)]))
    expect correct(chops, on_day(1)).status() == 200

    expect correct(joint, on_day(3)).status() == 200
    others = [chops, trimmings, mixed, tub, plain]
    expect others.map(id => date_of(id)) == [1, 3, 3, 6, 6].map(days => on_day(days))
    expect correct(joint, on_day(8)).status() == 200 and date_of(joint) == on_day(8)
    expect others.map(id => date_of(id)) == [1, 3, 3, 6, 6].map(days => on_day(days))

    expect correct(joint, yesterday).status() == 200
    expect column(plan(), "expired", "from") == `{"lot":3} {"lot":5}`
    expect sell(owner(), mixed, 100).text_at("code") == "expired"
  })
}

test "a job that's under way goes by its source's new date, even one that has passed" {
  with_chop_shop(() => {
    joint = stock(loin, 1400, 1, on_day(2))
    job = created(start_job(chopping, [from(joint, 1400, 1)]))
    _ = created(order(chop, 8, "pieces", on_day(4)))
    expect plan().int_at("orders.0.short") == 8
    expect correct(joint, on_day(4)).status() == 200 and plan().int_at("orders.0.short") == 0

    expect correct(joint, yesterday).status() == 200 and plan().int_at("orders.0.short") == 8
    expect column(plan(), "expired", "from") == `{"job":1} {"job":1}`
    expect sheet().json_at("to_sell") == "[]"
    expect finish_job(job, [line(chop, 1120, 8)], 280).text_at("outputs.0.use_by") == yesterday
  })
}

// A lot is picked by counting back from the newest.
type Back = Int where 0 <= it <= 7
type Soon = Int where 0 <= it <= 8
type Event = mix(Back, Back) | correct(Back, Soon)
type Events = List<Event> where it.size <= 12

// `ancestors` are the ids of all that it came from, through any number of jobs.
data Dated { id: Int, days: Int, ancestors: List<Int> = [] }

fn amounts_on_the_books() -> List<List<Text?>> {
  test_db.rows("select id, grams, pieces, left_grams, left_pieces from lot order by id")
}

test "corrections change no amount, and no more dates than keep meat from outlasting its source" (
  drawn: Events,
) {
  with_chop_shop(() => {
    // Drawn events seldom make a long line of descent, so they start with one.
    events = List.filled(4, Event.mix(0, 1)) + drawn
    var lots = [4, 6].map(days => Dated { id: stock(trim, 1_000_000, use_by: on_day(days)), days })
    for at, event in events {
      match event {
        :mix(first, second) => {
          sources = [first, second].map(back => lots[lots.size - 1 - back % lots.size])

          // Each mix is smaller than the last, so no lot runs out.
          id = grind(sources.map(source => from(source.id, Int(2).pow(events.size - at))))
          lots.push(Dated {
            id,
            days: min(sources[0].days, sources[1].days),
            ancestors: sources.flat_map(source => source.ancestors + [source.id]),
          })
        }
        :correct(back, days) => {
          (lot, before) = (lots[lots.size - 1 - back % lots.size], amounts_on_the_books())
          outlasts = lots.any(other => lot.ancestors.has(other.id) and other.days < days)
          expect correct(lot.id, on_day(days)).status() == if outlasts { 409 } else { 200 }
          expect amounts_on_the_books() == before
          if not outlasts {
            for edit other in lots {
              if other.id == lot.id { other.days = days }
              if other.ancestors.has(lot.id) { other.days = min(other.days, days) }
            }
          }
        }
      }

      expect test_db.rows("select use_by from lot order by id").map(row => row[0])
        == lots.map(lot => some(on_day(lot.days)))
    }
  })
}

test "a loin's earlier date reaches its meat while others grind, sell and correct that" {
  with_chop_shop(() => {
    joint = stock(loin, 1400, 1, on_day(5))
    (chops, trimmings) = chop_up(joint)
    job = created(start_job(none, [from(trimmings, 260)]))
    expect correct(chops, on_day(1)).status() == 200

    statuses = simulate(only: [], () => tasks.map_index(4, who => {
      reply = match who {
        0 => correct(joint, on_day(2))
        1 => finish_job(job, [line(mince, 260)], 0)
        2 => sell(owner(), chops, 140, 1)
        else => correct(chops, on_day(4))
      }

      reply.status()
    }))

    // The chops' later date was either refused, or accepted and then brought forward.
    expect statuses[..3] == [200, 200, 201] and statuses[3] is 200 | 409
    expect date_of(chops) == on_day(if statuses[3] == 200 { 2 } else { 1 })
    expect owner().get("/jobs/{job}").text_at("outputs.0.use_by") == on_day(2)
    expect date_of(trimmings) == on_day(2) and grams_left(chops) == 980
  })
}

// ## Roles

fn set_up_staff(name: Str) -> Customer {
  (cutter, counter) = (hire("{name} cutter", "cutter"), hire("{name} counter", "counter"))
  cut = json.object().put("name", "{name} offal").put("kind", "trim")
  _ = created(owner().post("/cuts", cut.finish()))
  _ = created(add_pattern("{name} mince", line(trim, 1000), [line(mince, 980)]))

  tub = stock(trim, 50_000)
  _ = sell(counter, tub, 100)
  _ = counter.post("/lots/{tub}/write-offs", `{"grams":100}`)
  job_ids = [1, 2, 3].map(_ => created(start_job(none, [from(tub, 100)], cutter)))
  _ = finish_job(job_ids[0], [line(mince, 100)], 0)
  order_ids = [1, 2, 3].map(_ => created(order(trim, 100, "grams", client: counter)))
  _ = fill(order_ids[0], [from(tub, 100)])
  _ = created(order(chop, 4, "pieces", client: counter))

  owners_routes = ["/accounts/*", "/cuts/*", "/patterns/*"]
  Customer {
    people: [owner(), cutter, counter],
    refused: owners_routes.flat_map(
      path => [cutter, counter].map(who => (who, "POST PATCH DELETE {path}"))
    )
      + [cutter, counter].map(who => (who, "GET /accounts/*"))
      + [cutter, counter].map(who => (who, "PATCH /lots/:id"))
      + [(cutter, "POST /orders/*"), (cutter, "POST /lots/:id/sales"), (counter, "POST /jobs/*")],
  }
}

// This finds each route by itself, including any that's added later.
test "each route refuses strangers, and staff in the wrong role" {
  set_time_limit(5m)
  access_test.run(with_shop, set_up_staff, [:shared("/*")])
}
