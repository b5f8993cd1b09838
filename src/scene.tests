// Helpers for tests that run the real server beside an empty database. A module's own names hide
// these in its tests, so batches.tests, for one, has to write `scene.void_batch`.
import json
import keys { FakeKeys }
import server/db { Schema }
import server/scenarios { Reply, TestClient, as_user }
import server/test_db
import ./access { Role }
import ./database
import ./filling { Batch }
import ./main
import ./money { Money }
import ./runs { max_parts }

const restorer_token: Str = "the restorer's token for tests"

// The test database accepts any client, so its password is empty.
pub fn fake_keys() -> FakeKeys {
  FakeKeys.with_keys([("DATABASE_URL", "".bytes), ("ADMIN_TOKEN", restorer_token.bytes)])
}

pub fn with_server(scene: fn()) { test_db.run(main.main, database.Migrations.steps, scene) }

// ## Callers

pub fn with_token(name: Str, token: Str) -> TestClient {
  as_user(name).with_header("authorization", "Bearer {token}")
}

pub fn restorer() -> TestClient { with_token("restorer", restorer_token) }

pub fn add_collector(name: Str) -> TestClient { add_account(name, :collector) }

pub fn add_account(name: Str, role: Role) -> TestClient {
  body = json.object().text("name", name).text("role", role.name).finish()
  id = restorer().post("/accounts", body).int_at("id")
  with_token(name, restorer().post("/accounts/{id}/token", "").text_at("token"))
}

// ## Runs and pledges

// Adds a run of a ramp and a flap. On a new server, it's run 1, and they're parts 1 and 2.
// No test reaches either's last tier, so a top price that needs it is left out at the start.
pub fn add_run(deposit_percent: Int = 20, title: Str = "Fathom") -> Reply {
  ramps =
    `{"name":"Ramp","tiers":[{"min_quantity":3,"unit_price":90},{"min_quantity":5,"unit_price":70},`
      + `{"min_quantity":9000,"unit_price":50}]}`
  flaps = `{"name":"Flap","tiers":[{"min_quantity":2,"unit_price":12.50},`
    + `{"min_quantity":9000,"unit_price":10}]}`
  body = `{"title":"TITLE","deposit_percent":PERCENT,"parts":[` + ramps + "," + flaps + "]}"
  added =
    restorer().post("/runs", body.replace("TITLE", title).replace("PERCENT", "{deposit_percent}"))
  expect added.status() == 201
  added
}

pub const ramp = 1
pub const flap = 2

// One line of a pledge.
pub data Want is json.Json {
  part_id: Int,
  quantity: Int,
  top_price: Money,
  set_number: Int? = none,
}

pub fn want(part_id: Int, quantity: Int, top_price: Money, set_number: Int? = none) -> Want {
  Want { part_id, quantity, top_price, set_number }
}

pub fn pledge(collector: TestClient, lines: [Want], run_id: Int = 1) -> Reply {
  collector.post("/runs/{run_id}/pledges", json.object().put("lines", lines).finish())
}

pub fn withdraw(pledge_id: Int, by: TestClient) -> Reply {
  by.post("/pledges/{pledge_id}/withdraw", "")
}

// ## Money

// A deposit needs no key, and this sends none.
pub fn deposit(pledge_id: Int, amount: Money) -> Reply {
  restorer().post("/pledges/{pledge_id}/deposit", json.object().put("amount", amount).finish())
}

pub fn pay(pledge_id: Int, amount: Money, key: Str) -> Reply {
  record_with_key("payments", pledge_id, amount, key)
}

pub fn refund(pledge_id: Int, amount: Money, key: Str) -> Reply {
  record_with_key("refunds", pledge_id, amount, key)
}

pub fn correct(pledge_id: Int, amount: Money, key: Str) -> Reply {
  record_with_key("corrections", pledge_id, amount, key)
}

fn record_with_key(kind: Str, pledge_id: Int, amount: Money, key: Str) -> Reply {
  body = json.object().put("amount", amount).finish()
  restorer().with_header("idempotency-key", key).post("/pledges/{pledge_id}/{kind}", body)
}

// ## Starting and ending a run

pub fn start(id: Int = 1) -> Reply { restorer().post("/runs/{id}/start", "") }

pub fn start_with(run_sizes: Str, id: Int = 1) -> Reply {
  restorer().post("/runs/{id}/start?run_sizes={run_sizes}", "")
}

pub fn cancel(id: Int = 1) -> Reply { restorer().post("/runs/{id}/cancel", "") }
pub fn close(id: Int = 1) -> Reply { restorer().post("/runs/{id}/close", "") }

// ## Batches, shipments and handovers

pub fn deliver(part_id: Int, batch: Batch, key: Str) -> Reply {
  restorer()
    .with_header("idempotency-key", key)
    .post("/parts/{part_id}/batches", json.encode(batch))
}

pub fn void_batch(part_id: Int, batch_id: Int) -> Reply {
  restorer().post("/parts/{part_id}/batches/{batch_id}/void", "")
}

pub fn set_address(pledge_id: Int, address: Str, by: TestClient = restorer()) -> Reply {
  by.post("/pledges/{pledge_id}/address", json.object().text("address", address).finish())
}

// One line of a shipment.
pub data Packed is json.Json { part_id: Int, quantity: Int }

pub fn packed(part_id: Int, quantity: Int) -> Packed { Packed { part_id, quantity } }

pub const one_ramp = [packed(ramp, 1)]

data ShipmentBody is json.Json { lines: List<Packed>, tracking: Text? }

pub fn ship(pledge_id: Int, lines: [Packed], key: Str, tracking: Text? = none) -> Reply {
  restorer()
    .with_header("idempotency-key", key)
    .post("/pledges/{pledge_id}/shipments", json.encode(ShipmentBody { lines, tracking }))
}

pub fn void_shipment(pledge_id: Int, shipment_id: Int) -> Reply {
  restorer().post("/pledges/{pledge_id}/shipments/{shipment_id}/void", "")
}

pub fn hand_over(pledge_id: Int, collector_id: Int, by: TestClient = restorer()) -> Reply {
  by.post("/pledges/{pledge_id}/handover", json.object().put("collector_id", collector_id).finish())
}

// ## Reading back

pub fn is_refused(reply: Reply, code: Str) -> Bool {
  reply.status() == 409 and reply.text_at("code") == code
}

// Returns one of the amounts on a pledge's statement.
pub fn amount(pledge_id: Int, field: Str) -> Money {
  text = restorer().get("/pledges/{pledge_id}").json_at("money.{field}")
  Money.read(text) else panic("it's an amount")
}

pub fn status_of(pledge_id: Int) -> Text {
  restorer().get("/pledges/{pledge_id}").text_at("status")
}

// Returns one of the counts on a pledge's line, such as "filled".
pub fn count_on(pledge_id: Int, field: Str, line: Int = 0) -> Int {
  restorer().get("/pledges/{pledge_id}").int_at("lines.{line}.{field}")
}

// Returns that count for every pledge, in a scene where each one's first line is for ramps.
pub fn all_ramps(field: Str) -> List<Int> {
  List.filled_by(restorer().get("/pledges").int_at("items.size"), i => count_on(i + 1, field))
}

// Returns the place of a pledge's line, and the pieces ahead of it.
pub fn place_of(collector: TestClient, pledge_id: Int, line: Int = 0) -> (Int, Int)? {
  shown = collector.get("/pledges/{pledge_id}")
  if not shown.json_at("lines.{line}").contains("place") { return none }
  (shown.int_at("lines.{line}.place.number"), shown.int_at("lines.{line}.place.pieces_ahead"))
}

pub fn outstanding() -> Reply { restorer().get("/runs/1/outstanding") }

// ## Scenes to begin from

// Adds a collector who pledges and pays the deposit.
pub fn add_backer(name: Str, lines: [Want], run_id: Int = 1) -> TestClient {
  collector = add_collector(name)
  id = pledge(collector, lines, run_id).int_at("id")
  expect deposit(id, amount(id, "deposit_due")).status() == 200
  collector
}

// Offers ramps at 90 and flaps at 10, and returns Ann, Bo and Cy. Her pledge 1 is for a set of one
// of each, Bo's 2 is for two ramps, and Cy's 3 for one. Their deposits of 24, 40 and 20 have come.
pub fn offer_to_three() -> (TestClient, TestClient, TestClient) {
  ramps = `{"name":"Ramp","tiers":[{"min_quantity":3,"unit_price":90}]}`
  flaps = `{"name":"Flap","tiers":[{"min_quantity":1,"unit_price":10}]}`
  body = `{"title":"Fathom","deposit_percent":20,"parts":[` + ramps + "," + flaps + "]}"
  expect restorer().post("/runs", body).status() == 201

  ann = add_backer("ann", [want(ramp, 1, 100, set_number: 1), want(flap, 1, 20, set_number: 1)])
  (ann, add_backer("bo", [want(ramp, 2, 100)]), add_backer("cy", [want(ramp, 1, 100)]))
}

// Starts that run, of four ramps and one flap, and returns Ann.
pub fn start_three_orders() -> TestClient {
  (ann, _, _) = offer_to_three()
  expect start().status() == 200
  expect [1, 2, 3].map(id => amount(id, "total")) == [100, 180, 90]
  ann
}

// As `start_three_orders`, and each of them has given an address.
pub fn start_addressed_orders() -> TestClient {
  ann = start_three_orders()
  for id in 1..=3 { expect set_address(id, "{id} Elm St").status() == 200 }
  ann
}

// Adds a run of as many parts as the limits allow, each at the highest price.
pub fn add_dearest_run(deposit_percent: Int) -> Reply {
  tiers = `"tiers":[{"min_quantity":1,"unit_price":100000}]`
  parts = List.filled_by(max_parts, i => "\{\"name\":\"{i}\",{tiers}}").join(",")
  restorer().post(
    "/runs",
    "\{\"title\":\"Gold\",\"deposit_percent\":{deposit_percent},\"parts\":[{parts}]}",
  )
}

// The most that can be pledged to that run, which comes to 2 billion.
pub fn dearest_lines() -> List<Want> { List.filled_by(max_parts, i => want(i + 1, 1000, 100_000)) }
