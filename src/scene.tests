// Helpers for tests that run the real server beside an empty database.
import json
import keys { FakeKeys }
import server/db { Schema }
import server/scenarios { Reply, TestClient, as_user }
import server/test_db
import ./access { Role }
import ./database
import ./filling { Batch }
import ./main
import ./money { Money }

const restorer_token: Str = "the restorer's token for tests"

// The test database accepts any client, so its password is empty.
pub fn fake_keys() -> FakeKeys {
  FakeKeys.with_keys([("DATABASE_URL", "".bytes), ("ADMIN_TOKEN", restorer_token.bytes)])
}

pub fn with_server(scene: fn()) { test_db.run(main.main, database.Migrations.steps, scene) }

pub fn with_token(name: Str, token: Str) -> TestClient {
  as_user(name).with_header("authorization", "Bearer {token}")
}

pub fn restorer() -> TestClient { with_token("restorer", restorer_token) }

pub fn add_collector(name: Str) -> TestClient { add_account(name, :collector) }

pub fn add_account(name: Str, role: Role) -> TestClient {
  body = json.object().text("name", name).text("role", role.name).finish()
  id = restorer().post("/accounts", body).int_at("id")
  with_token(name, restorer().post("/accounts/{id}/token", "").text_at("token"))
}

// Adds a run of a ramp and a flap. On a new server, it's run 1, and they're parts 1 and 2.
// No test reaches either's last tier, so a top price that needs it is left out at the start.
pub fn add_run(deposit_percent: Int = 20, title: Str = "Fathom") -> Reply {
  ramps =
    `{"name":"Ramp","tiers":[{"min_quantity":3,"unit_price":90},{"min_quantity":5,"unit_price":70},`
      + `{"min_quantity":9000,"unit_price":50}]}`
  flaps = `{"name":"Flap","tiers":[{"min_quantity":2,"unit_price":12.50},`
    + `{"min_quantity":9000,"unit_price":10}]}`
  body = `{"title":"TITLE","deposit_percent":PERCENT,"parts":[` + ramps + "," + flaps + "]}"
  added =
    restorer().post("/runs", body.replace("TITLE", title).replace("PERCENT", "{deposit_percent}"))
  expect added.status() == 201
  added
}

pub const ramp = 1
pub const flap = 2

// One line of a pledge.
pub data Want is json.Json {
  part_id: Int,
  quantity: Int,
  top_price: Money,
  set_number: Int? = none,
}

pub fn want(part_id: Int, quantity: Int, top_price: Money, set_number: Int? = none) -> Want {
  Want { part_id, quantity, top_price, set_number }
}

pub fn pledge(collector: TestClient, lines: [Want], run_id: Int = 1) -> Reply {
  collector.post("/runs/{run_id}/pledges", json.object().put("lines", lines).finish())
}

pub fn withdraw(pledge_id: Int, by: TestClient) -> Reply {
  by.post("/pledges/{pledge_id}/withdraw", "")
}

pub fn is_refused(reply: Reply, code: Str) -> Bool {
  reply.status() == 409 and reply.text_at("code") == code
}

// A deposit needs no key, and this sends none.
pub fn deposit(pledge_id: Int, amount: Money) -> Reply {
  restorer().post("/pledges/{pledge_id}/deposit", json.object().put("amount", amount).finish())
}

pub fn pay(pledge_id: Int, amount: Money, key: Str) -> Reply {
  record_with_key("payments", pledge_id, amount, key)
}

pub fn refund(pledge_id: Int, amount: Money, key: Str) -> Reply {
  record_with_key("refunds", pledge_id, amount, key)
}

pub fn correct(pledge_id: Int, amount: Money, key: Str) -> Reply {
  record_with_key("corrections", pledge_id, amount, key)
}

fn record_with_key(kind: Str, pledge_id: Int, amount: Money, key: Str) -> Reply {
  body = json.object().put("amount", amount).finish()
  restorer().with_header("idempotency-key", key).post("/pledges/{pledge_id}/{kind}", body)
}

// Returns one of the amounts on a pledge's statement.
pub fn amount(pledge_id: Int, field: Str) -> Money {
  text = restorer().get("/pledges/{pledge_id}").json_at("money.{field}")
  Money.read(text) else panic("it's an amount")
}

pub fn status_of(pledge_id: Int) -> Text {
  restorer().get("/pledges/{pledge_id}").text_at("status")
}

// Adds a collector who pledges and pays the deposit.
pub fn add_backer(name: Str, lines: [Want], run_id: Int = 1) -> TestClient {
  collector = add_collector(name)
  id = pledge(collector, lines, run_id).int_at("id")
  expect deposit(id, amount(id, "deposit_due")).status() == 200
  collector
}

pub fn start(id: Int = 1) -> Reply { restorer().post("/runs/{id}/start", "") }

pub fn start_with(run_sizes: Str, id: Int = 1) -> Reply {
  restorer().post("/runs/{id}/start?run_sizes={run_sizes}", "")
}

// Offers ramps at 90 and flaps at 10, and returns Ann, Bo and Cy. Her pledge 1 is for a set of one
// of each, Bo's 2 is for two ramps, and Cy's 3 for one. Their deposits of 24, 40 and 20 have come.
pub fn offer_to_three() -> (TestClient, TestClient, TestClient) {
  ramps = `{"name":"Ramp","tiers":[{"min_quantity":3,"unit_price":90}]}`
  flaps = `{"name":"Flap","tiers":[{"min_quantity":1,"unit_price":10}]}`
  body = `{"title":"Fathom","deposit_percent":20,"parts":[` + ramps + "," + flaps + "]}"
  expect restorer().post("/runs", body).status() == 201

  ann = add_backer("ann", [want(ramp, 1, 100, set_number: 1), want(flap, 1, 20, set_number: 1)])
  (ann, add_backer("bo", [want(ramp, 2, 100)]), add_backer("cy", [want(ramp, 1, 100)]))
}

// Starts that run, of four ramps and one flap, and returns Ann.
pub fn start_three_orders() -> TestClient {
  (ann, _, _) = offer_to_three()
  expect start().status() == 200
  expect [1, 2, 3].map(id => amount(id, "total")) == [100, 180, 90]
  ann
}

pub fn deliver(part_id: Int, batch: Batch, key: Str) -> Reply {
  restorer()
    .with_header("idempotency-key", key)
    .post("/parts/{part_id}/batches", json.encode(batch))
}

pub fn void_batch(part_id: Int, batch_id: Int) -> Reply {
  restorer().post("/parts/{part_id}/batches/{batch_id}/void", "")
}

pub fn cancel(id: Int = 1) -> Reply { restorer().post("/runs/{id}/cancel", "") }
pub fn close(id: Int = 1) -> Reply { restorer().post("/runs/{id}/close", "") }

pub fn set_address(pledge_id: Int, address: Str, by: TestClient = restorer()) -> Reply {
  by.post("/pledges/{pledge_id}/address", json.object().text("address", address).finish())
}

// As `start_three_orders`, and each of them has given an address.
pub fn start_addressed_orders() -> TestClient {
  ann = start_three_orders()
  for id in 1..=3 { expect set_address(id, "{id} Elm St").status() == 200 }
  ann
}

// One line of a shipment.
pub data Packed is json.Json { part_id: Int, quantity: Int }

pub fn packed(part_id: Int, quantity: Int) -> Packed { Packed { part_id, quantity } }

data ShipmentBody is json.Json { lines: List<Packed>, tracking: Text? }

pub fn ship(pledge_id: Int, lines: [Packed], key: Str, tracking: Text? = none) -> Reply {
  restorer()
    .with_header("idempotency-key", key)
    .post("/pledges/{pledge_id}/shipments", json.encode(ShipmentBody { lines, tracking }))
}

pub fn void_shipment(pledge_id: Int, shipment_id: Int) -> Reply {
  restorer().post("/pledges/{pledge_id}/shipments/{shipment_id}/void", "")
}

pub fn hand_over(pledge_id: Int, collector_id: Int, by: TestClient = restorer()) -> Reply {
  by.post("/pledges/{pledge_id}/handover", json.object().put("collector_id", collector_id).finish())
}
