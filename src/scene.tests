// Helpers for tests that run the real server beside an empty database.
import json
import keys { FakeKeys }
import server/db { Schema }
import server/scenarios { Reply, TestClient, as_user }
import server/test_db
import ./database
import ./main

const restorer_token: Str = "the restorer's token for tests"

// The test database accepts any client, so its password is empty.
pub fn fake_keys() -> FakeKeys {
  FakeKeys.with_keys([("DATABASE_URL", "".bytes), ("ADMIN_TOKEN", restorer_token.bytes)])
}

pub fn with_server(scene: fn()) { test_db.run(main.main, database.Migrations.steps, scene) }

fn with_token(name: Str, token: Str) -> TestClient {
  as_user(name).with_header("authorization", "Bearer {token}")
}

pub fn restorer() -> TestClient { with_token("restorer", restorer_token) }

pub fn add_collector(name: Str) -> TestClient {
  body = json.object().text("name", name).text("role", "collector").finish()
  id = restorer().post("/accounts", body).int_at("id")
  with_token(name, restorer().post("/accounts/{id}/token", "").text_at("token"))
}

// Adds a run of a ramp and a flap. On a new server, it's run 1, and they're parts 1 and 2.
pub fn add_run(deposit_percent: Int = 20, title: Str = "Fathom") -> Reply {
  ramp = `{"name":"Ramp","tiers":[{"min_quantity":3,"unit_price":90},{"min_quantity":5,"unit_price":70}]}`
  flap = `{"name":"Flap","tiers":[{"min_quantity":2,"unit_price":12.50}]}`
  body = `{"title":"TITLE","deposit_percent":PERCENT,"parts":[` + ramp + "," + flap + "]}"
  added =
    restorer().post("/runs", body.replace("TITLE", title).replace("PERCENT", "{deposit_percent}"))
  expect added.status() == 201
  added
}
