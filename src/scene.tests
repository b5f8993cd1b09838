// Helpers for tests that run the real server beside an empty database.
import json
import keys { FakeKeys }
import server/db { Schema }
import server/scenarios { TestClient, as_user }
import server/test_db
import ./database
import ./main

const restorer_token: Str = "the restorer's token for tests"

// The test database accepts any client, so its password is empty.
pub fn fake_keys() -> FakeKeys {
  FakeKeys.with_keys([("DATABASE_URL", "".bytes), ("ADMIN_TOKEN", restorer_token.bytes)])
}

pub fn with_server(scene: fn()) { test_db.run(main.main, database.Migrations.steps, scene) }

fn with_token(name: Str, token: Str) -> TestClient {
  as_user(name).with_header("authorization", "Bearer {token}")
}

pub fn restorer() -> TestClient { with_token("restorer", restorer_token) }

pub fn add_collector(name: Str) -> TestClient {
  body = json.object().text("name", name).text("role", "collector").finish()
  id = restorer().post("/accounts", body).int_at("id")
  with_token(name, restorer().post("/accounts/{id}/token", "").text_at("token"))
}
