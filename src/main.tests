// These tests run the real server beside an empty database, on a simulated network and clock.
import json
import keys { FakeKeys }
import server/db { Schema }
import server/scenarios { TestClient, anonymous, as_user }
import server/test_db

with scenarios

// The test database accepts any client, so its password is empty.
with Keys, KeyChecks = FakeKeys.with_keys([("DATABASE_URL", "".bytes)])

fn with_server(scene: fn()) { test_db.run(main, database.Migrations.steps, scene) }

fn login_body(name: Str) -> Text {
  json.object().text("name", name).text("password", "{name}'s password").finish()
}

fn sign_up(name: Str) -> TestClient {
  as_user(name).with_login(anonymous().post("/signup", login_body(name)))
}

test "someone who has signed up can open a shop" {
  with_server(() => {
    opened = sign_up("ann").post("/shops", `{"name":"Ann's"}`)
    expect opened.status() == 201 and opened.text_at("name") == "Ann's"
    expect anonymous().post("/shops", `{"name":"Nobody's"}`).status() == 401
  })
}
