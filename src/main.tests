// These tests run the real server beside an empty database, on a simulated network and clock.
import json
import keys { FakeKeys }
import server/db { Schema }
import server/scenarios { Reply, TestClient, anonymous, as_user }
import server/test_db

with scenarios

// The test database accepts any client, so its password is empty.
with Keys, KeyChecks = FakeKeys.with_keys([("DATABASE_URL", "".bytes)])

fn with_server(scene: fn()) {
  settings: List<Text> = ["ADMIN_NAME=admin", "ADMIN_PASSWORD={password_of("admin")}"]
  test_db.run(main, database.Migrations.steps, settings: settings, scene)
}

fn password_of(name: Str) -> Text { "the password of {name}" }

fn try_password(name: Str, password: Str) -> Reply {
  anonymous().post("/login", json.object().put("name", name).put("password", password).finish())
}

test "the admin from the settings logs in, but only with their password" {
  with_server(() => {
    expect try_password("admin", password_of("admin")).text_at("name") == "admin"
    expect try_password("admin", "a wrong guess").status() == 401
  })
}
