// What the scenes share. Each runs the real server beside an empty database, on a simulated network
// and clock.
import json
import server/db { Schema }
import server/scenarios { Reply, TestClient, anonymous, as_user }
import server/test_db
import ../database
import ../main

pub const password: Str = "a password for tests"

pub fn with_server(scene: fn()) {
  settings: [Str] = ["ADMIN_NAME=admin", "ADMIN_PASSWORD={password}"]
  test_db.run(main.main, database.Migrations.steps, settings: settings, scene)
}

pub fn credentials(name: Str, secret: Str = password) -> Text {
  json.object().put("name", name).put("password", secret).finish()
}

pub fn log_in(name: Str = "admin") -> TestClient {
  as_user(name).with_login(anonymous().post("/login", credentials(name)))
}
