// What the scenes share. Each runs the real server beside an empty database, on a simulated network
// and clock.
import json
import server/db { Schema }
import server/scenarios { Reply, TestClient, anonymous, as_user }
import server/test_db
import ../database
import ../main

pub const password: Str = "a password for tests"

pub fn with_server(scene: fn()) {
  settings: [Str] = ["ADMIN_NAME=admin", "ADMIN_PASSWORD={password}"]
  test_db.run(main.main, database.Migrations.steps, settings: settings, scene)
}

pub fn credentials(name: Str, secret: Str = password) -> Text {
  json.object().put("name", name).put("password", secret).finish()
}

pub fn log_in(name: Str = "admin") -> TestClient {
  as_user(name).with_login(anonymous().post("/login", credentials(name)))
}

pub fn try_to_subscribe(moderator: TestClient, address: Str) -> Reply {
  moderator.post("/subscribers", json.object().put("address", address).finish())
}

// Subscribes NAME@example.com, and returns the subscriber's path.
pub fn subscribe(moderator: TestClient, name: Str) -> Text {
  "/subscribers/{try_to_subscribe(moderator, "{name}@example.com").int_at("id")}"
}

// Returns a subscriber's status and score, as in "active 0".
pub fn standing_of(moderator: TestClient, subscriber: Str) -> Text {
  shown = moderator.get(subscriber)
  "{shown.text_at("status")} {shown.int_at("bounce_score")}"
}
