// What the scenes share. Each runs the real server beside an empty database, on a simulated network
// and clock.
import json
import keys { FakeKeys }
import sql
import server/db { Schema }
import server/scenarios { Reply, TestClient, anonymous, as_user, becomes_true, move_clock }
import server/test_db
import ../database
import ../main
import ./fake_relay { Behavior, FakeRelay, attempts_for }

pub const password: Str = "a password for tests"
const inbound_token: Str = "the mail server's token for tests"

// The test database accepts any client, so its password is empty.
pub fn fake_keys() -> FakeKeys {
  FakeKeys.with_keys([("DATABASE_URL", "".bytes), ("INBOUND_TOKEN", inbound_token.bytes)])
}

pub fn with_server(scene: fn()) { with_rows([], scene: scene) }

// The migrations that scenes upgrade from just before. The library keeps a step's name to itself,
// so scenes/database.tests checks these positions against the database.
pub table Migration           | position: Int {
  add_reviewed_attempt        | 14
  review_needs_a_moderator_v2 | 28
  add_delivery_tag            | 32
  rank_admins                 | 49
}

pub fn steps_before(migration: Migration) -> List<db.Step> {
  copy database.Migrations.steps[..migration.position]
}

// The database starts with these migrations and rows, and the server runs any later migrations.
pub fn with_rows(inserts: [Sql], steps: [db.Step] = database.Migrations.steps, scene: fn()) {
  settings: [Str] = [
    "ADMIN_NAME=admin",
    "ADMIN_PASSWORD={password}",
    "LIST_ADDRESS=talk@lists.example",
    "SMTP={fake_relay.address}",
  ]
  test_db.run(
    main.main,
    steps,
    settings: settings,
    inserts: inserts,
    beside: fake_relay.serve,
    scene,
  )
}

pub fn credentials(name: Str, secret: Str = password) -> Text {
  json.object().put("name", name).put("password", secret).finish()
}

pub fn log_in(name: Str = "admin") -> TestClient {
  as_user(name).with_login(anonymous().post("/login", credentials(name)))
}

pub fn try_to_subscribe(moderator: TestClient, address: Str) -> Reply {
  moderator.post("/subscribers", json.object().put("address", address).finish())
}

// Subscribes NAME@example.com, and returns the subscriber's path.
pub fn subscribe(moderator: TestClient, name: Str) -> Text {
  "/subscribers/{try_to_subscribe(moderator, "{name}@example.com").int_at("id")}"
}

// Returns a subscriber's status and score, as in "active 0".
pub fn standing_of(moderator: TestClient, subscriber: Str) -> Text {
  shown = moderator.get(subscriber)
  "{shown.text_at("status")} {shown.int_at("bounce_score")}"
}

pub const names: [Str] = ["ann", "bob", "cy"]

// Subscribes Ann, Bob and Cy, and returns a moderator.
pub fn start_list() -> TestClient {
  mo = log_in()
  for name in names { _ = subscribe(mo, name) }
  mo
}

pub fn treat_all(behavior: Behavior) {
  for name in names { FakeRelay.treat(name, behavior) }
}

pub fn standings(mo: TestClient) -> Text {
  [1, 2, 3].map(id => standing_of(mo, "/subscribers/{id}")).join(", ")
}

pub fn mail_server() -> TestClient {
  as_user("mail server").with_header("authorization", "Bearer {inbound_token}")
}

pub fn hand_in(mail: [u8]) -> Reply {
  mail_server()
    .with_header("content-type", "message/rfc822")
    .call_with_bytes("POST", "/inbound", mail)
}

pub fn hand_back(to: Str, mail: Str) -> Reply {
  mail_server()
    .with_header("content-type", "message/rfc822")
    .post("/returns?to={to.percent_encode()}", mail)
}

// Returns a report about Ann. More fields may follow the status.
pub fn report_of(status: Str) -> Text {
  """
    From: MAILER-DAEMON@relay.example
    Subject: Undelivered Mail Returned to Sender
    Content-Type: multipart/report; report-type=delivery-status; boundary=rep

    --rep
    Content-Type: text/plain

    Sorry.
    --rep
    Content-Type: message/delivery-status

    Reporting-MTA: dns; relay.example

    Final-Recipient: rfc822; ann@example.com
    Action: failed
    Status: {status}

    --rep--

    """
}

// Hands in a mail with this subject, and returns the post's path.
pub fn new_post(subject: Str) -> Text {
  mail = "From: Zoe <zoe@example.org>\nCc: cc@example.org\nSubject: {subject}\n\nHello, all.\n"
  "/posts/{hand_in(mail).int_at("id")}"
}

// Hands in a mail with this subject and approves it.
pub fn publish(moderator: TestClient, subject: Str) {
  expect moderator.post("{new_post(subject)}/approve", "").status() == 200
}

pub fn review(moderator: TestClient, id: Int, decision: Str, attempts: Int) -> Reply {
  body = json.object().put("decision", decision).put("attempts", attempts).finish()
  moderator.post("/deliveries/{id}/review", body)
}

// Returns each delivery's status, in order of their posts and then of their subscribers.
pub fn delivery_statuses() -> Text {
  test_db.rows("select status from delivery order by id").map(row => row[0] else "").join(" ")
}

pub fn deliveries_become(statuses: Str, time: Duration = 10s) -> Bool {
  becomes_true(time, () => delivery_statuses() == statuses)
}

// Lets the last delivery, which the relay keeps deferring, use up its eleven tries. It's to `name`,
// and `others` are the statuses of the deliveries before it.
pub fn run_out_of_tries(name: Str, others: Str = "") {
  for tries in 1..=11 {
    expect becomes_true(10s, () => attempts_for(name).size == tries)
    status = if tries < 11 { "waiting" } else { "given_up" }
    expect deliveries_become("{others} {status}".trim())
    move_clock(48h)
  }
}

pub fn tag_of(delivery: Int) -> Text {
  test_db.rows("select tag from delivery order by id")[delivery - 1][0] else panic("it was tried")
}
