import json
import keys
import server/scenarios { TestClient, anonymous, as_user, start }
import server/test_db
import ./fake_relay { FakeRelay }
import ./helpers { credentials, log_in, new_post, password, with_server }

with scenarios, Keys, keys.KeyChecks = helpers.fake_keys(), FakeRelay = fake_relay.new()

test "the admin logs in with their password, and no other" {
  with_server(() => {
    expect anonymous().post("/login", credentials("admin")).status() == 200
    expect anonymous().post("/login", credentials("admin", "a wrong guess")).status() == 401
    expect anonymous().post("/login", credentials("nobody")).status() == 401
  })
}

test "only an admin adds and disables moderators" {
  with_server(() => {
    admin = log_in()
    expect anonymous().post("/moderators", credentials("mo")).status() == 401
    id = admin.post("/moderators", credentials("mo")).text_at("id")
    expect admin.post("/moderators", credentials("MO")).status() == 409

    mo = log_in("mo")
    expect mo.get("/moderators").int_at("items.size") == 2
    expect mo.post("/moderators", credentials("eve")).status() == 403
    expect mo.delete("/moderators/{id}").status() == 403

    expect admin.delete("/moderators/{id}").status() == 204
    expect mo.get("/moderators").status() == 401
    expect anonymous().post("/login", credentials("mo")).status() == 403
  })
}

test "a session ends with a new password, or by logging out" {
  with_server(() => {
    before = log_in()
    body = json.object().put("old_password", password).put("new_password", "a better one").finish()
    after = as_user("admin").with_login(before.post("/password", body))
    expect before.get("/moderators").status() == 401
    expect anonymous().post("/login", credentials("admin", "a better one")).status() == 200

    expect after.post("/logout", "").status() == 204
    expect after.get("/moderators").status() == 401
  })
}

fn id_of(name: Str) -> Text {
  found = test_db.rows("select name, id from st_member").first_where(row => row[0] == some(name))
  (found else panic("they have an account"))[1] else panic("it has an id")
}

fn disable(by: TestClient, name: Str) -> Int { by.delete("/moderators/{id_of(name)}").status() }

test "a new admin locks out an earlier one, whose decisions still name them" {
  with_server(() => {
    (admin, post) = (log_in(), new_post("Lunch"))
    expect admin.post("{post}/approve", "").status() == 200

    start(["ADMIN_NAME=second", "ADMIN_PASSWORD=a new password"])
    second = as_user("second")
      .with_login(anonymous().post("/login", credentials("second", "a new password")))
    expect disable(admin, "second") == 403 and disable(second, "second") == 403
    expect disable(second, "admin") == 204
    expect admin.get("/posts").status() == 401
    expect anonymous().post("/login", credentials("admin")).status() == 403
    expect second.get(post).text_at("decided_by") == id_of("admin")

    start(["ADMIN_NAME=admin"])
    for secret in [password, "a new password"] {
      expect anonymous().post("/login", credentials("admin", secret)).status()
        == (if secret == password { 403 } else { 401 })
    }

    start(["ADMIN_NAME=third", "ADMIN_PASSWORD={password}"])
    expect disable(log_in("third"), "second") == 204
  })
}
