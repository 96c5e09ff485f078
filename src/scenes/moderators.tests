import json
import keys
import server/scenarios { anonymous, as_user }
import ./fake_relay { FakeRelay }
import ./helpers { credentials, log_in, password, with_server }

with scenarios, Keys, keys.KeyChecks = helpers.fake_keys(), FakeRelay = fake_relay.new()

test "the admin logs in with their password, and no other" {
  with_server(() => {
    expect anonymous().post("/login", credentials("admin")).status() == 200
    expect anonymous().post("/login", credentials("admin", "a wrong guess")).status() == 401
    expect anonymous().post("/login", credentials("nobody")).status() == 401
  })
}

test "only an admin adds and disables moderators" {
  with_server(() => {
    admin = log_in()
    expect anonymous().post("/moderators", credentials("mo")).status() == 401
    id = admin.post("/moderators", credentials("mo")).text_at("id")
    expect admin.post("/moderators", credentials("MO")).status() == 409

    mo = log_in("mo")
    expect mo.get("/moderators").int_at("items.size") == 2
    expect mo.post("/moderators", credentials("eve")).status() == 403
    expect mo.delete("/moderators/{id}").status() == 403

    expect admin.delete("/moderators/{id}").status() == 204
    expect mo.get("/moderators").status() == 401
    expect anonymous().post("/login", credentials("mo")).status() == 403
  })
}

test "a session ends with a new password, or by logging out" {
  with_server(() => {
    before = log_in()
    body = json.object().put("old_password", password).put("new_password", "a better one").finish()
    after = as_user("admin").with_login(before.post("/password", body))
    expect before.get("/moderators").status() == 401
    expect anonymous().post("/login", credentials("admin", "a better one")).status() == 200

    expect after.post("/logout", "").status() == 204
    expect after.get("/moderators").status() == 401
  })
}
