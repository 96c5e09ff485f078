import json
import keys
import sql
import tasks
import server/scenarios { TestClient, anonymous, as_user, fill_in_path, served_routes, start, wait }
import server/test_db
import ./fake_relay { FakeRelay }
import ./helpers { credentials, log_in, new_post, password, steps_before, with_rows, with_server }
import ./plain_sql { execute }

with scenarios, Keys, keys.KeyChecks = helpers.fake_keys(), FakeRelay = fake_relay.new()

test "the admin logs in with their password, and no other" {
  with_server(() => {
    expect anonymous().post("/login", credentials("admin")).status() == 200
    expect anonymous().post("/login", credentials("admin", "a wrong guess")).status() == 401
    expect anonymous().post("/login", credentials("nobody")).status() == 401
  })
}

test "only an admin adds and disables moderators" {
  with_server(() => {
    admin = log_in()
    expect anonymous().post("/moderators", credentials("mo")).status() == 401
    id = admin.post("/moderators", credentials("mo")).text_at("id")
    expect admin.post("/moderators", credentials("MO")).status() == 409

    mo = log_in("mo")
    expect mo.get("/moderators").int_at("items.size") == 2
    expect mo.post("/moderators", credentials("eve")).status() == 403
    expect mo.delete("/moderators/{id}").status() == 403

    expect admin.delete("/moderators/{id}").status() == 204
    expect mo.get("/moderators").status() == 401
    expect anonymous().post("/login", credentials("mo")).status() == 403
  })
}

test "a session ends with a new password, or by logging out" {
  with_server(() => {
    before = log_in()
    body = json.object().put("old_password", password).put("new_password", "a better one").finish()
    after = as_user("admin").with_login(before.post("/password", body))
    expect before.get("/moderators").status() == 401
    expect anonymous().post("/login", credentials("admin", "a better one")).status() == 200

    expect after.post("/logout", "").status() == 204
    expect after.get("/moderators").status() == 401
  })
}

fn id_of(name: Str) -> Text {
  found = test_db.rows("select name, id from st_member").first_where(row => row[0] == some(name))
  (found else panic("they have an account"))[1] else panic("it has an id")
}

fn disable(by: TestClient, name: Str) -> Int { by.delete("/moderators/{id_of(name)}").status() }

test "each admin has a higher role than the last, and a disabled moderator's name stays taken" {
  with_server(() => {
    expect log_in().post("/moderators", credentials("mo")).status() == 201
    start(["ADMIN_NAME=second"])
    second = log_in("second")

    listed = second.get("/moderators")
    is_admin = Map.of([0, 1, 2], at => {
      (listed.text_at("items.{at}.name"), listed.json_at("items.{at}.is_admin"))
    })

    for (name, role) in [("admin", 1), ("second", 2), ("mo", 0)] {
      expect anonymous().post("/login", credentials(name)).int_at("role") == role
      expect is_admin[name] == "{name != "mo"}"
    }

    expect disable(second, "mo") == 204
    expect second.post("/moderators", credentials("mo")).status() == 409
  })
}

test "a new admin locks out an earlier one, whose decisions still name them" {
  with_server(() => {
    (admin, post) = (log_in(), new_post("Lunch"))
    expect admin.post("{post}/approve", "").status() == 200

    start(["ADMIN_NAME=second", "ADMIN_PASSWORD=a new password"])
    second = as_user("second")
      .with_login(anonymous().post("/login", credentials("second", "a new password")))
    expect disable(admin, "second") == 403 and disable(second, "second") == 403
    expect disable(second, "admin") == 204
    expect admin.get("/posts").status() == 401
    expect anonymous().post("/login", credentials("admin")).status() == 403
    expect second.get(post).text_at("decided_by") == id_of("admin")

    start(["ADMIN_NAME=admin"])
    for secret in [password, "a new password"] {
      expect anonymous().post("/login", credentials("admin", secret)).status()
        == (if secret == password { 403 } else { 401 })
    }

    start(["ADMIN_NAME=third", "ADMIN_PASSWORD={password}"])
    expect disable(log_in("third"), "second") == 204
  })
}

// Two admins and a moderator from before admins had ranks. Ids are in order of joining, and rows
// needn't be.
const earlier_rows: Sql = """
  insert into st_member (id, name, login_name, role, stamp) values
    ('m03', 'bob', 'bob', 1, ''), ('m01', 'ann', 'ann', 1, ''), ('m02', 'mo', 'mo', 0, '')
  """

// A password only matches a hash that was made in the same test.
fn share_admins_password() {
  execute("update st_member set stamp = (select stamp from st_member where name = 'admin')")
}

const names: [Str] = ["ann", "mo", "bob", "admin", "cy", "dee"]
type Name = Int where 0 <= it < 6
type Action = restart_as(Name) | try_to_disable(Name, Name)
type Actions = List<Action> where it.size <= 8

fn check_history(actions: [Action]) {
  with_rows([earlier_rows], steps_before(:rank_admins), () => {
    share_admins_password()
    var admins: List<Str> = ["ann", "bob", "admin"], disabled = Set<Text>()
    var clients = Map.of(names[..4], name => (Text(name), log_in(name)))
    for action in actions {
      match action {
        :restart_as(at) => {
          start(["ADMIN_NAME={names[at]}"])
          if not clients.has(names[at]) {
            admins.push(names[at])
            clients[names[at]] = log_in(names[at])
          }
        }
        :try_to_disable(by, whom) => {
          (caller, target) = (names[by], names[whom])
          if not clients.has(target) { continue }
          client = clients.get(caller) else continue
          is_later = admins.find(caller) is some(own) and own > (admins.find(target) else -1)
          status = if disabled.has(caller) { 401 } else if is_later { 204 } else { 403 }
          expect disable(client, target) == status
          if status == 204 { disabled.add(target) }
        }
      }

      for name, client in clients {
        expect client.get("/posts").status() == (if disabled.has(name) { 401 } else { 200 })
      }
    }

    for name, _ in clients {
      expect anonymous().post("/login", credentials(name)).status()
        == (if disabled.has(name) { 403 } else { 200 })
    }

    // Whatever has happened, the newest admin can still get in, and lock everyone else out.
    newest = admins[admins.size - 1]
    for name, _ in clients {
      expect disable(log_in(newest), name) == (if name == newest { 403 } else { 204 })
    }
  })
}

test "an admin can disable just the moderators, and the admins before them" (actions: Actions) {
  check_history(actions)
}

test "that holds for every pair, on a database that had several admins already" {
  by = each(0..6)
  check_history(
    [Action.restart_as(4), :restart_as(5), :restart_as(1), :restart_as(0)]
      + List.filled_by(6, whom => Action.try_to_disable(by, whom))
  )
}

test "two admins try to disable each other at once, and the later one is left" {
  with_server(() => {
    start(["ADMIN_NAME=second"])
    calls = [(log_in(), id_of("second")), (log_in("second"), id_of("admin"))]
    replies = tasks.map(calls, ((by, id)) => by.delete("/moderators/{id}"))
    expect replies[0].status() is 401 | 403 and replies[1].status() == 204
    expect calls.map(call => call.0.get("/posts").status()) == [401, 200]
  })
}

test "a disabled admin can call no route, or finish a call that they'd begun" {
  passwords =
    json.object().put("old_password", password).put("new_password", "a stolen one").finish()
  (path, body) = each(
    ("/moderators", credentials("eve")),
    ("/subscribers", Text(`{"address":"eve@example.com"}`)),
    ("/password", passwords),
  )

  // After a long wait the library checks the session again, and drops a call whose session has
  // ended.
  (time, status) = each((1s, 401), (10s, 503))
  with_server(() => {
    start(["ADMIN_NAME=second"])
    (admin, second) = (log_in(), log_in("second"))
    (begun, _) = tasks.all(
      () => admin.with_slow_body(time).post(path, body),
      () => {
        wait(time / 2)
        expect disable(second, "admin") == 204
      },
    )
    expect begun.status() == status
    expect second.get("/moderators").int_at("items.size") == 2
    expect second.get("/subscribers").int_at("items.size") == 0

    for (method, pattern) in served_routes() {
      if pattern == "/login" or pattern == "/healthz" { continue }
      expect admin.call(method, fill_in_path(pattern, ["1"])[0], "").status() == 401
    }
  })
}
