// What the routes have in common.
import keys
import server/scenarios { anonymous, fill_in_path, served_routes }
import ./fake_relay { FakeRelay }
import ./helpers { log_in, mail_server, review, with_server }

with scenarios, Keys, keys.KeyChecks = helpers.fake_keys(), FakeRelay = fake_relay.new()

// This finds the routes by itself, so it covers those that are added later.
test "a stranger can only log in, and the mail server can only hand in mail" {
  with_server(() => {
    expect served_routes().has(("GET", "/posts/:id"))
    for (method, pattern) in served_routes() {
      if pattern == "/login" or pattern == "/healthz" { continue }
      path = fill_in_path(pattern, ["1"])[0]
      is_for_mail = method == "POST" and pattern is "/inbound" | "/returns"
      wrong_caller = if is_for_mail { log_in() } else { mail_server() }
      expect anonymous().call(method, path, "").status() == 401
      expect wrong_caller.call(method, path, "").status() == 401
    }
  })
}

test "the health check needs no token" {
  with_server(() => expect anonymous().get("/healthz").status() == 200)
}

test "an id that nothing has gets 404" {
  with_server(() => {
    mo = log_in()
    for path in ["/subscribers/99", "/deliveries/99"] { expect mo.get(path).status() == 404 }
    for path in ["/subscribers/99/reinstate", "/posts/99/approve"] {
      expect mo.post(path, "").status() == 404
    }

    expect review(mo, 99, "resend", 1).status() == 404
  })
}

test "a filter that names no status or effect gets 400" {
  with_server(() => {
    mo = log_in()
    for list in ["/posts", "/subscribers", "/deliveries"] {
      expect mo.get("{list}?status=lost").status() == 400
    }

    // That's only the code's name for the effect `none`.
    expect mo.get("/returns?effect=ignored").status() == 400
  })
}
