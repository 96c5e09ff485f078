import keys
import tasks
import server/scenarios { anonymous, fill_in_path, served_routes }
import ./fake_relay { FakeRelay }
import ./helpers { hand_in, log_in, mail_server, new_post, with_server }

with scenarios, Keys, keys.KeyChecks = helpers.fake_keys(), FakeRelay = fake_relay.new()

test "an incoming post is held, and a moderator can read it" {
  with_server(() => {
    (mo, post) = (log_in(), new_post("Lunch"))
    shown = mo.get(post)
    expect shown.text_at("status") == "held" and shown.text_at("subject") == "Lunch"
    expect shown.text_at("sender_address") == "zoe@example.org"
    expect shown.text_at("content.text").trim() == "Hello, all."
    expect mo.get("{post}/message").body.contains("\r\nList-Id: <talk.lists.example>\r\n")

    expect mo.get("/posts?status=held").int_at("items.size") == 1
    expect mo.get("/posts?status=approved").int_at("items.size") == 0
    expect mo.get("/posts/99").status() == 404
  })
}

test "a mail that's handed in twice at once is one post" {
  with_server(() => {
    replies = tasks.map_index(2, i => hand_in("Received: by mx{i}\nFrom: zoe@example.org\n\nHi"))
    expect replies.map(reply => reply.status()).sorted() == [200, 201]
    expect replies[0].int_at("id") == replies[1].int_at("id")
  })
}

test "a mail that can't be read is refused, and not kept" {
  with_server(() => {
    for (mail, code) in [
      ("", "no_single_sender"),
      ("From: a@b.example\nSubject: One\nSubject: Two\n\nHi", "repeated_header"),
      ("From: a@b.example\nContent-Type: multipart/mixed; boundary=x\n\nHi", "malformed"),
    ] {
      reply = hand_in(mail)
      expect reply.status() == 422 and reply.text_at("code") == code
    }

    expect log_in().get("/posts").int_at("items.size") == 0
  })
}

// This finds the routes by itself, so it covers those that are added later.
test "a stranger can only log in, and the mail server can only hand in mail" {
  with_server(() => {
    expect served_routes().has(("GET", "/posts/:id"))
    for (method, pattern) in served_routes() {
      if pattern == "/login" or pattern == "/healthz" { continue }
      path = fill_in_path(pattern, ["1"])[0]
      is_for_mail = method == "POST" and pattern is "/inbound" | "/returns"
      wrong_caller = if is_for_mail { log_in() } else { mail_server() }
      expect anonymous().call(method, path, "").status() == 401
      expect wrong_caller.call(method, path, "").status() == 401
    }
  })
}
