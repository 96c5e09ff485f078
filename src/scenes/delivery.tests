import keys
import server/scenarios { consistently, kill, move_clock, run_command, start, wait }
import ../post_content { content_of }
import ./fake_relay { FakeRelay, attempts_for }
import ./helpers {
  deliveries_become, hand_in, log_in, new_post, publish, standing_of, subscribe, tag_of,
  with_server,
}

with scenarios, Keys, keys.KeyChecks = helpers.fake_keys(), FakeRelay = fake_relay.new()

const no_such_user: Str = "550 5.1.1 no such user"

test "only an approved post goes out, and each subscriber's copy goes by itself" {
  with_server(() => {
    start(["BOUNCE_ADDRESS=bounces@lists.example"])
    mo = log_in()
    _ = (subscribe(mo, "ann"), subscribe(mo, "bo"), new_post("Held"))
    expect mo.post("{new_post("Spam")}/reject", "").status() == 200
    publish(mo, "Lunch")
    expect deliveries_become("accepted accepted")
    expect consistently(10s, () => FakeRelay.transactions().size == 2)

    for at, name in ["ann", "bo"] {
      sent = attempts_for(name)[0]
      expect sent.recipients.size == 1 and sent.sender == "bounces+{tag_of(at + 1)}@lists.example"
      expect sent.message == mo.get("/posts/3/message").body
    }
  })
}

test "each delivery has its own return address, which is the same on every attempt" {
  with_server(() => {
    mo = log_in()
    for name in ["ann", "bob", "cy"] { _ = subscribe(mo, name) }
    FakeRelay.treat("cy", :answer_message("451 4.3.0 try later"))
    publish(mo, "Lunch")
    expect deliveries_become("accepted accepted waiting")

    FakeRelay.treat("cy", :accept)
    kill()
    start([])
    move_clock(5m)
    expect deliveries_become("accepted accepted accepted")
    expect attempts_for("cy").map(each => copy each.sender)
      == List.filled(2, "talk+{tag_of(3)}@lists.example")
    for sent in FakeRelay.transactions() { expect sent.message == mo.get("/posts/1/message").body }

    publish(mo, "Dinner")
    expect deliveries_become("accepted ".repeat(6).trim())
    expect Set.of(FakeRelay.transactions().map(each => copy each.sender)).size == 6
  })
}

test "a bounce address that's too long for a tag stops the server, even if it's the list's own" {
  with_server(() => {
    kill()
    stopped = run_command("{each("BOUNCE_ADDRESS", "LIST_ADDRESS")}={"a".repeat(32)}@lists.example")
    expect stopped.exit_code == 2 and stopped.stderr.contains("too long to take a tag")
  })
}

test "a deferred copy is tried again after growing gaps, and never changes the score" {
  with_server(() => {
    mo = log_in()
    (ann, _) = (subscribe(mo, "ann"), subscribe(mo, "bo"))
    FakeRelay.treat("ann", :refuse_recipient("452 4.2.2 mailbox full"))
    publish(mo, "Lunch")
    expect deliveries_become("waiting accepted")

    wait(6m)
    shown = mo.get("/deliveries/1")
    expect shown.int_at("attempts") == 2
      and shown.text_at("last_answer") == "452 4.2.2 mailbox full"
    expect standing_of(mo, ann) == "active 0"

    FakeRelay.treat("ann", :accept)
    wait(9m)
    expect deliveries_become("accepted accepted")
    times = attempts_for("ann").map(each => each.at)
    expect times.size == 3
      and 5m <= times[1] - times[0] < 302s
      and 10m <= times[2] - times[1] < 602s
    expect attempts_for("bo").size == 1 and standing_of(mo, ann) == "active 0"
  })
}

test "bounces add up to a suspension, which lasts until a moderator reinstates" {
  with_server(() => {
    mo = log_in()
    (ann, bo) = (subscribe(mo, "ann"), subscribe(mo, "bo"))
    FakeRelay.treat("ann", :refuse_recipient(no_such_user))
    for number, expected in ["active 1", "active 2", "suspended 3", "suspended 3"] {
      publish(mo, "Post {number}")
      wait(3s)
      expect standing_of(mo, ann) == expected
    }

    expect attempts_for("ann").size == 3 and attempts_for("bo").size == 4
    expect standing_of(mo, bo) == "active 0"

    FakeRelay.treat("ann", :accept)
    expect mo.post("{ann}/reinstate", "").int_at("bounce_score") == 0
    publish(mo, "Welcome back")
    wait(3s)
    expect attempts_for("ann").size == 4
  })
}

test "an unknown outcome goes to review, and isn't tried again or scored" {
  with_server(() => {
    mo = log_in()
    ann = subscribe(mo, "ann")
    FakeRelay.treat("ann", :hang_up_after_message)
    publish(mo, "Lunch")
    expect deliveries_become("in_review")

    wait(96h, jumps: 10)
    expect attempts_for("ann").size == 1 and standing_of(mo, ann) == "active 0"
    expect mo.get("/deliveries?status=in_review").text_at("items.0.address") == "ann@example.com"
  })
}

test "a long line doesn't change a post once the moderator has read it" {
  with_server(() => {
    mo = log_in()
    _ = subscribe(mo, "ann")

    // The first line isn't a boundary until it's folded, and then its part has a damaged header.
    body = "--b{" ".repeat(995)}x\n\nBuy pills\n--b\n\nLunch at noon\n--b--\n"
    smuggled = hand_in("From: zoe@example.org\nContent-Type: multipart/mixed; boundary=b\n\n{body}")
    expect smuggled.status() == 422 and smuggled.text_at("code") == "malformed"

    link = "https://example.org/agenda"
    _ = hand_in("From: zoe@example.org\n\n{"word ".repeat(198)}{link}")
    read_by_moderator = mo.get("/posts/1").text_at("content.text")
    expect mo.post("/posts/1/approve", "").status() == 200
    expect deliveries_become("accepted")

    sent = attempts_for("ann")[0].message else panic("it was accepted")
    expect content_of(sent).text == read_by_moderator and sent.contains(link)
  })
}
