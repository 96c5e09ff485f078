// Mail that comes back to a copy's return address.
import keys
import sql
import tasks
import server/scenarios { TestClient, becomes_true, consistently, kill, move_clock, start, wait }
import server/test_db
import ./fake_relay { FakeRelay, attempts_for }
import ./helpers {
  deliveries_become, delivery_statuses, hand_back, log_in, mail_server, names, publish, report_of,
  review, standings, standing_of, start_list, steps_before, subscribe, treat_all, with_rows,
  with_server,
}

with scenarios, Keys, keys.KeyChecks = helpers.fake_keys(), FakeRelay = fake_relay.new()

// The envelope sender that the relay saw on one of someone's attempts.
fn address_of(name: Str, attempt: Int = 0) -> Text { attempts_for(name)[attempt].sender }

// Hands back a new mail, and returns its effect.
fn effect_of(to: Str, mail: Str = report_of("5.1.1")) -> Text {
  reply = hand_back(to, mail)
  expect reply.status() == 201
  reply.text_at("effect")
}

// Publishes posts one after another, so that they reach everyone in order.
fn send_posts(mo: TestClient, count: Int) {
  for _ in 0..count {
    publish(mo, "Post {FakeRelay.transactions().size}")
    wait(2s)
  }
}

fn count_of(mo: TestClient, path: Str) -> Int { mo.get(path).int_at("items.size") }

test "a report bounces its copy once, even after a restart, and is kept and not posted" {
  with_server(() => {
    mo = start_list()
    send_posts(mo, 1)
    kill()
    start([])

    first = hand_back(address_of("ann").upper_ascii(), report_of("5.1.1"))
    expect first.status() == 201 and first.text_at("effect") == "bounced"
    expect first.int_at("delivery_id") == 1 and first.is_time_near("received_at", 0s)
    expect delivery_statuses() == "bounced accepted accepted"
    expect mo.get("/deliveries/1").text_at("last_answer") == "5.1.1"
    expect standings(mo) == "active 1, active 0, active 0"

    again = hand_back(address_of("ann"), report_of("5.1.1"))
    expect again.status() == 200 and again.body == first.body
    expect effect_of(address_of("ann"), report_of("5.1.1").replace("Sorry.", "So sorry.")) == "none"
    expect standings(mo) == "active 1, active 0, active 0"
    expect review(mo, 1, each("resend", "confirm", "drop"), 1).status() == 409

    expect count_of(mo, "/returns") == 2 and count_of(mo, "/posts") == 1
    expect mo.get("/returns?effect=bounced&delivery_id=1").json_at("items") == "[{first.body}]"
    expect count_of(mo, "/returns?effect=none") == 1 and count_of(mo, "/returns?delivery_id=2") == 0
    expect mo.get("/returns/{first.int_at("id")}/message").body == report_of("5.1.1")
    expect mo.get("/returns/99/message").status() == 404
  })
}

test "three reports suspend a subscriber, whose waiting copy is then skipped" {
  with_server(() => {
    mo = start_list()
    send_posts(mo, 3)
    FakeRelay.treat("bob", :refuse_recipient("450 4.2.0 greylisted"))
    send_posts(mo, 1)

    for attempt, mail in [
      report_of("5.1.1 (bad mailbox)"),
      report_of("5.2.2").replace("Action: failed", "ACTION: Failed"),
      report_of("5.0.0\nDiagnostic-Code: smtp; 550 5.1.1 User unknown"),
    ] {
      expect effect_of(address_of("bob", attempt), mail) == "bounced"
    }

    expect standings(mo) == "active 0, suspended 3, active 0"
    expect mo.get("/deliveries/8").text_at("last_answer") == "5.1.1 smtp; 550 5.1.1 User unknown"
    move_clock(5m)
    expect deliveries_become("{"accepted bounced accepted ".repeat(3)}accepted skipped accepted")
    expect attempts_for("bob").size == 4
  })
}

fn report_with(action: Str, status: Str) -> Text {
  report_of(status).replace("Action: failed", "Action: {action}")
}

test "a report with a comment in its Action or Status is scored" {
  with_server(() => {
    mo = start_list()
    send_posts(mo, 1)
    for i, (name, action, status) in [
      ("ann", "failed (bad mailbox)", "5.1.1"),
      ("bob", "failed", "5.1.1(bad mailbox)"),
      ("cy", "(it (really) has) failed", "(no such user) 5.1.1"),
    ] {
      expect effect_of(address_of(name), report_with(action, status)) == "bounced"
      expect mo.get("/deliveries/{i + 1}").text_at("last_answer") == "5.1.1"
    }

    expect standings(mo) == "active 1, active 1, active 1"
  })
}

test "what a comment says costs nobody a point" {
  with_server(() => {
    mo = log_in()
    dee = subscribe(mo, "dee")
    send_posts(mo, 1)
    expect effect_of(address_of("dee"), report_with("(failed)", "5.1.1")) == "unread"
    expect effect_of(address_of("dee"), report_with("delayed (not failed)", "4.4.1")) == "none"
    expect effect_of(address_of("dee"), report_with("failed", "5.7.1 (5.1.1)")) == "returned"
    expect standing_of(mo, dee) == "active 0"
  })
}

test "any other failure is returned, which costs no point and is final" {
  with_server(() => {
    mo = start_list()
    send_posts(mo, 4)
    for attempt, status in [
      "5.7.26",
      "4.4.7",
      "5.0.0\nDiagnostic-Code: smtp; 550 unknown user",
      "5.7.1\nDiagnostic-Code: smtp; 550 5.1.1 User unknown",
    ] {
      expect effect_of(address_of("ann", attempt), report_of(status)) == "returned"
      listed = mo.get("/deliveries?status=returned")
      expect listed.int_at("items.size") == attempt + 1
      expect listed.text_at("items.{attempt}.last_answer")
        == status.replace("\nDiagnostic-Code:", "")
      for decision in ["resend", "confirm", "drop"] {
        expect review(mo, listed.int_at("items.{attempt}.id"), decision, 1).status() == 409
      }
    }

    expect effect_of(address_of("ann")) == "none"
    expect mo.get("/deliveries/1").text_at("last_answer") == "5.7.26"
    expect standings(mo) == "active 0, active 0, active 0"
    move_clock(96h)
    expect consistently(5s, () => attempts_for("ann").size == 4)
    expect delivery_statuses() == "returned accepted accepted ".repeat(4).trim()
  })
}

test "a delay or a mail that isn't a report changes nothing, but a report that's cut short does" {
  with_server(() => {
    mo = start_list()
    send_posts(mo, 1)
    (to, before) = (address_of("ann"), mo.get("/deliveries/1").body)
    expect effect_of(to, report_of("4.4.1").replace("failed", "delayed")) == "none"

    forward = "Content-Type: multipart/mixed; boundary=f\n\n--f\nContent-Type: message/rfc822\n\n"
    for mail in [
      "From: ann@example.com\nSubject: Out of office\n\n550 5.1.1\n",
      "From: ann@example.com\n{forward}{report_of("5.1.1")}--f--\n",
      report_of("5.1.1").replace("Status: 5.1.1\n", ""),
      "not a mail",
      "",
    ] {
      expect effect_of(to, mail) == "unread"
    }

    expect mo.get("/deliveries/1").body == before and count_of(mo, "/posts") == 1
    expect standings(mo) == "active 0, active 0, active 0"

    post = "From: zoe@example.org\nContent-Type: multipart/mixed; boundary=b\n\n--b\n\nHello"
    enclosed = "--rep\nContent-Type: message/rfc822\n\n{post}{each("\n--rep--", "")}"
    expect effect_of(to, report_of("5.1.1").replace("--rep--", enclosed)) == "bounced"
  })
}

test "a report whose status part is a message/global-delivery-status isn't read" {
  with_server(() => {
    mo = log_in()
    ann = subscribe(mo, "ann")
    send_posts(mo, 1)
    global = report_of("5.1.1").replace("message/delivery-status", "message/global-delivery-status")
    expect effect_of(address_of("ann"), global) == "unread"
    expect delivery_statuses() == "accepted" and standing_of(mo, ann) == "active 0"

    expect effect_of(address_of("ann"), report_of("5.1.1")) == "bounced"
    expect delivery_statuses() == "bounced" and standing_of(mo, ann) == "active 1"
  })
}

test "only the tag picks the delivery" {
  with_server(() => {
    mo = start_list()
    send_posts(mo, 1)
    expect effect_of(address_of("ann"), report_of("5.1.1").replace("ann@", "bob@")) == "bounced"

    to_cy = address_of("cy")
    changed = "talk+{if to_cy[5] == '0' { "1" } else { "0" }}{to_cy[6..]}"
    for to in ["talk@lists.example", changed] { expect effect_of(to) == "unmatched" }
    unmatched = mo.get("/returns?effect=unmatched")
    expect unmatched.int_at("items.size") == 2 and not unmatched.contains("delivery_id")
    expect hand_back(changed, report_of("5.1.1")).status() == 200
    expect effect_of("talk+\0é@lists.example", "not a mail") == "unmatched"

    path = "/returns?to={to_cy.percent_encode()}"
    expect mo.post(path, report_of("5.1.1")).status() == 401
    expect mail_server().get("/returns").status() == 401
    expect mail_server().post(each("/returns", "/returns?to="), report_of("5.1.1")).status() == 400
    expect standings(mo) == "active 1, active 0, active 0" and count_of(mo, "/returns") == 4
  })
}

test "a report settles a copy that's in review, confirmed or dropped" {
  with_server(() => {
    mo = start_list()
    treat_all(:hang_up_after_message)
    send_posts(mo, 1)
    expect review(mo, 2, "confirm", 1).status() == 200 and review(mo, 3, "drop", 1).status() == 200

    for name in ["ann", "bob"] { expect effect_of(address_of(name)) == "bounced" }
    expect effect_of(address_of("cy"), report_of("5.7.1")) == "returned"
    expect delivery_statuses() == "bounced bounced returned"
    expect standings(mo) == "active 1, active 1, active 0"
    expect count_of(mo, "/deliveries?status=in_review") == 0
  })
}

test "a report waits for the relay's answer, and does nothing unless the relay took the copy" {
  with_server(() => {
    mo = start_list()
    FakeRelay.treat("ann", :answer_late(10s, "250 queued"))
    FakeRelay.treat("bob", :refuse_recipient("550 5.1.1 User unknown"))
    FakeRelay.treat("cy", :refuse_recipient("450 4.2.0 greylisted"))
    send_posts(mo, 1)
    expect delivery_statuses() == "sending bounced waiting"
    expect hand_back(address_of("ann"), each(report_of("5.1.1"), "not a mail")).status() == 409
    expect count_of(mo, "/returns") == 0

    expect deliveries_become("accepted bounced waiting")
    expect effect_of(address_of("ann")) == "bounced"
    for name in ["bob", "cy"] { expect effect_of(address_of(name)) == "none" }
    expect delivery_statuses() == "bounced bounced waiting"
    expect standings(mo) == "active 1, active 1, active 0"

    // The report on Cy's copy is still a repeat during his next attempt, and after it.
    FakeRelay.treat("cy", :answer_late(10s, "250 queued"))
    move_clock(5m)
    for status in ["sending", "accepted"] {
      expect deliveries_become("bounced bounced {status}", 20s)
      again = hand_back(address_of("cy"), report_of("5.1.1"))
      expect again.status() == 200 and again.text_at("effect") == "none"
    }
  })
}

test "a report on a copy from before a reinstatement adds no point" {
  with_server(() => {
    mo = start_list()
    send_posts(mo, 5)
    for attempt in 0..4 { expect effect_of(address_of("cy", attempt)) == "bounced" }
    expect standings(mo) == "active 0, active 0, suspended 4"

    expect mo.post("/subscribers/3/reinstate", "").status() == 200
    expect effect_of(address_of("cy", 4)) == "bounced"
    expect delivery_statuses() == "accepted accepted bounced ".repeat(5).trim()
    expect standings(mo) == "active 0, active 0, active 0"

    send_posts(mo, 1)
    expect effect_of(address_of("cy", 5)) == "bounced"
    expect standings(mo) == "active 0, active 0, active 1"
  })
}

test "what counts is when the last attempt began, and not the first one or the answer" {
  with_server(() => {
    mo = start_list()
    FakeRelay.treat("ann", :answer_late(10s, "250 queued"))
    FakeRelay.treat("bob", :refuse_recipient("450 4.2.0 greylisted"))
    FakeRelay.treat("cy", :hang_up_after_message)
    send_posts(mo, 1)
    expect delivery_statuses() == "sending waiting in_review"
    for id in 1..=3 {
      expect mo.delete("/subscribers/{id}").status() == 204
      expect mo.post("/subscribers/{id}/reinstate", "").status() == 200
    }

    expect review(mo, 3, "confirm", 1).status() == 200
    expect deliveries_become("accepted waiting confirmed")
    FakeRelay.treat("bob", :accept)
    move_clock(5m)
    expect deliveries_become("accepted accepted confirmed")
    for name in names { expect effect_of(address_of(name)) == "bounced" }
    expect standings(mo) == "active 0, active 1, active 0"
  })
}

test "a mail that's handed in twice at once is kept once, whether or not its tag is known" {
  with_server(() => {
    mo = start_list()
    send_posts(mo, 1)
    (to, score) = each((address_of("ann"), 1), ("talk@lists.example", 0))
    replies = simulate(only: [], () => tasks.map_index(2, _ => hand_back(to, report_of("5.1.1"))))
    expect replies.map(reply => reply.status()).sorted() == [200, 201]
    expect replies[0].body == replies[1].body and count_of(mo, "/returns") == 1
    expect standings(mo) == "active {score}, active 0, active 0"
  })
}

test "reports that come at once cost one point for each copy" {
  with_server(() => {
    mo = start_list()
    send_posts(mo, 2)
    effects = simulate(only: [], () => tasks.map_index(4, i => {
      effect_of(address_of("ann", i / 2), report_of("5.1.1 ({i})"))
    }))

    expect effects.sorted() == ["bounced", "bounced", "none", "none"]
    expect standings(mo) == "active 2, active 0, active 0"
  })
}

test "a report that races with a resend either stops it or has no effect" {
  with_server(() => {
    mo = start_list()
    FakeRelay.treat("ann", :hang_up_after_message)
    send_posts(mo, 1)
    FakeRelay.treat("ann", :refuse_recipient("550 5.1.1 User unknown"))
    replies = simulate(only: [], () => tasks.map_index(2, i => {
      if i == 0 {
        review(mo, 1, "resend", 1)
      } else {
        hand_back(address_of("ann"), report_of("5.1.1"))
      }
    }))

    is_stopped = replies[1].contains("bounced")
    expect replies[0].status() == (if is_stopped { 409 } else { 200 })
    wait(3s)
    expect attempts_for("ann").size == (if is_stopped { 1 } else { 2 })
    expect delivery_statuses() == "bounced accepted accepted"
    expect standings(mo) == "active 1, active 0, active 0"
  })
}

test "a report that races with a reinstatement leaves no point, whichever comes first" {
  with_server(() => {
    mo = start_list()
    send_posts(mo, 1)
    expect mo.delete("/subscribers/1").status() == 204
    simulate(only: [], () => tasks.each_index(2, i => if i == 0 {
      expect mo.post("/subscribers/1/reinstate", "").status() == 200
    } else {
      expect effect_of(address_of("ann")) == "bounced"
    }))

    expect standings(mo) == "active 0, active 0, active 0"
  })
}

// A build from before tags had one of Ann's copies bounce, reinstated her, and tried two more.
const earlier_rows: Sql = """
  insert into st_member (id, name, stamp) values ('mo', 'mo', '1');
  insert into subscriber (address) values ('ann@example.com');
  insert into post (fingerprint, status, decided_by, sender_name, sender_address, subject, message)
    select n, 'approved', 'mo', '', '', '', 'Hello' from generate_series(1, 3) n;
  insert into delivery (post_id, subscriber_id) select id, 1 from post;
  update delivery set status = 'sending', attempts = 1 where id = 1;
  do $$ begin
    update delivery set status = 'bounced', due_at = null where id = 1;
    update subscriber set status = 'suspended', bounce_score = 1;
  end $$;
  update subscriber set status = 'active', bounce_score = 0, forgiven_bounces = 1,
    reinstatements = 1, reinstated_by = 'mo';
  update delivery set status = 'sending', attempts = 1 where id = 2;
  update delivery set status = 'accepted', due_at = null where id = 2;
  update delivery set status = 'sending', attempts = 1 where id = 3;
  update delivery set status = 'waiting', deferrals = 1 where id = 3
  """

test "a delivery from before tags stays as it is, and gets one if it's tried again" {
  with_rows([earlier_rows], steps_before(:add_delivery_tag), () => {
    mo = log_in()
    expect deliveries_become("bounced accepted accepted")
    expect test_db.rows("select id from delivery where tag is not null") == [["3"]]
    expect effect_of(each("talk@lists.example", "talk+@lists.example")) == "unmatched"
    expect standing_of(mo, "/subscribers/1") == "active 0"

    expect effect_of(address_of("ann")) == "bounced"
    expect delivery_statuses() == "bounced accepted bounced"
    expect standing_of(mo, "/subscribers/1") == "active 1"
  })
}
