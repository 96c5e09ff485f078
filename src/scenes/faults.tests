// The rules have to hold through races, restarts and outages.
import keys
import sim { FaultKind }
import tasks
import server/scenarios { becomes_true, kill, move_clock, send_sigterm, set_peer, start, wait }
import server/test_db
import ./fake_relay { FakeRelay, attempts_for }
import ./helpers {
  deliveries_become, delivery_statuses, hand_back, log_in, new_post, publish, report_of, review,
  standing_of, subscribe, with_server,
}

with scenarios, Keys, keys.KeyChecks = helpers.fake_keys(), FakeRelay = fake_relay.new()

test "when many posts are approved at once, none is sent after the one that suspends" {
  with_server(() => {
    mo = log_in()
    ann = subscribe(mo, "ann")
    FakeRelay.treat("ann", :answer_late(1s, "550 5.1.1 no such user"))
    tasks.each_index(5, i => publish(mo, "Post {i}"))

    ended = ["bounced", "bounced", "bounced", "skipped", "skipped"]
    expect becomes_true(30s, () => delivery_statuses().words().list().sorted() == ended)
    expect attempts_for("ann").size == 3 and standing_of(mo, ann) == "suspended 3"
  })
}

test "a deferred copy isn't sent to someone who has since left, or is over a lowered threshold" {
  with_server(() => {
    mo = log_in()
    (ann, bo) = (subscribe(mo, "ann"), subscribe(mo, "bo"))
    FakeRelay.treat("bo", :refuse_recipient("550 5.1.1 no such user"))
    publish(mo, "First")
    expect deliveries_become("accepted bounced")
    for name in ["ann", "bo"] {
      FakeRelay.treat(name, :refuse_recipient("450 4.2.0 greylisted"))
    }

    publish(mo, "Second")
    expect becomes_true(10s, () => FakeRelay.transactions().size == 4)

    expect mo.delete(ann).status() == 204
    start(["BOUNCE_THRESHOLD=1"])
    move_clock(5m)
    expect deliveries_become("accepted bounced skipped skipped")
    expect FakeRelay.transactions().size == 4 and standing_of(mo, bo) == "suspended 1"
  })
}

test "a bounce that races with leaving and being reinstated is counted once, or forgiven" {
  with_server(() => {
    mo = log_in()
    ann = subscribe(mo, "ann")
    FakeRelay.treat("ann", :answer_late(1s, "550 5.1.1 no such user"))
    publish(mo, "Lunch")
    expect becomes_true(5s, () => attempts_for("ann").size == 1)
    expect mo.delete(ann).status() == 204

    // The relay's answer comes before, during or after the two requests.
    wait(attempts_for("ann")[0].at + 1s - Clock.now() + 20ms * each(-4..=4))
    statuses = tasks.map_index(2, _ => mo.post("{ann}/reinstate", "").status())
    expect statuses.sorted() == [200, 409] and deliveries_become("bounced")

    scored = test_db.rows("select bounce_score + forgiven_bounces, reinstatements from subscriber")
    expect scored == [["1", "1"]] and standing_of(mo, ann).starts_with("active")
  })
}

// Starts a delivery to ann, and returns while the relay has the message and hasn't answered.
fn begin_slow_delivery() {
  mo = log_in()
  _ = subscribe(mo, "ann")
  FakeRelay.treat("ann", :answer_late(10s, "250 queued"))
  publish(mo, "Lunch")
  expect becomes_true(5s, () => attempts_for("ann").size == 1)
}

test "an attempt that a crash cuts short goes to review, and doesn't hold up the next post" {
  with_server(() => {
    begin_slow_delivery()
    kill()
    start([])
    publish(log_in(), "Dinner")
    expect deliveries_become("in_review accepted", 60s)
    expect attempts_for("ann").size == 2
  })
}

test "a shutdown waits for the relay's answer" {
  with_server(() => {
    begin_slow_delivery()
    send_sigterm()
    expect delivery_statuses() == "accepted"
  })
}

test "an answer waits for a database that's briefly down" {
  with_server(() => {
    begin_slow_delivery()
    wait(8s)
    set_peer("sql", :down)
    wait(4s)
    set_peer("sql", :ok)
    expect deliveries_become("accepted", 30s) and attempts_for("ann").size == 1
  })
}

data Faults {
  only: List<FaultKind> = FaultKind.all,
  except: List<FaultKind> = [],
  replay: Text = "",
}

fn Faults.during<R>(self, work: fn() -> R) -> R { simulate(@only, @except, @replay, work) }

// Every fault is in one of these, and each is small enough for --thorough to try all that it has.
const fault_groups: List<Faults> = [
  Faults { only: [] },
  Faults { only: [:lost_request] },
  Faults { only: [:lost_reply] },
  Faults { only: [:slow, :cut_short] },
  Faults { except: [:lost_request, :lost_reply, :slow, :cut_short] },
]

test "whatever fails, no copy is sent twice or goes missing, and no score is wrong" {
  set_time_limit(5m)
  deliver_through_faults(Faults {})
}

// That simulation mixes faults of every kind, and only has room for a sample of them.
test "whichever one thing fails, no copy is sent twice or goes missing, and no score is wrong" {
  set_time_limit(5m)
  deliver_through_faults(each(fault_groups))
}

// This once made the server exit as it looked for its first admin.
test "a server that loses its connections as it restarts carries on" {
  steps = [1, 3, 6, 7].map(step => "random_fault(step, {step})").join(", ")
  deliver_through_faults(Faults { replay: "{steps}, order(4091629824), dice(754472)" })
}

fn deliver_through_faults(faults: Faults) {
  with_server(() => {
    (mo, post) = (log_in(), new_post("Lunch"))
    (ann, bo) = (subscribe(mo, "ann"), subscribe(mo, "bo"))
    FakeRelay.treat("bo", :refuse_recipient("550 5.1.1 no such user"))

    // This leaves time for a fault while the relay has the message and hasn't answered.
    FakeRelay.treat("ann", :answer_late(500ms, "250 queued"))
    faults.during(() => {
      _ = mo.post("{post}/approve", "")
      wait(1500ms)
    })

    // The moderator may have had no answer, so they ask again. Then any retries fall due.
    expect mo.post("{post}/approve", "").status() is 200 | 409
    finish_deliveries()

    statuses = delivery_statuses()
    [to_ann, to_bo] = statuses.words().list() else panic("there should be two deliveries")
    copies = attempts_for("ann").count(each => each.is_kept)
    expect (to_ann == "accepted" and copies == 1) or (to_ann == "in_review" and copies <= 1)
    expect standing_of(mo, ann) == "active 0"
    expect [("bounced", "active 1"), ("in_review", "active 0")].has((to_bo, standing_of(mo, bo)))

    // Review isn't a way out when nothing has failed.
    if faults.only.is_empty() { expect statuses == "accepted bounced" }
  })
}

test "whichever one thing fails, a resend is made once, and its deferral is retried and not scored" {
  set_time_limit(5m)
  faults = each(fault_groups)
  with_server(() => {
    mo = log_in()
    ann = subscribe(mo, "ann")
    FakeRelay.treat("ann", :hang_up_after_message)
    publish(mo, "Lunch")
    expect deliveries_become("in_review")

    FakeRelay.treat("ann", :answer_late(200ms, "451 4.3.0 try later"))
    faults.during(() => {
      _ = review(mo, 1, "resend", 1)
      wait(1s)
    })

    // That's long enough for the faults to reach the saving of the deferral.
    if faults.only.is_empty() {
      expect mo.get("/deliveries/1").text_at("last_answer") == "451 4.3.0 try later"
    }

    // The moderator may have had no answer, so they ask again. Then the retry falls due.
    FakeRelay.treat("ann", :accept)
    expect review(mo, 1, "resend", 1).status() is 200 | 409
    finish_deliveries()

    // The relay kept the first copy, so the one resend allows a second and no more.
    (shown, attempts) = (mo.get("/deliveries/1"), attempts_for("ann"))
    (status, copies) = (shown.text_at("status"), attempts.count(each => each.is_kept))
    expect (status == "accepted" and copies == 2) or (status == "in_review" and copies <= 2)
    expect shown.int_at("attempts") >= max(attempts.size, 2)
    expect standing_of(mo, ann) == "active 0"

    if faults.only.is_empty() {
      expect status == "accepted" and attempts.map(each => each.is_kept) == [true, false, true]
    }
  })
}

test "whichever one thing fails, a refused copy is resent once, and its refusals aren't scored" {
  set_time_limit(5m)
  faults = each(fault_groups)
  with_server(() => {
    mo = log_in()
    ann = subscribe(mo, "ann")
    FakeRelay.treat("ann", :refuse_recipient_and_hang_up("554 5.7.1 relay access denied"))
    publish(mo, "Lunch")
    expect deliveries_become("refused")

    FakeRelay.treat("ann", :refuse_data("552 5.3.4 too big"))
    faults.during(() => {
      _ = review(mo, 1, "resend", 1)
      wait(1s)
    })

    // The moderator may have had no answer, so they ask again. Then any retries fall due.
    expect review(mo, 1, "resend", 1).status() is 200 | 409
    finish_deliveries()

    // Besides the first attempt and the resend, there's only one for each deferral.
    expect test_db.rows("select attempts - deferrals from delivery") == [["2"]]
    expect attempts_for("ann").size <= mo.get("/deliveries/1").int_at("attempts")
    expect ["refused", "in_review"].has(delivery_statuses()) and standing_of(mo, ann) == "active 0"

    if faults.only.is_empty() {
      expect delivery_statuses() == "refused" and attempts_for("ann").size == 2
    }
  })
}

test "whichever one thing fails, resending a post queues all of its failed copies or none, once" {
  set_time_limit(5m)
  faults = each(fault_groups)
  with_server(() => {
    mo = log_in()
    for name in ["ann", "bo"] {
      _ = subscribe(mo, name)
      FakeRelay.treat(name, :refuse_recipient_and_hang_up("554 5.7.1 relay access denied"))
    }

    publish(mo, "Lunch")
    expect deliveries_become("refused refused")

    for name in ["ann", "bo"] { FakeRelay.treat(name, :accept) }
    first = faults.during(() => mo.post("/posts/1/resend", ""))
    wait(5s)
    queued = test_db.rows("select id from delivery where status <> 'refused'").size
    match first.end {
      :status(200) => expect first.int_at("resent") == 2 and queued == 2
      // The server lost the reply to its commit, and says that it doesn't know.
      :status(503) if first.contains("it may have been done") => expect queued is 0 | 2
      :status(_) => expect queued == 0
      else => expect queued is 0 | 2
    }

    // The moderator may have had no answer, so they ask again. Then any retries fall due.
    expect mo.post("/posts/1/resend", "").int_at("resent") == 2 - queued
    finish_deliveries()

    // Besides the first attempt and the resend, there's only one for each deferral.
    expect test_db.rows("select attempts - deferrals from delivery") == [["2"], ["2"]]
    for name in ["ann", "bo"] { expect attempts_for(name).count(each => each.is_kept) <= 1 }
    if faults.only.is_empty() { expect delivery_statuses() == "accepted accepted" }
  })
}

test "whichever one thing fails, a report is kept and scored once, and its copy isn't sent again" {
  set_time_limit(5m)
  faults = each(fault_groups)
  with_server(() => {
    mo = log_in()
    ann = subscribe(mo, "ann")
    publish(mo, "Lunch")
    expect deliveries_become("accepted")

    to = attempts_for("ann")[0].sender
    first = faults.during(() => hand_back(to, report_of("5.1.1")))

    // The mail server may have had no answer, so it hands the mail in again.
    again = hand_back(to, report_of("5.1.1"))
    expect again.status() == 200 or (again.status() == 201 and first.end is not :status(200 | 201))
    expect again.text_at("effect") == "bounced" and mo.get("/returns").int_at("items.size") == 1

    finish_deliveries()
    expect delivery_statuses() == "bounced" and standing_of(mo, ann) == "active 1"
    expect attempts_for("ann").size == 1
  })
}

// Lets time pass until no delivery is waiting or under way.
fn finish_deliveries() {
  for _ in 0..12 {
    statuses = delivery_statuses()
    if not (statuses.contains("waiting") or statuses.contains("sending")) { break }
    wait(5s)
    move_clock(1h)
  }
}
