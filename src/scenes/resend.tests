// Resending a post to those whose copies failed.
import keys
import sql
import tasks
import server/db
import server/scenarios { TestClient, anonymous, becomes_true, consistently, start, wait }
import server/test_db
import ./fake_relay { Behavior, FakeRelay, attempts_for }
import ./helpers {
  credentials, deliveries_become, delivery_statuses, hand_back, log_in, mail_server, names,
  new_post, publish, report_of, review, run_out_of_tries, standing_of, standings, start_list,
  subscribe, treat_all, with_server,
}
import ./plain_sql { execute }

with scenarios, Keys, keys.KeyChecks = helpers.fake_keys(), FakeRelay = fake_relay.new()

const refusal: Behavior = :refuse_recipient("554 5.7.1 Relay access denied")
const deferral: Behavior = :refuse_recipient("451 4.3.0 Try later")

// The first post is refused for Ann, Bob and Cy, and then the relay is mended.
fn start_with_refused_post() -> TestClient {
  mo = start_list()
  treat_all(refusal)
  publish(mo, "Lunch")
  expect deliveries_become("refused refused refused")
  treat_all(:accept)
  mo
}

// Resends the first post, and returns how many copies that queued.
fn resend(moderator: TestClient) -> Int {
  reply = moderator.post("/posts/1/resend", "")
  expect reply.status() == 200
  reply.int_at("resent")
}

// Returns the new moderator, and their id.
fn add_moderator(admin: TestClient, name: Str) -> (TestClient, Text) {
  id = admin.post("/moderators", credentials(name)).text_at("id")
  (log_in(name), id)
}

fn attempt_counts(mo: TestClient) -> List<Int> {
  listed = mo.get("/deliveries")
  List.filled_by(listed.int_at("items.size"), at => listed.int_at("items.{at}.attempts"))
}

test "a post that was refused for everyone is resent in one call, as the same copies" {
  with_server(() => {
    (mo, mo_id) = add_moderator(start_with_refused_post(), "mo")
    reply = mo.post("/posts/1/resend", "")
    expect reply.status() == 200 and reply.body.trim() == `{"resent":3}`
    expect deliveries_become("accepted accepted accepted") and attempt_counts(mo) == [2, 2, 2]

    message = mo.get("/posts/1/message").body
    for at, name in names {
      expect mo.get("/deliveries/{at + 1}").text_at("reviewed_by") == mo_id
      [first, second] = attempts_for(name) else panic("there should be two attempts")
      expect second.sender == first.sender and second.message == some(message)
    }

    expect standings(mo) == "active 0, active 0, active 0"
    expect resend(mo) == 0
    expect consistently(5s, () => FakeRelay.transactions().size == 6)
  })
}

test "a copy that was given up is resent with a fresh set of tries, and an accepted one isn't" {
  with_server(() => {
    mo = start_list()
    FakeRelay.treat("bob", refusal)
    FakeRelay.treat("cy", deferral)
    publish(mo, "Lunch")
    run_out_of_tries("cy", others: "accepted refused")

    FakeRelay.treat("bob", :accept)
    expect resend(mo) == 2
    expect becomes_true(2s, () => attempts_for("cy").size == 12)
    expect deliveries_become("accepted accepted waiting") and attempt_counts(mo) == [1, 2, 12]
    expect not mo.get("/deliveries/1").contains("reviewed_by")

    wait(295s)
    expect attempts_for("cy").size == 12
    expect becomes_true(10s, () => attempts_for("cy").size == 13)
  })
}

test "resending a post doesn't touch a copy that's waiting or being sent" {
  with_server(() => {
    mo = start_list()
    FakeRelay.treat("ann", refusal)
    FakeRelay.treat("bob", deferral)
    FakeRelay.treat("cy", :answer_late(10s, "250 queued"))
    publish(mo, "Lunch")
    wait(2s)
    expect deliveries_become("refused waiting sending")
    (bobs, cys) = (mo.get("/deliveries/2"), mo.get("/deliveries/3"))
    expect bobs.contains("next_try_at")

    FakeRelay.treat("ann", :accept)
    expect resend(mo) == 1
    expect mo.get("/deliveries/3").body == cys.body
    expect deliveries_become("accepted waiting accepted", 15s) and attempt_counts(mo) == [2, 1, 1]
    expect mo.get("/deliveries/2").body == bobs.body
  })
}

test "resending a post leaves out other posts, and someone who joined later" {
  with_server(() => {
    mo = start_with_refused_post()
    treat_all(refusal)
    publish(mo, "Dinner")
    expect deliveries_become("refused refused refused refused refused refused")
    _ = subscribe(mo, "dee")

    treat_all(:accept)
    expect resend(mo) == 3
    expect deliveries_become("accepted accepted accepted refused refused refused")
    expect consistently(5s, () => attempts_for("dee").is_empty())
    expect attempt_counts(mo) == [2, 2, 2, 1, 1, 1]
  })
}

test "the relay's answers to a resent post count like any others" {
  with_server(() => {
    mo = start_with_refused_post()
    FakeRelay.treat("ann", refusal)
    FakeRelay.treat("bob", :refuse_recipient("550 5.1.1 User unknown"))
    expect resend(mo) == 3
    expect deliveries_become("refused bounced accepted") and attempt_counts(mo) == [2, 2, 2]
    expect standings(mo) == "active 0, active 1, active 0"

    expect review(mo, 1, "resend", 1).status() == 409
    expect review(mo, 1, "resend", 2).status() == 200
  })
}

test "only a moderator resends a post, and only an approved one" {
  with_server(() => {
    mo = start_with_refused_post()
    (held, rejected) = (new_post("Held"), new_post("Rejected"))
    expect mo.post("{rejected}/reject", "").status() == 200

    for post in [held, rejected] { expect mo.post("{post}/resend", "").status() == 409 }
    expect mo.post("/posts/99/resend", "").status() == 404
    for caller in [anonymous(), mail_server()] {
      expect caller.post("/posts/1/resend", "").status() == 401
    }

    expect consistently(5s, () => FakeRelay.transactions().size == 3)
    expect deliveries_become("refused refused refused")
  })
}

test "resending a post leaves a copy that may have arrived, or whose status is final" {
  with_server(() => {
    mo = start_list()
    for name in ["dee", "eve", "fay", "gus", "hal"] { _ = subscribe(mo, name) }
    treat_all(:hang_up_after_message)
    FakeRelay.treat("dee", :refuse_recipient("550 5.1.1 User unknown"))
    for name in ["gus", "hal"] { FakeRelay.treat(name, refusal) }
    publish(mo, "Lunch")
    expect deliveries_become(
      "in_review in_review in_review bounced accepted accepted refused refused"
    )

    expect review(mo, 2, "confirm", 1).status() == 200 and review(mo, 3, "drop", 1).status() == 200
    expect hand_back(attempts_for("eve")[0].sender, report_of("5.7.1")).status() == 201
    expect mo.delete("/subscribers/7").status() == 204
      and review(mo, 7, "resend", 1).status() == 200
    others = "in_review confirmed dropped bounced returned accepted skipped"
    expect deliveries_become("{others} refused")
    expect mo.post("/subscribers/7/reinstate", "").status() == 200

    before = test_db.rows("select * from delivery where id < 8 order by id")
    FakeRelay.treat("hal", :accept)
    expect resend(mo) == 1
    expect deliveries_become("{others} accepted")
    expect consistently(5s, () => FakeRelay.transactions().size == 9)
    expect test_db.rows("select * from delivery where id < 8 order by id") == before
  })
}

test "the copy of someone who left or was suspended stays as it is, until they're reinstated" {
  with_server(() => {
    start(["BOUNCE_THRESHOLD=1"])
    mo = start_with_refused_post()
    expect mo.delete("/subscribers/1").status() == 204
    FakeRelay.treat("bob", :refuse_recipient("550 5.1.1 User unknown"))
    publish(mo, "Dinner")
    expect deliveries_become("refused refused refused bounced accepted")
    expect standings(mo) == "unsubscribed 0, suspended 1, active 0"

    start(["BOUNCE_THRESHOLD={each(1, 2)}"])  // Raising it reinstates nobody.
    treat_all(:accept)
    expect resend(mo) == 1
    expect deliveries_become("refused refused accepted bounced accepted")

    for id in [1, 2] {
      expect mo.post("/subscribers/{id}/reinstate", "").status() == 200
    }

    expect resend(mo) == 2
    expect deliveries_become("accepted accepted accepted bounced accepted")
  })
}

test "someone with a point is resent their copy, unless the threshold has been lowered to it" {
  with_server(() => {
    mo = start_with_refused_post()
    FakeRelay.treat("bob", :refuse_recipient("550 5.1.1 User unknown"))
    publish(mo, "Dinner")
    expect deliveries_become("refused refused refused accepted bounced accepted")

    start(["BOUNCE_THRESHOLD=1"])
    treat_all(:accept)
    expect resend(mo) == 2
    expect deliveries_become("accepted refused accepted accepted bounced accepted")

    start(["BOUNCE_THRESHOLD=2"])
    expect resend(mo) == 1
    expect deliveries_become("accepted accepted accepted accepted bounced accepted")
  })
}

test "someone at a lowered threshold is resent their copy once they've left and been reinstated" {
  with_server(() => {
    mo = log_in()
    ann = subscribe(mo, "ann")
    FakeRelay.treat("ann", refusal)
    publish(mo, "Lunch")
    expect deliveries_become("refused")
    FakeRelay.treat("ann", :refuse_recipient("550 5.1.1 User unknown"))
    for subject in ["Dinner", "Supper"] { publish(mo, subject) }
    expect deliveries_become("refused bounced bounced") and standing_of(mo, ann) == "active 2"

    start(["BOUNCE_THRESHOLD=2"])
    FakeRelay.treat("ann", :accept)
    expect resend(mo) == 0
    too_soon = mo.post("{ann}/reinstate", "")
    expect too_soon.status() == 409 and too_soon.text_at("code") == "already_active"

    expect mo.delete(ann).status() == 204
    expect mo.post("{ann}/reinstate", "").status() == 200
    expect resend(mo) == 1
    expect deliveries_become("accepted bounced bounced") and attempt_counts(mo) == [2, 1, 1]
    expect standing_of(mo, ann) == "active 0"
  })
}

test "two resends of a post and a review, all at once, queue each failed attempt once" {
  with_server(() => {
    mo = start_with_refused_post()
    (other, _) = add_moderator(mo, "other")
    is_refused_again = each(false, true)
    if is_refused_again { treat_all(refusal) }

    counts = simulate(only: [], () => {
      tasks.map_index(3, i => {
        if i < 2 {
          return resend(if i == 0 { mo } else { other })
        }

        status = review(mo, 2, "resend", 1).status()
        expect status is 200 | 409
        if status == 200 { 1 } else { 0 }
      })
    })

    if is_refused_again {
      // A copy may have failed again in time for the later call, but each count is one attempt.
      expect deliveries_become("refused refused refused")
      expect attempt_counts(mo).all(count => count >= 2)
      expect attempt_counts(mo).sum() == 3 + counts.sum()
    } else {
      expect deliveries_become("accepted accepted accepted")
      expect counts.sum() == 3 and attempt_counts(mo) == [2, 2, 2]
    }

    expect FakeRelay.transactions().size == 3 + counts.sum()
  })
}

test "two moderators resend a post that was refused for 500 people, and each gets one copy" {
  set_time_limit(5m)
  with_server(() => {
    mo = start_list()
    moderators = [mo, add_moderator(mo, "other").0]
    treat_all(refusal)
    for number in 0..497 {
      _ = subscribe(mo, "member{number}")
      FakeRelay.treat("member{number}", refusal)
    }

    publish(mo, "Lunch")
    tally: Sql = "select status, attempts, count(*) from delivery group by status, attempts"
    expect becomes_true(2m, () => test_db.rows(tally) == [["refused", "1", "500"]])

    treat_all(:accept)
    for number in 0..497 { FakeRelay.treat("member{number}", :accept) }
    expect tasks.map_index(2, i => resend(moderators[i])).sum() == 500
    expect becomes_true(2m, () => test_db.rows(tally) == [["accepted", "2", "500"]])
    expect FakeRelay.transactions().size == 1000
  })
}

test "resending a post waits for a review that's being saved, and leaves its copy to it" {
  with_server(() => {
    mo = start_with_refused_post()
    (other, other_id) = add_moderator(mo, "other")
    counts = tasks.map_index(2, i => {
      if i == 0 { return hold_review_of_second_copy() }
      _ = tasks.sleep(500ms)
      began = Clock.now()
      count = resend(other)
      expect Clock.now() - began > 400ms  // So the two really did overlap.
      count
    })

    expect counts == [1, 2]
    expect deliveries_become("accepted accepted accepted") and attempt_counts(mo) == [2, 2, 2]
    expect mo.get("/deliveries/2").text_at("reviewed_by") != other_id
  })
}

// Makes the write that the admin's resend would, and commits it a second later.
fn hold_review_of_second_copy() -> Int {
  with db.Pool = db.new_pool(), db.Db = test_db.of_scene() {
    db.transaction_no_retry(tx => {
      count = tx.execute_and_count("""
        update delivery set status = 'waiting', due_at = now(), reviewed_attempt = 1,
          reviewed_by = (select id from st_member where name = 'admin')
        where id = 2
        """)
      _ = tasks.sleep(1s)
      count
    })
  }
}

test "if the database refuses one copy, resending the post queues none" {
  with_server(() => {
    mo = start_with_refused_post()
    execute("alter table delivery add check (id <> 3 or status = 'refused')")
    expect mo.post("/posts/1/resend", "").status() == 400  // As for any broken constraint.
    expect consistently(5s, () => delivery_statuses() == "refused refused refused")
    expect FakeRelay.transactions().size == 3
  })
}
