// Permanent refusals: which of them are scored, and what a moderator can do about the others.
import keys
import sql
import tasks
import server/scenarios { becomes_true, consistently, kill, start, wait }
import ./fake_relay { Behavior, FakeRelay, attempts_for }
import ./helpers {
  deliveries_become, log_in, publish, review, standing_of, standings, start_list, steps_before,
  subscribe, treat_all, with_rows, with_server,
}

with scenarios, Keys, keys.KeyChecks = helpers.fake_keys(), FakeRelay = fake_relay.new()

const too_big: Str = "552 5.3.4 Message too big"
const user_unknown: Str = "550 5.1.1 User unknown"

test "three posts that are too big cost nobody a point, and aren't tried again" {
  with_server(() => {
    mo = start_list()
    treat_all(:answer_message(too_big))
    for number in 0..3 { publish(mo, "Post {number}") }
    all_refused = "refused ".repeat(9)
    expect deliveries_become(all_refused.trim())

    listed = mo.get("/deliveries?status=refused")
    expect listed.int_at("items.size") == 9 and not listed.contains("next_try_at")
    for at in 0..9 {
      expect listed.int_at("items.{at}.attempts") == 1
      expect listed.text_at("items.{at}.last_answer") == too_big
    }

    expect mo.get("/deliveries?status=bounced").int_at("items.size") == 0
    expect standings(mo) == "active 0, active 0, active 0"

    wait(96h, jumps: 10)
    kill()
    start([])
    expect consistently(10s, () => FakeRelay.transactions().size == 9)
    expect deliveries_become(all_refused.trim())
  })
}

test "a moderator can resend a refused copy, once, but can't confirm or drop it" {
  with_server(() => {
    mo = start_list()
    treat_all(:refuse_recipient("554 5.7.1 Relay access denied"))
    publish(mo, "Lunch")
    expect deliveries_become("refused refused refused")

    treat_all(:accept)
    expect review(mo, 1, "resend", 0).text_at("code") == "stale_review"
    resent = review(mo, 1, "resend", 1)
    expect resent.status() == 200 and resent.text_at("reviewed_by") != ""
    expect deliveries_become("accepted refused refused")
    expect mo.get("/deliveries/1").int_at("attempts") == 2

    expect review(mo, 1, "resend", 1).status() == 409
    for decision in ["confirm", "drop"] { expect review(mo, 2, decision, 1).status() == 409 }
    expect consistently(5s, () => FakeRelay.transactions().count(each => each.is_kept) == 1)
    expect deliveries_become("accepted refused refused")
  })
}

test "two resends of a refused copy at once lead to one attempt, which may be refused again" {
  with_server(() => {
    mo = start_list()
    FakeRelay.treat("ann", :refuse_data(too_big))
    publish(mo, "Lunch")
    expect deliveries_become("refused accepted accepted")

    statuses =
      simulate(only: [], () => tasks.map_index(2, _ => review(mo, 1, "resend", 1).status()))
    expect statuses.sorted() == [200, 409]
    expect deliveries_become("refused accepted accepted")
    expect review(mo, 1, "resend", 1).text_at("code") == "stale_review"
    expect consistently(2s, () => attempts_for("ann").size == 2)
  })
}

// What the relay does, and the status and the score that it leads to.
const answers: List<(Behavior, Text, Int)> = [
  (:refuse_recipient(user_unknown), "bounced", 1),
  (:refuse_recipient("556 5.1.10 Null MX"), "bounced", 1),
  (:refuse_recipient("552 5.2.2 Over quota"), "bounced", 1),
  (:refuse_recipient("550 unknown user"), "bounced", 1),
  (:refuse_recipient("550"), "bounced", 1),
  (:refuse_recipient("550-5.1.1 No such account\r\n550 5.1.1 Check it"), "bounced", 1),
  (:refuse_recipient_and_hang_up("550 unknown user"), "bounced", 1),
  (:answer_message(user_unknown), "bounced", 1),
  (:refuse_recipient("550 5.1.0 Sender address rejected"), "refused", 0),
  (:refuse_recipient("553 5.1.8 Sender domain not found"), "refused", 0),
  (:refuse_recipient("550 5.1.11 Other"), "refused", 0),
  (:refuse_recipient("550 5.7.1 Blocked, not 5.1.1"), "refused", 0),
  (:refuse_recipient("554 no"), "refused", 0),
  (:answer_message("550 spam"), "refused", 0),
  (:refuse_recipient("450 5.1.1 odd"), "waiting", 0),
  (:refuse_recipient("530 5.7.0 Authentication required"), "waiting", 0),
  (:refuse_recipient("550 5.4.5 Daily quota exceeded"), "waiting", 0),
]

test "only a refusal of the mailbox is a point, and what was deferred still is" {
  with_server(() => {
    FakeRelay.set_pipelining(each(false, true))
    mo = log_in()
    for at, (behavior, _, _) in answers {
      _ = subscribe(mo, "member{at}")
      FakeRelay.treat("member{at}", behavior)
    }

    publish(mo, "Lunch")
    wait(295s)
    expect FakeRelay.transactions().size == answers.size
    expect deliveries_become(answers.map(answer => copy answer.1).join(" "))

    wait(10s)
    for at, (_, status, score) in answers {
      expect attempts_for("member{at}").size == (if status == "waiting" { 2 } else { 1 })
      expect standing_of(mo, "/subscribers/{at + 1}") == "active {score}"
    }
  })
}

test "a resent copy can bounce, and isn't sent to someone who has been suspended" {
  with_server(() => {
    mo = log_in()
    bob = subscribe(mo, "bob")
    for number, reply in [user_unknown, user_unknown, "550 5.7.1 Spam", "550 5.7.1 Spam"] {
      FakeRelay.treat("bob", :refuse_recipient(reply))
      publish(mo, "Post {number}")
      expect becomes_true(10s, () => attempts_for("bob").size == number + 1)
    }

    expect deliveries_become("bounced bounced refused refused")
    expect standing_of(mo, bob) == "active 2"

    FakeRelay.treat("bob", :refuse_recipient(user_unknown))
    expect review(mo, 3, "resend", 1).status() == 200
    expect deliveries_become("bounced bounced bounced refused")
    expect standing_of(mo, bob) == "suspended 3"

    expect review(mo, 4, "resend", 1).status() == 200
    expect deliveries_become("bounced bounced bounced skipped")
    expect attempts_for("bob").size == 5
  })
}

// An earlier build suspended Cy for three posts that were too big.
const earlier_rows: Sql = """
  insert into st_member (id, name, stamp) values ('mo', 'mo', '1');
  insert into subscriber (address) values ('cy@example.com');
  insert into post (fingerprint, status, decided_by, sender_name, sender_address, subject, message)
    select n, 'approved', 'mo', '', '', '', '' from generate_series(1, 3) n;
  insert into delivery (post_id, subscriber_id) select id, 1 from post;
  do $$ begin for n in 1..3 loop
    update delivery set status = 'sending', attempts = 1 where id = n;
    update delivery set status = 'bounced', due_at = null, last_answer = '552 5.3.4 Message too big'
      where id = n;
    update subscriber set bounce_score = n;
  end loop; end $$;
  update subscriber set status = 'suspended'
  """

test "what bounced before there were refused deliveries stays so, until a reinstatement" {
  with_rows([earlier_rows], steps_before(:review_needs_a_moderator_v2), () => {
    mo = log_in()
    expect deliveries_become("bounced bounced bounced")
    expect mo.get("/deliveries/1").text_at("last_answer") == too_big
    expect review(mo, 1, "resend", 1).status() == 409
    expect standing_of(mo, "/subscribers/1") == "suspended 3"

    expect mo.post("/subscribers/1/reinstate", "").status() == 200
    expect standing_of(mo, "/subscribers/1") == "active 0"

    FakeRelay.treat("cy", :answer_message(too_big))
    publish(mo, "Lunch")
    expect deliveries_become("bounced bounced bounced refused")
    expect standing_of(mo, "/subscribers/1") == "active 0"
  })
}
