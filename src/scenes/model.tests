// Runs generated histories on the server and on a plain model of one subscriber. Among other
// things, that shows that the database's rules refuse nothing that may really happen.
import keys
import server/scenarios { TestClient, move_clock, start, wait }
import ./fake_relay { Behavior, FakeRelay, attempts_for }
import ./helpers { delivery_statuses, log_in, publish, review, standing_of, subscribe, with_server }

with scenarios, Keys, keys.KeyChecks = helpers.fake_keys(), FakeRelay = fake_relay.new()

// What the relay does with any attempt that an action leads to.
type Answer = accept | defer | reject | refuse | hang_up

type Action =
  | publish(Answer)
  | let_days_pass(Answer)
  | resend(Answer)
  | resend_refused(Answer)
  | confirm
  | unsubscribe
  | reinstate

// That's too few for a delivery's tries to run out.
type Actions = List<Action> where it.size <= 10

data Model {
  status: Text = "active",
  score: Int = 0,
  attempts: Int = 0,
  deliveries: List<Text> = [],
}

// Gives a delivery its turn, and returns its new status. The threshold is 2.
fn Model.attempt(edit self, answer: Answer) -> Text {
  if @status != "active" { return "skipped" }
  @attempts += 1
  match answer {
    :accept => "accepted"
    :defer => "waiting"
    :refuse => "refused"
    :hang_up => "in_review"
    :reject => {
      @score += 1
      if @score == 2 { @status = "suspended" }
      "bounced"
    }
  }
}

fn Model.apply(edit self, action: Action) {
  in_review = @deliveries.find("in_review")
  match action {
    :publish(answer) => if @status == "active" { @deliveries.push(@attempt(answer)) }
    :let_days_pass(answer) => for at in 0..@deliveries.size {
      if @deliveries[at] == "waiting" { @deliveries[at] = @attempt(answer) }
    }
    :resend(answer) => if in_review is some(at) { @deliveries[at] = @attempt(answer) }
    :resend_refused(answer) => if @deliveries.find("refused") is some(at) {
      @deliveries[at] = @attempt(answer)
    }
    :confirm => if in_review is some(at) { @deliveries[at] = "confirmed" }
    :unsubscribe => @status = "unsubscribed"
    :reinstate => if @status != "active" { self = Model { ..self, status: "active", score: 0 } }
  }
}

table behavior_of(answer: Answer) -> Behavior {
  :accept  => :accept
  :defer   => :refuse_recipient("452 4.2.2 mailbox full")
  :reject  => :refuse_recipient("550 5.1.1 no such user")
  :refuse  => :refuse_recipient("550 5.7.1 spam")
  :hang_up => :hang_up_after_message
}

fn review_oldest(mo: TestClient, status: Str, decision: Str) {
  queue = mo.get("/deliveries?status={status}")
  if queue.int_at("items.size") == 0 { return }
  (id, attempts) = (queue.int_at("items.0.id"), queue.int_at("items.0.attempts"))
  expect review(mo, id, decision, attempts).status() == 200
}

fn check_history(actions: [Action]) {
  with_server(() => {
    start(["BOUNCE_THRESHOLD=2"])
    mo = log_in()
    ann = subscribe(mo, "ann")
    var model = Model {}
    for step, action in actions {
      if action is :publish(answer)
          | :let_days_pass(answer)
          | :resend(answer)
          | :resend_refused(answer) {
        FakeRelay.treat("ann", behavior_of(answer))
      }

      match action {
        :publish(_) => publish(mo, "Post {step}")
        :let_days_pass(_) => move_clock(48h)
        :resend(_) => review_oldest(mo, "in_review", "resend")
        :resend_refused(_) => review_oldest(mo, "refused", "resend")
        :confirm => review_oldest(mo, "in_review", "confirm")
        :unsubscribe => expect mo.delete(ann).status() == 204
        :reinstate => {
          expected = if model.status == "active" { 409 } else { 200 }
          expect mo.post("{ann}/reinstate", "").status() == expected
        }
      }

      // Deliveries that are due together take turns, in any order.
      wait(1s + 3s * model.deliveries.count(status => status == "waiting"))
      model.apply(action)
      expect delivery_statuses().words().list().sorted().join(" ")
        == model.deliveries.sorted().join(" ")
      expect standing_of(mo, ann) == "{model.status} {model.score}"
      expect attempts_for("ann").size == model.attempts
    }
  })
}

test "the server agrees with a plain model" (actions: Actions) { check_history(actions) }

test "a subscriber is suspended and reinstated twice, with copies waiting and in review" {
  check_history([
    :publish(:defer),
    :publish(:hang_up),
    :publish(:hang_up),
    :publish(:reject),
    :resend(:reject),
    :let_days_pass(:accept),
    :reinstate,
    :resend(:hang_up),
    :resend(:defer),
    :publish(:defer),
    :publish(:defer),
    :let_days_pass(:reject),
    :unsubscribe,
    :reinstate,
    :publish(:accept),
  ])
}

test "refused copies are resent to a subscriber who stays, leaves and comes back" {
  check_history([
    :publish(:reject),
    :publish(:refuse),
    :publish(:refuse),
    :publish(:hang_up),
    :resend(:refuse),
    :resend_refused(:defer),
    :let_days_pass(:refuse),
    :let_days_pass(:accept),
    :unsubscribe,
    :resend_refused(:accept),
    :reinstate,
    :resend_refused(:hang_up),
    :resend_refused(:accept),
  ])
}
