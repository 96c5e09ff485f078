// Runs generated histories on the server and on a plain model of one subscriber. Among other
// things, that shows that the database's rules refuse nothing that may really happen.
import keys
import server/scenarios { TestClient, move_clock, start, wait }
import ./fake_relay { Behavior, FakeRelay, attempts_for }
import ./helpers {
  delivery_statuses, hand_back, log_in, publish, report_of, review, tag_of, standing_of, subscribe,
  with_server,
}

with scenarios, Keys, keys.KeyChecks = helpers.fake_keys(), FakeRelay = fake_relay.new()

// What the relay does with any attempt that an action leads to.
type Answer = accept | defer | bounce | refuse | hang_up

// What a report says.
type Trouble = no_mailbox | spam | delay

type Action =
  | publish(Answer)
  | let_days_pass(Answer)
  | resend(Answer)
  | resend_refused(Answer)
  | resend_post(u8, Answer)  // The number picks one of the deliveries, and so its post.
  | confirm
  | drop
  | report(u8, Trouble)  // The number picks one of the deliveries.
  | unsubscribe
  | reinstate

// That's too few for a delivery's tries to run out.
type Actions = List<Action> where it.size <= 10

data Model {
  status: Text = "active",
  score: Int = 0,
  attempts: Int = 0,
  deliveries: List<Text> = [],
  tried_before_reinstatement: Set<Int> = Set(),
}

// Gives a delivery its turn, and returns its new status. The threshold is 2.
fn Model.attempt(edit self, answer: Answer) -> Text {
  if @status != "active" { return "skipped" }
  @attempts += 1
  match answer {
    :accept => "accepted"
    :defer => "waiting"
    :refuse => "refused"
    :hang_up => "in_review"
    :bounce => {
      @add_point()
      "bounced"
    }
  }
}

fn Model.add_point(edit self) {
  @score += 1
  if @score == 2 and @status == "active" { @status = "suspended" }
}

fn Model.retry(edit self, at: Int, answer: Answer) {
  @deliveries[at] = @attempt(answer)
  _ = @tried_before_reinstatement.swap_remove(at)
}

fn Model.is_resent_with_post(self, at: Int) -> Bool {
  @status == "active" and @deliveries[at] is "refused" | "given_up"
}

fn Model.report(edit self, at: Int, trouble: Trouble) {
  if @deliveries[at] is not "accepted" | "in_review" | "confirmed" | "dropped" { return }
  match trouble {
    :delay => {}
    :spam => @deliveries[at] = "returned"
    :no_mailbox => {
      @deliveries[at] = "bounced"
      if not @tried_before_reinstatement.has(at) { @add_point() }
    }
  }
}

fn Model.apply(edit self, action: Action) {
  in_review = @deliveries.find("in_review")
  match action {
    :publish(answer) => if @status == "active" { @deliveries.push(@attempt(answer)) }
    :let_days_pass(answer) => for at in 0..@deliveries.size {
      if @deliveries[at] == "waiting" { @retry(at, answer) }
    }
    :resend(answer) => if in_review is some(at) { @retry(at, answer) }
    :resend_refused(answer) => if @deliveries.find("refused") is some(at) { @retry(at, answer) }
    :resend_post(pick, answer) => if not @deliveries.is_empty() {
      at = Int(pick) % @deliveries.size
      if @is_resent_with_post(at) { @retry(at, answer) }
    }
    :confirm => if in_review is some(at) { @deliveries[at] = "confirmed" }
    :drop => if in_review is some(at) { @deliveries[at] = "dropped" }
    :report(pick, trouble) => if not @deliveries.is_empty() {
      @report(Int(pick) % @deliveries.size, trouble)
    }
    :unsubscribe => @status = "unsubscribed"
    :reinstate => if @status != "active" {
      self = Model { ..self, status: "active", score: 0 }
      for at in 0..@deliveries.size { @tried_before_reinstatement.add(at) }
    }
  }
}

table behavior_of(answer: Answer) -> Behavior {
  :accept  => :accept
  :defer   => :refuse_recipient("452 4.2.2 mailbox full")
  :bounce  => :refuse_recipient("550 5.1.1 no such user")
  :refuse  => :refuse_recipient("550 5.7.1 spam")
  :hang_up => :hang_up_after_message
}

fn mail_about(trouble: Trouble) -> Text {
  match trouble {
    :no_mailbox => report_of("5.1.1")
    :spam => report_of("5.7.1")
    :delay => report_of("5.2.2").replace("failed", "delayed")
  }
}

fn review_oldest(mo: TestClient, status: Str, decision: Str) {
  queue = mo.get("/deliveries?status={status}")
  if queue.int_at("items.size") == 0 { return }
  (id, attempts) = (queue.int_at("items.0.id"), queue.int_at("items.0.attempts"))
  expect review(mo, id, decision, attempts).status() == 200
}

fn check_history(actions: [Action]) {
  with_server(() => {
    start(["BOUNCE_THRESHOLD=2"])
    mo = log_in()
    ann = subscribe(mo, "ann")
    var model = Model {}
    for step, action in actions {
      if action is :publish(answer)
          | :let_days_pass(answer)
          | :resend(answer)
          | :resend_refused(answer)
          | :resend_post(_, answer) {
        FakeRelay.treat("ann", behavior_of(answer))
      }

      match action {
        :publish(_) => publish(mo, "Post {step}")
        :let_days_pass(_) => move_clock(48h)
        :resend(_) => review_oldest(mo, "in_review", "resend")
        :resend_refused(_) => review_oldest(mo, "refused", "resend")
        :resend_post(pick, _) => if not model.deliveries.is_empty() {
          at = Int(pick) % model.deliveries.size
          post = mo.get("/deliveries/{at + 1}").int_at("post_id")
          expected = if model.is_resent_with_post(at) { 1 } else { 0 }
          expect mo.post("/posts/{post}/resend", "").int_at("resent") == expected
        }
        :confirm => review_oldest(mo, "in_review", "confirm")
        :drop => review_oldest(mo, "in_review", "drop")
        :report(pick, trouble) => if not model.deliveries.is_empty() {
          to = "talk+{tag_of(Int(pick) % model.deliveries.size + 1)}@lists.example"
          expect hand_back(to, "X-Step: {step}\n{mail_about(trouble)}").status() == 201
        }
        :unsubscribe => expect mo.delete(ann).status() == 204
        :reinstate => {
          expected = if model.status == "active" { 409 } else { 200 }
          expect mo.post("{ann}/reinstate", "").status() == expected
        }
      }

      // Deliveries that are due together take turns, in any order.
      wait(1s + 3s * model.deliveries.count(status => status == "waiting"))
      model.apply(action)
      expect delivery_statuses().words().list().sorted().join(" ")
        == model.deliveries.sorted().join(" ")
      expect standing_of(mo, ann) == "{model.status} {model.score}"
      expect attempts_for("ann").size == model.attempts
    }
  })
}

test "the server agrees with a plain model" (actions: Actions) { check_history(actions) }

test "a subscriber is suspended and reinstated twice, with copies waiting and in review" {
  check_history([
    :publish(:defer),
    :publish(:hang_up),
    :publish(:hang_up),
    :publish(:bounce),
    :resend(:bounce),
    :let_days_pass(:accept),
    :reinstate,
    :resend(:hang_up),
    :resend(:defer),
    :publish(:defer),
    :publish(:defer),
    :let_days_pass(:bounce),
    :unsubscribe,
    :reinstate,
    :publish(:accept),
  ])
}

test "refused copies are resent to a subscriber who stays, leaves and comes back" {
  check_history([
    :publish(:bounce),
    :publish(:refuse),
    :publish(:refuse),
    :publish(:hang_up),
    :resend(:refuse),
    :resend_refused(:defer),
    :let_days_pass(:refuse),
    :let_days_pass(:accept),
    :unsubscribe,
    :resend_refused(:accept),
    :reinstate,
    :resend_refused(:hang_up),
    :resend_refused(:accept),
  ])
}

test "reports come for copies in every state, before and after reinstatements" {
  check_history([
    :publish(:accept),
    :publish(:hang_up),
    :publish(:hang_up),
    :publish(:refuse),
    :publish(:defer),
    :publish(:accept),
    :report(0, :delay),
    :report(3, :no_mailbox),
    :report(4, :no_mailbox),
    :unsubscribe,
    :report(0, :no_mailbox),
    :report(0, :no_mailbox),
    :reinstate,
    :drop,
    :resend(:accept),
    :report(1, :no_mailbox),
    :report(2, :no_mailbox),
    :report(5, :spam),
    :resend_refused(:hang_up),
    :report(3, :no_mailbox),
    :let_days_pass(:accept),
    :report(4, :no_mailbox),
  ])
}

test "posts are resent to a subscriber who is suspended and comes back" {
  check_history([
    :publish(:refuse),
    :publish(:refuse),
    :publish(:hang_up),
    :publish(:bounce),
    :resend_post(2, :accept),
    :resend(:refuse),
    :resend_post(0, :refuse),
    :resend_post(0, :bounce),
    :resend_post(1, :accept),
    :reinstate,
    :resend_post(0, :accept),
    :resend_post(1, :accept),
    :report(1, :no_mailbox),
    :resend_post(2, :defer),
    :resend_post(2, :accept),
    :let_days_pass(:accept),
  ])
}
