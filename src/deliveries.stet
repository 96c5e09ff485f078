// The deliveries' rows, what a moderator sees of them, and the review queue.
import error
import json { Json }
import sql { Row }
import server/db { Page, Tx }
import server/http
import server/owned
import server/row
import server/tables
import server/verbs { Verbs }
import ./list_settings
import ./moderators { Moderator }
import ./progress { Decision, Event, Progress, Status }
import ./return_address { Tag }
import ./subscribers { Subscriber }

pub fn add_routes(edit router: http.Router<Text>) {
  router.query("GET /deliveries", list_deliveries)
  router.query("GET /deliveries/:id", show_delivery)
  router.change("POST /deliveries/:id/review", review)
}

pub data Delivery is Row {
  id: Int,
  post_id: Int,
  subscriber_id: Int,
  progress: Progress,
  reviewed_by: Text?,        // Who made the latest decision in review.
  reviewed_attempt: Int?,    // The attempt that it was about.
  tag: Tag?,                 // It gets one as its first attempt begins.
  reinstatements_seen: Int,  // How many its subscriber had had when its last attempt began.
  is_forgiven: Bool,         // It bounced by a report, and that added no point.
}

pub Delivery is tables.Shared {
  name = "delivery"
  fixed = ["post_id", "subscriber_id"]
}

// Adds a delivery of this post for each active subscriber, due at once.
pub fn add_all(edit tx: Tx, post_id: Int) {
  tx.execute("""
    insert into {Delivery.rows()} (post_id, subscriber_id)
    select {post_id}, id from {Subscriber.rows()} where status = 'active' order by id
    """)
}

// Saves what an event does to a delivery, and returns it as it then is. The caller has locked both
// it and its subscriber.
pub fn advance(edit tx: Tx, delivery: Delivery, event: Event, subscriber: Subscriber) -> Delivery {
  // A moderator's decision has to come through `review`, which says whose it is.
  proved require event is not :review(_)

  // What's saved is what the rules make of that event, and nothing else changes.
  claim before Tx.save<Delivery, sql.Everyone, Delivery>(_, _, was, saved) {
    was == delivery
      and saved == Delivery {
        ..delivery,
        progress: saved.progress,
        tag: saved.tag,
        reinstatements_seen: saved.reinstatements_seen,
        is_forgiven: saved.is_forgiven,
      }
      and follows(was, event, saved)
  }

  claim if succeeds {
    Tx.save<Delivery, sql.Everyone, Delivery>(_, _, _, result) called
  }

  // Every attempt has a tag, and it's the same one each time.
  claim if succeeds and event is :start { result.tag is not none }
  claim if succeeds and delivery.tag is not none { result.tag == delivery.tag }

  // A reported bounce is forgiven exactly when there's been a reinstatement since the last start.
  claim if succeeds {
    result.reinstatements_seen
      == (if event is :start { subscriber.reinstatements } else { delivery.reinstatements_seen })
  }

  claim if succeeds {
    result.is_forgiven
      == (if event is :report(:bounced) {
        subscriber.reinstatements > delivery.reinstatements_seen
      } else {
        delivery.is_forgiven
      })
  }

  var next = delivery.after(event)
  if event is :start {
    next.tag = delivery.tag else return_address.new_tag()
    next.reinstatements_seen = subscriber.reinstatements
  } else if event is :report(:bounced) {
    next.is_forgiven = subscriber.reinstatements > delivery.reinstatements_seen
  }

  tx.save(Delivery.rows(), delivery, next)
  next
}

spec fn follows(was: Delivery, event: Event, saved: Delivery) -> Bool {
  any Clock.now() returned now { was.progress.after(event, now) == some(saved.progress) }
}

fn Delivery.after(self, event: Event) -> Delivery {
  progress = @progress.after(event, Clock.now())
    else fail error.conflict("That delivery is {@progress.status}.", code: "wrong_status")

  Delivery { ..self, progress }
}

data View is Json, Row {
  id: Int,
  post_id: Int,
  subscriber_id: Int,
  address: Text,
  status: Status,
  attempts: Int,
  last_answer: Text?,
  answered_at: Moment?,
  next_try_at: Moment?,
  reviewed_by: Text?,
}

fn views() -> sql.Rows<View> {
  """
    select
      delivery.id, post_id, subscriber_id, address, delivery.status, attempts,
    last_answer, answered_at, reviewed_by,
      case when delivery.status = 'waiting' then due_at end as next_try_at
    from {Delivery.rows()} join {Subscriber.rows()} on subscriber.id = subscriber_id
    """
}

data Filter is http.Query {
  status: Status? = none,
  post_id: Int? = none,
  subscriber_id: Int? = none,
}

fn list_deliveries(
  _: Moderator,
  edit tx: Tx,
  filter: Filter,
  paging: owned.Wanted<100>,
) -> Page<View> {
  var rows = views()
  if filter.status is some(status) { rows = rows.where("status = {status}") }
  if filter.post_id is some(id) { rows = rows.where("post_id = {id}") }
  if filter.subscriber_id is some(id) { rows = rows.where("subscriber_id = {id}") }
  tx.page<View>(rows, "id", paging.page())
}

fn show_delivery(_: Moderator, edit tx: Tx, id: Int) -> View {
  error.found(tx.find<View>(views(), id))
}

// `attempts` is the count that the moderator saw. Without it, a repeated request could resend a
// copy whose second attempt nobody has looked at.
data Review is Json { decision: Decision, attempts: Int }

fn review(moderator: Moderator, edit tx: Tx, id: Int, given: Review) -> View {
  // The decision is saved in the caller's name, for the delivery and the attempt that they meant.
  claim before Tx.save<Delivery, sql.Everyone, Delivery>(_, _, was, saved) {
    last Tx.find_for_update<Delivery, Delivery, sql.Everyone, Int>(_, _, id) returned some(was)
      and was.progress.attempts == given.attempts
      and follows(was, :review(given.decision), saved)
      and saved.reviewed_by == some(moderator.id)
  }

  claim if succeeds { Tx.save called }

  delivery = error.found(tx.find_for_update<Delivery>(Delivery.rows(), id))
  if delivery.progress.attempts != given.attempts {
    fail error.conflict("That delivery has had another number of attempts.", code: "stale_review")
  }

  tx.save(Delivery.rows(), delivery, Delivery {
    ..delivery.after(:review(given.decision)),
    reviewed_by: copy moderator.id,
    reviewed_attempt: given.attempts,
  })

  show_delivery(moderator, edit tx, id)
}

// Puts a post's failed copies back in the queue, as a review's `resend` would, and returns how
// many. A copy that the courier would only skip is left, so that it can be resent after a
// reinstatement.
pub fn resend_failed(moderator: Moderator, edit tx: Tx, post_id: Int) -> Int {
  // They're locked in order, to avoid deadlocks. One that someone else has just queued no longer
  // matches once its lock is free, and is left out.
  tx.execute_and_count("""
    update {Delivery.rows()} set
      status = 'waiting', deferrals = 0, due_at = now(),
      reviewed_by = {moderator.id}, reviewed_attempt = attempts
    where id in (
      select delivery.id from {Delivery.rows()}
      where delivery.post_id = {post_id} and delivery.status in ('refused', 'given_up')
        and delivery.subscriber_id in (
          select subscriber.id from {Subscriber.rows()}
          where subscriber.status = 'active'
            and subscriber.bounce_score < {list_settings.get().bounce_threshold})
      order by delivery.id for no key update)
    """)
}

pub fn save_answer(edit tx: Tx, delivery: Delivery, answer: Str) {
  tx.must_change("""
    update {Delivery.rows()} set last_answer = {answer}, answered_at = now()
    where id = {delivery.id}
    """)
}

pub fn lock_subscriber(edit tx: Tx, delivery: Delivery) -> Subscriber {
  claim if succeeds {
    any Tx.find_for_update<Subscriber, Subscriber, sql.Everyone, Int>(_, _, id) returned found {
      id == delivery.subscriber_id and found == some(result)
    }
  }

  row.required(tx.find_for_update<Subscriber>(Subscriber.rows(), delivery.subscriber_id))
}
