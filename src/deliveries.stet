// The deliveries' rows, and the steps that an approval, the courier and returned mail save to them.
// A moderator's own steps are in delivery_routes.stet and moderation.stet.
import error
import sql { Row }
import server/db { Tx }
import server/row
import server/tables
import ./progress { Event, Progress }
import ./return_address { Tag }
import ./subscribers { Subscriber }

pub data Delivery is Row {
  id: Int,
  post_id: Int,
  subscriber_id: Int,
  progress: Progress,
  reviewed_by: Text?,        // Who made the latest decision in review.
  reviewed_attempt: Int?,    // The attempt that it was about.
  tag: Tag?,                 // It gets one as its first attempt begins.
  reinstatements_seen: Int,  // How many its subscriber had had when its last attempt began.
  is_forgiven: Bool,         // It bounced by a report, and that added no point.
}

pub Delivery is tables.Shared {
  name = "delivery"
  fixed = ["post_id", "subscriber_id"]
}

// Adds a delivery of this post for each active subscriber, due at once.
pub fn add_all(edit tx: Tx, post_id: Int) {
  tx.execute("""
    insert into {Delivery.rows()} (post_id, subscriber_id)
    select {post_id}, id from {Subscriber.rows()} where status = 'active' order by id
    """)
}

// Saves what an event does to a delivery, and returns it as it then is. The caller has locked both
// it and its subscriber.
pub fn advance(edit tx: Tx, delivery: Delivery, event: Event, subscriber: Subscriber) -> Delivery {
  // A moderator's decision has to come through `delivery_routes.review`, which says whose it is.
  proved require event is not :review(_)

  // What's saved is what the rules make of that event, and nothing else changes.
  claim before Tx.save<Delivery, sql.Everyone, Delivery>(_, _, was, saved) {
    was == delivery
      and saved == Delivery {
        ..delivery,
        progress: saved.progress,
        tag: saved.tag,
        reinstatements_seen: saved.reinstatements_seen,
        is_forgiven: saved.is_forgiven,
      }
      and follows(was, event, saved)
  }

  claim if succeeds {
    Tx.save<Delivery, sql.Everyone, Delivery>(_, _, _, result) called
  }

  // Every attempt has a tag, and it's the same one each time.
  claim if succeeds and event is :start { result.tag is not none }
  claim if succeeds and delivery.tag is not none { result.tag == delivery.tag }

  // A reported bounce is forgiven exactly when there's been a reinstatement since the last start.
  claim if succeeds {
    result.reinstatements_seen
      == (if event is :start { subscriber.reinstatements } else { delivery.reinstatements_seen })
  }

  claim if succeeds {
    result.is_forgiven
      == (if event is :report(:bounced) {
        subscriber.reinstatements > delivery.reinstatements_seen
      } else {
        delivery.is_forgiven
      })
  }

  var next = delivery.after(event)
  if event is :start {
    next.tag = delivery.tag else return_address.new_tag()
    next.reinstatements_seen = subscriber.reinstatements
  } else if event is :report(:bounced) {
    next.is_forgiven = subscriber.reinstatements > delivery.reinstatements_seen
  }

  tx.save(Delivery.rows(), delivery, next)
  next
}

// The saved progress is what the rules make of that event.
pub spec fn follows(was: Delivery, event: Event, saved: Delivery) -> Bool {
  any Clock.now() returned now { was.progress.after(event, now) == some(saved.progress) }
}

// Fails with 409 if that event can't happen to it now.
pub fn Delivery.after(self, event: Event) -> Delivery {
  progress = @progress.after(event, Clock.now())
    else fail error.conflict("That delivery is {@progress.status}.", code: "wrong_status")

  Delivery { ..self, progress }
}

pub fn save_answer(edit tx: Tx, delivery: Delivery, answer: Str) {
  tx.must_change("""
    update {Delivery.rows()} set last_answer = {answer}, answered_at = now()
    where id = {delivery.id}
    """)
}

pub fn lock_subscriber(edit tx: Tx, delivery: Delivery) -> Subscriber {
  claim if succeeds {
    any Tx.find_for_update<Subscriber, Subscriber, sql.Everyone, Int>(_, _, id) returned found {
      id == delivery.subscriber_id and found == some(result)
    }
  }

  row.required(tx.find_for_update<Subscriber>(Subscriber.rows(), delivery.subscriber_id))
}
