// Sends the deliveries that are due. An attempt is saved as begun, then the relay is called, and
// then its answer is saved. Both transactions lock the delivery and then its subscriber.
import smtp
import sql { Row }
import server/db { Tx }
import server/jobs
import server/jobs_sql
import server/mail
import server/row
import server/tables { Shared }
import ./deliveries { Delivery, lock_subscriber, save_answer }
import ./list_settings
import ./posts { Post }
import ./progress { Event }
import ./relay { Answer }
import ./return_address
import ./standing { Standing, Threshold }
import ./subscribers { Subscriber, is_status_due, save_standing }

// Every copy of the server runs this, and they share out the work.
pub fn run(through: mail.Relay) {
  jobs_sql.run_due(
    "deliveries",
    () => Delivery.rows().where("status in ('waiting', 'sending')"),
    "due_at",
    once_per: "id",
    begin,
    job => send(through, job.value),
    save,
    jobs.Options { max_concurrent: 8, try_timeout: mail.try_timeout },
  )
}

data Envelope { sender: smtp.Address, recipient: smtp.Address, message: List<u8> }

// An attempt that's been saved as begun, with its delivery as it was saved.
data Attempt { delivery: Delivery, subscriber: Subscriber }

// Returns what to send, or none if nothing is to be sent now.
fn begin(edit tx: Tx, delivery: Delivery, _was_cut_short: Bool) -> Envelope? {
  // An attempt that was cut short is saved as unknown, and any other delivery gets its turn.
  claim before save(_, found, answer) {
    delivery.progress.status is :sending and found == some(delivery) and answer.outcome is :unknown
  }

  claim before take_turn(_, due) { delivery.progress.status is not :sending and due == delivery }

  // A copy leaves exactly when its turn starts an attempt, and it's that attempt's copy.
  claim if succeeds {
    if result is some(envelope) {
      take_turn.calls.size == 1
        and last take_turn returned some(attempt)
        and last envelope_for(_, attempt) returned envelope
    } else {
      save returned _ or (take_turn.calls.size == 1 and last take_turn returned none)
    }
  }

  // An attempt began and its answer was never saved, as after a crash. The row itself says so,
  // which unlike the job's memory of it doesn't expire.
  if delivery.progress.status is :sending {
    save(edit tx, some(delivery), Answer { outcome: :unknown, detail: "the attempt was cut short" })
    return none
  }

  attempt = try take_turn(edit tx, delivery)
  envelope_for(edit tx, attempt)
}

// Starts, postpones or skips a delivery that's waiting. Returns the attempt, if one was started.
fn take_turn(edit tx: Tx, delivery: Delivery) -> Attempt? {
  // A turn never changes a score. It only suspends someone who's at the threshold.
  claim before save_standing(_, was, saved) {
    saved.bounce_score == was.standing.bounce_score
      and last lock_subscriber(_, delivery) returned was
      and is_status_due(was.standing, saved)
  }

  // The delivery takes the step that `turn` chose, and someone in good standing is never skipped.
  claim before deliveries.advance(_, moved, event, subscriber) {
    moved == delivery
      and last turn(_, _, _) returned event
      and last lock_subscriber(_, delivery) returned subscriber
      and (if event is :skip {
        last save_standing(_, _, saved) returned _ and saved.status is not :active
      })
  }

  // Both are saved, and any attempt that's saved as begun is returned.
  claim if succeeds {
    save_standing called
      and deliveries.advance returned _
      and (result is not none) == deliveries.advance(_, _, :start, _) called
  }

  // It's of this delivery's post, to its subscriber, who is active and below the threshold.
  claim if succeeds and result is some(attempt) {
    last deliveries.advance(_, delivery, :start, attempt.subscriber) returned attempt.delivery
      and attempt.delivery.post_id == delivery.post_id
      and attempt.subscriber.standing.status is :active
      and any list_settings.get() returned list {
        attempt.subscriber.standing.bounce_score < list.bounce_threshold
      }
  }

  threshold = list_settings.get().bounce_threshold
  subscriber = lock_subscriber(edit tx, delivery)
  save_standing(edit tx, subscriber, subscriber.standing.held_to(threshold))

  event = turn(subscriber.standing, threshold, is_being_sent_to(edit tx, subscriber))
  advanced = deliveries.advance(edit tx, delivery, event, subscriber)
  if event is :start { Attempt { delivery: advanced, subscriber } } else { none }
}

// Decides what happens to a delivery that's due. A subscriber is sent one copy at a time, or a
// second could be on its way when the first one's bounce suspends them.
fn turn(standing: Standing, threshold: Threshold, is_busy: Bool) -> Event {
  claim (result is :start)
    == (standing.status is :active and standing.bounce_score < threshold and not is_busy)

  // Someone in good standing never misses a post because of this.
  claim if standing.status is :active and standing.bounce_score < threshold {
    result is :start | :postpone
  }

  if standing.held_to(threshold).status is not :active { return :skip }
  if is_busy { :postpone } else { :start }
}

fn envelope_for(edit tx: Tx, attempt: Attempt) -> Envelope {
  // It's to the attempt's subscriber, from the bounce address with its delivery's tag.
  claim if succeeds {
    result.recipient.as_str() == attempt.subscriber.address
      and attempt.delivery.tag is some(tag)
      and any list_settings.get() returned list {
        return_address.with_tag(list.bounce_address, tag) == some(result.sender)
      }
  }

  // The message is that delivery's post, which has been approved.
  claim if succeeds {
    last find_post(_, attempt.delivery) returned stored
      and stored.status is :approved
      and result.message == stored.message
  }

  post = find_post(edit tx, attempt.delivery)
  if post.status is not :approved { panic("only an approved post has deliveries") }

  tag = attempt.delivery.tag else panic("an attempt has a tag")
  Envelope {
    sender: return_address.with_tag(list_settings.get().bounce_address, tag)
      else panic("its length was checked at startup"),
    recipient: smtp.Address.parse(attempt.subscriber.address)
      else panic("it was checked as they joined"),
    message: post.message,
  }
}

fn send(through: mail.Relay, envelope: Envelope) -> Answer {
  // The relay is given this envelope, once, and its answer is the one that's passed on.
  claim before relay.send(_, sender, recipient, message) {
    sender == envelope.sender and recipient == envelope.recipient and message == envelope.message
  }

  claim relay.send.calls.size == 1 and last relay.send returned result

  relay.send(through, envelope.sender, envelope.recipient, envelope.message)
}

fn save(edit tx: Tx, found: Delivery?, answer: Answer) {
  // The score that's saved is one higher if the copy bounced, and otherwise the same.
  claim before save_standing(_, was, saved) {
    saved.bounce_score
      == was.standing.bounce_score + (if answer.outcome is :bounced { 1 } else { 0 })
  }

  // Any other refusal leaves someone who was in good standing exactly as they were.
  claim before save_standing(_, was, saved) {
    any list_settings.get() returned list {
      if answer.outcome is :refused and was.standing.bounce_score < list.bounce_threshold {
        saved == was.standing
      }
    }
  }

  // The score is saved for that delivery's subscriber, along with any suspension that it leads to.
  claim before save_standing(_, was, saved) {
    found is some(delivery)
      and last lock_subscriber(_, delivery) returned was
      and is_status_due(was.standing, saved)
  }

  // The delivery is moved on by that same outcome.
  claim before deliveries.advance(_, moved, event, subscriber) {
    found == some(moved)
      and event == :end(answer.outcome)
      and last lock_subscriber(_, moved) returned subscriber
  }

  // Neither is saved without the other, and a bounce is counted once.
  claim if succeeds {
    save_standing.calls.size == 1 and deliveries.advance returned _
  }

  delivery = found else panic("a delivery is never deleted")
  subscriber = lock_subscriber(edit tx, delivery)
  threshold = list_settings.get().bounce_threshold
  save_standing(edit tx, subscriber, subscriber.standing.after(answer.outcome, threshold))
  _ = deliveries.advance(edit tx, delivery, :end(answer.outcome), subscriber)
  save_answer(edit tx, delivery, answer.detail)
}

data StoredPost is Row { id: Int, status: posts.Status, message: List<u8> }

fn find_post(edit tx: Tx, delivery: Delivery) -> StoredPost {
  claim if succeeds {
    any Tx.find<StoredPost, sql.Writable<Post, sql.Everyone>, Int>(_, _, id) returned found {
      id == delivery.post_id and found == some(result)
    }
  }

  row.required(tx.find<StoredPost>(Post.rows(), delivery.post_id))
}

// The answer holds for as long as the subscriber is locked.
fn is_being_sent_to(edit tx: Tx, subscriber: Subscriber) -> Bool {
  tx.one<Int>(
    "select id from {Delivery.rows()} where subscriber_id = {subscriber.id} and status = 'sending'"
  ) is not none
}
