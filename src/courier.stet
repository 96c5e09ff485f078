// Sends the deliveries that are due. An attempt is saved as begun, then the relay is called, and
// then its answer is saved. Both transactions lock the delivery and then its subscriber.
import smtp
import sql { Row }
import server/db { Tx }
import server/jobs
import server/jobs_sql
import server/mail
import server/row
import server/tables { Shared }
import ./deliveries { Delivery, lock_subscriber, save_answer }
import ./list_settings
import ./posts { Post }
import ./progress { Event }
import ./relay { Answer }
import ./return_address
import ./standing { Standing, Threshold }
import ./subscribers { Subscriber, is_status_due, save_standing }

// Every copy of the server runs this, and they share out the work.
pub fn run(through: mail.Relay) {
  jobs_sql.run_due(
    "deliveries",
    () => Delivery.rows().where("status in ('waiting', 'sending')"),
    "due_at",
    once_per: "id",
    begin,
    job => send(through, job.value),
    save,
    jobs.Options { max_concurrent: 8, try_timeout: mail.try_timeout },
  )
}

data Envelope { sender: smtp.Address, recipient: smtp.Address, message: List<u8> }

// Returns what to send, or none if nothing is to be sent now.
fn begin(edit tx: Tx, delivery: Delivery, _was_cut_short: Bool) -> Envelope? {
  // A copy only leaves on its turn, and once the start of its attempt is in this transaction.
  claim if succeeds and result is not none {
    delivery.progress.status is not :sending
      and last turn(_, _, _) returned :start
      and deliveries.advance(_, delivery, :start, _) returned _
  }

  // The recipient is this delivery's subscriber, who isn't suspended, hasn't left and is below the
  // threshold.
  claim if succeeds and result is some(envelope) {
    last lock_subscriber(_, delivery) returned locked
      and envelope.recipient.as_str() == locked.address
      and locked.standing.status is :active
      and any list_settings.get() returned list {
        locked.standing.bounce_score < list.bounce_threshold
      }
  }

  // The sender is the bounce address, with the tag that's saved for this delivery.
  claim if succeeds and result is some(envelope) {
    last deliveries.advance(_, delivery, :start, _) returned started
      and started.tag is some(tag)
      and any list_settings.get() returned list {
        return_address.with_tag(list.bounce_address, tag) == some(envelope.sender)
      }
  }

  // The message is this delivery's post, which has been approved.
  claim if succeeds and result is some(envelope) {
    last find_post(_, delivery) returned stored
      and stored.status is :approved
      and envelope.message == stored.message
  }

  // Beginning an attempt never changes a score. It only suspends someone who's at the threshold.
  claim before save_standing(_, was, saved) {
    saved.bounce_score == was.standing.bounce_score
      and last lock_subscriber(_, delivery) returned was
      and is_status_due(was.standing, saved)
  }

  // An attempt that was cut short is saved as unknown, and any other delivery gets its turn.
  claim before deliveries.advance(_, moved, event, _) {
    moved == delivery
      and (if delivery.progress.status is :sending {
        event is :end(:unknown)
      } else {
        last turn(_, _, _) returned event
      })
  }

  // The reinstatements that an attempt notes are those of its own subscriber.
  claim before deliveries.advance(_, _, _, subscriber) {
    last lock_subscriber(_, delivery) returned subscriber
  }

  claim if succeeds { save_standing called and deliveries.advance returned _ }

  // Someone in good standing is never skipped.
  claim before deliveries.advance(_, _, event, _) {
    if event is :skip {
      last save_standing(_, _, saved) returned _ and saved.status is not :active
    }
  }

  // An attempt that's saved as begun has something to send.
  claim if succeeds {
    (result is not none) == deliveries.advance(_, _, :start, _) called
  }

  // An attempt began and its answer was never saved, as after a crash. The row itself says so,
  // which unlike the job's memory of it doesn't expire.
  if delivery.progress.status is :sending {
    save(edit tx, some(delivery), Answer { outcome: :unknown, detail: "the attempt was cut short" })
    return none
  }

  list = list_settings.get()
  threshold = list.bounce_threshold
  subscriber = lock_subscriber(edit tx, delivery)
  save_standing(edit tx, subscriber, subscriber.standing.held_to(threshold))

  event = turn(subscriber.standing, threshold, is_being_sent_to(edit tx, subscriber))
  advanced = deliveries.advance(edit tx, delivery, event, subscriber)
  if event is not :start { return none }

  post = find_post(edit tx, delivery)
  if post.status is not :approved { panic("only an approved post has deliveries") }

  tag = advanced.tag else panic("an attempt has a tag")
  Envelope {
    sender: return_address.with_tag(list.bounce_address, tag)
      else panic("its length was checked at startup"),
    recipient: smtp.Address.parse(subscriber.address) else panic("it was checked as they joined"),
    message: post.message,
  }
}

// Decides what happens to a delivery that's due. A subscriber is sent one copy at a time, or a
// second could be on its way when the first one's bounce suspends them.
fn turn(standing: Standing, threshold: Threshold, is_busy: Bool) -> Event {
  claim (result is :start)
    == (standing.status is :active and standing.bounce_score < threshold and not is_busy)

  // Someone in good standing never misses a post because of this.
  claim if standing.status is :active and standing.bounce_score < threshold {
    result is :start | :postpone
  }

  if standing.held_to(threshold).status is not :active { return :skip }
  if is_busy { :postpone } else { :start }
}

fn send(through: mail.Relay, envelope: Envelope) -> Answer {
  // The relay is given this envelope, once, and its answer is the one that's passed on.
  claim before relay.send(_, sender, recipient, message) {
    sender == envelope.sender and recipient == envelope.recipient and message == envelope.message
  }

  claim relay.send.calls.size == 1 and last relay.send returned result

  relay.send(through, envelope.sender, envelope.recipient, envelope.message)
}

fn save(edit tx: Tx, found: Delivery?, answer: Answer) {
  // The score that's saved is one higher if the copy bounced, and otherwise the same.
  claim before save_standing(_, was, saved) {
    saved.bounce_score
      == was.standing.bounce_score + (if answer.outcome is :bounced { 1 } else { 0 })
  }

  // Any other refusal leaves someone who was in good standing exactly as they were.
  claim before save_standing(_, was, saved) {
    any list_settings.get() returned list {
      if answer.outcome is :refused and was.standing.bounce_score < list.bounce_threshold {
        saved == was.standing
      }
    }
  }

  // The score is saved for that delivery's subscriber, along with any suspension that it leads to.
  claim before save_standing(_, was, saved) {
    found is some(delivery)
      and last lock_subscriber(_, delivery) returned was
      and is_status_due(was.standing, saved)
  }

  // The delivery is moved on by that same outcome.
  claim before deliveries.advance(_, moved, event, _) {
    found == some(moved) and event == :end(answer.outcome)
  }

  // Neither is saved without the other, and a bounce is counted once.
  claim if succeeds {
    save_standing.calls.size == 1 and deliveries.advance returned _
  }

  delivery = found else panic("a delivery is never deleted")
  subscriber = lock_subscriber(edit tx, delivery)
  threshold = list_settings.get().bounce_threshold
  save_standing(edit tx, subscriber, subscriber.standing.after(answer.outcome, threshold))
  _ = deliveries.advance(edit tx, delivery, :end(answer.outcome), subscriber)
  save_answer(edit tx, delivery, answer.detail)
}

data StoredPost is Row { id: Int, status: posts.Status, message: List<u8> }

fn find_post(edit tx: Tx, delivery: Delivery) -> StoredPost {
  claim if succeeds {
    any Tx.find<StoredPost, sql.Writable<Post, sql.Everyone>, Int>(_, _, id) returned found {
      id == delivery.post_id and found == some(result)
    }
  }

  row.required(tx.find<StoredPost>(Post.rows(), delivery.post_id))
}

// The answer holds for as long as the subscriber is locked.
fn is_being_sent_to(edit tx: Tx, subscriber: Subscriber) -> Bool {
  tx.one<Int>(
    "select id from {Delivery.rows()} where subscriber_id = {subscriber.id} and status = 'sending'"
  ) is not none
}
