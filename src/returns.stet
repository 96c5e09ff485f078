// Takes in the mail that comes back to a copy's return address, and acts on it if it's a report.
import codec
import error
import json { Json }
import sha256
import sql { Row }
import server/db { Page, Tx }
import server/http { SignedIn }
import server/owned
import server/row
import server/tables { Shared }
import server/verbs { Verbs }
import ./callers
import ./deliveries { Delivery, lock_subscriber, save_answer }
import ./list_settings
import ./moderators { Moderator }
import ./progress { Status }
import ./refusal
import ./report { Report }
import ./return_address { Tag }
import ./return_effect { Effect, Ending }
import ./subscribers { is_status_due, save_standing }

const max_mail_bytes = 12 << 20

pub fn add_routes(edit router: http.Router<Text>) {
  inbound = http.Options { caller_kinds: [callers.mail_server], max_body: max_mail_bytes, cpu: 5s }
  router.with(inbound, group => group.write("POST /returns", receive))
  router.query("GET /returns", list_returns)
  router.with(http.Options { cpu: 5s }, group => {
    group.query("GET /returns/:id/message", download_message)
  })
}

// The row also has the message, which is only read where it's needed, since it may be large.
data ReturnedMail is Json, Row { id: Int, received_at: Moment, delivery_id: Int?, effect: Effect }
ReturnedMail is tables.Shared { name = "returned_mail" }

type Address = Text where not it.is_empty(), "can't be empty"
data Destination is http.Query { to: Address }

// A mail that's handed in twice for the same tag has the same `fingerprint` both times.
data Incoming { tag: Tag?, fingerprint: Text, report: Report?, bytes: [u8] }

fn receive(_: SignedIn<Text>, destination: Destination, mail: http.Body) -> http.Response {
  tag = return_address.tag_in(destination.to)
  incoming = Incoming {
    tag: Tag.of(tag),
    fingerprint: fingerprint_of(tag, mail.bytes),
    report: report.read(mail.bytes),
    bytes: mail.bytes,
  }

  (status, kept) = db.transaction(tx => take_in(edit tx, incoming))
  http.json(status, json.encode(kept))
}

fn fingerprint_of(tag: Str, bytes: [u8]) -> Text {
  var hash = sha256.Sha256.new()
  hash.add("{tag.size}:{tag}")
  hash.add(bytes)
  codec.hex(hash.digest())
}

// A mail server that misses our reply sends the mail again. It then gets the same answer, with 200.
fn take_in(edit tx: Tx, incoming: Incoming) -> (u16, ReturnedMail) {
  // A mail is kept with the effect that it has on its tag's delivery, and never during an attempt.
  claim before keep(_, _, delivery_id, effect) {
    last lock_delivery(_, incoming.tag) returned locked
      and delivery_id == locked?.id
      and effect == effect_of(locked?.progress.status, incoming.report)
      and locked?.progress.status != some(Status.sending)
  }

  // Only that delivery is ended, by a mail that's newly kept, and as its effect says.
  claim before end_delivery(_, ended, ending) {
    last lock_delivery(_, incoming.tag) returned some(ended)
      and last keep(_, _, _, effect) returned some(_)
      and effect == ending
  }

  // That happens once for each such mail.
  claim end_delivery.calls.size <= 1
  claim after keep(_, _, _, effect) returned some(_) {
    if succeeds and effect is :bounced | :returned { end_delivery returned _ }
  }

  found = lock_delivery(edit tx, incoming.tag)
  if find_earlier(edit tx, incoming) is some(earlier) { return (200, earlier) }

  // The report may have overtaken the relay's answer, which has to be saved first.
  status = found?.progress.status
  if status is some(:sending) {
    fail error.conflict("That delivery is being sent, so try again.", code: "still_sending")
  }

  // With no delivery to lock, the same mail may have been kept since we looked.
  effect = effect_of(status, incoming.report)
  kept = keep(edit tx, incoming, found?.id, effect)
    else return (200, row.required(find_earlier(edit tx, incoming)))

  if effect is :bounced | :returned
      and found is some(delivery)
      and incoming.report is some(failure) {
    end_delivery(edit tx, delivery, effect)
    save_answer(edit tx, delivery, failure.summary())
  }

  (201, kept)
}

// `status` is that of the delivery which has the mail's tag, if any has.
fn effect_of(status: Status?, found: Report?) -> Effect {
  claim (result is :unmatched) == (status is none)
  claim (result is :unread) == (status is not none and found is none)

  // Just a report of failure ends a delivery, and only one that the relay may have taken.
  claim (result is :bounced | :returned)
    == (status is some(:accepted | :in_review | :confirmed | :dropped)
      and found is some(said)
      and said.has_failed)

  // Just these eight codes make it a bounce.
  claim if result is :bounced | :returned and found is some(said) {
    (result is :bounced)
      == (said.status is "5.1.1" | "5.1.2" | "5.1.3" | "5.1.6" | "5.1.10" | "5.2.1" | "5.2.2"
        | "5.4.4")
  }

  delivery_status = status else return :unmatched
  said = found else return :unread
  if not said.has_failed { return :ignored }
  if delivery_status is not :accepted | :in_review | :confirmed | :dropped { return :ignored }
  if refusal.is_mailbox_code(said.status) { :bounced } else { :returned }
}

fn end_delivery(edit tx: Tx, delivery: Delivery, ending: Ending) {
  claim before deliveries.advance(_, moved, event, subscriber) {
    moved == delivery
      and event == :report(ending)
      and last lock_subscriber(_, delivery) returned subscriber
  }

  // Its own subscriber gets one point, along with any suspension that it leads to.
  claim before save_standing(_, was, saved) {
    last lock_subscriber(_, delivery) returned was
      and saved.bounce_score == was.standing.bounce_score + 1
      and is_status_due(was.standing, saved)
  }

  // That's exactly when it's a bounce, and they weren't reinstated after its last start.
  claim if succeeds {
    deliveries.advance returned _
      and last lock_subscriber(_, delivery) returned locked
      and save_standing.calls.size
        == (if ending is :bounced and locked.reinstatements <= delivery.reinstatements_seen {
          1
        } else {
          0
        })
  }

  subscriber = lock_subscriber(edit tx, delivery)
  ended = deliveries.advance(edit tx, delivery, :report(ending), subscriber)
  if ending is :bounced and not ended.is_forgiven {
    threshold = list_settings.get().bounce_threshold
    save_standing(edit tx, subscriber, subscriber.standing.after_bounce(threshold))
  }
}

fn lock_delivery(edit tx: Tx, tag: Tag?) -> Delivery? {
  id = try tx.one<Int>("select id from {Delivery.rows()} where tag = {tag}")
  tx.find_for_update<Delivery>(Delivery.rows(), id)
}

fn find_earlier(edit tx: Tx, incoming: Incoming) -> ReturnedMail? {
  tx.one<ReturnedMail>("""
    select id, received_at, delivery_id, effect from {ReturnedMail.rows()}
    where fingerprint = {incoming.fingerprint}
    """)
}

// Returns none if that mail has been kept already.
fn keep(edit tx: Tx, incoming: Incoming, delivery_id: Int?, effect: Effect) -> ReturnedMail? {
  tx.execute_one<ReturnedMail>("""
    insert into {ReturnedMail.rows()} (fingerprint, delivery_id, effect, message)
    values ({incoming.fingerprint}, {delivery_id}, {effect}, {incoming.bytes})
    on conflict (fingerprint) do nothing returning id, received_at, delivery_id, effect
    """)
}

data Filter is http.Query { effect: Effect? = none, delivery_id: Int? = none }

fn list_returns(
  _: Moderator,
  edit tx: Tx,
  filter: Filter,
  paging: owned.Wanted<100>,
) -> Page<ReturnedMail> {
  var rows = ReturnedMail.rows()
  if filter.effect is some(effect) { rows = rows.where("effect = {effect}") }
  if filter.delivery_id is some(id) { rows = rows.where("delivery_id = {id}") }
  tx.page<ReturnedMail>(rows, "id", paging.page())
}

fn download_message(_: Moderator, edit tx: Tx, id: Int) -> http.Response {
  bytes = tx.one<List<u8>>("select message from {ReturnedMail.rows()} where id = {id}")
  http.download("return-{id}.eml", error.found(bytes))
}

// This follows from the claims on `effect_of`, but would fail if a harmful case were added both to
// them and to the code.
pub proof fn nobody_is_blamed_unfairly(status: Status?, said: Report) {
  // I'm never blamed for passing trouble, for a policy, or twice for one copy.
  claim if effect_of(status, said) is :bounced {
    said.status.starts_with("5.")
      and not said.status.starts_with("5.7.")
      and status is not some(:bounced | :returned)
  }
}
