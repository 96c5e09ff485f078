// What a moderator sees of the deliveries, and their decisions on those in the review queue.
import error
import json { Json }
import sql { Row }
import server/db { Page, Tx }
import server/http
import server/owned
import server/tables { Shared }
import server/verbs { Verbs }
import ./deliveries { Delivery, follows }
import ./moderators { Moderator }
import ./progress { Decision, Status }
import ./subscribers { Subscriber }

pub fn add_routes(edit router: http.Router<Text>) {
  router.query("GET /deliveries", list_deliveries)
  router.query("GET /deliveries/:id", show_delivery)
  router.change("POST /deliveries/:id/review", review)
}

data View is Json, Row {
  id: Int,
  post_id: Int,
  subscriber_id: Int,
  address: Text,
  status: Status,
  attempts: Int,
  last_answer: Text?,
  answered_at: Moment?,
  next_try_at: Moment?,
  reviewed_by: Text?,
}

fn views() -> sql.Rows<View> {
  """
    select
      delivery.id, post_id, subscriber_id, address, delivery.status, attempts,
    last_answer, answered_at, reviewed_by,
      case when delivery.status = 'waiting' then due_at end as next_try_at
    from {Delivery.rows()} join {Subscriber.rows()} on subscriber.id = subscriber_id
    """
}

data Filter is http.Query {
  status: Status? = none,
  post_id: Int? = none,
  subscriber_id: Int? = none,
}

fn list_deliveries(
  _: Moderator,
  edit tx: Tx,
  filter: Filter,
  paging: owned.Wanted<100>,
) -> Page<View> {
  var rows = views()
  if filter.status is some(status) { rows = rows.where("status = {status}") }
  if filter.post_id is some(id) { rows = rows.where("post_id = {id}") }
  if filter.subscriber_id is some(id) { rows = rows.where("subscriber_id = {id}") }
  tx.page<View>(rows, "id", paging.page())
}

fn show_delivery(_: Moderator, edit tx: Tx, id: Int) -> View {
  error.found(tx.find<View>(views(), id))
}

// `attempts` is the count that the moderator saw. Without it, a repeated request could resend a
// copy whose second attempt nobody has looked at.
data Review is Json { decision: Decision, attempts: Int }

fn review(moderator: Moderator, edit tx: Tx, id: Int, given: Review) -> View {
  // The decision is saved in the caller's name, for the delivery and the attempt that they meant.
  claim before Tx.save<Delivery, sql.Everyone, Delivery>(_, _, was, saved) {
    last Tx.find_for_update<Delivery, Delivery, sql.Everyone, Int>(_, _, id) returned some(was)
      and was.progress.attempts == given.attempts
      and follows(was, :review(given.decision), saved)
      and saved.reviewed_by == some(moderator.id)
  }

  claim if succeeds { Tx.save called }

  delivery = error.found(tx.find_for_update<Delivery>(Delivery.rows(), id))
  if delivery.progress.attempts != given.attempts {
    fail error.conflict("That delivery has had another number of attempts.", code: "stale_review")
  }

  tx.save(Delivery.rows(), delivery, Delivery {
    ..delivery.after(:review(given.decision)),
    reviewed_by: copy moderator.id,
    reviewed_attempt: given.attempts,
  })

  show_delivery(moderator, edit tx, id)
}
