// The people on the list. A row is never deleted, so that someone who leaves and comes back is
// still the subscriber who was sent the earlier posts.
import error
import json { Json }
import smtp
import sql { Row }
import server/db { Page, Tx }
import server/http { Created }
import server/owned
import server/tables
import server/verbs { Verbs }
import ./list_settings
import ./moderators { Moderator }
import ./standing { Score, Standing, Status }

pub fn add_routes(edit router: http.Router<Text>) {
  router.change("POST /subscribers", subscribe)
  router.query("GET /subscribers", list_subscribers)
  router.query("GET /subscribers/:id", show_subscriber)
  router.change("DELETE /subscribers/:id", unsubscribe)
  router.change("POST /subscribers/:id/reinstate", reinstate)
}

pub data Subscriber is Row { id: Int, address: Text, standing: Standing, reinstatements: Int }

pub Subscriber is tables.Shared {
  name = "subscriber"
  fixed = ["address"]
}

data View is Json, Row { id: Int, address: Text, status: Status, bounce_score: Score }

type Address = Text where smtp.Address.parse(it) is not none, "must be one e-mail address"
data NewSubscriber is Json { address: Address }

fn subscribe(_: Moderator, edit tx: Tx, new: NewSubscriber) -> Created<View> {
  added = tx.execute_one<View>("""
    insert into {Subscriber.rows()} (address) values ({new.address})
    on conflict do nothing returning *
    """)
  Created(added else fail error.conflict("That address is known already.", code: "known_address"))
}

data Filter is http.Query { status: Status? = none, address: Text? = none }

fn list_subscribers(
  _: Moderator,
  edit tx: Tx,
  filter: Filter,
  paging: owned.Wanted<100>,
) -> Page<View> {
  var rows = Subscriber.rows()
  if filter.status is some(status) { rows = rows.where("status = {status}") }
  if filter.address is some(address) { rows = rows.where("mailbox = {address.lower_ascii()}") }

  tx.page<View>(rows, "id", paging.page())
}

fn show_subscriber(_: Moderator, edit tx: Tx, id: Int) -> View {
  error.found(tx.find<View>(Subscriber.rows(), id))
}

fn unsubscribe(_: Moderator, edit tx: Tx, id: Int) {
  tx.must_change("update {Subscriber.rows()} set status = {Status.unsubscribed} where id = {id}")
}

// Puts someone who was suspended, or who left, back on the list with a clean score.
fn reinstate(moderator: Moderator, edit tx: Tx, id: Int) -> View {
  subscriber = error.found(tx.find_for_update<Subscriber>(Subscriber.rows(), id))
  if subscriber.standing.status is :active {
    fail error.conflict("That subscriber is active already.", code: "already_active")
  }

  tx.must_change("""
    update {Subscriber.rows()} set
      status = {Status.active}, bounce_score = 0, forgiven_bounces = forgiven_bounces + bounce_score,
      reinstatements = reinstatements + 1, reinstated_by = {moderator.id}
    where id = {id}
    """)
  show_subscriber(moderator, edit tx, id)
}

// An active subscriber is suspended exactly when the saved score has reached the list's threshold.
// Anyone else keeps their status.
pub spec fn is_status_due(was: Standing, saved: Standing) -> Bool {
  any list_settings.get() returned list {
    if was.status is :active and saved.bounce_score >= list.bounce_threshold {
      saved.status is :suspended
    } else {
      saved.status == was.status
    }
  }
}

pub fn save_standing(edit tx: Tx, subscriber: Subscriber, standing: Standing) {
  claim before Tx.save<Subscriber, sql.Everyone, Subscriber>(_, _, was, saved) {
    was == subscriber and saved == Subscriber { ..subscriber, standing }
  }

  claim Tx.save.calls.size == 1

  tx.save(Subscriber.rows(), subscriber, Subscriber { ..subscriber, standing })
}
