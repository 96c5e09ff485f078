import keys
import settings
import smtp
import server/db
import server/scenarios
import server/test_db
import ./list_settings { ListSettings }
import ./progress
import ./scenes/helpers
import ./scenes/plain_sql { add_delivery, with_database }

with scenarios, Keys, keys.KeyChecks = helpers.fake_keys()

fn saved_deliveries() -> List<Delivery> {
  with db.Pool = db.new_pool(), db.Db = test_db.of_scene() {
    db.transaction(tx => tx.all<Delivery>("select * from {Delivery.rows()} order by id"))
  }
}

// Resends the first post in the name of mo. No server is running, so its copies stay as they're
// saved.
fn resend_first_post() -> Int {
  address = smtp.Address.parse("talk@lists.example") else panic("it's valid")
  list = ListSettings { address, bounce_address: address, bounce_threshold: 3 }
  with db.Pool = db.new_pool(), db.Db = test_db.of_scene(), settings.Given = settings.give(list) {
    db.transaction(tx => resend_failed(edit tx, 1, "mo"))
  }
}

// What a review's `resend` would make of a copy, except that one in review has to be left alone.
fn once_resent(was: Delivery, now: Moment) -> Delivery {
  if was.progress.status is :in_review { return was }
  next = was.progress.after(:review(:resend), now) else return was
  Delivery { ..was, progress: next, reviewed_by: "mo", reviewed_attempt: was.progress.attempts }
}

test "the SQL that resends a post agrees with the proved step, for a copy in every status" {
  with_database(() => {
    for id, status in progress.Status.all { add_delivery(id, status, deferrals: 2) }
    before = saved_deliveries()
    (began, count, ended) = (Clock.now(), resend_first_post(), Clock.now())
    after = saved_deliveries()

    // The database read the clock at some moment during the call.
    changed = after.filter(delivery => not before.has(delivery))
    now = changed.first()?.progress.due_at else panic("a copy should be due again")
    expect began <= now <= ended

    expect after == before.map(was => once_resent(was, now))
    expect count == changed.size
  })
}
