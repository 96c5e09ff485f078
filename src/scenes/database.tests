// The database has to refuse these writes, which no route should ever try.
import keys
import sql
import server/db
import server/scenarios { kill }
import server/test_db
import ./fake_relay { FakeRelay }
import ./helpers { deliveries_become, log_in, new_post, publish, subscribe, with_server }

with scenarios, Keys, keys.KeyChecks = helpers.fake_keys(), FakeRelay = fake_relay.new()

fn is_refused(statement: sql.Statement) -> Bool {
  with db.Pool = db.new_pool(), db.Db = test_db.of_scene() {
    _ = db.execute(statement) catch _ { return true }
  }

  false
}

test "a delivery needs an approved post, and a subscriber has one of each post" {
  with_server(() => {
    mo = log_in()
    publish(mo, "Approved")
    _ = (new_post("Held"), mo.post("{new_post("Rejected")}/reject", ""), subscribe(mo, "ann"))

    expect is_refused("insert into delivery (post_id, subscriber_id) values (2, 1)")
    expect is_refused("insert into delivery (post_id, subscriber_id) values (3, 1)")
    expect not is_refused("insert into delivery (post_id, subscriber_id) values (1, 1)")
    expect is_refused("insert into delivery (post_id, subscriber_id) values (1, 1)")

    expect is_refused("update post set status = 'rejected' where id = 1")
    expect is_refused("update post set status = 'approved' where id = 2")
  })
}

test "an accepted delivery can't be queued again, and a subscriber has one attempt at a time" {
  with_server(() => {
    mo = log_in()
    _ = subscribe(mo, "ann")
    publish(mo, "Lunch")
    expect deliveries_become("accepted")
    expect is_refused("update delivery set status = 'waiting'")

    FakeRelay.treat("ann", :hang_up_after_message)
    for subject in ["Dinner", "Supper"] { publish(mo, subject) }
    expect deliveries_become("accepted in_review in_review")
    kill()
    expect not is_refused("""
      update delivery set status = 'waiting', reviewed_attempt = 1,
        reviewed_by = (select id from st_member)
      where status = 'in_review'
      """)
    expect not is_refused("update delivery set status = 'sending', attempts = 2 where id = 2")
    expect is_refused("update delivery set status = 'sending', attempts = 2 where id = 3")
  })
}
