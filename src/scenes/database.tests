// The database under a real server: writes that it has to refuse, and upgrades from older builds.
import keys
import sql
import server/db { Schema }
import server/scenarios { kill }
import server/test_db
import ../database
import ../main
import ./fake_relay { FakeRelay }
import ./helpers {
  Migration, deliveries_become, log_in, new_post, publish, standing_of, steps_before, subscribe,
  with_rows, with_server,
}
import ./plain_sql { broken_rule, each_breaks }

with scenarios, Keys, keys.KeyChecks = helpers.fake_keys(), FakeRelay = fake_relay.new()

test "a delivery needs an approved post, and a subscriber has one of each post" {
  with_server(() => {
    mo = log_in()
    publish(mo, "Approved")
    _ = (new_post("Held"), mo.post("{new_post("Rejected")}/reject", ""), subscribe(mo, "ann"))

    each_breaks("only_approved_posts", [
      "insert into delivery (post_id, subscriber_id) values (2, 1)",
      "insert into delivery (post_id, subscriber_id) values (3, 1)",
    ])
    add: sql.Statement = "insert into delivery (post_id, subscriber_id) values (1, 1)"
    expect broken_rule([add]) == ""
    expect broken_rule([add]) == "one_delivery_each"

    expect broken_rule(["update post set status = 'rejected' where id = 1"]) == "decision_is_final"
    expect broken_rule(["update post set status = 'approved' where id = 2"])
      == "decided_by_a_moderator"
  })
}

test "an accepted delivery can't be queued again, and a subscriber has one attempt at a time" {
  with_server(() => {
    mo = log_in()
    _ = subscribe(mo, "ann")
    publish(mo, "Lunch")
    expect deliveries_become("accepted")
    expect broken_rule(["update delivery set status = 'waiting'"])
      == "delivery_follows_its_steps_v3"

    FakeRelay.treat("ann", :hang_up_after_message)
    for subject in ["Dinner", "Supper"] { publish(mo, subject) }
    expect deliveries_become("accepted in_review in_review")
    kill()
    resend: sql.Statement = """
      update delivery set status = 'waiting', reviewed_attempt = 1,
        reviewed_by = (select id from st_member)
      where status = 'in_review'
      """
    expect broken_rule([resend]) == ""
    expect broken_rule(["update delivery set status = 'sending', attempts = 2 where id = 2"]) == ""
    expect broken_rule(["update delivery set status = 'sending', attempts = 2 where id = 3"])
      == "one_attempt_at_a_time"
  })
}

test "each migration that scenes stop before is at the position that they take it to be" {
  migration = each(Migration.all)
  has_run = each(false, true)
  steps = database.Migrations.steps[..migration.position + (if has_run { 1 } else { 0 })]
  test_db.run(main.main, steps, autostart: false, () => {
    expect test_db.rows("select name from st_step").has([some(migration.name)]) == has_run
  })
}

// Ann had three bounces, was reinstated, and has had one since.
const earlier_rows: Sql = """
  insert into st_member (id, name, stamp) values ('mo', 'mo', '1');
  insert into subscriber (address, bounce_score) values ('ann@example.com', 1);
  insert into post (fingerprint, status, decided_by, sender_name, sender_address, subject, message)
    select n, 'approved', 'mo', '', '', '', '' from generate_series(1, 4) n;
  insert into delivery (post_id, subscriber_id, status, attempts)
    select id, 1, 'bounced', 1 from post
  """

test "a score from before the database counted bounces is kept, and goes on from there" {
  with_rows([earlier_rows], steps_before(:add_reviewed_attempt), () => {
    mo = log_in()
    expect standing_of(mo, "/subscribers/1") == "active 1"

    FakeRelay.treat("ann", :refuse_recipient("550 5.1.1 no such user"))
    for subject in ["Lunch", "Dinner"] { publish(mo, subject) }
    expect deliveries_become("bounced bounced bounced bounced bounced bounced")
    expect standing_of(mo, "/subscribers/1") == "suspended 3"
    expect mo.post("/subscribers/1/reinstate", "").int_at("bounce_score") == 0
  })
}
