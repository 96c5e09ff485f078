import keys
import tasks
import server/scenarios { becomes_true, consistently }
import ./fake_relay { FakeRelay, attempts_for }
import ./helpers {
  deliveries_become, log_in, publish, review, run_out_of_tries, standing_of, subscribe, with_server,
}

with scenarios, Keys, keys.KeyChecks = helpers.fake_keys(), FakeRelay = fake_relay.new()

test "a moderator confirms, drops or resends what's in review, and nothing else" {
  with_server(() => {
    mo = log_in()
    for name in ["ann", "bo", "cy", "di"] { _ = subscribe(mo, name) }
    for name in ["ann", "bo", "cy"] { FakeRelay.treat(name, :hang_up_after_message) }
    publish(mo, "Lunch")
    expect deliveries_become("in_review in_review in_review accepted")

    FakeRelay.treat("cy", :accept)
    expect review(mo, 1, "confirm", 1).text_at("reviewed_by") != ""
    expect review(mo, 2, "drop", 1).status() == 200
    expect review(mo, 3, "resend", 1).status() == 200
    expect deliveries_become("confirmed dropped accepted accepted")
    expect attempts_for("cy")[1].message == attempts_for("cy")[0].message

    for (id, attempts) in [(1, 1), (2, 1), (3, 2), (4, 1)] {
      expect review(mo, id, "resend", attempts).text_at("code") == "wrong_status"
    }

    expect consistently(5s, () => FakeRelay.transactions().size == 5)
  })
}

test "a resend that's asked for twice, at once or later, is made once" {
  with_server(() => {
    mo = log_in()
    _ = subscribe(mo, "ann")
    FakeRelay.treat("ann", :hang_up_after_message)
    publish(mo, "Lunch")
    expect deliveries_become("in_review")

    statuses =
      simulate(only: [], () => tasks.map_index(2, _ => review(mo, 1, "resend", 1).status()))
    expect statuses.sorted() == [200, 409]
    expect deliveries_become("in_review")
    expect review(mo, 1, "resend", 1).text_at("code") == "stale_review"
    expect consistently(2s, () => attempts_for("ann").size == 2)
  })
}

test "a copy is given up after eleven deferrals, until a moderator resends it" {
  with_server(() => {
    mo = log_in()
    ann = subscribe(mo, "ann")
    FakeRelay.treat("ann", :answer_message("451 4.3.0 try later"))
    publish(mo, "Lunch")
    run_out_of_tries("ann")
    expect consistently(5s, () => attempts_for("ann").size == 11)
    expect standing_of(mo, ann) == "active 0"

    // It gets a fresh set of tries.
    expect review(mo, 1, "resend", 11).status() == 200
    expect becomes_true(10s, () => attempts_for("ann").size == 12)
    expect deliveries_become("waiting")
  })
}
