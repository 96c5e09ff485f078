import keys
import tasks
import server/scenarios
import ./fake_relay { FakeRelay }
import ./helpers { log_in, new_post, subscribe, with_server }

with scenarios, Keys, keys.KeyChecks = helpers.fake_keys(), FakeRelay = fake_relay.new()

test "approval adds one delivery for each active subscriber, and can't be changed" {
  with_server(() => {
    (mo, post) = (log_in(), new_post("Lunch"))
    (_, bo, _) = (subscribe(mo, "ann"), subscribe(mo, "bo"), subscribe(mo, "cy"))
    expect mo.delete(bo).status() == 204
    expect mo.get("/deliveries").int_at("items.size") == 0

    approved = mo.post("{post}/approve", "")
    expect approved.text_at("status") == "approved"
    expect approved.text_at("decided_by") == mo.get("/moderators").text_at("items.0.id")
    expect mo.post("{post}/approve", "").status() == 409
    expect mo.post("{post}/reject", "").status() == 409

    listed = mo.get("/deliveries?post_id=1")
    expect listed.int_at("items.size") == 2
    expect listed.text_at("items.0.address") == "ann@example.com"
    expect listed.text_at("items.1.address") == "cy@example.com"
    expect mo.get("/deliveries?subscriber_id=3").int_at("items.size") == 1
    expect mo.get("/deliveries?post_id=2").int_at("items.size") == 0
  })
}

test "when moderators decide at once, one of them wins" {
  with_server(() => {
    (mo, post) = (log_in(), new_post("Lunch"))
    _ = subscribe(mo, "ann")
    actions = ["reject", "approve", "approve"]
    statuses = simulate(only: [], () => {
      tasks.map_index(3, i => mo.post("{post}/{actions[i]}", "").status())
    })

    expect statuses.sorted() == [200, 409, 409]
    was_rejected = statuses[0] == 200
    expect mo.get(post).text_at("status") == (if was_rejected { "rejected" } else { "approved" })
    expect mo.get("/deliveries").int_at("items.size") == (if was_rejected { 0 } else { 1 })
  })
}
