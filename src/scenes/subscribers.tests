import keys
import tasks
import server/scenarios
import ./fake_relay { FakeRelay }
import ./helpers { log_in, standing_of, subscribe, try_to_subscribe, with_server }

with scenarios, Keys, keys.KeyChecks = helpers.fake_keys(), FakeRelay = fake_relay.new()

test "an address is on the list once, however it's capitalized, even if it's added twice at once" {
  with_server(() => {
    mo = log_in()
    spellings = ["ann@example.com", "Ann@EXAMPLE.com"]
    statuses = tasks.map_index(2, i => try_to_subscribe(mo, spellings[i]).status())
    expect statuses.sorted() == [201, 409]
    expect mo.get("/subscribers?address=ANN@example.com").int_at("items.size") == 1
    expect mo.get("/subscribers?address=bo@example.com").int_at("items.size") == 0
  })
}

test "a subscriber is exactly one address" {
  with_server(() => {
    mo = log_in()
    for address in [
      "",
      "root",
      "ann@example.com, bo@example.com",
      "ann@example.com>\r\nRCPT TO:<bo@example.com",
      "Ann <ann@example.com>",
      "ann@example.com.",
    ] {
      expect try_to_subscribe(mo, address).status() == 400
    }
  })
}

test "someone who left comes back by being reinstated" {
  with_server(() => {
    mo = log_in()
    (ann, _) = (subscribe(mo, "ann"), subscribe(mo, "bo"))
    expect mo.post("{ann}/reinstate", "").status() == 409

    expect mo.delete(ann).status() == 204
    expect standing_of(mo, ann) == "unsubscribed 0"
    expect mo.get("/subscribers?status=active").int_at("items.size") == 1
    expect try_to_subscribe(mo, "ann@example.com").status() == 409

    expect mo.post("{ann}/reinstate", "").text_at("status") == "active"
    expect mo.delete("/subscribers/99").status() == 404
  })
}
