// Tries plain statements on the tables, with no server, as a new route or an operator might.
import keys
import sql
import server/scenarios
import ./progress { Status }
import ./scenes/helpers
import ./scenes/plain_sql {
  add_delivery, broken_rule, each_breaks, keep_report, move, with_database,
}

with scenarios, Keys, keys.KeyChecks = helpers.fake_keys()

fn reinstate_all() {
  expect broken_rule([
    "update subscriber set status = 'unsubscribed'",
    "update subscriber set status = 'active', reinstatements = reinstatements + 1, reinstated_by = 'mo'",
  ]) == ""
}

// The statuses that the proved rules can lead to from this one.
fn next_statuses(status: Status) -> List<Status> {
  events: List<progress.Event> = [
    :start,
    :skip,
    :end(:accepted),
    :end(:deferred),
    :end(:bounced),
    :end(:refused),
    :end(:unknown),
    :review(:confirm),
    :review(:drop),
    :review(:resend),
    :report(:bounced),
    :report(:returned),
  ]
  [0, 10].flat_map(deferrals => {
    was = progress.Progress { status, attempts: 1, deferrals, due_at: none }
    events.filter_map(event => was.after(event, Moment.epoch())?.status)
  })
}

test "the database allows just the changes of status that the proved rules make" {
  with_database(() => {
    from = each(Status.all)
    for id, to in Status.all {
      if to == from { continue }
      add_delivery(id, from)
      expect (move(id, from, to) == "") == next_statuses(from).has(to)
    }
  })
}

test "with no report, a delivery only leaves review by a decision about its last attempt" {
  with_database(() => {
    add_delivery(1, :in_review)
    add_delivery(2, :given_up)
    each_breaks("review_needs_a_moderator_v3", [
      "update delivery set status = 'waiting' where id = 1",
      "update delivery set status = 'confirmed' where id = 1",
      "update delivery set status = 'dropped', reviewed_by = 'mo' where id = 1",
      "update delivery set status = 'dropped', reviewed_attempt = 1 where id = 1",
      "update delivery set reviewed_by = 'mo', reviewed_attempt = 1 where id = 1",
      "update delivery set status = 'waiting', deferrals = 0 where id = 2",
    ])

    // The decision to resend doesn't cover the attempt that it leads to.
    expect move(1, :in_review, :waiting) == "" and move(1, :waiting, :sending) == ""
    expect move(1, :sending, :in_review) == ""
    expect broken_rule(["update delivery set status = 'waiting' where id = 1"])
      == "review_needs_a_moderator_v3"
    expect move(1, :in_review, :waiting) == ""
  })
}

test "a refused delivery is only queued again by a moderator's decision about its last attempt" {
  with_database(() => {
    add_delivery(1, :refused)
    each_breaks("review_needs_a_moderator_v3", [
      "update delivery set status = 'waiting'",
      "update delivery set status = 'waiting', reviewed_by = 'mo'",
      "update delivery set status = 'waiting', reviewed_attempt = 1",
      "update delivery set status = 'waiting', reviewed_by = 'mo', reviewed_attempt = 0",
    ])

    // One resend doesn't cover the next refusal.
    expect move(1, :refused, :waiting) == "" and move(1, :waiting, :sending) == ""
    expect move(1, :sending, :refused) == ""
    expect broken_rule(["update delivery set status = 'waiting'"]) == "review_needs_a_moderator_v3"
  })
}

test "an attempt can't be queued again without a deferral, or go uncounted" {
  with_database(() => {
    add_delivery(1, :sending)
    add_delivery(2, :waiting)
    each_breaks("attempts_and_deferrals_are_counted", [
      "update delivery set status = 'waiting' where id = 1",
      "update delivery set attempts = 0 where id = 1",
      "update delivery set status = 'sending' where id = 2",
      "update delivery set deferrals = 5 where id = 2",
    ])
  })
}

test "a delivery can't be removed, added halfway, or turned into another" {
  with_database(() => {
    add_delivery(1, :accepted)
    expect broken_rule(["insert into subscriber (id, address) values (2, 'bo@example.com')"]) == ""

    expect broken_rule(["delete from delivery"]) == "delivery_is_kept"
    each_breaks("delivery_keeps_its_post_and_subscriber", [
      "update delivery set post_id = 2",
      "update delivery set subscriber_id = 2",
    ])
    expect broken_rule([
      "insert into delivery (id, post_id, subscriber_id, status) values (2, 1, 2, 'accepted')",
    ]) == "delivery_starts_waiting"
  })
}

test "a score rises by one with each bounced delivery, and in no other way" {
  with_database(() => {
    add_delivery(1, :sending)
    add_point: sql.Statement = "update subscriber set bounce_score = bounce_score + 1"
    bounce: sql.Statement = "update delivery set status = 'bounced'"
    defer: sql.Statement = "update delivery set status = 'waiting', deferrals = 1"
    refuse: sql.Statement = "update delivery set status = 'refused'"

    each_breaks("score_counts_the_bounces_v2", [add_point, bounce])
    expect broken_rule([defer, add_point]) == "score_counts_the_bounces_v2"
    expect broken_rule([refuse, add_point]) == "score_counts_the_bounces_v2"
    expect broken_rule(["update delivery set is_bounce = true", add_point])
      == "score_counts_the_bounces_v2"
    expect broken_rule([add_point, add_point, bounce]) == "score_counts_the_bounces_v2"
    expect broken_rule(["update subscriber set bounce_score = 1, forgiven_bounces = -1"])
      == "only_reinstating_forgives"
    expect broken_rule([
      "insert into subscriber (id, address, bounce_score, forgiven_bounces) values (2, 'b', 1, -1)",
    ]) == "subscriber_starts_clean"

    expect broken_rule([add_point, bounce]) == ""
    expect broken_rule([add_point, bounce]) == "score_counts_the_bounces_v2"
  })
}

test "a score only falls, and a suspension only ends, when a moderator reinstates" {
  with_database(() => {
    add_delivery(1, :bounced)
    suspend: sql.Statement = "update subscriber set status = 'suspended'"
    expect broken_rule([suspend]) == ""

    expect broken_rule(["update subscriber set bounce_score = 0"]) == "score_counts_the_bounces_v2"
    expect broken_rule(["update subscriber set bounce_score = 0, forgiven_bounces = 1"])
      == "only_reinstating_forgives"
    each_breaks("reinstating_needs_a_moderator", [
      "update subscriber set status = 'active'",
      "update subscriber set status = 'active', reinstatements = 1, reinstated_by = 'mo'",
      "update subscriber set bounce_score = 0, forgiven_bounces = 1, reinstatements = 1",
      """
        update subscriber
        set status = 'active', bounce_score = 0, forgiven_bounces = 1, reinstatements = 1
        """,
    ])

    // One reinstatement doesn't cover the next suspension.
    reinstate: sql.Statement = """
      update subscriber set status = 'active', bounce_score = 0, forgiven_bounces = 1,
        reinstatements = 1, reinstated_by = 'mo'
      """
    expect broken_rule([reinstate]) == "" and broken_rule([suspend]) == ""
    expect broken_rule([reinstate]) == "reinstating_needs_a_moderator"
  })
}

test "a tag belongs to one delivery, for good" {
  with_database(() => {
    for id in [1, 2] { add_delivery(id, :waiting) }
    expect broken_rule(["update delivery set tag = 'a' where id = 1"]) == ""
    expect broken_rule(["update delivery set tag = 'a' where id = 2"]) == "delivery_by_tag"
    each_breaks("delivery_keeps_its_tag", [
      "update delivery set tag = 'b' where id = 1",
      "update delivery set tag = null where id = 1",
    ])
  })
}

test "a delivery only comes back along with a report on it, which says so and is kept" {
  with_database(() => {
    from: Status = each(:accepted, :in_review, :confirmed, :dropped)
    (to, other, points) = each(("bounced", "returned", 1), ("returned", "bounced", 0))
    add_delivery(1, from)
    add_delivery(2, from)
    step: sql.Statement = "update delivery set status = {to} where id = 1"
    score: sql.Statement = "update subscriber set bounce_score = {points} where id = 1"

    expect broken_rule([step, score]) == "coming_back_needs_a_report"
    for (id, effect) in [(1, "none"), (1, other), (2, to)] {
      expect broken_rule([step, score, keep_report(id, effect)]) == "coming_back_needs_a_report"
    }

    expect broken_rule([keep_report(1, to)]) == "report_has_its_effect"
    expect broken_rule([step, score, keep_report(1, to)]) == ""
    expect broken_rule([keep_report(1, to)]) == "one_deciding_report"
    expect broken_rule(["update returned_mail set effect = 'none'"]) == "returned_mail_is_final"
    expect broken_rule(["delete from returned_mail"]) == "deciding_report_is_kept"
  })
}

test "a report costs one point if it's a bounce, and none if it isn't" {
  with_database(() => {
    add_delivery(1, :accepted)
    (to, points) = each(("bounced", 0), ("bounced", 2), ("returned", 1))
    expect broken_rule([
      "update delivery set status = {to}",
      "update subscriber set bounce_score = {points}",
      keep_report(1, to),
    ]) == "score_counts_the_bounces_v2"
  })
}

test "a report is forgiven exactly when a reinstatement came after the attempt began" {
  with_database(() => {
    add_delivery(1, :accepted)
    forgive: sql.Statement = "update delivery set status = 'bounced', is_forgiven = true"
    bounce: sql.Statement = "update delivery set status = 'bounced'"
    add_point: sql.Statement = "update subscriber set bounce_score = 1"
    expect broken_rule([forgive, keep_report(1, "bounced")]) == "reinstatement_forgives_a_report"

    reinstate_all()
    expect broken_rule([bounce, add_point, keep_report(1, "bounced")])
      == "reinstatement_forgives_a_report"
    expect broken_rule([forgive, add_point, keep_report(1, "bounced")])
      == "score_counts_the_bounces_v2"
    expect broken_rule([forgive, keep_report(1, "bounced")]) == ""
    expect broken_rule(["update delivery set is_forgiven = false", add_point])
      == "reinstatement_forgives_a_report"
  })
}

test "an attempt notes the reinstatements so far, and the relay's own refusal isn't forgiven" {
  with_database(() => {
    add_delivery(1, :waiting)
    reinstate_all()
    each_breaks("attempt_notes_the_reinstatements", [
      "update delivery set status = 'sending', attempts = 1, tag = 'a'",
      "update delivery set reinstatements_seen = 1",
    ])
    expect broken_rule([
      "update delivery set status = 'sending', attempts = 1, tag = 'a', reinstatements_seen = 1",
    ]) == ""

    reinstate_all()
    expect broken_rule(["update delivery set status = 'bounced', is_forgiven = true"])
      == "reinstatement_forgives_a_report"
  })
}
