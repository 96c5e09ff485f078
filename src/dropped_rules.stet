// None of these rules is in force: rules_in_force.stet has those that replaced them. They stay
// because they're migrations that have run, so database.stet still adds each one and then drops it.
import server/db
import server/db_rules

pub const accepted_is_final: db.Step = db_rules.on_update(
  "accepted_is_final",
  "delivery",
  "old.status <> 'accepted' or new.status = 'accepted'",
)

pub const delivery_follows_its_steps: db.Step = db_rules.on_update(
  "delivery_follows_its_steps",
  "delivery",
  """
    new.status = old.status or case old.status
      when 'waiting' then new.status in ('sending', 'skipped')
      when 'sending' then new.status in ('accepted', 'bounced', 'in_review', 'waiting', 'given_up')
      when 'in_review' then new.status in ('confirmed', 'dropped', 'waiting')
      when 'given_up' then new.status = 'waiting'
      else false end
    """,
)

pub const review_needs_a_moderator: db.Step = db_rules.on_update(
  "review_needs_a_moderator",
  "delivery",
  """
    case when old.status in ('in_review', 'given_up') and new.status <> old.status
      then new.reviewed_by is not null and new.reviewed_attempt = old.attempts
      else (new.reviewed_by, new.reviewed_attempt)
        is not distinct from (old.reviewed_by, old.reviewed_attempt) end
    """,
)

pub const score_counts_the_bounces: db.Step = db_rules.always(
  "score_counts_the_bounces",
  "subscriber",
  """
    bounce_score + forgiven_bounces
      = (select count(*) from delivery where subscriber_id = subscriber.id and is_bounce)
    """,
)

pub const review_needs_a_moderator_v2: db.Step = db_rules.on_update(
  "review_needs_a_moderator_v2",
  "delivery",
  """
    case when old.status in ('in_review', 'given_up', 'refused') and new.status <> old.status
      then new.reviewed_by is not null and new.reviewed_attempt = old.attempts
      else (new.reviewed_by, new.reviewed_attempt)
        is not distinct from (old.reviewed_by, old.reviewed_attempt) end
    """,
)

pub const delivery_follows_its_steps_v2: db.Step = db_rules.on_update(
  "delivery_follows_its_steps_v2",
  "delivery",
  """
    new.status = old.status or case old.status
      when 'waiting' then new.status in ('sending', 'skipped')
      when 'sending' then new.status in
        ('accepted', 'bounced', 'refused', 'in_review', 'waiting', 'given_up')
      when 'in_review' then new.status in ('confirmed', 'dropped', 'waiting')
      when 'given_up' then new.status = 'waiting'
      when 'refused' then new.status = 'waiting'
      else false end
    """,
)
