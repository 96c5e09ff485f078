// The rules that the database keeps today, whichever route, job or operator writes to it. Each is a
// migration that database.stet runs, so never edit one: add another, and drop the old one.
//
// Some are triggers of our own, since db_rules would check their subqueries at every step of every
// delivery, and such rules halved the speed of sending. 23R01 is its code for a broken rule.
import server/db
import server/db_rules

// Posts. The table's own constraints add that no two have the same fingerprint, and that a decision
// names a moderator (`decided_by_a_moderator`).

pub const decision_is_final: db.Step =
  db_rules.on_update("decision_is_final", "post", "old.status = 'held'")

// Deliveries. The table's own constraints add that a subscriber has one of each post
// (`one_delivery_each`) and one that's `sending` (`one_attempt_at_a_time`), that no two have the
// same tag (`delivery_by_tag`), and that only a bounce is forgiven (`only_a_bounce_is_forgiven`).

// These are all the steps that a delivery may take. Any status that isn't on the left is final.
pub const delivery_follows_its_steps_v3: db.Step = db_rules.on_update(
  "delivery_follows_its_steps_v3",
  "delivery",
  """
    new.status = old.status or case old.status
      when 'waiting' then new.status in ('sending', 'skipped')
      when 'sending' then new.status in
        ('accepted', 'bounced', 'refused', 'in_review', 'waiting', 'given_up')
      when 'in_review' then new.status in
        ('confirmed', 'dropped', 'waiting', 'bounced', 'returned')
      when 'accepted' then new.status in ('bounced', 'returned')
      when 'confirmed' then new.status in ('bounced', 'returned')
      when 'dropped' then new.status in ('bounced', 'returned')
      when 'given_up' then new.status = 'waiting'
      when 'refused' then new.status = 'waiting'
      else false end
    """,
)

pub const only_approved_posts: db.Step = db_rules.on_insert(
  "only_approved_posts",
  "delivery",
  "exists (select 1 from post where post.id = new.post_id and post.status = 'approved')",
)

pub const delivery_starts_waiting: db.Step = db_rules.on_insert(
  "delivery_starts_waiting",
  "delivery",
  """
    new.status = 'waiting' and new.attempts = 0 and new.deferrals = 0
    and new.reviewed_attempt is null
    """,
)

// By these two, a second delivery of a post, or one of an unapproved post, can't be made out of
// another row.
pub const delivery_is_kept: db.Step = db_rules.on_delete("delivery_is_kept", "delivery", "false")

pub const delivery_keeps_its_post_and_subscriber: db.Step = db_rules.on_update(
  "delivery_keeps_its_post_and_subscriber",
  "delivery",
  "new.post_id = old.post_id and new.subscriber_id = old.subscriber_id",
)

pub const delivery_keeps_its_tag: db.Step =
  db_rules.on_update("delivery_keeps_its_tag", "delivery", "old.tag is null or new.tag = old.tag")

// So an attempt that was cut short can't simply be put back in the queue.
pub const attempts_and_deferrals_are_counted: db.Step = db_rules.on_update(
  "attempts_and_deferrals_are_counted",
  "delivery",
  """
    new.attempts = old.attempts + case
      when old.status <> 'sending' and new.status = 'sending' then 1
      else 0 end
    and new.deferrals = case
      when old.status = 'sending' and new.status in ('waiting', 'given_up') then old.deferrals + 1
      when old.status <> 'waiting' and new.status = 'waiting' then 0
      else old.deferrals end
    """,
)

// Unless a report ends it, a delivery only leaves these statuses by a decision on its last attempt.
pub const review_needs_a_moderator_v3: db.Step = db_rules.on_update(
  "review_needs_a_moderator_v3",
  "delivery",
  """
    case when old.status in ('in_review', 'given_up', 'refused')
        and new.status not in (old.status, 'bounced', 'returned')
      then new.reviewed_by is not null and new.reviewed_attempt = old.attempts
      else (new.reviewed_by, new.reviewed_attempt)
        is not distinct from (old.reviewed_by, old.reviewed_attempt) end
    """,
)

// By this and `report_has_its_effect`, a report and the step that it leads to are saved together or
// not at all.
pub const coming_back_needs_a_report: db.Step = db.step(
  "coming_back_needs_a_report",
  """
    create function coming_back_needs_a_report() returns trigger language plpgsql as $$ begin
      if exists (select 1 from returned_mail where delivery_id = new.id and effect = new.status)
        then return null; end if;
      raise 'it would break the rule %', tg_name using errcode = '23R01', constraint = tg_name;
    end $$;
    create constraint trigger coming_back_needs_a_report
      after update of status on delivery initially deferred for each row
      when (old.status not in ('sending', new.status) and new.status in ('bounced', 'returned'))
      execute function coming_back_needs_a_report()
    """,
)

// A build from before tags doesn't note the count, but no report can reach a copy that has no tag.
pub const attempt_notes_the_reinstatements: db.Step = db.step(
  "attempt_notes_the_reinstatements",
  """
    create function attempt_notes_the_reinstatements() returns trigger language plpgsql as $$ begin
      if old.status <> 'sending' and new.status = 'sending' and new.reinstatements_seen
          = (select reinstatements from subscriber where id = new.subscriber_id)
        then return null; end if;
      raise 'it would break the rule %', tg_name using errcode = '23R01', constraint = tg_name;
    end $$;
    create constraint trigger attempt_notes_the_reinstatements
      after update of status, reinstatements_seen on delivery for each row
      when (new.reinstatements_seen <> old.reinstatements_seen
        or (old.status <> 'sending' and new.status = 'sending' and new.tag is not null))
      execute function attempt_notes_the_reinstatements()
    """,
)

// A reported bounce is forgiven exactly when a reinstatement came after its last attempt began.
pub const reinstatement_forgives_a_report: db.Step = db.step(
  "reinstatement_forgives_a_report",
  """
    create function reinstatement_forgives_a_report() returns trigger language plpgsql as $$ begin
      if old.status not in ('sending', 'bounced') and new.is_forgiven = (old.reinstatements_seen
          < (select reinstatements from subscriber where id = new.subscriber_id))
        then return null; end if;
      raise 'it would break the rule %', tg_name using errcode = '23R01', constraint = tg_name;
    end $$;
    create constraint trigger reinstatement_forgives_a_report
      after update of status, is_forgiven on delivery for each row
      when (new.is_forgiven <> old.is_forgiven
        or (old.status not in ('sending', 'bounced') and new.status = 'bounced'))
      execute function reinstatement_forgives_a_report()
    """,
)

// Subscribers. The table's own constraints add that no two addresses differ only in case, and that
// a score is never negative.

pub const subscriber_starts_clean: db.Step =
  db_rules.on_insert("subscriber_starts_clean", "subscriber", "new.bounce_score = 0")

// Each bounced delivery is a point, unless it's been forgiven. The trigger `set_is_bounce` keeps
// `is_bounce` in step with a delivery's status.
pub const score_counts_the_bounces_v2: db.Step = db_rules.always(
  "score_counts_the_bounces_v2",
  "subscriber",
  """
    bounce_score + forgiven_bounces = (
      select count(*) from delivery
      where subscriber_id = subscriber.id and is_bounce and not is_forgiven)
    """,
)

pub const only_reinstating_forgives: db.Step = db_rules.on_update(
  "only_reinstating_forgives",
  "subscriber",
  "new.forgiven_bounces = old.forgiven_bounces or new.reinstatements > old.reinstatements",
)

pub const reinstating_needs_a_moderator: db.Step = db_rules.on_update(
  "reinstating_needs_a_moderator",
  "subscriber",
  """
    case when old.status <> 'active' and new.status = 'active'
      then new.reinstated_by is not null and new.reinstatements = old.reinstatements + 1
        and new.bounce_score = 0
      else new.reinstatements = old.reinstatements end
    """,
)

// Returned mail. The table's own constraints add that no two have the same fingerprint, and that
// only one ends each delivery (`one_deciding_report`).

pub const report_has_its_effect: db.Step = db.step(
  "report_has_its_effect",
  """
    create function report_has_its_effect() returns trigger language plpgsql as $$ begin
      if exists (select 1 from delivery where id = new.delivery_id and status = new.effect)
        then return null; end if;
      raise 'it would break the rule %', tg_name using errcode = '23R01', constraint = tg_name;
    end $$;
    create constraint trigger report_has_its_effect
      after insert on returned_mail initially deferred for each row
      when (new.effect in ('bounced', 'returned'))
      execute function report_has_its_effect()
    """,
)

pub const returned_mail_is_final: db.Step =
  db_rules.on_update("returned_mail_is_final", "returned_mail", "false")

pub const deciding_report_is_kept: db.Step = db_rules.on_delete(
  "deciding_report_is_kept",
  "returned_mail",
  "old.effect not in ('bounced', 'returned')",
)

// Accounts.

// The library lets an admin disable anyone with a lower role, so each admin's is one more than the
// last one's. The lock keeps two servers that start together from giving the same role. Members'
// ids are in the order that they joined.
pub const rank_admins: db.Step = db.step(
  "rank_admins",
  """
    create function rank_new_admin() returns trigger language plpgsql as $$ begin
      perform pg_advisory_xact_lock(hashtext('rank_new_admin'));
      new.role := (select coalesce(max(role), 0) + 1 from st_member);
      return new;
    end $$;
    create trigger rank_new_admin before insert on st_member for each row
      when (new.role > 0) execute function rank_new_admin();
    update st_member set role = (
      select count(*) from st_member admin where admin.role > 0 and admin.id <= st_member.id)
    where role > 0
    """,
)
