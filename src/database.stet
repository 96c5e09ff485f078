// The tables, and the rules that the database keeps whichever route or job writes to them.
import server/db
import server/db_rules
import server/idempotency_sql
import server/jobs_sql
import server/members_sql
import server/session_sql

pub type Migrations {}

// At startup the server runs any of these that it hasn't run before. To change a table, add a step
// at the end, and never edit one that has run.
pub Migrations is db.Schema {
  steps = [
    db.app_id("e36da45f6ef3b48e"),
    members_sql.create_table,
    session_sql.create_table,
    idempotency_sql.create_table,
    db.step(
      "create_subscriber",
      """
        create table subscriber (
          id bigserial primary key,
          address text not null,
          mailbox text not null unique generated always as (lower(address collate "C")) stored,
          status text not null default 'active',
          bounce_score bigint not null default 0 check (bounce_score >= 0))
        """,
    ),
    db.step(
      "create_post",
      """
        create table post (
          id bigserial primary key,
          fingerprint text not null unique,
          status text not null default 'held',
          sender_name text not null,
          sender_address text not null,
          subject text not null,
          message bytea not null,
          received_at timestamptz not null default now());
        create index post_by_status on post (status, id)
        """,
    ),
    db.step(
      "add_post_decision",
      """
        alter table post
          add column decided_by text references st_member,
          add column decided_at timestamptz,
          add constraint decided_by_a_moderator check ((status = 'held') = (decided_by is null))
        """,
    ),
    db_rules.on_update("decision_is_final", "post", "old.status = 'held'"),
    db.step(
      "create_delivery",
      """
        create table delivery (
          id bigserial primary key,
          post_id bigint not null references post,
          subscriber_id bigint not null references subscriber,
          status text not null default 'waiting',
          attempts bigint not null default 0,
          deferrals bigint not null default 0,
          due_at timestamptz default now(),
          constraint one_delivery_each unique (post_id, subscriber_id));
        create index delivery_by_subscriber on delivery (subscriber_id, id);
        create index delivery_by_status on delivery (status, id)
        """,
    ),
    db_rules.on_insert(
      "only_approved_posts",
      "delivery",
      "exists (select 1 from post where post.id = new.post_id and post.status = 'approved')",
    ),
    jobs_sql.create_calls_table,
    db.step(
      "add_delivery_attempts",
      """
        alter table delivery add column last_answer text, add column answered_at timestamptz;
        create index delivery_by_due_time on delivery (due_at, id)
          where status in ('waiting', 'sending');
        create unique index one_attempt_at_a_time on delivery (subscriber_id)
          where status = 'sending'
        """,
    ),

    // This is replaced by `delivery_follows_its_steps_v3` and `coming_back_needs_a_report`.
    db_rules.on_update(
      "accepted_is_final",
      "delivery",
      "old.status <> 'accepted' or new.status = 'accepted'",
    ),
    db.step(
      "add_delivery_review",
      "alter table delivery add column reviewed_by text references st_member",
    ),

    // `reviewed_by` stays after a resend, so a decision also says which attempt it's about.
    db.step("add_reviewed_attempt", "alter table delivery add column reviewed_attempt bigint"),

    // A second delivery of a post, or one of an unapproved post, can't be made out of another row.
    db_rules.on_delete("delivery_is_kept", "delivery", "false"),
    db_rules.on_update(
      "delivery_keeps_its_post_and_subscriber",
      "delivery",
      "new.post_id = old.post_id and new.subscriber_id = old.subscriber_id",
    ),
    db_rules.on_insert(
      "delivery_starts_waiting",
      "delivery",
      """
        new.status = 'waiting' and new.attempts = 0 and new.deferrals = 0
        and new.reviewed_attempt is null
        """,
    ),

    // This is replaced by `delivery_follows_its_steps_v2`.
    db_rules.on_update(
      "delivery_follows_its_steps",
      "delivery",
      """
        new.status = old.status or case old.status
          when 'waiting' then new.status in ('sending', 'skipped')
          when 'sending' then new.status in ('accepted', 'bounced', 'in_review', 'waiting', 'given_up')
          when 'in_review' then new.status in ('confirmed', 'dropped', 'waiting')
          when 'given_up' then new.status = 'waiting'
          else false end
        """,
    ),

    // So an attempt that was cut short can't simply be put back in the queue.
    db_rules.on_update(
      "attempts_and_deferrals_are_counted",
      "delivery",
      """
        new.attempts = old.attempts + case
          when old.status <> 'sending' and new.status = 'sending' then 1
          else 0 end
        and new.deferrals = case
          when old.status = 'sending' and new.status in ('waiting', 'given_up') then old.deferrals + 1
          when old.status <> 'waiting' and new.status = 'waiting' then 0
          else old.deferrals end
        """,
    ),

    // This is replaced by `review_needs_a_moderator_v2`.
    db_rules.on_update(
      "review_needs_a_moderator",
      "delivery",
      """
        case when old.status in ('in_review', 'given_up') and new.status <> old.status
          then new.reviewed_by is not null and new.reviewed_attempt = old.attempts
          else (new.reviewed_by, new.reviewed_attempt)
            is not distinct from (old.reviewed_by, old.reviewed_attempt) end
        """,
    ),

    // `reinstated_by` stays too, so the count is what shows that a reinstatement is a new one.
    db.step(
      "add_reinstatements",
      """
        alter table subscriber
          add column reinstatements bigint not null default 0,
          add column reinstated_by text references st_member
        """,
    ),
    db_rules.on_update(
      "reinstating_needs_a_moderator",
      "subscriber",
      """
        case when old.status <> 'active' and new.status = 'active'
          then new.reinstated_by is not null and new.reinstatements = old.reinstatements + 1
            and new.bounce_score = 0
          else new.reinstatements = old.reinstatements end
        """,
    ),

    // Each bounced delivery is a point, until a reinstatement forgives it. The rule counts them by
    // `is_bounce`, since one that read `status` would be checked at every step of every delivery.
    // A generated column would do, but can't be added while a server is running.
    db.step(
      "add_is_bounce",
      """
        alter table delivery add column is_bounce boolean not null default false;
        update delivery set is_bounce = true where status = 'bounced';
        create index bounces_by_subscriber on delivery (subscriber_id) where is_bounce;
        create function set_is_bounce() returns trigger language plpgsql
          as $$ begin new.is_bounce := new.status = 'bounced'; return new; end $$;
        create trigger set_is_bounce before insert or update on delivery for each row
          when (new.is_bounce <> (new.status = 'bounced')) execute function set_is_bounce()
        """,
    ),
    db.step(
      "add_forgiven_bounces",
      """
        alter table subscriber add column forgiven_bounces bigint not null default 0;
        update subscriber set forgiven_bounces = (
          select count(*) from delivery where subscriber_id = subscriber.id and is_bounce
        ) - bounce_score
        """,
    ),

    // This is replaced by `score_counts_the_bounces_v2`.
    db_rules.always(
      "score_counts_the_bounces",
      "subscriber",
      """
        bounce_score + forgiven_bounces
          = (select count(*) from delivery where subscriber_id = subscriber.id and is_bounce)
        """,
    ),
    db_rules.on_update(
      "only_reinstating_forgives",
      "subscriber",
      "new.forgiven_bounces = old.forgiven_bounces or new.reinstatements > old.reinstatements",
    ),
    db_rules.on_insert("subscriber_starts_clean", "subscriber", "new.bounce_score = 0"),

    // These two add the status `refused`. Each comes before the drop of the rule that it replaces,
    // so that no write goes unchecked in between.
    db_rules.on_update(
      "review_needs_a_moderator_v2",
      "delivery",
      """
        case when old.status in ('in_review', 'given_up', 'refused') and new.status <> old.status
          then new.reviewed_by is not null and new.reviewed_attempt = old.attempts
          else (new.reviewed_by, new.reviewed_attempt)
            is not distinct from (old.reviewed_by, old.reviewed_attempt) end
        """,
    ),
    db_rules.drop("review_needs_a_moderator"),

    // This and `review_needs_a_moderator_v2` are each replaced by a `_v3`.
    db_rules.on_update(
      "delivery_follows_its_steps_v2",
      "delivery",
      """
        new.status = old.status or case old.status
          when 'waiting' then new.status in ('sending', 'skipped')
          when 'sending' then new.status in
            ('accepted', 'bounced', 'refused', 'in_review', 'waiting', 'given_up')
          when 'in_review' then new.status in ('confirmed', 'dropped', 'waiting')
          when 'given_up' then new.status = 'waiting'
          when 'refused' then new.status = 'waiting'
          else false end
        """,
    ),
    db_rules.drop("delivery_follows_its_steps"),
    db.step(
      "add_delivery_tag",
      """
        alter table delivery add column tag text;
        create unique index delivery_by_tag on delivery (tag) where tag is not null
        """,
    ),
    db_rules.on_update(
      "delivery_keeps_its_tag",
      "delivery",
      "old.tag is null or new.tag = old.tag",
    ),

    // A report with the effect `bounced` or `returned` is what gave its delivery that status.
    db.step(
      "create_returned_mail",
      """
        create table returned_mail (
          id bigserial primary key,
          fingerprint text not null unique,
          delivery_id bigint references delivery,
          effect text not null,
          message bytea not null,
          received_at timestamptz not null default now());
        create index returned_mail_by_effect on returned_mail (effect, id);
        create index returned_mail_by_delivery on returned_mail (delivery_id, id);
        create unique index one_deciding_report on returned_mail (delivery_id)
          where effect in ('bounced', 'returned')
        """,
    ),

    // By these two, the report and the step that it leads to are saved together or not at all.
    // They're triggers of our own, since db_rules would check a subquery at every step of every
    // delivery, and such rules halved the speed of sending. 23R01 is its code for a broken rule.
    db.step(
      "coming_back_needs_a_report",
      """
        create function coming_back_needs_a_report() returns trigger language plpgsql as $$ begin
          if exists (select 1 from returned_mail where delivery_id = new.id and effect = new.status)
            then return null; end if;
          raise 'it would break the rule %', tg_name using errcode = '23R01', constraint = tg_name;
        end $$;
        create constraint trigger coming_back_needs_a_report
          after update of status on delivery initially deferred for each row
          when (old.status not in ('sending', new.status) and new.status in ('bounced', 'returned'))
          execute function coming_back_needs_a_report()
        """,
    ),
    db.step(
      "report_has_its_effect",
      """
        create function report_has_its_effect() returns trigger language plpgsql as $$ begin
          if exists (select 1 from delivery where id = new.delivery_id and status = new.effect)
            then return null; end if;
          raise 'it would break the rule %', tg_name using errcode = '23R01', constraint = tg_name;
        end $$;
        create constraint trigger report_has_its_effect
          after insert on returned_mail initially deferred for each row
          when (new.effect in ('bounced', 'returned'))
          execute function report_has_its_effect()
        """,
    ),
    db_rules.on_update("returned_mail_is_final", "returned_mail", "false"),
    db_rules.on_delete(
      "deciding_report_is_kept",
      "returned_mail",
      "old.effect not in ('bounced', 'returned')",
    ),

    // These two let a report end a delivery that the relay may have taken.
    db_rules.on_update(
      "review_needs_a_moderator_v3",
      "delivery",
      """
        case when old.status in ('in_review', 'given_up', 'refused')
            and new.status not in (old.status, 'bounced', 'returned')
          then new.reviewed_by is not null and new.reviewed_attempt = old.attempts
          else (new.reviewed_by, new.reviewed_attempt)
            is not distinct from (old.reviewed_by, old.reviewed_attempt) end
        """,
    ),
    db_rules.drop("review_needs_a_moderator_v2"),

    // Any status that isn't on the left is final.
    db_rules.on_update(
      "delivery_follows_its_steps_v3",
      "delivery",
      """
        new.status = old.status or case old.status
          when 'waiting' then new.status in ('sending', 'skipped')
          when 'sending' then new.status in
            ('accepted', 'bounced', 'refused', 'in_review', 'waiting', 'given_up')
          when 'in_review' then new.status in
            ('confirmed', 'dropped', 'waiting', 'bounced', 'returned')
          when 'accepted' then new.status in ('bounced', 'returned')
          when 'confirmed' then new.status in ('bounced', 'returned')
          when 'dropped' then new.status in ('bounced', 'returned')
          when 'given_up' then new.status = 'waiting'
          when 'refused' then new.status = 'waiting'
          else false end
        """,
    ),
    db_rules.drop("delivery_follows_its_steps_v2"),
    db_rules.drop("accepted_is_final"),

    // A report adds no point if the subscriber was reinstated after the last attempt began. Counts
    // show which came first, whatever the servers' clocks say.
    db.step(
      "add_forgiven_reports",
      """
        alter table delivery
          add column reinstatements_seen bigint not null default 0,
          add column is_forgiven boolean not null default false,
          add constraint only_a_bounce_is_forgiven check (status = 'bounced' or not is_forgiven)
        """,
    ),

    // These two are triggers for speed as well. A build from before tags doesn't note the count,
    // but no report can reach a copy that has no tag.
    db.step(
      "attempt_notes_the_reinstatements",
      """
        create function attempt_notes_the_reinstatements() returns trigger language plpgsql as $$ begin
          if old.status <> 'sending' and new.status = 'sending' and new.reinstatements_seen
              = (select reinstatements from subscriber where id = new.subscriber_id)
            then return null; end if;
          raise 'it would break the rule %', tg_name using errcode = '23R01', constraint = tg_name;
        end $$;
        create constraint trigger attempt_notes_the_reinstatements
          after update of status, reinstatements_seen on delivery for each row
          when (new.reinstatements_seen <> old.reinstatements_seen
            or (old.status <> 'sending' and new.status = 'sending' and new.tag is not null))
          execute function attempt_notes_the_reinstatements()
        """,
    ),
    db.step(
      "reinstatement_forgives_a_report",
      """
        create function reinstatement_forgives_a_report() returns trigger language plpgsql as $$ begin
          if old.status not in ('sending', 'bounced') and new.is_forgiven = (old.reinstatements_seen
              < (select reinstatements from subscriber where id = new.subscriber_id))
            then return null; end if;
          raise 'it would break the rule %', tg_name using errcode = '23R01', constraint = tg_name;
        end $$;
        create constraint trigger reinstatement_forgives_a_report
          after update of status, is_forgiven on delivery for each row
          when (new.is_forgiven <> old.is_forgiven
            or (old.status not in ('sending', 'bounced') and new.status = 'bounced'))
          execute function reinstatement_forgives_a_report()
        """,
    ),
    db_rules.always(
      "score_counts_the_bounces_v2",
      "subscriber",
      """
        bounce_score + forgiven_bounces = (
          select count(*) from delivery
          where subscriber_id = subscriber.id and is_bounce and not is_forgiven)
        """,
    ),
    db_rules.drop("score_counts_the_bounces"),

    // The library lets an admin disable anyone with a lower role, so each admin's is one more than
    // the last one's. The lock keeps two servers that start together from giving the same role.
    // Members' ids are in the order that they joined.
    db.step(
      "rank_admins",
      """
        create function rank_new_admin() returns trigger language plpgsql as $$ begin
          perform pg_advisory_xact_lock(hashtext('rank_new_admin'));
          new.role := (select coalesce(max(role), 0) + 1 from st_member);
          return new;
        end $$;
        create trigger rank_new_admin before insert on st_member for each row
          when (new.role > 0) execute function rank_new_admin();
        update st_member set role = (
          select count(*) from st_member admin where admin.role > 0 and admin.id <= st_member.id)
        where role > 0
        """,
    ),
  ]
}
