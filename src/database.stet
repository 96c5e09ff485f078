// The migrations, in the order that they run. To learn what the database allows today, read
// rules_in_force.stet.
import server/db
import server/db_rules
import server/idempotency_sql
import server/jobs_sql
import server/members_sql
import server/session_sql
import ./dropped_rules
import ./rules_in_force

pub type Migrations {}

// At startup the server runs any of these that it hasn't run before. To change a table, add a step
// at the end, and never edit one that has run. A new rule comes before the drop of the one that it
// replaces, so that no write goes unchecked in between.
pub Migrations is db.Schema {
  steps = [
    db.app_id("e36da45f6ef3b48e"),
    members_sql.create_table,
    session_sql.create_table,
    idempotency_sql.create_table,
    db.step(
      "create_subscriber",
      """
        create table subscriber (
          id bigserial primary key,
          address text not null,
          mailbox text not null unique generated always as (lower(address collate "C")) stored,
          status text not null default 'active',
          bounce_score bigint not null default 0 check (bounce_score >= 0))
        """,
    ),
    db.step(
      "create_post",
      """
        create table post (
          id bigserial primary key,
          fingerprint text not null unique,
          status text not null default 'held',
          sender_name text not null,
          sender_address text not null,
          subject text not null,
          message bytea not null,
          received_at timestamptz not null default now());
        create index post_by_status on post (status, id)
        """,
    ),
    db.step(
      "add_post_decision",
      """
        alter table post
          add column decided_by text references st_member,
          add column decided_at timestamptz,
          add constraint decided_by_a_moderator check ((status = 'held') = (decided_by is null))
        """,
    ),
    rules_in_force.decision_is_final,
    db.step(
      "create_delivery",
      """
        create table delivery (
          id bigserial primary key,
          post_id bigint not null references post,
          subscriber_id bigint not null references subscriber,
          status text not null default 'waiting',
          attempts bigint not null default 0,
          deferrals bigint not null default 0,
          due_at timestamptz default now(),
          constraint one_delivery_each unique (post_id, subscriber_id));
        create index delivery_by_subscriber on delivery (subscriber_id, id);
        create index delivery_by_status on delivery (status, id)
        """,
    ),
    rules_in_force.only_approved_posts,
    jobs_sql.create_calls_table,
    db.step(
      "add_delivery_attempts",
      """
        alter table delivery add column last_answer text, add column answered_at timestamptz;
        create index delivery_by_due_time on delivery (due_at, id)
          where status in ('waiting', 'sending');
        create unique index one_attempt_at_a_time on delivery (subscriber_id)
          where status = 'sending'
        """,
    ),
    dropped_rules.accepted_is_final,
    db.step(
      "add_delivery_review",
      "alter table delivery add column reviewed_by text references st_member",
    ),

    // `reviewed_by` stays after a resend, so a decision also says which attempt it's about.
    db.step("add_reviewed_attempt", "alter table delivery add column reviewed_attempt bigint"),
    rules_in_force.delivery_is_kept,
    rules_in_force.delivery_keeps_its_post_and_subscriber,
    rules_in_force.delivery_starts_waiting,
    dropped_rules.delivery_follows_its_steps,
    rules_in_force.attempts_and_deferrals_are_counted,
    dropped_rules.review_needs_a_moderator,

    // `reinstated_by` stays too, so the count is what shows that a reinstatement is a new one.
    db.step(
      "add_reinstatements",
      """
        alter table subscriber
          add column reinstatements bigint not null default 0,
          add column reinstated_by text references st_member
        """,
    ),
    rules_in_force.reinstating_needs_a_moderator,

    // The rule on scores counts bounces by `is_bounce`, since one that read `status` would be
    // checked at every step of every delivery. A generated column would do, but can't be added
    // while a server is running.
    db.step(
      "add_is_bounce",
      """
        alter table delivery add column is_bounce boolean not null default false;
        update delivery set is_bounce = true where status = 'bounced';
        create index bounces_by_subscriber on delivery (subscriber_id) where is_bounce;
        create function set_is_bounce() returns trigger language plpgsql
          as $$ begin new.is_bounce := new.status = 'bounced'; return new; end $$;
        create trigger set_is_bounce before insert or update on delivery for each row
          when (new.is_bounce <> (new.status = 'bounced')) execute function set_is_bounce()
        """,
    ),
    db.step(
      "add_forgiven_bounces",
      """
        alter table subscriber add column forgiven_bounces bigint not null default 0;
        update subscriber set forgiven_bounces = (
          select count(*) from delivery where subscriber_id = subscriber.id and is_bounce
        ) - bounce_score
        """,
    ),
    dropped_rules.score_counts_the_bounces,
    rules_in_force.only_reinstating_forgives,
    rules_in_force.subscriber_starts_clean,

    // These add the status `refused`.
    dropped_rules.review_needs_a_moderator_v2,
    db_rules.drop("review_needs_a_moderator"),
    dropped_rules.delivery_follows_its_steps_v2,
    db_rules.drop("delivery_follows_its_steps"),
    db.step(
      "add_delivery_tag",
      """
        alter table delivery add column tag text;
        create unique index delivery_by_tag on delivery (tag) where tag is not null
        """,
    ),
    rules_in_force.delivery_keeps_its_tag,

    // A report with the effect `bounced` or `returned` is what gave its delivery that status.
    db.step(
      "create_returned_mail",
      """
        create table returned_mail (
          id bigserial primary key,
          fingerprint text not null unique,
          delivery_id bigint references delivery,
          effect text not null,
          message bytea not null,
          received_at timestamptz not null default now());
        create index returned_mail_by_effect on returned_mail (effect, id);
        create index returned_mail_by_delivery on returned_mail (delivery_id, id);
        create unique index one_deciding_report on returned_mail (delivery_id)
          where effect in ('bounced', 'returned')
        """,
    ),
    rules_in_force.coming_back_needs_a_report,
    rules_in_force.report_has_its_effect,
    rules_in_force.returned_mail_is_final,
    rules_in_force.deciding_report_is_kept,

    // These let a report end a delivery that the relay may have taken.
    rules_in_force.review_needs_a_moderator_v3,
    db_rules.drop("review_needs_a_moderator_v2"),
    rules_in_force.delivery_follows_its_steps_v3,
    db_rules.drop("delivery_follows_its_steps_v2"),
    db_rules.drop("accepted_is_final"),

    // A report adds no point if the subscriber was reinstated after the last attempt began. Counts
    // show which came first, whatever the servers' clocks say.
    db.step(
      "add_forgiven_reports",
      """
        alter table delivery
          add column reinstatements_seen bigint not null default 0,
          add column is_forgiven boolean not null default false,
          add constraint only_a_bounce_is_forgiven check (status = 'bounced' or not is_forgiven)
        """,
    ),
    rules_in_force.attempt_notes_the_reinstatements,
    rules_in_force.reinstatement_forgives_a_report,
    rules_in_force.score_counts_the_bounces_v2,
    db_rules.drop("score_counts_the_bounces"),
    rules_in_force.rank_admins,
  ]
}
