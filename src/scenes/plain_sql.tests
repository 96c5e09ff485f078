// Writes to a scene's tables by plain statements, as a new route or an operator might.
import sql
import server/db { Schema }
import server/test_db
import ../database
import ../main
import ../progress { Status }

const first_rows: Sql = """
  insert into st_member (id, name, stamp) values ('mo', 'mo', '1');
  insert into post (fingerprint, status, decided_by, sender_name, sender_address, subject, message)
    values ('1', 'approved', 'mo', '', '', '', ''), ('2', 'held', null, '', '', '', '')
  """

// Runs a scene with no server. It starts with the moderator mo, an approved post (1) and a held
// one (2).
pub fn with_database(scene: fn()) {
  test_db.run(main.main, database.Migrations.steps, autostart: false, inserts: [first_rows], scene)
}

pub fn execute(statement: sql.Statement) {
  with db.Pool = db.new_pool(), db.Db = test_db.of_scene() { _ = db.execute(statement) }
}

// Runs the statements in one transaction. Returns the rule or constraint that it broke, or "" if it
// was committed.
pub fn broken_rule(statements: [sql.Statement]) -> Text {
  with db.Pool = db.new_pool(), db.Db = test_db.of_scene() {
    db.transaction(tx => for statement in statements { tx.must_change(statement) }) catch e {
      why = "{e.detail()}"
      constraint = why.cut_text("(violates ").1?.trim_suffix(")")
      return constraint else why.trim_prefix("it broke the rule ")
    }
  }

  ""
}

pub fn each_breaks(rule: Str, statements: [sql.Statement]) {
  for at in 0..statements.size { expect broken_rule(statements[at..at + 1]) == rule }
}

// Changes a delivery's status, with everything that has to go with that change.
pub fn move(id: Int, from: Status, to: Status) -> Text {
  is_report = from is not :sending and to is :bounced | :returned
  is_review = from is :in_review | :given_up | :refused and not is_report
  is_deferral = from is :sending and to is :waiting | :given_up
  points = if to is :bounced { 1 } else { 0 }
  var statements: List<sql.Statement> = [
    """
      update delivery set
        status = {to},
        attempts = attempts + case when {to is :sending} then 1 else 0 end,
        deferrals = case
          when {is_deferral} then deferrals + 1 when {to is :waiting} then 0 else deferrals end,
        reviewed_by = case when {is_review} then 'mo' else reviewed_by end,
        reviewed_attempt = case when {is_review} then attempts else reviewed_attempt end
      where id = {id}
      """,
    "update subscriber set bounce_score = bounce_score + {points} where id = {id}",
  ]
  if is_report { statements.push(keep_report(id, to.name)) }
  broken_rule(statements)
}

pub fn keep_report(id: Int, effect: Str) -> sql.Statement {
  """
    insert into returned_mail (fingerprint, delivery_id, effect, message)
    values (gen_random_uuid()::text, {id}, {effect}, '')
    """
}

// Adds a subscriber and their delivery of post 1, which both get this id, and takes it to a status.
// On the way, it's first deferred that many times.
pub fn add_delivery(id: Int, status: Status, deferrals: Int = 0) {
  address = "{id}@example.com"
  expect broken_rule([
    "insert into subscriber (id, address) values ({id}, {address})",
    "insert into delivery (id, post_id, subscriber_id) values ({id}, 1, {id})",
  ]) == ""

  for _ in 0..deferrals {
    expect move(id, :waiting, :sending) == "" and move(id, :sending, :waiting) == ""
  }

  path: List<Status> = match status {
    :waiting => []
    :sending | :skipped => [status]
    :accepted | :bounced | :refused | :in_review | :given_up => [:sending, status]
    :confirmed | :dropped => [:sending, :in_review, status]
    :returned => [:sending, :accepted, status]
  }

  var from = Status.waiting
  for to in path {
    expect move(id, from, to) == ""
    from = to
  }
}
