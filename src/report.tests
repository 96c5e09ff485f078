import codec

const header: Str = "From: daemon@relay.example\nContent-Type: multipart/report; boundary=rep\n\n"
const notice: Str = "--rep\nContent-Type: text/plain\n\nSorry: 550 5.2.2\n"
const about_message: Str = "Reporting-MTA: dns; relay.example\n"
const about_ann: Str = "Final-Recipient: rfc822; ann@example.com\n"
const failed: Str = "Action: failed\nStatus: 5.1.1\n"

fn status_part(fields: Str) -> Text { "--rep\nContent-Type: message/delivery-status\n\n{fields}\n" }
fn mail_with(fields: Str) -> Text { "{header}{notice}{status_part(fields)}--rep--\n" }
fn for_ann(fields: Str) -> Text { "{about_message}\n{about_ann}{fields}" }
fn read_fields(fields: Str) -> Report? { read(mail_with(for_ann(fields))) }

fn is_user_unknown(mail: [u8]) -> Bool {
  read(mail) == Report { has_failed: true, status: "5.1.1", diagnostic: none }
}

test "names and actions ignore case, and only the Status's first word counts" {
  fields = each(
    failed,
    "ACTION: Failed\nstatus: 5.1.1 (bad mailbox)\n",
    "Status:\n\t5.1.1\t5.7.1\nAction:failed \n",
  )
  expect is_user_unknown(mail_with(for_ann(fields)).replace("\n", each("\n", "\r\n")))
}

test "only the action failed is a failure" {
  action = each("delayed", "delivered", "relayed", "expanded", "failed?", "not failed")
  expect read_fields("Action: {action}\nStatus: 5.1.1\n")?.has_failed == false
}

// What a comment can hold.
type Remark =
  | failed
  | code
  | blank
  | new_line
  | escaped_open
  | escaped_close
  | quote
  | nested(Comment)

data Comment { remarks: List<Remark> }

fn Comment.written(self) -> Text {
  inside = @remarks.map(remark => match remark {
    :failed => Text("failed")
    :code => "5.2.2"
    :blank => " "
    :new_line => "\n\t"
    :escaped_open => `\(`
    :escaped_close => `\\\)`
    :quote => `"`
    :nested(inner) => inner.written()
  })

  "({inside.join("")})"
}

data Comments { before: List<Comment>, after: List<Comment>, unclosed: Comment?, has_spaces: Bool }

fn Comments.around(self, value: Str) -> Text {
  var words = @before.map(comment => comment.written()) + [Text(value)]
  words += @after.map(comment => comment.written())
  if @unclosed is some(comment) { words.push("({comment.written()} {value}") }
  words.join(if @has_spaces { " " } else { "" })
}

test "comments never change what a report says" (in_action: Comments, in_status: Comments) {
  diagnostic = "Diagnostic-Code: smtp; 550 5.1.1 (no such user)\n"
  for action in ["failed", "delayed", ""] {
    for status in ["5.1.1", "5.7.1", "5.0.0", ""] {
      commented = "Action: {in_action.around(action)}\nStatus: {in_status.around(status)}\n"
      expect read_fields("{commented}{diagnostic}")
        == read_fields("Action: {action}\nStatus: {status}\n{diagnostic}")
    }
  }
}

test "the first recipient decides, however the groups are laid out" {
  next = "\nFinal-Recipient: rfc822; bob@example.com\nAction: failed\nStatus: 5.7.1\n"
  start = each(
    "{about_message}\n{about_ann}",
    "\n\n{about_message}\n\n\n{about_ann}",
    "{about_message}\n \n{about_ann}",
    "{about_message} \n{about_ann}",
    "{about_message}\n",
    "{about_message}{about_ann}",
    about_ann,
    "{about_message}Action: delayed\nStatus: 4.4.1\n\n{about_ann}",
    "{about_message}\n{about_ann}Remote-MTA: dns;\nwrapped without an indent\n",
  )
  expect is_user_unknown(mail_with("{start}{failed}{each("", next)}"))
}

test "a mail isn't a report unless its first recipient has an Action and a Status" {
  fields = each(
    "",
    "Action: failed\n",
    "Status: 5.1.1\n",
    "Action: failed\nStatus: \n",
    "Action:\nStatus: 5.1.1\n",
  )
  expect read_fields("{fields}{each("", "\n{about_ann}{failed}")}") is none
  expect read(mail_with(each("", about_message, "{about_message}{failed}"))) is none
}

test "a mail isn't a report unless the status is directly inside a multipart/report" {
  report = mail_with(for_ann(failed))
  outer = "Content-Type: multipart/{each("mixed", "report")}; boundary=out\n\n--out\n"
  for mail in [
    "",
    "not a mail",
    "Subject: Out of office\n\n550 5.1.1\n\n{about_ann}{failed}",
    "Content-Type: message/delivery-status\n\n{for_ann(failed)}",
    report.replace("multipart/report", "multipart/mixed"),
    report.replace("message/delivery-status", "text/plain"),
    "{outer}{report}--out--\n",
    "{outer}Content-Type: message/rfc822\n\n{report}--out--\n",
  ] {
    expect read(mail) is none
  }
}

test "the status part may be encoded, and the mail may begin with a mailbox's From line" {
  encoded = "Content-Transfer-Encoding: base64\n\n{codec.base64(for_ann(failed))}\n"
  expect is_user_unknown("{header}--rep\nContent-Type: Message/Delivery-Status\n{encoded}--rep--\n")
  expect is_user_unknown(
    "From MAILER-DAEMON  Thu Jan  7 14:00:00 2027\n{mail_with(for_ann(failed))}"
  )
}

test "the enclosed copy doesn't matter, wherever it's cut" (rest: List<u8>) {
  start = "{header}{notice}{status_part(for_ann(failed))}--rep\nContent-Type: message/rfc822\n\n"
  post = "Content-Type: multipart/mixed; boundary=b\n\n--b\n\nLunch\n--b\n"
  expect is_user_unknown(concat([start, each("", post), rest]))
}

test "a copy with more parts than the library keeps doesn't hide a status that follows it" {
  post = "Content-Type: multipart/mixed; boundary=b\n\n{"--b\n\n".repeat(10_001)}"
  enclosed = "--rep\nContent-Type: message/rfc822\n\n{post}"
  expect is_user_unknown("{header}{enclosed}{status_part(for_ann(failed))}--rep--\n")
}

// Each Diagnostic-Code, and what it makes of the status 5.0.0.
const diagnostics: List<(Text, Text)> = [
  ("smtp; 550 5.1.1 User unknown", "5.1.1"),
  ("SMTP ;556 5.1.10", "5.1.10"),
  ("smtp;\n 550\n\t5.2.2 Over quota", "5.2.2"),
  ("smtp; 550-5.1.1 No such account\n 550 5.7.1 Check it", "5.1.1"),
  ("smtp; 550 5.7.1 Blocked; 550 5.1.1", "5.7.1"),
  ("smtp; 452 4.2.2 Over quota", "4.2.2"),
  ("smtp; 550 unknown user", "5.0.0"),
  ("smtp; 550 See 5.1.1", "5.0.0"),
  ("smtp; 550-Sorry\n 550 5.1.1 Unknown", "5.0.0"),
  ("smtp; 550-\n 550 5.1.1 Unknown", "5.0.0"),
  ("smtp; 5.1.1 User unknown", "5.0.0"),
  ("smtp; 5505.1.1", "5.0.0"),
  ("smtp; bad 5.1.1", "5.0.0"),
  ("smtp; 550", "5.0.0"),
  ("smtp", "5.0.0"),
  ("X-Postfix; 550 5.1.1 User unknown", "5.0.0"),
  ("550 5.1.1 User unknown", "5.0.0"),
]

test "the status code in an smtp Diagnostic-Code replaces 5.0.0, and no other status" {
  for (diagnostic, replacement) in diagnostics {
    for (given, status) in [("5.0.0", replacement), ("5.7.1", "5.7.1"), ("4.0.0", "4.0.0")] {
      report = read_fields("Action: failed\nStatus: {given} (a)\nDiagnostic-Code: {diagnostic}\n")
      expect report?.status == status
    }
  }
}

test "a summary has the status and any Diagnostic-Code" {
  expect read_fields(failed)?.summary() == "5.1.1"
  expect read_fields("{failed}Diagnostic-Code: smtp; 550 User\n unknown\n")?.summary()
    == "5.1.1 smtp; 550 User unknown"
  expect read_fields("{failed}Diagnostic-Code: smtp; 550 (no such user)\n")?.summary()
    == "5.1.1 smtp; 550 (no such user)"
}

test "any summary can be saved and listed" (bytes: List<u8>) {
  field = concat([failed, "Diagnostic-Code: a\0", bytes, "é".repeat(600)])
  mail = concat([header, "--rep\nContent-Type: message/delivery-status\n\n", for_ann(""), field])
  summary = read(mail)?.summary() else panic("it has an Action and a Status")
  expect summary.starts_with("5.1.1 a ") and summary.size <= 1000 and not summary.has(0)
}
