// Reads a returned mail as a delivery status report (RFC 3464). Only its fields count, and never
// its words or its addresses.
import extra/mime
import ./listing
import ./refusal

// What a report says of its first recipient. `status` is a word such as "5.1.1".
pub data Report { has_failed: Bool, status: Text, diagnostic: Text? }

// Returns none if the mail isn't a report.
pub fn read(incoming: [u8]) -> Report? {
  // The enclosed copy isn't opened, and damage to it doesn't matter.
  (mail, _) = mime.parse(incoming, mime.Limits { max_depth: 1 })
  if mail.headers.content_type() != "multipart/report" { return none }

  part =
    try mail.parts.first_where(part => part.headers.content_type() == "message/delivery-status")
  recipient = try first_recipient(part.decoded_body_lossy())
  action = try without_comments(try field(recipient, "action"))
  status = copy try (try without_comments(try field(recipient, "status"))).words().first()
  diagnostic = field(recipient, "diagnostic-code")

  Report {
    has_failed: action.equals_no_case_ascii("failed"),
    status: if status == "5.0.0" and diagnostic is some(text) {
      copy code_in(text) else status
    } else {
      status
    },
    diagnostic,
  }
}

// The fields come in groups, with empty lines between them. The first group is about the whole
// message, but some servers leave it out, or run it into the first recipient's.
fn first_recipient(fields: [u8]) -> mime.Headers? {
  with_lf = fields.replace("\r\n", "\n")
  (first, rest) = first_group(with_lf)
  names_recipient =
    ["final-recipient", "original-recipient"].any(name => first.get(name) is not none)
  if names_recipient { first } else { first_group(try rest).0 }
}

fn first_group(lines: [u8]) -> (mime.Headers, [u8]?) {
  (group, rest) = lines.trim_start().cut_bytes("\n\n")

  // Without the empty line, a value that was wrapped with no indent would end the group early.
  (mime.Headers.parse(concat([group, "\n\n"])), rest)
}

fn field(group: mime.Headers, name: Str) -> Text? {
  value = try group.get(name)
  if value.is_empty() { none } else { value.utf8_lossy() }
}

// Returns none if nothing else is left. Comments nest, and one that's never closed runs to the end.
// Inside one, a backslash makes the next character an ordinary one (RFC 5322).
fn without_comments(value: Str) -> Text? {
  var kept = "", depth = 0, is_escaped = false
  for char in value.chars {
    match char {
      _ if is_escaped => is_escaped = false
      '(' => depth += 1
      _ if depth == 0 => kept.push_char(char)
      ')' => depth -= 1
      else => is_escaped = char == '\\'
    }
  }

  if kept.is_blank() { none } else { copy kept.trim() }
}

// Returns the status code of the reply in a Diagnostic-Code, as in "smtp; 550 5.1.1 User unknown".
fn code_in(diagnostic: Str) -> Str? {
  (kind, rest) = diagnostic.cut(';')
  if not kind.trim().equals_no_case_ascii("smtp") { return none }

  reply = (try rest).trim()
  if reply.bytes is not ['0'..='9', '0'..='9', '0'..='9', ' ' | '\t' | '-', ..] { return none }
  refusal.status_code(reply[4..])
}

// The text for a delivery's `last_answer`. Anyone who was sent a copy can write a report on it.
pub fn Report.summary(self) -> Text {
  listing.excerpt(if @diagnostic is some(text) { "{@status} {text}" } else { @status })
}
