// Decides whether an incoming mail is clear enough to be held as a post.
import smtp
import extra/mime
import ./charsets
import ./folding
import ./parts

// Mail programs differ in how they read these, so a subscriber could be shown something that the
// moderator wasn't. Or else the mail can't be sent as it was written.
pub type Unreadable =
  | malformed(mime.RecoverableError)
  | repeated_header
  | no_single_sender
  | space_before_colon
  | encoded_boundary
  | uuencoded_text
  | unclear_charset
  | line_too_long

const single_headers: [Str] = ["subject", "content-type", "content-transfer-encoding"]
const part_headers: [Str] = ["content-type", "content-transfer-encoding", "content-disposition"]

// The ways that a boundary parameter can begin (RFC 2231).
const boundary_names: [Str] = ["boundary", "boundary*", "boundary*0", "boundary*0*"]

// Returns the mail and its sender, or fails with why it's unreadable. `folded` is the incoming mail
// with its lines made to fit SMTP. That's the one that's parsed, since it's what would be sent.
pub fn parse(incoming: [u8], folded: [u8]) -> (mime.Part, mime.Mailbox) {
  (mail, problems) = mime.parse(folded, parts.limits)
  if problems.first() is some(problem) { fail Unreadable.malformed(problem) }
  if single_headers.any(name => mail.headers.get_all(name).size > 1) {
    fail Unreadable.repeated_header
  }

  check_parts(mail)
  if not folding.is_harmless(incoming, mail) { fail Unreadable.line_too_long }

  sender = sender_of(mail.headers) else fail Unreadable.no_single_sender
  (mail, sender)
}

fn check_parts(mail: mime.Part) {
  // The library's limit starts again for each encoded mail, so they're counted together here.
  var count = 0
  problem = parts.visit_all(mail, part => {
    count += 1
    if count > parts.limits.max_parts { fail Unreadable.malformed(:too_many_parts) }
    check_part(part)
  })

  if problem is some(damage) { fail Unreadable.malformed(damage) }
}

fn check_part(part: mime.Part) {
  headers = part.headers
  if is_ambiguous(headers) { fail Unreadable.repeated_header }
  if headers.fields().any(has_blank_before_colon) { fail Unreadable.space_before_colon }
  if has_encoded_boundary(headers) { fail Unreadable.encoded_boundary }

  is_shown = parts.is_shown(headers)
  if (is_shown or parts.is_forwarded(headers)) and is_uuencoded(headers) {
    fail Unreadable.uuencoded_text
  }

  if is_shown and (charsets.names_two(headers) or charsets.has_stray_mark(part)) {
    fail Unreadable.unclear_charset
  }
}

fn has_blank_before_colon(field: mime.Field) -> Bool { field.raw.cut(':').0 is [.., ' ' | '\t'] }

// An encoded word looks like =?utf-8?q?text?=. The library would decode it, so it's asked for the
// boundary with ! in place of each ?.
fn has_encoded_boundary(headers: mime.Headers) -> Bool {
  content_type = headers.get("content-type") else return false
  masked =
    mime.Headers.parse(concat(["Content-Type: ", content_type.replace("?", "!"), "\r\n\r\n"]))
  boundary = masked.param_lossy("content-type", "boundary") else return false
  plain = boundary.replace("!", "?").replace("\\", "").lower_ascii()
  word = plain.cut_text("=?").1 else return false
  word.contains("?q?") or word.contains("?b?")
}

// Other mail programs know more names for it than the library does.
fn is_uuencoded(headers: mime.Headers) -> Bool {
  match headers.transfer_encoding() {
    :uuencode => true
    :unknown => (headers.get("content-transfer-encoding") else []).lower_ascii().contains("uue")
    :identity | :base64 | :quoted_printable => false
  }
}

// Returns whether a header says in two different ways how to read its part.
fn is_ambiguous(headers: mime.Headers) -> Bool {
  for name in part_headers {
    values = headers.get_all(name)
    if values.any(value => value != values[0]) { return true }
  }

  // The library's `params` only gives each name once. This splits at every semicolon, even in
  // quotes, so it finds any boundary that a careless mail program might. `charsets.split_params`
  // keeps a quoted value whole, so using it here would let through mail that's refused today.
  content_type = headers.get("content-type") else return false
  names = content_type.split(';').map(param => param.cut('=').0.trim())
  names.count(name => boundary_names.any(each => name.equals_no_case_ascii(each))) > 1
}

fn sender_of(headers: mime.Headers) -> mime.Mailbox? {
  [value] = headers.get_all("from") else return none
  mailboxes = mime.parse_mailboxes_strict(value) catch _ { return none }
  [sender] = mailboxes else return none

  // It's only shown, and never sent to, so it needn't be as plain as a subscriber's address.
  _ = try (smtp.Address.any_local_part(sender.address)
    else smtp.Address.parse_international(sender.address))
  sender
}
