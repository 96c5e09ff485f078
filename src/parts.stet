// Finds a mail's parts, and says which of them are shown to a moderator as text.
import extra/mime

pub const limits: mime.Limits = mime.Limits {}

// An encoded mail has to be decoded into a copy, so it counts as this many levels of nesting. That
// leaves room for four, one inside another.
const levels_of_encoded_mail = 20

// Visits a part and all that's inside it, including the parts of a forwarded mail. Returns the
// first problem with one that's encoded, since `mime.parse` doesn't open those.
pub fn visit_all<E>(
  part: mime.Part,
  levels_left: Int = limits.max_depth,
  visit: fn(mime.Part) fails E,
) -> mime.RecoverableError? {
  visit(part)
  if is_forwarded(part.headers) and part.parts.is_empty() {
    // allow(may-not-terminate): this uses up levels, and the other steps go down a parsed tree.
    return visit_encoded(part, levels_left - levels_of_encoded_mail, visit)
  }

  var first: mime.RecoverableError? = none
  for inner in part.parts {
    problem = visit_all(inner, levels_left - 1, visit)
    first = first else problem
  }

  first
}

fn visit_encoded<E>(
  part: mime.Part,
  levels_left: Int,
  visit: fn(mime.Part) fails E,
) -> mime.RecoverableError? {
  if levels_left <= 0 { return :too_deep }

  // Only an older build took such a mail. Decoding can make it 15 times as large.
  if part.headers.transfer_encoding() is :uuencode { return none }

  bytes = part.decoded_body_lossy()
  (mail, problems) = mime.parse(bytes, mime.Limits { max_depth: levels_left })
  inner_problem = visit_all(mail, levels_left, visit)

  // The library lets any other forwarded mail be cut short too.
  copy problems.first_where(problem => problem is not :missing_final_boundary | :partial_message)
    else inner_problem
}

pub fn is_forwarded(headers: mime.Headers) -> Bool {
  headers.content_type() is "message/rfc822" | "message/global"
}

pub fn is_shown(headers: mime.Headers) -> Bool {
  headers.content_type() is "text/plain" | "text/html" and not is_attached(headers)
}

fn is_attached(headers: mime.Headers) -> Bool {
  disposition = headers.get("content-disposition") else return false
  disposition.cut(';').0.trim().equals_no_case_ascii("attachment")
}
