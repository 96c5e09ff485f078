// Makes a mail's lines fit SMTP, and tells whether that can be done without harm.
import extra/mime
import ./charsets { Family }
import ./parts

const max_line_bytes = 998  // This is SMTP's limit, without the CR LF.

// SMTP ends every line with CR LF, and limits its length. Seeing to both before the mail is parsed
// means that no new header or part can appear after the moderator has looked.
pub fn as_smtp_lines(bytes: [u8]) -> List<u8> {
  lines = with_lf(bytes)
  var out = List<u8>()
  for line in (lines.strip_suffix("\n") else lines).split('\n') { add_folded(edit out, line) }
  out
}

fn with_lf(bytes: [u8]) -> List<u8> { bytes.replace("\r\n", "\n").replace("\r", "\n") }

// Breaks a long line before a space or a tab, so that its links stay whole. A word that's too long
// for any line is broken between two characters, and gains a space, as a header needs.
fn add_folded(edit out: List<u8>, line: [u8]) {
  var rest = line, indent: Str = ""
  while indent.size + rest.size > max_line_bytes {
    room = max_line_bytes - indent.size
    blank = rest[1..=room].find_last_where(byte => byte is ' ' | '\t')
    end = if blank is some(at) { 1 + at } else { rest[..room].trim_partial_char().size }
    out.extend(concat([indent, rest[..end], "\r\n"]))
    rest = rest[end..]
    indent = if blank is none { " " } else { "" }
  }

  out.extend(indent)
  out.extend(rest)
  out.extend("\r\n")
}

// Returns whether `folded` surely has all of the incoming mail's characters, in the same parts.
pub fn is_harmless(incoming: [u8], folded: mime.Part) -> Bool {
  lines = with_lf(incoming)
  not has_long_line(lines) or survives(mime.parse(lines, parts.limits).0, folded)
}

fn has_long_line(lines: [u8]) -> Bool { lines.split('\n').any(line => line.size > max_line_bytes) }

// A break can also split a parameter, or leave the start of its line looking like a boundary.
fn survives(before: mime.Part, after: mime.Part) -> Bool {
  if before.parts.size != after.parts.size { return false }

  family = charsets.family_of(before.headers)
  if not can_fold_header(before.headers, family) { return false }
  if has_long_line(before.headers.raw) and not are_read_alike(before.headers, after.headers) {
    return false
  }

  for i, inner in before.parts {
    if not survives(inner, after.parts[i]) { return false }
  }

  not before.parts.is_empty()
    or (can_fold_body(before, family) and count_printed(before.body) == count_printed(after.body))
}

fn count_printed(bytes: [u8]) -> Int { bytes.count(byte => not byte.is_space()) }

fn are_read_alike(before: mime.Headers, after: mime.Headers) -> Bool {
  before.content_type() == after.content_type()
    and before.transfer_encoding() == after.transfer_encoding()
    and charsets.label_in(before) == charsets.label_in(after)
    and parts.is_shown(before) == parts.is_shown(after)
    and before.file_name()?.replace(" ", "") == after.file_name()?.replace(" ", "")
}

// A header that isn't UTF-8 is read in its part's charset.
fn can_fold_header(headers: mime.Headers, of_part: Family) -> Bool {
  family = if of_part is :single_byte { Family.single_byte } else { :utf8 }
  headers.fields().all(field => can_fold(field.raw, family) and not may_split_encoded_word(field))
}

fn may_split_encoded_word(field: mime.Field) -> Bool {
  field.raw.contains("=?")
    and field.raw
      .split_where(byte => byte is ' ' | '\t' | '\n')
      .any(word => word.size >= max_line_bytes)
}

fn can_fold_body(part: mime.Part, family: Family) -> Bool {
  match part.headers.transfer_encoding() {
    :base64 => true  // Decoding skips the break and the space.
    :identity => can_fold(part.body, family)
    :quoted_printable | :uuencode | :unknown => not has_long_line(part.body)
  }
}

// ISO-2022-JP is written in ASCII's bytes, and often has no label. ESC $ shifts it to two bytes for
// each character, until the next escape.
const escape: u8 = 0x1b

// Returns whether `add_folded` can find where the characters begin in each of the long lines.
fn can_fold(lines: [u8], family: Family) -> Bool {
  var is_shifted = false
  for line in lines.split('\n') {
    if line.size > max_line_bytes {
      is_sure = match family {
        :single_byte => true
        :utf8 => not is_shifted and not line.contains([escape, '$']) and line.utf8() is not none
        :multibyte => not is_shifted and not line.has(escape) and line.is_ascii()
        :other => false
      }

      if not is_sure { return false }
    }

    if line.cut_last(escape).1 is some(rest) { is_shifted = rest.starts_with("$") }
  }

  true
}
