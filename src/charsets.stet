// What a part says about its charset.
import extra/mime

// A name is in lowercase. A label is `undecodable` if the library fails on it, as it does when a
// section is missing (RFC 2231).
pub type Label = absent | named(Text) | undecodable

// Returns the label that the library goes by.
pub fn label_in(headers: mime.Headers) -> Label {
  name = headers.param_strict("content-type", "charset") catch _ { return :undecodable }
  label_of((name else "").trim().lower_ascii())
}

fn label_of(take name: Text) -> Label {
  match name {
    "" => :absent
    // No charset has this name. Earlier builds held a mail that has it beside an undecodable label,
    // and this arm only keeps that answer.
    "unreadable" => :undecodable
    else => :named(name)
  }
}

// `utf8` includes ASCII, and text with no charset. In a `multibyte` charset, a line that looks like
// ASCII is ASCII. That isn't so of an `other`, such as UTF-7 or UTF-16.
pub type Family = utf8 | single_byte | multibyte | other

const utf8_names: [Str] = ["utf-8", "utf8", "us-ascii", "ascii", "ansi_x3.4-1968"]
const single_byte_prefixes: [Str] = ["iso-8859-", "latin", "windows-125", "cp125", "koi8-"]

const multibyte_names: [Str] = [
  "gb2312", "gbk", "gb18030", "big5", "shift_jis", "euc-jp", "iso-2022-jp", "euc-kr",
  "ks_c_5601-1987",
]

pub fn family_of(headers: mime.Headers) -> Family {
  if names_two(headers) { return :other }
  match label_in(headers) {
    :absent => :utf8
    :named(name) if utf8_names.has(name) => :utf8
    :named(name) if single_byte_prefixes.any(prefix => name.starts_with(prefix)) => :single_byte
    :named(name) if multibyte_names.has(name) => :multibyte
    :named(_) | :undecodable => :other
  }
}

// Returns whether the text begins with a UTF-16 byte order mark that its charset doesn't call for.
// Some mail programs then go by the mark, and others by the name.
pub fn has_stray_mark(part: mime.Part) -> Bool {
  match part.decoded_body_lossy() {
    [0xff, 0xfe, ..] => label_in(part.headers) is not :named("utf-16" | "utf-16le")
    [0xfe, 0xff, ..] => label_in(part.headers) is not :named("utf-16" | "utf-16be")
    else => false
  }
}

// The library only gives the charset that it prefers, so this hands it each parameter by itself.
// The numbered sections of one (RFC 2231) go together.
pub fn names_two(headers: mime.Headers) -> Bool {
  content_type = (headers.get("content-type") else return false).lower_ascii()
  preferred = label_in(headers)
  var sections = Map<u64, [u8]>()
  for param in split_params(content_type) {
    if not param.contains("charset") { continue }
    if section_number(param) is some(number) {
      if sections.get_or_insert(number, param) != param { return true }
    } else if names_another(param, preferred) {
      return true
    }
  }

  names_another(sections.values().join(";"), preferred)
}

fn names_another(params: [u8], preferred: Label) -> Bool {
  label = label_in(mime.Headers.parse(concat(["Content-Type: text/plain;", params, "\r\n\r\n"])))
  match label {
    :absent => false
    :undecodable => label != preferred
    // If a comment has a semicolon, its start is left on the name.
    :named(name) => label != preferred and label_of(name.cut('(').0.trim()) != preferred
  }
}

fn section_number(param: [u8]) -> u64? {
  rest = try param.cut_bytes("charset*").1
  rest[..rest.skip(0, digits)].to_u64()
}

const digits = ascii_set("0123456789")

// After a comment, a backslash or a misplaced quote, mail programs differ on what's in quotes.
type Position = in_name | before_value | in_value | in_quotes | in_doubt

// Splits a field at each semicolon, except one that's clearly in quotes. `screening.is_ambiguous`
// splits at those too, since it only counts names. Here each value is read, so a quoted one has to
// stay whole, or a file's name could pass for a second charset.
fn split_params(field: [u8]) -> List<[u8]> {
  var params = List<[u8]>(), start = 0, position = Position.in_name
  for at, byte in field {
    if byte == ';' and position is not :in_quotes {
      params.push(field[start..at].trim())
      start = at + 1
    }

    position = match (position, byte) {
      (:in_doubt, _) | (_, '\\') => :in_doubt
      (:in_quotes, '"') => :in_value
      (:in_quotes, _) | (:before_value, '"') => :in_quotes
      (_, '"' | '(') => :in_doubt
      (_, ';') => :in_name
      (:in_name, '=') | (:before_value, ' ' | '\t') => :before_value
      (:in_name, _) => :in_name
      else => :in_value
    }
  }

  params.push(field[start..].trim())
  params
}
