import codec
import ./post_content { content_of }
import ./sample_mail { Fate, Place, attached, fate_of, mail_with, read_text }

type WordSize = Int where 1 <= it <= 490

test "a long line is folded between its words" (sizes: List<WordSize>) {
  line = sizes.map(size => "é".repeat(size)).join(" ")
  message = read_text("From: a@b.example\nSubject: {line}\n\n{line}")
  expect message.bytes.split('\n').all(each => each.trim_end().size <= 998)
  expect mime.Headers.parse(message.bytes).get_text("subject") == some(line)
  expect content_of(message.bytes).text.replace("\r\n", "") == line
}

// Some words, and their bytes in a charset.
table Sample   | charset: Str   | words: Str | hex: Str {
  us_ascii     | "us-ascii"     | "a=b"      | "613d62"
  utf_8        | "UTF-8"        | "é€😀"     | "c3a9e282acf09f9880"
  windows_1252 | "windows-1252" | "€é"       | "80e9"
  koi8_r       | "koi8-r"       | "обед"     | "cfc2c5c4"
  gb2312       | "gb2312"       | "今天"     | "bdf1ccec"
  gb18030      | "gb18030"      | "é😀"      | "a8a69439fc36"
  big5         | "big5"         | "許功蓋"   | "b35ca55cbb5c"
  shift_jis    | "shift_jis"    | "ソ表あ"   | "835c955c82a0"
  euc_kr       | "euc-kr"       | "점심"     | "c1a1bdc9"
  iso_2022_jp  | "iso-2022-jp"  | "昼ご飯"   | "1b2442436b243448531b284278"
  utf_7        | "utf-7"        | "昼ご飯"   | "2b5a6a7777564a6a762d"
}

// README.md promises that a long line of these is folded, in 8bit or in a header.
fn Sample.is_promised_folding(self, is_labeled: Bool = true) -> Bool {
  self is :us_ascii | :utf_8 or (is_labeled and self is :windows_1252 | :koi8_r)
}

type LineSize = Int where 900 <= it <= 3100
type Transfer = eight_bit | quoted_printable | base64

// Returns a line of at least `size` bytes, and what it says.
fn Sample.line(self, size: Int) -> (List<u8>, Text) {
  // The last of ISO-2022-JP's bytes is an x, since two escapes can't come together.
  words = if self is :iso_2022_jp { "{@words}x" } else { Text(@words) }
  (padding, repeats) = ("x".repeat(size % 13), size / (@hex.size / 2) + 1)
  bytes = codec.from_hex(@hex.repeat(repeats)) else panic("it's hex")
  (concat([padding, bytes]), "{padding}{words.repeat(repeats)}")
}

fn Transfer.encode(self, bytes: [u8]) -> List<u8> {
  match self {
    :eight_bit => copy bytes
    :quoted_printable => concat([bytes.map(byte => "={codec.hex([byte])}".upper_ascii()).join("")])
    :base64 => concat([codec.base64(bytes)])
  }
}

table Transfer.header_name(self) -> Str {
  :eight_bit        => "8bit"
  :quoted_printable => "quoted-printable"
  :base64           => "base64"
}

fn unfolded(text: Str) -> Text { text.replace("\r\n", "").replace(" ", "") }

test "a long line keeps every character, or else its mail is refused" (
  sample: Sample,
  size: LineSize,
  transfer: Transfer,
  is_labeled: Bool,
  wrappers: Place,
) {
  (line, words) = sample.line(size)
  body = transfer.encode(line)
  label = "{if is_labeled { "charset" } else { "guessed" }}={sample.charset}"
  header = "Content-Type: text/html; {label}\nContent-Transfer-Encoding: {transfer.header_name()}"

  // Without its label, UTF-7 is ASCII to anyone.
  if not is_labeled and sample is :utf_7 { return }

  place = wrappers.filter(wrapper => wrapper is :in_multipart(_) | :forwarded)
  message = read_text(mail_with(concat([header, "\n\n", body]), place)) catch _ {
    is_promised =
      transfer is :base64 or (transfer is :eight_bit and sample.is_promised_folding(is_labeled))
    expect body.size > 998 and not is_promised
    return
  }

  expect message.bytes.split('\n').all(each => each.trim_end().size <= 998)
  expect unfolded(content_of(message.bytes.replace("guessed=", "charset=")).html) == words
}

test "a long header keeps every character, or else its mail is refused" (
  sample: Sample,
  size: LineSize,
  transfer: Transfer,
) {
  (charset, (line, words)) = (sample.charset, sample.line(size))
  if transfer is :eight_bit and sample is :utf_7 { return }  // A header that looks like ASCII is.

  subject = match transfer {
    :eight_bit => line
    :quoted_printable => concat(["=?{charset}?q?", transfer.encode(line), "?="])
    :base64 => concat(["=?{charset}?b?", transfer.encode(line), "?="])
  }

  part = concat(["Content-Type: text/plain; charset={charset}\nSubject: ", subject, "\n\nHi"])
  message = read_text(mail_with(part, [])) catch _ {
    is_promised = transfer is :eight_bit and sample.is_promised_folding()
    expect "Subject: ".size + subject.size > 998 and not is_promised
    return
  }

  expect unfolded(mime.Headers.parse(message.bytes).get_text("subject") else "") == words
}

type Padding = Int where 940 <= it <= 1000

test "a long line never changes where a part ends, or how it's read" (padding: Padding) {
  long = "x".repeat(padding)
  part = each(
    "\n--b0-- {long} Buy pills",
    "\n--b0 {long} Buy pills",
    "Content-Type: text/plain;a={long}xxxxxxxxxxxxxxxxxxxx;charset=utf-7\n\nBuy+ACA-pills",
    "Content-Transfer-Encoding:({long}xxxxxxxxxxxxxxxxxxxx)base64\n\n{codec.base64("Buy pills")}",
    "Content-Type: application/pdf;a={long};name*=''%70%69%6C%6C%73.txt\n\n%PDF",
  )
  message = read_text(mail_with(part, [:in_multipart(:mixed)])) catch _ {
    expect part.lines().any(line => line.size > 998)
    return
  }

  content = content_of(message.bytes)
  expect unfolded(content.text).contains("Buypills")
    or content.attachments.any(file => unfolded(file.name else "") == "pills.txt")
}

test "a long line of ASCII is folded in any charset that's sure to read it as ASCII" {
  link = "https://example.org/{"x".repeat(1000)}"
  for sample in Sample.all {
    header = "Content-Type: text/plain; charset={sample.charset}\n\n"
    part = concat([header, sample.line(20).0, "\n{link}\nBuy pills"])
    expect fate_of(part, []) == (if sample is :utf_7 { Fate.refused } else { :shown })
  }

  // This one is Japanese, since the line before it doesn't shift back.
  header = each("", "Content-Type: text/plain; charset=iso-2022-jp\n")
  expect read_text(mail_with("{header}\n\u{1b}$BCk\n{"Ck".repeat(500)}", [])) fails :line_too_long
}

test "a line needn't be folded if it has 998 bytes, or is in a mail that's encoded" {
  header = "Content-Type: text/plain; charset=gb2312\n\nBuy pills\n"
  line = Sample.gb2312.line(1300).0[..998]
  expect fate_of(concat([header, line]), []) is :shown
  expect fate_of(concat([header, line, "x"]), []) is :refused
  expect fate_of(concat([header, line, "x"]), [:forwarded_in_base64]) is :shown
}

test "a file with a long line is refused if it would be damaged, and isn't in base64" {
  (header, bytes) = ("{attached}Content-Type: image/png\n", List.filled(1000, u8(0x89)))
  expect read_text(mail_with(concat([header, "\n", bytes]), [])) fails :line_too_long

  encoded = "{header}Content-Transfer-Encoding: base64\n\n{codec.base64(bytes)}"
  (mail, _) = mime.parse(read_text(mail_with(encoded, [])).bytes, mime.Limits {})
  expect mail.decoded_body_strict() == bytes
}
