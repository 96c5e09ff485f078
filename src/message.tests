import codec

fn read_text(mail: [u8]) -> Message {
  read(mail, smtp.Address.parse("talk@lists.example") else panic("it's valid"), Moment.epoch())
}

const multipart: Str = """
  From: =?utf-8?Q?Zo=C3=AB?= <zoe@example.org>
  Subject: =?iso-8859-1?Q?Caf=E9?=
  Content-Type: multipart/mixed; boundary=outer

  --outer
  Content-Type: multipart/alternative; boundary=inner

  --inner
  Content-Type: text/plain; charset=iso-8859-1
  Content-Transfer-Encoding: quoted-printable

  Caf=E9 at ten
  --inner
  Content-Type: text/html

  <p>Buy pills</p>
  --inner--
  --outer
  Content-Type: application/pdf; name=menu.pdf
  Content-Transfer-Encoding: base64

  JVBERg==
  --outer--
  """

test "a moderator sees the sender, both versions of the text, and each attachment" {
  message = read_text(multipart)
  expect (message.sender_name, message.sender_address) == ("Zoë", "zoe@example.org")
  expect message.subject == "Café"
  expect content_of(message.bytes) == Content {
    text: "Café at ten",
    html: "<p>Buy pills</p>",
    attachments: [Attachment { name: "menu.pdf", content_type: "application/pdf", size: 4 }],
  }
}

test "a moderator sees every version of the text, and not just the last" {
  message = read_text("""
    From: zoe@example.org
    Content-Type: multipart/alternative; boundary=b

    --b

    Lunch at noon
    --b
    Content-Type: text/html

    <p>Buy pills</p>
    --b
    Content-Type: text/html

    <p>Lunch at noon</p>
    --b--
    """)
  expect content_of(message.bytes).html == "<p>Buy pills</p>\n<p>Lunch at noon</p>"
}

test "the list swaps its own headers for those of the journey, and leaves the rest" {
  message = read_text("""
    From zoe@example.org Mon Mar  1 09:00:00 2027
    Return-Path: <zoe@example.org>
    From: zoe@example.org
    BCC: secret@example.org,
     another@example.org
    List-Unsubscribe: <https://evil.example>
    Message-ID: <1@example.org>
    Disposition-Notification-To: zoe@example.org
    References: <0@example.org>

    Hello
    """)
  expect message.bytes.utf8_lossy().split_text("\r\n").list() == [
    "From: zoe@example.org",
    "Message-ID: <1@example.org>",
    "References: <0@example.org>",
    "List-Id: <talk.lists.example>",
    "List-Post: <mailto:talk@lists.example>",
    "Precedence: list",
    "Date: Thu, 01 Jan 1970 00:00:00 +0000",
    "",
    "Hello",
    "",
  ]
}

test "no mail program's request for a receipt goes out, nor another list's name" {
  name = each(
    "X-Confirm-Reading-To",
    "Read-Receipt-To",
    "X-PMRQC",
    "Disposition-Notification-Options",
    "Mailing-List",
    "X-Mailing-List",
    "X-BeenThere",
  )
  expect not read_text("From: a@b.example\n{name}: c@d.example\n\nHello").bytes
    .contains("c@d.example")
}

test "a mail with no id is given one" {
  message = read_text("From: zoe@example.org")
  expect message.bytes.contains("\r\nMessage-ID: <{message.fingerprint}@talk.lists.example>\r\n")
}

test "a mail keeps its fingerprint on another journey, but not with other words" {
  first = read_text("From: a@b.example\nMessage-ID: <1@b>\n\nHello").fingerprint
  again = "Received: by mx2\r\nFrom: a@b.example\r\nMessage-ID: <1@b>\r\n\r\nHello\r\n"
  expect read_text(again).fingerprint == first
  expect read_text("From: a@b.example\nMessage-ID: <1@b>\n\nGoodbye").fingerprint != first
  expect read_text("From: a@b.example\nMessage-ID: <2@b>\n\nHello").fingerprint != first
}

test "a mail needs exactly one sender" {
  header = each(
    "Subject: Hello",
    "From: root",
    "From: Zoe <zoe@example.org",
    "From: a@b.example, c@d.example",
    "From: a@b.example c@d.example",
    "From: \"a\0b\"@c.example",
    "From: a@b.example\nFrom: c@d.example",
    "From: a@b.example\nSubject: Hello\rFrom: c@d.example",
  )
  expect read_text("{header}\n\nHello") fails :no_single_sender
}

test "a sender's address may be unusual" {
  address = each(
    `"zoe smith"@example.org`,
    "zoe%lab@example.org",
    "lab!zoe@example.org",
    "reply+{"0123456789".repeat(7)}@example.org",
    "zoë@example.org",
  )
  expect read_text("From: Zoe <{address}>\n\nHello").sender_address == address
}

expect read_text("From: a@b.example\nSubject: One\nSubject: Two\n\n") fails :repeated_header

expect read_text(
  multipart.replace("text/html", "image/png\nContent-Type: text/html")
) fails :repeated_header

expect read_text(
  multipart.replace("boundary=outer", "boundary=outer; boundary=x")
) fails :repeated_header

expect read_text(multipart.trim_suffix("--outer--")) fails :malformed(:missing_final_boundary)
expect read_text("From: a@b.example\nSubject: =?utf-8?Q?a=00b=0Ac?=\n\n").subject == "a b c"

test "a huge subject is only shortened for the list of posts" {
  subject = "é".repeat(5000)
  message = read_text("From: a@b.example\nSubject: {subject}\n\n")
  expect message.subject == "{"é".repeat(498)} é"  // The space is where it was folded.
  expect message.bytes.replace("\r\n ", "").contains(subject)
}

type WordSize = Int where 1 <= it <= 490

test "a long line is folded between its words" (sizes: List<WordSize>) {
  line = sizes.map(size => "é".repeat(size)).join(" ")
  message = read_text("From: a@b.example\nSubject: {line}\n\n{line}")
  expect message.bytes.split('\n').all(each => each.trim_end().size <= 998)
  expect mime.Headers.parse(message.bytes).get_text("subject") == some(line)
  expect content_of(message.bytes).text.replace("\r\n", "") == line
}

test "a damaged mail is refused, or else goes out well formed" (at: u16, junk: List<u8>) {
  cut = Int(at) % multipart.size
  incoming = concat([multipart.bytes[..cut], junk, multipart.bytes[cut..]])
  list = smtp.Address.parse("talk@lists.example") else panic("it's valid")
  message = read(incoming, list, Moment.epoch()) catch _ { return }

  (mail, problems) = mime.parse(message.bytes, mime.Limits {})
  expect problems.is_empty() and mail.headers.get_all("from").size == 1
  expect mail.headers.get_text("list-id") == "<talk.lists.example>"
  expect not "{message.subject}{message.sender_name}{message.sender_address}".has(0)
  _ = content_of(message.bytes)
}

type Multipart = mixed | alternative | related | signed

type Layout =
  | plain
  | html
  | file
  | text_file
  | uuencoded
  | forwarded(Layout)
  | multipart(Multipart, Layout, List<Layout>)

// What a sender has put in a mail. Each entry is a label that no other part has.
data Written { text: List<Text> = [], html: List<Text> = [], files: List<Text> = [] }

fn Written.part(edit self, layout: Layout, path: Str) -> Text {
  label = "part{path}end"
  if layout is :plain | :uuencoded { @text.push(label) }
  if layout is :html { @html.push(label) }
  if layout is :file | :text_file { @files.push(label) }

  match layout {
    :plain => "Content-Type: text/plain\n\n{label}"
    :html => "Content-Type: text/html\n\n{label}"
    :file => "Content-Type: application/pdf; name={label}\n\n%PDF"
    :text_file => "Content-Disposition: attachment; filename={label}\n\n{label}"
    :uuencoded => "\nHello\nbegin 644 a\n{label}\n`\nend"
    :forwarded(inner) => "Content-Type: message/rfc822\n\n{@part(inner, "{path}-0")}"
    :multipart(kind, first, rest) => {
      var whole = "Content-Type: multipart/{kind.name}; boundary={label}\n\n"
      for i, inner in [first] + rest { whole.add("--{label}\n{@part(inner, "{path}-{i}")}\n") }
      "{whole}--{label}--"
    }
  }
}

test "a moderator sees all of a mail's words and files, however it's laid out" (layout: Layout) {
  var written = Written {}
  shown = content_of(read_text("From: a@b.example\n{written.part(layout, "")}").bytes)
  for label in written.text { expect shown.text.contains(label) }
  for label in written.html { expect shown.html.contains(label) }
  for label in written.files {
    expect shown.attachments.any(file => file.name == some(label))
  }
}

// Each of these says twice how to read a part.
const ambiguous_parts: [Str] = [
  "Content-Type: image/png\ncontent-type: text/html\n\nHi",
  "Content-Transfer-Encoding: 7bit\nContent-Transfer-Encoding: base64\n\nSGk=",
  "Content-Disposition: attachment\nContent-Disposition: inline\n\nHi",
  "Content-Type: multipart/mixed; boundary=x;\n BOUNDARY = y\n\n--x\n\nHi\n--x--",
  "Content-Type: multipart/mixed; boundary=x; boundary*=''y\n\n--x\n\nHi\n--x--",
  "Content-Type: multipart/mixed; boundary=x; boundary*0=y\n\n--x\n\nHi\n--x--",
]

test "a mail is refused if any of its parts can be read in two ways" (layout: Layout, at: u8) {
  var written = Written {}
  whole = written.part(:multipart(:mixed, layout, [:plain]), "")
  plain_parts = written.text
    .map(label => "Content-Type: text/plain\n\n{label}")
    .filter(part => whole.contains(part))
  ambiguous = whole.replace(
    plain_parts[Int(at) % plain_parts.size],
    ambiguous_parts[each(0..ambiguous_parts.size)],
  )
  expect read_text("From: a@b.example\n{ambiguous}") fails :repeated_header
}

test "a part may say the same thing twice" {
  twice = multipart.replace("text/html", "text/html\nContent-Type: text/html")
  expect content_of(read_text(twice).bytes).html == "<p>Buy pills</p>"
}

type Wrapper = in_multipart(Multipart) | forwarded | forwarded_in_base64 | forwarded_in_qp
type Place = List<Wrapper> where it.size <= 4

fn in_base64(bytes: [u8]) -> Text {
  lines = codec.base64(bytes).bytes.chunks(76).map(line => line.utf8_lossy())
  "Content-Transfer-Encoding: base64\n\n{lines.join("\n")}"
}

fn in_quoted_printable(bytes: [u8]) -> Text {
  lines = bytes.chunks(25).map(line => line.map(byte => "={codec.hex([byte])}").join(""))
  "Content-Transfer-Encoding: quoted-printable\n\n{lines.join("=\n").upper_ascii()}"
}

// Returns a mail that has `part` inside each of the wrappers. With none, it's the mail itself.
fn mail_with(part: [u8], place: [Wrapper]) -> List<u8> {
  var inner = copy part
  for depth, wrapper in place {
    inner = match wrapper {
      :in_multipart(kind) => concat([
        "Content-Type: multipart/{kind.name}; boundary=b{depth}\n\n",
        "--b{depth}\n\nAt noon.\n--b{depth}\n",
        inner,
        "\n--b{depth}--",
      ])
      :forwarded => concat(["Content-Type: message/rfc822\n\n", inner])
      :forwarded_in_base64 => concat(["Content-Type: message/global\n", in_base64(inner)])
      :forwarded_in_qp => concat(["Content-Type: message/rfc822\n", in_quoted_printable(inner)])
    }
  }

  concat(["From: a@b.example\n", inner])
}

// What becomes of the words "Buy pills" in a part. They must never be `hidden`.
type Fate = refused | shown | listed | hidden

fn fate_of(part: [u8], place: [Wrapper]) -> Fate {
  message = read_text(mail_with(part, place)) catch _ { return :refused }
  content = content_of(message.bytes)
  if "{content.text}{content.html}".contains("Buy pills") { return :shown }
  if content.attachments.any(file => file.name == "pills.txt") { :listed } else { :hidden }
}

const attached: Str = "Content-Disposition: attachment; filename=pills.txt\n"

test "an encoded mail that's forwarded is shown, and listed as well" {
  message = read_text(mail_with("Subject: Hi\n\nBuy pills", [:forwarded_in_base64]))
  expect content_of(message.bytes) == Content {
    text: "Buy pills",
    html: "",
    attachments: [Attachment { name: none, content_type: "message/global", size: 22 }],
  }
}

fn multipart_of(count: Int, part: Str = "\n") -> Text {
  "Content-Type: multipart/mixed; boundary=m{count}\n\n{"--m{count}\n{part}\n".repeat(count)}--m{count}--"
}

test "a forwarded mail may be cut short but not damaged, whether or not it's encoded" {
  place = [each(Wrapper.forwarded, :forwarded_in_base64, :forwarded_in_qp), :in_multipart(:mixed)]
  expect fate_of(multipart_of(1, "\nBuy pills").trim_suffix("--m1--"), place) is :shown
  expect fate_of("A: b\nBuy pills\nC: d\n\nAt noon.", place) is :refused
}

test "encoded mails don't get round the limits on nesting and on parts" {
  expect fate_of("\nBuy pills", List.filled(4, Wrapper.forwarded_in_base64)) is :shown
  too_deep = mail_with("\nBuy pills", List.filled(5, Wrapper.forwarded_in_base64))
  expect read_text(too_deep) fails :malformed(:too_deep)

  forwarded = "Content-Type: message/rfc822\n{in_base64(multipart_of(5000))}"
  _ = read_text(mail_with(multipart_of(1, forwarded), []))
  expect read_text(mail_with(multipart_of(2, forwarded), [])) fails :malformed(:too_many_parts)
}

test "text is shown wherever it is, unless it's marked as uuencoded" (place: Place) {
  kind = each("", "Content-Type: text/html\n", "Content-Type: text/plain; name=pills.txt\n")
  for encoding in ["7bit", "8BIT (not uuencoded)", "quoted-printable", "x-unheard-of"] {
    expect fate_of("{kind}Content-Transfer-Encoding: {encoding}\n\nBuy pills", place) is :shown
  }

  for encoding in ["x-uuencode", "UUENCODE", "(a) x-uue", "uue", `"x-uuencode"`] {
    part = "{kind}Content-Transfer-Encoding: {encoding}\n\nBuy pills"
    expect fate_of(part, place) is :refused
    expect fate_of("{attached}{part}", place) is :listed
  }
}

type Spelling = bare | quoted | upper_case | commented | extended | escaped | in_sections

fn parameter(name: Str, value: Str, spelling: Spelling) -> Text {
  match spelling {
    :bare => "{name}={value}"
    :quoted => "{name} = \"{value}\""
    :upper_case => "{name}={value}".upper_ascii()
    :commented => "(a=\"){name}=(b){value}"
    :extended => "{name}*=us-ascii'en'{value}"
    :escaped => "{name}*=''{value.bytes.map(byte => "%{codec.hex([byte])}").join("")}"
    :in_sections => "{name}*1=\"{value[3..]}\"; {name}*0=\"{value[..3]}\""
  }
}

type Charset = Int where 0 <= it < 3
type Named = List<(Charset, Spelling)> where it.size <= 3

test "text is refused if it names two charsets, and shown if it names one" (
  named: Named,
  place: Place,
) {
  charsets = ["utf-8", "utf-7", "iso-8859-1"]
  params = named.map(((at, spelling)) => ";\n {parameter("charset", charsets[at], spelling)}")
  start = each("text/plain", `text/html; name="a; charset=b"`)
  part = "Content-Type: {start}{params.join("")}\n\nBuy pills"

  // One charset may be given twice, but the library can't read sections that have two beginnings.
  starred = named.map(each => each.1).filter(each => each is :extended | :escaped | :in_sections)
  is_garbled = starred.size > 1 and starred.has(:in_sections)
  match fate_of(part, place) {
    :shown => expect named.all(each => each.0 == named[0].0)
    fate => expect fate is :refused and (is_garbled or named.any(each => each.0 != named[0].0))
  }

  expect fate_of("{attached}{part}", place) is :listed
}

test "one charset isn't taken for two, however sloppily it's written" {
  params = each(
    "; charset=us-ascii (Plain text)",
    "; charset=utf-8 (plain; text); format=flowed",
    `; charset="utf-8" format=flowed;`,
    `; charset=3D"utf-8"`,
    " charset=utf-8",
    "; charset=",
    "; name=charset.txt; charset=utf-8",
  )
  expect fate_of("Content-Type: text/plain{params}\n\nBuy pills", []) is :shown
}

test "text that begins with a UTF-16 mark has to name that charset" (
  place: Place,
  is_big_endian: Bool,
) {
  units = [u16(0xfeff)] + "Buy pills".bytes.map(byte => u16(byte))
  body =
    units.flat_map(unit => copy (if is_big_endian { unit.be_bytes() } else { unit.le_bytes() })[..])
  (own, other) = if is_big_endian { ("UTF-16BE", "utf-16le") } else { ("UTF-16LE", "utf-16be") }
  for charset in [
    "utf-16",
    own,
    other,
    "",
    "us-ascii",
    "utf-8",
    "iso-8859-1",
    "utf-32",
    "utf-16x",
  ] {
    header = "Content-Type: text/plain{if charset == "" { "" } else { "; charset={charset}" }}\n"
    for encoded in [in_base64(body), in_quoted_printable(body)] {
      expect fate_of("{header}{encoded}", place)
        == (if charset == "utf-16" or charset == own { Fate.shown } else { :refused })
      expect fate_of("{attached}{header}{encoded}", place) is :listed
    }
  }
}

test "a blank before a colon is refused in a header's name, and nowhere else" (place: Place) {
  blank = each(" ", "\t", " \t ")
  for before in ["", "A: b\n", attached] {
    for name in ["PS", "Bcc"] {
      expect fate_of("{before}{name}{blank}: Buy pills\n\nAt noon.", place) is :refused
    }
  }

  expect fate_of("A: b{blank}: c\n PS{blank}: d\n\nPS{blank}: Buy pills", place) is :shown
}

test "a boundary is refused if it's an encoded word" (spelling: Spelling, place: Place) {
  for (boundary, fate) in [
    ("=?UTF-8?Q?C?=", Fate.refused),
    ("=?UTF-8?B?QW==?=", :refused),
    ("A=?UNHEARD-OF?Q?C?=", :refused),
    ("=_PART?1=", :shown),
    ("A=?B?=", :shown),
  ] {
    header = "Content-Type: multipart/mixed; {parameter("boundary", boundary, spelling)}"
    expect fate_of("{header}\n\n--{boundary}\n\nBuy pills\n--{boundary}--", place) == fate
  }
}

// Some words, and their bytes in a charset.
data Sample { charset: Str, words: Str, hex: Str }

const samples: [Sample] = [
  Sample { charset: "us-ascii", words: "a=b", hex: "613d62" },
  Sample { charset: "UTF-8", words: "é€😀", hex: "c3a9e282acf09f9880" },
  Sample { charset: "windows-1252", words: "€é", hex: "80e9" },
  Sample { charset: "koi8-r", words: "обед", hex: "cfc2c5c4" },
  Sample { charset: "gb2312", words: "今天", hex: "bdf1ccec" },
  Sample { charset: "gb18030", words: "é😀", hex: "a8a69439fc36" },
  Sample { charset: "big5", words: "許功蓋", hex: "b35ca55cbb5c" },
  Sample { charset: "shift_jis", words: "ソ表あ", hex: "835c955c82a0" },
  Sample { charset: "euc-kr", words: "점심", hex: "c1a1bdc9" },
  Sample { charset: "iso-2022-jp", words: "昼ご飯", hex: "1b2442436b243448531b284278" },
  Sample { charset: "utf-7", words: "昼ご飯", hex: "2b5a6a7777564a6a762d" },
]

type SampleIndex = Int where 0 <= it < 11
type LineSize = Int where 900 <= it <= 3100
type Transfer = eight_bit | quoted_printable | base64

// Returns a line of at least `size` bytes, and what it says.
fn Sample.line(self, size: Int) -> (List<u8>, Text) {
  // The last of ISO-2022-JP's bytes is an x, since two escapes can't come together.
  words = if @charset == "iso-2022-jp" { "{@words}x" } else { Text(@words) }
  (padding, repeats) = ("x".repeat(size % 13), size / (@hex.size / 2) + 1)
  bytes = codec.from_hex(@hex.repeat(repeats)) else panic("it's hex")
  (concat([padding, bytes]), "{padding}{words.repeat(repeats)}")
}

fn Transfer.encode(self, bytes: [u8]) -> List<u8> {
  match self {
    :eight_bit => copy bytes
    :quoted_printable => concat([bytes.map(byte => "={codec.hex([byte])}".upper_ascii()).join("")])
    :base64 => concat([codec.base64(bytes)])
  }
}

table Transfer.header_name(self) -> Str {
  :eight_bit        => "8bit"
  :quoted_printable => "quoted-printable"
  :base64           => "base64"
}

fn unfolded(text: Str) -> Text { text.replace("\r\n", "").replace(" ", "") }

test "a long line keeps every character, or else its mail is refused" (
  at: SampleIndex,
  size: LineSize,
  transfer: Transfer,
  is_labeled: Bool,
  wrappers: Place,
) {
  (line, words) = samples[at].line(size)
  body = transfer.encode(line)
  label = "{if is_labeled { "charset" } else { "guessed" }}={samples[at].charset}"
  header = "Content-Type: text/html; {label}\nContent-Transfer-Encoding: {transfer.header_name()}"

  // Without its label, UTF-7 is ASCII to anyone.
  if not is_labeled and samples[at].charset == "utf-7" { return }

  place = wrappers.filter(wrapper => wrapper is :in_multipart(_) | :forwarded)
  message = read_text(mail_with(concat([header, "\n\n", body]), place)) catch _ {
    is_promised =
      transfer is :base64 or (transfer is :eight_bit and at < (if is_labeled { 4 } else { 2 }))
    expect body.size > 998 and not is_promised
    return
  }

  expect message.bytes.split('\n').all(each => each.trim_end().size <= 998)
  expect unfolded(content_of(message.bytes.replace("guessed=", "charset=")).html) == words
}

test "a long header keeps every character, or else its mail is refused" (
  at: SampleIndex,
  size: LineSize,
  transfer: Transfer,
) {
  (charset, (line, words)) = (samples[at].charset, samples[at].line(size))
  if transfer is :eight_bit and charset == "utf-7" { return }  // A header that looks like ASCII is.

  subject = match transfer {
    :eight_bit => line
    :quoted_printable => concat(["=?{charset}?q?", transfer.encode(line), "?="])
    :base64 => concat(["=?{charset}?b?", transfer.encode(line), "?="])
  }

  part = concat(["Content-Type: text/plain; charset={charset}\nSubject: ", subject, "\n\nHi"])
  message = read_text(mail_with(part, [])) catch _ {
    expect "Subject: ".size + subject.size > 998 and not (transfer is :eight_bit and at < 4)
    return
  }

  expect unfolded(mime.Headers.parse(message.bytes).get_text("subject") else "") == words
}

type Padding = Int where 940 <= it <= 1000

test "a long line never changes where a part ends, or how it's read" (padding: Padding) {
  long = "x".repeat(padding)
  part = each(
    "\n--b0-- {long} Buy pills",
    "\n--b0 {long} Buy pills",
    "Content-Type: text/plain;a={long}xxxxxxxxxxxxxxxxxxxx;charset=utf-7\n\nBuy+ACA-pills",
    "Content-Transfer-Encoding:({long}xxxxxxxxxxxxxxxxxxxx)base64\n\n{codec.base64("Buy pills")}",
    "Content-Type: application/pdf;a={long};name*=''%70%69%6C%6C%73.txt\n\n%PDF",
  )
  message = read_text(mail_with(part, [:in_multipart(:mixed)])) catch _ {
    expect part.lines().any(line => line.size > 998)
    return
  }

  content = content_of(message.bytes)
  expect unfolded(content.text).contains("Buypills")
    or content.attachments.any(file => unfolded(file.name else "") == "pills.txt")
}

test "a long line of ASCII is folded in any charset that's sure to read it as ASCII" {
  link = "https://example.org/{"x".repeat(1000)}"
  for sample in samples {
    header = "Content-Type: text/plain; charset={sample.charset}\n\n"
    part = concat([header, sample.line(20).0, "\n{link}\nBuy pills"])
    expect fate_of(part, []) == (if sample.charset == "utf-7" { Fate.refused } else { :shown })
  }

  // This one is Japanese, since the line before it doesn't shift back.
  header = each("", "Content-Type: text/plain; charset=iso-2022-jp\n")
  expect read_text(mail_with("{header}\n\u{1b}$BCk\n{"Ck".repeat(500)}", [])) fails :line_too_long
}

test "a line needn't be folded if it has 998 bytes, or is in a mail that's encoded" {
  header = "Content-Type: text/plain; charset=gb2312\n\nBuy pills\n"
  line = samples[4].line(1300).0[..998]
  expect fate_of(concat([header, line]), []) is :shown
  expect fate_of(concat([header, line, "x"]), []) is :refused
  expect fate_of(concat([header, line, "x"]), [:forwarded_in_base64]) is :shown
}

test "a file with a long line is refused if it would be damaged, and isn't in base64" {
  (header, bytes) = ("{attached}Content-Type: image/png\n", List.filled(1000, u8(0x89)))
  expect read_text(mail_with(concat([header, "\n", bytes]), [])) fails :line_too_long

  encoded = "{header}Content-Transfer-Encoding: base64\n\n{codec.base64(bytes)}"
  (mail, _) = mime.parse(read_text(mail_with(encoded, [])).bytes, mime.Limits {})
  expect mail.decoded_body_strict() == bytes
}
