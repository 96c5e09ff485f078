import ./post_content { content_of }
import ./sample_mail {
  Fate, Layout, Place, Spelling, Written, attached, fate_of, multipart, parameter, read_text,
}

test "the list swaps its own headers for those of the journey, and leaves the rest" {
  message = read_text("""
    From zoe@example.org Mon Mar  1 09:00:00 2027
    Return-Path: <zoe@example.org>
    From: zoe@example.org
    BCC: secret@example.org,
     another@example.org
    List-Unsubscribe: <https://evil.example>
    Message-ID: <1@example.org>
    Disposition-Notification-To: zoe@example.org
    References: <0@example.org>

    Hello
    """)
  expect message.bytes.utf8_lossy().split_text("\r\n").list() == [
    "From: zoe@example.org",
    "Message-ID: <1@example.org>",
    "References: <0@example.org>",
    "List-Id: <talk.lists.example>",
    "List-Post: <mailto:talk@lists.example>",
    "Precedence: list",
    "Date: Thu, 01 Jan 1970 00:00:00 +0000",
    "",
    "Hello",
    "",
  ]
}

test "no mail program's request for a receipt goes out, nor another list's name" {
  name = each(
    "X-Confirm-Reading-To",
    "Read-Receipt-To",
    "X-PMRQC",
    "Disposition-Notification-Options",
    "Mailing-List",
    "X-Mailing-List",
    "X-BeenThere",
  )
  expect not read_text("From: a@b.example\n{name}: c@d.example\n\nHello").bytes
    .contains("c@d.example")
}

test "a mail with no id is given one" {
  message = read_text("From: zoe@example.org")
  expect message.bytes.contains("\r\nMessage-ID: <{message.fingerprint}@talk.lists.example>\r\n")
}

test "a mail keeps its fingerprint on another journey, but not with other words" {
  first = read_text("From: a@b.example\nMessage-ID: <1@b>\n\nHello").fingerprint
  again = "Received: by mx2\r\nFrom: a@b.example\r\nMessage-ID: <1@b>\r\n\r\nHello\r\n"
  expect read_text(again).fingerprint == first
  expect read_text("From: a@b.example\nMessage-ID: <1@b>\n\nGoodbye").fingerprint != first
  expect read_text("From: a@b.example\nMessage-ID: <2@b>\n\nHello").fingerprint != first
}

test "a mail needs exactly one sender" {
  header = each(
    "Subject: Hello",
    "From: root",
    "From: Zoe <zoe@example.org",
    "From: a@b.example, c@d.example",
    "From: a@b.example c@d.example",
    "From: \"a\0b\"@c.example",
    "From: a@b.example\nFrom: c@d.example",
    "From: a@b.example\nSubject: Hello\rFrom: c@d.example",
  )
  expect read_text("{header}\n\nHello") fails :no_single_sender
}

test "a sender's address may be unusual" {
  address = each(
    `"zoe smith"@example.org`,
    "zoe%lab@example.org",
    "lab!zoe@example.org",
    "reply+{"0123456789".repeat(7)}@example.org",
    "zoë@example.org",
  )
  expect read_text("From: Zoe <{address}>\n\nHello").sender_address == address
}

expect read_text("From: a@b.example\nSubject: One\nSubject: Two\n\n") fails :repeated_header

expect read_text(
  multipart.replace("text/html", "image/png\nContent-Type: text/html")
) fails :repeated_header

expect read_text(
  multipart.replace("boundary=outer", "boundary=outer; boundary=x")
) fails :repeated_header

expect read_text(multipart.trim_suffix("--outer--")) fails :malformed(:missing_final_boundary)

test "a damaged mail is refused, or else goes out well formed" (at: u16, junk: List<u8>) {
  cut = Int(at) % multipart.size
  incoming = concat([multipart.bytes[..cut], junk, multipart.bytes[cut..]])
  list = smtp.Address.parse("talk@lists.example") else panic("it's valid")
  message = read(incoming, list, Moment.epoch()) catch _ { return }

  (mail, problems) = mime.parse(message.bytes, mime.Limits {})
  expect problems.is_empty() and mail.headers.get_all("from").size == 1
  expect mail.headers.get_text("list-id") == "<talk.lists.example>"
  expect not "{message.subject}{message.sender_name}{message.sender_address}".has(0)
  _ = content_of(message.bytes)
}

// Each of these says twice how to read a part.
const ambiguous_parts: [Str] = [
  "Content-Type: image/png\ncontent-type: text/html\n\nHi",
  "Content-Transfer-Encoding: 7bit\nContent-Transfer-Encoding: base64\n\nSGk=",
  "Content-Disposition: attachment\nContent-Disposition: inline\n\nHi",
  "Content-Type: multipart/mixed; boundary=x;\n BOUNDARY = y\n\n--x\n\nHi\n--x--",
  "Content-Type: multipart/mixed; boundary=x; boundary*=''y\n\n--x\n\nHi\n--x--",
  "Content-Type: multipart/mixed; boundary=x; boundary*0=y\n\n--x\n\nHi\n--x--",
]

test "a mail is refused if any of its parts can be read in two ways" (layout: Layout, at: u8) {
  var written = Written {}
  whole = written.part(:multipart(:mixed, layout, [:plain]), "")
  plain_parts = written.text
    .map(label => "Content-Type: text/plain\n\n{label}")
    .filter(part => whole.contains(part))
  ambiguous = whole.replace(
    plain_parts[Int(at) % plain_parts.size],
    ambiguous_parts[each(0..ambiguous_parts.size)],
  )
  expect read_text("From: a@b.example\n{ambiguous}") fails :repeated_header
}

test "a part may say the same thing twice" {
  twice = multipart.replace("text/html", "text/html\nContent-Type: text/html")
  expect content_of(read_text(twice).bytes).html == "<p>Buy pills</p>"
}

test "text is shown wherever it is, unless it's marked as uuencoded" (place: Place) {
  kind = each("", "Content-Type: text/html\n", "Content-Type: text/plain; name=pills.txt\n")
  for encoding in ["7bit", "8BIT (not uuencoded)", "quoted-printable", "x-unheard-of"] {
    expect fate_of("{kind}Content-Transfer-Encoding: {encoding}\n\nBuy pills", place) is :shown
  }

  for encoding in ["x-uuencode", "UUENCODE", "(a) x-uue", "uue", `"x-uuencode"`] {
    part = "{kind}Content-Transfer-Encoding: {encoding}\n\nBuy pills"
    expect fate_of(part, place) is :refused
    expect fate_of("{attached}{part}", place) is :listed
  }
}

test "a blank before a colon is refused in a header's name, and nowhere else" (place: Place) {
  blank = each(" ", "\t", " \t ")
  for before in ["", "A: b\n", attached] {
    for name in ["PS", "Bcc"] {
      expect fate_of("{before}{name}{blank}: Buy pills\n\nAt noon.", place) is :refused
    }
  }

  expect fate_of("A: b{blank}: c\n PS{blank}: d\n\nPS{blank}: Buy pills", place) is :shown
}

test "a boundary is refused if it's an encoded word" (spelling: Spelling, place: Place) {
  for (boundary, fate) in [
    ("=?UTF-8?Q?C?=", Fate.refused),
    ("=?UTF-8?B?QW==?=", :refused),
    ("A=?UNHEARD-OF?Q?C?=", :refused),
    ("=_PART?1=", :shown),
    ("A=?B?=", :shown),
  ] {
    header = "Content-Type: multipart/mixed; {parameter("boundary", boundary, spelling)}"
    expect fate_of("{header}\n\n--{boundary}\n\nBuy pills\n--{boundary}--", place) == fate
  }
}
