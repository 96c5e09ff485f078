import ./post_content { content_of }
import ./sample_mail {
  Fate, Layout, Place, Spelling, Written, attached, fate_of, mail_with, multipart, parameter,
  read_text,
}

test "a mail needs exactly one sender" {
  header = each(
    "Subject: Hello",
    "From: root",
    "From: Zoe <zoe@example.org",
    "From: a@b.example, c@d.example",
    "From: a@b.example c@d.example",
    "From: \"a\0b\"@c.example",
    "From: a@b.example\nFrom: c@d.example",
    "From: a@b.example\nSubject: Hello\rFrom: c@d.example",
  )
  expect read_text("{header}\n\nHello") fails :no_single_sender
}

test "a sender's address may be unusual" {
  address = each(
    `"zoe smith"@example.org`,
    "zoe%lab@example.org",
    "lab!zoe@example.org",
    "reply+{"0123456789".repeat(7)}@example.org",
    "zoë@example.org",
  )
  expect read_text("From: Zoe <{address}>\n\nHello").sender_address == address
}

expect read_text("From: a@b.example\nSubject: One\nSubject: Two\n\n") fails :repeated_header

expect read_text(
  multipart.replace("text/html", "image/png\nContent-Type: text/html")
) fails :repeated_header

expect read_text(
  multipart.replace("boundary=outer", "boundary=outer; boundary=x")
) fails :repeated_header

expect read_text(multipart.trim_suffix("--outer--")) fails :malformed(:missing_final_boundary)

// Each of these says twice how to read a part.
const ambiguous_parts: [Str] = [
  "Content-Type: image/png\ncontent-type: text/html\n\nHi",
  "Content-Transfer-Encoding: 7bit\nContent-Transfer-Encoding: base64\n\nSGk=",
  "Content-Disposition: attachment\nContent-Disposition: inline\n\nHi",
  "Content-Type: multipart/mixed; boundary=x;\n BOUNDARY = y\n\n--x\n\nHi\n--x--",
  "Content-Type: multipart/mixed; boundary=x; boundary*=''y\n\n--x\n\nHi\n--x--",
  "Content-Type: multipart/mixed; boundary=x; boundary*0=y\n\n--x\n\nHi\n--x--",
]

test "a mail is refused if any of its parts can be read in two ways" (layout: Layout, at: u8) {
  var written = Written {}
  whole = written.part(:multipart(:mixed, layout, [:plain]), "")
  plain_parts = written.text
    .map(label => "Content-Type: text/plain\n\n{label}")
    .filter(part => whole.contains(part))
  ambiguous = whole.replace(
    plain_parts[Int(at) % plain_parts.size],
    ambiguous_parts[each(0..ambiguous_parts.size)],
  )
  expect read_text("From: a@b.example\n{ambiguous}") fails :repeated_header
}

test "a second boundary counts even if it's in quotes, where a second charset doesn't" {
  boundaries = `Content-Type: multipart/mixed; boundary=x; name="a; boundary=y"`
  expect read_text(mail_with("{boundaries}\n\n--x\n\nHi\n--x--", [])) fails :repeated_header

  two_charsets = `Content-Type: text/plain; charset=utf-8; name="a; charset=utf-7"`
  expect fate_of("{two_charsets}\n\nBuy pills", []) is :shown
}

test "a part may say the same thing twice" {
  twice = multipart.replace("text/html", "text/html\nContent-Type: text/html")
  expect content_of(read_text(twice).bytes).html == "<p>Buy pills</p>"
}

test "text is shown wherever it is, unless it's marked as uuencoded" (place: Place) {
  kind = each("", "Content-Type: text/html\n", "Content-Type: text/plain; name=pills.txt\n")
  for encoding in ["7bit", "8BIT (not uuencoded)", "quoted-printable", "x-unheard-of"] {
    expect fate_of("{kind}Content-Transfer-Encoding: {encoding}\n\nBuy pills", place) is :shown
  }

  for encoding in ["x-uuencode", "UUENCODE", "(a) x-uue", "uue", `"x-uuencode"`] {
    part = "{kind}Content-Transfer-Encoding: {encoding}\n\nBuy pills"
    expect fate_of(part, place) is :refused
    expect fate_of("{attached}{part}", place) is :listed
  }
}

test "a blank before a colon is refused in a header's name, and nowhere else" (place: Place) {
  blank = each(" ", "\t", " \t ")
  for before in ["", "A: b\n", attached] {
    for name in ["PS", "Bcc"] {
      expect fate_of("{before}{name}{blank}: Buy pills\n\nAt noon.", place) is :refused
    }
  }

  expect fate_of("A: b{blank}: c\n PS{blank}: d\n\nPS{blank}: Buy pills", place) is :shown
}

test "a boundary is refused if it's an encoded word" (spelling: Spelling, place: Place) {
  for (boundary, fate) in [
    ("=?UTF-8?Q?C?=", Fate.refused),
    ("=?UTF-8?B?QW==?=", :refused),
    ("A=?UNHEARD-OF?Q?C?=", :refused),
    ("=_PART?1=", :shown),
    ("A=?B?=", :shown),
  ] {
    header = "Content-Type: multipart/mixed; {parameter("boundary", boundary, spelling)}"
    expect fate_of("{header}\n\n--{boundary}\n\nBuy pills\n--{boundary}--", place) == fate
  }
}
