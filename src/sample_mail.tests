// Builds the mails that the tests of reading mail share, and hands them to `message.read`.
import codec
import smtp
import ./message { Message }
import ./post_content { content_of }

pub fn read_text(mail: [u8]) -> Message {
  list = smtp.Address.parse("talk@lists.example") else panic("it's valid")
  message.read(mail, list, Moment.epoch())
}

pub const multipart: Str = """
  From: =?utf-8?Q?Zo=C3=AB?= <zoe@example.org>
  Subject: =?iso-8859-1?Q?Caf=E9?=
  Content-Type: multipart/mixed; boundary=outer

  --outer
  Content-Type: multipart/alternative; boundary=inner

  --inner
  Content-Type: text/plain; charset=iso-8859-1
  Content-Transfer-Encoding: quoted-printable

  Caf=E9 at ten
  --inner
  Content-Type: text/html

  <p>Buy pills</p>
  --inner--
  --outer
  Content-Type: application/pdf; name=menu.pdf
  Content-Transfer-Encoding: base64

  JVBERg==
  --outer--
  """

pub type Multipart = mixed | alternative | related | signed

pub type Layout =
  | plain
  | html
  | file
  | text_file
  | uuencoded
  | forwarded(Layout)
  | multipart(Multipart, Layout, List<Layout>)

// What a sender has put in a mail. Each entry is a label that no other part has.
pub data Written { text: List<Text> = [], html: List<Text> = [], files: List<Text> = [] }

pub fn Written.part(edit self, layout: Layout, path: Str) -> Text {
  label = "part{path}end"
  if layout is :plain | :uuencoded { @text.push(label) }
  if layout is :html { @html.push(label) }
  if layout is :file | :text_file { @files.push(label) }

  match layout {
    :plain => "Content-Type: text/plain\n\n{label}"
    :html => "Content-Type: text/html\n\n{label}"
    :file => "Content-Type: application/pdf; name={label}\n\n%PDF"
    :text_file => "Content-Disposition: attachment; filename={label}\n\n{label}"
    :uuencoded => "\nHello\nbegin 644 a\n{label}\n`\nend"
    :forwarded(inner) => "Content-Type: message/rfc822\n\n{@part(inner, "{path}-0")}"
    :multipart(kind, first, rest) => {
      var whole = "Content-Type: multipart/{kind.name}; boundary={label}\n\n"
      for i, inner in [first] + rest { whole.add("--{label}\n{@part(inner, "{path}-{i}")}\n") }
      "{whole}--{label}--"
    }
  }
}

pub type Wrapper = in_multipart(Multipart) | forwarded | forwarded_in_base64 | forwarded_in_qp
pub type Place = List<Wrapper> where it.size <= 4

pub fn in_base64(bytes: [u8]) -> Text {
  lines = codec.base64(bytes).bytes.chunks(76).map(line => line.utf8_lossy())
  "Content-Transfer-Encoding: base64\n\n{lines.join("\n")}"
}

pub fn in_quoted_printable(bytes: [u8]) -> Text {
  lines = bytes.chunks(25).map(line => line.map(byte => "={codec.hex([byte])}").join(""))
  "Content-Transfer-Encoding: quoted-printable\n\n{lines.join("=\n").upper_ascii()}"
}

// Returns a mail that has `part` inside each of the wrappers. With none, it's the mail itself.
pub fn mail_with(part: [u8], place: [Wrapper]) -> List<u8> {
  var inner = copy part
  for depth, wrapper in place {
    inner = match wrapper {
      :in_multipart(kind) => concat([
        "Content-Type: multipart/{kind.name}; boundary=b{depth}\n\n",
        "--b{depth}\n\nAt noon.\n--b{depth}\n",
        inner,
        "\n--b{depth}--",
      ])
      :forwarded => concat(["Content-Type: message/rfc822\n\n", inner])
      :forwarded_in_base64 => concat(["Content-Type: message/global\n", in_base64(inner)])
      :forwarded_in_qp => concat(["Content-Type: message/rfc822\n", in_quoted_printable(inner)])
    }
  }

  concat(["From: a@b.example\n", inner])
}

// What becomes of the words "Buy pills" in a part. They must never be `hidden`.
pub type Fate = refused | shown | listed | hidden

pub fn fate_of(part: [u8], place: [Wrapper]) -> Fate {
  held = read_text(mail_with(part, place)) catch _ { return :refused }
  content = content_of(held.bytes)
  if "{content.text}{content.html}".contains("Buy pills") { return :shown }
  if content.attachments.any(file => file.name == "pills.txt") { :listed } else { :hidden }
}

pub const attached: Str = "Content-Disposition: attachment; filename=pills.txt\n"

pub type Spelling = bare | quoted | upper_case | commented | extended | escaped | in_sections

pub fn parameter(name: Str, value: Str, spelling: Spelling) -> Text {
  match spelling {
    :bare => "{name}={value}"
    :quoted => "{name} = \"{value}\""
    :upper_case => "{name}={value}".upper_ascii()
    :commented => "(a=\"){name}=(b){value}"
    :extended => "{name}*=us-ascii'en'{value}"
    :escaped => "{name}*=''{value.bytes.map(byte => "%{codec.hex([byte])}").join("")}"
    :in_sections => "{name}*1=\"{value[3..]}\"; {name}*0=\"{value[..3]}\""
  }
}
