import ./sample_mail {
  Fate, Place, Spelling, attached, fate_of, in_base64, in_quoted_printable, parameter,
}

type Charset = Int where 0 <= it < 3
type Named = List<(Charset, Spelling)> where it.size <= 3

test "text is refused if it names two charsets, and shown if it names one" (
  named: Named,
  place: Place,
) {
  charsets = ["utf-8", "utf-7", "iso-8859-1"]
  params = named.map(((at, spelling)) => ";\n {parameter("charset", charsets[at], spelling)}")
  start = each("text/plain", `text/html; name="a; charset=b"`)
  part = "Content-Type: {start}{params.join("")}\n\nBuy pills"

  // One charset may be given twice, but the library can't read sections that have two beginnings.
  starred = named.map(each => each.1).filter(each => each is :extended | :escaped | :in_sections)
  is_garbled = starred.size > 1 and starred.has(:in_sections)
  match fate_of(part, place) {
    :shown => expect named.all(each => each.0 == named[0].0)
    fate => expect fate is :refused and (is_garbled or named.any(each => each.0 != named[0].0))
  }

  expect fate_of("{attached}{part}", place) is :listed
}

test "one charset isn't taken for two, however sloppily it's written" {
  params = each(
    "; charset=us-ascii (Plain text)",
    "; charset=utf-8 (plain; text); format=flowed",
    `; charset="utf-8" format=flowed;`,
    `; charset=3D"utf-8"`,
    " charset=utf-8",
    "; charset=",
    "; name=charset.txt; charset=utf-8",
  )
  expect fate_of("Content-Type: text/plain{params}\n\nBuy pills", []) is :shown
}

test "a charset that can't be decoded differs from any real one, and its long lines aren't folded" {
  header = "Content-Type: text/plain; charset*=x-unheard-of''utf-8"
  for (rest, fate) in [
    ("\n\nBuy pills", Fate.shown),
    ("; charset=utf-8\n\nBuy pills", :refused),
    ("; charset=unreadable\n\nBuy pills", :shown),
    ("; charset=\"unreadable (a)\"\n\nBuy pills", :refused),
    ("\n\nBuy pills\n{"x".repeat(1000)}", :refused),
  ] {
    expect fate_of("{header}{rest}", []) == fate
  }
}

test "text that begins with a UTF-16 mark has to name that charset" (
  place: Place,
  is_big_endian: Bool,
) {
  units = [u16(0xfeff)] + "Buy pills".bytes.map(byte => u16(byte))
  body =
    units.flat_map(unit => copy (if is_big_endian { unit.be_bytes() } else { unit.le_bytes() })[..])
  (own, other) = if is_big_endian { ("UTF-16BE", "utf-16le") } else { ("UTF-16LE", "utf-16be") }
  for charset in [
    "utf-16",
    own,
    other,
    "",
    "us-ascii",
    "utf-8",
    "iso-8859-1",
    "utf-32",
    "utf-16x",
  ] {
    header = "Content-Type: text/plain{if charset == "" { "" } else { "; charset={charset}" }}\n"
    for encoded in [in_base64(body), in_quoted_printable(body)] {
      expect fate_of("{header}{encoded}", place)
        == (if charset == "utf-16" or charset == own { Fate.shown } else { :refused })
      expect fate_of("{attached}{header}{encoded}", place) is :listed
    }
  }
}
