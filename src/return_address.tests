const tag: Tag = "0123456789abcdef0123456789abcdef"

fn address(text: Str) -> smtp.Address { smtp.Address.parse(text) else panic("it's valid") }

test "the tag goes at the end of the local part" {
  local_part = each("talk", "Talk+back")
  tagged = with_tag(address("{local_part}@lists.example"), tag) else panic("there's room")
  expect tagged.as_str() == "{local_part}+{tag}@lists.example"
}

test "a tagged address has up to 64 bytes before its @, and 254 in all" {
  expect has_room_for_tag(address("{"a".repeat(31)}@lists.example"))
  expect not has_room_for_tag(address("{"a".repeat(32)}@lists.example"))

  domain = "abcdefghi.".repeat(21)
  expect has_room_for_tag(address("abc@{domain}example"))
  expect not has_room_for_tag(address("abcd@{domain}example"))
}

test "a tag is read back from any return address, in either case" {
  local_part = each("talk", "Talk+back", "ta..lk", "talk+")
  tagged = with_tag(address("{local_part}@lists.example"), tag) else panic("there's room")
  written = each(
    copy tagged.as_str(),
    tagged.smtp_text(),
    "<{tagged.as_str()}>",
    "other+{tag}@else.example",
  )
  expect tag_in(written) == tag and tag_in(written.upper_ascii()) == tag
}

test "only what follows the local part's last + is a tag" {
  expect tag_in(each("talk@lists.example", "{tag}@lists.example", "talk+{tag}+@lists.example"))
    == ""
  expect tag_in("talk+{tag}+x@lists.example") == "x"
}
