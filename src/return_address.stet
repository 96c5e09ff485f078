// A copy's return address is its envelope sender: the bounce address with its delivery's tag, as in
// talk+TAG@lists.example. Whoever knows a tag can bounce that delivery, so tags are random.
import codec
import smtp

const tag_size = 32

pub type Tag = Text
  where it.size == tag_size and it.bytes.all(byte => byte is '0'..='9' | 'a'..='f')

pub fn new_tag() -> Tag { codec.hex(Random.bytes(tag_size / 2)) }

// Returns none if that would be too long for an address.
pub fn with_tag(bounce_address: smtp.Address, tag: Tag) -> smtp.Address? {
  (local_part, domain) = bounce_address.as_str().cut_last('@')
  smtp.Address.parse("{local_part}+{tag}@{try domain}")
}

pub fn has_room_for_tag(bounce_address: smtp.Address) -> Bool {
  with_tag(bounce_address, "0".repeat(tag_size)) is not none
}

// Returns what stands in the tag's place, in lower case, or "" if nothing does. A local part with
// unusual dots is sent in quotes, and may come back so.
pub fn tag_in(address: Str) -> Text {
  local_part = address.cut_last('@').0.trim_suffix("\"")
  (local_part.cut_last('+').1 else "").lower_ascii()
}
