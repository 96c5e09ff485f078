// Makes a stranger's text fit to be saved in a row, and shown in a moderator's list.

const max_bytes = 1000

// Anyone can write a post or a report, so a subject, a name or a Diagnostic-Code may be huge. It
// can also hold any character, including a NUL, which Postgres can't store.
pub fn excerpt(text: Str) -> Text {
  var shown = ""
  for char in text.first_bytes(max_bytes).chars {
    shown.push_char(if char.is_unsafe_to_print() { ' ' } else { char })
  }

  shown
}
