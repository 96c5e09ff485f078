// Decides whether a permanent refusal is about the subscriber's mailbox, by its codes alone.

// `code` is the reply's three digits, and `text` is the rest, with its lines joined by \n.
pub data Refusal { code: Int, text: Str, answers_recipient: Bool }

const mailbox_codes: [Str] = [
  "5.1.1",   // There's no such mailbox.
  "5.1.2",   // There's no such domain.
  "5.1.3",   // The address is malformed.
  "5.1.6",   // The mailbox has moved.
  "5.1.10",  // The domain takes no mail.
  "5.2.1",   // The mailbox is disabled.
  "5.2.2",   // The mailbox is full.
  "5.4.4",   // There's no route to it.
]

pub fn is_mailbox_code(status: Str) -> Bool { mailbox_codes.has(status) }

pub fn Refusal.is_about_mailbox(self) -> Bool {
  // A status code decides by itself, and just these eight count.
  claim if status_code(@text) is some(status) {
    result
      == (status is "5.1.1" | "5.1.2" | "5.1.3" | "5.1.6" | "5.1.10" | "5.2.1" | "5.2.2" | "5.4.4")
  }

  // Without one, just a 550, 551 or 553 to the recipient does.
  claim if status_code(@text) is none {
    result == (@answers_recipient and (@code == 550 or @code == 551 or @code == 553))
  }

  match status_code(@text) {
    some(status) => is_mailbox_code(status)
    none => @answers_recipient and @code is 550 | 551 | 553
  }
}

// Returns the first word of the first line, if it's three numbers joined by dots.
pub fn status_code(text: Str) -> Str? {
  word = try text.cut('\n').0.words().first()
  if word.split('.').count() == 3 and word.split('.').all(is_number) { word } else { none }
}

fn is_number(text: Str) -> Bool {
  not text.is_empty() and text.bytes.all(byte => byte.is_digit())
}

// This follows from the claims on `is_about_mailbox`, but would fail if a harmful code were added
// both to them and to the list.
pub proof fn nobody_is_blamed_for_the_relay(refusal: Refusal) {
  // I'm never blamed when the relay's code blames itself, the protocol, the post or a policy.
  claim if status_code(refusal.text) is some(status) and refusal.is_about_mailbox() {
    not (status.starts_with("5.3.")
      or status.starts_with("5.5.")
      or status.starts_with("5.6.")
      or status.starts_with("5.7."))
  }
}
