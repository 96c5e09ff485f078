// Turns an incoming mail into the message that the list would send.
import codec
import sha256
import smtp
import zone
import extra/mime
import ./folding
import ./listing
import ./screening

// `bytes` is both what a moderator reviews and what each subscriber is sent. A mail that's handed
// to us twice has the same `fingerprint` both times.
pub data Message {
  sender_name: Text,
  sender_address: Text,
  subject: Text,
  fingerprint: Text,
  bytes: List<u8>,
}

// These are about the mail's journey to us, name hidden recipients or another list, or would have
// every subscriber send a receipt. The other headers stay as they are, so that the author's DKIM
// signature holds.
const dropped_headers: [Str] = [
  "bcc", "resent-bcc", "return-path", "delivered-to", "x-original-to", "errors-to",
  "return-receipt-to", "disposition-notification-to", "disposition-notification-options",
  "read-receipt-to", "x-confirm-reading-to", "x-pmrqc",
  "precedence", "mailing-list", "x-mailing-list", "x-beenthere",
]

// Other headers are left out of the fingerprint, since each server on the way adds its own.
const identifying_headers: [Str] = ["message-id", "from", "date", "subject", "content-type"]

// Fails with a `screening.Unreadable` if the mail can't be held.
pub fn read(incoming: [u8], list: smtp.Address, now: Moment) -> Message {
  folded = folding.as_smtp_lines(incoming)
  (mail, sender) = screening.parse(incoming, folded)
  fingerprint = fingerprint_of(mail)
  Message {
    sender_name: listing.excerpt(sender.name),
    sender_address: sender.address,
    subject: listing.excerpt(mail.headers.get_text("subject") else ""),
    bytes: concat([header_for_list(mail.headers, list, fingerprint, now), "\r\n", mail.body]),
    fingerprint,
  }
}

// The body counts too, so that a different post isn't lost because it reuses a Message-ID.
fn fingerprint_of(mail: mime.Part) -> Text {
  var hash = sha256.Sha256.new()
  for name in identifying_headers {
    hash.add(mail.headers.get(name) else [])
    hash.add("\n")
  }

  hash.add(mail.body)
  codec.hex(hash.digest())
}

fn header_for_list(
  headers: mime.Headers,
  list: smtp.Address,
  fingerprint: Str,
  now: Moment,
) -> List<u8> {
  var out = List<u8>()
  for field in headers.fields() {
    name = field.name.lower_ascii()
    if not (dropped_headers.has(name) or name.starts_with("list-")) { out.extend(field.raw) }
  }

  list_id = list.as_str().replace("@", ".")
  out.extend("List-Id: <{list_id}>\r\nList-Post: <mailto:{list.as_str()}>\r\nPrecedence: list\r\n")

  // Otherwise the relay would give each copy its own, and a mailbox couldn't spot a resent one.
  if headers.get("message-id") is none { out.extend("Message-ID: <{fingerprint}@{list_id}>\r\n") }
  if headers.get("date") is none {
    out.extend("Date: {zone.format("%a, %d %b %Y %T %z", now)}\r\n")
  }

  out
}
