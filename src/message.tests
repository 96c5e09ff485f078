import ./post_content { content_of }
import ./sample_mail { multipart, read_text }

test "the list swaps its own headers for those of the journey, and leaves the rest" {
  message = read_text("""
    From zoe@example.org Mon Mar  1 09:00:00 2027
    Return-Path: <zoe@example.org>
    From: zoe@example.org
    BCC: secret@example.org,
     another@example.org
    List-Unsubscribe: <https://evil.example>
    Message-ID: <1@example.org>
    Disposition-Notification-To: zoe@example.org
    References: <0@example.org>

    Hello
    """)
  expect message.bytes.utf8_lossy().split_text("\r\n").list() == [
    "From: zoe@example.org",
    "Message-ID: <1@example.org>",
    "References: <0@example.org>",
    "List-Id: <talk.lists.example>",
    "List-Post: <mailto:talk@lists.example>",
    "Precedence: list",
    "Date: Thu, 01 Jan 1970 00:00:00 +0000",
    "",
    "Hello",
    "",
  ]
}

test "no mail program's request for a receipt goes out, nor another list's name" {
  name = each(
    "X-Confirm-Reading-To",
    "Read-Receipt-To",
    "X-PMRQC",
    "Disposition-Notification-Options",
    "Mailing-List",
    "X-Mailing-List",
    "X-BeenThere",
  )
  expect not read_text("From: a@b.example\n{name}: c@d.example\n\nHello").bytes
    .contains("c@d.example")
}

test "a mail with no id is given one" {
  message = read_text("From: zoe@example.org")
  expect message.bytes.contains("\r\nMessage-ID: <{message.fingerprint}@talk.lists.example>\r\n")
}

test "a mail keeps its fingerprint on another journey, but not with other words" {
  first = read_text("From: a@b.example\nMessage-ID: <1@b>\n\nHello").fingerprint
  again = "Received: by mx2\r\nFrom: a@b.example\r\nMessage-ID: <1@b>\r\n\r\nHello\r\n"
  expect read_text(again).fingerprint == first
  expect read_text("From: a@b.example\nMessage-ID: <1@b>\n\nGoodbye").fingerprint != first
  expect read_text("From: a@b.example\nMessage-ID: <2@b>\n\nHello").fingerprint != first
}

test "a damaged mail is refused, or else goes out well formed" (at: u16, junk: List<u8>) {
  cut = Int(at) % multipart.size
  incoming = concat([multipart.bytes[..cut], junk, multipart.bytes[cut..]])
  list = smtp.Address.parse("talk@lists.example") else panic("it's valid")
  message = read(incoming, list, Moment.epoch()) catch _ { return }

  (mail, problems) = mime.parse(message.bytes, mime.Limits {})
  expect problems.is_empty() and mail.headers.get_all("from").size == 1
  expect mail.headers.get_text("list-id") == "<talk.lists.example>"
  expect not "{message.subject}{message.sender_name}{message.sender_address}".has(0)
  _ = content_of(message.bytes)
}
