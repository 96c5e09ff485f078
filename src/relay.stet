// Hands one copy to the mail relay, and classifies its answer.
import settings
import smtp
import server/mail { Receipt, RecipientResult, Relay }
import ./outcome { Outcome }
import ./refusal { Refusal }

// The relay has to offer TLS, unless it's on this machine and needs no login.
pub fn from_settings() -> Relay {
  if settings.has("SMTP_LOGIN") { return mail.relay("SMTP").with_login_from_env("SMTP_LOGIN") }

  // relay_plain fails for any other machine. If the setting itself is wrong, so does relay.
  mail.relay_plain("SMTP") catch _ { mail.relay("SMTP") }
}

// `detail` tells a moderator what happened, in the relay's words if it had any.
pub data Answer { outcome: Outcome, detail: Text }

// The wait for the relay's last reply keeps its ten minutes, since ending it means a review.
const time_limits = mail.Options { command_timeout: 60s, stall_timeout: 60s }

// A post's lines were made to fit SMTP as it came in, so this changes nothing. Only one that an
// older build took in may still need folding.
const forwarding = mail.RawOptions { line_ends: :convert, long_lines: :fold, eight_bit: :allow }

pub fn send(relay: Relay, sender: smtp.Address, recipient: smtp.Address, message: [u8]) -> Answer {
  claim before mail.Session.send_raw(_, from, to, _, _) {
    from == some(sender) and to == [recipient]
  }

  claim mail.Session.send_raw.calls.size == 1

  // The body is that message, and nothing else.
  claim before mail.BodyWriter.write(_, bytes) { bytes == message }

  // The outcome is what the relay's receipt says of that recipient.
  claim if succeeds {
    every mail.Session.send_raw(_, _, _, _, _) returned sent {
      receipt_of(sent).recipients is [only] and result.outcome == classify(only, receipt_of(sent))
    }
  }

  claim if mail.Session.send_raw failed _ { result.outcome is :deferred }

  var session = mail.new_session(relay, time_limits)
  sent = session.send_raw(sender, [recipient], forwarding, body => {
    claim mail.BodyWriter.write.calls.size == 1

    body.write(message)
  }) catch e {
    // The line that completes the message wasn't sent, so the relay discards it.
    return Answer { outcome: :deferred, detail: "{e}" }
  }

  session.close()
  receipt = receipt_of(sent)
  [only] = receipt.recipients else panic("a receipt has one result for each recipient")
  Answer { outcome: classify(only, receipt), detail: detail_of(only, receipt) }
}

fn receipt_of(sent: mail.SendResult) -> Receipt {
  match sent {
    :accepted(r) | :partly_accepted(r) | :rejected(r) | :outcome_unknown(r) | :retry(r) => r
  }
}

// The mail library calls any permanent refusal `rejected`, whether or not it's a bounce.
fn classify(only: RecipientResult, receipt: Receipt) -> Outcome {
  // A copy is only tried again if the relay certainly didn't take it.
  claim (result is :deferred | :bounced | :refused) == (only.status is :retry | :rejected)
  claim (result is :accepted) == (only.status is :accepted)

  // A refusal only ends a delivery if it's permanent, and the relay knew whom the copy was for. An
  // earlier one is about us, and would be the same for the whole list.
  claim (result is :bounced | :refused)
    == (only.status is :rejected and receipt.stage is :recipients | :data | :body | :end_of_data)

  // Of those, just the ones about the subscriber's mailbox are held against them.
  claim if result is :bounced | :refused {
    (result is :bounced) == refusal_in(only, receipt).is_about_mailbox()
  }

  match (only.status, receipt.stage) {
    (:accepted, _) => :accepted
    (:outcome_unknown, _) => :unknown
    (:rejected, :recipients | :data | :body | :end_of_data) => {
      if refusal_in(only, receipt).is_about_mailbox() { :bounced } else { :refused }
    }
    (:rejected | :retry, _) => :deferred
  }
}

fn refusal_in(only: RecipientResult, receipt: Receipt) -> Refusal {
  claim result.code == only.code and result.text == only.message

  // A reply to DATA or to the message is never taken for one to the recipient.
  claim if receipt.stage is :recipients { result.answers_recipient }
  claim if receipt.stage is not :recipients and receipt.code != 0 { not result.answers_recipient }

  // A relay that pipelines is sent DATA along with the recipient. If it refuses the recipient and
  // never answers DATA, the receipt ends at that stage, and only the recipient's result has a code.
  answers_recipient = receipt.stage is :recipients or (receipt.stage is :data and receipt.code == 0)
  Refusal { code: only.code, text: only.message, answers_recipient }
}

fn detail_of(only: RecipientResult, receipt: Receipt) -> Text {
  if receipt.connect_error is some(why) { return "no connection: {why}" }
  if receipt.code != 0 { return reply_text(receipt.code, receipt.message) }
  if only.status is :rejected and only.code != 0 { return reply_text(only.code, only.message) }
  "no reply at the stage {receipt.stage}"
}

// Postgres can't store a NUL, and an answer that can't be saved would end up in review.
fn reply_text(code: Int, message: Str) -> Text { "{code} {message.replace("\0", " ")}" }
