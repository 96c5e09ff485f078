import fake_net
import system { FakeEnv }
import tasks
import ./message as incoming
import ./scenes/fake_relay { Behavior, FakeRelay }

with fake_net,
  FakeRelay = fake_relay.new(),
  Env = FakeEnv { vars: Map.of_pairs([("SMTP", fake_relay.address)]) }

const message: Str = "Subject: Lunch\r\n\r\n.\r\n..two dots\r\nCafé\r\n"

fn address(text: Str) -> smtp.Address { smtp.Address.parse(text) else panic("it's valid") }

fn send_now(bytes: [u8] = message) -> Answer {
  send(from_settings(), address("talk@lists.example"), address("ann@example.com"), bytes)
}

fn send_to_fake(bytes: [u8] = message) -> Answer {
  (answer, _) = tasks.race(() => {
    _ = tasks.sleep(1s)
    send_now(bytes) catch e { panic("{e}") }
  }, fake_relay.serve)

  answer
}

test "the relay gets the message as it is, for one recipient" {
  expect send_to_fake() == Answer { outcome: :accepted, detail: "250 queued" }
  [sent] = FakeRelay.transactions() else panic("there should be one")
  expect sent.sender == "talk@lists.example" and sent.recipients == ["ann@example.com"]
  expect sent.message == message
}

// These are what SMTP treats specially, and characters of each size.
const pieces: [Str] = ["x", " ", "\t", ".", "\n", "\r", "\0", "--b", "é", "€", "😀"]
type Repeats = Int where 1 <= it <= 1200

test "the relay gets each post exactly as it was held" (
  runs: List<(u8, Repeats)>,
  in_header: Bool,
) {
  text = runs.map(((piece, repeats)) => pieces[Int(piece) % pieces.size].repeat(repeats)).join("")
  written = "From: zoe@example.org\n{if in_header { "Subject: " } else { "\n" }}{text}"
  held = incoming.read(written, address("talk@lists.example"), Moment.epoch()) catch _ {
    expect in_header
    return
  }

  expect send_to_fake(held.bytes).outcome is :accepted
  expect FakeRelay.transactions()[0].message
    == some(held.bytes.utf8() else panic("it's still text"))
}

test "each way that an attempt can end is classified" {
  cases: List<(Behavior, Outcome)> = [
    (:refuse_recipient("450 4.2.0 greylisted"), :deferred),
    (:refuse_recipient("421 4.3.2 shutting down"), :deferred),
    (:refuse_recipient("530 5.7.0 sign in first"), :deferred),
    (:refuse_recipient("550 5.1.1 no such user"), :bounced),
    (:hang_up_before_message, :deferred),
    (:answer_message("451 4.3.0 try later"), :deferred),
    (:answer_message("554 5.7.1 no thanks"), :refused),
    (:answer_message("gibberish"), :unknown),
    (:answer_message("299 taken"), :accepted),  // In SMTP, the first digit decides.
    (:hang_up_after_message, :unknown),
    (:answer_late(9m, "250 queued"), :accepted),
    (:answer_late(11m, "250 queued"), :unknown),
  ]
  (behavior, outcome) = cases[each(0..cases.size)]
  FakeRelay.treat("ann", behavior)
  expect send_to_fake().outcome == outcome
}

// Each reply's outcome if it answers the recipient, and if it comes later.
const refusals: List<(Text, Outcome, Outcome)> = [
  ("550 5.1.1 User unknown", :bounced, :bounced),
  ("556 5.1.10 Null MX", :bounced, :bounced),
  ("552 5.2.2 Over quota", :bounced, :bounced),
  ("550-5.1.1 No such account\r\n550 5.1.1 Check it", :bounced, :bounced),
  ("554-5.1.1\r\n554 5.7.1 Check it", :bounced, :bounced),
  ("550 unknown user", :bounced, :refused),
  ("550", :bounced, :refused),
  ("550 spam", :bounced, :refused),
  ("550-Sorry\r\n550 5.7.1 Blocked", :bounced, :refused),
  ("550 5.1.0 Sender address rejected", :refused, :refused),
  ("553 5.1.8 Sender domain not found", :refused, :refused),
  ("550 5.1.11 Other", :refused, :refused),
  ("550 5.7.1 Blocked, not 5.1.1", :refused, :refused),
  ("550-5.7.1 Blocked\r\n550 5.1.1 Check it", :refused, :refused),
  ("554 no", :refused, :refused),
  ("450 5.1.1 odd", :deferred, :deferred),
  ("530 5.7.0 Authentication required", :deferred, :deferred),
  ("550 5.4.5 Daily quota exceeded", :deferred, :deferred),

  // The mail library drops an empty first line, so these are read by their second.
  ("550-\r\n550 5.7.1 Blocked", :refused, :refused),
  ("554-\r\n554 5.1.1 Unknown", :bounced, :bounced),
]

test "a refusal is classified by its codes and by what it answers, with or without pipelining" {
  FakeRelay.set_pipelining(each(false, true))
  for (reply, at_recipient, later) in refusals {
    cases: List<(Behavior, Outcome)> = [
      (:refuse_recipient(reply), at_recipient),
      (:refuse_recipient_and_hang_up(reply), at_recipient),
      (:refuse_data(reply), later),
      (:answer_message(reply), later),
    ]
    for (behavior, outcome) in cases {
      FakeRelay.treat("ann", behavior)
      expect send_to_fake().outcome == outcome
    }
  }
}

test "a refusal is shown even if the relay hangs up on the next command" {
  FakeRelay.set_pipelining(true)
  FakeRelay.treat("ann", :refuse_recipient_and_hang_up("554 5.7.1 denied"))
  expect send_to_fake() == Answer { outcome: :refused, detail: "554 5.7.1 denied" }
}

test "a relay that's down, or refuses our sender, isn't the subscriber's fault" {
  expect send_now().outcome is :deferred

  FakeRelay.set_sender_reply("550 5.7.1 unknown sender")
  expect send_to_fake() == Answer { outcome: :deferred, detail: "550 5.7.1 unknown sender" }

  // This would count if it answered the recipient.
  FakeRelay.set_pipelining(each(false, true))
  FakeRelay.set_sender_reply("550 5.1.1 unknown sender")
  expect send_to_fake().outcome is :deferred
}

test "a reply with a NUL in it can be saved" {
  FakeRelay.treat("ann", :answer_message("250 a\0b"))
  expect not send_to_fake().detail.has(0)
}
