// A mail relay that can refuse or break off at each step, differently for each recipient. The one
// that comes with scenes treats every recipient alike.
import net
import sim
import streams
import tasks

pub const address: Str = "127.0.0.1:2525"

pub type Behavior =
  | accept
  | refuse_recipient(Text)
  | refuse_recipient_and_hang_up(Text)
  | refuse_data(Text)
  | hang_up_before_message
  | answer_message(Text)
  | hang_up_after_message
  | answer_late(Duration, Text)

// One MAIL command and what followed it. `message` is none unless all of it arrived.
// `is_kept` is whether the relay would pass it on, which it does even if its reply is lost.
pub data Transaction {
  at: Moment,
  sender: Text,
  recipients: List<Text> = [],
  message: Text? = none,
  is_kept: Bool = false,
}

pub port FakeRelay {
  // Sets what happens to mail for NAME@example.com from now on.
  treat(name: Str, take behavior: Behavior)
  behavior_for(recipient: Str) -> Behavior
  set_sender_reply(reply: Str)
  sender_reply() -> Text
  set_pipelining(is_offered: Bool)
  offers_pipelining() -> Bool
  record(take transaction: Transaction)
  transactions() -> List<Transaction>
}

pub shared type State {
  behaviors: Map<Text, Behavior> = Map(),
  reply_to_sender: Text = "250 ok",
  is_pipelining: Bool = false,
  seen: List<Transaction> = [],
}

pub fn new() -> State { State {} }

pub State is FakeRelay {
  fn treat(edit self, name: Str, take behavior: Behavior) {
    @behaviors["{name}@example.com"] = behavior
  }

  fn behavior_for(self, recipient: Str) -> Behavior {
    if sim.should_fail("early hang-up") { return :hang_up_before_message }
    if sim.should_fail("late hang-up") { return :hang_up_after_message }
    if sim.should_fail("deferral") { return :answer_message("451 4.3.0 try later") }
    copy @behaviors.get(recipient) else :accept
  }

  fn set_sender_reply(edit self, reply: Str) { @reply_to_sender = reply }
  fn sender_reply(self) -> Text { @reply_to_sender }
  fn set_pipelining(edit self, is_offered: Bool) { @is_pipelining = is_offered }
  fn offers_pipelining(self) -> Bool { @is_pipelining }
  fn record(edit self, take transaction: Transaction) { @seen.push(transaction) }
  fn transactions(self) -> List<Transaction> { @seen }
}

// The attempts that have named NAME@example.com.
pub fn attempts_for(name: Str) -> List<Transaction> {
  FakeRelay.transactions().filter(each => each.recipients.has("{name}@example.com"))
}

pub fn serve() {
  listener = net.listen("127.0.0.1", 2525) catch e { panic("the fake relay can't listen: {e}") }

  // A conversation fails when the client goes away, as a killed server does.
  tasks.workers(() => listener.next_client(), client => converse(client) catch _ {})
}

fn converse(client: net.Conn) {
  var lines = streams.LineReader.new(1001)  // SMTP's limit doesn't count a doubled dot.
  var current = Transaction { at: Clock.now(), sender: "" }
  var behavior = Behavior.accept
  client.add("220 relay.example\r\n")
  while client.next_line(edit lines) {
    line = lines.line().utf8_lossy()
    path = (line.cut('<').1 else "").cut('>').0
    if line.starts_with("EHLO") {
      client.add(
        if FakeRelay.offers_pipelining() {
          "250-relay.example\r\n250 PIPELINING\r\n"
        } else {
          "250 relay.example\r\n"
        }
      )
    } else if line.starts_with("MAIL") {
      current.sender = path
      client.add("{FakeRelay.sender_reply()}\r\n")
    } else if line.starts_with("RCPT") {
      current.recipients.push(path)
      behavior = FakeRelay.behavior_for(path)
      if not behavior.takes_message() { FakeRelay.record(current) }
      client.add("{recipient_reply(behavior) else return}\r\n")
    } else if line == "DATA" {
      client.add("{data_reply(behavior) else return}\r\n")
      if not behavior.takes_message() { continue }
      current.message = read_message(client, edit lines) else return
      current.is_kept = match behavior {
        :answer_message(reply) | :answer_late(_, reply) => reply.starts_with("2")
        else => true
      }

      FakeRelay.record(current)
      client.add("{final_reply(behavior) else return}\r\n")
    } else {
      return
    }
  }
}

fn Behavior.takes_message(self) -> Bool {
  self is :accept | :answer_message(_) | :hang_up_after_message | :answer_late(_, _)
}

fn recipient_reply(behavior: Behavior) -> Text? {
  match behavior {
    :refuse_recipient(reply) | :refuse_recipient_and_hang_up(reply) => reply
    :hang_up_before_message => none
    else => "250 ok"
  }
}

// Only a client that pipelines sends DATA after its recipient was refused.
fn data_reply(behavior: Behavior) -> Text? {
  match behavior {
    :refuse_recipient(_) => "554 5.5.1 no valid recipients"
    :refuse_recipient_and_hang_up(_) => none
    :refuse_data(reply) => reply
    else => "354 go on"
  }
}

fn read_message(client: net.Conn, edit lines: streams.LineReader) -> Text? {
  var message = ""
  while client.next_line(edit lines) {
    line = lines.line().utf8_lossy()
    if line == "." { return message }
    message.add("{line.trim_prefix(".")}\r\n")
  }

  none
}

fn final_reply(behavior: Behavior) -> Text? {
  match behavior {
    :answer_message(reply) => reply
    :answer_late(delay, reply) => {
      _ = tasks.sleep(delay)
      reply
    }
    :accept => "250 queued"
    else => none
  }
}
