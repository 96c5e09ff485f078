// Takes in posts, and holds them for the moderators.
import error
import format
import json { Json }
import sql { Row }
import server/db { Page, Tx }
import server/http { SignedIn }
import server/owned
import server/row
import server/tables
import server/verbs { Verbs }
import ./callers
import ./list_settings
import ./message { Message }
import ./moderators { Moderator }
import ./post_content { Content, content_of }
import ./screening { Unreadable }

const max_post_bytes = 10 << 20

pub fn add_routes(edit router: http.Router<Text>) {
  inbound = http.Options { caller_kinds: [callers.mail_server], max_body: max_post_bytes, cpu: 5s }
  router.with(inbound, group => group.write("POST /inbound", receive))
  router.query("GET /posts", list_posts)
  router.with(http.Options { cpu: 5s }, group => {
    group.query("GET /posts/:id", show_post)
    group.query("GET /posts/:id/message", download_message)
  })
}

pub type Status = held | approved | rejected
pub Status is Json, Row

// The row also has the message, which is only read where it's needed, since it may be large.
pub data Post is Json, Row {
  id: Int,
  status: Status,
  sender_name: Text,
  sender_address: Text,
  subject: Text,
  received_at: Moment,
  decided_by: Text?,
  decided_at: Moment?,
}

pub Post is tables.Shared {
  name = "post"
  fixed = ["message", "fingerprint"]
}

// A mail server that misses our reply sends the mail again. It then gets the same post, with 200.
fn receive(_: SignedIn<Text>, mail: http.Body) -> http.Response {
  incoming = message.read(mail.bytes, list_settings.get().address, Clock.now()) catch why {
    fail error_for(why)
  }

  (status, post) = db.transaction(tx => hold(edit tx, incoming))
  http.json(status, json.encode(post))
}

fn error_for(why: Unreadable) -> error.Error {
  match why {
    :malformed(_) => error.new(422, "The mail's structure is damaged.", code: "malformed")
    :repeated_header => {
      error.new(422, "The mail repeats its Subject or a Content header.", code: "repeated_header")
    }
    :no_single_sender => {
      error.new(422, "The mail has to be from exactly one address.", code: "no_single_sender")
    }
    :space_before_colon => {
      error.new(422, "A header has a space or a tab before its colon.", code: "space_before_colon")
    }
    :encoded_boundary => {
      error.new(422, "A boundary is written as an encoded word.", code: "encoded_boundary")
    }
    :uuencoded_text => error.new(422, "The mail's text is uuencoded.", code: "uuencoded_text")
    :unclear_charset => {
      error.new(422, "The mail's text gives two different charsets.", code: "unclear_charset")
    }
    :line_too_long => {
      error.new(422, "A line of over 998 bytes can't be broken safely.", code: "line_too_long")
    }
  }
}

fn hold(edit tx: Tx, incoming: Message) -> (u16, Post) {
  added = tx.execute_one<Post>("""
    insert into {Post.rows()} (fingerprint, sender_name, sender_address, subject, message)
    values (
      {incoming.fingerprint}, {incoming.sender_name}, {incoming.sender_address},
      {incoming.subject}, {incoming.bytes})
    on conflict (fingerprint) do nothing returning *
    """)
  if added is some(post) { return (201, post) }

  earlier = tx.one<Post>("select * from {Post.rows()} where fingerprint = {incoming.fingerprint}")
  (200, row.required(earlier))
}

data Filter is http.Query { status: Status? = none }

fn list_posts(_: Moderator, edit tx: Tx, filter: Filter, paging: owned.Wanted<100>) -> Page<Post> {
  var rows = Post.rows()
  if filter.status is some(status) { rows = rows.where("status = {status}") }
  tx.page<Post>(rows, "id", paging.page())
}

data Details is Json { post: format.Flat<Post>, content: Content }

fn show_post(_: Moderator, edit tx: Tx, id: Int) -> Details {
  post = error.found(tx.find<Post>(Post.rows(), id))
  Details { post: format.Flat(post), content: content_of(message_of(edit tx, id)) }
}

fn download_message(_: Moderator, edit tx: Tx, id: Int) -> http.Response {
  http.download("post-{id}.eml", message_of(edit tx, id))
}

fn message_of(edit tx: Tx, id: Int) -> List<u8> {
  error.found(tx.one<List<u8>>("select message from {Post.rows()} where id = {id}"))
}
