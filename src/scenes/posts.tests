import codec
import keys
import tasks
import server/scenarios { Reply }
import ./fake_relay { FakeRelay }
import ./helpers { hand_in, log_in, new_post, with_server }

with scenarios, Keys, keys.KeyChecks = helpers.fake_keys(), FakeRelay = fake_relay.new()

test "an incoming post is held, and a moderator can read it" {
  with_server(() => {
    (mo, post) = (log_in(), new_post("Lunch"))
    shown = mo.get(post)
    expect shown.text_at("status") == "held" and shown.text_at("subject") == "Lunch"
    expect shown.text_at("sender_address") == "zoe@example.org"
    expect shown.text_at("content.text").trim() == "Hello, all."
    expect mo.get("{post}/message").body.contains("\r\nList-Id: <talk.lists.example>\r\n")

    expect mo.get("/posts?status=held").int_at("items.size") == 1
    expect mo.get("/posts?status=approved").int_at("items.size") == 0
    expect mo.get("/posts/99").status() == 404
  })
}

test "a mail that's handed in twice at once is one post" {
  with_server(() => {
    replies = tasks.map_index(2, i => hand_in("Received: by mx{i}\nFrom: zoe@example.org\n\nHi"))
    expect replies.map(reply => reply.status()).sorted() == [200, 201]
    expect replies[0].int_at("id") == replies[1].int_at("id")
  })
}

test "a rejected mail that's handed in again isn't held, even if it has no Message-ID and no Date" {
  with_server(() => {
    (mo, mail) = (log_in(), "From: zoe@example.org\nSubject: Lunch\n\nAt noon.")
    first = hand_in(mail)
    expect first.status() == 201 and first.text_at("status") == "held"
    expect mo.post("/posts/{first.int_at("id")}/reject", "").status() == 200

    again = hand_in(mail)
    expect again.status() == 200 and again.int_at("id") == first.int_at("id")
    expect again.text_at("status") == "rejected"
    expect mo.get("/posts").int_at("items.size") == 1
    expect mo.get("/posts?status=held").int_at("items.size") == 0
  })
}

test "posts are listed in the order that they came, a hundred to a page" {
  with_server(() => {
    mo = log_in()
    for number in 0..=100 { _ = new_post("Post {number}") }

    first = mo.get("/posts?status=held")
    expect first.int_at("items.size") == 100
    for at in 0..100 { expect first.text_at("items.{at}.subject") == "Post {at}" }

    second = mo.get("/posts?status=held&after={first.text_at("next").percent_encode()}")
    expect second.int_at("items.size") == 1 and second.text_at("items.0.subject") == "Post 100"
    expect not second.contains(`"next"`)
  })
}

test "a mail that can't be read is refused, and not kept" {
  with_server(() => {
    for (mail, code) in [
      ("", "no_single_sender"),
      ("From: a@b.example\nSubject: One\nSubject: Two\n\nHi", "repeated_header"),
      ("From: a@b.example\nContent-Type: multipart/mixed; boundary=x\n\nHi", "malformed"),
    ] {
      reply = hand_in(mail)
      expect reply.status() == 422 and reply.text_at("code") == code
    }

    expect log_in().get("/posts").int_at("items.size") == 0
  })
}

fn hand_in_from_z(rest: [u8]) -> Reply { hand_in(concat(["From: z@example.org\n", rest])) }

test "a mail is refused if it could say more to a subscriber than to a moderator" {
  multipart = "Content-Type: multipart/alternative; boundary=b\n\n--b\n"
  uuencoded = "Content-Transfer-Encoding: x-uuencode\n\n"
  word = "=?utf-8?q?c?="
  cases: List<(List<u8>, Text)> = [
    (
      concat([
        "{multipart}\nAt noon.\n--b\nContent-Type: text/html\n",
        "{uuencoded}<p>Buy pills</p>\n--b--\n",
      ]),
      "uuencoded_text",
    ),
    (concat([uuencoded, "Buy pills"]), "uuencoded_text"),
    (concat([multipart, "PS : Buy pills\n\nAt noon.\n--b--\n"]), "space_before_colon"),
    (concat(["PS : Buy pills\n\nAt noon."]), "space_before_colon"),
    (
      concat(["Content-Type: text/plain; charset=iso-8859-1\n\n", [0xff, 0xfe], "Buy pills"]),
      "unclear_charset",
    ),
    (
      concat(["Content-Type: text/plain; charset=utf-8; charset*=''utf-16\n\nBuy pills"]),
      "unclear_charset",
    ),
    (
      concat([
        "Content-Type: multipart/mixed; boundary=\"{word}\"\n\n--c\n\nBuy pills\n--c--\n",
        "--{word}\n\nAt noon.\n--{word}--\n",
      ]),
      "encoded_boundary",
    ),
  ]
  with_server(() => {
    for (mail, code) in cases {
      reply = hand_in_from_z(mail)
      expect reply.status() == 422 and reply.text_at("code") == code
    }

    expect log_in().get("/posts").int_at("items.size") == 0
  })
}

test "an ordinary mail that looks like one of those is held, with its file in any charset" {
  with_server(() => {
    reply = hand_in_from_z("""
      Subject: =?utf-8?q?Caf=C3=A9?= : lunch
      Content-Type: multipart/mixed; boundary="----=_Part_1"

      ------=_Part_1
      Content-Type: text/plain

      PS : at noon.
      ------=_Part_1
      Content-Type: text/plain
      Content-Disposition: attachment; filename=a.txt
      Content-Transfer-Encoding: base64

      //5oAGkA
      ------=_Part_1--
      """)
    expect reply.status() == 201 and reply.text_at("subject") == "Café : lunch"

    shown = log_in().get("/posts/1")
    expect shown.text_at("content.text") == "PS : at noon."
    expect shown.json_at("content.attachments")
      == `[{"name":"a.txt","content_type":"text/plain","size":6}]`
  })
}

const phrase: Str = "今天中午我们一起吃饭"

fn in_gb2312(repeats: Int) -> List<u8> {
  bytes = codec.from_hex("bdf1ccecd6d0cee7ced2c3c7d2bbc6f0b3d4b7b9".repeat(repeats))
  bytes else panic("it's hex")
}

fn hand_in_8bit(charset: Str, body: [u8]) -> Reply {
  header = "Content-Type: text/plain; charset={charset}\nContent-Transfer-Encoding: 8bit\n\n"
  hand_in_from_z(concat([header, body]))
}

test "a long paragraph in Chinese is refused, unless it's in UTF-8 or fits on a line" {
  with_server(() => {
    mo = log_in()
    refused = hand_in_8bit("gb2312", in_gb2312(80))
    expect refused.status() == 422 and refused.text_at("code") == "line_too_long"
    expect mo.get("/posts").int_at("items.size") == 0

    expect hand_in_8bit("utf-8", phrase.repeat(80)).status() == 201
    expect mo.get("/posts/1").text_at("content.text").replace("\r\n ", "")
      == "{phrase.repeat(80)}\r\n"
    expect mo.get("/posts/1/message").body.lines().all(line => line.size <= 998)

    expect hand_in_8bit("gb2312", in_gb2312(40)).status() == 201
    expect mo.get("/posts/2").text_at("content.text") == "{phrase.repeat(40)}\r\n"
    expect mo.get("/posts/2/message").bytes().ends_with(concat(["\r\n\r\n", in_gb2312(40), "\r\n"]))
  })
}
