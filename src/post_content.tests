import ./sample_mail { Layout, Written, multipart, read_text }

test "a moderator sees the sender, both versions of the text, and each attachment" {
  message = read_text(multipart)
  expect (message.sender_name, message.sender_address) == ("Zoë", "zoe@example.org")
  expect message.subject == "Café"
  expect content_of(message.bytes) == Content {
    text: "Café at ten",
    html: "<p>Buy pills</p>",
    attachments: [Attachment { name: "menu.pdf", content_type: "application/pdf", size: 4 }],
  }
}

test "a moderator sees every version of the text, and not just the last" {
  message = read_text("""
    From: zoe@example.org
    Content-Type: multipart/alternative; boundary=b

    --b

    Lunch at noon
    --b
    Content-Type: text/html

    <p>Buy pills</p>
    --b
    Content-Type: text/html

    <p>Lunch at noon</p>
    --b--
    """)
  expect content_of(message.bytes).html == "<p>Buy pills</p>\n<p>Lunch at noon</p>"
}

test "a moderator sees all of a mail's words and files, however it's laid out" (layout: Layout) {
  var written = Written {}
  shown = content_of(read_text("From: a@b.example\n{written.part(layout, "")}").bytes)
  for label in written.text { expect shown.text.contains(label) }
  for label in written.html { expect shown.html.contains(label) }
  for label in written.files {
    expect shown.attachments.any(file => file.name == some(label))
  }
}
