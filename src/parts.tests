import ./post_content { Attachment, Content, content_of }
import ./sample_mail { Wrapper, fate_of, in_base64, mail_with, read_text }

test "an encoded mail that's forwarded is shown, and listed as well" {
  message = read_text(mail_with("Subject: Hi\n\nBuy pills", [:forwarded_in_base64]))
  expect content_of(message.bytes) == Content {
    text: "Buy pills",
    html: "",
    attachments: [Attachment { name: none, content_type: "message/global", size: 22 }],
  }
}

fn multipart_of(count: Int, part: Str = "\n") -> Text {
  "Content-Type: multipart/mixed; boundary=m{count}\n\n{"--m{count}\n{part}\n".repeat(count)}--m{count}--"
}

test "a forwarded mail may be cut short but not damaged, whether or not it's encoded" {
  place = [each(Wrapper.forwarded, :forwarded_in_base64, :forwarded_in_qp), :in_multipart(:mixed)]
  expect fate_of(multipart_of(1, "\nBuy pills").trim_suffix("--m1--"), place) is :shown
  expect fate_of("A: b\nBuy pills\nC: d\n\nAt noon.", place) is :refused
}

test "encoded mails don't get round the limits on nesting and on parts" {
  expect fate_of("\nBuy pills", List.filled(4, Wrapper.forwarded_in_base64)) is :shown
  too_deep = mail_with("\nBuy pills", List.filled(5, Wrapper.forwarded_in_base64))
  expect read_text(too_deep) fails :malformed(:too_deep)

  forwarded = "Content-Type: message/rfc822\n{in_base64(multipart_of(5000))}"
  _ = read_text(mail_with(multipart_of(1, forwarded), []))
  expect read_text(mail_with(multipart_of(2, forwarded), [])) fails :malformed(:too_many_parts)
}
