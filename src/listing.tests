import ./sample_mail { read_text }

expect read_text("From: a@b.example\nSubject: =?utf-8?Q?a=00b=0Ac?=\n\n").subject == "a b c"

test "a huge subject is only shortened for the list of posts" {
  subject = "é".repeat(5000)
  message = read_text("From: a@b.example\nSubject: {subject}\n\n")
  expect message.subject == "{"é".repeat(498)} é"  // The space is where it was folded.
  expect message.bytes.replace("\r\n ", "").contains(subject)
}
