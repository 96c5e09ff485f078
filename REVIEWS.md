# Reviews

## 2027-01-07, at 382c6dc

I ran the built server on Postgres, with a scripted SMTP relay, and tried:
- About 100 odd posts (senders, charsets, nesting, 10 MiB bodies, 1 MiB headers), 25 shapes of report, and 40 kinds of relay behavior, each with and without PIPELINING offered.
- Strangers, the mail server's token and a disabled moderator on the routes, and writes by hand in SQL.
- 1,500 resends, reviews and returned mails racing through two servers. The counts matched the attempts exactly.
- SIGTERM, SIGKILL, a frozen server and cut database connections, each while sending to 500 people. No copy was lost, or sent twice unless a moderator asked.
- 20 posts to 500 people (20 s), and a 10 MiB post to 500 (15 s).

I found nothing wrong in sending, in scoring the relay's answers, or in which copies a resend queues. The bugs are in reading mail, but for the last. All need unusual input.

### Bugs, worst first

**1. A stranger can put words in a post that the moderator isn't shown.** Hand this to `/inbound`:

    From: z@example.org
    Content-Type: multipart/alternative; boundary=b

    --b

    At noon.
    --b
    Content-Type: text/html
    Content-Transfer-Encoding: x-uuencode

    <p>Buy pills</p>
    --b--

NOTES.md says that `text` and `html` have every version of the text, and that each other part is listed. So the second part should be shown or listed, or the mail should get 422. It gets 201, and `GET /posts/:id` gives `{"text": "At noon.", "html": "", "attachments": []}`. Once it's approved the relay gets the hidden part, and Python's `email` reads the body as `<p>Buy pills</p>`. A `text/plain` part is hidden in the same way. I had no mail program to try.

**2. A binary attachment is damaged, with no warning.** Post a multipart with an `image/png` part that has `Content-Transfer-Encoding: binary` and the 16 bytes `\x89PNG\r\n\x1a\n\0\0\0\rIHDR`, which begin every PNG. NOTES.md says that a post goes out as it came in, so subscribers should get that file, or the mail should get 422. It gets 201, and the relay gets the 18 bytes `\x89PNG\r\n\x1a\r\n\0\0\0\r\nIHDR`. The original isn't kept. This needs a mail server that passes on binary mail.

**3. A standard report with a comment after its Action is ignored.** For an accepted copy, hand in a report with `Action: failed (bad destination mailbox address)` and `Status: 5.1.1`. RFC 3464 (2.1.1) says that a comment isn't part of a field, so the effect should be `bounced`, with a point. It's `none`, the delivery stays `accepted`, and the score stays 0. Nor is it under `?effect=unread`, where README.md says to look for missed bounces.

**4. An encoded forwarded mail's text isn't shown.** Post a multipart with the text `See attached.` and a `message/global` part in base64 (which RFC 6532 allows), whose mail says `Buy pills`. NOTES.md says that `text` includes that of any mail that a post forwards. It's only `See attached.`, though the part is listed in `attachments`. The same goes for `message/rfc822` in base64 or quoted-printable.

**5. Folding a long quoted-printable line destroys a character.** Post a UTF-8, quoted-printable body whose one line is `=C3=A9` 200 times. By NOTES.md the line is broken and gains a space, so all 200 `é` should remain. The moderator and the subscribers get `éé=C`, a line break, and ` 3�éé`.

**6. Someone at a lowered threshold can't be reinstated, as README.md advises.** Ann has a score of 2 and a `refused` copy, and the server restarts with `BOUNCE_THRESHOLD=2`. Resending the post gives `{"resent": 0}`, for which README.md says "Call again once they're reinstated". So reinstating her should work, or README.md should say what does. It gets 409 `already_active`. Unsubscribing her and then reinstating her works.

### Known gaps, for the owner to decide

README.md or NOTES.md names each of these. I tried them, and each could hurt someone.

- **Text outside a multipart's parts isn't shown, and that can hide a whole part.** With `boundary="=?utf-8?q?c?="`, put a part `Buy pills` between `--c` and `--c--`, and then a part `At noon.` under the boundary as it's written. The moderator sees only `At noon.`, while Python's `email`, with its default policy, decodes the boundary and reads only `Buy pills`.
- **Folding changes attachments too.** An 8bit JSON file with a string of 1,200 bytes gains a line break and a space inside it, so it's no longer JSON. One in base64 is unharmed.
- **A relay with no status codes can still suspend everyone,** with `550 relay not permitted`. `550 5.7.1: Relay denied` is scored too, because of its colon. Those copies are `bounced`, so they can't be resent.
- **A post that the relay accepts and then mails back can't be resent,** even for 5.7.1. The call gives `{"resent": 0}`.
- **Resending a post can send a second copy.** A copy in review is resent, and that attempt is refused. It can't be confirmed any more (409), and resending the post includes it, so the relay gets the message twice.
- **A single resend for someone who has left uses up their copy.** It gets 200 and ends `skipped`, so it can't be sent once they're reinstated.
- **Some real bounces aren't scored:** one in plain words, a `message/global-delivery-status` report, and one that comes while a moderator's resend is waiting.
- **A repeated mail with no Message-ID and no Date is dropped as the same post,** even if the first was rejected. The reply is 200, and nothing new is held.
