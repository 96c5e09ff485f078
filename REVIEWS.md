# Reviews

## 2027-01-07, at 382c6dc

I ran the built server on Postgres, with a scripted SMTP relay, and tried:
- About 100 odd posts (senders, charsets, nesting, 10 MiB bodies, 1 MiB headers), 25 shapes of report, and 40 kinds of relay behavior, each with and without PIPELINING offered.
- Strangers, the mail server's token and a disabled moderator on the routes, and writes by hand in SQL.
- 1,500 resends, reviews and returned mails racing through two servers. The counts matched the attempts exactly.
- SIGTERM, SIGKILL, a frozen server and cut database connections, each while sending to 500 people. No copy was lost, or sent twice unless a moderator asked.
- 20 posts to 500 people (20 s), and a 10 MiB post to 500 (15 s).

I found nothing wrong in sending, in scoring the relay's answers, or in which copies a resend queues. The bugs are in reading mail, but for the last. All need unusual input.

### Bugs, worst first

**1. A stranger can put words in a post that the moderator isn't shown.** Hand this to `/inbound`:

    From: z@example.org
    Content-Type: multipart/alternative; boundary=b

    --b

    At noon.
    --b
    Content-Type: text/html
    Content-Transfer-Encoding: x-uuencode

    <p>Buy pills</p>
    --b--

NOTES.md says that `text` and `html` have every version of the text, and that each other part is listed. So the second part should be shown or listed, or the mail should get 422. It gets 201, and `GET /posts/:id` gives `{"text": "At noon.", "html": "", "attachments": []}`. Once it's approved the relay gets the hidden part, and Python's `email` reads the body as `<p>Buy pills</p>`. A `text/plain` part is hidden in the same way. I had no mail program to try.

**2. A binary attachment is damaged, with no warning.** Post a multipart with an `image/png` part that has `Content-Transfer-Encoding: binary` and the 16 bytes `\x89PNG\r\n\x1a\n\0\0\0\rIHDR`, which begin every PNG. NOTES.md says that a post goes out as it came in, so subscribers should get that file, or the mail should get 422. It gets 201, and the relay gets the 18 bytes `\x89PNG\r\n\x1a\r\n\0\0\0\r\nIHDR`. The original isn't kept. This needs a mail server that passes on binary mail.

**3. A standard report with a comment after its Action is ignored.** For an accepted copy, hand in a report with `Action: failed (bad destination mailbox address)` and `Status: 5.1.1`. RFC 3464 (2.1.1) says that a comment isn't part of a field, so the effect should be `bounced`, with a point. It's `none`, the delivery stays `accepted`, and the score stays 0. Nor is it under `?effect=unread`, where README.md says to look for missed bounces.

**4. An encoded forwarded mail's text isn't shown.** Post a multipart with the text `See attached.` and a `message/global` part in base64 (which RFC 6532 allows), whose mail says `Buy pills`. NOTES.md says that `text` includes that of any mail that a post forwards. It's only `See attached.`, though the part is listed in `attachments`. The same goes for `message/rfc822` in base64 or quoted-printable.

**5. Folding a long quoted-printable line destroys a character.** Post a UTF-8, quoted-printable body whose one line is `=C3=A9` 200 times. By NOTES.md the line is broken and gains a space, so all 200 `é` should remain. The moderator and the subscribers get `éé=C`, a line break, and ` 3�éé`.

**6. Someone at a lowered threshold can't be reinstated, as README.md advises.** Ann has a score of 2 and a `refused` copy, and the server restarts with `BOUNCE_THRESHOLD=2`. Resending the post gives `{"resent": 0}`, for which README.md says "Call again once they're reinstated". So reinstating her should work, or README.md should say what does. It gets 409 `already_active`. Unsubscribing her and then reinstating her works.

### Known gaps, for the owner to decide

README.md or NOTES.md names each of these. I tried them, and each could hurt someone.

- **Text outside a multipart's parts isn't shown, and that can hide a whole part.** With `boundary="=?utf-8?q?c?="`, put a part `Buy pills` between `--c` and `--c--`, and then a part `At noon.` under the boundary as it's written. The moderator sees only `At noon.`, while Python's `email`, with its default policy, decodes the boundary and reads only `Buy pills`.
- **Folding changes attachments too.** An 8bit JSON file with a string of 1,200 bytes gains a line break and a space inside it, so it's no longer JSON. One in base64 is unharmed.
- **A relay with no status codes can still suspend everyone,** with `550 relay not permitted`. `550 5.7.1: Relay denied` is scored too, because of its colon. Those copies are `bounced`, so they can't be resent.
- **A post that the relay accepts and then mails back can't be resent,** even for 5.7.1. The call gives `{"resent": 0}`.
- **Resending a post can send a second copy.** A copy in review is resent, and that attempt is refused. It can't be confirmed any more (409), and resending the post includes it, so the relay gets the message twice.
- **A single resend for someone who has left uses up their copy.** It gets 200 and ends `skipped`, so it can't be sent once they're reinstated.
- **Some real bounces aren't scored:** one in plain words, a `message/global-delivery-status` report, and one that comes while a moderator's resend is waiting.
- **A repeated mail with no Message-ID and no Date is dropped as the same post,** even if the first was rejected. The reply is 200, and nothing new is held.

## 2027-01-07, at eb78fe7

The code hasn't changed since the review above, so its bugs and gaps still stand. I ran the built server on Postgres where that one didn't look:
- A relay with STARTTLS and a login, including a bad certificate and a wrong password. On the real clock, a retry after 5 minutes, an answer after 9, and one that never comes.
- Moderators' accounts, odd settings, subscribers' addresses and query strings, and the script in README.md.
- An upgrade from the first build, killed during an attempt. A dump and restore. A database with another time zone, date style and default isolation, and a subscriber's row locked for 40 s as an answer is saved.
- 60 posts to 500 people, each decided twice at once on two servers, while people left and came back (49 s). Sending during a flood of 10 MiB posts, and after 300,000 deliveries.
- Multibyte charsets, about 30 posts made to be costly, and 15,000 small changes to one multipart post, with each new post compared with Python's `email`.

No copy was lost or sent twice, and I found nothing wrong in scoring the relay's answers. I had no mail program to try, so Python's `email` stands in for a subscriber's. The numbers go on from the review above.

### Bugs, worst first

**7. Folding garbles the rest of a long paragraph in Chinese or Korean.** Post `Content-Type: text/plain; charset=gb2312`, in 8bit, whose one line is `今天中午我们一起吃饭` 80 times (1,600 bytes). By NOTES.md the line only gains a break and a space. It gets 201, and the moderator and the subscribers get 49 of the 80, and then nonsense to the end of the line: `我们一起�`, a break, and ` 苑菇裉熘形缥颐且黄鸪苑…`. The original isn't kept. EUC-KR and ISO-2022-JP can be garbled in the same way, and Shift_JIS and Big5 can lose a character or two. Unlike bug 5, this needs no quoted-printable. It needs a mail server that passes on lines of over 998 bytes.

**8. An admin can't be locked out, even by another admin.** Say that `admin` has left, or that someone else has their password and has changed it. Restart with `ADMIN_NAME=second`, log in as `second`, and call `DELETE /moderators/:id` for `admin`. README.md says that an admin disables a moderator, with no exception, so that should work, or it should say what does. It gets 403 `outranked`, and `admin` still logs in and approves posts. Restarting with a new `ADMIN_PASSWORD` doesn't help either: the new one gets 401, and the old one 200.

**9. Three more ways to put words in a post that the moderator can't read.** As in bug 1, the words should be shown, or the mail should get 422. Each gets 201, and is sent once it's approved.
- A part of a multipart begins with the line `PS : Buy pills`, and then has an empty line and `At noon.`. `text` is only `At noon.`, and nothing is listed. Python shows both lines. A reader that takes the first for a header, as RFC 5322's obsolete syntax allows, wouldn't. The same works in the post's own header, and then Python also shows List-Id and the rest as text.
- A `text/plain; charset=iso-8859-1` body is the bytes `\xff\xfeBuy pills`. `text` is `畂⁹楰汬൳�`, while Python reads `ÿþBuy pills`.
- The body `Buy pills` has `Content-Type: text/plain; charset=utf-8; charset*=''utf-16`. `text` is `䉵礠灩汬猍�`, while Python reads `Buy pills`.

**10. A mail from two addresses is taken, and the moderator is shown only one.** Post `From: Ann <ann@a.example> Bob <bob@b.example>`. By NOTES.md a mail that isn't from exactly one address gets 422. It gets 201, with the `sender_address` `bob@b.example`, while Python reads the sent copy as from `ann@a.example`.

**11. Two more reports are misread, and the result is final.** Both are for an accepted copy, with `Action: failed`.
- `Status: 5.1.1(no such user)` has a comment with no space before it, which RFC 3464 allows. It should be `bounced`, with a point. It's `returned`, with no point, and `last_answer` is `5.1.1(no`.
- The first recipient has `Status: 5.0.0` and no Diagnostic-Code. After a line of one space, a second has `Diagnostic-Code: smtp; 550 5.1.1 no`. Only the first recipient counts, so it should be `returned`. It's `bounced`, with a point. This report is malformed, though the program accepts such a line between the other groups.

**12. A 2 MB post can't be opened.** Post `Content-Transfer-Encoding: x-uuencode`, with the body `begin 644 a`, a million lines of `M`, a line of one backquote, and `end`. It's well under 10 MiB, so it should be shown, or get 422. It gets 201, and `GET /posts/:id` gets 507. With half as many lines, the reply is 135 MB. It can still be rejected.

### Gaps, for the owner to decide

- **A dead mailbox on a server with no status codes is never suspended, if its refusal comes back by mail.** A report with `Status: 5.0.0` and `Diagnostic-Code: smtp; 550 No such user here` is `returned`, with no point, as README.md says. The same reply from the relay itself is scored.
- **A relay that's set up wrong can look as if it said yes.** With `SMTP_LOGIN` and a relay that offers no STARTTLS, or no login that we can use, the copy is `waiting`. Its `last_answer` is the relay's reply to EHLO, such as `250 relay\nSTARTTLS\nHELP`, and the log gives no reason.
- **Eight slow answers hold up the whole list.** While the relay held back its answer to eight copies, one server sent nothing to the other subscribers. Each such wait can last ten minutes.
- **A moderator who is disabled by mistake, or forgets their password, needs a new name.** No route enables them or resets it, and adding the name again gets 409.
