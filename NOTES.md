# Notes

## Open questions
None.

## Rules that must always hold
1. Nobody is sent a post that a moderator hasn't approved.
2. Each copy is sent by itself, to exactly one recipient, who is that delivery's subscriber.
3. No subscriber has more than one accepted delivery of a post.
4. My bounce score only rises when the relay, or a report to the return address of my own copy, refuses my mailbox for good, as README.md's rules judge that. One copy never costs me more than one point. A deferral or any other failure never changes my score or costs me my place. Only a moderator's reinstatement lowers it.
5. Once my score reaches the threshold I'm suspended, and nothing more is sent to me.
6. A copy is only sent again if I'm still active, and in one of two ways:
   - A deferred copy is tried again, after a longer gap each time, until its tries run out.
   - A copy that may have arrived, was refused or was given up waits for a moderator to ask. Resending a whole post never takes one out of review.

   So a copy that the relay accepted is never sent again, even if it comes back.
7. Resending a post queues exactly as many copies as it says, all of that post, or none if it fails. Resends and reviews that come at the same time never queue one failed attempt twice.
8. Mail that's handed to `/returns` never becomes a post.
9. A moderator is shown every text part of a new post that isn't an attached file. Folding may add a break and a space to that text, but never loses or garbles a character.
10. A disabled admin can do nothing more, and the newest admin can't be disabled.
11. A comment in a report's Action or Status never changes its effect.

## Other rules

### Taking in a post
- Anyone may post, subscriber or not. The From header isn't verified.
- A mail that's handed in again, with the same Message-ID, From, Date, Subject, Content-Type and body, is the same post, and gets 200 and not 201. It's checked as it's handed in, so a repeat gets 422 where a new mail would. A post that's been held isn't checked again.
- A mail gets 422 if its MIME structure is damaged, or it repeats its Subject, Content-Type or Content-Transfer-Encoding. So does one with a part that has two boundaries, or two different values for either of those Content headers or for Content-Disposition.
- A mail gets 422 unless it has one From header that the mail library reads as one address. README.md's limits have a case that it misreads.
- The charsets that a part names are those in its Content-Type, and not in an HTML `<meta>`. Two differ if their names do, apart from case. A UTF-16 byte order mark needs `utf-16`, or whichever of `utf-16le` and `utf-16be` it agrees with.
- A forwarded mail that's in base64 or quoted-printable is checked and shown like any other, and is listed in `attachments` too. Five of those, one inside another, get 422.
- As a post comes in, every line end becomes CR LF and long lines are folded, even in an attached file, so the moderator reads what's sent. A line is broken before a space where it has one.
- A post loses Bcc, requests for receipts, return paths and other lists' headers. It gains List-Id, List-Post and Precedence, and a Message-ID and a Date if it had none. Apart from that and its lines, it goes out as it came in.
- A post's `text` and `html` have every version of its text, and that of any mail that it forwards. Each other part is listed in `attachments`, and isn't opened.
- A post's `subject` and `sender_name`, and a delivery's `last_answer` after a report, show the first 1,000 bytes, with control characters as spaces.

### Subscribers and admins
- A subscriber's address is ASCII, and two that differ only in case are the same. Adding one that's known gets 409, even if they have left, so reinstate them instead.
- If the threshold is lowered, someone who is at or over it is suspended when their next delivery is due. Raising it reinstates nobody.
- Admins rank in the order that they joined. The `role` in a login's reply is 0 for a moderator, 1 for the first admin, and one more for each later one.

### Sending
- A post goes to those who are active when it's approved, and still are when their turn comes. Someone who joins or is reinstated later isn't sent what they missed.
- A subscriber is sent one copy at a time, and posts may reach them out of order. Posts that are approved together reach them about two seconds apart. An attempt that has begun isn't stopped by unsubscribing, or by a report that suspends them.
- If the server dies during an attempt, or loses its database for more than a few seconds, that delivery goes to review, even if the message hadn't been handed over yet.
- The mail library drops empty lines at the start of a reply. So `550-` followed by `550 5.7.1 Blocked` is read by its second line, and isn't scored, while `554-` followed by `554 5.1.1 Unknown` is.
- Any resend has a fresh set of tries, and the same Message-ID.
- Resending a post takes no count of attempts, so a repeated call also queues any copy that has failed again since the first. If the database is lost as it commits, the reply is a 503 that says "it may have been done". Then all of its copies were queued or none were, and it's safe to call again.

### Returned mail
- A returned mail that's been kept gets 200 when it's handed in again, even while its delivery is `sending`. All addresses that have no tag count as one for that, and an empty `to` gets 400.
- A report on a copy that was sent with no tag is `unmatched`, or is held as a post if it's handed to `/inbound`.
- A report's fields come in groups, which only a wholly empty line separates. Its first recipient is its second group, or its first if that names a recipient.
- An Action or Status that's empty, or only has comments, is a missing one. A comment may nest, and runs to the field's end if it's never closed. A bracket in it that follows a backslash doesn't count. A Diagnostic-Code keeps its comments.
- Returned mail is kept for good, though an operator may delete any whose effect isn't `bounced` or `returned`.
