# Notes

## Open questions
None.

## Rules that must always hold
1. Nobody is sent a post that a moderator hasn't approved.
2. Each copy is sent by itself, to exactly one recipient, who is that delivery's subscriber.
3. No subscriber has more than one accepted delivery of a post.
4. My bounce score only rises when my mailbox is permanently refused, by the relay or by a report to the return address of my own copy, by the rules in README.md. One copy never costs me more than one point. A deferral or any other failure never changes my score or costs me my place. Only a moderator's reinstatement lowers it.
5. Once my score reaches the threshold I'm suspended, and nothing more is sent to me.
6. A copy that may have arrived is never sent again, unless a moderator asks for that. Resending a whole post never takes a copy out of review.
7. A deferred copy is tried again, after a longer gap each time, until its tries run out.
8. A refused copy is never sent again unless a moderator asks, and then only if I'm still active.
9. A copy that the relay accepted is never sent again, even if it comes back.
10. Mail that's handed to `/returns` never becomes a post.
11. Resending a post queues exactly as many copies as it says, all of that post. If it fails, it queues none.
12. Resends of a post and reviews that come at the same time never queue one failed attempt twice.
13. A moderator is shown all of a new post's text parts, and folding changes none of their characters.
14. A disabled admin can do nothing more, and the newest admin can't be disabled.
15. A comment in a report's Action or Status never changes its effect.

## Other rules
- A post goes to those who are active when it's approved, and still are when their turn comes. Someone who joins or is reinstated later isn't sent what they missed.
- Anyone may post, subscriber or not. The From header is shown as the sender wrote it, and isn't verified.
- A mail that's handed in again, with the same Message-ID, From, Date, Subject, Content-Type and body, is the same post, even if it has no Message-ID and no Date. The reply is then 200 and not 201.
- A mail gets 422 if its MIME structure is damaged, it repeats its Subject, Content-Type or Content-Transfer-Encoding, or it isn't from exactly one address. So does one with a part that has two boundaries, or two different values for either of those Content headers or for Content-Disposition.
- The charsets that a part names are those in its Content-Type, and not in an HTML `<meta>`. Two differ if their names do, apart from case. A UTF-16 byte order mark needs `utf-16`, or whichever of `utf-16le` and `utf-16be` it agrees with.
- A forwarded mail that's in base64 or quoted-printable is checked and shown like any other, and is listed in `attachments` too. Five of those, one inside another, get 422.
- A post that's been held isn't checked again, so one that an older build took can still be read, approved and sent. If it's handed in again, it gets 422 where a new mail would.
- A post goes out as it came in, but without Bcc, requests for receipts, return paths and other lists' headers. It gains List-Id, List-Post and Precedence, and a Message-ID and a Date if it had none.
- A line of over 998 bytes is folded as the post comes in, so the moderator reads what's sent. It's broken before a space where it has one, and otherwise gains a space. README.md says which lines get 422 instead, and that goes for an attached file's too.
- A post's `text` and `html` have every version of its text, and that of any mail that it forwards. Each other part is listed in `attachments`, and isn't opened. Text outside a multipart's parts isn't shown. The whole message can be downloaded.
- A post's `subject` and `sender_name` show their first 1,000 bytes, with control characters as spaces.
- Admins that an older build added also rank in the order that they joined. The `role` in a login's reply is 1 for the first admin, and one more for each later one.
- A subscriber's address is ASCII, and two that differ only in case are the same. Adding one that's known gets 409, even if they have left, so reinstate them instead.
- A subscriber is sent one copy at a time, and posts may reach them out of order. Posts that are approved together reach them about two seconds apart. An attempt that has begun isn't stopped by unsubscribing, or by a report that suspends them.
- If the threshold is lowered, someone who is at or over it is suspended when their next delivery is due. Raising it reinstates nobody.
- A relay that's down uses up a try, as any deferral does. Any resend has a fresh set of tries.
- A moderator may resend a delivery whose outcome is unknown. If the first copy did arrive, the subscriber then has two, with the same Message-ID. If that resend is refused or given up, resending the post includes it.
- Resending a post takes no count of attempts, so a repeated call also queues any copy that has failed again since the first.
- If the database is lost as a post's resend commits, the reply is a 503 that says "it may have been done". Then all of its copies were queued or none were, and it's safe to call again.
- The mail library drops empty lines at the start of a reply. So `550-` followed by `550 5.7.1 Blocked` is read by its second line, and isn't scored, while `554-` followed by `554 5.1.1 Unknown` is.
- A copy that was sent before there were tags has no return address, so a report on it is `unmatched`, or is held as a post if it's handed to `/inbound`. A build from before tags still sends without them, and can't show a returned delivery, so stop any that's running when you upgrade.
- A returned mail that's been kept gets 200 when it's handed in again, even while its delivery is `sending`. All addresses that have no tag count as one for that, and an empty `to` gets 400.
- A report's first recipient is its second group of fields, or its first if that names a recipient. An Action or Status that's empty, or only has comments, is a missing one.
- A comment in one of those may nest, and runs to the field's end if it's never closed. A bracket in it that follows a backslash doesn't count. A Diagnostic-Code keeps its comments.
- After a report, `last_answer` shows the first 1,000 bytes of its status and Diagnostic-Code, with control characters as spaces.
- A report that comes while a moderator's resend is waiting has no effect, so the resend goes ahead.
- Deliveries, scores and suspensions from before the status `refused` stay as they were saved, whatever the relay had said. A build from before it still scores every permanent refusal, and can't show a refused delivery, so stop any that's running when you upgrade.
- Returned mail is kept for good, though an operator may delete any whose effect isn't `bounced` or `returned`.
- An operator can't delete a delivery or adjust a score by hand in SQL, since the database refuses it. For the same reason, a build from before the migration `add_reviewed_attempt` still delivers posts, but its reviews and reinstatements get 500.
- If the server dies during an attempt, or loses its database for more than a few seconds, that delivery goes to review, even if the message hadn't been handed over yet.
