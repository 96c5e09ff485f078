# Notes

## Open questions
- **Which permanent refusals are the subscriber's?** A 5xx counts as a bounce once the relay has been told the recipient, even if it's about the message, as with a spam filter. One that comes earlier, about our login or our sender, is treated as a deferral. But that doesn't keep the whole list from being suspended. Three posts over the relay's size limit (`552 5.3.4`) do it, and so do three while the relay refuses us at each recipient (`554 5.7.1 Relay access denied`). Those copies can't be resent, and each subscriber has to be reinstated singly. The alternative is to score only the codes for a bad mailbox, and treat the rest as deferrals.
- **Does a score ever fall?** The spec doesn't say so. An accepted delivery leaves it alone, and only a moderator clears it, by reinstating the subscriber.
- **May a moderator resend a delivery whose outcome is unknown?** The spec only forbids doing it automatically, so they may. If the first copy did arrive after all, the subscriber then has two, with the same Message-ID.
- **Should a moderator be shown a mail's every byte?** `GET /posts/:id` lists attachments without opening them, even text that some mail programs show in place of the body, such as `text/enriched`. It leaves out what's before a multipart's first part or after its last, as mail programs do. `GET /posts/:id/message` has all of it.
- **Is a repeated mail with no Message-ID and no Date a new post?** It's taken for the same one, so a weekly reminder from a script that sets neither is only held once. The alternative is to hold a second post whenever the mail server repeats such a mail.
- **Are bounces that come back later by mail scored?** No. The spec speaks only of the relay's answers.

## Rules that must always hold
1. Nobody is sent a post that a moderator hasn't approved.
2. Each copy is sent by itself, to exactly one recipient, who is that delivery's subscriber.
3. No subscriber has more than one accepted delivery of a post.
4. Only a permanent rejection raises my bounce score. A deferral never changes it, and only a moderator's reinstatement lowers it.
5. Once my score reaches the threshold I'm suspended, and nothing more is sent to me.
6. A copy that may have arrived is never sent again, unless a moderator asks for that.
7. A deferred copy is tried again, after a longer gap each time, until its tries run out.

## Other rules
- A post goes to those who are active when it's approved, and still are when their turn comes. Someone who joins or is reinstated later isn't sent what they missed.
- Anyone may post, subscriber or not. The From header is shown as the sender wrote it, and isn't verified.
- A mail that's handed in again, with the same Message-ID, From, Date, Subject, Content-Type and body, is the same post. The reply is then 200 and not 201.
- A mail gets 422 if its MIME structure is damaged, it repeats its Subject, Content-Type or Content-Transfer-Encoding, or it isn't from exactly one address. So does one with a part that has two boundaries, or two different values for either of those Content headers or for Content-Disposition.
- A post goes out as it came in, but without Bcc, requests for receipts, return paths and other lists' headers. It gains List-Id, List-Post and Precedence, and a Message-ID and a Date if it had none.
- A line of over 998 bytes is folded as the post comes in, so the moderator reads what's sent. It's broken before a space where it has one, and otherwise gains a space.
- A post's `text` and `html` have every version of its text, and that of any mail that it forwards. Each other part is listed in `attachments`.
- A post's `subject` and `sender_name` show their first 1,000 bytes, with control characters as spaces.
- A subscriber's address is ASCII, and two that differ only in case are the same. Adding one that's known gets 409, even if they have left, so reinstate them instead.
- A subscriber is sent one copy at a time, and posts may reach them out of order. Posts that are approved together reach them about two seconds apart. An attempt that has begun isn't stopped by unsubscribing.
- If the threshold is lowered, someone who is at or over it is suspended when their next delivery is due. Raising it reinstates nobody.
- A relay that's down uses up a try, as any deferral does. A moderator may resend a delivery that was given up, and any resend has a fresh set of tries.
- An operator can't delete a delivery or adjust a score by hand in SQL, since the database refuses it. For the same reason, a build from before the migration `add_reviewed_attempt` still delivers posts, but its reviews and reinstatements get 500.
- If the server dies during an attempt, or loses its database for more than a few seconds, that delivery goes to review, even if the message hadn't been handed over yet.
