# Notes

## Open questions
- **Which permanent refusals are the subscriber's?** A 5xx counts as a bounce once the relay has been told the recipient, even if it's about the message, as with a spam filter. One that comes earlier, about our login or our sender, is treated as a deferral. Otherwise a wrong setting would suspend the whole list.
- **Does a score ever fall?** The spec doesn't say so. An accepted delivery leaves it alone, and only a moderator clears it, by reinstating the subscriber.
- **May a moderator resend a delivery whose outcome is unknown?** The spec only forbids doing it automatically, so they may. If the first copy did arrive after all, the subscriber then has two, with the same Message-ID.
- **Are bounces that come back later by mail scored?** No. The spec speaks only of the relay's answers.

## Rules that must always hold
1. Nobody is sent a post that a moderator hasn't approved.
2. Each copy is sent by itself, to exactly one recipient.
3. No subscriber has more than one accepted delivery of a post.
4. Only a permanent rejection raises my bounce score. A deferral never changes it.
5. Once my score reaches the threshold I'm suspended, and nothing more is sent to me.
6. A copy that may have arrived is never sent again, unless a moderator asks for that.
7. A deferred copy is tried again, after a longer gap each time, until its tries run out.
