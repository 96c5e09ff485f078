# Moderated List Bounce Keeper

An HTTP service on Postgres that runs one moderated mailing list. It holds each incoming post for approval, and sends an approved one to each subscriber separately. What happens next depends on the relay's answer:

| The relay | The delivery becomes | The subscriber |
|-|-|-|
| accepts it | `accepted` | |
| defers it, or can't be reached | `waiting`, for 5 minutes and then twice as long each time. After 11 tries it's `given_up` | |
| refuses the subscriber's mailbox for good | `bounced` | gets a point, and is `suspended` at the threshold |
| refuses it for good for any other reason | `refused`, until a moderator resends it | |
| may have it, but never answers | `in_review`, until a moderator decides | |

A delivery is `sending` during an attempt, and `skipped` if its subscriber is no longer active when its turn comes. A report that comes back by mail can later make it `bounced` or `returned`. NOTES.md has the finer rules.

## Posts that get 422

Mail programs differ in how they read some mail, so a subscriber could see words that the moderator wasn't shown. A mail gets 422, and isn't held, if it, a part of it or a mail that it forwards has any of these:

| `code` | What it has |
|-|-|
| `uuencoded_text` | Text, HTML or a forwarded mail that's marked as uuencoded |
| `unclear_charset` | Text or HTML that names two different charsets, or begins with a UTF-16 byte order mark without naming UTF-16 as its charset |
| `space_before_colon` | A header line with a space or a tab between its name and its colon |
| `encoded_boundary` | A boundary that's written as an encoded word, such as `=?utf-8?q?c?=` |

The first two don't apply to an attached file, which may be in any charset. A mail also gets 422 if its structure is damaged, it repeats certain headers, or it isn't from exactly one address, as NOTES.md says.

**Mail programs may still differ in other ways,** so these rules can't promise that everyone reads what the moderator did. `GET /posts/:id/message` has the bytes that are sent.

### Long lines

SMTP limits a line to **998 bytes**. A longer one is folded: it gains a break, and a space if it has none to break at. That's only done where it's sure to keep every character:

- ASCII or UTF-8 in 7bit or 8bit, if its part names either of those or no charset.
- Text in 7bit or 8bit that's labeled ISO-8859, Windows-125x or KOI8.
- A line of plain ASCII in a part that's labeled GB2312, GBK, GB18030, Big5, Shift_JIS, EUC-JP, EUC-KR or ISO-2022-JP.
- Anything in base64.
- A header in UTF-8, or in the ISO-8859, Windows-125x or KOI8 that its part names. If it has an encoded word, it needs a space to break at.

Any other line of over 998 bytes gets 422 with `line_too_long`, such as a long paragraph in GB2312, or any in quoted-printable. A mail also gets 422 if a break would change where a part ends, or how it's read. The author can send it again in UTF-8 or base64, or with shorter lines.

## Which refusals count

A permanent refusal only adds to a score if its codes say that it's about that subscriber's mailbox.

- A reply has a status code if the first word after its three digits is three numbers joined by dots, as in `550 5.1.1 User unknown`. In a reply of several lines, the first line decides. A code further on in the text means nothing.
- A refusal with a status code counts if that's exactly 5.1.1, 5.1.2, 5.1.3, 5.1.6, 5.1.10, 5.2.1, 5.2.2 or 5.4.4, whether it answers the recipient or comes later.
- A refusal with no status code counts if it's a 550, 551 or 553 that answers the recipient.

**Nothing is guessed from a reply's words,** so a relay that gives no status codes can still get everyone scored, with `550 relay not permitted`.

`GET /deliveries?status=refused` lists the refusals that didn't count. Once their cause is mended, resend their post, or resend one of them by the review route. Some 5xx replies are deferrals and not refusals: those that come before the recipient is named, and those that the mail library takes for passing trouble, such as `530 5.7.0` or `550 5.4.5`.

## Resending a post

`POST /posts/:id/resend` puts that post's **`refused` and `given_up` copies** back in the queue, and answers with how many, as in `{"resent": 504}`. Each is due at once with a fresh set of tries. It keeps its message, return address and count of attempts, and its `reviewed_by` shows the caller. The rest are left as they are, and aren't counted:

| A copy that's | Is left, because |
|-|-|
| For someone who has left, is suspended or is at the threshold | They can't be sent mail. Call again once they're reinstated |
| `in_review` | It may have arrived, so review it by itself |
| `waiting` or `sending` | It's still being tried |
| `accepted`, `confirmed` or `dropped` | The relay took it, or a moderator has settled it |
| `bounced`, `returned` or `skipped` | Those are final |

Someone who joined after the post was approved has no copy, and isn't given one.

## Mail that comes back

Most relays accept every copy, and mail a report later if it fails. So each copy's envelope sender is the bounce address with its delivery's own random tag, as in `talk+TAG@lists.example`. Your mail server hands whatever comes to such an address to `POST /returns?to=ADDRESS`. The tag alone picks the delivery. The mail is kept, with the first of these effects that fits:

| `effect` | When | What changes |
|-|-|-|
| `unmatched` | No delivery has that tag | Nothing |
| `unread` | It isn't a report | Nothing |
| `none` | Its Action isn't `failed`, or the delivery isn't `accepted`, `in_review`, `confirmed` or `dropped` | Nothing |
| `bounced` | Its Status is one of the eight codes above | The delivery is `bounced`. Its subscriber gets a point, unless they were reinstated after its last attempt began |
| `returned` | It's any other failure | The delivery is `returned` |

Both statuses are final, and the delivery's `last_answer` then gives the report's status and any Diagnostic-Code. While a delivery is `sending`, mail for it gets 409 and isn't kept. The same bytes to the same tag again get 200 with the first answer.

**Only standard reports count.** That's a `multipart/report` with a `message/delivery-status` part directly inside, whose first recipient has an `Action` and a `Status`. A comment in round brackets isn't part of either, so `5.1.1(bad mailbox)` is 5.1.1. If the Status is 5.0.0, the status code of a reply in an `smtp` Diagnostic-Code replaces it. A bounce in plain words is `unread`, whatever it says, so look through `GET /returns?effect=unread` now and then.

## Running it

Build it with `stet build`, which writes tmp/main. It needs Postgres 14 or later, and any number of copies can share the database.

| Setting | |
|-|-|
| `DATABASE_URL` | The database |
| `LIST_ADDRESS` | The address that people post to |
| `INBOUND_TOKEN` | The secret of the mail server that hands in posts, of at least 16 bytes |
| `SMTP` | The relay's HOST:PORT. It has to offer TLS, unless it's on this machine and needs no login |
| `SMTP_LOGIN` | user:password@HOST, if the relay needs it |
| `ADMIN_NAME`, `ADMIN_PASSWORD` | An admin, who adds and disables moderators. They're added at the start, unless that name has an account |
| `BOUNCE_THRESHOLD` | The score that suspends a subscriber. The default is 3 |
| `BOUNCE_ADDRESS` | Each copy's envelope sender, before its tag is added. The default is the list's address. To leave room for the tag, it can have up to 31 bytes before its @ and 221 in all, or the server won't start |
| `HOST`, `PORT`, `HOSTS` | Where it listens (127.0.0.1:8080), and the names that it answers to |

To try it on a development database, with each copy logged instead of sent:

    export LIST_ADDRESS=talk@lists.example SMTP=log INBOUND_TOKEN=[REDACTED]
    export ADMIN_NAME=admin ADMIN_PASSWORD=choose-a-password
    kit/bin/with-database tmp/main

Then, in another shell:

    token=$(curl -s 127.0.0.1:8080/login --json '{"name": "admin", "password": "choose-a-password"}' |
      sed 's/.*"token":"\([^"]*\)".*/\1/')
    curl 127.0.0.1:8080/subscribers --json '{"address": "ann@example.com"}' -H "Authorization: Bearer $token"
    printf 'From: zoe@example.org\nSubject: Lunch\n\nAt noon.\n' |
      curl --fail 127.0.0.1:8080/inbound --data-binary @- -H 'Content-Type: message/rfc822' \
        -H 'Authorization: Bearer [REDACTED]'
    curl -X POST 127.0.0.1:8080/posts/1/approve -H "Authorization: Bearer $token"
    curl 127.0.0.1:8080/deliveries -H "Authorization: Bearer $token"

In production, have your mail server pipe the list's mail to `/inbound` in the same way. It should bounce the mail after a 413 or a 422, and try again after any other failure.

Mail to the bounce address with a `+` and a tag has to go to `/returns` instead, or it would be held as a post. Pass the address that it was sent to, URL-encoded, and try again after any failure but a 413. With Postfix, for example:

    # main.cf
    recipient_delimiter = +
    transport_maps = regexp:/etc/postfix/list_returns
    list-returns_destination_recipient_limit = 1

    # /etc/postfix/list_returns
    /^talk\+.*@lists\.example$/  list-returns:

    # master.cf
    list-returns unix - n n - - pipe user=list argv=/usr/local/bin/list-return ${recipient}

That runs this script, which needs curl 7.87 or later. /etc/list/authorization holds the line `Authorization: Bearer [REDACTED]`.

    #!/bin/sh
    status=$(curl -s -o /dev/null -w '%{http_code}' 127.0.0.1:8080/returns --url-query "to=$1" \
      --data-binary @- -H 'Content-Type: message/rfc822' -H @/etc/list/authorization)
    case $status in 200 | 201) exit 0 ;; 413) exit 65 ;; *) exit 75 ;; esac

## If an admin's password is lost or stolen

Changing `ADMIN_PASSWORD` alone does nothing, since a restart never changes an account that exists. Add a new admin instead, who can disable any that came before them:

1. Restart with a new `ADMIN_PASSWORD`, and an `ADMIN_NAME` that no account has, not even a moderator's or a disabled one.
2. Log in with those, and find the old admin's `id` in `GET /moderators`. If you can't log in, the name may be taken, so try another.
3. Call `DELETE /moderators/:id`. Their sessions end and they can't log in, but their decisions still name them.
4. If the password was stolen, look at `GET /moderators` again, and disable any account that the thief may have added.

An admin gets 403 for disabling themselves or a later admin, so the newest can't be disabled. A disabled account stays so, even after a restart with its name.

## Routes

`POST /inbound` and `POST /returns` take the mail server's token, `/login` and `/healthz` are public, and the rest take a moderator's token. The lists of posts, subscribers, deliveries and returned mail come in pages of up to 100: pass a page's `next` as `?after=`.

| Route | |
|-|-|
| `POST /inbound` | Holds the raw mail in the body, of up to 10 MiB, unless it gets 422 |
| `GET /posts?status=` | The posts: `held`, `approved` or `rejected` |
| `GET /posts/:id`, `GET /posts/:id/message` | A post's text, HTML and attachments, or the whole message |
| `POST /posts/:id/approve`, `POST /posts/:id/reject` | Decides on a held post |
| `POST /posts/:id/resend` | Queues an approved post's `refused` and `given_up` copies again, and answers with `{"resent"}`. A held or rejected post gets 409 |
| `POST /subscribers` | Adds `{"address"}` |
| `GET /subscribers?status=&address=`, `GET /subscribers/:id` | Their scores and statuses: `active`, `suspended` or `unsubscribed` |
| `DELETE /subscribers/:id`, `POST /subscribers/:id/reinstate` | Unsubscribes someone, or makes them active again with a score of 0 |
| `GET /deliveries?status=&post_id=&subscriber_id=`, `GET /deliveries/:id` | Deliveries, with the relay's last answer or the report's. `?status=in_review` is the review queue |
| `POST /deliveries/:id/review` | Takes `{"decision", "attempts"}`. The decision is `confirm` (it arrived), `drop` or `resend`, and `attempts` is the count that the delivery shows. One that's `refused` or `given_up` only takes `resend` |
| `POST /returns?to=` | Keeps the raw mail in the body, of up to 12 MiB. Answers with its `id`, `received_at`, `effect` and any `delivery_id` |
| `GET /returns?effect=&delivery_id=`, `GET /returns/:id/message` | Lists returned mail, or downloads one as it came in |
| `POST /login`, `POST /logout`, `POST /password` | Take `{"name", "password"}`, nothing, and `{"old_password", "new_password"}` |
| `GET /moderators`, `POST /moderators`, `DELETE /moderators/:id` | Lists them. An admin also adds `{"name", "password"}`, or disables a moderator or an earlier admin |

## How sure it is

**Proved about sending:**
- Every attempt carries exactly one recipient.
- A copy holds its delivery's post, and is addressed to that delivery's subscriber. Its sender is made from the bounce address and that delivery's tag, which a later attempt doesn't change.
- Sending a copy hands the mail library that sender, that recipient and that message, once.
- An attempt only starts for someone who is active and below the threshold. Such a person's copy is never skipped.

**Proved about scores:**
- A permanent refusal is a bounce exactly when its codes say so, by the rule above.
- A bounce from the relay adds one point. No other answer changes a score, and nor does starting an attempt.
- A report that makes a delivery `bounced` adds one point for its subscriber, unless they were reinstated after its last attempt began. No other returned mail adds any.
- At each of those steps, an active subscriber is suspended exactly when their score has reached the threshold. Anyone else keeps their status.

**Proved about a delivery's status,** as an attempt, a report or a single review changes it:
- A copy that's `accepted`, `confirmed` or `dropped` is never sent again. Only a report can change it, to `bounced` or `returned`, and those two are final.
- An unknown outcome, or an attempt that was cut short, goes to review. Only a report or a moderator takes it out. A moderator's decision is saved as they made it, in their name.
- A `refused` copy stays so until a moderator resends it.
- Only a deferral or a moderator's resend leads to another attempt. The gaps grow, and the tries run out.
- A returned mail gets the effect that the table above gives. It only changes the delivery that was found for its tag, only if that effect is `bounced` or `returned`, and not when it's handed in again.

**Proved about resending a post:** a call only asks to resend the post that it names, once, and only if that's approved. The rest is only tested: which copies go, the count, and that they show the caller's name. So **it's only tested that this leaves a copy in review alone.** The database does stop it from queuing one that's accepted or final.

**Proved about the code:** only the functions that src/main.stet lists write to the list's tables. Only the courier, which is the background job, sends mail. Only the handler of `/inbound` calls the function that adds a post, and only that of `/posts/:id/resend` calls the one that resends a post.

**Where the proofs stop.** These parts of the rules above are only tested:
- Reading: finding the status code in a reply, telling whether the reply answers the recipient, and reading a report. The mail library is trusted to send a copy unchanged, and to read the relay's replies.
- Tags: writing one into an address, and finding its delivery again.
- Joining the steps: that each attempt sends its copy just once and saves that copy's answer, and that each route runs the right handler.
- SQL: the proofs see which row is asked for and which values are saved, but not what a statement does. Nothing is proved of the writes that hold, approve or reject a post, add its deliveries, keep a returned mail, set `last_answer`, or add, unsubscribe or reinstate someone.

**Checked on every attempt:** the post is read again, and nothing is sent unless it's approved.

**Checked by the database at each write,** whichever program makes it:
- A delivery can only be added for an approved post, and a decision on a post is final.
- A subscriber has one delivery of each post, and one attempt under way at a time. A delivery is never deleted, or moved to another post or subscriber.
- A delivery starts as `waiting`, and takes only the steps that the proved rules do. `bounced`, `returned` and `skipped` are final, and an attempt only goes back to `waiting` if it's counted as a deferral.
- A delivery only goes from `accepted`, `in_review`, `confirmed` or `dropped` to `bounced` or `returned` in the transaction that keeps a mail for it with that effect. That mail can't be changed or deleted.
- Otherwise a delivery only leaves `in_review`, `refused` or `given_up` by a write that names a moderator and its latest attempt.
- A tag belongs to one delivery, and never changes.
- A new admin is given a higher role than any before them.
- A score is the number of that subscriber's bounced deliveries, less those that were forgiven. Only a reinstatement forgives them or makes someone active again, and it has to name a moderator. A bounce by a report is forgiven at once exactly when there's been a reinstatement since its last attempt began.

The database doesn't know the threshold or what the relay or a report said, and can't tell whether the moderator who is named really asked.

**Only tested:** parsing mail and reports, what a moderator is shown of it, which posts get 422, that folding keeps every character, reading the settings, who may call each route or disable an account, and that the rules hold through races, crashes and outages.
- Five simulations try each of their single faults: a post that's accepted for one subscriber and bounces for another, a moderator's resend that's deferred and then retried, a refused copy that's resent and refused again, a post that's resent to two subscribers, and a report that's handed in twice. Faults in combination, and orders of tasks, are only sampled. The "Partly tested" rows of `stet test --thorough` are those samples.
- Generated histories of posts, retries, refusals, reviews, reports and reinstatements are compared with a plain model.
- Generated histories of admins who are added and disabled are compared with another, starting from an older build's accounts.
- Generated mails check that a moderator is shown each part, and that the relay gets the bytes that were held. They try each reason for a 422 in the table above inside parts and forwarded mails, and long lines in eleven charsets. They're read by the mail library, and not by real mail programs.
- Generated comments are put around a report's Action and Status.
- test/run.py runs two built servers with 500 subscribers, with posts that the relay refuses for all of them and two moderators then resend at once, with reports for nearly all of them, and with the largest posts and returned mails.
