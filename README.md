# Moderated List Bounce Keeper

This HTTP service runs one moderated mailing list, and keeps its data in Postgres. It holds each incoming post until a moderator approves it, and then sends every subscriber a separate copy through your mail relay. It tries a deferred copy again later, and suspends a subscriber whose mail keeps bouncing. If nobody knows whether a copy arrived, it asks a moderator instead of sending it again.

The main rules about who is sent a copy, when it's sent again and how bounces are scored are proved. Reading mail, the SQL statements, who may call each route, and surviving crashes are only tested. [What is proved and what is tested](#what-is-proved-and-what-is-tested) has the details. Read [Limits](#limits) before you run a real list.

## Send your first post

You need Stet, Postgres 14 or later, and curl 7.82 or later. In this folder, build the server and start it on a development database. With `SMTP=log`, it logs each copy instead of sending it.

    stet build
    export LIST_ADDRESS=talk@lists.example SMTP=log INBOUND_TOKEN=[REDACTED]
    export ADMIN_NAME=admin ADMIN_PASSWORD=choose-a-password
    kit/bin/with-database tmp/main

Once it prints `ready 8080`, run these commands in another shell:

    # Log in as a moderator, and subscribe Ann.
    token=$(curl -s 127.0.0.1:8080/login --json '{"name": "admin", "password": "choose-a-password"}' |
      sed 's/.*"token":"\([^"]*\)".*/\1/')
    moderator() { curl -s -w '\n' -H "Authorization: Bearer $token" "$@"; }
    moderator 127.0.0.1:8080/subscribers --json '{"address": "ann@example.com"}'

    # Hand in a post, as your mail server would.
    printf 'From: zoe@example.org\nSubject: Lunch\n\nAt noon.\n' |
      curl -s -w '\n' 127.0.0.1:8080/inbound --data-binary @- -H 'Content-Type: message/rfc822' \
        -H 'Authorization: Bearer [REDACTED]'

    # Approve it, and see what became of Ann's copy.
    moderator -X POST 127.0.0.1:8080/posts/1/approve
    sleep 2
    moderator 127.0.0.1:8080/deliveries

They print four replies, which show the new subscriber, the held post, the approved post and Ann's accepted copy. Your times and your moderator's id will differ.

    {"id":1,"address":"ann@example.com","status":"active","bounce_score":0}
    {"id":1,"status":"held","sender_name":"","sender_address":"zoe@example.org","subject":"Lunch","received_at":"2027-01-07T19:34:53.000004Z"}
    {"id":1,"status":"approved","sender_name":"","sender_address":"zoe@example.org","subject":"Lunch","received_at":"2027-01-07T19:34:53.000004Z","decided_by":"m06647feeaa8062218a8eca2159cbdd23","decided_at":"2027-01-07T19:34:53.027705Z"}
    {"items":[{"id":1,"post_id":1,"subscriber_id":1,"address":"ann@example.com","status":"accepted","attempts":1,"last_answer":"250 ","answered_at":"2027-01-07T19:34:53.056088Z"}]}

## What happens to each copy

A *delivery* is one subscriber's copy of one post. What becomes of it depends on the relay's answer:

| The relay | The delivery becomes | The subscriber |
|-|-|-|
| accepts it | `accepted` | |
| defers it, or can't be reached | `waiting`, for 5 minutes and then twice as long each time. After 11 tries it's `given_up` | |
| refuses the subscriber's mailbox for good | `bounced` | gets a point, and is `suspended` at the threshold |
| refuses it for good for any other reason | `refused`, until a moderator resends it | |
| may have it, but never answers | `in_review`, until a moderator decides | |

A delivery is `sending` during an attempt, and `skipped` if its subscriber is no longer active when its turn comes. A report that comes back by mail can later make it `bounced` or `returned`. NOTES.md has the finer rules.

## Running a real list

`stet build` writes the server to tmp/main, and any number of copies of it can share one database. It reads these settings from its environment. If one that it needs is missing or invalid, it says which and stops.

| Setting | What it is |
|-|-|
| `DATABASE_URL` | The database |
| `LIST_ADDRESS` | The address that people post to |
| `INBOUND_TOKEN` | The secret of the mail server that hands in posts, of at least 16 bytes |
| `SMTP` | The relay's HOST:PORT. It has to offer TLS, unless it's on this machine and needs no login |
| `SMTP_LOGIN` | user:password@HOST, if the relay needs it |
| `ADMIN_NAME`, `ADMIN_PASSWORD` | An admin, who adds and disables moderators. They're added at the start, unless that name has an account |
| `BOUNCE_THRESHOLD` | The score that suspends a subscriber. The default is 3 |
| `BOUNCE_ADDRESS` | Each copy's envelope sender, before its tag is added. The default is the list's address. To leave room for the tag, it can have up to 31 bytes before its @ and 221 in all, or the server won't start |
| `HOST`, `PORT`, `HOSTS` | Where it listens (127.0.0.1:8080), and the names that it answers to |

### Connecting your mail server

Have your mail server pipe the list's mail to `/inbound`, as the example above does. It should bounce the mail after a 413 or a 422, and try again after any other failure.

Mail to the bounce address with a `+` and a tag has to go to `/returns` instead, or it would be held as a post. Pass the address that it was sent to, URL-encoded, and try again after any failure but a 413. With Postfix, for example:

    # main.cf
    recipient_delimiter = +
    transport_maps = regexp:/etc/postfix/list_returns
    list-returns_destination_recipient_limit = 1

    # /etc/postfix/list_returns
    /^talk\+.*@lists\.example$/  list-returns:

    # master.cf
    list-returns unix - n n - - pipe user=list argv=/usr/local/bin/list-return ${recipient}

That runs this script, which needs curl 7.87 or later. /etc/list/authorization holds the line `Authorization: Bearer [REDACTED]`.

    #!/bin/sh
    status=$(curl -s -o /dev/null -w '%{http_code}' 127.0.0.1:8080/returns --url-query "to=$1" \
      --data-binary @- -H 'Content-Type: message/rfc822' -H @/etc/list/authorization)
    case $status in 200 | 201) exit 0 ;; 413) exit 65 ;; *) exit 75 ;; esac

### Upgrading

The server migrates its database as it starts. Stop any older build that's running when you upgrade, since it may go by older rules. One from before tags sends copies without them, and one from before the status `refused` scores every permanent refusal. Neither can show a delivery whose status it doesn't know, and one from before the migration `add_reviewed_attempt` answers a review or a reinstatement with 500.

### If an admin's password is lost or stolen

Changing `ADMIN_PASSWORD` alone does nothing, since a restart never changes an account that exists. Add a new admin instead, who can disable any that came before them:

1. Restart with a new `ADMIN_PASSWORD`, and an `ADMIN_NAME` that no account has, not even a moderator's or a disabled one.
2. Log in with those, and find the old admin's `id` in `GET /moderators`. If you can't log in, the name may be taken, so try another.
3. Call `DELETE /moderators/:id`. Their sessions end and they can't log in, but their decisions still name them.
4. If the password was stolen, look at `GET /moderators` again, and disable any account that the thief may have added.

An admin gets 403 for disabling themselves or a later admin, so the newest can't be disabled. A disabled account stays so, even after a restart with its name.

## Routes

`POST /inbound` and `POST /returns` take the mail server's token, `/login` and `/healthz` are public, and the rest take a moderator's token. The lists of posts, subscribers, deliveries and returned mail come in pages of up to 100: pass a page's `next` as `?after=`.

| Route | What it does |
|-|-|
| `POST /inbound` | Holds the raw mail in the body, of up to 10 MiB, unless it gets 422 |
| `GET /posts?status=` | The posts: `held`, `approved` or `rejected` |
| `GET /posts/:id`, `GET /posts/:id/message` | A post's text, HTML and attachments, or the whole message |
| `POST /posts/:id/approve`, `POST /posts/:id/reject` | Decides on a held post |
| `POST /posts/:id/resend` | Queues an approved post's `refused` and `given_up` copies again, and answers with `{"resent"}`. A held or rejected post gets 409 |
| `POST /subscribers` | Adds `{"address"}` |
| `GET /subscribers?status=&address=`, `GET /subscribers/:id` | Their scores and statuses: `active`, `suspended` or `unsubscribed` |
| `DELETE /subscribers/:id`, `POST /subscribers/:id/reinstate` | Unsubscribes someone, or makes them active again with a score of 0 |
| `GET /deliveries?status=&post_id=&subscriber_id=`, `GET /deliveries/:id` | Deliveries, with the relay's last answer or the report's. `?status=in_review` is the review queue |
| `POST /deliveries/:id/review` | Takes `{"decision", "attempts"}`. The decision is `confirm` (it arrived), `drop` or `resend`, and `attempts` is the count that the delivery shows. One that's `refused` or `given_up` only takes `resend` |
| `POST /returns?to=` | Keeps the raw mail in the body, of up to 12 MiB. Answers with its `id`, `received_at`, `effect` and any `delivery_id` |
| `GET /returns?effect=&delivery_id=`, `GET /returns/:id/message` | Lists returned mail, or downloads one as it came in |
| `POST /login`, `POST /logout`, `POST /password` | Take `{"name", "password"}`, nothing, and `{"old_password", "new_password"}` |
| `GET /moderators`, `POST /moderators`, `DELETE /moderators/:id` | Lists them. An admin also adds `{"name", "password"}`, or disables a moderator or an earlier admin |

## Resending a post

`POST /posts/:id/resend` puts that post's **`refused` and `given_up` copies** back in the queue, and answers with how many, as in `{"resent": 504}`. Each is due at once with a fresh set of tries. It keeps its message, return address and count of attempts, and its `reviewed_by` shows the caller. The rest are left as they are, and aren't counted:

| A copy that's | Is left, because |
|-|-|
| For someone who has left, is suspended or is at the threshold | They can't be sent mail until they're reinstated |
| `in_review` | It may have arrived, so review it by itself |
| `waiting` or `sending` | It's still being tried |
| `accepted`, `confirmed` or `dropped` | The relay took it, or a moderator has settled it |
| `bounced`, `returned` or `skipped` | Those are final |

Someone who joined after the post was approved has no copy, and isn't given one.

To send someone the copy that was left, reinstate them and then resend the post again. If you have lowered the threshold to their score, they may still be `active`, and reinstating them then gets 409 with `already_active`. These steps work:

1. Unsubscribe them, with `DELETE /subscribers/:id`.
2. Reinstate them, with `POST /subscribers/:id/reinstate`, which sets their score to 0.
3. Call `POST /posts/:id/resend` again.

## Which refusals count

A permanent refusal only adds to a score if its codes say that it's about that subscriber's mailbox.

- A reply has a status code if the first word after its three digits is three numbers joined by dots, as in `550 5.1.1 User unknown`. In a reply of several lines, the first line decides. A code further on in the text means nothing.
- A refusal with a status code counts if that's exactly 5.1.1, 5.1.2, 5.1.3, 5.1.6, 5.1.10, 5.2.1, 5.2.2 or 5.4.4, whether it answers the recipient or comes later.
- A refusal with no status code counts if it's a 550, 551 or 553 that answers the recipient.

Nothing is guessed from a reply's words.

`GET /deliveries?status=refused` lists the refusals that didn't count. Once their cause is mended, resend their post, or resend one of them by the review route. Some 5xx replies are deferrals and not refusals: those that come before the recipient is named, and those that the mail library takes for passing trouble, such as `530 5.7.0` or `550 5.4.5`.

## Mail that comes back

Most relays accept every copy, and mail a report later if it fails. So each copy's envelope sender is the bounce address with its delivery's own random tag, as in `talk+TAG@lists.example`. Your mail server hands whatever comes to such an address to `POST /returns?to=ADDRESS`. The tag alone picks the delivery. The mail is kept, with the first of these effects that fits:

| `effect` | When | What changes |
|-|-|-|
| `unmatched` | No delivery has that tag | Nothing |
| `unread` | It isn't a report | Nothing |
| `none` | Its Action isn't `failed`, or the delivery isn't `accepted`, `in_review`, `confirmed` or `dropped` | Nothing |
| `bounced` | Its Status is one of the eight codes above | The delivery is `bounced`. Its subscriber gets a point, unless they were reinstated after its last attempt began |
| `returned` | It's any other failure | The delivery is `returned` |

Both statuses are final, and the delivery's `last_answer` then gives the report's status and any Diagnostic-Code. While a delivery is `sending`, mail for it gets 409 and isn't kept. The same bytes to the same tag again get 200 with the first answer.

**Only standard reports count.** That's a `multipart/report` with a `message/delivery-status` part directly inside, whose first recipient has an `Action` and a `Status`. A comment in round brackets isn't part of either, so `5.1.1(bad mailbox)` is 5.1.1. If the Status is 5.0.0, the status code of a reply in an `smtp` Diagnostic-Code replaces it. A bounce in plain words is `unread`, whatever it says, so look through `GET /returns?effect=unread` now and then.

## Posts that get 422

Mail programs differ in how they read some mail, so a subscriber could see words that the moderator wasn't shown. A mail gets 422, and isn't held, if it, a part of it or a mail that it forwards has any of these:

| `code` | What it has |
|-|-|
| `uuencoded_text` | Text, HTML or a forwarded mail that's marked as uuencoded |
| `unclear_charset` | Text or HTML that names two different charsets, or begins with a UTF-16 byte order mark without naming UTF-16 as its charset |
| `space_before_colon` | A header line with a space or a tab between its name and its colon |
| `encoded_boundary` | A boundary that's written as an encoded word, such as `=?utf-8?q?c?=` |

The first two don't apply to an attached file, which may be in any charset. A mail also gets 422 if its structure is damaged, it repeats certain headers, or its From can't be read as one address, as NOTES.md says.

**Mail programs may still differ in other ways,** so these rules can't promise that everyone reads what the moderator did. `GET /posts/:id/message` has the bytes that are sent.

### Long lines

SMTP limits a line to **998 bytes**. A longer one is folded: it gains a break, and a space if it has none to break at. That's only done where it's sure to keep every character:

- ASCII or UTF-8 in 7bit or 8bit, if its part names either of those or no charset.
- Text in 7bit or 8bit that's labeled ISO-8859, Windows-125x or KOI8.
- A line of plain ASCII in a part that's labeled GB2312, GBK, GB18030, Big5, Shift_JIS, EUC-JP, EUC-KR or ISO-2022-JP.
- Anything in base64.
- A header in UTF-8, or in the ISO-8859, Windows-125x or KOI8 that its part names. If it has an encoded word, it needs a space to break at.

Any other line of over 998 bytes gets 422 with `line_too_long`, such as a long paragraph in GB2312, or any in quoted-printable. A mail also gets 422 if a break would change where a part ends, or how it's read. The author can send it again in UTF-8 or base64, or with shorter lines.

## Limits

**Some posts are changed, misread or dropped.**
- An attachment that's sent as `binary` is damaged with no warning, since each of its line ends becomes CR LF. The original isn't kept. One in base64 is unharmed.
- Folding changes an attachment too, unless it's in base64. A JSON file with a string of 1,200 bytes gains a break and a space, and is no longer JSON.
- A From with two addresses and no comma, such as `Ann <ann@a.example> Bob <bob@b.example>`, is taken. The moderator is shown only the last address, while a subscriber may see the first.
- Text outside a multipart's parts is sent, but isn't shown to the moderator.
- A post with a uuencoded attachment of millions of lines can be too large to open, so `GET /posts/:id` gets 507. It can still be downloaded or rejected.
- A repeated mail with no Message-ID and no Date is taken for the same post, even if the first was rejected. It gets 200, and nothing new is held.

**Some bounces are missed, and some are scored wrongly.**
- A relay that gives no status codes can get everyone suspended, with `550 relay not permitted`. `550 5.7.1: Relay denied` is scored too, because of its colon. Those copies are `bounced`, so they can't be resent.
- A bounce isn't scored if it's in plain words, if its status part is a `message/global-delivery-status`, or if it comes while a moderator's resend is waiting.
- A report with the Status 5.0.0 and a reply such as `550 No such user here` is `returned`. So a dead mailbox on a server with no status codes is never suspended by its reports.
- If only a line of one space separates a report's recipients, they're read as one. The second one's Diagnostic-Code can then cost the subscriber a point.

**Resending can't mend everything.**
- A copy that the relay accepts and then mails back can't be resent, even if the report's Status is 5.7.1.
- Resending a copy in review gives the subscriber two, if the first did arrive. If that resend is refused or given up, the copy can no longer be confirmed, and resending its post includes it.
- Resending a single copy to someone who has left gets 200, and the copy ends `skipped`. It can't be sent once they're reinstated.

**Running the list has some rough edges.**
- With `SMTP_LOGIN`, a relay that offers no STARTTLS or no usable login can look as if it said yes. The copy is `waiting`, its `last_answer` is the relay's `250` reply to EHLO, and the log gives no reason.
- A server sends eight copies at a time, so eight slow answers hold up the rest of the list, for up to ten minutes each.
- A moderator who is disabled by mistake, or forgets their password, needs a new name. No route enables an account or resets its password, and adding the name again gets 409.

## What is proved and what is tested

A proof covers every input, and a test covers only those that it tries. `stet prove --thorough` checks the proofs, and `stet test --thorough --scripts` runs the tests.

**These rules about sending are proved:**
- Every attempt carries exactly one recipient.
- A copy holds its delivery's post, and is addressed to that delivery's subscriber. Its sender is made from the bounce address and that delivery's tag, which a later attempt doesn't change.
- Sending a copy hands the mail library that sender, that recipient and that message, once.
- An attempt only starts for someone who is active and below the threshold. Such a person's copy is never skipped.

**These rules about scores are proved:**
- A permanent refusal is a bounce exactly when its codes say so, by the rules under [Which refusals count](#which-refusals-count).
- A bounce from the relay adds one point. No other answer changes a score, and nor does starting an attempt.
- A report that makes a delivery `bounced` adds one point for its subscriber, unless they were reinstated after its last attempt began. No other returned mail adds any.
- At each of those steps, an active subscriber is suspended exactly when their score has reached the threshold. Anyone else keeps their status.

**These rules about a delivery's status are proved,** as an attempt, a report or a single review changes it:
- A copy that's `accepted`, `confirmed` or `dropped` is never sent again. Only a report can change it, to `bounced` or `returned`, and those two are final.
- An unknown outcome, or an attempt that was cut short, goes to review. Only a report or a moderator takes it out. A moderator's decision is saved as they made it, in their name.
- A `refused` copy stays so until a moderator resends it.
- Only a deferral or a moderator's resend leads to another attempt. The gaps grow, and the tries run out.
- A returned mail gets the effect that the table under [Mail that comes back](#mail-that-comes-back) gives. It only changes the delivery that was found for its tag, only if that effect is `bounced` or `returned`, and not when it's handed in again.

**Resending a post is partly proved.** A call only asks to resend the post that it names, once, and only if that's approved. The rest is done in SQL, and is only tested: which copies go, the count, and that they show the caller's name. One test compares it with the proved step, for a copy in every status. So **it's only tested that this leaves a copy in review alone.** The database does stop it from queuing one that's accepted or final.

**The compiler checks which code may do what.** Only the functions that src/main.stet lists write to the list's tables. Only the courier, which is the background job, sends mail. Only the handler of `/inbound` calls the function that adds a post, and only that of `/posts/:id/resend` calls the one that resends a post.

**These parts of those rules are only tested:**
- No proof covers finding the status code in a reply, telling whether the reply answers the recipient, or reading a report. The mail library is trusted to send a copy unchanged, and to read the relay's replies.
- No proof covers writing a tag into an address, or finding its delivery again.
- It's only tested that each attempt sends its copy just once and saves that copy's answer, and that each route runs the right handler.
- The proofs see which row is asked for and which values are saved, but not what an SQL statement does. Nothing is proved of the writes that hold, approve or reject a post, add its deliveries, keep a returned mail, set `last_answer`, or add, unsubscribe or reinstate someone.

**Approval is checked on every attempt.** The post is read again, and nothing is sent unless it's approved.

**The database checks these rules at each write,** whichever program makes it:
- A delivery can only be added for an approved post, and a decision on a post is final.
- A subscriber has one delivery of each post, and one attempt under way at a time. A delivery is never deleted, or moved to another post or subscriber.
- A delivery starts as `waiting`, and takes only the steps that the proved rules do. `bounced`, `returned` and `skipped` are final, and an attempt only goes back to `waiting` if it's counted as a deferral.
- A delivery only goes from `accepted`, `in_review`, `confirmed` or `dropped` to `bounced` or `returned` in the transaction that keeps a mail for it with that effect. That mail can't be changed or deleted.
- Otherwise a delivery only leaves `in_review`, `refused` or `given_up` by a write that names a moderator and its latest attempt.
- A tag belongs to one delivery, and never changes.
- A new admin is given a higher role than any before them.
- A score is the number of that subscriber's bounced deliveries, less those that were forgiven. Only a reinstatement forgives them or makes someone active again, and it has to name a moderator. A bounce by a report is forgiven at once exactly when there's been a reinstatement since its last attempt began.

The database doesn't know the threshold or what the relay or a report said, and can't tell whether the moderator who is named really asked.

**Everything else is only tested.** That includes parsing mail and reports, what a moderator is shown of it, which posts get 422, that folding keeps every character, reading the settings, who may call each route or disable an account, and that the rules hold through races, crashes and outages.
- Five simulations try each of their single faults: a post that's accepted for one subscriber and bounces for another, a moderator's resend that's deferred and then retried, a refused copy that's resent and refused again, a post that's resent to two subscribers, and a report that's handed in twice. Faults in combination, and orders of tasks, are only sampled. The "Partly tested" rows of `stet test --thorough` are those samples.
- Generated histories of posts, retries, refusals, reviews, reports and reinstatements are compared with a plain model.
- Generated histories of admins who are added and disabled are compared with another, starting from an older build's accounts.
- Generated mails check that a moderator is shown each part, and that the relay gets the bytes that were held. They try each reason in the table under [Posts that get 422](#posts-that-get-422) inside parts and forwarded mails, and long lines in eleven charsets. They're read by the mail library, and not by real mail programs.
- Generated comments are put around a report's Action and Status.
- test/run.py runs two built servers with 500 subscribers, with posts that the relay refuses for all of them and two moderators then resend at once, with reports for nearly all of them, and with the largest posts and returned mails. It also starts one with bad settings.
