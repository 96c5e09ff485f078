#!/usr/bin/env python3
# Runs two copies of the built server on one database, with a real SMTP relay beside them. It's given
# the program's path in PROGRAM, some free ports from PORT, and an empty database in DATABASE_URL.
import collections
import concurrent.futures
import http.client
import json
import os
import socket
import socketserver
import subprocess
import threading
import time
import urllib.parse

PORT = int(os.environ["PORT"])
RELAY_PORT = PORT + 2
INBOUND_TOKEN = "the-mail-servers-token-for-tests"
PASSWORD = "a password for tests"
MAX_POST = 10 << 20
MAX_RETURN = 12 << 20

attempts = []  # Each is a list of recipients, and the size of the message if all of it arrived.
return_addresses = collections.defaultdict(list)  # Each recipient's, in order of their attempts.


class Relay(socketserver.StreamRequestHandler):
    """Treats a recipient by the start of their address: full, gone, flaky or anything else."""

    final_reply = "250 queued"

    def reply(self, text):
        self.wfile.write(text.encode() + b"\r\n")

    def handle(self):
        recipients = []
        self.reply("220 relay.example")
        for line in self.rfile:
            if line.startswith(b"MAIL"):
                sender = line.decode().split("<")[1].split(">")[0]
                self.reply("250 ok")
            elif line.startswith(b"RCPT"):
                recipients.append(line.decode().split("<")[1].split(">")[0])
                return_addresses[recipients[-1]].append(sender)
                refusal = {"full": "452 4.2.2 full", "gone": "550 5.1.1 gone"}.get(recipients[-1][:4])
                if refusal:
                    attempts.append((recipients, None))
                self.reply(refusal or "250 ok")
            elif line.startswith(b"DATA"):
                self.reply("354 go on")
                message = bytearray()
                while not message.endswith(b"\r\n.\r\n"):
                    chunk = self.rfile.read1()
                    if not chunk:
                        return
                    message += chunk
                attempts.append((recipients, len(message)))
                if recipients[0].startswith("flaky"):
                    return
                self.reply(self.final_reply)
            elif line.startswith(b"QUIT"):
                return
            else:
                self.reply("250 ok")


class RelayServer(socketserver.ThreadingTCPServer):
    allow_reuse_address = daemon_threads = True
    request_queue_size = 64


def settings_for(port):
    return {
        **os.environ, "PORT": str(port), "SMTP": f"127.0.0.1:{RELAY_PORT}", "INBOUND_TOKEN": INBOUND_TOKEN,
        "LIST_ADDRESS": "talk@lists.example", "BOUNCE_THRESHOLD": "1",
        "ADMIN_NAME": "admin", "ADMIN_PASSWORD": PASSWORD,
    }


def start(port):
    return subprocess.Popen([os.environ["PROGRAM"]], env=settings_for(port))


def wait_until(condition):
    deadline = time.monotonic() + 90
    while not condition():
        assert time.monotonic() < deadline, "it took too long"
        time.sleep(0.1)


def is_listening(port):
    with socket.socket() as probe:
        return probe.connect_ex(("127.0.0.1", port)) == 0


def call(method, path, body=None, token=None, status=200, port=PORT):
    """Sends bytes as a mail and anything else as JSON. Returns the reply's JSON, or else its bytes."""
    is_mail = isinstance(body, bytes)
    headers = {"Content-Type": "message/rfc822" if is_mail else "application/json"}
    if token:
        headers["Authorization"] = f"Bearer {token}"
    connection = http.client.HTTPConnection("127.0.0.1", port, timeout=60)
    connection.request(method, path, body if is_mail or body is None else json.dumps(body), headers)
    response = connection.getresponse()
    content = response.read()
    connection.close()
    assert response.status == status, (method, path, response.status, content[:200])
    return json.loads(content) if "json" in response.getheader("Content-Type", "") else content


def hand_in(mail):
    return call("POST", "/inbound", b"From: zoe@example.org\n" + mail, INBOUND_TOKEN, 201)["id"]


def hand_back(to, mail, status=201, port=PORT):
    return call("POST", "/returns?to=" + urllib.parse.quote(to), mail, INBOUND_TOKEN, status, port)


def report_of(status):
    """Returns the start of a report, which ends with its first recipient's Status."""
    return (b"Content-Type: multipart/report; boundary=rep\n\n--rep\nContent-Type: message/delivery-status\n\n"
            b"Reporting-MTA: dns; relay.example\n\nFinal-Recipient: rfc822; ann@example.com\n"
            b"Action: failed\nStatus: " + status + b"\n")


def list_all(path, token):
    page = call("GET", path, token=token)
    items = page["items"]
    while page.get("next"):
        page = call("GET", f"{path}&after={page['next']}", token=token)
        items += page["items"]
    return items


def deliver(post, token):
    """Approves a post, and counts its deliveries by status once each has had an answer."""
    path = f"/deliveries?post_id={post}"
    call("POST", f"/posts/{post}/approve", token=token)
    wait_until(lambda: all(each.get("last_answer") for each in list_all(path, token)))
    return collections.Counter(each["status"] for each in list_all(path, token))


def test_bad_settings():
    """Each stops the server, which names it. None means that it isn't set."""
    for name, value in [
        ("INBOUND_TOKEN", "x" * 15), ("INBOUND_TOKEN", None), ("LIST_ADDRESS", None), ("BOUNCE_THRESHOLD", "0"),
    ]:
        settings = {**settings_for(PORT), name: value}
        if value is None:
            del settings[name]
        stopped = subprocess.run([os.environ["PROGRAM"]], env=settings, capture_output=True, text=True, timeout=60)
        assert stopped.returncode == 2 and name in stopped.stderr, (name, stopped)


def test_post_that_is_too_large(token):
    call("POST", "/inbound", b"From: zoe@example.org\n\n".ljust(MAX_POST + 1, b"x"), INBOUND_TOKEN, 413)
    assert call("GET", "/posts", token=token)["items"] == []


def test_largest_posts(token):
    call("POST", "/subscribers", {"address": "first@example.com"}, token, 201)
    room = MAX_POST - len(b"From: zoe@example.org\n")
    parts = b"Content-Type: multipart/mixed; boundary=b\n\n" + (b"--b\n\n" + b"x" * 1000 + b"\n") * 9990
    for begin, filler in [
        (b"\n", b"x" * 75 + b"\n"),
        (b"\n", b"\n"),  # This doubles in size, since each line gains a CR.
        (b"\n", b"\x01"),  # This is one line, and six times as large in JSON.
        (b"Content-Type: text/plain; charset=windows-1252\nSubject: " + b"\x80" * 1_000_000 + b"\n\n", b"x"),
        (parts + b"--b--\n", b"x"),
        (b"Content-Type: message/rfc822\n\n" * 98 + b"\n", b"x" * 75 + b"\n"),
        (b"X-Padding: " + b"x" * 100_000 + b"\n\n", b"Hi\nbegin 644 a\n#86)C\n`\nend\n"),
    ]:
        post = hand_in((begin + filler * (room // len(filler) + 1))[:room])
        assert call("GET", f"/posts/{post}", token=token)["status"] == "held"
        size = len(call("GET", f"/posts/{post}/message", token=token))
        assert deliver(post, token) == {"accepted": 1}
        assert attempts[-1][1] > size >= MAX_POST

    # A stranger's huge subjects mustn't swamp the moderators' list.
    assert len(json.dumps(call("GET", "/posts", token=token))) < 10_000


def test_costliest_posts(token):
    """These are the slowest to check. Each is held and can be opened, or else gets 422."""
    forwarded = b"Content-Type: message/rfc822\nContent-Transfer-Encoding: quoted-printable\n\n"
    part = b"--b\nContent-Type: text/plain" + b"; charset=a" * 80_000 + b"\n\nx\n"
    for begin, filler, status in [
        (forwarded * 4 + b"\n", b"\n", 201),
        (forwarded * 100 + b"\n", b"\n", 422),
        (b"Content-Type: multipart/mixed; boundary=b\n\n" + part * 11 + b"--b--\n", b"x", 201),
        (b"Content-Transfer-Encoding: base64\n\n", b"eHh4", 201),
        (b"Content-Type: text/plain; charset=gb2312\n\n", b"\xbd\xf1", 422),
        (b"Subject: " + b"\x80" * 1_000_000 + b"\n\n", b"x", 422),
        (b"Content-Transfer-Encoding: x-uuencode\n\nbegin 644 a\n", b"M\n", 422),
    ]:
        mail = (b"From: zoe@example.org\n" + begin + filler * (MAX_POST // len(filler)))[:MAX_POST]
        reply = call("POST", "/inbound", mail, INBOUND_TOKEN, status)
        if status == 201:
            assert call("GET", f"/posts/{reply['id']}", token=token)["content"]["text"]


def test_largest_returns(token):
    """Each of the largest posts comes back."""
    report = report_of(b"5.7.1")
    enclosing = report + b"\n--rep\nContent-Type: message/rfc822\n\n"
    mails = [
        (enclosing + b"Content-Type: message/rfc822\n\n" * 200, b"x" * 75 + b"\n"),
        (enclosing + b"Content-Type: multipart/mixed; boundary=b\n\n", b"--b\n\n"),
        (report, b"--rep\n\n"),
        (report, b"a:\n"),
        (report, b"stray line\n"),
        (report + b"Diagnostic-Code: smtp; ", b"\x00\x80"),
        (report_of(b"5.0.0") + b"Diagnostic-Code: smtp; 550 ", b"."),
    ]
    for to, (begin, filler) in zip(return_addresses["first@example.com"], mails, strict=True):
        mail = (begin + filler * (MAX_RETURN // len(filler)))[:MAX_RETURN]
        kept = hand_back(to, mail)
        assert kept["effect"] == "returned" and hand_back(to, mail, 200) == kept, kept
        assert call("GET", f"/returns/{kept['id']}/message", token=token) == mail

    for filler in [b"\n", b"\xff", b"a:\n"]:
        assert hand_back(to, filler * (MAX_RETURN // len(filler)))["effect"] == "unread"
    comments = report_of(b"(" * MAX_RETURN)[:MAX_RETURN]
    assert hand_back(to, comments)["effect"] == "unread"
    hand_back(to, b"x" * (MAX_RETURN + 1), 413)

    # A subscriber's huge reports mustn't swamp the moderators' list.
    assert len(json.dumps(call("GET", "/deliveries?status=returned", token=token))) < 10_000


def test_hundreds_of_subscribers(token):
    for kind, count in [("fine", 469), ("full", 10), ("gone", 10), ("flaky", 10)]:
        for number in range(count):
            call("POST", "/subscribers", {"address": f"{kind}{number}@example.com"}, token, 201)

    attempts.clear()
    statuses = deliver(hand_in(b"Subject: Lunch\n\nAt noon."), token)
    assert statuses == {"accepted": 470, "waiting": 10, "bounced": 10, "in_review": 10}, statuses
    assert all(len(recipients) == 1 for recipients, _ in attempts)
    assert len({recipients[0] for recipients, _ in attempts}) == len(attempts) == 500
    suspended = list_all("/subscribers?status=suspended", token)
    assert [each["address"][:4] for each in suspended] == ["gone"] * 10

    statuses = deliver(hand_in(b"Subject: Dinner\n\nAt six."), token)
    assert statuses == {"accepted": 470, "waiting": 10, "in_review": 10}, statuses
    assert len(attempts) == 990


def test_posts_that_are_refused(token):
    """The threshold is 1, so one wrong point would suspend someone."""
    active = list_all("/subscribers?status=active", token)
    for number, reply in enumerate(["554 5.7.1 Relay access denied", "552 5.3.4 too big", "550 spam"]):
        Relay.final_reply = reply
        post = hand_in(b"Subject: Refused %d\n\nHello." % number)
        statuses = deliver(post, token)
        assert statuses == {"refused": 470, "waiting": 10, "in_review": 10}, statuses
    assert list_all("/subscribers?status=active", token) == active
    assert len(list_all("/deliveries?status=refused", token)) == 3 * 470

    Relay.final_reply = "250 queued"
    attempts.clear()
    for each in list_all(f"/deliveries?post_id={post}&status=refused", token):
        call("POST", f"/deliveries/{each['id']}/review", {"decision": "resend", "attempts": 1}, token)
    wait_until(lambda: len(list_all(f"/deliveries?post_id={post}&status=accepted", token)) == 470)
    copies = [recipients[0] for recipients, size in attempts if size]
    assert len(set(copies)) == len(copies) == 470


def test_resending_posts(token):
    """Two moderators resend each post that's still refused, at once, and one through each server."""
    call("POST", "/moderators", {"name": "other", "password": PASSWORD}, token, 201)
    other = call("POST", "/login", {"name": "other", "password": PASSWORD})["token"]
    posts = sorted({each["post_id"] for each in list_all("/deliveries?status=refused", token)})
    assert len(posts) == 2
    together = threading.Barrier(2)

    def resend(post, caller, port):
        together.wait()
        return call("POST", f"/posts/{post}/resend", token=caller, port=port)["resent"]

    for post in posts:
        attempts.clear()
        with concurrent.futures.ThreadPoolExecutor(2) as pool:
            assert sum(pool.map(resend, [post, post], [token, other], [PORT, PORT + 1])) == 470
        path = f"/deliveries?post_id={post}"
        wait_until(lambda: len(list_all(f"{path}&status=accepted", token)) == 470)
        ended = collections.Counter((each["status"], each["attempts"]) for each in list_all(path, token))
        assert ended == {("accepted", 2): 470, ("waiting", 1): 10, ("in_review", 1): 10}, ended
        copies = [recipients[0] for recipients, size in attempts if size]
        assert len(set(copies)) == len(copies) == 470


def test_hundreds_of_reports(token):
    """Two reports on one copy for each of 469 subscribers come at once, one to each server."""
    addresses = [return_addresses[f"fine{number}@example.com"][0] for number in range(469)]
    assert len(set(addresses)) == 469
    with concurrent.futures.ThreadPoolExecutor(8) as pool:
        replies = [pool.submit(hand_back, to, report_of(status), port=port)
                   for to in addresses for status, port in [(b"5.1.1", PORT), (b"5.2.2", PORT + 1)]]
    assert collections.Counter(reply.result()["effect"] for reply in replies) == {"bounced": 469, "none": 469}
    assert len(list_all("/returns?effect=bounced", token)) == 469
    assert [each["bounce_score"] for each in list_all("/subscribers?status=suspended", token)] == [1] * 479


test_bad_settings()
threading.Thread(target=RelayServer(("127.0.0.1", RELAY_PORT), Relay).serve_forever, daemon=True).start()
servers = [start(PORT), start(PORT + 1)]
try:
    wait_until(lambda: is_listening(PORT) and is_listening(PORT + 1))
    session = call("POST", "/login", {"name": "admin", "password": PASSWORD})["token"]
    test_post_that_is_too_large(session)
    test_largest_posts(session)
    test_costliest_posts(session)
    test_largest_returns(session)
    test_hundreds_of_subscribers(session)
    test_posts_that_are_refused(session)
    test_resending_posts(session)
    test_hundreds_of_reports(session)
finally:
    for server in servers:
        server.kill()
        server.wait()
