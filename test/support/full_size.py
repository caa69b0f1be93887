"""Runs the server that's named on the command line, for test/full_size.sh."""
import contextlib
import http.client
import json
import pathlib
import re
import socket
import subprocess
import sys
import tempfile
import time
import uuid

PLAIN_ALIASES = 32 * 64
ADMIN = {"email": "admin@example.com", "password": "a-long-test-password"}


class Client:
    def __init__(self, port):
        self.connection = http.client.HTTPConnection("127.0.0.1", port, timeout=30)
        self.headers = {"Content-Type": "application/json", "Origin": f"http://127.0.0.1:{port}"}

    def call(self, name, expect=(200, 204), **arguments):
        headers = {**self.headers, "Idempotency-Key": str(uuid.uuid4())}
        self.connection.request("POST", f"/_calls/{name}", json.dumps(arguments), headers)
        reply = self.connection.getresponse()
        body = reply.read()
        assert reply.status in expect, (name, reply.status, body[:200])
        if cookies := reply.headers.get_all("Set-Cookie"):
            self.headers["Cookie"] = "; ".join(cookie.split(";")[0] for cookie in cookies)
        return json.loads(body) if body else None


def invited(admin, name, log):
    """Returns a new member, who follows the link that the server prints in place of a mail."""
    account = {"email": f"{name}@example.com", "password": ADMIN["password"]}
    start, deadline = len(log.read_text()), time.monotonic() + 30
    admin.call("people/invite", emails=account["email"])
    while not (link := re.search(r'/reset#(\w+)"', log.read_text()[start:])):
        assert time.monotonic() < deadline, "no invitation was printed"
        time.sleep(0.05)

    member = Client(admin.connection.port)
    member.call("reset/set_password", code=link[1], password=account["password"])
    member.call("account/sign_in", **account)
    return member


def check_longest_post(client):
    title, text = "🎭" * 140, "🎭" * 5000
    thread = client.call("posting/start", title=title, topic="pay", text=text)
    assert client.call("discussion/read", id=thread)["posts"][0]["body"] == {"words": text}
    client.call("posting/start", expect=(400,), title=title, topic="pay", text=text + "!")


def check_many_threads(clients):
    for number in range(PLAIN_ALIASES):
        client = clients[number % len(clients)]
        client.call("posting/start", title=f"Thread #{number}.", topic="pay", text="Café " * 1000)

    names = {mine["mask"]["name"] for client in clients for mine in client.call("my_masks/list")}
    assert len(names) == PLAIN_ALIASES + 1
    assert sum(name.endswith(" 2") for name in names) == 1

    began = time.monotonic()
    found = client.call("threads/list", topic=None, search="cafe #77.", order="active", page=1)
    assert [thread["title"] for thread in found["threads"]] == ["Thread #77."]
    print(f"Searching 12 MB of posts took {time.monotonic() - began:.2f} s.")


def check_flood_of_posts(flooder, reader):
    for _ in range(7000):
        reply = flooder.call(
            "posting/reply", expect=(200, 403), thread=1, reply_to=None, text="🎭" * 5000
        )
        if "kind" in reply:
            break

    for search in ["", "🎭"]:
        found = reader.call("threads/list", topic=None, search=search, order="newest", page=999)
        assert found["threads"][-1]["id"] == 1
    assert reader.call("my_masks/list")
    assert len(reader.call("discussion/read", id=1)["posts"]) > 100


def check_flood_of_reports(flooder, moderator):
    for thread in range(1, PLAIN_ALIASES):
        flooder.call("reports/send", expect=(200, 403), id=[thread, 1], ground="attack")
    assert 10 < len(moderator.call("desk/waiting")) <= 100


def check_crowded_thread(writers, reader):
    text = "🎭" * 5000
    thread = writers[0].call("posting/start", title="Crowded", topic="pay", text=text)
    for writer in writers:
        for _ in range(200):
            reply = writer.call(
                "posting/reply", expect=(200, 403), thread=thread, reply_to=None, text=text
            )
            if "kind" in reply:
                break

    for search, first in [("zebra", []), ("", [thread]), ("crowded 🎭", [thread])]:
        found = reader.call("threads/list", topic=None, search=search, order="newest", page=1)
        assert [summary["id"] for summary in found["threads"][:1]] == first
    assert len(reader.call("discussion/read", id=thread)["posts"]) == 1000
    assert writers[0].call("my_masks/list")[0]["my_posts"] == 200
    return thread


def check_longest_answers(thread, starter, holder, admin):
    """The thread is full, and the holder has reached the daily limit."""
    account = next(it for it in admin.call("people/list") if it["email"] == "flooder@example.com")
    admin.call("people/set_office", id=account["id"], office="🎭" * 60)
    starter.call("asking/ask", thread=thread)
    text = "🦓" * 5000
    holder.call("answering/answer", expect=(400,), thread=thread, text=text + "!")
    for _ in range(20):
        holder.call("answering/answer", thread=thread, text=text)
    refusal = holder.call("answering/answer", expect=(403,), thread=thread, text=text)
    assert refusal["message"] == "This thread has 20 answers already."
    admin.call("moderation/set_answer_hidden", id=[thread, 1], is_hidden=True)
    holder.call("answering/answer", thread=thread, text=text)
    admin.call("moderation/set_answer_hidden", id=[thread, 1], is_hidden=False)

    shown = starter.call("discussion/read", id=thread)
    assert len(shown["posts"]) == 1000
    assert [answer["signed"]["text"] for answer in shown["answers"]] == [text] * 21
    for search in ["", "🎭 🦓"]:
        found = admin.call(
            "threads/list", topic=None, search=search, order="active", page=1, status="answered"
        )
        assert [summary["id"] for summary in found["threads"]] == [thread]
    assert starter.call("my_masks/list")[0]["has_unread_answer"]
    for name in ["asking/mark_read", "asking/resolve"]:
        starter.call(name, thread=thread, on_screen=list(range(1, 22)))
    assert not starter.call("nav/summary")["has_unread_answer"]


def bodies(reader, thread):
    return [post["body"] for post in reader.call("discussion/read", id=thread)["posts"]]


def check_longest_branch(writers, moderator):
    """It takes five writers' daily limits."""
    text = "🎭" * 5000
    thread = writers[0].call("posting/start", title="A chain", topic="pay", text=text)
    for number in range(1, 1000):
        writers[number % 5].call("posting/reply", thread=thread, reply_to=number, text=text)

    counted = list(range(2, 1001))
    moderator.call(
        "moderation/hide_with_replies", expect=(400,), id=[thread, 2], counted=counted[:-1]
    )
    assert bodies(moderator, thread) == [{"words": text}] * 1000

    began = time.monotonic()
    moderator.call("moderation/hide_with_replies", id=[thread, 2], counted=counted)
    assert bodies(writers[0], thread) == [{"words": text}] + ["hidden"] * 999
    took = time.monotonic() - began
    print(f"Hiding 999 of the longest posts took {took:.2f} s.")
    assert took < 10
    return thread


def check_branch_after_restart(thread, reader):
    assert bodies(reader, thread)[1:] == ["hidden"] * 999
    assert reader.call("posting/reply", thread=thread, reply_to=None, text="Hi.") == [thread, 1001]


def check_closing(writer, name):
    """The writer has a diary of nearly 200 aliases."""
    writer.call("closing/close", password=ADMIN["password"])
    writer.call("my_masks/list", expect=(401,))
    check_stays_closed(writer.connection.port, name)


def check_stays_closed(port, name):
    account = {"email": f"{name}@example.com", "password": ADMIN["password"]}
    Client(port).call("account/sign_in", expect=(403,), **account)


def free_port():
    with socket.socket() as probe:
        probe.bind(("127.0.0.1", 0))
        return probe.getsockname()[1]


@contextlib.contextmanager
def running_server(folder, log):
    """Gives the admin, signed in."""
    port = free_port()
    settings = {
        "PORT": str(port),
        "DATA": f"{folder}/data",
        "ADMIN_EMAIL": ADMIN["email"],
        "ADMIN_PASSWORD": ADMIN["password"],
        "SMTP": "log",
    }
    with log.open("w") as errors, subprocess.Popen(
        [sys.argv[1]], env=settings, stdout=subprocess.PIPE, stderr=errors
    ) as server:
        try:
            assert server.stdout.readline().startswith(b"ready")
            admin = Client(port)
            admin.call("account/sign_in", **ADMIN)
            yield admin
        except Exception:
            print(log.read_text()[-4000:], file=sys.stderr)
            raise
        finally:
            server.terminate()


with tempfile.TemporaryDirectory() as folder:
    log = pathlib.Path(folder, "log")
    with running_server(folder, log) as admin:
        check_longest_post(admin)
        writers = [invited(admin, f"writer{i}", log) for i in range(10)]
        check_many_threads([admin] + writers)
        check_closing(writers[0], "writer0")
        flooder = invited(admin, "flooder", log)
        check_flood_of_posts(flooder, admin)
        check_flood_of_reports(flooder, admin)
        crowd = [invited(admin, f"crowd{i}", log) for i in range(35)]
        check_longest_answers(check_crowded_thread(crowd, admin), crowd[0], flooder, admin)
        chain = check_longest_branch([invited(admin, f"chain{i}", log) for i in range(5)], admin)

    with running_server(folder, log) as admin:
        check_branch_after_restart(chain, admin)
        check_stays_closed(admin.connection.port, "writer0")
