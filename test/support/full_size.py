"""Runs the server that's named on the command line, for test/full_size.sh."""
import http.client
import json
import socket
import subprocess
import sys
import tempfile
import time
import uuid

PLAIN_ALIASES = 32 * 64
ADMIN = {"email": "admin@example.com", "password": "a-long-test-password"}


class Client:
    def __init__(self, port):
        self.connection = http.client.HTTPConnection("127.0.0.1", port, timeout=30)
        self.headers = {"Content-Type": "application/json", "Origin": f"http://127.0.0.1:{port}"}

    def call(self, name, expect=(200, 204), **arguments):
        headers = {**self.headers, "Idempotency-Key": str(uuid.uuid4())}
        self.connection.request("POST", f"/_calls/{name}", json.dumps(arguments), headers)
        reply = self.connection.getresponse()
        body = reply.read()
        assert reply.status in expect, (name, reply.status, body[:200])
        if cookies := reply.headers.get_all("Set-Cookie"):
            self.headers["Cookie"] = "; ".join(cookie.split(";")[0] for cookie in cookies)
        return json.loads(body) if body else None


def check_longest_post(client):
    title, text = "🎭" * 140, "🎭" * 5000
    thread = client.call("posting/start", title=title, topic="pay", text=text)
    assert client.call("discussion/read", id=thread)["posts"][0]["body"] == {"words": text}
    client.call("posting/start", expect=(400,), title=title, topic="pay", text=text + "!")


def check_many_threads(client):
    for number in range(PLAIN_ALIASES):
        client.call("posting/start", title=f"Thread #{number}.", topic="pay", text="Café " * 1000)

    names = {mine["mask"]["name"] for mine in client.call("my_masks/list")}
    assert len(names) == PLAIN_ALIASES + 1
    assert sum(name.endswith(" 2") for name in names) == 1

    began = time.monotonic()
    found = client.call("threads/list", topic=None, search="cafe #77.", order="active", page=1)
    assert [thread["title"] for thread in found["threads"]] == ["Thread #77."]
    print(f"Searching 12 MB of posts took {time.monotonic() - began:.2f} s.")


def free_port():
    with socket.socket() as probe:
        probe.bind(("127.0.0.1", 0))
        return probe.getsockname()[1]


with tempfile.TemporaryDirectory() as folder:
    port = free_port()
    settings = {
        "PORT": str(port),
        "DATA": f"{folder}/data",
        "ADMIN_EMAIL": ADMIN["email"],
        "ADMIN_PASSWORD": ADMIN["password"],
    }
    with subprocess.Popen([sys.argv[1]], env=settings, stdout=subprocess.PIPE) as server:
        try:
            assert server.stdout.readline().startswith(b"ready")
            admin = Client(port)
            admin.call("account/sign_in", **ADMIN)
            check_longest_post(admin)
            check_many_threads(admin)
        finally:
            server.terminate()
