"""Runs the built server and calls it, for the scripts here and in slow/."""
import http.client
import json
import os
import subprocess
import threading

ADMIN = "the-admin-token-of-this-script"
BATCH = 1000

_connections = threading.local()


class Server:
    """Runs $PROGRAM on $PORT during a `with`. Its data and its log go in the current folder."""

    def __enter__(self):
        self.start()
        return self

    def __exit__(self, *_):
        self.kill()

    def start(self):
        self.process = subprocess.Popen(
            [os.environ["PROGRAM"]],
            env={**os.environ, "ADMIN_TOKEN": ADMIN, "DATA": "data"},
            stdout=subprocess.PIPE,
            stderr=open("server.log", "a"),
        )
        assert self.process.stdout.readline(), "the server didn't start"

    def kill(self):
        self.process.kill()
        self.process.wait()

    def stop(self):
        self.process.terminate()
        assert self.process.wait(30) == 0, "the server didn't stop cleanly"


def reconnect():
    """Has this thread's next call use a new connection, since the server closes an idle one."""
    _connections.__dict__.pop("open", None)


os.register_at_fork(before=reconnect)


def send(token, method, path, body=None, headers={}):
    if not hasattr(_connections, "open"):
        _connections.open = http.client.HTTPConnection("127.0.0.1", int(os.environ["PORT"]), 600)
    _connections.open.request(method, path, body, {"Authorization": f"Bearer {token}", **headers})
    return _connections.open.getresponse()


def call(token, method, path, body=None, status=200):
    """Returns the reply's JSON. A body that's a dict is sent as JSON too."""
    if isinstance(body, dict):
        reply = send(token, method, path, json.dumps(body), {"Content-Type": "application/json"})
    else:
        reply = send(token, method, path, body)
    text = reply.read()
    assert reply.status == status, (method, path[:80], reply.status, text[:200])
    return json.loads(text)


def account(name, role, **site):
    """Makes an account, and returns its token."""
    return call(ADMIN, "POST", "/accounts", {"name": name, "role": role, **site}, 201)["token"]


def archive_at(site):
    """Registers a site, and returns the token of an archive there."""
    call(ADMIN, "POST", "/sites", {"name": site}, 201)
    return account(site, "archive", site=site)


def batches(items):
    return [items[at : at + BATCH] for at in range(0, len(items), BATCH)]
