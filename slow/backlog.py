#!/usr/bin/env python3
"""Holds as many files as one instrument may, with the longest names, and reads every list of them.

It needs about 20 GB of free space and 4 GB of memory. Usage: slow/backlog.py PROGRAM [PORT]
"""
import hashlib
import http.client
import json
import os
import subprocess
import sys
import tempfile
from multiprocessing import Pool

FILES = 1_000_000
BATCH = 1000
FILES_PER_DISK = 100_000
ADMIN = "the-admin-token-of-this-script"
PORT = sys.argv[2] if len(sys.argv) > 2 else "8099"
SHA256 = hashlib.sha256(b"x").hexdigest()


def connect():
    return http.client.HTTPConnection("127.0.0.1", int(PORT), 600)


def call(token, method, path, body=None, connection=None):
    connection = connection or connect()
    headers = {"Authorization": f"Bearer {token}"}
    if isinstance(body, dict):
        body, headers["Content-Type"] = json.dumps(body), "application/json"
    connection.request(method, path, body, headers)
    reply = connection.getresponse()
    text = reply.read()
    assert reply.status < 300, (method, path[:80], reply.status, text[:200])
    return json.loads(text)


def account(name, role, **site):
    return call(ADMIN, "POST", "/accounts", {"name": name, "role": role, **site})["token"]


def batch_from(first):
    return [f"{n:0200}" for n in range(first, first + BATCH)]


def upload(camera, first):
    connection = connect()
    for name in batch_from(first):
        call(camera, "PUT", f"/files/{name}?night=2027-01-06&sha256={SHA256}", b"x", connection)


def read_lists(waiting):
    assert call(ADMIN, "GET", f"/queue?limit={BATCH}")["total"] == waiting
    assert call(ADMIN, "GET", "/tonight")["clearable"]["files"] == FILES - waiting
    for status, count in [("waiting", waiting), ("clearable", FILES - waiting)]:
        assert len(call(ADMIN, "GET", f"/files?status={status}&limit={BATCH}")["files"]) == min(count, BATCH)
    print(f"read the lists with {waiting} files waiting", flush=True)


def read_goal(short, coming, transfers):
    goal = call(ADMIN, "GET", "/goal")
    to_send = short - coming
    assert (goal["short_bytes"], goal["coming"]["files"], goal["to_send"]["files"]) == (short, coming, to_send)
    assert (len(goal["files"]), goal["transfer_bytes"], goal["unmet_bytes"]) == (min(to_send, BATCH), transfers, 0)


def book_every_file(site):
    technician = account("technician", "technician")
    for first in range(0, FILES, BATCH):
        label = f"d{first // FILES_PER_DISK}"
        if first % FILES_PER_DISK == 0:
            call(technician, "POST", "/disks", {"label": label, "capacity_bytes": FILES_PER_DISK})
            call(technician, "POST", f"/disks/{label}/booking", {"trip": 0, "to": site})
        call(technician, "POST", f"/disks/{label}/files", {"trip": 0, "files": batch_from(first)})


def confirm_every_file(site):
    archive = account(site, "archive", site=site)
    for first in range(0, FILES, BATCH):
        lines = [{"name": name, "size": 1, "sha256": SHA256} for name in batch_from(first)]
        call(archive, "POST", "/receipts", {"files": lines})


def run():
    camera = account("camera", "instrument")
    with Pool(24) as pool:
        pool.starmap(upload, [(camera, first) for first in range(0, FILES, BATCH)], 1)
    read_lists(waiting=FILES)

    # Every file has to leave for this goal to be met.
    for site in ["tucson", "lyon"]:
        call(ADMIN, "POST", "/sites", {"name": site})
    call(ADMIN, "PATCH", "/policy", {"capacity_bytes": FILES})
    call(account("operator", "operator"), "PUT", "/goal", {"need_bytes": FILES})
    read_goal(short=FILES, coming=0, transfers=2 * FILES)

    confirm_every_file("tucson")
    read_lists(waiting=FILES)
    read_goal(short=FILES, coming=0, transfers=FILES)

    book_every_file("lyon")
    read_lists(waiting=FILES)
    read_goal(short=FILES, coming=FILES, transfers=0)

    confirm_every_file("lyon")
    read_lists(waiting=0)
    read_goal(short=0, coming=0, transfers=0)


def serve(run):
    with tempfile.TemporaryDirectory() as folder:
        server = subprocess.Popen(
            [os.path.abspath(sys.argv[1])],
            env={**os.environ, "ADMIN_TOKEN": ADMIN, "DATA": f"{folder}/data", "PORT": PORT},
            stdout=subprocess.PIPE,
            stderr=subprocess.DEVNULL,
        )
        try:
            assert server.stdout.readline(), "the server didn't start"
            run()
        finally:
            server.kill()
            server.wait()


if __name__ == "__main__":
    serve(run)
