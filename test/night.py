#!/usr/bin/env python3
"""Takes a night's files through the built server, for what a simulation can't show.

It sends the largest batches with the longest names, and one large file, and kills the server
halfway. FILES and LARGE_MIB make the night bigger.
"""
import hashlib
import os
import time
from concurrent.futures import ThreadPoolExecutor

from service import BATCH, Server, account, archive_at, batches, call, reconnect, send

FILES = int(os.environ.get("FILES", 1000))
LARGE_MIB = int(os.environ.get("LARGE_MIB", 64))


class timed:
    """Times a step, which gets a new connection in case the last one has been idle too long."""

    def __init__(self, step):
        self.step = step

    def __enter__(self):
        reconnect()
        self.began = time.monotonic()

    def __exit__(self, *_):
        print(f"{time.monotonic() - self.began:7.2f} s  {self.step}", flush=True)


def line_for(name):
    """A small file's contents are its name."""
    return {"name": name, "size": len(name), "sha256": hashlib.sha256(name.encode()).hexdigest()}


def large_file():
    return (bytes([n % 256]) * (1 << 20) for n in range(LARGE_MIB))


def count_stored():
    """The store's own entries in that folder begin with a hyphen."""
    return sum(not name.startswith("-") for name in os.listdir("data/blobs"))


with Server() as server:
    tucson, lyon = archive_at("tucson"), archive_at("lyon")
    camera, technician, operator = (account(role, role) for role in ["instrument", "technician", "operator"])
    lines = [line_for(f"{n:0200}") for n in range(FILES)]
    names = [line["name"] for line in lines]

    def upload(line):
        path = f"/files/{line['name']}?night=2027-01-06&sha256={line['sha256']}"
        call(camera, "PUT", path, line["name"].encode(), 201)

    def check_disk(label, found):
        """Returns the verdicts that Lyon's lines get."""
        replies = (call(lyon, "POST", f"/disks/{label}/receipts", {"trip": 1, "files": batch}) for batch in batches(found))
        return {outcome["verdict"] for reply in replies for outcome in reply["files"]}

    with timed(f"upload {FILES} files, 8 at a time"), ThreadPoolExecutor(8) as pool:
        list(pool.map(upload, lines))

    with timed("rank them"):
        queue = call(lyon, "GET", f"/queue?to=lyon&limit={BATCH}")
        assert queue["total"] == FILES and len(queue["files"]) == BATCH

    with timed("set a goal that takes them all"):
        call(operator, "PUT", "/goal", {"need_bytes": 1 << 56})
        goal = call(operator, "GET", "/goal")
        assert goal["to_send"]["files"] == FILES and goal["files"] == queue["files"]

    with timed("pick them up, and load them on a booked disk"):
        call(technician, "POST", "/disks", {"label": "d1", "capacity_bytes": 200 * FILES}, 201)
        call(technician, "POST", "/disks/d1/booking", {"trip": 0, "to": "tucson"})
        for batch in batches(names):
            call(lyon, "POST", "/pickups", {"files": batch})
            call(technician, "POST", "/disks/d1/files", {"trip": 0, "files": batch})
        call(lyon, "POST", "/pickups", {"files": names[:1] * (BATCH + 1)}, 400)
        assert call(operator, "GET", "/goal")["coming"]["files"] == FILES
        call(technician, "POST", "/disks/d1/departure", {"trip": 0, "to": "tucson"})
        call(tucson, "POST", "/disks/d1/arrival", {"trip": 1, "at": "tucson"})

    with timed("load them on three more disks, which stay at the summit"):
        for label in ["d2", "d3", "d4"]:
            call(technician, "POST", "/disks", {"label": label, "capacity_bytes": 200 * FILES}, 201)
            for batch in batches(names):
                call(technician, "POST", f"/disks/{label}/files", {"trip": 0, "files": batch})

    with timed("rank them again"):
        assert all(file["is_covered"] for file in call(lyon, "GET", "/queue")["files"])

    with timed("confirm them at both sites"):
        for batch in batches(lines):
            call(lyon, "POST", "/receipts", {"files": batch})
            call(tucson, "POST", "/disks/d1/receipts", {"trip": 1, "files": batch})

    digest = hashlib.sha256()
    for chunk in large_file():
        digest.update(chunk)
    large = {"name": "large", "size": LARGE_MIB << 20, "sha256": digest.hexdigest()}
    with timed(f"upload {LARGE_MIB} MiB, with no length given"):
        call(camera, "PUT", f"/files/large?night=2027-01-07&sha256={large['sha256']}", large_file(), 201)

    with timed("kill the server, and start it again"):
        server.kill()
        server.start()

    with timed("download the large file"):
        reply, digest = send(lyon, "GET", "/files/large/content"), hashlib.sha256()
        while chunk := reply.read(1 << 20):
            digest.update(chunk)
        assert digest.hexdigest() == large["sha256"]

    with timed("plan the night"):
        plan = call(operator, "GET", "/tonight")
        assert plan["clearable"]["files"] == FILES and len(plan["files"]) == BATCH
        assert plan["waiting"] == {"files": 1, "bytes": large["size"]}

    with timed("clear the small files"):
        for batch in batches(names):
            assert call(operator, "POST", "/clearings", {"files": batch})["cleared"] == batch

    with timed("wait for their bytes to be deleted"):
        deadline = time.monotonic() + 60 + FILES / 100
        while count_stored() != 1:
            assert time.monotonic() < deadline, "cleared files are still on the disk"
            time.sleep(0.2)

    with timed("read the manifest and the files at risk"):
        assert all(file["needed"] for file in call(tucson, "GET", f"/disks/d1/files?limit={BATCH}")["files"])
        assert call(operator, "GET", "/files?status=at_risk")["files"] == []
        assert call(operator, "GET", "/tonight")["at_risk_files"] == 0

    with timed("take them off the third disk"):
        call(technician, "POST", "/disks/d3/removals", {"trip": 0, "files": names[:1] * (BATCH + 1)}, 400)
        for batch in batches(names):
            left = call(technician, "POST", "/disks/d3/removals", {"trip": 0, "files": batch})
        assert left["files"] == left["used_bytes"] == 0
        assert call(technician, "GET", "/disks/d2")["files"] == FILES

    with timed("archive the disk's files at its site"):
        assert call(tucson, "POST", "/disks/d1/wipe", {"trip": 1}, 409)["error"] == "still_needed"
        for batch in batches(lines):
            call(tucson, "POST", "/receipts", {"files": batch})

    with timed("wipe the disk"):
        assert call(tucson, "POST", "/disks/d1/wipe", {"trip": 1})["files"] == 0

    with timed("check the second disk, which turns up at a site"):
        assert call(lyon, "POST", "/disks/d2/arrival", {"trip": 0, "at": "lyon"})["trip"] == 1
        assert check_disk("d2", lines) == {"confirmed"}

    with timed("report a full batch of long stray names, with checksums in capitals"):
        strays = [{**line, "name": f".{line['name']}".ljust(900), "sha256": line["sha256"].upper()} for line in lines[:BATCH]]
        assert check_disk("d2", strays) == {"unknown_file"}
        for path, files in [("/receipts", strays), ("/sites/lyon/losses", [line["name"] for line in strays])]:
            assert {line["verdict"] for line in call(lyon, "POST", path, {"files": files})["files"]} == {"unknown_file"}

    with timed("report the loss of that site's copies, while the fourth disk is on its way there"):
        call(technician, "POST", "/disks/d4/departure", {"trip": 0, "to": "lyon"})
        for batch in batches(names):
            call(operator, "POST", "/sites/lyon/losses", {"files": batch})
        assert call(operator, "GET", "/tonight")["at_risk_files"] == FILES

    with timed("check the fourth disk once it has arrived"):
        call(lyon, "POST", "/disks/d4/arrival", {"trip": 1, "at": "lyon"})
        assert check_disk("d4", lines) == {"stale"}

    with timed("repeat the second disk's receipts"):
        assert check_disk("d2", lines) == {"stale"}
        assert call(lyon, "POST", "/disks/d2/wipe", {"trip": 1}, 409)["error"] == "still_needed"

    with timed("find every copy on it damaged"):
        assert check_disk("d2", [{**line, "size": 0} for line in lines]) == {"mismatch"}

    with timed("try to wipe it, while the last file is at no site"):
        call(tucson, "POST", "/sites/tucson/losses", {"files": names[-1:]})
        assert call(lyon, "POST", "/disks/d2/wipe", {"trip": 1}, 409)["error"] == "still_needed"

    with timed("wipe it, once a site has that file again"):
        call(tucson, "POST", "/receipts", {"files": [{**lines[-1], "attempt": 2}]})
        assert call(lyon, "POST", "/disks/d2/wipe", {"trip": 1})["files"] == 0

    server.stop()
