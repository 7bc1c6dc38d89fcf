#!/usr/bin/env python3
"""Holds as many files as one instrument may, with the longest names, and reads every list of them.

It needs about 20 GB of free space and 4 GB of memory. Usage: slow/backlog.py PROGRAM [PORT]
"""
from many_files import confirm, serve, upload  # This also puts test/ on the path.
from service import ADMIN, BATCH, account, archive_at, call

FILES = 1_000_000
FILES_PER_DISK = 100_000
NAMES = [f"{n:0200}" for n in range(FILES)]


def read_lists(waiting):
    assert call(ADMIN, "GET", f"/queue?limit={BATCH}")["total"] == waiting
    assert call(ADMIN, "GET", "/tonight")["clearable"]["files"] == FILES - waiting
    for status, count in [("waiting", waiting), ("clearable", FILES - waiting)]:
        assert len(call(ADMIN, "GET", f"/files?status={status}&limit={BATCH}")["files"]) == min(count, BATCH)
    print(f"read the lists with {waiting} files waiting", flush=True)


def read_goal(short, coming, transfers):
    goal = call(ADMIN, "GET", "/goal")
    to_send = short - coming
    assert (goal["short_bytes"], goal["coming"]["files"], goal["to_send"]["files"]) == (short, coming, to_send)
    assert (len(goal["files"]), goal["transfer_bytes"], goal["unmet_bytes"]) == (min(to_send, BATCH), transfers, 0)


def book_every_file(site):
    technician = account("technician", "technician")
    for first in range(0, FILES, BATCH):
        label = f"d{first // FILES_PER_DISK}"
        if first % FILES_PER_DISK == 0:
            call(technician, "POST", "/disks", {"label": label, "capacity_bytes": FILES_PER_DISK}, 201)
            call(technician, "POST", f"/disks/{label}/booking", {"trip": 0, "to": site})
        call(technician, "POST", f"/disks/{label}/files", {"trip": 0, "files": NAMES[first : first + BATCH]})


def run():
    upload(account("camera", "instrument"), NAMES)
    read_lists(waiting=FILES)

    # Every file has to leave for this goal to be met.
    tucson, lyon = archive_at("tucson"), archive_at("lyon")
    call(ADMIN, "PATCH", "/policy", {"capacity_bytes": FILES})
    call(account("operator", "operator"), "PUT", "/goal", {"need_bytes": FILES})
    read_goal(short=FILES, coming=0, transfers=2 * FILES)

    confirm(tucson, NAMES)
    read_lists(waiting=FILES)
    read_goal(short=FILES, coming=0, transfers=FILES)

    book_every_file("lyon")
    read_lists(waiting=FILES)
    read_goal(short=FILES, coming=FILES, transfers=0)

    confirm(lyon, NAMES)
    read_lists(waiting=0)
    read_goal(short=0, coming=0, transfers=0)


if __name__ == "__main__":
    serve(run)
