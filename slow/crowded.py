#!/usr/bin/env python3
"""Takes one instrument up to its limit of files, and follows tonight's plan back down.

It needs about 20 GB of free space and 4 GB of memory. Usage: slow/crowded.py PROGRAM [PORT]
"""
from multiprocessing import Pool

from backlog import ADMIN, BATCH, SHA256, account, call, connect, serve


def name_of(n):
    return f"g{n:07}"


def put(instrument, name, night="2027-01-06", connection=None):
    call(instrument, "PUT", f"/files/{name}?night={night}&sha256={SHA256}", b"x", connection)


def upload_batch(instrument, first):
    """The first 50,000 are from an earlier night, and the very first batch is the oldest of those."""
    connection = connect()
    for n in range(first, first + BATCH):
        put(instrument, name_of(n), "2027-01-05" if n < 50_000 else "2027-01-06", connection)


def upload(instrument, start, end):
    with Pool(24) as pool:
        pool.starmap(upload_batch, [(instrument, first) for first in range(start, end, BATCH)], 1)


def confirm(archives, names):
    for at in range(0, len(names), BATCH):
        lines = [{"name": name, "size": 1, "sha256": SHA256} for name in names[at : at + BATCH]]
        for archive in archives:
            call(archive, "POST", "/receipts", {"files": lines})


def expect_plan(to_clear, crowded):
    plan = call(ADMIN, "GET", "/tonight?need_bytes=1000")
    found = (plan["to_clear"]["files"], plan.get("crowded"), plan["short_bytes"])
    assert found == (to_clear, crowded, 0), found
    print(f"the plan clears {to_clear}, and leaves {crowded} crowded", flush=True)
    return plan["files"]


def run():
    for site in ["tucson", "lyon"]:
        call(ADMIN, "POST", "/sites", {"name": site})
    archives = [account(site, "archive", site=site) for site in ["tucson", "lyon"]]
    guider, camera = (account(name, "instrument") for name in ["guider", "camera"])
    operator = account("operator", "operator")
    names = [name_of(n) for n in range(950_000)]
    put(camera, "c", "2027-01-01")
    confirm(archives, ["c"])

    upload(guider, 0, BATCH)
    upload(guider, BATCH, 950_000)
    confirm(archives, names[:10])
    assert expect_plan(10, ["guider"]) == names[:10]
    confirm(archives, names[10:])
    assert expect_plan(50_000, []) == names[:BATCH]

    cleared = []
    while batch := call(ADMIN, "GET", "/tonight?need_bytes=1000")["files"]:
        cleared += call(operator, "POST", "/clearings", {"files": batch})["cleared"]
    assert sorted(cleared) == names[:50_000]
    expect_plan(0, [])

    # The store's limit counts a file against whoever sent it last, and so must the plan.
    put(guider, "c")
    assert expect_plan(1, []) == ["c"]
    put(camera, name_of(50_000))
    expect_plan(0, [])

    upload(guider, 950_000, 1_050_000)
    try:
        put(guider, "one-too-many")
    except AssertionError as refusal:
        assert "too_many_files" in str(refusal), refusal
    else:
        raise AssertionError("the store's limit isn't the one that the plan goes by")
    expect_plan(100_000, [])


if __name__ == "__main__":
    serve(run)
