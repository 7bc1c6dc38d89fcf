#!/usr/bin/env python3
"""Takes one instrument up to its limit of files, and follows tonight's plan back down.

It needs about 20 GB of free space and 4 GB of memory. Usage: slow/crowded.py PROGRAM [PORT]
"""
from many_files import confirm, put, serve, upload  # This also puts test/ on the path.
from service import ADMIN, BATCH, account, archive_at, call


def expect_plan(to_clear, crowded):
    plan = call(ADMIN, "GET", "/tonight?need_bytes=1000")
    found = (plan["to_clear"]["files"], plan.get("crowded"), plan["short_bytes"])
    assert found == (to_clear, crowded, 0), found
    print(f"the plan clears {to_clear}, and leaves {crowded} crowded", flush=True)
    return plan["files"]


def run():
    archives = [archive_at("tucson"), archive_at("lyon")]
    guider, camera = (account(name, "instrument") for name in ["guider", "camera"])
    operator = account("operator", "operator")
    names = [f"g{n:07}" for n in range(1_050_000)]

    def make_safe(files):
        for archive in archives:
            confirm(archive, files)

    put(camera, "c", "2027-01-01")
    make_safe(["c"])

    # The first 50,000 are from an earlier night, and the very first batch is the oldest of those.
    upload(guider, names[:BATCH], "2027-01-05")
    upload(guider, names[BATCH:50_000], "2027-01-05")
    upload(guider, names[50_000:950_000])
    make_safe(names[:10])
    assert expect_plan(10, ["guider"]) == names[:10]
    make_safe(names[10:950_000])
    assert expect_plan(50_000, []) == names[:BATCH]

    cleared = []
    while batch := call(ADMIN, "GET", "/tonight?need_bytes=1000")["files"]:
        cleared += call(operator, "POST", "/clearings", {"files": batch})["cleared"]
    assert sorted(cleared) == names[:50_000]
    expect_plan(0, [])

    # The store's limit counts a file against whoever sent it last, and so must the plan.
    put(guider, "c", status=200)
    assert expect_plan(1, []) == ["c"]
    put(camera, names[50_000], status=200)
    expect_plan(0, [])

    # The store's limit is the one that the plan goes by.
    upload(guider, names[950_000:])
    assert put(guider, "one-too-many", status=507)["error"] == "too_many_files"
    expect_plan(100_000, [])


if __name__ == "__main__":
    serve(run)
