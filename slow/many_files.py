"""What the scripts that hold a million one-byte files share, along with test/service.py."""
import hashlib
import os
import sys
import tempfile
from multiprocessing import Pool
from pathlib import Path

sys.path.append(str(Path(__file__).resolve().parent.parent / "test"))
from service import Server, batches, call, reconnect

SHA256 = hashlib.sha256(b"x").hexdigest()


def put(instrument, name, night="2027-01-06", status=201):
    return call(instrument, "PUT", f"/files/{name}?night={night}&sha256={SHA256}", b"x", status)


def put_each(instrument, names, night):
    for name in names:
        put(instrument, name, night)


def upload(instrument, names, night="2027-01-06"):
    with Pool(24) as pool:
        pool.starmap(put_each, [(instrument, batch, night) for batch in batches(names)], 1)
    reconnect()


def confirm(archive, names):
    for batch in batches(names):
        lines = [{"name": name, "size": 1, "sha256": SHA256} for name in batch]
        call(archive, "POST", "/receipts", {"files": lines})


def serve(run):
    """Calls `run` while the command line's PROGRAM [PORT] serves an empty mountain."""
    os.environ["PROGRAM"] = os.path.abspath(sys.argv[1])
    os.environ["PORT"] = sys.argv[2] if len(sys.argv) > 2 else "8099"
    with tempfile.TemporaryDirectory() as folder:
        os.chdir(folder)
        with Server():
            run()
