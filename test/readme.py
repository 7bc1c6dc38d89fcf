#!/usr/bin/env python3
"""Runs README.md's examples against the built server, and compares what they print."""
import os
import re
import shutil
import subprocess
import sys
from pathlib import Path

from service import ADMIN, Server

if not (shutil.which("curl") and shutil.which("jq")):
    Path(os.environ["SKIP_FILE"]).write_text("the examples need curl and jq")
    sys.exit()

readme = (Path(__file__).resolve().parent.parent / "README.md").read_text("utf-8")
examples = "".join(re.findall(r"^```sh\n(.*?)^```", readme, re.MULTILINE | re.DOTALL))
shown = re.findall(r"^#> (.*)", examples, re.MULTILINE)
assert shown, "README.md has no examples"

with Server():
    settings = {**os.environ, "ADMIN_TOKEN": ADMIN, "TMPDIR": os.getcwd()}
    printed = subprocess.check_output(["sh", "-ec", examples], env=settings, text=True)
    assert printed.splitlines() == shown, printed
