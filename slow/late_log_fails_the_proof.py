#!/usr/bin/env python3
"""Checks that `stet prove` notices a log that's loaded from a second after the goods arrive.

A check at run time would pass every other test, so this makes that edit in a copy of the project.
Run it by hand after changing how logs are loaded.
"""
import re
import shutil
import subprocess
import tempfile
from pathlib import Path

PROJECT = Path(__file__).resolve().parent.parent


def prove(folder):
    return subprocess.run(["stet", "prove"], cwd=folder, stdout=subprocess.PIPE, stderr=subprocess.STDOUT, text=True)


with tempfile.TemporaryDirectory() as folder:
    shutil.copy(PROJECT / "package.stet", folder)
    for part in ["src", "saved", "proofs"]:
        shutil.copytree(PROJECT / part, Path(folder, part))
    proved = prove(folder)
    assert proved.returncode == 0, proved.stdout

    tracking = Path(folder, "src/tracking.stet")
    edited, count = re.subn(r"(fn read_logs\(.*?from: [^,]+),", r"\1 + 1,", tracking.read_text(), count=1, flags=re.S)
    assert count == 1, "read_logs has no `from` to edit"
    tracking.write_text(edited)

    proved = prove(folder)
    assert proved.returncode != 0, "it still proves"
    assert re.search(r"src/tracking.stet:\d+: (not proved|this claim is false)", proved.stdout), proved.stdout
    print("The proof fails, as it should.")
