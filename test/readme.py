#!/usr/bin/env python3
"""Runs README.md's examples with $PROGRAM, and checks that they print the lines that it shows."""
import os
import shutil
import subprocess
from pathlib import Path

PROJECT = Path(__file__).resolve().parent.parent

shutil.copytree(PROJECT / "example", "example")
Path("tmp").mkdir()

runs, printed = 0, []
for line in (PROJECT / "README.md").read_text("utf-8").splitlines():
    if not line.startswith("    ") or line.startswith("    stet "):
        continue
    program, *arguments = line.split()
    if program == "tmp/to-points":
        output = subprocess.check_output([os.environ["PROGRAM"], *arguments], encoding="utf-8")
        runs, printed = runs + 1, [each.strip() for each in output.splitlines()]
    else:
        assert line.strip() in printed, line
assert runs > 0
