#!/usr/bin/env python3
"""Has $PROGRAM update 10,000 students with 200 assignments, of which half were awaiting a grade."""
import os
import subprocess
from pathlib import Path

STUDENTS = 10_000
TITLES = [f"A{i}" for i in range(200)]
HEADER = ",".join(["id", "name", *TITLES]) + "\n"


def rows(cells):
    return "".join(f"{i},Amal{cells * 100}\n" for i in range(STUDENTS))


old = Path("old")
old.mkdir()
(old / "categories.csv").write_text("category,weight,drop\nLabs,100,2\n")
(old / "assignments.csv").write_text("assignment,category,out of\n" + "".join(f"{t},Labs,10\n" for t in TITLES))
(old / "scores.csv").write_text(HEADER + rows(",6.001,"))
Path("e.csv").write_text(HEADER + ",Points possible" + ",5" * 200 + "\n" + rows(",3.00,4.25"))

options = "old --total 1000 --pass 60 --update e.csv --out new".split()
printed = subprocess.check_output([os.environ["PROGRAM"], *options], encoding="utf-8")
assert printed.startswith("Updated 10,000 students, with 1,000,000 new scores.\n\nSaved in new.")
assert Path("new/scores.csv").read_text("utf-8-sig") == HEADER + rows(",6.001,8.5")
