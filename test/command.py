"""Runs $PROGRAM, and writes and reads its files."""
import csv
import os
import subprocess
from decimal import Decimal
from fractions import Fraction

CAP = ["--cap-scores"]


def as_text(cell):
    return str(Decimal(cell.numerator) / cell.denominator if isinstance(cell, Fraction) else cell)


def write(path, rows):
    with open(path, "w", newline="", encoding="utf-8") as file:
        csv.writer(file).writerows(map(as_text, row) for row in rows)


def read(path):
    with open(path, newline="", encoding="utf-8-sig") as file:
        return list(csv.DictReader(file))


def write_course(folder, categories, assignments, students):
    folder.mkdir(exist_ok=True)
    write(folder / "categories.csv", [["category", "weight", "drop"], *categories])
    write(folder / "assignments.csv", [["assignment", "category", "out of"]]
          + [[a.name, a.category.name, a.out_of] for a in assignments])
    write(folder / "scores.csv", [["id", "name", *(a.name for a in assignments)]]
          + [[i, f"طالب, {i}", *marks.values()] for i, marks in enumerate(students)])


def run(folder, total, pass_mark, out, *more):
    sign = "%" if 0 < 100 * pass_mark <= 1 else ""
    options = ["--total", str(total), "--pass", as_text(100 * pass_mark) + sign, "--out", out, *more]
    return subprocess.check_output([os.environ["PROGRAM"], folder, *options], encoding="utf-8")
