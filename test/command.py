"""Runs $PROGRAM, and writes and reads its files."""
import csv
import os
import subprocess
from decimal import Decimal
from fractions import Fraction

from model import Ungraded


def as_text(cell):
    return str(Decimal(cell.numerator) / cell.denominator if isinstance(cell, Fraction) else cell)


def write(path, rows):
    with open(path, "w", newline="", encoding="utf-8") as file:
        csv.writer(file).writerows(map(as_text, row) for row in rows)


def read(path):
    with open(path, newline="", encoding="utf-8-sig") as file:
        return list(csv.DictReader(file))


def mark_cell(mark, awaiting):
    """Returns a mark as text, with this spelling for work that's awaiting a grade."""
    if mark is Ungraded.AWAITING:
        return awaiting
    return "EX" if mark is Ungraded.EXCUSED else as_text(mark)


def write_course(folder, course):
    """Work that's awaiting a grade is blank in every other cell, and "pending" in the rest."""
    folder.mkdir(exist_ok=True)
    write(folder / "categories.csv", [["category", "weight", "drop"]]
          + [[c.name, c.weight, c.drops] for c in course.categories])
    write(folder / "assignments.csv", [["assignment", "category", "out of"]]
          + [[a.name, a.category.name, a.out_of] for a in course.assignments])

    rows = [["id", "name", *(a.name for a in course.assignments)]]
    for i, marks in enumerate(course.students):
        cells = [mark_cell(marks[a], "pending" if (i + j) % 2 else "") for j, a in enumerate(course.assignments)]
        rows.append([i, f"طالب, {i}", *cells])
    write(folder / "scores.csv", rows)


def run(folder, course, out, update=None):
    sign = "%" if 0 < 100 * course.pass_mark <= 1 else ""
    options = ["--total", str(course.total), "--pass", as_text(100 * course.pass_mark) + sign, "--out", out]
    if update:
        options += ["--update", update]
    if course.caps_scores:
        options.append("--cap-scores")
    return subprocess.check_output([os.environ["PROGRAM"], folder, *options], encoding="utf-8")
