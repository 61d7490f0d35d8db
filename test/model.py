#!/usr/bin/env python3
"""Runs $PROGRAM on random courses and on a large one, and checks the files that it writes.

The old gradebook is modeled here in exact fractions, and the platform by adding up each row.
"""
import csv
import math
import os
import random
import subprocess
from collections import Counter, defaultdict, namedtuple
from decimal import Decimal
from fractions import Fraction
from pathlib import Path

Category = namedtuple("Category", "name weight drops")
Assignment = namedtuple("Assignment", "name category out_of")
UNGRADED = {"EX": "excused work", "": "awaiting a grade", "pending": "awaiting a grade"}
seen = Counter()


def numbers(text):
    return [Fraction(word) for word in text.split()]


PASS_MARKS = numbers("60 60 60 59.5 66.67 49.99 85 0.01 0 100")
WEIGHTS = numbers("10 15 25 33 1 12.5 33.3333 0.0001")
OUT_OFS = numbers("5 10 10 15 35 100 7.5 0.3 12.3456")
SMALLEST = Fraction(1, 10_000)


def draw_course(rng, category_count, most_assignments, student_count, pass_mark):
    categories = [
        Category(f"C{i}", rng.choice(WEIGHTS + [0] * (i > 0)), rng.choice([0, 0, 1, 3]))
        for i in range(category_count)
    ]
    assignments = [
        Assignment(f"{category.name}-{i}", category, rng.choice(OUT_OFS))
        for category in categories
        for i in range(rng.randint(1, most_assignments))
    ]
    rng.shuffle(assignments)
    students = [draw_marks(rng, assignments, pass_mark) for _ in range(student_count)]
    return categories, assignments, students


def draw_marks(rng, assignments, pass_mark):
    # Most students are on the pass mark or close to it, where rounding decides the result.
    fifths = rng.choice([[0], [-1, 0, 1], [-1, 0, 0, 1], [-3, -2, -1, 0, 1, 2, 3]])
    nudges = rng.choice([[0], [0], [-SMALLEST, 0, SMALLEST]])
    ungraded = rng.choice([0, 0.2, 0.9])

    def draw_score(out_of):
        exact = out_of * (pass_mark + Fraction(rng.choice(fifths), 5))
        return max(0, round(exact, 4) + rng.choice(nudges))

    return {
        a: rng.choice(list(UNGRADED)) if rng.random() < ungraded else draw_score(a.out_of)
        for a in assignments
    }


def old_standing(categories, marks):
    """Returns the average of each category that has one, and the grade or None."""
    averages = {}
    for category in categories:
        graded = [a for a in marks if a.category is category and marks[a] not in UNGRADED]
        for _ in range(category.drops):
            if len(graded) > 1:
                graded.remove(min(graded, key=lambda a: (Fraction(marks[a], a.out_of), -a.out_of)))
        if graded:
            averages[category] = Fraction(sum(marks[a] for a in graded), sum(a.out_of for a in graded))
    weight = sum(category.weight for category in averages)
    return averages, sum(c.weight * averages[c] for c in averages) / weight if weight else None


def largest_remainders(total, weights):
    exact = [Fraction(total * weight) / sum(weights) for weight in weights]
    shares = [math.floor(share) for share in exact]
    by_remainder = sorted(range(len(weights)), key=lambda i: shares[i] - exact[i])
    for i in by_remainder[:total - sum(shares)]:
        shares[i] += 1
    return shares


def share_out(total, weights, minimums):
    """Gives the first part that falls short its minimum, and shares the rest without it."""
    shares = largest_remainders(total, weights)
    for i, minimum in enumerate(minimums):
        if shares[i] < minimum:
            seen["held at a minimum"] += 1
            rest = share_out(total - minimum, weights[:i] + weights[i + 1:], minimums[:i] + minimums[i + 1:])
            return rest[:i] + [minimum] + rest[i:]
    return shares


def point_values(categories, assignments, total):
    """Returns each assignment's points, in the order of the new gradebook's columns."""
    groups = [[a for a in assignments if a.category is category] for category in categories]
    minimums = [[1 if a.category.weight else 0 for a in group] for group in groups]
    shares = share_out(total, [c.weight for c in categories], [sum(least) for least in minimums])
    worth = {}
    for group, share, least in zip(groups, shares, minimums):
        worth.update(zip(group, share_out(share, [a.out_of for a in group], least)))
    return worth


def rounded_up(points):
    return Fraction(math.ceil(100 * points), 100)


def as_text(cell):
    return str(Decimal(cell.numerator) / cell.denominator if isinstance(cell, Fraction) else cell)


def write(path, rows):
    with open(path, "w", newline="", encoding="utf-8") as file:
        csv.writer(file).writerows(map(as_text, row) for row in rows)


def read(path):
    with open(path, newline="", encoding="utf-8-sig") as file:
        return list(csv.DictReader(file))


def check_student(categories, marks, worth, row, standing, listed, total, pass_mark):
    averages, grade = old_standing(categories, marks)
    added_up = sum(Fraction(cell) for cell in list(row.values())[2:] if cell)
    earned = sum(Fraction(row[a.name] or 0) for a in marks)
    by_assignment = {item["assignment"]: item for item in listed}

    for a, mark in marks.items():
        if mark in UNGRADED:
            credit = by_assignment[a.name]
            rate = averages.get(a.category, pass_mark if grade is None else grade)
            assert row[a.name] == "" and credit["adjustment"] == UNGRADED[mark]
            assert 0 <= Fraction(credit["points"]) - rate * worth[a] < Fraction(1, 100)
        else:
            assert abs(Fraction(row[a.name]) - Fraction(mark * worth[a], a.out_of)) <= Fraction(1, 200)

    for heading in row:
        if heading.startswith("Adjustment: "):
            items = [item for item in listed if heading == "Adjustment: " + item["adjustment"]]
            assert Fraction(row[heading]) == sum(Fraction(item["points"]) for item in items)

    def result(share):
        return "pass" if share >= pass_mark else "fail"

    before = "no grade" if grade is None else result(grade)
    assert standing["before"] == standing["after"] == before
    assert standing["unadjusted"] == result(earned / total)
    assert (standing["would change"] == "yes") == (result(earned / total) != before)
    assert standing["would change"] == "no" or standing["why (in points)"]
    assert Fraction(standing["earned points"]) == earned
    assert Fraction(standing["total points"]) == added_up
    if grade is None:
        assert added_up == sum(rounded_up(pass_mark * points) for points in worth.values())
        seen["no grade"] += 1
    else:
        assert result(added_up / total) == before
        assert 0 <= 100 * grade - Fraction(standing["before %"]) < Fraction(1, 100)

    correction = Fraction(row["Adjustment: keeps pass or fail"])
    if correction:
        assert result((added_up - correction) / total) != before
        assert abs(added_up - grade * total) < Fraction(1, 100)
        seen["raised" if correction > 0 else "lowered"] += 1


def check_course(folder, categories, assignments, students, total, pass_mark):
    folder.mkdir()
    write(folder / "categories.csv", [["category", "weight", "drop"], *categories])
    write(folder / "assignments.csv", [["assignment", "category", "out of"]]
          + [[a.name, a.category.name, a.out_of] for a in assignments])
    write(folder / "scores.csv", [["id", "name", *(a.name for a in assignments)]]
          + [[i, f"طالب, {i}", *marks.values()] for i, marks in enumerate(students)])

    out = folder / "new"
    options = ["--total", str(total), "--pass", as_text(100 * pass_mark), "--out", out]
    command = [os.environ["PROGRAM"], folder, *options]
    subprocess.run(command, check=True, stdout=subprocess.DEVNULL)

    possible, *rows = read(out / "gradebook.csv")
    worth = point_values(categories, assignments, total)
    assert list(possible.items())[2:2 + len(worth)] == [(a.name, str(worth[a])) for a in worth]
    assert sum(map(int, list(possible.values())[2:])) == total
    assert all((worth[a] > 0) == (a.category.weight > 0) for a in assignments)
    assert {row["assignment"]: int(row["points"]) for row in read(out / "points.csv")} \
        == {a.name: worth[a] for a in assignments}

    listed = defaultdict(list)
    for item in read(out / "adjustments.csv"):
        listed[item["id"]].append(item)

    standings = read(out / "standings.csv")
    assert len(rows) == len(standings) == len(students)
    for i, (marks, row, standing) in enumerate(zip(students, rows, standings)):
        assert (row["id"], row["name"], standing["id"]) == (str(i), f"طالب, {i}", str(i))
        check_student(categories, marks, worth, row, standing, listed[str(i)], total, pass_mark)


for seed in range(200):
    rng = random.Random(seed)
    pass_mark = rng.choice(PASS_MARKS) / 100
    most = rng.choice([6, 6, 12])
    categories, assignments, students = draw_course(rng, rng.randint(1, 5), most, 30, pass_mark)
    total = max(len(assignments), rng.choice([1, len(assignments) + 3, 37, 100, 1000]))
    print("seed", seed)
    check_course(Path(f"course-{seed}"), categories, assignments, students, total, pass_mark)

sixty = Fraction(60, 100)
check_course(Path("large"), *draw_course(random.Random(0), 20, 20, 1000, sixty), 1_000_000, sixty)
for case in ["raised", "lowered", "no grade", "held at a minimum"]:
    assert seen[case] >= 20, (case, seen)
