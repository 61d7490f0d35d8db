#!/usr/bin/env python3
"""Runs $PROGRAM on random courses and on a large one, and checks what it writes and prints.

Some of the courses then go through updates, in which teachers fill in and change cells at random.
Some go through it all again with --cap-scores.
"""
import random
import re
from fractions import Fraction
from pathlib import Path

from checks import check_cap_changes_no_total, check_results, check_update_summary
from command import CAP, as_text, read, run, write, write_course
from draw import PASS_MARKS, draw_course
from model import WORDS, mark_after, point_values, seen


def check_course(folder, categories, assignments, students, total, pass_mark, cap):
    write_course(folder, categories, assignments, students)
    out = folder / "new"
    printed = run(folder, total, pass_mark, out, *cap)
    check_results(out, printed, categories, assignments, students, total, pass_mark, cap)


def fill_in(rng, row, marks, worth, cap):
    """Changes some of a row's cells as a teacher might, and returns the student's new marks."""
    updated = dict(marks)
    for a, points in worth.items():
        if rng.random() < 0.3:
            number = as_text(Fraction(rng.randint(0, 105 * points), 100))
            cell = rng.choice([number] * 8 + ["", "0", *WORDS])
            mark = mark_after(marks[a], cell, a.out_of, points, cap)
            if mark is not None:
                row[a.name], updated[a] = cell, mark
    return updated


def check_update(rng, folder, last_out, categories, assignments, recorded, total, pass_mark, cap):
    """Updates `folder` from a filled-in copy of the last gradebook.csv. Returns the new folder and marks."""
    worth = point_values(categories, assignments, total)
    possible, *rows = read(last_out / "gradebook.csv")
    students = [fill_in(rng, row, marks, worth, cap) for row, marks in zip(rows, recorded)]
    rows.append({**dict.fromkeys(possible, ""), "id": len(rows), "name": f"طالب, {len(rows)}"})
    students.append(fill_in(rng, rows[-1], dict.fromkeys(assignments, ""), worth, cap))

    file, out, plain = folder / "platform.csv", folder / "updated", folder / "plain"
    headings = rng.sample(list(possible), len(possible))
    shuffled = rng.sample([possible, *rows], len(rows) + 1)
    write(file, [headings] + [[row[heading] for heading in headings] for row in shuffled])
    printed = run(folder, total, pass_mark, out, "--update", file, *cap)
    check_update_summary(printed, categories, worth, recorded, students, pass_mark)

    # No score is lost, and each mark is recorded exactly.
    saved = zip(rows, students, read(out / "gradebook.csv")[1:], read(out / "scores.csv"))
    for row, marks, points, scores in saved:
        for a in assignments:
            assert scores[a.name] == ("" if marks[a] == "pending" else as_text(marks[a]))
            if row[a.name] and row[a.name] not in WORDS:
                entered = Fraction(row[a.name])
                assert Fraction(points[a.name]) == (min(entered, worth[a]) if cap else entered)

    # The five files are a plain run's, so every rule of the move holds.
    printed_plainly = run(out, total, pass_mark, plain, *cap)
    assert all(path.read_bytes() == (out / path.name).read_bytes() for path in plain.iterdir())
    assert re.findall("(?s)Check:.*Saved in", printed) == re.findall("(?s)Check:.*Saved in", printed_plainly)
    check_results(out, printed_plainly, categories, assignments, students, total, pass_mark, cap)
    return out, students


def check_random_course(folder, seed, cap):
    rng = random.Random(seed)
    pass_mark = rng.choice(PASS_MARKS) / 100
    most = rng.choice([6, 6, 12])
    categories, assignments, students = draw_course(rng, rng.randint(1, 5), most, 30, pass_mark)
    total = max(len(assignments), rng.choice([1, len(assignments) + 3, 37, 100, 1000]))
    print("seed", seed, *cap)
    check_course(folder, categories, assignments, students, total, pass_mark, cap)

    # Only a large total makes a score need all four decimal places.
    last_out = folder / "new"
    for _ in range(3 if seed < 40 or total == 1000 else 0):
        folder, students = check_update(rng, folder, last_out, categories, assignments, students, total, pass_mark, cap)
        last_out = folder


def main():
    for seed in range(200):
        whole, capped = Path(f"course-{seed}"), Path(f"capped-{seed}")
        check_random_course(whole, seed, [])
        if seed < 60:
            check_random_course(capped, seed, CAP)
            check_cap_changes_no_total(whole / "new", capped / "new")

    sixty = Fraction(60, 100)
    large = draw_course(random.Random(0), 20, 20, 1000, sixty)
    check_course(Path("large"), *large, 1_000_000, sixty, [])
    check_course(Path("large-capped"), *large, 1_000_000, sixty, CAP)
    for case in ["raised", "lowered", "no grade", "held at a minimum", "dropped", "several causes",
                 "near the weights", "a larger total helps", "no total helps", "ceil", "floor", "cut", "dropped and cut",
                 *(f"{places} places" for places in range(5))]:
        assert seen[case] >= 20, (case, seen)


if __name__ == "__main__":
    main()
