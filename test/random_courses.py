#!/usr/bin/env python3
"""Runs $PROGRAM on random courses and on a large one, and checks what it writes and prints.

Some of the courses then go through updates, in which teachers fill in and change cells at random.
Some go through it all again with --cap-scores.
"""
import random
import re
from dataclasses import replace
from fractions import Fraction
from pathlib import Path

from checks import check_cap_changes_no_total, check_results, check_update_summary
from command import as_text, mark_cell, read, run, write, write_course
from draw import PASS_MARKS, draw_gradebook
from model import WORDS, Course, Ungraded, mark_after, seen


def check_course(folder, course):
    write_course(folder, course)
    out = folder / "new"
    check_results(course, out, run(folder, course, out))


def fill_in(rng, course, row, marks):
    """Changes some of a row's cells as a teacher might, and returns the student's new marks."""
    updated = dict(marks)
    for a, points in course.worth.items():
        if rng.random() < 0.3:
            number = as_text(Fraction(rng.randint(0, 105 * points), 100))
            cell = rng.choice([number] * 8 + ["", "0", *WORDS])
            mark = mark_after(course, a, marks[a], cell)
            if mark is not None:
                row[a.name], updated[a] = cell, mark
    return updated


def check_update(rng, folder, last_out, recorded):
    """Updates `folder` from a filled-in copy of the last gradebook.csv. Returns the new folder and course."""
    possible, *rows = read(last_out / "gradebook.csv")
    students = [fill_in(rng, recorded, row, marks) for row, marks in zip(rows, recorded.students)]
    rows.append({**dict.fromkeys(possible, ""), "id": len(rows), "name": f"طالب, {len(rows)}"})
    students.append(fill_in(rng, recorded, rows[-1], dict.fromkeys(recorded.assignments, Ungraded.AWAITING)))
    course = replace(recorded, students=students)

    file, out, plain = folder / "platform.csv", folder / "updated", folder / "plain"
    headings = rng.sample(list(possible), len(possible))
    shuffled = rng.sample([possible, *rows], len(rows) + 1)
    write(file, [headings] + [[row[heading] for heading in headings] for row in shuffled])
    printed = run(folder, recorded, out, update=file)
    check_update_summary(recorded, course, printed)

    # No score is lost, and each mark is recorded exactly.
    saved = zip(rows, students, read(out / "gradebook.csv")[1:], read(out / "scores.csv"))
    for row, marks, points, scores in saved:
        for a in course.assignments:
            assert scores[a.name] == mark_cell(marks[a], "")
            if row[a.name] and row[a.name] not in WORDS:
                entered = Fraction(row[a.name])
                assert Fraction(points[a.name]) == (min(entered, course.worth[a]) if course.caps_scores else entered)

    # The five files are a plain run's, so every rule of the move holds.
    printed_plainly = run(out, course, plain)
    assert all(path.read_bytes() == (out / path.name).read_bytes() for path in plain.iterdir())
    assert re.findall("(?s)Check:.*Saved in", printed) == re.findall("(?s)Check:.*Saved in", printed_plainly)
    check_results(course, out, printed_plainly)
    return out, course


def check_random_course(folder, seed, caps_scores):
    rng = random.Random(seed)
    pass_mark = rng.choice(PASS_MARKS) / 100
    most = rng.choice([6, 6, 12])
    categories, assignments, students = draw_gradebook(rng, rng.randint(1, 5), most, 30, pass_mark)
    total = max(len(assignments), rng.choice([1, len(assignments) + 3, 37, 100, 1000]))
    course = Course(categories, assignments, students, total, pass_mark, caps_scores)
    print(folder)
    check_course(folder, course)

    # Only a large total makes a score need all four decimal places.
    last_out = folder / "new"
    for _ in range(3 if seed < 40 or total == 1000 else 0):
        folder, course = check_update(rng, folder, last_out, course)
        last_out = folder


def main():
    for seed in range(200):
        whole, capped = Path(f"course-{seed}"), Path(f"capped-{seed}")
        check_random_course(whole, seed, caps_scores=False)
        if seed < 60:
            check_random_course(capped, seed, caps_scores=True)
            check_cap_changes_no_total(whole / "new", capped / "new")

    sixty = Fraction(60, 100)
    large = Course(*draw_gradebook(random.Random(0), 20, 20, 1000, sixty), 1_000_000, sixty, caps_scores=False)
    check_course(Path("large"), large)
    check_course(Path("large-capped"), replace(large, caps_scores=True))
    for case in ["raised", "lowered", "no grade", "held at a minimum", "dropped", "several causes",
                 "near the weights", "a larger total helps", "no total helps", "ceil", "floor", "cut", "dropped and cut",
                 *(f"{places} places" for places in range(5))]:
        assert seen[case] >= 20, (case, seen)


if __name__ == "__main__":
    main()
