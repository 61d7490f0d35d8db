#!/usr/bin/env python3
"""Runs $PROGRAM on random courses and on a large one, and checks what it writes and prints.

The old gradebook is modeled here in exact fractions, and the platform by adding up each row. Some
of the courses then go through updates, in which teachers fill in and change cells at random.
Some go through it all again with --cap-scores.
"""
import csv
import math
import os
import random
import re
import subprocess
from collections import Counter, defaultdict, namedtuple
from decimal import Decimal
from fractions import Fraction
from pathlib import Path

Category = namedtuple("Category", "name weight drops")
Assignment = namedtuple("Assignment", "name category out_of")
UNGRADED = {"EX": "excused work", "": "awaiting a grade", "pending": "awaiting a grade"}
WORDS = {"EX": "EX", "excused": "EX", "pending": "pending", "missing": Fraction(0)}
CAUSES = {
    "excused work": "excused work would count as zero",
    "awaiting a grade": "work awaiting a grade would count as zero",
    "dropped score": "dropped scores would count again",
    "extra credit": "extra credit would be cut off",
}
CAP = ["--cap-scores"]
seen = Counter()


def numbers(text):
    return [Fraction(word) for word in text.split()]


PASS_MARKS = numbers("60 60 60 59.5 66.67 49.99 85 0.01 0 100")
WEIGHTS = numbers("10 15 25 33 1 12.5 33.3333 0.0001")
OUT_OFS = numbers("5 10 10 15 35 100 7.5 0.3 12.3456")
SMALLEST = Fraction(1, 10_000)


def draw_course(rng, category_count, most_assignments, student_count, pass_mark):
    categories = [
        Category(f"C{i}", rng.choice(WEIGHTS + [0] * (i > 0)), rng.choice([0, 0, 1, 3]))
        for i in range(category_count)
    ]
    assignments = [
        Assignment(f"{category.name}-{i}", category, rng.choice(OUT_OFS))
        for category in categories
        for i in range(rng.randint(1, most_assignments))
    ]
    rng.shuffle(assignments)
    students = [draw_marks(rng, assignments, pass_mark) for _ in range(student_count)]
    return categories, assignments, students


def draw_marks(rng, assignments, pass_mark):
    # Most students are on the pass mark or close to it, where rounding decides the result.
    fifths = rng.choice([[0], [-1, 0, 1], [-1, 0, 0, 1], [-3, -2, -1, 0, 1, 2, 3]])
    nudges = rng.choice([[0], [0], [-SMALLEST, 0, SMALLEST]])
    ungraded = rng.choice([0, 0.2, 0.9])

    def draw_score(out_of):
        exact = out_of * (pass_mark + Fraction(rng.choice(fifths), 5))
        return max(0, round(exact, 4) + rng.choice(nudges))

    return {
        a: rng.choice(list(UNGRADED)) if rng.random() < ungraded else draw_score(a.out_of)
        for a in assignments
    }


def old_standing(categories, marks):
    """Returns each category's average if it has one, the dropped work, and the grade or None."""
    averages, dropped = {}, set()
    for category in categories:
        graded = [a for a in marks if a.category is category and marks[a] not in UNGRADED]
        for _ in range(category.drops):
            if len(graded) > 1:
                lowest = min(graded, key=lambda a: (Fraction(marks[a], a.out_of), -a.out_of))
                graded.remove(lowest)
                dropped.add(lowest)
        if graded:
            averages[category] = Fraction(sum(marks[a] for a in graded), sum(a.out_of for a in graded))
    weight = sum(category.weight for category in averages)
    grade = sum(c.weight * averages[c] for c in averages) / weight if weight else None
    return averages, dropped, grade


def largest_remainders(total, weights):
    exact = [Fraction(total * weight) / sum(weights) for weight in weights]
    shares = [math.floor(share) for share in exact]
    by_remainder = sorted(range(len(weights)), key=lambda i: shares[i] - exact[i])
    for i in by_remainder[:total - sum(shares)]:
        shares[i] += 1
    return shares


def share_out(total, weights, minimums):
    """Gives the first part that falls short its minimum, and shares the rest without it."""
    shares = largest_remainders(total, weights)
    for i, minimum in enumerate(minimums):
        if shares[i] < minimum:
            seen["held at a minimum"] += 1
            rest = share_out(total - minimum, weights[:i] + weights[i + 1:], minimums[:i] + minimums[i + 1:])
            return rest[:i] + [minimum] + rest[i:]
    return shares


def point_values(categories, assignments, total):
    """Returns each assignment's points, in the order of the new gradebook's columns."""
    groups = [[a for a in assignments if a.category is category] for category in categories]
    minimums = [[1 if a.category.weight else 0 for a in group] for group in groups]
    shares = share_out(total, [c.weight for c in categories], [sum(least) for least in minimums])
    worth = {}
    for group, share, least in zip(groups, shares, minimums):
        worth.update(zip(group, share_out(share, [a.out_of for a in group], least)))
    return worth


def rounded_up(points):
    return Fraction(math.ceil(100 * points), 100)


def rounded_down(points):
    return Fraction(math.floor(100 * points), 100)


def nearest(points):
    return rounded_down(points + Fraction(1, 200))


def as_text(cell):
    return str(Decimal(cell.numerator) / cell.denominator if isinstance(cell, Fraction) else cell)


def write(path, rows):
    with open(path, "w", newline="", encoding="utf-8") as file:
        csv.writer(file).writerows(map(as_text, row) for row in rows)


def read(path):
    with open(path, newline="", encoding="utf-8-sig") as file:
        return list(csv.DictReader(file))


def add_up(row):
    return sum(Fraction(cell) for cell in list(row.values())[2:] if cell)


def check_minimum(printed, worth, total):
    """The points are near the weights, or the summary warns. Returns what "why" has to blame."""
    whole = sum(category.weight for category in {a.category for a in worth})
    possible = Counter()
    for a in worth:
        possible[a.category] += a.out_of
    shares = {a: a.category.weight / whole * a.out_of / possible[a.category] for a in worth}
    raised = [a for a in worth if 0 < shares[a] * total < 1]

    warning = re.search(r"minimum takes (\d+) \w+ from (.+)% of the grade to (.+)%\. (.+)", printed)
    if not warning:
        assert all(abs(worth[a] - shares[a] * total) < 2 for a in worth)
        assert not raised
        seen["near the weights"] += 1
        return "rounding"

    assert [Fraction(number) for number in warning.groups()[:3]] == [
        len(raised),
        rounded_down(100 * sum(shares[a] for a in raised)),
        rounded_down(Fraction(100 * sum(worth[a] for a in raised), total)),
    ]
    enough = max(math.ceil(1 / shares[a]) for a in raised)
    assert warning[4] == (f"A --total of {enough} or more avoids that." if enough <= 1_000_000
                          else "No --total is large enough to avoid that.")
    seen["a larger total helps" if enough <= 1_000_000 else "no total helps"] += 1
    return "the one-point minimum and rounding"


def check_why(why, row, difference, leftover):
    """The amounts add up to `difference`, and each but `leftover`'s undoes an adjustment."""
    parts = [re.fullmatch(r"(.+) \((.+)\)", part) for part in why.split("; ") if part]
    amounts = [(part[1], Fraction(part[2])) for part in parts]
    assert sum(amount for _, amount in amounts) == difference

    undone = [(cause, -Fraction(row.get("Adjustment: " + label, 0))) for label, cause in CAUSES.items()]
    assert [each for each in amounts if each[0] != leftover] == [each for each in undone if each[1]]
    seen["several causes"] += len(amounts) > 2


def check_student(categories, marks, worth, row, standing, listed, total, pass_mark, cap, leftover):
    averages, dropped, grade = old_standing(categories, marks)
    added_up = add_up(row)
    earned = sum(Fraction(row[a.name] or 0) for a in marks)

    expected = []
    for a, points in worth.items():
        rate = averages.get(a.category, pass_mark if grade is None else grade)
        if marks[a] in UNGRADED:
            assert row[a.name] == ""
            expected.append((a.name, UNGRADED[marks[a]], rounded_up(rate * points)))
            continue

        scored = nearest(marks[a] / a.out_of * points)
        assert Fraction(row[a.name]) == (min(scored, points) if cap else scored)
        if a in dropped and scored != nearest(rate * points):
            expected.append((a.name, "dropped score", nearest(rate * points) - scored))
            seen["dropped"] += 1
        if cap and scored > points:
            expected.append((a.name, "extra credit", scored - points))
            seen["dropped and cut" if a in dropped else "cut"] += 1

    assert expected == [(item["assignment"], item["adjustment"], Fraction(item["points"]))
                        for item in listed if item["adjustment"] != "keeps pass or fail"]

    for heading in row:
        if heading.startswith("Adjustment: "):
            items = [item for item in listed if heading == "Adjustment: " + item["adjustment"]]
            assert Fraction(row[heading]) == sum(Fraction(item["points"]) for item in items)

    def result(share):
        return "pass" if share >= pass_mark else "fail"

    before = "no grade" if grade is None else result(grade)
    assert standing["before"] == standing["after"] == before
    assert standing["unadjusted"] == result(earned / total)
    assert (standing["would change"] == "yes") == (result(earned / total) != before)
    assert standing["would change"] == "no" or standing["why (in points)"]
    assert Fraction(standing["earned points"]) == earned
    assert Fraction(standing["adjustments"]) == added_up - earned
    assert Fraction(standing["total points"]) == added_up
    assert Fraction(standing["unadjusted %"]) == rounded_down(100 * earned / total)
    if grade is None:
        assert added_up == sum(rounded_up(pass_mark * points) for points in worth.values())
        seen["no grade"] += 1
    else:
        assert result(added_up / total) == before
        assert 0 <= 100 * grade - Fraction(standing["before %"]) < Fraction(1, 100)
        assert Fraction(standing["after %"]) == rounded_down(100 * added_up / total)
        check_why(standing["why (in points)"], row, earned - nearest(grade * total), leftover)

    correction = Fraction(row["Adjustment: keeps pass or fail"])
    if correction:
        assert result((added_up - correction) / total) != before
        assert added_up == rounded_up(pass_mark * total) - (0 if before == "pass" else Fraction(1, 100))
        seen["raised" if correction > 0 else "lowered"] += 1


def table_after(text, words):
    """Returns the rows of the first table after these words, or none if they aren't there."""
    table = re.search(r"(\n    .*)+", text.partition(words)[2])
    return [re.split(" {2,}", line.strip()) for line in table[0].split("\n")[2:]] if table else []


def check_summary(printed, standings):
    def in_words(standing, stage):
        percent = standing[stage + " %"]
        return f"{standing[stage]} {percent}%" if percent else standing[stage]

    changed = [each for each in standings if each["would change"] == "yes"]
    assert ("Nobody's pass or fail would change" in printed) == (not changed)
    assert table_after(printed, f"the standing of {len(changed)} student") == [
        [each["id"], *(in_words(each, stage) for stage in ["before", "unadjusted", "after"]),
         f"{each['name']}: {each['why (in points)']}"]
        for each in changed
    ]


def check_policies(policies, adjustments, standings, total, pass_mark):
    def rows(label, *columns):
        return sorted([item[c] for c in columns] for item in adjustments if item["adjustment"] == label)

    pass_line = re.search(f"passes with at least (.*) of {total} points", policies)[1]
    assert Fraction(pass_line) == rounded_up(pass_mark * total)

    placeholders = table_after(policies.partition("4. Excused work")[0], "3. Work awaiting")
    assert sorted(placeholders) == rows("awaiting a grade", "assignment", "id", "points", "name")
    corrections = table_after(policies, "Students at the pass mark")
    assert sorted([id, points.lstrip("+"), name] for id, points, name in corrections) \
        == rows("keeps pass or fail", "id", "points", "name")
    assert table_after(policies, "Students with no grade yet") \
        == [[each["id"], each["name"]] for each in standings if each["before"] == "no grade"]


def check_teacher_can_grade(policies, categories, total, pass_mark):
    """The policies give every figure that the adjustments came from, other than the scores."""
    weights = table_after(policies.partition("3. Work awaiting")[0], "2. Weights")
    assert [(Fraction(weight), name) for weight, name in weights] == [(c.weight, c.name) for c in categories]
    assert table_after(policies, "Dropped scores") == [[str(c.drops), c.name] for c in categories if c.drops]

    words = " ".join(policies.split())
    assert Fraction(re.search(r"use the pass mark, (\S+)%", words)[1]) == 100 * pass_mark
    targets = re.search(r"to (\S+) for a pass, or (\S+) for a fail", words).groups()
    line = rounded_up(pass_mark * total)
    assert [Fraction(target) for target in targets] == [line, line - Fraction(1, 100)]


def run(folder, total, pass_mark, out, *more):
    sign = "%" if 0 < 100 * pass_mark <= 1 else ""
    options = ["--total", str(total), "--pass", as_text(100 * pass_mark) + sign, "--out", out, *more]
    return subprocess.check_output([os.environ["PROGRAM"], folder, *options], encoding="utf-8")


def write_course(folder, categories, assignments, students):
    folder.mkdir(exist_ok=True)
    write(folder / "categories.csv", [["category", "weight", "drop"], *categories])
    write(folder / "assignments.csv", [["assignment", "category", "out of"]]
          + [[a.name, a.category.name, a.out_of] for a in assignments])
    write(folder / "scores.csv", [["id", "name", *(a.name for a in assignments)]]
          + [[i, f"طالب, {i}", *marks.values()] for i, marks in enumerate(students)])


def check_course(folder, categories, assignments, students, total, pass_mark, cap):
    write_course(folder, categories, assignments, students)
    out = folder / "new"
    printed = run(folder, total, pass_mark, out, *cap)
    check_results(out, printed, categories, assignments, students, total, pass_mark, cap)


def check_cap_changes_no_total(whole, capped):
    for was, now in zip(read(whole / "gradebook.csv"), read(capped / "gradebook.csv")):
        assert add_up(was) == add_up(now)
        assert all(now[heading] == was[heading] for heading in was if heading.startswith("Adjustment: "))


def check_results(out, printed, categories, assignments, students, total, pass_mark, cap):
    possible, *rows = read(out / "gradebook.csv")
    worth = point_values(categories, assignments, total)
    assert list(possible.items())[2:2 + len(worth)] == [(a.name, str(worth[a])) for a in worth]
    assert ("Adjustment: extra credit" in possible) == bool(cap)
    assert sum(map(int, list(possible.values())[2:])) == total
    assert all((worth[a] > 0) == (a.category.weight > 0) for a in assignments)
    assert {row["assignment"]: int(row["points"]) for row in read(out / "points.csv")} \
        == {a.name: worth[a] for a in assignments}

    adjustments = read(out / "adjustments.csv")
    listed = defaultdict(list)
    for item in adjustments:
        listed[item["id"]].append(item)

    leftover = check_minimum(printed, worth, total)
    standings = read(out / "standings.csv")
    assert len(rows) == len(standings) == len(students)
    for i, (marks, row, standing) in enumerate(zip(students, rows, standings)):
        assert (row["id"], row["name"], standing["id"]) == (str(i), f"طالب, {i}", str(i))
        check_student(categories, marks, worth, row, standing, listed[str(i)], total, pass_mark, cap, leftover)

    check_summary(printed, standings)
    policies = (out / "by-hand.txt").read_text("utf-8")
    check_policies(policies, adjustments, standings, total, pass_mark)
    check_teacher_can_grade(policies, categories, total, pass_mark)


def mark_after(mark, cell, out_of, points, cap):
    """Returns what a cell of the platform's gradebook makes of a mark, or None if it's unclear."""
    if cell == "":
        return mark if mark in UNGRADED else None
    if cell in WORDS:
        return WORDS[cell]
    number = Fraction(cell)
    if mark not in UNGRADED and nearest(mark / out_of * points) == number:
        return mark
    if cap and mark not in UNGRADED and mark > out_of and number == points:
        return mark
    if number == 0:
        return None if mark == "EX" else number
    for places in range(5):
        for rounding in [math.ceil, math.floor]:
            score = Fraction(rounding(number / points * out_of * 10**places), 10**places)
            if nearest(score / out_of * points) == number:
                seen.update([rounding.__name__, f"{places} places"])
                return score
    return None


def fill_in(rng, row, marks, worth, cap):
    """Changes some of a row's cells as a teacher might, and returns the student's new marks."""
    updated = dict(marks)
    for a, points in worth.items():
        if rng.random() < 0.3:
            number = as_text(Fraction(rng.randint(0, 105 * points), 100))
            cell = rng.choice([number] * 8 + ["", "0", *WORDS])
            mark = mark_after(marks[a], cell, a.out_of, points, cap)
            if mark is not None:
                row[a.name], updated[a] = cell, mark
    return updated


def check_update_summary(printed, categories, worth, recorded, students, pass_mark):
    def shown(mark):
        return as_text(mark) or "pending"

    def standing(marks):
        grade = old_standing(categories, marks)[2]
        if grade is None:
            return "no grade"
        return f"{'pass' if grade >= pass_mark else 'fail'} {float(rounded_down(100 * grade)):.2f}%"

    new_scores, changed, moved = 0, [], []
    for i, marks in enumerate(students):
        is_new = i >= len(recorded)
        for a in worth:
            was = "pending" if is_new else shown(recorded[i][a])
            if was == "pending" and marks[a] not in UNGRADED:
                new_scores += 1
            elif was != shown(marks[a]) and not is_new:
                changed.append([str(i), was, shown(marks[a]), a.name])
        was, now = "new" if is_new else standing(recorded[i]), standing(marks)
        if was.split()[0] != now.split()[0]:
            moved.append([str(i), was, now, f"طالب, {i}"])

    plural = "s" * (new_scores != 1)
    assert printed.startswith(f"Updated {len(students):,} students, with {new_scores:,} new score{plural}.\n")
    assert table_after(printed, "These marks changed.") == changed
    assert table_after(printed, "These standings changed.") == moved


def check_update(rng, folder, last_out, categories, assignments, recorded, total, pass_mark, cap):
    """Updates `folder` from a filled-in copy of the last gradebook.csv. Returns the new folder and marks."""
    worth = point_values(categories, assignments, total)
    possible, *rows = read(last_out / "gradebook.csv")
    students = [fill_in(rng, row, marks, worth, cap) for row, marks in zip(rows, recorded)]
    rows.append({**dict.fromkeys(possible, ""), "id": len(rows), "name": f"طالب, {len(rows)}"})
    students.append(fill_in(rng, rows[-1], dict.fromkeys(assignments, ""), worth, cap))

    file, out, plain = folder / "platform.csv", folder / "updated", folder / "plain"
    headings = rng.sample(list(possible), len(possible))
    shuffled = rng.sample([possible, *rows], len(rows) + 1)
    write(file, [headings] + [[row[heading] for heading in headings] for row in shuffled])
    printed = run(folder, total, pass_mark, out, "--update", file, *cap)
    check_update_summary(printed, categories, worth, recorded, students, pass_mark)

    # No score is lost, and each mark is recorded exactly.
    saved = zip(rows, students, read(out / "gradebook.csv")[1:], read(out / "scores.csv"))
    for row, marks, points, scores in saved:
        for a in assignments:
            assert scores[a.name] == ("" if marks[a] == "pending" else as_text(marks[a]))
            if row[a.name] and row[a.name] not in WORDS:
                entered = Fraction(row[a.name])
                assert Fraction(points[a.name]) == (min(entered, worth[a]) if cap else entered)

    # The five files are a plain run's, so every rule of the move holds.
    printed_plainly = run(out, total, pass_mark, plain, *cap)
    assert all(path.read_bytes() == (out / path.name).read_bytes() for path in plain.iterdir())
    assert re.findall("(?s)Check:.*Saved in", printed) == re.findall("(?s)Check:.*Saved in", printed_plainly)
    check_results(out, printed_plainly, categories, assignments, students, total, pass_mark, cap)
    return out, students


def check_random_course(folder, seed, cap):
    rng = random.Random(seed)
    pass_mark = rng.choice(PASS_MARKS) / 100
    most = rng.choice([6, 6, 12])
    categories, assignments, students = draw_course(rng, rng.randint(1, 5), most, 30, pass_mark)
    total = max(len(assignments), rng.choice([1, len(assignments) + 3, 37, 100, 1000]))
    print("seed", seed, *cap)
    check_course(folder, categories, assignments, students, total, pass_mark, cap)

    # Only a large total makes a score need all four decimal places.
    last_out = folder / "new"
    for _ in range(3 if seed < 40 or total == 1000 else 0):
        folder, students = check_update(rng, folder, last_out, categories, assignments, students, total, pass_mark, cap)
        last_out = folder


def main():
    for seed in range(200):
        whole, capped = Path(f"course-{seed}"), Path(f"capped-{seed}")
        check_random_course(whole, seed, [])
        if seed < 60:
            check_random_course(capped, seed, CAP)
            check_cap_changes_no_total(whole / "new", capped / "new")

    sixty = Fraction(60, 100)
    large = draw_course(random.Random(0), 20, 20, 1000, sixty)
    check_course(Path("large"), *large, 1_000_000, sixty, [])
    check_course(Path("large-capped"), *large, 1_000_000, sixty, CAP)
    for case in ["raised", "lowered", "no grade", "held at a minimum", "dropped", "several causes",
                 "near the weights", "a larger total helps", "no total helps", "ceil", "floor", "cut", "dropped and cut",
                 *(f"{places} places" for places in range(5))]:
        assert seen[case] >= 20, (case, seen)


if __name__ == "__main__":
    main()
