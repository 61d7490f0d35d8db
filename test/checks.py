"""Checks what a run wrote and printed against the model. The platform just adds up each row."""
import math
import re
from collections import Counter, defaultdict
from fractions import Fraction

from command import mark_cell, read
from model import Ungraded, is_score, nearest, old_grade, rounded_down, rounded_up, seen

CAUSES = {
    "excused work": "excused work would count as zero",
    "awaiting a grade": "work awaiting a grade would count as zero",
    "dropped score": "dropped scores would count again",
    "extra credit": "extra credit would be cut off",
}


def add_up(row):
    return sum(Fraction(cell) for cell in list(row.values())[2:] if cell)


def table_after(text, words):
    """Returns the rows of the first table after these words, or none if they aren't there."""
    table = re.search(r"(\n    .*)+", text.partition(words)[2])
    return [re.split(" {2,}", line.strip()) for line in table[0].split("\n")[2:]] if table else []


def check_minimum(course, printed):
    """The points are near the weights, or the summary warns. Returns what "why" has to blame."""
    worth, total = course.worth, course.total
    whole = sum(category.weight for category in {a.category for a in worth})
    possible = Counter()
    for a in worth:
        possible[a.category] += a.out_of
    shares = {a: a.category.weight / whole * a.out_of / possible[a.category] for a in worth}
    raised = [a for a in worth if 0 < shares[a] * total < 1]

    warning = re.search(r"minimum takes (\d+) \w+ from (.+)% of the grade to (.+)%\. (.+)", printed)
    if not warning:
        assert all(abs(worth[a] - shares[a] * total) < 2 for a in worth)
        assert not raised
        seen["near the weights"] += 1
        return "rounding"

    assert [Fraction(number) for number in warning.groups()[:3]] == [
        len(raised),
        rounded_down(100 * sum(shares[a] for a in raised)),
        rounded_down(Fraction(100 * sum(worth[a] for a in raised), total)),
    ]
    enough = max(math.ceil(1 / shares[a]) for a in raised)
    assert warning[4] == (f"A --total of {enough} or more avoids that." if enough <= 1_000_000
                          else "No --total is large enough to avoid that.")
    seen["a larger total helps" if enough <= 1_000_000 else "no total helps"] += 1
    return "the one-point minimum and rounding"


def check_why(why, row, difference, leftover):
    """The amounts add up to `difference`, and each but `leftover`'s undoes an adjustment."""
    parts = [re.fullmatch(r"(.+) \((.+)\)", part) for part in why.split("; ") if part]
    amounts = [(part[1], Fraction(part[2])) for part in parts]
    assert sum(amount for _, amount in amounts) == difference

    undone = [(cause, -Fraction(row.get("Adjustment: " + label, 0))) for label, cause in CAUSES.items()]
    assert [each for each in amounts if each[0] != leftover] == [each for each in undone if each[1]]
    seen["several causes"] += len(amounts) > 2


def check_cells(course, marks, row, listed):
    """Checks a student's row of gradebook.csv, and their rows of adjustments.csv."""
    old = old_grade(course, marks)
    expected = []
    for a, points in course.worth.items():
        rate = old.averages.get(a.category, course.pass_mark if old.grade is None else old.grade)
        if not is_score(marks[a]):
            assert row[a.name] == ""
            expected.append((a.name, marks[a].value, rounded_up(rate * points)))
            continue

        scored = nearest(marks[a] / a.out_of * points)
        assert Fraction(row[a.name]) == (min(scored, points) if course.caps_scores else scored)
        if a in old.dropped and scored != nearest(rate * points):
            expected.append((a.name, "dropped score", nearest(rate * points) - scored))
            seen["dropped"] += 1
        if course.caps_scores and scored > points:
            expected.append((a.name, "extra credit", scored - points))
            seen["dropped and cut" if a in old.dropped else "cut"] += 1

    assert expected == [(item["assignment"], item["adjustment"], Fraction(item["points"]))
                        for item in listed if item["adjustment"] != "keeps pass or fail"]

    for heading in row:
        if heading.startswith("Adjustment: "):
            items = [item for item in listed if heading == "Adjustment: " + item["adjustment"]]
            assert Fraction(row[heading]) == sum(Fraction(item["points"]) for item in items)


def check_standing(course, marks, row, standing, leftover):
    """Checks a student's row of standings.csv, and their correction."""
    total, pass_mark = course.total, course.pass_mark
    grade = old_grade(course, marks).grade
    added_up = add_up(row)
    earned = sum(Fraction(row[a.name] or 0) for a in marks)

    def result(share):
        return "pass" if share >= pass_mark else "fail"

    before = "no grade" if grade is None else result(grade)
    assert standing["before"] == standing["after"] == before
    assert standing["unadjusted"] == result(earned / total)
    assert (standing["would change"] == "yes") == (result(earned / total) != before)
    assert standing["would change"] == "no" or standing["why (in points)"]
    assert Fraction(standing["earned points"]) == earned
    assert Fraction(standing["adjustments"]) == added_up - earned
    assert Fraction(standing["total points"]) == added_up
    assert Fraction(standing["unadjusted %"]) == rounded_down(100 * earned / total)
    if grade is None:
        assert added_up == sum(rounded_up(pass_mark * points) for points in course.worth.values())
        seen["no grade"] += 1
    else:
        assert result(added_up / total) == before
        assert 0 <= 100 * grade - Fraction(standing["before %"]) < Fraction(1, 100)
        assert Fraction(standing["after %"]) == rounded_down(100 * added_up / total)
        check_why(standing["why (in points)"], row, earned - nearest(grade * total), leftover)

    correction = Fraction(row["Adjustment: keeps pass or fail"])
    if correction:
        assert result((added_up - correction) / total) != before
        assert added_up == rounded_up(pass_mark * total) - (0 if before == "pass" else Fraction(1, 100))
        seen["raised" if correction > 0 else "lowered"] += 1


def check_summary(printed, standings):
    def in_words(standing, stage):
        percent = standing[stage + " %"]
        return f"{standing[stage]} {percent}%" if percent else standing[stage]

    changed = [each for each in standings if each["would change"] == "yes"]
    assert ("Nobody's pass or fail would change" in printed) == (not changed)
    assert table_after(printed, f"the standing of {len(changed)} student") == [
        [each["id"], *(in_words(each, stage) for stage in ["before", "unadjusted", "after"]),
         f"{each['name']}: {each['why (in points)']}"]
        for each in changed
    ]


def check_policies(course, policies, adjustments, standings):
    def rows(label, *columns):
        return sorted([item[c] for c in columns] for item in adjustments if item["adjustment"] == label)

    pass_line = re.search(f"passes with at least (.*) of {course.total} points", policies)[1]
    assert Fraction(pass_line) == rounded_up(course.pass_mark * course.total)

    placeholders = table_after(policies.partition("4. Excused work")[0], "3. Work awaiting")
    assert sorted(placeholders) == rows("awaiting a grade", "assignment", "id", "points", "name")
    corrections = table_after(policies, "Students at the pass mark")
    assert sorted([id, points.lstrip("+"), name] for id, points, name in corrections) \
        == rows("keeps pass or fail", "id", "points", "name")
    assert table_after(policies, "Students with no grade yet") \
        == [[each["id"], each["name"]] for each in standings if each["before"] == "no grade"]


def check_teacher_can_grade(course, policies):
    """The policies give every figure that the adjustments came from, other than the scores."""
    weights = table_after(policies.partition("3. Work awaiting")[0], "2. Weights")
    assert [(Fraction(weight), name) for weight, name in weights] == [(c.weight, c.name) for c in course.categories]
    assert table_after(policies, "Dropped scores") == [[str(c.drops), c.name] for c in course.categories if c.drops]

    words = " ".join(policies.split())
    assert Fraction(re.search(r"use the pass mark, (\S+)%", words)[1]) == 100 * course.pass_mark
    targets = re.search(r"to (\S+) for a pass, or (\S+) for a fail", words).groups()
    line = rounded_up(course.pass_mark * course.total)
    assert [Fraction(target) for target in targets] == [line, line - Fraction(1, 100)]


def check_results(course, out, printed):
    possible, *rows = read(out / "gradebook.csv")
    worth = course.worth
    assert list(possible.items())[2:2 + len(worth)] == [(a.name, str(worth[a])) for a in worth]
    assert ("Adjustment: extra credit" in possible) == course.caps_scores
    assert sum(map(int, list(possible.values())[2:])) == course.total
    assert all((worth[a] > 0) == (a.category.weight > 0) for a in course.assignments)
    assert {row["assignment"]: int(row["points"]) for row in read(out / "points.csv")} \
        == {a.name: worth[a] for a in course.assignments}

    adjustments = read(out / "adjustments.csv")
    listed = defaultdict(list)
    for item in adjustments:
        listed[item["id"]].append(item)

    leftover = check_minimum(course, printed)
    standings = read(out / "standings.csv")
    assert len(rows) == len(standings) == len(course.students)
    for i, (marks, row, standing) in enumerate(zip(course.students, rows, standings)):
        assert (row["id"], row["name"], standing["id"]) == (str(i), f"طالب, {i}", str(i))
        check_cells(course, marks, row, listed[str(i)])
        check_standing(course, marks, row, standing, leftover)

    check_summary(printed, standings)
    policies = (out / "by-hand.txt").read_text("utf-8")
    check_policies(course, policies, adjustments, standings)
    check_teacher_can_grade(course, policies)


def check_cap_changes_no_total(whole, capped):
    for was, now in zip(read(whole / "gradebook.csv"), read(capped / "gradebook.csv")):
        assert add_up(was) == add_up(now)
        assert all(now[heading] == was[heading] for heading in was if heading.startswith("Adjustment: "))


def check_update_summary(recorded, updated, printed):
    def standing(marks):
        grade = old_grade(updated, marks).grade
        if grade is None:
            return "no grade"
        return f"{'pass' if grade >= updated.pass_mark else 'fail'} {float(rounded_down(100 * grade)):.2f}%"

    new_scores, changed, moved = 0, [], []
    for i, marks in enumerate(updated.students):
        is_new = i >= len(recorded.students)
        for a in updated.worth:
            was = Ungraded.AWAITING if is_new else recorded.students[i][a]
            if was is Ungraded.AWAITING and is_score(marks[a]):
                new_scores += 1
            elif was != marks[a] and not is_new:
                changed.append([str(i), mark_cell(was, "pending"), mark_cell(marks[a], "pending"), a.name])
        was, now = "new" if is_new else standing(recorded.students[i]), standing(marks)
        if was.split()[0] != now.split()[0]:
            moved.append([str(i), was, now, f"طالب, {i}"])

    plural = "s" * (new_scores != 1)
    assert printed.startswith(f"Updated {len(updated.students):,} students, with {new_scores:,} new score{plural}.\n")
    assert table_after(printed, "These marks changed.") == changed
    assert table_after(printed, "These standings changed.") == moved
