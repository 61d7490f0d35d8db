#!/usr/bin/env python3
"""Has a teacher follow by-hand.txt in random courses, and checks their gradebook against $PROGRAM's.

The teacher takes a step only if the policy has the words for it, so a policy that leaves one out
gives a wrong row. The right row is what a plain run gives for the marks that the teacher gave.
"""
import os
import random
import re
import subprocess
from collections import Counter
from dataclasses import replace
from fractions import Fraction
from pathlib import Path

import command
import draw
import model
from command import as_text, read
from model import Ungraded, is_score, nearest, rounded_up

EXCUSED, AWAITING, DROPPED, EXTRA = "excused work", "awaiting a grade", "dropped score", "extra credit"
CORRECTION = "keeps pass or fail"
seen = Counter()


class Student:
    """The marks that a student was given, and what the platform has for them."""

    def __init__(self, marks):
        self.marks = marks
        self.recorded = dict(marks)  # what scores.csv has
        self.cells = {}              # by the assignment's name, for those that aren't empty
        self.adjustments = {}        # by label and the assignment's name

    def row(self):
        """Returns the platform's cells that aren't empty, by heading."""
        sums = dict.fromkeys([EXCUSED, AWAITING, DROPPED, EXTRA, CORRECTION], Fraction(0))
        for (label, _), points in self.adjustments.items():
            sums[label] += points
        return {**self.cells, **{"Adjustment: " + label: points for label, points in sums.items()}}


class Teacher:
    def __init__(self, folder, course):
        self.folder = folder
        self.course = replace(course, students=[])
        self.students = [Student(marks) for marks in course.students]
        self.folders = 0
        self.gradebook = self.new_folder()
        self.save_recorded()
        self.take_in(self.plain_run())

    def new_folder(self):
        self.folders += 1
        return self.folder / str(self.folders)

    def save_recorded(self):
        command.write_course(self.gradebook, replace(self.course, students=[each.recorded for each in self.students]))

    def run_as_told(self, first_word, **paths):
        """Runs the command in by-hand.txt that has this first word, with paths for its capitals."""
        told = re.search(f"to-points ({first_word} .*)", self.text)[1]
        subprocess.check_output([os.environ["PROGRAM"], *(paths.get(word, word) for word in told.split())])

    def plain_run(self):
        folder, out = self.new_folder(), self.new_folder()
        command.write_course(folder, replace(self.course, students=[each.marks for each in self.students]))
        command.run(folder, self.course, out)
        return out

    def take_in(self, out):
        """Imports a run's gradebook.csv, and reads its other files."""
        self.text = (out / "by-hand.txt").read_text("utf-8")
        self.worth = {row["assignment"]: int(row["points"]) for row in read(out / "points.csv")}
        for student, row in zip(self.students, read(out / "gradebook.csv")[1:]):
            student.cells = {name: Fraction(row[name]) for name in self.worth if row[name]}
            student.adjustments = {}
        for row in read(out / "adjustments.csv"):
            adjustments = self.students[int(row["id"])].adjustments
            adjustments[row["adjustment"], row["assignment"]] = Fraction(row["points"])

    def policy(self, title):
        """Returns the words of the policy with this title, on one line, or none if it's absent."""
        policies = re.split(r"\n\n\d\. ", self.text)
        return " ".join(next((each for each in policies if each.startswith(title)), "").split())

    def earned(self, score, a):
        return nearest(score / a.out_of * self.worth[a.name])

    def enter_score(self, student, a, score):
        was, student.marks[a] = student.marks[a], score
        student.cells[a.name] = self.earned(score, a)
        if "enter just those points" in self.policy("Extra credit"):
            student.cells[a.name] = min(student.cells[a.name], self.worth[a.name])
            student.adjustments[EXTRA, a.name] = self.earned(score, a) - student.cells[a.name]

        titles = {Ungraded.EXCUSED: "Excused work", Ungraded.AWAITING: "Work awaiting a grade"}
        policy = self.policy(titles.get(was, "Passing"))
        if "subtract the placeholder" in policy:
            student.adjustments.pop((AWAITING, a.name), None)
        if "If it's graded after all, subtract that credit" in policy:
            student.adjustments.pop((EXCUSED, a.name), None)
        self.finish(student, policy)

    def excuse(self, student, a):
        student.marks[a] = Ungraded.EXCUSED
        policy = self.policy("Excused work")
        if "Take out any score that the work has" in policy:
            student.cells.pop(a.name, None)
        if "subtract any placeholder" in policy:
            student.adjustments.pop((AWAITING, a.name), None)
        student.adjustments[EXCUSED, a.name] = rounded_up(self.at_average(student)[a])
        self.finish(student, policy)

    def at_average(self, student):
        """Returns each assignment's points x the student's average."""
        old = model.old_grade(self.course, student.marks)
        stand_in = self.course.pass_mark if old.grade is None else old.grade
        return {a: self.worth[a.name] * old.averages.get(a.category, stand_in) for a in self.course.assignments}

    def finish(self, student, policy):
        if "work out the student's other adjustments again" in policy:
            self.adjust_again(student)
        if "For every student, the grade decides" in self.policy("Passing"):
            self.correct(student)

    def adjust_again(self, student):
        """by-hand.txt leaves the rounding of an adjustment open, so this rounds as the command does."""
        dropped = model.old_grade(self.course, student.marks).dropped
        for a, points in self.at_average(student).items():
            for label in [EXCUSED, AWAITING]:
                if (label, a.name) in student.adjustments:
                    student.adjustments[label, a.name] = rounded_up(points)
            top_up = nearest(points) - self.earned(student.marks[a], a) if a in dropped else 0
            student.adjustments[DROPPED, a.name] = top_up
            if a.name not in student.cells:
                student.adjustments.pop((EXTRA, a.name), None)

    def correct(self, student):
        policy = self.policy("Passing")
        pass_mark = Fraction(re.search(r"it passes at (\S+)% or more", policy)[1]) / 100
        line = Fraction(re.search(r"passes with at least (\S+)", policy)[1])
        for_pass, for_fail = map(Fraction, re.search(r"to (\S+) for a pass, or (\S+) for a fail", policy).groups())

        student.adjustments[CORRECTION, ""] = 0
        total, grade = sum(student.row().values()), model.old_grade(self.course, student.marks).grade
        if grade is not None and (total >= line) != (grade >= pass_mark):
            student.adjustments[CORRECTION, ""] = (for_pass if grade >= pass_mark else for_fail) - total
            seen["corrected", grade >= pass_mark] += 1

    def goes_in_scores(self, score, recorded, a):
        """Whether by-hand.txt says to write this new score in scores.csv before an update."""
        intro = self.policy("POLICIES")
        old_points = self.earned(recorded, a) if is_score(recorded) else None
        return ("if it isn't a whole number" in intro and score.denominator > 1
                or "if it earns the same points" in intro and self.earned(score, a) == old_points
                or "more than 100 times its points" in intro and a.out_of > 100 * self.worth[a.name]
                or "To lower a score to exactly full marks" in self.policy("Extra credit") and score == a.out_of)

    def exported_row(self, student):
        row = student.row()
        for a, mark in student.marks.items():
            if mark == student.recorded[a] or mark is Ungraded.AWAITING:
                continue
            if is_score(mark) and self.goes_in_scores(mark, student.recorded[a], a):
                student.recorded[a] = mark
            if mark is Ungraded.EXCUSED:
                row[a.name] = "EX"
            elif mark == 0:
                row[a.name] = "missing"
            elif "write all that the score earns in its cell" in self.policy("Extra credit"):
                row[a.name] = self.earned(mark, a)
        return row

    def update(self):
        file, out = self.gradebook / "platform.csv", self.new_folder()
        headings = [*self.worth, *["Adjustment: " + EXTRA] * self.course.caps_scores]
        rows = [self.exported_row(student) for student in self.students]
        command.write(file, [["id", "name", *headings], ["", "Points possible", *(self.worth.get(h, 0) for h in headings)]]
                    + [[i, "", *(row.get(h, "") for h in headings)] for i, row in enumerate(rows)])
        self.save_recorded()
        self.run_as_told("GRADEBOOK", GRADEBOOK=self.gradebook, FILE=file, NEW=out)
        self.take_in(out)

        self.gradebook = out
        for student, row in zip(self.students, read(out / "scores.csv")):
            assert all(row[a.name] == command.mark_cell(mark, "") for a, mark in student.marks.items())
            student.recorded = dict(student.marks)

    def change_assignments(self, assignments):
        policy = self.policy("Weights")
        if "update first" in policy:
            self.update()
        self.course = replace(self.course, assignments=assignments)
        for student in self.students:
            student.marks = {a: student.marks.get(a, Ungraded.AWAITING) for a in assignments}
            student.recorded = {a: student.recorded.get(a, Ungraded.AWAITING) for a in assignments}
        if "change assignments.csv and scores.csv" in policy:
            self.save_recorded()
        if "Import NEWER/gradebook.csv" in policy:
            out = self.new_folder()
            self.run_as_told("NEW", NEW=self.gradebook, NEWER=out)
            self.take_in(out)

    def check(self):
        for student, right in zip(self.students, read(self.plain_run() / "gradebook.csv")[1:]):
            row = student.row()
            for heading in list(right)[2:]:
                assert row.get(heading) == (Fraction(right[heading]) if right[heading] else None), \
                    f"student {right['id']} has {as_text(row.get(heading))} under {heading}, and not {right[heading]!r}"


def change_a_mark(rng, teacher, student):
    a = rng.choice(teacher.course.assignments)
    was = "a score" if is_score(student.marks[a]) else student.marks[a].value
    if was != EXCUSED and rng.random() < 0.3:
        teacher.excuse(student, a)
        seen["excused", was] += 1
    else:
        close = a.out_of * (teacher.course.pass_mark + Fraction(rng.choice([-2, -1, 0, 0, 1, 2, 3]), 5))
        teacher.enter_score(student, a, max(Fraction(0), round(close, rng.choice([0, 0, 1, 4]))))
        seen["graded", was] += 1


def add_or_remove_an_assignment(rng, teacher, name):
    a = rng.choice(teacher.course.assignments)
    others = [each for each in teacher.course.assignments if each != a]
    if any(each.category == a.category for each in others) and rng.random() < 0.5:
        teacher.change_assignments(others)
        seen["removed"] += 1
    else:
        teacher.change_assignments([*teacher.course.assignments, model.Assignment(name, a.category, rng.choice(draw.OUT_OFS))])
        seen["added"] += 1


def check_term(seed):
    rng = random.Random(seed)
    pass_mark = rng.choice(draw.PASS_MARKS) / 100
    gradebook = draw.draw_gradebook(rng, rng.randint(1, 3), 5, 15, pass_mark)
    total, caps_scores = rng.choice([20, 37, 100, 1000]), rng.choice([False, True])
    print("seed", seed)

    folder = Path(f"course-{seed}")
    folder.mkdir()
    teacher = Teacher(folder, model.Course(*gradebook, total, pass_mark, caps_scores))
    for week in range(4):
        for student in teacher.students:
            change_a_mark(rng, teacher, student)
        teacher.check()
        if rng.random() < 0.3:
            add_or_remove_an_assignment(rng, teacher, f"Week {week}")
            teacher.check()
    teacher.update()
    teacher.check()


for seed in range(150):
    check_term(seed)
for case in [("excused", AWAITING), ("excused", "a score"), ("graded", AWAITING), ("graded", EXCUSED),
             ("graded", "a score"), ("corrected", True), ("corrected", False), "added", "removed"]:
    assert seen[case] >= 20, (case, seen)
