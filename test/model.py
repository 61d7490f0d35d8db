"""The old gradebook, the new point values and an update's cells, in exact fractions.

This is written from the rules, and shares nothing with the command.
"""
import math
from collections import Counter, namedtuple
from dataclasses import dataclass
from enum import Enum
from fractions import Fraction
from functools import cached_property


@dataclass(frozen=True, eq=False)
class Category:
    name: str
    weight: Fraction
    drops: int


@dataclass(frozen=True, eq=False)
class Assignment:
    name: str
    category: Category
    out_of: Fraction


@dataclass(frozen=True)
class Course:
    """A course, and the options that it's moved with."""
    categories: list
    assignments: list
    students: list  # each one's marks, by assignment
    total: int
    pass_mark: Fraction  # out of 1
    caps_scores: bool

    @cached_property
    def worth(self):
        return point_values(self)


class Ungraded(Enum):
    """A mark is a score, or one of these. The value is its adjustment's label."""
    EXCUSED = "excused work"
    AWAITING = "awaiting a grade"


# `averages` has the categories in which something is graded, and `grade` may be None.
OldGrade = namedtuple("OldGrade", "averages dropped grade")

WORDS = {"EX": Ungraded.EXCUSED, "excused": Ungraded.EXCUSED, "pending": Ungraded.AWAITING, "missing": Fraction(0)}

# How often each case came up, so that a script can tell that its random courses reached them all.
seen = Counter()


def is_score(mark):
    return not isinstance(mark, Ungraded)


def rounded_up(points):
    return Fraction(math.ceil(100 * points), 100)


def rounded_down(points):
    return Fraction(math.floor(100 * points), 100)


def nearest(points):
    return rounded_down(points + Fraction(1, 200))


def old_grade(course, marks):
    averages, dropped = {}, set()
    for category in course.categories:
        graded = [a for a in marks if a.category is category and is_score(marks[a])]
        for _ in range(category.drops):
            if len(graded) > 1:
                lowest = min(graded, key=lambda a: (Fraction(marks[a], a.out_of), -a.out_of))
                graded.remove(lowest)
                dropped.add(lowest)
        if graded:
            averages[category] = Fraction(sum(marks[a] for a in graded), sum(a.out_of for a in graded))
    weight = sum(category.weight for category in averages)
    grade = sum(c.weight * averages[c] for c in averages) / weight if weight else None
    return OldGrade(averages, dropped, grade)


def largest_remainders(total, weights):
    exact = [Fraction(total * weight) / sum(weights) for weight in weights]
    shares = [math.floor(share) for share in exact]
    by_remainder = sorted(range(len(weights)), key=lambda i: shares[i] - exact[i])
    for i in by_remainder[:total - sum(shares)]:
        shares[i] += 1
    return shares


def share_out(total, weights, minimums):
    """Gives the first part that falls short its minimum, and shares the rest without it."""
    shares = largest_remainders(total, weights)
    for i, minimum in enumerate(minimums):
        if shares[i] < minimum:
            seen["held at a minimum"] += 1
            rest = share_out(total - minimum, weights[:i] + weights[i + 1:], minimums[:i] + minimums[i + 1:])
            return rest[:i] + [minimum] + rest[i:]
    return shares


def point_values(course):
    """Returns each assignment's points, in the order of the new gradebook's columns."""
    groups = [[a for a in course.assignments if a.category is category] for category in course.categories]
    minimums = [[1 if a.category.weight else 0 for a in group] for group in groups]
    shares = share_out(course.total, [c.weight for c in course.categories], [sum(least) for least in minimums])
    worth = {}
    for group, share, least in zip(groups, shares, minimums):
        worth.update(zip(group, share_out(share, [a.out_of for a in group], least)))
    return worth


def mark_after(course, assignment, mark, cell):
    """Returns what a cell of the platform's gradebook makes of a mark, or None if it's unclear."""
    out_of, points = assignment.out_of, course.worth[assignment]
    if cell == "":
        return None if is_score(mark) else mark
    if cell in WORDS:
        return WORDS[cell]
    number = Fraction(cell)
    if is_score(mark) and nearest(mark / out_of * points) == number:
        return mark
    if course.caps_scores and is_score(mark) and mark > out_of and number == points:
        return mark
    if number == 0:
        return None if mark is Ungraded.EXCUSED else number
    for places in range(5):
        for rounding in [math.ceil, math.floor]:
            score = Fraction(rounding(number / points * out_of * 10**places), 10**places)
            if nearest(score / out_of * points) == number:
                seen.update([rounding.__name__, f"{places} places"])
                return score
    return None
