"""The old gradebook, the new point values and an update's cells, in exact fractions.

This is written from the rules, and shares nothing with the command.
"""
import math
from collections import Counter, namedtuple
from fractions import Fraction

Category = namedtuple("Category", "name weight drops")
Assignment = namedtuple("Assignment", "name category out_of")
UNGRADED = {"EX": "excused work", "": "awaiting a grade", "pending": "awaiting a grade"}
WORDS = {"EX": "EX", "excused": "EX", "pending": "pending", "missing": Fraction(0)}
seen = Counter()


def rounded_up(points):
    return Fraction(math.ceil(100 * points), 100)


def rounded_down(points):
    return Fraction(math.floor(100 * points), 100)


def nearest(points):
    return rounded_down(points + Fraction(1, 200))


def old_standing(categories, marks):
    """Returns each category's average if it has one, the dropped work, and the grade or None."""
    averages, dropped = {}, set()
    for category in categories:
        graded = [a for a in marks if a.category is category and marks[a] not in UNGRADED]
        for _ in range(category.drops):
            if len(graded) > 1:
                lowest = min(graded, key=lambda a: (Fraction(marks[a], a.out_of), -a.out_of))
                graded.remove(lowest)
                dropped.add(lowest)
        if graded:
            averages[category] = Fraction(sum(marks[a] for a in graded), sum(a.out_of for a in graded))
    weight = sum(category.weight for category in averages)
    grade = sum(c.weight * averages[c] for c in averages) / weight if weight else None
    return averages, dropped, grade


def largest_remainders(total, weights):
    exact = [Fraction(total * weight) / sum(weights) for weight in weights]
    shares = [math.floor(share) for share in exact]
    by_remainder = sorted(range(len(weights)), key=lambda i: shares[i] - exact[i])
    for i in by_remainder[:total - sum(shares)]:
        shares[i] += 1
    return shares


def share_out(total, weights, minimums):
    """Gives the first part that falls short its minimum, and shares the rest without it."""
    shares = largest_remainders(total, weights)
    for i, minimum in enumerate(minimums):
        if shares[i] < minimum:
            seen["held at a minimum"] += 1
            rest = share_out(total - minimum, weights[:i] + weights[i + 1:], minimums[:i] + minimums[i + 1:])
            return rest[:i] + [minimum] + rest[i:]
    return shares


def point_values(categories, assignments, total):
    """Returns each assignment's points, in the order of the new gradebook's columns."""
    groups = [[a for a in assignments if a.category is category] for category in categories]
    minimums = [[1 if a.category.weight else 0 for a in group] for group in groups]
    shares = share_out(total, [c.weight for c in categories], [sum(least) for least in minimums])
    worth = {}
    for group, share, least in zip(groups, shares, minimums):
        worth.update(zip(group, share_out(share, [a.out_of for a in group], least)))
    return worth


def mark_after(mark, cell, out_of, points, cap):
    """Returns what a cell of the platform's gradebook makes of a mark, or None if it's unclear."""
    if cell == "":
        return mark if mark in UNGRADED else None
    if cell in WORDS:
        return WORDS[cell]
    number = Fraction(cell)
    if mark not in UNGRADED and nearest(mark / out_of * points) == number:
        return mark
    if cap and mark not in UNGRADED and mark > out_of and number == points:
        return mark
    if number == 0:
        return None if mark == "EX" else number
    for places in range(5):
        for rounding in [math.ceil, math.floor]:
            score = Fraction(rounding(number / points * out_of * 10**places), 10**places)
            if nearest(score / out_of * points) == number:
                seen.update([rounding.__name__, f"{places} places"])
                return score
    return None
