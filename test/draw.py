"""Draws random courses."""
from fractions import Fraction

from model import Assignment, Category, Ungraded


def numbers(text):
    return [Fraction(word) for word in text.split()]


PASS_MARKS = numbers("60 60 60 59.5 66.67 49.99 85 0.01 0 100")
WEIGHTS = numbers("10 15 25 33 1 12.5 33.3333 0.0001")
OUT_OFS = numbers("5 10 10 15 35 100 7.5 0.3 12.3456")
UNGRADED = [Ungraded.EXCUSED, Ungraded.AWAITING, Ungraded.AWAITING]
SMALLEST = Fraction(1, 10_000)


def draw_gradebook(rng, category_count, most_assignments, student_count, pass_mark):
    """Returns the categories, assignments and students of a Course."""
    categories = [
        Category(f"C{i}", rng.choice(WEIGHTS + [0] * (i > 0)), rng.choice([0, 0, 1, 3]))
        for i in range(category_count)
    ]
    assignments = [
        Assignment(f"{category.name}-{i}", category, rng.choice(OUT_OFS))
        for category in categories
        for i in range(rng.randint(1, most_assignments))
    ]
    rng.shuffle(assignments)
    students = [draw_marks(rng, assignments, pass_mark) for _ in range(student_count)]
    return categories, assignments, students


def draw_marks(rng, assignments, pass_mark):
    # Most students are on the pass mark or close to it, where rounding decides the result.
    fifths = rng.choice([[0], [-1, 0, 1], [-1, 0, 0, 1], [-3, -2, -1, 0, 1, 2, 3]])
    nudges = rng.choice([[0], [0], [-SMALLEST, 0, SMALLEST]])
    ungraded = rng.choice([0, 0.2, 0.9])

    def draw_score(out_of):
        exact = out_of * (pass_mark + Fraction(rng.choice(fifths), 5))
        return max(0, round(exact, 4) + rng.choice(nudges))

    return {
        a: rng.choice(UNGRADED) if rng.random() < ungraded else draw_score(a.out_of)
        for a in assignments
    }
