// Grades a student as the current gradebook does.
import ./course { Category, Student }
import ./fraction { Fraction }

// `dropped` has the dropped assignments' positions. There's no `average` if nothing is graded.
pub data CategoryGrade { average: Fraction?, dropped: Set<Size> }

// A score and what it's out of, both in an Amount's units.
data Graded { position: Size, score: Int, out_of: Int }

// Of two equal percentages the larger assignment goes first, since dropping it helps more.
fn Graded.is_dropped_before(self, other: Graded) -> Bool {
  mine = i128(@score) * other.out_of
  theirs = i128(other.score) * @out_of
  mine < theirs or (mine == theirs and @out_of > other.out_of)
}

// Only graded work takes part, so excused and awaiting work can't use up a drop. One score is
// always kept.
pub fn category_grade(category: Category, student: Student) -> CategoryGrade {
  var graded = List<Graded>()
  for assignment in category.assignments {
    :score(score) = student.mark(assignment) else continue
    graded.push(Graded {
      position: assignment.position,
      score: score.units,
      out_of: assignment.out_of.units,
    })
  }

  if graded.is_empty() { return CategoryGrade { average: none, dropped: Set() } }

  graded.sort_with((a, b) => a.is_dropped_before(b))
  kept = graded.split_off(min(category.drops, graded.size - 1))
  CategoryGrade {
    average: Fraction(kept.sum(work => work.score), kept.sum(work => work.out_of)),
    dropped: Set.of(graded.map(work => work.position)),
  }
}

// Returns the weighted mean of the categories in which something is graded, or none if none of
// those has any weight.
pub fn course_grade(categories: [Category], student: Student) -> Fraction? {
  var sum = Fraction(0, 1), weight = 0
  for category in categories {
    average = category_grade(category, student).average else continue
    sum = sum.plus(average.times(Fraction(category.weight.units, 1)))
    weight += category.weight.units
  }

  if weight == 0 { none } else { sum.times(Fraction(1, weight)) }
}
