// Grades a student as the current gradebook does.
import ./course { Category, Student }
import ./fraction { Fraction }

// `dropped` has the dropped assignments' positions. There's no `average` if nothing is graded.
pub data CategoryGrade { average: Fraction?, dropped: Set<Size> }

// A score and what it's out of, both in an Amount's units.
data Graded { position: Size, score: Int, out_of: Int }

// Of two equal percentages the larger assignment goes first, since dropping it helps more.
fn Graded.is_dropped_before(self, other: Graded) -> Bool {
  mine = i128(@score) * other.out_of
  theirs = i128(other.score) * @out_of
  mine < theirs or (mine == theirs and @out_of > other.out_of)
}

// Only graded work takes part, so excused and awaiting work can't use up a drop. One score is
// always kept.
pub fn category_grade(category: Category, student: Student) -> CategoryGrade {
  var graded = List<Graded>()
  for assignment in category.assignments {
    :score(score) = student.mark(assignment) else continue
    graded.push(Graded {
      position: assignment.position,
      score: score.units,
      out_of: assignment.out_of.units,
    })
  }

  if graded.is_empty() { return CategoryGrade { average: none, dropped: Set() } }

  graded.sort_with((a, b) => a.is_dropped_before(b))
  kept = graded.split_off(min(category.drops, graded.size - 1))
  CategoryGrade {
    average: Fraction(kept.sum(work => work.score), kept.sum(work => work.out_of)),
    dropped: Set.of(graded.map(work => work.position)),
  }
}

// A category's part in the course grade. The weight is in an Amount's units.
pub data Term { weight: Size, average: Fraction? }

pub fn terms_for(categories: [Category], student: Student) -> List<Term> {
  claim result.size == categories.size
  claim every i, category in categories {
    result[i].weight == category.weight.units
      and result[i].average == category_grade(category, student).average
  }

  categories.map(category => Term {
    weight: category.weight.units,
    average: category_grade(category, student).average,
  })
}

pub spec data Ratio { top: Int, bottom: Int }

// The sum of each average times its weight.
pub spec fn weighted_sum(terms: [Term]) -> Ratio {
  claim result.bottom > 0

  last = terms.last() else return Ratio { top: 0, bottom: 1 }
  rest = weighted_sum(terms[..terms.size - 1])
  average = last.average else return rest
  Ratio {
    top: rest.top * average.bottom.value() + last.weight * average.top.value() * rest.bottom,
    bottom: rest.bottom * average.bottom.value(),
  }
}

pub spec fn graded_weight(terms: [Term]) -> Int {
  terms.sum(term => if term.average is none { 0 } else { term.weight })
}

// Returns the weighted mean of the categories in which something is graded, or none if none of
// those has any weight.
pub fn course_grade(categories: [Category], student: Student) -> Fraction? {
  spec counted = terms_for(categories, student)
  claim (result is none) == (graded_weight(counted) == 0)
  claim if result is some(grade) {
    grade.top.value() == weighted_sum(counted).top
      and grade.bottom.value() == weighted_sum(counted).bottom * graded_weight(counted)
  }

  terms = terms_for(categories, student)
  var sum = Fraction(0, 1), weight = 0
  for at, term in terms {
    invariant weight == graded_weight(terms[..at])
    invariant sum.top.value() == weighted_sum(terms[..at]).top
    invariant sum.bottom.value() == weighted_sum(terms[..at]).bottom

    average = term.average else continue
    sum = sum.plus(average.times(Fraction(term.weight, 1)))
    weight += term.weight
  }

  if weight == 0 { none } else { sum.times(Fraction(1, weight)) }
}
