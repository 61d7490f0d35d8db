// Grades a student as the current gradebook does.
import ./course { Assignment, Category, Student }
import ./fraction { Fraction, Ratio }

// `dropped` has the dropped assignments' positions. There's no `average` if nothing is graded.
pub data CategoryGrade { average: Fraction?, dropped: Set<Size> }

// A score and what it's out of, both in an Amount's units.
pub data Graded { position: Size, score: Size, out_of: Size } where out_of > 0

// Of two equal percentages the larger assignment is worse, since dropping it helps more.
pub spec fn Graded.is_worse_than(self, other: Graded) -> Bool {
  lead = @score * other.out_of - other.score * @out_of
  if lead == 0 { @out_of > other.out_of } else { lead < 0 }
}

fn Graded.is_dropped_before(self, other: Graded) -> Bool {
  claim result == @is_worse_than(other)

  mine = i128(@score) * other.out_of
  theirs = i128(other.score) * @out_of
  mine < theirs or (mine == theirs and @out_of > other.out_of)
}

// The student's work that has a score, which leaves out what's excused or awaiting a grade.
pub spec fn graded_work(assignments: [Assignment], student: Student) -> [Graded] {
  assignments.filter_map(assignment => match student.marks.get(assignment.position) {
    some(:score(score)) => some(Graded {
      position: assignment.position,
      score: score.units,
      out_of: assignment.out_of.units,
    })
    else => none
  })
}

pub spec fn CategoryGrade.kept(self, graded: [Graded]) -> [Graded] {
  graded.filter(work => not @dropped.has(work.position))
}

// Just `drops` scores are dropped, or all but one, and none that's kept is worse than those.
pub spec fn CategoryGrade.drops_the_worst(self, graded: [Graded], drops: Int) -> Bool {
  @kept(graded).size == min(graded.size, max(graded.size - drops, 1))
    and (every position in @dropped {
      any work in graded { work.position == position }
    })
    and every work in graded {
      if @dropped.has(work.position) {
        every other in @kept(graded) { not other.is_worse_than(work) }
      }
    }
}

// The average is the points scored out of the points possible, on the work that's kept.
pub spec fn CategoryGrade.averages_the_rest(self, graded: [Graded]) -> Bool {
  average = @average else return graded.is_empty()
  average.top.value() == @kept(graded).sum(work => work.score)
    and average.bottom.value() == @kept(graded).sum(work => work.out_of)
}

// Only graded work takes part, so excused and awaiting work can't use up a drop. One score is
// always kept.
pub fn category_grade(category: Category, student: Student) -> CategoryGrade {
  claim result.drops_the_worst(graded_work(category.assignments, student), category.drops)
  claim result.averages_the_rest(graded_work(category.assignments, student))

  drop_and_average(scores_in(category, student), category.drops)
}

spec fn has_distinct_positions(graded: [Graded]) -> Bool {
  every i in 0..graded.size {
    every j in 0..i { graded[i].position != graded[j].position }
  }
}

fn scores_in(category: Category, student: Student) -> List<Graded> {
  claim result == graded_work(category.assignments, student)
  claim has_distinct_positions(result)

  var graded = List<Graded>()
  for assignment in category.assignments {
    :score(score) = student.mark(assignment) else continue
    graded.push(Graded {
      position: assignment.position,
      score: score.units,
      out_of: assignment.out_of.units,
    })
  }

  graded
}

fn drop_and_average(take graded: List<Graded>, drops: Size) -> CategoryGrade {
  proved require has_distinct_positions(graded)
  claim result.drops_the_worst(old graded, drops) and result.averages_the_rest(old graded)

  if graded.is_empty() { return CategoryGrade { average: none, dropped: Set() } }

  graded.sort_with((a, b) => a.is_dropped_before(b))
  spec ranked = graded
  kept = graded.split_off(min(drops, graded.size - 1))
  grade = CategoryGrade {
    average: Fraction(kept.sum(work => work.score), kept.sum(work => work.out_of)),
    dropped: Set.of(graded.map(work => work.position)),
  }

  prove is_strict_weak_order(old graded, (a, b) => a.is_dropped_before(b))
  prove has_distinct_positions(ranked)
  prove every work in graded { grade.dropped.has(work.position) }
  prove every work in kept { not grade.dropped.has(work.position) }
  prove ranked == graded + kept
  prove grade.kept(ranked) == kept
  prove is_permutation(grade.kept(old graded), kept) by {
    permutation_filter(old graded, ranked, work => not grade.dropped.has(work.position))
  }

  prove every work in graded {
    every other in kept { not other.is_worse_than(work) }
  }

  grade
}

// A category's part in the course grade. The weight is in an Amount's units.
pub data Term { weight: Size, average: Fraction? }

pub fn terms_for(categories: [Category], student: Student) -> List<Term> {
  claim result.size == categories.size
  claim every i, category in categories {
    result[i].weight == category.weight.units
      and result[i].average == category_grade(category, student).average
  }

  categories.map(category => Term {
    weight: category.weight.units,
    average: category_grade(category, student).average,
  })
}

// The sum of each average times its weight.
pub spec fn weighted_sum(terms: [Term]) -> Ratio {
  claim result.bottom > 0

  last = terms.last() else return Ratio { top: 0, bottom: 1 }
  rest = weighted_sum(terms[..terms.size - 1])
  average = last.average else return rest
  Ratio {
    top: rest.top * average.bottom.value() + last.weight * average.top.value() * rest.bottom,
    bottom: rest.bottom * average.bottom.value(),
  }
}

pub spec fn graded_weight(terms: [Term]) -> Int {
  terms.sum(term => if term.average is none { 0 } else { term.weight })
}

// Returns the weighted mean of the categories in which something is graded, or none if none of
// those has any weight.
pub fn course_grade(categories: [Category], student: Student) -> Fraction? {
  spec counted = terms_for(categories, student)
  claim (result is none) == (graded_weight(counted) == 0)
  claim if result is some(grade) {
    grade.top.value() == weighted_sum(counted).top
      and grade.bottom.value() == weighted_sum(counted).bottom * graded_weight(counted)
  }

  terms = terms_for(categories, student)
  var sum = Fraction(0, 1), weight = 0
  for at, term in terms {
    invariant weight == graded_weight(terms[..at])
    invariant sum.top.value() == weighted_sum(terms[..at]).top
    invariant sum.bottom.value() == weighted_sum(terms[..at]).bottom

    average = term.average else continue
    sum = sum.plus(average.times(Fraction(term.weight, 1)))
    weight += term.weight
  }

  if weight == 0 { none } else { sum.times(Fraction(1, weight)) }
}
