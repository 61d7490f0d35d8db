// Proves, from the student's side, that work with no grade can't make anyone fail, and that nobody
// is overtaken through a correction. Those two claims name no average, drop or credit, so they
// would catch a mistake that the rules for those share with their code.
import ./course { Category, Student }
import ./fraction { Fraction }
import ./lines { Line }
import ./plan { Plan, Section }
import ./transcript { PassMark }
import ./weighted { CategoryGrade, Term, graded_weight, graded_work, weighted_sum }

// Every score that the student has in this category reaches the pass mark.
pub spec fn scores_pass(category: Category, student: Student, pass_mark: PassMark) -> Bool {
  every assignment in category.assignments {
    if student.marks.get(assignment.position) is some(:score(score)) {
      10_000 * score.units >= pass_mark.units * assignment.out_of.units
    }
  }
}

spec fn is_not_failing(share: Fraction?, pass_mark: PassMark) -> Bool {
  value = share else return true
  10_000 * value.top.value() >= pass_mark.units * value.bottom.value()
}

proof fn average_passes(
  category_grade: CategoryGrade,
  category: Category,
  student: Student,
  pass_mark: PassMark,
) {
  require scores_pass(category, student, pass_mark)
  require category_grade.averages_the_rest(graded_work(category.assignments, student))
  claim is_not_failing(category_grade.average, pass_mark)

  graded = graded_work(category.assignments, student)
  kept = category_grade.kept(graded)
  sum_le(kept, work => pass_mark.units * work.out_of, work => 10_000 * work.score)
}

proof fn mean_passes(terms: [Term], pass_mark: PassMark) {
  require every term in terms { is_not_failing(term.average, pass_mark) }
  claim 10_000 * weighted_sum(terms).top
    >= pass_mark.units * weighted_sum(terms).bottom * graded_weight(terms)

  if terms.last() is some(last) {
    rest = terms[..terms.size - 1]
    mean_passes(rest, pass_mark)
    if last.average is some(average) {
      sum = weighted_sum(rest)
      share = average.ratio()
      prove 10_000 * share.top * last.weight * sum.bottom
        >= pass_mark.units * share.bottom * last.weight * sum.bottom
    }
  }
}

// A student with no grade gets at least the pass mark's share of each section.
proof fn section_is_held(
  found: [Line],
  section: Section,
  student: Student,
  category_grade: CategoryGrade,
  pass_mark: PassMark,
) {
  require transcript.is_fair(found, section, student, category_grade, none, pass_mark)
  require category_grade.averages_the_rest(graded_work(section.category.assignments, student))
  require category_grade.average is none or section.points.all(points => points == 0)
  claim pass_mark.units * section.points.sum() <= 100 * found.sum(line => line.total_units())

  prove found.sum(line => line.worth) == section.points.sum()

  sum_le(found, line => pass_mark.units * line.worth, line => 100 * line.total_units())
}

// A student with no score below the pass mark has enough points to pass, however much of their work
// is excused or awaiting a grade, even all of it.
pub proof fn only_a_low_score_can_fail(student: Student, plan: Plan, pass_mark: PassMark) {
  require every section in plan.sections { scores_pass(section.category, student, pass_mark) }

  // The conversion finishes, and so do these calls, which it makes on the way.
  require transcript.convert(student, plan, pass_mark) returns _
  require weighted.terms_for(plan.categories(), student) returns _
  require every section in plan.sections {
    weighted.category_grade(section.category, student) returns _
  }

  claim 100 * transcript.convert(student, plan, pass_mark).total_units()
    >= plan.total * pass_mark.units

  found = transcript.convert(student, plan, pass_mark)
  terms = weighted.terms_for(plan.categories(), student)
  prove every i, section in plan.sections { is_not_failing(terms[i].average, pass_mark) } by {
    average_passes(
      weighted.category_grade(section.category, student),
      section.category,
      student,
      pass_mark,
    )
  }

  mean_passes(terms, pass_mark)
  if found.grade is none {
    prove every term in terms { term.average is none or term.weight == 0 }
    prove every i, section in plan.sections {
      pass_mark.units * section.points.sum()
        <= 100 * found.sections[i].sum(line => line.total_units())
    } by {
      section_is_held(
        found.sections[i],
        section,
        student,
        weighted.category_grade(section.category, student),
        pass_mark,
      )
    }

    sum_scaled(
      plan.sections,
      pass_mark.units,
      section => section.points.sum(),
      section => pass_mark.units * section.points.sum(),
    )
  }
}

// A correction never puts a student ahead of one whose grade, and whose points without a
// correction, are both at least as high.
pub proof fn corrections_keep_the_order(
  lower: Student,
  higher: Student,
  plan: Plan,
  pass_mark: PassMark,
) {
  spec low = transcript.convert(lower, plan, pass_mark)
  spec high = transcript.convert(higher, plan, pass_mark)

  require low.grade is some(low_grade)
    and high.grade is some(high_grade)
    and high_grade.is_at_least(low_grade)
  require transcript.units_in(high.sections) >= transcript.units_in(low.sections)

  claim high.total_units() >= low.total_units()
}
