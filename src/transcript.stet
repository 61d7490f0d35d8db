// Moves one student's marks into points, and keeps their pass or fail.
import ./adjustment { Kind }
import ./course { Student }
import ./fraction { Fraction, Ratio }
import ./lines { Line, Points, Rate }
import ./plan { Plan, Section, Total }
import ./weighted { CategoryGrade }

pub type PassMark = Decimal(2) where 0 <= it <= 100

// `grade` is the student's grade in the current gradebook, and `sections` has their lines for each
// of the plan's sections. `correction` is 0 unless the new point values would have changed their
// pass or fail, through rounding or the one-point minimum.
pub data Transcript {
  student: Student,
  grade: Fraction?,
  sections: List<List<Line>>,
  correction: Points,
}

// What the platform would add up if there were no adjustments.
pub fn Transcript.earned(self) -> Points {
  claim result.units == @earned_units()

  @sections.sum(section => section.sum(line => line.earned_points()))
}

pub fn Transcript.adjusted(self, kind: Kind) -> Points {
  claim result.units == @adjusted_units(kind)

  // Choosing once, and not for each line, keeps a large course fast.
  match kind {
    :excused | :awaiting | :dropped =>
      @sections.sum(section => section.sum(line => line.stand_in_for(kind)))
    :extra_credit => @sections.sum(section => section.sum(line => line.extra_credit))
    :correction => @correction
  }
}

pub spec fn Transcript.earned_units(self) -> Int {
  @sections.sum(section => section.sum(line => line.earned_points().units))
}

pub spec fn Transcript.adjusted_units(self, kind: Kind) -> Int {
  match kind {
    :excused | :awaiting | :dropped =>
      @sections.sum(section => section.sum(line => line.adjusted_for(kind).units))
    :extra_credit => @extra_units()
    :correction => @correction.units
  }
}

pub spec fn Transcript.extra_units(self) -> Int {
  @sections.sum(section => section.sum(line => line.extra_credit.units))
}

// Every point in the total was earned, or else is under exactly one label.
pub proof fn total_by_labels(found: Transcript) {
  claim found.total_units()
    == found.earned_units() + Kind.all.sum(kind => found.adjusted_units(kind))

  prove every section in found.sections {
    section.sum(line => line.total_units())
      == section.sum(line => line.earned_points().units)
        + section.sum(line => line.adjusted_for(:excused).units)
        + section.sum(line => line.adjusted_for(:awaiting).units)
        + section.sum(line => line.adjusted_for(:dropped).units)
        + section.sum(line => line.extra_credit.units)
  }
}

// All that was earned and every adjustment, in hundredths of a point.
pub spec fn Transcript.total_units(self) -> Int { units_in(@sections) + @correction.units }

pub spec fn units_in(sections: [List<Line>]) -> Int {
  sections.sum(section => section.sum(line => line.total_units()))
}

// What the platform adds up.
pub fn Transcript.total(self) -> Points {
  claim result.units == @total_units()

  points_in(@sections) + @correction
}

fn points_in(sections: [List<Line>]) -> Points {
  claim result.units == units_in(sections)

  sections.sum(section => {
    section.sum(line => line.earned_points() + line.stand_in_points() + line.extra_credit)
  })
}

pub fn grade_passes(grade: Fraction, pass_mark: PassMark) -> Bool {
  claim result == (10_000 * grade.top.value() >= pass_mark.units * grade.bottom.value())

  grade.is_at_least(Fraction(pass_mark.units, 10_000))
}

// A student with this many hundredths of a point passes if, and only if, their grade does now.
pub spec fn keeps_result(units: Int, grade: Fraction?, total: Total, pass_mark: PassMark) -> Bool {
  current = grade else return true
  (100 * units >= total * pass_mark.units)
    == (10_000 * current.top.value() >= pass_mark.units * current.bottom.value())
}

// Returns the fewest points that pass.
pub fn pass_line(total: Total, pass_mark: PassMark) -> Points {
  claim 100 * (result.units - 1) < total * pass_mark.units <= 100 * result.units

  Points.units((total * pass_mark.units).ceil_div(100))
}

// If `points` is on the other side of the pass mark from `grade`, returns what takes it just back
// across. Going any further would carry the student past others who did better, or worse.
fn correction_for(grade: Fraction, points: Points, total: Total, pass_mark: PassMark) -> Points {
  line = pass_line(total, pass_mark)
  kept = if grade_passes(grade, pass_mark) { max(points, line) } else { min(points, line - 0.01) }
  kept - points
}

// The current gradebook leaves ungraded work out, which is the same as giving it the category's
// average. It leaves out a whole ungraded category too, which is the same as giving it the grade.
fn rate_for(average: Fraction?, grade: Fraction?, pass_mark: PassMark) -> Rate {
  if average is some(value) { return Rate { basis: :category_average, value } }
  if grade is some(value) { return Rate { basis: :course_grade, value } }
  Rate { basis: :pass_mark, value: Fraction(pass_mark.units, 10_000) }
}

// Every assignment has a line that shows just what was earned, and labels its adjustment. Work with
// no grade is credited at the first of these that the student has: a category average, a grade, the
// pass mark. A dropped score is raised to the same.
pub spec fn is_fair(
  found: [Line],
  section: Section,
  student: Student,
  category_grade: CategoryGrade,
  grade: Fraction?,
  pass_mark: PassMark,
) -> Bool {
  rate = match (category_grade.average else grade) {
    some(share) => share.ratio()
    none => Ratio { top: pass_mark.units, bottom: 10_000 }
  }

  found.size == section.points.size and every i, line in found {
    is_dropped = category_grade.dropped.has(line.assignment.position)
    line.assignment == section.category.assignments[i]
      and line.worth == section.points[i]
      and student.marks.get(line.assignment.position) is some(mark)
      and line.shows_what_was_earned(mark)
      and line.extra_credit == 0
      and line.is_labeled_for(mark, is_dropped)
      and match mark {
        :excused | :awaiting => line.is_credited_at(rate)
        :score(_) => if is_dropped { line.is_raised_to(rate) }
      }
  }
}

fn section_lines(
  section: Section,
  student: Student,
  grade: Fraction?,
  pass_mark: PassMark,
) -> List<Line> {
  claim is_fair(
    result,
    section,
    student,
    weighted.category_grade(section.category, student),
    grade,
    pass_mark,
  )

  category_grade = weighted.category_grade(section.category, student)
  rate = rate_for(category_grade.average, grade, pass_mark)
  List.filled_by(section.points.size, i => {
    assignment = section.category.assignments[i]
    is_dropped = category_grade.dropped.has(assignment.position)
    lines.convert(assignment, section.points[i], student.mark(assignment), is_dropped, rate)
  })
}

pub fn convert(student: Student, plan: Plan, pass_mark: PassMark) -> Transcript {
  claim result.student == student and result.sections.size == plan.sections.size
  claim result.grade == weighted.course_grade(plan.categories(), student)
  claim result.extra_units() == 0

  // Nobody's pass or fail changes.
  claim keeps_result(result.total_units(), result.grade, plan.total, pass_mark)

  // The move takes no points away from a student who is passing.
  claim if result.grade is some(grade) and grade_passes(grade, pass_mark) { result.correction >= 0 }

  // There's a correction just when the result would change without one.
  claim (result.correction == 0)
    == keeps_result(units_in(result.sections), result.grade, plan.total, pass_mark)

  // It's no larger than it has to be: a hundredth less wouldn't keep the result.
  claim if result.correction != 0 {
    one_less = result.total_units() - result.correction.units.sign()
    not keeps_result(one_less, result.grade, plan.total, pass_mark)
  }

  claim every i, section in plan.sections {
    is_fair(
      result.sections[i],
      section,
      student,
      weighted.category_grade(section.category, student),
      result.grade,
      pass_mark,
    )
  }

  grade = weighted.course_grade(plan.categories(), student)
  sections = plan.sections.map(section => section_lines(section, student, grade, pass_mark))
  correction: Points = match grade {
    some(current) => correction_for(current, points_in(sections), plan.total, pass_mark)
    none => 0
  }

  Transcript { student, grade, sections, correction }
}

// No score is above its assignment's points.
pub spec fn Transcript.is_within_points(self) -> Bool {
  every section in @sections {
    every line in section {
      if line.earned is some(earned) { earned.units <= 100 * line.worth }
    }
  }
}

// Capping comes after the other adjustments are worked out, so that it can't change them.
pub fn Transcript.capped(self) -> Transcript {
  claim result.student == @student and result.grade == @grade and result.correction == @correction
  claim result.total_units() == @total_units()
  claim result.is_within_points()
  claim result.sections.size == @sections.size and every i, section in @sections {
    result.sections[i].size == section.size
      and every j, line in section { result.sections[i][j].is_capped_from(line) }
  }

  Transcript { ..self, sections: @sections.map(section => section.map(line => line.capped())) }
}
