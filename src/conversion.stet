// A whole course after the move, which is what every report is made from.
import ./course { Course }
import ./fraction { Fraction }
import ./lines { Points }
import ./minimum { Raised }
import ./plan { Plan, Total }
import ./transcript { PassMark, Transcript }

pub type Conversion {
  pub readonly plan: Plan,
  pub readonly raised: Raised?,
  pub readonly pass_mark: PassMark,
  pub readonly caps_scores: Bool,
  pub readonly transcripts: List<Transcript>,
}
  // Nobody's pass or fail changes.
  claim every each in @transcripts {
    transcript.keeps_result(each.total_units(), each.grade, @plan.total, @pass_mark)
  }
  claim every each in @transcripts { agrees_with_listed(each, @pass_mark) }
  claim every each in @transcripts {
    if @caps_scores { each.is_within_points() } else { each.extra_units() == 0 }
  }

// The current gradebook shows results that its scores don't give, so it may grade another way.
pub data ResultsDiffer { students: List<DifferingResult> }

pub data DifferingResult { id: Text, is_listed_as_passing: Bool, grade: Fraction? }

// If the current gradebook's own result was given, the grade has the same one.
pub spec fn agrees_with_listed(found: Transcript, pass_mark: PassMark) -> Bool {
  is_listed_as_passing = found.student.is_listed_as_passing else return true
  found.grade is some(grade)
    and is_listed_as_passing
      == (10_000 * grade.top.value() >= pass_mark.units * grade.bottom.value())
}

fn differing_result(found: Transcript, pass_mark: PassMark) -> DifferingResult? {
  is_listed_as_passing = try found.student.is_listed_as_passing
  if found.grade.map(grade => transcript.grade_passes(grade, pass_mark)) == is_listed_as_passing {
    return none
  }

  DifferingResult { id: found.student.id, is_listed_as_passing, grade: found.grade }
}

fn check_listed_results(transcripts: [Transcript], pass_mark: PassMark) {
  claim succeeds == every each in transcripts { agrees_with_listed(each, pass_mark) }

  // A refusal names every student who differs, in order, and nobody else.
  claim if fails ResultsDiffer { students } {
    students.map(each => each.id)
      == transcripts
        .filter(each => not agrees_with_listed(each, pass_mark))
        .map(each => each.student.id)
  }

  differing = transcripts.filter_map(each => differing_result(each, pass_mark))
  if not differing.is_empty() { fail ResultsDiffer { students: differing } }
}

pub fn convert(course: Course, total: Total, pass_mark: PassMark, caps_scores: Bool) -> Conversion {
  require course.categories.any(category => category.weight > 0)
  claim if succeeds { result.plan.total == total and result.pass_mark == pass_mark }
  claim if succeeds { result.caps_scores == caps_scores }

  // Nobody is left out.
  claim if succeeds {
    result.transcripts.map(each => each.student) == course.students
  }

  // What's proved of one student's transcript holds for each of these.
  claim if succeeds {
    result.plan.categories() == course.categories and every each in result.transcripts {
      whole = transcript.convert(each.student, result.plan, pass_mark)
      each == if caps_scores { whole.capped() } else { whole }
    }
  }

  chosen = plan.make(course.categories, total)
  transcripts = course.students.map(student => {
    whole = transcript.convert(student, chosen, pass_mark)
    if caps_scores { whole.capped() } else { whole }
  })

  check_listed_results(transcripts, pass_mark)
  Conversion {
    plan: chosen,
    raised: minimum.raised_in(chosen),
    pass_mark,
    caps_scores,
    transcripts,
  }
}

pub fn Conversion.pass_line(self) -> Points { transcript.pass_line(@plan.total, @pass_mark) }

// The cap changes nobody's total.
pub proof fn capping_keeps_every_total(course: Course, total: Total, pass_mark: PassMark) {
  require course.categories.any(category => category.weight > 0)
  claim if convert(course, total, pass_mark, false) returns whole
      and convert(course, total, pass_mark, true) returns capped {
    every i, each in whole.transcripts { capped.transcripts[i].total_units() == each.total_units() }
  }
}
