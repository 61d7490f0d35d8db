// A whole course after the move, which is what every report is made from.
import ./course { Course }
import ./lines { Points }
import ./plan { Plan, Total }
import ./transcript { PassMark, Transcript }

pub type Conversion {
  pub readonly plan: Plan,
  pub readonly pass_mark: PassMark,
  pub readonly transcripts: List<Transcript>,
}

pub fn convert(course: Course, total: Total, pass_mark: PassMark) -> Conversion {
  require course.categories.any(category => category.weight > 0)
  claim if succeeds { result.plan.total == total and result.pass_mark == pass_mark }

  // Nobody is left out.
  claim if succeeds {
    result.transcripts.map(each => each.student) == course.students
  }

  chosen = plan.make(course.categories, total)
  transcripts = course.students.map(student => transcript.convert(student, chosen, pass_mark))
  Conversion { plan: chosen, pass_mark, transcripts }
}

pub fn Conversion.pass_line(self) -> Points { transcript.pass_line(@plan.total, @pass_mark) }
