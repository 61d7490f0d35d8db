// Builds small courses and students for the tests, and reads refusals.
import ./conversion { ResultsDiffer }
import ./course { Amount, Assignment, Category, Mark, OutOf, Student }
import ./plan { TotalTooSmall }
import ./sheet { Problem, Problems }

// Each row is a category's weight, its drops, and what each of its assignments is out of. The
// assignments are named A1, A2 and so on, in the order that a student's marks have.
pub fn categories_of(rows: [(Amount, Size, List<OutOf>)]) -> List<Category> {
  var categories = List<Category>(), position: Size = 0
  for index, (weight, drops, out_ofs) in rows {
    var assignments = List<Assignment>()
    for out_of in out_ofs {
      assignments.push(Assignment { name: "A{position + 1}", out_of, position })
      position += 1
    }

    categories.push(Category { name: "C{index + 1}", weight, drops, assignments })
  }

  categories
}

pub fn student_with(marks: [Mark]) -> Student { Student { id: "1", name: "Amal", marks } }

// Returns a line for each mistake that `attempt` finds in a file.
pub fn problems_from(
  attempt: fn() fails Problem | Problems | TotalTooSmall | ResultsDiffer,
) -> List<Text> {
  attempt() catch e {
    return match e {
      Problem(problem) => [problem.describe()]
      Problems(problems) => problems.all.map(problem => problem.describe())
      TotalTooSmall(_) | ResultsDiffer(_) => panic("the test's course can be converted")
    }
  }

  []
}
