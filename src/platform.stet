// Finds the course's assignments in the file that the platform exported, and checks what they're
// worth there.
import unicode
import ./adjustment { Kind }
import ./course { Assignment }
import ./lines { Points }
import ./names { Names }
import ./plan { Plan, Worth }
import ./sheet { Problem, Row, Sheet }
import ./table_format { possible_label }

// `index` is where this assignment's cell is in each row.
pub data Column { index: Size, assignment: Assignment, worth: Worth }

// `students` has only the students' rows. `columns` is in gradebook.csv's order.
pub data Export {
  students: Sheet,
  id_column: Size,
  name_column: Size,
  extra_column: Size?,
  columns: List<Column>,
  caps_scores: Bool,
}

pub fn read(take file: Sheet, plan: Plan, caps_scores: Bool) -> Export {
  (id_column, name_column) = (file.column("id"), file.column("name"))
  adjustments = adjustment_columns(file)
  columns = find_columns(file, plan, [id_column, name_column], adjustments, caps_scores)

  possible = remove_possible_row(edit file, id_column, name_column)
    else fail file.problem("there's no \"{possible_label}\" row, with that name and no id")
  if remove_possible_row(edit file, id_column, name_column) is some(second) {
    fail file.problem_in(second, "\"{possible_label}\" is listed twice")
  }

  sheet.refuse_any(columns.filter_map(column => differing_points(file, possible, column)))
  extra_column = adjustments.get(:extra_credit)
  Export { students: file, id_column, name_column, extra_column, columns, caps_scores }
}

fn adjustment_columns(file: Sheet) -> Map<Kind, Size> {
  Map.of_pairs(Kind.all.filter_map(kind => (kind, try file.find_column(kind.heading()))))
}

fn find_columns(
  file: Sheet,
  plan: Plan,
  student_columns: [Size],
  adjustments: Map<Kind, Size>,
  caps_scores: Bool,
) -> List<Column> {
  assignments = plan.assignments()
  names = Names(assignments.map(assignment => assignment.name))
  other_columns =
    student_columns + adjustment.columns(caps_scores).filter_map(kind => adjustments.get(kind))

  var found = Map<Size, Size>(), problems = List<Problem>()
  for index, heading in file.headings {
    if other_columns.has(index) { continue }
    match names.matching(heading) {
      [] if heading.is_empty() => file.check_unnamed_column(index)
      [] if adjustments.get(:extra_credit) == index => problems.push(
        file.problem("\"{heading}\" needs --cap-scores; give that option to every update")
      )
      [] => problems.push(file.problem("\"{heading}\" isn't a listed assignment"))
      [at] if found.has(at) => fail file.problem("two columns are named \"{assignments[at].name}\"")
      [at] => found[at] = index
      [first, second, ..] => fail file.problem(
        "the heading \"{heading}\" could mean \"{assignments[first].name}\" "
          + "or \"{assignments[second].name}\""
      )
    }
  }

  worths = plan.sections.flat_map(section => section.points)
  var columns = List<Column>()
  for at, assignment in assignments {
    match found.get(at) {
      some(index) => columns.push(Column { index, assignment, worth: worths[at] })
      none => problems.push(file.problem("there's no column named \"{assignment.name}\""))
    }
  }

  sheet.refuse_any(problems)
  columns
}

fn remove_possible_row(edit file: Sheet, id_column: Size, name_column: Size) -> Row? {
  file.remove_row_where(row => {
    row.cells[id_column].is_empty()
      and unicode.name_key(row.cells[name_column]) == unicode.name_key(possible_label)
  })
}

// Scores that were entered out of other points would be scaled back wrongly.
fn differing_points(file: Sheet, possible: Row, column: Column) -> Problem? {
  cell = possible.cells[column.index]
  if sheet.number_in<Points>(cell)?.units == 100 * column.worth { return none }

  file.problem_in(
    possible,
    "\"{possible_label}\" is \"{cell}\" under \"{column.assignment.name}\", "
      + "but --total gives it {column.worth}",
  )
}
