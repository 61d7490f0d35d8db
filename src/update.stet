// Brings the recorded marks up to date from the platform's gradebook.
import ./course { Student }
import ./entry { Unclear }
import ./extra_credit { CreditCell }
import ./names { Names }
import ./platform { Column, Gradebook }
import ./sheet { Problem, Row, Sheet }

// `students` has the recorded ones in their order, and then the new ones. `credit_cells` is the
// file's extra credit column, which can only be checked once their marks are converted.
pub data Updated { students: List<Student>, credit_cells: List<CreditCell> }

// A listed result was for the old marks, so nobody keeps theirs.
pub fn apply(recorded: [Student], gradebook: Gradebook) -> Updated {
  file = gradebook.students
  owners = owners_of_rows(file, recorded)

  var problems = lacking_students(file, recorded, owners)
  var students = recorded.map(student => Student { ..student, is_listed_as_passing: none })
  var credit_cells = List<CreditCell>()
  for at, row in file.rows {
    index = owners[at] else students.size
    if owners[at] is none { students.push(new_student(gradebook, row)) }
    problems += enter_row(edit students[index], gradebook, row)
    if gradebook.extra_column is some(column) {
      credit_cells.push(CreditCell { student: index, row: row.number, text: row.cells[column] })
    }
  }

  sheet.refuse_any(problems)
  Updated { students, credit_cells }
}

// Returns the index of each row's recorded student, or none for a new one.
fn owners_of_rows(file: Sheet, recorded: [Student]) -> List<Size?> {
  id_column = file.key_column("id")
  ids = Names(recorded.map(student => student.id))

  var owners = List<Size?>(), seen = Set<Size>()
  for row in file.rows {
    id = row.cells[id_column]
    match ids.matching(id) {
      [] => owners.push(none)
      [index] => {
        if not seen.add(index) { fail file.problem_in(row, "the id \"{id}\" is listed twice") }
        owners.push(index)
      }
      [first, second, ..] => fail file.problem_in(
        row,
        "the id \"{id}\" could mean \"{recorded[first].id}\" or \"{recorded[second].id}\"",
      )
    }
  }

  owners
}

fn lacking_students(file: Sheet, recorded: [Student], owners: [Size?]) -> List<Problem> {
  found = Set.of(owners.filter_map(owner => owner))
  var problems = List<Problem>()
  for index, student in recorded {
    if found.has(index) { continue }
    problems.push(
      file.problem(
        "student {student.id} has no row; add one, or check that a spreadsheet hasn't changed the id, "
          + "as by dropping its leading zeros"
      )
    )
  }

  problems
}

fn new_student(gradebook: Gradebook, row: Row) -> Student {
  Student {
    id: row.cells[gradebook.id_column],
    name: row.cells[gradebook.name_column],
    marks: List.filled(gradebook.columns.size, :awaiting),
  }
}

// Updates the student's marks, and returns a problem for each cell that's unclear.
fn enter_row(edit student: Student, gradebook: Gradebook, row: Row) -> List<Problem> {
  var problems = List<Problem>()
  for column in gradebook.columns {
    Column { index, assignment, worth } = column
    cell = row.cells[index]
    edit mark = student.marks[assignment.position]
    mark = entry.parse(cell).mark(mark, assignment, worth, gradebook.caps_scores) catch unclear {
      message = "student {student.id}, under \"{assignment.name}\": {advice(unclear, cell)}"
      problems.push(gradebook.students.problem_in(row, message))
      continue
    }
  }

  problems
}

fn advice(unclear: Unclear, cell: Str) -> Text {
  match unclear {
    :empty_over_score => "the cell is empty, but a score is recorded; enter its points, or write EX, pending or missing"
    :zero_over_excused =>
      "the cell is 0, but the work is excused; write EX to keep it so, or missing for a zero"
    :not_a_score => "no allowed score earns \"{cell}\"; enter what the score earns, "
      + "to 2 decimal places, or write EX, pending or missing"
  }
}
