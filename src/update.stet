// Brings the recorded marks up to date from the file that the platform exported.
import ./adjustment { Kind }
import ./conversion { Conversion }
import ./course { Course, Student }
import ./entry { Unclear }
import ./lines { Points }
import ./names { Names }
import ./platform { Column, Export }
import ./sheet { Problem, Row, Sheet }
import ./transcript { Transcript }

// A course before and after an update. The recorded students keep their places, and any new ones
// follow.
pub data Update { was: Conversion, now: Conversion }
  where was.transcripts.size <= now.transcripts.size,
    every i, recorded in was.transcripts { now.transcripts[i].student.id == recorded.student.id }

// Returns the earlier transcript of the student at this place in `now`, or none for a new student.
pub fn Update.earlier(self, place: Size) -> read Transcript? { @was.transcripts.get(place) }

// Each step can refuse the file, so their order decides which mistakes are reported first.
pub fn apply(take was: Conversion, take file: Sheet) -> Update {
  export = platform.read(file, was.plan, was.caps_scores)
  recorded = was.transcripts.map(each => each.student)
  places = places_of_rows(export.students, recorded)
  students = enter_marks(recorded, export, places)

  course = Course { categories: was.plan.categories(), students }
  now = conversion.convert(course, was.plan.total, was.pass_mark, was.caps_scores)
  update = Update { was, now }
  check_extra_credit(update, export, places)
  update
}

// Returns the place of each row's student after the update. An unknown id takes the next free one.
fn places_of_rows(file: Sheet, recorded: [Student]) -> List<Size> {
  id_column = file.key_column("id")
  ids = Names(recorded.map(student => student.id))

  var places = List<Size>(), seen = Set<Size>(), next_free = recorded.size
  for row in file.rows {
    id = row.cells[id_column]
    match ids.matching(id) {
      [] => {
        places.push(next_free)
        next_free += 1
      }
      [index] => {
        if not seen.add(index) { fail file.problem_in(row, "the id \"{id}\" is listed twice") }
        places.push(index)
      }
      [first, second, ..] => fail file.problem_in(
        row,
        "the id \"{id}\" could mean \"{recorded[first].id}\" or \"{recorded[second].id}\"",
      )
    }
  }

  places
}

// A listed result was for the old marks, so nobody keeps theirs.
fn enter_marks(take students: List<Student>, export: Export, places: [Size]) -> List<Student> {
  var problems = lacking_students(export.students, students, places)
  for at, row in export.students.rows {
    if places[at] == students.size { students.push(new_student(export, row)) }
    edit student = students[places[at]]
    student.is_listed_as_passing = none
    problems += enter_row(edit student, export, row)
  }

  sheet.refuse_any(problems)
  students
}

fn lacking_students(file: Sheet, recorded: [Student], places: [Size]) -> List<Problem> {
  found = Set.of(places)
  var problems = List<Problem>()
  for index, student in recorded {
    if found.has(index) { continue }
    problems.push(
      file.problem(
        "student {student.id} has no row; add one, or check that a spreadsheet hasn't changed the id, "
          + "as by dropping its leading zeros"
      )
    )
  }

  problems
}

fn new_student(export: Export, row: Row) -> Student {
  Student {
    id: row.cells[export.id_column],
    name: row.cells[export.name_column],
    marks: List.filled(export.columns.size, :awaiting),
  }
}

// Updates the student's marks, and returns a problem for each cell that's unclear.
fn enter_row(edit student: Student, export: Export, row: Row) -> List<Problem> {
  var problems = List<Problem>()
  for column in export.columns {
    Column { index, assignment, worth } = column
    cell = row.cells[index]
    edit mark = student.marks[assignment.position]
    mark = entry.parse(cell).mark(mark, assignment, worth, export.caps_scores) catch unclear {
      message = "student {student.id}, under \"{assignment.name}\": {advice(unclear, cell)}"
      problems.push(export.students.problem_in(row, message))
      continue
    }
  }

  problems
}

fn advice(unclear: Unclear, cell: Str) -> Text {
  match unclear {
    :empty_over_score => "the cell is empty, but a score is recorded; enter its points, or write EX, pending or missing"
    :zero_over_excused =>
      "the cell is 0, but the work is excused; write EX to keep it so, or missing for a zero"
    :not_a_score => "no allowed score earns \"{cell}\"; enter what the score earns, "
      + "to 2 decimal places, or write EX, pending or missing"
  }
}

// The extra credit column can't say which score an amount is for, so it never changes a mark, and
// an update would lose what a teacher entered only there.
fn check_extra_credit(update: Update, export: Export, places: [Size]) {
  column = export.extra_column else return
  var problems = List<Problem>()
  for at, row in export.students.rows {
    message = lost_credit(update, places[at], row.cells[column]) else continue
    problems.push(export.students.problem_in(row, message))
  }

  sheet.refuse_any(problems)
}

fn lost_credit(update: Update, place: Size, cell: Str) -> Text? {
  if cell.is_empty() { return none }

  updated = update.now.transcripts[place]
  before = update.earlier(place)?.adjusted(:extra_credit) else 0
  after = updated.adjusted(:extra_credit)
  entered = sheet.number_in<Points>(cell)
  if entered == before or entered == after { return none }

  "student {updated.student.id} has \"{cell}\" under \"{Kind.extra_credit.heading()}\", "
    + "but the scores give {after}; put a score's whole points in its own cell, "
    + "or to lower one to full marks, change it in scores.csv"
}
