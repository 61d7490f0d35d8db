// Builds a course from its three sheets. It refuses what it would have to guess at, since a wrong
// guess could change somebody's result.
import unicode
import ./adjustment
import ./course { Amount, Assignment, Category, Course, Mark, Number, OutOf, Student }
import ./sheet { Row, Sheet }

const places = "with at most 4 decimal places"

// The columns of the scores that aren't assignments.
const student_columns: List<Text> = ["id", "name", "result"]

pub fn read(categories: Sheet, assignments: Sheet, scores: Sheet) -> Course {
  claim if succeeds { result.categories.any(category => category.weight > 0) }

  found = read_categories(categories, assignments)
  if not found.any(category => category.weight > 0) {
    fail categories.problem("no category has any weight")
  }

  Course { categories: found, students: read_students(scores, assignments) }
}

fn read_categories(categories: Sheet, assignments: Sheet) -> List<Category> {
  name_column = categories.key_column("category")
  weight_column = categories.column("weight")
  drop_column = categories.column("drop")
  names = categories.rows.map(row => unicode.name_key(row.cells[name_column]))
  groups = read_assignments(assignments, names)

  var found = List<Category>()
  for index, row in categories.rows {
    name = row.cells[name_column]
    weight = parse_weight(row.cells[weight_column])
      else fail categories.problem_in(row, "the weight must be from 0 to 1000000, {places}")
    drops = parse_drops(row.cells[drop_column])
      else fail categories.problem_in(row, "drop must be a whole number of scores, or blank")
    if groups[index].is_empty() {
      fail categories.problem_in(row, "\"{name}\" has no assignments")
    }

    found.push(Category { name, weight, drops, assignments: groups[index] })
  }

  found
}

// Returns the assignments of each of these categories.
fn read_assignments(assignments: Sheet, category_keys: [Text]) -> List<List<Assignment>> {
  name_column = assignments.key_column("assignment")
  category_column = assignments.column("category")
  out_of_column = assignments.column("out of")

  var groups = List.filled(category_keys.size, List<Assignment>())
  for position, row in assignments.rows {
    name = row.cells[name_column]
    if is_reserved(name) {
      fail assignments.problem_in(row, "the name \"{name}\" is needed for another column")
    }

    category = row.cells[category_column]
    index = category_keys.find(unicode.name_key(category))
      else fail assignments.problem_in(row, "there's no category named \"{category}\"")
    out_of = parse_out_of(row.cells[out_of_column])
      else fail assignments.problem_in(row, "\"out of\" must be from 0.0001 to 1000000, {places}")
    groups[index].push(Assignment { name, out_of, position })
  }

  groups
}

fn is_reserved(name: Str) -> Bool {
  key = unicode.name_key(name)
  student_columns.has(key) or key.starts_with(unicode.name_key(adjustment.heading_prefix))
}

fn read_students(scores: Sheet, assignments: Sheet) -> List<Student> {
  id_column = scores.key_column("id")
  name_column = scores.column("name")
  assignment_column = assignments.column("assignment")
  mark_columns = assignments.rows.map(row => scores.column(row.cells[assignment_column]))
  check_other_columns(scores, mark_columns)

  scores.rows.map(row => Student {
    id: row.cells[id_column],
    name: row.cells[name_column],
    marks: mark_columns.map(column => read_mark(scores, row, column)),
    is_listed_as_passing: read_result(scores, row),
  })
}

// Skipping a column could lose the scores of an assignment that somebody forgot to list.
fn check_other_columns(scores: Sheet, mark_columns: [Size]) {
  known = Set.of(mark_columns)
  for column, heading in scores.headings {
    if known.has(column) or student_columns.has(unicode.name_key(heading)) { continue }
    if not heading.is_empty() {
      fail scores.problem("\"{heading}\" isn't a listed assignment")
    }

    scores.check_unnamed_column(column)
  }
}

fn read_result(scores: Sheet, row: Row) -> Bool? {
  cell = row.cells[try scores.find_column("result")]
  match cell.lower_ascii() {
    "" => none
    "pass" => true
    "fail" => false
    else => fail scores.problem_in(row, "the result \"{cell}\" must be pass, fail or blank")
  }
}

fn read_mark(scores: Sheet, row: Row, column: Size) -> Mark {
  cell = row.cells[column]
  parse_mark(cell) else fail scores.problem_in(
    row,
    "\"{cell}\" under \"{scores.headings[column]}\" must be excused, pending, missing, blank "
      + "or a score from 0 to 1000000, {places}",
  )
}

fn parse_mark(cell: Str) -> Mark? {
  if cell.is_empty() { return :awaiting }
  parse_word(cell) else Mark.score(try parse_amount(cell))
}

pub fn parse_word(cell: Str) -> Mark? {
  match cell.lower_ascii() {
    "pending" => :awaiting
    "ex" | "excused" => :excused
    "missing" => :score(0)
    else => none
  }
}

fn parse_amount(cell: Str) -> Amount? { Amount.of(try sheet.number_in<Number>(cell)) }

fn parse_out_of(cell: Str) -> OutOf? { OutOf.of(try parse_amount(cell)) }

fn parse_weight(cell: Str) -> Amount? {
  parse_amount(sheet.with_ascii_digits(cell).trim_suffix("%"))
}

fn parse_drops(cell: Str) -> Size? {
  if cell.is_empty() { 0 } else { Size.of(try sheet.with_ascii_digits(cell).to_int()) }
}
