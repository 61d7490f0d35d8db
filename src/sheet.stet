// Reads a CSV file that a person keeps in a spreadsheet, and says where its mistakes are.
import csv
import unicode

// A mistake in an input file. There's no `row` if it's about the whole file.
pub data Problem { file: Text, row: Int?, message: Text }

pub fn Problem.describe(self) -> Text {
  if @row is some(row) { "{@file}, row {row}: {@message}" } else { "{@file}: {@message}" }
}

// Mistakes that are reported together, so that they can all be mended before the next run.
pub data Problems { all: List<Problem> }

pub fn refuse_any(take problems: List<Problem>) {
  if not problems.is_empty() { fail Problems { all: problems } }
}

// `number` is the one that a spreadsheet shows. The cells are trimmed, and there's one for each
// heading.
pub data Row { number: Int, cells: List<Text> }

pub type Sheet {
  file: Text,
  pub readonly headings: List<Text>,
  pub readonly rows: List<Row> = [],
  columns: Map<Text, Size> = Map(),
}

// `known_heading` is one that the file should have, which tells what separates its cells.
pub fn read(file: Str, contents: [u8], known_heading: Str) -> Sheet {
  text = contents.utf8()
    else fail Problem { file, row: none, message: "this isn't UTF-8; save it as \"CSV UTF-8\"" }
  rows = filled_rows(file, text, separator_of(text, known_heading))
  header = rows.first() else fail Problem { file, row: none, message: "it's empty" }

  var sheet = Sheet { file, headings: header.cells }
  for column, heading in header.cells {
    if heading.is_empty() { continue }
    key = unicode.name_key(heading)
    if sheet.columns.has(key) {
      fail sheet.problem_in(header, "two columns are named \"{heading}\"")
    }

    sheet.columns[key] = column
  }

  for row in rows[1..] {
    // A row that's cut short isn't padded, since its lost scores would look ungraded.
    if row.cells.size != header.cells.size {
      fail sheet.problem_in(row, "expected {header.cells.size} cells, but found {row.cells.size}")
    }

    sheet.rows.push(row)
  }

  sheet
}

// The guess alone can be misled by a heading such as "HTML; CSS; JS; Git".
fn separator_of(text: Str, known_heading: Str) -> csv.Separator {
  guess = csv.guess_separator(text)
  choices: List<csv.Separator> = [guess, ',', ';', '\t', '|']
  choices.first_where(choice => has_heading(text, choice, known_heading)) else guess
}

fn has_heading(text: Str, separator: csv.Separator, heading: Str) -> Bool {
  var reader = csv.reader(text, separator)
  loop {
    // The wrong separator can make a valid header look malformed.
    has_row = reader.next() catch _ { false }
    if not has_row { return false }

    keys = reader.row.map(cell => unicode.name_key(cell))
    if keys.any(key => not key.is_empty()) { return keys.has(unicode.name_key(heading)) }
  }
}

fn filled_rows(file: Str, text: Str, separator: csv.Separator) -> List<Row> {
  var reader = csv.reader(text, separator), rows = List<Row>()
  loop {
    has_row = reader.next() catch e { fail Problem { file, row: none, message: "{e}" } }
    if not has_row { return rows }

    cells: List<Text> = reader.row.map(cell => copy unicode.trim(cell))
    if cells.any(cell => not cell.is_empty()) {
      rows.push(Row { number: reader.row_number, cells })
    }
  }
}

pub fn Sheet.find_column(self, heading: Str) -> Size? { @columns.get(unicode.name_key(heading)) }

pub fn Sheet.column(self, heading: Str) -> Size {
  @find_column(heading) else fail @problem("there's no column named \"{heading}\"")
}

pub fn Sheet.problem(self, message: Str) -> Problem { Problem { file: @file, row: none, message } }

pub fn Sheet.problem_in(self, row: Row, message: Str) -> Problem {
  Problem { file: @file, row: row.number, message }
}

// Returns the column with this heading, whose cells have to be filled in and all different.
pub fn Sheet.key_column(self, heading: Str) -> Size {
  column = @column(heading)
  var seen = Set<Text>()
  for row in @rows {
    cell = row.cells[column]
    if cell.is_empty() { fail @problem_in(row, "the {heading} is blank") }
    if not seen.add(unicode.name_key(cell)) {
      fail @problem_in(row, "the {heading} \"{cell}\" is listed twice")
    }
  }

  column
}

// A column with no heading can only be skipped if there's nothing in it.
pub fn Sheet.check_unnamed_column(self, column: Size) {
  if @rows.any(row => not row.cells[column].is_empty()) {
    fail @problem("column {column + 1} has no heading")
  }
}

pub fn Sheet.remove_row_where(edit self, is_wanted: fn(Row) -> Bool) -> Row? {
  index = try @rows.find_where(is_wanted)
  @rows.remove(index)
}

// Reads a cell as points, a score or any other decimal.
pub fn number_in<D: Decimal>(cell: Str) -> D? { D.read(with_ascii_digits(cell)) }

// Rewrites Arabic digits and the Arabic decimal and percent signs in ASCII.
pub fn with_ascii_digits(cell: Str) -> Text {
  var ascii = ""
  for char in cell.chars {
    match char {
      '\u{660}'..='\u{669}' => ascii.add_int(Int(char) - 0x660)
      '\u{6f0}'..='\u{6f9}' => ascii.add_int(Int(char) - 0x6f0)
      '\u{66a}' => ascii.push('%')
      '\u{66b}' => ascii.push('.')
      else => ascii.push_char(char)
    }
  }

  ascii
}
