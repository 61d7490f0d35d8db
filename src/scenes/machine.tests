// Runs the real main on a simulated machine, and reads what it leaves there. The course is in old/,
// the platform's file is e.csv, and the results go in new/.
import csv
import server/scenarios { read_file, read_file_bytes, run_command, write_file }
import ../main
import ./courses { CourseFiles }

pub const usual = "old --total 100 --pass 60 --out new"
pub const updating = "old --total 100 --pass 60 --update e.csv --out new"

pub fn with_course(course: CourseFiles, scene: fn()) {
  files: [(Str, [u8])] = [
    ("old/categories.csv", course.categories),
    ("old/assignments.csv", course.assignments),
    ("old/scores.csv", course.scores),
  ]

  scenarios.run(main.main, autostart: false, files: files, scene)
}

pub fn printed_by(command: Str) -> Text {
  ran = run_command(command)
  expect ran.exit_code == 0 and ran.stderr == ""
  ran.stdout
}

// Returns each line of a refusal, without its advice.
pub fn refusal_of(command: Str) -> List<Text> {
  ran = run_command(command)
  expect ran.exit_code == 1 and ran.stdout == ""
  expect read_file("new/gradebook.csv") is none and read_file("new/scores.csv") is none
  ran.stderr.lines().map(line => copy line.cut(';').0)
}

pub fn rows_of(name: Str, folder: Str = "new") -> List<List<Text>> {
  text = read_file("{folder}/{name}") else panic("{folder}/{name} wasn't written")
  csv.rows(text, ',')
}

// Returns a table's rows without the quotes that the writer may choose to add.
pub fn lines_of(name: Str) -> List<Text> { rows_of(name).map(row => row.join(",")) }

// Replaces a byte of the file, or cuts the file short there if there's no new one.
pub fn damage(path: Str, position: u16, new_byte: u8?) {
  var contents = read_file_bytes(path) else panic("there's no {path}")
  index = Int(position) % contents.size
  if new_byte is some(byte) { contents[index] = byte } else { contents.truncate(index) }
  write_file(path, contents)
}

pub fn expect_saved_or_refused(command: Str) {
  code = run_command(command).exit_code
  expect code == if read_file("new/gradebook.csv") is none { 1 } else { 0 }
}
