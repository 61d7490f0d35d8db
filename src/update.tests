import ./samples { categories_of, problems_from }

const amal = Student { id: "001", name: "Amal", marks: [:score(9), :awaiting] }
const omar = Student { id: "@omar", name: "Omar", marks: [:excused, :score(5.001)] }

// A1 and A2 were out of 10, and are worth 5 points each.
fn updated(recorded: [Student], rows: Str) -> List<Student> {
  file = sheet.read("e", "id,name,A1,A2\n,Points possible,5,5\n{rows}", "id")
  course = Course { categories: categories_of([(100, 0, [10, 10])]), students: recorded }
  was = conversion.convert(course, 10, 60, caps_scores: false)
  apply(was, file).now.transcripts.map(each => each.student)
}

fn problems_with(recorded: [Student], rows: Str) -> List<Text> {
  problems_from(() => { _ = updated(recorded, rows) })
}

test "recorded students keep their ids, names and order, and new ones follow" {
  listed = Student { ..amal, is_listed_as_passing: true }
  expect updated([listed, omar], "z,Zaid,0,\n'@OMAR,O.,,2.50\nh,Hiba,,EX\n001,,4.5,4\n") == [
    Student { id: "001", name: "Amal", marks: [:score(9), :score(8)] },
    omar,
    Student { id: "z", name: "Zaid", marks: [:score(0), :awaiting] },
    Student { id: "h", name: "Hiba", marks: [:awaiting, :excused] },
  ]
}

test "an id that's blank, is repeated or could match two is refused" {
  expect problems_with([], ",Amal,,\n") == ["e, row 3: the id is blank"]
  expect problems_with([], "n,Nour,,\nN,Nour,,\n") == [`e, row 4: the id "N" is listed twice`]
  expect problems_with([omar], "@omar,,,2.5\n'@omar,,,2.5\n")
    == [`e, row 4: the id "'@omar" is listed twice`]
  expect problems_with([omar, Student { ..amal, id: "'@omar" }], "'@omar,,,2.5\n")
    == [`e, row 3: the id "'@omar" could mean "@omar" or "'@omar"`]
}

test "each student who has no row has a line" {
  expect problems_with([amal, omar], "1,Amal,4.5,\n").map(line => copy line.cut(';').0)
    == ["e: student 001 has no row", "e: student @omar has no row"]
}

test "each unclear cell has a line, with advice" {
  expect problems_with([amal, omar], "001,Amal,,4.125\n@omar,Omar,0,2.5\n") == [
    `e, row 3: student 001, under "A1": the cell is empty, but a score is recorded; `
      + "enter its points, or write EX, pending or missing",
    `e, row 3: student 001, under "A2": no allowed score earns "4.125"; `
      + "enter what the score earns, to 2 decimal places, or write EX, pending or missing",
    `e, row 4: student @omar, under "A1": the cell is 0, but the work is excused; `
      + "write EX to keep it so, or missing for a zero",
  ]
}
