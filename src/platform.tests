import ./course { Category }
import ./samples { problems_from }

// The two assignments are worth 4 and 6 points.
fn export_from(text: Str, first: Str = "@Q", second: Str = "Exam") -> Export {
  assignments: List<Assignment> = [
    Assignment { name: first, out_of: 40, position: 0 },
    Assignment { name: second, out_of: 60, position: 1 },
  ]

  category = Category { name: "Work", weight: 100, drops: 0, assignments }
  read(sheet.read("e", text, "id"), plan.make([category], 10), caps_scores: false)
}

fn problems_with(text: Str, first: Str = "@Q", second: Str = "Exam") -> List<Text> {
  problems_from(() => { _ = export_from(text, first, second) })
}

test "columns and rows come in any order, and the adjustments are ignored" {
  found = export_from(
    "EXAM,adjustment: dropped score,Name,,'@q,ID\n5,?,Points possible,,3,a\n٦,,points possible,,4.00,\n"
  )
  expect (found.id_column, found.name_column) == (5, 2)
  expect found.columns.map(column => (column.index, column.worth)) == [(4, 4), (0, 6)]
  expect found.students.rows.map(row => row.number) == [2]
}

test "each unknown and absent column is named" {
  expect problems_with("id,name,@Q,Final,result,Adjustment: late\n") == [
    `e: "Final" isn't a listed assignment`,
    `e: "result" isn't a listed assignment`,
    `e: "Adjustment: late" isn't a listed assignment`,
    `e: there's no column named "Exam"`,
  ]
  expect problems_with("id,@Q,Exam\n") == [`e: there's no column named "name"`]
  expect problems_with("id,name,@Q,Exam,\na,Amal,1,2,3\n") == ["e: column 5 has no heading"]
}

test "a column can't be repeated in another spelling, or match two assignments" {
  expect problems_with("id,name,@Q,Exam,'@q\n") == [`e: two columns are named "@Q"`]
  expect problems_with("id,name,'@Q,''@Q\n", second: "'@Q")
    == [`e: the heading "'@Q" could mean "@Q" or "'@Q"`]
}

test "the points possible are given once, and are the course's own" {
  header = "id,name,@Q,Exam\n"
  expect problems_with(header + "a,Amal,4,6\n")
    == [`e: there's no "Points possible" row, with that name and no id`]
  expect problems_with(header + ",Points possible,4,6\n".repeat(2))
    == [`e, row 3: "Points possible" is listed twice`]
  expect problems_with(header + ",Points possible,,6.01\n") == [
    `e, row 2: "Points possible" is "" under "@Q", but --total gives it 4`,
    `e, row 2: "Points possible" is "6.01" under "Exam", but --total gives it 6`,
  ]
}
