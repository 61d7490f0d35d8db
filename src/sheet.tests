fn problem_with(contents: [u8]) -> Text {
  _ = read("a.csv", contents, "id").key_column("id") catch e { return e.describe() }
  "none"
}

test "a spreadsheet's mark, separator, spaces, capitals and blank rows don't matter" {
  sheet = read("a.csv", "\u{feff} ID ;Name\r\n;\r\n\r\n7; ليلى \r\n", "id")
  expect sheet.column("id") == 0 and sheet.find_column("age") is none
  expect sheet.rows == [Row { number: 4, cells: ["7", "ليلى"] }]
}

test "each mistake says where it is" {
  expect problem_with("") == "a.csv: it's empty"
  expect problem_with([0xe1, 0xed]) == `a.csv: this isn't UTF-8; save it as "CSV UTF-8"`
  expect problem_with("name,age\n") == `a.csv: there's no column named "id"`
  expect problem_with("id,ID\n") == `a.csv, row 1: two columns are named "ID"`
  expect problem_with("id,name\n1\n") == "a.csv, row 2: expected 2 cells, but found 1"
  expect problem_with("id,name\n,Amal\n") == "a.csv, row 2: the id is blank"
  expect problem_with("id,name\ns1,Amal\nS1,Omar\n") == `a.csv, row 3: the id "S1" is listed twice`
  expect problem_with("id,name\n1,\"Amal\n") == "a.csv: a quote isn't closed, on line 2"
}

expect with_ascii_digits("١٩٫٥٪ ۴ x") == "19.5% 4 x"
