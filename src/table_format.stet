// What the tables look like once they're written, which an update also needs to read one back.
import csv

// The name of gradebook.csv's row that has each column's points.
pub const possible_label = "Points possible"

// The byte-order mark makes Excel read Arabic names correctly.
pub fn as_csv(take rows: List<List<Text>>) -> Text {
  var writer = csv.Writer.for_people(',')
  for row in take rows { writer.write_row(row) }
  "\u{feff}{writer.take_text()}"
}

// Returns what an import finds in place of this cell. The writer may add a ' at its start, or
// inside it after a separator, so this asks the writer rather than repeat its rules.
pub fn as_written(cell: Str) -> Text {
  rows = csv.rows(as_csv([[cell]]), ',') catch _ { panic("what was written as CSV can be read") }
  rows[0][0]
}
