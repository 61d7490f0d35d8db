// Writes the new gradebook and the tables that explain it, as CSV.
import csv
import ./conversion { Conversion }
import ./course { adjustment_prefix }
import ./lines { Kind }
import ./transcript { Transcript }

const correction_label = "keeps pass or fail"

// The byte-order mark makes Excel read Arabic names correctly.
fn as_csv(rows: [List<Text>]) -> Text {
  var writer = csv.Writer.for_people(',')
  for row in rows { writer.write_row(row) }
  "\u{feff}{writer.take_text()}"
}

// This has no subtotals, so that a platform that adds up a row gets the student's total.
pub fn gradebook(conversion: Conversion) -> Text {
  var header: List<Text> = ["id", "name"], possible: List<Text> = ["", "Points possible"]
  for section in conversion.plan.sections {
    header += section.category.assignments.map(assignment => assignment.name)
    possible += section.points.map(points => "{points}")
  }

  for label in Kind.all.map(kind => kind.label) + [correction_label] {
    header.push("{adjustment_prefix} {label}")
    possible.push("0")
  }

  as_csv([header, possible] + conversion.transcripts.map(gradebook_row))
}

fn gradebook_row(transcript: Transcript) -> List<Text> {
  var row: List<Text> = [transcript.student.id, transcript.student.name]
  for section in transcript.sections {
    row += section.map(line => line.earned.map(earned => "{earned}") else "")
  }

  for kind in Kind.all { row.push("{transcript.adjusted(kind)}") }
  row.push("{transcript.correction}")
  row
}

pub fn points(conversion: Conversion) -> Text {
  var rows: List<List<Text>> = [["assignment", "category", "was out of", "points"]]
  for section in conversion.plan.sections {
    for index, assignment in section.category.assignments {
      out_of = assignment.out_of.text().without_trailing_zeros()
      rows.push([assignment.name, section.category.name, out_of, "{section.points[index]}"])
    }
  }

  as_csv(rows)
}
