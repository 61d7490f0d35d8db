// Writes an update's scores.csv.
import csv
import ./conversion { Conversion }
import ./course { Mark }

// The next update reads this, so its ids and names are written exactly, with no ' added.
pub fn text(conversion: Conversion) -> Text {
  assignments = conversion.plan.assignments()
  header: List<Text> = ["id", "name"] + assignments.map(assignment => assignment.name)

  var file: Text = "\u{feff}"
  csv.add_exact_row(edit file, header, ',')
  for each in conversion.transcripts {
    marks = assignments.map(assignment => mark_cell(each.student.mark(assignment)))
    csv.add_exact_row(edit file, [each.student.id, each.student.name] + marks, ',')
  }

  file
}

fn mark_cell(mark: Mark) -> Text {
  if mark is :awaiting { "" } else { mark.written() }
}
