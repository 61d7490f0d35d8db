// Writes the new gradebook and the tables that explain it, as CSV.
import csv
import ./conversion { Conversion }
import ./course { adjustment_prefix }
import ./lines { Adjustment, Basis, Kind, Line }
import ./standing { Standing }
import ./transcript { Transcript }

const correction_label = "keeps pass or fail"

// The byte-order mark makes Excel read Arabic names correctly.
fn as_csv(rows: [List<Text>]) -> Text {
  var writer = csv.Writer.for_people(',')
  for row in rows { writer.write_row(row) }
  "\u{feff}{writer.take_text()}"
}

// This has no subtotals, so that a platform that adds up a row gets the student's total.
pub fn gradebook(conversion: Conversion) -> Text {
  var header: List<Text> = ["id", "name"], possible: List<Text> = ["", "Points possible"]
  for section in conversion.plan.sections {
    header += section.category.assignments.map(assignment => assignment.name)
    possible += section.points.map(points => "{points}")
  }

  for label in Kind.all.map(kind => kind.label) + [correction_label] {
    header.push("{adjustment_prefix} {label}")
    possible.push("0")
  }

  as_csv([header, possible] + conversion.transcripts.map(gradebook_row))
}

fn gradebook_row(transcript: Transcript) -> List<Text> {
  var row: List<Text> = [transcript.student.id, transcript.student.name]
  for section in transcript.sections {
    row += section.map(line => line.earned.map(earned => "{earned}") else "")
  }

  for kind in Kind.all { row.push("{transcript.adjusted(kind)}") }
  row.push("{transcript.correction}")
  row
}

pub fn points(conversion: Conversion) -> Text {
  var rows: List<List<Text>> = [["assignment", "category", "was out of", "points"]]
  for section in conversion.plan.sections {
    for index, assignment in section.category.assignments {
      out_of = course.plain(assignment.out_of)
      rows.push([assignment.name, section.category.name, out_of, "{section.points[index]}"])
    }
  }

  as_csv(rows)
}

pub fn standings(conversion: Conversion) -> Text {
  var rows: List<List<Text>> = [
    [
      "id", "name", "before %", "before", "unadjusted %", "unadjusted", "after %", "after",
      "earned points", "adjustments", "total points", "would change", "why (in points)",
    ],
  ]

  for each in conversion.transcripts {
    comparison = standing.compare(conversion, each)
    var row: List<Text> = [each.student.id, each.student.name]
    for stage in [comparison.before, comparison.unadjusted, comparison.after] {
      row += standing_cells(stage)
    }

    row += ["{each.earned()}", "{each.total() - each.earned()}", "{each.total()}"]
    row.push(if comparison.would_change() { "yes" } else { "no" })
    row.push(standing.why(conversion, each))
    rows.push(row)
  }

  as_csv(rows)
}

fn standing_cells(stage: Standing) -> List<Text> {
  [stage.percent.map(percent => "{percent}") else "", stage.outcome.label]
}

pub fn adjustments(conversion: Conversion) -> Text {
  var rows: List<List<Text>> = [["id", "name", "adjustment", "assignment", "points", "reason"]]
  for each in conversion.transcripts {
    (id, name) = (each.student.id, each.student.name)
    for section in each.sections {
      for line in section {
        adjustment = line.adjustment else continue
        points = "{adjustment.points}"
        rows.push([
          id,
          name,
          adjustment.kind.label,
          line.assignment.name,
          points,
          reason(line, adjustment),
        ])
      }
    }

    if each.correction != 0 {
      rows.push([id, name, correction_label, "", "{each.correction}", correction_reason(each)])
    }
  }

  as_csv(rows)
}

table basis_words(basis: Basis) -> Str {
  :category_average => "the student's average in this category"
  :course_grade     => "the student's course grade"
  :pass_mark        => "the pass mark"
}

fn reason(line: Line, adjustment: Adjustment) -> Text {
  action = match adjustment.kind {
    :excused => "credited at"
    :awaiting => "held until it's graded at"
    :dropped => "raised to"
  }

  percent = standing.percent_of(adjustment.rate.value)
  "{action} {percent}% of {line.worth.with_noun("point", "points")}: {basis_words(adjustment.rate.basis)}"
}

fn correction_reason(transcript: Transcript) -> Text {
  change = if transcript.correction > 0 { "a pass into a fail" } else { "a fail into a pass" }
  "rounding would have turned {change}: this restores the earlier percentage"
}
