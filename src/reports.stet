// Writes the three tables that explain the new gradebook.
import ./adjustment { Kind }
import ./conversion { Conversion }
import ./lines { Basis, Line, Points }
import ./prose
import ./table_format { as_csv }
import ./standing { Standing }
import ./transcript { Transcript }

pub fn points(conversion: Conversion) -> Text {
  var rows: List<List<Text>> = [["assignment", "category", "was out of", "points"]]
  for section in conversion.plan.sections {
    for index, assignment in section.category.assignments {
      out_of = prose.plain(assignment.out_of)
      rows.push([assignment.name, section.category.name, out_of, "{section.points[index]}"])
    }
  }

  as_csv(rows)
}

pub fn standings(conversion: Conversion) -> Text {
  var rows: List<List<Text>> = [
    [
      "id", "name", "before %", "before", "unadjusted %", "unadjusted", "after %", "after",
      "earned points", "adjustments", "total points", "would change", "why (in points)",
    ],
  ]

  for each in conversion.transcripts {
    comparison = standing.compare(conversion, each)
    var row: List<Text> = [each.student.id, each.student.name]
    for stage in [comparison.before, comparison.unadjusted, comparison.after] {
      row += standing_cells(stage)
    }

    row += ["{each.earned()}", "{each.total() - each.earned()}", "{each.total()}"]
    row.push(if comparison.would_change() { "yes" } else { "no" })
    row.push(standing.why(conversion, each))
    rows.push(row)
  }

  as_csv(rows)
}

fn standing_cells(stage: Standing) -> List<Text> {
  [stage.percent.map(percent => "{percent}") else "", stage.outcome.label]
}

pub fn adjustments(conversion: Conversion) -> Text {
  var rows: List<List<Text>> = [["id", "name", "adjustment", "assignment", "points", "reason"]]
  for each in conversion.transcripts {
    for section in each.sections {
      for line in section {
        if not line.is_adjusted() { continue }
        for kind in Kind.all {
          reason = reason_for(line, kind) else continue
          rows.push(
            adjustment_row(each, kind, line.assignment.name, line.adjusted_for(kind), reason)
          )
        }
      }
    }

    if each.correction != 0 {
      rows.push(adjustment_row(each, :correction, "", each.correction, correction_reason(each)))
    }
  }

  as_csv(rows)
}

fn adjustment_row(
  transcript: Transcript,
  kind: Kind,
  assignment: Str,
  amount: Points,
  take reason: Text,
) -> List<Text> {
  [transcript.student.id, transcript.student.name, kind.label, assignment, "{amount}", reason]
}

// Returns none if the line has no adjustment of this kind.
fn reason_for(line: Line, kind: Kind) -> Text? {
  match kind {
    :excused => stand_in_reason(line, kind, "credited at")
    :awaiting => stand_in_reason(line, kind, "held until it's graded at")
    :dropped => stand_in_reason(line, kind, "raised to")
    :extra_credit => extra_reason(line)
    :correction => none
  }
}

table basis_words(basis: Basis) -> Str {
  :category_average => "the student's average in this category"
  :course_grade     => "the student's course grade"
  :pass_mark        => "the pass mark"
}

fn stand_in_reason(line: Line, kind: Kind, action: Str) -> Text? {
  stand_in = try line.stand_in
  if stand_in.kind != kind { return none }

  percent = standing.percent_of(stand_in.rate.value)
  "{action} {percent}% of {line.worth.with_noun("point", "points")}: {basis_words(stand_in.rate.basis)}"
}

fn extra_reason(line: Line) -> Text? {
  if line.extra_credit == 0 { return none }

  earned = line.earned_points() + line.extra_credit
  "earned {earned} of {line.worth.with_noun("point", "points")}: this is the part above full marks"
}

fn correction_reason(transcript: Transcript) -> Text {
  change = if transcript.correction > 0 { "a pass into a fail" } else { "a fail into a pass" }
  "the new point values would have turned {change}: this is the least that prevents it"
}
