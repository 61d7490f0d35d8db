// Writes the new gradebook and the tables that explain it, as CSV.
import csv
import ./adjustment { Kind }
import ./conversion { Conversion }
import ./course { Mark }
import ./lines { Basis, Line, Points }
import ./plan { Plan }
import ./prose
import ./standing { Standing }
import ./transcript { Transcript, keeps_result, total_by_labels }

pub const possible_label = "Points possible"

// The byte-order mark makes Excel read Arabic names correctly.
fn as_csv(rows: [List<Text>]) -> Text {
  var writer = csv.Writer.for_people(',')
  for row in rows { writer.write_row(row) }
  "\u{feff}{writer.take_text()}"
}

// Returns what an import finds in place of this cell. The writer may add a ' at its start, or
// inside it after a separator, so this asks the writer rather than repeat its rules.
pub fn as_written(cell: Str) -> Text {
  rows = csv.rows(as_csv([[cell]]), ',') catch _ { panic("what was written as CSV can be read") }
  rows[0][0]
}

pub fn gradebook(conversion: Conversion) -> Text { as_csv(gradebook_rows(conversion)) }

// What the platform makes of these cells, in hundredths of a point. An empty one adds nothing.
spec fn added_up(cells: [Text]) -> Int { cells.sum(cell => Points.read(cell)?.units else 0) }

// No adjustment is mixed into a score, or into an adjustment of another kind.
spec fn shows_each_amount(cells: [Text], transcript: Transcript, caps_scores: Bool) -> Bool {
  cells.map(cell => Points.read(cell))
    == transcript.sections.flat_map(section => section.map(line => line.earned))
      + [Kind.excused, :awaiting, :dropped].map(kind => some(transcript.adjusted(kind)))
      + (if caps_scores { [some(transcript.adjusted(:extra_credit))] } else { [] })
      + [some(transcript.correction)]
}

// This has no subtotals, so that a platform that adds up a row gets the student's total.
fn gradebook_rows(conversion: Conversion) -> List<List<Text>> {
  claim result.size == 2 + conversion.transcripts.size

  // The points possible add up to exactly the course total.
  claim result[1][2..].sum(cell => cell.to_int() else 0) == conversion.plan.total

  // Nobody's pass or fail changes, going by the cells that follow their id and name.
  claim every i, each in conversion.transcripts {
    row = result[2 + i]
    row.size >= 2
      and row[0] == each.student.id
      and added_up(row[2..]) == each.total_units()
      and keeps_result(added_up(row[2..]), each.grade, conversion.plan.total, conversion.pass_mark)
  }

  claim every i, each in conversion.transcripts {
    shows_each_amount(result[2 + i][2..], each, conversion.caps_scores)
  }

  var header: List<Text> = ["id", "name"]
  for section in conversion.plan.sections {
    header += section.category.assignments.map(assignment => assignment.name)
  }

  kinds = adjustment.columns(conversion.caps_scores)
  header += kinds.map(kind => kind.heading())
  [header, possible_row(conversion.plan, kinds.size)]
    + conversion.transcripts.map(each => gradebook_row(each, conversion.caps_scores))
}

fn possible_row(plan: Plan, adjustment_count: Size) -> List<Text> {
  claim result.size >= 2 and result[2..].sum(cell => cell.to_int() else 0) == plan.total

  possible = plan.sections.flat_map(section => section.points) + List.filled(adjustment_count, 0)
  cells: List<Text> = possible.map(points => "{points}")
  proof sum_of_flat_map(plan.sections, section => section.points, points => points)
  prove possible.sum() == plan.total
  prove cells.sum(cell => cell.to_int() else 0) == possible.sum()
  row: List<Text> = ["", possible_label]
  row + cells
}

fn gradebook_row(transcript: Transcript, caps_scores: Bool) -> List<Text> {
  // Extra credit with no column would be lost.
  proved require caps_scores or transcript.extra_units() == 0
  claim result.size >= 2 and result[0] == transcript.student.id
  claim added_up(result[2..]) == transcript.total_units()
  claim shows_each_amount(result[2..], transcript, caps_scores)

  cells = earned_cells(transcript) + adjustment_cells(transcript, caps_scores)
  prove added_up(cells) == transcript.total_units() by { total_by_labels(transcript) }
  names: List<Text> = [transcript.student.id, transcript.student.name]
  names + cells
}

fn earned_cells(transcript: Transcript) -> List<Text> {
  claim added_up(result) == transcript.earned_units()

  // No adjustment is mixed into a score.
  claim result.map(cell => Points.read(cell))
    == transcript.sections.flat_map(section => section.map(line => line.earned))

  earned = transcript.sections.flat_map(section => section.map(line => line.earned))
  prove earned.sum(points => points?.units else 0) == transcript.earned_units() by {
    sum_of_flat_map(
      transcript.sections,
      section => section.map(line => line.earned),
      points => points?.units else 0,
    )
  }

  earned.map(as_cell)
}

fn adjustment_cells(transcript: Transcript, caps_scores: Bool) -> List<Text> {
  proved require caps_scores or transcript.extra_units() == 0
  claim added_up(result) == Kind.all.sum(kind => transcript.adjusted_units(kind))

  kinds = adjustment.columns(caps_scores)
  prove kinds.sum(kind => transcript.adjusted_units(kind))
      == Kind.all.sum(kind => transcript.adjusted_units(kind)) by {
    cases caps_scores
  }

  amounts = kinds.map(kind => transcript.adjusted(kind))
  prove amounts.sum(points => points.units) == kinds.sum(kind => transcript.adjusted_units(kind))
  cells = amounts.map(points => as_cell(points))
  prove added_up(cells) == amounts.sum(points => points.units)
  cells
}

fn as_cell(points: Points?) -> Text {
  claim Points.read(result) == points and result.is_empty() == (points is none)

  if points is some(amount) { amount.text() } else { "" }
}

proof fn sum_of_flat_map<T: Exact, U: Exact>(
  items: [T],
  pieces: fn(T) -> List<U>,
  value: fn(U) -> Int,
) {
  claim items.flat_map(pieces).sum(value) == items.sum(item => pieces(item).sum(value))

  if items.size > 0 { sum_of_flat_map(items[..items.size - 1], pieces, value) }
}

pub fn points(conversion: Conversion) -> Text {
  var rows: List<List<Text>> = [["assignment", "category", "was out of", "points"]]
  for section in conversion.plan.sections {
    for index, assignment in section.category.assignments {
      out_of = prose.plain(assignment.out_of)
      rows.push([assignment.name, section.category.name, out_of, "{section.points[index]}"])
    }
  }

  as_csv(rows)
}

// The next update reads this, so its ids and names are written exactly, with no ' added.
pub fn scores(conversion: Conversion) -> Text {
  assignments = conversion.plan.assignments()
  header: List<Text> = ["id", "name"] + assignments.map(assignment => assignment.name)

  var text: Text = "\u{feff}"
  csv.add_exact_row(edit text, header, ',')
  for each in conversion.transcripts {
    marks = assignments.map(assignment => mark_cell(each.student.mark(assignment)))
    csv.add_exact_row(edit text, [each.student.id, each.student.name] + marks, ',')
  }

  text
}

fn mark_cell(mark: Mark) -> Text {
  if mark is :awaiting { "" } else { mark.written() }
}

pub fn standings(conversion: Conversion) -> Text {
  var rows: List<List<Text>> = [
    [
      "id", "name", "before %", "before", "unadjusted %", "unadjusted", "after %", "after",
      "earned points", "adjustments", "total points", "would change", "why (in points)",
    ],
  ]

  for each in conversion.transcripts {
    comparison = standing.compare(conversion, each)
    var row: List<Text> = [each.student.id, each.student.name]
    for stage in [comparison.before, comparison.unadjusted, comparison.after] {
      row += standing_cells(stage)
    }

    row += ["{each.earned()}", "{each.total() - each.earned()}", "{each.total()}"]
    row.push(if comparison.would_change() { "yes" } else { "no" })
    row.push(standing.why(conversion, each))
    rows.push(row)
  }

  as_csv(rows)
}

fn standing_cells(stage: Standing) -> List<Text> {
  [stage.percent.map(percent => "{percent}") else "", stage.outcome.label]
}

pub fn adjustments(conversion: Conversion) -> Text {
  var rows: List<List<Text>> = [["id", "name", "adjustment", "assignment", "points", "reason"]]
  for each in conversion.transcripts {
    for section in each.sections {
      for line in section {
        for kind in Kind.all {
          reason = reason_for(line, kind) else continue
          rows.push(
            adjustment_row(each, kind, line.assignment.name, line.adjusted_for(kind), reason)
          )
        }
      }
    }

    if each.correction != 0 {
      rows.push(adjustment_row(each, :correction, "", each.correction, correction_reason(each)))
    }
  }

  as_csv(rows)
}

fn adjustment_row(
  transcript: Transcript,
  kind: Kind,
  assignment: Str,
  amount: Points,
  take reason: Text,
) -> List<Text> {
  [transcript.student.id, transcript.student.name, kind.label, assignment, "{amount}", reason]
}

// Returns none if the line has no adjustment of this kind.
fn reason_for(line: Line, kind: Kind) -> Text? {
  match kind {
    :excused => stand_in_reason(line, kind, "credited at")
    :awaiting => stand_in_reason(line, kind, "held until it's graded at")
    :dropped => stand_in_reason(line, kind, "raised to")
    :extra_credit => extra_reason(line)
    :correction => none
  }
}

table basis_words(basis: Basis) -> Str {
  :category_average => "the student's average in this category"
  :course_grade     => "the student's course grade"
  :pass_mark        => "the pass mark"
}

fn stand_in_reason(line: Line, kind: Kind, action: Str) -> Text? {
  stand_in = try line.stand_in
  if stand_in.kind != kind { return none }

  percent = standing.percent_of(stand_in.rate.value)
  "{action} {percent}% of {line.worth.with_noun("point", "points")}: {basis_words(stand_in.rate.basis)}"
}

fn extra_reason(line: Line) -> Text? {
  if line.extra_credit == 0 { return none }

  earned = line.earned_points() + line.extra_credit
  "earned {earned} of {line.worth.with_noun("point", "points")}: this is the part above full marks"
}

fn correction_reason(transcript: Transcript) -> Text {
  change = if transcript.correction > 0 { "a pass into a fail" } else { "a fail into a pass" }
  "the new point values would have turned {change}: this is the least that prevents it"
}
