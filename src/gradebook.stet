// Writes gradebook.csv, which the platform imports.
import ./adjustment { Kind }
import ./conversion { Conversion }
import ./lines { Points }
import ./plan { Plan }
import ./table_format { as_csv, possible_label }
import ./transcript { Transcript, keeps_result, total_by_labels }

pub fn text(conversion: Conversion) -> Text { as_csv(rows(conversion)) }

// What the platform makes of these cells, in hundredths of a point. An empty one adds nothing.
spec fn added_up(cells: [Text]) -> Int { cells.sum(cell => Points.read(cell)?.units else 0) }

// No adjustment is mixed into a score, or into an adjustment of another kind.
spec fn shows_each_amount(cells: [Text], transcript: Transcript, caps_scores: Bool) -> Bool {
  cells.map(cell => Points.read(cell))
    == transcript.sections.flat_map(section => section.map(line => line.earned))
      + [Kind.excused, :awaiting, :dropped].map(kind => some(transcript.adjusted(kind)))
      + (if caps_scores { [some(transcript.adjusted(:extra_credit))] } else { [] })
      + [some(transcript.correction)]
}

// This has no subtotals, so that a platform that adds up a row gets the student's total.
fn rows(conversion: Conversion) -> List<List<Text>> {
  claim result.size == 2 + conversion.transcripts.size

  // The points possible add up to exactly the course total.
  claim result[1][2..].sum(cell => cell.to_int() else 0) == conversion.plan.total

  // Nobody's pass or fail changes, going by the cells that follow their id and name.
  claim every i, each in conversion.transcripts {
    row = result[2 + i]
    row.size >= 2
      and row[0] == each.student.id
      and added_up(row[2..]) == each.total_units()
      and keeps_result(added_up(row[2..]), each.grade, conversion.plan.total, conversion.pass_mark)
  }

  claim every i, each in conversion.transcripts {
    shows_each_amount(result[2 + i][2..], each, conversion.caps_scores)
  }

  var header: List<Text> = ["id", "name"]
  for section in conversion.plan.sections {
    header += section.category.assignments.map(assignment => assignment.name)
  }

  kinds = adjustment.columns(conversion.caps_scores)
  header += kinds.map(kind => kind.heading())
  [header, possible_row(conversion.plan, kinds.size)]
    + conversion.transcripts.map(each => student_row(each, conversion.caps_scores))
}

fn possible_row(plan: Plan, adjustment_count: Size) -> List<Text> {
  claim result.size >= 2 and result[2..].sum(cell => cell.to_int() else 0) == plan.total

  possible = plan.sections.flat_map(section => section.points) + List.filled(adjustment_count, 0)
  cells: List<Text> = possible.map(points => "{points}")
  proof sum_of_flat_map(plan.sections, section => section.points, points => points)
  prove possible.sum() == plan.total
  prove cells.sum(cell => cell.to_int() else 0) == possible.sum()
  row: List<Text> = ["", possible_label]
  row + cells
}

fn student_row(transcript: Transcript, caps_scores: Bool) -> List<Text> {
  // Extra credit with no column would be lost.
  proved require caps_scores or transcript.extra_units() == 0
  claim result.size >= 2 and result[0] == transcript.student.id
  claim added_up(result[2..]) == transcript.total_units()
  claim shows_each_amount(result[2..], transcript, caps_scores)

  cells = earned_cells(transcript) + adjustment_cells(transcript, caps_scores)
  prove added_up(cells) == transcript.total_units() by { total_by_labels(transcript) }
  names: List<Text> = [transcript.student.id, transcript.student.name]
  names + cells
}

fn earned_cells(transcript: Transcript) -> List<Text> {
  claim added_up(result) == transcript.earned_units()

  // No adjustment is mixed into a score.
  claim result.map(cell => Points.read(cell))
    == transcript.sections.flat_map(section => section.map(line => line.earned))

  earned = transcript.sections.flat_map(section => section.map(line => line.earned))
  prove earned.sum(points => points?.units else 0) == transcript.earned_units() by {
    sum_of_flat_map(
      transcript.sections,
      section => section.map(line => line.earned),
      points => points?.units else 0,
    )
  }

  earned.map(as_cell)
}

fn adjustment_cells(transcript: Transcript, caps_scores: Bool) -> List<Text> {
  proved require caps_scores or transcript.extra_units() == 0
  claim added_up(result) == Kind.all.sum(kind => transcript.adjusted_units(kind))

  kinds = adjustment.columns(caps_scores)
  prove kinds.sum(kind => transcript.adjusted_units(kind))
    == Kind.all.sum(kind => transcript.adjusted_units(kind))

  amounts = kinds.map(kind => transcript.adjusted(kind))
  prove amounts.sum(points => points.units) == kinds.sum(kind => transcript.adjusted_units(kind))
  cells = amounts.map(points => as_cell(points))
  cells
}

fn as_cell(points: Points?) -> Text {
  claim Points.read(result) == points and result.is_empty() == (points is none)

  if points is some(amount) { amount.text() } else { "" }
}

proof fn sum_of_flat_map<T: Exact, U: Exact>(
  items: [T],
  pieces: fn(T) -> List<U>,
  value: fn(U) -> Int,
) {
  claim items.flat_map(pieces).sum(value) == items.sum(item => pieces(item).sum(value))

  if items.size > 0 { sum_of_flat_map(items[..items.size - 1], pieces, value) }
}
