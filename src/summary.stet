// Writes what the command prints: how well the points fit, and whose standing would change.
import ./conversion { Conversion }
import ./fraction { Fraction }
import ./plan { Plan }
import ./prose { listing }
import ./table_format
import ./standing { Comparison, Standing, percent_of }

pub fn of(conversion: Conversion) -> Text {
  students = conversion.transcripts.size.with_noun("student", "students")
  opening = "Moved {students} to a course of {conversion.plan.total} points, "
    + "of which {conversion.pass_line()} pass."
  prose.paragraphs([opening, weights(conversion.plan), changes(conversion)] + warnings(conversion))
}

pub fn warnings(conversion: Conversion) -> List<Text> {
  [
    bent_weights(conversion),
    odd_weights(conversion.plan),
    extra_credit(conversion),
    added_apostrophes(conversion),
  ].filter_map(each => each)
}

fn weights(plan: Plan) -> Text {
  whole = plan.whole_weight()
  rows: List<List<Text>> = plan.sections.map(section => [
    "{percent_of(Fraction(section.category.weight.units, whole.units))}%",
    "{percent_of(Fraction(section.points.sum(), plan.total))}%",
    "{section.points.sum()}",
    section.category.name,
  ])

  listing(["weight", "now", "points", "category"], [:right, :right, :right], rows)
}

fn changes(conversion: Conversion) -> Text {
  comparisons = conversion.transcripts.map(each => standing.compare(conversion, each))
  var rows = List<List<Text>>()
  for index, each in conversion.transcripts {
    comparison = comparisons[index]
    if not comparison.would_change() { continue }

    stages = [comparison.before, comparison.unadjusted, comparison.after]
    why = standing.why(conversion, each)
    rows.push([each.student.id] + stages.map(in_words) + ["{each.student.name}: {why}"])
  }

  if rows.is_empty() { return verdict(comparisons) }
  """
    {verdict(comparisons)}

    {listing(["id", "before", "unadjusted", "after", "why (in points)"], [], rows)}
    """
}

fn verdict(comparisons: [Comparison]) -> Text {
  // This is what makes "nobody's does" true.
  proved require every each in comparisons { each.after.outcome == each.before.outcome }

  count = comparisons.count(each => each.would_change())
  if count == 0 {
    return "Nobody's pass or fail would change, even without adjustments."
  }

  students = count.with_noun("student", "students")
  "Without adjustments, the standing of {students} would change. With them, nobody's does."
}

pub fn in_words(stage: Standing) -> Text {
  percent = stage.percent else return stage.outcome.label
  "{stage.outcome.label} {percent}%"
}

fn bent_weights(conversion: Conversion) -> Text? {
  raised = try conversion.raised
  assignments = raised.count.with_noun("assignment", "assignments")
  before = percent_of(raised.share)
  after = percent_of(Fraction(raised.points, conversion.plan.total))
  advice = match raised.enough {
    some(total) => "A --total of {total} or more avoids that."
    none => "No --total is large enough to avoid that."
  }

  "Check: the one-point minimum takes {assignments} from {before}% of the grade to {after}%. {advice}"
}

// This and the next are allowed, but are as likely to be typing mistakes.
fn odd_weights(plan: Plan) -> Text? {
  whole = plan.whole_weight()
  if whole == 100 { return none }
  "Check: the weights add up to {prose.plain(whole)}, not 100, so they were taken as proportions."
}

fn extra_credit(conversion: Conversion) -> Text? {
  assignments = conversion.plan.assignments()
  var rows = List<List<Text>>()
  for each in conversion.transcripts {
    for assignment in assignments {
      :score(score) = each.student.mark(assignment) else continue
      if score <= assignment.out_of { continue }
      shown = "{prose.plain(score)} of {prose.plain(assignment.out_of)}"
      rows.push([each.student.id, shown, assignment.name])
    }
  }

  if rows.is_empty() { return none }
  """
    Check: these scores are above full marks, and were kept as extra credit.

    {listing(["id", "score", "assignment"], [], rows)}
    """
}

// An import matches assignments and ids, so it matters if those were altered, unlike a student's
// name.
fn added_apostrophes(conversion: Conversion) -> Text? {
  assignments = conversion.plan.assignments()
  rows = assignments.filter_map(assignment => row_if_altered("assignment", assignment.name))
    + conversion.transcripts.filter_map(each => row_if_altered("id", each.student.id))

  if rows.is_empty() { return none }
  """
    Check: gradebook.csv has a ' in front of these, so that a spreadsheet won't run them. Remove it before importing.

    {listing(["kind", "written as"], [], rows)}
    """
}

fn row_if_altered(kind: Str, cell: Str) -> List<Text>? {
  written = table_format.as_written(cell)
  if written == cell { none } else { [kind, written] }
}
