// Writes the policies that the old gradebook applied by itself, and that teachers now have to.
import ./adjustment { Kind }
import ./conversion { Conversion }
import ./prose { listing }
import ./standing

pub fn policies(conversion: Conversion) -> Text {
  var sections: List<Text> = [passing(conversion)]
  passing_number = sections.size
  sections += [weights(conversion), awaiting(conversion), excused()]
  sections += [
    drops(conversion),
    extra_credit(conversion),
    corrections(conversion, passing_number),
    ungraded(conversion),
  ].filter_map(each => each)

  var parts: List<Text> = [introduction(conversion)]
  for index, section in sections { parts.push("{index + 1}. {section}") }
  prose.paragraphs(parts)
}

fn heading(kind: Kind) -> Text { "\"{kind.heading()}\"" }

// For the end of a line that has no room for the heading's last word.
fn wrapped_heading(kind: Kind) -> Text {
  whole = heading(kind)
  (start, some(last_word)) = whole.cut_last(' ') else panic("a heading has several words")
  "{start}\n{last_word}"
}

// Every later run on the course needs these again.
fn options(conversion: Conversion) -> Text {
  cap = if conversion.caps_scores { " --cap-scores" } else { "" }
  "--total {conversion.plan.total} --pass {conversion.pass_mark}%{cap}"
}

fn introduction(conversion: Conversion) -> Text {
  """
    POLICIES TO APPLY BY HAND

    The platform only adds up points, so the adjustments are right for today's
    scores and won't update themselves. To have them all worked out again, save the
    platform's gradebook as a "CSV UTF-8" FILE, shaped like gradebook.csv, and run:

        to-points GRADEBOOK {options(conversion)} --update FILE --out NEW

    GRADEBOOK is the last update's folder, or the old gradebook's the first time.
    Import NEW/gradebook.csv, and keep NEW for the next update. In FILE, write EX
    for newly excused work, missing for work that was never handed in, and pending
    to take a grade back. An empty cell leaves excused or awaiting work as it was.
    The update replaces any adjustments that you made by the policies below. It
    refuses a FILE whose assignments or point values aren't those in points.csv.

    An update records the simplest score that earns a cell's points. So first write
    a score in GRADEBOOK's scores.csv too if it isn't a whole number, if it earns the
    same points as the score that's there, or if its assignment was out of more than
    100 times its points.

    Below, a student's "average" in a category is the sum of their scores as they
    were marked, divided by the sum of what those were out of, on graded work that
    isn't dropped. Use the scores in scores.csv and any that you've given since, as
    the platform's points can give another answer. Their "grade" is the weighted
    mean of the averages that they have, and stands in for any that they don't. If
    they have no grade either, use the pass mark, {conversion.pass_mark}%, but don't record that
    as a pass.
    """
}

fn passing(conversion: Conversion) -> Text {
  line = conversion.pass_line()
  """
    Passing
    A student passes with at least {line} of {conversion.plan.total} points, adjustments included.
    Don't round a total or a grade up. The points can give the wrong result, though.
    For every student, the grade decides, and it passes at {conversion.pass_mark}% or more. So after
    any score is entered, changed or excused, work out the student's other adjustments
    again, and set {heading(:correction)} to 0. Then, if their total and
    their grade give different results, enter there what takes the total
    to {line} for a pass, or {line - 0.01} for a fail.
    """
}

fn weights(conversion: Conversion) -> Text {
  rows: List<List<Text>> =
    conversion.plan.categories().map(category => [prose.plain(category.weight), category.name])
  """
    Weights
    The weights now live in the point values, which are in points.csv. Enter a new
    score as score / "was out of" x points, to the nearest hundredth, with a half
    going up. For a student's grade, still use the weights themselves:

    {listing(["weight", "category"], [:right], rows)}

    Don't move points by hand, since the scores that are already entered wouldn't
    follow. To add or remove an assignment, update first. Then change assignments.csv
    and scores.csv in that update's folder, NEW, and run on it without --update:

        to-points NEW {options(conversion)} --out NEWER

    Import NEWER/gradebook.csv, and use NEWER's points.csv and by-hand.txt from then
    on. Give that same folder, NEW, to the next update as its GRADEBOOK.
    """
}

fn awaiting(conversion: Conversion) -> Text {
  var rows = List<List<Text>>()
  for part, section in conversion.plan.sections {
    for index, assignment in section.category.assignments {
      for each in conversion.transcripts {
        line = each.sections[part][index]
        if line.stand_in?.kind != :awaiting { continue }
        rows.push([assignment.name, each.student.id, "{line.stand_in_points()}", each.student.name])
      }
    }
  }

  rule = """
    Work awaiting a grade
    Until work is graded, it has a placeholder: its points x the student's average.
    When you enter the grade, subtract the placeholder from {wrapped_heading(:awaiting)}, or the work will count twice. Do the same if it's never handed in, and
    enter 0. Then work out the student's other adjustments again.
    """
  if rows.is_empty() { return rule }
  "{rule}\n\n{listing(["assignment", "id", "placeholder", "name"], [:left, :left, :right], rows)}"
}

fn excused() -> Text {
  """
    Excused work, and students who join late
    Take out any score that the work has, leaving its cell empty, and subtract any
    placeholder from {heading(:awaiting)}, or the work will count twice.
    Add the assignment's points x the student's average to {wrapped_heading(:excused)}, and work that out again whenever the average changes. If it's graded
    after all, subtract that credit. After either change, work out the student's
    other adjustments again.
    Write EX in that cell for the next --update, or it won't be recorded as excused.
    Today's credits are in adjustments.csv.
    """
}

fn drops(conversion: Conversion) -> Text? {
  dropping = conversion.plan.categories().filter(category => category.drops > 0)
  if dropping.is_empty() { return none }

  rows: List<List<Text>> = dropping.map(category => ["{category.drops}", category.name])
  """
    Dropped scores
    After each new grade in these categories, find the student's lowest percentages,
    and always keep at least one score. In a tie, drop the one that was out of more.
    Leave the scores as they are. For each one that's dropped, {wrapped_heading(:dropped)} gets its points x the student's average, less the points that it earned.

    {listing(["drop", "category"], [:right], rows)}
    """
}

fn extra_credit(conversion: Conversion) -> Text? {
  if not conversion.caps_scores { return none }

  """
    Extra credit
    If a score earns more than its assignment's points, enter just those points, and
    add the rest to {heading(:extra_credit)}. Use the whole score for averages, and
    for the points that a dropped score earned. Today's cuts are in adjustments.csv.
    Give --cap-scores to every update. It keeps the extra credit in scores.csv while
    the cell has its full points. For new or changed extra credit, write all that the
    score earns in its cell in FILE, such as 24 on a 20-point quiz. To lower a score
    to exactly full marks, change it in scores.csv. This column never changes a score,
    but the update checks it. It refuses FILE unless each student's cell is empty, or
    is their extra credit either before the update or after it.
    """
}

fn corrections(conversion: Conversion, passing_number: Int) -> Text? {
  corrected = conversion.transcripts.filter(each => each.correction != 0)
  if corrected.is_empty() { return none }

  rows: List<List<Text>> =
    corrected.map(each => [each.student.id, standing.signed(each.correction), each.student.name])
  """
    Students at the pass mark
    The new point values would have changed these students' pass or fail, so
    {heading(:correction)} takes them just back across the pass mark.
    Set it again as policy {passing_number} says, as you would for any other student.

    {listing(["id", "points", "name"], [:left, :right], rows)}
    """
}

fn ungraded(conversion: Conversion) -> Text? {
  held = conversion.transcripts.filter(each => each.grade is none)
  if held.is_empty() { return none }

  rows: List<List<Text>> = held.map(each => [each.student.id, each.student.name])
  """
    Students with no grade yet
    None of these students' work that counts is graded, so their totals are held at
    the pass mark. That is neither a pass nor a fail, so don't record it as one.

    {listing(["id", "name"], [], rows)}
    """
}
