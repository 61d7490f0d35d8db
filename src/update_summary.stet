// Writes what an update prints: which marks and standings changed.
import ./conversion { Conversion }
import ./course { Mark }
import ./prose { listing }
import ./standing
import ./summary { in_words }

// `now` has the students of `was` in the same order, and then any new ones.
pub fn of(was: Conversion, now: Conversion) -> Text {
  students = now.transcripts.size.with_noun("student", "students")
  scores = count_new_scores(was, now).with_noun("new score", "new scores")
  opening: Text = "Updated {students}, with {scores}."
  changes = [changed_marks(was, now), changed_standings(was, now)].filter_map(each => each)
  prose.paragraphs([opening] + changes + summary.warnings(now))
}

fn is_new_score(was: Mark, now: Mark) -> Bool { was is :awaiting and now is :score(_) }

fn count_new_scores(was: Conversion, now: Conversion) -> Int {
  var count = 0
  for index, each in now.transcripts {
    for position, mark in each.student.marks {
      old_mark = match was.transcripts.get(index) {
        some(recorded) => recorded.student.marks[position]
        none => Mark.awaiting
      }

      if is_new_score(old_mark, mark) { count += 1 }
    }
  }

  count
}

fn changed_marks(was: Conversion, now: Conversion) -> Text? {
  assignments = now.plan.assignments()
  var rows = List<List<Text>>()
  for index, recorded in was.transcripts {
    for assignment in assignments {
      old_mark = recorded.student.mark(assignment)
      mark = now.transcripts[index].student.mark(assignment)
      if mark == old_mark or is_new_score(old_mark, mark) { continue }
      rows.push([recorded.student.id, old_mark.written(), mark.written(), assignment.name])
    }
  }

  if rows.is_empty() { return none }
  "These marks changed.\n\n{listing(["id", "was", "now", "assignment"], [], rows)}"
}

// A comparison's `before` is the weighted grade, before the move into points.
fn changed_standings(was: Conversion, now: Conversion) -> Text? {
  var rows = List<List<Text>>()
  for index, each in now.transcripts {
    earlier = was.transcripts.get(index).map(recorded => standing.compare(was, recorded).before)
    current = standing.compare(now, each).before
    if earlier?.outcome == current.outcome { continue }
    rows.push([
      each.student.id,
      earlier.map(in_words) else "new",
      in_words(current),
      each.student.name,
    ])
  }

  if rows.is_empty() { return none }
  "These standings changed.\n\n{listing(["id", "was", "now", "name"], [], rows)}"
}
