// Writes what an update prints: which marks and standings changed.
import ./course { Mark }
import ./prose { listing }
import ./standing
import ./summary { in_words }
import ./update { Update }

pub fn of(update: Update) -> Text {
  students = update.now.transcripts.size.with_noun("student", "students")
  scores = count_new_scores(update).with_noun("new score", "new scores")
  opening: Text = "Updated {students}, with {scores}."
  changes = [changed_marks(update), changed_standings(update)].filter_map(each => each)
  prose.paragraphs([opening] + changes + summary.warnings(update.now))
}

fn is_new_score(was: Mark, now: Mark) -> Bool { was is :awaiting and now is :score(_) }

fn count_new_scores(update: Update) -> Int {
  var count = 0
  for place, each in update.now.transcripts {
    for position, mark in each.student.marks {
      old_mark = match update.earlier(place) {
        some(recorded) => recorded.student.marks[position]
        none => Mark.awaiting
      }

      if is_new_score(old_mark, mark) { count += 1 }
    }
  }

  count
}

fn changed_marks(update: Update) -> Text? {
  assignments = update.now.plan.assignments()
  var rows = List<List<Text>>()
  for place, recorded in update.was.transcripts {
    for assignment in assignments {
      old_mark = recorded.student.mark(assignment)
      mark = update.now.transcripts[place].student.mark(assignment)
      if mark == old_mark or is_new_score(old_mark, mark) { continue }
      rows.push([recorded.student.id, old_mark.written(), mark.written(), assignment.name])
    }
  }

  if rows.is_empty() { return none }
  "These marks changed.\n\n{listing(["id", "was", "now", "assignment"], [], rows)}"
}

// A comparison's `before` is the weighted grade, before the move into points.
fn changed_standings(update: Update) -> Text? {
  var rows = List<List<Text>>()
  for place, each in update.now.transcripts {
    earlier = update.earlier(place).map(recorded => standing.compare(update.was, recorded).before)
    current = standing.compare(update.now, each).before
    if earlier?.outcome == current.outcome { continue }
    rows.push([
      each.student.id,
      earlier.map(in_words) else "new",
      in_words(current),
      each.student.name,
    ])
  }

  if rows.is_empty() { return none }
  "These standings changed.\n\n{listing(["id", "was", "now", "name"], [], rows)}"
}
