// Checks the platform's extra credit column. It can't say which score an amount is for, so it never
// changes a mark, and an update would lose what a teacher entered only there.
import ./adjustment { Kind }
import ./conversion { Conversion }
import ./lines { Points }
import ./sheet { Problem }

// `student` is an index into the updated students, and `row` is the number that a spreadsheet
// shows.
pub data CreditCell { student: Size, row: Int, text: Text }

// `now` has the students of `was` in the same order, and then any new ones.
pub fn check(file: Str, cells: [CreditCell], was: Conversion, now: Conversion) {
  sheet.refuse_any(cells.filter_map(cell => lost_credit(file, cell, was, now)))
}

fn lost_credit(file: Str, cell: CreditCell, was: Conversion, now: Conversion) -> Problem? {
  if cell.text.is_empty() { return none }

  updated = now.transcripts[cell.student]
  before = was.transcripts.get(cell.student)?.adjusted(:extra_credit) else 0
  after = updated.adjusted(:extra_credit)
  entered = sheet.number_in<Points>(cell.text)
  if entered == before or entered == after { return none }

  message =
    "student {updated.student.id} has \"{cell.text}\" under \"{Kind.extra_credit.heading()}\", "
      + "but the scores give {after}; put a score's whole points in its own cell, "
      + "or to lower one to full marks, change it in scores.csv"
  Problem { file, row: cell.row, message }
}
