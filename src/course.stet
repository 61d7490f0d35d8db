// The current gradebook: its categories, assignments, students and marks.
import ./prose

pub type Number = Decimal(4)

pub const max_amount: Number = 1_000_000

// A score or a weight. The range keeps every converted score within an Int.
pub type Amount = Number where 0 <= it <= max_amount
pub type OutOf = Number where 0 < it <= 1_000_000

// `position` is where each student's mark for this assignment is, in `Student.marks`.
pub data Assignment { name: Text, out_of: OutOf, position: Size }

// `drops` is how many of a student's lowest scores are left out.
pub data Category { name: Text, weight: Amount, drops: Size, assignments: List<Assignment> }
  where not assignments.is_empty(),
    // No two share a position, so a position says which assignment was dropped.
    every i in 1..assignments.size { assignments[i - 1].position < assignments[i].position }

// Work that wasn't handed in is a score of 0.
pub type Mark = score(Amount) | excused | awaiting

// Returns the mark as a teacher would write it.
pub fn Mark.written(self) -> Text {
  match self {
    :score(score) => prose.plain(score)
    :excused => "EX"
    :awaiting => "pending"
  }
}

// `is_listed_as_passing` is the result that the current gradebook shows, if it was given.
pub data Student { id: Text, name: Text, marks: List<Mark>, is_listed_as_passing: Bool? = none }

pub fn Student.mark(self, assignment: Assignment) -> Mark { @marks[assignment.position] }

pub data Course { categories: List<Category>, students: List<Student> }
