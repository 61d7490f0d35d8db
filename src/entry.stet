// Turns what a teacher entered in one of the platform's cells back into a mark.
import ./course { Amount, Assignment, Mark, max_amount }
import ./fraction { Fraction }
import ./lines { Points, earned_by }
import ./reading
import ./sheet

pub type Entry = empty | word(Mark) | number(Points)

pub type Unclear = empty_over_score | zero_over_excused | not_a_score

pub fn parse(cell: Str) -> Entry {
  if cell.is_empty() { return :empty }
  if reading.parse_word(cell) is some(mark) { return :word(mark) }
  :number(Points.read(sheet.with_ascii_digits(cell)) else fail Unclear.not_a_score)
}

// Returns the mark that replaces `recorded`, for an assignment that's now `worth` whole points.
pub fn Entry.mark(self, recorded: Mark, assignment: Assignment, worth: Size) -> Mark {
  match (self, recorded) {
    (:word(mark), _) => mark
    (:empty, :score(_)) => fail Unclear.empty_over_score
    (:empty, _) => recorded
    (:number(points), :excused) if points == 0 => fail Unclear.zero_over_excused
    (:number(points), :score(score)) if earned_by(score, assignment, worth) == points => recorded
    (:number(points), _) =>
      :score(score_earning(points, assignment, worth) else fail Unclear.not_a_score)
  }
}

// Rounding up comes first, so that points that are just on the pass mark don't fall under it.
fn score_earning(points: Points, assignment: Assignment, worth: Size) -> Amount? {
  if points == 0 { return 0 }
  if points < 0 or points > earned_by(max_amount, assignment, worth) { return none }

  share = Fraction(points.units, 100 * worth)
  above = Amount.units(min(share.ceil_of(assignment.out_of.units), max_amount.units))
  if earned_by(above, assignment, worth) == points { return above }

  below = Amount.units(share.floor_of(assignment.out_of.units))
  if earned_by(below, assignment, worth) == points { below } else { none }
}
