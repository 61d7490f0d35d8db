// Turns what a teacher entered in one of the platform's cells back into a mark.
import ./course { Amount, Assignment, Mark, max_amount }
import ./fraction { Fraction }
import ./lines { Line, Points, earned_by, full_points }
import ./plan { Worth }
import ./reading
import ./sheet

pub type Entry = empty | word(Mark) | number(Points)

pub type Unclear = empty_over_score | zero_over_excused | not_a_score

pub fn parse(cell: Str) -> Entry {
  if cell.is_empty() { return :empty }
  if reading.parse_word(cell) is some(mark) { return :word(mark) }
  :number(sheet.number_in<Points>(cell) else fail Unclear.not_a_score)
}

// A score, in an Amount's units, comes to `points`, to the nearest hundredth.
spec fn earns(score: Int, points: Points, assignment: Assignment, worth: Int) -> Bool {
  (2 * points.units - 1) * assignment.out_of.units <= 200 * worth * score
    and 200 * worth * score < (2 * points.units + 1) * assignment.out_of.units
}

// `points` are the assignment's own, and the score is above full marks.
spec fn is_cut_to(score: Int, points: Points, assignment: Assignment, worth: Int) -> Bool {
  points.units == 100 * worth and score > assignment.out_of.units
}

// Returns the mark that replaces `recorded`, for an assignment that's now `worth` whole points.
pub fn Entry.mark(
  self,
  recorded: Mark,
  assignment: Assignment,
  worth: Worth,
  caps_scores: Bool,
) -> Mark {
  spec is_capped_cell = caps_scores
    and self is :number(shown)
    and recorded is :score(whole)
    and is_cut_to(whole.units, shown, assignment, worth)

  claim if is_capped_cell { succeeds and result == recorded }
  claim if self is :word(mark) { succeeds and result == mark }
  claim if self is :empty {
    if recorded is :score(_) { fails } else { succeeds and result == recorded }
  }

  claim if self is :number(points) and succeeds and not is_capped_cell {
    result is :score(score) and earns(score.units, points, assignment, worth)
  }

  claim if self is :number(points) and recorded is :score(score) {
    if earns(score.units, points, assignment, worth) { succeeds and result == recorded }
  }

  claim if self is :number(points) and succeeds and result != recorded {
    result is :score(score) and score_earning(points, assignment, worth) == score
  }

  // Of the numbers that some score earns, only a 0 over excused work is refused.
  claim every score: Amount {
    if self is :number(points) and earns(score.units, points, assignment, worth) {
      fails == (points == 0 and recorded is :excused)
    }
  }

  match (self, recorded) {
    (:word(mark), _) => mark
    (:empty, :score(_)) => fail Unclear.empty_over_score
    (:empty, _) => recorded
    (:number(points), :excused) if points == 0 => fail Unclear.zero_over_excused
    (:number(points), :score(score)) if stands_for(points, score, assignment, worth, caps_scores) =>
      recorded
    (:number(points), _) =>
      :score(score_earning(points, assignment, worth) else fail Unclear.not_a_score)
  }
}

// A capped cell hides its score's extra credit, which scaling it back would lose.
fn stands_for(
  points: Points,
  score: Amount,
  assignment: Assignment,
  worth: Worth,
  caps_scores: Bool,
) -> Bool {
  earned = earned_by(score, assignment, worth)
  points == earned or (caps_scores and points == min(earned, full_points(worth)))
}

// The step of a score's last decimal place, in an Amount's units. It's larger for fewer places.
spec fn step_of(score: Int) -> Int {
  if score % 10_000 == 0 { return 10_000 }
  if score % 1000 == 0 { return 1000 }
  if score % 100 == 0 { return 100 }
  if score % 10 == 0 { 10 } else { 1 }
}

// Many scores can earn the same points. The one that a teacher gave is most likely the one with the
// fewest decimal places.
fn score_earning(points: Points, assignment: Assignment, worth: Worth) -> Amount? {
  claim if result is some(score) { earns(score.units, points, assignment, worth) }
  claim every other: Amount {
    if earns(other.units, points, assignment, worth) {
      result is some(score) and step_of(score.units) >= step_of(other.units)
    }
  }

  // At that many places, it's points / worth x "out of" rounded up, or else a step less if that
  // doesn't earn them.
  claim every up: Amount {
    if result is some(score) {
      step = step_of(score.units)
      exact = points.units * assignment.out_of.units
      if step_of(up.units) >= step
          and 100 * worth * (up.units - step) < exact <= 100 * worth * up.units {
        score.units
          == if earns(up.units, points, assignment, worth) { up.units } else { up.units - step }
      }
    }
  }

  if points == 0 { return 0 }
  if points < 0 or points > earned_by(max_amount, assignment, worth) { return none }

  // Just the scores in least..beyond earn the points.
  out_of = assignment.out_of.units
  least = Fraction(2 * points.units - 1, 200 * worth).ceil_of(out_of)
  beyond = Fraction(2 * points.units + 1, 200 * worth).ceil_of(out_of)
  prove every score: Int {
    earns(score, points, assignment, worth) == (least <= score < beyond)
  }

  // The largest score's points may have been rounded up, and then they scale back to just past it.
  scaled = min(Fraction(points.units, 100 * worth).ceil_of(out_of), max_amount.units)
  Amount.units(try simplest_near(scaled, least, beyond))
}

// Rounds `scaled` to the fewest decimal places that leave it in least..beyond. Rounding up comes
// first, so that points that are just on the pass mark don't fall under it.
fn simplest_near(scaled: Int, least: Int, beyond: Int) -> Int? {
  proved require 0 < least <= scaled <= beyond and scaled <= max_amount.units
  claim if result is some(found) { least <= found < beyond and found <= max_amount.units }
  claim every other in least..beyond { result is some(found) and step_of(found) >= step_of(other) }
  claim every up: Amount {
    if result is some(found) {
      step = step_of(found)
      if step_of(up.units) >= step and up.units - step < scaled <= up.units {
        found == if up.units < beyond { up.units } else { up.units - step }
      }
    }
  }

  for step in [10_000, 1000, 100, 10, 1] {
    above = scaled.round_up(step)
    if above < beyond { return above }
    if above - step >= least { return above - step }
  }

  none
}

// An update loses no score: the new gradebook shows the very number that was entered.
pub proof fn a_number_keeps_its_points(points: Points, recorded: Mark, line: Line, worth: Worth) {
  require line.worth == worth
  require Entry.number(points).mark(recorded, line.assignment, worth, false) returns mark
    and line.shows_what_was_earned(mark)

  claim line.earned == points
}

// A teacher who enters what a new whole mark earns gets that very mark recorded, as long as each
// whole mark is worth at least a hundredth of a point.
pub proof fn a_whole_mark_is_recorded_exactly(
  given: Amount,
  points: Points,
  assignment: Assignment,
  worth: Worth,
  caps_scores: Bool,
) {
  require given.units % 10_000 == 0 and assignment.out_of.units <= 10_000 * 100 * worth
  require earns(given.units, points, assignment, worth)

  claim if Entry.number(points).mark(:awaiting, assignment, worth, caps_scores) returns mark {
    mark == :score(given)
  }
}

// What the gradebook shows for a mark leaves that mark exactly as it was, so no number of updates
// can make it drift.
pub proof fn an_untouched_cell_keeps_its_mark(
  recorded: Mark,
  line: Line,
  worth: Worth,
  caps_scores: Bool,
) {
  require line.worth == worth and line.shows_what_was_earned(recorded)

  spec untouched = if line.earned is some(points) { Entry.number(points) } else { Entry.empty }

  claim if untouched.mark(recorded, line.assignment, worth, caps_scores) returns mark {
    mark == recorded
  }
}

// With a cap, the new cell has as much of the number as fits, and the rest is extra credit. Only a
// cell that has just its full points can keep more than that.
pub proof fn a_capped_number_keeps_its_points(
  points: Points,
  recorded: Mark,
  line: Line,
  worth: Worth,
) {
  require line.worth == worth and line.extra_credit == 0
  require Entry.number(points).mark(recorded, line.assignment, worth, true) returns mark
    and line.shows_what_was_earned(mark)

  claim line.capped().earned?.units == min(points.units, 100 * worth)
  claim if points.units != 100 * worth {
    line.capped().extra_credit.units == max(points.units - 100 * worth, 0)
  }
}

// Nobody loses their extra credit to an update that left its cell alone.
pub proof fn a_capped_cell_keeps_its_mark(recorded: Mark, line: Line, worth: Worth) {
  require line.worth == worth and line.shows_what_was_earned(recorded)

  claim if line.capped().earned is some(points)
      and Entry.number(points).mark(recorded, line.assignment, worth, true) returns mark {
    mark == recorded
  }
}
