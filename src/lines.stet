// Converts a student's mark for one assignment into earned points and an adjustment.
import ./course { Assignment, Mark }
import ./fraction { Fraction }

pub type Points = Decimal(2)

pub table Kind | label: Str {
  excused      | "excused work"
  awaiting     | "awaiting a grade"
  dropped      | "dropped score"
}

// The percentage at which work that didn't count is credited, and where it comes from.
pub data Rate { basis: Basis, value: Fraction }
pub type Basis = category_average | course_grade | pass_mark

pub data Adjustment { kind: Kind, points: Points, rate: Rate }

// `worth` is the assignment's whole points. Work with no grade has nothing `earned`.
pub data Line { assignment: Assignment, worth: Int, earned: Points?, adjustment: Adjustment? }

pub fn Line.earned_points(self) -> Points { @earned else 0 }
pub fn Line.adjusted_points(self) -> Points { @adjustment?.points else 0 }

pub fn Line.adjusted_for(self, kind: Kind) -> Points {
  if @adjustment?.kind == kind { @adjusted_points() } else { 0 }
}

// A score keeps its percentage to the nearest hundredth of a point, and nothing else is earned.
pub spec fn Line.shows_what_was_earned(self, mark: Mark) -> Bool {
  match mark {
    :score(score) => @earned is some(earned)
      and (2 * earned.units - 1) * @assignment.out_of.units <= 200 * @worth * score.units
      and 200 * @worth * score.units < (2 * earned.units + 1) * @assignment.out_of.units
    :excused | :awaiting => @earned is none
  }
}

// The line's adjustment is at least `share` of what the assignment is worth.
pub spec fn Line.credits_at_least(self, share: Fraction) -> Bool {
  @adjustment is some(credit)
    and credit.points.units * share.bottom.value() >= 100 * @worth * share.top.value()
}

pub fn convert(
  assignment: Assignment,
  worth: Int,
  mark: Mark,
  is_dropped: Bool,
  rate: Rate,
) -> Line {
  claim result.assignment == assignment and result.worth == worth
  claim result.shows_what_was_earned(mark)
  claim if mark is :excused | :awaiting { result.credits_at_least(rate.value) }
  claim if mark is :excused { result.adjustment?.kind == Kind.excused }
  claim if mark is :awaiting { result.adjustment?.kind == Kind.awaiting }
  claim if mark is :score(_) and result.adjustment is some(top_up) {
    is_dropped and top_up.kind is :dropped and top_up.points > 0
  }

  bare = Line { assignment, worth, earned: none, adjustment: none }
  match mark {
    :excused => Line { ..bare, adjustment: credit(:excused, worth, rate) }
    :awaiting => Line { ..bare, adjustment: credit(:awaiting, worth, rate) }
    :score(score) => {
      earned = nearest_points(Fraction(score.units, assignment.out_of.units), worth)
      Line {
        ..bare,
        earned,
        adjustment: if is_dropped { top_up(earned, worth, rate) } else { none },
      }
    }
  }
}

fn nearest_points(share: Fraction, worth: Int) -> Points {
  Points.units(share.nearest_of(100 * worth))
}

// This rounds up, so that not even rounding counts the work against the student.
fn credit(kind: Kind, worth: Int, rate: Rate) -> Adjustment {
  Adjustment { kind, points: Points.units(rate.value.ceil_of(100 * worth)), rate }
}

// Raising a score to the average of the others has the same effect as leaving it out.
fn top_up(earned: Points, worth: Int, rate: Rate) -> Adjustment? {
  points = nearest_points(rate.value, worth) - earned
  if points > 0 { Adjustment { kind: :dropped, points, rate } } else { none }
}
