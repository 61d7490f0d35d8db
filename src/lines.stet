// Converts a student's mark for one assignment into earned points and an adjustment.
import ./course { Amount, Assignment, Mark }
import ./fraction { Fraction, Ratio }

pub type Points = Decimal(2)

pub table Kind | label: Str {
  excused      | "excused work"
  awaiting     | "awaiting a grade"
  dropped      | "dropped score"
}

// The percentage at which work that didn't count is credited, and where it comes from.
pub data Rate { basis: Basis, value: Fraction }
pub type Basis = category_average | course_grade | pass_mark

pub data Adjustment { kind: Kind, points: Points, rate: Rate }

// `worth` is the assignment's whole points. Work with no grade has nothing `earned`. `extra_credit`
// is what a cap cut from `earned`, and a dropped score can have both that and an `adjustment`.
pub data Line {
  assignment: Assignment,
  worth: Int,
  earned: Points?,
  adjustment: Adjustment?,
  extra_credit: Points = 0,
}

pub fn Line.earned_points(self) -> Points { @earned else 0 }
pub fn Line.adjusted_points(self) -> Points { @adjustment?.points else 0 }

// All that the line adds to a total, in hundredths of a point.
pub spec fn Line.total_units(self) -> Int {
  @earned_points().units + @adjusted_points().units + @extra_credit.units
}

pub fn Line.adjusted_for(self, kind: Kind) -> Points {
  if @adjustment?.kind == kind { @adjusted_points() } else { 0 }
}

// A score keeps its percentage to the nearest hundredth of a point, and nothing else is earned.
pub spec fn Line.shows_what_was_earned(self, mark: Mark) -> Bool {
  match mark {
    :score(score) => @earned is some(earned)
      and (2 * earned.units - 1) * @assignment.out_of.units <= 200 * @worth * score.units
      and 200 * @worth * score.units < (2 * earned.units + 1) * @assignment.out_of.units
    :excused | :awaiting => @earned is none
  }
}

// Work with no grade has an adjustment that says why. A score only has one if it was dropped.
pub spec fn Line.is_labeled_for(self, mark: Mark, is_dropped: Bool) -> Bool {
  match mark {
    :excused => @adjustment?.kind == Kind.excused
    :awaiting => @adjustment?.kind == Kind.awaiting
    :score(_) => if @adjustment is some(top_up) {
      is_dropped and top_up.kind is :dropped and top_up.points > 0
    }
  }
}

// The adjustment is `share` of what the assignment is worth, rounded up to a hundredth.
pub spec fn Line.is_credited_at(self, share: Ratio) -> Bool {
  @adjustment is some(credit)
    and (credit.points.units - 1) * share.bottom < 100 * @worth * share.top
    and 100 * @worth * share.top <= credit.points.units * share.bottom
}

// The line comes to `share` of its worth, to the nearest hundredth, unless more than that was
// earned.
pub spec fn Line.is_raised_to(self, share: Ratio) -> Bool {
  units = @total_units()
  200 * @worth * share.top < (2 * units + 1) * share.bottom
    and (@adjustment is none or (2 * units - 1) * share.bottom <= 200 * @worth * share.top)
}

pub fn convert(
  assignment: Assignment,
  worth: Int,
  mark: Mark,
  is_dropped: Bool,
  rate: Rate,
) -> Line {
  claim result.assignment == assignment and result.worth == worth and result.extra_credit == 0
  claim result.shows_what_was_earned(mark)
  claim result.is_labeled_for(mark, is_dropped)
  claim if mark is :excused | :awaiting { result.is_credited_at(rate.value.ratio()) }
  claim if mark is :score(_) and is_dropped { result.is_raised_to(rate.value.ratio()) }

  bare = Line { assignment, worth, earned: none, adjustment: none }
  match mark {
    :excused => Line { ..bare, adjustment: credit(:excused, worth, rate) }
    :awaiting => Line { ..bare, adjustment: credit(:awaiting, worth, rate) }
    :score(score) => {
      earned = earned_by(score, assignment, worth)
      Line {
        ..bare,
        earned,
        adjustment: if is_dropped { top_up(earned, worth, rate) } else { none },
      }
    }
  }
}

// Just what was earned above the assignment's points has become extra credit.
pub spec fn Line.is_capped_from(self, whole: Line) -> Bool {
  @assignment == whole.assignment
    and @worth == whole.worth
    and @adjustment == whole.adjustment
    and @total_units() == whole.total_units()
    and match whole.earned {
      some(earned) => @earned?.units == min(earned.units, 100 * @worth)
      none => @earned is none
    }
}

pub fn Line.capped(self) -> Line {
  claim result.is_capped_from(self)

  whole = @earned else return self
  earned = min(whole, full_points(@worth))
  Line { ..self, earned, extra_credit: @extra_credit + whole - earned }
}

pub fn full_points(worth: Int) -> Points { Points.units(100 * worth) }

pub fn earned_by(score: Amount, assignment: Assignment, worth: Int) -> Points {
  nearest_points(Fraction(score.units, assignment.out_of.units), worth)
}

fn nearest_points(share: Fraction, worth: Int) -> Points {
  Points.units(share.nearest_of(100 * worth))
}

// This rounds up, so that not even rounding counts the work against the student.
fn credit(kind: Kind, worth: Int, rate: Rate) -> Adjustment {
  Adjustment { kind, points: Points.units(rate.value.ceil_of(100 * worth)), rate }
}

// Raising a score to the average of the others has the same effect as leaving it out.
fn top_up(earned: Points, worth: Int, rate: Rate) -> Adjustment? {
  points = nearest_points(rate.value, worth) - earned
  if points > 0 { Adjustment { kind: :dropped, points, rate } } else { none }
}
