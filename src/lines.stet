// Converts a student's mark for one assignment into earned points and adjustments.
import ./adjustment { Kind }
import ./course { Amount, Assignment, Mark }
import ./fraction { Fraction, Ratio }

pub type Points = Decimal(2)

// The percentage at which work that didn't count is credited, and where it comes from.
pub data Rate { basis: Basis, value: Fraction }
pub type Basis = category_average | course_grade | pass_mark

// The adjustment for work that the old gradebook left out.
pub data StandIn { kind: LeftOut, points: Points, rate: Rate }
pub type LeftOut = Kind where it is :excused | :awaiting | :dropped

// `worth` is the assignment's whole points. Work with no grade has nothing `earned`. `extra_credit`
// is what a cap cut from `earned`, and a dropped score can have both that and a `stand_in`.
pub data Line {
  assignment: Assignment,
  worth: Int,
  earned: Points?,
  stand_in: StandIn?,
  extra_credit: Points = 0,
}

pub fn Line.earned_points(self) -> Points { @earned else 0 }
pub fn Line.stand_in_points(self) -> Points { @stand_in?.points else 0 }

// All that the line adds to a total, in hundredths of a point.
pub spec fn Line.total_units(self) -> Int {
  @earned_points().units + @stand_in_points().units + @extra_credit.units
}

pub fn Line.is_adjusted(self) -> Bool { @stand_in is not none or @extra_credit != 0 }

pub fn Line.stand_in_for(self, kind: Kind) -> Points {
  if @stand_in?.kind == kind { @stand_in_points() } else { 0 }
}

pub fn Line.adjusted_for(self, kind: Kind) -> Points {
  match kind {
    :excused | :awaiting | :dropped => @stand_in_for(kind)
    :extra_credit => @extra_credit
    :correction => 0  // It's for the whole course, so the transcript has it.
  }
}

// A score keeps its percentage to the nearest hundredth of a point, and nothing else is earned.
pub spec fn Line.shows_what_was_earned(self, mark: Mark) -> Bool {
  match mark {
    :score(score) => @earned is some(earned)
      and (2 * earned.units - 1) * @assignment.out_of.units <= 200 * @worth * score.units
      and 200 * @worth * score.units < (2 * earned.units + 1) * @assignment.out_of.units
    :excused | :awaiting => @earned is none
  }
}

// Work with no grade has a stand-in that says why. A score only has one if it was dropped.
pub spec fn Line.is_labeled_for(self, mark: Mark, is_dropped: Bool) -> Bool {
  match mark {
    :excused => @stand_in?.kind == Kind.excused
    :awaiting => @stand_in?.kind == Kind.awaiting
    :score(_) => if @stand_in is some(top_up) {
      is_dropped and top_up.kind is :dropped and top_up.points > 0
    }
  }
}

// The stand-in is `share` of what the assignment is worth, rounded up to a hundredth.
pub spec fn Line.is_credited_at(self, share: Ratio) -> Bool {
  @stand_in is some(credit)
    and (credit.points.units - 1) * share.bottom < 100 * @worth * share.top
    and 100 * @worth * share.top <= credit.points.units * share.bottom
}

// The line comes to `share` of its worth, to the nearest hundredth, unless more than that was
// earned.
pub spec fn Line.is_raised_to(self, share: Ratio) -> Bool {
  units = @total_units()
  200 * @worth * share.top < (2 * units + 1) * share.bottom
    and (@stand_in is none or (2 * units - 1) * share.bottom <= 200 * @worth * share.top)
}

pub fn convert(
  assignment: Assignment,
  worth: Int,
  mark: Mark,
  is_dropped: Bool,
  rate: Rate,
) -> Line {
  claim result.assignment == assignment and result.worth == worth and result.extra_credit == 0
  claim result.shows_what_was_earned(mark)
  claim result.is_labeled_for(mark, is_dropped)
  claim if mark is :excused | :awaiting { result.is_credited_at(rate.value.ratio()) }
  claim if mark is :score(_) and is_dropped { result.is_raised_to(rate.value.ratio()) }

  bare = Line { assignment, worth, earned: none, stand_in: none }
  match mark {
    :excused => Line { ..bare, stand_in: credit(:excused, worth, rate) }
    :awaiting => Line { ..bare, stand_in: credit(:awaiting, worth, rate) }
    :score(score) => {
      earned = earned_by(score, assignment, worth)
      Line { ..bare, earned, stand_in: if is_dropped { top_up(earned, worth, rate) } else { none } }
    }
  }
}

// Just what was earned above the assignment's points has become extra credit.
pub spec fn Line.is_capped_from(self, whole: Line) -> Bool {
  @assignment == whole.assignment
    and @worth == whole.worth
    and @stand_in == whole.stand_in
    and @total_units() == whole.total_units()
    and match whole.earned {
      some(earned) => @earned?.units == min(earned.units, 100 * @worth)
      none => @earned is none
    }
}

pub fn Line.capped(self) -> Line {
  claim result.is_capped_from(self)

  whole = @earned else return self
  earned = min(whole, full_points(@worth))
  Line { ..self, earned, extra_credit: @extra_credit + whole - earned }
}

pub fn full_points(worth: Int) -> Points { Points.units(100 * worth) }

pub fn earned_by(score: Amount, assignment: Assignment, worth: Int) -> Points {
  nearest_points(Fraction(score.units, assignment.out_of.units), worth)
}

fn nearest_points(share: Fraction, worth: Int) -> Points {
  Points.units(share.nearest_of(100 * worth))
}

// This rounds up, so that not even rounding counts the work against the student.
fn credit(kind: LeftOut, worth: Int, rate: Rate) -> StandIn {
  StandIn { kind, points: Points.units(rate.value.ceil_of(100 * worth)), rate }
}

// Raising a score to the average of the others has the same effect as leaving it out.
fn top_up(earned: Points, worth: Int, rate: Rate) -> StandIn? {
  points = nearest_points(rate.value, worth) - earned
  if points > 0 { StandIn { kind: :dropped, points, rate } } else { none }
}
