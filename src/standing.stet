// Compares a student's standing before and after the move, and says why it would have changed.
import ./adjustment { Kind }
import ./conversion { Conversion }
import ./fraction { Fraction }
import ./lines { Points }
import ./transcript { PassMark, Transcript, grade_passes, total_by_labels }

pub type Percent = Decimal(2)

// This rounds down, so that a fail never shows the pass mark.
pub fn percent_of(share: Fraction) -> Percent { Percent.units(share.floor_of(10_000)) }

pub table Outcome | label: Str {
  passing         | "pass"
  failing         | "fail"
  ungraded        | "no grade"
}

pub data Standing { percent: Percent?, outcome: Outcome }

// `unadjusted` is what the platform would show from the earned points alone.
pub data Comparison { before: Standing, unadjusted: Standing, after: Standing }

pub fn Comparison.would_change(self) -> Bool { @unadjusted.outcome != @before.outcome }

const no_grade = Standing { percent: none, outcome: :ungraded }

pub spec fn outcome_at(scored: Int, out_of: Int, pass_mark: PassMark) -> Outcome {
  if 10_000 * scored >= pass_mark.units * out_of { :passing } else { :failing }
}

pub fn compare(conversion: Conversion, transcript: Transcript) -> Comparison {
  claim result.before.outcome == match transcript.grade {
    some(grade) => outcome_at(grade.top.value(), grade.bottom.value(), conversion.pass_mark)
    none => Outcome.ungraded
  }

  claim result.unadjusted.outcome
    == outcome_at(transcript.earned().units, 100 * conversion.plan.total, conversion.pass_mark)
  claim if conversion.transcripts.has(transcript) { result.after.outcome == result.before.outcome }

  unadjusted = of_points(conversion, transcript.earned())
  grade = transcript.grade else return Comparison { before: no_grade, unadjusted, after: no_grade }
  Comparison {
    before: of_share(conversion, grade),
    unadjusted,
    after: of_points(conversion, transcript.total()),
  }
}

fn of_points(conversion: Conversion, points: Points) -> Standing {
  of_share(conversion, Fraction(points.units, 100 * conversion.plan.total))
}

fn of_share(conversion: Conversion, share: Fraction) -> Standing {
  passes = grade_passes(share, conversion.pass_mark)
  Standing { percent: percent_of(share), outcome: if passes { :passing } else { :failing } }
}

// A correction undoes part of what the point values did, so it has no cause of its own.
table cause_of(kind: Kind) -> Str? {
  :excused      => "excused work would count as zero"
  :awaiting     => "work awaiting a grade would count as zero"
  :dropped      => "dropped scores would count again"
  :extra_credit => "extra credit would be cut off"
  :correction   => none
}

data Difference { cause: Text, points: Points }

// What this kind of adjustment makes up for, if it has a cause of its own.
spec fn lost_units(transcript: Transcript, kind: Kind) -> Int {
  if kind is :correction { 0 } else { transcript.adjusted_units(kind) }
}

// Lists what separates the student's earned points from their current grade.
fn differences(
  conversion: Conversion,
  transcript: Transcript,
  grade: Fraction,
) -> List<Difference> {
  claim result.sum(each => each.points.units)
    == transcript.earned_units() - grade.nearest_of(100 * conversion.plan.total)

  var found = List<Difference>()
  for at, kind in Kind.all {
    invariant found.sum(each => each.points.units)
      == -Kind.all[..at].sum(done => lost_units(transcript, done))

    cause = cause_of(kind) else continue
    points = transcript.adjusted(kind)
    if points != 0 { found.push(Difference { cause, points: -points }) }
  }

  proof total_by_labels(transcript)
  exact = Points.units(grade.nearest_of(100 * conversion.plan.total))
  rounding = transcript.total() - transcript.correction - exact
  if rounding != 0 or transcript.correction != 0 {
    words = if conversion.raised is none {
      "rounding"
    } else {
      "the one-point minimum and rounding"
    }

    found.push(Difference { cause: words, points: rounding })
  }

  found
}

pub fn why(conversion: Conversion, transcript: Transcript) -> Text {
  grade =
    transcript.grade else return "nothing is graded yet, so the total is held at the pass mark"
  differences(conversion, transcript, grade)
    .map(each => "{each.cause} ({signed(each.points)})")
    .join("; ")
}

pub fn signed(points: Points) -> Text {
  if points > 0 { "+{points}" } else { "{points}" }
}
