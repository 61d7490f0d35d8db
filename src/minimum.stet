// Finds the assignments whose exact share of the total is under a point. The plan gives each a
// point anyway, which can move a percentage much further than rounding does.
import ./fraction { Fraction }
import ./plan { Plan, Total, max_total }

// There are `count` such assignments. They were `share` of the grade, and are now worth `points`.
// `enough` is the smallest total that leaves none under a point, unless that's too large.
pub data Raised { count: Int, share: Fraction, points: Int, enough: Total? }

pub fn raised_in(plan: Plan) -> Raised? {
  whole = plan.whole_weight().units
  var count = 0, share = Fraction(0, 1), points = 0, most_needed = Fraction(0, 1)
  for section in plan.sections {
    weight = section.category.weight.units
    if weight == 0 { continue }

    possible = section.category.assignments.sum(assignment => assignment.out_of.units)
    for index, assignment in section.category.assignments {
      // At a total of `needed`, this assignment's exact share would be one point.
      needed = Fraction(whole, weight).times(Fraction(possible, assignment.out_of.units))
      if Fraction(plan.total, 1).is_at_least(needed) { continue }

      count += 1
      share = share.plus(Fraction(weight, whole).times(Fraction(assignment.out_of.units, possible)))
      points += section.points[index]
      if needed.is_at_least(most_needed) { most_needed = needed }
    }
  }

  if count == 0 { return none }
  is_in_range = Fraction(max_total, 1).is_at_least(most_needed)
  Raised {
    count,
    share,
    points,
    enough: if is_in_range { Total(most_needed.ceil_of(1)) } else { none },
  }
}
