const quiz = Assignment { name: "Quiz", out_of: 30, position: 0 }

// Converts a mark on a quiz that's now worth 50 points, for a student who averages a third.
fn points_for(mark: Mark, is_dropped: Bool = false) -> (Points?, Kind?, Points) {
  rate = Rate { basis: :category_average, value: Fraction(1, 3) }
  line = convert(quiz, 50, mark, is_dropped, rate)
  (line.earned, line.stand_in?.kind, line.stand_in_points())
}

test "a score keeps its percentage, to the nearest hundredth of a point" {
  expect points_for(:score(20)) == (33.33, none, 0)
  expect points_for(:score(1)) == (1.67, none, 0)
}

test "extra credit is kept" { expect points_for(:score(33)) == (55, none, 0) }

test "work with no grade earns nothing, and is credited at the student's rate" {
  expect points_for(:excused) == (none, :excused, 16.67)
  expect points_for(:awaiting) == (none, :awaiting, 16.67)
}

test "a dropped score stays as it was earned, and is topped up if it's below the average" {
  expect points_for(:score(3), is_dropped: true) == (5, :dropped, 11.67)
  expect points_for(:score(10), is_dropped: true) == (16.67, none, 0)
}

fn capped(mark: Mark, worth: Int = 50) -> (Points?, Points) {
  rate = Rate { basis: :course_grade, value: Fraction(2, 1) }
  line = convert(quiz, worth, mark, false, rate).capped()
  (line.earned, line.extra_credit)
}

test "a cap moves just what's above the points, once rounded, to extra credit" {
  expect capped(:score(33)) == (50, 5)
  expect capped(:score(30.003)) == (50, 0.01)
  expect capped(:score(each(30, 30.0029))) == (50, 0)
  expect capped(:score(20)) == (33.33, 0)
  expect capped(:score(33), worth: 0) == (0, 0)
  expect capped(each(:excused, :awaiting)) == (none, 0)
}
