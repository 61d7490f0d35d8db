import ./course { OutOf }

fn mark_from(
  cell: Str,
  recorded: Mark = :awaiting,
  out_of: OutOf = 10,
  worth: Worth = 3,
  caps_scores: Bool = false,
) -> Mark {
  parse(cell).mark(recorded, Assignment { name: "Lab", out_of, position: 0 }, worth, caps_scores)
}

test "the number that a score earns keeps it as it was marked, however it's written" {
  expect mark_from(each("1.80", "1.8", "1.800", "١٫٨"), :score(5.99)) == :score(5.99)
  expect mark_from("0", :score(0.01)) == :score(0.01)
}

test "under a cap, full points keep a score above full marks, and no other number is special" {
  expect mark_from(each("3", "3.6"), :score(12.001), caps_scores: true) == :score(12.001)
  expect mark_from("3.3", :score(12), caps_scores: true) == :score(11)
  expect mark_from("2.7", :score(12), caps_scores: true) == :score(9)
  expect mark_from("3", each(:awaiting, :excused, :score(9)), caps_scores: true) == :score(10)
  expect mark_from("3", :score(12)) == :score(10)
}

test "another number is scaled back to the fewest decimal places that earn it" {
  recorded: Mark = each(:awaiting, :excused, :score(9))
  expect mark_from("1.8", recorded) == :score(6)
  expect mark_from("3.3", recorded) == :score(11)
  expect mark_from("2.97", recorded, worth: 33) == :score(0.9)
  expect mark_from("20", recorded, worth: 33) == :score(6.06)
  expect mark_from("10.01", recorded, worth: 33) == :score(3.034)
  expect mark_from("100.01", recorded, worth: 330) == :score(3.0307)
}

test "of two that earn it, the higher is taken" {
  expect mark_from("1") == :score(3.34)
  expect mark_from("1", out_of: 1000) == :score(334)
}

// Here a score of 0.0001 earns 0.03 points.
test "it's rounded down if only that earns the number, and refused if neither does" {
  expect mark_from("0.07", out_of: 0.3, worth: 100) == :score(0.0002)
  expect mark_from("0.05", out_of: 0.3, worth: 100) fails :not_a_score
}

test "a word means what it does in scores.csv, whatever was recorded" {
  recorded: Mark = each(:awaiting, :excused, :score(0.01))
  expect mark_from(each("EX", "Excused"), recorded) == :excused
  expect mark_from("pending", recorded) == :awaiting
  expect mark_from("missing", recorded) == :score(0)
}

test "an empty cell leaves work with no grade as it was, and never erases a score" {
  expect mark_from("", :excused) == :excused and mark_from("", :awaiting) == :awaiting
  expect mark_from("", :score(0)) fails :empty_over_score
}

test "a 0 is unclear only over excused work" {
  expect mark_from(each("0", "0.00"), :excused) fails :zero_over_excused
  expect mark_from("0", each(:awaiting, :score(9))) == :score(0)
}

test "what no allowed score earns is refused" {
  expect mark_from(
    each("4.125", "-0.01", "300000.01", "9e16", "1e30", "late", "80%")
  ) fails :not_a_score
}

test "work that's worth no points can only earn 0" {
  expect mark_from("0", :score(7), worth: 0) == :score(7)
  expect mark_from("0", worth: 0) == :score(0)
  expect mark_from("7", worth: 0) fails :not_a_score
}

test "the largest score can be entered, even if its points were rounded up" {
  expect mark_from("666666.67", out_of: 3, worth: 2) == :score(1_000_000)
  expect mark_from("1e16", out_of: 0.0001, worth: 1_000_000) == :score(1_000_000)
}

test "whatever a score earns can be entered" (score: Amount, lab: Assignment, worth: Worth) {
  points = earned_by(score, lab, worth)
  caps_scores = each(false, true)
  expect parse("{points}").mark(:score(score), lab, worth, caps_scores) == :score(score)
  expect parse("{points}").mark(:awaiting, lab, worth, caps_scores) is :score(found)
    and earned_by(found, lab, worth) == points
}
