import ./course { Course, Mark }
import ./samples { categories_of, student_with }

// The three quizzes become 4, 3 and 3 points.
fn policies_for(drops: Size, marks: [Mark], caps_scores: Bool = false) -> Text {
  categories = categories_of([(100, drops, [10, 10, 10])])
  policies(
    conversion.convert(Course { categories, students: [student_with(marks)] }, 10, 60, caps_scores)
  )
}

fn titles(text: Str) -> List<Text> {
  text.lines().filter(line => line.get(1) == '.').map(line => copy line)
}

fn on_one_line(text: Str) -> Text { text.words().list().join(" ") }

// Returns the policy that has this title, on one line.
fn policy(text: Str, title: Str) -> Text {
  rest = text.cut_text(". {title}").1 else panic("there's no policy named {title}")
  lines = rest.lines()
  end = lines.find_where(line => line.get(1) == '.') else lines.size
  on_one_line(lines[..end].join(" "))
}

test "a plain course has just the policies that any course can need" {
  text = policies_for(0, [:score(9), :score(9), :score(9)])
  expect text.contains("at least 6.00 of 10 points")
  expect titles(text) == [
    "1. Passing",
    "2. Weights",
    "3. Work awaiting a grade",
    "4. Excused work, and students who join late",
  ]
}

test "drops and placeholders are listed" {
  text = policies_for(1, [:score(2), :score(9), :awaiting])
  expect titles(text)[4..] == ["5. Dropped scores"]
  expect text.contains("       1  C1\n")
    and text.contains("    A3          1          2.70  Amal\n")
}

test "a heading at the end of a line is wrapped" {
  expect policies_for(0, [:score(9), :score(9), :score(9)])
    .contains("from \"Adjustment: awaiting a\ngrade\", or the work")
}

test "students who need a teacher's attention are named" {
  corrected = policies_for(0, [:score(0), :score(9), :score(9)])
  expect titles(corrected)[4..] == ["5. Students at the pass mark"]
  expect corrected.contains("Set it again as policy 1 says")
    and titles(corrected)[0] == "1. Passing"
  expect corrected.ends_with("    1    +0.60  Amal\n")

  held = policies_for(0, [:excused, :excused, :excused])
  expect titles(held)[4..] == ["5. Students with no grade yet"]
  expect held.ends_with("    1   Amal\n")
}

// As marked, the average is 12 of 20, which passes. In the new points it's 3.8 of 7, which fails.
test "a teacher is told how to get the same adjustments again" {
  text = on_one_line(policies_for(0, [:score(2), :score(10), :awaiting]))
  expect text.contains("A3 1 1.80 Amal")
  expect text.contains(
    "their scores as they were marked, divided by the sum of what those were out of"
  )
  expect text.contains("weight category 100 C1")
  expect text.contains("If they have no grade either, use the pass mark, 60.00%")
  expect text.contains("takes the total to 6.00 for a pass, or 5.99 for a fail")
}

test "a teacher is told to use --update" {
  text = on_one_line(policies_for(0, [:score(2), :score(10), :awaiting]))
  expect text.contains("to-points GRADEBOOK --total 10 --pass 60.00% --update FILE --out NEW")
  expect text.contains("Write EX in that cell for the next --update")
}

test "a teacher is told about the extra credit column, and to keep the cap, only if there's one" {
  marks: List<Mark> = [:score(each(9, 12)), :score(9), :score(9)]
  text = policies_for(1, marks, caps_scores: true)
  expect titles(text)[4..] == ["5. Dropped scores", "6. Extra credit"]
  expect text.contains(`add the rest to "Adjustment: extra credit"`)
  expect text.contains("the update checks it. It refuses FILE unless")
  expect text.contains("--pass 60.00% --cap-scores --update FILE --out NEW")

  uncapped = policies_for(1, marks)
  expect not uncapped.contains("extra credit") and not uncapped.contains("--cap-scores")
}

test "a teacher is told how to enter a score so that an update records it exactly" {
  text = on_one_line(policies_for(0, [:score(9), :score(9), :score(9)]))
  expect text.contains("x points, to the nearest hundredth, with a half going up")
  expect text.contains("write a score in GRADEBOOK's scores.csv too if it isn't a whole number")
}

// If she kept the placeholder beside its credit, Amal would pass with 5 of 10.
test "a teacher who excuses work is told to take out what it had, and to work out the rest again" {
  excusing = policy(policies_for(0, [:score(5), :score(5), :awaiting]), "Excused work")
  expect excusing.contains("Take out any score that the work has")
  expect excusing.contains(`subtract any placeholder from "Adjustment: awaiting a grade"`)
  expect excusing.contains("work out the student's other adjustments again")
}

// Neither student has a correction today. At --total 100, a new 8 would take the first to 59.60
// points and a grade of 60%, and a new 0.9 would take the second to 60.07 and 59.66%.
test "the grade decides for every student, even if nobody has a correction today" {
  student = each(
    student_with([:score(2), :score(8), :awaiting]),
    student_with([:score(10), :score(7), :awaiting]),
  )

  course = Course { categories: categories_of([(100, 0, [10, 10, 10])]), students: [student] }
  text = policies(conversion.convert(course, 100, 60, caps_scores: false))
  expect not text.contains("Students at the pass mark")

  passing = policy(text, "Passing")
  expect passing.contains("For every student, the grade decides, and it passes at 60.00% or more")
  expect passing.contains(`set "Adjustment: keeps pass or fail" to 0`)
  expect passing.contains("takes the total to 60.00 for a pass, or 59.99 for a fail")
}

// Moving points by hand would leave the old cells as they were, out of fewer points.
test "a teacher is told to have the command add or remove an assignment" {
  (caps_scores, cap) = each((false, ""), (true, " --cap-scores"))
  weighting = policy(policies_for(0, [:score(5), :score(5), :awaiting], caps_scores), "Weights")
  expect weighting.contains("To add or remove an assignment, update first")
  expect weighting.contains("change assignments.csv and scores.csv in that update's folder, NEW")
  expect weighting.contains("to-points NEW --total 10 --pass 60.00%{cap} --out NEWER")
  expect weighting.contains("Import NEWER/gradebook.csv")
  expect weighting.contains("Give that same folder, NEW, to the next update")
}
