import ./conversion { Conversion }
import ./course { Course, Student }
import ./samples { categories_of, student_with }

fn converted(students: [Student]) -> Conversion {
  conversion.convert(
    Course { categories: categories_of([(100, 0, [10, 10])]), students },
    10,
    60,
    caps_scores: false,
  )
}

test "a new score is only counted, and a grade that stays a pass isn't listed" {
  was = converted([student_with([:score(9), :awaiting])])
  expect of(Update { was, now: was }) == "Updated 1 student, with 0 new scores.\n"
  expect of(Update { was, now: converted([student_with([:score(9), :score(4)])]) })
    == "Updated 1 student, with 1 new score.\n"
}

test "a recorded student's other changes are listed, and a new student's standing" {
  was = converted([student_with([:score(8.5), :awaiting])])
  hiba = Student { id: "2", name: "Hiba", marks: [:excused, :score(0)] }
  now = converted([student_with([:awaiting, :excused]), hiba])
  expect of(Update { was, now }) == """
    Updated 2 students, with 1 new score.

    These marks changed.

        id  was      now      assignment
        1   8.5      pending  A1
        1   pending  EX       A2

    These standings changed.

        id  was          now         name
        1   pass 85.00%  no grade    Amal
        2   new          fail 0.00%  Hiba

    """
}
