import ./course { Mark }
import ./samples { categories_of, student_with }

// The grade in hundredths of a percent, rounded down.
fn grade_of(categories: [Category], marks: [Mark]) -> Int? {
  course_grade(categories, student_with(marks)).map(grade => grade.floor_of(10_000))
}

test "a category is its points scored out of its points possible, times its weight" {
  categories = categories_of([(40, 0, [10, 30]), (60, 0, [100])])
  expect grade_of(categories, [:score(10), :score(10), :score(80)]) == 6800
}

test "the lowest percentage is dropped, and not the lowest number" {
  categories = categories_of([(100, 1, [5, 100, 10])])
  expect grade_of(categories, [:score(4), :score(50), :score(8)]) == 8000
}

test "of two equal percentages, the larger assignment is dropped" {
  categories = categories_of([(100, 1, [10, 100, 10])])
  expect grade_of(categories, [:score(5), :score(50), :score(10)]) == 7500
}

test "excused and awaiting work is left out, and doesn't use up a drop" {
  categories = categories_of([(100, 1, [10, 10, 10, 10])])
  expect grade_of(categories, [:excused, :awaiting, :score(2), :score(9)]) == 9000
}

test "one score is always kept" {
  categories = categories_of([(100, 5, [10, 10, 10])])
  expect grade_of(categories, [:excused, :score(2), :score(3)]) == 3000
}

test "a category with nothing graded gives its weight to the others" {
  categories = categories_of([(10, 0, [10]), (30, 0, [10]), (60, 0, [10])])
  expect grade_of(categories, [:score(10), :score(6), :awaiting]) == 7000
}

test "there's no grade until work with some weight is graded" {
  categories = categories_of([(0, 0, [10]), (100, 0, [10, 10])])
  expect grade_of(categories, [:score(10), :excused, :awaiting]) is none
  expect grade_of(categories, [:score(10), :excused, :score(0)]) == 0
}
