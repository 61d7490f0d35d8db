import ./course { Amount, Category, Mark, OutOf }
import ./samples { categories_of, student_with }

fn moved(
  categories: [Category],
  marks: [Mark],
  total: Total,
  pass_mark: PassMark = 60,
) -> Transcript {
  convert(student_with(marks), plan.make(categories, total), pass_mark)
}

test "a late joiner keeps their grade" {
  categories = categories_of([(40, 1, [10, 10, 10, 10]), (60, 0, [100])])
  found = moved(categories, [:excused, :excused, :score(2), :score(9), :score(50)], 100)
  expect (found.earned(), found.correction, found.total()) == (41, 0, 66)
}

test "a category with nothing graded is credited at the course grade" {
  found = moved(categories_of([(40, 0, [10]), (60, 0, [100])]), [:score(7), :awaiting], 100)
  expect (found.earned(), found.total()) == (28, 70)
}

test "a student with nothing graded is held at the pass mark" {
  found = moved(categories_of([(40, 0, [10]), (60, 0, [100])]), [:excused, :awaiting], 100)
  expect found.grade is none
  expect (found.earned(), found.total()) == (0, 60)
}

// The three quizzes become 4, 3 and 3 points.
test "rounding the point values neither fails nor passes anyone" {
  categories = categories_of([(100, 0, [10, 10, 10])])
  on_the_mark = moved(categories, [:score(0), :score(9), :score(9)], 10)
  expect (on_the_mark.earned(), on_the_mark.correction, on_the_mark.total()) == (5.4, 0.6, 6)

  just_under = moved(categories, [:score(10), :score(4), :score(3.9999)], 10)
  expect (just_under.earned(), just_under.correction, just_under.total()) == (6.4, -0.41, 5.99)
}

// The three quizzes become 4, 3 and 3 points, and the four exercises a point each.
test "excusing a zero, or grading it again, takes no points away" {
  categories = categories_of([(95, 0, [10, 10, 10]), (5, 0, [1, 1, 1, 1])])
  others: List<Mark> = each(
    [:score(7), :score(7), :score(7.5), :score(1), :score(0), :score(0)],
    [:score(5), :score(5), :score(5), :score(1), :score(1), :score(1)],
  )

  with_zero = moved(categories, others + [:score(0)], 14)
  with_no_grade = moved(categories, others + [each(Mark.excused, Mark.awaiting)], 14)
  expect with_no_grade.total() >= with_zero.total()
}

test "the largest scores and total don't overflow" {
  categories = categories_of([(1_000_000, 1, [0.0001, 0.0001, 0.0001])])
  found = moved(categories, [:score(1_000_000), :score(0), :excused], 1_000_000)
  expect found.total() == 10_000_000_000_000_000
  expect found.capped().total() == 10_000_000_000_000_000
}

// The three quizzes become 7, 7 and 6 points.
test "a cap leaves the top-up of a dropped score that's above full marks" {
  categories = categories_of([(100, 1, [10, 10, 10])])
  whole = moved(categories, [:score(11), :score(12), :score(12)], 20)
  expect (whole.earned(), whole.adjusted(:dropped), whole.adjusted(:extra_credit)) == (23.3, 0.7, 0)

  found = whole.capped()
  expect (found.earned(), found.adjusted(:dropped), found.adjusted(:extra_credit)) == (20, 0.7, 3.3)
  expect found.total() == 24
}

type Small = Int where 0 <= it <= 6
type Work { is_exam: Bool, size: Small, mark: Drawn }
type Drawn = excused | awaiting | sixths(Small)

// A course of quizzes and exams that has at least one of each, and a student's marks in it.
fn drawn_course(works: [Work], quiz_weight: Small, drops: Small) -> (List<Category>, List<Mark>) {
  var rows = List<(Amount, Size, List<OutOf>)>(), marks = List<Mark>()
  for is_exam in [false, true] {
    var out_ofs: List<OutOf> = [6]
    marks.push(:awaiting)
    for work in works.filter(each => each.is_exam == is_exam) {
      out_ofs.push(OutOf.units(60_000 * (work.size + 1)))
      marks.push(match work.mark {
        :excused => :excused
        :awaiting => :awaiting
        :sixths(count) => :score(Amount.units(10_000 * count * (work.size + 1)))
      })
    }

    rows.push(
      if is_exam { (3, 0, out_ofs) } else { (Amount.units(10_000 * quiz_weight), drops, out_ofs) }
    )
  }

  (categories_of(rows), marks)
}

test "with enough points to go round, the new percentage is the old one" (
  works: List<Work>,
  quiz_weight: Small,
  drops: Small,
) {
  (categories, marks) = drawn_course(works, quiz_weight, drops)
  found = moved(categories, marks, 1_000_000)

  // Each category and assignment is within a point of its share.
  before = (found.grade else Fraction(60, 100)).nearest_of(100_000_000)
  expect (found.total().units - before).abs() <= 100 * (marks.size + 2)
}

test "a student is never shown below their worst score, whatever is ungraded" (
  works: List<Work>,
  drops: Small,
  spare: u8,
) {
  (categories, marks) = drawn_course(works, 2, drops)
  scores = works.filter_map(work => if work.mark is :sixths(count) { count } else { none })
  worst = scores.min() else return
  total = marks.size + spare

  // Each score may be rounded down by half a hundredth, and a correction by a whole one.
  found = moved(categories, marks, total).total()
  expect 6 * found.units >= 100 * total * worst - 3 * scores.size - 6
}

test "work with no grade never leaves a student with fewer points than a zero would" (
  works: List<Work>,
  quiz_weight: Small,
  drops: Small,
  spare: Small,
) {
  (categories, marks) = drawn_course(works, quiz_weight, drops)
  total = marks.size + spare

  // Corrections come and go where the pass mark is at the student's points, or at their grade.
  uncorrected = moved(categories, marks, total, 0)
  grade = uncorrected.grade else Fraction(60, 100)
  pass_mark = PassMark.units(each(100 * uncorrected.total().units / total, grade.floor_of(10_000)))

  with_no_grade = moved(categories, marks, total, pass_mark)
  for position, mark in marks {
    if mark is :score(_) { continue }
    var zeroed = copy marks
    zeroed[position] = :score(0)
    expect with_no_grade.total() >= moved(categories, zeroed, total, pass_mark).total()
  }
}
