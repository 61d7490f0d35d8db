import ./sheet { Problem }

const good_categories = "category,weight,drop\nQuizzes,40%,1\nProject,60,\n"

const good_assignments =
  "assignment,category,out of\nQ1,Quizzes,10\nApp,project,50\nQ2,Quizzes,7.5\n"

const good_scores = "id,name,Q2,app,Q1,\n007,Amal,EX,٤٢٫٥,missing,\n8,Omar,,Pending,11,\n"

fn course_from(
  categories: Str = good_categories,
  assignments: Str = good_assignments,
  scores: Str = good_scores,
) -> Course {
  read(
    sheet.read("c", categories, "category"),
    sheet.read("a", assignments, "assignment"),
    sheet.read("s", scores, "id"),
  )
}

fn problem_with(
  categories: Str = good_categories,
  assignments: Str = good_assignments,
  scores: Str = good_scores,
) -> Text {
  _ = course_from(categories, assignments, scores) catch Problem(e) { return e.describe() }
  "none"
}

test "assignments join their categories, and marks are found by name" {
  found = course_from()
  expect found.categories.map(each => (each.weight, each.drops)) == [(40, 1), (60, 0)]
  expect found.categories[0].assignments == [
    Assignment { name: "Q1", out_of: 10, position: 0 },
    Assignment { name: "Q2", out_of: 7.5, position: 2 },
  ]
  expect found.students == [
    Student { id: "007", name: "Amal", marks: [:score(0), :score(42.5), :excused] },
    Student { id: "8", name: "Omar", marks: [:score(11), :awaiting, :awaiting] },
  ]
}

test "mistakes in the categories" {
  expect problem_with(categories: "category,weight,drops\n") == `c: there's no column named "drop"`
  expect problem_with(categories: good_categories + "Labs,-5,0\n")
    == "c, row 4: the weight must be from 0 to 1000000, with at most 4 decimal places"
  expect problem_with(categories: good_categories + "Labs,5,-1\n")
    == "c, row 4: drop must be a whole number of scores, or blank"
  expect problem_with(categories: good_categories + "Labs,5,0\n")
    == `c, row 4: "Labs" has no assignments`
  expect problem_with(categories: "category,weight,drop\nQuizzes,0,\nProject,0,\n")
    == "c: no category has any weight"
}

test "mistakes in the assignments" {
  expect problem_with(assignments: good_assignments + "Q3,Quiz,10\n")
    == `a, row 5: there's no category named "Quiz"`
  expect problem_with(assignments: good_assignments + "q1,Quizzes,10\n")
    == `a, row 5: the assignment "q1" is listed twice`
  expect problem_with(assignments: good_assignments + "Q3,Quizzes,0\n")
    == `a, row 5: "out of" must be from 0.0001 to 1000000, with at most 4 decimal places`

  name = each("Name", "adjustment: late")
  expect problem_with(assignments: good_assignments + "{name},Quizzes,5\n")
    == "a, row 5: the name \"{name}\" is needed for another column"
}

test "mistakes in the scores' columns" {
  expect problem_with(scores: "id,name,Q1,Q2\n") == `s: there's no column named "App"`
  expect problem_with(scores: "id,name,Q1,Q2,App,Q3\n") == `s: "Q3" isn't a listed assignment`
  expect problem_with(scores: good_scores + "9,Rana,1,1,1,1\n") == "s: column 6 has no heading"
  expect problem_with(scores: good_scores + "8,Rana,1,1,1,\n")
    == `s, row 4: the id "8" is listed twice`
}

test "a mark that could mean two things is refused" {
  cell = each("-", "-1", "8/10", "80%", "late", "1000001", "0.00001", "NaN")
  expect problem_with(scores: good_scores + "9,Rana,1,{cell},1,\n")
    .starts_with("s, row 4: \"{cell}\" under \"app\" must be excused, pending, missing, blank or")
}

test "a result is pass, fail or blank" {
  scores = "id,name,Q1,Q2,App,Result\n1,A,,,,Pass\n2,B,,,,fail\n3,C,,,,\n"
  expect course_from(scores: scores).students.map(student => student.is_listed_as_passing)
    == [true, false, none]
  expect problem_with(scores: scores + "4,D,,,,B+\n")
    == `s, row 5: the result "B+" must be pass, fail or blank`
}
