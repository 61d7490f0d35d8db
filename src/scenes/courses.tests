// The courses that the scenes start from, as the text of their files.

pub data CourseFiles { categories: Text, assignments: Text, scores: Text }

// Takes the rows of categories.csv and assignments.csv. There are no students yet.
pub fn course_of(categories: Str, assignments: Str) -> CourseFiles {
  titles = assignments.lines().map(row => row.cut(',').0)
  CourseFiles {
    categories: "category,weight,drop\n{categories}",
    assignments: "assignment,category,out of\n{assignments}",
    scores: "id,name,{titles.join(",")}\n",
  }
}

// Each row has an id, a name, and then the marks in the order of assignments.csv.
pub fn CourseFiles.with_students(self, rows: Str) -> CourseFiles {
  CourseFiles { ..self, scores: "{@scores}{rows}" }
}

// One category of quizzes, named Q1, Q2 and so on.
pub fn quizzes(out_ofs: [Int], drops: Int = 0) -> CourseFiles {
  rows = List.filled_by(out_ofs.size, i => "Q{i + 1},Quizzes,{out_ofs[i]}\n")
  course_of("Quizzes,100,{drops}\n", rows.join(""))
}

pub const quiz_and_exam = course_of("Quizzes,20,0\nFinal,80,0\n", "Q1,Quizzes,10\nExam,Final,100\n")

pub const two_quizzes_and_exam =
  course_of("Quizzes,40,0\nFinal,60,0\n", "Q1,Quizzes,10\nQ2,Quizzes,10\nExam,Final,100\n")

// The lowest quiz is dropped.
pub const three_quizzes_and_exam = course_of(
  "Quizzes,20,1\nFinal,80,0\n",
  "Q1,Quizzes,10\nQ2,Quizzes,10\nQ3,Quizzes,10\nExam,Final,100\n",
)

const example_categories: Str = embed "../../example/categories.csv"
const example_assignments: Str = embed "../../example/assignments.csv"
const example_scores: Str = embed "../../example/scores.csv"

pub const example = CourseFiles {
  categories: example_categories,
  assignments: example_assignments,
  scores: example_scores,
}
