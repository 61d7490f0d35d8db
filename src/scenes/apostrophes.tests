// Ids, names and headings that a spreadsheet could run as formulas.
import csv
import server/scenarios { CommandResult, run_command, write_file }
import ./courses { CourseFiles, course_of, example, quiz_and_exam }
import ./machine { lines_of, rows_of, updating, usual, with_course }

// What can start a formula, a number or a new cell in a spreadsheet, and what can't.
table Piece | spelling: Str {
  letter    | "a"
  digit     | "5"
  at        | "@"
  equals    | "="
  wide      | "＝"
  plus      | "+"
  minus     | "-"
  mark      | "'"
  quote     | "\""
  comma     | ","
  semicolon | ";"
}

fn distinct_names(drawn: [List<Piece>]) -> List<Text> {
  names = drawn.map(pieces => pieces.map(piece => piece.spelling).join(""))
  Set.of(names).keys().filter(name => not name.is_empty())
}

fn exact_csv(rows: [List<Text>]) -> Text {
  var text = ""
  for row in rows { csv.add_exact_row(edit text, row, ',') }
  text
}

test "a name can't run as a formula in a spreadsheet" with scenarios {
  with_course(
    CourseFiles { ..example, scores: example.scores.replace("Amal Haddad", "=1+1") },
    () => {
      expect run_command(usual).exit_code == 0
      expect lines_of("gradebook.csv")[2].contains("'=1+1")
    },
  )
}

test "the summary lists an id and an assignment that were given an apostrophe" with scenarios {
  course = course_of("Quizzes,0.2,0\nFinal,0.8,0\n", "@media queries,Quizzes,10\nExam,Final,100\n")
  students = "@amal,Amal,9,90\n+962791234567,=Omar,2,20\n'ali,Ali,7,70\n"
  with_course(course.with_students(students), () => {
    expect run_command(usual) == CommandResult {
      exit_code: 0,
      stdout: """
        Moved 3 students to a course of 100 points, of which 60.00 pass.

            weight     now  points  category
            20.00%  20.00%      20  Quizzes
            80.00%  80.00%      80  Final

        Nobody's pass or fail would change, even without adjustments.

        Check: the weights add up to 1, not 100, so they were taken as proportions.

        Check: gradebook.csv has a ' in front of these, so that a spreadsheet won't run them. Remove it before importing.

            kind        written as
            assignment  '@media queries
            id          '@amal

        Saved in new. Teachers should read by-hand.txt there.

        """,
    }
  })
}

test "an apostrophe is listed wherever it was added, and after every other warning" with scenarios {
  odd_ids = "'@a,A,11,90\nb;=c,B,9,90\n\"d\n=e\",D,9,90\n\u{feff}f,F,9,90\nID,I,9,90\n"
  with_course(quiz_and_exam.with_students(odd_ids), () => {
    expect run_command(usual).stdout.cut_text("Remove it before importing.\n").1 == """

          kind  written as
          id    ''@a
          id    b;'=c
          id    d\u{fffd}'=e

      Saved in new. Teachers should read by-hand.txt there.

      """
  })
}

test "the summary lists just the ids and assignments that gradebook.csv doesn't have as they were" (
  drawn_titles: List<List<Piece>>,
  drawn_ids: List<List<Piece>>,
) with scenarios {
  (titles, ids) = (distinct_names(drawn_titles), distinct_names(drawn_ids))
  exam: Text = each("Exam", "@Exam")
  var work: List<List<Text>> = [["assignment", "category", "out of"], [exam, "Final", "10"]]
  var marks: List<List<Text>> = [["id", "name", exam] + titles]
  for title in titles { work.push([title, "Quizzes", "10"]) }
  for id in ids {
    marks.push([id, "={id}", "5"] + List.filled(titles.size, "5"))
  }

  // The exam is listed first, but its category puts it last in gradebook.csv.
  quiz_row = if titles.is_empty() { "" } else { "Quizzes,20,0\n" }
  course = CourseFiles {
    categories: "category,weight,drop\n{quiz_row}Final,80,0\n",
    assignments: exact_csv(work),
    scores: exact_csv(marks),
  }

  with_course(course, () => {
    printed = run_command("old --total 1000 --pass 60 --out new").stdout
    written = rows_of("gradebook.csv")

    var altered = List<Text>()
    for index, title in titles + [exam] {
      if written[0][2 + index] != title { altered.push("assignment {written[0][2 + index]}") }
    }

    for index, id in ids {
      if written[2 + index][0] != id { altered.push("id {written[2 + index][0]}") }
    }

    listing = (printed.cut_text("written as\n").1 else "").cut_text("\n\nSaved in").0
    expect listing.lines().map(line => line.words().list().join(" ")) == altered
    expect printed.contains("Check: gradebook.csv has") == not altered.is_empty()
  })
}

test "an update matches names with or without their apostrophes, and records them with none"
    with scenarios {
  course = course_of("Quizzes,20,0\nFinal,80,0\n", "@media,Quizzes,10\nExam,Final,100\n")
  with_course(course.with_students("@amal,Amal,9,\n@omar,Omar,EX,55\nc,Rana,7,70\n"), () => {
    write_file(
      "e.csv",
      """
        name,id,EXAM,'@media
        Points possible,,80,20
        Rana S.,C,pending,14
        Omar,@omar,44,17
        Amal,'@amal,84,18
        """,
    )
    expect run_command(updating).stdout == """
      Updated 3 students, with 1 new score.

      These marks changed.

          id     was  now      assignment
          @omar  EX   8.5      @media
          c      70   pending  Exam

      These standings changed.

          id     was          now          name
          @omar  fail 55.00%  pass 61.00%  Omar

      Check: these scores are above full marks, and were kept as extra credit.

          id     score       assignment
          @amal  105 of 100  Exam

      Check: gradebook.csv has a ' in front of these, so that a spreadsheet won't run them. Remove it before importing.

          kind        written as
          assignment  '@media
          id          '@amal
          id          '@omar

      Saved in new. Teachers should read by-hand.txt there.

      """
    expect lines_of("scores.csv")
      == ["id,name,@media,Exam", "@amal,Amal,9,105", "@omar,Omar,8.5,55", "c,Rana,7,"]
  })
}

test "any id, name and assignment comes through two updates as it was recorded" (
  first: Piece,
  rest: List<Piece>,
) with scenarios {
  name = first.spelling + rest.map(piece => piece.spelling).join("")
  marks: List<List<Text>> = [["id", "name", name, "Exam"], [name, name, "5.0001", "EX"]]
  course = CourseFiles {
    ..quiz_and_exam,
    assignments: exact_csv([
      ["assignment", "category", "out of"],
      [name, "Quizzes", "10"],
      ["Exam", "Final", "100"],
    ]),
    scores: exact_csv(marks),
  }

  with_course(course, () => {
    expect run_command("old --total 100 --pass 60 --out w0").stderr == ""
    expect run_command("old --total 100 --pass 60 --update w0/gradebook.csv --out w1").stderr == ""
    expect run_command("w1 --total 100 --pass 60 --update w1/gradebook.csv --out new").stderr == ""
    expect rows_of("scores.csv") == marks
  })
}
