// How an update checks the platform's extra credit column.
import server/scenarios { CommandResult, read_file, run_command, write_file }
import ./courses { quizzes, two_quizzes_and_exam }
import ./machine { printed_by, refusal_of, rows_of, updating, with_course }

const capped_update = "old --total 40 --pass 60 --cap-scores --update e.csv --out new"

const extra_credit_top = "id,name,Q1,Q2,Adjustment: extra credit\n,Points possible,20,20,0\n"

// A student's mark for Q1 in scores.csv. The platform has a row for a new student too.
table Recording | mark: Str? {
  new_student   | none
  pending       | ""
  nine          | "9"
  eleven        | "11"
  twelve        | "12"
}

table QuizCell | cell: Str {
  under        | "18"
  full         | "20"
  two_over     | "22"
  four_over    | "24"
  excused      | "EX"
}

// What's in the extra credit column, and how gradebook.csv would write that amount.
table CreditCell | cell: Str | amount: Str? {
  empty          | ""        | none
  zero           | "0"       | "0.00"
  two            | "2.00"    | "2.00"
  four           | "٤"       | "4.00"
  near_four      | "4.001"   | none
  negative       | "-2"      | "-2.00"
  word           | "EX"      | none
}

fn extra_credit_in(folder: Str, id: Str) -> Text? {
  rows = rows_of("gradebook.csv", folder)
  column = rows[0].find("Adjustment: extra credit") else panic("{folder} wasn't capped")
  (try rows.first_where(row => row[0] == id))[column]
}

test "an update takes the extra credit column only with the cap, and checks it" with scenarios {
  with_course(two_quizzes_and_exam.with_students("001,Amal,10,9,\n002,Omar,5,5,\n"), () => {
    platform_file = """
      id,name,Q1,Q2,Exam,Adjustment: excused work,Adjustment: awaiting a grade,Adjustment: dropped score,Adjustment: extra credit,Adjustment: keeps pass or fail
      ,Points possible,20,20,60,0,0,0,0,0
      001,Amal,20.00,18.00,60,0.00,57.00,0.00,0.00,0.00
      002,Omar,10.00,10.00,42,0.00,30.00,0.00,5.00,0.00
      """

    write_file("e.csv", platform_file)
    expect refusal_of(updating)
      == [`to-points: e.csv: "Adjustment: extra credit" needs --cap-scores`]
    expect refusal_of("{updating} --cap-scores") == [
      `to-points: e.csv, row 4: student 002 has "5.00" under "Adjustment: extra credit", `
        + "but the scores give 0.00",
    ]

    write_file("e.csv", platform_file.replace("5.00", "0.00"))
    expect printed_by("old --total 100 --pass 60 --cap-scores --update e.csv --out w1") == """
      Updated 2 students, with 2 new scores.

      These standings changed.

          id   was          now          name
          002  fail 50.00%  pass 62.00%  Omar

      Saved in w1. Teachers should read by-hand.txt there.

      """
  })
}

test "without the cap, the refusal of the extra credit column names the option" with scenarios {
  heading = each("Adjustment: extra credit", "ADJUSTMENT: Extra Credit")
  with_course(quizzes([10, 10]).with_students("001,Amal,12,1\n"), () => {
    write_file(
      "e.csv",
      "id,name,Q1,Q2,{heading}\n,Points possible,20,20,0\n001,Amal,20.00,2.00,4.00\n",
    )
    expect run_command("old --total 40 --pass 60 --update e.csv --out new") == CommandResult {
      exit_code: 1,
      stderr: "to-points: e.csv: \"{heading}\" needs --cap-scores; give that option to every update\n",
    }
  })
}

// The platform passes Amal with 26. Without her extra credit, she would fail with 22.
test "an update is refused if extra credit is only in its column" with scenarios {
  with_course(quizzes([10, 10]).with_students("s101,Amal,,1\n"), () => {
    write_file("e.csv", extra_credit_top + "s101,Amal,20,2.00,4\n")
    expect run_command(capped_update) == CommandResult {
      exit_code: 1,
      stderr: `to-points: e.csv, row 3: student s101 has "4" under "Adjustment: extra credit", `
        + "but the scores give 0.00; put a score's whole points in its own cell, "
        + "or to lower one to full marks, change it in scores.csv\n",
    }

    expect read_file("new/gradebook.csv") is none and read_file("new/scores.csv") is none
  })
}

test "an update is refused if extra credit was raised or lowered only in its column"
    with scenarios {
  with_course(quizzes([10, 10]).with_students("s101,Amal,12,1\ns102,Omar,12,1\n"), () => {
    write_file("e.csv", extra_credit_top + "s101,Amal,20.00,2.00,5\ns102,Omar,20.00,2.00,0\n")
    expect refusal_of(capped_update) == [
      `to-points: e.csv, row 3: student s101 has "5" under "Adjustment: extra credit", `
        + "but the scores give 4.00",
      `to-points: e.csv, row 4: student s102 has "0" under "Adjustment: extra credit", `
        + "but the scores give 4.00",
    ]
  })
}

test "extra credit may be left empty, or be what it was before the update or is after it"
    with scenarios {
  students = "001,Amal,,1\n002,Omar,12,8\n003,Rana,11,5\n004,Hiba,,5\n"
  with_course(quizzes([10, 10]).with_students(students), () => {
    rows = """
      001,Amal,24,2.00,4
      002,Omar,18,16.00,4.00
      003,Rana,20.00,10.00,
      004,Hiba,21,10.00,0.00
      """

    write_file("e.csv", extra_credit_top + rows)
    expect printed_by(capped_update) == """
      Updated 4 students, with 2 new scores.

      These marks changed.

          id   was  now  assignment
          002  12   9    Q1

      These standings changed.

          id   was          now          name
          001  fail 10.00%  pass 65.00%  Amal
          004  fail 50.00%  pass 77.50%  Hiba

      Check: these scores are above full marks, and were kept as extra credit.

          id   score       assignment
          001  12 of 10    Q1
          003  11 of 10    Q1
          004  10.5 of 10  Q1

      Saved in new. Teachers should read by-hand.txt there.

      """
  })
}

test "a new student's extra credit is accepted, in Arabic digits too" with scenarios {
  with_course(quizzes([10, 10]).with_students("001,Amal,12,1\n"), () => {
    write_file(
      "e.csv",
      "id;name;Q1;Q2;Adjustment: extra credit\n002;Omar;٢٢;٤;٢\n001;Amal;٢٠;٢٫٠٠;\n"
        + ";Points possible;٢٠;٢٠;٠\n",
    )
    expect printed_by(capped_update) == """
      Updated 2 students, with 2 new scores.

      These standings changed.

          id   was  now          name
          002  new  pass 65.00%  Omar

      Check: these scores are above full marks, and were kept as extra credit.

          id   score     assignment
          001  12 of 10  Q1
          002  11 of 10  Q1

      Saved in new. Teachers should read by-hand.txt there.

      """
  })
}

test "extra credit that isn't a number is refused" with scenarios {
  with_course(quizzes([10, 10]).with_students("001,Amal,12,1\n"), () => {
    write_file("e.csv", extra_credit_top + "001,Amal,20,2,four\n")
    expect refusal_of(capped_update) == [
      `to-points: e.csv, row 3: student 001 has "four" under "Adjustment: extra credit", `
        + "but the scores give 4.00",
    ]
  })
}

// The platform's rows are in the opposite order to those of scores.csv.
test "extra credit that was changed in its column is kept, or else its student is named" (
  students: List<(Recording, QuizCell, CreditCell)>,
) with scenarios {
  var recorded = "", with_column: Text = extra_credit_top
  var without_column = "id,name,Q1,Q2\n,Points possible,20,20\n"
  for index, (recording, quiz, credit) in students {
    if recording.mark is some(mark) { recorded = "s{index},Amal,{mark},1\n{recorded}" }
    with_column.add("s{index},Amal,{quiz.cell},2,{credit.cell}\n")
    without_column.add("s{index},Amal,{quiz.cell},2\n")
  }

  with_course(quizzes([10, 10]).with_students(recorded), () => {
    write_file("e.csv", with_column)
    write_file("bare.csv", without_column)
    _ = printed_by("old --total 40 --pass 60 --cap-scores --out before")
    _ = printed_by("old --total 40 --pass 60 --cap-scores --update bare.csv --out after")

    var lost = List<Text>()
    for index, (_, _, credit) in students {
      before = extra_credit_in("before", "s{index}") else "0.00"
      after = extra_credit_in("after", "s{index}") else panic("every row is a student")
      if credit is :empty or credit.amount == before or credit.amount == after { continue }
      lost.push(
        "to-points: e.csv, row {index + 3}: student s{index} has \"{credit.cell}\" "
          + "under \"Adjustment: extra credit\", but the scores give {after}"
      )
    }

    if lost.is_empty() {
      _ = printed_by(capped_update)
      expect read_file("new/scores.csv") == read_file("after/scores.csv")
    } else {
      expect refusal_of(capped_update) == lost
    }
  })
}

test "the extra credit column is checked last" with scenarios {
  with_course(quizzes([10, 10]).with_students("001,Amal,,1\n002,Omar,5,5\n"), () => {
    write_file("e.csv", extra_credit_top + "001,Amal,20,2,4\n002,Omar,,10,0\n")
    expect refusal_of(capped_update) == [
      `to-points: e.csv, row 4: student 002, under "Q1": the cell is empty, but a score is recorded`,
    ]
  })
}
