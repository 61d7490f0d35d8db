// What an update saves and prints, and what it refuses.
import server/scenarios { CommandResult, check_all_or_nothing, read_file, run_command, write_file }
import ./courses { CourseFiles, example, quizzes, three_quizzes_and_exam }
import ./machine {
  damage, expect_saved_or_refused, lines_of, printed_by, refusal_of, updating, with_course,
}

// A course that's half graded.
const midterm = CourseFiles {
  ..three_quizzes_and_exam,
  scores: """
    id,name,Q1,Q2,Q3,Exam,result
    001,Amal,9,8,,,pass
    002,Omar,missing,5,,,fail
    003,Rana,EX,7,,,pass
    """,
}

const filled_in = """
  id,name,Q1,Q2,Q3,Exam,Adjustment: excused work,Adjustment: awaiting a grade,Adjustment: dropped score,Adjustment: keeps pass or fail
  ,Points possible,7,7,6,80,0,0,0,0
  001,Amal,6.3,5.95,6,72,0.00,77.40,0.70,0.00
  002,Omar,EX,3.50,,52,0.00,43.00,3.50,0.00
  003,Rana,,4.90,0,40,4.90,60.20,0.00,0.00
  004,Hiba,EX,EX,,,,,,
  """

const midterm_top = "id,name,Q1,Q2,Q3,Exam\n,Points possible,7,7,6,80\n"

test "an update says what changed, and saves the next update's folder" with scenarios {
  with_course(midterm, () => {
    write_file("e.csv", filled_in)
    expect run_command(updating) == CommandResult {
      exit_code: 0,
      stdout: """
        Updated 4 students, with 5 new scores.

        These marks changed.

            id   was  now  assignment
            001  8    8.5  Q2
            002  0    EX   Q1

        These standings changed.

            id   was          now          name
            002  fail 50.00%  pass 62.00%  Omar
            003  pass 70.00%  fail 54.00%  Rana
            004  new          no grade     Hiba

        Saved in new. Teachers should read by-hand.txt there.

        """,
    }

    expect lines_of("scores.csv") == [
      "id,name,Q1,Q2,Q3,Exam",
      "001,Amal,9,8.5,10,90",
      "002,Omar,EX,5,,65",
      "003,Rana,EX,7,0,50",
      "004,Hiba,EX,EX,,",
    ]
    for name in ["categories.csv", "assignments.csv"] {
      expect read_file("new/{name}") == read_file("old/{name}")
    }
  })
}

test "an untouched update and a plain run both write an update's files again" with scenarios {
  with_course(midterm, () => {
    write_file("e.csv", filled_in)
    expect run_command(updating).exit_code == 0
    expect run_command("new --total 100 --pass 60 --update new/gradebook.csv --out w2").stdout
      == "Updated 4 students, with 0 new scores.\n\nSaved in w2. Teachers should read by-hand.txt there.\n"
    expect run_command("w2 --total 100 --pass 60 --out plain").stdout == """
      Moved 4 students to a course of 100 points, of which 60.00 pass.

          weight     now  points  category
          20.00%  20.00%      20  Quizzes
          80.00%  80.00%      80  Final

      Without adjustments, the standing of 2 students would change. With them, nobody's does.

          id   before       unadjusted   after        why (in points)
          002  pass 62.00%  fail 55.50%  pass 62.00%  Omar: excused work would count as zero (-3.50); work awaiting a grade would count as zero (-3.00)
          004  no grade     fail 0.00%   no grade     Hiba: nothing is graded yet, so the total is held at the pass mark

      Saved in plain. Teachers should read by-hand.txt there.

      """

    expect read_file("w2/scores.csv") == read_file("new/scores.csv")
    expect read_file("plain/scores.csv") is none
    for name in ["gradebook.csv", "points.csv", "adjustments.csv", "standings.csv", "by-hand.txt"] {
      expect read_file("w2/{name}") == read_file("new/{name}")
      expect read_file("plain/{name}") == read_file("new/{name}")
    }
  })
}

test "work that's excused by an update loses its placeholder" with scenarios {
  with_course(quizzes([10, 10]).with_students("001,Amal,5,\n"), () => {
    write_file(
      "e.csv",
      """
        id,name,Q1,Q2,Adjustment: excused work,Adjustment: awaiting a grade
        ,Points possible,50,50,0,0
        001,Amal,25.00,EX,25.00,0.00
        """,
    )
    expect printed_by(updating) == """
      Updated 1 student, with 0 new scores.

      These marks changed.

          id   was      now  assignment
          001  pending  EX   Q2

      Saved in new. Teachers should read by-hand.txt there.

      """
    expect lines_of("gradebook.csv")[2] == "001,Amal,25.00,,25.00,0.00,0.00,0.00"
  })
}

test "an assignment that's added as by-hand.txt says leaves the old scores as they were"
    with scenarios {
  with_course(quizzes([10, 10]).with_students("001,Amal,5,5\n"), () => {
    write_file("e.csv", "id,name,Q1,Q2\n,Points possible,50,50\n001,Amal,25.00,25.00\n")
    _ = printed_by("old --total 100 --pass 60 --update e.csv --out w1")
    write_file("w1/assignments.csv", "{read_file("w1/assignments.csv") else ""}Q3,Quizzes,10\n")
    write_file("w1/scores.csv", "id,name,Q1,Q2,Q3\n001,Amal,5,5,\n")
    _ = printed_by("w1 --total 100 --pass 60 --out w2")
    _ = printed_by("w1 --total 100 --pass 60 --update w2/gradebook.csv --out new")
    expect lines_of("scores.csv")[1] == "001,Amal,5,5,"
    expect lines_of("standings.csv")[1].starts_with("001,Amal,50.00,fail,33.50,fail,50.00,fail,")
  })
}

test "an update with unclear cells is refused, with a line for each" with scenarios {
  rows = "001,Amal,,5.60,,\n002,Omar,0,3.50,4.125,\n003,Rana,0,4.90,,\n"
  with_course(midterm, () => {
    write_file("e.csv", midterm_top + rows)
    expect refusal_of(updating) == [
      `to-points: e.csv, row 3: student 001, under "Q1": the cell is empty, but a score is recorded`,
      `to-points: e.csv, row 4: student 002, under "Q3": no allowed score earns "4.125"`,
      `to-points: e.csv, row 5: student 003, under "Q1": the cell is 0, but the work is excused`,
    ]
  })
}

test "an update whose ids have lost their zeros is refused" with scenarios {
  with_course(midterm, () => {
    write_file("e.csv", midterm_top + "1,Amal,6.3,5.6,,\n2,Omar,0,3.5,,\n3,Rana,,4.9,,\n")
    expect refusal_of(updating) == [1, 2, 3].map(n => "to-points: e.csv: student 00{n} has no row")
  })
}

test "an update with other point values is refused" with scenarios {
  rows = "001,Amal,6.30,5.60,,70\n002,Omar,0,3.50,,\n003,Rana,,4.90,,\n"
  with_course(midterm, () => {
    write_file("e.csv", midterm_top.replace("80", "100") + rows)
    expect refusal_of(updating) == [
      `to-points: e.csv, row 2: "Points possible" is "100" under "Exam", but --total gives it 80`,
    ]
  })
}

test "a listed result is checked against the recorded marks, and not the new ones" with scenarios {
  with_course(CourseFiles { ..midterm, scores: midterm.scores.replace("fail", "pass") }, () => {
    write_file("e.csv", filled_in)
    expect refusal_of(updating)
      == ["to-points: student 002 is listed as a pass, but the scores give 50.00%"]
  })
}

test "an update's file has to be readable" with scenarios {
  with_course(example, () => {
    expect run_command(updating)
      == CommandResult { exit_code: 2, stderr: "to-points: e.csv: no such file or folder\n" }
  })
}

test "whatever fails, an update's results are whole or absent" with scenarios {
  with_course(midterm, () => {
    write_file("e.csv", filled_in)
    check_all_or_nothing(updating)
  })
}

test "a damaged update is used or refused, and never crashes" (position: u16, new_byte: u8?)
    with scenarios {
  with_course(midterm, () => {
    write_file("e.csv", filled_in)
    damage("e.csv", position, new_byte)
    expect_saved_or_refused(updating)
  })
}
