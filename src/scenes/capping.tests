// What --cap-scores does to scores, in a plain run and in an update.
import server/scenarios { read_file, run_command, write_file }
import ./courses { three_quizzes_and_exam, two_quizzes_and_exam }
import ./machine { lines_of, printed_by, rows_of, updating, usual, with_course }

const capping = "old --total 100 --pass 60 --cap-scores --out new"

const bonus_rows = "001,Amal,11,9,90\n002,Omar,12,5,45\n003,Samir,12,2,30\n"

test "a capped score has just its points, and the rest is labeled as extra credit" with scenarios {
  with_course(two_quizzes_and_exam.with_students(bonus_rows), () => {
    expect printed_by(capping) == """
      Moved 3 students to a course of 100 points, of which 60.00 pass.

          weight     now  points  category
          40.00%  40.00%      40  Quizzes
          60.00%  60.00%      60  Final

      Without adjustments, the standing of 1 student would change. With them, nobody's does.

          id   before       unadjusted   after        why (in points)
          002  pass 61.00%  fail 57.00%  pass 61.00%  Omar: extra credit would be cut off (-4.00)

      Check: these scores are above full marks, and were kept as extra credit.

          id   score     assignment
          001  11 of 10  Q1
          002  12 of 10  Q1
          003  12 of 10  Q1

      Saved in new. Teachers should read by-hand.txt there.

      """
    expect lines_of("gradebook.csv") == [
      "id,name,Q1,Q2,Exam,Adjustment: excused work,Adjustment: awaiting a grade,"
        + "Adjustment: dropped score,Adjustment: extra credit,Adjustment: keeps pass or fail",
      ",Points possible,20,20,60,0,0,0,0,0",
      "001,Amal,20.00,18.00,54.00,0.00,0.00,0.00,2.00,0.00",
      "002,Omar,20.00,10.00,27.00,0.00,0.00,0.00,4.00,0.00",
      "003,Samir,20.00,4.00,18.00,0.00,0.00,0.00,4.00,0.00",
    ]
    expect lines_of("standings.csv")[2]
      == "002,Omar,61.00,pass,57.00,fail,61.00,pass,57.00,4.00,61.00,yes,"
        + "extra credit would be cut off (-4.00)"
  })
}

test "without the cap, a score stays above its points" with scenarios {
  with_course(two_quizzes_and_exam.with_students(bonus_rows), () => {
    expect printed_by(usual) == """
      Moved 3 students to a course of 100 points, of which 60.00 pass.

          weight     now  points  category
          40.00%  40.00%      40  Quizzes
          60.00%  60.00%      60  Final

      Nobody's pass or fail would change, even without adjustments.

      Check: these scores are above full marks, and were kept as extra credit.

          id   score     assignment
          001  11 of 10  Q1
          002  12 of 10  Q1
          003  12 of 10  Q1

      Saved in new. Teachers should read by-hand.txt there.

      """
    expect lines_of("gradebook.csv")[3] == "002,Omar,24.00,10.00,27.00,0.00,0.00,0.00,0.00"
  })
}

test "the cap leaves a credit that's above its assignment's points" with scenarios {
  with_course(two_quizzes_and_exam.with_students("001,Rana,12,EX,pending\n"), () => {
    expect printed_by(capping) == """
      Moved 1 student to a course of 100 points, of which 60.00 pass.

          weight     now  points  category
          40.00%  40.00%      40  Quizzes
          60.00%  60.00%      60  Final

      Without adjustments, the standing of 1 student would change. With them, nobody's does.

          id   before        unadjusted   after         why (in points)
          001  pass 120.00%  fail 20.00%  pass 120.00%  Rana: excused work would count as zero (-24.00); work awaiting a grade would count as zero (-72.00); extra credit would be cut off (-4.00)

      Check: these scores are above full marks, and were kept as extra credit.

          id   score     assignment
          001  12 of 10  Q1

      Saved in new. Teachers should read by-hand.txt there.

      """
  })
}

test "a dropped score can be both topped up and cut" with scenarios {
  students = "001,Hiba,11,12,12,46\n002,Yusuf,2,8,12,50\n"
  with_course(three_quizzes_and_exam.with_students(students), () => {
    expect printed_by(capping) == """
      Moved 2 students to a course of 100 points, of which 60.00 pass.

          weight     now  points  category
          20.00%  20.00%      20  Quizzes
          80.00%  80.00%      80  Final

      Without adjustments, the standing of 2 students would change. With them, nobody's does.

          id   before       unadjusted   after        why (in points)
          001  pass 60.80%  fail 56.80%  pass 60.80%  Hiba: dropped scores would count again (-0.70); extra credit would be cut off (-3.30)
          002  pass 60.00%  fail 53.00%  pass 60.00%  Yusuf: dropped scores would count again (-5.60); extra credit would be cut off (-1.20); rounding (-0.20)

      Check: these scores are above full marks, and were kept as extra credit.

          id   score     assignment
          001  11 of 10  Q1
          001  12 of 10  Q2
          001  12 of 10  Q3
          002  12 of 10  Q3

      Saved in new. Teachers should read by-hand.txt there.

      """
    expect lines_of("adjustments.csv")[1..5] == [
      "001,Hiba,dropped score,Q1,0.70,"
        + "raised to 120.00% of 7 points: the student's average in this category",
      "001,Hiba,extra credit,Q1,0.70,earned 7.70 of 7 points: this is the part above full marks",
      "001,Hiba,extra credit,Q2,1.40,earned 8.40 of 7 points: this is the part above full marks",
      "001,Hiba,extra credit,Q3,1.20,earned 7.20 of 6 points: this is the part above full marks",
    ]
  })
}

test "a score that rounds to just its points isn't cut" with scenarios {
  students = "001,Amal,10,10,\n002,Omar,10.002,9.998,\n003,Rana,10.003,9.997,\n"
  with_course(two_quizzes_and_exam.with_students(students), () => {
    expect printed_by(capping) == """
      Moved 3 students to a course of 100 points, of which 60.00 pass.

          weight     now  points  category
          40.00%  40.00%      40  Quizzes
          60.00%  60.00%      60  Final

      Without adjustments, the standing of 3 students would change. With them, nobody's does.

          id   before        unadjusted   after         why (in points)
          001  pass 100.00%  fail 40.00%  pass 100.00%  Amal: work awaiting a grade would count as zero (-60.00)
          002  pass 100.00%  fail 40.00%  pass 100.00%  Omar: work awaiting a grade would count as zero (-60.00)
          003  pass 100.00%  fail 39.99%  pass 100.00%  Rana: work awaiting a grade would count as zero (-60.00); extra credit would be cut off (-0.01)

      Check: these scores are above full marks, and were kept as extra credit.

          id   score         assignment
          002  10.002 of 10  Q1
          003  10.003 of 10  Q1

      Saved in new. Teachers should read by-hand.txt there.

      """
    cuts = rows_of("adjustments.csv").filter(row => row[2] == "extra credit")
    expect cuts.map(row => row[0]) == ["003"]
  })
}

test "the cap has its column even if nobody has extra credit" with scenarios {
  with_course(two_quizzes_and_exam.with_students(each("", "001,Amal,10,9,90\n")), () => {
    expect run_command(capping).exit_code == 0
    expect rows_of("gradebook.csv")[0][8] == "Adjustment: extra credit"
  })
}

// Omar only passes through his extra credit. The first gradebook may be from before the cap.
test "untouched updates with the cap lose no extra credit" with scenarios {
  with_course(two_quizzes_and_exam.with_students(bonus_rows), () => {
    _ = printed_by(capping)
    _ = printed_by("old --total 100 --pass 60 --out w0{each("", " --cap-scores")}")
    for (folder, last, out) in [("old", "w0", "w1"), ("w1", "w1", "w2")] {
      options = "--total 100 --pass 60 --cap-scores --update {last}/gradebook.csv --out {out}"
      expect printed_by("{folder} {options}")
        .starts_with("Updated 3 students, with 0 new scores.\n\nCheck:")
      expect read_file("{out}/scores.csv")
        == "\u{feff}id,name,Q1,Q2,Exam\n{bonus_rows}".replace("\n", "\r\n")
      expect read_file("{out}/gradebook.csv") == read_file("new/gradebook.csv")
    }
  })
}

test "an update with the cap records a number above the points in full" with scenarios {
  with_course(two_quizzes_and_exam.with_students("001,Amal,12,,90\n"), () => {
    write_file("e.csv", "id,name,Q1,Q2,Exam\n,Points possible,20,20,60\n001,Amal,22,23,54\n")
    _ = printed_by("{updating} --cap-scores")
    expect lines_of("scores.csv")[1] == "001,Amal,11,11.5,90"
    expect lines_of("gradebook.csv")[2] == "001,Amal,20.00,20.00,54.00,0.00,0.00,0.00,5.00,0.00"
  })
}
