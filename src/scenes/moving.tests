// What a plain run writes and prints.
import server/scenarios { CommandResult, read_file, run_command }
import ./courses { CourseFiles, course_of, example, quiz_and_exam }
import ./machine { lines_of, printed_by, refusal_of, usual, with_course }

test "the example's gradebook has earned points first, and then each kind of adjustment"
    with scenarios {
  with_course(example, () => {
    expect run_command(usual).exit_code == 0
    expect lines_of("gradebook.csv") == [
      "id,name,Quiz 1,Quiz 2,Quiz 3,HTML lab,Python lab,Website,Final app,"
        + "Adjustment: excused work,Adjustment: awaiting a grade,Adjustment: dropped score,"
        + "Adjustment: keeps pass or fail",
      ",Points possible,7,7,6,13,17,17,33,0,0,0,0",
      "001,Amal Haddad,6.30,7.00,4.80,12.35,15.64,15.64,29.70,0.00,0.00,0.90,0.00",
      "002,Omar Khalil,0.00,5.60,4.20,8.45,10.20,10.20,19.14,0.00,0.00,5.25,0.00",
      "003,ليلى ناصر,,,4.80,,12.92,12.92,23.10,21.08,0.00,0.00,0.00",
      "004,Yusuf Idris,4.90,4.20,4.80,10.40,12.24,13.60,,0.00,26.40,1.05,0.00",
      "005,Rana Saleh,4.20,4.20,3.60,9.75,8.16,10.20,19.80,0.00,0.00,0.00,0.09",
      "006,Samir Awad,2.80,2.10,0.00,6.50,7.48,8.50,15.84,0.00,0.00,2.10,0.00",
      "007,Hiba Osman,,,,,,,,40.20,19.80,0.00,0.00",
    ]
    expect lines_of("points.csv")[..2]
      == ["assignment,category,was out of,points", "Quiz 1,Quizzes,10,7"]
  })
}

test "the standings show who would change, and why" with scenarios {
  with_course(example, () => {
    expect run_command(usual).exit_code == 0
    expect lines_of("standings.csv")[2..] == [
      "002,Omar Khalil,63.00,pass,57.79,fail,63.04,pass,57.79,5.25,63.04,yes,"
        + "dropped scores would count again (-5.25); rounding (+0.04)",
      "003,ليلى ناصر,74.80,pass,53.74,fail,74.82,pass,53.74,21.08,74.82,yes,"
        + "excused work would count as zero (-21.08); rounding (+0.02)",
      "004,Yusuf Idris,77.66,pass,50.14,fail,77.59,pass,50.14,27.45,77.59,yes,"
        + "work awaiting a grade would count as zero (-26.40); "
        + "dropped scores would count again (-1.05); rounding (-0.08)",
      "005,Rana Saleh,60.00,pass,59.91,fail,60.00,pass,59.91,0.09,60.00,yes,rounding (-0.09)",
      "006,Samir Awad,45.33,fail,43.22,fail,45.32,fail,43.22,2.10,45.32,no,"
        + "dropped scores would count again (-2.10); rounding (-0.01)",
      "007,Hiba Osman,,no grade,0.00,fail,,no grade,0.00,60.00,60.00,yes,"
        + "nothing is graded yet, so the total is held at the pass mark",
    ]
  })
}

test "each adjustment is listed with its label and its reason" with scenarios {
  with_course(example, () => {
    expect run_command(usual).exit_code == 0
    found = lines_of("adjustments.csv")
    expect found.size == 17
    expect found[5..10] == [
      "003,ليلى ناصر,excused work,HTML lab,9.88,"
        + "credited at 76.00% of 13 points: the student's average in this category",
      "004,Yusuf Idris,dropped score,Quiz 2,1.05,"
        + "raised to 75.00% of 7 points: the student's average in this category",
      "004,Yusuf Idris,awaiting a grade,Final app,26.40,"
        + "held until it's graded at 80.00% of 33 points: the student's average in this category",
      "005,Rana Saleh,keeps pass or fail,,0.09,"
        + "the new point values would have turned a pass into a fail: this is the least that prevents it",
      "006,Samir Awad,dropped score,Quiz 3,2.10,"
        + "raised to 35.00% of 6 points: the student's average in this category",
    ]
  })
}

test "the summary names those whose standing would change" with scenarios {
  with_course(example, () => {
    printed = run_command(usual).stdout.lines().map(line => copy line)
    expect printed[..8] == [
      "Moved 7 students to a course of 100 points, of which 60.00 pass.",
      "",
      "    weight     now  points  category",
      "    20.00%  20.00%      20  Quizzes",
      "    30.00%  30.00%      30  Labs",
      "    50.00%  50.00%      50  Projects",
      "",
      "Without adjustments, the standing of 5 students would change. With them, nobody's does.",
    ]
    expect printed[10..15].map(line => copy line.trim().first_bytes(3))
      == ["002", "003", "004", "005", "007"]
    expect printed[13]
      == "    005  pass 60.00%  fail 59.91%  pass 60.00%  Rana Saleh: rounding (-0.09)"
    expect printed[15..] == ["", "Saved in new. Teachers should read by-hand.txt there."]
    expect read_file("new/by-hand.txt") is not none
  })
}

test "a course with no students yet still gets its point values" with scenarios {
  with_course(CourseFiles { ..example, scores: example.scores.cut('\n').0 }, () => {
    expect run_command(usual).stdout.contains("Nobody's pass or fail would change")
    expect lines_of("points.csv").size == 8
  })
}

test "likely typing mistakes are pointed out" with scenarios {
  course = CourseFiles {
    ..example,
    categories: example.categories.replace("20%", "2%"),
    scores: example.scores.replace("Haddad,9,", "Haddad,90,"),
  }

  with_course(course, () => {
    printed = run_command(usual).stdout
    expect printed.contains("Check: the weights add up to 82, not 100")
    expect printed.contains("    001  90 of 10  Quiz 1\n")
  })
}

// Twelve one-point marks make attendance 12% of the course, which moves a total by whole points.
test "results are kept when attendance outgrows its 5%" with scenarios {
  days = List.filled_by(12, day => "D{day}")
  course = course_of(
    "Attendance,5,\nExams,95,\n",
    "Final,Exams,100\n" + days.map(day => "{day},Attendance,1\n").join(""),
  )

  students = "1,Absent,65{",0".repeat(12)}\n2,Present,56{",1".repeat(12)}\n"
  with_course(course.with_students(students), () => {
    expect run_command(usual).stdout.contains("     5.00%  12.00%      12  Attendance\n")
    expect lines_of("standings.csv")[1..] == [
      "1,Absent,61.75,pass,57.20,fail,60.00,pass,57.20,2.80,60.00,yes,"
        + "the one-point minimum and rounding (-4.55)",
      "2,Present,58.20,fail,61.28,pass,59.99,fail,61.28,-1.29,59.99,yes,"
        + "the one-point minimum and rounding (+3.08)",
    ]
    expect lines_of("adjustments.csv")[1..] == [
      "1,Absent,keeps pass or fail,,2.80,"
        + "the new point values would have turned a pass into a fail: this is the least that prevents it",
      "2,Present,keeps pass or fail,,-1.29,"
        + "the new point values would have turned a fail into a pass: this is the least that prevents it",
    ]
  })
}

test "the one-point minimum is blamed for a change in either direction" with scenarios {
  days = List.filled_by(4, day => "D{day + 1},Attendance,1\n")
  course = course_of("Attendance,10,0\nFinal,90,0\n", days.join("") + "Exam,Final,100\n")
  with_course(course.with_students("001,Amal,0,0,0,0,70\n002,Omar,1,1,1,1,52\n"), () => {
    expect refusal_of("old --total 4 --pass 60 --out new")
      == ["to-points: --total must be at least 5, to give a point to each assignment that counts"]
    expect printed_by("old --total 20 --pass 60 --out new") == """
      Moved 2 students to a course of 20 points, of which 12.00 pass.

          weight     now  points  category
          10.00%  20.00%       4  Attendance
          90.00%  80.00%      16  Final

      Without adjustments, the standing of 2 students would change. With them, nobody's does.

          id   before       unadjusted   after        why (in points)
          001  pass 63.00%  fail 56.00%  pass 60.00%  Amal: the one-point minimum and rounding (-1.40)
          002  fail 56.80%  pass 61.60%  fail 59.95%  Omar: the one-point minimum and rounding (+0.96)

      Check: the one-point minimum takes 4 assignments from 10.00% of the grade to 20.00%. A --total of 40 or more avoids that.

      Saved in new. Teachers should read by-hand.txt there.

      """

    // The advice can't be followed into the same folder.
    first = read_file("new/gradebook.csv")
    expect run_command("old --total 40 --pass 60 --out new") == CommandResult {
      exit_code: 3,
      stderr: "to-points: new already exists, so choose a new folder for --out\n",
    }

    expect read_file("new/gradebook.csv") == first
  })
}

// The category's weight is unchanged, so the table of weights shows nothing amiss.
test "a fall that's due to the one-point minimum is pointed out, and isn't just called rounding"
    with scenarios {
  drills = List.filled_by(20, drill => "D{drill}")
  course =
    course_of("Work,100,\n", "App,Work,480\n" + drills.map(drill => "{drill},Work,1\n").join(""))
  with_course(course.with_students("1,Amal,480{",0".repeat(20)}\n"), () => {
    printed = run_command(usual).stdout
    expect lines_of("standings.csv")[1]
      == "1,Amal,96.00,pass,80.00,pass,80.00,pass,80.00,0.00,80.00,no,"
        + "the one-point minimum and rounding (-16.00)"
    expect printed.contains(
      "Check: the one-point minimum takes 20 assignments from 4.00% of the grade to 20.00%. "
        + "A --total of 500 or more avoids that.\n"
    )

    expect not run_command("old --total 500 --pass 60 --out other").stdout.contains("Check:")
  })
}

test "each file can have its own separator, and Arabic digits" with scenarios {
  course = CourseFiles {
    categories: "\u{feff}category;weight;drop\r\nPractice;٠;\r\nQuizzes;١٠٠٪;١\r\n",
    assignments: "assignment\tcategory\tout of\nQ1\tQuizzes\t10\nQ2\tquizzes\t٣٠\n"
      + "P\tPractice\t10\nQ3\tQuizzes\t10\n",
    scores: "ID;Name;P;Q3;Q2;Q1;Result\n001;Rana;٢;٨٫٠;١٥;٥;Pass\n",
  }

  with_course(course, () => {
    expect printed_by("old --total 50 --pass 60 --out new") == """
      Moved 1 student to a course of 50 points, of which 30.00 pass.

           weight      now  points  category
            0.00%    0.00%       0  Practice
          100.00%  100.00%      50  Quizzes

      Without adjustments, the standing of 1 student would change. With them, nobody's does.

          id   before       unadjusted   after        why (in points)
          001  pass 65.00%  fail 56.00%  pass 65.00%  Rana: dropped scores would count again (-4.50)

      Saved in new. Teachers should read by-hand.txt there.

      """
  })
}

test "punctuation in an assignment's name isn't taken for the file's separator" with scenarios {
  separator = each(",", ";", "\t", "|")
  mark = each(",", ";", "|")
  title = ["HTML", "CSS", "JS", "Git", "SQL"].join(mark)
  header: List<Text> = ["id", "name", "Q1", if mark == separator { "\"{title}\"" } else { title }]
  course = CourseFiles {
    ..quiz_and_exam,
    assignments: "assignment,category,out of\nQ1,Quizzes,10\n\"{title}\",Final,9\n",
    scores: header.join(separator),
  }

  with_course(course, () => {
    expect run_command(usual).stderr == ""
    expect lines_of("points.csv")[2] == "{title},Final,9,80"
  })
}

// The proofs only cover a conversion that finishes, so this looks for one that overflows.
test "the ends of every range are converted" with scenarios {
  (weight, out_of) = (each("0.0001", "1000000"), each("0.0001", "1000000"))
  (total, pass_mark) = (each(4, 1_000_000), each("0.01%", "100"))
  cap = each("", " --cap-scores")
  course = course_of(
    "X,{weight},1\nY,1000000,9\n",
    "A,X,{out_of}\nB,X,0.0001\nC,X,1000000\nD,Y,{out_of}\n",
  )

  with_course(course.with_students("1,Top,1000000,0,EX,\n2,Low,0,0,0,0\n3,New,,,,\n"), () => {
    expect run_command("old --total {total} --pass {pass_mark} --out new{cap}").exit_code == 0

    after = lines_of("standings.csv").map(line => copy line.split(',').list()[7])
    expect after == ["after", "pass", "fail", "no grade"]
  })
}
