// These tests run the real main on a simulated machine.
import csv
import server/scenarios {
  CommandResult, check_all_or_nothing, read_file, run_command, start_command, write_file,
}
import ./course { Number }
import ./scenes/courses {
  CourseFiles, course_of, example, quiz_and_exam, quizzes, three_quizzes_and_exam,
  two_quizzes_and_exam,
}
import ./scenes/machine {
  damage, expect_saved_or_refused, lines_of, printed_by, refusal_of, rows_of, updating, usual,
  with_course,
}

test "the example's gradebook has earned points first, and then each kind of adjustment"
    with scenarios {
  with_course(example, () => {
    expect run_command(usual).exit_code == 0
    expect lines_of("gradebook.csv") == [
      "id,name,Quiz 1,Quiz 2,Quiz 3,HTML lab,Python lab,Website,Final app,"
        + "Adjustment: excused work,Adjustment: awaiting a grade,Adjustment: dropped score,"
        + "Adjustment: keeps pass or fail",
      ",Points possible,7,7,6,13,17,17,33,0,0,0,0",
      "001,Amal Haddad,6.30,7.00,4.80,12.35,15.64,15.64,29.70,0.00,0.00,0.90,0.00",
      "002,Omar Khalil,0.00,5.60,4.20,8.45,10.20,10.20,19.14,0.00,0.00,5.25,0.00",
      "003,ليلى ناصر,,,4.80,,12.92,12.92,23.10,21.08,0.00,0.00,0.00",
      "004,Yusuf Idris,4.90,4.20,4.80,10.40,12.24,13.60,,0.00,26.40,1.05,0.00",
      "005,Rana Saleh,4.20,4.20,3.60,9.75,8.16,10.20,19.80,0.00,0.00,0.00,0.09",
      "006,Samir Awad,2.80,2.10,0.00,6.50,7.48,8.50,15.84,0.00,0.00,2.10,0.00",
      "007,Hiba Osman,,,,,,,,40.20,19.80,0.00,0.00",
    ]
    expect lines_of("points.csv")[..2]
      == ["assignment,category,was out of,points", "Quiz 1,Quizzes,10,7"]
  })
}

test "the standings show who would change, and why" with scenarios {
  with_course(example, () => {
    expect run_command(usual).exit_code == 0
    expect lines_of("standings.csv")[2..] == [
      "002,Omar Khalil,63.00,pass,57.79,fail,63.04,pass,57.79,5.25,63.04,yes,"
        + "dropped scores would count again (-5.25); rounding (+0.04)",
      "003,ليلى ناصر,74.80,pass,53.74,fail,74.82,pass,53.74,21.08,74.82,yes,"
        + "excused work would count as zero (-21.08); rounding (+0.02)",
      "004,Yusuf Idris,77.66,pass,50.14,fail,77.59,pass,50.14,27.45,77.59,yes,"
        + "work awaiting a grade would count as zero (-26.40); "
        + "dropped scores would count again (-1.05); rounding (-0.08)",
      "005,Rana Saleh,60.00,pass,59.91,fail,60.00,pass,59.91,0.09,60.00,yes,rounding (-0.09)",
      "006,Samir Awad,45.33,fail,43.22,fail,45.32,fail,43.22,2.10,45.32,no,"
        + "dropped scores would count again (-2.10); rounding (-0.01)",
      "007,Hiba Osman,,no grade,0.00,fail,,no grade,0.00,60.00,60.00,yes,"
        + "nothing is graded yet, so the total is held at the pass mark",
    ]
  })
}

test "each adjustment is listed with its label and its reason" with scenarios {
  with_course(example, () => {
    expect run_command(usual).exit_code == 0
    found = lines_of("adjustments.csv")
    expect found.size == 17
    expect found[5..10] == [
      "003,ليلى ناصر,excused work,HTML lab,9.88,"
        + "credited at 76.00% of 13 points: the student's average in this category",
      "004,Yusuf Idris,dropped score,Quiz 2,1.05,"
        + "raised to 75.00% of 7 points: the student's average in this category",
      "004,Yusuf Idris,awaiting a grade,Final app,26.40,"
        + "held until it's graded at 80.00% of 33 points: the student's average in this category",
      "005,Rana Saleh,keeps pass or fail,,0.09,"
        + "the new point values would have turned a pass into a fail: this is the least that prevents it",
      "006,Samir Awad,dropped score,Quiz 3,2.10,"
        + "raised to 35.00% of 6 points: the student's average in this category",
    ]
  })
}

test "the summary names those whose standing would change" with scenarios {
  with_course(example, () => {
    printed = run_command(usual).stdout.lines().map(line => copy line)
    expect printed[..8] == [
      "Moved 7 students to a course of 100 points, of which 60.00 pass.",
      "",
      "    weight     now  points  category",
      "    20.00%  20.00%      20  Quizzes",
      "    30.00%  30.00%      30  Labs",
      "    50.00%  50.00%      50  Projects",
      "",
      "Without adjustments, the standing of 5 students would change. With them, nobody's does.",
    ]
    expect printed[10..15].map(line => copy line.trim().first_bytes(3))
      == ["002", "003", "004", "005", "007"]
    expect printed[13]
      == "    005  pass 60.00%  fail 59.91%  pass 60.00%  Rana Saleh: rounding (-0.09)"
    expect printed[15..] == ["", "Saved in new. Teachers should read by-hand.txt there."]
    expect read_file("new/by-hand.txt") is not none
  })
}

// Twelve one-point marks make attendance 12% of the course, which moves a total by whole points.
test "results are kept when attendance outgrows its 5%" with scenarios {
  days = List.filled_by(12, day => "D{day}")
  course = course_of(
    "Attendance,5,\nExams,95,\n",
    "Final,Exams,100\n" + days.map(day => "{day},Attendance,1\n").join(""),
  )

  students = "1,Absent,65{",0".repeat(12)}\n2,Present,56{",1".repeat(12)}\n"
  with_course(course.with_students(students), () => {
    expect run_command(usual).stdout.contains("     5.00%  12.00%      12  Attendance\n")
    expect lines_of("standings.csv")[1..] == [
      "1,Absent,61.75,pass,57.20,fail,60.00,pass,57.20,2.80,60.00,yes,"
        + "the one-point minimum and rounding (-4.55)",
      "2,Present,58.20,fail,61.28,pass,59.99,fail,61.28,-1.29,59.99,yes,"
        + "the one-point minimum and rounding (+3.08)",
    ]
    expect lines_of("adjustments.csv")[1..] == [
      "1,Absent,keeps pass or fail,,2.80,"
        + "the new point values would have turned a pass into a fail: this is the least that prevents it",
      "2,Present,keeps pass or fail,,-1.29,"
        + "the new point values would have turned a fail into a pass: this is the least that prevents it",
    ]
  })
}

// The category's weight is unchanged, so the table of weights shows nothing amiss.
test "a fall that's due to the one-point minimum is pointed out, and isn't just called rounding"
    with scenarios {
  drills = List.filled_by(20, drill => "D{drill}")
  course =
    course_of("Work,100,\n", "App,Work,480\n" + drills.map(drill => "{drill},Work,1\n").join(""))
  with_course(course.with_students("1,Amal,480{",0".repeat(20)}\n"), () => {
    printed = run_command(usual).stdout
    expect lines_of("standings.csv")[1]
      == "1,Amal,96.00,pass,80.00,pass,80.00,pass,80.00,0.00,80.00,no,"
        + "the one-point minimum and rounding (-16.00)"
    expect printed.contains(
      "Check: the one-point minimum takes 20 assignments from 4.00% of the grade to 20.00%. "
        + "A --total of 500 or more avoids that.\n"
    )

    expect not run_command("old --total 500 --pass 60 --out other").stdout.contains("Check:")
  })
}

test "likely typing mistakes are pointed out" with scenarios {
  course = CourseFiles {
    ..example,
    categories: example.categories.replace("20%", "2%"),
    scores: example.scores.replace("Haddad,9,", "Haddad,90,"),
  }

  with_course(course, () => {
    printed = run_command(usual).stdout
    expect printed.contains("Check: the weights add up to 82, not 100")
    expect printed.contains("    001  90 of 10  Quiz 1\n")
  })
}

test "a course with no students yet still gets its point values" with scenarios {
  with_course(CourseFiles { ..example, scores: example.scores.cut('\n').0 }, () => {
    expect run_command(usual).stdout.contains("Nobody's pass or fail would change")
    expect lines_of("points.csv").size == 8
  })
}

test "punctuation in an assignment's name isn't taken for the file's separator" with scenarios {
  separator = each(",", ";", "\t", "|")
  mark = each(",", ";", "|")
  title = ["HTML", "CSS", "JS", "Git", "SQL"].join(mark)
  header: List<Text> = ["id", "name", "Q1", if mark == separator { "\"{title}\"" } else { title }]
  course = CourseFiles {
    ..quiz_and_exam,
    assignments: "assignment,category,out of\nQ1,Quizzes,10\n\"{title}\",Final,9\n",
    scores: header.join(separator),
  }

  with_course(course, () => {
    expect run_command(usual).stderr == ""
    expect lines_of("points.csv")[2] == "{title},Final,9,80"
  })
}

// The proofs only cover a conversion that finishes, so this looks for one that overflows.
test "the ends of every range are converted" with scenarios {
  (weight, out_of) = (each("0.0001", "1000000"), each("0.0001", "1000000"))
  (total, pass_mark) = (each(4, 1_000_000), each("0.01%", "100"))
  cap = each("", " --cap-scores")
  course = course_of(
    "X,{weight},1\nY,1000000,9\n",
    "A,X,{out_of}\nB,X,0.0001\nC,X,1000000\nD,Y,{out_of}\n",
  )

  with_course(course.with_students("1,Top,1000000,0,EX,\n2,Low,0,0,0,0\n3,New,,,,\n"), () => {
    expect run_command("old --total {total} --pass {pass_mark} --out new{cap}").exit_code == 0

    after = lines_of("standings.csv").map(line => copy line.split(',').list()[7])
    expect after == ["after", "pass", "fail", "no grade"]
  })
}

test "a name can't run as a formula in a spreadsheet" with scenarios {
  with_course(
    CourseFiles { ..example, scores: example.scores.replace("Amal Haddad", "=1+1") },
    () => {
      expect run_command(usual).exit_code == 0
      expect lines_of("gradebook.csv")[2].contains("'=1+1")
    },
  )
}

test "the summary lists an id and an assignment that were given an apostrophe" with scenarios {
  course = course_of("Quizzes,0.2,0\nFinal,0.8,0\n", "@media queries,Quizzes,10\nExam,Final,100\n")
  students = "@amal,Amal,9,90\n+962791234567,=Omar,2,20\n'ali,Ali,7,70\n"
  with_course(course.with_students(students), () => {
    expect run_command(usual) == CommandResult {
      exit_code: 0,
      stdout: """
        Moved 3 students to a course of 100 points, of which 60.00 pass.

            weight     now  points  category
            20.00%  20.00%      20  Quizzes
            80.00%  80.00%      80  Final

        Nobody's pass or fail would change, even without adjustments.

        Check: the weights add up to 1, not 100, so they were taken as proportions.

        Check: gradebook.csv has a ' in front of these, so that a spreadsheet won't run them. Remove it before importing.

            kind        written as
            assignment  '@media queries
            id          '@amal

        Saved in new. Teachers should read by-hand.txt there.

        """,
    }
  })
}

test "an apostrophe is listed wherever it was added, and after every other warning" with scenarios {
  odd_ids = "'@a,A,11,90\nb;=c,B,9,90\n\"d\n=e\",D,9,90\n\u{feff}f,F,9,90\nID,I,9,90\n"
  with_course(quiz_and_exam.with_students(odd_ids), () => {
    expect run_command(usual).stdout.cut_text("Remove it before importing.\n").1 == """

          kind  written as
          id    ''@a
          id    b;'=c
          id    d\u{fffd}'=e

      Saved in new. Teachers should read by-hand.txt there.

      """
  })
}

// What can start a formula, a number or a new cell in a spreadsheet, and what can't.
table Piece | spelling: Str {
  letter    | "a"
  digit     | "5"
  at        | "@"
  equals    | "="
  wide      | "＝"
  plus      | "+"
  minus     | "-"
  mark      | "'"
  quote     | "\""
  comma     | ","
  semicolon | ";"
}

fn distinct_names(drawn: [List<Piece>]) -> List<Text> {
  names = drawn.map(pieces => pieces.map(piece => piece.spelling).join(""))
  Set.of(names).keys().filter(name => not name.is_empty())
}

fn exact_csv(rows: [List<Text>]) -> Text {
  var text = ""
  for row in rows { csv.add_exact_row(edit text, row, ',') }
  text
}

test "the summary lists just the ids and assignments that gradebook.csv doesn't have as they were" (
  drawn_titles: List<List<Piece>>,
  drawn_ids: List<List<Piece>>,
) with scenarios {
  (titles, ids) = (distinct_names(drawn_titles), distinct_names(drawn_ids))
  exam: Text = each("Exam", "@Exam")
  var work: List<List<Text>> = [["assignment", "category", "out of"], [exam, "Final", "10"]]
  var marks: List<List<Text>> = [["id", "name", exam] + titles]
  for title in titles { work.push([title, "Quizzes", "10"]) }
  for id in ids {
    marks.push([id, "={id}", "5"] + List.filled(titles.size, "5"))
  }

  // The exam is listed first, but its category puts it last in gradebook.csv.
  quiz_row = if titles.is_empty() { "" } else { "Quizzes,20,0\n" }
  course = CourseFiles {
    categories: "category,weight,drop\n{quiz_row}Final,80,0\n",
    assignments: exact_csv(work),
    scores: exact_csv(marks),
  }

  with_course(course, () => {
    printed = run_command("old --total 1000 --pass 60 --out new").stdout
    written = rows_of("gradebook.csv")

    var altered = List<Text>()
    for index, title in titles + [exam] {
      if written[0][2 + index] != title { altered.push("assignment {written[0][2 + index]}") }
    }

    for index, id in ids {
      if written[2 + index][0] != id { altered.push("id {written[2 + index][0]}") }
    }

    listing = (printed.cut_text("written as\n").1 else "").cut_text("\n\nSaved in").0
    expect listing.lines().map(line => line.words().list().join(" ")) == altered
    expect printed.contains("Check: gradebook.csv has") == not altered.is_empty()
  })
}

test "a mistake is reported, and nothing is written" with scenarios {
  with_course(example, () => {
    expect run_command("old --total 6 --pass 60 --out new") == CommandResult {
      exit_code: 1,
      stderr: "to-points: --total must be at least 7, to give a point to each assignment that counts\n",
    }

    expect run_command("x --total 100 --pass 60 --out new") == CommandResult {
      exit_code: 2,
      stderr: "to-points: x/categories.csv: no such file or folder\n",
    }

    expect run_command("old --total 100 --pass 101 --out new").exit_code == 2
    expect run_command("old --total 99.5 --pass 60 --out new").exit_code == 2

    write_file("old/scores.csv", example.scores.replace("002", "001"))
    expect run_command(usual) == CommandResult {
      exit_code: 1,
      stderr: "to-points: scores.csv, row 3: the id \"001\" is listed twice\n",
    }

    expect read_file("new/gradebook.csv") is none
  })
}

const three_students = quiz_and_exam.with_students("a,Amal,9,90\nb,Omar,2,20\nc,Rana,EX,70\n")

test "a pass mark that could be a fraction is refused, with both readings" with scenarios {
  (typed, readings) = each(("0.6", "60% or 0.6%"), ("1", "100% or 1%"))
  with_course(three_students, () => {
    expect run_command("old --total 100 --pass {typed} --out new") == CommandResult {
      exit_code: 2,
      stderr: "to-points: --pass {typed} could mean {readings}, so write it with a %\n",
    }

    expect read_file("new/gradebook.csv") is none
  })
}

test "a pass mark may end in a percent sign" with scenarios {
  with_course(three_students, () => {
    expect run_command("old --total 100 --pass {each("60", "60%")} --out new") == CommandResult {
      exit_code: 0,
      stdout: """
        Moved 3 students to a course of 100 points, of which 60.00 pass.

            weight     now  points  category
            20.00%  20.00%      20  Quizzes
            80.00%  80.00%      80  Final

        Without adjustments, the standing of 1 student would change. With them, nobody's does.

            id  before       unadjusted   after        why (in points)
            c   pass 70.00%  fail 56.00%  pass 70.00%  Rana: excused work would count as zero (-14.00)

        Saved in new. Teachers should read by-hand.txt there.

        """,
    }
  })
}

test "a low pass mark is used if it can't be a fraction" with scenarios {
  (typed, pass_line) = each(("0.6%", "0.60"), ("1.01", "1.01"))
  with_course(three_students, () => {
    expect run_command("old --total 100 --pass {typed} --out new") == CommandResult {
      exit_code: 0,
      stdout: """
        Moved 3 students to a course of 100 points, of which {pass_line} pass.

            weight     now  points  category
            20.00%  20.00%      20  Quizzes
            80.00%  80.00%      80  Final

        Nobody's pass or fail would change, even without adjustments.

        Saved in new. Teachers should read by-hand.txt there.

        """,
    }
  })
}

// Of 100 points, the fewest that pass are the percentage that the command understood.
fn pass_mark_used(typed: Str) -> Text? {
  ran = run_command("old --total 100 --pass {typed} --out new")
  expect ran.exit_code == if read_file("new/gradebook.csv") is none { 2 } else { 0 }
  (try ran.stdout.cut_text("of which ").1).cut(' ').0
}

test "however a pass mark is written, it's used as it was meant or else refused" (drawn: PassMark)
    with scenarios {
  meant = PassMark.units(each(drawn.units, drawn.units / 100, drawn.units / 100 * 100))
  (typed, is_clear) = each(
    ("{meant}%", true),
    ("{meant}", meant == 0 or meant > 1),
    (course.plain(Number.units(meant.units)), meant == 0),  // As a fraction of 1.
  )

  with_course(three_students, () => {
    expect pass_mark_used(typed) == if is_clear { some(meant.text()) } else { none }
  })
}

const with_results = CourseFiles { ..quiz_and_exam, scores: "id,name,Q1,Exam,result\n" }

test "a listed result that the scores don't give stops the move" with scenarios {
  header = "{example.scores.cut('\n').0},result\n"
  with_course(CourseFiles { ..example, scores: header + "9,Nour,6,6,6,12,15,30,59,pass\n" }, () => {
    expect run_command(usual) == CommandResult {
      exit_code: 1,
      stderr: "to-points: student 9 is listed as a pass, but the scores give 59.66%; "
        + "check --pass, the weights and the drops\n",
    }

    // This suits a gradebook that rounds to a whole percent.
    expect run_command("old --total 100 --pass 59.5 --out new").exit_code == 0

    write_file("old/scores.csv", header + "9,Nour,,,,,,,,fail\n")
    expect run_command("old --total 100 --pass 60 --out other").stderr
      .contains("listed as a fail, but nothing that counts is graded")
  })
}

test "a listed result with nothing graded gets advice that can help" with scenarios {
  with_course(with_results.with_students("a,Amal,9,90,pass\nb,Omar,EX,,fail\n"), () => {
    expect run_command(usual) == CommandResult {
      exit_code: 1,
      stderr: "to-points: student b is listed as a fail, but nothing that counts is graded; "
        + "blank the result, or fill in the scores\n",
    }
  })
}

test "a score in a category with no weight doesn't count as graded" with scenarios {
  course = CourseFiles {
    ..with_results,
    categories: "category,weight,drop\nQuizzes,0,0\nFinal,100,0\n",
  }

  with_course(course.with_students("a,Amal,9,,pass\n"), () => {
    expect run_command(usual).stderr.contains("a is listed as a pass, but nothing that counts is")
  })
}

test "each student whose listed result differs has a line" with scenarios {
  listed = """
    s101,Amal,9,90,fail
    s102,Omar,2,20,fail
    s103,Hiba,EX,,pass
    s104,Rana,6,59,pass
    """

  with_course(with_results.with_students(listed), () => {
    expect run_command(usual) == CommandResult {
      exit_code: 1,
      stderr: "to-points: student s101 is listed as a fail, but the scores give 90.00%; "
        + "check --pass, the weights and the drops\n"
        + "to-points: student s103 is listed as a pass, but nothing that counts is graded; "
        + "blank the result, or fill in the scores\n"
        + "to-points: student s104 is listed as a pass, but the scores give 59.20%; "
        + "check --pass, the weights and the drops\n",
    }

    expect read_file("new/gradebook.csv") is none
  })
}

// A student's two marks, the result that they give, and how a refusal puts that.
table Work     | marks: Str | gives: Str | finding: Str {
  on_the_mark  | "6,60"     | "pass"     | "the scores give 60.00%"
  just_under   | "6,59.99"  | "fail"     | "the scores give 59.99%"
  part_excused | "EX,70"    | "pass"     | "the scores give 70.00%"
  only_a_zero  | "missing," | "fail"     | "the scores give 0.00%"
  ungraded     | "EX,"      | ""         | "nothing that counts is graded"
}

test "a refusal names just the students who differ, in the order of scores.csv" (
  students: List<(Work, Bool?)>,
) with scenarios {
  var rows = "", expected = ""
  for index, (work, is_listed_as_passing) in students {
    id = students.size - index
    listed = is_listed_as_passing.map(passes => if passes { "pass" } else { "fail" }) else ""
    rows.add("{id},Amal,{work.marks},{listed}\n")
    if listed.is_empty() or listed == work.gives { continue }

    advice = match work {
      :ungraded => "blank the result, or fill in the scores"
      else => "check --pass, the weights and the drops"
    }

    expected.add("to-points: student {id} is listed as a {listed}, but {work.finding}; {advice}\n")
  }

  with_course(with_results.with_students(rows), () => {
    ran = run_command(usual)
    expect ran.stderr == expected
    expect ran.exit_code == if expected.is_empty() { 0 } else { 1 }
    expect (read_file("new/gradebook.csv") is not none) == expected.is_empty()
  })
}

test "a folder with files in it is never replaced" with scenarios {
  with_course(example, () => {
    expect run_command("old --total 100 --pass 60 --out old") == CommandResult {
      exit_code: 3,
      stderr: "to-points: old already exists, so choose a new folder for --out\n",
    }

    expect read_file("old/scores.csv") == example.scores and read_file("old/gradebook.csv") is none
  })
}

test "whatever fails, the results are whole or absent" with scenarios {
  with_course(example, () => check_all_or_nothing(usual))
}

test "of two runs into one folder, one wins and its files aren't mixed" with scenarios {
  with_course(example, () => {
    first = start_command(usual)
    second = start_command("old --total 1000 --pass 60 --out new")
    codes = (first.wait_for_exit(1m), second.wait_for_exit(1m))
    expect codes == (0, 3) or codes == (3, 0)

    quiz_points = if codes.0 == 0 { 7 } else { 67 }
    expect lines_of("points.csv")[1] == "Quiz 1,Quizzes,10,{quiz_points}"
    expect lines_of("gradebook.csv")[1].starts_with(",Points possible,{quiz_points},")
  })
}

test "a damaged file is converted or refused, and never crashes" (
  file: u8,
  position: u16,
  new_byte: u8?,
) with scenarios {
  name = ["categories", "assignments", "scores"][file % 3]
  with_course(example, () => {
    damage("old/{name}.csv", position, new_byte)
    expect_saved_or_refused(usual)
  })
}

// A course that's half graded.
const midterm = CourseFiles {
  ..three_quizzes_and_exam,
  scores: """
    id,name,Q1,Q2,Q3,Exam,result
    001,Amal,9,8,,,pass
    002,Omar,missing,5,,,fail
    003,Rana,EX,7,,,pass
    """,
}

const filled_in = """
  id,name,Q1,Q2,Q3,Exam,Adjustment: excused work,Adjustment: awaiting a grade,Adjustment: dropped score,Adjustment: keeps pass or fail
  ,Points possible,7,7,6,80,0,0,0,0
  001,Amal,6.3,5.95,6,72,0.00,77.40,0.70,0.00
  002,Omar,EX,3.50,,52,0.00,43.00,3.50,0.00
  003,Rana,,4.90,0,40,4.90,60.20,0.00,0.00
  004,Hiba,EX,EX,,,,,,
  """

test "an update says what changed, and saves the next update's gradebook" with scenarios {
  with_course(midterm, () => {
    write_file("e.csv", filled_in)
    expect run_command(updating) == CommandResult {
      exit_code: 0,
      stdout: """
        Updated 4 students, with 5 new scores.

        These marks changed.

            id   was  now  assignment
            001  8    8.5  Q2
            002  0    EX   Q1

        These standings changed.

            id   was          now          name
            002  fail 50.00%  pass 62.00%  Omar
            003  pass 70.00%  fail 54.00%  Rana
            004  new          no grade     Hiba

        Saved in new. Teachers should read by-hand.txt there.

        """,
    }

    expect lines_of("scores.csv") == [
      "id,name,Q1,Q2,Q3,Exam",
      "001,Amal,9,8.5,10,90",
      "002,Omar,EX,5,,65",
      "003,Rana,EX,7,0,50",
      "004,Hiba,EX,EX,,",
    ]
    for name in ["categories.csv", "assignments.csv"] {
      expect read_file("new/{name}") == read_file("old/{name}")
    }
  })
}

test "an untouched update and a plain run both write an update's files again" with scenarios {
  with_course(midterm, () => {
    write_file("e.csv", filled_in)
    expect run_command(updating).exit_code == 0
    expect run_command("new --total 100 --pass 60 --update new/gradebook.csv --out w2").stdout
      == "Updated 4 students, with 0 new scores.\n\nSaved in w2. Teachers should read by-hand.txt there.\n"
    expect run_command("w2 --total 100 --pass 60 --out plain").stdout == """
      Moved 4 students to a course of 100 points, of which 60.00 pass.

          weight     now  points  category
          20.00%  20.00%      20  Quizzes
          80.00%  80.00%      80  Final

      Without adjustments, the standing of 2 students would change. With them, nobody's does.

          id   before       unadjusted   after        why (in points)
          002  pass 62.00%  fail 55.50%  pass 62.00%  Omar: excused work would count as zero (-3.50); work awaiting a grade would count as zero (-3.00)
          004  no grade     fail 0.00%   no grade     Hiba: nothing is graded yet, so the total is held at the pass mark

      Saved in plain. Teachers should read by-hand.txt there.

      """

    expect read_file("w2/scores.csv") == read_file("new/scores.csv")
    expect read_file("plain/scores.csv") is none
    for name in ["gradebook.csv", "points.csv", "adjustments.csv", "standings.csv", "by-hand.txt"] {
      expect read_file("w2/{name}") == read_file("new/{name}")
      expect read_file("plain/{name}") == read_file("new/{name}")
    }
  })
}

test "rounding in an update takes nobody across the pass mark" with scenarios {
  labs = course_of("Labs,100,0\n", "L1,Labs,10\nL2,Labs,10\nL3,Labs,10\n")
  with_course(labs.with_students("a,Amal,,,\nb,Omar,5.99,6,6\nc,Rana,6.01,6.01,5.98\n"), () => {
    write_file(
      "e.csv",
      """
        id,name,L1,L2,L3
        ,Points possible,3,3,3
        a,Amal,1,2.2,2.2
        b,Omar,1.80,1.80,1.80
        c,Rana,1.80,1.80,1.79
        """,
    )
    expect run_command("old --total 9 --pass 60 --update e.csv --out new").stdout == """
      Updated 3 students, with 3 new scores.

      These standings changed.

          id  was       now          name
          a   no grade  pass 60.06%  Amal

      Saved in new. Teachers should read by-hand.txt there.

      """
  })
}

test "an update matches names with or without their apostrophes, and records them with none"
    with scenarios {
  course = course_of("Quizzes,20,0\nFinal,80,0\n", "@media,Quizzes,10\nExam,Final,100\n")
  with_course(course.with_students("@amal,Amal,9,\n@omar,Omar,EX,55\nc,Rana,7,70\n"), () => {
    write_file(
      "e.csv",
      """
        name,id,EXAM,'@media
        Points possible,,80,20
        Rana S.,C,pending,14
        Omar,@omar,44,17
        Amal,'@amal,84,18
        """,
    )
    expect run_command(updating).stdout == """
      Updated 3 students, with 1 new score.

      These marks changed.

          id     was  now      assignment
          @omar  EX   8.5      @media
          c      70   pending  Exam

      These standings changed.

          id     was          now          name
          @omar  fail 55.00%  pass 61.00%  Omar

      Check: these scores are above full marks, and were kept as extra credit.

          id     score       assignment
          @amal  105 of 100  Exam

      Check: gradebook.csv has a ' in front of these, so that a spreadsheet won't run them. Remove it before importing.

          kind        written as
          assignment  '@media
          id          '@amal
          id          '@omar

      Saved in new. Teachers should read by-hand.txt there.

      """
    expect lines_of("scores.csv")
      == ["id,name,@media,Exam", "@amal,Amal,9,105", "@omar,Omar,8.5,55", "c,Rana,7,"]
  })
}

const midterm_top = "id,name,Q1,Q2,Q3,Exam\n,Points possible,7,7,6,80\n"

test "an update with unclear cells is refused, with a line for each" with scenarios {
  rows = "001,Amal,,5.60,,\n002,Omar,0,3.50,4.125,\n003,Rana,0,4.90,,\n"
  with_course(midterm, () => {
    write_file("e.csv", midterm_top + rows)
    expect refusal_of(updating) == [
      `to-points: e.csv, row 3: student 001, under "Q1": the cell is empty, but a score is recorded`,
      `to-points: e.csv, row 4: student 002, under "Q3": no allowed score earns "4.125"`,
      `to-points: e.csv, row 5: student 003, under "Q1": the cell is 0, but the work is excused`,
    ]
  })
}

test "an update whose ids have lost their zeros is refused" with scenarios {
  with_course(midterm, () => {
    write_file("e.csv", midterm_top + "1,Amal,6.3,5.6,,\n2,Omar,0,3.5,,\n3,Rana,,4.9,,\n")
    expect refusal_of(updating) == [1, 2, 3].map(n => "to-points: e.csv: student 00{n} has no row")
  })
}

test "an update with other point values is refused" with scenarios {
  rows = "001,Amal,6.30,5.60,,70\n002,Omar,0,3.50,,\n003,Rana,,4.90,,\n"
  with_course(midterm, () => {
    write_file("e.csv", midterm_top.replace("80", "100") + rows)
    expect refusal_of(updating) == [
      `to-points: e.csv, row 2: "Points possible" is "100" under "Exam", but --total gives it 80`,
    ]
  })
}

test "a listed result is checked against the recorded marks, and not the new ones" with scenarios {
  with_course(CourseFiles { ..midterm, scores: midterm.scores.replace("fail", "pass") }, () => {
    write_file("e.csv", filled_in)
    expect refusal_of(updating)
      == ["to-points: student 002 is listed as a pass, but the scores give 50.00%"]
  })
}

test "an update's file has to be readable" with scenarios {
  with_course(example, () => {
    expect run_command(updating)
      == CommandResult { exit_code: 2, stderr: "to-points: e.csv: no such file or folder\n" }
  })
}

test "whatever fails, an update's results are whole or absent" with scenarios {
  with_course(midterm, () => {
    write_file("e.csv", filled_in)
    check_all_or_nothing(updating)
  })
}

test "a damaged update is used or refused, and never crashes" (position: u16, new_byte: u8?)
    with scenarios {
  with_course(midterm, () => {
    write_file("e.csv", filled_in)
    damage("e.csv", position, new_byte)
    expect_saved_or_refused(updating)
  })
}

test "any id, name and assignment comes through two updates as it was recorded" (
  first: Piece,
  rest: List<Piece>,
) with scenarios {
  name = first.spelling + rest.map(piece => piece.spelling).join("")
  marks: List<List<Text>> = [["id", "name", name, "Exam"], [name, name, "5.0001", "EX"]]
  course = CourseFiles {
    ..quiz_and_exam,
    assignments: exact_csv([
      ["assignment", "category", "out of"],
      [name, "Quizzes", "10"],
      ["Exam", "Final", "100"],
    ]),
    scores: exact_csv(marks),
  }

  with_course(course, () => {
    expect run_command("old --total 100 --pass 60 --out w0").stderr == ""
    expect run_command("old --total 100 --pass 60 --update w0/gradebook.csv --out w1").stderr == ""
    expect run_command("w1 --total 100 --pass 60 --update w1/gradebook.csv --out new").stderr == ""
    expect rows_of("scores.csv") == marks
  })
}

const capping = "old --total 100 --pass 60 --cap-scores --out new"

const bonus_rows = "001,Amal,11,9,90\n002,Omar,12,5,45\n003,Samir,12,2,30\n"

test "a capped score has just its points, and the rest is labeled as extra credit" with scenarios {
  with_course(two_quizzes_and_exam.with_students(bonus_rows), () => {
    expect printed_by(capping) == """
      Moved 3 students to a course of 100 points, of which 60.00 pass.

          weight     now  points  category
          40.00%  40.00%      40  Quizzes
          60.00%  60.00%      60  Final

      Without adjustments, the standing of 1 student would change. With them, nobody's does.

          id   before       unadjusted   after        why (in points)
          002  pass 61.00%  fail 57.00%  pass 61.00%  Omar: extra credit would be cut off (-4.00)

      Check: these scores are above full marks, and were kept as extra credit.

          id   score     assignment
          001  11 of 10  Q1
          002  12 of 10  Q1
          003  12 of 10  Q1

      Saved in new. Teachers should read by-hand.txt there.

      """
    expect lines_of("gradebook.csv") == [
      "id,name,Q1,Q2,Exam,Adjustment: excused work,Adjustment: awaiting a grade,"
        + "Adjustment: dropped score,Adjustment: extra credit,Adjustment: keeps pass or fail",
      ",Points possible,20,20,60,0,0,0,0,0",
      "001,Amal,20.00,18.00,54.00,0.00,0.00,0.00,2.00,0.00",
      "002,Omar,20.00,10.00,27.00,0.00,0.00,0.00,4.00,0.00",
      "003,Samir,20.00,4.00,18.00,0.00,0.00,0.00,4.00,0.00",
    ]
    expect lines_of("standings.csv")[2]
      == "002,Omar,61.00,pass,57.00,fail,61.00,pass,57.00,4.00,61.00,yes,"
        + "extra credit would be cut off (-4.00)"
  })
}

test "without the cap, a score stays above its points" with scenarios {
  with_course(two_quizzes_and_exam.with_students(bonus_rows), () => {
    expect printed_by(usual) == """
      Moved 3 students to a course of 100 points, of which 60.00 pass.

          weight     now  points  category
          40.00%  40.00%      40  Quizzes
          60.00%  60.00%      60  Final

      Nobody's pass or fail would change, even without adjustments.

      Check: these scores are above full marks, and were kept as extra credit.

          id   score     assignment
          001  11 of 10  Q1
          002  12 of 10  Q1
          003  12 of 10  Q1

      Saved in new. Teachers should read by-hand.txt there.

      """
    expect lines_of("gradebook.csv")[3] == "002,Omar,24.00,10.00,27.00,0.00,0.00,0.00,0.00"
  })
}

test "the cap leaves a credit that's above its assignment's points" with scenarios {
  with_course(two_quizzes_and_exam.with_students("001,Rana,12,EX,pending\n"), () => {
    expect printed_by(capping) == """
      Moved 1 student to a course of 100 points, of which 60.00 pass.

          weight     now  points  category
          40.00%  40.00%      40  Quizzes
          60.00%  60.00%      60  Final

      Without adjustments, the standing of 1 student would change. With them, nobody's does.

          id   before        unadjusted   after         why (in points)
          001  pass 120.00%  fail 20.00%  pass 120.00%  Rana: excused work would count as zero (-24.00); work awaiting a grade would count as zero (-72.00); extra credit would be cut off (-4.00)

      Check: these scores are above full marks, and were kept as extra credit.

          id   score     assignment
          001  12 of 10  Q1

      Saved in new. Teachers should read by-hand.txt there.

      """
  })
}

test "a dropped score can be both topped up and cut" with scenarios {
  students = "001,Hiba,11,12,12,46\n002,Yusuf,2,8,12,50\n"
  with_course(three_quizzes_and_exam.with_students(students), () => {
    expect printed_by(capping) == """
      Moved 2 students to a course of 100 points, of which 60.00 pass.

          weight     now  points  category
          20.00%  20.00%      20  Quizzes
          80.00%  80.00%      80  Final

      Without adjustments, the standing of 2 students would change. With them, nobody's does.

          id   before       unadjusted   after        why (in points)
          001  pass 60.80%  fail 56.80%  pass 60.80%  Hiba: dropped scores would count again (-0.70); extra credit would be cut off (-3.30)
          002  pass 60.00%  fail 53.00%  pass 60.00%  Yusuf: dropped scores would count again (-5.60); extra credit would be cut off (-1.20); rounding (-0.20)

      Check: these scores are above full marks, and were kept as extra credit.

          id   score     assignment
          001  11 of 10  Q1
          001  12 of 10  Q2
          001  12 of 10  Q3
          002  12 of 10  Q3

      Saved in new. Teachers should read by-hand.txt there.

      """
    expect lines_of("adjustments.csv")[1..5] == [
      "001,Hiba,dropped score,Q1,0.70,"
        + "raised to 120.00% of 7 points: the student's average in this category",
      "001,Hiba,extra credit,Q1,0.70,earned 7.70 of 7 points: this is the part above full marks",
      "001,Hiba,extra credit,Q2,1.40,earned 8.40 of 7 points: this is the part above full marks",
      "001,Hiba,extra credit,Q3,1.20,earned 7.20 of 6 points: this is the part above full marks",
    ]
  })
}

test "a score that rounds to just its points isn't cut" with scenarios {
  students = "001,Amal,10,10,\n002,Omar,10.002,9.998,\n003,Rana,10.003,9.997,\n"
  with_course(two_quizzes_and_exam.with_students(students), () => {
    expect printed_by(capping) == """
      Moved 3 students to a course of 100 points, of which 60.00 pass.

          weight     now  points  category
          40.00%  40.00%      40  Quizzes
          60.00%  60.00%      60  Final

      Without adjustments, the standing of 3 students would change. With them, nobody's does.

          id   before        unadjusted   after         why (in points)
          001  pass 100.00%  fail 40.00%  pass 100.00%  Amal: work awaiting a grade would count as zero (-60.00)
          002  pass 100.00%  fail 40.00%  pass 100.00%  Omar: work awaiting a grade would count as zero (-60.00)
          003  pass 100.00%  fail 39.99%  pass 100.00%  Rana: work awaiting a grade would count as zero (-60.00); extra credit would be cut off (-0.01)

      Check: these scores are above full marks, and were kept as extra credit.

          id   score         assignment
          002  10.002 of 10  Q1
          003  10.003 of 10  Q1

      Saved in new. Teachers should read by-hand.txt there.

      """
    cuts = rows_of("adjustments.csv").filter(row => row[2] == "extra credit")
    expect cuts.map(row => row[0]) == ["003"]
  })
}

test "the cap has its column even if nobody has extra credit" with scenarios {
  with_course(two_quizzes_and_exam.with_students(each("", "001,Amal,10,9,90\n")), () => {
    expect run_command(capping).exit_code == 0
    expect rows_of("gradebook.csv")[0][8] == "Adjustment: extra credit"
  })
}

test "an update takes the extra credit column only with the cap, and checks it" with scenarios {
  with_course(two_quizzes_and_exam.with_students("001,Amal,10,9,\n002,Omar,5,5,\n"), () => {
    platform_file = """
      id,name,Q1,Q2,Exam,Adjustment: excused work,Adjustment: awaiting a grade,Adjustment: dropped score,Adjustment: extra credit,Adjustment: keeps pass or fail
      ,Points possible,20,20,60,0,0,0,0,0
      001,Amal,20.00,18.00,60,0.00,57.00,0.00,0.00,0.00
      002,Omar,10.00,10.00,42,0.00,30.00,0.00,5.00,0.00
      """

    write_file("e.csv", platform_file)
    expect refusal_of(updating)
      == [`to-points: e.csv: "Adjustment: extra credit" needs --cap-scores`]
    expect refusal_of("{updating} --cap-scores") == [
      `to-points: e.csv, row 4: student 002 has "5.00" under "Adjustment: extra credit", `
        + "but the scores give 0.00",
    ]

    write_file("e.csv", platform_file.replace("5.00", "0.00"))
    expect printed_by("old --total 100 --pass 60 --cap-scores --update e.csv --out w1") == """
      Updated 2 students, with 2 new scores.

      These standings changed.

          id   was          now          name
          002  fail 50.00%  pass 62.00%  Omar

      Saved in w1. Teachers should read by-hand.txt there.

      """
  })
}

// Omar only passes through his extra credit. The first gradebook may be from before the cap.
test "untouched updates with the cap lose no extra credit" with scenarios {
  with_course(two_quizzes_and_exam.with_students(bonus_rows), () => {
    _ = printed_by(capping)
    _ = printed_by("old --total 100 --pass 60 --out w0{each("", " --cap-scores")}")
    for (folder, last, out) in [("old", "w0", "w1"), ("w1", "w1", "w2")] {
      options = "--total 100 --pass 60 --cap-scores --update {last}/gradebook.csv --out {out}"
      expect printed_by("{folder} {options}")
        .starts_with("Updated 3 students, with 0 new scores.\n\nCheck:")
      expect read_file("{out}/scores.csv")
        == "\u{feff}id,name,Q1,Q2,Exam\n{bonus_rows}".replace("\n", "\r\n")
      expect read_file("{out}/gradebook.csv") == read_file("new/gradebook.csv")
    }
  })
}

test "an update with the cap records a number above the points in full" with scenarios {
  with_course(two_quizzes_and_exam.with_students("001,Amal,12,,90\n"), () => {
    write_file("e.csv", "id,name,Q1,Q2,Exam\n,Points possible,20,20,60\n001,Amal,22,23,54\n")
    _ = printed_by("{updating} --cap-scores")
    expect lines_of("scores.csv")[1] == "001,Amal,11,11.5,90"
    expect lines_of("gradebook.csv")[2] == "001,Amal,20.00,20.00,54.00,0.00,0.00,0.00,5.00,0.00"
  })
}

test "a new mark that's just enough to pass still is, after its points were rounded"
    with scenarios {
  with_course(quizzes([30, 30, 30]).with_students("001,Amal,,17,18\n"), () => {
    write_file("e.csv", "id,name,Q1,Q2,Q3\n,Points possible,34,33,33\n001,Amal,21.53,18.70,19.80\n")
    expect printed_by(updating) == """
      Updated 1 student, with 1 new score.

      These standings changed.

          id   was          now          name
          001  fail 58.33%  pass 60.00%  Amal

      Saved in new. Teachers should read by-hand.txt there.

      """
  })
}

test "rounding a new mark's points doesn't change which score is dropped" with scenarios {
  students = "001,Amal,,5,15\n002,Omar,10,5,15\n"
  with_course(quizzes([60, 15, 15], drops: 1).with_students(students), () => {
    write_file(
      "e.csv",
      """
        id,name,Q1,Q2,Q3
        ,Points possible,134,33,33
        001,Amal,44.67,11.00,33.00
        002,Omar,44.67,11.00,33.00
        """,
    )
    expect printed_by("old --total 200 --pass 60 --update e.csv --out new") == """
      Updated 2 students, with 1 new score.

      These marks changed.

          id   was  now  assignment
          002  10   20   Q1

      Saved in new. Teachers should read by-hand.txt there.

      """
  })
}

test "a changed mark has the fewest decimal places, and an untouched one keeps its own"
    with scenarios {
  with_course(quizzes([10, 10, 10]).with_students("001,Amal,5,5,5\n002,Omar,6.3324,5,5\n"), () => {
    write_file(
      "e.csv",
      """
        id,name,Q1,Q2,Q3
        ,Points possible,34,33,33
        001,Amal,25.50,20.00,10.01
        002,Omar,21.53,16.50,16.50
        """,
    )
    expect printed_by(updating) == """
      Updated 2 students, with 0 new scores.

      These marks changed.

          id   was  now    assignment
          001  5    7.5    Q1
          001  5    6.06   Q2
          001  5    3.034  Q3

      Saved in new. Teachers should read by-hand.txt there.

      """
  })
}

test "work that's excused by an update loses its placeholder" with scenarios {
  with_course(quizzes([10, 10]).with_students("001,Amal,5,\n"), () => {
    write_file(
      "e.csv",
      """
        id,name,Q1,Q2,Adjustment: excused work,Adjustment: awaiting a grade
        ,Points possible,50,50,0,0
        001,Amal,25.00,EX,25.00,0.00
        """,
    )
    expect printed_by(updating) == """
      Updated 1 student, with 0 new scores.

      These marks changed.

          id   was      now  assignment
          001  pending  EX   Q2

      Saved in new. Teachers should read by-hand.txt there.

      """
    expect lines_of("gradebook.csv")[2] == "001,Amal,25.00,,25.00,0.00,0.00,0.00"
  })
}

const capped_update = "old --total 40 --pass 60 --cap-scores --update e.csv --out new"

const extra_credit_top = "id,name,Q1,Q2,Adjustment: extra credit\n,Points possible,20,20,0\n"

// The platform passes Amal with 26. Without her extra credit, she would fail with 22.
test "an update is refused if extra credit is only in its column" with scenarios {
  with_course(quizzes([10, 10]).with_students("s101,Amal,,1\n"), () => {
    write_file("e.csv", extra_credit_top + "s101,Amal,20,2.00,4\n")
    expect run_command(capped_update) == CommandResult {
      exit_code: 1,
      stderr: `to-points: e.csv, row 3: student s101 has "4" under "Adjustment: extra credit", `
        + "but the scores give 0.00; put a score's whole points in its own cell, "
        + "or to lower one to full marks, change it in scores.csv\n",
    }

    expect read_file("new/gradebook.csv") is none and read_file("new/scores.csv") is none
  })
}

test "an update is refused if extra credit was raised or lowered only in its column"
    with scenarios {
  with_course(quizzes([10, 10]).with_students("s101,Amal,12,1\ns102,Omar,12,1\n"), () => {
    write_file("e.csv", extra_credit_top + "s101,Amal,20.00,2.00,5\ns102,Omar,20.00,2.00,0\n")
    expect refusal_of(capped_update) == [
      `to-points: e.csv, row 3: student s101 has "5" under "Adjustment: extra credit", `
        + "but the scores give 4.00",
      `to-points: e.csv, row 4: student s102 has "0" under "Adjustment: extra credit", `
        + "but the scores give 4.00",
    ]
  })
}

test "extra credit may be left empty, or be what it was before the update or is after it"
    with scenarios {
  students = "001,Amal,,1\n002,Omar,12,8\n003,Rana,11,5\n004,Hiba,,5\n"
  with_course(quizzes([10, 10]).with_students(students), () => {
    rows = """
      001,Amal,24,2.00,4
      002,Omar,18,16.00,4.00
      003,Rana,20.00,10.00,
      004,Hiba,21,10.00,0.00
      """

    write_file("e.csv", extra_credit_top + rows)
    expect printed_by(capped_update) == """
      Updated 4 students, with 2 new scores.

      These marks changed.

          id   was  now  assignment
          002  12   9    Q1

      These standings changed.

          id   was          now          name
          001  fail 10.00%  pass 65.00%  Amal
          004  fail 50.00%  pass 77.50%  Hiba

      Check: these scores are above full marks, and were kept as extra credit.

          id   score       assignment
          001  12 of 10    Q1
          003  11 of 10    Q1
          004  10.5 of 10  Q1

      Saved in new. Teachers should read by-hand.txt there.

      """
  })
}

// A student's mark for Q1 in scores.csv. The platform has a row for a new student too.
table Recording | mark: Str? {
  new_student   | none
  pending       | ""
  nine          | "9"
  eleven        | "11"
  twelve        | "12"
}

table QuizCell | cell: Str {
  under        | "18"
  full         | "20"
  two_over     | "22"
  four_over    | "24"
  excused      | "EX"
}

// What's in the extra credit column, and how gradebook.csv would write that amount.
table CreditCell | cell: Str | amount: Str? {
  empty          | ""        | none
  zero           | "0"       | "0.00"
  two            | "2.00"    | "2.00"
  four           | "٤"       | "4.00"
  near_four      | "4.001"   | none
  negative       | "-2"      | "-2.00"
  word           | "EX"      | none
}

fn extra_credit_in(folder: Str, id: Str) -> Text? {
  rows = rows_of("gradebook.csv", folder)
  column = rows[0].find("Adjustment: extra credit") else panic("{folder} wasn't capped")
  (try rows.first_where(row => row[0] == id))[column]
}

// The platform's rows are in the opposite order to those of scores.csv.
test "extra credit that was changed in its column is kept, or else its student is named" (
  students: List<(Recording, QuizCell, CreditCell)>,
) with scenarios {
  var recorded = "", with_column: Text = extra_credit_top
  var without_column = "id,name,Q1,Q2\n,Points possible,20,20\n"
  for index, (recording, quiz, credit) in students {
    if recording.mark is some(mark) { recorded = "s{index},Amal,{mark},1\n{recorded}" }
    with_column.add("s{index},Amal,{quiz.cell},2,{credit.cell}\n")
    without_column.add("s{index},Amal,{quiz.cell},2\n")
  }

  with_course(quizzes([10, 10]).with_students(recorded), () => {
    write_file("e.csv", with_column)
    write_file("bare.csv", without_column)
    _ = printed_by("old --total 40 --pass 60 --cap-scores --out before")
    _ = printed_by("old --total 40 --pass 60 --cap-scores --update bare.csv --out after")

    var lost = List<Text>()
    for index, (_, _, credit) in students {
      before = extra_credit_in("before", "s{index}") else "0.00"
      after = extra_credit_in("after", "s{index}") else panic("every row is a student")
      if credit is :empty or credit.amount == before or credit.amount == after { continue }
      lost.push(
        "to-points: e.csv, row {index + 3}: student s{index} has \"{credit.cell}\" "
          + "under \"Adjustment: extra credit\", but the scores give {after}"
      )
    }

    if lost.is_empty() {
      _ = printed_by(capped_update)
      expect read_file("new/scores.csv") == read_file("after/scores.csv")
    } else {
      expect refusal_of(capped_update) == lost
    }
  })
}

test "the extra credit column is checked last" with scenarios {
  with_course(quizzes([10, 10]).with_students("001,Amal,,1\n002,Omar,5,5\n"), () => {
    write_file("e.csv", extra_credit_top + "001,Amal,20,2,4\n002,Omar,,10,0\n")
    expect refusal_of(capped_update) == [
      `to-points: e.csv, row 4: student 002, under "Q1": the cell is empty, but a score is recorded`,
    ]
  })
}

test "without the cap, the refusal of the extra credit column names the option" with scenarios {
  heading = each("Adjustment: extra credit", "ADJUSTMENT: Extra Credit")
  with_course(quizzes([10, 10]).with_students("001,Amal,12,1\n"), () => {
    write_file(
      "e.csv",
      "id,name,Q1,Q2,{heading}\n,Points possible,20,20,0\n001,Amal,20.00,2.00,4.00\n",
    )
    expect run_command("old --total 40 --pass 60 --update e.csv --out new") == CommandResult {
      exit_code: 1,
      stderr: "to-points: e.csv: \"{heading}\" needs --cap-scores; give that option to every update\n",
    }
  })
}

test "an assignment that's added as by-hand.txt says leaves the old scores as they were"
    with scenarios {
  with_course(quizzes([10, 10]).with_students("001,Amal,5,5\n"), () => {
    write_file("e.csv", "id,name,Q1,Q2\n,Points possible,50,50\n001,Amal,25.00,25.00\n")
    _ = printed_by("old --total 100 --pass 60 --update e.csv --out w1")
    write_file("w1/assignments.csv", "{read_file("w1/assignments.csv") else ""}Q3,Quizzes,10\n")
    write_file("w1/scores.csv", "id,name,Q1,Q2,Q3\n001,Amal,5,5,\n")
    _ = printed_by("w1 --total 100 --pass 60 --out w2")
    _ = printed_by("w1 --total 100 --pass 60 --update w2/gradebook.csv --out new")
    expect lines_of("scores.csv")[1] == "001,Amal,5,5,"
    expect lines_of("standings.csv")[1].starts_with("001,Amal,50.00,fail,33.50,fail,50.00,fail,")
  })
}
