// The check of the results that scores.csv lists.
import server/scenarios { CommandResult, read_file, run_command, write_file }
import ./courses { CourseFiles, example, quiz_and_exam }
import ./machine { usual, with_course }

const with_results = CourseFiles { ..quiz_and_exam, scores: "id,name,Q1,Exam,result\n" }

// A student's two marks, the result that they give, and how a refusal puts that.
table Work     | marks: Str | gives: Str | finding: Str {
  on_the_mark  | "6,60"     | "pass"     | "the scores give 60.00%"
  just_under   | "6,59.99"  | "fail"     | "the scores give 59.99%"
  part_excused | "EX,70"    | "pass"     | "the scores give 70.00%"
  only_a_zero  | "missing," | "fail"     | "the scores give 0.00%"
  ungraded     | "EX,"      | ""         | "nothing that counts is graded"
}

test "a listed result that the scores don't give stops the move" with scenarios {
  header = "{example.scores.cut('\n').0},result\n"
  with_course(CourseFiles { ..example, scores: header + "9,Nour,6,6,6,12,15,30,59,pass\n" }, () => {
    expect run_command(usual) == CommandResult {
      exit_code: 1,
      stderr: "to-points: student 9 is listed as a pass, but the scores give 59.66%; "
        + "check --pass, the weights and the drops\n",
    }

    // This suits a gradebook that rounds to a whole percent.
    expect run_command("old --total 100 --pass 59.5 --out new").exit_code == 0

    write_file("old/scores.csv", header + "9,Nour,,,,,,,,fail\n")
    expect run_command("old --total 100 --pass 60 --out other").stderr
      .contains("listed as a fail, but nothing that counts is graded")
  })
}

test "a listed result with nothing graded gets advice that can help" with scenarios {
  with_course(with_results.with_students("a,Amal,9,90,pass\nb,Omar,EX,,fail\n"), () => {
    expect run_command(usual) == CommandResult {
      exit_code: 1,
      stderr: "to-points: student b is listed as a fail, but nothing that counts is graded; "
        + "blank the result, or fill in the scores\n",
    }
  })
}

test "a score in a category with no weight doesn't count as graded" with scenarios {
  course = CourseFiles {
    ..with_results,
    categories: "category,weight,drop\nQuizzes,0,0\nFinal,100,0\n",
  }

  with_course(course.with_students("a,Amal,9,,pass\n"), () => {
    expect run_command(usual).stderr.contains("a is listed as a pass, but nothing that counts is")
  })
}

test "each student whose listed result differs has a line" with scenarios {
  listed = """
    s101,Amal,9,90,fail
    s102,Omar,2,20,fail
    s103,Hiba,EX,,pass
    s104,Rana,6,59,pass
    """

  with_course(with_results.with_students(listed), () => {
    expect run_command(usual) == CommandResult {
      exit_code: 1,
      stderr: "to-points: student s101 is listed as a fail, but the scores give 90.00%; "
        + "check --pass, the weights and the drops\n"
        + "to-points: student s103 is listed as a pass, but nothing that counts is graded; "
        + "blank the result, or fill in the scores\n"
        + "to-points: student s104 is listed as a pass, but the scores give 59.20%; "
        + "check --pass, the weights and the drops\n",
    }

    expect read_file("new/gradebook.csv") is none
  })
}

test "a refusal names just the students who differ, in the order of scores.csv" (
  students: List<(Work, Bool?)>,
) with scenarios {
  var rows = "", expected = ""
  for index, (work, is_listed_as_passing) in students {
    id = students.size - index
    listed = is_listed_as_passing.map(passes => if passes { "pass" } else { "fail" }) else ""
    rows.add("{id},Amal,{work.marks},{listed}\n")
    if listed.is_empty() or listed == work.gives { continue }

    advice = match work {
      :ungraded => "blank the result, or fill in the scores"
      else => "check --pass, the weights and the drops"
    }

    expected.add("to-points: student {id} is listed as a {listed}, but {work.finding}; {advice}\n")
  }

  with_course(with_results.with_students(rows), () => {
    ran = run_command(usual)
    expect ran.stderr == expected
    expect ran.exit_code == if expected.is_empty() { 0 } else { 1 }
    expect (read_file("new/gradebook.csv") is not none) == expected.is_empty()
  })
}
