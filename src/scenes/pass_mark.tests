// How --pass is understood.
import server/scenarios { CommandResult, read_file, run_command }
import ../course { Number }
import ../prose
import ../transcript { PassMark }
import ./courses { quiz_and_exam }
import ./machine { with_course }

const three_students = quiz_and_exam.with_students("a,Amal,9,90\nb,Omar,2,20\nc,Rana,EX,70\n")

// Of 100 points, the fewest that pass are the percentage that the command understood.
fn pass_mark_used(typed: Str) -> Text? {
  ran = run_command("old --total 100 --pass {typed} --out new")
  expect ran.exit_code == if read_file("new/gradebook.csv") is none { 2 } else { 0 }
  (try ran.stdout.cut_text("of which ").1).cut(' ').0
}

test "a pass mark that could be a fraction is refused, with both readings" with scenarios {
  (typed, readings) = each(("0.6", "60% or 0.6%"), ("1", "100% or 1%"))
  with_course(three_students, () => {
    expect run_command("old --total 100 --pass {typed} --out new") == CommandResult {
      exit_code: 2,
      stderr: "to-points: --pass {typed} could mean {readings}, so write it with a %\n",
    }

    expect read_file("new/gradebook.csv") is none
  })
}

test "a pass mark may end in a percent sign" with scenarios {
  with_course(three_students, () => {
    expect run_command("old --total 100 --pass {each("60", "60%")} --out new") == CommandResult {
      exit_code: 0,
      stdout: """
        Moved 3 students to a course of 100 points, of which 60.00 pass.

            weight     now  points  category
            20.00%  20.00%      20  Quizzes
            80.00%  80.00%      80  Final

        Without adjustments, the standing of 1 student would change. With them, nobody's does.

            id  before       unadjusted   after        why (in points)
            c   pass 70.00%  fail 56.00%  pass 70.00%  Rana: excused work would count as zero (-14.00)

        Saved in new. Teachers should read by-hand.txt there.

        """,
    }
  })
}

test "a low pass mark is used if it can't be a fraction" with scenarios {
  (typed, pass_line) = each(("0.6%", "0.60"), ("1.01", "1.01"))
  with_course(three_students, () => {
    expect run_command("old --total 100 --pass {typed} --out new") == CommandResult {
      exit_code: 0,
      stdout: """
        Moved 3 students to a course of 100 points, of which {pass_line} pass.

            weight     now  points  category
            20.00%  20.00%      20  Quizzes
            80.00%  80.00%      80  Final

        Nobody's pass or fail would change, even without adjustments.

        Saved in new. Teachers should read by-hand.txt there.

        """,
    }
  })
}

test "however a pass mark is written, it's used as it was meant or else refused" (drawn: PassMark)
    with scenarios {
  meant = PassMark.units(each(drawn.units, drawn.units / 100, drawn.units / 100 * 100))
  (typed, is_clear) = each(
    ("{meant}%", true),
    ("{meant}", meant == 0 or meant > 1),
    (prose.plain(Number.units(meant.units)), meant == 0),  // As a fraction of 1.
  )

  with_course(three_students, () => {
    expect pass_mark_used(typed) == if is_clear { some(meant.text()) } else { none }
  })
}
