// How the command fails and saves. The folder scenes/ has its other subjects, a file for each.
import server/scenarios {
  CommandResult, check_all_or_nothing, read_file, run_command, start_command, write_file,
}
import ./scenes/courses { example }
import ./scenes/machine { damage, expect_saved_or_refused, lines_of, usual, with_course }

test "a mistake is reported, and nothing is written" with scenarios {
  with_course(example, () => {
    expect run_command("old --total 6 --pass 60 --out new") == CommandResult {
      exit_code: 1,
      stderr: "to-points: --total must be at least 7, to give a point to each assignment that counts\n",
    }

    expect run_command("x --total 100 --pass 60 --out new") == CommandResult {
      exit_code: 2,
      stderr: "to-points: x/categories.csv: no such file or folder\n",
    }

    expect run_command("old --total 100 --pass 101 --out new").exit_code == 2
    expect run_command("old --total 99.5 --pass 60 --out new").exit_code == 2

    write_file("old/scores.csv", example.scores.replace("002", "001"))
    expect run_command(usual) == CommandResult {
      exit_code: 1,
      stderr: "to-points: scores.csv, row 3: the id \"001\" is listed twice\n",
    }

    expect read_file("new/gradebook.csv") is none
  })
}

test "a folder with files in it is never replaced" with scenarios {
  with_course(example, () => {
    expect run_command("old --total 100 --pass 60 --out old") == CommandResult {
      exit_code: 3,
      stderr: "to-points: old already exists, so choose a new folder for --out\n",
    }

    expect read_file("old/scores.csv") == example.scores and read_file("old/gradebook.csv") is none
  })
}

test "whatever fails, the results are whole or absent" with scenarios {
  with_course(example, () => check_all_or_nothing(usual))
}

test "of two runs into one folder, one wins and its files aren't mixed" with scenarios {
  with_course(example, () => {
    first = start_command(usual)
    second = start_command("old --total 1000 --pass 60 --out new")
    codes = (first.wait_for_exit(1m), second.wait_for_exit(1m))
    expect codes == (0, 3) or codes == (3, 0)

    quiz_points = if codes.0 == 0 { 7 } else { 67 }
    expect lines_of("points.csv")[1] == "Quiz 1,Quizzes,10,{quiz_points}"
    expect lines_of("gradebook.csv")[1].starts_with(",Points possible,{quiz_points},")
  })
}

test "a damaged file is converted or refused, and never crashes" (
  file: u8,
  position: u16,
  new_byte: u8?,
) with scenarios {
  name = ["categories", "assignments", "scores"][file % 3]
  with_course(example, () => {
    damage("old/{name}.csv", position, new_byte)
    expect_saved_or_refused(usual)
  })
}
