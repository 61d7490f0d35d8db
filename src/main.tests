// These tests run the real main on a simulated machine, which has the example in old/.
import server/scenarios {
  CommandResult, check_all_or_nothing, read_file, run_command, start_command, write_file,
}

const categories: Str = embed "../example/categories.csv"
const assignments: Str = embed "../example/assignments.csv"
const scores: Str = embed "../example/scores.csv"

const usual = "old --total 100 --pass 60 --out new"

fn with_example(scene: fn()) {
  files: [(Str, [u8])] = [
    ("old/categories.csv", categories),
    ("old/assignments.csv", assignments),
    ("old/scores.csv", scores),
  ]

  scenarios.run(main, autostart: false, files: files, scene)
}

fn lines_of(name: Str) -> List<Text> {
  text = read_file("new/{name}") else panic("{name} wasn't written")
  text.trim_prefix("\u{feff}").lines().map(line => copy line)
}

test "the example's gradebook has earned points first, and then each kind of adjustment"
    with scenarios {
  with_example(() => {
    expect run_command(usual).exit_code == 0
    expect lines_of("gradebook.csv") == [
      "id,name,Quiz 1,Quiz 2,Quiz 3,HTML lab,Python lab,Website,Final app,"
        + "Adjustment: excused work,Adjustment: awaiting a grade,Adjustment: dropped score,"
        + "Adjustment: keeps pass or fail",
      ",Points possible,7,7,6,13,17,17,33,0,0,0,0",
      "001,Amal Haddad,6.30,7.00,4.80,12.35,15.64,15.64,29.70,0.00,0.00,0.90,0.00",
      "002,Omar Khalil,0.00,5.60,4.20,8.45,10.20,10.20,19.14,0.00,0.00,5.25,0.00",
      "003,ليلى ناصر,,,4.80,,12.92,12.92,23.10,21.08,0.00,0.00,0.00",
      "004,Yusuf Idris,4.90,4.20,4.80,10.40,12.24,13.60,,0.00,26.40,1.05,0.00",
      "005,Rana Saleh,4.20,4.20,3.60,5.85,12.24,10.20,19.80,0.00,0.00,0.00,0.00",
      "006,Samir Awad,2.80,2.10,0.00,6.50,7.48,8.50,15.84,0.00,0.00,2.10,0.00",
      "007,Hiba Osman,,,,,,,,40.20,19.80,0.00,0.00",
    ]
    expect lines_of("points.csv")[..2]
      == ["assignment,category,was out of,points", "Quiz 1,Quizzes,10,7"]
  })
}

test "a name can't run as a formula in a spreadsheet" with scenarios {
  with_example(() => {
    write_file("old/scores.csv", scores.replace("Amal Haddad", "=1+1"))
    expect run_command(usual).exit_code == 0
    expect lines_of("gradebook.csv")[2].contains("'=1+1")
  })
}

test "a mistake is reported, and nothing is written" with scenarios {
  with_example(() => {
    expect run_command("old --total 6 --pass 60 --out new") == CommandResult {
      exit_code: 1,
      stderr: "to-points: --total must be at least 7, to give a point to each assignment that counts\n",
    }

    expect run_command("x --total 100 --pass 60 --out new") == CommandResult {
      exit_code: 2,
      stderr: "to-points: x/categories.csv: no such file or folder\n",
    }

    expect run_command("old --total 100 --pass 101 --out new").exit_code == 2
    expect run_command("old --total 99.5 --pass 60 --out new").exit_code == 2

    write_file("old/scores.csv", scores.replace("002", "001"))
    expect run_command(usual) == CommandResult {
      exit_code: 1,
      stderr: "to-points: scores.csv, row 3: the id \"001\" is listed twice\n",
    }

    expect read_file("new/gradebook.csv") is none
  })
}

test "a folder with files in it is never replaced" with scenarios {
  with_example(() => {
    expect run_command("old --total 100 --pass 60 --out old") == CommandResult {
      exit_code: 3,
      stderr: "to-points: old already exists, so choose a new folder for --out\n",
    }

    expect read_file("old/scores.csv") == scores and read_file("old/gradebook.csv") is none
  })
}

test "whatever fails, the results are whole or absent" with scenarios {
  with_example(() => check_all_or_nothing(usual))
}

test "of two runs into one folder, one wins and its files aren't mixed" with scenarios {
  with_example(() => {
    first = start_command(usual)
    second = start_command("old --total 1000 --pass 60 --out new")
    codes = (first.wait_for_exit(1m), second.wait_for_exit(1m))
    expect codes == (0, 3) or codes == (3, 0)

    quiz_points = if codes.0 == 0 { 7 } else { 67 }
    expect lines_of("points.csv")[1] == "Quiz 1,Quizzes,10,{quiz_points}"
    expect lines_of("gradebook.csv")[1].starts_with(",Points possible,{quiz_points},")
  })
}

test "a damaged file is converted or refused, and never crashes" (
  file: u8,
  position: u16,
  new_byte: u8?,
) with scenarios {
  files = [("categories", categories), ("assignments", assignments), ("scores", scores)]
  (name, text) = files[file % 3]
  var damaged = copy text.bytes
  index = Int(position) % damaged.size
  if new_byte is some(byte) { damaged[index] = byte } else { damaged.truncate(index) }

  with_example(() => {
    write_file("old/{name}.csv", damaged)
    code = run_command(usual).exit_code
    expect code == if read_file("new/gradebook.csv") is none { 1 } else { 0 }
  })
}
