// to-points GRADEBOOK --total POINTS --pass PERCENT --out FOLDER
//
// This is the only module that touches files. The rest turn bytes into text.
import cli
import error
import file_trees
import io
import system
import ./by_hand
import ./conversion { Conversion, DifferingResult, ResultsDiffer }
import ./pass_option
import ./plan { Total, TotalTooSmall }
import ./reading
import ./sheet { Problem, Sheet }
import ./standing
import ./summary
import ./tables
import ./transcript { PassMark }

// Moves a weighted gradebook into points, without changing anyone's pass or fail.
data Options {
  gradebook: cli.File,  // the folder with categories.csv, assignments.csv and scores.csv
  total: Total,         // what the assignments' points add up to
  pass_mark: Text,      // the lowest percentage that passes, such as 60% (0 to 100)
  out: cli.File,        // a new folder for the results
}

Options is cli.Cli {
  gradebook as "GRADEBOOK"
  total as "--total POINTS"
  pass_mark as "--pass PERCENT"
  out as "--out FOLDER"
}

fn read_sheet(folder: Path, name: Str, known_heading: Str) -> Sheet {
  sheet.read(name, io.read("{folder}/{name}"), known_heading)
}

fn convert(options: Options, pass_mark: PassMark) -> Conversion {
  folder = options.gradebook.path()
  course = reading.read(
    read_sheet(folder, "categories.csv", "category"),
    read_sheet(folder, "assignments.csv", "assignment"),
    read_sheet(folder, "scores.csv", "id"),
  )

  conversion.convert(course, options.total, pass_mark)
}

// The folder appears whole or not at all, and never replaces one that teachers may have edited.
fn save(out: Path, converted: Conversion) {
  options = system.TreeOptions { max_total_bytes: Size.largest(), allow_empty_target: true }
  file_trees.save_tree_with(out, options, tree => {
    tree.add_file("gradebook.csv", add => add(tables.gradebook(converted)))
    tree.add_file("points.csv", add => add(tables.points(converted)))
    tree.add_file("adjustments.csv", add => add(tables.adjustments(converted)))
    tree.add_file("standings.csv", add => add(tables.standings(converted)))
    tree.add_file("by-hand.txt", add => add(by_hand.policies(converted)))
  })
}

fn describe_difference(student: DifferingResult) -> Text {
  listed = if student.is_listed_as_passing { "pass" } else { "fail" }
  finding = match student.grade {
    some(grade) =>
      "the scores give {standing.percent_of(grade)}%; check --pass, the weights and the drops"
    none => "nothing that counts is graded; blank the result, or fill in the scores"
  }

  "student {student.id} is listed as a {listed}, but {finding}"
}

fn report_error(exit_code: u8, message: Str) -> u8 {
  io.report(exit_code, "to-points: {system.unquoted_line(message)}")
}

fn main() -> u8 {
  options = cli.read<Options>("to-points") catch e { return cli.report(e) }
  pass_mark = pass_option.read(options.pass_mark) catch e {
    return report_error(2, e.describe(options.pass_mark))
  }

  converted = convert(options, pass_mark) catch e {
    return match e {
      Problem(problem) => report_error(1, problem.describe())
      TotalTooSmall(small) => report_error(
        1,
        "--total must be at least {small.needed}, to give a point to each assignment that counts",
      )
      ResultsDiffer(differ) => {
        for student in differ.students { _ = report_error(1, describe_difference(student)) }
        1
      }
      io.Error(unread) => report_error(2, unread.unquoted())
    }
  }

  save(options.out.path(), converted) catch e {
    return match e {
      error.Error { code: "exists", .. } =>
        report_error(3, "{options.out.text()} already exists, so choose a new folder for --out")
      else => report_error(3, "couldn't save {options.out.text()}: {e}")
    }
  }

  Console.print(summary.of(converted))
  Console.print("Saved in {options.out.text()}. Teachers should read by-hand.txt there.")
  0
}
