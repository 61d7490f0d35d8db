// to-points GRADEBOOK --total POINTS --pass PERCENT --out FOLDER [--update FILE] [--cap-scores]
//
// This is the only module that touches files. The rest turn bytes into text.
import cli
import error
import file_trees
import io
import system
import ./by_hand
import ./conversion { Conversion, DifferingResult, ResultsDiffer }
import ./course { Course }
import ./gradebook
import ./next_scores
import ./pass_option
import ./plan { Total, TotalTooSmall }
import ./reading
import ./reports
import ./sheet { Problem, Problems }
import ./standing
import ./summary
import ./transcript { PassMark }
import ./update
import ./update_summary

// Moves a weighted gradebook into points, without changing anyone's pass or fail.
data Options {
  folder: cli.File,   // the folder with categories.csv, assignments.csv and scores.csv
  total: Total,       // what the assignments' points add up to
  pass_mark: Text,    // the lowest percentage that passes, such as 60% (0 to 100)
  out: cli.File,      // a new folder for the results
  update: cli.File?,  // the platform's gradebook, as teachers have since filled it in
  cap_scores: Bool,   // move what's above an assignment's points to an extra credit column
}

Options is cli.Cli {
  folder as "GRADEBOOK"
  total as "--total POINTS"
  pass_mark as "--pass PERCENT"
  out as "--out FOLDER"
  update as "--update FILE"
}

// The course in the folder that's read, with the two files that an update passes on as they are.
data Recorded { course: Course, categories_file: List<u8>, assignments_file: List<u8> }

// `next_course` has the files that an update adds for the next one to read, by name.
data Results { converted: Conversion, summary: Text, next_course: List<(Text, List<u8>)> = [] }

fn read_recorded(folder: Path) -> Recorded {
  categories_file = io.read("{folder}/categories.csv")
  categories = sheet.read("categories.csv", categories_file, "category")
  assignments_file = io.read("{folder}/assignments.csv")
  assignments = sheet.read("assignments.csv", assignments_file, "assignment")
  scores = sheet.read("scores.csv", io.read("{folder}/scores.csv"), "id")

  Recorded {
    course: reading.read(categories, assignments, scores),
    categories_file,
    assignments_file,
  }
}

fn work_out(options: Options, pass_mark: PassMark) -> Results {
  recorded = read_recorded(options.folder.path())
  converted = conversion.convert(recorded.course, options.total, pass_mark, options.cap_scores)
  file = options.update else return Results { summary: summary.of(converted), converted }

  updated = update.apply(converted, sheet.read(file.text(), io.read(file.path()), "id"))
  next_course: List<(Text, List<u8>)> = [
    ("categories.csv", recorded.categories_file),
    ("assignments.csv", recorded.assignments_file),
    ("scores.csv", next_scores.text(updated.now).into_bytes()),
  ]

  Results { summary: update_summary.of(updated), converted: updated.now, next_course }
}

// The folder appears whole or not at all, and never replaces one that teachers may have edited.
fn save(out: Path, results: Results) {
  converted = results.converted
  options = system.TreeOptions { max_total_bytes: Size.largest(), allow_empty_target: true }
  file_trees.save_tree_with(out, options, tree => {
    tree.add_file("gradebook.csv", add => add(gradebook.text(converted)))
    tree.add_file("points.csv", add => add(reports.points(converted)))
    tree.add_file("adjustments.csv", add => add(reports.adjustments(converted)))
    tree.add_file("standings.csv", add => add(reports.standings(converted)))
    tree.add_file("by-hand.txt", add => add(by_hand.policies(converted)))
    for (name, contents) in results.next_course { tree.add_file(name, add => add(contents)) }
  })
}

fn describe_difference(differing: DifferingResult) -> Text {
  listed = if differing.is_listed_as_passing { "pass" } else { "fail" }
  finding = match differing.grade {
    some(grade) =>
      "the scores give {standing.percent_of(grade)}%; check --pass, the weights and the drops"
    none => "nothing that counts is graded; blank the result, or fill in the scores"
  }

  "student {differing.id} is listed as a {listed}, but {finding}"
}

fn report_error(exit_code: u8, message: Str) -> u8 {
  io.report(exit_code, "to-points: {system.unquoted_line(message)}")
}

fn main() -> u8 {
  options = cli.read<Options>("to-points") catch e { return cli.report(e) }
  pass_mark = pass_option.read(options.pass_mark) catch e {
    return report_error(2, e.describe(options.pass_mark))
  }

  results = work_out(options, pass_mark) catch e {
    return match e {
      Problem(problem) => report_error(1, problem.describe())
      Problems(problems) => {
        for problem in problems.all { _ = report_error(1, problem.describe()) }
        1
      }
      TotalTooSmall(small) => report_error(
        1,
        "--total must be at least {small.needed}, to give a point to each assignment that counts",
      )
      ResultsDiffer(differ) => {
        for each in differ.students { _ = report_error(1, describe_difference(each)) }
        1
      }
      io.Error(unread) => report_error(2, unread.unquoted())
    }
  }

  save(options.out.path(), results) catch e {
    return match e {
      error.Error { code: "exists", .. } =>
        report_error(3, "{options.out.text()} already exists, so choose a new folder for --out")
      else => report_error(3, "couldn't save {options.out.text()}: {e}")
    }
  }

  Console.print(results.summary)
  Console.print("Saved in {options.out.text()}. Teachers should read by-hand.txt there.")
  0
}
