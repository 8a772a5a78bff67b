// score-course [--pace TIME] [--table] FILE
//
// Reads a course, and prints its best route or its table of legs.
import cli
import io
import system
import ./course { Pace }
import ./course_file
import ./report
import ./scoring
import ./search
import ./table_file
import ./times

// Finds the highest-scoring route around an orienteering score course.
data Options {
  file: cli.FileOrDash,  // the course file, or - for standard input
  pace: PaceOption?,     // solve it for a runner who takes this long for a flat kilometre
  table: Bool,           // print the course as a file with a table, in place of the report
}

Options is cli.Cli { file as "FILE", pace as "--pace TIME" }

data PaceOption { seconds: Pace }

PaceOption is Shown, FromText {
  misfit = "must be a time of at least 0:01, such as 9:00"
  fn text(self) -> Text { times.format(@seconds) }
  fn read(text: Str) -> PaceOption? { PaceOption { seconds: try times.parse_pace(text) } }
}

table Exit    | code: u8 {
  bad_course  | 1
  unreadable  | 2
  output_lost | 3
}

fn complain(exit: Exit, message: Str) -> u8 {
  io.report(exit.code, "score-course: {system.unquoted_line(message)}")
}

fn main() -> u8 {
  options = cli.read<Options>("score-course") catch e { return cli.report(e) }
  bytes = io.reader_or_stdin(options.file.path()).read_all() catch e {
    return complain(:unreadable, "{e}")
  }

  text = bytes.utf8() else return complain(:bad_course, "the course isn't UTF-8 text")
  plan = course_file.parse(text) catch mistake {
    place = if mistake.line_number is some(number) { "line {number}: " } else { "" }
    return complain(:bad_course, "{place}{mistake.message}")
  }

  course = plan.course_at(options.pace?.seconds) catch refusal {
    return complain(:bad_course, refusal.message())
  }

  output = if options.table {
    table_file.format(course)
  } else {
    report.format(course, scoring.score(course, search.best_route(course)))
  }

  io.with_stdout(add => add(output)) catch e {
    return complain(:output_lost, "the output is incomplete: {e.text()}")
  }

  0
}
