// The tests of --table.
import random
import server/scenarios { run_command }
import ./course { Pace }
import ./course_file
import ./main { expect_table, with_tool }
import ./plain_reader { words_of }
import ./samples { given_legs, leg_times, summit_map, uneven_table }
import ./sheets { Form, Scale, up_to }

// A table has no marks, so an estimate reads back as a given time.
fn without_marks(course: Course) -> Course {
  Course { ..course, legs: given_legs(leg_times(course)) }
}

// The words of each line, without the marks on estimates.
fn unmarked(report: Str) -> List<List<Text>> {
  report.replace("~", "").lines().map(line => words_of(line))
}

test "--table prints a map as a file with a table" with scenarios {
  printed = """
    limit 25:00
    penalty 3
    start Start
    finish Finish
    control Bridge 10
    control Summit 50
    control Marsh 20
    pace 7:00

    to           Start  Bridge  Summit  Marsh  Finish
    from Start       -    3:30   12:59   8:00    0:56
    from Bridge   3:51       -    9:54   4:23    3:57
    from Summit   8:47    5:21       -   6:35    6:40
    from Marsh    5:55    4:44   11:29      -    6:39
    from Finish   0:48    3:27   12:51   5:48       -
    """
  expect_table(summit_map, printed)
}

test "--table puts a table in order, at the pace in use" with scenarios {
  printed = """
    limit 1:00:00
    penalty 2
    start S
    finish F
    control A 10
    pace 8:00

    to         S     A        F
    from S     -  4:14     1:20
    from A  4:00     -  1:00:02
    from F  0:00  0:02        -
    """
  expect_table(uneven_table, printed, options: "--pace 8:00")
}

test "a loop has one row and one column for its start, and a wide name is lined up" {
  course = course_file.parse("""
    limit 90:00
    penalty 0
    start 山小屋
    finish 山小屋
    control Å 5
    to Å 山小屋
    from Å 0:00 60:00
    from 山小屋 0:00 -
    """)
    .course_at(none)
  expect format(course) == """
    limit 1:30:00
    penalty 0
    start 山小屋
    finish 山小屋
    control Å 5

    to            山小屋     Å
    from 山小屋        -  0:00
    from Å       1:00:00     -

    """
}

test "names that differ only in what can't be seen read back as they were" {
  unseen = each("\u{61c}", "\u{200c}", "\u{200d}", "\u{200e}", "\u{200f}", "\u{a0}", "\u{feff}")
  course = course_file.parse("""
    limit 9:00
    penalty 1
    start a
    finish a{unseen}
    control {unseen} 5
    pace 7:00
    climb 0
    at a 0 0 0
    at a{unseen} 100 0 0
    at {unseen} 300 0 0
    """)
    .course_at(none)
  expect course_file.parse(format(course)).course_at(none) == without_marks(course)
}

// The search is given nothing but the course, so it then finds the same route.
test "a drawn file's table reads back as the same course, with or without the pace" (
  seed: u32,
  is_loop: Bool,
  scale: Scale,
  form: Form,
) {
  var rng = random.new(seed)
  for count in sheets.every_size {
    plan = course_file.parse(sheets.draw_file(edit rng, count, is_loop, scale, form))

    // At the huge scale, a slower runner's legs could be too long.
    pace: Pace? = if plan.pace is some(file_pace) {
      rng.between(1, if scale == :huge { file_pace } else { 3 * file_pace })
    } else {
      none
    }

    course = plan.course_at(pace)
    written = course_file.parse(format(course))
    expect written.punch == plan.punch
    expect written.course_at(pace) == without_marks(course)
    expect written.course_at(none) == without_marks(course)
  }
}

test "solving what --table prints gives the same report as its file, but for the marks" (
  seed: u32,
  is_loop: Bool,
  form: Form,
  has_option: Bool,
) with scenarios {
  var rng = random.new(seed)
  with_tool(() => {
    file = sheets.draw_file(edit rng, up_to(5), is_loop, :coarse, form)
    pace = sheets.in_minutes(rng.between(1, 200))
    arguments = if has_option and form != :plain_table { "--pace {pace} -" } else { "-" }
    direct = run_command(arguments, input: file)
    written = run_command("--table {arguments}", input: file)
    again = run_command(arguments, input: written.stdout)
    expect [direct, written, again].all(run => run.exit_code == 0)
    expect unmarked(again.stdout) == unmarked(direct.stdout)
  })
}

test "a table keeps its map's answer only at the pace that it was printed for" with scenarios {
  with_tool(() => {
    for (printing, net) in [("--table --pace 8:20 -", 62), ("--table -", 60)] {
      printed = run_command(printing, input: summit_map).stdout
      expect run_command("--pace 8:20 -", input: printed).stdout.ends_with("Net score     {net}\n")
    }

    expect run_command("--pace 8:20 -", input: summit_map).stdout.ends_with("Net score     62\n")
  })
}
