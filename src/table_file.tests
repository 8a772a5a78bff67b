import random
import ./course { Pace }
import ./course_file
import ./samples { given_legs, leg_times }
import ./sheets { Form, Scale }

// A table has no marks, so an estimate reads back as a given time.
fn without_marks(course: Course) -> Course {
  Course { ..course, legs: given_legs(leg_times(course)) }
}

test "a loop has one row and one column for its start, and a wide name is lined up" {
  course = course_file.parse("""
    limit 90:00
    penalty 0
    start 山小屋
    finish 山小屋
    control Å 5
    to Å 山小屋
    from Å 0:00 60:00
    from 山小屋 0:00 -
    """)
    .course_at(none)
  expect format(course) == """
    limit 1:30:00
    penalty 0
    start 山小屋
    finish 山小屋
    control Å 5

    to            山小屋     Å
    from 山小屋        -  0:00
    from Å       1:00:00     -

    """
}

test "names that differ only in what can't be seen read back as they were" {
  unseen = each("\u{61c}", "\u{200c}", "\u{200d}", "\u{200e}", "\u{200f}", "\u{a0}", "\u{feff}")
  course = course_file.parse("""
    limit 9:00
    penalty 1
    start a
    finish a{unseen}
    control {unseen} 5
    pace 7:00
    climb 0
    at a 0 0 0
    at a{unseen} 100 0 0
    at {unseen} 300 0 0
    """)
    .course_at(none)
  expect course_file.parse(format(course)).course_at(none) == without_marks(course)
}

// The search is given nothing but the course, so it then finds the same route.
test "a drawn file's table reads back as the same course, with or without the pace" (
  seed: u32,
  is_loop: Bool,
  scale: Scale,
  form: Form,
) {
  var rng = random.new(seed)
  for count in sheets.every_size {
    plan = course_file.parse(sheets.draw_file(edit rng, count, is_loop, scale, form))

    // At the huge scale, a slower runner's legs could be too long.
    pace: Pace? = if plan.pace is some(file_pace) {
      rng.between(1, if scale == :huge { file_pace } else { 3 * file_pace })
    } else {
      none
    }

    course = plan.course_at(pace)
    written = course_file.parse(format(course))
    expect written.punch == plan.punch
    expect written.course_at(pace) == without_marks(course)
    expect written.course_at(none) == without_marks(course)
  }
}
