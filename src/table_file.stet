// Writes a course as a file with a table, which course_file reads back with the same times.
import unicode
import ./course { Course }
import ./times

pub fn format(course: Course) -> Text { "{settings(course)}\n{align(leg_rows(course))}" }

fn settings(course: Course) -> Text {
  var text = "limit {times.format(course.limit)}\npenalty {course.penalty_per_minute}\n"
  text.add("start {course.names[course.start]}\nfinish {course.names[course.finish]}\n")
  for control, value in course.values { text.add("control {course.names[control]} {value}\n") }
  if course.pace is some(seconds) { text.add("pace {times.format(seconds)}\n") }
  if course.punch is some(seconds) { text.add("punch {times.format(seconds)}\n") }
  text
}

fn leg_rows(course: Course) -> List<List<Text>> {
  var places: List<Int> = [course.start]
  for control in 0..course.values.size { places.push(control) }
  if course.finish != course.start { places.push(course.finish) }

  var rows: List<List<Text>> = [[Text("to")] + places.map(place => course.names[place])]
  for origin in places {
    var row: List<Text> = ["from {course.names[origin]}"]
    for place in places {
      row.push(if place == origin { "-" } else { times.format(course.legs[origin][place].seconds) })
    }

    rows.push(row)
  }

  rows
}

// The first column is aligned left, and the others right. unicode.format_table won't do here, as it
// drops direction marks, and a name has to read back just as it is.
fn align(rows: [List<Text>]) -> Text {
  var widths = List.filled(rows[0].size, 0)
  for row in rows {
    for column, cell in row {
      widths[column] = max(widths[column], unicode.display_width(cell))
    }
  }

  var text = ""
  for row in rows {
    text.add(unicode.pad_end(row[0], widths[0]))
    for column in 1..row.size {
      text.add("  {unicode.pad_start(row[column], widths[column])}")
    }

    text.add("\n")
  }

  text
}
