// Lays out a scorecard for the course planner.
import unicode
import ./course { Course }
import ./scoring { Scorecard }
import ./times

pub fn format(course: Course, card: Scorecard) -> Text {
  "{route_table(course, card)}\n{totals(course, card)}"
}

fn route_table(course: Course, card: Scorecard) -> Text {
  var rows: List<List<Text>> = [
    ["Place", "Leg", "Arrival", "Points"],
    [course.names[course.start], "", times.format(0)],
  ]
  var here = course.start, departure = 0
  for at, arrival in card.arrivals {
    mark = if course.legs[here][arrival.place].is_estimate { "~" } else { "" }
    var row: List<Text> = [
      course.names[arrival.place],
      "{mark}{times.format(arrival.seconds - departure)}",
      times.format(arrival.seconds),
    ]
    if course.is_control(arrival.place) {
      row.push("{arrival.points}")
      is_repeat = card.arrivals[..at].any(earlier => earlier.place == arrival.place)
      if is_repeat { row.push("already scored") }
    } else if at < card.arrivals.size - 1 {
      row.append(["", "run past"])
    }

    rows.push(row)
    here = arrival.place
    departure = arrival.seconds
  }

  unicode.format_table(rows, [:left, :right, :right, :right])
}

fn totals(course: Course, card: Scorecard) -> Text {
  lateness = if card.late_minutes == 0 {
    "on time"
  } else {
    minutes = card.late_minutes.with_noun("started minute", "started minutes")
    "{times.format(card.seconds - course.limit)} late: {minutes} at {course.penalty_per_minute}"
  }

  rows: List<List<Text>> = [
    ["Time", times.format(card.seconds), "limit {times.format(course.limit)}"],
    ["Points", "{card.points}"],
    ["Penalty", "{card.penalty}", lateness],
    ["Net score", "{card.net}"],
  ]
  unicode.format_table(rows, [:left, :right])
}
