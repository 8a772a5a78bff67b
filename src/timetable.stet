// Finds the least time in which a runner can visit each set of controls, by Held and Karp's method.
// Whichever control comes last, the ones before it are a smaller set, whose time is already known.
import ./control_sets { Control, ControlSet, has, set_count, without }
import ./course { Course, max_places }
import ./ways { Way, quickest_ways }

type Row = [Int; max_places]

// `rows[set][place]` is the least time in which a runner can leave the start, visit every control
// of the set, and end at the place. With 18 controls, the rows take 42 MB.
pub type Timetable { course: Course, ways: List<List<Way>>, rows: List<Row> }

pub fn Timetable.new(course: Course) -> Timetable {
  ways = quickest_ways(course)
  var rows = List<Row>()
  rows.reserve(set_count(course))
  rows.push(first_row(ways[course.start]))
  for set in 1..set_count(course) { rows.push(next_row(course, ways, rows, set)) }

  Timetable { course, ways, rows }
}

// With no controls to visit, the runner goes straight from the start.
fn first_row(from_start: [Way]) -> Row {
  var row: Row = [0; max_places]
  for place, way in from_start { row[place] = way.seconds }
  row
}

fn next_row(course: Course, ways: [List<Way>], rows: [Row], set: ControlSet) -> Row {
  var row: Row = [Int.max_value(); max_places]
  for last in 0..course.values.size {
    if not has(set, last) { continue }
    reached = rows[without(set, last)][last]
    for place, way in ways[last] { row[place] = min(row[place], reached + way.seconds) }
  }

  row
}

// The least time from the start to the finish that takes in every control of the set.
pub fn Timetable.least_time(self, set: ControlSet) -> Int { @rows[set][@course.finish] }

// A route that takes that time.
pub fn Timetable.route(self, set: ControlSet) -> List<Int> { @route_to(set, @course.finish) }

fn Timetable.route_to(self, set: ControlSet, place: Int) -> List<Int> {
  if set == 0 { return @ways[@course.start][place].stops }
  last = @last_control(set, place)
  @route_to(without(set, last), last) + @ways[last][place].stops
}

// Finds the control that gave `rows[set][place]` its time.
fn Timetable.last_control(self, set: ControlSet, place: Int) -> Control {
  for last in reverse 0..@course.values.size {
    if has(set, last)
        and @rows[without(set, last)][last] + @ways[last][place].seconds == @rows[set][place] {
      return last
    }
  }

  panic("each time in the table comes from one of its set's controls")
}
