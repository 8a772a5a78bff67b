// Finds the least time in which a runner can visit each set of controls, by Held and Karp's method.
// Whichever control comes last, the ones before it are a smaller set, whose time is already known.
import ./control_sets {
  Control, ControlSet, has, set_count, size_of, total_punching, visits_all, without,
}
import ./course { Course, max_controls, max_number, max_places }
import ./race { are_places, end_of, finish_time, is_route, leads, leg_time }
import ./ways { Way, are_quickest, quickest_from, quickest_ways }

type Row = [Int; max_places]

// `rows[set][place]` is the least running time in which a runner can leave the start, visit every
// control of the set, and end at the place, with no stop to punch any other control on the way.
// With 18 controls, the rows take 42 MB.
pub type Timetable { pub readonly course: Course, ways: List<List<Way>>, rows: List<Row> }
  claim are_quickest(@course, @ways)
  claim @rows.size == set_count(@course)
  claim are_rows(@course, @ways, @rows)

spec fn are_rows(course: Course, ways: [List<Way>], rows: [Row]) -> Bool {
  every set, row in rows { is_row(course, ways, rows[..set], row) }
}

// Whether `row` is right for the set that comes after those of `earlier`.
spec fn is_row(course: Course, ways: [List<Way>], earlier: [Row], row: Row) -> Bool {
  set = earlier.size
  if not (are_quickest(course, ways) and set < set_count(course)) { return false }
  every place in 0..course.names.size {
    0 <= row[place] <= (size_of(set) + 1) * max_number
      and if set == 0 {
        row[place] == ways[course.start][place].seconds
      } else {
        is_least(ways, earlier, place, course.values.size, row[place])
      }
  }
}

// Whether `seconds` is the least time to the place for the set that comes after those of `earlier`,
// if one of the first `count` controls is the last that's visited.
spec fn is_least(ways: [List<Way>], earlier: [Row], place: Int, count: Int, seconds: Int) -> Bool {
  set = earlier.size
  if not (set < 1 << max_controls and 0 <= place < max_places and count <= max_controls) {
    return false
  }

  if not (count <= ways.size and every row in ways { place < row.size }) { return false }
  every last in 0..count {
    if has(set, last) {
      seconds <= earlier[without(set, last)][last] + ways[last][place].seconds
    }
  }
    and any last in 0..count {
      has(set, last) and seconds == earlier[without(set, last)][last] + ways[last][place].seconds
    }
}

pub fn Timetable.new(course: Course) -> Timetable {
  claim result.course == course

  ways = quickest_ways(course)
  var rows = List<Row>()
  rows.reserve(set_count(course))
  rows.push(first_row(ways[course.start]))
  for set in 1..set_count(course) { rows.push(next_row(course, ways, rows, set)) }

  Timetable { course, ways, rows }
}

// With no controls to visit, the runner goes straight from the start.
fn first_row(from_start: [Way]) -> Row {
  var row: Row = [0; max_places]
  for place, way in from_start { row[place] = way.seconds }
  row
}

fn next_row(course: Course, ways: [List<Way>], rows: [Row], set: ControlSet) -> Row {
  proved require are_quickest(course, ways), 0 < set < set_count(course), rows.size == set
  proved require are_rows(course, ways, rows)
  claim is_row(course, ways, rows, result)

  var row: Row = [Int.max_value(); max_places]
  for last in 0..course.values.size {
    invariant every place in 0..course.names.size {
      if any c in 0..last { has(set, c) } {
        is_least(ways, rows, place, last, row[place])
          and 0 <= row[place] <= (size_of(set) + 1) * max_number
      } else {
        row[place] == Int.max_value()
      }
    }

    if not has(set, last) { continue }
    others = without(set, last)
    prove 0 <= rows[others][last] <= size_of(set) * max_number
    lower_to(edit row, rows[others][last], ways[last])
  }

  // If punching takes no time, the ways already pass any control that helps.
  if course.punch > 0 { pass_again(course, ways, set, edit row) }
  row
}

// The ways keep clear of the controls that score, but those of the set are now free to pass. So
// this goes on from each of them, until that improves no time.
fn pass_again(course: Course, ways: [List<Way>], set: ControlSet, edit row: Row) {
  loop {
    before = row
    for via in 0..course.values.size {
      if has(set, via) { lower_to(edit row, row[via], ways[via]) }
    }

    if row == before { return }
  }
}

// Lowers each time to that of a runner who is at a control after `reached`, and takes its way
// there.
fn lower_to(edit row: Row, reached: Int, onward: [Way]) {
  require onward.size <= max_places
  claim every place, way in onward { row[place] == min((old row)[place], reached + way.seconds) }

  for place, way in onward { row[place] = min(row[place], reached + way.seconds) }
}

// The least time from the start to the finish for a runner who punches just this set.
pub fn Timetable.least_time(self, set: ControlSet) -> Int {
  require set < set_count(@course)

  @rows[set][@course.finish] + total_punching(@course, set)
}

// No route that visits the whole set is quicker than the table says.
pub proof fn Timetable.is_unbeaten(self, set: ControlSet, stops: [Int]) {
  require set < set_count(@course), is_route(@course, stops), visits_all(stops, set)
  claim @least_time(set) <= finish_time(@course, stops)

  never_ahead(self, set, stops)
}

// Wherever a runner goes, they're never ahead of the table.
proof fn never_ahead(times: Timetable, set: ControlSet, stops: [Int]) {
  require set < set_count(times.course), are_places(times.course, stops), visits_all(stops, set)
  claim times.rows[set][end_of(times.course.start, stops)] <= finish_time(times.course, stops)
  decreases stops.size

  if stops.last() is some(place) {
    earlier = stops[..stops.size - 1]
    via = end_of(times.course.start, earlier)
    if place < times.course.values.size and has(set, place) {
      never_ahead(times, without(set, place), earlier)
      no_shortcut(times, without(set, place), via, place)
      prove is_row(times.course, times.ways, times.rows[..set], times.rows[set])
      prove times.rows[set][place] <= times.rows[without(set, place)][place]
    } else {
      never_ahead(times, set, earlier)
      no_shortcut(times, set, via, place)
    }
  }
}

// One more leg can't improve on the table, since it can't improve on the last way that was taken.
proof fn no_shortcut(times: Timetable, set: ControlSet, via: Int, place: Int) {
  require set < set_count(times.course), times.course.is_place(via), times.course.is_place(place)
  claim times.rows[set][place] <= times.rows[set][via] + leg_time(times.course, via, place)

  prove is_row(times.course, times.ways, times.rows[..set], times.rows[set])
}

// A route that takes in every control of the set, in the least time.
pub fn Timetable.route(self, set: ControlSet) -> List<Int> {
  require set < set_count(@course)
  claim is_route(@course, result) and visits_all(result, set)
  claim finish_time(@course, result) == @least_time(set)

  @route_to(set, @course.finish)
}

fn Timetable.route_to(self, set: ControlSet, place: Int) -> List<Int> {
  require set < set_count(@course), @course.is_place(place)
  claim leads(@course, @course.start, result, place) and visits_all(result, set)
  claim finish_time(@course, result) == @rows[set][place]
  claim terminates
  decreases size_of(set)  // So the calls go at most 19 deep.

  prove is_row(@course, @ways, @rows[..set], @rows[set])
  if set == 0 { return @ways[@course.start][place].stops }
  (last, way) = @last_way(set, place)
  earlier = @route_to(without(set, last), last)
  proof race.times_add_up(@course, @course.start, earlier, way.stops)
  earlier + way.stops
}

// Finds the control that gave `rows[set][place]` its time, and the way on from there.
fn Timetable.last_way(self, set: ControlSet, place: Int) -> (Control, Way) {
  for last in reverse 0..@course.values.size {
    if not has(set, last) { continue }
    way = quickest_from(@course, set, last)[place]
    if @rows[without(set, last)][last] + way.seconds <= @rows[set][place] { return (last, way) }
  }

  panic("each time in the table comes from one of its set's controls")
}
