// Finds the least time in which a runner can visit each set of controls, by Held and Karp's method.
// Whichever control comes last, the ones before it are a smaller set, whose time is already known.
part timetable/shortcuts, timetable/bound, timetable/tracing

import ./control_sets {
  ControlNumber, ControlSet, has, set_count, size_of, total_punching, visits_all, without,
}
import ../course { Course, max_controls, max_number, max_places }
import ../race { are_places, end_of, finish_time, is_route, leads, leg_time, running_time }
import ./ways {
  Way, are_quickest, can_pass, can_run, can_run_on, can_run_way, no_way_is_quicker, is_clear,
  is_way, nothing_punched, quickest_from, quickest_ways,
}

type Row = [Int; max_places]

// `rows[set][place]` is the least running time in which a runner can leave the start, visit every
// control of the set, and end at the place, with no stop to punch any other control on the way.
// With 18 controls, the rows take 42 MB.
pub type Timetable { pub readonly course: Course, ways: List<List<Way>>, rows: List<Row> }
  claim are_quickest(@course, @ways)
  claim @rows.size == set_count(@course)
  claim are_right_rows(@course, @ways, @rows)

spec fn are_right_rows(course: Course, ways: [List<Way>], rows: [Row]) -> Bool {
  every set, row in rows { is_right_row(course, ways, rows[..set], row) }
}

// Whether `row` is right for the set that comes after those of `earlier`.
spec fn is_right_row(course: Course, ways: [List<Way>], earlier: [Row], row: Row) -> Bool {
  set = earlier.size
  if not (are_quickest(course, ways) and set < set_count(course)) { return false }
  is_settled(course, set, row) and every place in 0..course.names.size {
    0 <= row[place] <= (size_of(set) + 1) * max_number
      and if set == nothing_punched {
        row[place] == ways[course.start][place].seconds
      } else {
        is_reached(course, earlier, place, row[place])
          and if place < course.values.size and has(set, place) {
            row[place] <= earlier[without(set, place)][place]
          }
      }
  }
}

// No time would improve by one more leg, from a place that's free to pass.
spec fn is_settled(course: Course, punched: ControlSet, row: Row) -> Bool {
  every via in 0..course.names.size {
    every place in 0..course.names.size {
      if can_pass(course, punched, via) { row[place] <= row[via] + leg_time(course, via, place) }
    }
  }
}

// Whether a runner can be at the place in this time, with the set that comes after those of
// `earlier`, by some way on from the last of its controls.
spec fn is_reached(course: Course, earlier: [Row], place: Int, seconds: Int) -> Bool {
  set = earlier.size
  set < set_count(course) and any last in 0..course.values.size {
    has(set, last)
      and can_run(course, set, last, place, seconds - earlier[without(set, last)][last])
  }
}

// Each time in the row can really be run, though it may not be the least.
spec fn are_reached(course: Course, earlier: [Row], row: Row) -> Bool {
  every place in 0..course.names.size {
    0 <= row[place] <= max_places * max_number and is_reached(course, earlier, place, row[place])
  }
}

// Whether `seconds` is the least time to the place for the set that comes after those of `earlier`,
// if one of the first `count` controls is the last that's visited, and one of `ways` leads on.
spec fn is_least(ways: [List<Way>], earlier: [Row], place: Int, count: Int, seconds: Int) -> Bool {
  set = earlier.size
  if not (set < 1 << max_controls and 0 <= place < max_places and count <= max_controls) {
    return false
  }

  if not (count <= ways.size and every row in ways { place < row.size }) { return false }
  every last in 0..count {
    if has(set, last) {
      seconds <= earlier[without(set, last)][last] + ways[last][place].seconds
    }
  }
    and any last in 0..count {
      has(set, last) and seconds == earlier[without(set, last)][last] + ways[last][place].seconds
    }
}

pub fn Timetable.new(course: Course) -> Timetable {
  claim result.course == course

  ways = quickest_ways(course)
  var rows = List<Row>()
  rows.reserve(set_count(course))
  rows.push(first_row(ways[course.start]))
  for set in 1..set_count(course) { rows.push(next_row(course, ways, rows, set)) }

  Timetable { course, ways, rows }
}

// With no controls to visit, the runner goes straight from the start.
fn first_row(from_start: [Way]) -> Row {
  var row: Row = [0; max_places]
  for place, way in from_start { row[place] = way.seconds }
  row
}

fn next_row(course: Course, ways: [List<Way>], rows: [Row], set: ControlSet) -> Row {
  proved require are_quickest(course, ways), 0 < set < set_count(course), rows.size == set
  proved require are_right_rows(course, ways, rows)
  claim is_right_row(course, ways, rows, result)

  var row = row_by_ways(course, ways, rows, set)
  shorten_past_punched(course, ways, rows, set, edit row)
  row
}

// Tries each control of the set as the last, and goes on from it by one of `ways`. Those are for a
// runner who has punched nothing, so they miss any shortcut past a control that takes time to
// punch.
fn row_by_ways(course: Course, ways: [List<Way>], rows: [Row], set: ControlSet) -> Row {
  proved require are_quickest(course, ways), 0 < set < set_count(course), rows.size == set
  proved require are_right_rows(course, ways, rows)
  claim are_reached(course, rows, result) and is_settled(course, nothing_punched, result)
  claim every place in 0..course.names.size {
    is_least(ways, rows, place, course.values.size, result[place])
      and result[place] <= (size_of(set) + 1) * max_number
  }

  var row: Row = [Int.max_value(); max_places]
  for last in 0..course.values.size {
    invariant every place in 0..course.names.size {
      if any c in 0..last { has(set, c) } {
        is_least(ways, rows, place, last, row[place])
          and 0 <= row[place] <= (size_of(set) + 1) * max_number
      } else {
        row[place] == Int.max_value()
      }
    }

    if not has(set, last) { continue }
    others = without(set, last)
    prove 0 <= rows[others][last] <= size_of(set) * max_number
    lower_to(edit row, rows[others][last], ways[last])
  }

  proof least_is_reached(course, ways, rows, row)
  row
}

proof fn least_is_reached(course: Course, ways: [List<Way>], earlier: [Row], row: Row) {
  require are_quickest(course, ways), earlier.size < set_count(course)
  require every place in 0..course.names.size {
    0 <= row[place] <= max_places * max_number
      and is_least(ways, earlier, place, course.values.size, row[place])
  }

  claim are_reached(course, earlier, row) and is_settled(course, nothing_punched, row)

  prove every last in 0..course.values.size {
    every place in 0..course.names.size {
      can_run(course, earlier.size, last, place, ways[last][place].seconds)
    }
  } by {
    can_run_way(course, earlier.size, last, place, ways[last][place])
  }
}

// Lowers each time to that of a runner who is at a control after `reached`, and takes its way
// there.
fn lower_to(edit row: Row, reached: Int, onward: [Way]) {
  require onward.size <= max_places
  claim every place, way in onward { row[place] == min((old row)[place], reached + way.seconds) }
  claim every place in onward.size..max_places { row[place] == (old row)[place] }

  for place, way in onward { row[place] = min(row[place], reached + way.seconds) }
}

// The least time from the start to the finish for a runner who punches just this set.
pub fn Timetable.least_time(self, set: ControlSet) -> Int {
  require set < set_count(@course)

  @rows[set][@course.finish] + total_punching(@course, set)
}
