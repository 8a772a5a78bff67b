// A set of controls is a number, whose bit c is 1 if it has control c. So the sets of n controls
// are the numbers below 2^n, and each comes after all of its subsets.
import ../course { Course, max_controls, max_number }
import ../race { points_of, punching_time }

pub type ControlSet = Int where 0 <= it < 1 << max_controls
pub type ControlNumber = Int where 0 <= it < max_controls

pub fn set_count(course: Course) -> Int { 1 << course.values.size }

pub fn has(set: ControlSet, control: ControlNumber) -> Bool { ((set >> control) & 1) == 1 }

pub spec fn size_of(set: ControlSet) -> Int {
  claim 0 <= result <= max_controls

  set.count_ones()
}

pub fn without(set: ControlSet, control: ControlNumber) -> ControlSet {
  claim result <= set
  claim if has(set, control) { result < set and size_of(result) == size_of(set) - 1 }
  claim every other in 0..max_controls {
    has(result, other) == (has(set, other) and other != control)
  }

  set & ~(1 << control)
}

pub spec fn visits_all(stops: [Int], set: ControlSet) -> Bool {
  every control in 0..max_controls {
    if has(set, control) { stops.has(control) }
  }
}

pub spec fn value_of(course: Course, set: ControlSet) -> Int {
  range_list(0, course.values.size)
    .sum(control => if has(set, control) { course.values[control] } else { 0 })
}

pub fn total_value(course: Course, set: ControlSet) -> Int {
  claim result == value_of(course, set)

  var total = 0
  for control, value in course.values {
    if has(set, control) { total += value }
  }

  total
}

pub spec fn punching_of(course: Course, set: ControlSet) -> Int {
  range_list(0, course.values.size)
    .sum(control => if has(set, control) { course.punch_at(control) } else { 0 })
}

pub fn total_punching(course: Course, set: ControlSet) -> Int {
  claim result == punching_of(course, set)
  claim 0 <= result <= max_controls * max_number

  // This runs for every set, so it's worth skipping the loop.
  if not course.punch_takes_time() { return 0 }

  var total = 0
  for control in 0..course.values.size {
    if has(set, control) { total += course.punch_at(control) }
  }

  total
}

// The set of those of the first `count` controls that are among the stops.
pub spec fn visited_by(stops: [Int], count: Int) -> ControlSet {
  require 0 <= count <= max_controls
  claim result < 1 << count
  claim every control in 0..max_controls {
    has(result, control) == (control < count and stops.has(control))
  }

  if count == 0 { return 0 }
  lower = visited_by(stops, count - 1)
  if stops.has(count - 1) { lower | (1 << (count - 1)) } else { lower }
}

pub proof fn scores_at_least(course: Course, stops: [Int], set: ControlSet) {
  require visits_all(stops, set)
  claim points_of(course, stops) >= value_of(course, set)
}

pub proof fn scores_what_it_visits(course: Course, stops: [Int]) {
  claim points_of(course, stops) == value_of(course, visited_by(stops, course.values.size))
}

pub proof fn punches_its_set(course: Course, stops: [Int], set: ControlSet) {
  require every control in 0..course.values.size {
    course.punch_at(control) == 0 or stops.has(control) == has(set, control)
  }

  claim punching_time(course, stops) == punching_of(course, set)
}

pub proof fn extra_control_scores_more(
  course: Course,
  stops: [Int],
  set: ControlSet,
  extra: ControlNumber,
) {
  require visits_all(stops, set), stops.has(extra), not has(set, extra), extra < course.values.size
  claim points_of(course, stops) >= value_of(course, set) + course.values[extra]

  others = stops.filter(stop => stop != extra)
  scores_at_least(course, others, set)
  race.one_more_stop(course, others, extra)
  prove points_of(course, stops) == points_of(course, others + [extra])
}

// Of two sets, the one with the higher number has the last control on which they differ.
pub proof fn higher_has_later(lower: ControlSet, higher: ControlSet, control: ControlNumber) {
  require lower <= higher, has(lower, control), not has(higher, control)
  claim any later in control + 1..max_controls { has(higher, later) and not has(lower, later) }
}

expect has(0b101, 2) and not has(0b101, 1)
expect without(0b101, 2) == 0b001
