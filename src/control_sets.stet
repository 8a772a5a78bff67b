// A set of controls is a number, whose bit c is 1 if it has control c. So the sets of n controls
// are the numbers below 2^n, and each comes after all of its subsets.
import ./course { Course, max_controls }

pub type ControlSet = Int where 0 <= it < 1 << max_controls
pub type Control = Int where 0 <= it < max_controls

pub fn set_count(course: Course) -> Int { 1 << course.values.size }

pub fn has(set: ControlSet, control: Control) -> Bool { ((set >> control) & 1) == 1 }

pub spec fn size_of(set: ControlSet) -> Int {
  claim 0 <= result <= max_controls

  set.count_ones()
}

pub fn without(set: ControlSet, control: Control) -> ControlSet {
  claim result <= set
  claim if has(set, control) { result < set and size_of(result) == size_of(set) - 1 }
  claim every other in 0..max_controls {
    has(result, other) == (has(set, other) and other != control)
  }

  set & ~(1 << control)
}

pub spec fn visits_all(stops: [Int], set: ControlSet) -> Bool {
  every control in 0..max_controls {
    if has(set, control) { stops.has(control) }
  }
}

pub proof fn has_a_control(course: Course, set: ControlSet) {
  require 0 < set < set_count(course)
  claim any control in 0..course.values.size { has(set, control) }
}

pub fn total_value(course: Course, set: ControlSet) -> Int {
  var total = 0
  for control, value in course.values {
    if has(set, control) { total += value }
  }

  total
}

expect has(0b101, 2) and not has(0b101, 1)
expect without(0b101, 2) == 0b001
