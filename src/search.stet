// Chooses the best route.
import ./control_sets { ControlSet, set_count, total_value }
import ./course { Course }
import ./scoring { penalty }
import ./timetable { Timetable }

// Returns the route with the highest net score, and the quickest of those. A set of controls is
// best run as quickly as possible, so it's enough to compare the quickest route for each set.
pub fn best_route(course: Course) -> List<Int> {
  times = Timetable.new(course)
  var best = outcome(course, times, 0)
  for set in 1..set_count(course) {
    other = outcome(course, times, set)
    if other.beats(best) { best = other }
  }

  times.route(best.set)
}

data Outcome { set: ControlSet, net: Int, seconds: Int }

fn outcome(course: Course, times: Timetable, set: ControlSet) -> Outcome {
  seconds = times.least_time(set)
  Outcome { set, net: total_value(course, set) - penalty(course, seconds), seconds }
}

fn Outcome.beats(self, other: Outcome) -> Bool {
  @net > other.net or (@net == other.net and @seconds < other.seconds)
}
