// Chooses the best route.
import ./control_sets { ControlSet, set_count, total_value, value_of, visited_by }
import ./course { Course, max_best_seconds }
import ./detours
import ./race { finish_time, is_as_good, is_route, net_score, penalty_at }
import ./scoring { penalty }
import ./timetable { Timetable }

// Returns the route with the highest net score, and the quickest of those. A set of controls is
// best run as quickly as possible, so it's enough to compare the quickest route for each set.
pub fn best_route(course: Course) -> List<Int> {
  claim is_route(course, result)
  claim every other: List<Int> {
    if is_route(course, other) { is_as_good(course, result, other) }
  }

  claim race.needs_every_stop(course, result)
  claim finish_time(course, result) <= max_best_seconds
  claim terminates
  claim never panics except ["deep recursion"]

  times = Timetable.new(course)
  set = best_set(times)
  route = times.route(set)
  proof control_sets.scores_at_least(course, route, set)
  prove every other: List<Int> {
    if is_route(course, other) { is_as_good(course, route, other) }
  } by {
    visited = visited_by(other, course.values.size)
    control_sets.scores_what_it_visits(course, other)
    times.is_unbeaten(visited, other)
    race.later_is_never_cheaper(course, times.least_time(visited), finish_time(course, other))

    // The other route is no better than its own set's outcome, which was among those compared.
    prove not outcome(times, visited).beats(outcome(times, set))
  }

  detours.drop_needless(course, route)
}

// A full tie goes to the set with the lowest number.
fn best_set(times: Timetable) -> ControlSet {
  claim result < set_count(times.course)
  claim every set in 0..set_count(times.course) {
    not outcome(times, set).beats(outcome(times, result))
  }

  var best = outcome(times, 0)
  for set in 1..set_count(times.course) {
    invariant best.set < set and best == outcome(times, best.set)
    invariant every earlier in 0..set { not outcome(times, earlier).beats(best) }

    other = outcome(times, set)
    if other.beats(best) { best = other }
  }

  best.set
}

data Outcome { set: ControlSet, net: Int, seconds: Int }

fn outcome(times: Timetable, set: ControlSet) -> Outcome {
  require set < set_count(times.course)

  seconds = times.least_time(set)
  Outcome { set, net: total_value(times.course, set) - penalty(times.course, seconds), seconds }
}

fn Outcome.beats(self, other: Outcome) -> Bool {
  @net > other.net or (@net == other.net and @seconds < other.seconds)
}
