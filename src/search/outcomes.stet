// Compares the outcomes of all the sets of controls.
import ./control_sets { ControlSet, has, set_count, total_value, visited_by }
import ../course { Course, max_best_seconds }
import ../race {
  finish_time, is_as_good, is_best, is_route, net_score, ties, wins_every_tie, wins_tie,
}
import ../scoring { penalty }
import ./timetable { Timetable }

// A set of controls is best run as quickly as possible, so it's enough to compare the quickest
// route for each set.
pub fn route_of_best_set(course: Course) -> List<Int> {
  claim is_best(course, result)
  claim if course.values.all(value => value > 0) { wins_every_tie(course, result) }
  claim finish_time(course, result) <= max_best_seconds

  times = Timetable.new(course)
  set = best_set(times)
  route = times.route(set)
  proof control_sets.scores_at_least(course, route, set)
  prove every other: List<Int> {
    if is_route(course, other) { is_as_good(course, route, other) }
  } by {
    never_beats_its_set(times, other)

    // The other route's set was among those compared.
    prove not outcome(times, visited_by(other, course.values.size)).beats(outcome(times, set))
  }

  prove every other: List<Int> {
    if course.values.all(value => value > 0)
        and is_route(course, other)
        and ties(course, route, other) {
      wins_tie(course, route, other)
    }
  } by {
    lowest_set_wins(times, set, route, other)
  }

  route
}

spec fn is_first_best(times: Timetable, best: ControlSet) -> Bool {
  best < set_count(times.course)
    and every set in 0..set_count(times.course) {
      not outcome(times, set).beats(outcome(times, best))
    }
    and every set in 0..best { outcome(times, best).beats(outcome(times, set)) }
}

// A full tie goes to the set with the lowest number.
fn best_set(times: Timetable) -> ControlSet {
  claim is_first_best(times, result)

  var best = outcome(times, 0)
  for set in 1..set_count(times.course) {
    invariant best.set < set and best == outcome(times, best.set)
    invariant every earlier in 0..set { not outcome(times, earlier).beats(best) }

    other = outcome(times, set)
    if other.beats(best) { best = other }
  }

  best.set
}

data Outcome { set: ControlSet, net: Int, seconds: Int }

fn outcome(times: Timetable, set: ControlSet) -> Outcome {
  require set < set_count(times.course)

  seconds = times.least_time(set)
  Outcome { set, net: total_value(times.course, set) - penalty(times.course, seconds), seconds }
}

fn Outcome.beats(self, other: Outcome) -> Bool {
  @net > other.net or (@net == other.net and @seconds < other.seconds)
}

proof fn lowest_set_wins(times: Timetable, set: ControlSet, route: [Int], other: [Int]) {
  spec course = times.course

  require every value in course.values { value > 0 }
  require is_first_best(times, set), control_sets.visits_all(route, set)
  require is_route(course, route), finish_time(course, route) == times.least_time(set)
  require is_route(course, other), ties(course, route, other)

  claim wins_tie(course, route, other)

  // The route passes no control outside its set, or it would beat the best outcome.
  never_beats_its_set(times, route)
  control_sets.scores_at_least(course, route, set)
  prove every control in 0..course.values.size { route.has(control) == has(set, control) } by {
    if route.has(control) and not has(set, control) {
      control_sets.extra_control_scores_more(course, route, set, control)
    }
  }

  visited = visited_by(other, course.values.size)
  never_beats_its_set(times, other)

  // The other route's set is as good as the best, so it can't come before it.
  prove set <= visited
  prove every control in 0..course.values.size {
    race.is_matched(course, route, other, control)
  } by {
    if route.has(control) and not other.has(control) {
      control_sets.higher_has_later(set, visited, control)
    }
  }
}

// A route is no better than the outcome of the set that it visits.
proof fn never_beats_its_set(times: Timetable, stops: [Int]) {
  spec course = times.course
  spec visited = visited_by(stops, course.values.size)

  require is_route(course, stops)

  claim net_score(course, stops) <= outcome(times, visited).net
  claim finish_time(course, stops) >= outcome(times, visited).seconds

  // The route scores just what its set is worth.
  control_sets.scores_what_it_visits(course, stops)
  times.is_unbeaten(visited, stops)

  // The points are the same, and the route is no quicker, so its penalty is no smaller.
  race.later_is_never_cheaper(course, times.least_time(visited), finish_time(course, stops))
}
