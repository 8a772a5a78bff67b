// Compares the outcomes of all the sets of controls.
import ./control_sets { ControlSet, has, set_count, total_value, visited_by }
import ../course { Course, max_best_seconds }
import ../race {
  finish_time, is_as_good, is_best, is_route, net_score, ties, wins_every_tie, wins_tie,
}
import ../scoring { penalty }
import ./timetable { Timetable }

// A set of controls is best run as quickly as possible, so it's enough to compare the quickest
// route for each set.
pub fn route_of_best_set(course: Course) -> List<Int> {
  claim is_best(course, result)
  claim if course.values.all(value => value > 0) { wins_every_tie(course, result) }
  claim finish_time(course, result) <= max_best_seconds

  timetable = Timetable.new(course)
  set = best_set(timetable)
  route = timetable.route(set)
  proof control_sets.scores_at_least(course, route, set)
  prove every other: List<Int> {
    if is_route(course, other) { is_as_good(course, route, other) }
  } by {
    never_beats_its_set(timetable, other)

    // The other route's set was among those compared.
    prove not outcome(timetable, visited_by(other, course.values.size))
      .beats(outcome(timetable, set))
  }

  prove every other: List<Int> {
    if course.values.all(value => value > 0)
        and is_route(course, other)
        and ties(course, route, other) {
      wins_tie(course, route, other)
    }
  } by {
    lowest_set_wins(timetable, set, route, other)
  }

  route
}

spec fn is_first_best(timetable: Timetable, best: ControlSet) -> Bool {
  best < set_count(timetable.course)
    and every set in 0..set_count(timetable.course) {
      not outcome(timetable, set).beats(outcome(timetable, best))
    }
    and every set in 0..best { outcome(timetable, best).beats(outcome(timetable, set)) }
}

// A full tie goes to the set with the lowest number.
fn best_set(timetable: Timetable) -> ControlSet {
  claim is_first_best(timetable, result)

  var best = outcome(timetable, 0)
  for set in 1..set_count(timetable.course) {
    invariant best.set < set and best == outcome(timetable, best.set)
    invariant every earlier in 0..set { not outcome(timetable, earlier).beats(best) }

    other = outcome(timetable, set)
    if other.beats(best) { best = other }
  }

  best.set
}

data Outcome { set: ControlSet, net: Int, seconds: Int }

fn outcome(timetable: Timetable, set: ControlSet) -> Outcome {
  require set < set_count(timetable.course)

  seconds = timetable.least_time(set)
  Outcome {
    set,
    net: total_value(timetable.course, set) - penalty(timetable.course, seconds),
    seconds,
  }
}

fn Outcome.beats(self, other: Outcome) -> Bool {
  @net > other.net or (@net == other.net and @seconds < other.seconds)
}

proof fn lowest_set_wins(timetable: Timetable, set: ControlSet, route: [Int], other: [Int]) {
  spec course = timetable.course

  require every value in course.values { value > 0 }
  require is_first_best(timetable, set), control_sets.visits_all(route, set)
  require is_route(course, route), finish_time(course, route) == timetable.least_time(set)
  require is_route(course, other), ties(course, route, other)

  claim wins_tie(course, route, other)

  // The route passes no control outside its set, or it would beat the best outcome.
  never_beats_its_set(timetable, route)
  control_sets.scores_at_least(course, route, set)
  prove every control in 0..course.values.size { route.has(control) == has(set, control) } by {
    if route.has(control) and not has(set, control) {
      control_sets.extra_control_scores_more(course, route, set, control)
    }
  }

  visited = visited_by(other, course.values.size)
  never_beats_its_set(timetable, other)

  // The other route's set is as good as the best, so it can't come before it.
  prove set <= visited
  prove every control in 0..course.values.size {
    race.is_matched(course, route, other, control)
  } by {
    if route.has(control) and not other.has(control) {
      control_sets.higher_has_later(set, visited, control)
    }
  }
}

// A route is no better than the outcome of the set that it visits.
proof fn never_beats_its_set(timetable: Timetable, stops: [Int]) {
  spec course = timetable.course
  spec visited = visited_by(stops, course.values.size)

  require is_route(course, stops)

  claim net_score(course, stops) <= outcome(timetable, visited).net
  claim finish_time(course, stops) >= outcome(timetable, visited).seconds

  // The route scores just what its set is worth.
  control_sets.scores_what_it_visits(course, stops)
  timetable.is_unbeaten(visited, stops)

  // The points are the same, and the route is no quicker, so its penalty is no smaller.
  race.later_is_never_cheaper(course, timetable.least_time(visited), finish_time(course, stops))
}
