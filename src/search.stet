// Chooses the best route. Begin at best_route, the only way into the search. Its claims are in the
// terms of race.stet, which has the rules of the race.
//
// A route's points and punches depend only on which controls it visits. So the search finds the
// quickest route for every set of controls, and takes the set that nets the most. Each of these
// modules in search/ builds on the one before:
//
// 1. ways finds the quickest way between two places, which may pass others.
// 2. timetable joins ways into the least time for each set, and can trace a set's route. Nearly all
//    of the time and memory go here.
// 3. outcomes turns each set's time into a net score, and takes the route of the best set.
// 4. closed_controls does that for a smaller course, in which some controls are closed and only
//    those that score are in the sets.
//
// This file asks closed_controls for a best route, and asks again where a control that's worth 0
// could decide a tie. Last, detours drops any stretch of the route that gains nothing.
// control_sets has the sets themselves.
import ./search/closed_controls { avoids, best_avoiding, wins_open_ties }
import ./course { Course, max_best_seconds }
import ./search/detours
import ./race { finish_time, is_best, is_route, needs_every_stop, ties, wins_every_tie }
import ./scoring

// Returns the route with the highest net score, and the quickest of those.
pub fn best_route(course: Course) -> List<Int> {
  claim is_best(course, result)
  claim wins_every_tie(course, result)
  claim needs_every_stop(course, result)
  claim finish_time(course, result) <= max_best_seconds
  claim terminates
  claim never panics except ["deep recursion"]

  detours.drop_needless(course, without_later_controls(course))
}

// Goes through the controls from the last, and closes each that a best route can do without. The
// search has already decided that for those that score. But a way may pass one that's worth 0
// without changing any outcome, so that takes another search, which is smaller than a full one.
fn without_later_controls(course: Course) -> List<Int> {
  claim is_best(course, result) and wins_every_tie(course, result)
  claim finish_time(course, result) <= max_best_seconds

  var closed = List<Int>(), route = best_avoiding(course, closed)
  for control in reverse 0..course.values.size {
    invariant every later in closed { control <= later < course.values.size }
    invariant is_best(course, route) and finish_time(course, route) <= max_best_seconds
    invariant avoids(route, closed) and wins_open_ties(course, route, closed)
    invariant every later in control..course.values.size {
      closed.has(later) or (route.has(later) and is_needed(course, route, closed, later))
    }

    proof settled_by_the_search(course, route, closed, control)
    if course.values[control] == 0 and route.has(control) {
      other = best_avoiding(course, copy closed + [control])
      if scoring.is_tie(course, route, other) { route = other }
    }

    if not route.has(control) { closed.push(control) }
  }

  route
}

// Any route that ties with this one visits the control, or else a closed one that's listed later.
spec fn is_needed(course: Course, route: [Int], closed: [Int], control: Int) -> Bool {
  every other: List<Int> {
    if is_route(course, other) and ties(course, route, other) {
      other.has(control) or any later in closed { later > control and other.has(later) }
    }
  }
}

proof fn settled_by_the_search(course: Course, route: [Int], closed: [Int], control: Int) {
  require course.is_control(control), wins_open_ties(course, route, closed)
  require every later in closed { later > control }
  require every later in control + 1..course.values.size { closed.has(later) or route.has(later) }
  claim if course.values[control] > 0 and route.has(control) {
    is_needed(course, route, closed, control)
  }

  prove every other: List<Int> {
    if course.values[control] > 0
        and is_route(course, other)
        and ties(course, route, other)
        and avoids(other, closed) {
      race.is_matched(course, route, other, control)
    }
  }
}
