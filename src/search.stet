// Chooses the best route.
import ./course { Course, max_best_seconds }
import ./detours
import ./outcomes
import ./race { finish_time, is_best, needs_every_stop, wins_every_tie }

// Returns the route with the highest net score, and the quickest of those.
pub fn best_route(course: Course) -> List<Int> {
  claim is_best(course, result)
  claim if course.values.all(value => value > 0) { wins_every_tie(course, result) }
  claim needs_every_stop(course, result)
  claim finish_time(course, result) <= max_best_seconds
  claim terminates
  claim never panics except ["deep recursion"]

  detours.drop_needless(course, outcomes.route_of_best_set(course))
}
