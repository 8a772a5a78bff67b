// Takes the direct leg wherever a route's detour gains nothing. Each way between two places already
// does, but a route that's joined from ways may go back to a control that it has passed.
import ../course { Course, max_best_seconds, max_number }
import ../race { can_skip, end_of, finish_time, is_route, needs_every_stop, running_time, ties }
import ../scoring

pub fn drop_needless(course: Course, stops: [Int]) -> List<Int> {
  proved require is_route(course, stops), finish_time(course, stops) <= max_best_seconds
  claim is_route(course, result) and ties(course, result, stops)
  claim every stop in result { stops.has(stop) }
  claim needs_every_stop(course, result)

  var route = copy stops
  while needless_stretch(course, route) is some((first, end)) {
    decreases route.size

    route = route[..first] + route[end..]
  }

  route
}

fn needless_stretch(course: Course, stops: [Int]) -> (Int, Int)? {
  proved require is_route(course, stops), finish_time(course, stops) <= max_best_seconds
  claim if result is some((first, end)) {
    can_skip(course, stops, first, end)
  } else {
    needs_every_stop(course, stops)
  }

  for first in 0..stops.size {
    for end in first + 1..stops.size + 1 {
      if is_needless(course, stops, first, end) { return (first, end) }
    }
  }

  none
}

fn is_needless(course: Course, stops: [Int], first: Int, end: Int) -> Bool {
  proved require is_route(course, stops), finish_time(course, stops) <= max_best_seconds
  proved require 0 <= first < end <= stops.size
  claim result == can_skip(course, stops, first, end)

  proof skipping_adds_one_leg(course, stops, first, end)
  shorter = stops[..first] + stops[end..]
  (shorter.last() else course.start) == course.finish and scoring.is_tie(course, stops, shorter)
}

proof fn skipping_adds_one_leg(course: Course, stops: [Int], first: Int, end: Int) {
  require 0 <= first < end <= stops.size
  claim finish_time(course, stops[..first] + stops[end..])
    <= finish_time(course, stops) + max_number

  race.fewer_punches(course, stops, stops[..first] + stops[end..])

  // The shorter route is the first stretch and then the last.
  race.times_add_up(course, course.start, stops[..first], stops[end..])

  // The whole route has the skipped stretch between them.
  race.times_add_up(course, course.start, stops[..end], stops[end..])
  race.times_add_up(course, course.start, stops[..first], stops[first..end])

  // So the two only set off on the last stretch from different places.
  only_first_leg_differs(
    course,
    end_of(course.start, stops[..first]),
    end_of(course.start, stops[..end]),
    stops[end..],
  )
}

proof fn only_first_leg_differs(course: Course, origin: Int, other_origin: Int, stops: [Int]) {
  claim running_time(course, origin, stops)
    <= running_time(course, other_origin, stops) + max_number

  if stops.size > 1 {
    only_first_leg_differs(course, origin, other_origin, stops[..stops.size - 1])
  }
}
