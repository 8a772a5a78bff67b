// The rules of the race, as definitions for claims to use. None of this is built into the program.
//
// A route is the list of places where the runner arrives, in order, so it leaves out the place that
// it sets off from. It may hold any place any number of times.
import ./course { Course }

pub spec fn end_of(origin: Int, stops: [Int]) -> Int { stops.last() else origin }

pub spec fn are_places(course: Course, stops: [Int]) -> Bool {
  every stop in stops { 0 <= stop < course.names.size }
}

pub spec fn leads(course: Course, origin: Int, stops: [Int], destination: Int) -> Bool {
  are_places(course, stops) and end_of(origin, stops) == destination
}

pub spec fn is_route(course: Course, stops: [Int]) -> Bool {
  leads(course, course.start, stops, course.finish)
}

pub spec fn leg_time(course: Course, origin: Int, destination: Int) -> Int {
  claim result >= 0

  if 0 <= origin < course.names.size and 0 <= destination < course.names.size {
    course.legs[origin][destination].seconds
  } else {
    0
  }
}

pub spec fn running_time(course: Course, origin: Int, stops: [Int]) -> Int {
  claim result >= 0

  last = stops.last() else return 0
  earlier = stops[..stops.size - 1]
  running_time(course, origin, earlier) + leg_time(course, end_of(origin, earlier), last)
}

pub spec fn one_punch(course: Course) -> Int { course.punch else 0 }

// One punch for each control on the route that's worth more than 0, however often it's passed.
pub spec fn punching_time(course: Course, stops: [Int]) -> Int {
  range_list(0, course.values.size).sum(control => {
    if stops.has(control) and course.values[control] > 0 { one_punch(course) } else { 0 }
  })
}

pub spec fn finish_time(course: Course, stops: [Int]) -> Int {
  running_time(course, course.start, stops) + punching_time(course, stops)
}

// The sum is over the controls and not over the stops, so no control can count twice.
pub spec fn points_of(course: Course, stops: [Int]) -> Int {
  range_list(0, course.values.size).sum(control => {
    if stops.has(control) { course.values[control] } else { 0 }
  })
}

pub spec fn penalty_at(course: Course, seconds: Int) -> Int {
  if seconds <= course.limit { return 0 }
  (seconds - course.limit).ceil_div(60) * course.penalty_per_minute
}

pub spec fn net_score(course: Course, stops: [Int]) -> Int {
  points_of(course, stops) - penalty_at(course, finish_time(course, stops))
}

// The other route doesn't score more, and if it scores the same it isn't quicker.
pub spec fn is_as_good(course: Course, stops: [Int], other: [Int]) -> Bool {
  net_score(course, stops) > net_score(course, other)
    or (net_score(course, stops) == net_score(course, other)
      and finish_time(course, stops) <= finish_time(course, other))
}

pub spec fn ties(course: Course, stops: [Int], other: [Int]) -> Bool {
  net_score(course, stops) == net_score(course, other)
    and finish_time(course, stops) == finish_time(course, other)
}

pub spec fn is_best(course: Course, stops: [Int]) -> Bool {
  is_route(course, stops) and every other: List<Int> {
    if is_route(course, other) { is_as_good(course, stops, other) }
  }
}

pub spec fn wins_every_tie(course: Course, stops: [Int]) -> Bool {
  every other: List<Int> {
    if is_route(course, other) and ties(course, stops, other) { wins_tie(course, stops, other) }
  }
}

// Of the controls that only one of the routes visits, the last to be listed is on the other route.
pub spec fn wins_tie(course: Course, stops: [Int], other: [Int]) -> Bool {
  every control in 0..course.values.size { is_matched(course, stops, other, control) }
}

// If the route visits this control, so does the other, or else a later one that the route doesn't.
pub spec fn is_matched(course: Course, stops: [Int], other: [Int], control: Int) -> Bool {
  not stops.has(control)
    or other.has(control)
    or any later in control + 1..course.values.size { other.has(later) and not stops.has(later) }
}

// Leaving out any stretch of the route, for the direct leg, would lose points or time.
pub spec fn needs_every_stop(course: Course, stops: [Int]) -> Bool {
  every first in 0..stops.size {
    every end in first + 1..stops.size + 1 { not can_skip(course, stops, first, end) }
  }
}

pub spec fn can_skip(course: Course, stops: [Int], first: Int, end: Int) -> Bool {
  if not (0 <= first < end <= stops.size) { return false }
  shorter = stops[..first] + stops[end..]
  is_route(course, shorter) and ties(course, stops, shorter)
}

pub proof fn later_is_never_cheaper(course: Course, sooner: Int, later: Int) {
  require sooner <= later
  claim penalty_at(course, sooner) <= penalty_at(course, later)
}

pub proof fn one_more_stop(course: Course, stops: [Int], place: Int) {
  spec is_new_control = 0 <= place < course.values.size and not stops.has(place)
  claim points_of(course, stops + [place])
    == points_of(course, stops) + if is_new_control { course.values[place] } else { 0 }

  if is_new_control {
    sum_differs_at(
      range_list(0, course.values.size),
      place,
      control => if (stops + [place]).has(control) { course.values[control] } else { 0 },
      control => if stops.has(control) { course.values[control] } else { 0 },
    )
  }
}

pub proof fn one_more_punch(course: Course, stops: [Int], place: Int) {
  claim punching_time(course, stops + [place])
    == punching_time(course, stops) + if stops.has(place) { 0 } else { course.punch_at(place) }

  if course.is_control(place) and not stops.has(place) {
    sum_differs_at(
      range_list(0, course.values.size),
      place,
      control => if (stops + [place]).has(control) and course.values[control] > 0 {
        one_punch(course)
      } else {
        0
      },
      control => if stops.has(control) and course.values[control] > 0 {
        one_punch(course)
      } else {
        0
      },
    )
  }
}

pub proof fn fewer_punches(course: Course, stops: [Int], fewer: [Int]) {
  require every stop in fewer { stops.has(stop) }
  claim 0 <= punching_time(course, fewer) <= punching_time(course, stops)
}

// Running one way and then another takes the time of both.
pub proof fn times_add_up(course: Course, origin: Int, first: [Int], second: [Int]) {
  claim running_time(course, origin, first + second)
    == running_time(course, origin, first) + running_time(course, end_of(origin, first), second)

  if second.size > 0 {
    times_add_up(course, origin, first, second[..second.size - 1])
  }
}
