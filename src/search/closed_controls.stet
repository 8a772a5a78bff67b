// Finds the best route when some controls are closed, by searching a smaller course. That has only
// the open places, and a control that's worth 0 is a plain place in it. Each control that's closed
// or worth 0 halves the search.
import ../course { Course, Leg, max_best_seconds, max_controls, max_places }
import ./outcomes
import ../race {
  are_places, finish_time, is_as_good, is_matched, is_route, net_score, points_of, punching_time,
  ties,
}

pub spec fn avoids(stops: [Int], closed: [Int]) -> Bool {
  every stop in stops { not closed.has(stop) }
}

// The tie rule, for the controls that score, among the routes that are left.
pub spec fn wins_open_ties(course: Course, stops: [Int], closed: [Int]) -> Bool {
  every other: List<Int> {
    if is_route(course, other) and avoids(other, closed) and ties(course, stops, other) {
      wins_on_scoring(course, stops, other)
    }
  }
}

pub spec fn wins_on_scoring(course: Course, stops: [Int], other: [Int]) -> Bool {
  every control in 0..course.values.size {
    if course.worth(control) > 0 { is_matched(course, stops, other, control) }
  }
}

pub fn best_avoiding(course: Course, closed: [Int]) -> List<Int> {
  proved require every control in closed { course.is_control(control) }
  claim is_route(course, result) and avoids(result, closed)
  claim every other: List<Int> {
    if is_route(course, other) and avoids(other, closed) { is_as_good(course, result, other) }
  }

  claim wins_open_ties(course, result, closed)
  claim finish_time(course, result) <= max_best_seconds

  smaller = smaller_course(course, closed)
  stops = outcomes.route_of_best_set(smaller.course)
  route = smaller.on_whole(stops)
  proof same_result(course, smaller, stops, route)
  prove every other: List<Int> {
    if is_route(course, other) and avoids(other, closed) {
      is_as_good(course, route, other)
        and if ties(course, route, other) { wins_on_scoring(course, route, other) }
    }
  } by {
    other_stops = other.map(place => smaller.places.find(place) else 0)
    same_result(course, smaller, other_stops, other)
    if ties(course, route, other) {
      same_winner(course, smaller, stops, route, other_stops, other)
    }
  }

  route
}

// Place p of the smaller course is `places[p]` of the whole.
data SmallerCourse { course: Course, places: List<Int> }

spec fn is_smaller_course(whole: Course, smaller: SmallerCourse) -> Bool {
  places = smaller.places
  places.size == smaller.course.names.size
    and are_places(whole, places)
    and places.all_distinct(place => place)
    and places[smaller.course.start] == whole.start
    and places[smaller.course.finish] == whole.finish
    and smaller.course.limit == whole.limit
    and smaller.course.penalty_per_minute == whole.penalty_per_minute
    and smaller.course.punch == whole.punch
    and every at, place in places { smaller.course.worth(at) == whole.worth(place) }
    and every value in smaller.course.values { value > 0 }
    and every later in 0..smaller.course.values.size {
      every at in 0..later { places[at] < places[later] }
    }
    and every a in 0..places.size {
      every b in 0..places.size {
        smaller.course.legs[a][b] == whole.legs[places[a]][places[b]]
      }
    }
}

fn smaller_course(whole: Course, closed: [Int]) -> SmallerCourse {
  proved require every control in closed { whole.is_control(control) }
  claim is_smaller_course(whole, result)
  claim every place in 0..whole.names.size { result.places.has(place) != closed.has(place) }

  controls = open_places(whole, closed, is_scoring: true)
  places = controls + open_places(whole, closed, is_scoring: false)
  proof pigeonhole_in_range(controls, place => place, 0, whole.values.size)
  proof pigeonhole_in_range(places, place => place, 0, whole.names.size)
  SmallerCourse { course: cut_down(whole, places, controls.size), places }
}

// The course of just these places, whose first `control_count` are its controls.
fn cut_down(whole: Course, places: [Int], control_count: Int) -> Course {
  proved require 0 <= control_count <= min(places.size, max_controls), places.size <= max_places
  proved require every place in places { whole.is_place(place) }
  proved require places.has(whole.start), places.has(whole.finish)
  proved require every at in 0..control_count { whole.is_control(places[at]) }
  claim never panics

  Course {
    ..whole,
    names: places.map(place => whole.names[place]),
    values: places[..control_count].map(control => whole.worth(control)),
    start: position(places, whole.start),
    finish: position(places, whole.finish),
    legs: legs_among(whole, places),
  }
}

fn legs_among(whole: Course, places: [Int]) -> List<List<Leg>> {
  proved require every place in places { whole.is_place(place) }
  claim result.size == places.size and every row in result { row.size == places.size }
  claim never panics

  places.map(origin => places.map(place => whole.legs[origin][place]))
}

fn position(places: [Int], place: Int) -> Int {
  proved require places.has(place)
  claim 0 <= result < places.size and places[result] == place
  claim never panics

  places.find(place) else panic("the place is in the list")
}

fn SmallerCourse.on_whole(self, stops: [Int]) -> List<Int> {
  proved require every stop in stops { 0 <= stop < @places.size }
  claim stands_for(self, stops, result)
  claim never panics

  stops.map(stop => @places[stop])
}

fn open_places(course: Course, closed: [Int], is_scoring: Bool) -> List<Int> {
  claim are_places(course, result)
  claim every place in 0..course.names.size {
    result.has(place) == (not closed.has(place) and (course.worth(place) > 0) == is_scoring)
  }

  claim every later in 0..result.size {
    every at in 0..later { result[at] < result[later] }
  }

  var places = List<Int>()
  for place in 0..course.names.size {
    if not closed.has(place) and (course.worth(place) > 0) == is_scoring { places.push(place) }
  }

  places
}

// Whether `stops` on the smaller course is `route` on the whole.
spec fn stands_for(smaller: SmallerCourse, stops: [Int], route: [Int]) -> Bool {
  stops.size == route.size and every at, stop in stops {
    0 <= stop < smaller.places.size and route[at] == smaller.places[stop]
  }
}

proof fn same_result(whole: Course, smaller: SmallerCourse, stops: [Int], route: [Int]) {
  require is_smaller_course(whole, smaller), stands_for(smaller, stops, route)
  claim is_route(smaller.course, stops) == is_route(whole, route)
  claim punching_time(smaller.course, stops) == punching_time(whole, route)
  claim finish_time(smaller.course, stops) == finish_time(whole, route)
  claim points_of(smaller.course, stops) == points_of(whole, route)
  claim net_score(smaller.course, stops) == net_score(whole, route)

  if stops.size > 0 {
    last = stops.size - 1
    same_result(whole, smaller, stops[..last], route[..last])
    race.one_more_stop(smaller.course, stops[..last], stops[last])
    race.one_more_stop(whole, route[..last], route[last])
    race.one_more_punch(smaller.course, stops[..last], stops[last])
    race.one_more_punch(whole, route[..last], route[last])
  }
}

// The controls keep their order, so a tie goes the same way on both courses.
proof fn same_winner(
  whole: Course,
  smaller: SmallerCourse,
  stops: [Int],
  route: [Int],
  other_stops: [Int],
  other: [Int],
) {
  require is_smaller_course(whole, smaller),
    stands_for(smaller, stops, route),
    stands_for(smaller, other_stops, other)
  require race.wins_tie(smaller.course, stops, other_stops)
  claim wins_on_scoring(whole, route, other)

  prove every at, place in smaller.places {
    stops.has(at) == route.has(place) and other_stops.has(at) == other.has(place)
  }

  prove every at in 0..smaller.course.values.size {
    is_matched(whole, route, other, smaller.places[at])
  }
}
