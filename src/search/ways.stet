// Finds the quickest way from each place to each other. It isn't always the direct leg: a detour
// past a third place may avoid a cliff. A way is running time alone, so it keeps clear of any
// control where the runner would have to stop, and depends on which are already punched.
import ./control_sets { ControlSet, has }
import ../course { Course, Seconds }
import ../race { are_places, end_of, leads, leg_time, running_time }

pub data Way { stops: List<Int>, seconds: Seconds }

pub const nothing_punched: ControlSet = 0

// Whether a runner who has punched these controls loses no time at the place.
pub fn can_pass(course: Course, punched: ControlSet, place: Int) -> Bool {
  course.punch_at(place) == 0 or has(punched, place)
}

// The runner loses no time at any stop before the last.
pub spec fn is_clear(course: Course, punched: ControlSet, stops: [Int]) -> Bool {
  every at in 0..stops.size - 1 { can_pass(course, punched, stops[at]) }
}

pub spec fn is_way(
  course: Course,
  punched: ControlSet,
  origin: Int,
  destination: Int,
  way: Way,
) -> Bool {
  leads(course, origin, way.stops, destination)
    and is_clear(course, punched, way.stops)
    and way.seconds == running_time(course, origin, way.stops)
}

// There's a way to each place, and going by way of another place wouldn't be quicker.
pub spec fn are_quickest_from(
  course: Course,
  punched: ControlSet,
  origin: Int,
  ways: [Way],
) -> Bool {
  are_ways_from(course, punched, origin, ways) and every via in 0..ways.size {
    every place in 0..ways.size {
      if can_pass(course, punched, via) {
        ways[place].seconds <= ways[via].seconds + leg_time(course, via, place)
      }
    }
  }
}

pub spec fn are_quickest(course: Course, ways: [List<Way>]) -> Bool {
  ways.size == course.names.size
    and every origin, row in ways { are_quickest_from(course, nothing_punched, origin, row) }
}

// Unlike a List in code, this has no limit on its size, so any two can be joined.
spec data Trail { stops: List<Int> }

// Some way, which needn't be the quickest, takes this long.
pub spec fn can_run(
  course: Course,
  punched: ControlSet,
  origin: Int,
  destination: Int,
  seconds: Int,
) -> Bool {
  any trail: Trail {
    leads(course, origin, trail.stops, destination)
      and is_clear(course, punched, trail.stops)
      and running_time(course, origin, trail.stops) == seconds
  }
}

pub proof fn can_run_way(course: Course, punched: ControlSet, origin: Int, place: Int, way: Way) {
  require is_way(course, nothing_punched, origin, place, way)
  claim can_run(course, punched, origin, place, way.seconds)
}

pub proof fn can_run_on(
  course: Course,
  punched: ControlSet,
  origin: Int,
  via: Int,
  seconds: Int,
  place: Int,
  way: Way,
) {
  require can_run(course, punched, origin, via, seconds), can_pass(course, punched, via)
  require is_way(course, nothing_punched, via, place, way)
  claim can_run(course, punched, origin, place, seconds + way.seconds)

  prove every trail: Trail {
    if leads(course, origin, trail.stops, via)
        and is_clear(course, punched, trail.stops)
        and running_time(course, origin, trail.stops) == seconds {
      can_run(course, punched, origin, place, seconds + way.seconds)
    }
  } by {
    race.times_add_up(course, origin, trail.stops, way.stops)
  }
}

pub proof fn no_way_is_quicker(
  course: Course,
  punched: ControlSet,
  origin: Int,
  ways: [Way],
  place: Int,
  seconds: Int,
) {
  require are_quickest_from(course, punched, origin, ways), can_pass(course, punched, origin)
  require course.is_place(place), can_run(course, punched, origin, place, seconds)
  claim ways[place].seconds <= seconds

  prove every trail: Trail {
    if leads(course, origin, trail.stops, place) and is_clear(course, punched, trail.stops) {
      ways[place].seconds <= running_time(course, origin, trail.stops)
    }
  } by {
    never_quicker(course, punched, origin, ways, trail.stops)
  }
}

proof fn never_quicker(
  course: Course,
  punched: ControlSet,
  origin: Int,
  ways: [Way],
  stops: [Int],
) {
  require are_quickest_from(course, punched, origin, ways), can_pass(course, punched, origin)
  require are_places(course, stops), is_clear(course, punched, stops)
  claim ways[end_of(origin, stops)].seconds <= running_time(course, origin, stops)

  if stops.size > 0 {
    never_quicker(course, punched, origin, ways, stops[..stops.size - 1])
  }
}

// `result[a][b]` is the quickest way from a to b, for a runner who hasn't punched anything.
pub fn quickest_ways(course: Course) -> List<List<Way>> {
  claim are_quickest(course, result)

  List.filled_by(course.names.size, origin => quickest_from(course, nothing_punched, origin))
}

// This is Bellman and Ford's method. It begins with the direct legs, and only gives one up for a
// detour that's strictly quicker. No quickest way visits a place twice, so it takes at most one
// round for each place.
pub fn quickest_from(course: Course, punched: ControlSet, origin: Int) -> List<Way> {
  require course.is_place(origin)
  claim are_quickest_from(course, punched, origin, result)

  var ways = List.filled_by(course.names.size, place => direct_way(course, origin, place))
  while take_shortcuts(course, punched, origin, edit ways) {
    decreases sum_of_ways(ways)
  }

  ways
}

spec fn are_ways_from(course: Course, punched: ControlSet, origin: Int, ways: [Way]) -> Bool {
  ways.size == course.names.size
    and 0 <= origin < ways.size
    and ways[origin].seconds == 0
    and every place, way in ways {
      is_way(course, punched, origin, place, way) and way.seconds <= leg_time(course, origin, place)
    }
}

spec fn sum_of_ways(ways: [Way]) -> Int { ways.sum(way => way.seconds) }

fn direct_way(course: Course, origin: Int, place: Int) -> Way {
  require course.is_place(origin), course.is_place(place)
  claim is_way(course, nothing_punched, origin, place, result)
  claim if place == origin { result.seconds == 0 }

  if place == origin { return Way { stops: [], seconds: 0 } }
  Way { stops: [place], seconds: course.legs[origin][place].seconds }
}

// Tries each leg as the last one of a way. Returns whether any way became quicker.
fn take_shortcuts(course: Course, punched: ControlSet, origin: Int, edit ways: List<Way>) -> Bool {
  proved require are_ways_from(course, punched, origin, ways)
  claim are_ways_from(course, punched, origin, ways)
  claim if result { sum_of_ways(ways) < sum_of_ways(old ways) }
  claim if not result { are_quickest_from(course, punched, origin, ways) }

  var has_improved = false
  for via in 0..course.names.size {
    invariant sum_of_ways(ways) + Int(has_improved) <= sum_of_ways(old ways)

    if not can_pass(course, punched, via) { continue }
    for place in 0..course.names.size {
      seconds = ways[via].seconds + course.legs[via][place].seconds
      if seconds < ways[place].seconds {
        ways[place] = Way { stops: ways[via].stops + [place], seconds }
        has_improved = true
      }
    }
  }

  has_improved
}
