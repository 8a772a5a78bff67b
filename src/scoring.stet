// Works out a route's arrival times, points and penalty.
import ./course { Course, max_number }
import ./race { are_places, end_of, finish_time, net_score, penalty_at, points_of, running_time }

// A route may take this long, and its penalty still fits in 64 bits at the highest rate.
pub const max_route_seconds = 500 * max_number

pub data Arrival { place: Int, seconds: Int, points: Int }

pub data Scorecard {
  arrivals: List<Arrival>,
  seconds: Int,
  points: Int,
  late_minutes: Int,
  penalty: Int,
  net: Int,
}

// Counts the minutes past the limit that a runner who finishes after `seconds` has started.
pub fn late_minutes(course: Course, seconds: Int) -> Int {
  claim (result == 0) == (seconds <= course.limit)

  // The minutes cover all of the lateness, and nobody pays for a minute that they haven't started.
  claim seconds <= course.limit + 60 * result
  claim if result != 0 { seconds > course.limit + 60 * (result - 1) }

  if seconds <= course.limit { 0 } else { (seconds - course.limit + 59) / 60 }
}

pub fn penalty(course: Course, seconds: Int) -> Int {
  claim result == penalty_at(course, seconds)

  late_minutes(course, seconds) * course.penalty_per_minute
}

// Stop number `at` earns its control's value, unless the runner has been there before.
pub spec fn is_arrival(course: Course, stops: [Int], at: Int, arrival: Arrival) -> Bool {
  if not (0 <= at < stops.size) { return false }
  place = stops[at]
  is_new_control = 0 <= place < course.values.size and not stops[..at].has(place)
  arrival.place == place
    and arrival.seconds == finish_time(course, stops[..at + 1])
    and arrival.points == if is_new_control { course.values[place] } else { 0 }
}

pub fn score(course: Course, stops: [Int]) -> Scorecard {
  proved require are_places(course, stops), finish_time(course, stops) <= max_route_seconds
  claim never panics
  claim result.arrivals.size == stops.size
  claim every at, arrival in result.arrivals { is_arrival(course, stops, at, arrival) }
  claim result.seconds == finish_time(course, stops)
  claim result.points == points_of(course, stops)
  claim result.points == result.arrivals.sum(arrival => arrival.points)
  claim result.penalty == penalty_at(course, result.seconds)
  claim result.penalty == result.late_minutes * course.penalty_per_minute
  claim result.late_minutes == max(result.seconds - course.limit, 0).ceil_div(60)
  claim result.net == net_score(course, stops)

  // However often a runner goes round, and however late, they can't get more than the course
  // offers.
  claim result.net <= course.values.sum()

  // A runner only ever stands still where they gain points, and never gains any without doing so.
  claim result.seconds - running_time(course, course.start, stops)
    == result.arrivals.sum(arrival => if arrival.points > 0 { race.one_punch(course) } else { 0 })

  var arrivals = List<Arrival>(), here = course.start, seconds = 0, points = 0
  for at, place in stops {
    invariant here == end_of(course.start, stops[..at])
    invariant seconds == finish_time(course, stops[..at])
    invariant points == points_of(course, stops[..at])

    proof race.times_add_up(course, course.start, stops[..at + 1], stops[at + 1..])
    proof race.one_more_stop(course, stops[..at], place)
    proof race.one_more_punch(course, stops[..at], place)
    proof race.fewer_punches(course, stops, stops[..at + 1])
    is_new_control = course.is_control(place) and not stops[..at].has(place)
    earned = if is_new_control { course.values[place] } else { 0 }
    seconds += course.legs[here][place].seconds
    if is_new_control { seconds += course.punch_at(place) }
    points += earned
    arrivals.push(Arrival { place, seconds, points: earned })
    here = place
  }

  charged = penalty(course, seconds)
  Scorecard {
    arrivals,
    seconds,
    points,
    late_minutes: late_minutes(course, seconds),
    penalty: charged,
    net: points - charged,
  }
}

// Whether two routes have the same net score and the same time.
pub fn is_tie(course: Course, stops: [Int], other: [Int]) -> Bool {
  proved require are_places(course, stops), finish_time(course, stops) <= max_route_seconds
  proved require are_places(course, other), finish_time(course, other) <= max_route_seconds
  claim result == race.ties(course, stops, other)

  card = score(course, stops)
  other_card = score(course, other)
  card.net == other_card.net and card.seconds == other_card.seconds
}
