// The sample courses that several test files use. One that only a single file uses is at its top.
import ./course { Course, Leg, Points, Seconds }

// The start follows the controls, and the finish is the last place, which may be the start.
pub fn course_of(
  values: List<Points>,
  legs: List<List<Seconds>>,
  limit: Seconds,
  penalty_per_minute: Points,
  punch: Seconds? = none,
) -> Course {
  Course {
    names: List.filled_by(legs.size, place => "p{place}"),
    values,
    start: values.size,
    finish: legs.size - 1,
    limit,
    penalty_per_minute,
    pace: none,
    punch,
    legs: given_legs(legs),
  }
}

pub fn given_legs(legs: [List<Seconds>]) -> List<List<Leg>> {
  legs.map(row => row.map(seconds => Leg { seconds }))
}

pub fn leg_times(course: Course) -> List<List<Seconds>> {
  course.legs.map(row => row.map(leg => leg.seconds))
}

// One control, five minutes from the start and finish.
pub fn out_and_back(value: Points, limit: Seconds) -> Course {
  course_of([value], [[0, 300], [300, 0]], limit, 10)
}

// Control 0 is at the top of a slope, control 1 is halfway up, and place 2 is the start and finish.
pub fn slope() -> Course {
  course_of([30, 10], [[0, 50, 100], [200, 0, 60], [400, 150, 0]], 600, 7)
}

// The only quick way to the top and back is past the saddle. The round trip takes ten minutes.
pub fn spur(limit: Str, penalty: Int) -> Text {
  """
    limit {limit}
    penalty {penalty}
    start hut
    finish hut
    control saddle 10
    control top 30
    to hut saddle top
    from hut - 3:00 20:00
    from saddle 2:00 - 4:00
    from top 20:00 1:00 -
    """
}

pub const uneven_table = """
  limit 1:00:00
  penalty 2
  start S
  finish F
  control A 10
  pace 6:00
  to A S F
  from A - 3:00 45:01
  from S 3:10 - 1:00
  from F 0:01 0:00 -
  """

// The same as examples/map.course, without its comments.
pub const summit_map = """
  limit 25:00
  penalty 3
  start Start
  finish Finish
  control Bridge 10
  control Summit 50
  control Marsh 20
  pace 7:00
  climb 10
  at Start 0 0 100
  at Bridge 300 400 95
  at Summit 600 1100 160
  at Marsh -250 700 90
  at Finish 100 -50 102
  leg Summit Finish 6:40
  leg Start Marsh 8:00
  """

pub const hill_table = """
  limit 10:00
  penalty 3
  start S
  finish F
  control top 30
  to S top F
  from S - 6:00 1:00
  from top 2:00 - 2:30
  from F 1:10 6:30 0:00
  """

// What hill_table has to be read as.
pub fn hill_course() -> Course {
  Course {
    names: ["top", "S", "F"],
    values: [30],
    start: 1,
    finish: 2,
    limit: 600,
    penalty_per_minute: 3,
    pace: none,
    punch: none,
    legs: given_legs([[0, 120, 150], [360, 0, 60], [390, 70, 0]]),
  }
}

pub const hill_map = """
  limit 10:00
  penalty 3
  start S
  finish F
  control top 30
  pace 7:00
  climb 10
  at S 0 0 -5
  at top -300 400 25
  at F 0 400 0
  leg top F 9:00
  leg S F 0:00
  """
