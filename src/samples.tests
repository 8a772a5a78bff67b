// Courses for the tests of several modules.
import ./course { Course, Leg, Points, Seconds }

// The start follows the controls, and the finish is the last place, which may be the start.
pub fn course_of(
  values: List<Points>,
  legs: List<List<Seconds>>,
  limit: Seconds,
  penalty_per_minute: Points,
  punch: Seconds? = none,
) -> Course {
  Course {
    names: List.filled_by(legs.size, place => "p{place}"),
    values,
    start: values.size,
    finish: legs.size - 1,
    limit,
    penalty_per_minute,
    pace: none,
    punch,
    legs: given_legs(legs),
  }
}

pub fn given_legs(legs: [List<Seconds>]) -> List<List<Leg>> {
  legs.map(row => row.map(seconds => Leg { seconds }))
}

pub fn leg_times(course: Course) -> List<List<Seconds>> {
  course.legs.map(row => row.map(leg => leg.seconds))
}
