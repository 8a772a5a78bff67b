// Courses for the tests of several modules.
import ./course { Course, Points, Seconds }

// The start follows the controls, and the finish is the last place, which may be the start.
pub fn course_of(
  values: List<Points>,
  legs: List<List<Seconds>>,
  limit: Seconds,
  penalty_per_minute: Points,
  punch: Seconds = 0,
) -> Course {
  Course {
    names: List.filled_by(legs.size, place => "p{place}"),
    values,
    start: values.size,
    finish: legs.size - 1,
    limit,
    penalty_per_minute,
    punch,
    legs,
  }
}
