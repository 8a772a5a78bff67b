import ../samples { course_of }

test "a loop is run in its quicker direction" {
  // Going round by rising numbers takes 10 seconds a leg, and by falling numbers 9.
  legs: List<List<course.Seconds>> = [
    [0, 10, 15, 9],
    [9, 0, 10, 15],
    [15, 9, 0, 10],
    [10, 15, 9, 0],
  ]
  timetable = Timetable.new(course_of([1, 1, 1], legs, 600, 1))
  expect (timetable.least_time(0b111), timetable.route(0b111)) == (36, [2, 1, 0, 3])
  expect (timetable.least_time(0b010), timetable.route(0b010)) == (30, [1, 3])
  expect (timetable.least_time(0b000), timetable.route(0b000)) == (0, [])
}

test "a dead end is left by the control that leads to it" {
  timetable = Timetable.new(course_of([1, 1], [[0, 20, 10], [30, 0, 900], [10, 900, 0]], 600, 1))
  expect (timetable.least_time(0b11), timetable.route(0b11)) == (70, [0, 1, 0, 2])
}
