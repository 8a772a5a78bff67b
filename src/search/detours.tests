import ../samples { course_of }

test "a detour is kept if it scores or is quicker" {
  expect drop_needless(one_control(0, 20), [0, 2]) == [2]
  expect drop_needless(one_control(1, 20), [0, 2]) == [0, 2]
  expect drop_needless(one_control(0, 21), [0, 2]) == [0, 2]
}

// It's 20 seconds from the start to the finish by way of the control.
fn one_control(value: course.Points, direct: course.Seconds) -> Course {
  course_of([value], [[0, 10, 10], [10, 0, direct], [10, direct, 0]], 600, 1)
}

test "two stops are dropped together, where neither could go alone" {
  legs: List<List<course.Seconds>> = [
    [0, 10, 99, 99],
    [99, 0, 99, 10],
    [10, 99, 0, 30],
    [99, 99, 99, 0],
  ]
  expect drop_needless(course_of([0, 0], legs, 600, 1), [0, 1, 3]) == [3]
}

test "the route still ends at the finish, even if the last leg takes no time" {
  expect drop_needless(one_control(0, 0), [2, 1, 2]) == [2]
}
