import ../course { Seconds }
import ../samples { course_of }

test "a closed control is neither scored nor passed" {
  // A one-way loop leads past the three controls. The first is worth nothing.
  legs: List<List<Seconds>> = [[0, 10, 90, 90], [90, 0, 10, 90], [90, 90, 0, 10], [10, 80, 90, 0]]
  course = course_of([0, 5, 5], legs, 600, 1)
  expect best_avoiding(course, []) == [0, 1, 2, 3]
  expect best_avoiding(course, [0]) == [1, 2, 3]
  expect best_avoiding(course, [1]) == [2, 3]
  expect best_avoiding(course, [2]) == [0, 1, 3]
  expect best_avoiding(course, [2, 1, 0]) == []
}
