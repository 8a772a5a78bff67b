import ../samples { course_of }

fn ways_of(legs: List<List<Seconds>>) -> List<List<Way>> {
  quickest_ways(course_of(List.filled(legs.size - 1, 10), legs, 600, 1))
}

test "a detour is taken in the direction where it's quicker, and not in the other" {
  ways = ways_of([[0, 10, 100], [50, 0, 10], [30, 50, 0]])
  expect ways[0][2] == Way { stops: [1, 2], seconds: 20 }
  expect ways[2][0] == Way { stops: [0], seconds: 30 }
}

test "a detour may pass several places, in any order of their numbers" {
  ways = ways_of([[0, 99, 99, 99], [1, 0, 99, 99], [99, 1, 0, 99], [99, 99, 1, 0]])
  expect ways[3][0] == Way { stops: [2, 1, 0], seconds: 3 }
}

test "the direct leg wins a tie, even among legs that take no time" {
  seconds = each(0, 10)
  ways = ways_of([[0, seconds, 2 * seconds], [seconds, 0, seconds], [2 * seconds, seconds, 0]])
  expect ways[0][2] == Way { stops: [2], seconds: 2 * seconds }
  expect ways[1][1] == Way { stops: [], seconds: 0 }
}

test "a way passes a control that takes time to punch only if it's already punched" {
  course = course_of([10, 10], [[0, 10, 100], [50, 0, 10], [30, 50, 0]], 600, 1, punch: 1)
  expect quickest_from(course, 0b01, 0)[2] == Way { stops: [2], seconds: 100 }
  expect quickest_from(course, 0b11, 0)[2] == Way { stops: [1, 2], seconds: 20 }
}
