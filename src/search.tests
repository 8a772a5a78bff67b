import random
import ./course { Points, Seconds, max_number }
import ./model
import ./samples { course_of, out_and_back }
import ./sheets { Scale }

test "finishing on time is free, and one second over costs a whole minute" {
  expect best_route(out_and_back(1, 600)) == [0, 1]
  expect best_route(out_and_back(9, 599)) == []
}

test "the route runs late only if that gains points" {
  expect best_route(out_and_back(21, 480)) == [0, 1]
  expect best_route(out_and_back(20, 480)) == []
}

test "among equal scores the quickest wins" {
  expect best_route(course_of([5, 5], [[0, 500, 290], [500, 0, 280], [290, 280, 0]], 600, 9))
    == [1, 2]
  expect best_route(course_of([5, 5], [[0, 500, 280], [500, 0, 290], [280, 290, 0]], 600, 9))
    == [0, 2]
  expect best_route(out_and_back(0, 600)) == []
}

test "a course that can't be finished on time still has a best route" {
  expect best_route(course_of([], [[0, 700], [700, 0]], 600, 10)) == [1]
}

test "a route may run past the finish to reach a control" {
  expect best_route(course_of([5], [[0, 900, 10], [900, 0, 10], [10, 900, 0]], 600, 9)) == [2, 0, 2]
}

test "a full tie goes to the route that does without the control that's listed last" {
  // There's time for controls 0 and 1 together, or for control 2 alone.
  legs: List<List<Seconds>> = [
    [0, 200, 900, 900],
    [900, 0, 900, 200],
    [900, 900, 0, 300],
    [200, 900, 300, 0],
  ]
  expect best_route(course_of([2, 3, 5], legs, 600, 9)) == [0, 1, 3]
}

test "a control that's worth 0 counts in a tie like any other" {
  // There's time for control 1, or for control 0 by way of control 2.
  legs: List<List<Seconds>> = [
    [0, 900, 900, 300],
    [900, 0, 900, 300],
    [180, 900, 0, 900],
    [900, 300, 120, 0],
  ]
  expect best_route(course_of([5, 5, 0], legs, 600, 9)) == [1, 3]
  expect best_route(course_of([6, 5, 0], legs, 600, 9)) == [2, 0, 3]
}

test "a loop that's as quick both ways round ends with the control that's listed later" {
  legs: List<List<Seconds>> = [
    [0, 180, 255, 150],
    [180, 0, 190, 260],
    [255, 190, 0, 170],
    [150, 260, 170, 0],
  ]
  expect best_route(course_of([10, 10, 10], legs, 720, 5)) == [0, 1, 2, 3]
}

test "a direct leg wins a tie with a detour past a control that's already scored" {
  // The only quick way to control 0 is past control 1. Both ways back take three minutes.
  course = course_of([5, 5], [[0, 60, 180], [240, 0, 120], [1200, 180, 0]], 600, 1)
  expect best_route(course) == [1, 0, 2]
}

test "the largest numbers don't overflow" {
  legs: List<List<Seconds>> = List.filled(8, List.filled(8, Seconds(max_number)))
  values: List<Points> = List.filled(6, Points(max_number))
  punch = each(0, max_number)
  expect best_route(course_of(values, legs, 0, max_number, punch)) == [7]
  expect best_route(course_of(values, legs, 0, 0, punch)).size == 7
}

type FewControls = Int where 0 <= it <= 5

test "the route is as good as a search of all routes finds" (
  seed: u32,
  controls: FewControls,
  is_loop: Bool,
) {
  step = each(Scale.fine, Scale.coarse).step
  var rng = random.new(seed), values = List<Points>(), legs = List<List<Seconds>>()
  places = controls + if is_loop { 1 } else { 2 }
  for _ in 0..controls { values.push(rng.below(6)) }
  for _ in 0..places {
    legs.push(List.filled_by(places, _ => Seconds(rng.below(300 / step) * step)))
  }

  course = course_of(values, legs, rng.below(600 / step) * step, rng.below(4))
  expect_best(course)
  expect_best(Course { ..course, punch: rng.between(1, 120 / step) * step })
}

// Legs of a minute or so, and values of 0 or 1, leave many routes level.
test "ties go as they do in a search of all routes" (seed: u32, is_loop: Bool) {
  var rng = random.new(seed)
  for controls in 2..=5 {
    places = controls + if is_loop { 1 } else { 2 }
    values = List.filled_by(controls, _ => Points(rng.below(2)))
    legs = List.filled_by(
      places,
      _ => List.filled_by(places, _ => Seconds([0, 60, 60, 120, 600, 600][rng.below(6)])),
    )
    course = course_of(values, legs, rng.below(5) * 60, rng.below(3))
    expect_best(course)
    expect_best(Course { ..course, punch: 60 })
  }
}

fn expect_best(course: Course) {
  route = best_route(course)
  best = model.best(course)
  expect model.run(course, route) == best
  for first in 0..route.size {
    for end in first + 1..=route.size {
      expect model.run(course, route[..first] + route[end..]) != best
    }
  }
}
