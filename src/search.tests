import random
import ./course { Points, Seconds, max_number }
import ./samples { course_of }

// One control, five minutes from the start and finish.
fn out_and_back(value: Points, limit: Seconds) -> Course {
  course_of([value], [[0, 300], [300, 0]], limit, 10)
}

test "finishing on time is free, and one second over costs a whole minute" {
  expect best_route(out_and_back(1, 600)) == [0, 1]
  expect best_route(out_and_back(9, 599)) == []
}

test "the route runs late only if that gains points" {
  expect best_route(out_and_back(21, 480)) == [0, 1]
  expect best_route(out_and_back(20, 480)) == []
}

test "among equal scores the quickest wins" {
  expect best_route(course_of([5, 5], [[0, 500, 290], [500, 0, 280], [290, 280, 0]], 600, 9))
    == [1, 2]
  expect best_route(course_of([5, 5], [[0, 500, 280], [500, 0, 290], [280, 290, 0]], 600, 9))
    == [0, 2]
  expect best_route(out_and_back(0, 600)) == []
}

test "a course that can't be finished on time still has a best route" {
  expect best_route(course_of([], [[0, 700], [700, 0]], 600, 10)) == [1]
}

test "a route may run past the finish to reach a control" {
  expect best_route(course_of([5], [[0, 900, 10], [900, 0, 10], [10, 900, 0]], 600, 9)) == [2, 0, 2]
}

test "the largest numbers don't overflow" {
  legs: List<List<Seconds>> = List.filled(8, List.filled(8, Seconds(max_number)))
  values: List<Points> = List.filled(6, Points(max_number))
  expect best_route(course_of(values, legs, 0, max_number)) == [7]
  expect best_route(course_of(values, legs, 0, 0)).size == 7
}

// The model follows the spec's words, and uses none of the program's code.
data Runner { place: Int, punched: List<Bool> }

fn model_start(course: Course) -> Runner {
  Runner { place: course.start, punched: List.filled(course.values.size, false) }
}

fn Runner.moved_to(self, place: Int) -> Runner {
  Runner { place, punched: List.filled_by(@punched.size, c => @punched[c] or c == place) }
}

fn model_net(course: Course, runner: Runner, seconds: Int) -> Int {
  var net = 0, paid_until = Int(course.limit)
  for control, is_punched in runner.punched {
    if is_punched { net += course.values[control] }
  }

  while paid_until < seconds {
    paid_until += 60
    net -= course.penalty_per_minute
  }

  net
}

// Tries every leg from everywhere. It only drops a runner if another has reached the same place,
// with the same controls, no later. Returns the best net score, and the least time for it.
fn model_best(course: Course) -> (Int, Int) {
  var earliest = Map<Runner, Int>(), waiting = Deque<(Runner, Int)>()
  waiting.push_back((model_start(course), 0))
  while waiting.pop_front() is some((runner, seconds)) {
    if earliest.get(runner) is some(known) and known <= seconds { continue }
    earliest[runner] = seconds
    for place, leg in course.legs[runner.place] {
      waiting.push_back((runner.moved_to(place), seconds + leg))
    }
  }

  var results = List<(Int, Int)>()
  for runner, seconds in earliest {
    if runner.place == course.finish { results.push((model_net(course, runner, seconds), seconds)) }
  }

  results.min_by(((net, seconds)) => (-net, seconds)) else panic("the finish can be reached")
}

type FewControls = Int where 0 <= it <= 5

// Times in half minutes make for many ties, and for finishes that are just on a minute.
table Grain | seconds: Int {
  fine      | 1
  coarse    | 30
}

test "the route is as good as a search of all routes finds" (
  seed: u32,
  controls: FewControls,
  is_loop: Bool,
  grain: Grain,
) {
  var rng = random.new(seed), values = List<Points>(), legs = List<List<Seconds>>()
  places = controls + if is_loop { 1 } else { 2 }
  for _ in 0..controls { values.push(rng.below(6)) }
  for _ in 0..places {
    legs.push(List.filled_by(places, _ => Seconds(rng.below(300 / grain.seconds) * grain.seconds)))
  }

  course = course_of(values, legs, rng.below(600 / grain.seconds) * grain.seconds, rng.below(4))
  var runner = model_start(course), seconds = 0
  for place in best_route(course) {
    seconds += legs[runner.place][place]
    runner = runner.moved_to(place)
  }

  expect runner.place == course.finish
  expect (model_net(course, runner, seconds), seconds) == model_best(course)
}
