// A plain search of all routes. It follows the spec's words, and uses none of the program's code.
import ./course { Course }

pub data Runner { place: Int, punched: List<Bool> }

pub fn start(course: Course) -> Runner {
  Runner { place: course.start, punched: List.filled(course.values.size, false) }
}

pub fn Runner.moved_to(self, place: Int) -> Runner {
  Runner { place, punched: List.filled_by(@punched.size, c => @punched[c] or c == place) }
}

pub fn net_score(course: Course, runner: Runner, seconds: Int) -> Int {
  var net = 0, paid_until = Int(course.limit)
  for control, is_punched in runner.punched {
    if is_punched { net += course.values[control] }
  }

  while paid_until < seconds {
    paid_until += 60
    net -= course.penalty_per_minute
  }

  net
}

// Tries every leg from everywhere. It only drops a runner if another has reached the same place,
// with the same controls, no later. Returns the best net score, and the least time for it.
pub fn best(course: Course) -> (Int, Int) {
  var earliest = Map<Runner, Int>(), waiting = Deque<(Runner, Int)>()
  waiting.push_back((start(course), 0))
  while waiting.pop_front() is some((runner, seconds)) {
    if earliest.get(runner) is some(known) and known <= seconds { continue }
    earliest[runner] = seconds
    for place, leg in course.legs[runner.place] {
      waiting.push_back((runner.moved_to(place), seconds + leg))
    }
  }

  var results = List<(Int, Int)>()
  for runner, seconds in earliest {
    if runner.place == course.finish { results.push((net_score(course, runner, seconds), seconds)) }
  }

  results.min_by(((net, seconds)) => (-net, seconds)) else panic("the finish can be reached")
}
