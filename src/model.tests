// A plain search of all routes. It follows the spec's words, and uses none of the program's code.
import ./course { Course }

data Runner { place: Int, punched: List<Bool> }

fn start(course: Course) -> Runner {
  Runner { place: course.start, punched: List.filled(course.values.size, false) }
}

fn Runner.moved_to(self, place: Int) -> Runner {
  Runner { place, punched: List.filled_by(@punched.size, c => @punched[c] or c == place) }
}

// The time for a leg, and for the punch at its end if a control scores there.
fn time_to(course: Course, runner: Runner, place: Int) -> Int {
  scores = place < course.values.size and course.values[place] > 0 and not runner.punched[place]
  Int(course.legs[runner.place][place].seconds) + if scores { course.punch else 0 } else { 0 }
}

fn net_score(course: Course, runner: Runner, seconds: Int) -> Int {
  var net = 0, paid_until = Int(course.limit)
  for control, is_punched in runner.punched {
    if is_punched { net += course.values[control] }
  }

  while paid_until < seconds {
    paid_until += 60
    net -= course.penalty_per_minute
  }

  net
}

pub data Finisher { net: Int, seconds: Int, punched: List<Bool> }

// Returns none unless the route ends at the finish.
pub fn run(course: Course, stops: [Int]) -> Finisher? {
  var runner = start(course), seconds = 0
  for place in stops {
    seconds += time_to(course, runner, place)
    runner = runner.moved_to(place)
  }

  finish(course, runner, seconds)
}

fn finish(course: Course, runner: Runner, seconds: Int) -> Finisher? {
  if runner.place != course.finish { return none }
  Finisher { net: net_score(course, runner, seconds), seconds, punched: runner.punched }
}

// Tries every leg from everywhere. It only drops a runner if another has reached the same place,
// with the same controls, no later. A full tie goes to whoever did without the later controls.
pub fn best(course: Course) -> Finisher {
  var earliest = Map<Runner, Int>(), waiting = Deque<(Runner, Int)>()
  waiting.push_back((start(course), 0))
  while waiting.pop_front() is some((runner, seconds)) {
    if earliest.get(runner) is some(known) and known <= seconds { continue }
    earliest[runner] = seconds
    for place in 0..course.names.size {
      waiting.push_back((runner.moved_to(place), seconds + time_to(course, runner, place)))
    }
  }

  var finishers = List<Finisher>()
  for runner, seconds in earliest {
    if finish(course, runner, seconds) is some(finisher) { finishers.push(finisher) }
  }

  finishers.min_by(each => (-each.net, each.seconds, each.punched.reversed()))
    else panic("the finish can be reached")
}
