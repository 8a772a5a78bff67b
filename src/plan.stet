// A course as its file gives it, and the times that a runner of any pace takes on it.
import ./course { Course, Points, Seconds, can_be_shown, max_controls, max_number, max_places }
import ./terrain { FlatMetres }
import ./times { Pace }

pub type Leg =
  | given(Seconds)  // a time at the file's pace
  | estimated(FlatMetres)

// The places are numbered as in a Course.
pub data Plan {
  names: List<Text>,
  values: List<Points>,
  start: Int,
  finish: Int,
  limit: Seconds,
  penalty_per_minute: Points,
  pace: Pace?,
  punch: Seconds?,  // none if the file has no such line
  legs: List<List<Leg>>,
}
  where values.size <= max_controls,
    names.size <= max_places,
    every name in names { can_be_shown(name) },
    values.size <= start < names.size,
    values.size <= finish < names.size,
    legs.size == names.size,
    every row in legs { row.size == names.size },
    pace is not none or every row in legs {
      every leg in row { leg is :given(_) }
    }

pub type Refusal = no_pace | too_long(origin: Text, destination: Text)

pub fn Refusal.message(self) -> Text {
  match self {
    :no_pace => "there's no line 'pace TIME', which --pace needs"
    :too_long(origin, destination) =>
      "the leg from '{origin}' to '{destination}' takes more than {times.format(max_number)}"
  }
}

// Whether the leg's exact time, before any rounding, is at most `seconds`.
spec fn fits_in(plan: Plan, leg: Leg, runner_pace: Pace?, seconds: Int) -> Bool {
  match leg {
    :given(time) => if runner_pace is some(pace) and plan.pace is some(file_pace) {
      time * pace <= seconds * file_pace
    } else {
      time <= seconds
    }
    :estimated(metres) =>
      (runner_pace else plan.pace) is some(pace) and metres * pace <= seconds * 1000
  }
}

spec fn rounds_up_to(plan: Plan, leg: Leg, runner_pace: Pace?, seconds: Int) -> Bool {
  fits_in(plan, leg, runner_pace, seconds) and not fits_in(plan, leg, runner_pace, seconds - 1)
}

pub spec fn has_times_at(plan: Plan, runner_pace: Pace?, course: Course) -> Bool {
  course.legs.size == plan.legs.size and every origin, row in plan.legs {
    every destination, leg in row {
      rounds_up_to(plan, leg, runner_pace, course.legs[origin][destination])
    }
  }
}

// Returns the course for a runner of this pace, or of the file's if it's none.
pub fn Plan.course_at(self, runner_pace: Pace?) -> Course {
  claim never panics
  claim succeeds
    == ((runner_pace is none or @pace is not none) and every row in @legs {
      every leg in row { fits_in(self, leg, runner_pace, 999_999_999) }
    })

  claim if succeeds {
    result.names == @names
      and result.values == @values
      and result.start == @start
      and result.finish == @finish
      and result.limit == @limit
      and result.penalty_per_minute == @penalty_per_minute
      and result.punch == (@punch else 0)
  }

  claim if succeeds { has_times_at(self, runner_pace, result) }

  if runner_pace is not none and @pace is none { fail Refusal.no_pace }

  var legs = List<List<Seconds>>()
  for origin, planned in @legs {
    var row = List<Seconds>()
    for destination, leg in planned {
      seconds = Seconds.of(@seconds_for(leg, runner_pace))
        else fail Refusal.too_long(@names[origin], @names[destination])
      row.push(seconds)
    }

    legs.push(row)
  }

  Course {
    names: @names,
    values: @values,
    start: @start,
    finish: @finish,
    limit: @limit,
    penalty_per_minute: @penalty_per_minute,
    punch: @punch else 0,
    legs,
  }
}

fn Plan.seconds_for(self, leg: Leg, runner_pace: Pace?) -> Int {
  file_pace = @pace else {
    :given(seconds) = leg else panic("only a plan with a pace has estimates")
    return seconds
  }

  pace = runner_pace else file_pace
  match leg {
    :given(seconds) => (seconds * pace).ceil_div(file_pace)

    // The product may not fit in 64 bits, but a thousandth of it does.
    :estimated(metres) => metres.mul_div(pace, 1000, :ceiling) else never
  }
}

// A pace that's none stands for the file's, as it does when there's no --pace.
pub proof fn slower_is_never_quicker(
  plan: Plan,
  pace: Pace?,
  course: Course,
  slower_pace: Pace?,
  slower: Course,
) {
  require has_times_at(plan, pace, course), has_times_at(plan, slower_pace, slower)
  require (pace else plan.pace) is some(quick)
    and (slower_pace else plan.pace) is some(slow)
    and quick <= slow
  claim every origin, row in course.legs {
    every destination, seconds in row { seconds <= slower.legs[origin][destination] }
  }
}
