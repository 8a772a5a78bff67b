// A course as its file gives it, and the times that a runner of any pace takes on it.
import ./course { Course, Leg, Pace, Seconds, max_number }
import ./terrain { FlatMetres }
import ./times

pub type PlannedLeg =
  | given(Seconds)  // a time at the file's pace
  | estimated(FlatMetres)

// An estimate has no time until the pace in use is known, and may be too long at the file's.
pub type Plan = Course<PlannedLeg>
  where it.pace is not none or every row in it.legs {
    every leg in row { leg is :given(_) }
  }

pub type Refusal = no_pace | too_long(origin: Text, destination: Text)

pub fn Refusal.message(self) -> Text {
  match self {
    :no_pace => "there's no line 'pace TIME', which --pace needs"
    :too_long(origin, destination) =>
      "the leg from '{origin}' to '{destination}' takes more than {times.format(max_number)}"
  }
}

// Whether the leg's exact time, before any rounding, is at most `seconds`.
spec fn fits_in(plan: Plan, leg: PlannedLeg, runner_pace: Pace?, seconds: Int) -> Bool {
  match leg {
    :given(time) => if runner_pace is some(pace) and plan.pace is some(file_pace) {
      time * pace <= seconds * file_pace
    } else {
      time <= seconds
    }
    :estimated(metres) =>
      (runner_pace else plan.pace) is some(pace) and metres * pace <= seconds * 1000
  }
}

spec fn rounds_up_to(plan: Plan, leg: PlannedLeg, runner_pace: Pace?, seconds: Int) -> Bool {
  fits_in(plan, leg, runner_pace, seconds) and not fits_in(plan, leg, runner_pace, seconds - 1)
}

pub spec fn has_times_at(plan: Plan, runner_pace: Pace?, course: Course) -> Bool {
  course.legs.size == plan.legs.size and every origin, row in plan.legs {
    every destination, leg in row {
      rounds_up_to(plan, leg, runner_pace, course.legs[origin][destination].seconds)
    }
  }
}

// Returns the course for a runner of this pace, or of the file's if it's none.
pub fn Plan.course_at(self, runner_pace: Pace?) -> Course {
  claim never panics
  claim succeeds
    == ((runner_pace is none or @pace is not none) and every row in @legs {
      every leg in row { fits_in(self, leg, runner_pace, 999_999_999) }
    })

  claim if succeeds {
    result.names == @names
      and result.values == @values
      and result.start == @start
      and result.finish == @finish
      and result.limit == @limit
      and result.penalty_per_minute == @penalty_per_minute
      and result.pace == (runner_pace else @pace)
      and result.punch == @punch
  }

  claim if succeeds { has_times_at(self, runner_pace, result) }

  if runner_pace is not none and @pace is none { fail Refusal.no_pace }

  pace = runner_pace else @pace
  var legs = List<List<Leg>>()
  for origin, planned in @legs {
    var row = List<Leg>()
    for destination, leg in planned {
      seconds = Seconds.of(@seconds_for(leg, pace))
        else fail Refusal.too_long(@names[origin], @names[destination])
      row.push(Leg { seconds, is_estimate: leg is :estimated(_) })
    }

    legs.push(row)
  }

  Course {
    names: @names,
    values: @values,
    start: @start,
    finish: @finish,
    limit: @limit,
    penalty_per_minute: @penalty_per_minute,
    pace,
    punch: @punch,
    legs,
  }
}

fn Plan.seconds_for(self, leg: PlannedLeg, pace_in_use: Pace?) -> Int {
  (some(file_pace), some(pace)) = (@pace, pace_in_use) else {
    :given(seconds) = leg else panic("only a plan with a pace has estimates")
    return seconds
  }

  match leg {
    :given(seconds) => (seconds * pace).ceil_div(file_pace)

    // The product may not fit in 64 bits, but a thousandth of it does.
    :estimated(metres) => metres.mul_div(pace, 1000, :ceiling) else never
  }
}

// A pace that's none stands for the file's, as it does when there's no --pace.
pub proof fn slower_is_never_quicker(
  plan: Plan,
  pace: Pace?,
  course: Course,
  slower_pace: Pace?,
  slower: Course,
) {
  require has_times_at(plan, pace, course), has_times_at(plan, slower_pace, slower)
  require (pace else plan.pace) is some(quick)
    and (slower_pace else plan.pace) is some(slow)
    and quick <= slow
  claim every origin, row in course.legs {
    every destination, leg in row { leg.seconds <= slower.legs[origin][destination].seconds }
  }
}
