// A score course: its places, what the controls are worth, and how long each leg takes.
import ./characters { can_be_shown }

pub const max_controls = 18
pub const max_places = max_controls + 2

// The spec sets no limit on times or points. This one is far beyond any race, and keeps every total
// exact in 64 bits.
pub const max_number = 999_999_999

// A runner can punch every control in this time, by direct legs, so no best route is longer.
pub const max_best_seconds = (2 * max_controls + 1) * max_number

pub type Seconds = Int where 0 <= it <= max_number
pub type Points = Int where 0 <= it <= max_number

// The seconds that a runner takes for a flat kilometre.
pub type Pace = Int where 1 <= it <= max_number

// `seconds` is running time alone.
pub data Leg { seconds: Seconds, is_estimate: Bool = false }

// A plain `Course` has its legs timed at the pace in use, and is all that's needed to solve it and
// to print it. A Plan is the same record, with its legs as the file gives them.
//
// Places are numbered from 0. The controls come first, and then the start and the finish, which may
// be one place.
pub data Course<L = Leg> {
  names: List<Text>,     // of every place
  values: List<Points>,  // of the controls alone
  start: Int,
  finish: Int,
  limit: Seconds,
  penalty_per_minute: Points,
  pace: Pace?,          // the pace that the legs' times are for
  punch: Seconds?,      // the stop at each control that scores, if the file gives one
  legs: List<List<L>>,  // legs[a][b] leads from a to b
}
  where values.size <= max_controls,
    names.size <= max_places,
    every name in names { can_be_shown(name) },
    values.size <= start < names.size,
    values.size <= finish < names.size,
    legs.size == names.size,
    every row in legs { row.size == names.size }

pub fn Course.is_place(self, place: Int) -> Bool { 0 <= place < @names.size }

pub fn Course.is_control(self, place: Int) -> Bool { 0 <= place < @values.size }

pub fn Course.worth(self, place: Int) -> Points {
  if @is_control(place) { @values[place] } else { 0 }
}

pub fn Course.punch_takes_time(self) -> Bool { (@punch else 0) > 0 }

// How long a runner stops at the place, on first reaching it.
pub fn Course.punch_at(self, place: Int) -> Seconds {
  if @worth(place) > 0 and @punch is some(seconds) { seconds } else { 0 }
}
