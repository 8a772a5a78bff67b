import ./samples { leg_times }

// The way back takes a second.
fn one_leg(leg: PlannedLeg, pace: Pace?) -> Plan {
  Course {
    names: ["S", "F"],
    values: [],
    start: 0,
    finish: 1,
    limit: 600,
    penalty_per_minute: 3,
    pace,
    punch: none,
    legs: [[:given(0), leg], [:given(1), :given(0)]],
  }
}

test "a given time is scaled by the paces, and rounded up" {
  expect leg_times(one_leg(:given(190), 360).course_at(480)) == [[0, 254], [2, 0]]
  expect leg_times(one_leg(:given(180), 360).course_at(480)) == [[0, 240], [2, 0]]
  expect leg_times(one_leg(:given(190), 360).course_at(1)) == [[0, 1], [1, 0]]
  expect one_leg(:given(0), 360).course_at(max_number).legs[0][1].seconds == 0
}

test "a given time stays as it is at the file's pace" (leg: Seconds, pace: Pace?) {
  plan = one_leg(:given(leg), pace)
  expect leg_times(plan.course_at(none)) == [[0, leg], [1, 0]]
  expect plan.course_at(pace) == plan.course_at(none)
}

test "another pace needs the file's" {
  expect one_leg(:given(190), none).course_at(480) fails :no_pace
}

test "a leg may take up to 999,999,999 seconds" {
  expect one_leg(:given(333_333_333), 1).course_at(3).legs[0][1].seconds == 999_999_999
  expect one_leg(:given(500_000_000), 1).course_at(2) fails :too_long("S", "F")
  expect one_leg(:given(max_number), 1).course_at(max_number) fails :too_long("S", "F")
  expect one_leg(:given(max_number), max_number).course_at(max_number - 1).legs[0][1].seconds
    == max_number - 1
}

test "an estimate is run at the pace in use, and rounded up once" {
  expect one_leg(:estimated(500), 420).course_at(none).legs[0][1].seconds == 210
  expect one_leg(:estimated(501), 420).course_at(none).legs[0][1].seconds == 211
  expect one_leg(:estimated(0), 420).course_at(none).legs[0][1].seconds == 0

  // Doubling the 211 seconds would give 422.
  expect one_leg(:estimated(501), 420).course_at(840).legs[0][1].seconds == 421
}

test "an estimate is held to the limit only at the pace in use" {
  expect one_leg(:estimated(1000), max_number).course_at(none).legs[0][1].seconds == 999_999_999
  expect one_leg(:estimated(1001), max_number).course_at(none) fails :too_long("S", "F")

  longest = one_leg(:estimated(20_008_282_270), max_number)
  expect longest.course_at(none) fails :too_long("S", "F")
  expect longest.course_at(1).legs[0][1].seconds == 20_008_283
}
