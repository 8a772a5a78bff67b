import ./samples { course_of }

// Control 0 is at the top of a hill, control 1 is halfway up, and place 2 is the start and finish.
fn hill() -> Course {
  course_of([30, 10], [[0, 50, 100], [200, 0, 60], [400, 150, 0]], 600, 7)
}

test "every started minute is charged in full" {
  expect penalty(hill(), 0) == 0
  expect penalty(hill(), 600) == 0
  expect penalty(hill(), 601) == 7
  expect penalty(hill(), 660) == 7
  expect penalty(hill(), 661) == 14
}

test "legs are timed in the direction that they're run" {
  expect score(hill(), [1, 0, 2]).arrivals.map(arrival => arrival.seconds) == [150, 350, 450]
  expect score(hill(), [0, 1, 2]).arrivals.map(arrival => arrival.seconds) == [400, 450, 510]
}

test "a control scores only the first time" {
  card = score(hill(), [0, 1, 0, 2])
  expect card.arrivals.map(arrival => arrival.points) == [30, 10, 0, 0]
  expect (card.seconds, card.late_minutes) == (750, 3)
  expect (card.points, card.penalty, card.net) == (40, 21, 19)
}

test "staying at the start scores nothing" {
  expect score(hill(), [])
    == Scorecard { arrivals: [], seconds: 0, points: 0, late_minutes: 0, penalty: 0, net: 0 }
}

test "a control's punch is in its arrival time, the first time only, and counts toward the limit" {
  card = score(Course { ..hill(), punch: 16 }, [0, 1, 0, 2])
  expect card.arrivals.map(arrival => arrival.seconds) == [416, 482, 682, 782]
  expect (card.seconds, card.late_minutes, card.net) == (782, 4, 12)
}

test "there's no punch at the start, at the finish or at a control that's worth 0" {
  course = Course { ..hill(), values: [30, 0], punch: 16 }
  expect score(course, [1, 2, 0, 2]).arrivals.map(arrival => arrival.seconds)
    == [150, 210, 626, 726]
}
