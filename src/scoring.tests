import ./samples { slope }

test "every started minute is charged in full" {
  expect penalty(slope(), 0) == 0
  expect penalty(slope(), 600) == 0
  expect penalty(slope(), 601) == 7
  expect penalty(slope(), 660) == 7
  expect penalty(slope(), 661) == 14
}

test "legs are timed in the direction that they're run" {
  expect score(slope(), [1, 0, 2]).arrivals.map(arrival => arrival.seconds) == [150, 350, 450]
  expect score(slope(), [0, 1, 2]).arrivals.map(arrival => arrival.seconds) == [400, 450, 510]
}

test "a control scores only the first time" {
  card = score(slope(), [0, 1, 0, 2])
  expect card.arrivals.map(arrival => arrival.points) == [30, 10, 0, 0]
  expect (card.seconds, card.late_minutes) == (750, 3)
  expect (card.points, card.penalty, card.net) == (40, 21, 19)
}

test "staying at the start scores nothing" {
  expect score(slope(), [])
    == Scorecard { arrivals: [], seconds: 0, points: 0, late_minutes: 0, penalty: 0, net: 0 }
}
