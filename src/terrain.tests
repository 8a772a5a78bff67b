fn at(east: Coordinate, north: Coordinate, height: Coordinate) -> Position {
  Position { east, north, height }
}

test "a distance goes to the nearest metre" {
  expect flat_metres(at(5, 5, 0), at(5, 5, 0), 10) == 0
  expect flat_metres(at(100, -50, 0), at(-200, 350, 0), 10) == 500
  expect flat_metres(at(0, 0, 0), at(2, 4, 0), 10) == 4  // 4.47
  expect flat_metres(at(0, 0, 0), at(2, 3, 0), 10) == 4  // 3.61
}

test "a long distance that's within a hair of half a metre is rounded the right way" {
  expect flat_metres(at(0, 0, 0), at(9_000_000, 3000, 0), 0) == 9_000_000
  expect flat_metres(at(0, 0, 0), at(8_999_999, 3000, 0), 0) == 9_000_000
}

test "ascent costs, and descent counts nothing" {
  expect flat_metres(at(0, 0, -3), at(300, 400, 42), 10) == 950
  expect flat_metres(at(300, 400, 42), at(0, 0, -3), 10) == 500
  expect flat_metres(at(0, 0, -3), at(300, 400, 42), 0) == 500
}

test "a leg may cross the whole map, from its lowest to its highest" {
  far = max_coordinate
  expect flat_metres(at(-far, -far, -far), at(far, far, far), 999) == 28_284_268 + 19_979_998_002
}
