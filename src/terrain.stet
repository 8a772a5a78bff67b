// Measures a leg on the map.

pub const max_coordinate = 9_999_999
pub const max_climb = 999

pub type Coordinate = Int where -max_coordinate <= it <= max_coordinate

// The metres on the flat that cost as much as a metre of ascent.
pub type Climb = Int where 0 <= it <= max_climb

// No leg is longer than two sides of the map, or rises by more than its whole height.
pub type FlatMetres = Int where 0 <= it <= (4 + 2 * max_climb) * max_coordinate

pub data Position { east: Coordinate, north: Coordinate, height: Coordinate }

pub spec fn measures(origin: Position, destination: Position, climb: Int, metres: Int) -> Bool {
  if destination.height > origin.height {
    is_distance(origin, destination, metres - climb * (destination.height - origin.height))
  } else {
    is_distance(origin, destination, metres)
  }
}

// The straight distance is less than half a metre from `metres`. Both are doubled and squared.
spec fn is_distance(origin: Position, destination: Position, metres: Int) -> Bool {
  square = (origin.east - destination.east) * (origin.east - destination.east)
    + (origin.north - destination.north) * (origin.north - destination.north)
  metres >= 0
    and (metres == 0 or (2 * metres - 1) * (2 * metres - 1) < 4 * square)
    and 4 * square < (2 * metres + 1) * (2 * metres + 1)
}

// Returns how far a runner would get on the flat in the time that the leg takes.
pub fn flat_metres(origin: Position, destination: Position, climb: Climb) -> FlatMetres {
  claim never panics
  claim measures(origin, destination, climb, result)

  distance(origin, destination) + climb * max(destination.height - origin.height, 0)
}

// Returns the straight distance by east and north, to the nearest metre.
fn distance(origin: Position, destination: Position) -> Int {
  claim is_distance(origin, destination, result)

  east = destination.east - origin.east
  north = destination.north - origin.north
  square = east * east + north * north
  below = square.isqrt()

  // Halfway to the next metre has the square below * (below + 1) + 1/4, so there are no ties.
  if square > below * (below + 1) { below + 1 } else { below }
}
