// Measures a leg on the map.

pub const max_coordinate = 9_999_999
pub const max_climb = 999

pub type Coordinate = Int where -max_coordinate <= it <= max_coordinate

// The metres on the flat that cost as much as a metre of ascent.
pub type Climb = Int where 0 <= it <= max_climb

// No leg is longer than two sides of the map, or rises by more than its whole height.
pub type FlatMetres = Int where 0 <= it <= (4 + 2 * max_climb) * max_coordinate

pub data Position { east: Coordinate, north: Coordinate, height: Coordinate }

// Returns how far a runner would get on the flat in the time that the leg takes.
pub fn flat_metres(origin: Position, destination: Position, climb: Climb) -> FlatMetres {
  distance(origin, destination) + climb * max(destination.height - origin.height, 0)
}

// Returns the straight distance by east and north, to the nearest metre.
fn distance(origin: Position, destination: Position) -> Int {
  east = destination.east - origin.east
  north = destination.north - origin.north
  square = east * east + north * north
  below = square.isqrt()

  // Halfway to the next metre has the square below * (below + 1) + 1/4, so there are no ties.
  if square > below * (below + 1) { below + 1 } else { below }
}
