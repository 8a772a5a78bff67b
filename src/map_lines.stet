// Reads the lines of a file that has a map in place of a table.
part of course_file

// `first` is the first line that makes the file a map.
fn refuse_table(lines: [Line], first: Line) {
  line = lines.first_where(line => line.kind is :heading | :row) else return
  fail line.mistake(
    "a map can't have a '{line.kind.keyword}' line, "
      + "and the '{first.kind.keyword}' on line {first.number} makes this file a map"
  )
}

// Estimates every leg, and then replaces those that were timed.
fn read_map(lines: [Line], names: [Text]) -> List<List<Leg>> {
  climb_line = only_line(lines, :climb)
  climb = climb_line.climb(climb_line.only_word())
  positions = read_positions(lines, names)
  var legs = positions.map(origin => {
    positions.map(destination => Leg.estimated(terrain.flat_metres(origin, destination, climb)))
  })

  for line in lines {
    if line.kind != :leg { continue }
    [from, to, time] = line.words else fail line.wrong_layout()
    origin = line.place(from, names)
    destination = line.place(to, names)
    if origin == destination {
      fail line.mistake("there can't be a leg from '{from}' to itself")
    }

    if legs[origin][destination] is :given(_) {
      fail line.mistake("this is a second 'leg' line from '{from}' to '{to}'")
    }

    legs[origin][destination] = :given(line.time(time))
  }

  legs
}

// The result is in the order of `names`.
fn read_positions(lines: [Line], names: [Text]) -> List<Position> {
  var found = Map<Int, Position>()
  for line in lines {
    if line.kind != :at { continue }
    [name, east, north, height] = line.words else fail line.wrong_layout()
    place = line.place(name, names)
    if found.has(place) { fail line.mistake("this is a second 'at' line for '{name}'") }
    found[place] = Position {
      east: line.coordinate(east),
      north: line.coordinate(north),
      height: line.coordinate(height),
    }
  }

  var positions = List<Position>()
  for place, name in names {
    position = found.get(place)
      else fail Mistake { line_number: none, message: "there's no 'at' line for '{name}'" }
    positions.push(position)
  }

  positions
}

fn Line.climb(self, word: Str) -> Climb {
  word.parse_digits_max(10, max_climb)
    else fail @mistake("'{word}' isn't a whole number from 0 to {max_climb}")
}

fn Line.coordinate(self, word: Str) -> Coordinate {
  parse_coordinate(word) else fail @mistake(
    "'{word}' isn't a whole number of metres from -{max_coordinate} to {max_coordinate}"
  )
}

// No number in the file may have a plus sign.
fn parse_coordinate(word: Str) -> Coordinate? {
  if word.starts_with("+") { none } else { Coordinate.of(try word.to_int()) }
}
