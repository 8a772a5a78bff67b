// Reads the lines of a file that has a map in place of a table.
part of course_file

spec fn places(line: Line, name: Text) -> Bool {
  line.kind == :at and line.words.size == 4 and line.words[0] == name
}

spec fn position_on(line: Line) -> Position? {
  if line.words.size != 4 { return none }
  Position {
    east: try Coordinate.of(try line.words[1].to_int()),
    north: try Coordinate.of(try line.words[2].to_int()),
    height: try Coordinate.of(try line.words[3].to_int()),
  }
}

spec fn times_leg(line: Line, origin: Text, destination: Text, leg: PlannedLeg) -> Bool {
  :given(seconds) = leg else return false
  line.words.size == 3
    and line.words[0] == origin
    and line.words[1] == destination
    and times.parse(line.words[2]) == seconds
}

spec fn has_leg(names: [Text], legs: [List<PlannedLeg>], line: Line) -> Bool {
  any origin, row in legs {
    any destination, leg in row {
      origin < names.size
        and destination < names.size
        and times_leg(line, names[origin], names[destination], leg)
    }
  }
}

spec fn is_mapped(names: [Text], legs: [List<PlannedLeg>], lines: [Line], climb: Int) -> Bool {
  (every name in names {
    any line in lines { places(line, name) }
  })
    and every origin, row in legs {
      every destination, leg in row {
        origin < names.size
          and destination < names.size
          and is_mapped_leg(lines, climb, names[origin], names[destination], leg)
      }
    }
}

// A given time comes from a 'leg' line, and an estimate from the 'at' lines of the leg's ends.
spec fn is_mapped_leg(
  lines: [Line],
  climb: Int,
  origin: Text,
  destination: Text,
  leg: PlannedLeg,
) -> Bool {
  match leg {
    :given(_) => any line in lines {
      line.kind == :leg and times_leg(line, origin, destination, leg)
    }
    :estimated(metres) => every from in lines {
      every to in lines {
        if places(from, origin) and places(to, destination) {
          position_on(from) is some(a)
            and position_on(to) is some(b)
            and terrain.measures(a, b, climb, metres)
        }
      }
    }
  }
}

// `first` is the first line that makes the file a map.
fn refuse_table(lines: [Line], first: Line) {
  line = lines.first_where(line => line.kind is :heading | :row) else return
  fail line.mistake(
    "a map can't have a '{line.kind.keyword}' line, "
      + "and the '{first.kind.keyword}' on line {first.number} makes this file a map"
  )
}

// Estimates every leg, and then replaces those that were timed.
fn read_map(lines: [Line], names: [Text]) -> List<List<PlannedLeg>> {
  proved require are_distinct(names)
  claim if succeeds {
    result.size == names.size and every row in result { row.size == names.size }
  }

  claim if succeeds {
    every line in lines {
      if line.kind == :climb {
        line.words is [word]
          and word.parse_digits(10) is some(climb)
          and is_mapped(names, result, lines, climb)
      }
    }
  }

  claim if succeeds {
    every line in lines {
      if line.kind == :leg { has_leg(names, result, line) }
    }
  }

  claim if succeeds {
    every line in lines {
      if line.kind == :at {
        position_on(line) is not none and any name in names { places(line, name) }
      }
    }
  }

  climb_line = only_line(lines, :climb)
  climb = climb_line.climb(climb_line.only_word())
  positions = read_positions(lines, names)
  var legs = positions.map(origin => {
    positions.map(
      destination => PlannedLeg.estimated(terrain.flat_metres(origin, destination, climb))
    )
  })

  for line in lines {
    if line.kind != :leg { continue }
    [from, to, time] = line.words else fail line.wrong_layout()
    origin = line.place(from, names)
    destination = line.place(to, names)
    if origin == destination {
      fail line.mistake("there can't be a leg from '{from}' to itself")
    }

    if legs[origin][destination] is :given(_) {
      fail line.mistake("this is a second 'leg' line from '{from}' to '{to}'")
    }

    legs[origin][destination] = :given(line.time(time))
  }

  legs
}

// The result is in the order of `names`.
fn read_positions(lines: [Line], names: [Text]) -> List<Position> {
  proved require are_distinct(names)
  claim if succeeds { result.size == names.size }
  claim if succeeds {
    every name in names {
      any line in lines { places(line, name) }
    }
  }

  claim if succeeds {
    every line in lines {
      if line.kind == :at {
        any place, name in names { places(line, name) and position_on(line) == result[place] }
      }
    }
  }

  var found = Map<Int, Position>()
  for at, line in lines {
    invariant every place, _ in found {
      0 <= place < names.size and any earlier in lines { places(earlier, names[place]) }
    }

    invariant every earlier in lines[..at] {
      if earlier.kind == :at {
        any place, position in found {
          places(earlier, names[place]) and position_on(earlier) == position
        }
      }
    }

    if line.kind != :at { continue }
    [name, east, north, height] = line.words else fail line.wrong_layout()
    place = line.place(name, names)
    if found.has(place) { fail line.mistake("this is a second 'at' line for '{name}'") }
    found[place] = Position {
      east: line.coordinate(east),
      north: line.coordinate(north),
      height: line.coordinate(height),
    }
  }

  var positions = List<Position>()
  for place, name in names {
    invariant positions.size == place
    invariant every earlier, position in positions { found.get(earlier) == position }

    position = found.get(place)
      else fail Mistake { line_number: none, message: "there's no 'at' line for '{name}'" }
    positions.push(position)
  }

  positions
}
