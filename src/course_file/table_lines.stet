// Reads the 'to' and 'from' lines of a file that has a table.
part of course_file

spec fn has_row(names: [Text], legs: [List<PlannedLeg>], heading: Line, line: Line) -> Bool {
  any origin, row in legs { gives_row(names, heading, line, origin, row) }
}

// The line is the origin's, and the time to each place is the one below that place's name.
spec fn gives_row(
  names: [Text],
  heading: Line,
  line: Line,
  origin: Int,
  row: [PlannedLeg],
) -> Bool {
  0 <= origin < names.size
    and row.size == names.size
    and line.words.size == 1 + heading.words.size
    and line.words[0] == names[origin]
    and every column, name in heading.words {
      every place in 0..names.size {
        if names[place] == name { is_cell(line.words[1 + column], place == origin, row[place]) }
      }
    }
}

spec fn is_cell(word: Text, is_to_itself: Bool, leg: PlannedLeg) -> Bool {
  :given(seconds) = leg else return false
  if is_to_itself {
    seconds == 0 and (word == "-" or times.parse(word) == 0)
  } else {
    times.parse(word) is some(time) and time == seconds
  }
}

spec fn are_given(row: [PlannedLeg]) -> Bool {
  every leg in row { leg is :given(_) }
}

// The table's rows and columns may be in any order. The result's are in the order of `names`.
fn read_table(lines: [Line], names: [Text]) -> List<List<PlannedLeg>> {
  proved require are_distinct(names)
  claim if succeeds {
    result.size == names.size and every row in result { row.size == names.size }
  }

  claim if succeeds {
    every row in result { are_given(row) }
  }

  claim if succeeds {
    every heading in lines {
      if heading.kind == :heading {
        every name in heading.words { names.has(name) } and every line in lines {
          if line.kind == :row { has_row(names, result, heading, line) }
        }
      }
    }
  }

  heading = only_line(lines, :heading)
  columns = read_columns(heading, names)
  var rows = Map<Int, List<PlannedLeg>>()
  for at, line in lines {
    invariant every place, row in rows { 0 <= place < names.size and row.size == names.size }
    invariant every _, row in rows { are_given(row) }
    invariant every earlier in lines[..at] {
      if earlier.kind == :row {
        any place, row in rows { gives_row(names, heading, earlier, place, row) }
      }
    }

    if line.kind != :row { continue }
    name = line.words.first() else fail line.wrong_layout()
    origin = line.place(name, names)
    if rows.has(origin) { fail line.mistake("this is a second row for '{name}'") }
    rows[origin] = read_row(line, origin, columns)
  }

  var legs = List<List<PlannedLeg>>()
  for origin, name in names {
    // Each row goes to its own place.
    invariant legs.size == origin and every earlier, row in legs { rows.get(earlier) == row }

    row = rows.get(origin)
      else fail Mistake { line_number: none, message: "there's no 'from' line for '{name}'" }
    legs.push(row)
  }

  legs
}

// Returns the column of each place.
fn read_columns(heading: Line, names: [Text]) -> List<Int> {
  proved require are_distinct(names)
  claim if succeeds {
    result.size == names.size and heading.words.size == names.size
  }

  claim if succeeds {
    are_distinct(heading.words) and every name in heading.words { names.has(name) }
  }

  claim if succeeds {
    every place, column in result { heading.words.get(column) == names[place] }
  }

  for column, name in heading.words {
    _ = heading.place(name, names)
    if heading.words[..column].has(name) {
      fail heading.mistake("there are two columns for '{name}'")
    }
  }

  var columns = List<Int>()
  for name in names {
    column = heading.words.find(name) else fail heading.mistake("there's no column for '{name}'")
    columns.push(column)
  }

  proof pigeonhole(names, name => name, heading.words)
  proof pigeonhole(heading.words, name => name, names)
  columns
}

fn read_row(line: Line, origin: Int, columns: [Int]) -> List<PlannedLeg> {
  proved require line.words.size > 0, every column in columns { 0 <= column < columns.size }
  claim if succeeds {
    result.size == columns.size and line.words.size == 1 + columns.size and are_given(result)
  }

  claim if succeeds {
    every place, column in columns {
      is_cell(line.words[1 + column], place == origin, result[place])
    }
  }

  cells = line.words[1..]
  if cells.size != columns.size {
    fail line.mistake("expected {columns.size.with_noun("time", "times")}, but found {cells.size}")
  }

  var row = List<PlannedLeg>()
  for destination, column in columns {
    cell = cells[column]
    if destination != origin {
      row.push(:given(line.time(cell)))
    } else if cell == "-" or times.parse(cell) == 0 {
      row.push(:given(0))
    } else {
      fail line.mistake("the time from '{line.words[0]}' to itself has to be - or 0:00")
    }
  }

  row
}
