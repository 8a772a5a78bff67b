// Reads a course file, whose layout README.md describes.
part map_lines

import ./characters { can_be_shown, hides_text }
import ./course { Course, Pace, Points, Seconds, max_controls, max_number }
import ./plan { PlannedLeg, Plan }
import ./terrain { Climb, Coordinate, Position, max_climb, max_coordinate }
import ./times

// A mistake that's something left out has no line.
pub data Mistake { line_number: Int?, message: Text }

table Kind | keyword: Str | layout: Str {
  limit    | "limit"      | "limit TIME"
  penalty  | "penalty"    | "penalty POINTS"
  start    | "start"      | "start NAME"
  finish   | "finish"     | "finish NAME"
  control  | "control"    | "control NAME POINTS"
  heading  | "to"         | "to NAME NAME ..."
  row      | "from"       | "from NAME TIME TIME ..."
  pace     | "pace"       | "pace TIME"
  punch    | "punch"      | "punch TIME"
  climb    | "climb"      | "climb METRES"
  at       | "at"         | "at NAME EAST NORTH HEIGHT"
  leg      | "leg"        | "leg NAME NAME TIME"
}

// `words` are the ones that follow the keyword.
data Line { number: Int, kind: Kind, words: List<Text> }

data Control { name: Text, value: Points }

pub fn parse(text: Str) -> Plan {
  claim never panics
  claim terminates

  read_plan(split_lines(text))
}

// Whether the plan is as the line says. A heading speaks through the rows below it.
spec fn is_true_of(plan: Plan, line: Line, lines: [Line]) -> Bool {
  match line.kind {
    :limit => line.words is [word] and times.parse(word) == plan.limit
    :penalty => line.words is [word] and word.parse_digits(10) == plan.penalty_per_minute
    :start => line.words is [name] and name == plan.names[plan.start]
    :finish => line.words is [name] and name == plan.names[plan.finish]
    :control => any control, value in plan.values { lists(line, plan.names[control], value) }
    :heading => every name in line.words { plan.names.has(name) }
    :row => every heading in lines {
      if heading.kind == :heading { has_row(plan.names, plan.legs, heading, line) }
    }
    :pace => line.words is [word] and times.parse(word) is some(pace) and plan.pace == pace
    :punch => line.words is [word] and times.parse(word) is some(punch) and plan.punch == punch
    :climb => line.words is [word]
      and word.parse_digits(10) is some(climb)
      and is_mapped(plan.names, plan.legs, lines, climb)
    :at => position_on(line) is not none and any name in plan.names { places(line, name) }
    :leg => has_leg(plan.names, plan.legs, line)
  }
}

spec fn lists(line: Line, name: Text, value: Int) -> Bool {
  line.words.size == 2 and line.words[0] == name and line.words[1].parse_digits(10) == value
}

spec fn has_row(names: [Text], legs: [List<PlannedLeg>], heading: Line, line: Line) -> Bool {
  any origin, row in legs { is_row(names, heading, line, origin, row) }
}

// The line is the origin's, and the time to each place is the one below that place's name.
spec fn is_row(names: [Text], heading: Line, line: Line, origin: Int, row: [PlannedLeg]) -> Bool {
  0 <= origin < names.size
    and row.size == names.size
    and line.words.size == 1 + heading.words.size
    and line.words[0] == names[origin]
    and every column, name in heading.words {
      every place in 0..names.size {
        if names[place] == name { is_cell(line.words[1 + column], place == origin, row[place]) }
      }
    }
}

spec fn is_cell(word: Text, is_to_itself: Bool, leg: PlannedLeg) -> Bool {
  :given(seconds) = leg else return false
  if is_to_itself {
    seconds == 0 and (word == "-" or times.parse(word) == 0)
  } else {
    times.parse(word) is some(time) and time == seconds
  }
}

spec fn are_given(row: [PlannedLeg]) -> Bool {
  every leg in row { leg is :given(_) }
}

spec fn are_distinct(names: [Text]) -> Bool { names.all_distinct(name => name) }

fn read_plan(lines: [Line]) -> Plan {
  // No line is skipped, and no time or value goes to the wrong place.
  claim if succeeds {
    every line in lines { is_true_of(result, line, lines) }
  }

  claim if succeeds { are_distinct(result.names) }
  claim if succeeds {
    (result.pace is not none) == any line in lines { line.kind == :pace }
  }

  claim if succeeds {
    (result.punch is not none) == any line in lines { line.kind == :punch }
  }

  limit_line = only_line(lines, :limit)
  limit = limit_line.time(limit_line.only_word())
  penalty_line = only_line(lines, :penalty)
  penalty_per_minute = penalty_line.points(penalty_line.only_word())
  start_line = only_line(lines, :start)
  start = start_line.name(start_line.only_word())
  finish_line = only_line(lines, :finish)
  finish = finish_line.name(finish_line.only_word())
  controls = read_controls(lines, start, finish)

  var names = controls.map(control => control.name)
  names.push(start)
  if finish != start { names.push(finish) }

  pace = read_pace(lines)
  punch = read_punch(lines)
  legs = if lines.first_where(line => line.kind is :climb | :at | :leg) is some(first) {
    refuse_table(lines, first)
    if pace is none { fail Kind.pace.missing() }
    read_map(lines, names)
  } else {
    read_legs(lines, names)
  }

  Course {
    names,
    values: controls.map(control => control.value),
    start: controls.size,
    finish: names.size - 1,
    limit,
    penalty_per_minute,
    pace,
    punch,
    legs,
  }
}

// Leaves out comments and blank lines.
fn split_lines(text: Str) -> List<Line> {
  var lines = List<Line>()
  for index, line in text.lines() {
    (content, comment) = line.cut('#')
    if comment is some(remark) and hides_text(remark) {
      fail Mistake {
        line_number: index + 1,
        message: "the comment holds a line break, with more text after it",
      }
    }

    words = content.words().map(word => Text(word))
    keyword = words.first() else continue
    kind = Kind.all.first_where(kind => kind.keyword == keyword) else {
      keywords = Kind.all.map(kind => kind.keyword).join(", ")
      fail Mistake { line_number: index + 1, message: "'{keyword}' isn't one of: {keywords}" }
    }

    lines.push(Line { number: index + 1, kind, words: words[1..] })
  }

  lines
}

fn only_line(lines: [Line], kind: Kind) -> Line {
  claim if succeeds {
    every line in lines {
      if line.kind == kind { line == result }
    }
  }

  match lines.filter(line => line.kind == kind) {
    [] => fail kind.missing()
    [line] => line
    [_, second, ..] => fail second.mistake("this is a second '{kind.keyword}' line")
  }
}

fn read_pace(lines: [Line]) -> Pace? {
  if not lines.any(line => line.kind == :pace) { return none }
  line = only_line(lines, :pace)
  word = line.only_word()
  times.parse_pace(word) else fail line.mistake(
    "'{word}' isn't a pace such as 7:00, from 0:01 to {times.format(max_number)}"
  )
}

fn read_punch(lines: [Line]) -> Seconds? {
  if not lines.any(line => line.kind == :punch) { return none }
  line = only_line(lines, :punch)
  line.time(line.only_word())
}

fn read_controls(lines: [Line], start: Str, finish: Str) -> List<Control> {
  claim if succeeds { result.size <= max_controls }
  claim if succeeds { result.all_distinct(control => control.name) }
  claim if succeeds {
    every control in result { control.name != start and control.name != finish }
  }

  claim if succeeds {
    every control in result { can_be_shown(control.name) }
  }

  claim if succeeds {
    every line in lines {
      if line.kind == :control {
        any control in result { lists(line, control.name, control.value) }
      }
    }
  }

  var controls = List<Control>()
  for line in lines {
    if line.kind != :control { continue }
    [name, value] = line.words else fail line.wrong_layout()
    if name == start or name == finish or controls.any(control => control.name == name) {
      fail line.mistake("another place is called '{name}'")
    }

    if controls.size == max_controls {
      fail line.mistake("a course can have at most {max_controls} controls")
    }

    controls.push(Control { name: line.name(name), value: line.points(value) })
  }

  controls
}

// The table's rows and columns may be in any order. The result's are in the order of `names`.
fn read_legs(lines: [Line], names: [Text]) -> List<List<PlannedLeg>> {
  proved require are_distinct(names)
  claim if succeeds {
    result.size == names.size and every row in result { row.size == names.size }
  }

  claim if succeeds {
    every row in result { are_given(row) }
  }

  claim if succeeds {
    every heading in lines {
      if heading.kind == :heading {
        every name in heading.words { names.has(name) } and every line in lines {
          if line.kind == :row { has_row(names, result, heading, line) }
        }
      }
    }
  }

  heading = only_line(lines, :heading)
  columns = read_columns(heading, names)
  var rows = Map<Int, List<PlannedLeg>>()
  for at, line in lines {
    invariant every place, row in rows { 0 <= place < names.size and row.size == names.size }
    invariant every _, row in rows { are_given(row) }
    invariant every earlier in lines[..at] {
      if earlier.kind == :row {
        any place, row in rows { is_row(names, heading, earlier, place, row) }
      }
    }

    if line.kind != :row { continue }
    name = line.words.first() else fail line.wrong_layout()
    origin = line.place(name, names)
    if rows.has(origin) { fail line.mistake("this is a second row for '{name}'") }
    rows[origin] = read_row(line, origin, columns)
  }

  var legs = List<List<PlannedLeg>>()
  for origin, name in names {
    row = rows.get(origin)
      else fail Mistake { line_number: none, message: "there's no 'from' line for '{name}'" }
    legs.push(row)
  }

  legs
}

// Returns the column of each place.
fn read_columns(heading: Line, names: [Text]) -> List<Int> {
  proved require are_distinct(names)
  claim if succeeds {
    result.size == names.size and heading.words.size == names.size
  }

  claim if succeeds {
    are_distinct(heading.words) and every name in heading.words { names.has(name) }
  }

  claim if succeeds {
    every place, column in result { heading.words.get(column) == names[place] }
  }

  for column, name in heading.words {
    _ = heading.place(name, names)
    if heading.words[..column].has(name) {
      fail heading.mistake("there are two columns for '{name}'")
    }
  }

  var columns = List<Int>()
  for name in names {
    column = heading.words.find(name) else fail heading.mistake("there's no column for '{name}'")
    columns.push(column)
  }

  proof pigeonhole(names, name => name, heading.words)
  proof pigeonhole(heading.words, name => name, names)
  columns
}

fn read_row(line: Line, origin: Int, columns: [Int]) -> List<PlannedLeg> {
  proved require line.words.size > 0, every column in columns { 0 <= column < columns.size }
  claim if succeeds {
    result.size == columns.size and line.words.size == 1 + columns.size and are_given(result)
  }

  claim if succeeds {
    every place, column in columns {
      is_cell(line.words[1 + column], place == origin, result[place])
    }
  }

  cells = line.words[1..]
  if cells.size != columns.size {
    fail line.mistake("expected {columns.size.with_noun("time", "times")}, but found {cells.size}")
  }

  var row = List<PlannedLeg>()
  for destination, column in columns {
    cell = cells[column]
    if destination != origin {
      row.push(:given(line.time(cell)))
    } else if cell == "-" or times.parse(cell) == 0 {
      row.push(:given(0))
    } else {
      fail line.mistake("the time from '{line.words[0]}' to itself has to be - or 0:00")
    }
  }

  row
}

fn Kind.missing(self) -> Mistake {
  Mistake { line_number: none, message: "there's no line '{@layout}'" }
}

fn Line.only_word(self) -> Text {
  [word] = @words else fail @wrong_layout()
  word
}

fn Line.name(self, word: Text) -> Text {
  if not can_be_shown(word) {
    fail @mistake("the name '{word}' holds a character that can't be shown")
  }

  word
}

fn Line.place(self, name: Text, names: [Text]) -> Int {
  names.find(name) else fail @mistake("'{name}' isn't the start, the finish or a control")
}

fn Line.time(self, word: Str) -> Seconds {
  times.parse(word) else fail @mistake(
    "'{word}' isn't a time such as 4:05 or 1:30:00, up to {times.format(max_number)}"
  )
}

fn Line.points(self, word: Str) -> Points {
  word.parse_digits_max(10, max_number)
    else fail @mistake("'{word}' isn't a whole number of points from 0 to {max_number}")
}

fn Line.wrong_layout(self) -> Mistake { @mistake("expected '{@kind.layout}'") }

fn Line.mistake(self, message: Str) -> Mistake { Mistake { line_number: @number, message } }
