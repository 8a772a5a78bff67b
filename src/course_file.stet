// Reads a course file, whose layout README.md describes.
import ./course { Course, Points, Seconds, max_controls, max_number }
import ./times

// A mistake that's something left out has no line.
pub data Mistake { line_number: Int?, message: Text }

table Kind | keyword: Str | layout: Str {
  limit    | "limit"      | "limit TIME"
  penalty  | "penalty"    | "penalty POINTS"
  start    | "start"      | "start NAME"
  finish   | "finish"     | "finish NAME"
  control  | "control"    | "control NAME POINTS"
  heading  | "to"         | "to NAME NAME ..."
  row      | "from"       | "from NAME TIME TIME ..."
}

// `words` are the ones that follow the keyword.
data Line { number: Int, kind: Kind, words: List<Text> }

data Control { name: Text, value: Points }

pub fn parse(text: Str) -> Course {
  lines = split_lines(text)
  limit_line = only_line(lines, :limit)
  limit = limit_line.time(limit_line.only_word())
  penalty_line = only_line(lines, :penalty)
  penalty_per_minute = penalty_line.points(penalty_line.only_word())
  start = only_line(lines, :start).only_word()
  finish = only_line(lines, :finish).only_word()
  controls = read_controls(lines, start, finish)

  var names = controls.map(control => control.name)
  names.push(start)
  if finish != start { names.push(finish) }

  Course {
    names,
    values: controls.map(control => control.value),
    start: controls.size,
    finish: names.size - 1,
    limit,
    penalty_per_minute,
    legs: read_legs(lines, names),
  }
}

// Leaves out comments and blank lines.
fn split_lines(text: Str) -> List<Line> {
  var lines = List<Line>()
  for index, line in text.lines() {
    (content, _) = line.cut('#')
    words = content.words().map(word => Text(word))
    keyword = words.first() else continue
    kind = Kind.all.first_where(kind => kind.keyword == keyword) else {
      keywords = Kind.all.map(kind => kind.keyword).join(", ")
      fail Mistake { line_number: index + 1, message: "'{keyword}' isn't one of: {keywords}" }
    }

    lines.push(Line { number: index + 1, kind, words: words[1..] })
  }

  lines
}

fn only_line(lines: [Line], kind: Kind) -> Line {
  match lines.filter(line => line.kind == kind) {
    [] => fail Mistake { line_number: none, message: "there's no line '{kind.layout}'" }
    [line] => line
    [_, second, ..] => fail second.mistake("this is a second '{kind.keyword}' line")
  }
}

fn read_controls(lines: [Line], start: Str, finish: Str) -> List<Control> {
  var controls = List<Control>()
  for line in lines {
    if line.kind != :control { continue }
    [name, value] = line.words else fail line.wrong_layout()
    if name == start or name == finish or controls.any(control => control.name == name) {
      fail line.mistake("another place is called '{name}'")
    }

    if controls.size == max_controls {
      fail line.mistake("a course can have at most {max_controls} controls")
    }

    controls.push(Control { name, value: line.points(value) })
  }

  controls
}

// The table's rows and columns may be in any order. The result's are in the order of `names`.
fn read_legs(lines: [Line], names: [Text]) -> List<List<Seconds>> {
  columns = read_columns(only_line(lines, :heading), names)
  var rows = Map<Int, List<Seconds>>()
  for line in lines {
    if line.kind != :row { continue }
    name = line.words.first() else fail line.wrong_layout()
    origin = line.place(name, names)
    if rows.has(origin) { fail line.mistake("this is a second row for '{name}'") }
    rows[origin] = read_row(line, origin, columns)
  }

  var legs = List<List<Seconds>>()
  for origin, name in names {
    row = rows.get(origin)
      else fail Mistake { line_number: none, message: "there's no 'from' line for '{name}'" }
    legs.push(row)
  }

  legs
}

// Returns the column of each place.
fn read_columns(heading: Line, names: [Text]) -> List<Int> {
  for column, name in heading.words {
    _ = heading.place(name, names)
    if heading.words[..column].has(name) {
      fail heading.mistake("there are two columns for '{name}'")
    }
  }

  var columns = List<Int>()
  for name in names {
    column = heading.words.find(name) else fail heading.mistake("there's no column for '{name}'")
    columns.push(column)
  }

  columns
}

fn read_row(line: Line, origin: Int, columns: [Int]) -> List<Seconds> {
  cells = line.words[1..]
  if cells.size != columns.size {
    fail line.mistake("expected {columns.size.with_noun("time", "times")}, but found {cells.size}")
  }

  var row = List<Seconds>()
  for destination, column in columns {
    cell = cells[column]
    if destination != origin {
      row.push(line.time(cell))
    } else if cell == "-" or times.parse(cell) == 0 {
      row.push(0)
    } else {
      fail line.mistake("the time from '{line.words[0]}' to itself has to be - or 0:00")
    }
  }

  row
}

fn Line.only_word(self) -> Text {
  [word] = @words else fail @wrong_layout()
  word
}

fn Line.place(self, name: Text, names: [Text]) -> Int {
  names.find(name) else fail @mistake("'{name}' isn't the start, the finish or a control")
}

fn Line.time(self, word: Str) -> Seconds {
  times.parse(word) else fail @mistake(
    "'{word}' isn't a time such as 4:05 or 1:30:00, up to {times.format(max_number)}"
  )
}

fn Line.points(self, word: Str) -> Points {
  word.parse_digits_max(10, max_number)
    else fail @mistake("'{word}' isn't a whole number of points from 0 to {max_number}")
}

fn Line.wrong_layout(self) -> Mistake { @mistake("expected '{@kind.layout}'") }

fn Line.mistake(self, message: Str) -> Mistake { Mistake { line_number: @number, message } }
