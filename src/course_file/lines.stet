// Splits a file into lines, and finds those of a kind.
part of course_file

table Kind | keyword: Str | layout: Str {
  limit    | "limit"      | "limit TIME"
  penalty  | "penalty"    | "penalty POINTS"
  start    | "start"      | "start NAME"
  finish   | "finish"     | "finish NAME"
  control  | "control"    | "control NAME POINTS"
  heading  | "to"         | "to NAME NAME ..."
  row      | "from"       | "from NAME TIME TIME ..."
  pace     | "pace"       | "pace TIME"
  punch    | "punch"      | "punch TIME"
  climb    | "climb"      | "climb METRES"
  at       | "at"         | "at NAME EAST NORTH HEIGHT"
  leg      | "leg"        | "leg NAME NAME TIME"
}

// `words` are the ones that follow the keyword.
data Line { number: Int, kind: Kind, words: List<Text> }

// Leaves out comments and blank lines.
fn split_lines(text: Str) -> List<Line> {
  var lines = List<Line>()
  for index, line in text.lines() {
    (content, comment) = line.cut('#')
    if comment is some(remark) and hides_text(remark) {
      fail Mistake {
        line_number: index + 1,
        message: "the comment holds a line break, with more text after it",
      }
    }

    words = content.words().map(word => Text(word))
    keyword = words.first() else continue
    kind = Kind.all.first_where(kind => kind.keyword == keyword) else {
      keywords = Kind.all.map(kind => kind.keyword).join(", ")
      fail Mistake { line_number: index + 1, message: "'{keyword}' isn't one of: {keywords}" }
    }

    lines.push(Line { number: index + 1, kind, words: words[1..] })
  }

  lines
}

fn only_line(lines: [Line], kind: Kind) -> Line {
  claim if succeeds {
    every line in lines {
      if line.kind == kind { line == result }
    }
  }

  optional_line(lines, kind) else fail kind.missing()
}

// The file may leave out a line of this kind, but can't have two.
fn optional_line(lines: [Line], kind: Kind) -> Line? {
  match lines.filter(line => line.kind == kind) {
    [] => none
    [line] => line
    [_, second, ..] => fail second.mistake("this is a second '{kind.keyword}' line")
  }
}

fn Kind.missing(self) -> Mistake {
  Mistake { line_number: none, message: "there's no line '{@layout}'" }
}

fn Line.wrong_layout(self) -> Mistake { @mistake("expected '{@kind.layout}'") }

fn Line.mistake(self, message: Str) -> Mistake { Mistake { line_number: @number, message } }
