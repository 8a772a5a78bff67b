// Reads the 'control' lines.
part of course_file

data ListedControl { name: Text, value: Points }

spec fn lists(line: Line, name: Text, value: Int) -> Bool {
  line.words.size == 2 and line.words[0] == name and line.words[1].parse_digits(10) == value
}

fn read_controls(lines: [Line], start: Str, finish: Str) -> List<ListedControl> {
  claim if succeeds { result.size <= max_controls }
  claim if succeeds { result.all_distinct(control => control.name) }
  claim if succeeds {
    every control in result { control.name != start and control.name != finish }
  }

  claim if succeeds {
    every control in result { can_be_shown(control.name) }
  }

  claim if succeeds {
    every line in lines {
      if line.kind == :control {
        any control in result { lists(line, control.name, control.value) }
      }
    }
  }

  var controls = List<ListedControl>()
  for line in lines {
    if line.kind != :control { continue }
    [name, value] = line.words else fail line.wrong_layout()
    if name == start or name == finish or controls.any(control => control.name == name) {
      fail line.mistake("another place is called '{name}'")
    }

    if controls.size == max_controls {
      fail line.mistake("a course can have at most {max_controls} controls")
    }

    controls.push(ListedControl { name: line.name(name), value: line.points(value) })
  }

  controls
}
