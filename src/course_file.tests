// The tests of a file's layout, settings, controls and table, and of damaged files. The helpers are
// also used by the tests of maps, paces, punches and odd characters.
import random
import ./plain_reader
import ./samples { hill_course, hill_map, hill_table }
import ./sheets { Form, Scale, Sheet, file_of, pick, up_to }

// Each of these spoils any file, wherever it's made.
type Slip = lost_line | repeated_line | lost_word | extra_word | wrong_keyword

const odd_words: List<Text> = [
  "", "#", "-", "x", "0", "007", "-1", "+1", "1.5", "1e3", "1_0", "999999999", "1000000000", "0:00",
  "0:00:00", "0:01", "0:1", "0:60", "0:60:00", "-0:01", "277777:46:39", "277777:46:40",
  "999", "1000", "9999999", "-9999999", "10000000", "-10000000", "-0", "~1:00",
]

pub fn sheet_of(plan: Plan, runner_pace: Pace? = none) -> Sheet {
  course = plan.course_at(runner_pace)
  var legs = Map<(Text, Text), Int>(), estimates = Set<(Text, Text)>()
  for origin, row in course.legs {
    for place, leg in row {
      ends = (course.names[origin], course.names[place])
      legs[ends] = leg.seconds
      if place != origin and leg.is_estimate { estimates.add(ends) }
    }
  }

  Sheet {
    limit: course.limit,
    penalty: course.penalty_per_minute,
    start: course.names[course.start],
    finish: course.names[course.finish],
    controls: List.filled_by(course.values.size, at => (course.names[at], Int(course.values[at]))),
    pace: if course.pace is some(pace) { Int(pace) } else { none },
    punch: if course.punch is some(punch) { Int(punch) } else { none },
    legs,
    estimates,
  }
}

pub fn read_or_refuse(file: Str, runner_pace: Pace? = none) -> Sheet? {
  sheet_of(parse(file), runner_pace) catch _ { none }
}

// What's said about a file once some of its text is replaced.
pub fn mistake_after(before: Str, after: Str, file: Str = hill_table) -> Text {
  _ = parse(file.replace(before, after)) catch mistake {
    return if mistake.line_number is some(n) { "{n}: {mistake.message}" } else { mistake.message }
  }

  "accepted"
}

test "a row holds the times from its place" {
  expect parse(hill_table).course_at(none) == hill_course()
}

test "lines may be in any order" {
  expect parse(hill_table.lines().reversed().join("\n")).course_at(none) == hill_course()
}

test "comments, blank lines, tabs, CR LF and a byte-order mark make no difference" {
  text =
    "\u{feff}" + hill_table.replace(" ", " \t").replace("\n", each("\r\n\r\n", " # from S\n#\n"))
  expect parse(text).course_at(none) == hill_course()
}

test "the start may be the finish, and there needn't be controls" {
  course = parse("limit 1:00\npenalty 0\nstart A\nfinish A\nto A\nfrom A -")
  expect (course.names.size, course.values.size, course.start, course.finish) == (1, 0, 0, 0)
}

test "each time and value lands on its leg or control, however the file is shuffled" (
  seed: u32,
  is_loop: Bool,
  scale: Scale,
) {
  var rng = random.new(seed)
  for count in sheets.every_size {
    sheet = sheets.draw(edit rng, count, is_loop, scale)
    expect sheet_of(parse(sheet.shuffled_file(edit rng))) == sheet
  }
}

test "mistakes in the settings are refused" {
  expect mistake_after("limit", "limt")
    == "1: 'limt' isn't one of: limit, penalty, start, finish, control, to, from, pace, punch, climb, at, leg"
  expect mistake_after("limit 10:00", "") == "there's no line 'limit TIME'"
  expect mistake_after("10:00", "10 minutes") == "1: expected 'limit TIME'"
  expect mistake_after("10:00", "10")
    == "1: '10' isn't a time such as 4:05 or 1:30:00, up to 277777:46:39"
  expect mistake_after("penalty 3", "penalty -3")
    == "2: '-3' isn't a whole number of points from 0 to 999999999"
  expect mistake_after("finish F", "finish F\nstart F") == "5: this is a second 'start' line"
}

test "mistakes in the controls are refused" {
  expect mistake_after("top 30", "top") == "5: expected 'control NAME POINTS'"
  expect mistake_after("top 30", "top 1000000000")
    == "5: '1000000000' isn't a whole number of points from 0 to 999999999"
  name = each("top", "S", "F")
  expect mistake_after("top 30", "top 30\ncontrol {name} 5")
    == "6: another place is called '{name}'"
  many = List.filled_by(19, n => "control c{n} 1").join("\n")
  expect mistake_after("control top 30", many) == "23: a course can have at most 18 controls"
}

test "mistakes in the table are refused" {
  expect mistake_after("to S top F", "to S top") == "6: there's no column for 'F'"
  expect mistake_after("to S top F", "to S top F S") == "6: there are two columns for 'S'"
  expect mistake_after("to S top F", "to S top F G")
    == "6: 'G' isn't the start, the finish or a control"
  expect mistake_after("from F", "from G") == "9: 'G' isn't the start, the finish or a control"
  expect mistake_after("from F", "from S") == "9: this is a second row for 'S'"
  expect mistake_after("from F", "# from F") == "there's no 'from' line for 'F'"
  expect mistake_after("from F", "from # F") == "9: expected 'from NAME TIME TIME ...'"
  expect mistake_after(" 2:30", "") == "8: expected 3 times, but found 2"
  expect mistake_after("2:30", "2:30 1:00") == "8: expected 3 times, but found 4"
  expect mistake_after("2:30", "-")
    == "8: '-' isn't a time such as 4:05 or 1:30:00, up to 277777:46:39"
  expect mistake_after("2:00 -", "2:00 0:01")
    == "8: the time from 'top' to itself has to be - or 0:00"
}

test "a file with a damaged byte is refused, or read just as it stands" (
  position: u16,
  new_byte: u8?,
) {
  var bytes = copy each(hill_table, hill_map).bytes
  index = Int(position) % bytes.size
  if new_byte is some(byte) { bytes[index] = byte } else { bytes.truncate(index) }
  file = bytes.utf8_lossy()
  expect read_or_refuse(file) == plain_reader.read_sheet(file)
}

test "a line or a word too few or too many is refused, and a bad line is named" (
  seed: u32,
  is_loop: Bool,
  slip: Slip,
) {
  var rng = random.new(seed)
  sound = sheets.draw_lines(edit rng, up_to(3), is_loop, :fine, each(Form.plain_table, Form.map))
  for at, words in sound {
    // A file needn't have any 'leg' or 'punch' lines.
    if slip == :lost_line and words[0] is "leg" | "punch" { continue }

    var lines = copy sound
    word = rng.below(words.size)
    match slip {
      :lost_line => _ = lines.remove(at)
      :repeated_line => lines.insert(at, words)
      :lost_word => _ = lines[at].remove(max(word, 1))
      :extra_word => lines[at].insert(word, words[word])
      :wrong_keyword => lines[at][0] = words[0].upper_ascii()
    }

    file = file_of(edit rng, lines)
    _ = parse(file) catch mistake {
      if slip != :lost_line {
        expect mistake.line_number == at + if slip == :repeated_line { 2 } else { 1 }
      }

      continue
    }

    panic("this file was accepted:\n{file}")
  }
}

test "a file with any word replaced is refused, or read just as it stands" (
  seed: u32,
  is_loop: Bool,
) {
  var rng = random.new(seed)
  sound = sheets.draw_lines(edit rng, up_to(2), is_loop, :fine, each(Form.all))
  own_words = sound.flat_map(words => words)
  for at, words in sound {
    for word in 0..words.size {
      var lines = copy sound
      lines[at][word] = if rng.chance(0.5) {
        pick(edit rng, odd_words)
      } else {
        pick(edit rng, own_words)
      }

      file = file_of(edit rng, lines)
      expect read_or_refuse(file) == plain_reader.read_sheet(file)
    }
  }
}
