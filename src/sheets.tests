// Draws courses and writes their files, for the tests of reading and printing.
import random { Rng }
import ./course { Course, Points, Seconds }
import ./samples { course_of }

// A course as its planner sees it. Places go by name, so nothing here depends on how the program
// numbers them.
pub data Sheet {
  limit: Int,
  penalty: Int,
  start: Text,
  finish: Text,
  controls: List<(Text, Int)>,  // in the order that they're listed
  pace: Int? = none,
  punch: Int? = none,
  legs: Map<(Text, Text), Int>,
  estimates: Set<(Text, Text)> = Set(),
}

pub fn Sheet.places(self) -> List<Text> {
  var places = @controls.map(((name, _)) => name)
  places.push(@start)
  if @finish != @start { places.push(@finish) }
  places
}

// The same course, with its places numbered in the order of `places`.
pub fn Sheet.numbered(self) -> Course {
  places = @places()
  legs = places.map(origin => places.map(place => Seconds(@legs[(origin, place)])))
  course_of(@controls.map(((_, value)) => Points(value)), legs, @limit, @penalty, @punch else 0)
}

// Times are multiples of `step`. Coarse ones make for ties, and for finishes just on a minute.
pub table Scale | step: Int | longest: Int | most_points: Int | widest: Int | most_climb: Int {
  coarse        | 30        | 180          | 3                | 300         | 1
  fine          | 1         | 5000         | 100              | 2000        | 20
  huge          | 1         | 999_999_999  | 999_999_999      | 9_999_999   | 999
}

// Many of these could be mistaken for each other, or for a keyword, a time or a number.
const names: List<Text> = [
  "a", "A", "aa", "ab", "Å", "山", "0", "1", "01", "31", "1:00", "-", "to", "from", "start",
  "finish", "control", "limit", "penalty", "Time", "Place", "run", "old-mill", "St.Olaf's", "pace",
  "at", "leg", "~", "punch",
]

// How many controls a drawn course may have.
pub data ControlCount { fewest: Size, most: Size }

pub fn up_to(most: Size) -> ControlCount { ControlCount { fewest: 0, most } }

// Both ends of the range are always tried.
pub const every_size: List<ControlCount> = [
  ControlCount { fewest: 0, most: 0 },
  ControlCount { fewest: 1, most: 17 },
  ControlCount { fewest: 18, most: 18 },
]

pub fn draw(edit rng: Rng, count: ControlCount, is_loop: Bool, scale: Scale) -> Sheet {
  control_count = rng.between(count.fewest, count.most)
  var unused = copy names
  rng.shuffle(edit unused)
  var sheet = Sheet {
    limit: draw_time(edit rng, scale),
    penalty: rng.between(0, scale.most_points) / rng.between(1, 3).pow(3),
    start: unused[0],
    finish: unused[if is_loop { 0 } else { 1 }],
    controls: [],
    legs: Map(),
  }

  for name in unused[2..2 + control_count] {
    sheet.controls.push((name, rng.between(0, scale.most_points)))
  }

  for origin in sheet.places() {
    for place in sheet.places() {
      sheet.legs[(origin, place)] = if origin == place { 0 } else { draw_time(edit rng, scale) }
    }
  }

  // A short punch leaves more controls worth a visit.
  if rng.chance(0.5) {
    sheet.punch = draw_time(edit rng, scale) / [1, 6][rng.below(2)]
  }

  sheet
}

fn draw_time(edit rng: Rng, scale: Scale) -> Int {
  rng.between(0, scale.longest / scale.step) * scale.step
}

pub fn draw_pace(edit rng: Rng, scale: Scale) -> Int { max(draw_time(edit rng, scale), 1) }

pub fn pick(edit rng: Rng, choices: [Text]) -> Text { choices[rng.below(choices.size)] }

pub fn in_minutes(seconds: Int) -> Text { "{seconds / 60}:{(seconds % 60).zero_pad(2)}" }

pub fn in_hours(seconds: Int) -> Text {
  "{seconds / 3600}:{(seconds % 3600 / 60).zero_pad(2)}:{(seconds % 60).zero_pad(2)}"
}

// A file for this course, with the lines and the columns shuffled.
pub fn Sheet.shuffled_file(self, edit rng: Rng) -> Text {
  lines = @shuffled_lines(edit rng)
  file_of(edit rng, lines)
}

// The words of each line of such a file.
fn Sheet.shuffled_lines(self, edit rng: Rng) -> List<List<Text>> {
  var columns = @places()
  rng.shuffle(edit columns)
  var lines: List<List<Text>> = [[Text("to")] + columns]
  for origin in @places() {
    var row: List<Text> = ["from", origin]
    for place in columns {
      seconds = @legs[(origin, place)]
      var spellings: List<Text> = [in_minutes(seconds), in_hours(seconds)]
      if place == origin { spellings.push("-") }
      row.push(pick(edit rng, spellings))
    }

    lines.push(row)
  }

  @shuffled_with(edit rng, lines)
}

// The same for a drawn map of this course's places, on which some of its legs are timed.
fn Sheet.map_lines(self, edit rng: Rng, scale: Scale) -> List<List<Text>> {
  var lines: List<List<Text>> = [["climb", "{rng.between(0, scale.most_climb)}"]]
  for origin in @places() {
    var words: List<Text> = ["at", origin]
    for _ in 0..3 { words.push("{rng.between(-scale.widest, scale.widest)}") }
    lines.push(words)
    for place in @places() {
      if place != origin and rng.chance(0.25) {
        lines.push(["leg", origin, place, in_minutes(@legs[(origin, place)])])
      }
    }
  }

  @shuffled_with(edit rng, lines)
}

// Adds the settings and the controls to the lines of a table or a map.
fn Sheet.shuffled_with(self, edit rng: Rng, take lines: List<List<Text>>) -> List<List<Text>> {
  lines.append([
    ["limit", pick(edit rng, [in_minutes(@limit), in_hours(@limit)])],
    ["penalty", "{@penalty}"],
    ["start", @start],
    ["finish", @finish],
  ])
  if @pace is some(pace) { lines.push(["pace", in_minutes(pace)]) }
  if @punch is some(punch) {
    lines.push(["punch", pick(edit rng, [in_minutes(punch), in_hours(punch)])])
  }

  // The controls' order settles ties, so they keep it, and fill gaps that are shuffled in.
  for _ in @controls { lines.push([]) }
  rng.shuffle(edit lines)
  for (name, value) in @controls {
    gap = lines.find_where(line => line.is_empty()) else panic("each control has a gap")
    lines[gap] = ["control", name, "{value}"]
  }

  lines
}

pub type Form = plain_table | paced_table | map

// Draws the lines of a sound file. At the huge scale, another pace may make its legs too long.
pub fn draw_lines(
  edit rng: Rng,
  count: ControlCount,
  is_loop: Bool,
  scale: Scale,
  form: Form,
) -> List<List<Text>> {
  var sheet = draw(edit rng, count, is_loop, scale)
  match form {
    :plain_table => sheet.shuffled_lines(edit rng)
    :paced_table => {
      sheet.pace = draw_pace(edit rng, scale)
      sheet.shuffled_lines(edit rng)
    }
    :map => {
      // The longest leg on the largest map just fits at 0:49.
      sheet.pace = if scale == :huge { rng.between(1, 49) } else { draw_pace(edit rng, scale) }
      sheet.map_lines(edit rng, scale)
    }
  }
}

pub fn draw_file(
  edit rng: Rng,
  count: ControlCount,
  is_loop: Bool,
  scale: Scale,
  form: Form,
) -> Text {
  lines = draw_lines(edit rng, count, is_loop, scale, form)
  file_of(edit rng, lines)
}

// Joins the words by any spacing, and may add a comment to a line. It adds no lines.
pub fn file_of(edit rng: Rng, lines: [List<Text>]) -> Text {
  var file = pick(edit rng, ["", "\u{feff}"])
  for words in lines {
    file.add(pick(edit rng, ["", "  "]))
    file.add(words.join(pick(edit rng, [" ", "   ", "\t"])))
    file.add(pick(edit rng, ["\n", "\r\n", " \n", "#\n", " # control extra 5 # limit 0:01\n"]))
  }

  file
}
