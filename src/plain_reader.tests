// A second reader of course files, written from README.md. It checks the program's reader, so it
// must never share its code or its limits.
import ./sheets { Sheet }

pub const odd_breaks: List<Text> = ["\r", "\u{b}", "\u{c}", "\u{85}", "\u{2028}", "\u{2029}"]

pub fn is_unprintable(char: Char) -> Bool {
  char < ' '
    or '\u{7f}' <= char <= '\u{9f}'
    or "\u{2028}\u{2029}\u{202a}\u{202b}\u{202c}\u{202d}\u{202e}".char_list().has(char)
    or "\u{2066}\u{2067}\u{2068}\u{2069}".char_list().has(char)
}

// Returns the course with its times at the pace in use, or none if it has to be refused.
pub fn read_sheet(file: Str, runner_pace: Int? = none) -> Sheet? {
  if file.lines().any(line => shows_more_lines(line.cut('#').1 else "")) { return none }

  lines = file.lines().map(line => words_of(line.cut('#').0)).filter(words => words.size > 0)
  var sheet = Sheet {
    limit: try read_time(try setting(lines, "limit")),
    penalty: try read_number(try setting(lines, "penalty")),
    start: try setting(lines, "start"),
    finish: try setting(lines, "finish"),
    controls: [],
    legs: Map(),
  }

  for words in following(lines, "control") {
    [name, value] = words else return none
    sheet.controls.push((name, try read_number(value)))
  }

  places = sheet.places().sorted()
  if sheet.controls.size > 18 or Set.of(places).size != places.size { return none }
  if places.join("").char_list().any(char => is_unprintable(char)) { return none }

  pace_lines = following(lines, "pace").size
  if pace_lines > 0 { sheet.pace = try read_time(try setting(lines, "pace")) }
  if sheet.pace == 0 or (pace_lines == 0 and runner_pace is not none) { return none }

  punch_lines = following(lines, "punch").size
  if punch_lines > 0 { sheet.punch = try read_time(try setting(lines, "punch")) }

  // Besides the settings and the controls, there may only be a map's lines, or only a table's.
  map_lines = lines.count(words => words[0] is "climb" | "at" | "leg")
  table_lines = lines.count(words => words[0] is "to" | "from")
  if lines.size
      != 4 + pace_lines + punch_lines + sheet.controls.size + max(map_lines, table_lines) {
    return none
  }

  sheet.legs = try if map_lines > 0 { read_timed(lines, places) } else { read_table(lines, places) }
  if runner_pace is some(pace) {
    for _, edit seconds in sheet.legs { seconds = try scaled(seconds, pace, try sheet.pace) }
    sheet.pace = pace
  }

  if map_lines > 0 { with_estimates(sheet, lines) } else { sheet }
}

// Whether an editor that breaks lines at every odd break would show anything below the comment.
fn shows_more_lines(comment: Str) -> Bool {
  var shown = Text(comment)
  for odd_break in odd_breaks { shown = shown.replace(odd_break, "\n") }
  (_, below) = shown.cut('\n')
  (below else "").trim_chars(ascii_set(" \t\n")) != ""
}

fn read_table(lines: [List<Text>], places: List<Text>) -> Map<(Text, Text), Int>? {
  [columns] = following(lines, "to") else return none
  rows = following(lines, "from")
  if columns.sorted() != places or rows.any(row => row.size != 1 + places.size) { return none }
  if rows.map(row => row[0]).sorted() != places { return none }

  var legs = Map<(Text, Text), Int>()
  for row in rows {
    for column, place in columns {
      cell = row[1 + column]
      seconds = if place == row[0] and cell == "-" { 0 } else { try read_time(cell) }
      if place == row[0] and seconds != 0 { return none }
      legs[(row[0], place)] = seconds
    }
  }

  legs
}

fn read_timed(lines: [List<Text>], places: [Text]) -> Map<(Text, Text), Int>? {
  var legs = Map.of(places, place => ((place, place), 0))
  for words in following(lines, "leg") {
    [origin, place, time] = words else return none
    if not places.has(origin) or not places.has(place) or legs.has((origin, place)) { return none }
    legs[(origin, place)] = try read_time(time)
  }

  legs
}

// Fills in the legs that the sheet doesn't have yet.
fn with_estimates(take sheet: Sheet, lines: [List<Text>]) -> Sheet? {
  pace = try sheet.pace
  climb = try read_number(try setting(lines, "climb"))
  spots = following(lines, "at")
  if climb > 999 or spots.any(spot => spot.size != 4) { return none }
  if spots.map(spot => spot[0]).sorted() != sheet.places().sorted() { return none }

  for from in spots {
    for to in spots {
      east = (try read_metres(to[1])) - (try read_metres(from[1]))
      north = (try read_metres(to[2])) - (try read_metres(from[2]))
      rise = (try read_metres(to[3])) - (try read_metres(from[3]))
      if sheet.legs.has((from[0], to[0])) { continue }
      metres = nearest_root(east * east + north * north) + if rise > 0 { climb * rise } else { 0 }
      sheet.legs[(from[0], to[0])] = try scaled(metres, pace, 1000)
      sheet.estimates.add((from[0], to[0]))
    }
  }

  sheet
}

// Finds the largest number that's at most half above the root, a bit at a time.
fn nearest_root(square: Int) -> Int {
  var root = 0
  for bit in reverse 0..26 {
    higher = root + (1 << bit)
    if (2 * higher - 1).pow(2) <= 4 * square { root = higher }
  }

  root
}

fn read_metres(word: Str) -> Int? {
  size = try read_number(word.trim_prefix("-"))
  if size > 9_999_999 { return none }
  if word.starts_with("-") { -size } else { size }
}

// Multiplies, divides and rounds up. Returns none if that's too long for a leg.
fn scaled(amount: Int, factor: Int, over: Int) -> Int? {
  product = i128(amount) * factor
  rounded = product / over + if product % over > 0 { 1 } else { 0 }
  in_range(try Int.of(rounded))
}

pub fn words_of(line: Str) -> List<Text> { line.words().map(word => Text(word)) }

// What follows the keyword, on each line that begins with it.
fn following(lines: [List<Text>], keyword: Str) -> List<List<Text>> {
  lines.filter(words => words[0] == keyword).map(words => copy words[1..])
}

fn setting(lines: [List<Text>], keyword: Str) -> Text? {
  [[word]] = following(lines, keyword) else return none
  word
}

fn read_number(word: Str) -> Int? {
  if word.is_empty() { return none }
  var number = 0
  for digit in word.bytes {
    number = try in_range(number * 10 + (try "0123456789".bytes.find(digit)))
  }

  number
}

fn read_time(word: Str) -> Int? {
  parts = word.split(':').list()
  if parts.size != 2 and parts.size != 3 { return none }
  var seconds = 0
  for at, digits in parts {
    number = try read_number(digits)
    if at > 0 and (digits.size != 2 or number > 59) { return none }
    seconds = seconds * 60 + number
  }

  in_range(seconds)
}

fn in_range(number: Int) -> Int? {
  if number <= 999_999_999 { number } else { none }
}
