// A second reader of course files, written from README.md. It checks the program's reader, so it
// must never share its code or its limits.
import ./sheets { Sheet }

// Returns the course with its times at the pace in use, or none if it has to be refused.
pub fn read_sheet(file: Str, runner_pace: Int? = none) -> Sheet? {
  lines = file.lines().map(line => words_of(line.cut('#').0)).filter(words => words.size > 0)
  var sheet = Sheet {
    limit: try read_time(try setting(lines, "limit")),
    penalty: try read_number(try setting(lines, "penalty")),
    start: try setting(lines, "start"),
    finish: try setting(lines, "finish"),
    controls: [],
    legs: Map(),
  }

  for words in following(lines, "control") {
    [name, value] = words else return none
    sheet.controls.push((name, try read_number(value)))
  }

  places = sheet.places().sorted()
  if sheet.controls.size > 18 or Set.of(places).size != places.size { return none }

  pace_lines = following(lines, "pace").size
  if pace_lines > 0 { sheet.pace = try read_time(try setting(lines, "pace")) }
  if sheet.pace == 0 { return none }

  [columns] = following(lines, "to") else return none
  rows = following(lines, "from")
  if columns.sorted() != places or rows.any(row => row.size != 1 + places.size) { return none }
  if rows.map(row => row[0]).sorted() != places { return none }

  // The four settings, the pace, the heading, the controls and the rows are all that there may be.
  if lines.size != 5 + pace_lines + sheet.controls.size + rows.size { return none }

  for row in rows {
    for column, place in columns {
      cell = row[1 + column]
      seconds = if place == row[0] and cell == "-" { 0 } else { try read_time(cell) }
      if place == row[0] and seconds != 0 { return none }
      sheet.legs[(row[0], place)] = seconds
    }
  }

  if runner_pace is some(pace) {
    file_pace = try sheet.pace
    for _, edit seconds in sheet.legs { seconds = try scaled(seconds, pace, file_pace) }
    sheet.pace = pace
  }

  sheet
}

// Multiplies, divides and rounds up. Returns none if that's too long for a leg.
fn scaled(amount: Int, times: Int, over: Int) -> Int? {
  product = i128(amount) * times
  rounded = product / over + if product % over > 0 { 1 } else { 0 }
  in_range(try Int.of(rounded))
}

pub fn words_of(line: Str) -> List<Text> { line.words().map(word => Text(word)) }

// What follows the keyword, on each line that begins with it.
fn following(lines: [List<Text>], keyword: Str) -> List<List<Text>> {
  lines.filter(words => words[0] == keyword).map(words => copy words[1..])
}

fn setting(lines: [List<Text>], keyword: Str) -> Text? {
  [[word]] = following(lines, keyword) else return none
  word
}

fn read_number(word: Str) -> Int? {
  if word.is_empty() { return none }
  var number = 0
  for digit in word.bytes {
    number = try in_range(number * 10 + (try "0123456789".bytes.find(digit)))
  }

  number
}

fn read_time(word: Str) -> Int? {
  parts = word.split(':').list()
  if parts.size != 2 and parts.size != 3 { return none }
  var seconds = 0
  for at, digits in parts {
    number = try read_number(digits)
    if at > 0 and (digits.size != 2 or number > 59) { return none }
    seconds = seconds * 60 + number
  }

  in_range(seconds)
}

fn in_range(number: Int) -> Int? {
  if number <= 999_999_999 { number } else { none }
}
