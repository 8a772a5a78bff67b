// Reads and writes times as a stopwatch shows them.
import ./course { Pace, Seconds, max_number }

// Reads M:SS, with any number of minutes, or H:MM:SS. A bare number could mean minutes or seconds,
// so it's refused.
pub fn parse(text: Str) -> Seconds? {
  claim never panics

  seconds = match text.split(':').list() {
    [m, s] => (try leading_part(m)) * 60 + (try later_part(s))
    [h, m, s] => (try leading_part(h)) * 3600 + (try later_part(m)) * 60 + (try later_part(s))
    else => return none
  }

  Seconds.of(seconds)
}

pub fn parse_pace(text: Str) -> Pace? { Pace.of(try parse(text)) }

fn leading_part(digits: Str) -> Int? { digits.parse_digits_max(10, max_number) }

fn later_part(digits: Str) -> Int? {
  if digits.size == 2 { digits.parse_digits_max(10, 59) } else { none }
}

pub fn format(seconds: Int) -> Text {
  require seconds >= 0

  minutes = seconds / 60
  rest = (seconds % 60).zero_pad(2)
  if minutes < 60 {
    "{minutes}:{rest}"
  } else {
    "{minutes / 60}:{(minutes % 60).zero_pad(2)}:{rest}"
  }
}

expect parse("0:00") == 0
expect parse("4:05") == 245
expect parse("90:00") == 5400
expect parse("1:30:01") == 5401
expect parse("277777:46:39") == max_number
expect parse_pace("0:01") == 1
expect parse_pace("0:00") is none
expect [0, 59, 3599, 3600].map(seconds => format(seconds)) == ["0:00", "0:59", "59:59", "1:00:00"]

test "anything else is refused" {
  expect parse(each("", "90", "4:5", "4:60", "4:005", ":30", "4:", "-4:00", "4:+5", "4:05.5"))
    is none
}

test "hours are held to the same rules" {
  expect parse(
    each("1:60:00", "1:5:00", "1:00:00:00", "277777:46:40", "99999999999999999999:00:00")
  ) is none
}

test "a time reads back as it was written" (seconds: Seconds) {
  expect parse(format(seconds)) == seconds
}
