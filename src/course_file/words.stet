// Reads a word of a line as a name, a time or a number. A mistake in it is put on that line.
part of course_file

fn Line.only_word(self) -> Text {
  [word] = @words else fail @wrong_layout()
  word
}

fn Line.name(self, word: Text) -> Text {
  if not can_be_shown(word) {
    fail @mistake("the name '{word}' holds a character that can't be shown")
  }

  word
}

fn Line.place(self, name: Text, names: [Text]) -> Int {
  names.find(name) else fail @mistake("'{name}' isn't the start, the finish or a control")
}

fn Line.time(self, word: Str) -> Seconds {
  times.parse(word) else fail @mistake(
    "'{word}' isn't a time such as 4:05 or 1:30:00, up to {times.format(max_number)}"
  )
}

fn Line.pace(self, word: Str) -> Pace {
  times.parse_pace(word) else fail @mistake(
    "'{word}' isn't a pace such as 7:00, from 0:01 to {times.format(max_number)}"
  )
}

fn Line.points(self, word: Str) -> Points {
  word.parse_digits_max(10, max_number)
    else fail @mistake("'{word}' isn't a whole number of points from 0 to {max_number}")
}

fn Line.climb(self, word: Str) -> Climb {
  word.parse_digits_max(10, max_climb)
    else fail @mistake("'{word}' isn't a whole number from 0 to {max_climb}")
}

fn Line.coordinate(self, word: Str) -> Coordinate {
  parse_coordinate(word) else fail @mistake(
    "'{word}' isn't a whole number of metres from -{max_coordinate} to {max_coordinate}"
  )
}

// No number in the file may have a plus sign.
fn parse_coordinate(word: Str) -> Coordinate? {
  if word.starts_with("+") { none } else { Coordinate.of(try word.to_int()) }
}
