// The tests of odd breaks in comments, and then of names that can't be shown.
import random
import server/scenarios { run_command }
import ./course_file { mistake_after, parse, read_or_refuse }
import ./main { expect_report, expect_table, refusal, with_tool }
import ./plain_reader { odd_breaks }
import ./samples { hill_course, hill_table, summit_map }
import ./sheets { Form, file_of, pick, up_to }

const hut_table = """
  limit 10:00
  penalty 4
  start Hut
  finish Hut
  control A 10
  to A Hut
  from A - 2:50
  from Hut 3:00 -

  """

// This goes well past the last character that has a rule of its own.
fn first_characters() -> List<Text> {
  List.filled_by(0x2100, code => "{Char.of(u32(code)) else never}")
}

// Draws a character that can't be printed, or one of their neighbours, or a joiner or a mark.
fn draw_odd_character(edit rng: random.Rng) -> Char {
  ranges = [(0, 0x20), (0x7e, 0xa0), (0x200c, 0x200f), (0x2027, 0x202f), (0x2065, 0x206a)]
  (low, high) = ranges[rng.below(ranges.size)]
  Char.of(u32(rng.between(low, high))) else never
}

test "a line that's hidden in a comment is refused" with scenarios {
  refused = refusal(1, "line 9: the comment holds a line break, with more text after it")
  with_tool(() => {
    expect run_command("-", input: hut_table + "# stops\rpunch 0:15\n") == refused
    expect run_command(
      "--table -",
      input: summit_map.replace("climb 10", "climb 10 # river\u{2028}leg Start Bridge 9:00"),
    ) == refused
  })
}

test "a comment may end in odd breaks, and hold other control characters" with scenarios {
  course = hut_table.replace("\n", "\r\n")
    + "# stops\r\r\n#\tbold \u{1b}[1m page\u{c} \u{2028}\t\npunch 0:15 # pin\r"
  expect_report(course, """
    Place   Leg  Arrival  Points
    Hut             0:00
    A      3:15     3:15      10
    Hut    2:50     6:05

    Time       6:05  limit 10:00
    Points       10
    Penalty       0  on time
    Net score    10
    """)
}

// An editor shows the same lines as before, so the file mustn't be read as another course.
test "no line is lost in the comment above it, whatever break comes between them" (
  seed: u32,
  is_loop: Bool,
  form: Form,
) {
  var rng = random.new(seed)
  lines = sheets.draw_lines(edit rng, up_to(2), is_loop, :fine, form)
  for at in 1..lines.size {
    above = lines[..at].map(words => words.join(" ")).join(pick(edit rng, ["\n", "\r\n"]))
    comment = pick(edit rng, ["#", " # river", " # a # b ", "\t# 山\u{2029}\t"])
    file = above + comment + pick(edit rng, odd_breaks) + file_of(edit rng, lines[at..])
    _ = parse(file) catch mistake {
      expect mistake.line_number == at and mistake.message.contains("comment holds a line break")
      continue
    }

    panic("this file was accepted:\n{file}")
  }
}

test "a drawn comment is ignored, unless text follows a break in it" (seed: u32) {
  var rng = random.new(seed)
  pieces = odd_breaks + [" ", "\t", "#", "x", "punch 0:15", "\u{1b}", "\u{a0}", "\u{feff}", "\n#"]
  for size in 0..8 {
    comment = List.filled_by(size, _ => pick(edit rng, pieces)).join("")
    file = "{hill_table} #{comment}{pick(edit rng, ["", "\n", "\r\n"])}"
    expect read_or_refuse(file) == plain_reader.read_sheet(file)
  }
}

test "only a line feed or an odd break can end a comment's line" {
  refused =
    first_characters().filter(character => read_or_refuse("#{character}x\n{hill_table}") is none)
  expect refused == (odd_breaks + ["\n"]).sorted()
}

test "a tab, a carriage return or a form feed still separates words" {
  expect parse(hill_table.replace(" ", each("\t", "\r", "\u{c}"))).course_at(none) == hill_course()
}

test "a name that can't be shown is refused, with or without --table" with scenarios {
  with_tool(() => {
    for arguments in ["-", "--table -"] {
      expect run_command(arguments, input: hut_table.replace("A", "Br\u{1b}[2Jidge"))
        == refusal(1, `line 5: the name 'Br\x1b[2Jidge' holds a character that can't be shown`)
      expect run_command(arguments, input: hut_table.replace("Hut", "Hut\u{202e}"))
        == refusal(1, `line 3: the name 'Hut\xe2\x80\xae' holds a character that can't be shown`)
    }
  })
}

test "a name is refused for just the characters that can't be shown" {
  set_time_limit(120s)
  (old_name, line_number) = each(("S", 3), ("F", 4), ("top", 5))
  for character in first_characters() {
    if character is " " | "\t" | "\n" | "\r" | "\u{c}" | "#" { continue }
    name = "a{character}b"
    if plain_reader.is_unprintable(character.char_list()[0]) {
      expect mistake_after(old_name, name)
        == "{line_number}: the name '{name}' holds a character that can't be shown"
    } else {
      expect parse(hill_table.replace(old_name, name)).names.has(name)
    }
  }
}

test "--table keeps a name's accents and direction marks" with scenarios {
  printed = """
    limit 10:00
    penalty 4
    start Hut
    finish Hut
    control Höhe\u{200f} 10

    to          Hut  Höhe\u{200f}
    from Hut      -  3:00
    from Höhe\u{200f}  2:50     -
    """
  expect_table(hut_table.replace("A", "Höhe\u{200f}"), printed)
}

test "whatever word has an odd character, nothing that's printed can disturb a terminal" (
  seed: u32,
  is_loop: Bool,
  form: Form,
) with scenarios {
  var rng = random.new(seed)
  with_tool(() => {
    sound = sheets.draw_lines(edit rng, up_to(2), is_loop, :coarse, form)

    // A word is changed wherever it's used, so that a renamed place still fits the other lines.
    for word in Set.of(sound.flat_map(words => words)) {
      odd = draw_odd_character(edit rng)
      changed = pick(edit rng, ["{odd}{word}", "{word}{odd}", "{word}{odd}x"])
      lines = sound.map(words => words.map(each_word => if each_word == word {
        changed
      } else {
        each_word
      }))

      file = file_of(edit rng, lines)
      run = run_command(pick(edit rng, ["-", "--table -"]), input: file)
      shown = run.stdout.replace("\n", "") + run.stderr.trim_suffix("\n")
      expect not shown.char_list().any(char => plain_reader.is_unprintable(char))
      if plain_reader.read_sheet(file) is none {
        expect run.exit_code == 1 and run.stdout == ""
      } else {
        expect run.exit_code == 0
      }
    }
  })
}
