// The tests of a file that has a map. Those of measuring a single leg are in terrain.tests.
import random
import server/scenarios { run_command }
import ./course_file { mistake_after, parse, read_or_refuse, sheet_of }
import ./main { expect_report, refusal, with_tool }
import ./plain_reader
import ./samples { hill_map, summit_map }
import ./sheets { Scale }

fn map_mistake_after(before: Str, after: Str) -> Text { mistake_after(before, after, hill_map) }

test "a map's legs are estimated, except in the directions that were timed" {
  plan = parse(each(hill_map, hill_map.lines().reversed().join("\n")))
  expect plan.names == ["top", "S", "F"] and plan.pace == 420
  expect plan.legs == [
    [:estimated(0), :estimated(500), :given(540)],
    [:estimated(800), :estimated(0), :given(0)],
    [:estimated(550), :estimated(400), :estimated(0)],
  ]
}

test "a drawn map is accepted, and gets the plain reader's legs at any pace" (
  seed: u32,
  is_loop: Bool,
  scale: Scale,
) {
  var rng = random.new(seed)
  for count in sheets.every_size {
    file = sheets.draw_file(edit rng, count, is_loop, scale, :map)
    expect sheet_of(parse(file)) == plain_reader.read_sheet(file)

    for pace in [rng.between(1, 100), sheets.draw_pace(edit rng, scale)] {
      expect read_or_refuse(file, pace) == plain_reader.read_sheet(file, pace)
    }
  }
}

test "a map's estimates are marked, and a leg that was timed isn't" with scenarios {
  expect_report(summit_map, """
    Place      Leg  Arrival  Points
    Start              0:00
    Bridge   ~3:30     3:30      10
    Marsh    ~4:23     7:53      20
    Summit  ~11:29    19:22      50
    Finish    6:40    26:02

    Time       26:02  limit 25:00
    Points        80
    Penalty        6  1:02 late: 2 started minutes at 3
    Net score     74
    """)
}

test "a route goes round by estimates where the timed leg is slower" with scenarios {
  course = """
    leg 32 Hut 20:00
    leg Hut 32 20:00
    penalty 5
    pace 6:00
    limit 15:00
    control 31 20
    at 32 512000 6700900 7
    climb 8
    control 32 40
    start Hut
    at Hut 512000 6700000 -3
    at 31 512301 6700402 12
    finish Hut
    """
  expect_report(course, """
    Place    Leg  Arrival  Points
    Hut              0:00
    31     ~3:44     3:44      20
    32     ~3:30     7:14      40
    31     ~3:44    10:58       0  already scored
    Hut    ~3:01    13:59

    Time       13:59  limit 15:00
    Points        60
    Penalty        0  on time
    Net score     60
    """)
}

test "a slow timed leg is no obstacle, until it's timed from nearby too" with scenarios {
  river = summit_map + "\nleg Start Bridge 9:00"
  expect_report(river, """
    Place      Leg  Arrival  Points
    Start              0:00
    Finish   ~0:56     0:56          run past
    Bridge   ~3:27     4:23      10
    Marsh    ~4:23     8:46      20
    Summit  ~11:29    20:15      50
    Finish    6:40    26:55

    Time       26:55  limit 25:00
    Points        80
    Penalty        6  1:55 late: 2 started minutes at 3
    Net score     74
    """)

  // Now the route only goes by the finish to beat the timed leg to Marsh.
  expect_report(river + "\nleg Finish Bridge 9:00", """
    Place      Leg  Arrival  Points
    Start              0:00
    Finish   ~0:56     0:56          run past
    Marsh    ~5:48     6:44      20
    Summit  ~11:29    18:13      50
    Bridge   ~5:21    23:34      10
    Finish   ~3:57    27:31

    Time       27:31  limit 25:00
    Points        80
    Penalty        9  2:31 late: 3 started minutes at 3
    Net score     71
    """)
}

test "a map that has lost its leg lines is solved by estimates alone" with scenarios {
  with_tool(() => {
    expect run_command("-", input: summit_map.cut_text("leg ").0).stdout
      .ends_with("Net score     77\n")
  })
}

test "a map needs one pace and one climb" {
  expect map_mistake_after("pace 7:00", "") == "there's no line 'pace TIME'"
  expect map_mistake_after("climb 10", "") == "there's no line 'climb METRES'"
  expect map_mistake_after("climb 10", "climb") == "7: expected 'climb METRES'"
  expect map_mistake_after("climb 10", "climb 10\nclimb 10") == "8: this is a second 'climb' line"
  expect map_mistake_after("climb 10", each("climb 0", "climb 999")) == "accepted"
  word = each("1000", "-1", "+1", "7.5")
  expect map_mistake_after("climb 10", "climb {word}")
    == "7: '{word}' isn't a whole number from 0 to 999"
}

test "mistakes in the positions are refused" {
  expect map_mistake_after("at F", "# at F") == "there's no 'at' line for 'F'"
  expect map_mistake_after("at F", "at S") == "10: this is a second 'at' line for 'S'"
  expect map_mistake_after("at F", "at G") == "10: 'G' isn't the start, the finish or a control"
  expect map_mistake_after(" 25", "") == "9: expected 'at NAME EAST NORTH HEIGHT'"
  expect map_mistake_after("-300 400 25", "-9999999 9999999 -0") == "accepted"
  word = each("10000000", "-10000000", "+1", "--1", "-", "1.5", "1,000", "99999999999999999999")
  expect map_mistake_after(each("-300", "400", "25"), word)
    == "9: '{word}' isn't a whole number of metres from -9999999 to 9999999"
}

test "a map is refused if a place isn't on it" with scenarios {
  with_tool(() => {
    expect run_command("-", input: summit_map.replace("at Marsh -250 700 90\n", ""))
      == refusal(1, "there's no 'at' line for 'Marsh'")
  })
}

test "mistakes in the timed legs are refused" {
  expect map_mistake_after("leg S F", "leg F top") == "accepted"
  expect map_mistake_after("leg S F", "leg top F")
    == "12: this is a second 'leg' line from 'top' to 'F'"
  expect map_mistake_after("leg S F", "leg S S") == "12: there can't be a leg from 'S' to itself"
  expect map_mistake_after("leg S F", each("leg G F", "leg S G"))
    == "12: 'G' isn't the start, the finish or a control"
  expect map_mistake_after("leg S F", "leg S") == "12: expected 'leg NAME NAME TIME'"
  expect map_mistake_after("9:00", "9")
    == "11: '9' isn't a time such as 4:05 or 1:30:00, up to 277777:46:39"
}

test "a file can't have both a map and a table" {
  (keyword, rest) = each(("climb", "10"), ("at", "S 0 0 0"), ("leg", "S F 1:00"))
  expect mistake_after("6:30 0:00", "6:30 0:00\n{keyword} {rest}")
    == "6: a map can't have a 'to' line, and the '{keyword}' on line 10 makes this file a map"
  expect map_mistake_after("leg S F 0:00", "from S - 6:00 1:00")
    == "12: a map can't have a 'from' line, and the 'climb' on line 7 makes this file a map"
}
