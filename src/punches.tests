// The tests of the 'punch' line, in the order that it's read, scored, searched with and printed.
import random
import server/scenarios { CommandResult, run_command }
import ./course { Course, Seconds }
import ./course_file { mistake_after, parse }
import ./main { expect_report, expect_table, refusal, with_tool }
import ./samples { course_of, hill_map, hill_table, out_and_back, slope, spur, summit_map }
import ./scoring { score }
import ./search { best_route }
import ./sheets { Form, up_to }

const punched_table = """
  limit 10:00
  penalty 4
  start Hut
  finish Hut
  control A 10
  control B 30
  punch 0:15
  to A B Hut
  from A - 3:20 2:50
  from B 3:40 - 3:10
  from Hut 3:00 4:30 -
  """

test "a table or a map may have a punch line anywhere, with any time" {
  file = each(hill_table, hill_map)
  expect parse(file).punch is none
  expect parse("punch 0:00\n{file}").punch == 0
  expect parse("{file}\npunch 277777:46:39").punch == 999_999_999
}

test "mistakes in the punch are refused" {
  expect mistake_after("penalty 3", "penalty 3\n{each("punch", "punch 0:15 0:15")}")
    == "3: expected 'punch TIME'"
  expect mistake_after("penalty 3", "penalty 3\npunch 0:15\npunch 0:15")
    == "4: this is a second 'punch' line"
  word = each("15", "-", "-0:15", "0:60", "277777:46:40")
  expect mistake_after("penalty 3", "penalty 3\npunch {word}")
    == "3: '{word}' isn't a time such as 4:05 or 1:30:00, up to 277777:46:39"
}

test "a bad punch or a second one is refused, and its line is named" with scenarios {
  with_tool(() => {
    expect run_command("-", input: punched_table + "\npunch 0:10")
      == refusal(1, "line 12: this is a second 'punch' line")
    expect run_command("-", input: punched_table.replace("0:15", "15"))
      == refusal(1, "line 7: '15' isn't a time such as 4:05 or 1:30:00, up to 277777:46:39")
  })
}

test "a control's punch is in its arrival time, the first time only, and counts toward the limit" {
  card = score(Course { ..slope(), punch: 16 }, [0, 1, 0, 2])
  expect card.arrivals.map(arrival => arrival.seconds) == [416, 482, 682, 782]
  expect (card.seconds, card.late_minutes, card.net) == (782, 4, 12)
}

test "there's no punch at the start, at the finish or at a control that's worth 0" {
  course = Course { ..slope(), values: [30, 0], punch: 16 }
  expect score(course, [1, 2, 0, 2]).arrivals.map(arrival => arrival.seconds)
    == [150, 210, 626, 726]
}

test "a punch counts toward the limit" {
  expect best_route(Course { ..out_and_back(9, 615), punch: 15 }) == [0, 1]
  expect best_route(Course { ..out_and_back(9, 614), punch: 15 }) == []
}

test "a slower leg is taken to keep clear of a control that isn't worth its punch" {
  // It's 9:40 from the start to the finish past the control, and 10:00 by the direct leg.
  legs: List<List<Seconds>> = [[0, 900, 290], [290, 0, 600], [900, 900, 0]]
  expect best_route(course_of([5], legs, 600, 9, punch: 20)) == [0, 2]
  expect best_route(course_of([5], legs, 600, 9, punch: 21)) == [2]
  expect best_route(course_of([0], legs, 600, 9, punch: 21)) == [0, 2]
}

test "the way back from a dead end passes its controls with no second punch" {
  // A path leads from the start past controls 0 to 3, and each step takes a minute either way.
  legs = List.filled_by(5, a => {
    List.filled_by(5, b => Seconds(if ((a + 1) % 5 - (b + 1) % 5).abs() == 1 { 60 } else { 900 }))
  })

  expect best_route(course_of([5, 5, 5, 5], legs, 600, 9, punch: 30)) == [0, 1, 2, 3, 2, 1, 0, 4]
  expect best_route(course_of([5, 5, 5, 5], legs, 599, 9, punch: 30)) == [0, 1, 2, 1, 0, 4]
}

test "a row where a control scores includes its punch" with scenarios {
  expect_report(punched_table, """
    Place   Leg  Arrival  Points
    Hut             0:00
    A      3:15     3:15      10
    B      3:35     6:50      30
    Hut    3:10    10:00

    Time       10:00  limit 10:00
    Points        40
    Penalty        0  on time
    Net score     40
    """)
}

test "punches can make a route late" with scenarios {
  expect_report(punched_table.replace("limit 10:00", "limit 9:59"), """
    Place   Leg  Arrival  Points
    Hut             0:00
    A      3:15     3:15      10
    B      3:35     6:50      30
    Hut    3:10    10:00

    Time       10:00  limit 9:59
    Points        40
    Penalty        4  0:01 late: 1 started minute at 4
    Net score     36
    """)
}

test "a waypoint takes no punch" with scenarios {
  course = """
    limit 10:00
    penalty 5
    start Start
    finish Finish
    control Gate 0
    control Cairn 20
    punch 0:30
    to Gate Cairn Start Finish
    from Gate - 2:30 2:00 2:20
    from Cairn 3:20 - 5:00 4:40
    from Start 2:00 9:00 - 1:00
    from Finish 2:30 9:20 1:00 -
    """
  expect_report(course, """
    Place    Leg  Arrival  Points
    Start            0:00
    Gate    2:00     2:00       0
    Cairn   3:00     5:00      20
    Finish  4:40     9:40

    Time       9:40  limit 10:00
    Points       20
    Penalty       0  on time
    Net score    20
    """)
}

test "a control that's passed twice is punched once" with scenarios {
  expect_report("punch 0:30\n" + spur("11:00", 5), """
    Place    Leg  Arrival  Points
    hut              0:00
    saddle  3:30     3:30      10
    top     4:30     8:00      30
    saddle  1:00     9:00       0  already scored
    hut     2:00    11:00

    Time       11:00  limit 11:00
    Points        40
    Penalty        0  on time
    Net score     40
    """)
}

test "an estimate keeps its mark with a punch, which may change the route" with scenarios {
  // With no punch, there's time for all three controls.
  course = summit_map.replace("limit 25:00", "limit 26:30").replace("penalty 3", "penalty 25")
  expect_report(course + "\npunch 0:20", """
    Place      Leg  Arrival  Points
    Start              0:00
    Finish   ~0:56     0:56          run past
    Marsh    ~6:08     7:04      20
    Summit  ~11:49    18:53      50
    Finish    6:40    25:33

    Time       25:33  limit 26:30
    Points        70
    Penalty        0  on time
    Net score     70
    """)
}

test "the limit on a leg is on its running time alone" with scenarios {
  longest = "277777:46:39"
  course = punched_table
    .replace("penalty 4", "penalty 0")
    .replace("0:15", longest)
    .replace("3:00 4:30", "{longest} {longest}")
  with_tool(() => {
    expect run_command("-", input: course).stdout.contains("A      555555:33:18")
  })
}

test "a drawn file gets the same report with a punch of 0:00 as with none" (
  seed: u32,
  is_loop: Bool,
  form: Form,
) with scenarios {
  var rng = random.new(seed)
  with_tool(() => {
    lines = sheets.draw_lines(edit rng, up_to(5), is_loop, :coarse, form)
    file = sheets.file_of(edit rng, lines.filter(words => words[0] != "punch"))
    plain = run_command("-", input: file)
    expect plain.exit_code == 0
    expect run_command("-", input: "{file}punch 0:00") == plain
  })
}

test "--pace leaves the punch as it is" with scenarios {
  report = """
    Place      Leg  Arrival  Points
    Start              0:00
    Bridge   ~4:55     4:55      10
    Summit  ~13:17    18:12      50
    Finish    8:44    26:56

    Time       26:56  limit 25:00
    Points        60
    Penalty        6  1:56 late: 2 started minutes at 3
    Net score     54
    """
  expect_report("punch 0:20\n" + summit_map, report, options: "--pace 9:10")
}

test "--table prints the punch after the pace, and leaves it out of the legs" with scenarios {
  printed = """
    limit 25:00
    penalty 3
    start Start
    finish Finish
    control Bridge 10
    control Summit 50
    control Marsh 20
    pace 9:10
    punch 0:20

    to           Start  Bridge  Summit  Marsh  Finish
    from Start       -    4:35   17:00  10:29    1:13
    from Bridge   5:03       -   12:57   5:45    5:10
    from Summit  11:30    7:00       -   8:37    8:44
    from Marsh    7:44    6:12   15:02      -    8:42
    from Finish   1:02    4:31   16:49   7:36       -
    """
  expect_table("punch 0:20\n" + summit_map, printed, options: "--pace 9:10")
}

test "--table prints a punch line even if it's 0:00" with scenarios {
  with_tool(() => {
    expect run_command("--table -", input: "punch 0:00:00\n" + spur("10:00", 5)) == CommandResult {
      stdout: run_command("--table spur").stdout.replace("\n\n", "\npunch 0:00\n\n"),
    }
  })
}
