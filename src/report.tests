// The tests of what the report says, from running the whole command.
import random
import server/scenarios { CommandResult, run_command }
import ./main { expect_report, with_tool }
import ./model
import ./plain_reader { words_of }
import ./replays
import ./samples { spur }
import ./sheets { Scale, Sheet, up_to }

fn expect_best_report(run: CommandResult, sheet: Sheet) {
  expect run.exit_code == 0 and run.stderr == ""

  printed = run.stdout.lines().map(line => words_of(line))
  gap = printed.find_where(row => row.is_empty()) else panic("a blank line ends the route")
  replay = replays.run(sheet, printed[2..gap].map(row => row[0]))
  expect printed == replay.report
  expect replay.end == sheet.finish
  expect replay.result == model.best(sheet.numbered())
}

test "a route that's exactly on time, and passes a control twice" with scenarios {
  expect_report(spur("10:00", 5), """
    Place    Leg  Arrival  Points
    hut              0:00
    saddle  3:00     3:00      10
    top     4:00     7:00      30
    saddle  1:00     8:00       0  already scored
    hut     2:00    10:00

    Time       10:00  limit 10:00
    Points        40
    Penalty        0  on time
    Net score     40
    """)
}

test "a control that's worth 0 is marked as already scored only the second time" with scenarios {
  expect_report(spur("10:00", 5).replace("saddle 10", "saddle 0"), """
    Place    Leg  Arrival  Points
    hut              0:00
    saddle  3:00     3:00       0
    top     4:00     7:00      30
    saddle  1:00     8:00       0  already scored
    hut     2:00    10:00

    Time       10:00  limit 10:00
    Points        30
    Penalty        0  on time
    Net score     30
    """)
}

test "one second over costs a minute, which may be worth it" with scenarios {
  with_tool(() => {
    expect run_command("-", input: spur("9:59", 29)).stdout.ends_with("""
      Time       10:00  limit 9:59
      Points        40
      Penalty       29  0:01 late: 1 started minute at 29
      Net score     11

      """)
  })
}

test "running late for the same score loses to the quicker route" with scenarios {
  expect_report(spur("9:59", 30), """
    Place    Leg  Arrival  Points
    hut              0:00
    saddle  3:00     3:00      10
    hut     2:00     5:00

    Time       5:00  limit 9:59
    Points       10
    Penalty       0  on time
    Net score    10
    """)
}

test "if nothing is worth running for, the runner stays put" with scenarios {
  expect_report(spur("0:00", 100), """
    Place  Leg  Arrival  Points
    hut            0:00

    Time       0:00  limit 0:00
    Points        0
    Penalty       0  on time
    Net score     0
    """)
}

test "a route that passes the finish, and ends below zero" with scenarios {
  course = """
    limit 1:00:00
    penalty 4
    start S
    finish F
    control Å 5
    to S F Å
    from S - 62:00 99:00
    from F 99:00 - 0:20
    from Å 99:00 0:40 -
    """
  expect_report(course, """
    Place      Leg  Arrival  Points
    S                  0:00
    F      1:02:00  1:02:00          run past
    Å         0:20  1:02:20       5
    F         0:40  1:03:00

    Time       1:03:00  limit 1:00:00
    Points           5
    Penalty         12  3:00 late: 3 started minutes at 4
    Net score       -7
    """)
}

test "the count of started minutes has commas, and points have none" with scenarios {
  course = """
    limit 1:00:00
    penalty 2
    start Start
    finish Finish
    control Tarn 40
    to Tarn Start Finish
    from Tarn - 9:00:00 9:10:01
    from Start 9:00:00 - 18:00:00
    from Finish 9:00:00 18:00:00 -
    """
  expect_report(course, """
    Place       Leg   Arrival  Points
    Start                0:00
    Tarn    9:00:00   9:00:00      40
    Finish  9:10:01  18:10:01

    Time       18:10:01  limit 1:00:00
    Points           40
    Penalty        2062  17:10:01 late: 1,031 started minutes at 2
    Net score     -2022
    """)
}

test "a drawn course's printed route replays against its file, and is the best" (
  seed: u32,
  is_loop: Bool,
  scale: Scale,
) with scenarios {
  var rng = random.new(seed)
  with_tool(() => {
    sheet = sheets.draw(edit rng, up_to(5), is_loop, scale)
    scenarios.write_file("drawn", sheet.shuffled_file(edit rng))
    expect_best_report(run_command("drawn"), sheet)
  })
}

test "a drawn map's printed route at another pace replays, and is the best" (
  seed: u32,
  is_loop: Bool,
) with scenarios {
  var rng = random.new(seed)
  with_tool(() => {
    file = sheets.draw_file(edit rng, up_to(5), is_loop, :fine, :map)
    pace = rng.between(1, 600)
    sheet = plain_reader.read_sheet(file, pace) else panic("the map is sound")
    expect_best_report(run_command("--pace {sheets.in_minutes(pace)} -", input: file), sheet)
  })
}
