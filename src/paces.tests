// The tests of the 'pace' line, of --pace, and of the limit on a leg at the pace in use.
import random
import server/scenarios { run_command }
import ./course { Course, Pace, Seconds, max_number }
import ./course_file { mistake_after, read_or_refuse }
import ./main { expect_report, refusal, with_tool }
import ./plain_reader
import ./plan { Plan, PlannedLeg }
import ./samples { leg_times, spur, summit_map, uneven_table }
import ./sheets { Scale, up_to }

// The way back takes a second.
fn one_leg(leg: PlannedLeg, pace: Pace?) -> Plan {
  Course {
    names: ["S", "F"],
    values: [],
    start: 0,
    finish: 1,
    limit: 600,
    penalty_per_minute: 3,
    pace,
    punch: none,
    legs: [[:given(0), leg], [:given(1), :given(0)]],
  }
}

test "a given time is scaled by the paces, and rounded up" {
  expect leg_times(one_leg(:given(190), 360).course_at(480)) == [[0, 254], [2, 0]]
  expect leg_times(one_leg(:given(180), 360).course_at(480)) == [[0, 240], [2, 0]]
  expect leg_times(one_leg(:given(190), 360).course_at(1)) == [[0, 1], [1, 0]]
  expect one_leg(:given(0), 360).course_at(max_number).legs[0][1].seconds == 0
}

test "a given time stays as it is at the file's pace" (leg: Seconds, pace: Pace?) {
  plan = one_leg(:given(leg), pace)
  expect leg_times(plan.course_at(none)) == [[0, leg], [1, 0]]
  expect plan.course_at(pace) == plan.course_at(none)
}

test "another pace needs the file's" {
  expect one_leg(:given(190), none).course_at(480) fails :no_pace
}

test "a leg may take up to 999,999,999 seconds" {
  expect one_leg(:given(333_333_333), 1).course_at(3).legs[0][1].seconds == 999_999_999
  expect one_leg(:given(500_000_000), 1).course_at(2) fails :too_long("S", "F")
  expect one_leg(:given(max_number), 1).course_at(max_number) fails :too_long("S", "F")
  expect one_leg(:given(max_number), max_number).course_at(max_number - 1).legs[0][1].seconds
    == max_number - 1
}

test "an estimate is run at the pace in use, and rounded up once" {
  expect one_leg(:estimated(500), 420).course_at(none).legs[0][1].seconds == 210
  expect one_leg(:estimated(501), 420).course_at(none).legs[0][1].seconds == 211
  expect one_leg(:estimated(0), 420).course_at(none).legs[0][1].seconds == 0

  // Doubling the 211 seconds would give 422.
  expect one_leg(:estimated(501), 420).course_at(840).legs[0][1].seconds == 421
}

test "an estimate is held to the limit only at the pace in use" {
  expect one_leg(:estimated(1000), max_number).course_at(none).legs[0][1].seconds == 999_999_999
  expect one_leg(:estimated(1001), max_number).course_at(none) fails :too_long("S", "F")

  longest = one_leg(:estimated(20_008_282_270), max_number)
  expect longest.course_at(none) fails :too_long("S", "F")
  expect longest.course_at(1).legs[0][1].seconds == 20_008_283
}

test "a table's times are scaled to any pace" (seed: u32, is_loop: Bool, scale: Scale) {
  var rng = random.new(seed)
  var sheet = sheets.draw(edit rng, up_to(4), is_loop, scale)
  sheet.pace = sheets.draw_pace(edit rng, scale)
  file = sheet.shuffled_file(edit rng)
  expect read_or_refuse(file) == sheet

  pace = sheets.draw_pace(edit rng, scale)
  expect read_or_refuse(file, pace) == plain_reader.read_sheet(file, pace)
}

test "--pace scales the legs, and leaves the limit and the penalty" with scenarios {
  with_tool(() => {
    expect run_command("--pace 6:30 -", input: "pace 6:00\n" + spur("10:00", 5)).stdout == """
      Place    Leg  Arrival  Points
      hut              0:00
      saddle  3:15     3:15      10
      top     4:20     7:35      30
      saddle  1:05     8:40       0  already scored
      hut     2:10    10:50

      Time       10:50  limit 10:00
      Points        40
      Penalty        5  0:50 late: 1 started minute at 5
      Net score     35

      """
    expect run_command("-", input: "pace 6:00\n" + spur("10:00", 5)) == run_command("spur")
  })
}

test "a slower runner gets a map's estimates afresh, and its timed legs scaled" with scenarios {
  report = """
    Place      Leg  Arrival  Points
    Start              0:00
    Bridge   ~4:35     4:35      10
    Summit  ~12:57    17:32      50
    Finish    8:44    26:16

    Time       26:16  limit 25:00
    Points        60
    Penalty        6  1:16 late: 2 started minutes at 3
    Net score     54
    """
  expect_report(summit_map, report, options: "--pace 9:10")
}

test "if --pace is given twice, the last counts" with scenarios {
  with_tool(() => {
    run = run_command("--pace 5:00 --pace 8:20 -", input: summit_map)
    expect run.exit_code == 0 and run == run_command("--pace 8:20 -", input: summit_map)
  })
}

test "mistakes in the pace are refused" {
  expect mistake_after("penalty 3", "penalty 3\npace 0:01") == "accepted"
  expect mistake_after("penalty 3", "penalty 3\npace") == "3: expected 'pace TIME'"
  expect mistake_after("penalty 3", "penalty 3\npace 7:00\npace 7:00")
    == "4: this is a second 'pace' line"
  word = each("0:00", "7", "-7:00", "277777:46:40")
  expect mistake_after("penalty 3", "penalty 3\npace {word}")
    == "3: '{word}' isn't a pace such as 7:00, from 0:01 to 277777:46:39"
}

test "a --pace that isn't a time of at least 0:01 is a wrong command line" with scenarios {
  with_tool(() => {
    for value in ["0:00", "9", "9:60", "-9:00", "fast", "277777:46:40", ""] {
      run = run_command("spur --pace={value}")
      expect run.exit_code == 2 and run.stdout == ""
      expect run.stderr.contains("must be a time of at least 0:01")
    }
  })
}

test "--pace is refused if the file has no pace, or if a leg gets too long" with scenarios {
  with_tool(() => {
    expect run_command(
      each("--pace 8:00 -", "--table --pace 8:00 -"),
      input: uneven_table.replace("pace 6:00\n", ""),
    ) == refusal(1, "there's no line 'pace TIME', which --pace needs")
    expect run_command("--pace 50000:00 -", input: "pace 0:01\n" + spur("10:00", 5))
      == refusal(1, "the leg from 'top' to 'hut' takes more than 277777:46:39")
  })
}

test "an estimate that's too long is refused, unless a pace or a leg mends it" with scenarios {
  course = """
    limit 1:00:00
    penalty 1
    start Valley
    finish Peak
    pace 7:00
    climb 999
    at Valley 0 0 0
    at Peak 0 0 9999999
    """
  with_tool(() => {
    expect run_command("-", input: course)
      == refusal(1, "the leg from 'Valley' to 'Peak' takes more than 277777:46:39")
    expect run_command("--pace 0:01 -", input: course).stdout.contains("Peak    ~2775:00:00")
    expect run_command("-", input: course + "\nleg Valley Peak 5:00").stdout
      .contains("Peak    5:00")
  })
}
