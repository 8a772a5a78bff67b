// Runs a route by its places' names, and works out what the report on it has to say. This checks
// the program's scoring and printing, so it must never share their code.
import ./model { Finisher }
import ./sheets { Sheet }

// `report` has the words of each line.
pub data Replay { end: Text, result: Finisher, report: List<List<Text>> }

pub fn run(sheet: Sheet, stops: [Text]) -> Replay {
  var report: List<List<Text>> = [["Place", "Leg", "Arrival", "Points"], [sheet.start, "0:00"]]
  var here = sheet.start, seconds = 0, points = 0, unpunched = Map.of_pairs(sheet.controls)
  for at, place in stops {
    scores = unpunched.get(place) is some(worth) and worth > 0
    leg = sheet.legs[(here, place)] + if scores { sheet.punch else 0 } else { 0 }
    seconds += leg
    mark = if sheet.estimates.has((here, place)) { "~" } else { "" }
    var row: List<Text> = [place, "{mark}{clock(leg)}", clock(seconds)]
    if unpunched.swap_remove(place) is some(value) {
      points += value
      row.push("{value}")
    } else if place != sheet.start and place != sheet.finish {
      row.append(["0", "already", "scored"])
    } else if at + 1 < stops.size {
      row.append(["run", "past"])
    }

    report.push(row)
    here = place
  }

  late = max(seconds - sheet.limit, 0)
  minutes = late / 60 + Int(late % 60 > 0)
  net = points - minutes * sheet.penalty
  unit = if minutes == 1 { "minute" } else { "minutes" }
  reason: List<Text> = if late == 0 {
    ["on", "time"]
  } else {
    [clock(late), "late:", minutes.with_commas(), "started", unit, "at", "{sheet.penalty}"]
  }

  report.append([
    [],
    ["Time", clock(seconds), "limit", clock(sheet.limit)],
    ["Points", "{points}"],
    [Text("Penalty"), "{minutes * sheet.penalty}"] + reason,
    ["Net", "score", "{net}"],
  ])
  punched = sheet.controls.map(((name, _)) => not unpunched.has(name))
  Replay { end: here, result: Finisher { net, seconds, punched }, report }
}

fn clock(seconds: Int) -> Text {
  if seconds < 3600 { sheets.in_minutes(seconds) } else { sheets.in_hours(seconds) }
}
