// Reads a course file, whose layout README.md describes. This file reads the settings, and puts the
// plan together. Only the first mistake is reported, so the order of the steps is part of the
// answer.
part course_file/lines, course_file/words
part course_file/control_lines, course_file/table_lines, course_file/map_lines

import ./characters { can_be_shown, hides_text }
import ./course { Course, Pace, Points, Seconds, max_controls, max_number }
import ./plan { PlannedLeg, Plan }
import ./terrain { Climb, Coordinate, Position, max_climb, max_coordinate }
import ./times

// A mistake that's something left out has no line.
pub data Mistake { line_number: Int?, message: Text }

pub fn parse(text: Str) -> Plan {
  claim never panics
  claim terminates

  read_plan(split_lines(text))
}

// Whether the plan is as the line says. A heading speaks through the rows below it.
spec fn is_true_of(plan: Plan, line: Line, lines: [Line]) -> Bool {
  match line.kind {
    :limit => line.words is [word] and times.parse(word) == plan.limit
    :penalty => line.words is [word] and word.parse_digits(10) == plan.penalty_per_minute
    :start => line.words is [name] and name == plan.names[plan.start]
    :finish => line.words is [name] and name == plan.names[plan.finish]
    :control => any control, value in plan.values { lists(line, plan.names[control], value) }
    :heading => every name in line.words { plan.names.has(name) }
    :row => every heading in lines {
      if heading.kind == :heading { has_row(plan.names, plan.legs, heading, line) }
    }
    :pace => line.words is [word] and times.parse(word) is some(pace) and plan.pace == pace
    :punch => line.words is [word] and times.parse(word) is some(punch) and plan.punch == punch
    :climb => line.words is [word]
      and word.parse_digits(10) is some(climb)
      and is_mapped(plan.names, plan.legs, lines, climb)
    :at => position_on(line) is not none and any name in plan.names { places(line, name) }
    :leg => has_leg(plan.names, plan.legs, line)
  }
}

spec fn are_distinct(names: [Text]) -> Bool { names.all_distinct(name => name) }

fn read_plan(lines: [Line]) -> Plan {
  // No line is skipped, and no time or value goes to the wrong place.
  claim if succeeds {
    every line in lines { is_true_of(result, line, lines) }
  }

  claim if succeeds { are_distinct(result.names) }
  claim if succeeds {
    (result.pace is not none) == any line in lines { line.kind == :pace }
  }

  claim if succeeds {
    (result.punch is not none) == any line in lines { line.kind == :punch }
  }

  limit_line = only_line(lines, :limit)
  limit = limit_line.time(limit_line.only_word())
  penalty_line = only_line(lines, :penalty)
  penalty_per_minute = penalty_line.points(penalty_line.only_word())
  start_line = only_line(lines, :start)
  start = start_line.name(start_line.only_word())
  finish_line = only_line(lines, :finish)
  finish = finish_line.name(finish_line.only_word())
  controls = read_controls(lines, start, finish)

  var names = controls.map(control => control.name)
  names.push(start)
  if finish != start { names.push(finish) }

  pace = read_pace(lines)
  punch = read_punch(lines)
  legs = if lines.first_where(line => line.kind is :climb | :at | :leg) is some(first) {
    refuse_table(lines, first)
    if pace is none { fail Kind.pace.missing() }
    read_map(lines, names)
  } else {
    read_table(lines, names)
  }

  Course {
    names,
    values: controls.map(control => control.value),
    start: controls.size,
    finish: names.size - 1,
    limit,
    penalty_per_minute,
    pace,
    punch,
    legs,
  }
}

fn read_pace(lines: [Line]) -> Pace? {
  line = try optional_line(lines, :pace)
  line.pace(line.only_word())
}

fn read_punch(lines: [Line]) -> Seconds? {
  line = try optional_line(lines, :punch)
  line.time(line.only_word())
}
