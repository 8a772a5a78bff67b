// Improves a row by the ways that pass a control of its set again, which takes no second punch.
part of timetable

// The ways keep clear of the controls that score, but those of the set are now free to pass. So
// this goes on from each of them, until that improves no time.
fn shorten_past_punched(
  course: Course,
  ways: [List<Way>],
  rows: [Row],
  set: ControlSet,
  edit row: Row,
) {
  proved require are_quickest(course, ways), rows.size == set
  proved require are_reached(course, rows, row) and is_settled(course, nothing_punched, row)
  claim are_reached(course, rows, row) and is_settled(course, nothing_punched, row)
  claim is_settled(course, set, row)
  claim every place in 0..course.names.size { row[place] <= (old row)[place] }
  claim terminates

  // If punching takes no time, the ways already pass any control that helps.
  if not course.punch_takes_time() { return }

  loop {
    invariant are_reached(course, rows, row) and is_settled(course, nothing_punched, row)
    invariant every place in 0..course.names.size { row[place] <= (old row)[place] }
    decreases sum_of_row(course, row)

    before = row
    for via in 0..course.values.size {
      invariant are_reached(course, rows, row) and is_settled(course, nothing_punched, row)
      invariant every place in 0..course.names.size { row[place] <= before[place] }
      invariant every passed in 0..via {
        every place in 0..course.names.size {
          if has(set, passed) {
            row[place] <= before[passed] + leg_time(course, passed, place)
          }
        }
      }

      if has(set, via) {
        spec unshortened = row
        lower_to(edit row, row[via], ways[via])
        proof shortcut_is_sound(course, ways, rows, via, unshortened, row)
      }
    }

    if row == before { return }
    proof sum_falls(course, before, row)
  }
}

spec fn sum_of_row(course: Course, row: Row) -> Int {
  range_list(0, course.names.size).sum(place => row[place])
}

proof fn sum_falls(course: Course, before: Row, row: Row) {
  require row != before, every place in 0..course.names.size { 0 <= row[place] <= before[place] }
  require every place in course.names.size..max_places { row[place] == before[place] }
  claim 0 <= sum_of_row(course, row) < sum_of_row(course, before)
}

proof fn shortcut_is_sound(
  course: Course,
  ways: [List<Way>],
  earlier: [Row],
  via: Int,
  before: Row,
  row: Row,
) {
  spec set = earlier.size

  require are_quickest(course, ways)
  require are_reached(course, earlier, before) and is_settled(course, nothing_punched, before)
  require set < set_count(course), course.is_control(via), has(set, via)
  require every place in 0..course.names.size {
    row[place] == min(before[place], before[via] + ways[via][place].seconds)
  }

  claim are_reached(course, earlier, row) and is_settled(course, nothing_punched, row)

  prove every place in 0..course.names.size {
    is_reached(course, earlier, place, before[via] + ways[via][place].seconds)
  } by {
    prove every last in 0..course.values.size {
      if has(set, last)
          and can_run(course, set, last, via, before[via] - earlier[without(set, last)][last]) {
        can_run(
          course,
          set,
          last,
          place,
          before[via] - earlier[without(set, last)][last] + ways[via][place].seconds,
        )
      }
    } by {
      can_run_on(
        course,
        set,
        last,
        via,
        before[via] - earlier[without(set, last)][last],
        place,
        ways[via][place],
      )
    }
  }
}
