// Proves that no route is quicker than the table says. None of this is built into the program.
part of timetable

// No route that visits just this set is quicker than the table says.
pub proof fn Timetable.is_unbeaten(self, set: ControlSet, stops: [Int]) {
  require is_route(@course, stops), set == control_sets.visited_by(stops, @course.values.size)
  claim @least_time(set) <= finish_time(@course, stops)

  never_ahead(self, set, stops)

  // Its running is no quicker than the table's, and its punches are the same.
  control_sets.punches_its_set(@course, stops, set)
}

// Wherever a runner goes, they're never ahead of the table.
proof fn never_ahead(timetable: Timetable, set: ControlSet, stops: [Int]) {
  spec course = timetable.course

  require set < set_count(course), are_places(course, stops), visits_all(stops, set)
  require is_clear(course, set, stops)

  claim timetable.rows[set][end_of(course.start, stops)]
    <= running_time(course, course.start, stops)

  decreases stops.size

  if stops.last() is some(place) {
    earlier = stops[..stops.size - 1]
    via = end_of(course.start, earlier)
    if place < course.values.size and has(set, place) and not earlier.has(place) {
      never_ahead(timetable, without(set, place), earlier)
      no_shortcut(timetable, without(set, place), via, place)
      prove is_right_row(course, timetable.ways, timetable.rows[..set], timetable.rows[set])
    } else {
      never_ahead(timetable, set, earlier)
      no_shortcut(timetable, set, via, place)  // This leg adds no control to the set.
    }
  }
}

// One more leg can't improve on the table.
proof fn no_shortcut(timetable: Timetable, set: ControlSet, via: Int, place: Int) {
  require set < set_count(timetable.course),
    timetable.course.is_place(via),
    timetable.course.is_place(place)
  require can_pass(timetable.course, set, via)
  claim timetable.rows[set][place]
    <= timetable.rows[set][via] + leg_time(timetable.course, via, place)
}
