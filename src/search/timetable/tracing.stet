// Traces a route back from its time in the table.
part of timetable

// A route that takes in every control of the set, in the least time.
pub fn Timetable.route(self, set: ControlSet) -> List<Int> {
  require set < set_count(@course)
  claim is_route(@course, result) and visits_all(result, set)
  claim finish_time(@course, result) == @least_time(set)

  route = @route_to(set, @course.finish)
  proof never_ahead(self, set, route)
  proof control_sets.punches_its_set(@course, route, set)
  route
}

fn Timetable.route_to(self, set: ControlSet, place: Int) -> List<Int> {
  require set < set_count(@course), @course.is_place(place)
  claim leads(@course, @course.start, result, place) and visits_all(result, set)
  claim is_clear(@course, set, result)
  claim running_time(@course, @course.start, result) <= @rows[set][place]
  claim terminates
  decreases size_of(set)  // So the calls go at most 19 deep.

  if set == nothing_punched { return @ways[@course.start][place].stops }
  (last, way) = @last_way(set, place)
  earlier = @route_to(without(set, last), last)
  proof race.times_add_up(@course, @course.start, earlier, way.stops)
  earlier + way.stops
}

// Finds the control that gave `rows[set][place]` its time, and the way on from there.
//
// Several may give the same time. They're tried from the last to be listed, so that a loop that's
// as quick both ways round ends with the later control. Any order would meet the claims, but
// another would change which route is printed.
fn Timetable.last_way(self, set: ControlSet, place: Int) -> (ControlNumber, Way) {
  proved require set < set_count(@course), @course.is_place(place)
  proved require is_reached(@course, @rows[..set], place, @rows[set][place])
  claim @course.is_control(result.0) and has(set, result.0)
  claim is_way(@course, set, result.0, place, result.1)
  claim @rows[without(set, result.0)][result.0] + result.1.seconds <= @rows[set][place]
  claim never panics

  for last in reverse 0..@course.values.size {
    invariant every later in last..@course.values.size {
      if has(set, later) {
        not can_run(
          @course,
          set,
          later,
          place,
          @rows[set][place] - @rows[without(set, later)][later],
        )
      }
    }

    if not has(set, last) { continue }
    onward = quickest_from(@course, set, last)
    spare = @rows[set][place] - @rows[without(set, last)][last]
    if onward[place].seconds <= spare { return (last, onward[place]) }
    prove not can_run(@course, set, last, place, spare) by {
      if can_run(@course, set, last, place, spare) {
        no_way_is_quicker(@course, set, last, onward, place, spare)
      }
    }
  }

  panic("each time in the table comes from one of its set's controls")
}
