#!/bin/sh
# Runs the built program, $PROGRAM, on courses of eighteen controls whose best result is known.
set -eu

# Usage: course LIMIT PENALTY VALUE TRAIL OTHER [PUNCH]
# A one-way trail leads from the start, p0, past every control to the finish, p19. Each of its legs
# takes TRAIL, and every other leg takes OTHER. The file lists the controls in a shuffled order.
course() {
  printf 'limit %s\npenalty %s\nstart p0\nfinish p19\n' "$1" "$2"
  if [ $# -gt 5 ]; then echo "punch $6"; fi
  for i in $(seq 18); do echo "control p$((i * 7 % 19)) $3"; done
  echo "to $(seq -s ' ' -f 'p%g' 0 19)"
  for from in $(seq 0 19); do
    row="from p$from"
    for to in $(seq 0 19); do
      case $((to - from)) in
        0) row="$row -" ;;
        1) row="$row $4" ;;
        *) row="$row $5" ;;
      esac
    done
    echo "$row"
  done
}

# Each takes well under a second, so the time limit leaves room for a slow machine.
solve() {
  course "$@" > in
  timeout 20 "$PROGRAM" in > printed
  tr -s ' ' < printed > out
}

expect_line() {
  grep -qxF -- "$1" out || { echo "expected '$1', but got: $(cat printed)"; exit 1; }
}

# The whole trail is one second too long.
solve 18:59 7 10 1:00 30:00
[ "$(grep -o '^p[0-9]*' out)" = "$(seq -f 'p%g' 0 19)" ]
expect_line 'Time 19:00 limit 18:59'
expect_line 'Net score 173'

# Lateness is dear, and there's time for eight legs of the trail and one leg off it.
solve 10:00 100 10 1:00 2:00
expect_line 'Time 10:00 limit 10:00'
expect_line 'Net score 80'

# Every number is as large as it may be.
longest=277777:46:39
solve 0:00 0 999999999 $longest $longest
expect_line 'Net score 17999999982'
solve 0:00 999999999 999999999 $longest $longest
expect_line 'Net score -16666666983333333'

# Every control is a waypoint that the route needs, so each of them takes a search of its own.
solve 19:00 7 0 1:00 30:00
[ "$(grep -o '^p[0-9]*' out)" = "$(seq -f 'p%g' 0 19)" ]
expect_line 'Net score 0'

# There's time for any three controls, so the tie goes to the three that are listed first.
solve 4:00 100 10 1:00 1:00
[ "$(grep -o '^p[0-9]*' out | cut -c2- | sort -n | paste -s -d ' ' -)" = '0 2 7 14 19' ]
expect_line 'Net score 30'

# Eighteen punches make the whole trail one second too long, but waypoints take none.
solve 23:29 7 10 1:00 30:00 0:15
expect_line 'Time 23:30 limit 23:29'
expect_line 'Net score 173'
solve 19:00 7 0 1:00 30:00 0:15
expect_line 'Time 19:00 limit 19:00'

# The trail is the quickest way to run, but its punches make it late, so the route leaves it.
solve 30:00 100 10 1:00 29:00 1:00
expect_line 'Time 29:00 limit 30:00'
expect_line 'Net score 0'

# The punch is as long as it may be, too.
solve 0:00 0 999999999 $longest $longest $longest
expect_line 'Time 10277777:46:03 limit 0:00'
solve 0:00 999999999 999999999 $longest $longest $longest
expect_line 'Net score -16666666983333333'

# Usage: map PACE CLIMB STEP
# From the start, p0, to the finish, p19, each place is STEP metres east, north and up from the last.
map() {
  printf 'limit 1:00:00\npenalty 1\nstart p0\nfinish p19\npace %s\nclimb %s\n' "$1" "$2"
  for i in $(seq 18); do echo "control p$((i * 7 % 19)) 10"; done
  for i in $(seq 0 19); do
    at=$((i * $3 - 9999999))
    echo "at p$i $at $at $at"
  done
}

# Solves the file `in` with the given options. Its table has to give the same report, unmarked.
solve_both_ways() {
  timeout 20 "$PROGRAM" "$@" in > printed
  tr -s ' ' < printed > out
  timeout 20 "$PROGRAM" --table "$@" in > table
  timeout 20 "$PROGRAM" "$@" table | tr -s ' ' > again
  tr -d '~' < out | cmp - again
}

# Each step is 141 metres, and its climb counts as 500 more.
map 5:00 5 100 > in
solve_both_ways
expect_line 'p19 ~3:13 1:01:07'
expect_line 'Net score 178'
solve_both_ways --pace 4:00
expect_line 'p19 ~2:34 48:46'
expect_line 'Net score 180'
echo 'punch 0:15' >> in
solve_both_ways --pace 4:00
expect_line 'p18 ~2:49 50:42 10'
expect_line 'p19 ~2:34 53:16'

# The map is as large and as steep as it may be. Its longest leg fits at 0:49, but not at 0:50.
map $longest 999 1052631 > in
solve_both_ways --pace 0:49
expect_line 'Points 180'
code=0
"$PROGRAM" --pace 0:50 in > printed 2> err || code=$?
[ "$code" = 1 ]
grep -qF "the leg from 'p0' to 'p19' takes more than $longest" err
