# Notes

## Open questions
None.

## Rules that must always hold
1. No route has a higher net score than the one I'm given, even one that finishes late. No route
   with the same net score is quicker.
2. I can run the route, from the start to the finish. Each arrival time, and so the route's time, is
   the sum of the legs so far, in the direction that they're run, plus one punch for each control so
   far that's worth more than 0.
3. No control scores twice, and every control on the route scores once.
4. Finishing on time is free, and every started minute past the limit is charged in full.
5. A course file with a mistake in it is refused. Nothing in it is guessed or skipped, and no text
   after a line break of any kind is silently taken as part of a comment.
6. A course of eighteen controls is solved while I wait.
7. At the pace that it was printed for, what `--table` prints gives the same route, times and score
   as the file that it came from. At any other pace, it may not.
8. A slower pace never makes any leg quicker.
9. A file with `punch 0:00` gets the same report as it does with no `punch` line.
10. Whatever the file holds, none of U+0000 to U+001F, U+007F to U+009F, U+2028 to U+202E and U+2066
    to U+2069 is ever printed, except the line feed that ends a line.

## Other rules
- The race ends at the route's last stop, and not when it first passes the finish.
- The same file always gives the same route, even if several tie on both score and time.
- The best net score may be negative, when even the quickest way to the finish is late.
- If the start is the finish and no route nets more than 0, the best route is to stay there.
- A control that's worth 0 is allowed, and may serve as a waypoint.
- `limit 1:00` is one minute, with no warning.
- If `--pace` is given twice, the last counts.
- Only the first mistake that's found in a file is reported.
- The count of started minutes has commas, as in `1,988 started minutes`. Points have none.
- If a file has both a map and a table, the mistake is put on its first `to` or `from` line. The
  message also names the first line that makes the file a map.
- A position may have a minus sign, but no plus sign or commas. Two places may share a position.
- An estimate may be more than 999,999,999 seconds at the file's pace if `--pace` brings it down, or
  at any pace if a `leg` line replaces it. A leg in the report may be longer too, with its punch.
- `--table` writes each name just as the file has it, so that it reads back as the same place. That
  includes the direction marks U+061C, U+200E and U+200F, which the report leaves out.
- A name that can't be shown is refused on its `start`, `finish` or `control` line. On any other
  line, it's refused as a place that the course doesn't have.
- A message that quotes the file writes a control character or a direction mark as its bytes, as in
  `\x1b`.
