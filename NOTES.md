# Notes

## Open questions
None.

## Rules that must always hold
1. No route has a higher net score than the one I'm given, even one that finishes late.
2. No route with the same net score is quicker.
3. I can run the route: it goes from the start to the finish, and each arrival time is the sum of
   the legs so far, in the direction that they're run, and of the punches so far.
4. No control scores twice, and every control on the route scores once.
5. Finishing on time is free, and every started minute past the limit is charged in full.
6. A course file with a mistake in it is refused. Nothing in it is guessed or skipped.
7. A course of eighteen controls is solved while I wait.
8. At the pace that it was printed for, what `--table` prints gives the same route, times and score
   as the file that it came from. At any other pace, it may not.
9. A slower pace never makes any leg quicker.
10. A valid file from before there were maps and paces keeps its answer.
11. The route's time is its running time, plus one punch for each control on it that's worth more
    than 0.
12. A file with no `punch` line, or with `punch 0:00`, gets the same report as it got without the
    line before there were punches.
13. No text after a line break of any kind is silently taken as part of a comment.
14. Whatever the file holds, none of U+0000 to U+001F, U+007F to U+009F, U+2028 to U+202E and U+2066
    to U+2069 is ever printed, except the line feed that ends a line.

The only exceptions to rules 10 and 12 are the two refusals that keep rules 13 and 14: of a comment
with text after an odd break, and of a name that can't be shown.

## Other rules
- A route may pass a control again, for no points, and may run past the start or the finish. The
  race ends at the route's last stop.
- A route can't pass a control that's worth more than 0 without punching it, the first time. So the
  best route may take a slower leg to keep clear of a control that isn't worth its punch.
- If routes tie on both score and time, the same file always gives the same one. The search prefers
  the set of controls that does without those listed later, and a direct leg to an equal detour.
  That set is every control on the route, even one that's worth 0. Of the controls on which two sets
  differ, the last to be listed decides, so the first two together win over the third alone.
- The best net score may be negative, when even the quickest way to the finish is late.
- If the start is the finish and no route nets more than 0, the best route is to stay there.
- A control that's worth 0 is allowed, and may serve as a waypoint.
- `limit 1:00` is one minute, with no warning.
- If `--pace` is given twice, the last counts.
- Only the first mistake that's found in a file is reported.
- The count of started minutes has commas, as in `1,988 started minutes`. Points have none.
- If a file has both a map and a table, the mistake is put on its first `to` or `from` line. The
  message also names the first line that makes the file a map.
- A position may have a minus sign, but no plus sign or commas. Two places may share a position.
- Only the times that the runner gets are held to 999,999,999 seconds. An estimate may be longer at
  the file's pace if `--pace` brings it down, or at any pace if a `leg` line replaces it. The
  limit is on running time, so a leg in the report may be longer with its punch.
- `--table` writes each name just as the file has it, so that it reads back as the same place. That
  includes the direction marks U+061C, U+200E and U+200F, which the report leaves out.
- A name that can't be shown is refused on its `start`, `finish` or `control` line. On any other
  line, it's refused as a place that the course doesn't have.
- A message that quotes the file writes a control character or a direction mark as its bytes, as in
  `\x1b`.
