# Notes

## Open questions
- **May a route pass a place more than once?** The spec says that no control scores twice, and
  doesn't promise that a direct leg is the quickest way between two places. So the program takes it
  that a runner may pass a control again, for no points, and may run past the start or the finish.
  The race ends at the route's last stop. If no detour beats a direct leg, this never comes up.
- **Should a file have to end with a line break?** It needn't, since some editors add none. But then
  a file that's cut off inside its last number may be taken as whole, with no warning:
  `control Summit 50` as `control Summit 5`, or `limit 1:00:00` as `limit 1:00`. Requiring the line
  break would catch that, and would refuse those editors' files.

## Rules that must always hold
1. No route has a higher net score than the one I'm given, even one that finishes late.
2. No route with the same net score is quicker.
3. I can run the route: it goes from the start to the finish, and each arrival time is the sum of
   the legs so far, in the direction that they're run.
4. No control scores twice, and every control on the route scores once.
5. Finishing on time is free, and every started minute past the limit is charged in full.
6. A course file with a mistake in it is refused. Nothing in it is guessed or skipped.
7. A course of eighteen controls is solved while I wait.

## Other rules
- If routes tie on both score and time, the same file always gives the same one. The search prefers
  the set of controls that does without those listed later, and a direct leg to an equal detour.
  That set is every control on the route, even one that's worth 0. Of the controls on which two sets
  differ, the last to be listed decides, so the first two together win over the third alone.
- The best net score may be negative, when even the quickest way to the finish is late.
- If the start is the finish and no route nets more than 0, the best route is to stay there.
- A control that's worth 0 is allowed, and may serve as a waypoint.
- Only the first mistake that's found in a file is reported.
