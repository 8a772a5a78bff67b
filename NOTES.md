# Notes

## Open questions
- **May a route pass a place more than once?** The spec says that no control scores twice, and
  doesn't promise that a direct leg is the quickest way between two places. So the program takes it
  that a runner may pass a control again, for no points, and may run past the start or the finish.
  The race ends at the route's last stop. If no detour beats a direct leg, this never comes up.

## Rules that must always hold
1. No route has a higher net score than the one I'm given, even one that finishes late.
2. No route with the same net score is quicker.
3. I can run the route: it goes from the start to the finish, and each arrival time is the sum of
   the legs so far, in the direction that they're run.
4. No control scores twice, and every control on the route scores once.
5. Finishing on time is free, and every started minute past the limit is charged in full.
6. A course file with a mistake in it is refused. Nothing in it is guessed or skipped.
7. A course of eighteen controls is solved while I wait.
