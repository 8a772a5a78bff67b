# Reviews

## 2027-01-06, at 38c962e

**No bug found.**

### What was tried
- 4,000 random tables and maps, 80 of them with eighteen controls. They mixed punches, `--pace`,
  waypoints, loops, ties and the largest numbers. 134 were rightly refused for a leg that's too long.
  The rest matched an independent search on score, time and the tie rule, and every row of each
  report was replayed. Each got the same answer through `--table`, and `punch 0:00` changed nothing.
- The sixteen cases in examples.jsonl and ticket.jsonl, which include finishing on the limit and a
  second over it.
- Full-size chains, stars, legs of 0:00, a route of 100 legs, and every leg, value and punch at its
  maximum. No course took as long as half a second. Nor did a file of three million comment lines.
- Bad and repeated punches, bad positions and options, a byte-order mark, UTF-16, odd line breaks,
  and names that look like keywords or times, or hold invisible characters.
- Both example courses cut at every byte, a link, a pipe, a folder, a missing file and a full disk.

### For the owner to decide
None of these counts as a bug, but each could hurt a user.

1. **A map's table can give another answer when it's solved at a new pace.**
   `tmp/main --pace 8:20 examples/map.course` nets 62 in 31:00.
   `tmp/main --table examples/map.course | tmp/main --pace 8:20 -` nets 60 in 23:55, by another route.
   The rules for paces require this, as each estimate is then rounded up twice. The answers agree if
   `--pace 8:20` is given along with `--table`. Is that all that rule 8 in NOTES.md is meant to
   promise? Its "with the same `--pace`" can be read either way.
2. **A route has to punch a control that it only wants to run past.** This course gets S, A, F in
   10:15, and nets -10. A real runner could pass A without stopping, finish in 10:00, and net 0. The
   program follows the ticket's rule of one punch for each control on the route. Should it stay so?

       limit 10:00
       penalty 20
       start S
       finish F
       control A 10
       punch 0:15
       to S A F
       from S - 5:00 15:00
       from A 5:00 - 5:00
       from F 15:00 5:00 -

3. **A file that's cut between lines can lose its `leg` or `punch` lines unnoticed.**
   `head -n 21 examples/map.course | tmp/main -` nets 77, where the whole file nets 74. What's left
   is a valid file. README.md warns only of a cut inside the last number. Should it warn of this too?
4. **A comment runs on past a lone carriage return, or U+2028.** Some editors show those as line
   breaks. With `# stops\rpunch 0:15\n` added to examples/map.course, the punch is part of the
   comment, and the time is 26:02, not 26:47. Should such a file be refused?
5. **`--table` sends a name's control characters to the terminal,** as NOTES.md says. A name with
   ESC `[2J` in it, the code for clearing the screen, is printed as it is. That matters only for a
   file from someone else. Should such a name be refused?
