# Reviews

The owner has since settled questions 1 to 7 below. README.md and NOTES.md have the answers.

## 2027-01-06, at 38c962e

**No bug found.**

### What was tried
- 4,000 random tables and maps, 80 of them with eighteen controls. They mixed punches, `--pace`,
  waypoints, loops, ties and the largest numbers. 134 were rightly refused for a leg that's too long.
  The rest matched an independent search on score, time and the tie rule, and every row of each
  report was replayed. Each got the same answer through `--table`, and `punch 0:00` changed nothing.
- The sixteen cases in examples.jsonl and ticket.jsonl, which include finishing on the limit and a
  second over it.
- Full-size chains, stars, legs of 0:00, a route of 100 legs, and every leg, value and punch at its
  maximum. No course took as long as half a second. Nor did a file of three million comment lines.
- Bad and repeated punches, bad positions and options, a byte-order mark, UTF-16, odd line breaks,
  and names that look like keywords or times, or hold invisible characters.
- Both example courses cut at every byte, a link, a pipe, a folder, a missing file and a full disk.

### For the owner to decide
None of these counts as a bug, but each could hurt a user.

1. **A map's table can give another answer when it's solved at a new pace.**
   `tmp/main --pace 8:20 examples/map.course` nets 62 in 31:00.
   `tmp/main --table examples/map.course | tmp/main --pace 8:20 -` nets 60 in 23:55, by another route.
   The rules for paces require this, as each estimate is then rounded up twice. The answers agree if
   `--pace 8:20` is given along with `--table`. Is that all that rule 8 in NOTES.md is meant to
   promise? Its "with the same `--pace`" can be read either way.
2. **A route has to punch a control that it only wants to run past.** This course gets S, A, F in
   10:15, and nets -10. A real runner could pass A without stopping, finish in 10:00, and net 0. The
   program follows the ticket's rule of one punch for each control on the route. Should it stay so?

       limit 10:00
       penalty 20
       start S
       finish F
       control A 10
       punch 0:15
       to S A F
       from S - 5:00 15:00
       from A 5:00 - 5:00
       from F 15:00 5:00 -

3. **A file that's cut between lines can lose its `leg` or `punch` lines unnoticed.**
   `head -n 21 examples/map.course | tmp/main -` nets 77, where the whole file nets 74. What's left
   is a valid file. README.md warns only of a cut inside the last number. Should it warn of this too?
4. **A comment runs on past a lone carriage return, or U+2028.** Some editors show those as line
   breaks. With `# stops\rpunch 0:15\n` added to examples/map.course, the punch is part of the
   comment, and the time is 26:02, not 26:47. Should such a file be refused?
5. **`--table` sends a name's control characters to the terminal,** as NOTES.md says. A name with
   ESC `[2J` in it, the code for clearing the screen, is printed as it is. That matters only for a
   file from someone else. Should such a name be refused?

## 2027-01-06, at 4c38397

**No bug found.** This review looked where the one above didn't.

### What was tried
- **Older builds,** for rules 10 and 12 in NOTES.md. 12,000 random courses that were drawn to have
  many ties got the same report and `--table`, byte for byte, as from the build before punches
  (cf24e0d). The 8,433 with tables also got the same report as before maps (593d35f), and the same
  score and time as from the first version (ffbdca0). Shuffling a file's lines, with the controls
  kept in order, never changed its report.
- **40,000 damaged files,** with lines and words dropped, repeated or replaced, some with `--pace`.
  An independent reader refused the same 36,275, and gave the same table for the rest.
- **13,716 characters,** each as a name and at either end of one, and a name of three million
  letters. All read back through `--table` with the same answer.
- **One file in another:** a course twice, two courses joined, a map followed by its table, and a
  report as input were refused. A second course in comments changed nothing.
- **Input and output:** a terminal, a named pipe, closed input, input that comes a byte at a time,
  non-blocking pipes, a slow reader, signals during a read, and 500 runs on a file that kept being
  replaced. Also odd file names, and repeated, empty and misspelt options.
- **Full-size courses with a punch that make the search work hard,** such as a one-way ring, and legs
  that cost the square of their length. None took as long as 0.4 seconds.

### For the owner to decide
Neither counts as a bug, but each could hurt a user. The five above are still open.

6. **A slow timed leg can be undone by estimates through a place nearby.** In examples/map.course,
   the finish is 112 metres from the start. Add `leg Start Bridge 9:00`, say for a river in the way.
   The route then goes Start, Finish (`run past`), Bridge, and is at Bridge in 4:23, though the river
   is likely to be in the way from the finish too. If two places share a position, the detour costs
   nothing at all. This follows the rules, and both legs are marked `~`, but a start and a finish
   are often close together. Should README.md say to time such a leg from both?
7. **`limit 1:00` is one minute, though a planner may mean an hour.** With that limit,
   examples/hill.course nets 2, where `limit 1:00:00` nets 95. README.md says how to write an hour,
   and the report shows how late the route is, but there's no warning. Is that enough?
