# score-course

A score course is an orienteering race against the clock. Runners choose which checkpoints, called
controls, to visit between the start and the finish, and each control is worth some points. There's
a time limit, and every started minute past it costs a penalty.

This command tells a course planner the best result that a runner could get. You give it up to
eighteen controls, and the time for each leg, which is the run from one place to another. It prints
the route with the highest net score, which is the points less the penalty. The route runs late
whenever that pays, and among equal scores the quickest wins.

## Finding the best route

A course is a text file. This one has four controls, and a table of the times for its legs.

    $ cat examples/hill.course
    # A short score course on a hill. Climbing is slower than coming down.
    limit 30:00
    penalty 3

    start Start
    finish Finish

    control Bridge 10
    control Boulder 20
    control Summit 50
    control Marsh 15

    to            Start  Bridge  Boulder  Summit  Marsh  Finish
    from Start        -    3:10     7:40   16:00   6:30    1:00
    from Bridge    3:00       -     5:20   13:30   5:10    3:20
    from Boulder   5:10    3:40        -    8:45   7:00    5:30
    from Summit    9:30    7:50     4:30       -   9:40    9:10
    from Marsh     6:50    5:30     9:20   17:10      -    6:20
    from Finish    1:00    3:30     8:00   16:20   6:00       -

Build the command with `stet build`, which writes tmp/main. Then give it the file.

    $ tmp/main examples/hill.course
    Place     Leg  Arrival  Points
    Start             0:00
    Bridge   3:10     3:10      10
    Boulder  5:20     8:30      20
    Summit   8:45    17:15      50
    Marsh    9:40    26:55      15
    Finish   6:20    33:15

    Time       33:15  limit 30:00
    Points        95
    Penalty       12  3:15 late: 4 started minutes at 3
    Net score     83

Each row gives a place on the route, the time for the leg that leads to it, the time since the
start, and the points scored there. Here it pays to visit every control, even though that finishes
3:15 late.

If a detour is quicker than a direct leg, the route takes it. A control that it passes again scores
nothing, and is marked `already scored`. The start or the finish on the way is marked `run past`.

To read the course from standard input, give `-` as the file.

## Writing a course file

- `limit` is the time limit, and `penalty` is the points lost for each started minute past it.
- `start` and `finish` name those two places. They may be the same place, but neither can be a
  control.
- Each `control` line gives a control's name and its points, which are a whole number.
- The `to` line names the table's columns, and each `from` line gives the times from one place. So a
  leg can be slower uphill than down. Every place needs a row and a column. From a place to itself,
  write `-` or `0:00`.
- A time is `M:SS` or `H:MM:SS`, so an hour is `60:00` or `1:00:00`. A bare number is refused.
- A name is one word, and its case matters.
- Lines and columns may be in any order, and `#` begins a comment.

A file with a mistake in it is refused, with a message that says what's wrong.

## A map in place of the table

If you haven't timed every leg, give each place's position, and the command estimates the rest. The
report marks an estimate with `~`.

    $ cat examples/map.course
    # A course whose legs are worked out from the map.
    limit 25:00
    penalty 3

    start Start
    finish Finish

    control Bridge 10
    control Summit 50
    control Marsh 20

    pace 7:00
    climb 10

    #           east  north  height
    at Start       0      0     100
    at Bridge    300    400      95
    at Summit    600   1100     160
    at Marsh    -250    700      90
    at Finish    100    -50     102

    # These two were timed on foot.
    leg Summit Finish 6:40
    leg Start Marsh 8:00

    $ tmp/main examples/map.course
    Place      Leg  Arrival  Points
    Start              0:00
    Bridge   ~3:30     3:30      10
    Marsh    ~4:23     7:53      20
    Summit  ~11:29    19:22      50
    Finish    6:40    26:02

    Time       26:02  limit 25:00
    Points        80
    Penalty        6  1:02 late: 2 started minutes at 3
    Net score     74

A file with any `climb`, `at` or `leg` line is a map. It needs one `pace`, one `climb`, and one `at`
for every place, and can't have `to` or `from` lines.

- `pace` is the time for a flat kilometre.
- `climb 10` says that a metre of ascent costs as much as 10 on the flat.
- `at` gives a place's east, north and height, in whole metres.
- `leg` gives a time that was taken at the file's pace, from one place to another. It replaces the
  estimate in that direction only, whether it's quicker or slower. A direction can have only one.

Every other leg is estimated. That takes the straight distance by east and north, to the nearest
metre, and adds `climb` times the metres by which the leg ends higher than it starts. Descent counts
nothing. The sum is run at the pace, and rounded up to a whole second.

## The time spent punching

A runner stops at each control to record the visit, which is called punching. To allow for that, add
a line such as this to a table or a map. It's written like any other time, and a file can have only
one.

    punch 0:15

- Each control that's worth more than 0 costs one punch, when the route first reaches it. Passing it
  again costs none. Nor do the start, the finish, or a control that's worth 0.
- Punches count toward the limit, so the best route may change. A route can't pass a control without
  punching it, so it may take a slower leg to keep clear of one that isn't worth the stop.
- As in split times, the Leg and Arrival on the row where a control scores include its punch. An
  estimate keeps its `~`.
- The times in a table and on `leg` lines are running time alone.

## Another runner's pace

`--pace 9:00` solves the course for a runner who takes nine minutes for a flat kilometre. Estimates
are worked out afresh at that pace. Each given time, from a `leg` line or a table, is multiplied by
the new pace, divided by the file's, and rounded up to a whole second. The limit, the penalty and
the punch stay as they are. A file with a table needs a `pace` line for this, which says what pace
it was timed at.

## Checking every leg

`--table` prints the course as a file with a table, in place of the report, so that you can check or
edit every leg. It works on either kind of file, and with `--pace`. Solving what it prints gives the
same route, times and score, at the pace that it was printed for. Its legs are running time alone.
If the file has a `punch` line, even of `0:00`, that's printed last before the empty line.

    $ tmp/main --table examples/map.course
    limit 25:00
    penalty 3
    start Start
    finish Finish
    control Bridge 10
    control Summit 50
    control Marsh 20
    pace 7:00

    to           Start  Bridge  Summit  Marsh  Finish
    from Start       -    3:30   12:59   8:00    0:56
    from Bridge   3:51       -    9:54   4:23    3:57
    from Summit   8:47    5:21       -   6:35    6:40
    from Marsh    5:55    4:44   11:29      -    6:39
    from Finish   0:48    3:27   12:51   5:48       -

## Rare cases and limits

### Answers that may surprise you

- A `leg` line times one leg, and marks no obstacle. So if a river makes a leg slow, also time it
  from the places nearby, such as a finish beside the start. Otherwise the route can go round by
  their estimates. With only `leg Start Bridge 9:00` added to examples/map.course, it runs past the
  finish, 112 metres away, and reaches Bridge in 4:23. Add `leg Finish Bridge 9:00` too.
- If a printed table is solved at any other pace, its legs are rounded up a second time, which can
  change the answer. At a pace of 8:20, examples/map.course nets 62. But its table above, printed at
  7:00, nets 60. So for another runner, give `--pace` along with `--table`, or solve the map itself.
- A file needn't end with a line break. So one that's cut off inside its last number can go
  unnoticed: `control Summit 50` would be read as `control Summit 5`.
- A file that's cut between lines can still be valid, and lost `leg` or `punch` lines go unnoticed.
  The first 21 lines of examples/map.course net 77, where the whole file nets 74.

### Sizes and speed

- A course can have up to eighteen controls. One of that size takes about a tenth of a second, and
  42 MB. With a `punch` line, it takes two to four times as long.
- Points and seconds run from 0 to 999,999,999. A course is refused if any leg's running time is
  more than 999,999,999 seconds at the pace in use.
- A pace is at least `0:01`, and `climb` is a whole number from 0 to 999. East, north and height run
  from -9,999,999 to 9,999,999.

### Characters

- The file is UTF-8.
- A name can't hold a character that could disturb a terminal: U+0000 to U+001F, U+007F to U+009F,
  U+2028 to U+202E, or U+2066 to U+2069. Of those, a tab, a carriage return and a form feed separate
  words, as a space does. Accents, joiners and the direction marks U+061C, U+200E and U+200F are
  fine.
- A line ends at a line feed, with or without a carriage return before it. Some editors also start a
  new line at an *odd break*: any other carriage return, a vertical tab, a form feed, U+0085, U+2028
  or U+2029. So an odd break in a comment is refused, unless only spaces, tabs or more odd breaks
  follow it on its line. Anything else in a comment is ignored.

### Exit codes

The exit code is 1 for a mistake in the course, 2 for a wrong command line or a file that can't be
read, and 3 if the output couldn't be written. A closed pipe ends the command quietly, with 141.

## What's proved, and what's tested

A proof covers every input, while a test covers only those that it tries. `stet prove` checks the
proofs, and `stet test --scripts` runs the tests.

These are proved for every course (src/search.stet and src/scoring.stet), by the rules of the race
in src/race.stet:

- A route's time is its running time, plus one punch for each control on it that's worth more
  than 0. Each arrival time is counted in the same way, with each leg in the direction it's run.
- Each control on the route scores once, at the first visit.
- Finishing on time is free, and each started minute past the limit is charged in full. The net
  score is the points less the penalty.
- The chosen route leads from the start to the finish. No other route has a higher net score, or the
  same score in less time, even one that repeats places. Every route is charged its punches, so a
  runner who passes a control without punching it could do better.
- If routes tie on score and time, the chosen one does without the controls that are listed later.
  Of the controls on which two routes differ, the last to be listed decides, even if it's worth 0.
- The route has no needless detour. Taking the direct leg instead would lose points or time.
- The search ends, and no number in it or in the score overflows. Its one recursion, at most 19
  calls deep, is assumed to fit on the stack.

These are proved for every map or table, at every pace (src/terrain.stet and src/plan.stet):

- An estimate's length is the straight distance to the nearest metre, plus the climb for any ascent.
- A leg's running time is its estimate or its given time at the pace in use, rounded up to a whole
  second, and nothing overflows. The punch and the rest of the course don't change with the pace.
- A file that has been read is refused if a leg's running time is too long, or if `--pace` has no
  `pace` line to go by, and for no other reason.
- A slower pace never makes any leg quicker.

These are proved for every file (src/course_file.stet and its parts):

- Reading its text ends, with a course or a refusal, and never panics.
- If it's accepted, no place's name holds a character that could disturb a terminal. The list of
  those characters is only tested.
- If it's accepted, the course has the limit, penalty, start, finish, controls, pace and punch that
  its lines give, and no two places share a name. Each value goes to the control on its line, and
  each time in a table to the leg from its row's place to its column's.
- If it's accepted with a `climb` line, every place has an `at` line. Each `leg` line's time goes to
  that leg, in that direction. Every other leg is estimated from that climb and its ends' positions.

The last two take it on trust that the file's lines, words, keywords and times are read rightly.
Nor do the proofs cover how the command reads its options, passes each step's answer to the next, or
prints the result. So these are only tested:

- **A good file is accepted,** with its words, keywords, comments and times such as `4:05` read
  rightly, its controls kept in order and none added. Random courses of up to eighteen controls are
  written with their lines and columns shuffled, and have to read back the same. Random maps
  have to get the same legs as from a second, plain reader, at several paces.
- **A mistake is refused,** including a missing line. Damaged files have to get the same answer as
  from the plain reader.
- **No line hides in a comment.** Each line of a random file is moved into the comment above it,
  behind an odd break, and has to be refused. Random comments have to get the same answer as from
  the plain reader.
- **The report is printed rightly.** The command is run on random tables and maps of up to five
  controls, the maps with `--pace`, and half of each with a punch. Its route is replayed against the
  course, and every word of the report has to match, with its marks. The result also has to be that
  of a plain search of all routes. The columns' alignment, the messages and the exit codes are
  tested on fixed cases.
- **Nothing that's printed can disturb a terminal,** whether it's a report, a table or a message.
  The command is run on random files with an odd character in each word in turn. Each character up
  to U+20FF is also tried in a name, and only those listed above may be refused as ones that can't
  be shown.
- **`punch 0:00` changes nothing in the report.** That's tried on random tables and maps.
- **What `--table` prints has the same answer,** at the pace that it was printed for. Random tables
  and maps of up to eighteen controls have to read back as the same course, and smaller ones have to
  get the same report.
- **A full-size course is solved quickly.** That's tried on fixed tables and maps of eighteen
  controls, with and without punches.

## Finding your way in the code

Begin with src/main.stet, which calls each step in turn. course_file reads the file as a plan, and
plan times its legs at the pace in use, which gives a course. search chooses the route, scoring
works out its times and points, and report prints them. For `--table`, table_file prints the course
instead. The top of src/search.stet is a guide to the search.

A module's tests are beside it. A rule that spans several modules has one file for its tests, so
look in maps.tests, paces.tests, punches.tests and characters.tests too. samples.tests has the
shared courses, and sheets.tests draws random ones. The scripts in test/ run the built command.

The spec functions, model.tests, plain_reader.tests and replays.tests may look like copies of the
code that they check. Keep them apart from it, so that one slip can't change both.
