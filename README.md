# Where the Minutes Went

`minutes` is a command for an orienteering club. After a race, it reads everyone's time at each control,
and estimates how much time each runner lost to navigation mistakes. It tells a mistake from general
slowness by separating each runner's pace from each leg's difficulty. Every runner gets their losses by
leg, a time for a clean run, and the stretches where they had company.

## Running it
Building it needs Stet, Python 3.11 or later and a C compiler. Keep the folder minutes.foreign, which has
the Python, beside the program.

    stet build -o tmp/minutes
    tmp/minutes examples/club_night.csv

The report begins with a table for each course, in order of recorded time. This is the first:

    Course Long        Recorded  Lost  Clean
    Eero Korhonen         24:33  0:28  24:05
    Sanni Laine           25:09  0:00  25:09
    Veikko Hämäläinen     29:26  0:00  29:26  missing punch
    Aino Virtanen         30:58  4:24  26:34
    Onni Nieminen         32:31  4:57  27:34
    Helmi Mäkinen         33:41  0:00  33:41
    Ilmari Heikkinen          -               did not finish

A sheet for every runner follows the tables. To print just one runner's sheet, give their name:

    tmp/minutes examples/club_night.csv --runner "Aino Virtanen"

It shows that Aino's one mistake cost her 4:24, on the way from control 32 to control 33.

    Aino Virtanen (Long)
    Recorded 30:58 = clean run 26:34 + lost 4:24
    Pace: 14% less time per leg than a typical finisher
    Leg  Controls    Time  Expected  Lost
      1  start-31    2:58      2:57
      2  31-32       5:03      5:00
      3  32-33       6:51      2:27  4:24
      4  33-34       5:55      6:04
      5  34-35       3:18      3:17
      6  35-36       4:26      4:32
      7  36-100      1:58      1:57
      8  100-finish  0:29      0:29

It has four options.

- `--runner NAME` prints no tables, and only the sheets of the runners with that name, in any case.
- `--club NAME` prints only one club's table rows and sheets, which are the same as in the full report,
  and in the same order. It takes the club's name or short name, in any case, and needs an export, since
  a CSV has no clubs. With `--runner` too, both have to match.
- `--void LEG` takes a leg off everyone's time, as [Voiding a leg](#voiding-a-leg) describes.
- `--min-finishers N` sets how many finishers a leg needs for an estimate. It's 5 by default, and at least 3.

It exits with 1 if the results are malformed or can't be fitted, 2 for a bad argument, an unreadable
file, a runner or club that nobody matches or a void leg that's on nobody's course, and 3 if the
output couldn't be written.

## Reading the report
- A **punch** is a runner's time at a control. A **leg** goes from one control to the next, and the
  **run-in** is the leg that ends at the finish.
- A **split** is the time from one of a runner's punches to their next. If a punch is missing, the legs on
  either side become one **merged split**, since nothing shows how its time was divided.
- A **typical finisher** runs at the average (the geometric mean) of the finishers' paces, over all the
  courses that shared legs join together. A leg's **difficulty** is how long they'd take on it with no mistake.
- A runner's **pace** is how long they take on a clean leg, compared with a typical finisher. Their
  **expected time** for a split is their pace times the difficulty of its legs.
- A split is a **mistake** if it's at least 15 seconds and 15% over its expected time. All of that
  excess is **lost**, and the **clean time** is the recorded time less those losses.
- A split with **no estimate** shows `?`, and a remark says why. It counts toward the clean time just as
  it was run. If no split of a run has an estimate, no clean time is shown.
- A finisher **skipped controls** if a merged split took less than two thirds of its expected time, as
  printed. They get no clean time, and follow the other finishers in their course's table.
- Every other finisher with a **missing punch** is marked "missing punch". If one merged split misses
  two or more controls and has no estimate, they're ordered with those who skipped controls.
- Runners were **together** if they punched three controls in a row within 15 seconds of each other.

## Voiding a leg
`--void 32-33` takes a leg off every finisher's time, as organizers do when a control was misplaced.
Name it as a sheet does, in any case, and repeat the option for more legs. What's left is the runner's
**counted time**. A leg that they ran twice comes off both times.

Each table gets a `Counted` column, which orders its rows in place of `Recorded`. A sheet marks each
void leg, and a finisher whose course has one gets this line. The estimates and company don't change.

    Counted 24:07 = recorded 30:58 - void 6:51

If a punch is missing where a void leg meets one that counts, there's no telling how long the void leg
took. That runner's counted time is `?`, and they follow those who have one.

## The results file
It's a CSV or a timing program's export. With no file named, it's read from standard input.

### A CSV
It may have commas, semicolons or tabs. Each course has a heading, with its name and control codes,
and then a row for each runner.

    Long,start,31,32,finish
    Aino Virtanen,18:00,2:58,8:01,14:52
    Eero Korhonen,18:02,2:31,-,8:56

- Under `start` is the time of day, as `18:02` or `18:02:30`. It may be blank, as it's only used to
  find who ran together.
- The other times count from the runner's start, as `8:01` or `1:08:01`. `8.01` works too. In a
  spreadsheet, keep them as text, or it may turn `24:33` into `24:33:00`. A time of 24 hours or more
  is refused.
- A blank, `-` or a time of zero is a missing punch. So is a control's time that equals the runner's
  last punch before it, though a finish time that does stays as recorded. A runner with no finish
  time did not finish.
- A row is refused if it has a punch and repeats an earlier one: the same name (ignoring case), course
  name, controls, start and times. Namesakes whose rows differ are fine.
- A byte-order mark at the start of any row is ignored, so CSVs from Excel can be joined.
- If courses have different starts or finishes, name them apart, as in `start 2`.

### An export
A file that begins with `<?xml` or `<ResultList` is read as a result list in IOF XML 3.0. Export it
with split times.

    <?xml version="1.0" encoding="UTF-8"?>
    <ResultList xmlns="http://www.orienteering.org/datastandard/3.0" iofVersion="3.0">
      <ClassResult>
        <Class><Name>Long</Name></Class>
        <PersonResult>
          <Person><Name><Family>Korhonen</Family><Given>Eero</Given></Name></Person>
          <Organisation><Name>Kalevan Rasti</Name><ShortName>KR</ShortName></Organisation>
          <Result>
            <StartTime>2026-06-13T18:02:00+03:00</StartTime>
            <Time>536</Time>
            <Status>MissingPunch</Status>
            <SplitTime><ControlCode>31</ControlCode><Time>151</Time></SplitTime>
            <SplitTime status="Missing"><ControlCode>32</ControlCode></SplitTime>
          </Result>
        </PersonResult>
      </ClassResult>
    </ResultList>

That's Eero's row from the CSV above, with his club. Other elements are ignored.

- A runner's course is named for their class, and in a relay for their leg too, as in `Jukola leg 2`.
  A relay runner with no club has their team's. A runner with no name is `Unknown`.
- Their controls are their own SplitTimes, but for `Additional` ones. One that's `Missing` or has no
  Time is a missing punch, as are zero and repeated times. Fractions of a second are dropped first.
- Anyone with no Result is left out, as is `DidNotStart`, `DidNotEnter`, `Cancelled` or `Inactive`.
  `DidNotFinish` means no finish. A `Disqualified` finisher is estimated as usual, but is marked in
  the table, and ordered with those who skipped controls.

A control's clock may be wrong, so a **bad time** is set aside and becomes a missing punch. First goes
each that's negative, 24 hours or more, or later than the runner's finish. Then go the fewest that
leave the rest strictly rising, and if there are several ways, all that any of them would set aside.
Standard error gets a line for each, if that runner's sheet is printed, and the exit code stays 0.

An export is refused, with the line, for malformed XML, a DOCTYPE, another root or version, a Time or
StartTime that can't be read, a finish that's negative or 24 hours or more, a blank class name or
control code, a runner with several Results, or a runner who repeats an earlier one as a row would.

## How it estimates
A clean leg should take pace × difficulty. Python fits the two in turn with `statistics.median`, and
then with `geometric_mean` over the times that look clean (src/fitter.py). Its **evidence** is the
unmerged splits of the finishers who have a pace, which takes three such splits on legs with enough finishers.

Courses that go between the same two controls, in the same direction, share their evidence about that
leg. That's also how their paces are compared, and it can be done more or less firmly:

- A **group** is made of legs that at least three runners join, apart from the run-in. Three are enough
  to outvote one runner's mistake. A group usually covers one course, or several that share legs.
- A **network** is made of all the groups that any evidence joins, even one runner's or just a run-in.

Nothing compares the legs of different networks, so each runner is measured on just one. It's the one with
most of the splits that could give them a pace, or in a tie, with the earliest, and they need three there.
A split with any leg outside it gets no estimate. If no other reason applies, its remark is "can't be
compared with the other legs".

The run-in needs care, because a slow course may be nearly as quick there as a fast one. So wherever other
legs join two courses, directly or through further courses, those legs decide how their paces compare.
The run-in only decides it for the rest.

A run-in is normally judged like any other leg, by the times of everyone who ran it. But when just one or
two runners join two groups, a mistake of theirs could make a whole group look slow there. Each group's
run-in is then judged by its own runners' times, if at least three have one, so its difficulty may differ
between the groups.

## Limits
**The times can't show everything about a run.**
- A runner who goes wrong on about half of their legs looks slow, and a leg where most runners go wrong
  looks hard, even if they ran as one pack. Those losses come out too low.
- Company is noted, but no time is adjusted for it.
- A small shortcut can't be told from a failed punch, and a split with no estimate never counts as
  skipping. So a runner who missed one control can keep their place, even if they really cut it out.

**Courses that share few legs are hard to compare.**
- If one course is relatively quick on the run-in, another's runners can all seem to lose time on the
  run-in itself.
- If two courses share only a couple of other legs, and one is unusually quick on one of those, such as a
  road leg, its runners can all seem to lose time on the other.
- Where just one or two runners join two groups, a mistake of theirs can go unseen, or be charged to
  someone on a course of one or two runners. That counts only those whose times are evidence, so it
  includes a larger course where the rest missed a punch or gave up.
- Where only run-ins join two groups, through one runner from each, a run-in mistake by either may be
  charged to both.

**Some faults in a file aren't noticed.**
- An export can't tell two starts or finishes apart. They're all `start` and `finish`, so courses that
  reach one control from different starts are taken to share that leg. For such a race, use a CSV.
- If an export leaves out the control that a runner missed, they aren't marked, and can head the table.
- A runner who is listed under two course names counts twice.
- A spreadsheet's change to the times, such as `23:01` to `23:01:00`, isn't noticed if all are under 24 minutes.
- A wrong clock that leaves the times in order can give false losses, with no warning.
- One row in Windows-1252 garbles the other names in a UTF-8 file.

## How accurate it is
That depends on the size of the field. It hasn't been tried on a real race's results, so these
figures come from made-up ones (src/accuracy.tests). Each row is 40 races on three courses that share
some legs, with no missing punches. Leg times vary by 6%, and one leg in five has a mistake of
between 30 seconds and 5 minutes.

| Runners on a course | Mistakes found | Clean legs flagged | Clean times off by, on average |
|-:|-|-|-|
| 5 | 86% (worst race 65%) | 0.8% | 3.1% (worst race 8.3%) |
| 5, sharing more legs | 88% (worst race 68%) | 0.5% | 2.4% (worst race 5.9%) |
| 10 | 93% (worst race 86%) | 0.6% | 1.6% (worst race 3.0%) |
| 25 | 95% (worst race 91%) | 0.5% | 1.2% (worst race 1.7%) |

In the first row, the shortest course shares just one leg besides the run-in. When most of a course go
wrong there, the run-in isn't allowed to correct it. In the second row that course shares five.

Other races can do worse: a separate set of made-up ones, tried on an earlier fit, gave 79% of mistakes
found with 5 runners on a course, and 89% with 10. With a handful of runners, take the losses as rough.

## What's proved
These hold whatever Python returns, but don't say that its numbers are good ones. They're about what
the program works out. Reading the file's text, sorting the tables and printing are only tested.

**Times**
- A finisher's clean time and losses add up to their recorded time, to the second.
- A clean time is worked out for every finisher, unless a merged split took less than two thirds of its
  expected time. So someone who cut the course short may still get one, if that split has no estimate.
- Each split is the difference between two of the runner's own punches, with none between them, and
  the splits cover the run up to its last punch. So a missing punch merges legs and invents nothing.
- In a CSV, each punch comes from the cell under its control. It's missing just when that cell is blank,
  dashes or zero, or when a control's time repeats the last punch.
- A CSV that's accepted has no time of 24 hours or more. No file that's accepted has a runner with a
  punch who exactly repeats an earlier one. That good files are accepted is only tested.

**Bad times**
- In an export, each control's time is kept as it was read, is an ordinary missing punch, or is listed
  as set aside. No split begins or ends at one that's listed.
- The control times that are kept strictly rise, and none is negative, 24 hours or more, or later than
  the finish. If the times within those limits already rise, they're all kept. That's proved of the
  step that chooses them, but it's only tested that a runner gets exactly the times that it chose.
- Which times go when some are out of order is only tested, against a model that tries every way.

**Estimates**
- Python is given every split that covers one leg and took more than 0:00, and no other times.
- A split has an expected time or a loss only if each of its legs had enough finishers. It's marked
  "too few finishers" just when one of them didn't.
- A split with enough finishers gets an expected time if Python gave the runner a pace, and each of
  its legs a difficulty, and put them all in the same network. No other split gets one.
- An expected time is that pace times the sum of those difficulties, rounded to a second. If Python gave
  the runner's group its own difficulty for a run-in, that's the one that's used.
- A loss follows the 15-second and 15% rule, and is never negative or longer than its split.
- Python's answer is refused if it has fewer or more paces than there are runners, or makes an
  expected time too large to hold (over 4 billion seconds). No other well-formed answer is refused,
  and none makes the estimates index out of range or overflow.

**Tables**
- A finisher's remarks have "missing punch" or "skipped controls" just when a punch is missing. That
  their row shows those remarks is only tested.
- A finisher is ranked behind the rest just when they skipped controls, were disqualified, or have a
  split that misses two or more controls and has no estimate. Sorting by that rank is only tested.

**Company**
- Two runners are only said to be together if they punched the same three or more controls in a row,
  each within 15 seconds on a 24-hour clock.
- Every such stretch is found, at its full length, and just once. Both runners need a start time.

**Clubs**
- A sheet's estimates and company are worked out from the whole file, whatever `--club` and `--runner`
  say. Which runners those options pick is only tested.

**Void legs**
- A counted time is the recorded time less the time on void legs, each time that one was run. It never
  rests on a guess at when the runner passed a control that they didn't punch.
- It's never more than the recorded time, and equals it on a course with no void leg.
- Every finisher has one, unless a punch is missing where a void leg meets one that counts.
- `--void` has no part in working out the estimates or company, and the tables and sheets are all given
  the same void legs. Finding those legs by their names is only tested.

## What's checked as it runs
That Python's answer is well formed, with numbers that are positive and finite, is checked on every
call. An answer that can't be used gives no report, and exit code 1.

## What's only tested
Tests check these on examples and made-up races, but nothing proves them.

- A leg with enough evidence gets a difficulty, a runner with enough splits gets a pace, and the paces
  come back from Python in the runners' order.
- Neither slowness nor a leg shared with a faster course is taken for a mistake, even when punches are missing.
- Among runners at even paces, a lone mistake moves nobody's expected times, even on forked courses. If
  its runner is one of just one or two who join two courses, it may move some. But nobody on either course
  is charged, or said to have skipped controls, if three there have all their punches.
- No clean split is charged where everyone keeps an even pace, with every punch and at most one mistake,
  if each course has five or more finishers and legs, and fewer than half go wrong on any leg.
- How quick a course is on the run-in moves no other leg's expected time, unless the run-in has to break
  a tie between two runners who join two groups.
- Legs form groups and networks as described above, and each runner is measured on the right network and
  judged by the right run-in.
- The estimates are about as accurate as the table above says. A test fails if any figure gets much worse.
- An export with no bad times or disqualifications gives the same report as its CSV.

The rest of reading the file, the exit codes and printing the report are only tested too. For a relay of
14,000 runners, a script checks every sheet's splits, losses and totals, every course's table, and the
company on 50 of the sheets. It checks the sheets and tables again with five legs void. The program
gets through that relay in 8 to 15 seconds. As an export of 48 MB it takes about a second more, and
350 MB of memory. The script fails if the export takes twice as long as the CSV.

## Working on it
src/main.stet reads the file with results.stet, judges each split with estimates.stet, and prints with
report.stet. NOTES.md has the rules that a change has to keep, and these two commands check it:

    stet prove --thorough
    stet test --thorough --scripts

A module's own tests are beside it. The tests in src/fit/ judge Python's fit, those in src/end_to_end/ run
the whole command, and the scripts in test/ run the built program.
