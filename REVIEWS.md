# Reviews

Bugs 1, 3, 4, 5, 6 and 8 below are fixed. Bugs 2 and 7 are now a limit that README.md gives.

## 2027-01-08, at 1ed364e

### What I tried
- 1,500 random races as CSVs and exports, with missing punches, bad times, repeated legs, `--void` and
  `--club`, against a separate model. The bad times, counted times, totals and row order all agreed.
- 32,000 small races at even paces, with a lone mistake, missing punches or a quick run-in, and a million
  more through fitter.py alone. None crashed. 26 charged a clean runner, which led to bugs 2 and 3.
- Odd Times, StartTimes and leg names, an empty file, a full disk, a class given twice, and the report
  piped back in.
- A mass start of 5,000, 3,000 runners on courses of their own, 200 controls, and 20,000 runners in 150
  classes. The slowest took 14 seconds, and each export gave its CSV's report.

### Bugs, worst first

**1. Someone who gives up and punches the finish heads the table, with no mark.** Add this row to Long
in examples/club_night.csv:

    Pekka Oja,18:14,3:00,8:00,-,-,-,-,-,15:00

His row should say `missing punch`. NOTES.md says that a runner with one "is marked in their course's
table". He missed five of the seven controls, and looks like the winner, with `--void` too:

    Course Long        Recorded  Lost  Clean
    Pekka Oja             15:00     ?      ?
    Eero Korhonen         24:33  0:28  24:05

It happens to any finisher with no estimate for any split. So in README.md's two-runner CSV, Eero comes
first and unmarked. The test "the report opens with a table for each course" expects such a row for Ilmari.

**2. One runner's lone mistake is charged to another.** Here every forest leg takes everyone 5:00, and
every run-in 1:00, except that Lost takes 10:00 on leg 1.

    A,start,31,99,finish
    A1,,5:00,10:00,11:00
    A2,,5:00,10:00,11:00
    A3,,5:00,10:00,11:00
    A4,,5:00,10:00,11:00
    A5,,5:00,10:00,11:00
    B,start,41,31,100,finish
    B1,,5:00,10:00,15:00,16:00
    B2,,5:00,10:00,15:00,16:00
    B3,,5:00,10:00,15:00,16:00
    B4,,5:00,10:00,15:00,16:00
    B5,,5:00,10:00,15:00,16:00
    C,start,31,100,finish
    Clean,,5:00,10:00,11:00
    Lost,,10:00,15:00,16:00

Clean should lose nothing, and does so if Lost's row is clean too. That's rule 5 in NOTES.md, which "still
holds" when one or two runners join two courses. But Clean gets `Recorded 11:00 = clean run 9:30 + lost
1:30`, with 1:15 on 31-100 and 0:15 on the run-in. Lost is charged only 3:20 of the 5:00.

**3. A runner who did not finish is charged for sharing legs with a slower course.** Nobody here makes a
mistake. B's runners take half as long again as A's, and Even runs at A's pace but has no finish.

    A,start,31,32,99,finish
    A1,,4:00,8:00,12:00,13:00
    A2,,4:00,8:00,12:00,13:00
    A3,,4:00,8:00,12:00,13:00
    A4,,4:00,8:00,12:00,13:00
    A5,,4:00,8:00,12:00,13:00
    B,start,41,42,100,finish
    B1,,6:00,12:00,18:00,19:30
    B2,,6:00,12:00,18:00,19:30
    B3,,6:00,12:00,18:00,19:30
    B4,,6:00,12:00,18:00,19:30
    B5,,6:00,12:00,18:00,19:30
    C,start,31,32,41,42,100,finish
    Even,,4:00,8:00,12:00,16:00,20:00,-

By rule 5 Even should lose nothing, since nothing else in the file says how A and B compare. Given a
finish of 21:00, Even does lose nothing. As it is, the sheet charges 0:40 on each of legs 1 and 2.

### For the owner to decide
These follow the written rules, but could hurt a user. "The example" is examples/club_night.csv.

- **A missing punch at a void leg sends a winner to the bottom.** Blank Eero's punch at 33 in the example,
  and `--void 32-33` moves him from first to fifth, with `?`. A misplaced control is just where punches
  go missing. This is NOTES.md's open question.
- **Passing by a control counts as skipping, even if both of its legs are void.** Add `Pekka
  Oja,18:14,2:30,6:40,-,10:40,13:30,17:30,19:10,19:35` to Long, and void 32-33 and 33-34. He has the best
  counted time, 15:35, but is the last finisher, with "skipped controls".
- **A shortcut with no estimate still wins.** Bug 1's runner would be first even with his mark. Add
  `Oikaisija,18:27,4:20,11:38,-,14:00,20:29,23:21,24:03` to Short. He takes 2:22 where the others take
  over nine minutes, and heads the table with a clean time, marked "missing punch".
- **An export with two starts gives false losses, with no warning.** With six runners 2:00 from control 31
  and five 5:00 from it, the five lose 3:00. `--void start-31` also comes off both courses.
- **A runner who's listed under two course names counts twice.** Repeat the example's Short as `Short
  overall`. Its three runners then pass for six finishers, and Lumi is "together with Lumi Koskinen".
- **A spreadsheet's change isn't noticed if every time is under 24 minutes,** as in a sprint. `23:01:00` is
  read as 23 hours.
- **A course that's quick on the run-in charges another there.** If five runners take 5:00 on each forest
  leg, six on a linked course take 7:30, and all take 1:00 on the run-in, the five lose 0:20 on it.

## 2027-01-08, a second review, at e5f248c

### What I tried
- Through fitter.py alone, about 450,000 small races, with several mistakes at once, uneven running, loops
  or missing punches. None crashed. I then tried small courses that join two others by hand. I saw each
  bug below in the built program.
- Company against a separate model, on 600 races with loops, missing punches and midnight. All agreed.
- An export cut at every byte, and 4,000 damaged ones. The program and Python's expat agreed on which
  were malformed. An export inside another is ignored, and two in a row are refused.
- CSVs that were cut short, joined together, or had odd quotes, line ends or encodings, control characters
  in names, the ends of `--min-finishers`, a link to the program, and a stray statistics.py in the folder.
- 20,000 runners with one start time and the same 20 controls. That took 67 seconds, but no race is like it.

### Bugs, worst first
The numbers go on from the first review's.

**4. A few runners' mistakes are charged to everyone on another course.** Every forest leg takes 5:00, and
the run-in 1:00. Five of A's runners make one mistake each, at most two of them on any leg. B's make none.

    A,start,31,32,41,100,finish
    A1,,5:00,10:00,15:00,22:00,23:00
    A2,,5:00,10:00,15:00,20:00,21:00
    A3,,5:00,15:00,20:00,25:00,26:00
    A4,,10:00,15:00,20:00,25:00,26:00
    A5,,5:00,15:00,20:00,25:00,26:00
    A6,,10:00,15:00,20:00,25:00,26:00
    B,start,31,32,51,100,finish
    B1,,5:00,10:00,15:00,20:00,21:00
    B2,,5:00,10:00,15:00,20:00,21:00
    B3,,5:00,10:00,15:00,20:00,21:00
    B4,,5:00,10:00,15:00,20:00,21:00
    B5,,5:00,10:00,15:00,20:00,21:00

Every clean time should be 21:00. SPEC.md has isolated mistakes told from slowness, and by rule 5 they
aren't charged to others. README.md's exceptions don't apply: on no leg do most go wrong, and neither
course is quick anywhere. But all of B lose 0:20 on the run-in, and A3 to A6 lose only 2:30 of their 5:00.
A2 and B2 have the same times, yet A2 takes "20% more time per leg", with 7:30 expected on legs 1 and 2,
and B2 takes "20% less".

I made 40,000 races like it, with two courses of five to seven runners that share two legs and the run-in.
Nobody had more than one mistake, and fewer than half of a course went wrong on any leg. In 978 of them a
clean split was charged, and in 50 that was a forest leg. On courses of 12 to 16 legs it was 205 of 10,000.

**5. Another runner's lone mistake gets a winner marked "skipped controls".** Winner runs evenly, and has a
failed punch at the last control. Lost, who alone joins A and B, takes 7:00 on 42-100 in place of 2:00.

    A,start,31,32,33,100,finish
    A1,,5:00,10:00,15:00,16:00,16:30
    A2,,5:00,10:00,15:00,16:00,16:30
    A3,,5:00,10:00,15:00,16:00,16:30
    A4,,5:00,10:00,15:00,16:00,16:30
    A5,,5:00,10:00,15:00,16:00,16:30
    Winner,,4:00,8:00,12:00,-,13:12
    B,start,41,42,100,finish
    B1,,5:00,10:00,12:00,12:30
    B2,,5:00,10:00,12:00,12:30
    B3,,5:00,10:00,12:00,12:30
    B4,,5:00,10:00,12:00,12:30
    B5,,5:00,10:00,12:00,12:30
    C,start,31,32,42,100,finish
    Lost,,5:00,10:00,15:00,22:00,22:30

Winner should head A's table with a clean 13:12, and does if Lost's row ends `17:00,17:30`. Each of Winner's
splits, the merged one too, took just 80% of what it took the rest of A, so nothing suggests a shortcut.
But Winner is last, with "skipped controls" and no clean time. The merged split's 1:12 is set against 2:12,
and the rest of A are expected to take 1:45 on a run-in that took nobody more than 0:30.

**6. A missing punch gives an even runner a loss.** Even runs at A's pace throughout, and B's runners are
faster. Nobody makes a mistake.

    A,start,31,32,33,100,finish
    A1,,6:00,12:00,18:00,24:00,25:00
    A2,,6:00,12:00,18:00,24:00,25:00
    A3,,6:00,12:00,18:00,24:00,25:00
    A4,,6:00,12:00,18:00,24:00,25:00
    A5,,6:00,12:00,18:00,24:00,25:00
    B,start,41,42,43,99,finish
    B1,,4:00,8:00,12:00,16:00,16:40
    B2,,4:00,8:00,12:00,16:00,16:40
    B3,,4:00,8:00,12:00,16:00,16:40
    B4,,4:00,8:00,12:00,16:00,16:40
    B5,,4:00,8:00,12:00,16:00,16:40
    C,start,31,32,41,42,43,33,100,finish
    Even,,6:00,12:00,18:00,-,30:00,36:00,42:00,43:00

By rule 5, sharing legs with a faster course isn't a mistake, and with 24:00 at control 42 Even loses
nothing. As it is, Even loses 4:00 on 41-43. This resembles bug 3, but Even finished, and gets a false
clean time of 39:00.

**7. A lone mistake is charged to a small course's runner on the run-in.** Every forest leg takes 5:00, and
every run-in 1:00, except that Lost takes 15:00 on leg 1. Unlike in bug 2, just one runner joins A and B.

    A,start,31,32,100,finish
    A1,,5:00,10:00,15:00,16:00
    A2,,5:00,10:00,15:00,16:00
    A3,,5:00,10:00,15:00,16:00
    A4,,5:00,10:00,15:00,16:00
    A5,,5:00,10:00,15:00,16:00
    B,start,41,42,43,99,finish
    B1,,5:00,10:00,15:00,20:00,21:00
    B2,,5:00,10:00,15:00,20:00,21:00
    B3,,5:00,10:00,15:00,20:00,21:00
    B4,,5:00,10:00,15:00,20:00,21:00
    B5,,5:00,10:00,15:00,20:00,21:00
    C,start,41,42,43,100,finish
    Clean,,5:00,10:00,15:00,20:00,21:00
    D,start,41,31,32,100,finish
    Lost,,15:00,20:00,25:00,30:00,31:00

By rule 5 Clean should lose nothing, and does so if Lost's row is clean too. But Clean loses 0:40 on the
run-in, where 0:20 is expected and everyone took 1:00.

**8. A repeated course isn't refused if it begins with a byte-order mark.** Excel's "CSV UTF-8" writes one.

    (printf '\357\273\277'; tail -4 examples/club_night.csv) > tmp/short.csv
    cat tmp/short.csv tmp/short.csv | tmp/main

README.md says that a repeated row is refused, and without the mark this exits with 1. With it, the exit
code is 0, and there are two tables that both read `Course Short`. Three runners pass for six finishers
and get estimates, against rule 3, and Lumi is "together with Lumi Koskinen".

### For the owner to decide
These follow the written rules, but could hurt a user.

- **A mispunched runner can win, if an export leaves out the control that they missed.** The status
  `MissingPunch` changes nothing. I exported the example's Long with one more runner, who had that status,
  no SplitTime for 34, and 20:53. He heads the table with a clean time, and only "no estimate for 1 split".
- **A wrong clock that leaves the times in order gives false losses, with no warning.** Take 2:00 off every
  time at 33 in the example, and Helmi, who ran cleanly, loses 0:28 on 32-33.
- **One row in Windows-1252 garbles the other names in a UTF-8 file.** Add such a row for Åke Öst to the
  example. Helmi becomes `Helmi MÃ¤kinen`, and `--runner "Helmi Mäkinen"` finds nobody.
