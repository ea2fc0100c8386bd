# Reviews

## 2027-01-08, at 1ed364e

### What I tried
- 1,500 random races as CSVs and exports, with missing punches, bad times, repeated legs, `--void` and
  `--club`, against a separate model. The bad times, counted times, totals and row order all agreed.
- 32,000 small races at even paces, with a lone mistake, missing punches or a quick run-in, and a million
  more through fitter.py alone. None crashed. 26 charged a clean runner, which led to bugs 2 and 3.
- Odd Times, StartTimes and leg names, an empty file, a full disk, a class given twice, and the report
  piped back in.
- A mass start of 5,000, 3,000 runners on courses of their own, 200 controls, and 20,000 runners in 150
  classes. The slowest took 14 seconds, and each export gave its CSV's report.

### Bugs, worst first

**1. Someone who gives up and punches the finish heads the table, with no mark.** Add this row to Long
in examples/club_night.csv:

    Pekka Oja,18:14,3:00,8:00,-,-,-,-,-,15:00

His row should say `missing punch`. NOTES.md says that a runner with one "is marked in their course's
table". He missed five of the seven controls, and looks like the winner, with `--void` too:

    Course Long        Recorded  Lost  Clean
    Pekka Oja             15:00     ?      ?
    Eero Korhonen         24:33  0:28  24:05

It happens to any finisher with no estimate for any split. So in README.md's two-runner CSV, Eero comes
first and unmarked. The test "the report opens with a table for each course" expects such a row for Ilmari.

**2. One runner's lone mistake is charged to another.** Here every forest leg takes everyone 5:00, and
every run-in 1:00, except that Lost takes 10:00 on leg 1.

    A,start,31,99,finish
    A1,,5:00,10:00,11:00
    A2,,5:00,10:00,11:00
    A3,,5:00,10:00,11:00
    A4,,5:00,10:00,11:00
    A5,,5:00,10:00,11:00
    B,start,41,31,100,finish
    B1,,5:00,10:00,15:00,16:00
    B2,,5:00,10:00,15:00,16:00
    B3,,5:00,10:00,15:00,16:00
    B4,,5:00,10:00,15:00,16:00
    B5,,5:00,10:00,15:00,16:00
    C,start,31,100,finish
    Clean,,5:00,10:00,11:00
    Lost,,10:00,15:00,16:00

Clean should lose nothing, and does so if Lost's row is clean too. That's rule 5 in NOTES.md, which "still
holds" when one or two runners join two courses. But Clean gets `Recorded 11:00 = clean run 9:30 + lost
1:30`, with 1:15 on 31-100 and 0:15 on the run-in. Lost is charged only 3:20 of the 5:00.

**3. A runner who did not finish is charged for sharing legs with a slower course.** Nobody here makes a
mistake. B's runners take half as long again as A's, and Even runs at A's pace but has no finish.

    A,start,31,32,99,finish
    A1,,4:00,8:00,12:00,13:00
    A2,,4:00,8:00,12:00,13:00
    A3,,4:00,8:00,12:00,13:00
    A4,,4:00,8:00,12:00,13:00
    A5,,4:00,8:00,12:00,13:00
    B,start,41,42,100,finish
    B1,,6:00,12:00,18:00,19:30
    B2,,6:00,12:00,18:00,19:30
    B3,,6:00,12:00,18:00,19:30
    B4,,6:00,12:00,18:00,19:30
    B5,,6:00,12:00,18:00,19:30
    C,start,31,32,41,42,100,finish
    Even,,4:00,8:00,12:00,16:00,20:00,-

By rule 5 Even should lose nothing, since nothing else in the file says how A and B compare. Given a
finish of 21:00, Even does lose nothing. As it is, the sheet charges 0:40 on each of legs 1 and 2.

### For the owner to decide
These follow the written rules, but could hurt a user. "The example" is examples/club_night.csv.

- **A missing punch at a void leg sends a winner to the bottom.** Blank Eero's punch at 33 in the example,
  and `--void 32-33` moves him from first to fifth, with `?`. A misplaced control is just where punches
  go missing. This is NOTES.md's open question.
- **Passing by a control counts as skipping, even if both of its legs are void.** Add `Pekka
  Oja,18:14,2:30,6:40,-,10:40,13:30,17:30,19:10,19:35` to Long, and void 32-33 and 33-34. He has the best
  counted time, 15:35, but is the last finisher, with "skipped controls".
- **A shortcut with no estimate still wins.** Bug 1's runner would be first even with his mark. Add
  `Oikaisija,18:27,4:20,11:38,-,14:00,20:29,23:21,24:03` to Short. He takes 2:22 where the others take
  over nine minutes, and heads the table with a clean time, marked "missing punch".
- **An export with two starts gives false losses, with no warning.** With six runners 2:00 from control 31
  and five 5:00 from it, the five lose 3:00. `--void start-31` also comes off both courses.
- **A runner who's listed under two course names counts twice.** Repeat the example's Short as `Short
  overall`. Its three runners then pass for six finishers, and Lumi is "together with Lumi Koskinen".
- **A spreadsheet's change isn't noticed if every time is under 24 minutes,** as in a sprint. `23:01:00` is
  read as 23 hours.
- **A course that's quick on the run-in charges another there.** If five runners take 5:00 on each forest
  leg, six on a linked course take 7:30, and all take 1:00 on the run-in, the five lose 0:20 on it.
