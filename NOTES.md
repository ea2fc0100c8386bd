# Notes
README.md explains the terms.

## Rules that must always hold
1. Any clean time that I'm shown adds up with my losses to my recorded time, to the second. I'm shown
   none if I skipped controls.
2. Every split that I'm shown is between two of my own recorded times, and neither was set aside. If I
   miss a punch, the legs on either side become one.
3. I get an estimate for a split just when I have a pace, and each of its legs has enough finishers and
   a difficulty, and is in the network that I'm measured on. It's measured against my own pace times the
   sum of those difficulties.
4. No loss is negative or longer than its leg took, so my clean time is never slower than my real one.
5. Being slow on every leg isn't a mistake, and nor is sharing a leg with a faster course. I'm charged
   nothing on another leg because my course is relatively quick on the run-in. Another runner's lone
   mistake isn't charged to me, except in two cases where the times can't show whose it was:
   - They're one of just one or two who join two groups, apart from the run-in, and I'm on a course of
     one or two runners, counting only those whose times are evidence.
   - Only run-ins join two groups, through one runner from each. We're those two, and the mistake was on
     the run-in.
6. Where everyone keeps an even pace, with every punch and at most one mistake, on courses of five or
   more finishers and five or more legs, and fewer than half of a course go wrong on any leg, no clean
   split is charged.
7. I'm only said to have traveled with someone if we were at the same controls at the same time.
   Each such stretch is noted once, at its full length.
8. A race gives the same report however its missing punches are written, and whether it's a CSV or an
   export with no bad times or disqualifications.
9. My sheet is the same with or without `--club`. Voiding a leg changes none of my splits, expected
   times or losses, nor my pace, clean time or company.
10. Any counted time that I'm shown is my recorded time less my time on the void legs, each time that I
    ran one. Nothing comes off that was estimated, or that I spent on another leg. I have none if I
    have no punch where a void leg meets one that counts.
11. If I finish with a missing punch, my table row says `missing punch` or `skipped controls`.

## Other rules
**Estimates**
- A leg's finisher is anyone who finished the race and punched both ends of the leg, whatever other
  controls they missed or skipped. A runner who runs it twice is one finisher of it.
- A merged split may have a loss, which isn't divided among its legs.
- A run-in of 0:00 is no evidence about difficulty or pace.
- A leg can have enough finishers, but too few with a pace. It gets no estimate, and the sheet says "too
  few usable times".
- A runner who did not finish gets a pace and losses up to their last punch, but no clean time. Three
  splits are enough, so one who gives up after one clean leg and two bad ones is called slow, and loses nothing.

**The run-in**
- Toward a runner's pace, their run-in is compared only with others' on the same course, which is the
  same name and controls. If fewer than three there have a time for it, the course is small, and their
  other legs set the pace.
- If two runners join two groups, and disagree by 15% or more about how they compare, the run-in breaks the tie.
- Groups that no runner joins have their own run-ins too, if more than one run-in joins them, or one joins
  them to groups that have their own.
- A runner who joins two groups is judged by the run-in of the one with most of their legs, or in a tie the
  earlier. If their course is small, their time only counts toward a group's run-in when fewer than three
  others there have one.
- A group with fewer than three times for a run-in is judged by everyone's. If three or more runners in one
  group are 15% or more slow by that standard, it's raised to theirs.

**Company**
- The start and the finish count as controls, and a missing punch ends a stretch.
- A start of 0:00 is midnight. There are no dates, so punches that are a whole day apart count as together.
- A line names at most four runners, each once, and counts the rest. If a loop takes 30 seconds or less, a
  runner can match two of a companion's laps, and those are separate stretches, which may overlap.

**Tables and void legs**
- Headings with the same name share a table, which suits a forked course.
- Only the table says that a finisher was disqualified. One with no finish just "did not finish".
- A merged split comes off whole if all of its legs are void. If only some are, its remarks begin with
  "void in part".
- Finishers with no counted time are in order of their recorded times. They still come before those
  who skipped controls and anyone who's ordered with them, unless they're one of those too.
- `--void` looks for its leg in the whole file, whatever `--club` and `--runner` say. A course with no
  runners doesn't count, nor does a runner who's left out of an export. A merged split isn't a leg.
- Codes ignore case, and may have a hyphen. If two legs then have the same name on a sheet, `--void` voids both.

**Reading a file**
- A file that isn't UTF-8 is read as Windows-1252, whatever encoding an export declares.
- In a CSV, one bad row, such as a time that goes backward, refuses the whole file, with its line
  number. Fractions of a second are refused there.
- An export's root may be in any XML namespace. An element in a different one is ignored.
- What an export's rules ignore isn't checked: a runner who's left out, an `Additional` SplitTime, and
  the Time of a `Missing` one or of a `DidNotFinish`. A blank class name is refused even with no runners.
- In an export, an empty Time, StartTime or Leg counts as absent, as does an Organisation with no name.
- An export's Time is a decimal number, which may have an exponent. -0.5 is zero, so it's a missing
  punch. A StartTime needs a date, and a time with seconds before 24:00:00. Its zone is ignored.
- A time that repeats a bad one is an ordinary missing punch, so only the first is reported. A runner
  with no finish has no time set aside for being later than it.
- An export's runners are compared for repeats after their bad times are set aside. Their clubs and
  statuses don't tell them apart.
- If a relay team has several clubs, a runner with none of their own is in each.
