# Notes

## Rules that must always hold
1. Any clean time that I'm shown adds up with my losses to my recorded time, to the second. I'm shown
   none if I skipped controls, by README.md's rule.
2. If I miss a punch, the legs on either side become one. I'm never shown a split that wasn't
   recorded.
3. I get no mistake estimate for a leg that too few finishers ran.
4. No loss is negative or longer than its leg took, so my clean time is never slower than my real
   one.
5. Being slow on every leg isn't a mistake, and nor is sharing a leg with a faster course. Another
   runner's lone mistake isn't charged to me, except in two cases where the times can't show whose it was:
   - They're one of just one or two who join two sets of courses, apart from the run-in, and I'm on a course
     of one or two runners, counting only those whose times are evidence.
   - Only run-ins join two sets, through one runner from each. We're those two, and the mistake was on the run-in.
6. I'm only said to have traveled with someone if we were at the same controls at the same time.
   Each such stretch is noted once, at its full length.
7. If I have a pace, and a split's legs have difficulties and enough finishers, I get an estimate for
   it, unless one of them is outside the set of joined legs that I'm measured on. It's measured against
   my own pace times the sum of those difficulties.
8. I'm charged nothing on another leg because my course is relatively quick on the run-in.
9. A missing punch gives the same report, however it's written.
10. An export with no bad times or disqualifications gives the same report as that race in a CSV.
11. Every split that I'm shown is between two of my own recorded times, and neither was set aside.
12. My sheet is the same with or without `--club`.
13. Voiding a leg changes none of my splits, expected times or losses, nor my pace, clean time or
    company.
14. Without `--void`, a report has no counted times or void remarks, and is ordered by recorded time.
15. Any counted time that I'm shown is my recorded time less my time on the void legs, each time that I
    ran one. Nothing comes off that was estimated, or that I spent on another leg. I have none if I
    have no punch where a void leg meets one that counts.
16. If I finish with a missing punch, my table row says `missing punch` or `skipped controls`.
17. Where everyone keeps an even pace, with every punch and at most one mistake, on courses of five or
    more finishers and five or more legs, and fewer than half of a course go wrong on any leg, no clean
    split is charged.

## Other rules
- A leg's finisher is someone who finished the race, and punched both ends of the leg.
- A merged split may have a loss. Its one recorded time is compared with the sum of its legs' expected
  times, and the loss isn't divided among them.
- Everyone in the file gets a sheet, but for those whom an export's rules leave out.
- Each runner of a pack counts as a finisher, so a mistake that most of a small field made together
  looks like a hard leg.
- Three splits give a pace. So someone who gives up after one clean leg and two bad ones is called
  slow, and loses nothing.
- A pace's three splits have to be unmerged, and on legs with enough finishers. A runner with fewer
  gets no estimate and doesn't count as evidence. So a leg can have enough finishers and still get
  no estimate, and then the sheet says "too few usable times".
- A merged split, or a run-in of 0:00, is no evidence about difficulty or pace.
- A start of 0:00 is midnight.
- A runner who did not finish gets a pace and losses up to their last punch, but no clean time.
- A runner with a missing punch is treated as a finisher. One who skipped controls, or is ordered with
  those who did, is still a finisher of the legs that they punched.
- If no split of a run has an estimate, no clean time is shown.
- A leg has a direction, and a runner who runs it twice is one finisher of it.
- "A typical finisher" is the geometric mean over all the courses that shared legs join together. Only a
  finisher with a pace joins legs, and only those that count toward it.
- Toward a runner's pace, their run-in is compared only with others' on the same course, which is the
  same name and controls. If fewer than three there have a time for it, their other legs set the pace.
- If two runners join two sets of courses, and disagree by 15% or more about how they compare, the run-in
  breaks the tie.
- A runner who joins two sets is judged by the run-in of the one with most of their legs, or in a tie the
  earlier. If they're on a course of one or two, their time only counts toward a set's run-in when
  fewer than three others there have one.
- Sets that no runner joins have their own run-ins too, if more than one run-in joins them, or one joins
  them to sets that have their own.
- A set with fewer than three times for a run-in is judged by everyone's. If three or more runners in one
  set are 15% or more slow by that standard, it's raised to theirs.
- The start and the finish count as controls for company. A missing punch ends a stretch.
- Company has no dates, so punches that are a whole day apart count as together.
- If a loop takes 30 seconds or less, a runner can match two of a companion's laps. Those are separate
  stretches, which may overlap, but a line names that companion once.
- A line about company names at most four runners, and counts the rest.
- Namesakes whose rows differ are separate runners. `--runner` ignores case, and prints them all.
- Headings with the same name share a table, which suits a forked course. Codes ignore case.
- `--min-finishers` is at least 3.
- In a CSV, one bad row, such as a time that goes backward, refuses the whole file, with its line
  number. Fractions of a second are refused there.
- A file that isn't UTF-8 is read as Windows-1252, whatever encoding an export declares.
- What an export's rules ignore isn't checked: a runner who's left out, an `Additional` SplitTime, and
  the Time of a `Missing` one or of a `DidNotFinish`. A blank class name is refused even with no runners.
- In an export, an empty Time is no Time, like a CSV's blank cell. An empty StartTime or Leg, or an
  Organisation with no name, counts as absent too.
- An export's root may be in any XML namespace. An element in a different one is ignored.
- An export's Time is a decimal number, which may have an exponent. -0.5 is zero, so it's a missing
  punch. A StartTime needs a date, and a time with seconds before 24:00:00. Its zone is ignored.
- A time that repeats a bad one is an ordinary missing punch, so only the first is reported. A runner
  with no finish has no time set aside for being later than it.
- An export's runners are compared for repeats after their bad times are set aside. Their clubs and
  statuses don't tell them apart.
- Only the table says that a finisher was disqualified. One with no finish just "did not finish".
- A relay runner with no club of their own is in each of their team's clubs.
- With `--club`, the tables keep the order that they have in the full report. With `--runner` too,
  there are no tables.
- A merged split comes off whole if all of its legs are void. If only some are, its remarks begin with
  "void in part", and its runner has no counted time.
- Finishers with no counted time are in order of their recorded times. They still come before those
  who skipped controls and anyone who's ordered with them, unless they're one of those too.
- `--void` looks for its leg in the whole file, whatever `--club` and `--runner` say. A course with no
  runners doesn't count, nor does a runner who's left out of an export. A merged split isn't a leg.
- A code may have a hyphen in it. If two legs then have the same name on a sheet, `--void` voids both.
