#!/usr/bin/env python3
"""Runs the built program on a relay as large as Jukola, and checks its report against the input.

The same race as an export has to give the same report, in at most twice the time. With
--void, it has to have the right counted times, and otherwise the same sheets.
"""
import os
import random
import re
import subprocess
import time
from collections import defaultdict, namedtuple
from concurrent.futures import ThreadPoolExecutor

TEAMS, STAGES, CONTROLS = 2000, 7, 24
rng = random.Random(1)

# These are a first leg, two legs in a row, one of three forks, and a run-in that some runners skip.
VOID = ["start-100", "204-205", "205-206", "301-302a", "423-finish"]

# `punches` leaves out the start, and has None for a missing one.
Runner = namedtuple("Runner", "name stage course start punches")


def clock(seconds):
    return f"{seconds // 3600}:{seconds // 60 % 60:02}:{seconds % 60:02}"


def seconds_of(text):
    return sum(int(part) * 60**place for place, part in enumerate(reversed(text.split(":"))))


def forked_course(stage):
    """Every sixth control is one of three, so a stage has 81 courses."""
    codes = [f"{stage}{n:02}{rng.choice('abc') if n % 6 == 2 else ''}" for n in range(CONTROLS)]
    return ["start", *codes, "finish"]


def punch_cells(punches):
    """Writes a missing punch in one of three ways. The finish's position never gets a repeated time."""
    last = 0
    for position, punch in enumerate(punches):
        yield clock(punch) if punch else ["0:00", "-", clock(last)][position % 3]
        last = punch or last


def make_race():
    """Returns the file's lines, and its runners. The first stage is a mass start at night."""
    lines, runners, difficulties = [], [], {}
    for team in range(TEAMS):
        start = 23 * 3600
        for stage in range(1, STAGES + 1):
            course, pace, elapsed, punches = forked_course(stage), rng.lognormvariate(0, 0.2), 0, []
            for leg in zip(course, course[1:]):
                difficulty = difficulties.setdefault(leg, rng.uniform(60, 400))
                elapsed += round(difficulty * pace * rng.lognormvariate(0, 0.05))
                elapsed += rng.randrange(30, 300) if rng.random() < 0.15 else 0
                punches.append(None if rng.random() < 0.01 else elapsed)
            if team % 100 == 0:  # This runner goes straight from the 18th control to the finish.
                punches[18:] = [None] * 6 + [max(filter(None, punches[:18])) + 200]
            name = f"Runner {team}/{stage}"
            runners.append(Runner(name, stage, course, start, punches))
            lines.append(",".join([f"Jukola leg {stage}", *course]))
            lines.append(",".join([name, clock(start % 86400), *punch_cells(punches)]))
            start += elapsed
    return lines, runners


def member_lines(runner):
    """Writes a runner as a timing program does, with an element on each line."""
    given, family = runner.name.split()
    *controls, finish = runner.punches
    yield from ["<TeamMemberResult>", "<Person>", "<Name>", f"<Family>{family}</Family>", f"<Given>{given}</Given>"]
    yield from ["</Name>", "</Person>", "<Result>", f"<Leg>{runner.stage}</Leg>"]
    yield f"<StartTime>2026-06-{13 + runner.start // 86400}T{clock(runner.start % 86400):0>8}+03:00</StartTime>"
    yield f"<Time>{finish}</Time>" if finish else "<Status>DidNotFinish</Status>"
    for code, punch in zip(runner.course[1:], controls):
        yield "<SplitTime>" if punch else '<SplitTime status="Missing">'
        yield f"<ControlCode>{code}</ControlCode>"
        yield from [f"<Time>{punch}.5</Time>"] if punch else []
        yield "</SplitTime>"
    yield from ["</Result>", "</TeamMemberResult>"]


def export_lines(runners):
    yield from ['<ResultList iofVersion="3.0">', "<ClassResult>", "<Class><Name>Jukola</Name></Class>"]
    for team in range(TEAMS):
        yield "<TeamResult>"
        for runner in runners[team * STAGES : (team + 1) * STAGES]:
            yield from (" " * 12 + line for line in member_lines(runner))
        yield "</TeamResult>"
    yield from ["</ClassResult>", "</ResultList>"]


def timed_report(args):
    began = time.monotonic()
    done = subprocess.run([os.environ["PROGRAM"], *args], capture_output=True, text=True)
    assert (done.returncode, done.stderr) == (0, ""), done.stderr
    return done.stdout, time.monotonic() - began


def check_sheet(sheet, punches):
    """Returns the cells that the runner's row in the table should have, after their name."""
    # Every leg has hundreds of finishers, so every row has an expected time.
    rows = re.findall(r"^ *(?:\d+-)?(\d+)  \S+ +([\d:]+) +([\d:]+)(?: +([\d:]+))?", sheet, re.MULTILINE)
    elapsed, shown, has_skipped = 0, {}, False
    for position, time, expected, loss in rows:
        elapsed += seconds_of(time)
        is_merged = int(position) > max(shown, default=0) + 1
        has_skipped |= is_merged and seconds_of(time) * 3 < seconds_of(expected) * 2
        shown[int(position)] = elapsed
        excess = seconds_of(time) - seconds_of(expected)
        is_mistake = excess >= 15 and excess * 100 >= seconds_of(expected) * 15
        assert seconds_of(loss or "0") == (excess if is_mistake else 0), sheet
    assert shown == {position: punch for position, punch in enumerate(punches, 1) if punch}, sheet

    if punches[-1] is None:
        assert "Did not finish" in sheet, sheet
        return ["-", "did not finish"]
    if has_skipped:
        total = re.fullmatch(r"Recorded ([\d:]+), with no clean time: skipped controls", sheet.splitlines()[1])
        assert seconds_of(total[1]) == punches[-1], sheet
        return [total[1], "skipped controls"]
    totals = re.search(r"Recorded ([\d:]+) = clean run ([\d:]+) \+ lost ([\d:]+)", sheet)
    recorded, clean, lost = map(seconds_of, totals.groups())
    assert recorded == punches[-1] == clean + lost, sheet
    assert lost == sum(seconds_of(loss) for *_, loss in rows if loss), sheet
    return list(totals.group(1, 3, 2)) + (["missing punch"] if None in punches else [])


def check_table(table, runners, totals_of, void_of=lambda runner: 0):
    """A course's table has each of its runners, in finishing order, with the times from their sheet."""

    def order(runner):
        if runner.punches[-1] is None:
            return (True,)
        void = void_of(runner)
        return False, "skipped controls" in totals_of[runner.name], void is None, runner.punches[-1] - (void or 0)

    expected = [[runner.name, *totals_of[runner.name]] for runner in sorted(runners, key=order)]
    assert table.count("skipped controls") >= TEAMS // 100
    assert [re.split("  +", row) for row in table.splitlines()[1:]] == expected, table[:200]


def void_time(runner):
    """Takes each stretch of void legs from the punches at its ends. Returns None if one is missing."""
    punches = [0, *runner.punches]
    marks = "".join("x" if f"{a}-{b}" in VOID else " " for a, b in zip(runner.course, runner.course[1:]))
    ends = [(punches[streak.start()], punches[streak.end()]) for streak in re.finditer("x+", marks)]
    return None if any(None in pair for pair in ends) else sum(last - first for first, last in ends)


def check_voided_sheet(voided, sheet, runner):
    """Returns the runner's cell in the Counted column, as a list that's empty if they did not finish."""
    lines, recorded, void = voided.splitlines(), runner.punches[-1], void_time(runner)
    if recorded is None:
        cell = []
    elif void is None:
        assert lines.pop(2) == "Counted time unknown: a void leg has a missing punch", voided
        cell = ["?"]
    elif void == 0:  # In this race, every leg takes some time.
        cell = [lines[1].split()[1].rstrip(",")]
    else:
        sums = re.fullmatch(r"Counted (\S+) = recorded (\S+) - void (\S+)", lines.pop(2)).groups()
        assert list(map(seconds_of, sums)) == [recorded - void, recorded, void], voided
        cell = [sums[0]]
    assert [re.sub("void( in part)?; | +void$", "", line) for line in lines] == sheet.splitlines(), voided
    return cell


def is_together(runner, other, position):
    """In this race, a code is at the same position on every course that has it."""
    mine, theirs = ([0, *each.punches][position] for each in (runner, other))
    if None in (mine, theirs) or runner.course[position] != other.course[position]:
        return False
    gap = (runner.start + mine - other.start - theirs) % 86400
    return min(gap, 86400 - gap) <= 15


def company_lines(runner, runners):
    """Compares a runner with everyone else on their stage, and returns what their sheet should say."""
    names_on = defaultdict(list)
    for other in runners:
        if other.stage == runner.stage and other is not runner:
            marks = "".join("x" if is_together(runner, other, at) else " " for at in range(len(runner.course)))
            for streak in re.finditer("xxx+", marks):
                names_on[streak.start() + 1, streak.end() - 1].append(other.name)

    lines = []
    for (first, last), names in sorted(names_on.items()):
        rest = len(names) - 4
        others = "" if rest <= 0 else " and 1 other" if rest == 1 else f" and {rest} others"
        lines.append(f"Together on legs {first}-{last} with {'; '.join(sorted(names)[:4])}{others}")
    return lines


lines, runners = make_race()
with open("race.csv", "w") as file:
    file.write("\n".join(lines))
with open("race.xml", "w") as file:
    file.write("\r\n".join(export_lines(runners)))

# They run side by side, so that a busy machine slows both alike.
commands = [["race.csv"], ["race.xml"], ["race.csv", *(f"--void={leg}" for leg in VOID)]]
with ThreadPoolExecutor() as pool:
    (report, csv_seconds), (export_report, export_seconds), (voided_report, _) = pool.map(timed_report, commands)
assert export_report == report
assert export_seconds <= 2 * csv_seconds, (export_seconds, csv_seconds)

sections = report.split("\n\n")
tables, sheets = sections[:STAGES], sections[STAGES:]
assert len(sheets) == TEAMS * STAGES

totals_of = {}
for sheet, runner in zip(sheets, runners):
    assert sheet.startswith(runner.name), sheet
    totals_of[runner.name] = check_sheet(sheet, runner.punches)

for stage, table in enumerate(tables, 1):
    check_table(table, [runner for runner in runners if runner.stage == stage], totals_of)

voided_sections, voided_totals_of = voided_report.split("\n\n"), {}
assert len(voided_sections) == len(sections)
for voided, sheet, runner in zip(voided_sections[STAGES:], sheets, runners):
    recorded, *rest = totals_of[runner.name]
    voided_totals_of[runner.name] = [recorded, *check_voided_sheet(voided, sheet, runner), *rest]

for stage, table in enumerate(voided_sections[:STAGES], 1):
    check_table(table, [runner for runner in runners if runner.stage == stage], voided_totals_of, void_time)

# Comparing every pair would take minutes, so this takes a sample from all the stages.
company_count = 0
for sheet, runner in list(zip(sheets, runners))[::283]:
    printed = [line for line in sheet.splitlines() if line.startswith("Together")]
    assert printed == company_lines(runner, runners), sheet
    company_count += len(printed)
assert company_count > 0
