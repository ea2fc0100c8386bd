#!/usr/bin/env python3
"""Runs the built program on a relay as large as Jukola, and checks each printed sheet against the input."""
import os
import random
import re
import subprocess

TEAMS, STAGES, CONTROLS = 2000, 7, 24
rng = random.Random(1)


def clock(seconds):
    return f"{seconds // 3600}:{seconds // 60 % 60:02}:{seconds % 60:02}"


def seconds_of(text):
    return sum(int(part) * 60**place for place, part in enumerate(reversed(text.split(":"))))


def forked_course(stage):
    """Every sixth control is one of three, so a stage has 81 courses."""
    codes = [f"{stage}{n:02}{rng.choice('abc') if n % 6 == 2 else ''}" for n in range(CONTROLS)]
    return ["start", *codes, "finish"]


def make_race():
    """Returns the file's lines, and each runner's punches. The first stage is a mass start at night."""
    lines, punches_of, difficulties = [], {}, {}
    for team in range(TEAMS):
        start = 23 * 3600
        for stage in range(1, STAGES + 1):
            course, pace, elapsed, punches = forked_course(stage), rng.lognormvariate(0, 0.2), 0, []
            for leg in zip(course, course[1:]):
                difficulty = difficulties.setdefault(leg, rng.uniform(60, 400))
                elapsed += round(difficulty * pace * rng.lognormvariate(0, 0.05))
                elapsed += rng.randrange(30, 300) if rng.random() < 0.15 else 0
                punches.append(None if rng.random() < 0.01 else elapsed)
            name = f"Runner {team}/{stage}"
            punches_of[name] = punches
            lines.append(",".join([f"Stage {stage}", *course]))
            lines.append(",".join([name, clock(start % 86400), *(clock(p) if p else "-" for p in punches)]))
            start += elapsed
    return lines, punches_of


def check_sheet(sheet, punches):
    rows = re.findall(r"^ *(?:\d+-)?(\d+)  \S+ +([\d:]+) +(?:[\d:]+|\?)(?: +([\d:]+))?", sheet, re.MULTILINE)
    elapsed, shown = 0, {}
    for position, time, _ in rows:
        elapsed += seconds_of(time)
        shown[int(position)] = elapsed
    assert shown == {position: punch for position, punch in enumerate(punches, 1) if punch}, sheet

    if punches[-1] is None:
        assert "Did not finish" in sheet, sheet
        return
    totals = re.search(r"Recorded ([\d:]+) = clean run ([\d:]+) \+ lost ([\d:]+)", sheet)
    recorded, clean, lost = map(seconds_of, totals.groups())
    assert recorded == punches[-1] == clean + lost, sheet
    assert lost == sum(seconds_of(loss) for _, _, loss in rows if loss), sheet


lines, punches_of = make_race()
with open("race.csv", "w") as file:
    file.write("\n".join(lines))
report = subprocess.run([os.environ["PROGRAM"], "race.csv"], stdout=subprocess.PIPE, text=True, check=True).stdout
sheets = [section for section in report.split("\n\n") if section.startswith("Runner")]
assert len(sheets) == TEAMS * STAGES
for sheet, (name, punches) in zip(sheets, punches_of.items()):
    assert sheet.startswith(name), sheet
    check_sheet(sheet, punches)
