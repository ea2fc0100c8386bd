"""Fits seconds = pace * difficulty to a race's leg times, for fitter.stet."""
from __future__ import annotations

from collections import Counter, defaultdict
from heapq import heappop, heappush
from statistics import geometric_mean, median
from typing import NamedTuple

from stet import Fit, Leg, Runner

MAX_MEDIAN_ROUNDS = 50

# A time on the edge of being clean can go in and out forever, so these rounds needn't settle.
MAX_CLEAN_ROUNDS = 5

# The fit has settled when a round moves no pace by more than this part of itself.
TOLERANCE = 1e-4

# A value that's within this factor of the median is taken to have no mistake in it. Exactly 15% over
# is a mistake (estimates.stet), so this stops short by more than rounding could add.
CLEAN_FACTOR = 1.15 - 1e-9


class Entry(NamedTuple):
    """A runner, with each leg as an (origin, target) tuple, which is quicker to hash than a Leg."""

    course: tuple[str, ...]
    is_finished: bool
    timings: list[tuple[tuple[str, str], int]]

    @staticmethod
    def of(runner: Runner) -> Entry:
        timings = [((timing.leg.origin, timing.leg.target), timing.seconds) for timing in runner.timings]
        return Entry(tuple(runner.controls), runner.is_finished, timings)

    def legs(self) -> tuple[tuple[str, str], ...]:
        return tuple(leg for leg, _ in self.timings)

    def on(self, legs) -> Entry:
        """Returns this runner with only their timings on these legs."""
        return self._replace(timings=[(leg, seconds) for leg, seconds in self.timings if leg in legs])


def fit(runners: list[Runner], min_finishers: int, min_legs: int) -> Fit:
    entries = [Entry.of(runner) for runner in runners]
    evidence = usable_evidence([entry for entry in entries if entry.is_finished], min_finishers, min_legs)
    difficulties = {}
    for field, guess in linked_fields(evidence):
        difficulties |= fit_field(field, guess)

    # Those who gave up had no say in the difficulties, but are measured against them.
    measured = [entry.on(difficulties) for entry in entries]
    paces = [
        pace_of(entry, difficulties, clean_mean) if len(entry.timings) >= min_legs else None
        for entry in measured
    ]
    return Fit(paces, {Leg(*leg): difficulty for leg, difficulty in difficulties.items()})


def usable_evidence(entries, min_finishers, min_legs):
    """Drops legs with too few runners and runners with too few legs, until neither is left."""
    while True:
        counts = Counter(leg for entry in entries for leg in {leg for leg, _ in entry.timings})
        legs = {leg for leg, count in counts.items() if count >= min_finishers}
        kept = [entry for entry in (entry.on(legs) for entry in entries) if len(entry.timings) >= min_legs]
        if len(kept) == len(entries):
            return kept
        entries = kept


def linked_fields(entries):
    """Yields the runners of each group of courses that shared legs join, and a guess at its difficulties.

    Medians can't find the scale between two courses by themselves. Each course's own legs outvote
    a shared one, which then looks like a mistake by everyone on the slower course. So each course
    is first fitted alone, and scaled to agree with the courses before it.
    """
    courses = grouped(entries, lambda entry: entry.course)
    return linked([part for course in courses for part in fit_alone(course)])


def linked(parts):
    """Joins the parts that share legs. A part is some runners, and difficulties on a scale of their own."""
    parts = sorted(parts, key=largest_first)
    parts_with = defaultdict(list)
    for number, (_, difficulties) in enumerate(parts):
        for leg in difficulties:
            parts_with[leg].append(number)

    reached = set()
    for first in range(len(parts)):
        if first in reached:
            continue
        reached.add(first)
        field, guess, waiting = [], {}, [first]
        while waiting:
            entries, difficulties = parts[heappop(waiting)]  # The largest goes first, as its fit is the surest.
            field += entries
            for leg in add_to_scale(guess, difficulties):
                for other in parts_with[leg]:
                    if other not in reached:
                        reached.add(other)
                        heappush(waiting, other)
        yield field, guess


def largest_first(part):
    """Orders parts by their number of runners. The file's order breaks no tie."""
    entries, difficulties = part
    return -len(entries), entries[0].course, -len(difficulties), entries[0].legs()


def grouped(entries, key):
    groups = defaultdict(list)
    for entry in entries:
        groups[key(entry)].append(entry)
    return groups.values()


def add_to_scale(known, difficulties):
    """Adds the legs that `known` lacks, scaled by those that it has. Returns the added legs."""
    ratios = [known[leg] / difficulty for leg, difficulty in difficulties.items() if leg in known]
    scale = median(ratios) if ratios else 1.0
    added = {leg: difficulty * scale for leg, difficulty in difficulties.items() if leg not in known}
    known.update(added)
    return added


def fit_field(entries, guess):
    """Returns the difficulties, scaled so that the geometric mean of these runners' paces is 1.

    Medians come first, since the size of a mistake doesn't move them. But mistakes only ever add
    time, so a median is still a little slow, and the last rounds leave the mistakes out.
    """
    paces = [pace_of(entry, guess, median) for entry in entries]
    paces, _ = polish(entries, paces, median, MAX_MEDIAN_ROUNDS)
    paces, difficulties = polish(entries, paces, clean_mean, MAX_CLEAN_ROUNDS)
    scale = geometric_mean(paces)
    return {leg: difficulty * scale for leg, difficulty in difficulties.items()}


def fit_alone(course):
    """Yields one course's runners and difficulties, in several parts if no timed leg joins them all.

    Missing punches can leave one leg with just the fast runners' times, and another with just the
    slow ones'. Medians can't undo that either. So the first guess only compares the times of runners
    who have the same legs, and those groups are scaled to agree, as courses are.
    """
    groups = [(group, median_times(group)) for group in grouped(course, Entry.legs)]
    for entries, guess in linked(groups):
        paces = [pace_of(entry, guess, median) for entry in entries]
        _, difficulties = polish(entries, paces, median, MAX_MEDIAN_ROUNDS)
        yield entries, difficulties


def median_times(entries):
    return {leg: median(times) for leg, times in times_at_unit_pace(entries, [1.0] * len(entries)).items()}


def polish(entries, paces, average, max_rounds):
    """Fits difficulties and paces in turn, starting from these paces, and returns both."""
    for _ in range(max_rounds):
        difficulties = {leg: average(times) for leg, times in times_at_unit_pace(entries, paces).items()}
        previous, paces = paces, [pace_of(entry, difficulties, average) for entry in entries]
        if all(abs(new / old - 1) < TOLERANCE for old, new in zip(previous, paces)):
            break
    return paces, difficulties


def times_at_unit_pace(entries, paces):
    """Returns each leg's times, with each runner's pace divided out."""
    times = defaultdict(list)
    for entry, pace in zip(entries, paces):
        for leg, seconds in entry.timings:
            times[leg].append(seconds / pace)
    return times


def pace_of(entry, difficulties, average):
    return average([seconds / difficulties[leg] for leg, seconds in entry.timings])


def clean_mean(values):
    """Returns the geometric mean of the values that are near their median."""
    middle = median(values)
    near = [value for value in values if middle / CLEAN_FACTOR <= value <= middle * CLEAN_FACTOR]
    return geometric_mean(near) if near else middle  # An even count's median can be far from them all.
