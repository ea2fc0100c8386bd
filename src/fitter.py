"""Fits seconds = pace * difficulty to a race's leg times, for fitter.stet."""
from __future__ import annotations

from collections import Counter, defaultdict
from statistics import geometric_mean, median
from typing import NamedTuple

from stet import Fit, Leg, Runner

MAX_ROUNDS = 50

# The fit has settled when a round moves no pace by more than this part of itself.
TOLERANCE = 1e-4


class Entry(NamedTuple):
    """A runner, with each leg as an (origin, target) tuple, which is quicker to hash than a Leg."""

    index: int
    is_finished: bool
    timings: list[tuple[tuple[str, str], int]]

    def on(self, legs) -> Entry:
        """Returns this runner with only their timings on these legs."""
        return self._replace(timings=[(leg, seconds) for leg, seconds in self.timings if leg in legs])


def fit(runners: list[Runner], min_finishers: int, min_legs: int) -> Fit:
    entries = [
        Entry(index, runner.is_finished, [((t.leg.origin, t.leg.target), t.seconds) for t in runner.timings])
        for index, runner in enumerate(runners)
    ]
    field = usable_evidence([entry for entry in entries if entry.is_finished], min_finishers, min_legs)
    difficulties = fit_field(field) if field else {}

    # Those who gave up had no say in the difficulties, but are measured against them.
    measured = [entry.on(difficulties) for entry in entries]
    paces = [pace_of(entry, difficulties) if len(entry.timings) >= min_legs else None for entry in measured]
    return Fit(paces, {Leg(*leg): difficulty for leg, difficulty in difficulties.items()})


def usable_evidence(entries, min_finishers, min_legs):
    """Drops legs with too few runners and runners with too few legs, until neither is left."""
    while True:
        counts = Counter(leg for entry in entries for leg in {leg for leg, _ in entry.timings})
        legs = {leg for leg, count in counts.items() if count >= min_finishers}
        kept = [entry for entry in (entry.on(legs) for entry in entries) if len(entry.timings) >= min_legs]
        if len(kept) == len(entries):
            return kept
        entries = kept


def fit_field(entries):
    """Returns the difficulties, scaled so that the geometric mean of these runners' paces is 1."""
    difficulties = polish(entries, [1.0] * len(entries))
    scale = geometric_mean(pace_of(entry, difficulties) for entry in entries)
    return {leg: difficulty * scale for leg, difficulty in difficulties.items()}


def polish(entries, paces):
    """Fits difficulties and paces in turn, starting from these paces. Returns the difficulties.

    Both are medians, so a mistake moves neither, however large it is.
    """
    for _ in range(MAX_ROUNDS):
        difficulties = {leg: median(times) for leg, times in times_at_unit_pace(entries, paces).items()}
        previous, paces = paces, [pace_of(entry, difficulties) for entry in entries]
        if all(abs(new / old - 1) < TOLERANCE for old, new in zip(previous, paces)):
            break
    return difficulties


def times_at_unit_pace(entries, paces):
    """Returns each leg's times, with each runner's pace divided out."""
    times = defaultdict(list)
    for entry, pace in zip(entries, paces):
        for leg, seconds in entry.timings:
            times[leg].append(seconds / pace)
    return times


def pace_of(entry, difficulties):
    return median(seconds / difficulties[leg] for leg, seconds in entry.timings)
