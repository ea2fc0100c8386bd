"""Fits seconds = pace * difficulty to a race's leg times, for fitter.stet."""
from __future__ import annotations

from collections import Counter, defaultdict
from heapq import heappop, heappush
from statistics import geometric_mean, median
from typing import NamedTuple

from stet import Fit, Leg, Runner

MAX_MEDIAN_ROUNDS = 50

# A time on the edge of being clean can go in and out forever, so these rounds needn't settle.
MAX_CLEAN_ROUNDS = 5

# The fit has settled when a round moves no pace by more than this part of itself.
TOLERANCE = 1e-4

# A value that's within this factor of the median is taken to have no mistake in it. Exactly 15% over
# is a mistake (estimates.stet), so this stops short by more than rounding could add.
CLEAN_FACTOR = 1.15 - 1e-9


class Entry(NamedTuple):
    """A runner, with each leg as an (origin, target) tuple, which is quicker to hash than a Leg."""

    is_finished: bool
    timings: list[tuple[tuple[str, str], int]]

    @staticmethod
    def of(runner: Runner) -> Entry:
        timings = [((timing.leg.origin, timing.leg.target), timing.seconds) for timing in runner.timings]
        return Entry(runner.is_finished, timings)

    def legs(self) -> set[tuple[str, str]]:
        return {leg for leg, _ in self.timings}

    def on(self, legs) -> Entry:
        """Returns this runner with only their timings on these legs."""
        return self._replace(timings=[(leg, seconds) for leg, seconds in self.timings if leg in legs])


def fit(runners: list[Runner], min_finishers: int, min_legs: int) -> Fit:
    entries = [Entry.of(runner) for runner in runners]
    evidence = usable_evidence([entry for entry in entries if entry.is_finished], min_finishers, min_legs)
    difficulties = {}
    for field, guess in linked_fields(evidence):
        difficulties |= fit_field(field, guess)

    # Those who gave up had no say in the difficulties, but are measured against them.
    measured = [entry.on(difficulties) for entry in entries]
    paces = [
        pace_of(entry, difficulties, clean_mean) if len(entry.timings) >= min_legs else None
        for entry in measured
    ]
    return Fit(paces, {Leg(*leg): difficulty for leg, difficulty in difficulties.items()})


def usable_evidence(entries, min_finishers, min_legs):
    """Drops legs with too few runners and runners with too few legs, until neither is left."""
    while True:
        counts = Counter(leg for entry in entries for leg in entry.legs())
        legs = {leg for leg, count in counts.items() if count >= min_finishers}
        kept = [entry for entry in (entry.on(legs) for entry in entries) if len(entry.timings) >= min_legs]
        if len(kept) == len(entries):
            return kept
        entries = kept


def linked_fields(entries):
    """Yields each group of runners that shared legs join, with a guess at their legs' difficulties."""
    times_on = defaultdict(list)
    for runner, entry in enumerate(entries):
        for leg, seconds in entry.timings:
            times_on[leg].append((runner, seconds))

    reached = set()
    for leg in sorted(times_on, key=lambda leg: (-len(times_on[leg]), leg)):  # The file's order breaks no tie.
        if leg not in reached:
            field, guess = guess_from(leg, entries, times_on)
            reached.update(guess)
            yield field, guess


def guess_from(first_leg, entries, times_on):
    """Returns the runners that are linked to this leg, and their legs' difficulties relative to it.

    Rounds of medians can't mend a wrong scale between two groups of runners, such as two courses,
    or those who missed different punches. Each group's own legs outvote a shared one, which then
    looks like a mistake by everyone in one group. So the legs are put on one scale first, one at a
    time. The next is always the leg with the most witnesses, who are those of its runners that have
    a pace so far. That way no scale rests on one runner's mistake if others could outvote it.
    """
    guess, witnesses, waiting = {}, Counter(), [(0, first_leg)]
    paces = {}  # For each runner who's been reached, their pace on each leg in `guess`.
    while waiting:
        _, leg = heappop(waiting)
        if leg in guess:
            continue
        times = [seconds / median(paces[runner]) for runner, seconds in times_on[leg] if runner in paces]
        guess[leg] = 1.0 if leg == first_leg else median(times)

        newcomers = [entries[runner] for runner in {runner for runner, _ in times_on[leg] if runner not in paces}]
        for other, count in Counter(other for entry in newcomers for other in entry.legs()).items():
            witnesses[other] += count
            heappush(waiting, (-witnesses[other], other))
        for runner, seconds in times_on[leg]:
            paces.setdefault(runner, []).append(seconds / guess[leg])
    return [entries[runner] for runner in paces], guess


def fit_field(entries, guess):
    """Returns the difficulties, scaled so that the geometric mean of these runners' paces is 1.

    Medians come first, since the size of a mistake doesn't move them. But mistakes only ever add
    time, so a median is still a little slow, and the last rounds leave the mistakes out.
    """
    paces = [pace_of(entry, guess, median) for entry in entries]
    paces, _ = polish(entries, paces, median, MAX_MEDIAN_ROUNDS)
    paces, difficulties = polish(entries, paces, clean_mean, MAX_CLEAN_ROUNDS)
    scale = geometric_mean(paces)
    return {leg: difficulty * scale for leg, difficulty in difficulties.items()}


def polish(entries, paces, average, max_rounds):
    """Fits difficulties and paces in turn, starting from these paces, and returns both."""
    for _ in range(max_rounds):
        difficulties = {leg: average(times) for leg, times in times_at_unit_pace(entries, paces).items()}
        previous, paces = paces, [pace_of(entry, difficulties, average) for entry in entries]
        if all(abs(new / old - 1) < TOLERANCE for old, new in zip(previous, paces)):
            break
    return paces, difficulties


def times_at_unit_pace(entries, paces):
    """Returns each leg's times, with each runner's pace divided out."""
    times = defaultdict(list)
    for entry, pace in zip(entries, paces):
        for leg, seconds in entry.timings:
            times[leg].append(seconds / pace)
    return times


def pace_of(entry, difficulties, average):
    return average([seconds / difficulties[leg] for leg, seconds in entry.timings])


def clean_mean(values):
    """Returns the geometric mean of the values that are near their median."""
    middle = median(values)
    near = [value for value in values if middle / CLEAN_FACTOR <= value <= middle * CLEAN_FACTOR]
    return geometric_mean(near) if near else middle  # An even count's median can be far from them all.
