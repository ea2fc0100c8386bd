"""Fits seconds = pace * difficulty to a race's leg times, for fitter.stet.

1. The finishers' usable times become the evidence.
2. Legs that a quorum of runners tie together form a group, with a first guess at their difficulties.
3. Groups that any runner or run-in joins form a network, on one scale.
4. Each network's paces and difficulties are fitted in turn, starting from that guess.
5. run_in_standards decides which difficulty each runner's run-in is judged by.
6. Everyone who wasn't evidence is measured against the fit.

A runner is known by their index in the race.
"""
from __future__ import annotations

from collections import Counter, defaultdict
from functools import cache
from heapq import heappop, heappush
from statistics import geometric_mean, median, median_high, median_low
from typing import NamedTuple

from stet import Difficulty, Fit, Leg, Pace, Runner

MAX_MEDIAN_ROUNDS = 50

# A time on the edge of being clean can go in and out forever, so these rounds needn't settle.
MAX_CLEAN_ROUNDS = 5

# The fit has settled when a round moves no pace by more than this part of itself.
TOLERANCE = 1e-4

# A value that's within this factor of the median is taken to have no mistake in it. Exactly 15% over
# is a mistake (estimates.stet), so this stops short by more than rounding could add.
CLEAN_FACTOR = 1.15 - 1e-9

# The fewest runners among whom a lone mistake is outvoted.
QUORUM = 3


@cache
class LegKey:
    """A leg. The cache makes just one key for each, so the fit's many lookups go by identity, which is quick."""

    def __init__(self, origin: str, target: str, course: tuple[str, ...] = ()):
        self.origin = origin
        self.target = target
        self.course = course  # Only a course's own copy of a run-in has one.

    def __lt__(self, other):
        return (self.origin, self.target, self.course) < (other.origin, other.target, other.course)


Timings = list[tuple[LegKey, int]]  # Each has a leg and its seconds.


class Entry(NamedTuple):
    """A runner, with their timings in running order."""

    course: tuple[str, ...]  # Its name, and then its controls.
    is_finished: bool
    timings: Timings

    @staticmethod
    def of(runner: Runner) -> Entry:
        timings = [(LegKey(timing.leg.origin, timing.leg.target), timing.seconds) for timing in runner.timings]
        return Entry((runner.course.name, *runner.course.controls), runner.is_finished, timings)

    def on(self, legs) -> Entry:
        """Returns this runner with only their timings on these legs."""
        return self._replace(timings=[timing for timing in self.timings if timing[0] in legs])


class Evidence(NamedTuple):
    """What one finisher tells the fit.

    A slow course may be nearly as quick as a fast one from the last control, so the run-in mustn't
    say how their paces compare. It can still compare runners on one course, unless that's small. So
    toward a pace, it counts as a copy that no other course shares.
    """

    pace_timings: Timings  # The other legs, and then that copy, unless the course is small.
    run_ins: Timings  # As the legs that all courses share.
    is_on_small_course: bool  # Fewer than a quorum there have a time for the run-in.

    def pace(self, difficulties, average):
        paces = [seconds / difficulties[leg] for leg, seconds in self.pace_timings]
        if self.is_on_small_course:  # The run-in is taken to be clean, so it still helps to outvote a mistake.
            paces.append(median_low(paces))
        return average(paces)


class Group(NamedTuple):
    """Legs that enough runners tie to one scale, and a first guess on that scale."""

    number: int  # Groups are numbered from 0, in the order that they're found.
    guess: dict[LegKey, float]  # Each leg's difficulty.
    paces: dict[int, list[float]]  # For each runner, their pace on each of these legs that they ran.
    run_ins: dict[LegKey, float]  # The difficulty of those runners' run-ins.


class Network:
    """Groups that runners or run-ins join, and a first guess on one scale for them all."""

    def __init__(self):
        self.groups: list[Group] = []
        self.is_loose = False  # The scale between some of its groups may rest on one runner's mistake.

        # These are as in a Group, but on the network's scale.
        self.guess: dict[LegKey, float] = {}
        self.paces: dict[int, list[float]] = {}
        self.run_ins: dict[LegKey, float] = {}

    def add(self, group):
        scale = self.scale_for(group) if self.groups else 1.0
        self.is_loose |= self.joins_loosely(group)
        self.groups.append(group)
        for leg, difficulty in group.guess.items():
            self.guess[leg] = difficulty * scale
        for runner, own in group.paces.items():
            self.paces.setdefault(runner, []).extend(pace / scale for pace in own)
        for leg, difficulty in group.run_ins.items():
            self.run_ins.setdefault(leg, difficulty * scale)

    def joins_loosely(self, group):
        """Says whether one runner's mistake could make the group and the network disagree about a run-in."""
        runners = sum(runner in self.paces for runner in group.paces)
        run_ins = sum(leg in self.run_ins for leg in group.run_ins)
        return runners < QUORUM if runners else run_ins > 1

    def scale_for(self, group):
        """Returns the factor that puts a group's difficulties on the network's scale.

        The runners that they share decide it. The run-in only votes if there are none, or they're split.
        """
        votes = [
            median_low(own) / median_low(self.paces[runner])  # Of two paces, the slower has the mistake.
            for runner, own in group.paces.items()
            if runner in self.paces
        ]
        by_run_in = [self.run_ins[leg] / own for leg, own in group.run_ins.items() if leg in self.run_ins]
        if by_run_in and (not votes or median_high(votes) > median_low(votes) * CLEAN_FACTOR):
            votes.append(median(by_run_in))
        return median(votes)


def fit(runners: list[Runner], min_finishers: int, min_legs: int) -> Fit:
    entries = [Entry.of(runner) for runner in runners]
    finishers = {runner: entry for runner, entry in enumerate(entries) if entry.is_finished}
    evidence = evidence_from(usable_entries(finishers, min_finishers, min_legs))

    paces, difficulties, fitted, network_of = {}, {}, {}, {}
    for number, network in enumerate(linked_networks(firm_groups(evidence))):
        its_legs = fit_network([evidence[runner] for runner in network.paces], network.guess)
        fitted |= its_legs
        network_of |= dict.fromkeys(its_legs, number)

        factors = {runner: evidence[runner].pace(its_legs, clean_mean) for runner in network.paces}
        own, shared = run_in_standards(network, evidence, factors, its_legs)
        for runner, factor in factors.items():
            paces[runner] = Pace(factor, number, own.get(runner, {}))
        for leg, seconds in by_stet_leg(its_legs | shared).items():
            difficulties[leg] = Difficulty(seconds, number)

    for runner, entry in enumerate(entries):
        if runner not in evidence:
            paces[runner] = measured_pace(entry, fitted, network_of, min_legs)
    return Fit([paces[runner] for runner in range(len(entries))], difficulties)


def by_stet_leg(difficulties):
    """Returns the difficulties with Legs for keys. The courses' copies of run-ins are only for the fit."""
    return {Leg(leg.origin, leg.target): seconds for leg, seconds in difficulties.items() if not leg.course}


def usable_entries(entries, min_finishers, min_legs):
    """Drops legs with too few runners and runners with too few legs, until neither is left."""
    while True:
        counts = Counter(leg for entry in entries.values() for leg in legs_of(entry.timings))
        legs = {leg for leg, count in counts.items() if count >= min_finishers}
        trimmed = {runner: entry.on(legs) for runner, entry in entries.items()}
        kept = {runner: entry for runner, entry in trimmed.items() if len(entry.timings) >= min_legs}
        if len(kept) == len(entries):
            return kept
        entries = kept


def evidence_from(entries):
    """Returns each of these runners' Evidence. A run-in is a leg that ends at any of their finishes."""
    finishes = {entry.course[-1] for entry in entries.values()}
    counts = Counter(
        (leg, entry.course) for entry in entries.values() for leg in legs_of(entry.timings) if leg.target in finishes
    )

    def evidence_of(entry):
        run_ins = [timing for timing in entry.timings if timing[0].target in finishes]
        others = [timing for timing in entry.timings if timing[0].target not in finishes]

        # Someone who has nothing but run-ins needs them for a pace, so their course never counts as small.
        if others and any(counts[leg, entry.course] < QUORUM for leg, _ in run_ins):
            return Evidence(others, run_ins, is_on_small_course=True)
        copies = [(LegKey(leg.origin, leg.target, entry.course), seconds) for leg, seconds in run_ins]
        return Evidence(others + copies, run_ins, is_on_small_course=False)

    return {runner: evidence_of(entry) for runner, entry in entries.items()}


def legs_of(timings):
    return {leg for leg, _ in timings}


def firm_groups(evidence):
    """Returns groups, so that each leg is in one. A runner may have legs in several."""
    times_on = defaultdict(list)
    for runner, finisher in evidence.items():
        for leg, seconds in finisher.pace_timings:
            times_on[leg].append((runner, seconds))

    groups, reached = [], set()
    for leg in sorted(times_on, key=lambda leg: (-len(times_on[leg]), leg)):  # The file's order breaks no tie.
        if leg not in reached:
            group = group_from(len(groups), leg, evidence, times_on, reached)
            reached.update(group.guess)
            groups.append(group)
    return groups


def group_from(number, first_leg, evidence, times_on, reached):
    """Returns the group that grows from this leg, without the legs that others have reached.

    Rounds of medians can't mend a wrong scale between the runners of two courses, or between those
    who missed different punches. Each side's own legs outvote a shared one, which then looks like
    a mistake by everyone on one side. So the legs are put on one scale first, one at a
    time. The next is always the leg with the most witnesses, who are those of its runners that have
    a pace so far. The group ends when they're too few to outvote a mistake.
    """
    guess, paces, witnesses, waiting = {}, {}, Counter(), [(0, first_leg)]
    while waiting:
        _, leg = heappop(waiting)
        if leg in guess or leg in reached:
            continue
        times = [seconds / pace_so_far(paces[runner]) for runner, seconds in times_on[leg] if runner in paces]
        guess[leg] = 1.0 if leg == first_leg else median_low(times)  # Mistakes only ever add time.

        newcomers = {runner for runner, _ in times_on[leg] if runner not in paces}
        their_legs = Counter(other for runner in newcomers for other in legs_of(evidence[runner].pace_timings))
        for other, count in their_legs.items():
            witnesses[other] += count
            if witnesses[other] >= QUORUM:
                heappush(waiting, (-witnesses[other], other))
        for runner, seconds in times_on[leg]:
            paces.setdefault(runner, []).append(seconds / guess[leg])

    run_ins = run_in_times(evidence, {runner: pace_so_far(own) for runner, own in paces.items()})
    return Group(number, guess, paces, {leg: clean_mean(times) for leg, times in run_ins.items()})


def pace_so_far(paces):
    """Returns a runner's pace from their paces on some legs. Given two or more, no one mistake moves it.

    The median of two would keep half of a mistake. Those who went wrong on either leg could then
    outvote the clean runners together, though on each leg they're a minority.
    """
    return min(paces) if len(paces) == 2 else median(paces)


def linked_networks(groups):
    """Yields networks, so that each group is in one.

    The next group to join is always the one that shares the most runners with the network. So a run-in
    only brings in a group when no runner can.
    """
    groups_of_runner, groups_of_run_in = defaultdict(list), defaultdict(list)
    for group in groups:
        for runner in group.paces:
            groups_of_runner[runner].append(group.number)
        for leg in group.run_ins:
            groups_of_run_in[leg].append(group.number)

    joined = set()
    for first in groups:
        if first.number in joined:
            continue
        network, shared_runners, waiting = Network(), Counter(), [(0, first.number)]
        while waiting:
            _, number = heappop(waiting)
            if number in joined:
                continue
            joined.add(number)
            group = groups[number]
            network.add(group)
            by_runner = [other for runner in group.paces for other in groups_of_runner.pop(runner, [])]
            by_run_in = [other for leg in group.run_ins for other in groups_of_run_in.pop(leg, [])]
            shared_runners.update(by_runner)
            for other in {*by_runner, *by_run_in}:
                heappush(waiting, (-shared_runners[other], other))
        yield network


def fit_network(finishers, guess):
    """Returns the difficulties, scaled so that the geometric mean of these runners' paces is 1.

    Medians come first, since the size of a mistake doesn't move them. But mistakes only ever add
    time, so a median is still a little slow, and the last rounds leave the mistakes out.
    """
    paces = [finisher.pace(guess, median) for finisher in finishers]
    paces, _ = polish(finishers, paces, median, MAX_MEDIAN_ROUNDS)
    paces, difficulties = polish(finishers, paces, clean_mean, MAX_CLEAN_ROUNDS)
    scale = geometric_mean(paces)
    return {leg: difficulty * scale for leg, difficulty in difficulties.items()}


def polish(finishers, paces, average, max_rounds):
    """Fits difficulties and paces in turn, starting from these paces, and returns both."""
    for _ in range(max_rounds):
        difficulties = {leg: average(times) for leg, times in times_at_unit_pace(finishers, paces).items()}
        previous, paces = paces, [finisher.pace(difficulties, average) for finisher in finishers]
        if all(abs(new / old - 1) < TOLERANCE for old, new in zip(previous, paces)):
            break
    return paces, difficulties


def times_at_unit_pace(finishers, paces):
    """Returns each leg's times, with each runner's pace divided out."""
    times = defaultdict(list)
    for finisher, pace in zip(finishers, paces):
        for leg, seconds in finisher.pace_timings + finisher.run_ins:
            times[leg].append(seconds / pace)
    return times


def run_in_standards(network, evidence, paces, fitted):
    """Decides what a network's run-ins are judged by. Returns each runner's own standards, and the shared ones.

    The scale between two groups may rest on one runner's mistake, which would make everyone in one of
    them look slow on the run-in. So the first of these that applies is a runner's standard:

    1. In a loose network, it's the standard of their own group, which is the one with most of their legs.
       That's set by its runners other than go-betweens, or failing a quorum of those, by all its runners.
    2. Otherwise it's the shared one. That's the fitted difficulty, but it's raised to a group's standard
       wherever that whole group would lose time.
    """
    own, shared = {}, {leg: fitted[leg] for leg in network.run_ins}
    group_of = {leg: group.number for group in network.groups for leg in group.guess}

    # One group's raise may leave the next with no need for one, so the order matters.
    for group in sorted(network.groups, key=lambda group: group.number):
        standards = standards_among(group.paces, evidence, paces)
        for leg, standard in standards.items():
            if standard > shared[leg] * CLEAN_FACTOR:
                shared[leg] = standard

        if network.is_loose:
            homes = {runner: home_of(evidence[runner].pace_timings, group_of) for runner in group.paces}
            members = [runner for runner, home in homes.items() if home == group.number]
            insiders = [runner for runner in members if not is_go_between(evidence[runner], group)]
            own |= dict.fromkeys(members, by_stet_leg(standards | standards_among(insiders, evidence, paces)))
    return own, shared


def is_go_between(finisher, group):
    """Says whether a runner is on a small course that joins this group to another."""
    return finisher.is_on_small_course and not legs_of(finisher.pace_timings) <= group.guess.keys()


def standards_among(runners, evidence, paces):
    """Returns each run-in's difficulty among just these runners, if they have a quorum of times for it."""
    times_on = run_in_times(evidence, {runner: paces[runner] for runner in runners})
    return {leg: clean_mean(times) for leg, times in times_on.items() if len(times) >= QUORUM}


def run_in_times(evidence, paces):
    """Returns each run-in's times at unit pace, for just the runners who are keys of `paces`."""
    times = defaultdict(list)
    for runner, pace in paces.items():
        for leg, seconds in evidence[runner].run_ins:
            times[leg].append(seconds / pace)
    return times


def measured_pace(entry, fitted, network_of, min_legs):
    """Returns the Pace of someone who had no say in the fit, or None if they have too few legs for one.

    Such a runner, who may have given up, joins no legs. So they may have some in several networks, each
    on a scale of its own, and they're measured on just one.
    """
    home = home_of(entry.timings, network_of)
    paces = [seconds / fitted[leg] for leg, seconds in entry.timings if leg in fitted and network_of[leg] == home]
    return Pace(clean_mean(paces), home, {}) if len(paces) >= min_legs else None


def home_of(timings, owner_of):
    """Returns the group or network that has most of a runner's timings, or in a tie the earliest."""
    counts = Counter(owner_of[leg] for leg, _ in timings if leg in owner_of)
    return max(counts, key=counts.get, default=None)


def clean_mean(values):
    """Returns the geometric mean of the values that are near their median."""
    middle = median(values)
    near = [value for value in values if middle / CLEAN_FACTOR <= value <= middle * CLEAN_FACTOR]
    return geometric_mean(near) if near else middle  # An even count's median can be far from them all.
