#!/usr/bin/env python3
"""Runs the built program, $PROGRAM, with --by-period on a city whose speakers start and stop at any
minute, and checks the printed report. It then does the same with --step as well.

Every reduction is checked against its period and its stage's minimum. Samples of "Needed for", of
the remaining excesses and of the periods that are too loud alone are checked against a plain
calculation. It writes the CSV files to the current folder, and takes some 40 seconds.
"""
import collections
import itertools
import math
import sys

sys.dont_write_bytecode = True
import city
from city import LIMITS, is_during, minute_of, rng, speaker_level

STAGES = 800
ERROR = 0.002  # Two calculations of one level agree to within this many decibels.
ALLOWANCE = 0.001

Period = collections.namedtuple("Period", "stage start end speakers level")


def random_speakers(stage):
    hours = (rng.sample(range(1440), 2) for _ in itertools.count())
    return [each._replace(start=start, end=end) for each, (start, end) in zip(city.random_speakers(stage), hours)]


def periods_of(speakers):
    edges = {time for each in speakers for time in (each.start, each.end)}
    edges = sorted(edges | {time for _, start, end, _ in LIMITS for time in (start, end)})
    for start, end in zip(edges, edges[1:] + edges[:1]):
        if playing := tuple(each for each in speakers if is_during(start, each.start, each.end)):
            yield Period(playing[0].stage, start, end, playing, max(each.level for each in playing))


def rows_by_period(rows, periods):
    """Checks that the rows are in order, and that each is made of whole periods."""
    order = [(int(row[0].split()[1]), row[1]) for row in rows]
    assert order == sorted(order)
    found = {}
    for row in rows:
        start, end = map(minute_of, row[1].split("-"))
        within = [period for period in periods[row[0]] if is_during(period.start, start, end)]
        assert sum((period.end - period.start) % 1440 for period in within) == ((end - start) % 1440 or 1440), row
        assert found.keys().isdisjoint(within), row
        found.update(dict.fromkeys(within, row))
    return found


def limit_at(kind, minute):
    in_force = [limit for each, start, end, limit in LIMITS if each == kind and is_during(minute, start, end)]
    return min(in_force, default=math.inf)


def energy(period, building):
    return sum(10 ** (speaker_level(each, *building[2:]) / 10) for each in period.speakers)


def levels_by_minute(cuts, building):
    """The running total is a whole number, so a loud period leaves no rounding when it stops."""
    changes = [0] * 1440
    for period, cut in cuts.items():
        units = int(energy(period, building) * 10 ** (-cut / 10) * 1e30)
        changes[period.start] += units
        changes[period.end] -= units
        changes[0] += units if period.end < period.start else 0
    totals = itertools.accumulate(changes)
    return {minute: 10 * math.log10(total) - 300 if total else -math.inf for minute, total in enumerate(totals)}


def nearest(buildings, speaker):
    """Lists the buildings of each kind that the speaker's stage could be loudest at."""
    for kind in {kind for kind, *_ in LIMITS}:
        distances = [(math.dist(each[2:], speaker[1:3]), each) for each in buildings if each[1] == kind]
        # A stage is under 45 m across, and 10 dB for direction is under 3.2 times the distance.
        reach = 3.2 * (min(distances)[0] + 45) + 45
        yield from (each for metres, each in distances if metres < reach)


def check_alone(period, minimum, row, buildings):
    """Checks that the period has a row just if it's too loud even alone, and what that says."""
    overs = {each[0]: 10 * math.log10(energy(period, each)) - limit_at(each[1], period.start) for each in buildings}
    most, deepest = max(overs.values()) - ALLOWANCE, max(period.level - minimum, 0)
    if row is None:
        assert most < deepest + ERROR, period
        return
    decibels = period.level - int(row[3])
    assert (int(row[2]), int(row[4])) == (period.level, minimum), row
    assert decibels > deepest and decibels - 1 - ERROR < most < decibels + ERROR, row
    if minute_of(row[1][:5]) == period.start:
        assert overs[row[5]] > max(overs.values()) - ERROR, row


def check_city(stages, minimums, buildings, step, *options):
    """Returns the two tables that don't depend on the step."""
    predicted, reductions, remaining, too_loud = city.run_on(
        minimums, sum(stages.values(), []), buildings.values(), "--by-period", *options)

    periods = {name: list(periods_of(group)) for name, group in stages.items()}
    cuts = dict.fromkeys(sum(periods.values(), []), 0)
    reduced = rows_by_period(reductions, periods)
    for period, row in reduced.items():
        cuts[period], level, to, minimum = map(int, row[2:6])
        assert (level, to, minimum) == (period.level, period.level - cuts[period], minimums[period.stage]), row
        assert minimum <= to < level and (cuts[period] % step == 0 or to == minimum), row

    # A joined row gives the reason for its first period.
    firsts = [(period, row) for period, row in reduced.items() if minute_of(row[1][:5]) == period.start]
    names = set(rng.sample(list(buildings), 15)) | {row[0] for row in remaining[:5] + remaining[-5:]}
    for period, row in rng.sample(firsts, 15):
        name, time = row[6].split(" at ")
        louder = levels_by_minute({**cuts, period: (cuts[period] - 1) // step * step}, buildings[name])
        assert is_during(minute_of(time), period.start, period.end), row
        assert louder[minute_of(time)] > limit_at(buildings[name][1], minute_of(time)), row
        names.add(name)

    for name in names:
        rows = [row for row in remaining if row[0] == name]
        city.check_building(buildings[name], levels_by_minute(cuts, buildings[name]), rows)

    listed, are_listed = rows_by_period(too_loud, periods), set()
    for name in rng.sample(list(stages), 20):
        near = list(nearest(buildings.values(), stages[name][0]))
        for period in periods[name]:
            check_alone(period, minimums[name], listed.get(period), near)
            are_listed.add(period in listed)
    assert are_listed == {False, True}
    return predicted, too_loud


def main():
    stages = {f"Stage {n}": random_speakers(f"Stage {n}") for n in range(STAGES)}
    minimums = {name: max(each.level for each in group) - rng.randint(3, 30) for name, group in stages.items()}
    buildings = {building[0]: building for building in city.random_buildings()}
    unchanged = check_city(stages, minimums, buildings, 1)
    assert check_city(stages, minimums, buildings, 3, "--step", "3") == unchanged


main()
