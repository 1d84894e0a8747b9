#!/usr/bin/env python3
"""Runs the built program, $PROGRAM, on a whole city, with and without --step, and checks the
printed reports.

Every reduction is checked against its stage's minimum, all day. For a sample of the buildings, both
lists of excesses are checked against a plain calculation. It also checks the hours that have no
limit, and that reversing stages.csv changes no reduction. It writes the CSV files to the current
folder. It takes some 30 seconds with an optimized build, and minutes with a development one.
"""
import collections
import math
import os
import random
import re
import subprocess
import time

STAGES, SPEAKERS_PER_STAGE, BUILDINGS = 1_000, 8, 200_000
WEST, SOUTH, WIDTH, HEIGHT = 270_000, 2_095_000, 12_000, 36_000
GRID_MINUTES = 30  # Everything starts and stops on the half hour.
LIMITS = [
    ("home", 360, 1320, 55),
    ("home", 1320, 360, 45),
    ("school", 420, 1080, 50),
    ("hospital", 360, 1320, 50),
    ("hospital", 1320, 360, 40),
]

Speaker = collections.namedtuple("Speaker", "stage east north direction level start end")
rng = random.Random(1)


def clock(minute):
    return f"{minute // 60:02}:{minute % 60:02}"


def minute_of(text):
    return int(text[:2]) * 60 + int(text[3:])


def is_during(minute, start, end):
    return start <= minute < end or (end < start and not end <= minute < start)


def random_place():
    return round(WEST + WIDTH * rng.random(), 1), round(SOUTH + HEIGHT * rng.random(), 1)


def random_speakers(stage):
    east, north = random_place()
    level = rng.randint(85, 115)
    start, end = rng.randrange(480, 1200, GRID_MINUTES), rng.randrange(1260, 1560, GRID_MINUTES) % 1440
    return [
        Speaker(stage, east + rng.randint(-15, 15), north + rng.randint(-15, 15),
                rng.choice([rng.randrange(360)] * 7 + [""]), level - rng.randint(0, 6),
                start + rng.choice([0, 0, GRID_MINUTES]), end)
        for _ in range(SPEAKERS_PER_STAGE)
    ]


def write_csv(name, header, rows):
    with open(name, "w") as file:
        file.write(header + "\n")
        file.writelines(",".join(map(str, row)) + "\n" for row in rows)


def speaker_level(speaker, east, north):
    metres = math.hypot(east - speaker.east, north - speaker.north)
    level = speaker.level - 20 * math.log10(max(metres, 1)) - min(0.005 * max(metres, 1), 100)
    if speaker.direction == "":
        return level
    angle = math.atan2(east - speaker.east, north - speaker.north) - math.radians(speaker.direction)
    return level + 10 * math.log10(0.1 + 0.9 * ((1 + math.cos(angle) * min(metres, 1)) / 2) ** 2)


def levels_by_minute(speakers, cuts, east, north):
    energies = collections.Counter()
    for speaker in speakers:
        level = speaker_level(speaker, east, north) - cuts.get(speaker.stage, 0)
        energies[speaker.start, speaker.end] += 10 ** (level / 10)
    levels = {}
    for minute in range(0, 1440, GRID_MINUTES):
        total = sum(energy for hours, energy in energies.items() if is_during(minute, *hours))
        levels[minute] = 10 * math.log10(total) if total else -math.inf
    return levels


def table_rows(section):
    return [re.split(" {2,}", line) for line in section.splitlines()[2:]]


def check_building(building, levels, rows):
    """Checks that `rows` lists just the building's excesses, each at the right level."""
    name, kind = building[:2]
    for limit_kind, start, end, limit in LIMITS:
        if limit_kind != kind:
            continue
        listed = [row for row in rows if float(row[5]) == limit]
        spans = [span.split("-") for row in listed for span in row[2].split(",")]
        during = {minute: level for minute, level in levels.items() if is_during(minute, start, end)}
        for minute, level in levels.items():
            if any(is_during(minute, minute_of(a), minute_of(b)) for a, b in spans):
                assert minute in during and level > limit, (name, minute, level)
            else:
                assert minute not in during or level < limit + 0.002, (name, minute, level)
        for row in listed:
            assert abs(float(row[4]) - max(during.values())) < 0.052, (name, row)


def check_unchecked_hours(speakers, lines):
    """Only schools have hours with no limit, which are 18:00 to 07:00."""
    [line] = lines
    listed = re.fullmatch(r"No school limit covers (.*), when speakers play\.", line)[1]
    spans = [tuple(map(minute_of, span.split("-"))) for span in listed.split(",")]
    playing = {(each.start, each.end) for each in speakers}
    for minute in range(1440):
        is_unchecked = is_during(minute, 1080, 420) and any(is_during(minute, *hours) for hours in playing)
        assert any(is_during(minute, *span) for span in spans) == is_unchecked, minute


def run_on(minimums, speakers, buildings, *options):
    """Returns the rows of each of the report's tables."""
    write_csv("stages.csv", "stage,minimum_db", minimums.items())
    write_csv("speakers.csv", "stage,east,north,direction,level_db,from,to",
              [(*speaker[:5], clock(speaker.start), clock(speaker.end)) for speaker in speakers])
    write_csv("buildings.csv", "building,kind,east,north", buildings)
    write_csv("limits.csv", "kind,from,to,limit_db",
              [(kind, clock(start), clock(end), limit) for kind, start, end, limit in LIMITS])

    started = time.monotonic()
    run = subprocess.run([os.environ["PROGRAM"], *options, "."], capture_output=True, text=True)
    print(*options, f"{len(speakers)} speakers at {len(buildings)} buildings: {time.monotonic() - started:.1f} s")
    assert (run.returncode, run.stderr) == (1, ""), (run.returncode, run.stderr)
    summary, *sections = run.stdout.split("\n\n")
    check_unchecked_hours(speakers, summary.splitlines()[3:])
    return map(table_rows, sections)


def random_buildings():
    kinds = rng.choices(["home", "school", "hospital"], [90, 6, 4], k=BUILDINGS)
    return [(f"Building {n}", kind, *random_place()) for n, kind in enumerate(kinds)]


def check_city(stages, minimums, buildings, step, *options):
    """Returns the predicted excesses."""
    speakers = [speaker for group in stages.values() for speaker in group]
    predicted, reductions, remaining = run_on(minimums, speakers, buildings, *options)

    _, of_reversed, _ = run_on(dict(reversed(minimums.items())), speakers, buildings, *options)
    assert of_reversed == reductions[::-1]

    cuts = {row[0]: int(row[1]) for row in reductions}
    for name, cut in cuts.items():
        playing = ([each.level for each in stages[name] if is_during(minute, each.start, each.end)]
                   for minute in range(0, 1440, GRID_MINUTES))
        deepest = min(max(levels) for levels in playing if levels) - minimums[name]
        assert 0 < cut <= deepest and (cut % step == 0 or cut == deepest), name

    # The sample has buildings at random, and those that the plan leaves closest to their limits.
    names = {building[0] for building in rng.sample(buildings, 60) + buildings[-1:]}
    names |= {row[5].split(" at ")[0] for row in rng.sample(reductions, 40)}
    names |= {row[0] for row in remaining[:10] + remaining[-10:]}
    for rows, applied in [(predicted, {}), (remaining, cuts)]:
        by_name = collections.defaultdict(list)
        for row in rows:
            by_name[row[0]].append(row)
        for building in buildings:
            if building[0] in names:
                levels = levels_by_minute(speakers, applied, *building[2:])
                check_building(building, levels, by_name[building[0]])
    return predicted


def main():
    stages = {f"Stage {n}": random_speakers(f"Stage {n}") for n in range(STAGES)}
    loudest = {name: max(speaker.level for speaker in group) for name, group in stages.items()}
    minimums = {name: level - rng.randint(10, 30) for name, level in loudest.items()}
    buildings = random_buildings()
    predicted = check_city(stages, minimums, buildings, 1)
    assert check_city(stages, minimums, buildings, 3, "--step", "3") == predicted


if __name__ == "__main__":
    main()
