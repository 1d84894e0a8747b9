"""Writes the city's day that README.md describes, for timing.

    python3 slow/festival_day.py FOLDER [SEED [BUILDINGS [STAGES]]]
"""
import math
import os
import random
import sys

WEST, SOUTH, WIDTH, HEIGHT = 270_000, 2_095_000, 10_000, 35_000
CLUSTERS = 40
STAGE_SPREAD, BUILDING_SPREAD = 550, 750  # Standard deviations around a cluster, in metres.
LIMITS = """kind,from,to,limit_db
home,06:00,22:00,55
home,22:00,06:00,45
school,07:00,18:00,50
hospital,06:00,22:00,50
hospital,22:00,06:00,40
"""


def clock(minute):
    return f"{minute // 60 % 24:02}:{minute % 60:02}"


def write_day(folder, seed=1, building_count=200_000, stage_count=800):
    rng = random.Random(seed)
    clusters = [(WEST + WIDTH * rng.random(), SOUTH + HEIGHT * rng.random()) for _ in range(CLUSTERS)]

    def near_a_cluster(spread):
        east, north = rng.choice(clusters)
        return rng.gauss(east, spread), rng.gauss(north, spread)

    stages = ["stage,minimum_db"]
    speakers = ["stage,east,north,direction,level_db,from,to"]
    for number in range(stage_count):
        name, (east, north) = f"Stage {number}", near_a_cluster(STAGE_SPREAD)
        level = rng.randint(92, 118)
        start = rng.randrange(600, 1171, 15)
        end = rng.randrange(1260, 1501, 15) if rng.random() < 0.25 else 1320
        stages.append(f"{name},{level - rng.randint(12, 25)}")
        for index in range(rng.randint(4, 12)):
            metres, angle = 10 * math.sqrt(rng.random()), rng.uniform(0, math.tau)
            direction = rng.randrange(360) if rng.random() < 0.85 else ""
            speakers.append(
                f"{name},{east + metres * math.sin(angle):.1f},{north + metres * math.cos(angle):.1f},"
                f"{direction},{level - (rng.randint(0, 6) if index else 0)},{clock(start)},{clock(end)}")

    buildings = ["building,kind,east,north"]
    for number, kind in enumerate(rng.choices(["home", "school", "hospital"], [96, 3, 1], k=building_count)):
        east, north = near_a_cluster(BUILDING_SPREAD)
        buildings.append(f"Building {number},{kind},{east:.1f},{north:.1f}")

    os.makedirs(folder, exist_ok=True)
    for name, rows in [("stages", stages), ("speakers", speakers), ("buildings", buildings)]:
        with open(f"{folder}/{name}.csv", "w") as file:
            file.write("\n".join(rows) + "\n")
    with open(f"{folder}/limits.csv", "w") as file:
        file.write(LIMITS)


if __name__ == "__main__":
    write_day(sys.argv[1], *map(int, sys.argv[2:]))
