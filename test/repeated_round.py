#!/usr/bin/env python3
"""Runs the built program, $PROGRAM, on a festival that makes the planner repeat a round.

Thousands of equal stages take enough steps for the faders' running totals to drift. A stage that
can't be cut is placed so that the first balance fits by those totals, but is really over the limit
by a part in a billion. It writes the CSV files to the current folder.
"""
import os
import subprocess

STAGES = [f"Stage {number}" for number in range(6000)]

# Any change to the rounding moves this. To find it again, bisect on it between two distances
# whose plans differ by a decibel in all.
STUCK_METRES = 1738.385009

FILES = {
    "stages": ["stage,minimum_db", "Stuck,100"] + [f"{stage},0" for stage in STAGES],
    "speakers": ["stage,east,north,direction,level_db,from,to", f"Stuck,{STUCK_METRES},0,,80,00:00,24:00"]
    + [f"{stage},1000,0,,120,00:00,24:00" for stage in STAGES],
    "buildings": ["building,kind,east,north", "Home,home,0,0"],
    "limits": ["kind,from,to,limit_db", "home,00:00,24:00,55"],
}

for name, lines in FILES.items():
    with open(f"{name}.csv", "w") as file:
        file.write("\n".join(lines) + "\n")

run = subprocess.run([os.environ["PROGRAM"], "."], capture_output=True, text=True)
assert (run.returncode, run.stderr) == (0, ""), (run.returncode, run.stderr)

# As planned, each stage alone brings the home to its limit. The stuck one adds next to nothing.
cuts = [int(line.split()[2]) for line in run.stdout.split("\n\n")[2].splitlines()[2:]]
assert len(cuts) == len(STAGES) and max(cuts) - min(cuts) == 1
assert 0.9999 < sum(10 ** ((-cut - 0.001) / 10) for cut in cuts) < 1.0001
