"""Times two builds on the festival day and on unusual inputs, and checks that they print the same.

    python3 slow/compare.py OLD NEW [NAME...]
"""
import filecmp
import os
import random
import shutil
import subprocess
import sys
import tempfile
import time

from festival_day import clock, write_day

rng = random.Random(1)


def edit_rows(folder, sheet, edit):
    """Replaces each row of a file, apart from its header, with `edit(*cells)`."""
    with open(f"{folder}/{sheet}.csv") as file:
        header, *rows = file.read().splitlines()
    with open(f"{folder}/{sheet}.csv", "w") as file:
        file.write(header + "\n")
        file.writelines(",".join(map(str, edit(*row.split(",")))) + "\n" for row in rows)


def example(folder):
    shutil.copytree(os.path.join(os.path.dirname(__file__), "../example"), folder)


def curable(folder):
    write_day(folder, 2, 50_000)
    edit_rows(folder, "stages", lambda name, _: (name, 0))


def quoted_marathi(folder):
    write_day(folder, 3, 50_000)
    edit_rows(folder, "buildings", lambda name, *rest: (f'"साई सदन, {name[9:]}"', *rest))


def any_minute(folder):
    write_day(folder, 4, 20_000, 400)
    edit_rows(folder, "speakers", lambda *row: (*row[:5], *map(clock, rng.sample(range(1440), 2))))


def one_square(folder):
    write_day(folder, 5, 50_000)
    edit_rows(folder, "speakers", lambda name, east, north, *rest: (name, east[3:], north[4:], *rest))
    edit_rows(folder, "buildings", lambda name, kind, east, north: (name, kind, east[3:], north[4:]))


INPUTS = {
    "day": write_day,
    "example": example,
    "curable": curable,
    "quoted_marathi": quoted_marathi,
    "any_minute": any_minute,
    "one_square": one_square,
    "few_stages": lambda folder: write_day(folder, 6, 1_000_000, 10),
    "few_buildings": lambda folder: write_day(folder, 7, 500, 10_000),
}


def run(program, folder, report):
    """Returns the exit code, and the least time and peak memory of a few runs."""
    runs = []
    while len(runs) < 9 and sum(seconds for seconds, _ in runs) < 3:
        with open(report, "w") as file:
            started = time.monotonic()
            done = subprocess.run(["/usr/bin/time", "-qf%M", program, folder], stdout=file, stderr=subprocess.PIPE)
            runs.append((time.monotonic() - started, int(done.stderr)))
    seconds, kilobytes = map(min, zip(*runs))
    return done.returncode, f"{seconds:7.3f} s {kilobytes / 1024:6.1f} MB"


def main(old, new, *names):
    for name in names or INPUTS:
        with tempfile.TemporaryDirectory() as top:
            INPUTS[name](f"{top}/in")
            old_code, old_cost = run(old, f"{top}/in", f"{top}/old")
            new_code, new_cost = run(new, f"{top}/in", f"{top}/new")
            print(f"{name:15} {old_cost}  -> {new_cost}", flush=True)
            assert old_code == new_code and filecmp.cmp(f"{top}/old", f"{top}/new", shallow=False), name


main(*sys.argv[1:])
