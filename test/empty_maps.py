#!/usr/bin/env python3
# Checks that a map of the largest size that's mostly empty is no slower than one that's full.
import os
import random
import re
import resource
import subprocess
from pathlib import Path

PROGRAM = os.environ["PROGRAM"]
DOODLES = Path(__file__).resolve().parent.parent / "doodles"


def timed(doodle, town, km):
    """Returns the run and the processor time, which other programs on the machine hardly change."""
    before = sum(resource.getrusage(resource.RUSAGE_CHILDREN)[:2])
    command = [PROGRAM, "route", DOODLES / f"{doodle}.txt", town, "--km", str(km)]
    run = subprocess.run(command, capture_output=True, encoding="utf-8")
    return run, sum(resource.getrusage(resource.RUSAGE_CHILDREN)[:2]) - before


def check_time(doodle, streets, km):
    Path("empty.txt").write_text(f"town 10000 10000 10\n{streets}")
    run, seconds = timed(doodle, "empty.txt", km)
    assert run.returncode == 0 or (run.returncode == 1 and "no route found" in run.stderr), run.stderr
    assert seconds <= 1.25 * full, (doodle, km, f"{seconds / full:.1f} times as long as a full town")
    return run


def moved(streets, east, south):
    return re.sub(r"(\d+),(\d+)", lambda cell: f"{int(cell[1]) + east},{int(cell[2]) + south}", streets)


Path("full.txt").write_bytes(subprocess.check_output([PROGRAM, "town", "--size", "10000"]))
full = timed("heart", "full.txt", 30)[1]
town = subprocess.check_output([PROGRAM, "town"], encoding="utf-8").split("\n", 1)[1]

# Up to three towns lie anywhere on the map.
rng = random.Random(32)
for i, doodle in enumerate(sorted(path.stem for path in DOODLES.iterdir())):
    towns = [moved(town, rng.randrange(9500), rng.randrange(9500)) for _ in range((i + 1) % 4)]
    check_time(doodle, "".join(towns), rng.randint(21, 30))

assert "Length:  21823 m" in check_time("heart", town, 21.1).stdout
assert check_time("heart", town, 30).returncode == 1
