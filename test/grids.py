#!/usr/bin/env python3
# Checks that long runs in cities whose streets are an exact grid are quick, and close to the doodle.
import os
import random
import re
import resource
import subprocess
from pathlib import Path

PROGRAM = os.environ["PROGRAM"]
DOODLES = Path(__file__).resolve().parent.parent / "doodles"
BLOCKS = [6, 8, 10]

# A long run in the made-up city takes about a tenth of a second, so this many are a few seconds.
MOST_TIMES_USUAL = 30


def timed(doodle, town, km, *options):
    """Returns what's printed and the processor time, which other programs on the machine hardly change."""
    before = sum(resource.getrusage(resource.RUSAGE_CHILDREN)[:2])
    command = [PROGRAM, "route", DOODLES / f"{doodle}.txt", town, "--km", str(km), *options]
    printed = subprocess.check_output(command, encoding="utf-8", timeout=30)
    return printed, sum(resource.getrusage(resource.RUSAGE_CHILDREN)[:2]) - before


def save_grid(side, block):
    stops = range(0, side, block)
    streets = [f"S{y}: " + " ".join(f"{x},{y}" for x in stops) for y in stops]
    streets += [f"A{x}: " + " ".join(f"{x},{y}" for y in stops) for x in stops]
    Path(f"{side}-{block}.txt").write_text("\n".join([f"town {side} {side} 10", *streets]))


def check_run(doodle, side, block, km, *options):
    """Returns whether the run is at most half a block off the doodle."""
    printed, seconds = timed(doodle, f"{side}-{block}.txt", km, *options)
    assert seconds <= MOST_TIMES_USUAL * usual, (doodle, block, km, options, f"{seconds / usual:.0f} times the usual time")
    return int(re.search(r"typically (\d+) m", printed)[1]) <= 5 * block


Path("city.txt").write_bytes(subprocess.check_output([PROGRAM, "town", "--size", "2000"]))
usual = sum(timed("heart", "city.txt", km)[1] for km in range(46, 51)) / 5

for block in BLOCKS:
    save_grid(2000, block)

# Avoided streets leave a grid that doesn't quite repeat.
rng, doodles = random.Random(32), sorted(path.stem for path in DOODLES.iterdir())
for options, count in [([], 10), (["--rotations", "1"], 1), (["--avoid", "S960", "--avoid", "A840"], 2)]:
    runs = [(doodle, 2000, block, rng.randint(210, 500) / 10) for doodle in doodles for block in BLOCKS * count]
    poor = [run for run in runs if not check_run(*run, *options)]
    assert 50 * len(poor) <= len(runs), f"{len(poor)} of {len(runs)} runs are over half a block off: {options} {poor}"

save_grid(500, 8)
for run in [("heart", 2000, 6, 48), ("fish", 2000, 8, 42.2), ("heart", 500, 8, 12)]:
    assert check_run(*run), run
