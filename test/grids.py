#!/usr/bin/env python3
# Checks that long runs in cities whose streets are an exact grid are quick, and close to the doodle.
import random
import re

from helpers import DOODLES, route, save_grid, save_town

BLOCKS = [6, 8, 10]

# A long run in the made-up city takes about a tenth of a second, so this many are a few seconds.
MOST_TIMES_USUAL = 30


def check_run(usual_seconds, doodle, side, block, km, *options):
    """Returns whether the run is at most half a block off the doodle."""
    done = route(doodle, f"{side}-{block}.txt", km, *options, timeout=30)
    times = done.seconds / usual_seconds
    assert times <= MOST_TIMES_USUAL, (doodle, block, km, options, f"{times:.0f} times the usual time")
    return int(re.search(r"typically (\d+) m", done.stdout)[1]) <= 5 * block


def main():
    save_town("city.txt", "--size", 2000)
    usual_seconds = sum(route("heart", "city.txt", km, timeout=30).seconds for km in range(46, 51)) / 5

    for block in BLOCKS:
        save_grid(f"2000-{block}.txt", 2000, block)

    # Avoided streets leave a grid that isn't quite the same everywhere.
    rng, avoiding = random.Random(32), ["--avoid", "Street 960", "--avoid", "Avenue 840"]
    for options, count in [([], 10), (["--rotations", "1"], 1), (avoiding, 2)]:
        runs = [(doodle, 2000, block, rng.randint(210, 500) / 10) for doodle in DOODLES for block in BLOCKS * count]
        poor = [run for run in runs if not check_run(usual_seconds, *run, *options)]
        assert 50 * len(poor) <= len(runs), f"{len(poor)} of {len(runs)} runs are over half a block off: {options} {poor}"

    save_grid("500-8.txt", 500, 8)
    for run in [("heart", 2000, 6, 48), ("fish", 2000, 8, 42.2), ("heart", 500, 8, 12)]:
        assert check_run(usual_seconds, *run), run


main()
