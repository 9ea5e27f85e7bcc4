#!/usr/bin/env python3
# Checks that a map of the largest size that's mostly empty is no slower than one that's full.
import random
import re
from pathlib import Path

from helpers import DOODLES, ROUTE_OR_NONE, route, run, save_town


def check_time(doodle, streets, km, full_seconds):
    Path("empty.txt").write_text(f"town 10000 10000 10\n{streets}")
    done = route(doodle, "empty.txt", km, exit_codes=ROUTE_OR_NONE)
    assert done.returncode == 0 or "no route found" in done.stderr, done.stderr
    times = done.seconds / full_seconds
    assert times <= 1.25, (doodle, km, f"{times:.1f} times as long as a full town")
    return done


def moved(streets, east, south):
    return re.sub(r"(\d+),(\d+)", lambda cell: f"{int(cell[1]) + east},{int(cell[2]) + south}", streets)


def main():
    save_town("full.txt", "--size", 10000)
    full_seconds = route("heart", "full.txt", 30).seconds
    town = run("town").stdout.split("\n", 1)[1]

    # Up to three towns lie anywhere on the map.
    rng = random.Random(32)
    for i, doodle in enumerate(DOODLES):
        towns = [moved(town, rng.randrange(9500), rng.randrange(9500)) for _ in range((i + 1) % 4)]
        check_time(doodle, "".join(towns), rng.randint(21, 30), full_seconds)

    assert "Length:  21823 m" in check_time("heart", town, 21.1, full_seconds).stdout
    assert check_time("heart", town, 30, full_seconds).returncode == 1


main()
