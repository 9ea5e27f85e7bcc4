#!/usr/bin/env python3
# Checks that making up a town takes time in step with its area, right up to the largest size,
# and that listing its streets again costs only the time to read them.
from pathlib import Path

from helpers import route, run


def seconds_per_cell(side):
    return run("town", "--size", side).seconds / side**2


def check_large_towns():
    usual = seconds_per_cell(2000)
    for side in [5000, 10_000]:
        times = seconds_per_cell(side) / usual
        assert times < 4, f"a town of size {side} takes {times:.1f} times as long for each cell"


def check_relisted_streets():
    header, *streets = run("town").stdout.splitlines()
    Path("once.txt").write_text("\n".join([header, *streets]))
    Path("twice.txt").write_text("\n".join([header, *streets, *(f"Old {line}" for line in streets)]))
    once, twice = route("spiral", "once.txt", 21), route("spiral", "twice.txt", 21)
    times = twice.seconds / once.seconds
    assert times < 4, f"doubled streets take {times:.1f} times as long"
    assert twice.stdout == once.stdout


check_large_towns()
check_relisted_streets()
