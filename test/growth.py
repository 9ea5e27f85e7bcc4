#!/usr/bin/env python3
# Checks that making up a town takes time in step with its area, right up to the largest size,
# and that listing its streets again costs only the time to read them.
import os
import resource
import subprocess
from pathlib import Path

SPIRAL = Path(__file__).resolve().parent.parent / "doodles" / "spiral.txt"


def timed(*arguments):
    """Returns what's printed and the processor time, which other programs on the machine hardly change."""
    before = sum(resource.getrusage(resource.RUSAGE_CHILDREN)[:2])
    printed = subprocess.check_output([os.environ["PROGRAM"], *arguments], encoding="utf-8")
    return printed, sum(resource.getrusage(resource.RUSAGE_CHILDREN)[:2]) - before


def seconds_per_cell(side):
    return timed("town", "--size", str(side))[1] / side**2


usual = seconds_per_cell(2000)
for side in [5000, 10_000]:
    times = seconds_per_cell(side) / usual
    assert times < 4, f"a town of size {side} takes {times:.1f} times as long for each cell"

header, *streets = timed("town")[0].splitlines()
Path("once.txt").write_text("\n".join([header, *streets]))
Path("twice.txt").write_text("\n".join([header, *streets, *(f"Old {line}" for line in streets)]))
expected, usual = timed("route", SPIRAL, "once.txt", "--km", "21")
printed, seconds = timed("route", SPIRAL, "twice.txt", "--km", "21")
assert seconds / usual < 4, f"doubled streets take {seconds / usual:.1f} times as long"
assert printed == expected
