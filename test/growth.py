#!/usr/bin/env python3
# Checks that making up a town takes time in step with its area, right up to the largest size.
import os
import resource
import subprocess


def seconds_per_cell(side):
    """Counts processor time, which other programs on the machine hardly change."""
    before = sum(resource.getrusage(resource.RUSAGE_CHILDREN)[:2])
    command = [os.environ["PROGRAM"], "town", "--size", str(side)]
    subprocess.run(command, stdout=subprocess.DEVNULL, check=True)
    return (sum(resource.getrusage(resource.RUSAGE_CHILDREN)[:2]) - before) / side**2


usual = seconds_per_cell(2000)
for side in [5000, 10_000]:
    times = seconds_per_cell(side) / usual
    assert times < 4, f"a town of size {side} takes {times:.1f} times as long for each cell"
