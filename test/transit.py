#!/usr/bin/env python3
# Checks that allowing more travel doesn't cost a good picture, in 150 runs from random homes.
import random
import re
import statistics

from helpers import DOODLES, ROUTE_OR_NONE, route, save_town

SEEDS, HOMES_IN_EACH = [4, 5, 6], 5

# For the default transit and below: how many of the runs are found, and their gaps' geometric mean.
# These may only get better, so that the others can't keep up by the default's getting worse.
AT_LEAST_AS_GOOD = {30: (150, 0.003959), 10: (150, 0.003966), 0: (120, 0.003794)}


def gap_of(done):
    """Returns the printed meters off the doodle over its stroke, or None if there's no run."""
    if done.returncode == 1:
        return None
    stroke, off = re.search(r"stroke of (\d+) m\n.*typically (\d+) m", done.stdout).groups()
    return int(off) / int(stroke)


def gaps_at(transit, commands):
    """Returns each run's gap, and the processor time that they took."""
    runs = [route(*command, "--transit", transit, exit_codes=ROUTE_OR_NONE) for command in commands]
    return [gap_of(done) for done in runs], sum(done.seconds for done in runs)


for seed in SEEDS:
    save_town(f"{seed}.txt", "--seed", seed)

doors = random.Random(20)
commands = [
    [doodle, f"{seed}.txt", km, "--from", f"{doors.randrange(500)},{doors.randrange(500)}"]
    for doodle in DOODLES
    for km in [5, 10]
    for seed in SEEDS
    for _ in range(HOMES_IN_EACH)
]

results = {transit: gaps_at(transit, commands) for transit in [0, 10, 30, 50, 70, 90]}
usual_gaps, usual_time = results[30]
failed = []
for transit, (gaps, seconds) in results.items():
    if transit in AT_LEAST_AS_GOOD:
        found = [gap for gap in gaps if gap is not None]
        mean = statistics.geometric_mean(found)
        print(f"--transit {transit}: {len(found)} runs, whose mean gap is {mean:.6f}")
        fewest, widest = AT_LEAST_AS_GOOD[transit]
        is_good = len(found) >= fewest and mean <= widest
    else:
        ratios = [gap / usual for gap, usual in zip(gaps, usual_gaps)]
        median, worse = statistics.median(ratios), sum(ratio > 1.25 for ratio in ratios)
        print(
            f"--transit {transit}: the median gap is {median:.2f} times the default's, and {worse} runs are"
            f" over a quarter worse, in {seconds / usual_time:.1f} times the time"
        )
        is_good = median <= 1.1 and 10 * worse <= len(ratios) and seconds <= 2 * usual_time

    if not is_good:
        failed.append(transit)

assert not failed, failed
