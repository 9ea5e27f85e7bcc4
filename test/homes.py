#!/usr/bin/env python3
# Checks that each sample doodle gets a run from nine in ten random homes, in at most twice the time
# that it takes without --from.
import os
import random
import resource
import subprocess
from pathlib import Path

DOODLES = Path(__file__).resolve().parent.parent / "doodles"
SEEDS, HOMES_IN_EACH = ["1", "2", "3"], 10


def timed(*arguments):
    """Returns the exit code and the processor time, which other programs on the machine hardly change."""
    before = sum(resource.getrusage(resource.RUSAGE_CHILDREN)[:2])
    code = subprocess.call([os.environ["PROGRAM"], *arguments], stdout=subprocess.DEVNULL)
    return code, sum(resource.getrusage(resource.RUSAGE_CHILDREN)[:2]) - before


for seed in SEEDS:
    Path(f"{seed}.txt").write_bytes(subprocess.check_output([os.environ["PROGRAM"], "town", "--seed", seed]))

doors = random.Random(17)
for doodle in sorted(DOODLES.iterdir()):
    for km in ["5", "10"]:
        usual, from_home = [], []
        for seed in SEEDS:
            command = ["route", doodle, f"{seed}.txt", "--km", km]
            usual += [timed(*command) for _ in range(2)]
            for _ in range(HOMES_IN_EACH):
                from_home.append(timed(*command, "--from", f"{doors.randrange(500)},{doors.randrange(500)}"))

        codes = [code for code, _ in from_home]
        before, after = (sum(seconds for _, seconds in runs) / len(runs) for runs in (usual, from_home))
        print(f"{doodle.stem}, {km} km: {codes.count(0)} of {len(codes)} homes, in {after / before:.1f} times the time")
        assert set(codes) <= {0, 1} and codes.count(0) >= 0.9 * len(codes)
        assert after <= 2 * before
