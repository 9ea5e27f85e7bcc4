#!/usr/bin/env python3
# Checks that each sample doodle gets a run from nine in ten random homes, in at most twice the time
# that it takes without --from.
import random
from statistics import mean

from helpers import DOODLES, ROUTE_OR_NONE, route, save_town

SEEDS, HOMES_IN_EACH = [1, 2, 3], 10

for seed in SEEDS:
    save_town(f"{seed}.txt", "--seed", seed)

doors = random.Random(17)
for doodle in DOODLES:
    for km in [5, 10]:
        usual, from_home = [], []
        for seed in SEEDS:
            usual += [route(doodle, f"{seed}.txt", km) for _ in range(2)]
            for _ in range(HOMES_IN_EACH):
                door = f"{doors.randrange(500)},{doors.randrange(500)}"
                from_home.append(route(doodle, f"{seed}.txt", km, "--from", door, exit_codes=ROUTE_OR_NONE))

        found = sum(done.returncode == 0 for done in from_home)
        before, after = (mean(done.seconds for done in runs) for runs in (usual, from_home))
        print(f"{doodle}, {km} km: {found} of {len(from_home)} homes, in {after / before:.1f} times the time")
        assert found >= 0.9 * len(from_home)
        assert after <= 2 * before
