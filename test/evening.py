#!/usr/bin/env python3
# Runs a runner's evening of trying doodles, checks that no answer has changed, and prints the time.
# To time a build: PROGRAM=$PWD/tmp/main test/evening.py
import hashlib
import re
import tempfile
import time
from pathlib import Path

from helpers import route, save_town

# Each town's options, its distances, and digests of what's printed for the loops and the spiral.
TOWNS = [
    ("--seed 1", ["5", "10", "15", "21.1"], "eaeb0685ac76a586", "d79cdcdc54a6249a"),
    ("--seed 2", ["5", "10", "15", "21.1"], "a6a821487cffbf1f", "9fd93bc6261f6c22"),
    ("--seed 3", ["5", "10", "15", "21.1"], "92f3c6946413710a", "171ff6ae9bcabb09"),
    ("--size 2000", ["10", "42.2"], "426c3480409c26a6", "e70a568fa4df0a35"),
]

# The loops may change for a reason, but these 56 mustn't be further off their doodles in all.
MOST_METERS_OFF = 1372


def printed_for(doodles, town, distances):
    return "".join(route(doodle, town, km).stdout for doodle in doodles for km in distances)


meters_off, changed = 0, []
for options, distances, *expected in TOWNS:
    with tempfile.TemporaryDirectory() as folder:
        town = Path(folder) / "town.txt"
        save_town(town, *options.split())
        start = time.perf_counter()
        loops = printed_for(["cat", "fish", "heart", "star"], town, distances)
        spirals = printed_for(["spiral"], town, distances)

    print(f"town {options}: {time.perf_counter() - start:.3f} s")
    meters_off += sum(map(int, re.findall(r"typically (\d+) m", loops)))
    digests = [hashlib.sha256(printed.encode()).hexdigest()[:16] for printed in (loops, spirals)]
    if digests != expected:
        changed.append((options, digests))

print(f"the loops are {meters_off} m off in all")
assert meters_off <= MOST_METERS_OFF
assert not changed, changed
