#!/usr/bin/env python3
# Runs a runner's evening of trying doodles, checks that no answer has changed, and prints the time.
# To time a build: PROGRAM=$PWD/tmp/main test/evening.py
import hashlib
import os
import subprocess
import tempfile
import time
from pathlib import Path

PROGRAM = os.environ["PROGRAM"]
DOODLES = Path(__file__).resolve().parent.parent / "doodles"

# Each town's options, its distances, and a digest of what the program has to print.
TOWNS = [
    ("--seed 1", ["5", "10", "15", "21.1"], "2f5eaa88b127f7dd"),
    ("--seed 2", ["5", "10", "15", "21.1"], "983fda928f92f964"),
    ("--seed 3", ["5", "10", "15", "21.1"], "605e484493eb9f6f"),
    ("--size 2000", ["10", "42.2"], "b98084bf0e3f46cd"),
]

for options, distances, expected in TOWNS:
    with tempfile.TemporaryDirectory() as folder:
        town = Path(folder) / "town.txt"
        town.write_bytes(subprocess.check_output([PROGRAM, "town", *options.split()]))
        digest, start = hashlib.sha256(), time.perf_counter()
        for doodle in ["cat", "fish", "heart", "spiral", "star"]:
            for km in distances:
                route = [PROGRAM, "route", DOODLES / f"{doodle}.txt", town, "--km", km]
                digest.update(subprocess.check_output(route))

    print(f"town {options}: {time.perf_counter() - start:.3f} s")
    assert digest.hexdigest()[:16] == expected, (options, digest.hexdigest()[:16])
