#!/usr/bin/env python3
# Runs the built program at full size, and checks what it prints against the town's file alone.
import math
import os
import re
import subprocess
import xml.etree.ElementTree as xml
from pathlib import Path

DOODLES = Path(__file__).resolve().parent.parent / "doodles"


def run(*arguments, exit_code=0):
    done = subprocess.run([os.environ["PROGRAM"], *arguments], capture_output=True, encoding="utf-8")
    assert done.returncode == exit_code, (arguments, done.returncode, done.stderr)
    return done


def cells(text):
    return [tuple(map(int, word.split(","))) for word in text.split()]


def make_town(*options):
    """Saves town.txt, and returns the name of each piece of street by its two ends."""
    text = run("town", *options).stdout
    Path("town.txt").write_text(text)
    pieces = {}
    for line in text.splitlines()[1:]:
        name, points = line.split(":")
        path = cells(points)
        for a, b in zip(path, path[1:]):
            pieces[a, b] = pieces[b, a] = name
    return pieces


def check_route(pieces, doodle, km, is_loop=True):
    arguments = ["route", str(DOODLES / doodle), "town.txt", "--km", str(km), "--svg", "map.svg"]
    printed = run(*arguments).stdout
    assert run(*arguments).stdout == printed, "the same files gave another route"

    path = cells(xml.parse("map.svg").find(".//*[@stroke='#e8452c']").get("points"))
    legs = list(zip(path, path[1:]))
    assert all(leg in pieces for leg in legs), "the route leaves the streets"
    assert (path[0] == path[-1]) == is_loop
    assert cells(re.search(r"Start: +(\S+)", printed)[1]) == path[:1]

    length = int(re.search(r"Length: +(\d+) m", printed)[1])
    true_length = sum(10 * math.dist(a, b) for a, b in legs)
    assert abs(length - true_length) <= 0.5 + 0.0005 * len(legs), (length, true_length)
    assert abs(length - 1000 * km) <= 200 * km
    assert int(re.search(r"typically (\d+) m", printed)[1]) < 45, "over half a block off the doodle"

    steps = re.findall(r"^ *\d+\. .*? on(?:to)? (.+), heading \w+, for (\d+) m to (\S+)$", printed, re.M)
    assert sum(int(meters) for _, meters, _ in steps) == length
    for street, meters, end in steps:
        covered, here = 0, None
        while [here] != cells(end):
            leg = legs.pop(0)
            assert pieces[leg] == street
            covered, here = covered + 10 * math.dist(*leg), leg[1]
        assert abs(covered - int(meters)) < 1.1
    assert not legs, "the directions stop short"


for seed in ["1", "2", "3"]:
    pieces = make_town("--seed", seed)
    for doodle, km in [("heart.txt", 8), ("star.txt", 10), ("cat.txt", 5), ("fish.txt", 12)]:
        check_route(pieces, doodle, km)
    check_route(pieces, "spiral.txt", 15, is_loop=False)

refused = run("route", str(DOODLES / "heart.txt"), "town.txt", "--km", "42", exit_code=1)
assert refused.stdout == "" and "no route found" in refused.stderr

check_route(make_town("--size", "2000"), "heart.txt", 42)
