#!/usr/bin/env python3
# Runs the built program at full size, and checks what it prints against the town's file alone.
import math
import os
import re
import subprocess
import xml.etree.ElementTree as xml
from pathlib import Path

DOODLES = Path(__file__).resolve().parent.parent / "doodles"
COMPASS = "east southeast south southwest west northwest north northeast".split()


def run(*arguments, exit_code=0):
    done = subprocess.run([os.environ["PROGRAM"], *arguments], capture_output=True, encoding="utf-8")
    assert done.returncode == exit_code, (arguments, done.returncode, done.stderr)
    return done


def cells(text):
    return [tuple(map(int, word.split(","))) for word in text.split()]


def make_town(*options):
    """Saves town.txt, and returns its lines of streets."""
    text = run("town", *options).stdout
    Path("town.txt").write_text(text)
    return text.splitlines()[1:]


def make_grid():
    """Like make_town, for a town whose blocks are all 100 m square."""
    stops = range(0, 500, 10)
    streets = [f"Street {y}: " + " ".join(f"{x},{y}" for x in stops) for y in stops]
    streets += [f"Avenue {x}: " + " ".join(f"{x},{y}" for y in stops) for x in stops]
    Path("town.txt").write_text("\n".join(["town 500 500 10", *streets]))
    return streets


def pieces_near(streets, path):
    """Returns the name of each piece by its two ends, for the streets that touch a path."""
    visited, pieces = {f"{x},{y}" for x, y in path}, {}
    for line in streets:
        name, points = line.split(":")
        if not visited.isdisjoint(points.split()):
            street = cells(points)
            for a, b in zip(street, street[1:]):
                pieces[a, b] = pieces[b, a] = name
    return pieces


def bearing(leg):
    """Returns degrees clockwise from east."""
    (x, y), (next_x, next_y) = leg
    return math.degrees(math.atan2(next_y - y, next_x - x))


def turn_words(before, after):
    if before is None:
        return "Start"
    clockwise = (bearing(after) - bearing(before) + 180) % 360 - 180
    side = "right" if clockwise > 0 else "left"
    kinds = [(20, "Continue"), (55, f"Bear {side}"), (125, f"Turn {side}"), (179.999, f"Turn sharply {side}")]
    return next((words for limit, words in kinds if abs(clockwise) < limit), "Turn around")


def check_route(streets, doodle, km, *options, is_loop=True):
    arguments = ["route", str(DOODLES / doodle), "town.txt", "--km", str(km), "--svg", "map.svg", *options]
    printed = run(*arguments).stdout
    assert run(*arguments).stdout == printed, "the same files gave another route"

    path = cells(xml.parse("map.svg").find(".//*[@stroke='#e8452c']").get("points"))
    legs, pieces = list(zip(path, path[1:])), pieces_near(streets, path)
    assert all(leg in pieces for leg in legs), "the route leaves the streets"
    assert (path[0] == path[-1]) == is_loop
    assert cells(re.search(r"Start: +(\S+)", printed)[1]) == path[:1]
    if is_loop:
        outline = xml.parse("map.svg").find(".//*[@stroke='#4a90d9']").get("points").split()
        pen = tuple(map(float, outline[0].split(",")))
        assert math.dist(path[0], pen) < min(math.dist(cell, pen) for cell in path) + 0.002

    length = int(re.search(r"Length: +(\d+) m", printed)[1])
    true_length = sum(10 * math.dist(a, b) for a, b in legs)
    assert abs(length - true_length) <= 0.50001, (length, true_length)
    assert abs(length - 1000 * km) <= 200 * km
    assert int(re.search(r"typically (\d+) m", printed)[1]) < 45, "over half a block off the doodle"

    steps = re.findall(r"^ *\d+\. (.*?) on(?:to)? (.+), heading (\w+), for (\d+) m to (\S+)$", printed, re.M)
    assert sum(int(meters) for *_, meters, _ in steps) == length
    leg = None
    for turn, street, heading, meters, end in steps:
        assert turn == turn_words(leg, legs[0])
        assert heading == COMPASS[round(bearing(legs[0]) / 45) % 8]
        covered, here = 0, None
        while [here] != cells(end):
            leg = legs.pop(0)
            assert pieces[leg] == street
            covered, here = covered + 10 * math.dist(*leg), leg[1]
        assert abs(covered - int(meters)) < 1.00001
    assert not legs, "the directions stop short"


for seed in ["1", "2", "3"]:
    streets = make_town("--seed", seed)
    for doodle, km in [("heart.txt", 8), ("star.txt", 10), ("cat.txt", 5), ("fish.txt", 12)]:
        check_route(streets, doodle, km)
    check_route(streets, "spiral.txt", 15, is_loop=False)

refused = run("route", str(DOODLES / "heart.txt"), "town.txt", "--km", "42", exit_code=1)
assert refused.stdout == "" and "no route found" in refused.stderr

check_route(make_grid(), "star.txt", 3)
check_route(make_town("--size", "2000"), "heart.txt", 42)
check_route(make_town("--size", "10000"), "cat.txt", 100, "--points", "257", "--rotations", "2")
