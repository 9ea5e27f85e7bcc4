#!/usr/bin/env python3
# Runs the built program at full size, and checks what it prints against the town's file alone.
import heapq
import math
import re
import random
import xml.etree.ElementTree as xml
from pathlib import Path

from helpers import route, save_grid, save_town

COMPASS = "east southeast south southwest west northwest north northeast".split()


def cells(text):
    return [tuple(map(int, word.split(","))) for word in text.split()]


def pieces_near(streets, path):
    """Returns the name of each piece by its two ends, for the streets that touch a path."""
    visited, pieces = {f"{x},{y}" for x, y in path}, {}
    for line in streets:
        name, points = line.split(":")
        if not visited.isdisjoint(points.split()):
            street = cells(points)
            for a, b in zip(street, street[1:]):
                pieces[a, b] = pieces[b, a] = name
    return pieces


def bearing(leg):
    """Returns degrees clockwise from east."""
    (x, y), (next_x, next_y) = leg
    return math.degrees(math.atan2(next_y - y, next_x - x))


def turn_words(before, after):
    if before is None:
        return "Start"
    clockwise = (bearing(after) - bearing(before) + 180) % 360 - 180
    side = "right" if clockwise > 0 else "left"
    kinds = [(20, "Continue"), (55, f"Bear {side}"), (125, f"Turn {side}"), (179.999, f"Turn sharply {side}")]
    return next((words for limit, words in kinds if abs(clockwise) < limit), "Turn around")


def without(streets, avoided):
    return [line for line in streets if line.split(":")[0] not in avoided]


def streets_taken(printed):
    return re.findall(r"^ *\d+\. .*? on(?:to)? (.+), heading", printed, re.M)


def find_route(doodle, km, options, avoided):
    """Asks for a route in town.txt twice. Returns what's printed, the picture, and its drawing's cells."""
    arguments = [doodle, "town.txt", km, "--svg", "map.svg", *options, *(f"--avoid={name}" for name in avoided)]
    printed = route(*arguments).stdout
    assert route(*arguments).stdout == printed, "the same files gave another route"
    picture = xml.parse("map.svg")
    return printed, picture, cells(picture.find(".//*[@stroke='#e8452c']").get("points"))


def check_route(streets, doodle, km, *options, is_loop=True, avoided=()):
    """Returns the name of each step's street."""
    printed, picture, path = find_route(doodle, km, options, avoided)
    streets = without(streets, avoided)
    legs, pieces = list(zip(path, path[1:])), pieces_near(streets, path)
    assert all(leg in pieces for leg in legs), "the route leaves the streets"
    assert (path[0] == path[-1]) == is_loop
    assert cells(re.search(r"Start: +(\S+)", printed)[1]) == path[:1]
    if is_loop:
        outline = picture.find(".//*[@stroke='#4a90d9']").get("points").split()
        pen = tuple(map(float, outline[0].split(",")))
        assert math.dist(path[0], pen) < min(math.dist(cell, pen) for cell in path) + 0.002

    length = int(re.search(r"Length: +(\d+) m", printed)[1])
    true_length = sum(10 * math.dist(a, b) for a, b in legs)
    assert abs(length - true_length) <= 0.50001, (length, true_length)
    assert abs(length - 1000 * km) <= 200 * km
    assert int(re.search(r"typically (\d+) m", printed)[1]) < 45, "over half a block off the doodle"

    check_steps(printed, legs, pieces, length)
    return streets_taken(printed)


def check_steps(printed, legs, pieces, length, leg=None):
    """`leg` is the one that's run just before these."""
    steps = re.findall(r"^ *\d+\. (.*?) on(?:to)? (.+), heading (\w+), for (\d+) m to (\S+)$", printed, re.M)
    assert sum(int(meters) for *_, meters, _ in steps) == length
    for turn, street, heading, meters, end in steps:
        assert turn == turn_words(leg, legs[0])
        assert heading == COMPASS[round(bearing(legs[0]) / 45) % 8]
        covered, here = 0, None
        while [here] != cells(end):
            leg = legs.pop(0)
            assert pieces[leg] == street
            covered, here = covered + 10 * math.dist(*leg), leg[1]
        assert abs(covered - int(meters)) < 1.00001
    assert not legs, "the directions stop short"


def distances_from(streets, home):
    """Returns the meters along the streets to each point that can be reached."""
    neighbors, distances, waiting = {}, {}, [(0, home)]
    for line in streets:
        street = cells(line.split(":")[1])
        for a, b in zip(street, street[1:]):
            neighbors.setdefault(a, []).append(b)
            neighbors.setdefault(b, []).append(a)
    while waiting:
        meters, here = heapq.heappop(waiting)
        if here not in distances:
            distances[here] = meters
            for there in neighbors[here]:
                heapq.heappush(waiting, (meters + 10 * math.dist(here, there), there))
    return distances


def check_run_from(door, streets, doodle, km, transit=30, avoided=()):
    """Returns the steps' streets, but for home's own, without which there may rightly be no run."""
    options = ["--from", "%d,%d" % door, "--transit", transit]
    printed, picture, drawing = find_route(doodle, km, options, avoided)

    listed = {cell for line in streets for cell in cells(line.split(":")[1])}
    home = min(listed, key=lambda cell: ((cell[0] - door[0]) ** 2 + (cell[1] - door[1]) ** 2, cell[1], cell[0]))
    offset = "" if home == door else ", %d m from %d,%d" % (round(10 * math.dist(home, door)), *door)
    assert re.search(r"^Start:   %d,%d \(.*\)%s\nFinish:  back at the start$" % (*home, offset), printed, re.M)

    # The picture has each way that isn't empty, from home outward.
    dashed = [cells(way.get("points")) for way in picture.findall(".//*[@stroke-dasharray]")]
    out, back = ([home] if end == home else dashed.pop(0) for end in (drawing[0], drawing[-1]))
    assert not dashed and (out[0], out[-1], back[0], back[-1]) == (home, drawing[0], home, drawing[-1])
    left, top, width, height = map(float, picture.getroot().get("viewBox").split())
    assert all(left < x < left + width and top < y < top + height for x, y in out + drawing + back)

    streets = without(streets, avoided)
    distances = distances_from(streets, home)
    if doodle != "spiral":
        assert drawing[0] == drawing[-1]
        assert distances[drawing[0]] < min(distances[cell] for cell in drawing) + 0.001

    parts = [list(zip(path, path[1:])) for path in (out, drawing, back[::-1])]
    true = [sum(10 * math.dist(*leg) for leg in legs) for legs in parts]
    assert abs(true[0] - distances[drawing[0]]) < 0.001 and abs(true[2] - distances[drawing[-1]]) < 0.001
    length, *figures = map(int, re.search(r"Length:  (\d+) m \((\d+) m out, (\d+) m drawing, (\d+) m back\)", printed).groups())
    assert length == sum(figures) and abs(length - sum(true)) <= 0.50001
    assert abs(length - 1000 * km) <= 200 * km
    assert max(true[0] + true[2], figures[0] + figures[2]) <= 10 * km * transit + 0.001
    assert f"A run of {length} m" in Path("map.svg").read_text()

    directions = re.split(r"^     Drawing (?:starts|ends) here\.$", printed, flags=re.M)
    assert len(directions) == 3
    pieces, before = pieces_near(streets, out + drawing + back), None
    for lines, legs, meters in zip(directions, parts, figures):
        check_steps(lines, list(legs), pieces, meters, before)
        before = legs[-1] if legs else before
    at_home = {name for (start, _), name in pieces.items() if start == home}
    return [name for name in streets_taken(printed) if name not in at_home]


doors = random.Random(1)
for seed in ["1", "2", "3"]:
    streets = save_town("town.txt", "--seed", seed)
    for doodle, km in [("heart", 8), ("star", 10), ("cat", 5), ("fish", 12)]:
        taken = check_route(streets, doodle, km)
        check_route(streets, doodle, km, avoided=taken[::5])
    taken = check_route(streets, "spiral", 15, is_loop=False)
    check_route(streets, "spiral", 15, is_loop=False, avoided=taken[::20])
    for doodle, km, transit in [("heart", 5, 30), ("spiral", 10, 30), ("cat", 8, 0), ("spiral", 6, 90)]:
        door = (doors.randrange(500), doors.randrange(500))
        taken = check_run_from(door, streets, doodle, km, transit)
        check_run_from(door, streets, doodle, km, transit, avoided=taken[::20])

streets = save_town("town.txt")
assert "Elm Road" in check_route(streets, "heart", 8)
assert "Elm Road" not in check_route(streets, "heart", 8, avoided=["Elm Road"])

refused = route("heart", "town.txt", 42, exit_codes=[1])
assert refused.stdout == "" and "no route found" in refused.stderr

check_route(save_grid("town.txt", 500, 10), "star", 3)
city = save_town("town.txt", "--size", "2000")
check_route(city, "heart", 42)
taken = check_run_from((700, 1200), city, "fish", 42)
check_run_from((700, 1200), city, "fish", 42, avoided=taken[::5])
largest = (save_town("town.txt", "--size", "10000"), "cat", 100, "--points", "257", "--rotations", "2")
taken = check_route(*largest)
check_route(*largest, avoided=taken[::5])
