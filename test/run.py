#!/usr/bin/env python3
"""Types into the built program, $PROGRAM, on a pseudo-terminal. It moves a branch in a field of
20,000 pipes, and checks the saved digging list against the rules, in exact fractions."""
import json
import os
import random
import time
from collections import Counter
from fractions import Fraction

from window import DOWN, LEFT, Window

MAIN_PIPES = 5000
MIN_SLOPE, MIN_COVER = Fraction("0.001"), Fraction("2.5")
CAPACITIES = {4: 1, 6: 5, 12: 50, 24: 500}


def large_job():
    """Two long mains, side by side, with a lateral at every junction."""
    rng = random.Random(1)
    junctions = []
    for side, east in (("W", 0), ("E", 900)):
        below = len(junctions)
        outlet = {"outlet": {"lowest": 990}}
        junctions.append({"name": side, "east": east, "north": 0, "ground": 1000, "drain": outlet})
        for step in range(1, MAIN_PIPES + 1):
            main = len(junctions)
            for kind, offset, downstream in (("M", 0, below), ("L", 333, main)):
                junctions.append({
                    "name": f"{side}{kind}{step}",
                    "east": east + offset,
                    "north": step * 50 + rng.randrange(20),
                    "ground": round(1000 + step * 0.1 + rng.random(), 2),
                    "drain": {"pipe": {"downstream": downstream, "acres": 0.02}},
                })
            below = main
    rows = [{"diameter": size, "slope": 0.1, "acres": most} for size, most in CAPACITIES.items()]
    return {"capacities": rows, "field": {"junctions": junctions}}


def number(text):
    return Fraction(text.replace(",", ""))


def check(digging_list):
    _, needed, trenches, stakes = [part.splitlines() for part in digging_list.split("\n\n")]
    places = {name: [number(n) for n in rest] for name, *rest in map(str.split, stakes[2:])}
    pipes = {end: (start, *map(number, rest)) for start, end, *rest in map(str.split, trenches[3:])}
    assert len(pipes) == 4 * MAIN_PIPES
    assert pipes["WM1"][0] == "EM1"

    laid, arriving = Counter(), Counter()
    for end, (start, size, length, _, acres, low_depth, high_depth, low, high) in pipes.items():
        (east, north, high_ground), (east2, north2, low_ground) = places[end], places[start]
        assert length**2 >= (east - east2) ** 2 + (north - north2) ** 2
        assert high - low >= MIN_SLOPE * length
        assert (low_depth, high_depth) == (low_ground - low, high_ground - high)
        assert min(low_depth, high_depth) - size / 12 >= MIN_COVER
        assert acres <= CAPACITIES[size]
        if start in pipes:
            assert pipes[start][1] >= size and pipes[start][-1] <= low
        laid[size] += length
        arriving[start] += acres

    assert arriving["W"] == 0 and arriving["E"] == len(pipes) * Fraction("0.02")
    assert laid == {int(size): number(length) for size, _, length, _ in map(str.split, needed[2:])}


os.mkdir("job")
with open("job/job.json", "w") as file:
    json.dump(large_job(), file)

# Go down to the west main, fold it, pick it up, go down to the east main, connect it, and quit.
started = time.monotonic()
window = Window("job")
window.read_until(b"quit")
window.press(DOWN + LEFT + b"m" + DOWN + DOWN + b"\rq")
assert window.wait_for_exit() == 0
print(f"opened, moved and saved in {time.monotonic() - started:.1f} s")
with open("job/digging-list.txt") as file:
    check(file.read())
