#!/usr/bin/env python3
"""Times a move in fields of 20,000 pipes, typed into the built program, $PROGRAM. The shapes are
ones in which a pipe is near many junctions or many other pipes. It does the same in fields of 2,000
pipes under a survey of 100,000 shots. A move has a second, from the key that chooses its junction
until it's saved. That's counted in processor time, so that a busy machine doesn't fail it.
Some fields are timed again with a deepest trench, which is checked at every junction and shot that's
passed. Choosing a size has a second too."""
import json
import math
import os
import random
import re

from window import DOWN, END, Window

PIPES = 20_000
SURVEYED_PIPES, SHOTS = 2000, 100_000


def junction(name, east, north, downstream):
    """The ground is level, and the outlets are low enough for every pipe to be approved."""
    drain = {"pipe": {"downstream": downstream, "acres": 0.01}}
    return {
        "name": name,
        "east": round(east, 1),
        "north": round(north, 1),
        "ground": 1000,
        "drain": {"outlet": {"lowest": -30_000}} if downstream is None else drain,
    }


def star():
    """Every junction of a grid drains straight to the outlet."""
    return [(at % 140 * 50 + 50, at // 140 * 50 + 50, 0) for at in range(PIPES)]


def herringbone():
    """A main runs north-east, with mile-long laterals at a narrow angle on both sides."""
    places, below = [], 0
    while len(places) < PIPES:
        step = len(places) * 10 + 30
        places.append((step, step, below))
        below = len(places)
        for angle in (0.3, 1.3):
            places.append((step + 5280 * math.cos(angle), step + 5280 * math.sin(angle), below))
    return places[:PIPES]


def lattice():
    """Rows of short pipes, with 200 long ones that run across them to the outlet."""
    rows = [(at % 140 * 50 + 50, at // 140 * 50, at if at % 140 else 0) for at in range(PIPES - 200)]
    return rows + [(at * 35 + 75, 7500, 0) for at in range(200)]


def far_corner():
    """Rows of short pipes, and one junction that's mistyped a thousand miles away."""
    rows = [(at % 140 * 50 + 50, at // 140 * 50, at if at % 140 else 0) for at in range(PIPES - 1)]
    return rows + [(-4_000_000, -4_000_000, 0)]


def surveyed_rows():
    """Rows of short pipes that fill a quarter section."""
    return [(at % 45 * 58 + 58, at // 45 * 58, at if at % 45 else 0) for at in range(SURVEYED_PIPES)]


def surveyed_star():
    """Each junction drains straight to the outlet, so the cut sheets have a million lines."""
    return [(at % 45 * 58 + 58, at // 45 * 58 + 58, 0) for at in range(SURVEYED_PIPES)]


def survey():
    """A quarter section, whose ground rolls by a foot."""
    rng = random.Random(1)
    shots = [(rng.uniform(0, 2640), rng.uniform(0, 2640), rng.uniform(999, 1001)) for _ in range(SHOTS)]
    return "east,north,ground\n" + "".join("%r,%r,%r\n" % shot for shot in shots)


def processor_seconds(window):
    with open(f"/proc/{window.program.pid}/stat") as file:
        fields = file.read().rsplit(")", 1)[1].split()
    return (int(fields[11]) + int(fields[12])) / os.sysconf("SC_CLK_TCK")


def open_job(folder, rows, junctions, rules={}):
    os.mkdir(folder)
    with open(f"{folder}/job.json", "w") as file:
        json.dump({"rules": rules, "capacities": rows, "field": {"junctions": junctions}}, file)

    window = Window(folder)
    window.read_until(b"saved")
    return window


def time_move(shape, is_surveyed=False, has_deepest_trench=False):
    folder = shape.__name__ + ("_with_deepest_trench" if has_deepest_trench else "")
    junctions = [junction("Ditch", 0, 0, None), junction("Creek", -500, 0, None)]
    for at, (east, north, below) in enumerate(shape()):
        junctions.append(junction(f"J{at}", east, north, below and below + 1))
    rows = [{"diameter": 12, "slope": 0.1, "acres": 500}]
    if is_surveyed:
        sizes, slopes = (12, 15, 18, 21, 24), (0.1, 0.2, 0.5)
        rows = [{"diameter": size, "slope": slope, "acres": 500} for size in sizes for slope in slopes]
    window = open_job(folder, rows, junctions, {"max_depth": 1000} if has_deepest_trench else {})
    if is_surveyed:
        with open(f"{folder}/survey.csv", "w") as file:
            file.write(survey())
        window.press(b"g")
        assert b"100,000" in window.read_until(b"saved")

    # Pick up the first pipe of the outline. The last row is Creek.
    window.press(DOWN + b"m")
    window.read_until(b"Moving")
    started = processor_seconds(window)
    window.press(END + b"\r")
    window.read_until(b"saved")
    seconds = processor_seconds(window) - started
    window.press(b"q")
    assert window.wait_for_exit() == 0

    with open(f"{folder}/digging-list.txt") as file:
        digging_list = file.read()
    crossings, lines = digging_list.count(" at east "), digging_list.count("\n")
    print(f"{folder}: {seconds:.2f} s, {crossings:,} crossings, {lines:,} lines")
    pipes = SURVEYED_PIPES if is_surveyed else PIPES
    assert f"{pipes:,} of {pipes:,} pipes approved" in digging_list
    assert digging_list.count("CUT SHEET") == (pipes if is_surveyed else 0)
    assert re.search(r"\nCreek +J", digging_list) and seconds < 1


def time_choice():
    """On one long run, the top pipe is given a size that can't carry it, which stops all the rest."""
    junctions = [junction("Ditch", 0, 0, None)]
    for at in range(PIPES):
        junctions.append(junction(f"J{at}", at * 50 + 50, 0, at))
        if at % 2 == 0:
            junctions[-1]["drain"]["pipe"]["chosen_size"] = 12
    rows = [{"diameter": 4, "slope": 0.1, "acres": 0}, {"diameter": 12, "slope": 0.1, "acres": 500}]
    window = open_job("choice", rows, junctions)
    with open("choice/digging-list.txt") as file:
        assert file.read().count(" 12* ") == PIPES // 2

    window.press(END + b"s")
    window.read_until(b"Ctrl-U")
    started = processor_seconds(window)
    window.press(b"4\r")
    window.read_until(b"saved")
    seconds = processor_seconds(window) - started
    window.press(b"q")
    assert window.wait_for_exit() == 0

    print(f"choice: {seconds:.2f} s")
    with open("choice/digging-list.txt") as file:
        assert file.read().count(f"upstream, from J{PIPES - 1},") == PIPES - 1 and seconds < 1


if not os.path.exists("/proc/self/stat"):
    with open(os.environ["SKIP_FILE"], "w") as file:
        file.write("there's no /proc to read processor time from")
else:
    for each in (star, herringbone, lattice, far_corner):
        time_move(each)
    for each in (surveyed_rows, surveyed_star):
        time_move(each, is_surveyed=True)
    for each in (star, herringbone, lattice):
        time_move(each, has_deepest_trench=True)
    time_move(surveyed_star, is_surveyed=True, has_deepest_trench=True)
    time_choice()
