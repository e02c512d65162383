#!/usr/bin/env python3
"""Cancels a deletion in the built program, $PROGRAM, while it's busy loading a million shots, and
then deletes another branch. The keys are a tenth of a second apart, but are all read together."""
import json
import os
import time

from window import DOWN, ESC, Window

SAMPLE = os.path.join(os.path.dirname(os.path.abspath(__file__)), "..", "sample", "job.json")

os.mkdir("job")
with open(SAMPLE) as sample, open("job/job.json", "w") as file:
    file.write(sample.read())
with open("job/survey.csv", "w") as file:
    file.write("east,north,ground\n")
    file.writelines(f"{at % 1000 * 2.5},{at // 1000 * 2.5},1875\n" for at in range(1_000_000))

window = Window("job")
window.read_until(b"saved")

# Yard is two rows down, and West 2 is the next.
for key in (DOWN, DOWN, b"g", b"d", ESC, DOWN, b"d", b"y", b"q"):
    window.press(key)
    time.sleep(0.1)
assert window.wait_for_exit() == 0

with open("job/job.json") as file:
    job = json.load(file)
names = [junction["name"] for junction in job["field"]["junctions"]]
assert names == ["Road ditch", "West 1", "Yard", "Creek", "East 1", "East 2"], names
assert len(job["shots"]) == 1_000_000
