#!/usr/bin/env python3
"""Finds the deepest draft in a year of six-minute readings over 50 stretches, within a minute.

It's the slowest case: the widest loading and the longest window, some draft passes at every minute,
and each stretch is shallower than the last, so each has to be searched.
"""
import json
import os
import resource
import subprocess
import tempfile
from datetime import datetime, timedelta

YEAR = 365 * 24 * 60
DAY = 24 * 60
SPRING = 180 * DAY  # the start of the two days that have the most water


def time(minute):
    return (datetime(2027, 1, 1) + timedelta(minutes=minute)).isoformat() + "Z"


def table(field, value_at):
    return {"readings": [{"time": time(m), field: value_at(m)} for m in range(0, YEAR + 1, 6)]}


def tide(minute):
    return 2000 if SPRING <= minute <= SPRING + 2 * DAY else minute * 37 % 1000


names = [f"mile {n}" for n in range(50)]
stretch = {"length_m": 1852, "bridge_height_cm": 1_000_000, "tide": "t", "current": "c", "squat": "s"}
inputs = {
    "channel.json": {
        "margins": {"under_keel_cm": 100, "under_keel_percent": 10, "overhead_cm": 0},
        "stretches": [
            {"name": name, "depth_cm": 968_000 - 10_000 * n, **stretch} for n, name in enumerate(names)
        ],
    },
    "forecast.json": {
        "tides": {"t": table("height_cm", tide)},
        "currents": {"c": table("knots", lambda m: 0)},
    },
    "ship.json": {
        "name": "Petrel", "length_m": 308.66, "draft_cm": 1000, "air_draft_cm": 999_001,
        "squat": {"s": [{"knots": knots, "squat_cm": knots * knots} for knots in range(1, 21)]},
        "loading": {"lightest_cm": 1, "deepest_cm": 1_000_000},
    },
    "plan.json": {
        "departure": time(SPRING), "direction": "inbound",
        "stretches": {name: {"knots": 10} for name in names},
    },
}
options = ["--hours", "9000", "--draft", "300000", "--deepest", "--window", "1440"]
with tempfile.TemporaryDirectory() as folder:
    for name, contents in inputs.items():
        with open(os.path.join(folder, name), "w") as file:
            json.dump(contents, file)

    command = [os.environ["PROGRAM"], *inputs, *options]
    run = subprocess.run(command, cwd=folder, check=True, capture_output=True, text=True)

# The last stretch has 480,000 cm of water at the springs. Squat and the margin each take a tenth of
# the draft. The ship is in that stretch from 294 to 301 minutes after it departs.
lines = run.stdout.splitlines()
assert "At this departure, drafts from 2001 to 400000 cm would pass." in lines, lines[-5:]
assert lines[-2:] == [
    "The deepest draft with a window of at least 1440 min is 400000 cm:",
    f"  {time(SPRING - 294)} to {time(SPRING + 2 * DAY - 301)}",
], lines[-2:]

# Processor time, so that other work on the machine doesn't count.
seconds = resource.getrusage(resource.RUSAGE_CHILDREN).ru_utime
assert seconds < 60, seconds
