#!/usr/bin/env python3
"""Searches a year of six-minute readings for departures along a channel of 50 stretches."""
import json
import os
import subprocess
import tempfile
from datetime import datetime, timedelta

YEAR = 365 * 24 * 60
SURGE = 180 * 24 * 60  # the one reading at which the water is too low


def time(minute):
    return (datetime(2027, 1, 1) + timedelta(minutes=minute)).isoformat() + "Z"


def table(field, value_at):
    return {"readings": [{"time": time(m), field: value_at(m)} for m in range(0, YEAR + 1, 6)]}


names = [f"mile {n}" for n in range(50)]
stretch = {"length_m": 1852, "depth_cm": 1200, "tide": "t", "current": "c", "squat": "s"}
inputs = {
    "channel.json": {
        "margins": {"under_keel_cm": 100, "under_keel_percent": 0, "overhead_cm": 0},
        "stretches": [{"name": name, **stretch} for name in names],
    },
    "forecast.json": {
        "tides": {"t": table("height_cm", lambda m: -1 if m == SURGE else 0)},
        "currents": {"c": table("knots", lambda m: 0)},
    },
    "ship.json": {
        "name": "Petrel", "length_m": 308.66, "draft_cm": 1000, "air_draft_cm": 4000,
        "squat": {"s": [{"knots": 10, "squat_cm": 100}]},
    },
    "plan.json": {
        "departure": time(0), "direction": "inbound",
        "stretches": {name: {"knots": 10} for name in names},
    },
}
command = [os.environ["PROGRAM"], *inputs, "--hours", "9000"]
with tempfile.TemporaryDirectory() as folder:
    for name, contents in inputs.items():
        with open(os.path.join(folder, name), "w") as file:
            json.dump(contents, file)

    run = subprocess.run(command, cwd=folder, check=True, capture_output=True, text=True)

lines = run.stdout.splitlines()

# The passage takes 301 minutes with nothing to spare, and the surge is felt 6 minutes either way.
assert lines[-5].endswith("these would pass:"), lines[-5:]
uncovered = "The tide or current tables don't cover the departures from"
assert lines[-4:] == [
    f"  {time(0)} to {time(SURGE - 6 - 301)}",
    f"  {time(SURGE + 6)} to {time(YEAR - 301)}",
    f"{uncovered} {time(-9000 * 60)} to {time(-1)}.",
    f"{uncovered} {time(YEAR - 300)} to {time(9000 * 60)}.",
], lines[-4:]
