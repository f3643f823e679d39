"""Runs the built program on a year of six-minute readings over 50 stretches, for the scripts here.

Each stretch is a nautical mile of still water. The ship is a sixth of a mile long, draws 1000 cm and
sails at 10 knots. Times are minutes since the year began.
"""
import json
import os
import subprocess
import tempfile
from datetime import datetime, timedelta

DAY = 24 * 60
YEAR = 365 * DAY


def time(minute):
    return (datetime(2027, 1, 1) + timedelta(minutes=minute)).isoformat() + "Z"


def table(field, value_at):
    return {"readings": [{"time": time(m), field: value_at(m)} for m in range(0, YEAR + 1, 6)]}


def report(margins, stretch_at, tide_at, ship, departure, options):
    """Returns the lines of the report, which has to clear the ship.

    `stretch_at(n)` and `ship` give the fields that aren't set here. The squat table is named "s".
    """
    names = [f"mile {n}" for n in range(50)]
    mile = {"length_m": 1852, "tide": "t", "current": "c", "squat": "s"}
    inputs = {
        "channel.json": {
            "margins": margins,
            "stretches": [{"name": name, **mile, **stretch_at(n)} for n, name in enumerate(names)],
        },
        "forecast.json": {
            "tides": {"t": table("height_cm", tide_at)},
            "currents": {"c": table("knots", lambda minute: 0)},
        },
        "ship.json": {"name": "Petrel", "length_m": 308.66, "draft_cm": 1000, **ship},
        "plan.json": {
            "departure": time(departure), "direction": "inbound",
            "stretches": {name: {"knots": 10} for name in names},
        },
    }
    with tempfile.TemporaryDirectory() as folder:
        for name, contents in inputs.items():
            with open(os.path.join(folder, name), "w") as file:
                json.dump(contents, file)

        command = [os.environ["PROGRAM"], *inputs, *options]
        done = subprocess.run(command, cwd=folder, check=True, capture_output=True, text=True)

    return done.stdout.splitlines()
