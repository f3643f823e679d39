#!/usr/bin/env python3
"""Searches a year of six-minute readings for departures along a channel of 50 stretches."""
from long_channel import DAY, YEAR, report, time

SURGE = 180 * DAY  # the one reading at which the water is too low

lines = report(
    margins={"under_keel_cm": 100, "under_keel_percent": 0, "overhead_cm": 0},
    stretch_at=lambda n: {"depth_cm": 1200},
    tide_at=lambda minute: -1 if minute == SURGE else 0,
    ship={"air_draft_cm": 4000, "squat": {"s": [{"knots": 10, "squat_cm": 100}]}},
    departure=0,
    options=["--hours", "9000"],
)

# The passage takes 301 minutes with nothing to spare, and the surge is felt 6 minutes either way.
assert lines[-5].endswith("these would pass:"), lines[-5:]
uncovered = "The tide or current tables don't cover the departures from"
assert lines[-4:] == [
    f"  {time(0)} to {time(SURGE - 6 - 301)}",
    f"  {time(SURGE + 6)} to {time(YEAR - 301)}",
    f"{uncovered} {time(-9000 * 60)} to {time(-1)}.",
    f"{uncovered} {time(YEAR - 300)} to {time(9000 * 60)}.",
], lines[-4:]
