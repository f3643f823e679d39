#!/usr/bin/env python3
"""Finds the deepest draft in a year of six-minute readings over 50 stretches, within a minute.

It's the slowest case: the widest loading and the longest window, some draft passes at every minute,
and each stretch is shallower than the last, so each has to be searched.
"""
import resource

from long_channel import DAY, report, time

SPRING = 180 * DAY  # the start of the two days that have the most water

lines = report(
    margins={"under_keel_cm": 100, "under_keel_percent": 10, "overhead_cm": 0},
    stretch_at=lambda n: {"depth_cm": 968_000 - 10_000 * n, "bridge_height_cm": 1_000_000},
    tide_at=lambda minute: 2000 if SPRING <= minute <= SPRING + 2 * DAY else minute * 37 % 1000,
    ship={
        "air_draft_cm": 999_001,
        "squat": {"s": [{"knots": knots, "squat_cm": knots * knots} for knots in range(1, 21)]},
        "loading": {"lightest_cm": 1, "deepest_cm": 1_000_000},
    },
    departure=SPRING,
    options=["--hours", "9000", "--draft", "300000", "--deepest", "--window", "1440"],
)

# The last stretch has 480,000 cm of water at the springs. Squat and the margin each take a tenth of
# the draft. The ship is in that stretch from 294 to 301 minutes after it departs.
assert "At this departure, drafts from 2001 to 400000 cm would pass." in lines, lines[-5:]
assert lines[-2:] == [
    "The deepest draft with a window of at least 1440 min is 400000 cm:",
    f"  {time(SPRING - 294)} to {time(SPRING + 2 * DAY - 301)}",
], lines[-2:]

# Processor time, so that other work on the machine doesn't count.
seconds = resource.getrusage(resource.RUSAGE_CHILDREN).ru_utime
assert seconds < 60, seconds
