# Notes

## Open questions for the owner
None.

## Rules that must always hold
1. A cleared ship keeps the port's margin under its keel and below every bridge, from when its bow
   enters a stretch until its stern leaves it.
2. A cleared ship never meets more current than a stretch allows, and never has too few tugs.
3. A passage that runs beyond the tide, current or squat tables is never cleared or offered.
4. Rounding never works in the ship's favor.
5. Every departure time that's offered would be cleared, and none that would be is left out. The
   deepest draft's list leaves out just its windows that are too short.
6. No keel or bridge clearance in the report's table is tighter than the one reported as the tightest.
7. A figure given as unknown is never taken for no limit.
8. A limit is reported broken only if it would stay broken whatever the missing tables said.
9. A draft is offered for a departure only if `--draft` would clear it then. No draft that would
   pass at the judged departure is left out, and no deeper draft has a long enough window.
10. Changing the draft never changes the height from keel to masthead, and never lessens the squat
    that the ship's tables give.
11. No draft outside the ship's loading is ever cleared or offered.
12. A ship that's cleared with a cut keeps its margins however much of the cut comes: under the keel
    if all of it does, and below every bridge if none does.
13. No ship is cleared on an input with one of these slips, even in a table that no stretch uses:
    - a tide or current that changes, with a `max_gap_minutes` over 60
    - a tide reading above 2000 cm or below -2000 cm
    - an `under_keel_percent` above 0 and below 1
14. The departures of a search that are said to lack data are exactly those at which some stretch's
    tide or current table doesn't cover the ship's time there, whether or not a limit is also broken.
    Squat tables, drafts and cuts play no part.

## Other rules
- Tides run straight between readings. Readings more than an hour apart count as missing data,
  unless the table allows a longer gap, which only one whose readings all have the same value may.
- Planned speeds are over the ground, so the current changes how far the hull sinks, and not when
  the ship arrives. The ship is already down to a stretch's speed as its bow enters.
- Bridge heights are measured from chart datum, like depths and tides, and not from high water.
- A stretch's lowest tide is paired with its greatest squat, even if they come minutes apart.
- A stretch's water speed is a worst case: the most that any of the ship's speeds there would make in
  any current that it meets there, even if they come minutes apart. So a safe passage can be refused.
- A stretch's own margins replace the channel's, even if they're smaller.
- Tugs are a count. They don't lift a current limit, and their power isn't considered.
- Departures are whole minutes, and a window says nothing about the seconds between its minutes.
- A plan covers the whole channel, in either direction. At departure the bow is at the start of the
  first stretch, and the passage ends when the stern leaves the last. Water outside isn't judged.
- Past the last stretch, the ship holds its last speed.
- Entry times are rounded down to the second, and exit times up. Each stretch's time is first
  rounded outward to the millisecond, so a time very near a whole second can move a second further.
- A squat table with no row for 0 knots starts from no squat at rest.
- A limit that's met exactly is kept. A bridge counts along the whole of its stretch, and squat is
  never credited to the clearance below it.
- Squat is the most that the table gives at any speed up to the greatest through the water.
- A tide or current table only has to cover the time that the ship is in a stretch that uses it.
- A refusal says "a limit is broken" if any stretch is shown to break one, and otherwise "data is
  missing", which doesn't promise that more data would clear the passage.
- A stretch's reasons come in this order: keel, bridge, current, tugs, and then each table that
  falls short: tide, current, squat. The squat table is only blamed when the current is known.
- The tightest point is the keel or bridge clearance in the table with the fewest centimeters to
  spare over its margin. Ties go to the stretch sailed first, then the keel, then the earliest
  reading or end of the ship's stay. If any table falls short, it's labeled "Tightest point that
  could be measured", and with no clearance in the table it's "unknown".
- A loading has to enclose `draft_cm`, and keep the air draft and every squat row in range at both
  ends. That goes for a squat table that no stretch uses, too.
- `--draft` names the draft in the report's first line even if it's the ship's own.
- A cut is never credited to the clearance below a bridge, since it may not come.
- A second cut on the same passage takes the place of the first. They don't add up.
- A window's length is its last minute less its first, counting only the part inside the search.
- The command's message for a mistake inside a table or a plan's stretch names it, up to its first
  100 bytes. A stray field there is named too.
