# Notes

## Rules that must always hold
1. A cleared ship keeps every limit of a stretch, from when its bow enters until its stern leaves. It
   has the port's margins under its keel and below any bridge, meets no more current than is allowed,
   and has enough tugs. With a cut, that holds however much of the cut comes, from none to all of it.
2. A passage that goes beyond the tide, current or squat tables is never cleared or offered, and a
   figure that's unknown is never taken for no limit.
3. A limit is reported broken only if it would stay broken whatever the missing tables said.
4. Rounding never works in the ship's favor.
5. No keel or bridge clearance in the report's table is tighter than the one reported as the tightest.
6. Every departure time that's offered would be cleared, and none that would be is left out. The
   deepest draft's list leaves out just its windows that are too short.
7. The departures of a search that are said to lack data are exactly those at which some stretch's
   tide or current table doesn't cover the ship's time there, whether or not a limit is also broken.
   Squat tables, drafts and cuts play no part.
8. No draft outside the ship's loading is ever cleared or offered. Of those within it, a departure is
   offered just the ones that `--draft` would clear then, and none deeper than the deepest draft has a
   long enough window.
9. Changing the draft never changes the height from keel to masthead, and never lessens the squat
   that the ship's tables give.
10. No ship is cleared on an input with one of these slips, even in a table that no stretch uses:
    - a tide or current that changes, with a `max_gap_minutes` over 60
    - a tide reading above 2000 cm or below -2000 cm
    - an `under_keel_percent` above 0 and below 1

## Other rules
- A plan covers the whole channel, in either direction. At departure the bow is at the start of the
  first stretch, and the passage ends when the stern leaves the last. Until then the ship holds its
  last speed. Water outside the channel isn't judged.
- The current changes how far the hull sinks, and not when the ship arrives.
- Readings further apart than a table's `max_gap_minutes` count as missing data between them.
- A tide or current table only has to cover the time that the ship is in a stretch that uses it.
- Entry times are rounded down to the second, and exit times up. Each stretch's time is first
  rounded outward to the millisecond, so a time very near a whole second can move a second further.
- A squat table with no row for 0 knots starts from no squat at rest.
- A limit that's met exactly is kept.
- A bridge counts along the whole of its stretch, and squat is never credited to the clearance below it.
- Tugs are a count. They don't lift a current limit, and their power isn't considered.
- "Data is missing" doesn't promise that more data would clear the passage.
- A stretch's reasons come in this order: keel, bridge, current, tugs, and then each table that
  falls short: tide, current, squat.
- If the tide is equally bad at several times, a clearance is given for the earliest reading or end
  of the ship's stay.
- If any table falls short, the tightest point is labeled "Tightest point that could be measured".
  With no clearance in the report's table, it's "unknown".
- A window says nothing about the seconds between its minutes. Its length is its last minute less its
  first, counting only the part inside the search.
- A loading has to enclose `draft_cm`, and keep the air draft and every squat row in range at both
  ends. That goes for a squat table that no stretch uses, too.
- `--draft` names the draft in the report's first line even if it's the ship's own.
- A second cut on the same passage takes the place of the first. They don't add up.
- The command's message for a mistake inside a table or a plan's stretch names it, up to its first
  100 bytes. A stray field there is named too.
