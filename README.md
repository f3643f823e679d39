# Harbor Passage Clearance

This program tells a harbor controller whether a ship can safely make a planned passage through a
channel. It follows the ship through each stretch of the channel. For all the time that the ship is
there, it checks the water under the keel, the room below any bridge, the current and the number of
tugs. It gives a verdict, the tightest point and the departure times that would pass.

It's a library, with a small command that drives it. Before you rely on it, read
[the warnings about inputs](#what-can-clear-an-unsafe-ship) and
[what's proved](#whats-proved-and-whats-only-tested). [NOTES.md](NOTES.md) has the finer rules.

## Judging a passage

Build the command with `stet release`. Then give it four files, which describe the channel, the
forecast of tides and currents, the ship and its plan. Every example here runs from this folder.

```sh
out/passage example/channel.json example/forecast.json example/ship.json example/plan.json
```

```text
CLEARED: Northern Star, inbound, departing 2027-01-08T14:00:00+01:00
Tightest point: High Bridge, 223 cm below the bridge at 14:42:07, 23 cm to spare

             bow       stern      lowest  water  squat    keel cm  bridge cm  current kn       tugs
stretch      enters    leaves    tide cm     kn     cm  has/needs  has/needs   has/limit  has/needs
Outer Bar    14:00:00  14:23:00      398  10.03     71    362/202          -      1.40/-        0/0
Narrows      14:21:47  14:38:22      412   7.31     79    338/135          -   1.01/2.00        0/0
High Bridge  14:36:46  14:42:07      422   5.38     46    431/135    223/200      0.73/-        2/0
Basin        14:38:56  14:55:05      423   3.00     17    361/135          -      0.00/-        2/2

Of the departures from 2027-01-08T02:00:00+01:00 to 2027-01-09T02:00:00+01:00, these would pass:
  2027-01-08T13:30:00+01:00 to 2027-01-08T16:08:00+01:00
The tide or current tables don't cover the departures from 2027-01-08T02:00:00+01:00 to 2027-01-08T07:59:00+01:00.
The tide or current tables don't cover the departures from 2027-01-08T21:05:00+01:00 to 2027-01-09T02:00:00+01:00.
```

The first line is the verdict. A refusal begins `NOT CLEARED`, and its reasons follow. It says "a
limit is broken" if any stretch is shown to break one, and otherwise "data is missing". The tightest
point is the keel or bridge clearance in the table that has the least to spare over the port's margin.
Ties go to the stretch that's sailed first, and then to the keel.

The table has a row for each stretch. The tide is measured from *chart datum*, the fixed level near
the lowest low water from which a chart gives its depths. "Water kn" is the ship's speed through the
water, in knots. *Squat* is how far a moving hull sinks below its level at rest, and it grows with
that speed. The keel and bridge columns give the clearance that the ship has and the margin it needs.

Each row is a worst case, which combines things that may come minutes apart. Its water speed is the
most that any of the ship's speeds there would make in any current that it meets there. The greatest
squat up to that speed is then paired with the lowest tide. **So a safe passage can be refused,** for
its keel or as "beyond the squat table".

Below the table are the *windows*, the ranges of whole minutes at which a departure would be cleared.
The last lines give the departures at which some stretch's tide or current table doesn't cover the
ship's time there. More data might open a window in those, or allow a deeper draft. Those lines never
change the exit code.

| Option | What it does |
|-|-|
| `--depart TIME` | Judges another departure, such as `2027-01-08T12:00:00+01:00`. The report's times are in the departure's offset. |
| `--hours N` | Looks for windows this many hours either side of the departure. The default is 12. |
| `--draft CM` | Judges the ship [at another draft](#at-another-draft). |
| `--deepest`, `--window MINUTES` | Says [how deep the ship may load](#how-deep-the-ship-may-load). |
| `--cut CM` | Allows for [a tide that's lower than predicted](#allowing-for-a-tide-cut). |

**If an option is repeated, the last one counts.** So `--cut 200 --cut 10` allows for only 10 cm.

The exit code is 0 if the passage is cleared, 1 if it isn't, 2 for bad input, and 3 if the report
couldn't be written. **Help also exits with 0,** even after the four files, so a script that's given
`-h` in place of `--hours` mustn't take that for a clearance. A cleared ship's report begins with
`CLEARED`.

### At another draft

A ship's *draft* is how far its keel is below the waterline, and its *air draft* is how far its highest
point is above it. **Don't just edit `draft_cm` to try another draft,** since a lighter ship's mast
stands higher. Give the ship a *loading*, which is the range of drafts that it can float at, and use
`--draft` with one of those. [example/ship-with-loading.json](example/ship-with-loading.json) is the
same ship with a loading from 1100 to 1550 cm.

```sh
out/passage example/channel.json example/forecast.json example/ship-with-loading.json example/plan.json --draft 1300
```

The report begins:

```text
NOT CLEARED (a limit is broken): Northern Star at 1300 cm draft, inbound, departing 2027-01-08T14:00:00+01:00
  High Bridge: 178 cm below the bridge at 14:42:07, 22 cm short
```

The air draft falls by as much as the draft grows, and rises by as much as it shrinks. Percentage
margins and tug rules follow the new draft, while the planned speeds and tugs stay. Deeper than
`draft_cm`, each squat row grows in proportion to the draft, rounded up to a whole centimeter. Lighter,
the rows stay as given. **This squat is an estimate, and trim (a tilt from bow to stern) isn't
considered.**

### How deep the ship may load

```sh
out/passage example/channel.json example/forecast.json example/ship-with-loading.json example/plan.json --deepest
```

This adds two answers to the end of the report:

```text
At this departure, drafts from 1322 to 1478 cm would pass.
  At 1321 cm, High Bridge: 199 cm below the bridge at 14:42:07, 1 cm short
  At 1479 cm, Outer Bar: 221 cm under the keel at 14:00:00, 1 cm short
The deepest draft with a window of at least 30 min is 1487 cm:
  2027-01-08T14:36:00+01:00 to 2027-01-08T15:07:00+01:00
```

Both consider every whole centimeter of the loading, and neither depends on `--draft` or changes the
exit code. The second is about the departures that `--hours` searches, and lists each window that's
long enough. `--window` says how many minutes that is, from 0 to 1440, and the default is 30. **Those
windows are for that draft only.** A lighter ship may not fit under a bridge in them, so check it with
`--draft`.

It's bad input to use `--draft` or `--deepest` for a ship with no loading, or `--window` without
`--deepest`.

### Allowing for a tide cut

High pressure or an offshore wind can hold the water below its prediction, which is called a *cut*.
`--cut` allows for the tide being up to that many centimeters lower than its tables say, at every gauge
and at any time. It takes a whole number from 0 to 500.

```sh
out/passage example/channel.json example/forecast.json example/ship.json example/plan.json --cut 30
```

The report begins:

```text
CLEARED: Northern Star, inbound, departing 2027-01-08T14:00:00+01:00, allowing for a tide cut of 30 cm
Tightest point: High Bridge, 223 cm below the bridge at 14:42:07, 23 cm to spare

             bow       stern      lowest  water  squat    keel cm  bridge cm  current kn       tugs
stretch      enters    leaves    tide cm     kn     cm  has/needs  has/needs   has/limit  has/needs
Outer Bar    14:00:00  14:23:00      368  10.03     71    332/202          -      1.40/-        0/0
```

The whole cut comes off each stretch's lowest tide, which may then be negative, and so off its keel
figures. No other figure changes. **A bridge's clearance stays as it is, since the cut may not come.**
So don't lower the tide readings by hand, which would flatter a bridge. The verdict, the reasons, the
tightest point, the windows and the exit code all allow for the cut, as do `--draft` and `--deepest`.

### When a table falls short

A table that covers only part of the ship's stay in a stretch counts as missing, and the passage is
refused. The stretch is still held to every limit that its other tables can judge. The report shows
each figure that's known and `?` for the rest, and a stretch with no bridge always has `-` there.

| Figure | What it needs | What happens without that |
|-|-|-|
| Lowest tide, bridge | The tide | They aren't judged. |
| Water speed, current | The current | They aren't judged, and the squat table isn't blamed. |
| Tugs | The current | The rules that name no current apply, and the reason begins "at least". |
| Squat | The current and the squat table | It's left out of the keel's figure, as below. |
| Keel | All three | With the tide known, the limit is broken if the keel is short "even without squat". That figure flatters the ship, so it's never in the table or the tightest point. |

## The inputs

Each input is a JSON file like those in [example/](example). Heights are whole centimeters, meters and
knots have up to two decimal places, and times are RFC 3339, with an offset. A field that's misspelled
or too precise is refused. So is `null` anywhere, and a `draft_cm` or `air_draft_cm` of 0, since exports
write those for "unknown". The fields marked ? may be left out.

| File | Fields |
|-|-|
| Channel | `margins`, and `stretches` in order from the sea to the berth |
| - margins | `under_keel_cm` and `under_keel_percent` of the draft, of which the greater applies; `overhead_cm` |
| - a stretch | `name`, `length_m`, `depth_cm` below chart datum, `bridge_height_cm`? above it, the names of its `tide`, `current` and `squat` tables, `margins`? of its own, `max_current_knots`?, `tug_rules`? |
| - a tug rule | `tugs`, needed when all of `length_over_m`?, `draft_over_cm`? and `current_over_knots`? are exceeded. The most demanding rule wins |
| Forecast | `tides` and `currents`, each a set of named tables |
| - a table | `readings` in order, each a `time` with a `height_cm` above chart datum or `knots` (positive toward the berth); `max_gap_minutes`? between readings (60) |
| Ship | `name`, `length_m`, `draft_cm`, `air_draft_cm`, named `squat` tables, whose rows give `squat_cm` at `knots` through the water, and `loading`? |
| - a loading | `lightest_cm` and `deepest_cm`: the drafts that the ship can float at, both included |
| Plan | `departure`, `direction` (`inbound` or `outbound`), and `stretches`, which gives for each name the `knots` over the ground and `tugs`? (0) |

### What can clear an unsafe ship

Three dangerous slips are refused as bad input, even in a table that no stretch uses:

- A `max_gap_minutes` over 60 is refused, unless all of the table's readings have the same value, as in
  still water. So a table of only high and low waters won't do.
- A tide reading above 2000 cm or below -2000 cm is refused, such as a gauge's 9999 for "no reading".
- An `under_keel_percent` above 0 and below 1 is refused. Write 15 for 15%, and not 0.15.

The program can't catch the rest, so check them yourself.

**Lesser slips are still believed,** such as a tide of 999, a squat of 0 or currents without their
signs. Any of those can clear an unsafe ship.

**A table whose readings are all equal is believed as still water,** even if they're really two high
waters with a low water between them. That can clear an unsafe ship.

**Give tide and current readings every six minutes.** Both are taken to run straight between readings,
and the real ones curve. Hourly readings can overstate the water by about 1.6% of the tide's range,
which is 13 cm on an 8 m tide. Near high water they understate it by as much, which flatters a bridge.
They also miss a current's peak, so that one of 2.06 knots can read as 1.99.

**Plan each stretch at a speed that the ship is already down to as its bow enters.** A ship that
carries more speed in sinks further than reported. In the example's Narrows, the squat is 79 cm at the
planned 8 knots, and 150 cm at the Outer Bar's 11.

**A stretch's own margins replace the channel's,** even if they're smaller.

**A bridge's height is measured from chart datum,** like depths and tides, and not from high water.

## The library

[harbor.stet](harbor.stet) lists what the library offers. It uses no files or clock. Add it to your own
project with `stet add DIR port/harbor`, where DIR is this folder, and then call it like this:

```stet
import port/harbor { Judgment, Passage, Window }

// Takes the four inputs as JSON text. Returns the verdict and the tightest point, and the
// departures in the next day that would pass.
pub fn assess(channel: [u8], tables: [u8], ship: [u8], plan: [u8]) -> (Judgment, List<Window>) {
  planned = harbor.read_plan(plan)
  passage = Passage.new(
    harbor.read_channel(channel),
    harbor.read_forecast(tables),
    harbor.read_ship(ship),
    planned,
  )
  departure = planned.departure.seconds
  judgment = harbor.judge(passage, departure)
  (judgment, harbor.departure_windows(passage, departure, departure + 24 * 3600))
}
```

**Always read the inputs with those four functions.** The command does, so they refuse just what it
refuses, with a `json.Error` that says where and why. That error's usual text has `*` for the name of a
table, and only the command's messages put the name there. A caller finds it in the error's `path` or
`public_message()`. `Passage.new` then fails with a `Mismatch` if the inputs' names don't agree.

A `Judgment` has a `Finding` for each stretch, with the same figures and reasons as the report. Ask it
`breaks(limit)` and `lacks(table)`. **A limit that isn't broken may just be unknown,** so only the
verdict or `is_clear()` says that the ship is safe.

A departure that's in no window may just lack data, and this finds out which do:

```stet
// Says which departures in the next day the tide or current tables don't cover, as the command does.
pub fn missing_data(passage: Passage, departure: harbor.Instant) -> Text {
  runs = harbor.uncovered_departures(passage, departure.seconds, departure.seconds + 24 * 3600)
  harbor.uncovered_text(runs, departure)
}
```

Each answer has a `_text` function like that one, which puts it into the command's words. **The `_text`
functions believe the answers that they're given, so each must get the passage that its answer came
from.** Otherwise a report could say that it allows for a cut that the judgment never had.

A `Passage` can't be changed, so make a new one to try another ship or plan. These try other drafts:

```stet
// Judges the ship at another draft.
pub fn judge_at(passage: Passage, draft_cm: Int, departure: harbor.Seconds) -> Judgment {
  harbor.judge(passage.at_draft(draft_cm), departure)
}

// Returns the drafts that would pass at this departure, and the deepest that has a window of 30
// minutes in the next day. Each is none if no draft will do.
pub fn how_deep(passage: Passage, departure: harbor.Seconds) -> (harbor.Drafts?, harbor.Deepest?) {
  (
    harbor.passing_drafts(passage, departure),
    harbor.deepest_draft(passage, departure, departure + 24 * 3600, 30),
  )
}
```

`drafts_text` and `deepest_text` put those two answers into words. All five calls fail with a
`DraftError` if the ship has no loading, as `at_draft` does for a draft outside it. **Never make them on
a passage from `at_draft`.** It has no loading, so that one estimate of squat is never built on another.

This allows for a cut:

```stet
// Judges the ship at another draft, with a tide that may be up to `cut_cm` lower than predicted.
pub fn judge_with_cut(
  passage: Passage,
  cut_cm: harbor.Cut,
  draft_cm: Int,
  departure: harbor.Seconds,
) -> Judgment {
  harbor.judge(passage.with_cut(cut_cm).at_draft(draft_cm), departure)
}
```

Leave out `at_draft` for the ship's own draft, or call the two in either order. Every answer for the
passage from `with_cut` allows for the cut, so give that passage to the `_text` functions too. **A `Cut`
is 0 to 500, and any other number panics,** so test one from outside with `harbor.Cut.of(n)`.

## What's proved, and what's only tested

**A controller can rely on this: a cleared ship keeps every limit, at every instant from when its bow
enters a stretch until its stern leaves it.** The tables cover that instant, the keel and the mast have
the stretch's margins, the current is within its limit, and there are enough tugs. That's proved with
no rounding, at the ship's own draft or another, and however much of any cut comes. To audit it, read
[src/guarantees.stet](src/guarantees.stet).

**The proof assumes** four things about the real world:

- The inputs are true.
- Tides, currents and squat run straight between their tables' readings. Real tides and currents
  curve, so a ship can meet worse than hourly readings show.
- The ship is at a stretch's planned speed from the moment that its bow enters.
- Its squat at another draft is as estimated.

The proofs go from the four inputs, once they've been read, to the library's answers. **These are also
proved,** with a cut or without, unless they say otherwise:

- Each stretch gets its own tables, margins and tugs ([src/inputs.stet](src/inputs.stet)). Its times
  are the true ones, widened by about a second at most, or a little more in a channel of very many
  stretches ([src/motion.stet](src/motion.stet)).
- A passage is cleared just when the tables cover each stretch's worst case and the ship keeps every
  limit in it. A refusal's reasons are true and complete, and more data couldn't mend a limit that's
  said to be broken ([src/safety.stet](src/safety.stet), [src/limits.stet](src/limits.stet)).
- The table's figures are the worst case's, rounded toward caution, and no clearance there has less to
  spare than the tightest point ([src/figures.stet](src/figures.stet)). At its own draft and with no
  cut, even a refused ship has at least those clearances, and meets no more than that current.
- The windows hold just the minutes of the search that would be cleared. The departures that are said to
  lack data are just those that lack a tide or a current ([src/coverage.stet](src/coverage.stet)).
- A ship at another draft follows [the rules above](#at-another-draft). The drafts that are offered are
  just those in the loading that would be cleared. The deepest draft has the windows that are listed,
  and no deeper one has a long enough window ([src/loading.stet](src/loading.stet)).
- A cut lowers the tide and the keel's figures by its whole amount, and changes no other figure.

Numbers' ranges, the order of tables and the three slips are **checked at run time,** as the inputs are
read or built. It's proved that no inputs that pass those checks have one of the slips.

**These are only tested:**

- The inputs and the options are read correctly. A `null`, a misspelled field or a loading that doesn't
  fit the ship is refused, inputs just short of the three slips are accepted, and each message names
  the right place.
- The command and harbor.stet pass on the departure, search, draft and cut that they were given.
  `--deepest` allows for `--cut`, ignores `--draft`, and lists the right reasons beyond each end.
- The answers are put into the right words, and the command gives the right exit code.
- Of several times at which the tide is equally bad, the report gives the first.
- The code doesn't panic, even on the largest and smallest inputs. The proofs only cover calls that
  return.
- A search skips the holes in a table quickly. Searching a year of six-minute readings over 50 stretches
  takes about five seconds, or about half a minute with `--deepest` at its slowest.

Tests also compare the answers with a slow model that sails random harbors a second at a time, and with
trying every draft in turn. To run the proofs and then the tests, use `stet prove --thorough` and
`stet test --thorough --scripts`.
