# Harbor Passage Clearance

Judges a ship's planned passage against depth, bridge height, current limits and tug requirements,
for all the time that it's in each stretch of a channel. It gives a verdict, the tightest point and
the departure times that would pass. It's a library, with a small command that drives it.
[NOTES.md](NOTES.md) lists the rules that a port should check before relying on it.

## The command

Build it with `stet release`, and then:

    out/passage example/channel.json example/forecast.json example/ship.json example/plan.json

```
CLEARED: Northern Star, inbound, departing 2027-01-08T14:00:00+01:00
Tightest point: High Bridge, 223 cm below the bridge at 14:42:07, 23 cm to spare

             bow       stern      lowest  water  squat    keel cm  bridge cm  current kn       tugs
stretch      enters    leaves    tide cm     kn     cm  has/needs  has/needs   has/limit  has/needs
Outer Bar    14:00:00  14:23:00      398  10.03     71    362/202          -      1.40/-        0/0
Narrows      14:21:47  14:38:22      412   7.31     79    338/135          -   1.01/2.00        0/0
High Bridge  14:36:46  14:42:07      422   5.38     46    431/135    223/200      0.73/-        2/0
Basin        14:38:56  14:55:05      423   3.00     17    361/135          -      0.00/-        2/2

Of the departures from 2027-01-08T02:00:00+01:00 to 2027-01-09T02:00:00+01:00, these would pass:
  2027-01-08T13:30:00+01:00 to 2027-01-08T16:08:00+01:00
The tide or current tables don't cover the departures from 2027-01-08T02:00:00+01:00 to 2027-01-08T07:59:00+01:00.
The tide or current tables don't cover the departures from 2027-01-08T21:05:00+01:00 to 2027-01-09T02:00:00+01:00.
```

`--depart 2027-01-08T12:00:00+01:00` judges another departure, and `--hours 48` looks that far either
side of it for ones that would pass (12 by default). The exit code is 0 if the passage is cleared, 1
if it isn't, 2 for bad input, and 3 if the report couldn't be written. **Help also exits with 0,** even
after the four files, so a script that's given `-h` in place of `--hours` mustn't take that for a
clearance. A cleared ship's report begins with `CLEARED`.

The last lines give each unbroken run of the search's departures at which some stretch's tide or
current table doesn't cover the ship's time there, whether or not a limit is also broken. More data
might open a window in those, or allow a deeper draft. Squat tables, drafts and cuts play no part in
them, and they never change the exit code.

### At another draft

Give the ship a loading, such as `"loading": {"lightest_cm": 1100, "deepest_cm": 1550}`. Then
`--draft 1300` judges it at that draft, which has to be within the loading. Don't just edit
`draft_cm`, since a lighter ship's mast stands higher. At another draft:

- The air draft falls by as much as the draft grows, and rises by as much as it shrinks.
- Percentage margins and tug rules follow the new draft. The planned speeds and tugs stay.
- Deeper than `draft_cm`, each squat row grows in proportion to the draft, rounded up to a whole
  centimeter. Lighter, the rows stay as given.

**This squat is an estimate, and trim isn't considered.**

### How deep the ship may load

`--deepest` adds two answers to the report. Both consider every whole centimeter of the loading, and
neither depends on `--draft` or changes the exit code. With the loading above:

```
At this departure, drafts from 1322 to 1478 cm would pass.
  At 1321 cm, High Bridge: 199 cm below the bridge at 14:42:07, 1 cm short
  At 1479 cm, Outer Bar: 221 cm under the keel at 14:00:00, 1 cm short
The deepest draft with a window of at least 30 min is 1487 cm:
  2027-01-08T14:36:00+01:00 to 2027-01-08T15:07:00+01:00
```

The second is about the departures that `--hours` searches, and lists each window that's long
enough. `--window 120` says how many minutes that is, from 0 to 1440 (30 by default). Those windows
are for that draft only. A lighter ship may not fit under a bridge in them, so check it with `--draft`.

`--draft` or `--deepest` for a ship with no loading is bad input, as is `--window` without `--deepest`.

### Allowing for a tide cut

High pressure or an offshore wind can hold the water below its prediction. `--cut CM` allows for the
tide being up to that much lower than its tables say, at every gauge and at any time. It's a whole
number from 0 to 500, and anything else is bad input. With `--cut 30`, the example begins:

```
CLEARED: Northern Star, inbound, departing 2027-01-08T14:00:00+01:00, allowing for a tide cut of 30 cm
Tightest point: High Bridge, 223 cm below the bridge at 14:42:07, 23 cm to spare

             bow       stern      lowest  water  squat    keel cm  bridge cm  current kn       tugs
stretch      enters    leaves    tide cm     kn     cm  has/needs  has/needs   has/limit  has/needs
Outer Bar    14:00:00  14:23:00      368  10.03     71    332/202          -      1.40/-        0/0
```

The whole cut comes off each stretch's lowest tide, which may then be negative, and so off its keel
figures. **A bridge's clearance stays as it is, since the cut may not come.** So don't lower the tide
readings by hand, which would flatter a bridge. Times, currents, squat, tugs and margins stay too.

The verdict, reasons, tightest point, windows and exit code all allow for the cut, as do `--draft` and
both of `--deepest`'s answers. With the loading above, 30 cm of cut takes the deepest draft from 1487
to 1462 cm.

### When a table falls short

A table that covers only part of the ship's stay in a stretch counts as missing, and the passage is
refused. The stretch is still held to every limit that its other tables can judge. The report shows
each figure that's known and `?` for the rest, and a stretch with no bridge always has `-` there.

| Figure | Needs | Without that |
|-|-|-|
| Lowest tide, bridge | The tide | Not judged |
| Water speed, current | The current | Not judged |
| Tugs | The current | The rules that name no current apply, and the reason begins "at least" |
| Squat | The current and the squat table | See the keel |
| Keel | All three | With the tide known, it's broken if it's short "even without squat". That figure flatters the ship, so it's never in the table or the tightest point |

## The inputs

Each is a JSON file like those in [example/](example). Heights are whole centimeters, meters and
knots have up to two decimal places, and times are RFC 3339, with an offset. A field that's misspelled
or too precise is refused. So is `null` anywhere, and a `draft_cm` or `air_draft_cm` of 0, since exports
write those for "unknown". The fields marked ? may be left out.

| File | Fields |
|-|-|
| Channel | `margins`, and `stretches` in order from the sea to the berth |
| - margins | `under_keel_cm` and `under_keel_percent` of the draft, of which the greater applies; `overhead_cm` |
| - a stretch | `name`, `length_m`, `depth_cm` below chart datum, `bridge_height_cm`? above it, the names of its `tide`, `current` and `squat` tables, `margins`? of its own, `max_current_knots`?, `tug_rules`? |
| - a tug rule | `tugs`, needed when all of `length_over_m`?, `draft_over_cm`? and `current_over_knots`? are exceeded. The most demanding rule wins |
| Forecast | `tides` and `currents`, each a set of named tables |
| - a table | `readings` in order, each a `time` with a `height_cm` above chart datum or `knots` (positive toward the berth); `max_gap_minutes`? between readings (60) |
| Ship | `name`, `length_m`, `draft_cm`, `air_draft_cm`, named `squat` tables, whose rows give `squat_cm` at `knots` through the water, and `loading`? |
| - a loading | `lightest_cm` and `deepest_cm`: the drafts that the ship can float at, both included |
| Plan | `departure`, `direction` (`inbound` or `outbound`), and `stretches`, which gives for each name the `knots` over the ground and `tugs`? (0) |

Three slips that could clear an unsafe ship are bad input, even in a table that no stretch uses:

- A `max_gap_minutes` over 60, unless all of the table's readings have the same value, as in still
  water. So a table of only high and low waters won't do.
- A tide reading above 2000 cm or below -2000 cm, such as a gauge's 9999 for "no reading".
- An `under_keel_percent` above 0 and below 1. Write 15 for 15%, and not 0.15.

**Lesser slips are still believed,** such as a tide of 999, a squat of 0 or currents without their
signs. Any of those can clear an unsafe ship, so check the inputs.

**Give tide and current readings every six minutes.** Both are taken to run straight between readings,
and the real ones curve. Hourly readings can overstate the water by about 1.6% of the tide's range,
which is 13 cm on an 8 m tide. Near high water they understate it by as much, which flatters a bridge.
They also miss a current's peak, so that one of 2.06 knots can read as 1.99.

**Plan each stretch at a speed that the ship is already down to as its bow enters.** A ship that
carries more speed in sinks further than reported. In the example's Narrows, the squat is 79 cm at the
planned 8 knots, and 150 cm at the Outer Bar's 11.

## The library

[harbor.stet](harbor.stet) lists what it offers. It uses no files or clock. Add it to your own project
with `stet add DIR port/harbor`, where DIR is this folder, and then:

```stet
import port/harbor { Judgment, Passage, Window }

// Takes the four inputs as JSON text. Returns the verdict and the tightest point, and the
// departures in the next day that would pass.
pub fn assess(channel: [u8], tables: [u8], ship: [u8], plan: [u8]) -> (Judgment, List<Window>) {
  planned = harbor.read_plan(plan)
  passage = Passage.new(
    harbor.read_channel(channel),
    harbor.read_forecast(tables),
    harbor.read_ship(ship),
    planned,
  )
  departure = planned.departure.seconds
  judgment = harbor.judge(passage, departure)
  (judgment, harbor.departure_windows(passage, departure, departure + 24 * 3600))
}
```

Always read the inputs with those four functions. The command does, so they refuse just what it
refuses, with a `json.Error` that says where and why. Its `path` and `public_message()` name the table,
where its usual text has `*`. `Passage.new` then fails with a `Mismatch` if the inputs' names don't
agree.

A `Judgment` has a `Finding` for each stretch, with the same figures and reasons as the report. Ask it
`breaks(limit)` and `lacks(table)`. A limit that isn't broken may just be unknown, so only the verdict
or `is_clear()` says that the ship is safe.

A departure that's in no window may just lack data:

```stet
// Says which departures in the next day the tide or current tables don't cover, as the command does.
pub fn missing_data(passage: Passage, departure: harbor.Instant) -> Text {
  runs = harbor.uncovered_departures(passage, departure.seconds, departure.seconds + 24 * 3600)
  harbor.uncovered_text(runs, departure)
}
```

A `Passage` can't be changed. To try another ship or plan, make a new one. For another draft:

```stet
// Judges the ship at another draft.
pub fn judge_at(passage: Passage, draft_cm: Int, departure: harbor.Seconds) -> Judgment {
  harbor.judge(passage.at_draft(draft_cm), departure)
}

// Returns the drafts that would pass at this departure, and the deepest that has a window of 30
// minutes in the next day. Each is none if no draft will do.
pub fn how_deep(passage: Passage, departure: harbor.Seconds) -> (harbor.Drafts?, harbor.Deepest?) {
  (
    harbor.passing_drafts(passage, departure),
    harbor.deepest_draft(passage, departure, departure + 24 * 3600, 30),
  )
}
```

`drafts_text` and `deepest_text` put those two answers into words. All five calls fail with a
`DraftError` if the ship has no loading, as `at_draft` does for a draft outside it. Always make them
on the original passage. The one from `at_draft` has no loading, so that one estimate of squat is never
built on another.

To allow for a cut:

```stet
// Judges the ship at another draft, with a tide that may be up to `cut_cm` lower than predicted.
pub fn judge_with_cut(
  passage: Passage,
  cut_cm: harbor.Cut,
  draft_cm: Int,
  departure: harbor.Seconds,
) -> Judgment {
  harbor.judge(passage.with_cut(cut_cm).at_draft(draft_cm), departure)
}
```

Leave out `at_draft` for the ship's own draft, or call the two in either order. Every answer and text
for the passage from `with_cut` allows for the cut, so give that passage to the `_text` functions too.
A `Cut` is 0 to 500, and any other number panics, so test one from outside with `harbor.Cut.of(n)`.

## What's proved, and what's only tested

The proofs run from the four inputs, once they've been read, to what `judge`, `departure_windows`,
`uncovered_departures`, `passing_drafts` and `deepest_draft` return. They take the inputs to be true,
and assume that:

- Tides, currents and squat run straight between their tables' readings. Real tides and currents
  curve, so a ship can meet worse than hourly readings show.
- The ship is at a stretch's planned speed from the moment that its bow enters.
- Its squat at another draft is as estimated.

A stretch's margins are its own if it has any, even if they're smaller than the channel's.

**Proved of the ship's safety, with no rounding** ([src/guarantees.stet](src/guarantees.stet)). At
every instant from when the bow enters a stretch until the stern leaves it:

- If the passage is cleared, the tide, current and squat tables all cover that instant and the ship's
  speed. The keel and mast have the stretch's margins, the current is within its limit and there are
  enough tugs. That also holds of a ship that's cleared at another draft, with its figures there.
- Cleared or not, and whichever tables fall short, the ship has at least the keel and bridge
  clearances that are given for that stretch, and meets no more than the current that's given. The
  keel "even without squat" isn't one of those clearances.

**Proved of the verdict and the figures.** These are about each stretch's *worst case*, which combines
things that may come minutes apart. Its water speed is the most that any of the ship's speeds there
would make in any current that it meets there. The greatest squat up to that speed is then paired with
the lowest tide. **So a safe passage can be refused,** for its keel or as "beyond the squat table".

- `Passage.new` accepts the inputs just when their names agree. Each stretch then gets its own tables,
  margins and tugs, in sailing order ([src/inputs.stet](src/inputs.stet)).
- A stretch's times run from bow in to stern out. Rounding widens each end by less than a second,
  plus a millisecond for each stretch and one more. Its least and greatest speeds over the ground are
  the true ones ([src/motion.stet](src/motion.stet)).
- A passage is cleared if, and only if, the tables cover each stretch's worst case and the ship keeps
  every limit in it ([src/safety.stet](src/safety.stet)).
- A stretch is said to break a limit just when the tables that cover it show so, and to lack a table
  just when that one falls short. The squat table is only blamed if the current is known.
- The verdict is "a limit is broken" just when some stretch breaks one. Any other refusal is "data is
  missing".
- A stretch that breaks a limit would still break it, whatever tables took the place of those that
  it lacks ([src/limits.stet](src/limits.stet)).
- A stretch's tide, water speed, squat, current and clearances are each given just when the tables
  that they need reach far enough. Each is the worst case's, rounded toward caution to a centimeter
  or a hundredth of a knot ([src/figures.stet](src/figures.stet)).
- The tugs needed are the most demanded by any rule that applies. Without the current, only the rules
  that name no current count.
- The time given for a clearance is one at which the tide is at its worst, to the centimeter.
- The tightest point is the keel or bridge clearance in the report's table with the least to spare.
  Ties go to the stretch sailed first, and then to the keel.
- The windows hold just those whole minutes of the search that would be cleared.
- The runs that lack data hold just those whole minutes of the search at which a judgment lacks some
  stretch's tide or current table. They're in order, no two could be joined, and none of their minutes
  is in a window. They're the same at any draft and with any cut ([src/coverage.stet](src/coverage.stet)).

**Proved of other drafts** ([src/loading.stet](src/loading.stet)):

- `at_draft` accepts just the drafts in the ship's loading. The height from keel to masthead stays the
  same, and each squat row follows [the rule above](#at-another-draft) and never shrinks. Each stretch
  keeps its times, tide, current, rules and planned tugs.
- The drafts offered for a departure are just those in the loading that would be cleared then.
- The deepest draft is in the loading and has a long enough window in the search, and no deeper draft
  in the loading has one. If none is given, no draft has one. The windows given are just that draft's
  long enough ones, in order, and every minute of them would be cleared at that draft.

**Proved of a cut:**

- A ship that's cleared with a cut, at its own draft or another, keeps every limit at every instant
  however much of the cut has come then. So the keel has its margin if all of it comes, and the
  mast if none does ([src/guarantees.stet](src/guarantees.stet)).
- The whole cut comes off each stretch's lowest tide and both keel figures, and no other figure
  changes. A limit that's broken without a cut is broken with it ([src/limits.stet](src/limits.stet)).
- All that's proved above of the verdict, the figures and other drafts also holds with a cut. The
  worst case then has the whole cut taken off its lowest tide.

**Only tested:**

- Reading the inputs and the options, including that a `null`, a misspelled field or a loading that
  doesn't fit the ship is refused, that inputs just short of the three slips are accepted, and that a
  message names the table.
- That the command judges the departure, draft and cut that it was given, and searches the right span.
- That both of `--deepest`'s answers allow for `--cut` and ignore `--draft`, and the reasons that it
  lists for the draft beyond each end.
- That harbor.stet passes a caller's arguments on unchanged.
- That a search skips the holes in a table quickly, and so does finding the runs that lack data.
- Putting the results into words, including the order of the reasons, the `?` cells, times of day
  and the exit code.
- Which name a refused set of inputs is blamed on, and which time is given for a clearance when the
  tide is equally bad at several.
- That the code doesn't panic, since the proofs only cover calls that return. It's tried on the
  largest and smallest inputs.

**Checked at run time:** numbers' ranges, the order of tables and the three slips, as the inputs are
read or built. It's proved that no inputs that pass those checks have one of the slips, in any table
or margins ([src/guarantees.stet](src/guarantees.stet)).

Tests also compare verdicts, reasons, tightest margins, windows and the runs that lack data with a model
that sails random harbors a second at a time, and compare both answers on drafts with trying every draft
in turn, each with and without a cut.
Searching a year of six-minute readings over 50 stretches takes about five seconds. With `--deepest`,
the widest loading and the longest window, it takes about 25.
