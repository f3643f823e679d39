# Harbor Passage Clearance

Judges a ship's planned passage against depth, bridge height, current limits and tug requirements,
for all the time that it's in each stretch of a channel. It gives a verdict, the tightest point and
the departure times that would pass. It's a library, with a small command that drives it.
[NOTES.md](NOTES.md) lists the choices that a port should check before relying on it.

## The command

Build it with `stet release`, and then:

    out/main example/channel.json example/forecast.json example/ship.json example/plan.json

```
CLEARED: Northern Star, inbound, departing 2027-01-08T14:00:00+01:00
Tightest point: High Bridge, 223 cm below the bridge at 14:42:07, 23 cm to spare

             bow       stern      lowest  water  squat    keel cm  bridge cm  current kn       tugs
stretch      enters    leaves    tide cm     kn     cm  has/needs  has/needs   has/limit  has/needs
Outer Bar    14:00:00  14:23:00      398  10.03     71    362/202          -      1.40/-        0/0
Narrows      14:21:47  14:38:22      412   7.31     79    338/135          -   1.01/2.00        0/0
High Bridge  14:36:46  14:42:07      422   5.38     46    431/135    223/200      0.73/-        2/0
Basin        14:38:56  14:55:05      423   3.00     17    361/135          -      0.00/-        2/2

Of the departures from 2027-01-08T02:00:00+01:00 to 2027-01-09T02:00:00+01:00, these would pass:
  2027-01-08T13:30:00+01:00 to 2027-01-08T16:08:00+01:00
```

`--depart 2027-01-08T12:00:00+01:00` judges another departure, and `--hours 48` looks that far either
side of it for ones that would pass (12 by default). The exit code is 0 if the passage is cleared, 1
if it isn't, 2 for bad input, and 3 if the report couldn't be written.

## The inputs

Each is a JSON file like those in [example/](example). Heights are whole centimeters, meters and
knots have up to two decimal places, and times are RFC 3339, with an offset. A field that's unknown
or too precise is refused. Those marked ? are optional.

| File | Fields |
|-|-|
| Channel | `margins`, and `stretches` in order from the sea to the berth |
| - margins | `under_keel_cm` and `under_keel_percent` of the draft, of which the greater applies; `overhead_cm` |
| - a stretch | `name`, `length_m`, `depth_cm` below chart datum, `bridge_height_cm`? above it, the names of its `tide`, `current` and `squat` tables, `margins`? of its own, `max_current_knots`?, `tug_rules`? |
| - a tug rule | `tugs`, needed when all of `length_over_m`?, `draft_over_cm`? and `current_over_knots`? are exceeded. The most demanding rule wins |
| Forecast | `tides` and `currents`, each a set of named tables |
| - a table | `readings` in order, each a `time` with a `height_cm` above chart datum or `knots` (positive toward the berth); `max_gap_minutes`? between readings (60) |
| Ship | `name`, `length_m`, `draft_cm`, `air_draft_cm`, and named `squat` tables, whose rows give `squat_cm` at `knots` through the water |
| Plan | `departure`, `direction` (`inbound` or `outbound`), and `stretches`, which gives for each name the `knots` over the ground and `tugs`? (0) |

## The library

It's all of src/ but main.stet, and uses no files or clock. From a module in src/:

```stet
import ./channel { Channel }
import ./forecast { Forecast }
import ./judgment { Judgment, judge }
import ./passage { Passage }
import ./plan { Plan }
import ./ship { Ship }
import ./windows { Window, departure_windows }

// Returns the verdict and the tightest point, and the departures in the next day that would pass.
pub fn assess(channel: Channel, tables: Forecast, ship: Ship, plan: Plan) -> (Judgment, List<Window>) {
  passage = Passage.new(channel, tables, ship, plan)  // This fails if their names don't match.
  departure = plan.departure.seconds
  (judge(passage, departure), departure_windows(passage, departure, departure + 24 * 3600))
}
```

## What's proved, and what's only tested

The proofs start from a `Passage`, which holds each stretch's tables and the ship's times and speeds
there. [src/safety.stet](src/safety.stet) says what safe means. Whenever the library answers:

- A passage is cleared if, and only if, in every stretch and at every second of those times, the
  tables cover it, the keel and mast have the port's margins, the current is within its limit and
  there are enough tugs. The keel is judged with the ship's greatest squat in that stretch.
- That holds for the exact values between readings, so rounding a tide, a current, a squat or a
  percentage never favors the ship.
- Whatever the margins, a cleared ship's keel is never below the bottom, nor its mast above a bridge,
  and its times never run past either end of a tide table.
- The windows hold just those whole minutes of the search that would be cleared.
- The tightest point is a measured clearance, and no other has less to spare.

Only tested:

- Building the `Passage`: reading the files, matching tables and margins to stretches, and working
  out the ship's times and speeds in each, rounded outward.
- The figures and times that are reported, which reason a refusal gives, and the exit code.

Tests compare verdicts, tightest margins and windows with a model that sails random harbors a second
at a time. Searching a year of six-minute readings over 50 stretches takes about four seconds.
Numbers' ranges and the order of tables are checked as they're read. That the code never panics
isn't proved.
