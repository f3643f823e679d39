// The tide and current tables.
import json { Json }
import ./curve { Curve, Point }
import ./instant { Instant }
import ./units { Flow, TideHeight }

// Each table is named after its gauge or station, which is how a stretch refers to it.
pub data Forecast { tides: Map<Text, TideTable>, currents: Map<Text, CurrentTable> }

pub Forecast is Json

pub type TideTable = Readings<TideReading>
pub type CurrentTable = Readings<CurrentReading>

pub data TideReading { time: Instant, height_cm: TideHeight }
pub data CurrentReading { time: Instant, knots: Flow }

// A reading's `point` has its time in seconds, and its value in centimeters or hundredths of a
// knot.
trait Reading { point(self) -> Point uses nothing }

pub TideReading is Reading {
  fn point(self) -> Point { Point { x: @time.seconds, y: @height_cm } }
}

pub CurrentReading is Reading {
  fn point(self) -> Point { Point { x: @time.seconds, y: @knots.units } }
}

// Readings that are further apart than this leave a hole in a table, which isn't guessed at.
pub type GapMinutes = Int where 1 <= it <= 1_000_000

// A straight line over any longer time is far from a real tide or current, as it is in a table of
// only high and low waters. A rule's message can't name a constant, so the one below spells this
// out, and a test keeps the two the same.
const max_gap_in_changing_water = 60

// A table of either kind.
pub data Readings<R: Reading> { readings: List<R>, max_gap_minutes: GapMinutes = 60 }
  where readings.size >= 2, "needs at least two readings",
    every i in 1..readings.size { readings[i - 1].point().x < readings[i].point().x },
    "needs each reading to be later than the one before",
    max_gap_minutes <= max_gap_in_changing_water
      or every reading in readings { reading.point().y == readings[0].point().y },
    "needs max_gap_minutes to be 60 or less, unless all its readings have the same value"

Readings<R: Reading + Json> is Json

internal fn Readings.curve(self) -> Curve {
  Curve.new(@readings.map(reading => reading.point()), max_gap: @max_gap_minutes * 60)
}

// Whether `curve` has the table's readings and no others, and allows the same gaps. These two read
// the fields themselves, so that a slip in `point` can't get past the proofs.
internal spec fn tide_matches(table: TideTable, curve: Curve) -> Bool {
  curve.max_gap == table.max_gap_minutes * 60
    and curve.points.size == table.readings.size
    and every i, reading in table.readings {
      curve.points[i].x == reading.time.seconds and curve.points[i].y == reading.height_cm
    }
}

internal spec fn current_matches(table: CurrentTable, curve: Curve) -> Bool {
  curve.max_gap == table.max_gap_minutes * 60
    and curve.points.size == table.readings.size
    and every i, reading in table.readings {
      curve.points[i].x == reading.time.seconds and curve.points[i].y == reading.knots.units
    }
}

// Each kind of table becomes just the curve that it describes.
pub proof fn curves_match_their_tables(tide: TideTable, current: CurrentTable) {
  claim tide_matches(tide, tide.curve())
  claim current_matches(current, current.curve())
}
