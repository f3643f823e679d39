// The tide and current tables.
import json { Json }
import ./curve { Curve, Point }
import ./instant { Instant }
import ./units { Flow, TideHeight }

// Each table is named after its gauge or station, which is how a stretch refers to it.
pub data Forecast { tides: Map<Text, TideTable>, currents: Map<Text, CurrentTable> }

pub Forecast is Json
TideTable is Json
CurrentTable is Json

// Readings that are further apart than this leave a hole in a table, which isn't guessed at.
pub type GapMinutes = Int where 1 <= it <= 1_000_000

// A straight line over any longer time is far from a real tide or current, as it is in a table of
// only high and low waters.
const max_gap_in_changing_water = 60

pub data TideTable { readings: List<TideReading>, max_gap_minutes: GapMinutes = 60 }
  where readings.size >= 2, "needs at least two readings",
    every i in 1..readings.size { readings[i - 1].time.seconds < readings[i].time.seconds },
    "needs each reading to be later than the one before",
    max_gap_minutes <= max_gap_in_changing_water
      or every reading in readings { reading.height_cm == readings[0].height_cm },
    "needs max_gap_minutes to be 60 or less, unless all its readings have the same value"

pub data TideReading { time: Instant, height_cm: TideHeight }

pub data CurrentTable { readings: List<CurrentReading>, max_gap_minutes: GapMinutes = 60 }
  where readings.size >= 2, "needs at least two readings",
    every i in 1..readings.size { readings[i - 1].time.seconds < readings[i].time.seconds },
    "needs each reading to be later than the one before",
    max_gap_minutes <= max_gap_in_changing_water
      or every reading in readings { reading.knots == readings[0].knots },
    "needs max_gap_minutes to be 60 or less, unless all its readings have the same value"

pub data CurrentReading { time: Instant, knots: Flow }

// Whether `curve` has this table's readings and no others, and allows the same gaps.
internal spec fn TideTable.matches(self, curve: Curve) -> Bool {
  curve.max_gap == @max_gap_minutes * 60
    and curve.points.size == @readings.size
    and every i, reading in @readings {
      curve.points[i].x == reading.time.seconds and curve.points[i].y == reading.height_cm
    }
}

internal spec fn CurrentTable.matches(self, curve: Curve) -> Bool {
  curve.max_gap == @max_gap_minutes * 60
    and curve.points.size == @readings.size
    and every i, reading in @readings {
      curve.points[i].x == reading.time.seconds and curve.points[i].y == reading.knots.units
    }
}

// Centimeters over seconds.
internal fn TideTable.curve(self) -> Curve {
  claim @matches(result)

  Curve.new(
    @readings.map(reading => Point { x: reading.time.seconds, y: reading.height_cm }),
    max_gap: @max_gap_minutes * 60,
  )
}

// Hundredths of a knot over seconds.
internal fn CurrentTable.curve(self) -> Curve {
  claim @matches(result)

  Curve.new(
    @readings.map(reading => Point { x: reading.time.seconds, y: reading.knots.units }),
    max_gap: @max_gap_minutes * 60,
  )
}
