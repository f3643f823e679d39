// A ship's dimensions, and how far its hull sinks at speed.
import json { Json }
import ./curve { Curve, Point }
import ./loading { can_float_at, is_row_at, is_same_ship }
import ./units { Centimeters, Knots, Meters }

// No ship measures 0 below or above the waterline, but exports write that for a figure that they
// don't know.
pub type Draft = Int where 1 <= it <= 1_000_000

// Every whole centimeter from the lightest to the deepest, both included.
pub data Drafts { lightest_cm: Draft, deepest_cm: Draft }
  where lightest_cm <= deepest_cm, "needs lightest_cm to be no more than deepest_cm"

Drafts is Json

pub Drafts is Shown {
  fn text(self) -> Text { "{@lightest_cm} to {@deepest_cm} cm" }
}

pub fn Drafts.has(self, draft_cm: Int) -> Bool { @lightest_cm <= draft_cm <= @deepest_cm }

pub data Ship {
  name: Text,
  length_m: Meters,
  draft_cm: Draft,      // the deepest draft at rest
  air_draft_cm: Draft,  // from the waterline to the highest point
  // A hull sinks further in a canal than in open water, so there's a table for each kind of water.
  squat: Map<Text, SquatTable>,
  loading: Drafts? = none,  // the drafts that it can float at
}
  where loading is not some(drafts) or drafts.has(draft_cm),
    "needs its loading to enclose draft_cm",
    keeps_air_draft_in_range(loading, draft_cm + air_draft_cm),
    "needs its loading to leave an air draft of 1 to 1000000 cm",
    keeps_squat_in_range(loading, draft_cm, squat),
    "needs its loading to leave each squat at 1000000 cm or less"

pub Ship is Json { null_is_none = false }

// `height_cm` is from the keel to the masthead.
fn keeps_air_draft_in_range(loading: Drafts?, height_cm: Int) -> Bool {
  drafts = loading else return true
  Draft.of(height_cm - drafts.lightest_cm) is not none
    and Draft.of(height_cm - drafts.deepest_cm) is not none
}

fn keeps_squat_in_range(loading: Drafts?, given_cm: Draft, squat: Map<Text, SquatTable>) -> Bool {
  drafts = loading else return true
  squat.all((_, table) => table.all(row => {
    Centimeters.of(squat_at_draft(row.squat_cm, given_cm, drafts.deepest_cm)) is not none
  }))
}

// Estimates the squat at `draft_cm` from a row that's for `given_cm`. A lighter ship gets no
// credit.
pub fn squat_at_draft(squat_cm: Centimeters, given_cm: Draft, draft_cm: Draft) -> Int {
  claim is_row_at(result, squat_cm, given_cm, draft_cm)
  claim result >= squat_cm

  if draft_cm <= given_cm { squat_cm } else { (squat_cm * draft_cm).ceil_div(given_cm) }
}

pub type DraftError = no_loading | outside_loading(Drafts)

pub DraftError is Shown {
  fn text(self) -> Text {
    match self {
      :no_loading => "the ship has no loading"
      :outside_loading(drafts) => "the ship can only float at drafts from {drafts}"
    }
  }
}

// The ship with the figures that it would have at another draft. It has no loading, so that one
// estimate of squat is never built on another.
internal fn Ship.at_draft(self, draft_cm: Int) -> Ship fails DraftError {
  claim succeeds == can_float_at(self, draft_cm)
  claim if succeeds { result.draft_cm == draft_cm and is_same_ship(result, self) }

  drafts = @loading else fail DraftError.no_loading
  if not drafts.has(draft_cm) { fail DraftError.outside_loading(drafts) }

  var squat = Map<Text, SquatTable>()
  for name, table in @squat {
    squat[name] = table.map(row => SquatRow {
      ..row,
      squat_cm: squat_at_draft(row.squat_cm, @draft_cm, draft_cm),
    })
  }

  Ship {
    ..self,
    draft_cm,
    air_draft_cm: @air_draft_cm + @draft_cm - draft_cm,
    squat,
    loading: none,
  }
}

// The speed is through the water.
pub data SquatRow { knots: Knots, squat_cm: Centimeters }

pub type SquatTable = List<SquatRow>
  where it.any(row => row.knots > 0), "needs a row above 0 knots",
    every i in 1..it.size { it[i - 1].knots < it[i].knots },
    "needs each row to be faster than the one before"

// Whether `curve` has the table's rows, after a point at rest if the table has no row for that.
// No two rows are too far apart.
pub spec fn squat_matches(table: SquatTable, curve: Curve) -> Bool {
  added = if table.any(row => row.knots == 0) { 0 } else { 1 }

  curve.points.size == added + table.size
    and (added == 0 or curve.points[0] == Point { x: 0, y: 0 })
    and (every i, row in table {
      curve.points[added + i].x == row.knots.units and curve.points[added + i].y == row.squat_cm
    })
    and curve.max_gap == Int.max_value()
}

// Centimeters over hundredths of a knot. A hull at rest doesn't sink, unless the table says so.
pub fn squat_curve(table: SquatTable) -> Curve {
  claim squat_matches(table, result)

  var points = table.map(row => Point { x: row.knots.units, y: row.squat_cm })
  if points[0].x > 0 { points.insert(0, Point { x: 0, y: 0 }) }

  // Squat grows about as the square of speed, so a line between any two rows overstates it.
  Curve.new(points, max_gap: Int.max_value())
}
