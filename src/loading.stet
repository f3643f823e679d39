// What it means for a ship to be at another draft. This is part of the specification, like
// safety.stet, and calls none of the code.
import ./curve { Curve }
import ./instant { Seconds }
import ./passage { Leg, Passage }
import ./safety
import ./ship { Drafts, Ship, SquatTable }
import ./windows { Window }

pub spec fn can_float_at(ship: Ship, draft: Int) -> Bool {
  ship.loading is some(drafts) and drafts.lightest_cm <= draft <= drafts.deepest_cm
}

// Whether `grown` is a squat row at `draft`, if it was `row` at the `given` draft.
pub spec fn is_row_at(grown: Int, row: Int, given: Int, draft: Int) -> Bool {
  if draft <= given { grown == row } else { (grown - 1) * given < row * draft <= grown * given }
}

pub spec fn is_table_at(grown: SquatTable, table: SquatTable, given: Int, draft: Int) -> Bool {
  grown.size == table.size and every i, row in table {
    grown[i].knots == row.knots and is_row_at(grown[i].squat_cm, row.squat_cm, given, draft)
  }
}

pub spec fn is_curve_at(grown: Curve, curve: Curve, given: Int, draft: Int) -> Bool {
  grown.max_gap == curve.max_gap
    and grown.points.size == curve.points.size
    and every i, point in curve.points {
      grown.points[i].x == point.x and is_row_at(grown.points[i].y, point.y, given, draft)
    }
}

// Whether `loaded` has the hull and mast of `ship`, at a draft in its loading.
pub spec fn is_same_hull(loaded: Ship, ship: Ship) -> Bool {
  can_float_at(ship, loaded.draft_cm)
    and loaded.length_m == ship.length_m
    and loaded.draft_cm + loaded.air_draft_cm == ship.draft_cm + ship.air_draft_cm
}

// Whether `loaded` is `ship` at a draft in its loading.
pub spec fn is_same_ship(loaded: Ship, ship: Ship) -> Bool {
  is_same_hull(loaded, ship)
    and loaded.name == ship.name
    and (every name: Text { loaded.squat.has(name) == ship.squat.has(name) })
    and every name, grown in loaded.squat {
      ship.squat.get(name) is some(table)
        and is_table_at(grown, table, ship.draft_cm, loaded.draft_cm)
    }
}

// Whether nothing differs but the squat, which follows the draft.
pub spec fn is_leg_at(loaded: Leg, leg: Leg, given: Int, draft: Int) -> Bool {
  loaded.stretch == leg.stretch
    and loaded.margins == leg.margins
    and loaded.tugs == leg.tugs
    and loaded.occupancy == leg.occupancy
    and identical(loaded.tide, leg.tide)
    and identical(loaded.current, leg.current)
    and is_curve_at(loaded.squat, leg.squat, given, draft)
}

// Whether `loaded` is `passage` with its ship at a draft in its loading.
pub spec fn is_same_passage(loaded: Passage, passage: Passage) -> Bool {
  is_same_hull(loaded.ship, passage.ship)
    and loaded.direction == passage.direction
    and loaded.cut_cm == passage.cut_cm
    and loaded.legs.size == passage.legs.size
    and every i, leg in passage.legs {
      is_leg_at(loaded.legs[i], leg, passage.ship.draft_cm, loaded.ship.draft_cm)
    }
}

pub spec fn includes(drafts: Drafts?, draft: Int) -> Bool {
  drafts is some(range) and range.lightest_cm <= draft <= range.deepest_cm
}

// Whether `drafts` has just those drafts in the loading at which the ship is safe.
pub spec fn are_passing(drafts: Drafts?, passage: Passage, departure: Int) -> Bool {
  (if drafts is some(range) {
    can_float_at(passage.ship, range.lightest_cm) and can_float_at(passage.ship, range.deepest_cm)
  })
    and every loaded: Passage {
      if is_same_passage(loaded, passage) {
        includes(drafts, loaded.ship.draft_cm) == safety.is_safe_throughout(loaded, departure)
      }
    }
}

// Whether the ship is safe at `start` and at each of the next `minutes` whole minutes, all of which
// are from `from` to `to`.
pub spec fn stays_open(passage: Passage, start: Int, minutes: Int, from: Int, to: Int) -> Bool {
  start % 60 == 0
    and from <= start
    and start + minutes * 60 <= to
    and every departure in start..start + minutes * 60 + 1 {
      if departure % 60 == 0 { safety.is_safe_throughout(passage, departure) }
    }
}

// Whether `windows` has, in order, just the ship's windows of at least `minutes` from `from` to
// `to`.
pub spec fn are_long_windows(
  windows: [Window],
  passage: Passage,
  minutes: Int,
  from: Int,
  to: Int,
) -> Bool {
  (every window in windows {
    window.last - window.first >= minutes * 60
      and stays_open(passage, window.first, (window.last - window.first) / 60, from, to)
  })
    and (every i in 1..windows.size { windows[i - 1].last + 60 < windows[i].first })
    and every start: Seconds {
      if stays_open(passage, start, minutes, from, to) {
        any window in windows {
          window.first <= start and start + minutes * 60 <= window.last
        }
      }
    }
}
