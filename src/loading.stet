// What it means for a ship to be at another draft. This is part of the specification, like
// safety.stet, and calls none of the code.
import ./curve { Curve }
import ./passage { Leg, Passage }
import ./ship { Ship, SquatTable }

pub spec fn can_float_at(ship: Ship, draft: Int) -> Bool {
  ship.loading is some(drafts) and drafts.lightest_cm <= draft <= drafts.deepest_cm
}

// Whether `grown` is a squat row at `draft`, if it was `row` at the `given` draft.
pub spec fn is_row_at(grown: Int, row: Int, given: Int, draft: Int) -> Bool {
  if draft <= given { grown == row } else { (grown - 1) * given < row * draft <= grown * given }
}

pub spec fn is_table_at(grown: SquatTable, table: SquatTable, given: Int, draft: Int) -> Bool {
  grown.size == table.size and every i, row in table {
    grown[i].knots == row.knots and is_row_at(grown[i].squat_cm, row.squat_cm, given, draft)
  }
}

pub spec fn is_curve_at(grown: Curve, curve: Curve, given: Int, draft: Int) -> Bool {
  grown.max_gap == curve.max_gap
    and grown.points.size == curve.points.size
    and every i, point in curve.points {
      grown.points[i].x == point.x and is_row_at(grown.points[i].y, point.y, given, draft)
    }
}

// Whether `loaded` has the hull and mast of `ship`, at a draft in its loading.
pub spec fn is_same_hull(loaded: Ship, ship: Ship) -> Bool {
  can_float_at(ship, loaded.draft_cm)
    and loaded.length_m == ship.length_m
    and loaded.draft_cm + loaded.air_draft_cm == ship.draft_cm + ship.air_draft_cm
}

// Whether `loaded` is `ship` at a draft in its loading.
pub spec fn is_same_ship(loaded: Ship, ship: Ship) -> Bool {
  is_same_hull(loaded, ship)
    and loaded.name == ship.name
    and (every name: Text { loaded.squat.has(name) == ship.squat.has(name) })
    and every name, grown in loaded.squat {
      ship.squat.get(name) is some(table)
        and is_table_at(grown, table, ship.draft_cm, loaded.draft_cm)
    }
}

// Whether nothing differs but the squat, which follows the draft.
pub spec fn is_leg_at(loaded: Leg, leg: Leg, given: Int, draft: Int) -> Bool {
  loaded.stretch == leg.stretch
    and loaded.margins == leg.margins
    and loaded.tugs == leg.tugs
    and loaded.occupancy == leg.occupancy
    and identical(loaded.tide, leg.tide)
    and identical(loaded.current, leg.current)
    and is_curve_at(loaded.squat, leg.squat, given, draft)
}

// Whether `loaded` is `passage` with its ship at a draft in its loading.
pub spec fn is_same_passage(loaded: Passage, passage: Passage) -> Bool {
  is_same_hull(loaded.ship, passage.ship)
    and loaded.direction == passage.direction
    and loaded.legs.size == passage.legs.size
    and every i, leg in passage.legs {
      is_leg_at(loaded.legs[i], leg, passage.ship.draft_cm, loaded.ship.draft_cm)
    }
}
