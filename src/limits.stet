// Measures a ship against the limits of one stretch. Each figure is the worst that occurs at any
// time while the ship is there.
part proofs/limits

import ./curve { Extremes }
import ./figures
import ./instant { Seconds }
import ./passage { Leg, Passage }
import ./plan { Direction }
import ./safety
import ./timetable { Occupancy }
import ./units { Knots, Tugs }

// `beyond` names a table that doesn't reach far enough to measure the ship.
pub type Finding = measured(Measurements) | beyond(Table)
pub type Table = tide | current | squat

pub data Measurements {
  lowest_tide_cm: Int,
  water_speed: WaterSpeed,
  squat_cm: Int,
  under_keel: Clearance,
  overhead: Clearance?,  // none if there's no bridge
  current: Knots,        // the strongest, in either direction
  max_current: Knots?,
  tugs: Tugs,
  tugs_needed: Tugs,
}

// The greatest speed through the water, in knots. At most, it's a ship's speed plus a current's.
pub type WaterSpeed = Decimal(2) where 0 <= it <= 20_000

// `at` is when the tide is at its worst, in seconds since 1970.
pub data Clearance { actual_cm: Gap, required_cm: Gap, at: Int }

// Wide enough for any sum of depths, tides and drafts.
pub type Gap = Int where -10_000_000 <= it <= 10_000_000

// This is negative if the port's margin is broken.
pub fn Clearance.spare_cm(self) -> Int { @actual_cm - @required_cm }

pub type Limit = under_keel | overhead | current | tugs

pub fn Measurements.breaks(self, limit: Limit) -> Bool {
  match limit {
    :under_keel => @under_keel.spare_cm() < 0
    :overhead => @overhead is some(overhead) and overhead.spare_cm() < 0
    :current => @max_current is some(most) and @current > most
    :tugs => @tugs < @tugs_needed
  }
}

pub spec fn Measurements.has_to_spare(self, cm: Int) -> Bool {
  @under_keel.actual_cm - @under_keel.required_cm >= cm
    and if @overhead is some(overhead) { overhead.actual_cm - overhead.required_cm >= cm }
}

pub fn Finding.is_clear(self) -> Bool {
  self is :measured(measured) and not Limit.all.any(limit => measured.breaks(limit))
}

pub fn measure(passage: Passage, leg: Leg, departure: Seconds) -> Finding {
  claim result.is_clear() == safety.is_safe(passage, leg, departure)
  claim if result.is_clear() { safety.touches_nothing(passage, leg, departure) }

  // The reason for a refusal is true: a table falls short, or just these limits are broken.
  claim (result is :measured(_)) == safety.has_data(passage, leg, departure)
  claim if result is :beyond(table) { not safety.reaches(table, passage, leg, departure) }
  claim if result is :measured(measured) {
    every limit: Limit {
      measured.breaks(limit) == not safety.keeps(limit, passage, leg, departure)
    }
  }

  // Each figure is the exact one, rounded toward caution and no further.
  claim if result is :measured(measured) { figures.are_true(measured, passage, leg, departure) }
  claim if result is :measured(measured) {
    every cm: Gap {
      measured.has_to_spare(cm) == safety.has_to_spare(cm, passage, leg, departure)
    }
  }

  from = departure + leg.occupancy.enters
  to = departure + leg.occupancy.leaves
  tide = leg.tide.extremes(from, to) else return :beyond(:tide)
  flow = leg.current.extremes(from, to) else return :beyond(:current)
  water_speed = greatest_water_speed(leg.occupancy, passage.direction, flow)
  proof water_speed_is_least(passage, leg, from, to, flow, water_speed)
  squat = leg.squat.extremes(0, water_speed) else return :beyond(:squat)
  current = Knots.units(max(flow.highest.y, -flow.lowest.y))

  measured = Measurements {
    lowest_tide_cm: tide.lowest.y,
    water_speed: WaterSpeed.units(water_speed),
    squat_cm: squat.highest.y,
    under_keel: Clearance {
      actual_cm: leg.stretch.depth_cm + tide.lowest.y - passage.ship.draft_cm - squat.highest.y,
      required_cm: leg.margins.under_keel(passage.ship.draft_cm),
      at: tide.lowest.x,
    },
    // Squat would lower the mast, but can't be counted on.
    overhead: leg.stretch.bridge_height_cm.map(height => Clearance {
      actual_cm: height - tide.highest.y - passage.ship.air_draft_cm,
      required_cm: leg.margins.overhead_cm,
      at: tide.highest.x,
    }),
    current,
    max_current: leg.stretch.max_current_knots,
    tugs: leg.tugs,
    tugs_needed: leg.stretch.tugs_needed(passage.ship, current),
  }

  proof keel_is_exact(passage, leg, from, to, tide, water_speed, squat)
  :measured(measured)
}

// In hundredths of a knot. A current from astern that outruns the ship counts too.
fn greatest_water_speed(occupancy: Occupancy, direction: Direction, flow: Extremes) -> Int {
  (least_push, most_push) = match direction {
    :inbound => (flow.lowest.y, flow.highest.y)
    :outbound => (-flow.highest.y, -flow.lowest.y)
  }

  max(occupancy.fastest.units - least_push, most_push - occupancy.slowest.units)
}
