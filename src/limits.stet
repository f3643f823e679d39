// Measures a ship against the limits of one stretch. Each figure is the worst that occurs at any
// time while the ship is there.
part proofs/limits

import ./curve { Extremes }
import ./figures
import ./instant { Seconds }
import ./passage { Leg, Passage }
import ./plan { Direction }
import ./safety
import ./timetable { Occupancy }
import ./units { Centimeters, Cut, Knots, Tugs, max_cut_cm }

// What the tables show of the ship in one stretch. A table that misses any of the ship's stay gives
// no figures, and takes none away from the other tables.
pub data Finding {
  tide: TideFigures?,        // none if the tide table falls short
  current: CurrentFigures?,  // none if the current table does
  under_keel: Clearance?,    // none if any table does
  max_current: Knots?,       // none if there's no limit
  tugs: Tugs,
  least_tugs_needed: Tugs,  // exact with the current, and otherwise by the rules that name none
}

pub data TideFigures {
  lowest_cm: LowTide,             // with the whole of any cut taken off
  keel_without_squat: Clearance,  // flatters the ship, so it can only show that the limit is broken
  overhead: Clearance?,           // none if there's no bridge
}

// Wide enough for any value of a curve, less any cut.
pub type LowTide = Int where -1_000_000 - max_cut_cm <= it <= 1_000_000

pub data CurrentFigures {
  strongest: Knots,  // in either direction
  water_speed: WaterSpeed,
  squat_cm: Centimeters?,  // none if the squat table falls short of that speed
}

pub type Table = tide | current | squat

// The greatest speed through the water, in knots. At most, it's a ship's speed plus a current's.
pub type WaterSpeed = Decimal(2) where 0 <= it <= 20_000

// `at` is when the tide is at its worst, in seconds since 1970.
pub data Clearance { actual_cm: Gap, required_cm: Gap, at: Int }

// Wide enough for any sum of depths, tides and drafts.
pub type Gap = Int where -10_000_000 <= it <= 10_000_000

// This is negative if the port's margin is broken.
pub fn Clearance.spare_cm(self) -> Int { @actual_cm - @required_cm }

pub type Limit = under_keel | overhead | current | tugs

// Whether the figures that are known show this limit to be broken. One that isn't may still be
// unknown, so ask `is_clear` whether the ship is safe.
pub fn Finding.breaks(self, limit: Limit) -> Bool {
  match limit {
    :under_keel => is_short(@under_keel else @tide?.keel_without_squat)
    :overhead => is_short(@tide?.overhead)
    :current => @current is some(met) and @max_current is some(most) and met.strongest > most
    :tugs => @tugs < @least_tugs_needed
  }
}

fn is_short(clearance: Clearance?) -> Bool { clearance is some(known) and known.spare_cm() < 0 }

// Whether this table falls short. Without the current, there's no speed to ask the squat table for.
pub fn Finding.lacks(self, table: Table) -> Bool {
  match table {
    :tide => @tide is none
    :current => @current is none
    :squat => @current is some(met) and met.squat_cm is none
  }
}

pub fn Finding.breaks_a_limit(self) -> Bool { Limit.all.any(limit => @breaks(limit)) }

pub fn Finding.lacks_data(self) -> Bool { Table.all.any(table => @lacks(table)) }

pub fn Finding.is_clear(self) -> Bool { not @lacks_data() and not @breaks_a_limit() }

pub spec fn Finding.has_to_spare(self, cm: Int) -> Bool {
  (if @under_keel is some(keel) { keel.actual_cm - keel.required_cm >= cm })
    and if @tide?.overhead is some(overhead) { overhead.actual_cm - overhead.required_cm >= cm }
}

pub fn measure(passage: Passage, leg: Leg, departure: Seconds) -> Finding {
  claim result.is_clear() == safety.is_safe(passage, leg, departure)
  claim if result.is_clear() { safety.touches_nothing(passage, leg, departure) }

  // The reasons for a refusal are true and complete: just these tables fall short, and the others
  // show just these limits to be broken.
  claim result.lacks_data() == not safety.has_data(passage, leg, departure)
  claim every table: Table {
    result.lacks(table) == safety.is_to_blame(table, passage, leg, departure)
  }

  claim result.breaks_a_limit() == safety.is_shown_unsafe(passage, leg, departure)
  claim every limit: Limit {
    result.breaks(limit) == safety.is_shown_broken(limit, passage, leg, departure)
  }

  // Each figure is given just when its tables reach, and is the exact one, rounded toward caution
  // and no further.
  claim figures.are_true(result, passage, leg, departure)
  claim every cm: Gap {
    result.has_to_spare(cm) == safety.has_to_spare(cm, passage, leg, departure)
  }

  from = departure + leg.occupancy.enters
  to = departure + leg.occupancy.leaves
  tide = measure_tide(passage, leg, from, to)
  current = measure_current(passage, leg, from, to)
  proof keel_is_exact(passage, leg, from, to, tide, current)
  finding_from(passage, leg, tide, current)
}

// A controller is never told of a broken limit that more data could mend. `other` is the same leg
// with any table at all in place of each one that fell short, or that couldn't be asked.
pub proof fn a_broken_limit_stays_broken(
  passage: Passage,
  leg: Leg,
  other: Leg,
  departure: Seconds,
  limit: Limit,
) {
  require other.stretch == leg.stretch, other.margins == leg.margins
  require other.tugs == leg.tugs, other.occupancy == leg.occupancy
  claim if measure(passage, leg, departure) returns finding
      and finding.breaks(limit)
      and (finding.lacks(:tide) or identical(other.tide, leg.tide))
      and (finding.lacks(:current) or identical(other.current, leg.current))
      and (finding.lacks(:current) or finding.lacks(:squat) or identical(other.squat, leg.squat))
      and measure(passage, other, departure) returns later {
    later.breaks(limit)
  }
}

// The whole cut comes off the lowest tide and both keel figures, and no other figure changes. So a
// cut never mends a limit that's broken without it, at a bridge or anywhere else.
pub proof fn a_cut_only_lowers_the_keel(
  passage: Passage,
  cut_cm: Cut,
  leg: Leg,
  departure: Seconds,
) {
  require passage.cut_cm is none
  claim if measure(passage, leg, departure) returns before
      and measure(passage.with_cut(cut_cm), leg, departure) returns after {
    figures.differ_by_cut(after, before, cut_cm) and every limit: Limit {
      if before.breaks(limit) { after.breaks(limit) }
    }
  }
}

// A search needs no reasons, so unlike `measure`, this stops at the first table that falls short.
pub fn can_pass(passage: Passage, leg: Leg, departure: Seconds) -> Bool {
  claim result == safety.is_safe(passage, leg, departure)

  from = departure + leg.occupancy.enters
  to = departure + leg.occupancy.leaves
  tide = measure_tide(passage, leg, from, to) else return false
  current = measure_current(passage, leg, from, to) else return false
  proof keel_is_exact(passage, leg, from, to, tide, current)
  finding_from(passage, leg, tide, current).is_clear()
}

// This and the next two are inline because a search calls them for every leg and minute.
inline fn finding_from(
  passage: Passage,
  leg: Leg,
  tide: TideFigures?,
  current: CurrentFigures?,
) -> Finding {
  Finding {
    tide,
    current,
    under_keel: with_squat(tide?.keel_without_squat, current?.squat_cm),
    max_current: leg.stretch.max_current_knots,
    tugs: leg.tugs,
    // Slack water exceeds no threshold, so it leaves just the rules that name no current.
    least_tugs_needed: leg.stretch.tugs_needed(passage.ship, current?.strongest else 0),
  }
}

inline fn measure_tide(passage: Passage, leg: Leg, from: Int, to: Int) -> TideFigures? {
  require from <= to
  claim (result is not none) == leg.tide.covers(from, to)
  claim if result is some(tide) { figures.is_true_tide(tide, passage, leg, from, to) }

  tide = try leg.tide.extremes(from, to)
  lowest_cm = tide.lowest.y - (passage.cut_cm else 0)
  TideFigures {
    lowest_cm,
    keel_without_squat: Clearance {
      actual_cm: leg.stretch.depth_cm + lowest_cm - passage.ship.draft_cm,
      required_cm: leg.margins.under_keel(passage.ship.draft_cm),
      at: tide.lowest.x,
    },
    // Squat or a cut would lower the mast, but neither can be counted on.
    overhead: leg.stretch.bridge_height_cm.map(height => Clearance {
      actual_cm: height - tide.highest.y - passage.ship.air_draft_cm,
      required_cm: leg.margins.overhead_cm,
      at: tide.highest.x,
    }),
  }
}

inline fn measure_current(passage: Passage, leg: Leg, from: Int, to: Int) -> CurrentFigures? {
  require from <= to
  claim (result is not none) == leg.current.covers(from, to)
  claim if result is some(current) { figures.is_true_current(current, passage, leg, from, to) }

  flow = try leg.current.extremes(from, to)
  water_speed = greatest_water_speed(leg.occupancy, passage.direction, flow)
  proof water_speed_is_least(passage, leg, from, to, flow, water_speed)
  CurrentFigures {
    strongest: Knots.units(max(flow.highest.y, -flow.lowest.y)),
    water_speed: WaterSpeed.units(water_speed),
    squat_cm: leg.squat.extremes(0, water_speed).map(squat => squat.highest.y),
  }
}

fn with_squat(keel: Clearance?, squat_cm: Centimeters?) -> Clearance? {
  at_rest = try keel
  Clearance { ..at_rest, actual_cm: at_rest.actual_cm - (try squat_cm) }
}

// In hundredths of a knot. A current from astern that outruns the ship counts too.
fn greatest_water_speed(occupancy: Occupancy, direction: Direction, flow: Extremes) -> Int {
  (least_push, most_push) = match direction {
    :inbound => (flow.lowest.y, flow.highest.y)
    :outbound => (-flow.highest.y, -flow.lowest.y)
  }

  max(occupancy.fastest.units - least_push, most_push - occupancy.slowest.units)
}
