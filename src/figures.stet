// What the figures for a stretch have to be. This is part of the specification, like safety.stet.
//
// Each `every` says that a figure is the exact value rounded toward caution: a bound holds of the
// unrounded curves if, and only if, it holds of the figure.
import ./curve { Value }
import ./limits { Gap, Measurements }
import ./passage { Leg, Passage }
import ./safety
import ./units { Tugs }

pub spec fn are_true(measured: Measurements, passage: Passage, leg: Leg, departure: Int) -> Bool {
  from = departure + leg.occupancy.enters
  to = departure + leg.occupancy.leaves

  has_true_conditions(measured, passage, leg, from, to)
    and has_true_keel(measured, passage, leg, from, to)
    and has_true_overhead(measured, passage, leg, from, to)
    and has_true_tugs(measured, passage, leg, from, to)
}

spec fn has_true_conditions(
  measured: Measurements,
  passage: Passage,
  leg: Leg,
  from: Int,
  to: Int,
) -> Bool {
  speed = measured.water_speed.units

  (every cm: Int {
    leg.tide.stays_above(from, to, cm) == (cm <= measured.lowest_tide_cm)
  })
    and (every most: Int {
      safety.water_speed_is_within(most, passage, leg, from, to) == (most >= speed)
    })
    and (every cm: Int {
      leg.squat.stays_below(0, speed, cm) == (cm >= measured.squat_cm)
    })
    and (every most: Value {
      safety.current_is_within(most, leg, from, to) == (most >= measured.current.units)
    })
    and measured.max_current == leg.stretch.max_current_knots
}

spec fn has_true_keel(
  measured: Measurements,
  passage: Passage,
  leg: Leg,
  from: Int,
  to: Int,
) -> Bool {
  keel = measured.under_keel
  at_rest_cm = leg.stretch.depth_cm + measured.lowest_tide_cm - passage.ship.draft_cm

  (every cm: Gap {
    safety.keel_clears(cm, passage, leg, from, to) == (cm <= keel.actual_cm)
  })
    and keel.actual_cm == at_rest_cm - measured.squat_cm
    and keel.required_cm == safety.keel_margin(passage, leg)
    and leg.tide.dips_to(from, to, keel.at, measured.lowest_tide_cm)
}

spec fn has_true_overhead(
  measured: Measurements,
  passage: Passage,
  leg: Leg,
  from: Int,
  to: Int,
) -> Bool {
  height = leg.stretch.bridge_height_cm else return measured.overhead is none
  overhead = measured.overhead else return false

  (every cm: Gap {
    safety.mast_clears(cm, passage, leg, from, to) == (cm <= overhead.actual_cm)
  })
    and overhead.required_cm == leg.margins.overhead_cm
    and leg.tide.rises_to(
      from,
      to,
      overhead.at,
      height - passage.ship.air_draft_cm - overhead.actual_cm,
    )
}

spec fn has_true_tugs(
  measured: Measurements,
  passage: Passage,
  leg: Leg,
  from: Int,
  to: Int,
) -> Bool {
  measured.tugs == leg.tugs and every tugs: Tugs {
    safety.tugs_suffice(tugs, passage, leg, from, to) == (tugs >= measured.tugs_needed)
  }
}
