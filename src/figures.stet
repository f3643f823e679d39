// What the figures for a stretch have to be. This is part of the specification, like safety.stet.
//
// Each `every` says that a figure is the exact value rounded toward caution: a bound holds of the
// unrounded curves if, and only if, it holds of the figure.
import ./curve { Value }
import ./limits { Clearance, CurrentFigures, Finding, Gap, TideFigures }
import ./passage { Leg, Passage }
import ./safety
import ./units { Tugs }

// Each figure is there just when the tables that it needs reach far enough.
pub spec fn are_true(finding: Finding, passage: Passage, leg: Leg, departure: Int) -> Bool {
  from = departure + leg.occupancy.enters
  to = departure + leg.occupancy.leaves

  (finding.tide is not none) == leg.tide.covers(from, to)
    and (finding.current is not none) == leg.current.covers(from, to)
    and (finding.under_keel is not none) == safety.has_data(passage, leg, departure)
    and (if finding.tide is some(tide) { is_true_tide(tide, passage, leg, from, to) })
    and (if finding.current is some(current) { is_true_current(current, passage, leg, from, to) })
    and has_true_keel(finding, passage, leg, from, to)
    and has_true_tugs(finding, passage, leg, from, to)
    and finding.max_current == leg.stretch.max_current_knots
}

pub spec fn is_true_tide(
  tide: TideFigures,
  passage: Passage,
  leg: Leg,
  from: Int,
  to: Int,
) -> Bool {
  keel = tide.keel_without_squat
  predicted_cm = tide.lowest_cm + safety.cut(passage)

  (every cm: Int { leg.tide.stays_above(from, to, cm) == (cm <= predicted_cm) })
    and keel.actual_cm == leg.stretch.depth_cm + tide.lowest_cm - passage.ship.draft_cm
    and keel.required_cm == safety.keel_margin(passage, leg)
    and leg.tide.dips_to(from, to, keel.at, predicted_cm)
    and has_true_overhead(tide, passage, leg, from, to)
}

spec fn has_true_overhead(
  tide: TideFigures,
  passage: Passage,
  leg: Leg,
  from: Int,
  to: Int,
) -> Bool {
  height = leg.stretch.bridge_height_cm else return tide.overhead is none
  overhead = tide.overhead else return false

  (every cm: Gap {
    safety.mast_clears(cm, passage, leg, from, to) == (cm <= overhead.actual_cm)
  })
    and overhead.required_cm == leg.margins.overhead_cm
    and leg.tide.rises_to(
      from,
      to,
      overhead.at,
      height - passage.ship.air_draft_cm - overhead.actual_cm,
    )
}

pub spec fn is_true_current(
  current: CurrentFigures,
  passage: Passage,
  leg: Leg,
  from: Int,
  to: Int,
) -> Bool {
  speed = current.water_speed.units

  (every most: Value {
    safety.current_is_within(most, leg, from, to) == (most >= current.strongest.units)
  })
    and (every most: Int {
      safety.water_speed_is_within(most, passage, leg, from, to) == (most >= speed)
    })
    and (current.squat_cm is not none) == leg.squat.covers(0, speed)
    and if current.squat_cm is some(squat_cm) {
      every cm: Int { leg.squat.stays_below(0, speed, cm) == (cm >= squat_cm) }
    }
}

spec fn has_true_keel(finding: Finding, passage: Passage, leg: Leg, from: Int, to: Int) -> Bool {
  keel = finding.under_keel else return true
  at_rest = finding.tide?.keel_without_squat else return false
  squat_cm = finding.current?.squat_cm else return false

  (every cm: Gap {
    safety.keel_clears(cm, passage, leg, from, to) == (cm <= keel.actual_cm)
  })
    and keel.actual_cm == at_rest.actual_cm - squat_cm
    and keel.required_cm == at_rest.required_cm
    and keel.at == at_rest.at
}

spec fn has_true_tugs(finding: Finding, passage: Passage, leg: Leg, from: Int, to: Int) -> Bool {
  finding.tugs == leg.tugs and every tugs: Tugs {
    (tugs >= finding.least_tugs_needed)
      == if leg.current.covers(from, to) {
        safety.tugs_suffice(tugs, passage, leg, from, to)
      } else {
        safety.tugs_suffice_without_current(tugs, passage, leg)
      }
  }
}

// Whether `after` is `before` with `cut` taken off the lowest tide and both keel figures.
pub spec fn differ_by_cut(after: Finding, before: Finding, cut: Int) -> Bool {
  (if before.tide is some(tide) {
    after.tide?.lowest_cm is some(cm) and cm == tide.lowest_cm - cut
  })
    and is_less_by(cut, after.tide?.keel_without_squat, before.tide?.keel_without_squat)
    and is_less_by(cut, after.under_keel, before.under_keel)
    and after.tide?.overhead == before.tide?.overhead
    and after.current == before.current
    and after.max_current == before.max_current
    and after.tugs == before.tugs
    and after.least_tugs_needed == before.least_tugs_needed
}

spec fn is_less_by(cut: Int, after: Clearance?, before: Clearance?) -> Bool {
  was = before else return after is none
  after is some(now)
    and now.actual_cm == was.actual_cm - cut
    and now.required_cm == was.required_cm
    and now.at == was.at
}
