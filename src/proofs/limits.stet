// Lemmas that tie the figures in `measure` to the specification in safety.stet.
part of limits

proof fn water_speed_is_least(
  passage: Passage,
  leg: Leg,
  from: Int,
  to: Int,
  flow: Extremes,
  least: Int,
) {
  require leg.current.has_extremes(from, to, flow)
  require least == greatest_water_speed(leg.occupancy, passage.direction, flow)
  claim every speed: Int {
    safety.water_speed_is_within(speed, passage, leg, from, to) == (speed >= least)
  }
}

proof fn keel_is_exact(
  passage: Passage,
  leg: Leg,
  from: Int,
  to: Int,
  tide: TideFigures?,
  current: CurrentFigures?,
) {
  require if tide is some(water) { figures.is_true_tide(water, passage, leg, from, to) }
  require if current is some(met) { figures.is_true_current(met, passage, leg, from, to) }
  claim if tide is some(water) and current is some(met) and met.squat_cm is some(squat_cm) {
    every cm: i32 {
      safety.keel_clears(cm, passage, leg, from, to)
        == (cm <= water.keel_without_squat.actual_cm - squat_cm)
    }
  }

  if tide is some(water) and current is some(met) and met.squat_cm is some(squat_cm) {
    room = water.keel_without_squat.actual_cm - squat_cm
    prove every speed: Int, sinkage: curve.Value, cm: i32 {
      if safety.floats_with(speed, sinkage, cm, passage, leg, from, to) { cm <= room }
    }
  }
}
