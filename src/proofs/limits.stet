// Lemmas that tie the figures in `measure` to the specification in safety.stet.
part of limits

proof fn water_speed_is_least(
  passage: Passage,
  leg: Leg,
  from: Int,
  to: Int,
  flow: Extremes,
  least: Int,
) {
  require leg.current.has_extremes(from, to, flow)
  require least == greatest_water_speed(leg.occupancy, passage.direction, flow)
  claim every speed: Int {
    safety.water_speed_is_within(speed, passage, leg, from, to) == (speed >= least)
  }
}

proof fn keel_is_exact(
  passage: Passage,
  leg: Leg,
  from: Int,
  to: Int,
  tide: Extremes,
  water_speed: Int,
  squat: Extremes,
) {
  spec room = leg.stretch.depth_cm + tide.lowest.y - passage.ship.draft_cm - squat.highest.y

  require 0 <= water_speed <= Int.max_value(), leg.tide.has_extremes(from, to, tide)
  require leg.squat.covers(0, water_speed), leg.squat.has_extremes(0, water_speed, squat)
  require every speed: Int {
    safety.water_speed_is_within(speed, passage, leg, from, to) == (speed >= water_speed)
  }

  claim every cm: i32 {
    safety.keel_clears(cm, passage, leg, from, to) == (cm <= room)
  }

  prove every speed: Int, sinkage: curve.Value, cm: i32 {
    if safety.floats_with(speed, sinkage, cm, passage, leg, from, to) { cm <= room }
  }

  prove every cm: i32 {
    if cm <= room {
      safety.floats_with(water_speed, squat.highest.y, cm, passage, leg, from, to)
    }
  }
}
