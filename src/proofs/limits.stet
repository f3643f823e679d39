// Lemmas that tie the figures in `measure` to the specification in safety.stet.
part of limits

proof fn water_speed_is_least(
  passage: Passage,
  leg: Leg,
  from: Int,
  to: Int,
  flow: Extremes,
  least: Int,
) {
  require leg.current.has_extremes(from, to, flow)
  require least == greatest_water_speed(leg.occupancy, passage.direction, flow)
  claim every speed: Int {
    safety.water_speed_is_within(speed, passage, leg, from, to) == (speed >= least)
  }
}

proof fn keel_is_exact(
  passage: Passage,
  leg: Leg,
  from: Int,
  to: Int,
  tide: Extremes,
  water_speed: Int,
  squat: Extremes,
  margin: Int,
) {
  spec floats =
    leg.stretch.depth_cm + tide.lowest.y - passage.ship.draft_cm - squat.highest.y >= margin

  require 0 <= water_speed <= Int.max_value(), leg.tide.has_extremes(from, to, tide)
  require leg.squat.covers(0, water_speed), leg.squat.has_extremes(0, water_speed, squat)
  require margin == leg.margins.under_keel(passage.ship.draft_cm)
  require every speed: Int {
    safety.water_speed_is_within(speed, passage, leg, from, to) == (speed >= water_speed)
  }

  claim floats == safety.stays_afloat(passage, leg, from, to)

  prove if floats {
    safety.floats_with(water_speed, squat.highest.y, passage, leg, from, to)
  }

  prove every speed: Int, sinkage: curve.Value {
    if safety.floats_with(speed, sinkage, passage, leg, from, to) { floats }
  } by {
    curve.shorter_stays_below(leg.squat, 0, speed, water_speed, sinkage)
  }
}

proof fn current_is_exact(
  passage: Passage,
  leg: Leg,
  from: Int,
  to: Int,
  flow: Extremes,
  current: Knots,
) {
  require leg.current.has_extremes(from, to, flow)
  require current.units == max(flow.highest.y, -flow.lowest.y)
  claim safety.keeps_current_limit(leg, from, to)
    == not (leg.stretch.max_current_knots is some(most) and current > most)
  claim every rule in leg.stretch.tug_rules {
    safety.obeys(rule, passage, leg, from, to)
      == (leg.tugs >= rule.tugs or not rule.applies(passage.ship, current))
  }
}
