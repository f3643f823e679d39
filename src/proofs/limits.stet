// Lemmas that tie the figures in `measure` to the specification in safety.stet.
part of limits

proof fn water_speed_is_least(
  passage: Passage,
  leg: Leg,
  from: Int,
  to: Int,
  flow: Extremes,
  least: Int,
) {
  require leg.current.has_extremes(from, to, flow)
  require least == greatest_water_speed(leg.occupancy, passage.direction, flow)
  claim every speed: Int {
    safety.water_speed_is_within(speed, passage, leg, from, to) == (speed >= least)
  }
}
