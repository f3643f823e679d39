// Lemmas that join the claims on each module into the guarantees.
part of guarantees

// A request changes the ship and the cut as it asks, and the inputs still describe all the rest.
proof fn requests_keep_the_inputs(inputs: Inputs, request: Request) {
  claim every given: Passage {
    if inputs.describe(given)
        and given.cut_cm is none
        and as_requested(given, request) returns passage {
      is_ship_for(request, passage.ship, inputs.ship)
        and passage.cut_cm == request.cut_cm
        and describe_but_for_draft(inputs, passage)
    }
  }
}

spec fn describe_but_for_draft(inputs: Inputs, passage: Passage) -> Bool {
  passage.ship.length_m == inputs.ship.length_m
    and Inputs { ..inputs, ship: passage.ship }.describe(passage)
}

proof fn any_cleared_passage_is_safe(
  inputs: Inputs,
  departure: Seconds,
  situation: Situation,
  fall: Fraction,
) {
  require arises(situation, inputs, departure)
  claim every passage: Passage {
    if describe_but_for_draft(inputs, passage)
        and fall.is_within(0, safety.cut(passage))
        and judge(passage, departure) returns judgment
        and judgment.verdict is :cleared {
      keeps_limits_after(fall, situation, Inputs { ..inputs, ship: passage.ship })
    }
  } by {
    if judge(passage, departure) returns judgment {
      loaded = Inputs { ..inputs, ship: passage.ship }
      survives_a_fall(loaded, passage, departure, situation, judgment.findings[situation.leg], fall)
    }
  }
}

proof fn true_figures_never_flatter(inputs: Inputs, departure: Seconds, situation: Situation) {
  require arises(situation, inputs, departure)
  claim every passage: Passage, finding: Finding {
    if inputs.describe(passage)
        and figures.are_true(finding, passage, passage.legs[situation.leg], departure) {
      flatters_nothing(finding, situation, inputs)
    }
  } by {
    bridge_is_bounded(inputs, passage, departure, situation, finding)
    current_is_bounded(inputs, passage, departure, situation, finding)
    if finding.under_keel is not none {
      figures_bound_conditions(inputs, passage, departure, situation, finding)
    }
  }
}

proof fn is_within_occupancy(inputs: Inputs, leg: Leg, departure: Int, situation: Situation) {
  require arises(situation, inputs, departure)
  require motion.is_occupancy(
    leg.occupancy,
    inputs.segments(),
    situation.leg,
    inputs.ship.length_m.units,
  )
  claim situation.now.is_within(departure + leg.occupancy.enters, departure + leg.occupancy.leaves)
  claim leg.occupancy.slowest.units <= situation.speed <= leg.occupancy.fastest.units

  segments = inputs.segments()
  elapsed = situation.now.plus(-departure)
  stern_out = motion.start_of(segments, situation.leg + 1) + inputs.ship.length_m.units
  at_least_follows(
    elapsed,
    time_to(segments, motion.start_of(segments, situation.leg)),
    leg.occupancy.enters,
  )
  at_most_follows(elapsed, time_to(segments, stern_out), leg.occupancy.leaves)
}

proof fn at_least_follows(a: Fraction, b: Fraction, level: Int) {
  require a.minus(b).is_at_least(0), b.is_at_least(level)
  claim a.is_at_least(level)
}

proof fn at_most_follows(a: Fraction, b: Fraction, level: Int) {
  require a.minus(b).is_at_most(0), b.is_at_most(level)
  claim a.is_at_most(level)
}

proof fn least_difference(a: Fraction, b: Fraction, least_a: Int, most_b: Int) {
  require a.is_at_least(least_a), b.is_at_most(most_b)
  claim a.minus(b).is_at_least(least_a - most_b)
}

proof fn reads_the_tide(table: TideTable, curve: Curve, now: Fraction) {
  require tide_matches(table, curve)
  claim tide_at(table, now) == read_off(curve.points, curve.max_gap, now)
}

proof fn reads_the_current(table: CurrentTable, curve: Curve, now: Fraction) {
  require current_matches(table, curve)
  claim current_at(table, now) == read_off(curve.points, curve.max_gap, now)
}

proof fn reads_the_squat(table: SquatTable, curve: Curve, speed: Fraction) {
  require squat_matches(table, curve)
  claim squat_at(table, speed) == read_off(curve.points, curve.max_gap, speed)

  rows = table.map(row => Point { x: row.knots.units, y: row.squat_cm })
  prove curve.points
    == if table.any(row => row.knots == 0) { rows } else { [Point { x: 0, y: 0 }] + rows }
}

// The squat table reaches the ship's speed through the water, and gives no more than the figure.
proof fn squat_is_bounded(
  passage: Passage,
  leg: Leg,
  departure: Seconds,
  met: CurrentFigures,
  squat_cm: Int,
  speed: Int,
  current: Fraction,
) {
  spec from = departure + leg.occupancy.enters
  spec to = departure + leg.occupancy.leaves
  spec toward_berth = if passage.direction is :inbound { speed } else { -speed }
  spec water_speed = current.plus(-toward_berth).abs()

  require figures.is_true_current(met, passage, leg, from, to)
  require met.squat_cm is some(cm) and cm == squat_cm
  require exact.bounds(leg.current, from, to, current)
  require leg.occupancy.slowest.units <= speed <= leg.occupancy.fastest.units

  claim read_off(leg.squat.points, leg.squat.max_gap, water_speed) is some(squat)
    and squat.is_at_most(squat_cm)

  most = met.water_speed.units
  prove safety.water_speed_is_within(most, passage, leg, from, to)
  exact.holds_between(leg.squat, 0, most, water_speed)
}

// Whether the keel would still have its reported clearance with the water `cut` lower.
spec fn has_room_for(cut: Int, predicted: Conditions, finding: Finding) -> Bool {
  finding.under_keel is some(keel) and predicted.under_keel.is_at_least(keel.actual_cm + cut)
}

proof fn figures_bound_conditions(
  inputs: Inputs,
  passage: Passage,
  departure: Seconds,
  situation: Situation,
  finding: Finding,
) {
  spec leg = passage.legs[situation.leg]

  require arises(situation, inputs, departure), inputs.describe(passage)
  require safety.has_data(passage, leg, departure),
    figures.are_true(finding, passage, leg, departure)

  claim conditions(situation, inputs) is some(real)
    and is_no_worse(real, finding)
    and has_room_for(safety.cut(passage), real, finding)

  from = departure + leg.occupancy.enters
  to = departure + leg.occupancy.leaves
  now = situation.now
  is_within_occupancy(inputs, leg, departure, situation)
  exact.holds_between(leg.tide, from, to, now)
  exact.holds_between(leg.current, from, to, now)

  if inputs.forecast.tides.get(leg.stretch.tide) is some(tides)
      and inputs.forecast.currents.get(leg.stretch.current) is some(currents)
      and inputs.ship.squat.get(leg.stretch.squat) is some(squats)
      and finding.current is some(met)
      and met.squat_cm is some(squat_cm) {
    reads_the_tide(tides, leg.tide, now)
    reads_the_current(currents, leg.current, now)
    if tide_at(tides, now) is some(tide) and current_at(currents, now) is some(current) {
      toward_berth = if inputs.plan.direction is :inbound {
        situation.speed
      } else {
        -situation.speed
      }

      water_speed = current.plus(-toward_berth).abs()
      squat_is_bounded(passage, leg, departure, met, squat_cm, situation.speed, current)
      reads_the_squat(squats, leg.squat, water_speed)
      if squat_at(squats, water_speed) is some(squat) {
        clearances_are_bounded(passage, leg, departure, finding, tide, current, squat)
      }
    }
  }
}

proof fn clearances_are_bounded(
  passage: Passage,
  leg: Leg,
  departure: Seconds,
  finding: Finding,
  tide: Fraction,
  current: Fraction,
  squat: Fraction,
) {
  spec from = departure + leg.occupancy.enters
  spec to = departure + leg.occupancy.leaves
  spec predicted = conditions_from(tide, current, squat, leg.stretch, passage.ship)

  require figures.are_true(finding, passage, leg, departure)
  require finding.under_keel is not none
  require finding.current?.squat_cm is some(cm) and squat.is_at_most(cm)
  require exact.bounds(leg.tide, from, to, tide), exact.bounds(leg.current, from, to, current)

  claim is_no_worse(predicted, finding) and has_room_for(safety.cut(passage), predicted, finding)

  if finding.tide is some(water) and finding.current is some(met) and met.squat_cm is some(cm) {
    prove safety.current_is_within(met.strongest.units, leg, from, to)
    least_difference(tide, squat, water.lowest_cm + safety.cut(passage), cm)
  }

  if finding.tide?.overhead is some(overhead) {
    prove safety.mast_clears(overhead.actual_cm, passage, leg, from, to)
  }
}

proof fn bridge_is_bounded(
  inputs: Inputs,
  passage: Passage,
  departure: Seconds,
  situation: Situation,
  finding: Finding,
) {
  spec leg = passage.legs[situation.leg]

  require arises(situation, inputs, departure), inputs.describe(passage)
  require figures.are_true(finding, passage, leg, departure)

  claim if finding.tide?.overhead is some(overhead) {
    room_overhead(situation, inputs) is some(room) and room.is_at_least(overhead.actual_cm)
  }

  from = departure + leg.occupancy.enters
  to = departure + leg.occupancy.leaves
  if finding.tide?.overhead is some(overhead)
      and inputs.forecast.tides.get(leg.stretch.tide) is some(tides) {
    is_within_occupancy(inputs, leg, departure, situation)
    exact.holds_between(leg.tide, from, to, situation.now)
    reads_the_tide(tides, leg.tide, situation.now)
    prove safety.mast_clears(overhead.actual_cm, passage, leg, from, to)
  }
}

proof fn current_is_bounded(
  inputs: Inputs,
  passage: Passage,
  departure: Seconds,
  situation: Situation,
  finding: Finding,
) {
  spec leg = passage.legs[situation.leg]

  require arises(situation, inputs, departure), inputs.describe(passage)
  require figures.are_true(finding, passage, leg, departure)

  claim if finding.current is some(met) {
    current_met(situation, inputs) is some(real) and real.abs().is_at_most(met.strongest.units)
  }

  from = departure + leg.occupancy.enters
  to = departure + leg.occupancy.leaves
  if finding.current is some(met)
      and inputs.forecast.currents.get(leg.stretch.current) is some(currents) {
    is_within_occupancy(inputs, leg, departure, situation)
    exact.holds_between(leg.current, from, to, situation.now)
    reads_the_current(currents, leg.current, situation.now)
    prove safety.current_is_within(met.strongest.units, leg, from, to)
  }
}

proof fn limits_are_kept(
  inputs: Inputs,
  passage: Passage,
  leg: Leg,
  departure: Seconds,
  finding: Finding,
  real: Conditions,
) {
  require inputs.supply(leg), identical(passage.ship, inputs.ship), is_no_worse(real, finding)
  require safety.is_safe(passage, leg, departure),
    figures.are_true(finding, passage, leg, departure)
  claim keeps_limits(real, inputs, leg.stretch)

  margin = safety.keel_margin(passage, leg)
  share = Fraction {
    numerator: inputs.ship.draft_cm * leg.margins.under_keel_percent.units,
    denominator: 10_000,
  }

  least_difference(real.under_keel, share, margin, margin)
}

proof fn survives_a_fall(
  inputs: Inputs,
  passage: Passage,
  departure: Seconds,
  situation: Situation,
  finding: Finding,
  fall: Fraction,
) {
  spec leg = passage.legs[situation.leg]

  require arises(situation, inputs, departure), inputs.describe(passage)
  require safety.is_safe(passage, leg, departure),
    figures.are_true(finding, passage, leg, departure)
  require fall.is_within(0, safety.cut(passage))

  claim keeps_limits_after(fall, situation, inputs)

  figures_bound_conditions(inputs, passage, departure, situation, finding)
  if conditions(situation, inputs) is some(predicted) {
    figures_allow_for(fall, safety.cut(passage), predicted, finding)
    limits_are_kept(inputs, passage, leg, departure, finding, predicted.after(fall))
  }
}

proof fn figures_allow_for(fall: Fraction, cut: Int, predicted: Conditions, finding: Finding) {
  require fall.is_within(0, cut)
  require is_no_worse(predicted, finding), has_room_for(cut, predicted, finding)
  claim is_no_worse(predicted.after(fall), finding)

  // The keel's figure already has the whole cut taken off, and the fall is no more than that.
  if finding.under_keel is some(keel) {
    least_difference(predicted.under_keel, fall, keel.actual_cm + cut, cut)
  }
}

proof fn time_moves_on(segments: [Segment], from: Int, to: Int) {
  require segments.size > 0, from <= to
  claim motion.ticks_to(segments, from) <= motion.ticks_to(segments, to)
  decreases to - from

  if from < to { time_moves_on(segments, from, to - 1) }
}
