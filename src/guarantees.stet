// What a controller can rely on, from the four inputs to the verdict. The guarantees come first,
// then the terms that they use, and last the slips that no input can have.
//
// They speak of the real hull at any instant, and read the supplied tables exactly. They don't use
// safety.stet or a `Passage`'s legs, so they would also catch a mistake in those. All that they
// take from a `Passage` is its ship, and `is_ship_for` says from the inputs what that has to be.
part proofs/guarantees

import ./channel { Stretch }
import ./curve { Curve, Point }
import ./exact { Fraction, read_off }
import ./figures
import ./forecast { CurrentTable, TideTable, current_matches, tide_matches }
import ./inputs { Inputs }
import ./instant { Seconds }
import ./judgment { judge }
import ./limits { CurrentFigures, Finding }
import ./loading { is_same_ship }
import ./motion
import ./passage { Leg, Passage }
import ./safety
import ./ship { DraftError, Ship, SquatTable, squat_matches }
import ./timetable { Segment }
import ./units { Cut }

// A cleared ship has data for every instant that any part of it is in a stretch, and keeps every
// limit then. That holds at its own draft or another, with the hull, mast and squat that it has
// there. It holds with a cut or without, and wherever the real tide is, from its prediction down to
// the whole cut below it. `fall` is how much of the cut has come at that instant and place.
pub proof fn a_cleared_ship_is_safe(
  inputs: Inputs,
  request: Request,
  departure: Seconds,
  situation: Situation,
  fall: Fraction,
) {
  require arises(situation, inputs, departure), fall.is_within(0, request.cut_cm else 0)
  claim if Passage.new(inputs.channel, inputs.forecast, inputs.ship, inputs.plan) returns given
      and as_requested(given, request) returns passage
      and judge(passage, departure) returns judgment
      and judgment.verdict is :cleared {
    is_ship_for(request, passage.ship, inputs.ship)
      and keeps_limits_after(fall, situation, Inputs { ..inputs, ship: passage.ship })
  }

  requests_keep_the_inputs(inputs, request)
  any_cleared_passage_is_safe(inputs, departure, situation, fall)
}

// Cleared or not, and whichever tables fall short, no reported clearance is ever more than the ship
// really has, and no reported current is less.
pub proof fn no_figure_flatters(inputs: Inputs, departure: Seconds, situation: Situation) {
  require arises(situation, inputs, departure)
  claim if Passage.new(inputs.channel, inputs.forecast, inputs.ship, inputs.plan) returns passage
      and judge(passage, departure) returns judgment {
    flatters_nothing(judgment.findings[situation.leg], situation, inputs)
  }

  true_figures_never_flatter(inputs, departure, situation)
}

// The claims above aren't empty: they apply wherever the bow is, until the stern has left.
pub proof fn every_position_arises(inputs: Inputs, departure: Seconds, leg: Int, bow: Int) {
  spec segments = inputs.segments()
  spec bow_in = motion.start_of(segments, leg)
  spec stern_out = motion.start_of(segments, leg + 1) + inputs.ship.length_m.units
  spec now = time_to(segments, bow).plus(departure)

  require 0 <= leg < inputs.channel.stretches.size, bow_in <= bow < stern_out

  claim arises(Situation { now, leg, speed: motion.speed_at(segments, bow) }, inputs, departure)

  // The bow gets here after it enters the stretch, and before the stern leaves.
  time_moves_on(segments, bow_in, bow)
  time_moves_on(segments, bow, stern_out)
}

// What a caller may ask for before it judges a passage: another draft, a cut, both or neither.
pub data Request { draft_cm: Int?, cut_cm: Cut?, is_cut_first: Bool }

// Makes the library's own calls for each kind of request. Only the guarantee uses this.
pub fn as_requested(given: Passage, request: Request) -> Passage fails DraftError {
  match (request.draft_cm, request.cut_cm) {
    (none, none) => given
    (some(draft), none) => given.at_draft(draft)
    (none, some(cut)) => given.with_cut(cut)
    (some(draft), some(cut)) if request.is_cut_first => given.with_cut(cut).at_draft(draft)
    (some(draft), some(cut)) => given.at_draft(draft).with_cut(cut)
  }
}

// Whether `judged` is the ship that was given, at the draft that was asked for if there was one.
pub spec fn is_ship_for(request: Request, judged: Ship, given: Ship) -> Bool {
  match request.draft_cm {
    none => identical(judged, given)
    some(draft) => judged.draft_cm == draft and is_same_ship(judged, given)
  }
}

// One instant of a passage, in seconds since 1970, with a stretch of the route and a speed over the
// ground in hundredths of a knot.
pub spec data Situation { now: Fraction, leg: Int, speed: Int }

// Whether part of the hull is in the stretch at that instant, and the speed is one that the ship
// makes at some time while it's there.
pub spec fn arises(situation: Situation, inputs: Inputs, departure: Int) -> Bool {
  segments = inputs.segments()
  if not (0 <= situation.leg < segments.size) { return false }

  bow_in = motion.start_of(segments, situation.leg)
  stern_out = motion.start_of(segments, situation.leg + 1) + inputs.ship.length_m.units
  elapsed = situation.now.plus(-departure)
  elapsed.minus(time_to(segments, bow_in)).is_at_least(0)
    and elapsed.minus(time_to(segments, stern_out)).is_at_most(0)
    and any bow in bow_in..stern_out { motion.speed_at(segments, bow) == situation.speed }
}

spec fn time_to(segments: [Segment], bow: Int) -> Fraction {
  require segments.size > 0

  Fraction {
    numerator: motion.ticks_to(segments, bow),
    denominator: motion.ticks_per_second(segments),
  }
}

// The clearances are in centimeters, and the current is in hundredths of a knot.
pub spec data Conditions { under_keel: Fraction, overhead: Fraction?, current: Fraction }

// This is none if a supplied table is silent.
pub spec fn conditions(situation: Situation, inputs: Inputs) -> Conditions? {
  stretch = try inputs.route().get(situation.leg)
  tide = try tide_at(try inputs.forecast.tides.get(stretch.tide), situation.now)
  current = try current_at(try inputs.forecast.currents.get(stretch.current), situation.now)
  toward_berth = if inputs.plan.direction is :inbound { situation.speed } else { -situation.speed }
  squat = try squat_at(try inputs.ship.squat.get(stretch.squat), current.plus(-toward_berth).abs())
  conditions_from(tide, current, squat, stretch, inputs.ship)
}

spec fn conditions_from(
  tide: Fraction,
  current: Fraction,
  squat: Fraction,
  stretch: Stretch,
  ship: Ship,
) -> Conditions {
  Conditions {
    under_keel: tide.minus(squat).plus(stretch.depth_cm - ship.draft_cm),
    overhead: stretch.bridge_height_cm.map(height => whole(height - ship.air_draft_cm).minus(tide)),
    current,
  }
}

// With the water `fall` centimeters lower, the keel has that much less room and the mast that much
// more.
spec fn Conditions.after(self, fall: Fraction) -> Conditions {
  Conditions {
    ..self,
    under_keel: @under_keel.minus(fall),
    overhead: @overhead.map(room => room.minus(whole(0).minus(fall))),
  }
}

pub spec fn keeps_limits_after(fall: Fraction, situation: Situation, inputs: Inputs) -> Bool {
  conditions(situation, inputs) is some(predicted)
    and keeps_limits(predicted.after(fall), inputs, inputs.route()[situation.leg])
}

spec fn whole(number: Int) -> Fraction { Fraction { numerator: number, denominator: 1 } }

spec fn tide_at(table: TideTable, now: Fraction) -> Fraction? {
  points = table.readings.map(reading => Point { x: reading.time.seconds, y: reading.height_cm })
  read_off(points, table.max_gap_minutes * 60, now)
}

spec fn current_at(table: CurrentTable, now: Fraction) -> Fraction? {
  points = table.readings.map(reading => Point { x: reading.time.seconds, y: reading.knots.units })
  read_off(points, table.max_gap_minutes * 60, now)
}

spec fn squat_at(table: SquatTable, water_speed: Fraction) -> Fraction? {
  rows = table.map(row => Point { x: row.knots.units, y: row.squat_cm })
  points = if table.any(row => row.knots == 0) { rows } else { [Point { x: 0, y: 0 }] + rows }
  read_off(points, Int.max_value(), water_speed)
}

pub spec fn keeps_limits(real: Conditions, inputs: Inputs, stretch: Stretch) -> Bool {
  margins = stretch.margins else inputs.channel.margins
  share = Fraction {
    numerator: inputs.ship.draft_cm * margins.under_keel_percent.units,
    denominator: 10_000,
  }

  step = inputs.plan.stretches.get(stretch.name) else return false

  real.under_keel.is_at_least(margins.under_keel_cm)
    and real.under_keel.minus(share).is_at_least(0)
    and (if real.overhead is some(overhead) { overhead.is_at_least(margins.overhead_cm) })
    and (if stretch.max_current_knots is some(limit) { real.current.abs().is_at_most(limit.units) })
    and every rule in stretch.tug_rules {
      step.tugs >= rule.tugs
        or (rule.length_over_m is some(length) and inputs.ship.length_m <= length)
        or (rule.draft_over_cm is some(draft) and inputs.ship.draft_cm <= draft)
        or (rule.current_over_knots is some(knots) and real.current.abs().is_at_most(knots.units))
    }
}

pub spec fn is_no_worse(real: Conditions, finding: Finding) -> Bool {
  (finding.under_keel is some(keel) and real.under_keel.is_at_least(keel.actual_cm))
    and (finding.current is some(met) and real.current.abs().is_at_most(met.strongest.units))
    and if real.overhead is some(room) {
      finding.tide?.overhead is some(overhead) and room.is_at_least(overhead.actual_cm)
    }
}

// The keel is only given with all three tables, but the bridge and the current each need just one.
pub spec fn flatters_nothing(finding: Finding, situation: Situation, inputs: Inputs) -> Bool {
  (if finding.under_keel is not none {
    conditions(situation, inputs) is some(real) and is_no_worse(real, finding)
  })
    and (if finding.tide?.overhead is some(overhead) {
      room_overhead(situation, inputs) is some(room) and room.is_at_least(overhead.actual_cm)
    })
    and if finding.current is some(met) {
      current_met(situation, inputs) is some(real) and real.abs().is_at_most(met.strongest.units)
    }
}

spec fn room_overhead(situation: Situation, inputs: Inputs) -> Fraction? {
  stretch = try inputs.route().get(situation.leg)
  tide = try tide_at(try inputs.forecast.tides.get(stretch.tide), situation.now)
  whole((try stretch.bridge_height_cm) - inputs.ship.air_draft_cm).minus(tide)
}

spec fn current_met(situation: Situation, inputs: Inputs) -> Fraction? {
  stretch = try inputs.route().get(situation.leg)
  current_at(try inputs.forecast.currents.get(stretch.current), situation.now)
}

// The guarantees take the inputs to be true. The rest of this file rules out three slips in them.

// Whatever a table allows, no ship is judged on a straight line that lasts for over an hour between
// two readings that differ.
pub proof fn changing_water_is_read_every_hour(inputs: Inputs) {
  claim every _, table in inputs.forecast.tides {
    every i in 1..table.readings.size {
      (a, b) = (table.readings[i - 1], table.readings[i])
      apart = b.time.seconds - a.time.seconds
      if 3600 < apart <= table.max_gap_minutes * 60 { a.height_cm == b.height_cm }
    }
  }

  claim every _, table in inputs.forecast.currents {
    every i in 1..table.readings.size {
      (a, b) = (table.readings[i - 1], table.readings[i])
      apart = b.time.seconds - a.time.seconds
      if 3600 < apart <= table.max_gap_minutes * 60 { a.knots == b.knots }
    }
  }
}

// No ship is judged on a reading that no real tide could give.
pub proof fn no_tide_is_beyond_20_meters(inputs: Inputs) {
  claim every _, table in inputs.forecast.tides {
    every reading in table.readings { reading.height_cm.abs() <= 2000 }
  }
}

// No ship is held to a percentage that asks for something, but for less than a hundredth of its
// draft.
pub proof fn no_percentage_is_a_fraction(inputs: Inputs) {
  claim not (0 < inputs.channel.margins.under_keel_percent.units < 100)
  claim every stretch in inputs.channel.stretches {
    if stretch.margins is some(own) { not (0 < own.under_keel_percent.units < 100) }
  }
}
