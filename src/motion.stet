// How the ship really moves, a centimeter at a time and with no rounding. This is the specification
// that the proofs hold timetable.stet to, and it calls none of that code.
//
// `runs` has one run for each stretch, in the order that they're sailed. `bow` is how many
// centimeters the bow has come since the departure. Speeds are in hundredths of a knot.
import ./timetable { Occupancy, Run }

// Where the bow is as it enters stretch `i`, which is also where the stretch before it ends.
pub spec fn start_of(runs: [Run], i: Int) -> Int {
  claim result >= 0

  if 0 < i <= runs.size { start_of(runs, i - 1) + runs[i - 1].length.units } else { 0 }
}

// The speed over the next centimeter. Past the end of the channel, the ship holds its last speed.
pub spec fn speed_at(runs: [Run], bow: Int) -> Int {
  require runs.size > 0
  claim any run in runs { run.speed.units == result }

  if runs.size == 1 or bow < runs[0].length.units { return runs[0].speed.units }
  speed_at(runs[1..], bow - runs[0].length.units)
}

// A tick is so short that a centimeter takes a whole number of them at each of the planned speeds.
pub spec fn ticks_per_second(runs: [Run]) -> Int {
  claim result > 0

  if runs.is_empty() { 1852 } else { runs[0].speed.units * ticks_per_second(runs[1..]) }
}

// A hundredth of a knot is 1,852 centimeters in 3,600 seconds.
pub spec fn ticks_per_cm(runs: [Run], speed: Int) -> Int {
  require speed > 0

  3600 * (ticks_per_second(runs) / (1852 * speed))
}

// The time from the departure until the bow has come this far.
pub spec fn ticks_to(runs: [Run], bow: Int) -> Int {
  require runs.size > 0

  if bow <= 0 {
    0
  } else {
    ticks_to(runs, bow - 1) + ticks_per_cm(runs, speed_at(runs, bow - 1))
  }
}

// Whether `found` describes the time that any part of a hull of `hull` centimeters is in stretch
// `i`.
pub spec fn is_occupancy(found: Occupancy, runs: [Run], i: Int, hull: Int) -> Bool {
  require 0 <= i < runs.size

  bow_in = start_of(runs, i)
  stern_out = start_of(runs, i + 1) + hull
  rounds_down_to(found.enters, runs, ticks_to(runs, bow_in))
    and rounds_up_to(found.leaves, runs, ticks_to(runs, stern_out))
    and has_speed_range(found.slowest.units, found.fastest.units, runs, bow_in, stern_out)
}

// How far rounding may move a time: a second, and a millisecond for each stretch and one more.
pub spec fn slack_ms(runs: [Run]) -> Int { 1000 + runs.size + 1 }

pub spec fn rounds_down_to(seconds: Int, runs: [Run], ticks: Int) -> Bool {
  early = ticks - seconds * ticks_per_second(runs)
  0 <= early and early * 1000 < slack_ms(runs) * ticks_per_second(runs)
}

pub spec fn rounds_up_to(seconds: Int, runs: [Run], ticks: Int) -> Bool {
  late = seconds * ticks_per_second(runs) - ticks
  0 <= late and late * 1000 < slack_ms(runs) * ticks_per_second(runs)
}

// Whether these are the least and the greatest speeds while the bow goes from `from` to `to`.
pub spec fn has_speed_range(slowest: Int, fastest: Int, runs: [Run], from: Int, to: Int) -> Bool {
  require runs.size > 0

  (every bow in from..to { slowest <= speed_at(runs, bow) <= fastest })
    and (any bow in from..to { speed_at(runs, bow) == slowest })
    and (any bow in from..to { speed_at(runs, bow) == fastest })
}
