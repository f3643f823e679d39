// How the ship really moves, a centimeter at a time and with no rounding. This is the specification
// that the proofs hold timetable.stet to, and it calls none of that code.
//
// `segments` has one segment for each stretch, in the order that they're sailed. `bow` is how many
// centimeters the bow has come since the departure. Speeds are in hundredths of a knot.
import ./timetable { Occupancy, Segment }

// Where the bow is as it enters stretch `i`, which is also where the stretch before it ends.
pub spec fn start_of(segments: [Segment], i: Int) -> Int {
  claim result >= 0

  if 0 < i <= segments.size { start_of(segments, i - 1) + segments[i - 1].length.units } else { 0 }
}

// The speed over the next centimeter. Past the end of the channel, the ship holds its last speed.
pub spec fn speed_at(segments: [Segment], bow: Int) -> Int {
  require segments.size > 0
  claim any segment in segments { segment.speed.units == result }

  if segments.size == 1 or bow < segments[0].length.units { return segments[0].speed.units }
  speed_at(segments[1..], bow - segments[0].length.units)
}

// A tick is so short that a centimeter takes a whole number of them at each of the planned speeds.
pub spec fn ticks_per_second(segments: [Segment]) -> Int {
  claim result > 0

  if segments.is_empty() { 1852 } else { segments[0].speed.units * ticks_per_second(segments[1..]) }
}

// A hundredth of a knot is 1,852 centimeters in 3,600 seconds.
pub spec fn ticks_per_cm(segments: [Segment], speed: Int) -> Int {
  require speed > 0

  3600 * (ticks_per_second(segments) / (1852 * speed))
}

// The time from the departure until the bow has come this far.
pub spec fn ticks_to(segments: [Segment], bow: Int) -> Int {
  require segments.size > 0

  if bow <= 0 {
    0
  } else {
    ticks_to(segments, bow - 1) + ticks_per_cm(segments, speed_at(segments, bow - 1))
  }
}

// Whether `found` describes the time that any part of a hull of `hull` centimeters is in stretch
// `i`.
pub spec fn is_occupancy(found: Occupancy, segments: [Segment], i: Int, hull: Int) -> Bool {
  require 0 <= i < segments.size

  bow_in = start_of(segments, i)
  stern_out = start_of(segments, i + 1) + hull
  rounds_down_to(found.enters, segments, ticks_to(segments, bow_in))
    and rounds_up_to(found.leaves, segments, ticks_to(segments, stern_out))
    and has_speed_range(found.slowest.units, found.fastest.units, segments, bow_in, stern_out)
}

// How far rounding may move a time: a second, and a millisecond for each stretch and one more.
pub spec fn slack_ms(segments: [Segment]) -> Int { 1000 + segments.size + 1 }

pub spec fn rounds_down_to(seconds: Int, segments: [Segment], ticks: Int) -> Bool {
  early = ticks - seconds * ticks_per_second(segments)
  0 <= early and early * 1000 < slack_ms(segments) * ticks_per_second(segments)
}

pub spec fn rounds_up_to(seconds: Int, segments: [Segment], ticks: Int) -> Bool {
  late = seconds * ticks_per_second(segments) - ticks
  0 <= late and late * 1000 < slack_ms(segments) * ticks_per_second(segments)
}

// Whether these are the least and the greatest speeds while the bow goes from `from` to `to`.
pub spec fn has_speed_range(
  slowest: Int,
  fastest: Int,
  segments: [Segment],
  from: Int,
  to: Int,
) -> Bool {
  require segments.size > 0

  (every bow in from..to { slowest <= speed_at(segments, bow) <= fastest })
    and (any bow in from..to { speed_at(segments, bow) == slowest })
    and (any bow in from..to { speed_at(segments, bow) == fastest })
}
