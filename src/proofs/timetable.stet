// Lemmas that tie the times and speeds in `occupancies` to the specification in motion.stet.
part of timetable

// Whether the true time at which the bow has come this far is within these bounds.
spec fn Elapsed.brackets(self, segments: [Segment], bow: Int) -> Bool {
  require segments.size > 0

  @least_ms * motion.ticks_per_second(segments) <= 1000 * motion.ticks_to(segments, bow)
    and 1000 * motion.ticks_to(segments, bow) <= @most_ms * motion.ticks_per_second(segments)
}

spec fn Elapsed.spread_ms(self) -> Int { @most_ms - @least_ms }

// Whether the bow is in stretch `i` for all of the way from `from` to `to`, or past the last one.
spec fn is_within(segments: [Segment], i: Int, from: Int, to: Int) -> Bool {
  0 <= i < segments.size
    and motion.start_of(segments, i) <= from <= to
    and (i == segments.size - 1 or to <= motion.start_of(segments, i + 1))
}

proof fn start_without_first(segments: [Segment], i: Int) {
  require 0 < i <= segments.size
  claim motion.start_of(segments, i)
    == segments[0].length.units + motion.start_of(segments[1..], i - 1)

  if i > 1 { start_without_first(segments, i - 1) }
}

proof fn speed_within(segments: [Segment], i: Int, bow: Int) {
  require is_within(segments, i, bow, bow + 1)
  claim motion.speed_at(segments, bow) == segments[i].speed.units

  start_without_first(segments, i + 1)
  if i > 0 {
    speed_within(segments[1..], i - 1, bow - segments[0].length.units)
  }
}

// How many times `ticks_per_second` holds the factor for segment `i`.
spec fn other_speeds(segments: [Segment], i: Int) -> Int {
  require 0 <= i < segments.size
  claim result > 0

  if i > 0 {
    return segments[0].speed.units * other_speeds(segments[1..], i - 1)
  }

  if segments.size == 1 { 1 } else { segments[1].speed.units * other_speeds(segments[1..], 0) }
}

proof fn speed_is_a_factor(segments: [Segment], i: Int) {
  require 0 <= i < segments.size
  claim motion.ticks_per_second(segments)
    == 1852 * segments[i].speed.units * other_speeds(segments, i)

  if segments.size > 1 { speed_is_a_factor(segments[1..], max(i - 1, 0)) }
}

// The division in `ticks_per_cm` leaves no remainder, so the specification's times are exact.
pub proof fn ticks_are_exact(segments: [Segment], i: Int) {
  require 0 <= i < segments.size
  claim motion.ticks_per_cm(segments, segments[i].speed.units) * segments[i].speed.units * 1852
    == 3600 * motion.ticks_per_second(segments)

  speed_is_a_factor(segments, i)
}

proof fn ticks_within(segments: [Segment], i: Int, from: Int, to: Int) {
  require is_within(segments, i, from, to)
  claim motion.ticks_to(segments, to)
    == motion.ticks_to(segments, from)
      + (to - from) * motion.ticks_per_cm(segments, segments[i].speed.units)
  decreases to - from

  if from < to {
    ticks_within(segments, i, from, to - 1)
    speed_within(segments, i, to - 1)
  }
}

// Rounding a segment's milliseconds outward keeps the true time between the bounds.
proof fn still_brackets(
  segments: [Segment],
  i: Int,
  from: Int,
  cm: Int,
  before: Elapsed,
  after: Elapsed,
) {
  spec rate = segments[i].speed.units * 1852

  require is_within(segments, i, from, from + cm), before.brackets(segments, from)
  require (after.least_ms - before.least_ms) * rate <= cm * 3_600_000
  require (after.most_ms - before.most_ms) * rate >= cm * 3_600_000

  claim after.brackets(segments, from + cm)

  ticks_within(segments, i, from, from + cm)
  ticks_are_exact(segments, i)
}

proof fn speed_range_grows(
  segments: [Segment],
  i: Int,
  start: Int,
  from: Int,
  to: Int,
  slowest: Int,
  fastest: Int,
) {
  spec speed = segments[i].speed.units

  require is_within(segments, i, from, to), start <= from < to
  require if start == from {
    slowest == speed and fastest == speed
  } else {
    motion.has_speed_range(slowest, fastest, segments, start, from)
  }

  claim motion.has_speed_range(min(slowest, speed), max(fastest, speed), segments, start, to)

  prove every bow in from..to { motion.speed_at(segments, bow) == speed } by {
    speed_within(segments, i, bow)
  }
}

proof fn rounds_outward(segments: [Segment], bow: Int, elapsed: Elapsed) {
  require segments.size > 0,
    elapsed.brackets(segments, bow),
    elapsed.spread_ms() <= segments.size + 1
  claim motion.rounds_down_to(elapsed.least_ms / 1000, segments, motion.ticks_to(segments, bow))
  claim motion.rounds_up_to(
    elapsed.most_ms.ceil_div(1000),
    segments,
    motion.ticks_to(segments, bow),
  )
}
