// Lemmas that tie the times and speeds in `occupancies` to the specification in motion.stet.
part of timetable

// Whether the true time at which the bow has come this far is within these bounds.
spec fn Elapsed.brackets(self, runs: [Run], bow: Int) -> Bool {
  require runs.size > 0

  @least_ms * motion.ticks_per_second(runs) <= 1000 * motion.ticks_to(runs, bow)
    and 1000 * motion.ticks_to(runs, bow) <= @most_ms * motion.ticks_per_second(runs)
}

spec fn Elapsed.spread_ms(self) -> Int { @most_ms - @least_ms }

// Whether the bow is in stretch `i` for all of the way from `from` to `to`, or past the last one.
spec fn is_within(runs: [Run], i: Int, from: Int, to: Int) -> Bool {
  0 <= i < runs.size
    and motion.start_of(runs, i) <= from <= to
    and (i == runs.size - 1 or to <= motion.start_of(runs, i + 1))
}

proof fn start_without_first(runs: [Run], i: Int) {
  require 0 < i <= runs.size
  claim motion.start_of(runs, i) == runs[0].length.units + motion.start_of(runs[1..], i - 1)

  if i > 1 { start_without_first(runs, i - 1) }
}

proof fn speed_within(runs: [Run], i: Int, bow: Int) {
  require is_within(runs, i, bow, bow + 1)
  claim motion.speed_at(runs, bow) == runs[i].speed.units

  start_without_first(runs, i + 1)
  if i > 0 { speed_within(runs[1..], i - 1, bow - runs[0].length.units) }
}

// How many times `ticks_per_second` holds the factor for run `i`.
spec fn other_speeds(runs: [Run], i: Int) -> Int {
  require 0 <= i < runs.size
  claim result > 0

  if i > 0 { return runs[0].speed.units * other_speeds(runs[1..], i - 1) }
  if runs.size == 1 { 1 } else { runs[1].speed.units * other_speeds(runs[1..], 0) }
}

proof fn speed_is_a_factor(runs: [Run], i: Int) {
  require 0 <= i < runs.size
  claim motion.ticks_per_second(runs) == 1852 * runs[i].speed.units * other_speeds(runs, i)

  if runs.size > 1 { speed_is_a_factor(runs[1..], max(i - 1, 0)) }
}

// The division in `ticks_per_cm` leaves no remainder, so the specification's times are exact.
pub proof fn ticks_are_exact(runs: [Run], i: Int) {
  require 0 <= i < runs.size
  claim motion.ticks_per_cm(runs, runs[i].speed.units) * runs[i].speed.units * 1852
    == 3600 * motion.ticks_per_second(runs)

  speed_is_a_factor(runs, i)
}

proof fn ticks_within(runs: [Run], i: Int, from: Int, to: Int) {
  require is_within(runs, i, from, to)
  claim motion.ticks_to(runs, to)
    == motion.ticks_to(runs, from) + (to - from) * motion.ticks_per_cm(runs, runs[i].speed.units)
  decreases to - from

  if from < to {
    ticks_within(runs, i, from, to - 1)
    speed_within(runs, i, to - 1)
  }
}

// Rounding a run's milliseconds outward keeps the true time between the bounds.
proof fn still_brackets(runs: [Run], i: Int, from: Int, cm: Int, before: Elapsed, after: Elapsed) {
  spec rate = runs[i].speed.units * 1852

  require is_within(runs, i, from, from + cm), before.brackets(runs, from)
  require (after.least_ms - before.least_ms) * rate <= cm * 3_600_000
  require (after.most_ms - before.most_ms) * rate >= cm * 3_600_000

  claim after.brackets(runs, from + cm)

  ticks_within(runs, i, from, from + cm)
  ticks_are_exact(runs, i)
}

proof fn speed_range_grows(
  runs: [Run],
  i: Int,
  start: Int,
  from: Int,
  to: Int,
  slowest: Int,
  fastest: Int,
) {
  spec speed = runs[i].speed.units

  require is_within(runs, i, from, to), start <= from < to
  require if start == from {
    slowest == speed and fastest == speed
  } else {
    motion.has_speed_range(slowest, fastest, runs, start, from)
  }

  claim motion.has_speed_range(min(slowest, speed), max(fastest, speed), runs, start, to)

  prove every bow in from..to { motion.speed_at(runs, bow) == speed } by {
    speed_within(runs, i, bow)
  }
}

proof fn rounds_outward(runs: [Run], bow: Int, elapsed: Elapsed) {
  require runs.size > 0, elapsed.brackets(runs, bow), elapsed.spread_ms() <= runs.size + 1
  claim motion.rounds_down_to(elapsed.least_ms / 1000, runs, motion.ticks_to(runs, bow))
  claim motion.rounds_up_to(elapsed.most_ms.ceil_div(1000), runs, motion.ticks_to(runs, bow))
}
