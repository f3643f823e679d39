// When the ship is in each stretch. Times are counted from the departure, and don't depend on it,
// since planned speeds are over the ground.
part proofs/timetable

import ./motion
import ./units { Knots, Meters }

pub type Speed = Knots where it > 0

// A distance that the bow covers at one speed.
pub data Run { length: Meters, speed: Speed }

// Covers all the time that any part of the hull is in a stretch, and every speed in that time.
pub data Occupancy {
  enters: Int,  // seconds until the bow enters, rounded down
  leaves: Int,  // seconds until the stern leaves, rounded up
  slowest: Speed,
  fastest: Speed,
} where 0 <= enters <= leaves, slowest <= fastest

// Bounds on a time that's seldom a whole number of milliseconds.
data Elapsed { least_ms: Int = 0, most_ms: Int = 0 } where 0 <= least_ms <= most_ms

const meters_per_mile = 1852
const ms_per_hour = 3_600_000

fn Elapsed.after(self, run: Run) -> Elapsed {
  // The run takes exactly `numerator / denominator` milliseconds.
  spec numerator = run.length.units * 3_600_000
  spec denominator = run.speed.units * 1852
  claim (result.least_ms - @least_ms) * denominator <= numerator
  claim (result.most_ms - @most_ms) * denominator >= numerator
  claim result.spread_ms() <= @spread_ms() + 1

  distance = run.length.units * ms_per_hour
  rate = run.speed.units * meters_per_mile
  Elapsed { least_ms: @least_ms + distance / rate, most_ms: @most_ms + distance.ceil_div(rate) }
}

// Takes one run for each stretch, in the order that they're sailed.
pub fn occupancies(runs: [Run], ship_length: Meters) -> List<Occupancy> {
  claim result.size == runs.size
  claim every i in 0..runs.size { motion.is_occupancy(result[i], runs, i, ship_length.units) }

  var found = List<Occupancy>(), bow = Elapsed {}
  for i, run in runs {
    // The true time at which the bow enters this stretch is within the rounded bounds.
    invariant runs.is_empty() or bow.brackets(runs, motion.start_of(runs, i))

    found.push(occupancy(runs, i, bow, ship_length))
    proof still_brackets(runs, i, motion.start_of(runs, i), run.length.units, bow, bow.after(run))
    bow = bow.after(run)
  }

  found
}

// The occupancy of stretch `i`, which the bow enters at `entry`.
fn occupancy(runs: [Run], i: Size, entry: Elapsed, ship_length: Meters) -> Occupancy {
  spec bow_in = motion.start_of(runs, i)
  spec stern_out = motion.start_of(runs, i + 1) + ship_length.units

  require i < runs.size
  proved require entry.brackets(runs, bow_in) and entry.spread_ms() <= i
  claim motion.is_occupancy(result, runs, i, ship_length.units)

  var elapsed = entry.after(runs[i]), slowest = runs[i].speed, fastest = runs[i].speed
  spec var bow = motion.start_of(runs, i + 1)
  proof still_brackets(runs, i, bow_in, runs[i].length.units, entry, elapsed)
  proof speed_range_grows(runs, i, bow_in, bow_in, bow, slowest.units, fastest.units)

  // The stern leaves when the bow has gone a ship's length further, at the later stretches' speeds.
  var remaining: Meters? = ship_length
  for next in i + 1..runs.size {
    invariant if remaining is some(left) {
      bow == motion.start_of(runs, next) and bow + left.units == stern_out
    } else {
      bow == stern_out
    }

    invariant bow_in < bow and elapsed.brackets(runs, bow) and elapsed.spread_ms() <= next
    invariant motion.has_speed_range(slowest.units, fastest.units, runs, bow_in, bow)

    length = remaining else break
    run = Run { length: min(length, runs[next].length), speed: runs[next].speed }
    proof still_brackets(runs, next, bow, run.length.units, elapsed, elapsed.after(run))
    proof speed_range_grows(
      runs,
      next,
      bow_in,
      bow,
      bow + run.length.units,
      slowest.units,
      fastest.units,
    )
    spec bow += run.length.units

    elapsed = elapsed.after(run)
    slowest = min(slowest, run.speed)
    fastest = max(fastest, run.speed)
    remaining = Meters.of(length - run.length)
  }

  // Past the end of the channel, the ship holds its last speed.
  if remaining is some(length) {
    last = runs.size - 1
    run = Run { length, speed: runs[last].speed }
    proof still_brackets(runs, last, bow, length.units, elapsed, elapsed.after(run))
    proof speed_within(runs, last, bow - 1)
    proof speed_range_grows(runs, last, bow_in, bow, stern_out, slowest.units, fastest.units)
    elapsed = elapsed.after(run)
  }

  proof rounds_outward(runs, bow_in, entry)
  proof rounds_outward(runs, stern_out, elapsed)
  Occupancy {
    enters: entry.least_ms / 1000,
    leaves: elapsed.most_ms.ceil_div(1000),
    slowest,
    fastest,
  }
}
