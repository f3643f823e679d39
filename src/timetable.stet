// When the ship is in each stretch. Times are counted from the departure, and don't depend on it,
// since planned speeds are over the ground.
part proofs/timetable

import ./motion
import ./units { Knots, Meters }

pub type Speed = Knots where it > 0

// A distance that the bow covers at one speed.
pub data Segment { length: Meters, speed: Speed }

// Covers all the time that any part of the hull is in a stretch, and every speed in that time.
pub data Occupancy {
  enters: Int,  // seconds until the bow enters, rounded down
  leaves: Int,  // seconds until the stern leaves, rounded up
  slowest: Speed,
  fastest: Speed,
} where 0 <= enters <= leaves, slowest <= fastest

// Bounds on a time that's seldom a whole number of milliseconds.
data Elapsed { least_ms: Int = 0, most_ms: Int = 0 } where 0 <= least_ms <= most_ms

const meters_per_mile = 1852
const ms_per_hour = 3_600_000

fn Elapsed.after(self, segment: Segment) -> Elapsed {
  // The segment takes exactly `numerator / denominator` milliseconds.
  spec numerator = segment.length.units * 3_600_000
  spec denominator = segment.speed.units * 1852
  claim (result.least_ms - @least_ms) * denominator <= numerator
  claim (result.most_ms - @most_ms) * denominator >= numerator
  claim result.spread_ms() <= @spread_ms() + 1

  distance = segment.length.units * ms_per_hour
  rate = segment.speed.units * meters_per_mile
  Elapsed { least_ms: @least_ms + distance / rate, most_ms: @most_ms + distance.ceil_div(rate) }
}

// Takes one segment for each stretch, in the order that they're sailed.
pub fn occupancies(segments: [Segment], ship_length: Meters) -> List<Occupancy> {
  claim result.size == segments.size
  claim every i in 0..segments.size {
    motion.is_occupancy(result[i], segments, i, ship_length.units)
  }

  var found = List<Occupancy>(), bow = Elapsed {}
  for i, segment in segments {
    // The true time at which the bow enters this stretch is within the rounded bounds.
    invariant segments.is_empty() or bow.brackets(segments, motion.start_of(segments, i))

    found.push(occupancy(segments, i, bow, ship_length))
    proof still_brackets(
      segments,
      i,
      motion.start_of(segments, i),
      segment.length.units,
      bow,
      bow.after(segment),
    )
    bow = bow.after(segment)
  }

  found
}

// The occupancy of stretch `i`, which the bow enters at `entry`.
fn occupancy(segments: [Segment], i: Size, entry: Elapsed, ship_length: Meters) -> Occupancy {
  spec bow_in = motion.start_of(segments, i)
  spec stern_out = motion.start_of(segments, i + 1) + ship_length.units

  require i < segments.size
  proved require entry.brackets(segments, bow_in) and entry.spread_ms() <= i
  claim motion.is_occupancy(result, segments, i, ship_length.units)

  var elapsed = entry.after(segments[i]), slowest = segments[i].speed, fastest = segments[i].speed
  spec var bow = motion.start_of(segments, i + 1)
  proof still_brackets(segments, i, bow_in, segments[i].length.units, entry, elapsed)
  proof speed_range_grows(segments, i, bow_in, bow_in, bow, slowest.units, fastest.units)

  // The stern leaves when the bow has gone a ship's length further, at the later stretches' speeds.
  var remaining: Meters? = ship_length
  for next in i + 1..segments.size {
    invariant if remaining is some(left) {
      bow == motion.start_of(segments, next) and bow + left.units == stern_out
    } else {
      bow == stern_out
    }

    invariant bow_in < bow and elapsed.brackets(segments, bow) and elapsed.spread_ms() <= next
    invariant motion.has_speed_range(slowest.units, fastest.units, segments, bow_in, bow)

    length = remaining else break
    segment = Segment { length: min(length, segments[next].length), speed: segments[next].speed }
    proof still_brackets(segments, next, bow, segment.length.units, elapsed, elapsed.after(segment))
    proof speed_range_grows(
      segments,
      next,
      bow_in,
      bow,
      bow + segment.length.units,
      slowest.units,
      fastest.units,
    )
    spec bow += segment.length.units

    elapsed = elapsed.after(segment)
    slowest = min(slowest, segment.speed)
    fastest = max(fastest, segment.speed)
    remaining = Meters.of(length - segment.length)
  }

  // Past the end of the channel, the ship holds its last speed.
  if remaining is some(length) {
    last = segments.size - 1
    segment = Segment { length, speed: segments[last].speed }
    proof still_brackets(segments, last, bow, length.units, elapsed, elapsed.after(segment))
    proof speed_within(segments, last, bow - 1)
    proof speed_range_grows(segments, last, bow_in, bow, stern_out, slowest.units, fastest.units)
    elapsed = elapsed.after(segment)
  }

  proof rounds_outward(segments, bow_in, entry)
  proof rounds_outward(segments, stern_out, elapsed)
  Occupancy {
    enters: entry.least_ms / 1000,
    leaves: elapsed.most_ms.ceil_div(1000),
    slowest,
    fastest,
  }
}
