// When the ship is in each stretch. Times are counted from the departure, and don't depend on it,
// since planned speeds are over the ground.
import ./units { Knots, Meters }

pub type Speed = Knots where it > 0

// A distance that the bow covers at one speed.
pub data Run { length: Meters, speed: Speed }

// Covers all the time that any part of the hull is in a stretch, and every speed in that time.
pub data Occupancy {
  enters: Int,  // seconds until the bow enters, rounded down
  leaves: Int,  // seconds until the stern leaves, rounded up
  slowest: Speed,
  fastest: Speed,
} where 0 <= enters <= leaves, slowest <= fastest

// Bounds on a time that's seldom a whole number of milliseconds.
data Elapsed { least_ms: Int = 0, most_ms: Int = 0 } where 0 <= least_ms <= most_ms

const meters_per_mile = 1852
const ms_per_hour = 3_600_000

fn Elapsed.after(self, run: Run) -> Elapsed {
  // The run takes exactly `numerator / denominator` milliseconds.
  spec numerator = run.length.units * 3_600_000
  spec denominator = run.speed.units * 1852
  claim (result.least_ms - @least_ms) * denominator <= numerator
  claim (result.most_ms - @most_ms) * denominator >= numerator

  distance = run.length.units * ms_per_hour
  rate = run.speed.units * meters_per_mile
  Elapsed { least_ms: @least_ms + distance / rate, most_ms: @most_ms + distance.ceil_div(rate) }
}

// Takes one run for each stretch, in the order that they're sailed.
pub fn occupancies(runs: [Run], ship_length: Meters) -> List<Occupancy> {
  claim result.size == runs.size

  var found = List<Occupancy>(), bow = Elapsed {}
  for i, run in runs {
    found.push(occupancy(runs[i..], bow, ship_length))
    bow = bow.after(run)
  }

  found
}

// The occupancy of the first of the stretches `ahead`, which the bow enters at `entry`.
fn occupancy(ahead: [Run], entry: Elapsed, ship_length: Meters) -> Occupancy {
  require ahead.size > 0

  var elapsed = entry.after(ahead[0]), slowest = ahead[0].speed, fastest = ahead[0].speed

  // The stern leaves when the bow has gone a ship's length further, at the later stretches' speeds.
  var remaining: Meters? = ship_length
  for run in ahead[1..] {
    length = remaining else break
    elapsed = elapsed.after(Run { length: min(length, run.length), speed: run.speed })
    slowest = min(slowest, run.speed)
    fastest = max(fastest, run.speed)
    remaining = Meters.of(length - run.length)
  }

  // Past the end of the channel, the ship holds its last speed.
  if remaining is some(length) {
    elapsed = elapsed.after(Run { length, speed: ahead[ahead.size - 1].speed })
  }

  Occupancy {
    enters: entry.least_ms / 1000,
    leaves: elapsed.most_ms.ceil_div(1000),
    slowest,
    fastest,
  }
}
