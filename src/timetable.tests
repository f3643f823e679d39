// A mile takes 360 seconds at 10 knots, and 720 at 5.
test "the stern leaves a stretch at the next one's speed" {
  segments = [Segment { length: 1852, speed: 10 }, Segment { length: 1852, speed: 5 }]
  expect occupancies(segments, 185.2) == [
    Occupancy { enters: 0, leaves: 360 + 72, slowest: 5, fastest: 10 },
    Occupancy { enters: 360, leaves: 360 + 720 + 72, slowest: 5, fastest: 5 },
  ]
}

test "a long ship is in several short stretches at once" {
  segments = [
    Segment { length: 185.2, speed: 5 },
    Segment { length: 185.2, speed: 10 },
    Segment { length: 185.2, speed: 2 },
    Segment { length: 185.2, speed: 20 },
  ]
  expect occupancies(segments, 370.4)[0]
    == Occupancy { enters: 0, leaves: 72 + 36 + 180, slowest: 2, fastest: 10 }
  expect occupancies(segments, 370.41)[0]
    == Occupancy { enters: 0, leaves: 72 + 36 + 180 + 1, slowest: 2, fastest: 20 }
}

test "thirds of a second that add up to a whole one are still rounded outward" {
  // Each segment takes 13 1/3 seconds, so the exact times are 40 and 80 seconds.
  segments = List.filled(4, Segment { length: 185.2, speed: 27 })
  expect occupancies(segments, 370.4)[3]
    == Occupancy { enters: 39, leaves: 81, slowest: 27, fastest: 27 }
}

// With so few speeds, every time is a whole number of ticks, and the model never rounds.
type WholeKnots = Int where 1 <= it <= 7
type WholeMeters = Int where 1 <= it <= 400
const ticks_per_second = 1852 * 420

test "matches a ship that's moved a meter at a time" (
  stretches: List<(WholeMeters, WholeKnots)>,
  ship_length: WholeMeters,
) {
  // The speed while the bow covers each meter, until the stern has left the channel.
  var speeds = stretches.flat_map(((length, knots)) => List.filled(length, knots))
  speeds.grow_by(ship_length, speeds.last() else return)
  ticks = speeds.map(knots => 3600 * 420 / knots)

  segments = stretches.map(((length, knots)) => Segment {
    length: Meters.units(length * 100),
    speed: Speed.units(knots * 100),
  })

  var start = 0
  for i, found in occupancies(segments, Meters.units(ship_length * 100)) {
    end = start + stretches[i].0 + ship_length
    early = ticks[..start].sum() - found.enters * ticks_per_second
    late = found.leaves * ticks_per_second - ticks[..end].sum()

    // Rounding adds at most a millisecond for each segment, and then a second.
    slack = ticks_per_second + (stretches.size + 1) * ticks_per_second / 1000
    expect 0 <= early <= slack and 0 <= late <= slack
    expect found.slowest.units / 100 == speeds[start..end].min()
    expect found.fastest.units / 100 == speeds[start..end].max()
    start += stretches[i].0
  }
}
