import ./forecast { CurrentReading, CurrentTable, TideReading, TideTable }
import ./instant { Instant, first_second, last_second }
import ./sample { Sample }
import ./units { Flow }

fn Sample.minutes(self, from: Seconds, to: Seconds) -> List<(Int, Int)> {
  departure_windows(@passage(), from, to).map(window => (window.first / 60, window.last / 60))
}

test "windows end where the tide table does, however wide the search" {
  expect Sample.new().minutes(-62_167_219_200, 253_402_300_799) == [(0, 4)]
}

test "only whole minutes within the search are offered" {
  expect Sample.new().minutes(1, 179) == [(1, 2)]
  expect Sample.new().minutes(60, 60) == [(1, 1)]
  expect Sample.new().minutes(61, 119) == []
  expect Sample.new().minutes(120, 60) == []
}

test "a high water that closes the bridge splits the tide into two windows" {
  var sample = Sample.new()
  sample.set_current(List.filled(16, Flow.units(0)))
  sample.set_tide([
    -200, -100, 0, 100, 200, 300, 300, 400, 300, 200, 100, 0, -100, -200, -200, -200,
  ])

  // The bar is open from minute 6 to 72, and the bridge is closed between 36 and 48. The ship is on
  // the bar for its first 7.2 minutes, and under the bridge from 6 minutes to 19.2.
  expect sample.minutes(0, 6000) == [(6, 16), (42, 64)]
}

test "a reading with a mistyped year doesn't hold up a wide search" {
  var sample = Sample.new()
  edit tide = sample.forecast.tides.get("t") else panic("the sample has that table")
  tide.readings.push(TideReading { time: Instant { seconds: 222_696_000_000 }, height_cm: 0 })
  expect sample.minutes(first_second, last_second) == [(0, 4)]
}

// Days since 1970, through all the years that can be written.
type Day = Int where first_second / 86_400 <= it <= last_second / 86_400

// Each day drawn gets the sample's 24 minutes of readings, and there's no data between those.
test "a search finds each day that has data, however far apart they are" (days: List<Day>) {
  starts = Set.of([0] + days.map(day => day * 24 * 60)).keys().sorted()
  times =
    starts.flat_map(start => List.filled_by(5, i => Instant { seconds: (start + i * 6) * 60 }))

  var sample = Sample.new()
  sample.forecast.tides["t"] = TideTable {
    readings: times.map(time => TideReading { time, height_cm: 0 }),
  }

  sample.forecast.currents["c"] = CurrentTable {
    readings: times.map(time => CurrentReading { time, knots: 0 }),
  }

  expect sample.minutes(first_second, last_second) == starts.map(start => (start, start + 4))
}
