import ./forecast { TideReading, TideTable }
import ./instant { Instant, first_second, last_second }
import ./sample { Sample }
import ./units { Flow }

// The draft, and its windows in minutes.
fn Sample.deepest(
  self,
  minutes: WindowMinutes,
  from: Seconds = first_second,
  to: Seconds = last_second,
) -> (Int, List<(Int, Int)>)? {
  deepest_draft(@passage(), from, to, minutes).map(found => {
    (Int(found.draft_cm), found.windows.map(window => (window.first / 60, window.last / 60)))
  })
}

test "a window's length is its last minute less its first" {
  expect Sample.loadable().deepest(each(0, 4)) == (1082, [(0, 4)])
  expect Sample.loadable().deepest(5) is none
}

test "only the part of a window that's inside the search counts" {
  expect Sample.loadable().deepest(2, 1, 239) == (1082, [(1, 3)])
  expect Sample.loadable().deepest(3, 1, 239) is none
  expect Sample.loadable().deepest(0, 120, 60) is none
}

test "a ship with no loading is refused, even if there's nothing to search" {
  expect Sample.new().deepest(0, each(0, 6000), 600) fails :no_loading
}

test "a window doesn't reach across a hole in the tide table" {
  var sample = Sample.loadable()
  sample.set_current(List.filled(30, Flow.units(0)))
  sample.channel.stretches.truncate(1)
  _ = sample.plan.stretches.swap_remove("reach")
  sample.forecast.tides["t"] = TideTable {
    readings: [0, 10, 100, 110].map(minute => {
      TideReading { time: Instant { seconds: minute * 60 }, height_cm: 0 }
    }),
  }

  expect sample.deepest(3) == (1082, [(0, 3), (100, 103)])
  expect sample.deepest(4) is none
}

test "a window needs one draft that passes all through it" {
  // The tide rises 10 cm a minute, and each minute has some draft that passes.
  var sample = Sample.loadable()
  sample.set_current(List.filled(16, Flow.units(0)))
  sample.set_tide(List.filled_by(16, i => i * 60))
  expect sample.deepest(0, 0, 1800) == (1332, [(30, 30)])
  expect sample.deepest(19, 0, 1800) == (1082, [(0, 19)])
  expect sample.deepest(20, 0, 1800) is none
}
