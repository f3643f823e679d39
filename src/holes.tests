import ./forecast { TideReading, TideTable }
import ./instant { Instant }
import ./sample { Sample }
import ./units { Flow }

// The tide is known from minute 0 to 30 and from 100 to 130, and the current up to minute 114. The
// ship leaves the first stretch 432 seconds after it departs, and the last after 1,152.
fn passage_with_a_hole() -> Passage {
  var sample = Sample.new()
  sample.set_current(List.filled(20, Flow.units(0)))
  sample.forecast.tides["t"] = TideTable {
    readings: [0, 30, 100, 130].map(minute => {
      TideReading { time: Instant { seconds: minute * 60 }, height_cm: 0 }
    }),
  }

  sample.passage()
}

test "the next minute to try is one at which the first stretch has a tide" {
  passage = passage_with_a_hole()
  expect next_to_try(passage, each(-6000, 0)) == 0
  expect next_to_try(passage, each(1261, 1320)) == 1320
  expect next_to_try(passage, each(1380, 3000, 6000)) == 6000
  expect next_to_try(passage, 7380) is none
}

test "the covered departures are those at which every stretch has both its tables" {
  passage = passage_with_a_hole()
  expect next_covered(passage, each(-6000, 0)) == Departures { first: 0, last: 1800 - 1152 }
  expect next_covered(passage, 6000) is none
}
