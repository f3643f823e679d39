// Finds the departure times that would pass.
import ./instant { Seconds }
import ./limits { measure }
import ./passage { Passage }
import ./safety

// Each whole minute from `first` to `last`, both included.
pub data Window { first: Seconds, last: Seconds }
  where first <= last, first % 60 == 0, last % 60 == 0

pub spec fn offers(windows: [Window], departure: Int) -> Bool {
  any window in windows { window.first <= departure <= window.last }
}

// Tries each whole minute from `from` to `to`, both included.
pub fn departure_windows(passage: Passage, from: Seconds, to: Seconds) -> List<Window> {
  claim every departure: Seconds {
    if departure % 60 == 0 {
      offers(result, departure)
        == (from <= departure <= to and safety.is_safe_throughout(passage, departure))
    }
  }

  // The windows are in order, and no two could be joined.
  claim every i in 1..result.size { result[i - 1].last + 60 < result[i].first }

  // Only departures within the first leg's tide table can pass, however wide the search is.
  leg = passage.legs[0]
  start = max(from, leg.tide.points[0].x - leg.occupancy.enters).ceil_div(60)
  end = min(to, leg.tide.points[leg.tide.points.size - 1].x).floor_div(60) + 1

  var windows = List<Window>()
  for minute in start..max(start, end) {
    invariant every departure: Seconds {
      if departure % 60 == 0 {
        offers(windows, departure)
          == (from <= departure < minute * 60
            and departure <= to
            and safety.is_safe_throughout(passage, departure))
      }
    }

    invariant every window in windows { window.last < minute * 60 }
    invariant every i in 1..windows.size { windows[i - 1].last + 60 < windows[i].first }

    departure = minute * 60
    if is_cleared(passage, departure) { add_minute(edit windows, departure) }
  }

  windows
}

// Unlike `judge`, this stops at the first leg that fails.
fn is_cleared(passage: Passage, departure: Seconds) -> Bool {
  claim result == safety.is_safe_throughout(passage, departure)

  passage.legs.all(leg => measure(passage, leg, departure).is_clear())
}

fn add_minute(edit windows: List<Window>, minute: Seconds) {
  require minute % 60 == 0
  proved require every window in windows { window.last < minute }
  claim every departure: Seconds {
    if departure % 60 == 0 {
      offers(windows, departure) == (offers(old windows, departure) or departure == minute)
    }
  }

  if windows.last() is some(window) and window.last + 60 == minute {
    windows[windows.size - 1].last = minute
  } else {
    windows.push(Window { first: minute, last: minute })
  }
}
