// Finds the departure times that would pass.
import ./instant { Seconds }
import ./limits { is_clear }
import ./passage { Passage }
import ./safety

// Each whole minute from `first` to `last`, both included.
pub data Window { first: Seconds, last: Seconds }
  where first <= last, first % 60 == 0, last % 60 == 0

pub spec fn offers(windows: [Window], departure: Int) -> Bool {
  any window in windows { window.first <= departure <= window.last }
}

// Finds the whole minutes from `from` to `to`, both included, that would be cleared.
pub fn departure_windows(passage: Passage, from: Seconds, to: Seconds) -> List<Window> {
  claim every departure: Seconds {
    if departure % 60 == 0 {
      offers(result, departure)
        == (from <= departure <= to and safety.is_safe_throughout(passage, departure))
    }
  }

  // The windows are in order, and no two could be joined.
  claim every i in 1..result.size { result[i - 1].last + 60 < result[i].first }

  var windows = List<Window>(), untried: Int = from
  while next_to_try(passage, untried) is some(minute) and minute <= to {
    invariant from <= untried
    invariant every departure: Seconds {
      if departure % 60 == 0 {
        offers(windows, departure)
          == (from <= departure < untried
            and departure <= to
            and safety.is_safe_throughout(passage, departure))
      }
    }

    if is_cleared(passage, minute) { add_minutes(edit windows, minute, minute) }
    untried = minute + 60
  }

  windows
}

// The next whole minute from `from` on that might pass. It skips those at which the first leg has
// no tide, so a search's time goes with the data, and not with its span or with the table's holes.
pub fn next_to_try(passage: Passage, from: Int) -> Int? {
  claim if result is some(minute) { minute >= from and minute % 60 == 0 }
  claim every departure: Seconds {
    if departure >= from
        and departure % 60 == 0
        and safety.reaches(:tide, passage, passage.legs[0], departure) {
      result is some(minute) and minute <= departure
    }
  }

  leg = passage.legs[0]
  entry = try leg.tide.first_known(from + leg.occupancy.enters)
  (entry - leg.occupancy.enters).ceil_div(60) * 60
}

// Unlike `judge`, this stops at the first leg that fails.
fn is_cleared(passage: Passage, departure: Seconds) -> Bool {
  claim result == safety.is_safe_throughout(passage, departure)

  passage.legs.all(leg => is_clear(passage, leg, departure))
}

pub fn add_minutes(edit windows: List<Window>, first: Seconds, last: Seconds) {
  require first <= last, first % 60 == 0, last % 60 == 0
  proved require every window in windows { window.last < first }
  claim every departure: Seconds {
    if departure % 60 == 0 {
      offers(windows, departure) == (offers(old windows, departure) or first <= departure <= last)
    }
  }

  if windows.last() is some(window) and window.last + 60 == first {
    windows[windows.size - 1].last = last
  } else {
    windows.push(Window { first, last })
  }
}
