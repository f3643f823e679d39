// Finds the departure times that would pass.
import ./holes { next_to_try }
import ./instant { Seconds }
import ./limits { can_pass }
import ./passage { Passage }
import ./safety

// Each whole minute from `first` to `last`, both included.
pub data Window { first: Seconds, last: Seconds }
  where first <= last, first % 60 == 0, last % 60 == 0

pub spec fn offers(windows: [Window], departure: Int) -> Bool {
  any window in windows { window.first <= departure <= window.last }
}

// Finds the whole minutes from `from` to `to`, both included, that would be cleared.
pub fn departure_windows(passage: Passage, from: Seconds, to: Seconds) -> List<Window> {
  claim every departure: Seconds {
    if departure % 60 == 0 {
      offers(result, departure)
        == (from <= departure <= to and safety.is_safe_throughout(passage, departure))
    }
  }

  // The windows are in order, and no two could be joined.
  claim every i in 1..result.size { result[i - 1].last + 60 < result[i].first }

  var windows = List<Window>(), untried: Int = from
  while next_to_try(passage, untried) is some(minute) and minute <= to {
    invariant from <= untried
    invariant every departure: Seconds {
      if departure % 60 == 0 {
        offers(windows, departure)
          == (from <= departure < untried
            and departure <= to
            and safety.is_safe_throughout(passage, departure))
      }
    }

    if is_cleared(passage, minute) { add_minutes(edit windows, minute, minute) }
    untried = minute + 60
  }

  windows
}

// Unlike `judge`, this stops at the first leg that fails.
fn is_cleared(passage: Passage, departure: Seconds) -> Bool {
  claim result == safety.is_safe_throughout(passage, departure)

  passage.legs.all(leg => can_pass(passage, leg, departure))
}

pub fn add_minutes(edit windows: List<Window>, first: Seconds, last: Seconds) {
  require first <= last, first % 60 == 0, last % 60 == 0
  proved require every window in windows { window.last < first }
  claim every departure: Seconds {
    if departure % 60 == 0 {
      offers(windows, departure) == (offers(old windows, departure) or first <= departure <= last)
    }
  }

  if windows.last() is some(window) and window.last + 60 == first {
    windows[windows.size - 1].last = last
  } else {
    windows.push(Window { first, last })
  }
}
