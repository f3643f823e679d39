// Finds the deepest draft that has a long enough window of departures.
//
// A draft can have one when a lighter draft doesn't, because of a bridge, so the loading can't be
// searched by halves. This finds the drafts that pass at each minute, and then those that pass at
// enough minutes in a row.
import ./drafts { passing_drafts }
import ./instant { Seconds }
import ./passage { Passage }
import ./ship { Draft, DraftError, Drafts }
import ./windows { Window, add_minute, next_to_try }

// A window's length is its last minute less its first.
pub type WindowMinutes = Int where 0 <= it <= 1440

// The windows are those at this draft that are long enough, in order.
pub data Deepest { draft_cm: Draft, windows: List<Window> }

// Searches the whole minutes from `from` to `to`, both included. Returns none if no draft in the
// ship's loading has a window of at least `minutes` among them.
pub fn deepest_draft(
  passage: Passage,
  from: Seconds,
  to: Seconds,
  minutes: WindowMinutes,
) -> Deepest? fails DraftError {
  if passage.ship.loading is none { fail DraftError.no_loading }

  // `recent` has the drafts that pass at each of the minutes just before `untried`. `starts` has
  // the minutes from which the deepest draft so far passes for long enough.
  var deepest_cm = 0, starts = List<Window>(), recent = Deque<Drafts>(), untried: Int = from
  while next_to_try(passage, untried) is some(minute) and minute <= to {
    if minute > untried { recent.clear() }
    untried = minute + 60

    drafts = passing_drafts(passage, minute) else {
      recent.clear()
      continue
    }

    if recent.size > minutes { recent.pop_front() }
    recent.push_back(drafts)
    if recent.size <= minutes { continue }

    draft_cm = deepest_in_all(recent) else continue
    if draft_cm > deepest_cm {
      deepest_cm = draft_cm
      starts.clear()
    }

    if draft_cm == deepest_cm { add_minute(edit starts, minute - minutes * 60) }
  }

  Deepest {
    draft_cm: try Draft.of(deepest_cm),
    windows: starts.map(run => Window { ..run, last: run.last + minutes * 60 }),
  }
}

// The deepest draft that's in every one of these ranges.
fn deepest_in_all(ranges: Deque<Drafts>) -> Draft? {
  require ranges.size > 0

  var lightest_cm = ranges[0].lightest_cm, deepest_cm = ranges[0].deepest_cm
  for drafts in ranges {
    lightest_cm = max(lightest_cm, drafts.lightest_cm)
    deepest_cm = min(deepest_cm, drafts.deepest_cm)
  }

  if lightest_cm <= deepest_cm { deepest_cm } else { none }
}
