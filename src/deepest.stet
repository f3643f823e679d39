// Finds the deepest draft that has a long enough window of departures.
//
// A draft can have one when a lighter draft doesn't, because of a bridge, so the loading can't be
// searched by halves. This finds the drafts that pass at each minute, and then those that pass at
// enough minutes in a row.
part proofs/deepest

import ./drafts { passing_drafts }
import ./holes { next_to_try }
import ./instant { Seconds, last_second }
import ./loading { are_long_windows, are_passing, can_float_at, is_same_passage, stays_open }
import ./passage { Passage }
import ./safety
import ./ship { Draft, DraftError, Drafts }
import ./windows { Window, add_minutes, offers }

// A window's length is its last minute less its first.
pub type WindowMinutes = Int where 0 <= it <= 1440

// The windows are those at this draft that are long enough, in order.
pub data Deepest { draft_cm: Draft, windows: List<Window> }

// Searches the whole minutes from `from` to `to`, both included. Returns none if no draft in the
// ship's loading has a window of at least `minutes` among them.
pub fn deepest_draft(
  passage: Passage,
  from: Seconds,
  to: Seconds,
  minutes: WindowMinutes,
) -> Deepest? fails DraftError {
  claim succeeds == (passage.ship.loading is not none)

  // No deeper draft has a long enough window.
  claim if succeeds {
    every loaded: Passage, start: Seconds {
      if is_same_passage(loaded, passage) and stays_open(loaded, start, minutes, from, to) {
        result is some(found) and loaded.ship.draft_cm <= found.draft_cm
      }
    }
  }

  // This one has, and its long enough windows are all given, whole and in order.
  claim if succeeds and result is some(found) {
    can_float_at(passage.ship, found.draft_cm)
      and found.windows.size > 0
      and every loaded: Passage {
        if is_same_passage(loaded, passage) and loaded.ship.draft_cm == found.draft_cm {
          are_long_windows(found.windows, loaded, minutes, from, to)
        }
      }
  }

  if passage.ship.loading is none { fail DraftError.no_loading }

  best = search(passage, minutes, from, to)
  windows = best.starts.map(run => Window { ..run, last: run.last + minutes * 60 })
  proof starts_give_windows(best, windows, passage, minutes, from, to)
  Deepest { draft_cm: try Draft.of(best.draft_cm), windows }
}

// The deepest draft so far, which is 0 at first, and the minutes from which it passes for long
// enough.
data Best { draft_cm: Int = 0, starts: List<Window> = [] }

fn Best.consider(edit self, draft_cm: Draft, start: Seconds) {
  require start % 60 == 0
  proved require every run in @starts { run.last < start }
  claim @has_considered(old self, draft_cm, start)

  if draft_cm > @draft_cm { self = Best { draft_cm } }
  if draft_cm == @draft_cm { add_minutes(edit @starts, start, start) }
}

fn search(passage: Passage, minutes: WindowMinutes, from: Seconds, to: Seconds) -> Best {
  require passage.ship.loading is not none
  claim succeeds and result.holds_before(after_every_search, passage, minutes, from, to)

  // `recent` has the drafts that pass at each of the minutes just before `untried`.
  var best = Best {}, recent = Deque<Drafts>(), untried: Int = from
  while next_to_try(passage, untried) is some(minute) and minute <= to {
    spec first = untried - recent.size * 60

    invariant recent.size <= minutes and from <= first
    invariant are_passing_from(first, recent, passage)
    invariant best.holds_before(first, passage, minutes, from, to)

    passing = passing_drafts(passage, minute)
    if minute > untried or passing is none {
      spec reopens = if passing is none { minute + 60 } else { minute }
      proof skips_closed_minutes(best, first, untried, reopens, passage, minutes, from, to)
      recent.clear()
    }

    untried = minute + 60
    recent.push_back(passing else continue)
    if recent.size > minutes {
      start = minute - minutes * 60
      deepest = deepest_in_all(recent)
      if deepest is some(draft_cm) { best.consider(draft_cm, start) }
      proof open_just_where_all_pass(start, recent, passage, minutes, from, to)
      recent.pop_front()
    }
  }

  proof skips_closed_minutes(
    best,
    untried - recent.size * 60,
    untried,
    after_every_search,
    passage,
    minutes,
    from,
    to,
  )
  best
}

// The deepest draft that's in every one of these ranges.
fn deepest_in_all(ranges: Deque<Drafts>) -> Draft? {
  require ranges.size > 0
  claim if result is some(draft) {
    every k in 0..ranges.size { ranges[k].has(draft) }
  }

  claim every draft: Draft {
    if every k in 0..ranges.size { ranges[k].has(draft) } {
      result is some(deepest) and draft <= deepest
    }
  }

  var lightest_cm = ranges[0].lightest_cm, deepest_cm = ranges[0].deepest_cm
  for i in 0..ranges.size {
    invariant every k in 0..i {
      ranges[k].lightest_cm <= lightest_cm and deepest_cm <= ranges[k].deepest_cm
    }

    invariant any k in 0..ranges.size { ranges[k].lightest_cm == lightest_cm }

    drafts = ranges[i]
    lightest_cm = max(lightest_cm, drafts.lightest_cm)
    deepest_cm = min(deepest_cm, drafts.deepest_cm)
  }

  if lightest_cm <= deepest_cm { deepest_cm } else { none }
}
