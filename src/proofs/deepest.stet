// What the search for the deepest draft knows as it goes, and lemmas that carry that on.
part of deepest

// Whether `ranges` has the passing drafts for each minute from `first` on.
spec fn are_passing_from(first: Int, ranges: Deque<Drafts>, passage: Passage) -> Bool {
  every k in 0..ranges.size { are_passing(ranges[k], passage, first + k * 60) }
}

// Whether this is the right answer for the windows that start before `bound`.
spec fn Best.holds_before(
  self,
  bound: Int,
  passage: Passage,
  minutes: Int,
  from: Int,
  to: Int,
) -> Bool {
  (if @starts.size == 0 { @draft_cm == 0 } else { can_float_at(passage.ship, @draft_cm) })
    and (every run in @starts { run.last < bound })
    and (every i in 1..@starts.size { @starts[i - 1].last + 60 < @starts[i].first })
    and every loaded: Passage, start: Seconds {
      if is_same_passage(loaded, passage) and start < bound and start % 60 == 0 {
        if loaded.ship.draft_cm == @draft_cm {
          stays_open(loaded, start, minutes, from, to) == offers(@starts, start)
        } else {
          loaded.ship.draft_cm < @draft_cm or not stays_open(loaded, start, minutes, from, to)
        }
      }
    }
}

const after_every_search = last_second + 61

// Whether this is `before`, updated for a draft that passes for long enough from `start`.
spec fn Best.has_considered(self, before: Best, draft: Int, start: Int) -> Bool {
  if draft < before.draft_cm { return self == before }

  @draft_cm == draft
    and @starts.size > 0
    and (every run in @starts { run.last <= start })
    and (if every i in 1..before.starts.size {
      before.starts[i - 1].last + 60 < before.starts[i].first
    } {
      every i in 1..@starts.size { @starts[i - 1].last + 60 < @starts[i].first }
    })
    and every minute: Seconds {
      if minute % 60 == 0 {
        offers(@starts, minute)
          == (minute == start or (draft == before.draft_cm and offers(before.starts, minute)))
      }
    }
}

// No window can start from `first` until `reopens`, since it would include one of the closed
// minutes.
proof fn skips_closed_minutes(
  best: Best,
  first: Int,
  closes: Int,
  reopens: Int,
  passage: Passage,
  minutes: WindowMinutes,
  from: Seconds,
  to: Seconds,
) {
  require best.holds_before(first, passage, minutes, from, to)
  require first <= closes < reopens,
    closes <= first + minutes * 60,
    first == closes or closes % 60 == 0
  require every loaded: Passage, minute: Seconds {
    if is_same_passage(loaded, passage)
        and closes <= minute < reopens
        and minute <= to
        and minute % 60 == 0 {
      not safety.is_safe_throughout(loaded, minute)
    }
  }

  claim best.holds_before(reopens, passage, minutes, from, to)
}

proof fn open_just_where_all_pass(
  start: Seconds,
  ranges: Deque<Drafts>,
  passage: Passage,
  minutes: WindowMinutes,
  from: Seconds,
  to: Seconds,
) {
  require are_passing_from(start, ranges, passage), ranges.size == minutes + 1
  require start % 60 == 0, from <= start, start + minutes * 60 <= to
  claim every loaded: Passage {
    if is_same_passage(loaded, passage) {
      stays_open(loaded, start, minutes, from, to)
        == every k in 0..ranges.size { ranges[k].has(loaded.ship.draft_cm) }
    }
  }
}

proof fn starts_give_windows(
  best: Best,
  windows: [Window],
  passage: Passage,
  minutes: WindowMinutes,
  from: Seconds,
  to: Seconds,
) {
  require best.holds_before(after_every_search, passage, minutes, from, to)
  require are_widened(windows, best.starts, minutes)
  claim every loaded: Passage {
    if is_same_passage(loaded, passage) and loaded.ship.draft_cm == best.draft_cm {
      are_long_windows(windows, loaded, minutes, from, to)
    }
  } by {
    widens_starts(best.starts, windows, loaded, minutes, from, to)
  }
}

spec fn are_widened(windows: [Window], starts: [Window], minutes: Int) -> Bool {
  windows.size == starts.size and every i in 0..starts.size {
    windows[i].first == starts[i].first and windows[i].last == starts[i].last + minutes * 60
  }
}

proof fn widens_starts(
  starts: [Window],
  windows: [Window],
  passage: Passage,
  minutes: WindowMinutes,
  from: Seconds,
  to: Seconds,
) {
  require are_widened(windows, starts, minutes)
  require every i in 1..starts.size { starts[i - 1].last + 60 < starts[i].first }
  require every start: Seconds {
    if start % 60 == 0 {
      stays_open(passage, start, minutes, from, to) == offers(starts, start)
    }
  }

  claim are_long_windows(windows, passage, minutes, from, to)

  prove every i in 0..windows.size {
    windows[i].last - windows[i].first >= minutes * 60
      and stays_open(passage, windows[i].first, (windows[i].last - windows[i].first) / 60, from, to)
  } by {
    prove offers(starts, starts[i].first) and offers(starts, starts[i].last)
    prove every minute in windows[i].first..windows[i].last + 1 {
      if minute % 60 == 0 { safety.is_safe_throughout(passage, minute) }
    } by {
      prove offers(starts, min(minute, starts[i].last))
    }
  }

  // If two windows touched, the minute after the first one's last start would be a start too.
  prove every i in 1..windows.size { windows[i - 1].last + 60 < windows[i].first } by {
    next = starts[i - 1].last + 60
    prove every j in 0..starts.size {
      every k in 0..j { starts[k].last + 60 < starts[j].first }
    }

    prove if windows[i - 1].last + 60 >= windows[i].first {
      stays_open(passage, next, minutes, from, to)
    }
  }
}
