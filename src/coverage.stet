// Finds the departures that the tide or current tables don't cover, as runs. A run is an unbroken
// range of whole minutes.
import ./holes { next_covered }
import ./instant { Seconds }
import ./judgment { judge }
import ./passage { Passage }
import ./safety
import ./units { Cut }
import ./windows { Window, add_minutes, departure_windows, offers }

// Finds the whole minutes from `from` to `to`, both included, at which some stretch's tide or
// current table doesn't cover the ship's time there. It steps from one end of a table's span to the
// next, so its time doesn't go with the length of the search.
pub fn uncovered_departures(passage: Passage, from: Seconds, to: Seconds) -> List<Window> {
  claim every departure: Seconds {
    if departure % 60 == 0 {
      offers(result, departure)
        == (from <= departure <= to and not safety.is_covered(passage, departure))
    }
  }

  // The runs are in order, and no two could be joined.
  claim every i in 1..result.size { result[i - 1].last + 60 < result[i].first }

  var runs = List<Window>(), minute: Int = from.ceil_div(60) * 60
  while minute <= to {
    invariant from <= minute and minute % 60 == 0
    invariant every departure: Seconds {
      if departure % 60 == 0 {
        offers(runs, departure)
          == (from <= departure < minute
            and departure <= to
            and not safety.is_covered(passage, departure))
      }
    }

    next = next_covered(passage, minute)
    is_covered = next is some(covered) and covered.first == minute
    until = match next {
      some(covered) => min(if is_covered { covered.last } else { covered.first - 1 }, to)
      none => to
    }

    last = until.floor_div(60) * 60
    if not is_covered { add_minutes(edit runs, minute, last) }
    minute = last + 60
  }

  runs
}

// A search says that a departure lacks data just when judging it would.
pub proof fn runs_agree_with_judgments(
  passage: Passage,
  from: Seconds,
  to: Seconds,
  departure: Seconds,
) {
  require from <= departure <= to, departure % 60 == 0
  claim if uncovered_departures(passage, from, to) returns runs
      and judge(passage, departure) returns judgment {
    offers(runs, departure)
      == any finding in judgment.findings { finding.lacks(:tide) or finding.lacks(:current) }
  }
}

// A controller is never offered a departure and also told that it lacks data.
pub proof fn no_run_is_offered(passage: Passage, from: Seconds, to: Seconds, departure: Seconds) {
  require departure % 60 == 0
  claim if uncovered_departures(passage, from, to) returns runs
      and departure_windows(passage, from, to) returns open {
    not (offers(runs, departure) and offers(open, departure))
  }
}

// The runs are the same at any draft, and with any cut.
pub proof fn drafts_and_cuts_play_no_part(
  passage: Passage,
  draft_cm: Int,
  cut_cm: Cut,
  departure: Int,
) {
  claim if passage.at_draft(draft_cm) returns drafted {
    safety.is_covered(drafted, departure) == safety.is_covered(passage, departure)
  }

  claim safety.is_covered(passage.with_cut(cut_cm), departure)
    == safety.is_covered(passage, departure)
}
