// Finds the departures that the tide or current tables don't cover.
import ./curve { Span }
import ./instant { Seconds }
import ./judgment { judge }
import ./passage { Passage }
import ./safety
import ./units { Cut }
import ./windows { Window, add_minutes, departure_windows, offers }

// Finds the whole minutes from `from` to `to`, both included, at which some stretch's tide or
// current table doesn't cover the ship's time there. It steps from one end of a table's part to the
// next, so its time doesn't go with the span of the search.
pub fn uncovered_departures(passage: Passage, from: Seconds, to: Seconds) -> List<Window> {
  claim every departure: Seconds {
    if departure % 60 == 0 {
      offers(result, departure)
        == (from <= departure <= to and not safety.is_covered(passage, departure))
    }
  }

  // The runs are in order, and no two could be joined.
  claim every i in 1..result.size { result[i - 1].last + 60 < result[i].first }

  var runs = List<Window>(), minute: Int = from.ceil_div(60) * 60
  while minute <= to {
    invariant from <= minute and minute % 60 == 0
    invariant every departure: Seconds {
      if departure % 60 == 0 {
        offers(runs, departure)
          == (from <= departure < minute
            and departure <= to
            and not safety.is_covered(passage, departure))
      }
    }

    next = next_covered(passage, minute)
    is_covered = next is some(span) and span.first == minute
    until = match next {
      some(span) => min(if is_covered { span.last } else { span.first - 1 }, to)
      none => to
    }

    last = until.floor_div(60) * 60
    if not is_covered { add_minutes(edit runs, minute, last) }
    minute = last + 60
  }

  runs
}

// A search says that a departure lacks data just when judging it would.
pub proof fn runs_agree_with_judgments(
  passage: Passage,
  from: Seconds,
  to: Seconds,
  departure: Seconds,
) {
  require from <= departure <= to, departure % 60 == 0
  claim if uncovered_departures(passage, from, to) returns runs
      and judge(passage, departure) returns judgment {
    offers(runs, departure)
      == any finding in judgment.findings { finding.lacks(:tide) or finding.lacks(:current) }
  }
}

// A controller is never offered a departure and also told that it lacks data.
pub proof fn no_run_is_offered(passage: Passage, from: Seconds, to: Seconds, departure: Seconds) {
  require departure % 60 == 0
  claim if uncovered_departures(passage, from, to) returns runs
      and departure_windows(passage, from, to) returns open {
    not (offers(runs, departure) and offers(open, departure))
  }
}

// The runs are the same at any draft, and with any cut.
pub proof fn drafts_and_cuts_play_no_part(
  passage: Passage,
  draft_cm: Int,
  cut_cm: Cut,
  departure: Int,
) {
  claim if passage.at_draft(draft_cm) returns drafted {
    safety.is_covered(drafted, departure) == safety.is_covered(passage, departure)
  }

  claim safety.is_covered(passage.with_cut(cut_cm), departure)
    == safety.is_covered(passage, departure)
}

// Returns departures that are all covered, with no covered one between `from` and the first of
// them. The span may be empty if it starts after `from`, so ask again from there. It's none if the
// tables have ended.
fn next_covered(passage: Passage, from: Seconds) -> Span? {
  claim if result is some(span) { from <= span.first and from <= span.last }
  claim every departure: Int {
    if from <= departure and safety.is_covered(passage, departure) {
      result is some(span) and span.first <= departure
    }
  }

  claim every departure: Int {
    if result is some(span) and span.first <= departure <= span.last {
      safety.is_covered(passage, departure)
    }
  }

  // As the departure moves later, a hole in a table meets the last leg first. So in this order, one
  // pass takes the whole passage beyond it.
  var first: Int = from, last = Int.max_value()
  for leg in reverse passage.legs {
    tide = try leg.tide.span_reaching(first + leg.occupancy.leaves)
    current = try leg.current.span_reaching(first + leg.occupancy.leaves)
    first = max(first, max(tide.first, current.first) - leg.occupancy.enters)
    last = min(last, min(tide.last, current.last) - leg.occupancy.leaves)
  }

  Span { first, last }
}
