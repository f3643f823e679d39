// Skips the departures that fall in a table's holes, or beyond its ends. Both searches do that by
// `next_within`, and differ only in how many tables they ask.
import ./curve { Curve }
import ./instant { Seconds }
import ./passage { Passage }
import ./safety
import ./timetable { Occupancy }

// Every departure from `first` to `last`, both included, in seconds. There may be none.
pub data Departures { first: Int, last: Int }

// The departures from `from` on that keep all of a stay within the next span of a table. It's none
// if the table has ended.
inline fn next_within(table: Curve, stay: Occupancy, from: Int) -> Departures? {
  span = try table.span_reaching(from + stay.leaves)
  Departures { first: max(from, span.first - stay.enters), last: span.last - stay.leaves }
}

// The next whole minute from `from` on that might pass. This only asks the first leg's tide table,
// because it's called for every minute that's tried, and trying one often stops at that leg. That's
// enough for a search's time to go with the data, and not with its length or the table's holes.
pub fn next_to_try(passage: Passage, from: Int) -> Int? {
  claim if result is some(minute) { minute >= from and minute % 60 == 0 }
  claim every departure: Seconds {
    if departure >= from
        and departure % 60 == 0
        and safety.reaches(:tide, passage, passage.legs[0], departure) {
      result is some(minute) and minute <= departure
    }
  }

  leg = passage.legs[0]
  next = try next_within(leg.tide, leg.occupancy, from)
  next.first.ceil_div(60) * 60
}

// Returns departures that are all covered, with no covered one between `from` and the first of
// them. If they start after `from` there may be none, so ask again from there. It's none if the
// tables have ended. Nothing tries these minutes afterward, so this has to ask every leg's tables.
pub fn next_covered(passage: Passage, from: Seconds) -> Departures? {
  claim if result is some(next) { from <= next.first and from <= next.last }
  claim every departure: Int {
    if from <= departure and safety.is_covered(passage, departure) {
      result is some(next) and next.first <= departure
    }
  }

  claim every departure: Int {
    if result is some(next) and next.first <= departure <= next.last {
      safety.is_covered(passage, departure)
    }
  }

  // As the departure moves later, a hole in a table meets the last leg first. So in this order, one
  // pass takes the whole passage beyond it.
  var first: Int = from, last = Int.max_value()
  for leg in reverse passage.legs {
    tide = try next_within(leg.tide, leg.occupancy, first)
    current = try next_within(leg.current, leg.occupancy, first)
    first = max(tide.first, current.first)
    last = min(last, min(tide.last, current.last))
  }

  Departures { first, last }
}
