// Puts a judgment and its windows into words. Times are given in the departure's offset from UTC.
import printf
import unicode
import ./instant { Instant, Seconds }
import ./judgment { Judgment, Side, Verdict }
import ./limits { Clearance, Finding, Limit, Measurements, Table }
import ./passage { Leg, Passage }
import ./windows { Window }

table headline(verdict: Verdict) -> Str {
  :cleared       => "CLEARED"
  :breaks_limits => "NOT CLEARED (a limit is broken)"
  :lacks_data    => "NOT CLEARED (data is missing)"
}

table place(side: Side) -> Str {
  :under_keel => "under the keel"
  :overhead   => "below the bridge"
}

table shortfall(missing: Table) -> Str {
  :tide    => "the tide table doesn't cover the ship's time here"
  :current => "the current table doesn't cover the ship's time here"
  :squat   => "the speed through the water is beyond the squat table"
}

pub fn judgment_text(passage: Passage, departure: Instant, judgment: Judgment) -> Text {
  var lines: List<Text> = [
    "{headline(judgment.verdict)}: {passage.ship.name}, {passage.direction.name}, departing {departure}",
  ]
  for i, finding in judgment.findings {
    for problem in problems(finding, departure) {
      lines.push("  {passage.legs[i].stretch.name}: {problem}")
    }
  }

  lines.push(tightest_line(passage, departure, judgment))

  // Names come from the inputs, and mustn't be able to forge a line or move the cursor.
  summary = lines.map(line => printf.replace_control_chars(line)).join("\n")
  "{summary}\n\n{stretch_table(passage, departure, judgment.findings)}"
}

fn problems(finding: Finding, departure: Instant) -> List<Text> {
  match finding {
    :beyond(missing) => [shortfall(missing)]
    :measured(measured) => Limit.all
      .filter(limit => measured.breaks(limit))
      .map(limit => breach(measured, limit, departure))
  }
}

fn breach(measured: Measurements, limit: Limit, departure: Instant) -> Text {
  match limit {
    :under_keel => clearance_text(:under_keel, measured.under_keel, departure)
    :overhead => {
      overhead = measured.overhead else panic("a limit that's broken exists")
      clearance_text(:overhead, overhead, departure)
    }
    :current => {
      most = measured.max_current else panic("a limit that's broken exists")
      "the current reaches {measured.current} kn, and the limit is {most} kn"
    }
    :tugs => "{measured.tugs_needed.with_noun("tug", "tugs")} needed, and {measured.tugs} planned"
  }
}

fn tightest_line(passage: Passage, departure: Instant, judgment: Judgment) -> Text {
  point = judgment.tightest else return "Tightest point: unknown"
  is_partial = judgment.findings.any(finding => finding is :beyond(_))
  label = if is_partial { "Tightest point that could be measured" } else { "Tightest point" }
  name = passage.legs[point.leg].stretch.name
  "{label}: {name}, {clearance_text(point.side, point.clearance, departure)}"
}

fn clearance_text(side: Side, clearance: Clearance, departure: Instant) -> Text {
  spare = clearance.spare_cm()
  balance = if spare < 0 { "{-spare} cm short" } else { "{spare} cm to spare" }
  "{clearance.actual_cm} cm {place(side)} at {clock(clearance.at, departure)}, {balance}"
}

fn stretch_table(passage: Passage, departure: Instant, findings: [Finding]) -> Text {
  var rows: List<List<Text>> = [
    ["", "bow", "stern", "lowest", "water", "squat", "keel cm", "bridge cm", "current kn", "tugs"],
    [
      "stretch", "enters", "leaves", "tide cm", "kn", "cm", "has/needs", "has/needs", "has/limit",
      "has/needs",
    ],
  ]
  for i, finding in findings { rows.push(stretch_row(passage.legs[i], departure, finding)) }
  unicode.format_table(rows, [
    :left,
    :left,
    :left,
    :right,
    :right,
    :right,
    :right,
    :right,
    :right,
    :right,
  ])
}

fn stretch_row(leg: Leg, departure: Instant, finding: Finding) -> List<Text> {
  times: List<Text> = [
    leg.stretch.name,
    clock(departure.seconds + leg.occupancy.enters, departure),
    clock(departure.seconds + leg.occupancy.leaves, departure),
  ]
  :measured(measured) = finding else return times + List.filled_by(7, _ => "?")

  figures: List<Text> = [
    "{measured.lowest_tide_cm}",
    "{measured.water_speed}",
    "{measured.squat_cm}",
    clearance_cell(measured.under_keel),
    measured.overhead.map(clearance_cell) else "-",
    "{measured.current}/{measured.max_current.map(most => most.text()) else "-"}",
    "{measured.tugs}/{measured.tugs_needed}",
  ]
  times + figures
}

fn clearance_cell(clearance: Clearance) -> Text { "{clearance.actual_cm}/{clearance.required_cm}" }

// A time of day, followed by the number of days if it's after the day of departure.
fn clock(seconds: Int, departure: Instant) -> Text {
  day = 86_400
  local = seconds + departure.offset * 60
  days_later = local.floor_div(day) - (departure.seconds + departure.offset * 60).floor_div(day)
  second = local.floor_mod(day)
  text = [second / 3600, second / 60 % 60, second % 60].map(part => part.zero_pad(2)).join(":")
  if days_later == 0 { text } else { "{text}+{days_later}d" }
}

// `from` and `to` are the ends of the search, which may have cut a window short.
pub fn windows_text(windows: [Window], from: Seconds, to: Seconds, departure: Instant) -> Text {
  search = span(from, to, departure)
  if windows.is_empty() { return "No departure from {search} would pass.\n" }

  var text = "Of the departures from {search}, these would pass:\n"
  for window in windows { text.add("  {span(window.first, window.last, departure)}\n") }
  text
}

fn span(first: Seconds, last: Seconds, departure: Instant) -> Text {
  "{Instant { ..departure, seconds: first }} to {Instant { ..departure, seconds: last }}"
}
