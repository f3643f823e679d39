// Puts a judgment, its windows and the drafts that would pass into words. Times are given in the
// departure's offset from UTC.
import printf
import unicode
import ./deepest { Deepest, WindowMinutes }
import ./instant { Instant, Seconds }
import ./judgment { Judgment, Side, Verdict, judge }
import ./limits { Clearance, Finding, Limit, Table }
import ./passage { Leg, Passage }
import ./ship { DraftError, Drafts }
import ./windows { Window }

table headline(verdict: Verdict) -> Str {
  :cleared       => "CLEARED"
  :breaks_limits => "NOT CLEARED (a limit is broken)"
  :lacks_data    => "NOT CLEARED (data is missing)"
}

table place(side: Side) -> Str {
  :under_keel => "under the keel"
  :overhead   => "below the bridge"
}

table shortfall(missing: Table) -> Str {
  :tide    => "the tide table doesn't cover the ship's time here"
  :current => "the current table doesn't cover the ship's time here"
  :squat   => "the speed through the water is beyond the squat table"
}

pub fn judgment_text(passage: Passage, departure: Instant, judgment: Judgment) -> Text {
  draft = if passage.is_at_chosen_draft { " at {passage.ship.draft_cm} cm draft" } else { "" }
  cut = passage.cut_cm.map(cm => ", allowing for a tide cut of {cm} cm") else ""
  var lines: List<Text> = [
    "{headline(judgment.verdict)}: {passage.ship.name}{draft}, {passage.direction.name}, departing {departure}{cut}",
  ]
  for reason in reasons(passage, departure, judgment) { lines.push("  {reason}") }
  lines.push(tightest_line(passage, departure, judgment))
  "{safe_lines(lines)}\n{stretch_table(passage, departure, judgment.findings)}"
}

// Names come from the inputs, and mustn't be able to forge a line or move the cursor.
fn safe_lines(lines: [Text]) -> Text {
  lines.map(line => "{printf.replace_control_chars(line)}\n").join("")
}

fn reasons(passage: Passage, departure: Instant, judgment: Judgment) -> List<Text> {
  var found = List<Text>()
  for i, finding in judgment.findings {
    for problem in problems(finding, departure) {
      found.push("{passage.legs[i].stretch.name}: {problem}")
    }
  }

  found
}

fn problems(finding: Finding, departure: Instant) -> List<Text> {
  broken = Limit.all.filter(limit => finding.breaks(limit))
  missing = Table.all.filter(table => finding.lacks(table))
  broken.map(limit => breach(finding, limit, departure) else panic("a broken limit has figures"))
    + missing.map(table => "{shortfall(table)}")
}

fn breach(finding: Finding, limit: Limit, departure: Instant) -> Text? {
  match limit {
    :under_keel if finding.under_keel is some(keel) => clearance_text(:under_keel, keel, departure)
    :under_keel => {
      keel = try finding.tide?.keel_without_squat
      "{clearance_text(:under_keel, keel, departure)} even without squat"
    }
    :overhead => clearance_text(:overhead, try finding.tide?.overhead, departure)
    :current => {
      strongest = try finding.current?.strongest
      "the current reaches {strongest} kn, and the limit is {try finding.max_current} kn"
    }
    :tugs => {
      needed = finding.least_tugs_needed.with_noun("tug", "tugs")
      text = "{needed} needed, and {finding.tugs} planned"
      if finding.lacks(:current) { "at least {text}" } else { text }
    }
  }
}

fn tightest_line(passage: Passage, departure: Instant, judgment: Judgment) -> Text {
  point = judgment.tightest else return "Tightest point: unknown"
  is_partial = judgment.findings.any(finding => finding.lacks_data())
  label = if is_partial { "Tightest point that could be measured" } else { "Tightest point" }
  name = passage.legs[point.leg].stretch.name
  "{label}: {name}, {clearance_text(point.side, point.clearance, departure)}"
}

fn clearance_text(side: Side, clearance: Clearance, departure: Instant) -> Text {
  spare = clearance.spare_cm()
  balance = if spare < 0 { "{-spare} cm short" } else { "{spare} cm to spare" }
  "{clearance.actual_cm} cm {place(side)} at {clock(clearance.at, departure)}, {balance}"
}

fn stretch_table(passage: Passage, departure: Instant, findings: [Finding]) -> Text {
  var rows: List<List<Text>> = [
    ["", "bow", "stern", "lowest", "water", "squat", "keel cm", "bridge cm", "current kn", "tugs"],
    [
      "stretch", "enters", "leaves", "tide cm", "kn", "cm", "has/needs", "has/needs", "has/limit",
      "has/needs",
    ],
  ]
  for i, finding in findings { rows.push(stretch_row(passage.legs[i], departure, finding)) }
  unicode.format_table(rows, [
    :left,
    :left,
    :left,
    :right,
    :right,
    :right,
    :right,
    :right,
    :right,
    :right,
  ])
}

fn stretch_row(leg: Leg, departure: Instant, finding: Finding) -> List<Text> {
  has_bridge = leg.stretch.bridge_height_cm is not none
  max_current = finding.max_current.map(most => most.text()) else "-"
  [
    leg.stretch.name,
    clock(departure.seconds + leg.occupancy.enters, departure),
    clock(departure.seconds + leg.occupancy.leaves, departure),
    finding.tide.map(tide => "{tide.lowest_cm}") else "?",
    finding.current.map(current => "{current.water_speed}") else "?",
    (finding.current?.squat_cm).map(cm => "{cm}") else "?",
    clearance_cell(finding.under_keel),
    if has_bridge { clearance_cell(finding.tide?.overhead) } else { "-" },
    finding.current.map(current => "{current.strongest}/{max_current}") else "?",
    if finding.lacks(:current) { "?" } else { "{finding.tugs}/{finding.least_tugs_needed}" },
  ]
}

fn clearance_cell(clearance: Clearance?) -> Text {
  clearance.map(known => "{known.actual_cm}/{known.required_cm}") else "?"
}

// A time of day, followed by the number of days if it's after the day of departure.
fn clock(seconds: Int, departure: Instant) -> Text {
  day = 86_400
  local = seconds + departure.offset * 60
  days_later = local.floor_div(day) - (departure.seconds + departure.offset * 60).floor_div(day)
  second = local.floor_mod(day)
  text = [second / 3600, second / 60 % 60, second % 60].map(part => part.zero_pad(2)).join(":")
  if days_later == 0 { text } else { "{text}+{days_later}d" }
}

// `from` and `to` are the ends of the search, which may have cut a window short.
pub fn windows_text(windows: [Window], from: Seconds, to: Seconds, departure: Instant) -> Text {
  search = times_text(from, to, departure)
  if windows.is_empty() { return "No departure from {search} would pass.\n" }

  "Of the departures from {search}, these would pass:\n{window_lines(windows, departure)}"
}

// One line for each run, and so nothing if there are none.
pub fn uncovered_text(runs: [Window], departure: Instant) -> Text {
  runs
    .map(run => {
      "The tide or current tables don't cover the departures from {times_text(run.first, run.last, departure)}.\n"
    })
    .join("")
}

// Also gives the reasons for refusing the draft just beyond each end, if that's in the loading.
pub fn drafts_text(passage: Passage, departure: Instant, passing: Drafts?) -> Text
    fails DraftError {
  loading = passage.ship.loading else fail DraftError.no_loading
  drafts = passing else return "At this departure, no draft from {loading} would pass.\n"

  var lines: List<Text> = ["At this departure, drafts from {drafts} would pass."]
  for draft_cm in [drafts.lightest_cm - 1, drafts.deepest_cm + 1] {
    if not loading.has(draft_cm) { continue }

    refused = passage.at_draft(draft_cm)
    for reason in reasons(refused, departure, judge(refused, departure.seconds)) {
      lines.push("  At {draft_cm} cm, {reason}")
    }
  }

  safe_lines(lines)
}

pub fn deepest_text(
  passage: Passage,
  departure: Instant,
  minutes: WindowMinutes,
  deepest: Deepest?,
) -> Text fails DraftError {
  loading = passage.ship.loading else fail DraftError.no_loading
  wanted = "a window of at least {minutes} min"
  found = deepest else return "No draft from {loading} has {wanted}.\n"
  "The deepest draft with {wanted} is {found.draft_cm} cm:\n{window_lines(found.windows, departure)}"
}

fn window_lines(windows: [Window], departure: Instant) -> Text {
  windows.map(window => "  {times_text(window.first, window.last, departure)}\n").join("")
}

fn times_text(first: Seconds, last: Seconds, departure: Instant) -> Text {
  "{Instant { ..departure, seconds: first }} to {Instant { ..departure, seconds: last }}"
}
