// The proofs are about calls that return. These tests take the inputs to the ends of their ranges,
// in every combination, to check that a report still comes out.
import ./forecast { CurrentReading, CurrentTable, TideReading, TideTable }
import ./instant { Instant, first_second, last_second }
import ./judgment
import ./report
import ./sample { Sample }
import ./ship { SquatRow }
import ./timetable { Speed }
import ./units { Centimeters, Flow, Level, Meters, TideHeight }
import ./windows

// The widest gap that a table may allow, in seconds.
const longest_gap = 60_000_000

// From `start`, the tide and the current swing from one end of their ranges to the other in an
// hour, or else stay as they are for the longest gap.
fn Sample.set_water(edit self, start: Int, tide: TideHeight, flow: Flow, swings: Bool) {
  gap = if swings { 3600 } else { longest_gap }
  first = Instant { seconds: start }
  last = Instant { seconds: start + gap }
  @forecast.tides["t"] = TideTable {
    readings: [
      TideReading { time: first, height_cm: tide },
      TideReading { time: last, height_cm: if swings { -tide } else { tide } },
    ],
    max_gap_minutes: gap / 60,
  }

  @forecast.currents["c"] = CurrentTable {
    readings: [
      CurrentReading { time: first, knots: flow },
      CurrentReading { time: last, knots: if swings { -flow } else { flow } },
    ],
    max_gap_minutes: gap / 60,
  }
}

test "the largest and smallest inputs are judged and reported" {
  start = each(first_second, (last_second - longest_gap) / 60 * 60)
  length: Meters = each(0.01, 1_000_000)
  knots: Speed = each(0.01, 10_000)
  size_cm: Centimeters = each(0, 1_000_000)
  level: Level = each(-1_000_000, 1_000_000)
  tide: TideHeight = if level < 0 { -2000 } else { 2000 }
  flow: Flow = each(-10_000, 0, 10_000)

  var sample = Sample.new()
  sample.cut_cm = each(none, some(500))
  sample.set_water(start, tide, flow, swings: each(true, false))
  sample.ship.length_m = length
  sample.ship.draft_cm = max(size_cm, 1)
  sample.ship.air_draft_cm = max(size_cm, 1)
  sample.ship.squat["s"] = [SquatRow { knots: 10_000, squat_cm: size_cm }]
  sample.channel.margins.under_keel_percent = 100
  for edit stretch in sample.channel.stretches {
    stretch.length_m = length
    stretch.depth_cm = level
  }

  sample.channel.stretches[1].bridge_height_cm = 0

  for _, edit step in sample.plan.stretches { step.knots = knots }

  passage = sample.passage()
  judged = judgment.judge(passage, start)
  text = report.judgment_text(passage, Instant { seconds: start }, judged)

  // None of these is cleared: at the start, the tide is either below the bottom or above the
  // bridge.
  outlasts_tables = length > 1 and knots < 1
  if outlasts_tables { expect judged.verdict == :lacks_data }
  if flow == 0 and not outlasts_tables { expect judged.verdict == :breaks_limits }
  expect text.starts_with("NOT CLEARED")
  expect windows.departure_windows(passage, start, start + 60) == []
}
