// Judges a ship's planned passage against depth, bridge height, current limits and tug rules.
//
// This is all that a caller sees. Each name is described where it's defined, in src/.
pub module

import json
import ./src/channel
import ./src/coverage
import ./src/deepest
import ./src/drafts
import ./src/forecast
import ./src/instant
import ./src/judgment
import ./src/limits
import ./src/passage
import ./src/plan
import ./src/report
import ./src/ship
import ./src/timetable
import ./src/units
import ./src/windows

// These read the four inputs from JSON text, and fail with a `json.Error` that says where and why.
// They're strict, since a misspelled limit would otherwise be no limit at all.
pub fn read_channel(text: [u8]) -> Channel fails json.Error { json.decode_strict<Channel>(text) }
pub fn read_forecast(text: [u8]) -> Forecast fails json.Error { json.decode_strict<Forecast>(text) }
pub fn read_ship(text: [u8]) -> Ship fails json.Error { json.decode_strict<Ship>(text) }
pub fn read_plan(text: [u8]) -> Plan fails json.Error { json.decode_strict<Plan>(text) }

// Returns the verdict, the tightest point and the figures for each stretch.
pub fn judge(passage: Passage, departure: Seconds) -> Judgment {
  judgment.judge(passage, departure)
}

// Returns the whole minutes from `from` to `to`, both included, that would be cleared.
pub fn departure_windows(passage: Passage, from: Seconds, to: Seconds) -> List<Window> {
  windows.departure_windows(passage, from, to)
}

// Returns the whole minutes from `from` to `to`, both included, at which some stretch's tide or
// current table doesn't cover the ship's time there.
pub fn uncovered_departures(passage: Passage, from: Seconds, to: Seconds) -> List<Window> {
  coverage.uncovered_departures(passage, from, to)
}

// Returns the drafts in the ship's loading that would be cleared, or none if none would.
pub fn passing_drafts(passage: Passage, departure: Seconds) -> Drafts? fails DraftError {
  drafts.passing_drafts(passage, departure)
}

// Returns the deepest draft in the loading that has a window of at least `minutes` among the
// departures from `from` to `to`, with each of its windows that's that long. It's none if no draft
// has.
pub fn deepest_draft(
  passage: Passage,
  from: Seconds,
  to: Seconds,
  minutes: WindowMinutes,
) -> Deepest? fails DraftError {
  deepest.deepest_draft(passage, from, to, minutes)
}

// Puts into words what `judge` returned for this passage and departure.
pub fn judgment_text(passage: Passage, departure: Instant, judgment: Judgment) -> Text {
  report.judgment_text(passage, departure, judgment)
}

// Puts into words what `departure_windows` returned for this search, in the departure's offset.
pub fn windows_text(windows: [Window], from: Seconds, to: Seconds, departure: Instant) -> Text {
  report.windows_text(windows, from, to, departure)
}

// Puts into words what `uncovered_departures` returned, in the departure's offset. It's empty if no
// departure lacks data.
pub fn uncovered_text(runs: [Window], departure: Instant) -> Text {
  report.uncovered_text(runs, departure)
}

// Puts into words what `passing_drafts` returned for this passage and departure, with the reasons
// for refusing the draft just beyond each end.
pub fn drafts_text(passage: Passage, departure: Instant, passing: Drafts?) -> Text
    fails DraftError {
  report.drafts_text(passage, departure, passing)
}

// Puts into words what `deepest_draft` returned for this passage, in the departure's offset.
pub fn deepest_text(
  passage: Passage,
  departure: Instant,
  minutes: WindowMinutes,
  found: Deepest?,
) -> Text fails DraftError {
  report.deepest_text(passage, departure, minutes, found)
}

// The four inputs.
pub type Channel = channel.Channel
pub type Forecast = forecast.Forecast
pub type Ship = ship.Ship
pub type Plan = plan.Plan

// Their parts.
pub type Stretch = channel.Stretch
pub type Margins = channel.Margins
pub type TugRule = channel.TugRule
pub type TideTable = forecast.TideTable
pub type TideReading = forecast.TideReading
pub type CurrentTable = forecast.CurrentTable
pub type CurrentReading = forecast.CurrentReading
pub type Drafts = ship.Drafts
pub type SquatTable = ship.SquatTable
pub type SquatRow = ship.SquatRow
pub type Direction = plan.Direction
pub type Step = plan.Step

// `Passage.new` joins the four, or fails with a Mismatch. `at_draft` may fail with a DraftError.
// `with_cut` allows for a tide that falls short.
pub type Passage = passage.Passage
pub type Mismatch = passage.Mismatch
pub type DraftError = ship.DraftError
pub type Leg = passage.Leg
pub type Occupancy = timetable.Occupancy

// The answers.
pub type Judgment = judgment.Judgment
pub type Verdict = judgment.Verdict
pub type Tightest = judgment.Tightest
pub type Side = judgment.Side
pub type Finding = limits.Finding
pub type Table = limits.Table
pub type TideFigures = limits.TideFigures
pub type CurrentFigures = limits.CurrentFigures
pub type Clearance = limits.Clearance
pub type Limit = limits.Limit
pub type Window = windows.Window
pub type Deepest = deepest.Deepest

// Times.
pub type Instant = instant.Instant
pub type Minute = instant.Minute
pub type Seconds = instant.Seconds
pub const first_second = instant.first_second
pub const last_second = instant.last_second

// Quantities.
pub type Centimeters = units.Centimeters
pub type Draft = ship.Draft
pub type Level = units.Level
pub type TideHeight = units.TideHeight
pub type Cut = units.Cut
pub type LowTide = limits.LowTide
pub type Gap = limits.Gap
pub type Meters = units.Meters
pub type Knots = units.Knots
pub type Flow = units.Flow
pub type Speed = timetable.Speed
pub type WaterSpeed = limits.WaterSpeed
pub type Percent = channel.Percent
pub type GapMinutes = forecast.GapMinutes
pub type WindowMinutes = deepest.WindowMinutes
pub type Tugs = units.Tugs
