// The channel, and what the port demands of ships in it.
import json { Json }
import ./ship { Ship }
import ./units { Centimeters, Knots, Level, Meters, Tugs }

// The stretches run in order from the sea to the berth.
pub data Channel { margins: Margins, stretches: List<Stretch> }
  where stretches.size > 0, "needs at least one stretch",
    Set.of(stretches.map(stretch => stretch.name)).size == stretches.size,
    "needs a different name for each stretch"

pub Channel is Json

pub data Stretch {
  name: Text,
  length_m: Meters,
  depth_cm: Level,                        // the least depth below chart datum
  bridge_height_cm: Centimeters? = none,  // its lowest underside, above chart datum
  tide: Text,                             // the name of a tide table
  current: Text,                          // the name of a current table
  squat: Text,                            // the name of one of the ship's squat tables
  margins: Margins? = none,               // in place of the channel's
  max_current_knots: Knots? = none,       // in either direction
  tug_rules: List<TugRule> = [],
}

// Exports write null for a figure that they don't know, which mustn't pass for having no limit.
Stretch is Json { null_is_none = false }
TugRule is Json { null_is_none = false }

// Spreadsheets export 15% as 0.15, which would all but remove a margin.
pub type Percent = Decimal(2)
  where 0 <= it <= 100, it == 0 or it >= 1, "can't be between 0 and 1: write 15 for 15%"

// No field has a default, so that a margin can't be dropped by leaving it out.
pub data Margins {
  under_keel_cm: Centimeters,
  under_keel_percent: Percent,  // of the ship's draft
  overhead_cm: Centimeters,
}

// The least whole number of centimeters that meets both the fixed margin and the percentage.
pub fn Margins.under_keel(self, draft_cm: Centimeters) -> Centimeters {
  spec share = draft_cm * @under_keel_percent.units
  claim result >= @under_keel_cm and result * 10_000 >= share
  claim result == @under_keel_cm or (result - 1) * 10_000 < share

  max(@under_keel_cm, (draft_cm * @under_keel_percent.units).ceil_div(10_000))
}

// A rule applies when every threshold that it gives is exceeded, so one with none always applies.
pub data TugRule {
  tugs: Tugs,
  length_over_m: Meters? = none,
  draft_over_cm: Centimeters? = none,
  current_over_knots: Knots? = none,
}

pub fn TugRule.applies(self, ship: Ship, current: Knots) -> Bool {
  if @length_over_m is some(length) and ship.length_m <= length { return false }
  if @draft_over_cm is some(draft) and ship.draft_cm <= draft { return false }
  if @current_over_knots is some(knots) and current <= knots { return false }
  true
}

// The most tugs that any rule demands, where `current` is the strongest that the ship meets.
pub fn Stretch.tugs_needed(self, ship: Ship, current: Knots) -> Tugs {
  claim every rule in @tug_rules {
    if rule.applies(ship, current) { result >= rule.tugs }
  }

  claim result == 0
    or any rule in @tug_rules { rule.applies(ship, current) and result == rule.tugs }

  var needed: Tugs = 0
  for rule in @tug_rules {
    if rule.applies(ship, current) { needed = max(needed, rule.tugs) }
  }

  needed
}
