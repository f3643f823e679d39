// Finds the drafts that would pass at one departure.
//
// A deeper ship is never better off for its keel or its tugs, and never worse off under a bridge.
// So the drafts that pass have no gaps, and each stretch can only narrow them from either end.
import ./channel { Margins, TugRule }
import ./curve { Curve, Point }
import ./instant { Seconds }
import ./limits { measure }
import ./passage { Leg, Passage }
import ./ship { Draft, DraftError, Drafts, squat_at_draft }
import ./units { Centimeters, Knots }

// The drafts in the ship's loading that would be cleared, or none if none would.
pub fn passing_drafts(passage: Passage, departure: Seconds) -> Drafts? fails DraftError {
  var drafts = passage.ship.loading else fail DraftError.no_loading
  for leg in passage.legs { drafts = try passing_in(leg, passage, departure, drafts) }
  drafts
}

// Those of `drafts` that pass in one leg. The tide and the current don't depend on the draft, so
// they're only measured once.
fn passing_in(leg: Leg, passage: Passage, departure: Seconds, drafts: Drafts) -> Drafts? {
  finding = measure(passage, leg, departure)
  tide = try finding.tide
  current = try finding.current
  if finding.lacks(:squat) or finding.breaks(:current) { return none }

  given_cm = passage.ship.draft_cm
  lightest_cm =
    max(drafts.lightest_cm, tide.overhead.map(room => given_cm - room.spare_cm()) else 0)
  deepest_cm = min(drafts.deepest_cm, deepest_for_tugs(leg, passage, current.strongest))
  if lightest_cm > deepest_cm { return none }

  keel = Keel {
    water_cm: leg.stretch.depth_cm + tide.lowest_cm,
    margins: leg.margins,
    squat: Squat.of(leg.squat, current.water_speed.units, given_cm),
  }

  keel.clearing(Drafts { lightest_cm, deepest_cm })
}

// The deepest draft that the planned tugs are enough for, or 0 if they're too few for any.
fn deepest_for_tugs(leg: Leg, passage: Passage, current: Knots) -> Int {
  var deepest_cm = Int.max_value()
  for rule in leg.stretch.tug_rules {
    at_any_draft = TugRule { ..rule, draft_over_cm: none }
    if rule.tugs > leg.tugs and at_any_draft.applies(passage.ship, current) {
      deepest_cm = min(deepest_cm, rule.draft_over_cm else 0)
    }
  }

  deepest_cm
}

// All that decides whether the keel keeps its margin in a stretch, except the draft.
data Keel { water_cm: Int, margins: Margins, squat: Squat }

fn Keel.clears(self, draft_cm: Draft) -> Bool {
  draft_cm + @squat.at(draft_cm) + @margins.under_keel(draft_cm) <= @water_cm
}

// Those of `drafts` at which the keel keeps its margin.
fn Keel.clearing(self, drafts: Drafts) -> Drafts? {
  if @clears(drafts.deepest_cm) { return drafts }
  if not @clears(drafts.lightest_cm) { return none }

  var clear = drafts.lightest_cm, too_deep = drafts.deepest_cm
  while too_deep - clear > 1 {
    middle = (clear + too_deep) / 2
    if @clears(middle) { clear = middle } else { too_deep = middle }
  }

  Drafts { ..drafts, deepest_cm: clear }
}

// The few rows of a squat table that decide the greatest squat up to one speed, at every draft. A
// search tries too many drafts to rescale the whole table for each.
data Squat {
  given_cm: Draft,       // the draft that the rows are for
  most_cm: Centimeters,  // the most of any row up to `slower`
  slower: Point,         // these two are the rows on either side of `speed`
  faster: Point,
  speed: Int,
}

// `curve` has to reach `speed`.
fn Squat.of(curve: Curve, speed: Int, given_cm: Draft) -> Squat {
  var next = 1, most_cm = curve.points[0].y
  while curve.points[next].x < speed {
    most_cm = max(most_cm, curve.points[next].y)
    next += 1
  }

  Squat { given_cm, most_cm, slower: curve.points[next - 1], faster: curve.points[next], speed }
}

fn Squat.at(self, draft_cm: Draft) -> Int {
  slower_cm = squat_at_draft(@slower.y, @given_cm, draft_cm)
  rise_cm = squat_at_draft(@faster.y, @given_cm, draft_cm) - slower_cm
  at_speed_cm = slower_cm + (rise_cm * (@speed - @slower.x)).ceil_div(@faster.x - @slower.x)
  max(squat_at_draft(@most_cm, @given_cm, draft_cm), at_speed_cm)
}
