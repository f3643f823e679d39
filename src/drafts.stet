// Finds the drafts that would pass at one departure.
//
// A deeper ship is never better off for its keel or its tugs, and never worse off under a bridge.
// So the drafts that pass have no gaps, and each stretch can only narrow them from either end.
part proofs/drafts

import ./channel { Margins, TugRule }
import ./curve { Curve, Value, highest_up_to, stays_below_sooner }
import ./figures
import ./instant { Seconds }
import ./judgment { judge }
import ./limits { Finding, LowTide, measure }
import ./loading { are_passing, can_float_at, includes, is_curve_at, is_row_at, is_same_passage }
import ./passage { Leg, Passage, has_squat_of }
import ./safety
import ./ship { Draft, DraftError, Drafts, squat_at_draft }
import ./units { Centimeters, Knots }

// The drafts in the ship's loading that would be cleared, or none if none would.
pub fn passing_drafts(passage: Passage, departure: Seconds) -> Drafts? fails DraftError {
  claim succeeds == (passage.ship.loading is not none)
  claim if succeeds { are_passing(result, passage, departure) }

  var drafts = passage.ship.loading else fail DraftError.no_loading
  for i in 0..passage.legs.size {
    invariant includes(passage.ship.loading, drafts.lightest_cm)
    invariant includes(passage.ship.loading, drafts.deepest_cm)
    invariant every loaded: Passage {
      if is_same_passage(loaded, passage) {
        drafts.has(loaded.ship.draft_cm)
          == every j in 0..i { safety.is_safe(loaded, loaded.legs[j], departure) }
      }
    }

    drafts = try passing_in(i, passage, departure, drafts)
  }

  drafts
}

// A draft is offered if, and only if, the ship may be judged at it and is then cleared.
pub proof fn just_the_cleared_drafts_are_offered(
  passage: Passage,
  departure: Seconds,
  draft_cm: Int,
) {
  claim if passing_drafts(passage, departure) returns offered and includes(offered, draft_cm) {
    can_float_at(passage.ship, draft_cm)
  }

  claim if passing_drafts(passage, departure) returns offered
      and passage.at_draft(draft_cm) returns loaded
      and judge(loaded, departure) returns judgment {
    includes(offered, draft_cm) == (judgment.verdict is :cleared)
  }
}

// Those of `drafts` that pass in one leg. The tide and the current don't depend on the draft, so
// they're only measured once.
fn passing_in(i: Size, passage: Passage, departure: Seconds, drafts: Drafts) -> Drafts? {
  require i < passage.legs.size
  claim if result is some(left) { drafts.has(left.lightest_cm) and drafts.has(left.deepest_cm) }
  claim every loaded: Passage {
    if is_same_passage(loaded, passage) {
      includes(result, loaded.ship.draft_cm)
        == (drafts.has(loaded.ship.draft_cm) and safety.is_safe(loaded, loaded.legs[i], departure))
    }
  }

  leg = passage.legs[i]
  finding = measure(passage, leg, departure)
  proof needs_the_same_tables(passage, i, departure, finding)
  tide = try finding.tide
  current = try finding.current
  if finding.lacks(:squat) or finding.breaks(:current) { return none }

  proof mast_follows_draft(passage, i, departure, finding)
  proof tugs_follow_draft(passage, i, departure, finding)
  given_cm = passage.ship.draft_cm
  lightest_cm =
    max(drafts.lightest_cm, tide.overhead.map(room => given_cm - room.spare_cm()) else 0)
  deepest_cm = min(drafts.deepest_cm, deepest_for_tugs(leg, passage, current.strongest))
  if lightest_cm > deepest_cm { return none }

  keel = Keel {
    water_cm: leg.stretch.depth_cm + tide.lowest_cm,
    margins: leg.margins,
    squat: Squat.of(leg.squat, current.water_speed.units, given_cm),
  }

  proof keel_follows_draft(passage, i, departure, finding, keel)
  keel.clearing(Drafts { lightest_cm, deepest_cm })
}

// The deepest draft that the planned tugs are enough for, or 0 if they're too few for any.
fn deepest_for_tugs(leg: Leg, passage: Passage, current: Knots) -> Int {
  claim every draft: Draft {
    (draft <= result)
      == every rule in leg.stretch.tug_rules { allows(rule, draft, leg, passage, current) }
  }

  var deepest_cm = Int.max_value()
  for rule in leg.stretch.tug_rules {
    at_any_draft = TugRule { ..rule, draft_over_cm: none }
    if rule.tugs > leg.tugs and at_any_draft.applies(passage.ship, current) {
      deepest_cm = min(deepest_cm, rule.draft_over_cm else 0)
    }
  }

  deepest_cm
}

// All that decides whether the keel keeps its margin in a stretch, except the draft.
data Keel { water_cm: Int, margins: Margins, squat: Squat }

fn Keel.clears(self, draft_cm: Draft) -> Bool {
  draft_cm + @squat.at(draft_cm) + @margins.under_keel(draft_cm) <= @water_cm
}

// Those of `drafts` at which the keel keeps its margin.
fn Keel.clearing(self, drafts: Drafts) -> Drafts? {
  claim if result is some(left) { drafts.has(left.lightest_cm) and drafts.has(left.deepest_cm) }
  claim every draft: Draft {
    includes(result, draft) == (drafts.has(draft) and @clears(draft))
  }

  proof a_lighter_keel_clears(self)
  if @clears(drafts.deepest_cm) { return drafts }
  if not @clears(drafts.lightest_cm) { return none }

  var clear = drafts.lightest_cm, too_deep = drafts.deepest_cm
  while too_deep - clear > 1 {
    invariant @clears(clear) and not @clears(too_deep)

    middle = (clear + too_deep) / 2
    if @clears(middle) { clear = middle } else { too_deep = middle }
  }

  Drafts { ..drafts, deepest_cm: clear }
}

// The few rows of a squat table that decide the greatest squat up to one speed, at every draft. A
// search tries too many drafts to rescale the whole table for each.
data Squat {
  given_cm: Draft,         // the draft that the rows are for
  most_cm: Centimeters,    // the most of any row up to the slower one
  slower_cm: Centimeters,  // the rows on either side of the speed
  faster_cm: Centimeters,
  along: Int,  // how far the speed is above the slower row's
  width: Int,  // and how far the faster row's is
} where 0 <= along <= width, 0 < width <= 1_000_000

fn Squat.of(curve: Curve, speed: Int, given_cm: Draft) -> Squat {
  proved require speed >= 0 and curve.covers(0, speed)
  claim result.given_cm == given_cm
    and any next in 1..curve.points.size { result.sums_up(curve, speed, next) }

  var next = 1, most_cm = curve.points[0].y
  while curve.points[next].x < speed {
    invariant every j in 0..next { curve.points[j].y <= most_cm }

    most_cm = max(most_cm, curve.points[next].y)
    next += 1
  }

  slower = curve.points[next - 1]
  faster = curve.points[next]
  Squat {
    given_cm,
    most_cm,
    slower_cm: slower.y,
    faster_cm: faster.y,
    along: speed - slower.x,
    width: faster.x - slower.x,
  }
}

fn Squat.at(self, draft_cm: Draft) -> Int {
  slower_cm = squat_at_draft(@slower_cm, @given_cm, draft_cm)
  rise_cm = squat_at_draft(@faster_cm, @given_cm, draft_cm) - slower_cm
  at_speed_cm = slower_cm + (rise_cm * @along).ceil_div(@width)
  max(squat_at_draft(@most_cm, @given_cm, draft_cm), at_speed_cm)
}
