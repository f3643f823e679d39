// Lemmas that tie the figures measured at the given draft to the ship's safety at any other.
part of drafts

proof fn needs_the_same_tables(passage: Passage, i: Size, departure: Seconds, finding: Finding) {
  require i < passage.legs.size, figures.are_true(finding, passage, passage.legs[i], departure)
  claim every loaded: Passage {
    if is_same_passage(loaded, passage) {
      if finding.lacks_data() {
        not safety.is_safe(loaded, loaded.legs[i], departure)
      } else {
        safety.is_safe(loaded, loaded.legs[i], departure)
          == (not finding.breaks(:current)
            and safety.keeps(:overhead, loaded, loaded.legs[i], departure)
            and safety.keeps(:tugs, loaded, loaded.legs[i], departure)
            and safety.keeps(:under_keel, loaded, loaded.legs[i], departure))
      }
    }
  }
}

proof fn mast_follows_draft(passage: Passage, i: Size, departure: Seconds, finding: Finding) {
  require i < passage.legs.size, figures.are_true(finding, passage, passage.legs[i], departure)
  require finding.tide is not none
  claim every loaded: Passage {
    if is_same_passage(loaded, passage) {
      safety.keeps(:overhead, loaded, loaded.legs[i], departure)
        == if finding.tide?.overhead is some(room) {
          loaded.ship.draft_cm >= passage.ship.draft_cm - room.spare_cm()
        }
    }
  }
}

spec fn allows(rule: TugRule, draft: Int, leg: Leg, passage: Passage, current: Knots) -> Bool {
  leg.tugs >= rule.tugs
    or (rule.length_over_m is some(length) and passage.ship.length_m <= length)
    or (rule.draft_over_cm is some(most) and draft <= most)
    or (rule.current_over_knots is some(knots) and current <= knots)
}

proof fn tugs_follow_draft(passage: Passage, i: Size, departure: Seconds, finding: Finding) {
  spec leg = passage.legs[i]

  require i < passage.legs.size, figures.are_true(finding, passage, leg, departure)

  claim every loaded: Passage {
    if is_same_passage(loaded, passage) and finding.current is some(met) {
      safety.keeps(:tugs, loaded, loaded.legs[i], departure)
        == every rule in leg.stretch.tug_rules {
          allows(rule, loaded.ship.draft_cm, leg, passage, met.strongest)
        }
    }
  }
}

proof fn keel_follows_draft(
  passage: Passage,
  i: Size,
  departure: Seconds,
  finding: Finding,
  keel: Keel,
) {
  spec leg = passage.legs[i]

  require i < passage.legs.size, figures.are_true(finding, passage, leg, departure)
  require finding.tide is some(tide) and keel.water_cm == leg.stretch.depth_cm + tide.lowest_cm
  require keel.margins == leg.margins, keel.squat.given_cm == passage.ship.draft_cm
  require finding.current is some(met)
    and met.squat_cm is not none
    and any next in 1..leg.squat.points.size {
      keel.squat.sums_up(leg.squat, met.water_speed.units, next)
    }

  claim every loaded: Passage {
    if is_same_passage(loaded, passage) {
      safety.keeps(:under_keel, loaded, loaded.legs[i], departure)
        == keel.clears(loaded.ship.draft_cm)
    }
  } by {
    if finding.tide is some(tide) and finding.current is some(met) {
      speed = met.water_speed.units
      other = loaded.legs[i]
      draft = loaded.ship.draft_cm
      squat_cm = keel.squat.at(draft)
      prove every next in 1..leg.squat.points.size {
        if keel.squat.sums_up(leg.squat, speed, next) {
          0 <= squat_cm <= 1_000_000
            and every cm: Int { other.squat.stays_below(0, speed, cm) == (cm >= squat_cm) }
        }
      } by {
        squat_is_exact(keel.squat, leg.squat, other.squat, speed, next, draft, 0)
        prove every cm: Int { other.squat.stays_below(0, speed, cm) == (cm >= squat_cm) } by {
          squat_is_exact(keel.squat, leg.squat, other.squat, speed, next, draft, cm)
        }
      }

      from = departure + leg.occupancy.enters
      to = departure + leg.occupancy.leaves
      floats_just_with_room(loaded, other, from, to, tide.lowest_cm, speed, squat_cm)
    }
  }
}

proof fn floats_just_with_room(
  passage: Passage,
  leg: Leg,
  from: Int,
  to: Int,
  tide_cm: LowTide,
  speed: Int,
  squat_cm: Int,
) {
  spec margin = safety.keel_margin(passage, leg)

  require every cm: Int {
    leg.tide.stays_above(from, to, cm) == (cm <= tide_cm + safety.cut(passage))
  }

  require every most: Int {
    safety.water_speed_is_within(most, passage, leg, from, to) == (most >= speed)
  }

  require every cm: Int { leg.squat.stays_below(0, speed, cm) == (cm >= squat_cm) }
  require 0 <= speed <= 2_000_000, leg.squat.covers(0, speed)
  require 0 <= squat_cm <= 1_000_000

  claim safety.stays_afloat(passage, leg, from, to)
    == (passage.ship.draft_cm + squat_cm + margin <= leg.stretch.depth_cm + tide_cm)

  prove every faster: Int, sinkage: Value {
    if safety.floats_with(faster, sinkage, margin, passage, leg, from, to) {
      passage.ship.draft_cm + squat_cm + margin <= leg.stretch.depth_cm + tide_cm
    }
  } by {
    stays_below_sooner(leg.squat, 0, speed, faster, sinkage)
  }
}

proof fn squat_is_exact(
  squat: Squat,
  curve: Curve,
  grown: Curve,
  speed: Int,
  next: Int,
  draft: Draft,
  cm: Int,
) {
  require curve.points[0].x == 0, squat.sums_up(curve, speed, next)
  require is_curve_at(grown, curve, squat.given_cm, draft)
  claim grown.stays_below(0, speed, cm) == (cm >= squat.at(draft))
  claim 0 <= squat.at(draft) <= 1_000_000

  highest_up_to(grown, speed, next, cm)
  most_cm = squat_at_draft(squat.most_cm, squat.given_cm, draft)
  prove every j in 0..next {
    grown.points[j].y <= most_cm
      and if curve.points[j].y == squat.most_cm { grown.points[j].y == most_cm }
  }

  slower_cm = squat_at_draft(squat.slower_cm, squat.given_cm, draft)
  faster_cm = squat_at_draft(squat.faster_cm, squat.given_cm, draft)
  rows_keep_order(
    grown.points[next - 1].y,
    squat.slower_cm,
    slower_cm,
    squat.slower_cm,
    squat.given_cm,
    draft,
  )
  rows_keep_order(
    grown.points[next].y,
    squat.faster_cm,
    faster_cm,
    squat.faster_cm,
    squat.given_cm,
    draft,
  )
  rounds_up(slower_cm, faster_cm, squat.along, squat.width, cm)
  line_rises(slower_cm, faster_cm, 1_000_000, 1_000_000, squat.along, squat.width)
}

proof fn rows_keep_order(grown_a: Int, a: Int, grown_b: Int, b: Int, given: Draft, draft: Draft) {
  require is_row_at(grown_a, a, given, draft), is_row_at(grown_b, b, given, draft)
  claim if a <= b { grown_a <= grown_b }
  claim if a == b { grown_a == grown_b }
}

proof fn rounds_up(slower: Int, faster: Int, along: Int, width: Int, cm: Int) {
  require width > 0
  claim (cm >= slower + ((faster - slower) * along).ceil_div(width))
    == (slower * (width - along) + faster * along <= cm * width)
}

// `next` is the index of the faster row.
spec fn Squat.sums_up(self, curve: Curve, speed: Int, next: Int) -> Bool {
  if not (1 <= next < curve.points.size) { return false }

  slower = curve.points[next - 1]
  faster = curve.points[next]
  @slower_cm == slower.y
    and @faster_cm == faster.y
    and @along == speed - slower.x
    and @width == faster.x - slower.x
    and (every j in 0..next { curve.points[j].y <= @most_cm })
    and any j in 0..next { curve.points[j].y == @most_cm }
}

proof fn a_lighter_keel_clears(keel: Keel) {
  claim every lighter: Draft, deeper: Draft {
    if lighter <= deeper and keel.clears(deeper) { keel.clears(lighter) }
  } by {
    squat_grows(keel.squat, lighter, deeper)
  }
}

proof fn squat_grows(squat: Squat, lighter: Draft, deeper: Draft) {
  require lighter <= deeper
  claim squat.at(lighter) <= squat.at(deeper)

  // The greatest row grows with the draft.
  row_grows(squat.most_cm, squat.given_cm, lighter, deeper)

  // So does the row below the speed.
  row_grows(squat.slower_cm, squat.given_cm, lighter, deeper)

  // So does the row above it, and with those two the line between them.
  row_grows(squat.faster_cm, squat.given_cm, lighter, deeper)
  line_rises(
    squat_at_draft(squat.slower_cm, squat.given_cm, lighter),
    squat_at_draft(squat.faster_cm, squat.given_cm, lighter),
    squat_at_draft(squat.slower_cm, squat.given_cm, deeper),
    squat_at_draft(squat.faster_cm, squat.given_cm, deeper),
    squat.along,
    squat.width,
  )
}

proof fn row_grows(row: Centimeters, given: Draft, lighter: Draft, deeper: Draft) {
  require lighter <= deeper
  claim squat_at_draft(row, given, lighter) <= squat_at_draft(row, given, deeper)
}

proof fn line_rises(a: Int, b: Int, higher_a: Int, higher_b: Int, along: Int, width: Int) {
  require a <= higher_a, b <= higher_b, 0 <= along <= width, width > 0
  claim a + ((b - a) * along).ceil_div(width)
    <= higher_a + ((higher_b - higher_a) * along).ceil_div(width)

  higher = higher_a + ((higher_b - higher_a) * along).ceil_div(width)
  rounds_up(a, b, along, width, higher)
}
