// What it means for a ship to be safe in a stretch. This is the specification that the proofs
// hold the code to. It speaks of the exact curves at every second, and calls none of that code.
import ./channel { TugRule }
import ./curve { Value }
import ./limits { Limit, Table }
import ./passage { Leg, Passage }

pub spec fn is_safe(passage: Passage, leg: Leg, departure: Int) -> Bool {
  from = departure + leg.occupancy.enters
  to = departure + leg.occupancy.leaves

  leg.tide.covers(from, to)
    and leg.current.covers(from, to)
    and stays_afloat(passage, leg, from, to)
    and fits_under_bridge(passage, leg, from, to)
    and keeps_current_limit(leg, from, to)
    and tugs_suffice(leg.tugs, passage, leg, from, to)
}

// Whether one of the tables reaches far enough. The squat table has to reach a speed through the
// water that the ship never exceeds.
pub spec fn reaches(table: Table, passage: Passage, leg: Leg, departure: Int) -> Bool {
  from = departure + leg.occupancy.enters
  to = departure + leg.occupancy.leaves

  match table {
    :tide => leg.tide.covers(from, to)
    :current => leg.current.covers(from, to)
    :squat => any speed: Int {
      water_speed_is_within(speed, passage, leg, from, to) and leg.squat.covers(0, speed)
    }
  }
}

// The squat table can't be said to fall short of a speed that isn't known.
pub spec fn is_to_blame(table: Table, passage: Passage, leg: Leg, departure: Int) -> Bool {
  not reaches(table, passage, leg, departure)
    and if table is :squat { reaches(:current, passage, leg, departure) }
}

pub spec fn has_data(passage: Passage, leg: Leg, departure: Int) -> Bool {
  reaches(:tide, passage, leg, departure)
    and reaches(:current, passage, leg, departure)
    and reaches(:squat, passage, leg, departure)
}

// Whether each stretch's tide and current tables cover the ship's time there.
pub spec fn is_covered(passage: Passage, departure: Int) -> Bool {
  every leg in passage.legs {
    reaches(:tide, passage, leg, departure) and reaches(:current, passage, leg, departure)
  }
}

// Whether the ship keeps one of the limits. This only means something if it can be judged.
pub spec fn keeps(limit: Limit, passage: Passage, leg: Leg, departure: Int) -> Bool {
  from = departure + leg.occupancy.enters
  to = departure + leg.occupancy.leaves

  match limit {
    :under_keel => stays_afloat(passage, leg, from, to)
    :overhead => fits_under_bridge(passage, leg, from, to)
    :current => keeps_current_limit(leg, from, to)
    :tugs => tugs_suffice(leg.tugs, passage, leg, from, to)
  }
}

// Whether the tables that do reach far enough show that the ship breaks this limit.
pub spec fn is_shown_broken(limit: Limit, passage: Passage, leg: Leg, departure: Int) -> Bool {
  from = departure + leg.occupancy.enters
  to = departure + leg.occupancy.leaves

  if can_judge(limit, passage, leg, departure) { return not keeps(limit, passage, leg, departure) }

  match limit {
    :under_keel => leg.tide.covers(from, to)
      and not clears_without_squat(keel_margin(passage, leg), passage, leg, from, to)
    :tugs => not tugs_suffice_without_current(leg.tugs, passage, leg)
    :overhead | :current => false
  }
}

// Whether each table that this limit needs reaches far enough.
pub spec fn can_judge(limit: Limit, passage: Passage, leg: Leg, departure: Int) -> Bool {
  match limit {
    :under_keel => has_data(passage, leg, departure)
    :overhead => reaches(:tide, passage, leg, departure)
    :current | :tugs => reaches(:current, passage, leg, departure)
  }
}

pub spec fn is_shown_unsafe(passage: Passage, leg: Leg, departure: Int) -> Bool {
  any limit: Limit { is_shown_broken(limit, passage, leg, departure) }
}

pub spec fn stays_afloat(passage: Passage, leg: Leg, from: Int, to: Int) -> Bool {
  keel_clears(keel_margin(passage, leg), passage, leg, from, to)
}

pub spec fn keel_margin(passage: Passage, leg: Leg) -> Int {
  share = passage.ship.draft_cm * leg.margins.under_keel_percent.units
  max(leg.margins.under_keel_cm, share.ceil_div(10_000))
}

// There's a speed through the water that the ship never exceeds, and a squat that it never exceeds
// up to that speed, and with that squat the keel is always at least `cm` above the bottom.
pub spec fn keel_clears(cm: Int, passage: Passage, leg: Leg, from: Int, to: Int) -> Bool {
  any speed: Int, squat: Value { floats_with(speed, squat, cm, passage, leg, from, to) }
}

pub spec fn floats_with(
  speed: Int,
  squat: Int,
  cm: Int,
  passage: Passage,
  leg: Leg,
  from: Int,
  to: Int,
) -> Bool {
  water_speed_is_within(speed, passage, leg, from, to)
    and leg.squat.covers(0, speed)
    and leg.squat.stays_below(0, speed, squat)
    and clears_without_squat(squat + cm, passage, leg, from, to)
}

// Whether the keel at rest is always at least `cm` above the bottom, even if the whole cut comes.
pub spec fn clears_without_squat(cm: Int, passage: Passage, leg: Leg, from: Int, to: Int) -> Bool {
  leg.tide.stays_above(from, to, passage.ship.draft_cm + cm - leg.stretch.depth_cm + cut(passage))
}

// The most that the real tide may be below its table.
pub spec fn cut(passage: Passage) -> Int { passage.cut_cm else 0 }

// Whether the current is always within `speed` of each of the ship's speeds over the ground.
pub spec fn water_speed_is_within(
  speed: Int,
  passage: Passage,
  leg: Leg,
  from: Int,
  to: Int,
) -> Bool {
  sign = if passage.direction is :inbound { 1 } else { -1 }
  [leg.occupancy.slowest, leg.occupancy.fastest].all(ground => {
    leg.current.stays_above(from, to, sign * ground.units - speed)
      and leg.current.stays_below(from, to, sign * ground.units + speed)
  })
}

spec fn fits_under_bridge(passage: Passage, leg: Leg, from: Int, to: Int) -> Bool {
  mast_clears(leg.margins.overhead_cm, passage, leg, from, to)
}

// Whether the mast is always at least `cm` below the stretch's bridge, if it has one, even
// if none of the cut comes.
pub spec fn mast_clears(cm: Int, passage: Passage, leg: Leg, from: Int, to: Int) -> Bool {
  height = leg.stretch.bridge_height_cm else return true
  leg.tide.stays_below(from, to, height - passage.ship.air_draft_cm - cm)
}

spec fn keeps_current_limit(leg: Leg, from: Int, to: Int) -> Bool {
  limit = leg.stretch.max_current_knots else return true
  current_is_within(limit.units, leg, from, to)
}

pub spec fn tugs_suffice(tugs: Int, passage: Passage, leg: Leg, from: Int, to: Int) -> Bool {
  every rule in leg.stretch.tug_rules {
    tugs >= rule.tugs or is_exempt(rule, passage, leg, from, to)
  }
}

// Whether there are enough tugs for the rules that name no current.
pub spec fn tugs_suffice_without_current(tugs: Int, passage: Passage, leg: Leg) -> Bool {
  every rule in leg.stretch.tug_rules {
    tugs >= rule.tugs or rule.current_over_knots is not none or is_too_small_for(rule, passage)
  }
}

// The ship stays within one of the rule's thresholds.
spec fn is_exempt(rule: TugRule, passage: Passage, leg: Leg, from: Int, to: Int) -> Bool {
  is_too_small_for(rule, passage)
    or (rule.current_over_knots is some(knots) and current_is_within(knots.units, leg, from, to))
}

spec fn is_too_small_for(rule: TugRule, passage: Passage) -> Bool {
  (rule.length_over_m is some(length) and passage.ship.length_m <= length)
    or (rule.draft_over_cm is some(draft) and passage.ship.draft_cm <= draft)
}

pub spec fn current_is_within(limit: Int, leg: Leg, from: Int, to: Int) -> Bool {
  leg.current.stays_above(from, to, -limit) and leg.current.stays_below(from, to, limit)
}

pub spec fn is_safe_throughout(passage: Passage, departure: Int) -> Bool {
  every leg in passage.legs { is_safe(passage, leg, departure) }
}

// Whether the keel and the mast, where they can be judged, always have at least `cm` more than
// their margins.
pub spec fn has_to_spare(cm: Int, passage: Passage, leg: Leg, departure: Int) -> Bool {
  from = departure + leg.occupancy.enters
  to = departure + leg.occupancy.leaves

  (if can_judge(:under_keel, passage, leg, departure) {
    keel_clears(keel_margin(passage, leg) + cm, passage, leg, from, to)
  })
    and if can_judge(:overhead, passage, leg, departure) {
      mast_clears(leg.margins.overhead_cm + cm, passage, leg, from, to)
    }
}

// Whether the tables give a clearance for the keel, or for a bridge.
pub spec fn has_a_clearance(passage: Passage, leg: Leg, departure: Int) -> Bool {
  can_judge(:under_keel, passage, leg, departure)
    or (leg.stretch.bridge_height_cm is not none and can_judge(:overhead, passage, leg, departure))
}

// The harm that must never happen, stated without margins or squat tables.
pub spec fn touches_nothing(passage: Passage, leg: Leg, departure: Int) -> Bool {
  from = departure + leg.occupancy.enters
  to = departure + leg.occupancy.leaves

  leg.tide.stays_above(from, to, passage.ship.draft_cm - leg.stretch.depth_cm + cut(passage))
    and if leg.stretch.bridge_height_cm is some(height) {
      leg.tide.stays_below(from, to, height - passage.ship.air_draft_cm)
    }
}
