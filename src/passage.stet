// Joins a channel, its tables, a ship and a plan into one passage, which can then be judged for any
// departure time.
import ./channel { Channel, Margins, Stretch }
import ./curve { Curve }
import ./forecast { Forecast, current_matches, tide_matches }
import ./inputs { Inputs }
import ./loading { can_float_at, is_same_passage, is_same_ship }
import ./plan { Direction, Plan }
import ./ship { DraftError, Ship, squat_curve, squat_matches }
import ./timetable { Occupancy, Segment }
import ./units { Cut, Tugs }

// The legs are in the order that they're sailed. They're worked out from the ship and the
// direction, and wouldn't follow a change to either, so only this module may set any of these.
pub type Passage {
  pub readonly ship: Ship,
  pub readonly direction: Direction,
  pub readonly legs: List<Leg>,
  pub readonly is_at_chosen_draft: Bool = false,  // whether it came from `at_draft`
  pub readonly cut_cm: Cut? = none,               // none unless it came from `with_cut`
} where legs.size > 0
  claim every leg in @legs { has_squat_of(leg, @ship) }

pub spec fn has_squat_of(leg: Leg, ship: Ship) -> Bool {
  ship.squat.get(leg.stretch.squat) is some(table) and squat_matches(table, leg.squat)
}

// One stretch, with all that's needed to judge this ship in it.
pub type Leg {
  pub stretch: Stretch,
  pub margins: Margins,
  pub tugs: Tugs,
  pub occupancy: Occupancy,
  internal tide: Frozen<Curve>,
  internal current: Frozen<Curve>,
  internal squat: Frozen<Curve>,
} where squat.points.all(point => point.y >= 0)

// A name in one input that another doesn't have.
pub type Mismatch =
  | unknown_stretch(Text)
  | unplanned_stretch(Text)
  | no_tide_table(Text)
  | no_current_table(Text)
  | no_squat_table(Text)

pub Mismatch is Shown {
  fn text(self) -> Text {
    match self {
      :unknown_stretch(name) => "the plan names \"{name}\", which isn't a stretch of the channel"
      :unplanned_stretch(name) => "the plan has no speed for \"{name}\""
      :no_tide_table(name) => "the forecast has no tide table named \"{name}\""
      :no_current_table(name) => "the forecast has no current table named \"{name}\""
      :no_squat_table(name) => "the ship has no squat table named \"{name}\""
    }
  }
}

pub fn Passage.new(channel: Channel, forecast: Forecast, ship: Ship, plan: Plan) -> Passage
    fails Mismatch {
  spec inputs = Inputs { channel, forecast, ship, plan }

  claim succeeds == inputs.names_agree()

  // No stretch is skipped.
  claim if succeeds { result.legs.size == channel.stretches.size }
  claim if succeeds { inputs.describe(result) and result.cut_cm is none }

  known = Set.of(channel.stretches.map(stretch => stretch.name))
  prove every name: Text {
    known.has(name) == any stretch in channel.stretches { stretch.name == name }
  }

  for name, _ in plan.stretches {
    if not known.has(name) { fail Mismatch.unknown_stretch(name) }
  }

  prove every name, _ in plan.stretches { known.has(name) }

  route = match plan.direction {
    :inbound => copy channel.stretches
    :outbound => channel.stretches.reversed()
  }

  steps = route.map(stretch => {
    plan.stretches.get(stretch.name) else fail Mismatch.unplanned_stretch(stretch.name)
  })

  segments =
    List.filled_by(route.size, i => Segment { length: route[i].length_m, speed: steps[i].knots })
  prove every i in 0..route.size { plan.stretches.get(route[i].name) == steps[i] }
  prove segments == inputs.segments()
  occupancies = timetable.occupancies(segments, ship.length_m)

  tides = shared_curves(forecast.tides, table => table.curve())
  currents = shared_curves(forecast.currents, table => table.curve())
  squats = shared_curves(ship.squat, squat_curve)

  prove every name, curve in tides {
    forecast.tides.get(name) is some(table) and tide_matches(table, curve)
  }

  prove every name, curve in currents {
    forecast.currents.get(name) is some(table) and current_matches(table, curve)
  }

  var legs = List<Leg>()
  for i, stretch in route {
    invariant legs.size == i
    invariant every j in 0..i {
      legs[j].stretch == route[j] and legs[j].occupancy == occupancies[j]
    }

    invariant every leg in legs { inputs.supply(leg) }

    legs.push(Leg {
      stretch,
      margins: stretch.margins else channel.margins,
      tugs: steps[i].tugs,
      occupancy: occupancies[i],
      tide: tides.get(stretch.tide) else fail Mismatch.no_tide_table(stretch.tide),
      current: currents.get(stretch.current) else fail Mismatch.no_current_table(stretch.current),
      squat: squats.get(stretch.squat) else fail Mismatch.no_squat_table(stretch.squat),
    })
  }

  Passage { ship, direction: plan.direction, legs }
}

// The same passage, with the ship at any draft in its loading. The result's ship has no loading, so
// ask the original for each other draft.
pub fn Passage.at_draft(self, draft_cm: Int) -> Passage fails DraftError {
  claim succeeds == can_float_at(@ship, draft_cm)
  claim if succeeds { result.ship.draft_cm == draft_cm }
  claim if succeeds {
    is_same_ship(result.ship, @ship) and is_same_passage(result, self)
  }

  // The mast is never taken to shrink, nor any row of a squat table.
  claim if succeeds {
    result.ship.draft_cm + result.ship.air_draft_cm == @ship.draft_cm + @ship.air_draft_cm
  }

  claim if succeeds {
    every i, leg in @legs {
      every j, point in leg.squat.points { result.legs[i].squat.points[j].y >= point.y }
    }
  }

  ship = @ship.at_draft(draft_cm)
  squats = shared_curves(ship.squat, squat_curve)
  legs = @legs.map(leg => Leg {
    ..leg,
    squat: squats.get(leg.stretch.squat) else panic("a passage has each stretch's squat table"),
  })

  Passage { ship, direction: @direction, legs, is_at_chosen_draft: true, cut_cm: @cut_cm }
}

// The same passage, allowing for a tide that's up to `cut_cm` lower than its tables say. This takes
// the place of any earlier cut.
pub fn Passage.with_cut(take self, cut_cm: Cut) -> Passage {
  claim result.cut_cm == cut_cm
  claim identical(Passage { ..result, cut_cm: (old self).cut_cm }, old self)

  Passage { ..self, cut_cm }
}

// Many stretches may use one long table, so each is converted once.
fn shared_curves<T: Owned>(
  tables: Map<Text, T>,
  curve_of: fn(T) -> Curve,
) -> Map<Text, Frozen<Curve>> {
  claim every name: Text { result.has(name) == tables.has(name) }
  claim every name, curve in result {
    tables.get(name) is some(table) and curve.value == curve_of(table)
  }

  var curves = Map<Text, Frozen<Curve>>()
  for name, table in tables { curves[name] = Frozen.of(curve_of(table)) }
  curves
}
