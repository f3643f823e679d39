// What it means for a passage to be the one that the four inputs describe. This is the
// specification that the proofs hold `Passage.new` to, and it calls none of that code.
import ./channel { Channel, Stretch }
import ./forecast { Forecast, current_matches, tide_matches }
import ./motion
import ./passage { Leg, Passage }
import ./plan { Plan }
import ./ship { Ship, squat_matches }
import ./timetable { Segment }

pub spec data Inputs { channel: Channel, forecast: Forecast, ship: Ship, plan: Plan }

// Whether the plan names just the channel's stretches, and each table that a stretch names exists.
pub spec fn Inputs.names_agree(self) -> Bool {
  (every name, _ in @plan.stretches {
    any stretch in @channel.stretches { stretch.name == name }
  })
    and every stretch in @channel.stretches {
      @plan.stretches.has(stretch.name)
        and @forecast.tides.has(stretch.tide)
        and @forecast.currents.has(stretch.current)
        and @ship.squat.has(stretch.squat)
    }
}

// The stretches in the order that they're sailed.
pub spec fn Inputs.route(self) -> [Stretch] {
  if @plan.direction is :inbound { @channel.stretches } else { @channel.stretches.reversed() }
}

// Each stretch's length and planned speed, in that order.
pub spec fn Inputs.segments(self) -> [Segment] {
  // The speed of 1 is never used, since an unplanned stretch is refused.
  @route().map(stretch => Segment {
    length: stretch.length_m,
    speed: if @plan.stretches.get(stretch.name) is some(step) { step.knots } else { 1 },
  })
}

pub spec fn Inputs.describe(self, passage: Passage) -> Bool {
  identical(passage.ship, @ship)
    and passage.direction == @plan.direction
    and passage.legs.size == @route().size
    and every i, leg in passage.legs {
      leg.stretch == @route()[i]
        and @supply(leg)
        and motion.is_occupancy(leg.occupancy, @segments(), i, @ship.length_m.units)
    }
}

// Whether a leg has its own stretch's margins, tugs and tables.
pub spec fn Inputs.supply(self, leg: Leg) -> Bool {
  stretch = leg.stretch

  leg.margins == (stretch.margins else @channel.margins)
    and (@plan.stretches.get(stretch.name) is some(step) and leg.tugs == step.tugs)
    and (@forecast.tides.get(stretch.tide) is some(tide) and tide_matches(tide, leg.tide))
    and (@forecast.currents.get(stretch.current) is some(current)
      and current_matches(current, leg.current))
    and (@ship.squat.get(stretch.squat) is some(squat) and squat_matches(squat, leg.squat))
}
