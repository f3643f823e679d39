// A small harbor for tests to vary. Its tables have a reading every six minutes, from time 0.
import ./channel { Channel, Margins, Stretch }
import ./forecast { CurrentReading, CurrentTable, Forecast, TideReading, TideTable }
import ./instant { Instant }
import ./passage { Passage }
import ./plan { Plan, Step }
import ./ship { Drafts, Ship, SquatRow }
import ./units { Cut, Flow, TideHeight }

pub data Sample {
  channel: Channel,
  forecast: Forecast,
  ship: Ship,
  plan: Plan,
  cut_cm: Cut? = none,
}

// With no tide or current, the ship is in "bar" from 0 to 432 seconds with 100 cm to spare under
// its keel. It's in "reach" from 360 to 1,152 seconds, with 275 cm to spare under its keel and
// 300 cm below the bridge.
pub fn Sample.new() -> Sample {
  bar = Stretch { name: "bar", length_m: 1852, depth_cm: 1300, tide: "t", current: "c", squat: "s" }
  reach = Stretch { ..bar, name: "reach", depth_cm: 1400, bridge_height_cm: 4500 }
  squat: List<SquatRow> = [
    SquatRow { knots: 5, squat_cm: 25 },
    SquatRow { knots: 10, squat_cm: 100 },
    SquatRow { knots: 12, squat_cm: 150 },
  ]

  var sample = Sample {
    channel: Channel {
      margins: Margins { under_keel_cm: 50, under_keel_percent: 10, overhead_cm: 200 },
      stretches: [bar, reach],
    },
    forecast: Forecast { tides: Map(), currents: Map() },
    ship: Ship {
      name: "Petrel",
      length_m: 185.2,
      draft_cm: 1000,
      air_draft_cm: 4000,
      squat: Map.of_pairs([("s", squat)]),
    },
    plan: Plan {
      departure: Instant { seconds: 0 },
      direction: :inbound,
      stretches: Map.of_pairs([("bar", Step { knots: 10 }), ("reach", Step { knots: 5, tugs: 1 })]),
    },
  }

  sample.set_tide([0, 0, 0, 0, 0])
  sample.set_current([0, 0, 0, 0, 0])
  sample
}

// The same, with the widest loading that its ship can have.
pub fn Sample.loadable() -> Sample {
  var sample = Sample.new()
  sample.set_loading(1, 4999)
  sample
}

pub fn Sample.set_tide(edit self, heights: [TideHeight]) {
  @forecast.tides["t"] = TideTable {
    readings: List.filled_by(heights.size, i => TideReading {
      time: Instant { seconds: i * 360 },
      height_cm: heights[i],
    }),
  }
}

pub fn Sample.set_current(edit self, flows: [Flow]) {
  @forecast.currents["c"] = CurrentTable {
    readings: List.filled_by(flows.size, i => CurrentReading {
      time: Instant { seconds: i * 360 },
      knots: flows[i],
    }),
  }
}

pub fn Sample.set_loading(edit self, lightest_cm: Int, deepest_cm: Int) {
  @ship.loading = Drafts { lightest_cm, deepest_cm }
}

pub fn Sample.passage(self) -> Passage {
  passage = Passage.new(@channel, @forecast, @ship, @plan)
  if @cut_cm is some(cut_cm) { passage.with_cut(cut_cm) } else { passage }
}
