import ./channel { TugRule }
import ./sample { Sample }
import ./units { Flow }

const bar = 0
const reach = 1

fn Sample.finding(self, leg: Size, departure: Seconds = 0) -> Finding {
  passage = @passage()
  measure(passage, passage.legs[leg], departure)
}

fn Sample.measured(self, leg: Size) -> Measurements {
  :measured(measured) = @finding(leg) else panic("the tables cover it")
  measured
}

fn Sample.broken(self, leg: Size) -> List<Limit> {
  measured = @measured(leg)
  expect @finding(leg).is_clear() == Limit.all.all(limit => not measured.breaks(limit))
  Limit.all.filter(limit => measured.breaks(limit))
}

test "a margin that's met exactly is enough, and a centimeter less isn't" {
  var sample = Sample.new()
  sample.set_tide([-100, -100, 300, 300, 300])
  expect sample.broken(bar) == [] and sample.broken(reach) == []
  sample.set_tide([-101, -100, 301, 300, 300])
  expect sample.broken(bar) == [:under_keel] and sample.broken(reach) == [:overhead]
}

test "the tide counts until the stern has left" {
  var sample = Sample.new()

  // The bow leaves the bar at 360 seconds, and the stern at 432, when the tide is at -100.2 cm.
  sample.set_tide([0, 0, -501, 0, 0])
  expect sample.measured(bar).under_keel == Clearance { actual_cm: 99, required_cm: 100, at: 432 }
}

test "a high water in the middle of a stretch counts against its bridge" {
  var sample = Sample.new()
  sample.set_tide([0, 0, 310, 0, 0])
  expect sample.measured(reach).overhead == Clearance { actual_cm: 190, required_cm: 200, at: 720 }
}

test "a current from ahead deepens the squat, and one from astern eases it" {
  var sample = Sample.new()
  sample.set_current([1, 1, 1, 1, 1])
  expect sample.measured(bar).water_speed == 9 and sample.measured(bar).squat_cm == 85

  sample.plan.direction = :outbound
  expect sample.measured(1).water_speed == 11 and sample.measured(1).squat_cm == 125
}

test "a ship that's outrun by the current still squats" {
  var sample = Sample.new()
  sample.set_current([11, 11, 11, 11, 11])
  expect sample.measured(reach).water_speed == 6
}

test "speeding up with the stern still in a stretch deepens the squat there" {
  var sample = Sample.new()
  sample.plan.direction = :outbound
  expect sample.measured(0).squat_cm == 100
}

test "a current limit holds in both directions" {
  var sample = Sample.new()
  sample.channel.stretches[reach].max_current_knots = 2
  sign = each(1, -1)
  sample.set_current([0, 0, Flow.units(200 * sign), 0, 0])
  expect sample.broken(reach) == []
  sample.set_current([0, 0, Flow.units(201 * sign), 0, 0])
  expect sample.broken(reach) == [:current]
}

test "a stronger current can call for more tugs than are planned" {
  var sample = Sample.new()
  sample.channel.stretches[reach].tug_rules = [
    TugRule { tugs: 1 },
    TugRule { tugs: 2, current_over_knots: 1 },
  ]
  expect sample.broken(reach) == []
  sample.set_current([0, 0, -1.01, 0, 0])
  expect sample.broken(reach) == [:tugs]
}

test "one second beyond the tide table is too far" {
  sample = Sample.new()
  expect sample.finding(bar, -1) == :beyond(:tide)
  expect sample.finding(reach, 1440 - 1152).is_clear()
  expect sample.finding(reach, 1440 - 1151) == :beyond(:tide)
  expect not sample.finding(reach, 1440 - 1151).is_clear()
}

test "the current and squat tables aren't extended either" {
  var sample = Sample.new()
  sample.set_current([-2.01, 0, 0, 0])
  expect sample.finding(bar) == :beyond(:squat)
  expect sample.finding(reach) == :beyond(:current)
}
