import ./channel { TugRule }
import ./sample { Sample }
import ./units { Flow }

const bar = 0
const reach = 1

fn Sample.finding(self, leg: Size, departure: Seconds = 0) -> Finding {
  passage = @passage()
  measure(passage, passage.legs[leg], departure)
}

fn Sample.broken(self, leg: Size) -> List<Limit> {
  finding = @finding(leg)
  broken = Limit.all.filter(limit => finding.breaks(limit))
  expect finding.is_clear() == (broken == [] and @short(leg) == [])
  broken
}

fn Sample.short(self, leg: Size, departure: Seconds = 0) -> List<Table> {
  finding = @finding(leg, departure)
  Table.all.filter(table => finding.lacks(table))
}

test "a margin that's met exactly is enough, and a centimeter less isn't" {
  var sample = Sample.new()
  sample.set_tide([-100, -100, 300, 300, 300])
  expect sample.broken(bar) == [] and sample.broken(reach) == []
  sample.set_tide([-101, -100, 301, 300, 300])
  expect sample.broken(bar) == [:under_keel] and sample.broken(reach) == [:overhead]
}

test "the tide counts until the stern has left" {
  var sample = Sample.new()

  // The bow leaves the bar at 360 seconds, and the stern at 432, when the tide is at -100.2 cm.
  sample.set_tide([0, 0, -501, 0, 0])
  expect sample.finding(bar).under_keel == Clearance { actual_cm: 99, required_cm: 100, at: 432 }
}

test "a high water in the middle of a stretch counts against its bridge" {
  var sample = Sample.new()
  sample.set_tide([0, 0, 310, 0, 0])
  expect sample.finding(reach).tide?.overhead
    == Clearance { actual_cm: 190, required_cm: 200, at: 720 }
}

test "a current from ahead deepens the squat, and one from astern eases it" {
  var sample = Sample.new()
  sample.set_current([1, 1, 1, 1, 1])
  expect sample.finding(bar).current?.water_speed == 9
  expect sample.finding(bar).current?.squat_cm == 85

  sample.plan.direction = :outbound
  expect sample.finding(1).current?.water_speed == 11
  expect sample.finding(1).current?.squat_cm == 125
}

test "a ship that's outrun by the current still squats" {
  var sample = Sample.new()
  sample.set_current([11, 11, 11, 11, 11])
  expect sample.finding(reach).current?.water_speed == 6
}

test "speeding up with the stern still in a stretch deepens the squat there" {
  var sample = Sample.new()
  sample.plan.direction = :outbound
  expect sample.finding(0).current?.squat_cm == 100
}

test "a current limit holds in both directions" {
  var sample = Sample.new()
  sample.channel.stretches[reach].max_current_knots = 2
  sign = each(1, -1)
  sample.set_current([0, 0, Flow.units(200 * sign), 0, 0])
  expect sample.broken(reach) == []
  sample.set_current([0, 0, Flow.units(201 * sign), 0, 0])
  expect sample.broken(reach) == [:current]
}

test "a stronger current can call for more tugs than are planned" {
  var sample = Sample.new()
  sample.channel.stretches[reach].tug_rules = [
    TugRule { tugs: 1 },
    TugRule { tugs: 2, current_over_knots: 1 },
  ]
  expect sample.broken(reach) == []
  sample.set_current([0, 0, -1.01, 0, 0])
  expect sample.broken(reach) == [:tugs]
}

test "one second beyond the tide table is too far" {
  sample = Sample.new()
  expect sample.short(bar, -1) == [:tide, :current]
  expect sample.finding(reach, 1440 - 1152).is_clear()
  expect sample.short(reach, 1440 - 1151) == [:tide, :current]
  expect not sample.finding(reach, 1440 - 1151).is_clear()
}

test "the current and squat tables aren't extended either" {
  var sample = Sample.new()
  sample.set_current([-2.01, 0, 0, 0])
  expect sample.short(bar) == [:squat]
  expect sample.short(reach) == [:current]
}

test "without its squat, a keel is broken only if it's short at rest" {
  var sample = Sample.new()
  (flows, short): (List<Flow>, Table) = each(([0, 0], :current), ([-2.01, 0, 0], :squat))
  sample.set_current(flows)
  sample.set_tide([-200, 0, 0])
  expect sample.short(bar) == [short] and sample.broken(bar) == []
  sample.set_tide([-201, 0, 0])
  expect sample.short(bar) == [short] and sample.broken(bar) == [:under_keel]
  expect sample.finding(bar).under_keel is none
}

test "without the current, a tug rule that names one doesn't apply, even at 0 knots" {
  var sample = Sample.new()
  sample.set_current([3, 3])
  sample.channel.stretches[reach].tug_rules = [
    TugRule { tugs: 1, draft_over_cm: 999 },
    TugRule { tugs: 2, draft_over_cm: 1000 },
    TugRule { tugs: 3, current_over_knots: 0 },
  ]
  expect sample.finding(reach).least_tugs_needed == 1 and sample.broken(reach) == []
  sample.ship.draft_cm = 1001
  expect sample.finding(reach).least_tugs_needed == 2 and sample.broken(reach) == [:tugs]
}

test "a table that covers only part of the stay shows nothing, however bad that part is" {
  var sample = Sample.new()
  sample.channel.stretches[reach].max_current_knots = 1
  sample.set_tide([0, -900, 900, 0])
  sample.set_current([0, 3, 3, 3])
  expect sample.short(reach) == [:tide, :current] and sample.broken(reach) == []
}

test "the whole cut comes off the lowest tide and the keel" {
  var sample = Sample.new()
  sample.cut_cm = 100
  expect sample.finding(bar).tide?.lowest_cm == -100 and sample.broken(bar) == []
  sample.cut_cm = 101
  expect sample.finding(bar).under_keel == Clearance { actual_cm: 99, required_cm: 100, at: 0 }
  expect sample.broken(bar) == [:under_keel]
}

test "a cut makes no room under a bridge, since it may not come" {
  var sample = Sample.new()
  sample.set_tide([0, 0, 301, 0, 0])
  sample.cut_cm = 30
  expect sample.finding(reach).tide?.overhead
    == Clearance { actual_cm: 199, required_cm: 200, at: 720 }
  expect sample.broken(reach) == [:overhead]
}

test "a cut can take the tide below the lowest that a table may give" {
  var sample = Sample.new()
  sample.set_tide([-2000, 0, 0])
  sample.cut_cm = 500
  expect sample.finding(bar).tide?.lowest_cm == -2500
}
