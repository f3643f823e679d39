import ./sample { Sample }

fn Sample.judgment(self, departure: Seconds = 0) -> Judgment { judge(@passage(), departure) }

fn point(
  leg: Size,
  side: Side,
  actual_cm: limits.Gap,
  required_cm: limits.Gap,
  at: Int,
) -> Tightest {
  Tightest { leg, side, clearance: Clearance { actual_cm, required_cm, at } }
}

test "a cleared passage has a tightest point too" {
  judgment = Sample.new().judgment()
  expect judgment.verdict == :cleared
  expect judgment.tightest == point(0, :under_keel, 200, 100, 0)
}

test "the tightest point has the least to spare, and not the least room" {
  var sample = Sample.new()
  sample.set_tide([0, 0, 250, 0, 0])
  expect sample.judgment().tightest == point(1, :overhead, 250, 200, 720)
}

test "of two points that are equally tight, the earlier leg's is reported" {
  var sample = Sample.new()
  sample.set_tide([0, 0, 200, 0, 0])
  expect sample.judgment().tightest == point(0, :under_keel, 200, 100, 0)
}

test "of a keel and a bridge that are equally tight, the keel is reported" {
  var sample = Sample.new()
  sample.channel.stretches[0].depth_cm = 2000
  sample.channel.stretches[1].bridge_height_cm = 4475
  expect sample.judgment().tightest == point(1, :under_keel, 375, 100, 360)
  sample.channel.stretches[1].bridge_height_cm = 4474
  expect sample.judgment().tightest == point(1, :overhead, 474, 200, 360)
}

test "one broken limit refuses the passage" {
  var sample = Sample.new()
  sample.set_tide([0, 0, 301, 0, 0])
  expect sample.judgment().verdict == :breaks_limits
}

test "a passage that outlasts the tide table isn't cleared, however deep the water" {
  expect Sample.new().judgment(288).verdict == :cleared
  expect Sample.new().judgment(289).verdict == :lacks_data
}

test "a broken limit is reported ahead of missing data" {
  var sample = Sample.new()
  sample.set_tide([-101, 0, 0])
  expect sample.judgment().verdict == :breaks_limits
}

test "a stretch that lacks one table is held to the limits that the others show" {
  var sample = Sample.new()
  sample.set_tide([0, 0, 301, 0, 0])
  sample.set_current([0, 0, 0])
  expect sample.judgment().verdict == :breaks_limits
  expect sample.judgment().findings[1].lacks(:current)
  expect sample.judgment().tightest == point(1, :overhead, 199, 200, 720)
}

test "a keel without its squat is never the tightest point, however short it is" {
  var sample = Sample.new()
  sample.set_tide([-900, 0, 0, 0, 0])
  sample.set_current([0, 0])
  expect sample.judgment().verdict == :breaks_limits
  expect sample.judgment().tightest == point(1, :overhead, 500, 200, 360)
}

test "with nothing measured, there's no tightest point" {
  judgment = Sample.new().judgment(each(-100_000, 253_402_300_799))
  expect judgment.verdict == :lacks_data and judgment.tightest is none
  expect judgment.findings.map(finding => finding.lacks(:tide)) == [true, true]
}
