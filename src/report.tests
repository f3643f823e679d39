import ./channel { TugRule }
import ./drafts
import ./sample { Sample }

fn Sample.report(self, offset: Int = 0) -> List<Text> {
  passage = @passage()
  text = judgment_text(passage, Instant { seconds: 0, offset }, judgment.judge(passage, 0))
  text.lines().map(line => "{line}")
}

test "every broken limit is listed" {
  var sample = Sample.new()
  sample.set_tide([-120, 0, 301, 0, 0])
  sample.set_current([0, 0, 0, -2.5, 0])
  sample.channel.stretches[1].max_current_knots = 2
  sample.channel.stretches[1].tug_rules = [TugRule { tugs: 2 }]

  expect sample.report()[..6].join("\n") == """
    NOT CLEARED (a limit is broken): Petrel, inbound, departing 1970-01-01T00:00:00Z
      bar: 80 cm under the keel at 00:00:00, 20 cm short
      reach: 199 cm below the bridge at 00:12:00, 1 cm short
      reach: the current reaches 2.50 kn, and the limit is 2.00 kn
      reach: 2 tugs needed, and 1 planned
    Tightest point: bar, 80 cm under the keel at 00:00:00, 20 cm short
    """
}

test "a stretch with no tide is named, and gets only the figures that don't need it" {
  var sample = Sample.new()
  sample.set_tide([0, 0, 0])
  report = sample.report()

  expect report[..3].join("\n") == """
    NOT CLEARED (data is missing): Petrel, inbound, departing 1970-01-01T00:00:00Z
      reach: the tide table doesn't cover the ship's time here
    Tightest point that could be measured: bar, 200 cm under the keel at 00:00:00, 100 cm to spare
    """
  expect report[7].words().list().join(" ") == "reach 00:06:00 00:19:12 ? 5.00 25 ? ? 0.00/- 1/0"
}

test "the table that falls short is the one that's named" {
  var sample = Sample.new()
  sample.set_current([-2.01, 0, 0, 0])

  expect sample.report()[..4].join("\n") == """
    NOT CLEARED (data is missing): Petrel, inbound, departing 1970-01-01T00:00:00Z
      bar: the speed through the water is beyond the squat table
      reach: the current table doesn't cover the ship's time here
    Tightest point that could be measured: reach, 500 cm below the bridge at 00:06:00, 300 cm to spare
    """
}

test "a stretch's broken limits come in order, and then its short tables" {
  var sample = Sample.new()
  sample.set_tide([0, 0, -301, 301, 0])
  sample.set_current([0, 0, 0, -7.01, 0])
  sample.channel.stretches[1].max_current_knots = 2
  sample.channel.stretches[1].tug_rules = [TugRule { tugs: 2 }]

  expect sample.report()[1..7].join("\n") == """
      reach: 99 cm under the keel at 00:12:00, 1 cm short even without squat
      reach: 199 cm below the bridge at 00:18:00, 1 cm short
      reach: the current reaches 7.01 kn, and the limit is 2.00 kn
      reach: 2 tugs needed, and 1 planned
      reach: the speed through the water is beyond the squat table
    Tightest point that could be measured: reach, 199 cm below the bridge at 00:18:00, 1 cm short
    """

  sample.set_tide([0, 0, 0])
  expect sample.report()[3..5].join("\n") == """
      reach: the tide table doesn't cover the ship's time here
      reach: the speed through the water is beyond the squat table
    """
}

test "times are local, and say when they pass midnight" {
  row = Sample.new().report(offset: -10)[6]
  expect row.words().list().join(" ")
    == "reach 23:56:00 00:09:12+1d 0 5.00 25 375/100 500/200 0.00/- 1/0"
}

test "a name can't forge a line" {
  var sample = Sample.new()
  sample.set_tide([0, 0])
  sample.ship.name = "x\nCLEARED\r\u{1b}[2K"
  report = sample.report()
  expect not report.any(line => line.starts_with("CLEARED") or line.has('\r') or line.has(27))
}

test "nor can a stretch's name, in a problem, the tightest point or the table" {
  var sample = Sample.new()
  name = "x\nCLEARED\r\u{1b}[2K"
  sample.set_tide([-101, 0, 0, 0, 0])
  sample.channel.stretches[0].name = name
  sample.plan.stretches[name] = sample.plan.stretches.swap_remove("bar") else panic("it's planned")
  report = sample.report()
  expect report.count(line => line.contains("[2K")) == 3
  expect not report.any(line => line.starts_with("CLEARED") or line.has('\r') or line.has(27))
}

test "windows are listed with the search that found them" {
  local = Instant { seconds: 0, offset: 60 }
  expect windows_text([], 0, 600, local)
    == "No departure from 1970-01-01T01:00:00+01:00 to 1970-01-01T01:10:00+01:00 would pass.\n"
  expect windows_text([Window { first: 60, last: 120 }], 0, 600, local).lines()[1]
    == "  1970-01-01T01:01:00+01:00 to 1970-01-01T01:02:00+01:00"
}

test "every window is listed, even one of a single minute" {
  windows = [Window { first: 0, last: 60 }, Window { first: 300, last: 300 }]
  expect windows_text(windows, 0, 600, Instant { seconds: 0 }).trim_end() == """
    Of the departures from 1970-01-01T00:00:00Z to 1970-01-01T00:10:00Z, these would pass:
      1970-01-01T00:00:00Z to 1970-01-01T00:01:00Z
      1970-01-01T00:05:00Z to 1970-01-01T00:05:00Z
    """
}

test "an outbound passage says so, and lists its stretches as they're sailed" {
  var sample = Sample.new()
  sample.plan.direction = :outbound
  report = sample.report()
  expect report[0] == "CLEARED: Petrel, outbound, departing 1970-01-01T00:00:00Z"
  expect report[1] == "Tightest point: bar, 200 cm under the keel at 00:12:00, 100 cm to spare"
  expect report[5..].map(row => row.words().list().join(" ")) == [
    "reach 00:00:00 00:12:36 0 10.00 100 300/100 500/200 0.00/- 1/0",
    "bar 00:12:00 00:18:36 0 10.00 100 200/100 - 0.00/- 0/0",
  ]
}

test "a clearance with nothing to spare isn't short, and a keel in the mud is negative" {
  var sample = Sample.new()
  sample.set_tide([-100, 0, 0, 0, 0])
  expect sample.report()[1]
    == "Tightest point: bar, 100 cm under the keel at 00:00:00, 0 cm to spare"
  sample.set_tide([-250, 0, 0, 0, 0])
  expect sample.report()[1] == "  bar: -50 cm under the keel at 00:00:00, 150 cm short"
}

test "times before 1970 pass midnight in the same way" {
  expect clock(-1, Instant { seconds: -60 }) == "23:59:59"
  expect clock(0, Instant { seconds: -60 }) == "00:00:00+1d"
}

test "every reason is given for the draft beyond each end, and no name can forge a line" {
  var sample = Sample.new()
  sample.set_loading(699, 1083)
  sample.channel.stretches[0].name = "x\ny"
  sample.plan.stretches["x\ny"] =
    sample.plan.stretches.swap_remove("bar") else panic("it's planned")
  for edit stretch in sample.channel.stretches {
    stretch.tug_rules = [TugRule { tugs: 2, draft_over_cm: 1082 }]
  }

  passage = sample.passage()
  name = printf.replace_control_chars("x\ny")
  expect drafts_text(passage, Instant { seconds: 0 }, drafts.passing_drafts(passage, 0)) == """
    At this departure, drafts from 700 to 1082 cm would pass.
      At 699 cm, reach: 199 cm below the bridge at 00:06:00, 1 cm short
      At 1083 cm, {name}: 108 cm under the keel at 00:00:00, 1 cm short
      At 1083 cm, {name}: 2 tugs needed, and 0 planned
      At 1083 cm, reach: 2 tugs needed, and 1 planned

    """
}

test "neither answer is worded for a ship with no loading" {
  passage = Sample.new().passage()
  expect drafts_text(passage, Instant { seconds: 0 }, none) fails :no_loading
  expect deepest_text(passage, Instant { seconds: 0 }, 30, none) fails :no_loading
}
