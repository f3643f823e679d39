import random { Rng }
import ./forecast { CurrentReading, CurrentTable, TideReading, TideTable }
import ./instant { Instant, first_second, last_second }
import ./judgment { judge }
import ./sample { Sample }

fn Sample.uncovered(self, from: Seconds, to: Seconds) -> List<(Int, Int)> {
  uncovered_departures(@passage(), from, to).map(run => (run.first / 60, run.last / 60))
}

test "the departures before and after the tables lack data, however wide the search" {
  expect Sample.new().uncovered(first_second, last_second)
    == [(first_second / 60, -1), (5, last_second / 60)]
}

test "only whole minutes within the search are said to lack data" {
  expect Sample.new().uncovered(-179, 419) == [(-2, -1), (5, 6)]
  expect Sample.new().uncovered(-60, 300) == [(-1, -1), (5, 5)]
  expect Sample.new().uncovered(-59, 299) == []
  expect Sample.new().uncovered(601, 659) == []
  expect Sample.new().uncovered(720, 600) == []
}

test "a broken limit, a short squat table, a draft and a cut play no part" {
  var sample = Sample.new()
  sample.set_tide([-900, -900, 900, 900, 900])
  sample.set_current([-9, -9, -9, -9, -9])
  sample.set_loading(900, 1100)
  sample.cut_cm = each(none, some(500))
  expect sample.uncovered(-600, 600) == [(-10, -1), (5, 10)]
  expect uncovered_departures(sample.passage().at_draft(each(900, 1100)), -600, 600)
    == uncovered_departures(Sample.new().passage(), -600, 600)
}

// About four hours of readings from time 0. Now and then they're over 10 minutes apart.
fn random_times(edit rng: Rng) -> List<Instant> {
  var seconds = 0
  List.filled_by(50, _ => {
    seconds += if rng.below(2) == 0 { 1 + rng.below(630) } else { 60 + 60 * rng.below(10) }
    Instant { seconds }
  })
}

// Compares a search with judging each of its minutes. Returns how many runs it has.
fn compare(seed: u64) -> Int {
  var rng = random.new(seed), sample = Sample.new()
  if rng.below(2) == 0 { sample.plan.direction = :outbound }
  for i, name in ["a", "b"] {
    sample.channel.stretches[i].tide = name
    sample.channel.stretches[i].current = name
    sample.forecast.tides[name] = TideTable {
      readings: random_times(edit rng).map(time => TideReading { time, height_cm: 0 }),
      max_gap_minutes: 10,
    }

    sample.forecast.currents[name] = CurrentTable {
      readings: random_times(edit rng).map(time => CurrentReading { time, knots: 0 }),
      max_gap_minutes: 10,
    }
  }

  from = rng.below(4000) - 1200
  to = from + rng.below(20_000)
  passage = sample.passage()
  var expected = List<(Int, Int)>()
  for minute in from.ceil_div(60)..=to.floor_div(60) {
    findings = judge(passage, minute * 60).findings
    if not findings.any(finding => finding.lacks(:tide) or finding.lacks(:current)) { continue }
    if expected.last() is some((_, last)) and last == minute - 1 {
      expected[expected.size - 1].1 = minute
    } else {
      expected.push((minute, minute))
    }
  }

  expect sample.uncovered(from, to) == expected
  expected.size
}

test "the runs are the departures that a judgment says lack a tide or a current" (seed: u64) {
  _ = compare(seed)
}

test "the samples have no run, one and several" {
  counts = List.filled_by(200, seed => min(compare(u64(seed)), 3))
  for runs in 0..=3 { expect counts.count(each => each == runs) >= 5 }
}
