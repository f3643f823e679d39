// Compares the library with a slow model that sails a ship one second at a time. The model works
// from the inputs, and is a check on the proofs' specifications as well as on the code.
import random { Rng }
import ./channel { Channel, Margins, Percent, Stretch, TugRule }
import ./coverage
import ./deepest { Deepest, deepest_draft }
import ./drafts
import ./forecast { CurrentReading, CurrentTable, Forecast, TideReading, TideTable }
import ./instant { Instant }
import ./judgment { Verdict }
import ./limits { Limit, Table }
import ./plan { Plan, Step }
import ./sample { Sample }
import ./ship { Ship, SquatRow }
import ./timetable { Speed }
import ./units { Cut, Flow, Knots, Meters }
import ./windows

// Lengths are in cables, and speeds divide 360, so that the model's times are whole seconds.
const cm_per_cable = 18_520
const speeds = [4, 5, 6, 8, 9, 10]
const names: List<Text> = ["a", "b"]

fn pick<T: Copy + Owned>(edit rng: Rng, choices: [T]) -> T { choices[rng.below(choices.size)] }

// Uneven times, now and then with a gap of over 15 minutes.
fn random_times(edit rng: Rng) -> List<Instant> {
  var seconds = -600
  List.filled_by(8, _ => {
    seconds += 200 + rng.below(720)
    Instant { seconds }
  })
}

fn random_margins(edit rng: Rng) -> Margins {
  hundredths = rng.below(1200)
  Margins {
    under_keel_cm: rng.below(120),
    under_keel_percent: Percent.units(if hundredths < 100 { 0 } else { hundredths }),
    overhead_cm: rng.below(100),
  }
}

fn random_stretch(edit rng: Rng, name: Str) -> Stretch {
  Stretch {
    name,
    length_m: Meters.units((1 + rng.below(4)) * cm_per_cable),
    depth_cm: 1200 + rng.below(200),
    bridge_height_cm: pick(edit rng, [none, some(4150), some(4250)]),
    tide: pick(edit rng, names),
    current: pick(edit rng, names),
    squat: pick(edit rng, names),
    margins: if rng.below(2) == 0 { none } else { random_margins(edit rng) },
    max_current_knots: if rng.below(2) == 0 { none } else { Knots.units(100 + rng.below(150)) },
    tug_rules: [
      TugRule { tugs: 1, length_over_m: 400, draft_over_cm: 1000 },
      TugRule { tugs: 2, current_over_knots: 1.6 },
    ],
  }
}

fn random_sample(edit rng: Rng) -> Sample {
  var sample = Sample.new()
  for name in names {
    sample.forecast.tides[name] = TideTable {
      readings: random_times(edit rng)
        .map(time => TideReading { time, height_cm: rng.below(300) - 100 }),
      max_gap_minutes: 15,
    }

    sample.forecast.currents[name] = CurrentTable {
      readings: random_times(edit rng)
        .map(time => CurrentReading { time, knots: Flow.units(rng.below(400) - 200) }),
      max_gap_minutes: 15,
    }

    sample.ship.squat[name] = [
      SquatRow { knots: 6, squat_cm: rng.below(60) },
      SquatRow { knots: 11, squat_cm: rng.below(160) },
    ]
  }

  sample.ship.length_m = Meters.units((1 + rng.below(3)) * cm_per_cable)
  sample.ship.draft_cm = 950 + rng.below(100)
  sample.channel = Channel {
    margins: random_margins(edit rng),
    stretches: List.filled_by(1 + rng.below(3), i => random_stretch(edit rng, "{i}")),
  }

  sample.plan.direction = if rng.below(2) == 0 { :inbound } else { :outbound }
  sample.plan.stretches = Map.of(sample.channel.stretches, stretch => {
    (stretch.name, Step { knots: Speed.units(pick(edit rng, speeds) * 100), tugs: rng.below(3) })
  })

  sample
}

// The value at `x`, rounded down and rounded up, or none if the table doesn't give it.
fn look_up(rows: [(Int, Int)], max_gap: Int, x: Int) -> (Int, Int)? {
  for i, (x1, y1) in rows {
    if x1 == x { return (y1, y1) }
    (x0, y0) = rows.get(i - 1) else continue
    if x0 < x < x1 and x1 - x0 <= max_gap {
      exact = F64(y0 * (x1 - x) + y1 * (x - x0)) / F64(x1 - x0)
      return (try exact.floor().to_int(), try exact.ceil().to_int())
    }
  }

  none
}

// The least and the most that a table gives, or none if it misses any of those positions.
fn range_of(rows: [(Int, Int)], max_gap: Int, from: Int, to: Int) -> (Int, Int)? {
  var low = 9999, high = -9999
  for x in from..=to {
    (below, above) = try look_up(rows, max_gap, x)
    low = min(low, below)
    high = max(high, above)
  }

  (low, high)
}

// `spares_cm` has what's to spare at each clearance that's known.
data Outcome { broken: List<Limit> = [], short: List<Table> = [], spares_cm: List<Int> = [] }

// `cables` holds the ship's speed over each cable that the bow covers while it's in the stretch.
fn model_stretch(sample: Sample, stretch: Stretch, entry: Int, cables: [Int]) -> Outcome? {
  ship = sample.ship
  tides = (try sample.forecast.tides.get(stretch.tide)).readings.map(
    row => (Int(row.time.seconds), Int(row.height_cm))
  )
  flows = (try sample.forecast.currents.get(stretch.current)).readings.map(
    row => (Int(row.time.seconds), row.knots.units)
  )
  squats =
    [(0, 0)] + (try ship.squat.get(stretch.squat)).map(row => (row.knots.units, Int(row.squat_cm)))
  sign = if sample.plan.direction is :inbound { 1 } else { -1 }

  exit = entry + cables.sum(knots => 360 / knots)
  tide = range_of(tides, 900, entry, exit)
  flow = range_of(flows, 900, entry, exit)

  var outcome = Outcome {}, current: Int? = none, sinkage: Int? = none
  if tide is none { outcome.short.push(:tide) }
  if flow is some((least, most)) {
    var water_speed = 0
    for push in [least * sign, most * sign] {
      for knots in cables { water_speed = max(water_speed, (knots * 100 - push).abs()) }
    }

    current = max(least.abs(), most.abs())
    sinkage = range_of(squats, 9999, 0, water_speed).map(range => range.1)
    if sinkage is none { outcome.short.push(:squat) }
  } else {
    outcome.short.push(:current)
  }

  margins = stretch.margins else sample.channel.margins
  var margin = Int(margins.under_keel_cm)
  while margin * 10_000 < ship.draft_cm * margins.under_keel_percent.units { margin += 1 }

  if tide is some((low, high)) {
    // The keel has to allow for all of the cut, and the mast for none of it.
    water_cm = stretch.depth_cm + low - (sample.cut_cm else 0)
    keel_cm = water_cm - ship.draft_cm - (sinkage else 0) - margin
    if keel_cm < 0 { outcome.broken.push(:under_keel) }
    if sinkage is not none { outcome.spares_cm.push(keel_cm) }

    if stretch.bridge_height_cm is some(height) {
      mast_cm = height - high - ship.air_draft_cm - margins.overhead_cm
      if mast_cm < 0 { outcome.broken.push(:overhead) }
      outcome.spares_cm.push(mast_cm)
    }
  }

  if current is some(met) and stretch.max_current_knots is some(limit) and met > limit.units {
    outcome.broken.push(:current)
  }

  tugs = (try sample.plan.stretches.get(stretch.name)).tugs
  if (tugs < 1 and ship.length_m > 400 and ship.draft_cm > 1000)
      or (tugs < 2 and current is some(met) and met > 160) {
    outcome.broken.push(:tugs)
  }

  outcome
}

// One outcome for each stretch, in the order that they're sailed.
fn model(sample: Sample, departure: Int) -> List<Outcome> {
  var route = copy sample.channel.stretches
  if sample.plan.direction is :outbound { route.reverse() }

  var cables = List<Int>(), starts = List<Int>()
  for stretch in route {
    step = sample.plan.stretches.get(stretch.name) else panic("every stretch is planned")
    starts.push(cables.size)
    cables.grow_by(stretch.length_m.units / cm_per_cable, step.knots.units / 100)
  }

  starts.push(cables.size)
  hull = sample.ship.length_m.units / cm_per_cable
  cables.grow_by(hull, cables[cables.size - 1])

  List.filled_by(route.size, i => {
    entry = departure + cables[..starts[i]].sum(knots => 360 / knots)
    model_stretch(sample, route[i], entry, cables[starts[i]..starts[i + 1] + hull])
      else panic("every table exists")
  })
}

fn model_verdict(outcomes: [Outcome]) -> Verdict {
  if outcomes.any(outcome => not outcome.broken.is_empty()) { return :breaks_limits }
  if outcomes.all(outcome => outcome.short.is_empty()) { :cleared } else { :lacks_data }
}

// Returns the verdicts, so that a test can tell that the samples aren't all alike.
fn compare(seed: u64, cut_cm: Cut? = none) -> List<Verdict> {
  var rng = random.new(seed)
  sample = Sample { ..random_sample(edit rng), cut_cm }
  passage = sample.passage()
  open = windows.departure_windows(passage, -600, 3600)
  uncovered = coverage.uncovered_departures(passage, -600, 3600)

  List.filled_by(4, _ => {
    departure = (rng.below(71) - 10) * 60
    outcomes = model(sample, departure)
    verdict = model_verdict(outcomes)
    spare_cm = outcomes.flat_map(outcome => outcome.spares_cm).min()
    judged = judgment.judge(passage, departure)
    expect judged.verdict == verdict
    expect judged.tightest.map(point => point.clearance.spare_cm()) == spare_cm
    for i, finding in judged.findings {
      expect Limit.all.filter(limit => finding.breaks(limit)) == outcomes[i].broken
      expect Table.all.filter(table => finding.lacks(table)) == outcomes[i].short
    }

    expect open.any(window => window.first <= departure <= window.last) == (verdict is :cleared)
    expect uncovered.any(run => run.first <= departure <= run.last)
      == outcomes.any(outcome => outcome.short.has(:tide) or outcome.short.has(:current))
    verdict
  })
}

test "verdicts, reasons, tightest points and windows match the model" (seed: u64) {
  _ = compare(seed)
}

test "the model's samples reach every verdict" {
  var verdicts = List<Verdict>()
  for seed in 0..100 { verdicts.append(compare(u64(seed))) }
  for verdict in Verdict.all { expect verdicts.count(each => each == verdict) >= 40 }
}

// A random harbor whose ship has a loading, and a row at rest in one of its squat tables.
fn random_loaded_sample(edit rng: Rng) -> Sample {
  var sample = random_sample(edit rng)
  sample.set_loading(sample.ship.draft_cm - rng.below(80), sample.ship.draft_cm + rng.below(80))
  edit table = sample.ship.squat.get("a") else panic("the sample has that table")
  table.insert(0, SquatRow { knots: 0, squat_cm: rng.below(30) })
  sample
}

// The inputs that a controller would write by hand for the ship at this draft.
fn by_hand(sample: Sample, draft: Int) -> Sample {
  given = sample.ship.draft_cm
  var changed = copy sample
  changed.ship.loading = none
  changed.ship.draft_cm = draft
  changed.ship.air_draft_cm -= draft - given
  for _, edit table in changed.ship.squat {
    for i in 0..table.size {
      wanted = table[i].squat_cm * draft
      while table[i].squat_cm * given < wanted { table[i].squat_cm += 1 }
    }
  }

  changed
}

fn every_draft(sample: Sample) -> List<Int> {
  loading = sample.ship.loading else panic("the sample has a loading")
  List.filled_by(loading.deepest_cm - loading.lightest_cm + 1, i => loading.lightest_cm + i)
}

test "a ship at another draft is judged like one given with those figures" (seed: u64) {
  var rng = random.new(seed)
  sample = random_loaded_sample(edit rng)
  draft = pick(edit rng, every_draft(sample))
  departure = rng.below(50) * 60

  judged = judgment.judge(sample.passage().at_draft(draft), departure)
  expect judged == judgment.judge(by_hand(sample, draft).passage(), departure)
  expect judged.verdict == model_verdict(model(by_hand(sample, draft), departure))
}

// Returns how many ends of the loading are trimmed, or none if no draft passes.
fn compare_drafts(seed: u64, cut_cm: Cut? = none) -> Int? {
  var rng = random.new(seed)
  sample = Sample { ..random_loaded_sample(edit rng), cut_cm }
  departure = rng.below(30) * 60

  tried = every_draft(sample)
  cleared = tried.filter(draft => {
    judgment.judge(by_hand(sample, draft).passage(), departure).verdict is :cleared
  })

  found = drafts.passing_drafts(sample.passage(), departure)
  expect (found.map(range => range.deepest_cm - range.lightest_cm + 1) else 0) == cleared.size

  range = found else return none
  expect cleared.all(draft => range.has(draft))
  [tried[0], tried[tried.size - 1]].count(draft => not range.has(draft))
}

test "the passing drafts are those found by trying every one" (seed: u64) {
  _ = compare_drafts(seed)
}

test "the samples' loadings are trimmed at neither end, at one, at both and altogether" {
  trimmed = List.filled_by(600, seed => compare_drafts(u64(seed)))
  for ends in [none, some(0), some(1), some(2)] { expect trimmed.count(each => each == ends) >= 3 }
}

// Returns whether any draft has a long enough window.
fn compare_deepest(seed: u64, cut_cm: Cut? = none) -> Bool {
  var rng = random.new(seed)
  sample = Sample { ..random_loaded_sample(edit rng), cut_cm }
  from = rng.below(1200) - 600
  to = from + rng.below(3600)
  minutes = rng.below(12)

  var expected: Deepest? = none
  for draft_cm in every_draft(sample) {
    long = windows.departure_windows(by_hand(sample, draft_cm).passage(), from, to)
      .filter(window => window.last / 60 - window.first / 60 >= minutes)
    if not long.is_empty() { expected = Deepest { draft_cm, windows: long } }
  }

  expect deepest_draft(sample.passage(), from, to, minutes) == expected
  expected is not none
}

test "the deepest draft and its windows are those found by trying every draft" (seed: u64) {
  _ = compare_deepest(seed)
}

test "some samples have a long enough window, and some don't" {
  expect 40 <= List.filled_by(200, seed => compare_deepest(u64(seed))).count(has => has) <= 160
}

test "with any cut, the judgments and both answers on drafts match too" (seed: u64, cut_cm: Cut) {
  _ = compare(seed, cut_cm)
  _ = compare_drafts(seed, cut_cm)
  _ = compare_deepest(seed, cut_cm)
}

test "a cut changes some of the samples' verdicts and drafts" {
  seeds = List.filled_by(100, seed => u64(seed))
  expect seeds.count(seed => compare(seed, 60) != compare(seed)) >= 10
  expect seeds.count(seed => compare_drafts(seed, 60) != compare_drafts(seed)) >= 3
}
