import ./plan { Step }
import ./sample { Sample }

fn outline(passage: Passage) -> List<Text> {
  passage.legs.map(leg => {
    "{leg.stretch.name} {leg.occupancy.enters}..{leg.occupancy.leaves}, tugs {leg.tugs}"
  })
}

test "an outbound ship sails the stretches in reverse, each at its own speed" {
  var sample = Sample.new()
  expect outline(sample.passage()) == ["bar 0..432, tugs 0", "reach 360..1152, tugs 1"]
  sample.plan.direction = :outbound
  expect outline(sample.passage()) == ["reach 0..756, tugs 1", "bar 720..1116, tugs 0"]
}

test "a stretch's own margins replace the channel's there only" {
  var sample = Sample.new()
  own = Margins { under_keel_cm: 1, under_keel_percent: 2, overhead_cm: 3 }
  sample.channel.stretches[1].margins = own
  expect sample.passage().legs.map(leg => leg.margins) == [sample.channel.margins, own]
}

test "a plan has to name just the channel's stretches" {
  var sample = Sample.new()
  _ = sample.plan.stretches.swap_remove("reach")
  expect sample.passage() fails Mismatch.unplanned_stretch("reach")
  sample.plan.stretches["raech"] = Step { knots: 5 }
  expect sample.passage() fails Mismatch.unknown_stretch("raech")
}

test "each table that a stretch names has to exist" {
  var sample = Sample.new()
  sample.channel.stretches[1].squat = "x"
  expect sample.passage() fails Mismatch.no_squat_table("x")
  sample.channel.stretches[1].current = "y"
  expect sample.passage() fails Mismatch.no_current_table("y")
  sample.channel.stretches[1].tide = "z"
  expect sample.passage() fails Mismatch.no_tide_table("z")
}

test "a mismatch says which name is at fault" {
  (mismatch, text) = each(
    (Mismatch.unknown_stretch("x"), `the plan names "x", which isn't a stretch of the channel`),
    (Mismatch.unplanned_stretch("x"), `the plan has no speed for "x"`),
    (Mismatch.no_tide_table("x"), `the forecast has no tide table named "x"`),
    (Mismatch.no_current_table("x"), `the forecast has no current table named "x"`),
    (Mismatch.no_squat_table("x"), `the ship has no squat table named "x"`),
  )
  expect "{mismatch}" == text
}
