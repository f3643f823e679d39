import ./plan { Step }
import ./sample { Sample }

fn outline(passage: Passage) -> List<Text> {
  passage.legs.map(leg => {
    "{leg.stretch.name} {leg.occupancy.enters}..{leg.occupancy.leaves}, tugs {leg.tugs}"
  })
}

test "an outbound ship sails the stretches in reverse, each at its own speed" {
  var sample = Sample.new()
  expect outline(sample.passage()) == ["bar 0..432, tugs 0", "reach 360..1152, tugs 1"]
  sample.plan.direction = :outbound
  expect outline(sample.passage()) == ["reach 0..756, tugs 1", "bar 720..1116, tugs 0"]
}

test "a stretch's own margins replace the channel's there only" {
  var sample = Sample.new()
  own = Margins { under_keel_cm: 1, under_keel_percent: 2, overhead_cm: 3 }
  sample.channel.stretches[1].margins = own
  expect sample.passage().legs.map(leg => leg.margins) == [sample.channel.margins, own]
}

test "a plan has to name just the channel's stretches" {
  var sample = Sample.new()
  _ = sample.plan.stretches.swap_remove("reach")
  expect sample.passage() fails Mismatch.unplanned_stretch("reach")
  sample.plan.stretches["raech"] = Step { knots: 5 }
  expect sample.passage() fails Mismatch.unknown_stretch("raech")
}

test "each table that a stretch names has to exist" {
  var sample = Sample.new()
  sample.channel.stretches[1].squat = "x"
  expect sample.passage() fails Mismatch.no_squat_table("x")
  sample.channel.stretches[1].current = "y"
  expect sample.passage() fails Mismatch.no_current_table("y")
  sample.channel.stretches[1].tide = "z"
  expect sample.passage() fails Mismatch.no_tide_table("z")
}

test "a mismatch says which name is at fault" {
  (mismatch, text) = each(
    (Mismatch.unknown_stretch("x"), `the plan names "x", which isn't a stretch of the channel`),
    (Mismatch.unplanned_stretch("x"), `the plan has no speed for "x"`),
    (Mismatch.no_tide_table("x"), `the forecast has no tide table named "x"`),
    (Mismatch.no_current_table("x"), `the forecast has no current table named "x"`),
    (Mismatch.no_squat_table("x"), `the ship has no squat table named "x"`),
  )
  expect "{mismatch}" == text
}

test "at another draft, the mast moves the other way, and squat only ever grows" {
  var sample = Sample.new()
  sample.set_loading(900, 1100)
  (draft, air_draft, squats) = each(
    (900, 4100, [25, 100, 150]),
    (1000, 4000, [25, 100, 150]),
    (1001, 3999, [26, 101, 151]),
    (1100, 3900, [28, 110, 165]),
  )

  loaded = sample.passage().at_draft(draft)
  expect (loaded.ship.draft_cm, loaded.ship.air_draft_cm) == (draft, air_draft)
  for leg in loaded.legs {
    expect leg.squat.points[1..].map(point => Int(point.y)) == squats
  }

  expect outline(loaded) == outline(sample.passage())
}

test "another draft needs a loading, and has to be within it" {
  var sample = Sample.new()
  expect sample.passage().at_draft(1000) fails :no_loading
  sample.set_loading(900, 1100)
  expect sample.passage().at_draft(each(-1, 0, 899, 1101, Int.max_value())) fails :outside_loading(
    _
  )
}

test "one estimate of squat isn't built on another" {
  var sample = Sample.new()
  sample.set_loading(900, 1100)
  expect sample.passage().at_draft(900).at_draft(1000) fails :no_loading
}

test "a cut and another draft can be asked for in either order" {
  var sample = Sample.new()
  sample.set_loading(900, 1100)
  given = sample.passage()
  for both in [given.with_cut(30).at_draft(900), given.at_draft(900).with_cut(30)] {
    expect both.cut_cm == 30 and both.ship.draft_cm == 900 and both.is_at_chosen_draft
  }
}

test "a second cut takes the place of the first" {
  expect Sample.new().passage().with_cut(500).with_cut(30).cut_cm == 30
}
