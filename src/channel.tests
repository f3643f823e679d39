const margins = `"margins": {"under_keel_cm": 60, "under_keel_percent": 10, "overhead_cm": 200}`

fn stretch_json(name: Str, more: Str = "") -> Text {
  `{"length_m": 100, "depth_cm": 900, "tide": "t", "current": "c", "squat": "s", `
    + "\"name\": \"{name}\"{more}}"
}

fn channel_of(stretches: [Text]) -> Channel {
  json.decode_strict<Channel>("\{{margins}, \"stretches\": [{stretches.join(", ")}]}")
}

test "the keel's margin is the greater of the two, rounded up" {
  port = channel_of([stretch_json("a")]).margins
  expect port.under_keel(500) == 60
  expect port.under_keel(1200) == 120
  expect port.under_keel(1201) == 121
}

test "a tug rule applies only when all of its thresholds are exceeded" {
  rules = `
    , "tug_rules": [
    {"tugs": 4, "length_over_m": 250, "current_over_knots": 1.5},
    {"tugs": 1},
    {"tugs": 2, "draft_over_cm": 1200}]
    `
  stretch = channel_of([stretch_json("a", rules)]).stretches[0]
  small = Ship { name: "", length_m: 250, draft_cm: 1200, air_draft_cm: 1, squat: Map() }

  expect stretch.tugs_needed(small, 3) == 1
  expect stretch.tugs_needed(Ship { ..small, draft_cm: 1201 }, 3) == 2
  expect stretch.tugs_needed(Ship { ..small, length_m: 250.01 }, 1.5) == 1
  expect stretch.tugs_needed(Ship { ..small, length_m: 250.01, draft_cm: 1201 }, 1.51) == 4
}

test "a channel with no stretches, or two of the same name, is refused" {
  expect channel_of([]) fails json.Error { .. }
  expect channel_of([stretch_json("a"), stretch_json("a")]) fails json.Error { .. }
}
