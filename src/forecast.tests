fn reading(time: Str, value: Str) -> Text { `{"time": "1970-01-01T` + time + `", ` + value + "}" }

fn table_of(times: [Str], value: Str) -> Text {
  `{"readings": [` + times.map(time => reading(time, value)).join(", ") + "]}"
}

fn refusal<T: Json + Owned>(text: Str) -> Text {
  _ = json.decode_strict<T>(text) catch e { return "{e}" }
  "accepted"
}

test "tables become curves, whatever offsets their times have" {
  times = ["00:00:00Z", "02:00:00+01:00"]
  tide = json.decode_strict<TideTable>(table_of(times, `"height_cm": -12`))
  expect tide.curve()
    == Curve.new([Point { x: 0, y: -12 }, Point { x: 3600, y: -12 }], max_gap: 3600)

  current = json.decode_strict<CurrentTable>(table_of(times, `"knots": -1.5`))
  expect current.curve()
    == Curve.new([Point { x: 0, y: -150 }, Point { x: 3600, y: -150 }], max_gap: 3600)
}

test "readings that are out of order or at the same time are refused" {
  times = ["01:00:00Z", each("00:00:00Z", "02:00:00+01:00")]
  expect refusal<TideTable>(table_of(times, `"height_cm": 0`)).contains("later than")
  expect refusal<CurrentTable>(table_of(times, `"knots": 0`)).contains("later than")
}

test "a table with one reading is refused" {
  expect refusal<TideTable>(table_of(["00:00:00Z"], `"height_cm": 0`)).contains("two readings")
  expect refusal<CurrentTable>(table_of(["00:00:00Z"], `"knots": 0`)).contains("two readings")
}

test "the refusal of a long gap gives the limit" {
  limit = max_gap_in_changing_water
  readings = [reading("00:00:00Z", `"knots": 0`), reading("01:00:00Z", `"knots": 1`)].join(", ")
  expect refusal<CurrentTable>("\{\"max_gap_minutes\": {limit + 1}, \"readings\": [{readings}]}")
    .contains("needs max_gap_minutes to be {limit} or less")
}

test "extra precision is refused, since rounding it could favor the ship" {
  times = ["00:00:00Z", "01:00:00Z"]
  expect refusal<TideTable>(table_of(times, `"height_cm": 12.6`)).contains("height_cm")
  expect refusal<CurrentTable>(table_of(times, `"knots": 1.004`)).contains("knots")
}
