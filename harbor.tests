import json { Json }
import ./src/places { places, spoiled }

// `input` has to be accepted as it is, and to be refused if it or any one value in it is null.
fn expect_no_nulls<T: Json + Owned>(input: T, reader: fn([u8]) -> T fails json.Error) {
  text = json.encode(input)
  _ = reader(text)

  expect reader("null") fails json.Error { .. }
  tree = json.parse(text).tree()
  for place in places(tree) {
    expect reader(spoiled(tree, place, "null")) fails json.Error { .. }
  }
}

// The inputs are drawn from their types, so these also try any field that's added later.
test "no part of a channel may be null" (input: Channel) { expect_no_nulls(input, read_channel) }
test "no part of a forecast may be null" (input: Forecast) { expect_no_nulls(input, read_forecast) }
test "no part of a ship may be null" (input: Ship) { expect_no_nulls(input, read_ship) }
test "no part of a plan may be null" (input: Plan) { expect_no_nulls(input, read_plan) }

// A forecast with one table of this kind, whose readings are a minute apart.
fn forecast_with(kind: Str, values: [Int], max_gap_minutes: Int) -> Text {
  (field, other) = if kind == "tides" { ("height_cm", "currents") } else { ("knots", "tides") }
  readings = List.filled_by(values.size, i => {
    "\{\"time\": \"{Instant { seconds: i * 60 }}\", \"{field}\": {values[i]}}"
  })

  table = "\{\"max_gap_minutes\": {max_gap_minutes}, \"readings\": [{readings.join(", ")}]}"
  "\{\"{kind}\": \{\"unused\": {table}}, \"{other}\": \{}}"
}

// Where the reader blames the text, or none if it accepts it.
fn fault_in<T: Owned>(text: Str, reader: fn([u8]) -> T fails json.Error) -> Text? {
  _ = reader(text) catch e { return e.path }
  none
}

type Few = Int where -1 <= it <= 1

test "a gap of over an hour is allowed just in water that never changes" (
  level: Few,
  changes: List<Few>,
  drawn_gap: GapMinutes,
) {
  kind = each("tides", "currents")
  gap = each(drawn_gap, 60, 61)
  values = [Int(level)] + changes.map(change => level + change) + [Int(level)]

  is_slip = gap > 60 and changes.any(change => change != 0)
  expect fault_in(forecast_with(kind, values, gap), read_forecast)
    == if is_slip { some("{kind}.unused") } else { none }
}

test "a tide reading is accepted just within 20 m of chart datum" (
  before: List<Few>,
  drawn_cm: Level,
  after: Few,
) {
  height_cm = each(drawn_cm, -2001, -2000, 2000, 2001)
  heights = before.map(cm => Int(cm)) + [Int(height_cm), Int(after)]

  expect fault_in(forecast_with("tides", heights, 60), read_forecast)
    == if height_cm.abs() > 2000 {
      some("tides.unused.readings[{before.size}].height_cm")
    } else {
      none
    }
}

type Hundredths = Int where 0 <= it <= 10_000

test "a percentage is accepted just if it's 0, or 1 or more" (
  channel: Channel,
  stretch: Size,
  drawn: Hundredths,
) {
  hundredths = each(drawn, 0, 1, 99, 100)
  percent = "{hundredths / 100}.{(hundredths % 100).zero_pad(2)}"
  margins = "\{\"under_keel_cm\": 0, \"under_keel_percent\": {percent}, \"overhead_cm\": 0}"

  i = "{stretch % channel.stretches.size}"
  var tree = json.parse(json.encode(channel)).tree()
  is_channels = each(true, false)
  steps: List<Str> = if is_channels { ["margins"] } else { ["stretches", i, "margins"] }
  expect tree.put_at(steps, json.parse(margins).tree())

  field = if is_channels {
    "margins.under_keel_percent"
  } else {
    "stretches[{i}].margins.under_keel_percent"
  }

  expect fault_in(tree.json(), read_channel)
    == if 0 < hundredths < 100 { some(field) } else { none }
}
