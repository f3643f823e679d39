// The three slips that are refused because they could clear an unsafe ship.
import server/scenarios { run_command }
import ./example {
  change, expect_refusal, give_loading, inputs, keep_readings, rows_of, usual_ending, with_example,
}

test "a table of only high and low waters is refused" with scenarios {
  options = "--draft 1215 --depart 2027-01-08T09:50:00+01:00"
  with_example(() => {
    give_loading()
    change("forecast.json", `"Harbor": {`, `"Harbor": {"max_gap_minutes": 420, `)
    keep_readings("tides", "Harbor", time => time is "09:00" | "15:00" | "22:00")
    for word in ["Harbor", "max_gap_minutes"] { expect_refusal(word, options) }
  })
}

test "a tide that moves may allow a gap of 60 minutes, and not of 61" with scenarios {
  with_example(() => {
    change("forecast.json", `"Harbor": {`, `"Harbor": {"max_gap_minutes": 60, `)
    expect run_command(inputs).exit_code == 0

    change("forecast.json", `minutes": 60`, `minutes": 61`)
    for word in ["Harbor", "max_gap_minutes"] { expect_refusal(word) }
  })
}

test "a current may allow a long gap only if it never changes" with scenarios {
  with_example(() => {
    change("forecast.json", `"knots": 0}`, `"knots": 0.5}`)
    expect run_command(inputs).exit_code == 0

    change("forecast.json", `"knots": 0.5},`, `"knots": 0},`)
    change("forecast.json", `"knots": 0.5}`, `"knots": 0.1}`)
    for word in ["Basin", "max_gap_minutes"] { expect_refusal(word) }
  })
}

test "a table of two equal high waters is believed as still water" with scenarios {
  low_water = "{inputs} --depart 2027-01-08T09:00:00+01:00"
  with_example(() => {
    expect run_command(low_water).exit_code == 1

    keep_readings("tides", "Harbor", time => time is "08:00" | "22:00")
    for height in [": 70", ": 46"] { change("forecast.json", height, ": 438") }
    change("forecast.json", `"Harbor": {`, `"Harbor": {"max_gap_minutes": 840, `)
    expect run_command(low_water).exit_code == 0
  })
}

test "a gauge's 9999 isn't taken for water" with scenarios {
  with_example(() => {
    change("channel.json", `, "bridge_height_cm": 5400`, "")
    change("forecast.json", `"height_cm": 61`, `"height_cm": 9999`)
    expect_refusal("tides.Harbor.readings[2]", "--depart 2027-01-08T09:30:00+01:00")
  })
}

test "a tide may be 2000 cm from chart datum, and no further" with scenarios {
  (limit, beyond) = each((2000, 9999), (2000, 2001), (-2000, -2001))
  with_example(() => {
    change("forecast.json", `"height_cm": 61`, "\"height_cm\": {limit}")
    run = run_command(inputs)
    expect run.exit_code == 0
    expect run.stdout.ends_with(usual_ending([("13:30", "16:08")]))

    change("forecast.json", "\"height_cm\": {limit}", "\"height_cm\": {beyond}")
    expect_refusal("tides.Harbor.readings[2]")
  })
}

test "a percentage written as a fraction is refused" with scenarios {
  (given, slip, place) = each(
    ("15", "0.15", "stretches[0].margins"),
    ("15", "0.01", "stretches[0].margins"),
    ("15", "0.99", "stretches[0].margins"),
    ("10", "0.1", "margins"),
  )
  with_example(() => {
    give_loading()
    change("channel.json", "percent\": {given}", "percent\": {slip}")
    for words in ["\"{place}.under_keel_percent\"", "write 15 for 15%"] {
      expect_refusal(words, "--draft 1500")
    }
  })
}

test "a percentage may be 0 or 1" with scenarios {
  percent = each(0, 1)
  with_example(() => {
    give_loading()
    change("channel.json", `percent": 15`, "percent\": {percent}")
    run = run_command("{inputs} --draft 1500")
    expect run.exit_code == 0
    expect rows_of(run).has("Outer Bar 14:00:00 14:23:00 398 10.03 80 198/100 - 1.40/- 0/0")
  })
}
