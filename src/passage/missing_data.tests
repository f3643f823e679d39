// What's said of a stretch, and then of a search, when a table falls short.
import server/scenarios { run_command }
import ./example {
  change, give_loading, inputs, keep_readings, listing, rows_of, uncovered, with_example,
}

// Expects a refusal that starts with these lines and has these rows, given without their padding.
fn expect_report(time: Str, summary: Str, rows: [Str]) -> Text {
  run = run_command("{inputs} --depart 2027-01-08T{time}:00+01:00")
  expect run.exit_code == 1
  expect run.stdout.cut_text("\n\n").0 == summary

  for row in rows { expect rows_of(run).has(row) }
  run.stdout
}

test "a short squat table doesn't hide a bridge that's too low" with scenarios {
  summary = """
    NOT CLEARED (a limit is broken): Northern Star, inbound, departing 2027-01-08T14:00:00+01:00
      Narrows: the speed through the water is beyond the squat table
      High Bridge: -526 cm below the bridge at 14:41:00, 726 cm short
      High Bridge: the speed through the water is beyond the squat table
    Tightest point that could be measured: High Bridge, -526 cm below the bridge at 14:41:00, 726 cm short
    """
  with_example(() => {
    change("ship.json", "4750", "5500")
    change("plan.json", `"knots": 6`, `"knots": 12.5`)
    report = expect_report("14:00", summary, [
      "Narrows 14:21:47 14:37:33 412 11.79 ? ? - 1.01/2.00 0/0",
      "High Bridge 14:36:46 14:41:00 422 11.86 ? ? -526/200 0.73/- 2/0",
    ])
    expect report.contains("\nNo departure from ")
  })
}

test "a bridge can be the tightest point of a stretch whose squat is unknown" with scenarios {
  summary = """
    NOT CLEARED (data is missing): Northern Star, inbound, departing 2027-01-08T14:00:00+01:00
      Narrows: the speed through the water is beyond the squat table
      High Bridge: the speed through the water is beyond the squat table
    Tightest point that could be measured: High Bridge, 224 cm below the bridge at 14:41:00, 24 cm to spare
    """
  with_example(() => {
    change("plan.json", `"knots": 6`, `"knots": 12.5`)
    _ = expect_report("14:00", summary, [])
  })
}

test "a short tide table doesn't hide the current or the tugs" with scenarios {
  summary = """
    NOT CLEARED (a limit is broken): Northern Star, inbound, departing 2027-01-08T12:00:00+01:00
      Outer Bar: the tide table doesn't cover the ship's time here
      Narrows: the current reaches 2.23 kn, and the limit is 2.00 kn
      Narrows: 1 tug needed, and 0 planned
      Narrows: the tide table doesn't cover the ship's time here
      High Bridge: the tide table doesn't cover the ship's time here
      Basin: the tide table doesn't cover the ship's time here
    Tightest point: unknown
    """
  with_example(() => {
    keep_readings("tides", "Harbor", time => time <= "12:00")
    _ = expect_report("12:00", summary, [
      "Narrows 12:21:47 12:38:22 ? 5.83 54 ? - 2.23/2.00 0/1",
      "High Bridge 12:36:46 12:42:07 ? 3.85 22 ? ? 2.18/- 2/0",
    ])
  })
}

test "a short current table doesn't hide a keel that's short even without squat" with scenarios {
  summary = """
    NOT CLEARED (a limit is broken): Northern Star, inbound, departing 2027-01-08T11:00:00+01:00
      Outer Bar: 161 cm under the keel at 11:00:00, 41 cm short even without squat
      Outer Bar: the current table doesn't cover the ship's time here
      Narrows: the current table doesn't cover the ship's time here
      High Bridge: the current table doesn't cover the ship's time here
      Basin: 124 cm under the keel at 11:38:56, 11 cm short
    Tightest point that could be measured: Basin, 124 cm under the keel at 11:38:56, 11 cm short
    """
  with_example(() => {
    keep_readings("currents", "Narrows", time => time <= "09:00")
    _ = expect_report("11:00", summary, [
      "Outer Bar 11:00:00 11:23:00 126 ? ? ? - ? ?",
      "High Bridge 11:36:46 11:42:07 183 ? ? ? 458/200 ? ?",
    ])
  })
}

test "after every table has ended, each stretch names the tide and the current" with scenarios {
  summary = """
    NOT CLEARED (data is missing): Northern Star, inbound, departing 2027-01-08T23:00:00+01:00
      Outer Bar: the tide table doesn't cover the ship's time here
      Outer Bar: the current table doesn't cover the ship's time here
      Narrows: the tide table doesn't cover the ship's time here
      Narrows: the current table doesn't cover the ship's time here
      High Bridge: the tide table doesn't cover the ship's time here
      High Bridge: the current table doesn't cover the ship's time here
      Basin: the tide table doesn't cover the ship's time here
      Basin: the current table doesn't cover the ship's time here
    Tightest point: unknown
    """
  with_example(() => {
    report = expect_report("23:00", summary, [])
    expect report.ends_with(
      "pass:\n  2027-01-08T13:30:00+01:00 to 2027-01-08T16:08:00+01:00\n"
        + uncovered("2027-01-08T21:05:00+01:00", "2027-01-09T11:00:00+01:00")
    )
  })
}

test "too few tugs for any current are reported with no table at all" with scenarios {
  summary = """
    NOT CLEARED (a limit is broken): Northern Star, inbound, departing 2027-01-08T23:00:00+01:00
      Outer Bar: the tide table doesn't cover the ship's time here
      Outer Bar: the current table doesn't cover the ship's time here
      Narrows: the tide table doesn't cover the ship's time here
      Narrows: the current table doesn't cover the ship's time here
      High Bridge: the tide table doesn't cover the ship's time here
      High Bridge: the current table doesn't cover the ship's time here
      Basin: at least 2 tugs needed, and 1 planned
      Basin: the tide table doesn't cover the ship's time here
      Basin: the current table doesn't cover the ship's time here
    Tightest point: unknown
    """
  with_example(() => {
    change("plan.json", `3, "tugs": 2`, `3, "tugs": 1`)
    _ = expect_report("23:00", summary, ["Basin 23:38:56 23:55:05 ? ? ? ? - ? ?"])
  })
}

test "a departure far outside the tables isn't cleared" with scenarios {
  departure = each("0000-01-01T00:00:00Z", "2027-01-09T14:00:00Z", "9999-12-31T23:59:00Z")
  with_example(() => {
    run = run_command("{inputs} --depart {departure} --hours 100000000")
    expect run.exit_code == 1 and run.stdout.starts_with("NOT CLEARED (data is missing)")
    expect run.stdout.ends_with(
      "pass:\n  2027-01-08T12:30:00Z to 2027-01-08T15:08:00Z\n"
        + uncovered("0000-01-01T00:00:00Z", "2027-01-08T06:59:00Z")
        + uncovered("2027-01-08T20:05:00Z", "9999-12-31T23:59:00Z")
    )
  })
}

test "a search that's all beyond the tables says so" with scenarios {
  ending = """
    No departure from 2027-01-10T02:00:00+01:00 to 2027-01-11T02:00:00+01:00 would pass.
    The tide or current tables don't cover the departures from 2027-01-10T02:00:00+01:00 to 2027-01-11T02:00:00+01:00.
    """
  with_example(() => {
    run = run_command("{inputs} --depart 2027-01-10T14:00:00+01:00")
    expect run.exit_code == 1 and run.stdout.ends_with(ending + "\n")
  })
}

test "only the part of the search that lacks data is named, and a short squat table isn't"
    with scenarios {
  window = "pass:\n" + listing([("13:30", "16:08")])
  with_example(() => {
    expect run_command("{inputs} --hours 7").stdout
      .ends_with(window + uncovered("2027-01-08T07:00:00+01:00", "2027-01-08T07:59:00+01:00"))
    expect run_command("{inputs} --hours 6").stdout.ends_with(window)

    change("plan.json", "inbound", "outbound")
    report = run_command("{inputs} --hours 6").stdout
    expect report.contains("beyond the squat table") and not report.contains("don't cover")
  })
}

test "a search of one minute can lack data, though a limit is broken too" with scenarios {
  minute = "2027-01-08T21:05:00+01:00"
  with_example(() => {
    run = run_command("{inputs} --depart {minute} --hours 0")
    expect run.exit_code == 1 and run.stdout.starts_with("NOT CLEARED (a limit is broken)")
    expect run.stdout.ends_with(
      "\nNo departure from {minute} to {minute} would pass.\n" + uncovered(minute, minute)
    )
  })
}

test "a hole in a current table is named, whether or not a limit is broken" with scenarios {
  hole = uncovered("2027-01-08T13:18:00+01:00", "2027-01-08T15:59:00+01:00")
  with_example(() => {
    keep_readings("currents", "Narrows", time => time != "15:00")
    run = run_command("{inputs} --hours 6")
    expect run.exit_code == 1
    expect run.stdout.ends_with("pass:\n" + listing([("16:00", "16:08")]) + hole)

    cut = run_command("{inputs} --hours 6 --cut 500")
    expect cut.exit_code == 1 and cut.stdout.starts_with("NOT CLEARED (a limit is broken)")
    expect cut.stdout.ends_with(" would pass.\n" + hole)
  })
}

test "a search that runs out of tides says so, before --deepest's answers" with scenarios {
  ending = """
    Of the departures from 2027-01-07T21:30:00+01:00 to 2027-01-08T21:30:00+01:00, these would pass:
      2027-01-08T08:00:00+01:00 to 2027-01-08T09:54:00+01:00
    The tide or current tables don't cover the departures from 2027-01-07T21:30:00+01:00 to 2027-01-08T07:59:00+01:00.
    The tide or current tables don't cover the departures from 2027-01-08T13:05:00+01:00 to 2027-01-08T21:30:00+01:00.

    At this departure, drafts from 1100 to 1173 cm would pass.
      At 1174 cm, Outer Bar: 176 cm under the keel at 09:30:00, 1 cm short
    The deepest draft with a window of at least 30 min is 1170 cm:
      2027-01-08T09:23:00+01:00 to 2027-01-08T09:54:00+01:00
    """
  with_example(() => {
    give_loading()
    keep_readings("tides", "Harbor", time => time <= "14:00")
    run = run_command("{inputs} --draft 1150 --deepest --depart 2027-01-08T09:30:00+01:00")
    expect run.exit_code == 0 and run.stdout.ends_with(ending + "\n")
  })
}
