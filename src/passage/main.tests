// The report, the options and the exit code. The other .tests files here each try one more part of
// the command.
import server/scenarios { CommandResult, run_command, start_command }
import ./example { change, inputs, listing, rows_of, with_example }

test "the example is cleared on the afternoon tide" with scenarios {
  expected = """
    CLEARED: Northern Star, inbound, departing 2027-01-08T14:00:00+01:00
    Tightest point: High Bridge, 223 cm below the bridge at 14:42:07, 23 cm to spare

                 bow       stern      lowest  water  squat    keel cm  bridge cm  current kn       tugs
    stretch      enters    leaves    tide cm     kn     cm  has/needs  has/needs   has/limit  has/needs
    Outer Bar    14:00:00  14:23:00      398  10.03     71    362/202          -      1.40/-        0/0
    Narrows      14:21:47  14:38:22      412   7.31     79    338/135          -   1.01/2.00        0/0
    High Bridge  14:36:46  14:42:07      422   5.38     46    431/135    223/200      0.73/-        2/0
    Basin        14:38:56  14:55:05      423   3.00     17    361/135          -      0.00/-        2/2

    Of the departures from 2027-01-08T02:00:00+01:00 to 2027-01-09T02:00:00+01:00, these would pass:
      2027-01-08T13:30:00+01:00 to 2027-01-08T16:08:00+01:00
    The tide or current tables don't cover the departures from 2027-01-08T02:00:00+01:00 to 2027-01-08T07:59:00+01:00.
    The tide or current tables don't cover the departures from 2027-01-08T21:05:00+01:00 to 2027-01-09T02:00:00+01:00.
    """
  with_example(() => {
    expect run_command(inputs) == CommandResult { stdout: expected + "\n" }
  })
}

test "each kind of limit in the files can refuse the example" with scenarios {
  (path, before, after, line) = each(
    (
      "channel.json",
      "5400",
      "5376",
      "  High Bridge: 199 cm below the bridge at 14:42:07, 1 cm short",
    ),
    ("channel.json", "1380", "1219", "  Outer Bar: 201 cm under the keel at 14:00:00, 1 cm short"),
    (
      "channel.json",
      "2.0",
      "1",
      "  Narrows: the current reaches 1.01 kn, and the limit is 1.00 kn",
    ),
    ("channel.json", "1.5", "1", "  Narrows: 1 tug needed, and 0 planned"),
    ("plan.json", `3, "tugs": 2`, "3", "  Basin: 2 tugs needed, and 0 planned"),
    (
      "plan.json",
      "inbound",
      "outbound",
      "  Narrows: the speed through the water is beyond the squat table",
    ),
    (
      "forecast.json",
      "840",
      "839",
      "  Basin: the current table doesn't cover the ship's time here",
    ),
  )
  with_example(() => {
    change(path, before, after)
    run = run_command(inputs)
    expect run.exit_code == 1 and run.stdout.starts_with("NOT CLEARED")
    expect run.stdout.lines()[1] == line
  })
}

test "a stretch's own margins apply, even if they're smaller than the channel's" with scenarios {
  margins = `{"under_keel_cm": 60, "under_keel_percent": 10, "overhead_cm": 0}`
  with_example(() => {
    change("channel.json", "5400", "5177, \"margins\": {margins}")
    run = run_command(inputs)
    expect run.exit_code == 0
    expect run.stdout.lines()[1]
      == "Tightest point: High Bridge, 0 cm below the bridge at 14:42:07, 0 cm to spare"
  })
}

test "the water speed is a worst case, even if that's beyond the squat table" with scenarios {
  start = """
    NOT CLEARED (data is missing): Northern Star, outbound, departing 2027-01-08T14:50:00+01:00
      Narrows: the speed through the water is beyond the squat table
    Tightest point
    """
  with_example(() => {
    change("plan.json", "inbound", "outbound")
    run = run_command("{inputs} --depart 2027-01-08T14:50:00+01:00 --hours 1")
    expect run.exit_code == 1 and run.stdout.starts_with(start)
    expect rows_of(run).any(row => row.starts_with("Narrows ") and row.words().get(4) == "11.21")
    expect run.stdout.ends_with("pass:\n" + listing([("15:02", "15:50")]))
  })
}

test "every time is given in the departure's offset" with scenarios {
  ending = """
    Of the departures from 2027-01-08T22:30:00+10:00 to 2027-01-09T00:30:00+10:00, these would pass:
      2027-01-08T22:30:00+10:00 to 2027-01-09T00:30:00+10:00
    """
  with_example(() => {
    run = run_command("{inputs} --depart 2027-01-08T23:30:00+10:00 --hours 1")
    expect run.exit_code == 0 and run.stdout.ends_with(ending + "\n")
    expect run.stdout.lines()[0].ends_with("departing 2027-01-08T23:30:00+10:00")
    expect run.stdout.lines()[1]
      == "Tightest point: High Bridge, 213 cm below the bridge at 00:06:46+1d, 13 cm to spare"
    expect rows_of(run).any(row => row.starts_with("Outer Bar 23:30:00 23:53:00 "))
  })
}

test "the window's ends are cleared, and the minutes beside them aren't" with scenarios {
  with_example(() => {
    for (time, exit_code) in [("13:29", 1), ("13:30", 0), ("16:08", 0), ("16:09", 1)] {
      run = run_command("{inputs} --hours 0 --depart 2027-01-08T{time}:00+01:00")
      expect run.exit_code == exit_code
      expect run.stdout.starts_with("CLEARED") == (exit_code == 0)
      expect run.stdout.contains("No departure") == (exit_code == 1)
    }
  })
}

test "if an option is repeated, the last one counts" with scenarios {
  with_example(() => {
    small = run_command("{inputs} --cut 200 --cut 10")
    expect small.exit_code == 0
    expect small.stdout.lines()[0].ends_with("allowing for a tide cut of 10 cm")
    expect rows_of(small).has("Outer Bar 14:00:00 14:23:00 388 10.03 71 352/202 - 1.40/- 0/0")

    large = run_command("{inputs} --cut 10 --cut 200")
    expect large.exit_code == 1
    expect large.stdout.lines()[1] == "  Outer Bar: 162 cm under the keel at 14:00:00, 40 cm short"
  })
}

test "help exits with 0 and gives no report, even after the four files" with scenarios {
  with_example(() => {
    run = run_command("{inputs} --cut 200 -h")
    expect run.exit_code == 0 and run.stdout.starts_with("usage: passage")
    expect run == run_command("-h")
  })
}

test "a mistake in the options doesn't count as a verdict" with scenarios {
  options = each("--hours -1", "--depart 2027-01-08T14:00:00", "--dpart 2027-01-08T14:00:00Z")
  with_example(() => {
    run = run_command("{inputs} {options}")
    expect run.exit_code == 2 and run.stdout == ""
  })
}

test "a missing file is named" with scenarios {
  with_example(() => {
    expect run_command("x b c d")
      == CommandResult { exit_code: 2, stderr: "passage: \"x\": no such file or folder\n" }
  })
}

test "a report that's lost doesn't count as a clearance" with scenarios {
  with_example(() => {
    process = start_command(inputs)
    process.close_output()
    expect process.wait_for_exit(1m) == 3
  })
}
