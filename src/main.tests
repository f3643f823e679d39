// These tests run the real main on a simulated machine that has the example's files.
import server/scenarios { CommandResult, read_file, run_command, start_command, write_file }

const example = embed "../example/"
const inputs = "channel.json forecast.json ship.json plan.json"

fn with_example(scene: fn()) {
  scenarios.run(main, autostart: false, () => {
    for (name, contents) in example { write_file(name, contents) }
    scene()
  })
}

fn change(path: Str, before: Str, after: Str) {
  text = read_file(path) else panic("the example has that file")
  expect text.contains(before)
  write_file(path, text.replace(before, after))
}

test "the example is cleared on the afternoon tide" with scenarios {
  expected = """
    CLEARED: Northern Star, inbound, departing 2027-01-08T14:00:00+01:00
    Tightest point: High Bridge, 223 cm below the bridge at 14:42:07, 23 cm to spare

                 bow       stern      lowest  water  squat    keel cm  bridge cm  current kn       tugs
    stretch      enters    leaves    tide cm     kn     cm  has/needs  has/needs   has/limit  has/needs
    Outer Bar    14:00:00  14:23:00      398  10.03     71    362/202          -      1.40/-        0/0
    Narrows      14:21:47  14:38:22      412   7.31     79    338/135          -   1.01/2.00        0/0
    High Bridge  14:36:46  14:42:07      422   5.38     46    431/135    223/200      0.73/-        2/0
    Basin        14:38:56  14:55:05      423   3.00     17    361/135          -      0.00/-        2/2

    Of the departures from 2027-01-08T02:00:00+01:00 to 2027-01-09T02:00:00+01:00, these would pass:
      2027-01-08T13:30:00+01:00 to 2027-01-08T16:08:00+01:00
    """
  with_example(() => {
    expect run_command(inputs) == CommandResult { stdout: expected + "\n" }
  })
}

test "the window's ends are cleared, and the minutes beside them aren't" with scenarios {
  with_example(() => {
    for (time, exit_code) in [("13:29", 1), ("13:30", 0), ("16:08", 0), ("16:09", 1)] {
      run = run_command("{inputs} --hours 0 --depart 2027-01-08T{time}:00+01:00")
      expect run.exit_code == exit_code
      expect run.stdout.starts_with("CLEARED") == (exit_code == 0)
      expect run.stdout.contains("No departure") == (exit_code == 1)
    }
  })
}

test "a departure far outside the tables isn't cleared" with scenarios {
  departure = each("0000-01-01T00:00:00Z", "2027-01-09T14:00:00Z", "9999-12-31T23:59:00Z")
  with_example(() => {
    run = run_command("{inputs} --depart {departure} --hours 100000000")
    expect run.exit_code == 1 and run.stdout.starts_with("NOT CLEARED (data is missing)")
    expect run.stdout.ends_with("pass:\n  2027-01-08T12:30:00Z to 2027-01-08T15:08:00Z\n")
  })
}

fn expect_refusal(message: Str) {
  run = run_command(inputs)
  expect run.exit_code == 2 and run.stdout == ""
  expect run.stderr.contains(message)
}

test "a misspelled limit is refused" with scenarios {
  with_example(() => {
    change("channel.json", "bridge_height_cm", "bridge_hieght_cm")
    expect_refusal(`channel.json: "stretches[2]": line 16: bridge_hieght_cm isn't allowed here`)
  })
}

test "a mistake in the plan is refused" with scenarios {
  (before, after, message) = each(
    (`"knots": 11`, `"knots": 0`, "knots"),
    ("14:00:00", "14:00:30", "must be a whole minute"),
    ("+01:00", "", "must be a time"),
    (`"Basin"`, `"Dock"`, `the plan names "Dock"`),
    (`"Basin"`, `"Narrows": {"knots": 1}, "Basin"`, `line 8": appears twice`),
  )
  with_example(() => {
    change("plan.json", before, after)
    expect_refusal(message)
  })
}

test "a missing file is named" with scenarios {
  with_example(() => {
    expect run_command("x b c d")
      == CommandResult { exit_code: 2, stderr: "passage: \"x\": no such file or folder\n" }
  })
}

test "a report that's lost doesn't count as a clearance" with scenarios {
  with_example(() => {
    process = start_command(inputs)
    process.close_output()
    expect process.wait_for_exit(1m) == 3
  })
}
