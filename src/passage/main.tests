// These tests run the real main on a simulated machine that has the example's files.
import json { Tree }
import server/scenarios { CommandResult, read_file, run_command, start_command, write_file }
import ../places { places, spoiled }

const example = embed "../../example/"
const inputs = "channel.json forecast.json ship.json plan.json"

fn with_example(scene: fn()) {
  scenarios.run(main, autostart: false, () => {
    for (name, contents) in example { write_file(name, contents) }
    scene()
  })
}

fn text_of(file: Str) -> Text { read_file(file) else panic("the example has that file") }

// Replaces text wherever it is in a file. This keeps the file's lines, and can write bad JSON.
fn change(file: Str, before: Str, after: Str) {
  text = text_of(file)
  expect text.contains(before)
  write_file(file, text.replace(before, after))
}

// Edits the value that `steps` lead to. This lays the whole file out again.
fn edit_json(file: Str, steps: [Str], edit_value: fn(edit Tree)) {
  var tree = json.parse(text_of(file)).tree()
  expect tree.edit_at(steps, edit_value) is not none
  write_file(file, json.pretty(tree.json()))
}

// Keeps just some of a table's readings, by their time of day, such as "14:00".
fn keep_readings(kind: Str, name: Str, is_kept: fn(Str) -> Bool) {
  edit_json("forecast.json", [kind, name, "readings"], readings => {
    :list(all) = readings else panic("readings are a list")
    kept = all.filter(reading => is_kept(reading.at("time").text()[11..16]))
    expect kept.size < all.size
    readings = :list(kept)
  })
}

const usual_loading = `{"lightest_cm": 1100, "deepest_cm": 1550}`

fn give_loading(loading: Str = usual_loading) {
  change("ship.json", `"squat":`, "\"loading\": {loading}, \"squat\":")
}

fn expect_refusal(message: Str, options: Str = "") {
  run = run_command("{inputs} {options}")
  expect run.exit_code == 2 and run.stdout == ""
  expect run.stderr.contains(message)
}

// `--deepest` has to add a blank line and `answers` to the report, and keep its exit code.
fn expect_answers(options: Str, exit_code: Int, answers: Str) {
  report = run_command("{inputs} {options}")
  expect report.exit_code == exit_code
  expect run_command("{inputs} {options} --deepest")
    == CommandResult { ..report, stdout: "{report.stdout}\n{answers}\n" }
}

// The report's lines, without the padding in its table.
fn rows_of(run: CommandResult) -> List<Text> {
  run.stdout.lines().map(line => line.words().list().join(" "))
}

// The lines that list these windows of the example's day.
fn listing(windows: [(Str, Str)]) -> Text {
  windows
    .map(((first, last)) => "  2027-01-08T{first}:00+01:00 to 2027-01-08T{last}:00+01:00\n")
    .join("")
}

// The line that says that these departures lack data.
fn uncovered(first: Str, last: Str) -> Text {
  "The tide or current tables don't cover the departures from {first} to {last}.\n"
}

// How the usual search ends: with these windows, and then the departures before and after the
// example's tables. Those after them start at `too_late`.
fn usual_ending(windows: [(Str, Str)], too_late: Str = "21:05") -> Text {
  "pass:\n"
    + listing(windows)
    + uncovered("2027-01-08T02:00:00+01:00", "2027-01-08T07:59:00+01:00")
    + uncovered("2027-01-08T{too_late}:00+01:00", "2027-01-09T02:00:00+01:00")
}

test "the example is cleared on the afternoon tide" with scenarios {
  expected = """
    CLEARED: Northern Star, inbound, departing 2027-01-08T14:00:00+01:00
    Tightest point: High Bridge, 223 cm below the bridge at 14:42:07, 23 cm to spare

                 bow       stern      lowest  water  squat    keel cm  bridge cm  current kn       tugs
    stretch      enters    leaves    tide cm     kn     cm  has/needs  has/needs   has/limit  has/needs
    Outer Bar    14:00:00  14:23:00      398  10.03     71    362/202          -      1.40/-        0/0
    Narrows      14:21:47  14:38:22      412   7.31     79    338/135          -   1.01/2.00        0/0
    High Bridge  14:36:46  14:42:07      422   5.38     46    431/135    223/200      0.73/-        2/0
    Basin        14:38:56  14:55:05      423   3.00     17    361/135          -      0.00/-        2/2

    Of the departures from 2027-01-08T02:00:00+01:00 to 2027-01-09T02:00:00+01:00, these would pass:
      2027-01-08T13:30:00+01:00 to 2027-01-08T16:08:00+01:00
    The tide or current tables don't cover the departures from 2027-01-08T02:00:00+01:00 to 2027-01-08T07:59:00+01:00.
    The tide or current tables don't cover the departures from 2027-01-08T21:05:00+01:00 to 2027-01-09T02:00:00+01:00.
    """
  with_example(() => {
    expect run_command(inputs) == CommandResult { stdout: expected + "\n" }
  })
}

test "the window's ends are cleared, and the minutes beside them aren't" with scenarios {
  with_example(() => {
    for (time, exit_code) in [("13:29", 1), ("13:30", 0), ("16:08", 0), ("16:09", 1)] {
      run = run_command("{inputs} --hours 0 --depart 2027-01-08T{time}:00+01:00")
      expect run.exit_code == exit_code
      expect run.stdout.starts_with("CLEARED") == (exit_code == 0)
      expect run.stdout.contains("No departure") == (exit_code == 1)
    }
  })
}

test "a departure far outside the tables isn't cleared" with scenarios {
  departure = each("0000-01-01T00:00:00Z", "2027-01-09T14:00:00Z", "9999-12-31T23:59:00Z")
  with_example(() => {
    run = run_command("{inputs} --depart {departure} --hours 100000000")
    expect run.exit_code == 1 and run.stdout.starts_with("NOT CLEARED (data is missing)")
    expect run.stdout.ends_with(
      "pass:\n  2027-01-08T12:30:00Z to 2027-01-08T15:08:00Z\n"
        + uncovered("0000-01-01T00:00:00Z", "2027-01-08T06:59:00Z")
        + uncovered("2027-01-08T20:05:00Z", "9999-12-31T23:59:00Z")
    )
  })
}

test "a misspelled limit is refused" with scenarios {
  with_example(() => {
    change("channel.json", "bridge_height_cm", "bridge_hieght_cm")
    expect_refusal(`channel.json: "stretches[2]": line 16: bridge_hieght_cm isn't allowed here`)
  })
}

test "a null isn't taken for a limit that was left out" with scenarios {
  (field, value) = each(
    ("bridge_height_cm", "5400"),
    ("max_current_knots", "2.0"),
    ("margins", `{"under_keel_cm": 100, "under_keel_percent": 15, "overhead_cm": 200}`),
    ("draft_over_cm", "1200"),
  )
  with_example(() => {
    change("ship.json", "4750", "6000")
    change("channel.json", "\"{field}\": {value}", "\"{field}\": null")
    expect_refusal(field)
  })
}

test "the refusal of a null names the file and the field, even a table or a stretch"
    with scenarios {
  (path, value, field) = each(
    ("channel.json", "5400", "stretches[2].bridge_height_cm"),
    ("forecast.json", "840", "currents.Basin.max_gap_minutes"),
    ("ship.json", "1345", "draft_cm"),
    ("plan.json", `{"knots": 8}`, "stretches.Narrows"),
  )
  with_example(() => {
    change(path, value, "null")
    expect_refusal("{path}: \"{field}\": is null")
  })
}

test "a draft or an air draft of 0 is refused, and one of 1 isn't" with scenarios {
  (field, value) = each(("draft_cm", "1345"), ("air_draft_cm", "4750"))
  with_example(() => {
    change("ship.json", value, "0")
    expect_refusal("ship.json: \"{field}\"")

    change("ship.json", "\"{field}\": 0", "\"{field}\": {value}")
    change("ship.json", "1345", "1")
    change("ship.json", "4750", "1")
    expect run_command(inputs).exit_code == 0
  })
}

test "a mistake in the plan is refused" with scenarios {
  (before, after, message) = each(
    (`"knots": 11`, `"knots": 0`, "knots"),
    ("14:00:00", "14:00:30", "must be a whole minute"),
    ("+01:00", "", "must be a time"),
    (`"Basin"`, `"Dock"`, `the plan names "Dock"`),
    (`"Basin"`, `"Narrows": {"knots": 1}, "Basin"`, `line 8": appears twice`),
  )
  with_example(() => {
    change("plan.json", before, after)
    expect_refusal(message)
  })
}

test "a number that's too precise or out of range is refused, and never rounded" with scenarios {
  (path, before, after, message) = each(
    ("ship.json", "294.1", "294.101", `"length_m": must have at most 2 digits`),
    ("ship.json", "1345", "1345.4", `"draft_cm": must be a whole number`),
    ("ship.json", "1345", "-1345", `"draft_cm": must be 1 to`),
    ("ship.json", "4750", "-4750", `"air_draft_cm": must be 1 to`),
    ("ship.json", "137", "137.5", "must be a whole number"),
    ("channel.json", "1380", "1379.6", `depth_cm": must be a whole number`),
    ("channel.json", "2.0", "1.996", `max_current_knots": must have at most 2 digits`),
    ("channel.json", `percent": 10`, `percent": 10.001`, `percent": must have at most 2 digits`),
    ("channel.json", `percent": 10`, `percent": -10`, `percent": must be 0 to`),
    ("channel.json", `keel_cm": 60`, `keel_cm": -60`, `under_keel_cm": must be 0 to`),
    ("channel.json", `head_cm": 200`, `head_cm": -200`, `overhead_cm": must be 0 to`),
    ("plan.json", `"knots": 11`, `"knots": 11.004`, "must have at most 2 digits"),
  )
  with_example(() => {
    change(path, before, after)
    expect_refusal(message)
  })
}

test "a margin can't be dropped by leaving it out" with scenarios {
  field = each(`"under_keel_cm": 60, `, `"under_keel_percent": 10, `, `, "overhead_cm": 200`)
  with_example(() => {
    change("channel.json", field, "")
    expect_refusal("is needed")
  })
}

test "each kind of limit in the files can refuse the example" with scenarios {
  (path, before, after, line) = each(
    (
      "channel.json",
      "5400",
      "5376",
      "  High Bridge: 199 cm below the bridge at 14:42:07, 1 cm short",
    ),
    ("channel.json", "1380", "1219", "  Outer Bar: 201 cm under the keel at 14:00:00, 1 cm short"),
    (
      "channel.json",
      "2.0",
      "1",
      "  Narrows: the current reaches 1.01 kn, and the limit is 1.00 kn",
    ),
    ("channel.json", "1.5", "1", "  Narrows: 1 tug needed, and 0 planned"),
    ("plan.json", `3, "tugs": 2`, "3", "  Basin: 2 tugs needed, and 0 planned"),
    (
      "plan.json",
      "inbound",
      "outbound",
      "  Narrows: the speed through the water is beyond the squat table",
    ),
    (
      "forecast.json",
      "840",
      "839",
      "  Basin: the current table doesn't cover the ship's time here",
    ),
  )
  with_example(() => {
    change(path, before, after)
    run = run_command(inputs)
    expect run.exit_code == 1 and run.stdout.starts_with("NOT CLEARED")
    expect run.stdout.lines()[1] == line
  })
}

// Expects a refusal that starts with these lines and has these rows, given without their padding.
fn expect_report(time: Str, summary: Str, rows: [Str]) -> Text {
  run = run_command("{inputs} --depart 2027-01-08T{time}:00+01:00")
  expect run.exit_code == 1
  expect run.stdout.cut_text("\n\n").0 == summary

  for row in rows { expect rows_of(run).has(row) }
  run.stdout
}

test "a short squat table doesn't hide a bridge that's too low" with scenarios {
  summary = """
    NOT CLEARED (a limit is broken): Northern Star, inbound, departing 2027-01-08T14:00:00+01:00
      Narrows: the speed through the water is beyond the squat table
      High Bridge: -526 cm below the bridge at 14:41:00, 726 cm short
      High Bridge: the speed through the water is beyond the squat table
    Tightest point that could be measured: High Bridge, -526 cm below the bridge at 14:41:00, 726 cm short
    """
  with_example(() => {
    change("ship.json", "4750", "5500")
    change("plan.json", `"knots": 6`, `"knots": 12.5`)
    report = expect_report("14:00", summary, [
      "Narrows 14:21:47 14:37:33 412 11.79 ? ? - 1.01/2.00 0/0",
      "High Bridge 14:36:46 14:41:00 422 11.86 ? ? -526/200 0.73/- 2/0",
    ])
    expect report.contains("\nNo departure from ")
  })
}

test "a bridge can be the tightest point of a stretch whose squat is unknown" with scenarios {
  summary = """
    NOT CLEARED (data is missing): Northern Star, inbound, departing 2027-01-08T14:00:00+01:00
      Narrows: the speed through the water is beyond the squat table
      High Bridge: the speed through the water is beyond the squat table
    Tightest point that could be measured: High Bridge, 224 cm below the bridge at 14:41:00, 24 cm to spare
    """
  with_example(() => {
    change("plan.json", `"knots": 6`, `"knots": 12.5`)
    _ = expect_report("14:00", summary, [])
  })
}

test "a short tide table doesn't hide the current or the tugs" with scenarios {
  summary = """
    NOT CLEARED (a limit is broken): Northern Star, inbound, departing 2027-01-08T12:00:00+01:00
      Outer Bar: the tide table doesn't cover the ship's time here
      Narrows: the current reaches 2.23 kn, and the limit is 2.00 kn
      Narrows: 1 tug needed, and 0 planned
      Narrows: the tide table doesn't cover the ship's time here
      High Bridge: the tide table doesn't cover the ship's time here
      Basin: the tide table doesn't cover the ship's time here
    Tightest point: unknown
    """
  with_example(() => {
    keep_readings("tides", "Harbor", time => time <= "12:00")
    _ = expect_report("12:00", summary, [
      "Narrows 12:21:47 12:38:22 ? 5.83 54 ? - 2.23/2.00 0/1",
      "High Bridge 12:36:46 12:42:07 ? 3.85 22 ? ? 2.18/- 2/0",
    ])
  })
}

test "a short current table doesn't hide a keel that's short even without squat" with scenarios {
  summary = """
    NOT CLEARED (a limit is broken): Northern Star, inbound, departing 2027-01-08T11:00:00+01:00
      Outer Bar: 161 cm under the keel at 11:00:00, 41 cm short even without squat
      Outer Bar: the current table doesn't cover the ship's time here
      Narrows: the current table doesn't cover the ship's time here
      High Bridge: the current table doesn't cover the ship's time here
      Basin: 124 cm under the keel at 11:38:56, 11 cm short
    Tightest point that could be measured: Basin, 124 cm under the keel at 11:38:56, 11 cm short
    """
  with_example(() => {
    keep_readings("currents", "Narrows", time => time <= "09:00")
    _ = expect_report("11:00", summary, [
      "Outer Bar 11:00:00 11:23:00 126 ? ? ? - ? ?",
      "High Bridge 11:36:46 11:42:07 183 ? ? ? 458/200 ? ?",
    ])
  })
}

test "after every table has ended, each stretch names the tide and the current" with scenarios {
  summary = """
    NOT CLEARED (data is missing): Northern Star, inbound, departing 2027-01-08T23:00:00+01:00
      Outer Bar: the tide table doesn't cover the ship's time here
      Outer Bar: the current table doesn't cover the ship's time here
      Narrows: the tide table doesn't cover the ship's time here
      Narrows: the current table doesn't cover the ship's time here
      High Bridge: the tide table doesn't cover the ship's time here
      High Bridge: the current table doesn't cover the ship's time here
      Basin: the tide table doesn't cover the ship's time here
      Basin: the current table doesn't cover the ship's time here
    Tightest point: unknown
    """
  with_example(() => {
    report = expect_report("23:00", summary, [])
    expect report.ends_with(
      "pass:\n  2027-01-08T13:30:00+01:00 to 2027-01-08T16:08:00+01:00\n"
        + uncovered("2027-01-08T21:05:00+01:00", "2027-01-09T11:00:00+01:00")
    )
  })
}

test "too few tugs for any current are reported with no table at all" with scenarios {
  summary = """
    NOT CLEARED (a limit is broken): Northern Star, inbound, departing 2027-01-08T23:00:00+01:00
      Outer Bar: the tide table doesn't cover the ship's time here
      Outer Bar: the current table doesn't cover the ship's time here
      Narrows: the tide table doesn't cover the ship's time here
      Narrows: the current table doesn't cover the ship's time here
      High Bridge: the tide table doesn't cover the ship's time here
      High Bridge: the current table doesn't cover the ship's time here
      Basin: at least 2 tugs needed, and 1 planned
      Basin: the tide table doesn't cover the ship's time here
      Basin: the current table doesn't cover the ship's time here
    Tightest point: unknown
    """
  with_example(() => {
    change("plan.json", `3, "tugs": 2`, `3, "tugs": 1`)
    _ = expect_report("23:00", summary, ["Basin 23:38:56 23:55:05 ? ? ? ? - ? ?"])
  })
}

test "a mistake in the options doesn't count as a verdict" with scenarios {
  options = each("--hours -1", "--depart 2027-01-08T14:00:00", "--dpart 2027-01-08T14:00:00Z")
  with_example(() => {
    run = run_command("{inputs} {options}")
    expect run.exit_code == 2 and run.stdout == ""
  })
}

test "a missing file is named" with scenarios {
  with_example(() => {
    expect run_command("x b c d")
      == CommandResult { exit_code: 2, stderr: "passage: \"x\": no such file or folder\n" }
  })
}

test "a report that's lost doesn't count as a clearance" with scenarios {
  with_example(() => {
    process = start_command(inputs)
    process.close_output()
    expect process.wait_for_exit(1m) == 3
  })
}

test "a loading alone changes nothing in the report" with scenarios {
  loading = each(usual_loading, `{"lightest_cm": 1100, "deepest_cm": 6094}`)
  with_example(() => {
    without = run_command(inputs)
    give_loading(loading)
    expect run_command(inputs) == without
  })
}

test "a bad loading is refused by name" with scenarios {
  loading = each(
    "null",
    `{"lightest_cm": 1346, "deepest_cm": 1550}`,
    `{"lightest_cm": 1100, "deepest_cm": 6095}`,
    `{"lightest_cm": 1550, "deepest_cm": 1100}`,
    `{"lightest_cm": 0, "deepest_cm": 1550}`,
    `{"lightest_cm": null, "deepest_cm": 1550}`,
    `{"lightest_cm": 1100}`,
    `{"deepest_cm": 1550}`,
  )
  with_example(() => {
    give_loading(loading)
    expect_refusal("loading")
  })
}

test "a loading that puts a squat out of range is refused by name" with scenarios {
  with_example(() => {
    give_loading()
    change("ship.json", "137", "900000")
    expect_refusal("loading")
  })
}

test "lightened, the example's mast breaks the bridge's margin" with scenarios {
  start = """
    NOT CLEARED (a limit is broken): Northern Star at 1300 cm draft, inbound, departing 2027-01-08T14:00:00+01:00
      High Bridge: 178 cm below the bridge at 14:42:07, 22 cm short
    """
  with_example(() => {
    give_loading()
    run = run_command("{inputs} --draft 1300")
    expect run.exit_code == 1 and run.stdout.starts_with(start + "\n")
    expect rows_of(run).has("Outer Bar 14:00:00 14:23:00 398 10.03 71 407/195 - 1.40/- 0/0")
    expect run.stdout.ends_with(usual_ending([("15:48", "16:08")]))
  })
}

test "deeper, the example squats more and needs more under its keel" with scenarios {
  with_example(() => {
    give_loading()
    run = run_command("{inputs} --draft 1450")
    expect run.exit_code == 0
    expect rows_of(run).has("Outer Bar 14:00:00 14:23:00 398 10.03 77 251/218 - 1.40/- 0/0")
    expect rows_of(run).has("High Bridge 14:36:46 14:42:07 422 5.38 50 322/145 328/200 0.73/- 2/0")
    expect run.stdout.ends_with(usual_ending([("13:31", "16:01")]))
  })
}

test "at the ship's own draft, only the first line changes" with scenarios {
  with_example(() => {
    give_loading()
    expected = run_command(inputs).stdout.replace("Northern Star", "Northern Star at 1345 cm draft")
    expect run_command("{inputs} --draft 1345") == CommandResult { stdout: expected }
  })
}

test "--draft needs a loading, and has to be within it" with scenarios {
  with_example(() => {
    expect_refusal("loading", "--draft 1345")
    give_loading()
    for draft in ["1099", "1551", "0", "-1", "1300.5"] {
      expect_refusal("--draft", "--draft {draft}")
    }

    for draft in [1100, 1550] {
      expect run_command("{inputs} --draft {draft}").exit_code == 1
    }
  })
}

test "--deepest gives the same two answers at any --draft" with scenarios {
  answers = """
    At this departure, drafts from 1322 to 1478 cm would pass.
      At 1321 cm, High Bridge: 199 cm below the bridge at 14:42:07, 1 cm short
      At 1479 cm, Outer Bar: 221 cm under the keel at 14:00:00, 1 cm short
    The deepest draft with a window of at least 30 min is 1487 cm:
      2027-01-08T14:36:00+01:00 to 2027-01-08T15:07:00+01:00
    """
  with_example(() => {
    give_loading()
    expect_answers("", 0, answers)
    expect_answers("--draft 1300", 1, answers)
    expect_answers("--draft 1450", 0, answers)
  })
}

test "the deepest draft follows the window's length and the search" with scenarios {
  with_example(() => {
    give_loading()
    for (options, ending) in [
      ("--window 0", "0 min is 1492 cm:\n" + listing([("14:51", "14:51"), ("14:53", "14:57")])),
      ("--window 120", "120 min is 1465 cm:\n" + listing([("13:47", "15:47")])),
      ("--hours 1", "30 min is 1486 cm:\n" + listing([("14:30", "15:00")])),
    ] {
      expect run_command("{inputs} --deepest {options}").stdout
        .ends_with("\nThe deepest draft with a window of at least {ending}")
    }

    for minutes in [180, 1440] {
      expect run_command("{inputs} --deepest --window {minutes}").stdout
        .ends_with("\nNo draft from 1100 to 1550 cm has a window of at least {minutes} min.\n")
    }
  })
}

test "a tall mast only fits near low water, and a short window isn't listed" with scenarios {
  answers = """
    At this departure, no draft from 1100 to 1550 cm would pass.
    The deepest draft with a window of at least 30 min is 1170 cm:
      2027-01-08T09:23:00+01:00 to 2027-01-08T09:54:00+01:00
    """
  with_example(() => {
    give_loading()
    change("ship.json", "4750", "4920")
    expect_answers("", 1, answers)
    expect run_command("{inputs} --draft 1170").stdout
      .ends_with(usual_ending([("09:23", "09:54"), ("19:45", "19:55")]))
  })
}

test "a tug rule can set the deepest draft" with scenarios {
  answers = """
    At this departure, drafts from 1172 to 1200 cm would pass.
      At 1171 cm, High Bridge: 199 cm below the bridge at 14:42:07, 1 cm short
      At 1201 cm, Basin: 2 tugs needed, and 1 planned
    The deepest draft with a window of at least 30 min is 1200 cm:
      2027-01-08T13:30:00+01:00 to 2027-01-08T16:08:00+01:00
    """
  with_example(() => {
    give_loading()
    change("ship.json", "4750", "4600")
    change("plan.json", `3, "tugs": 2`, `3, "tugs": 1`)
    expect_answers("", 1, answers)
  })
}

test "a draft outside the loading gets no reasons" with scenarios {
  answers = """
    At this departure, drafts from 1330 to 1400 cm would pass.
    The deepest draft with a window of at least 30 min is 1400 cm:
      2027-01-08T13:30:00+01:00 to 2027-01-08T16:08:00+01:00
    """
  with_example(() => {
    give_loading(`{"lightest_cm": 1330, "deepest_cm": 1400}`)
    expect_answers("", 0, answers)
  })
}

test "no draft is offered beyond the tide table" with scenarios {
  answers = """
    At this departure, no draft from 1100 to 1550 cm would pass.
    The deepest draft with a window of at least 30 min is 1453 cm:
      2027-01-08T13:33:00+01:00 to 2027-01-08T14:04:00+01:00
    """
  with_example(() => {
    give_loading()
    keep_readings("tides", "Harbor", time => time <= "15:00")
    expect_answers("--depart 2027-01-08T14:30:00+01:00", 1, answers)
  })
}

test "--deepest needs a loading, and --window needs --deepest" with scenarios {
  with_example(() => {
    expect_refusal("loading", "--deepest")
    give_loading()
    for options in ["--window 30", "--deepest --window 1441", "--deepest --window -1"] {
      expect_refusal("--window", options)
    }
  })
}

// A passage that has only the Outer Bar and the Narrows, and so no bridge.
fn with_anchorage(scene: fn()) {
  with_example(() => {
    for (position, name) in [("3", "Basin"), ("2", "High Bridge")] {
      edit_json("channel.json", ["stretches"], list => {
        expect list.remove_at([position]) is not none
      })

      edit_json("plan.json", ["stretches"], steps => { expect steps.remove(name) is not none })
    }

    scene()
  })
}

fn expect_anchorage_window(run: CommandResult, first: Str, last: Str) {
  expect run.stdout.ends_with(usual_ending([(first, last)], too_late: "21:23"))
}

test "a cut lowers the tide and the keel, and the first line says so" with scenarios {
  start = """
    CLEARED: Northern Star, inbound, departing 2027-01-08T14:00:00+01:00, allowing for a tide cut of 30 cm
    Tightest point: Outer Bar, 332 cm under the keel at 14:00:00, 130 cm to spare
    """
  with_anchorage(() => {
    run = run_command("{inputs} --cut 30")
    expect run.exit_code == 0 and run.stdout.starts_with(start + "\n\n")
    expect rows_of(run).has("Outer Bar 14:00:00 14:23:00 368 10.03 71 332/202 - 1.40/- 0/0")
    expect rows_of(run).has("Narrows 14:21:47 14:37:59 382 7.30 79 308/135 - 1.01/2.00 0/0")
    expect_anchorage_window(run, "13:30", "16:08")
  })
}

test "a cut may use up all that's to spare, and no more" with scenarios {
  with_anchorage(() => {
    exact = run_command("{inputs} --cut 160")
    expect exact.exit_code == 0
    expect exact.stdout.lines()[1]
      == "Tightest point: Outer Bar, 202 cm under the keel at 14:00:00, 0 cm to spare"
    expect_anchorage_window(exact, "14:00", "15:37")

    over = run_command("{inputs} --cut 161")
    expect over.exit_code == 1
    expect over.stdout.lines()[1] == "  Outer Bar: 201 cm under the keel at 14:00:00, 1 cm short"
    expect over.stdout.lines()[2].starts_with("Tightest point")
    expect_anchorage_window(over, "14:03", "15:36")
  })
}

test "--draft allows for the cut" with scenarios {
  start = """
    NOT CLEARED (a limit is broken): Northern Star at 1460 cm draft, inbound, departing 2027-01-08T14:00:00+01:00, allowing for a tide cut of 30 cm
      Outer Bar: 211 cm under the keel at 14:00:00, 8 cm short
    """
  with_anchorage(() => {
    give_loading()
    expect run_command("{inputs} --draft 1460").exit_code == 0
    run = run_command("{inputs} --draft 1460 --cut 30")
    expect run.exit_code == 1 and run.stdout.starts_with(start + "\n")
    expect_anchorage_window(run, "14:24", "15:16")
  })
}

test "both of --deepest's answers allow for the cut, at any --draft" with scenarios {
  answers = """
    At this departure, drafts from 1100 to 1453 cm would pass.
      At 1454 cm, Outer Bar: 217 cm under the keel at 14:00:00, 2 cm short
    The deepest draft with a window of at least 30 min is 1462 cm:
      2027-01-08T14:36:00+01:00 to 2027-01-08T15:08:00+01:00
    """
  with_anchorage(() => {
    give_loading()
    expect_answers("--cut 30", 0, answers)
    expect_answers("--cut 30 --draft 1460", 1, answers)
  })
}

test "a cut can take the lowest tide below chart datum" with scenarios {
  with_anchorage(() => {
    give_loading()
    run = run_command("{inputs} --draft 1100 --cut 60 --depart 2027-01-08T09:00:00+01:00")
    expect run.exit_code == 0
    expect rows_of(run).has("Outer Bar 09:00:00 09:23:00 -20 11.10 89 171/165 - 0.33/- 0/0")
    expect rows_of(run).has("Narrows 09:21:47 09:37:59 -13 7.71 86 151/110 - 0.60/2.00 0/0")
  })
}

test "the keel without squat allows for the cut" with scenarios {
  with_anchorage(() => {
    keep_readings("currents", "Narrows", time => time <= "14:00")
    small = run_command("{inputs} --cut 30")
    expect small.exit_code == 1 and small.stdout.starts_with("NOT CLEARED (data is missing)")
    expect rows_of(small).has("Outer Bar 14:00:00 14:23:00 368 ? ? ? - ? ?")
    expect rows_of(small).has("Narrows 14:21:47 14:37:59 382 ? ? ? - ? ?")

    large = run_command("{inputs} --cut 240")
    expect large.exit_code == 1 and large.stdout.starts_with("NOT CLEARED (a limit is broken)")
    expect large.stdout.lines()[1]
      == "  Outer Bar: 193 cm under the keel at 14:00:00, 9 cm short even without squat"
  })
}

test "with a cut of 0, only the first line changes" with scenarios {
  with_anchorage(() => {
    report = run_command(inputs).stdout
    (first, rest) = report.cut('\n')
    expected = "{first}, allowing for a tide cut of 0 cm\n{rest else panic("it has more lines")}"
    expect run_command("{inputs} --cut 0") == CommandResult { stdout: expected }
  })
}

test "a cut is a whole number from 0 to 500" with scenarios {
  with_anchorage(() => {
    run = run_command("{inputs} --cut 500")
    expect run.exit_code == 1 and run.stdout.contains("\nNo departure from ")
    expect rows_of(run).has("Outer Bar 14:00:00 14:23:00 -102 10.03 71 -138/202 - 1.40/- 0/0")
    for cut in ["501", "-1", "12.5", "30cm", "99999999999999999999", ""] {
      expect_refusal("--cut", "--cut {cut}")
    }
  })
}

test "a cut doesn't clear a mast that's too tall, or offer a lighter draft" with scenarios {
  answers = """
    At this departure, drafts from 1322 to 1453 cm would pass.
      At 1321 cm, High Bridge: 199 cm below the bridge at 14:42:07, 1 cm short
      At 1454 cm, Outer Bar: 217 cm under the keel at 14:00:00, 2 cm short
    The deepest draft with a window of at least 30 min is 1462 cm:
      2027-01-08T14:36:00+01:00 to 2027-01-08T15:08:00+01:00
    """
  with_example(() => {
    give_loading()
    run = run_command("{inputs} --draft 1300 --cut 30")
    expect run.stdout.lines()[1]
      == "  High Bridge: 178 cm below the bridge at 14:42:07, 22 cm short"
    expect run.stdout.ends_with(usual_ending([("15:48", "16:08")]))
    expect_answers("--draft 1300 --cut 30", 1, answers)
  })
}

test "a mistake in a table or a plan's stretch names it, and keeps its line" with scenarios {
  (path, before, after, place, line, reason) = each(
    (
      "forecast.json",
      `12:00:00+01:00", "knots"`,
      `11:00:00+01:00", "knots"`,
      "currents.Narrows",
      38,
      "needs each reading to be later than the one before",
    ),
    (
      "forecast.json",
      "319",
      "3.5",
      "tides.Harbor.readings[5].height_cm",
      9,
      "must be a whole number",
    ),
    (
      "ship.json",
      `"knots": 8`,
      `"knots": 3`,
      "squat.confined",
      17,
      "needs each row to be faster than the one before",
    ),
    ("plan.json", `"knots": 8`, `"knots": 0`, "stretches.Narrows.knots", 6, "must be more than 0"),
  )
  with_example(() => {
    change(path, before, after)
    expect_refusal("passage: {path}: \"{place}, line {line}\": {reason}\n")

    change(path, "\n", " ")
    expect_refusal("passage: {path}: \"{place}\": {reason}\n")
  })
}

test "a wrong value or a stray field anywhere is refused with its whole place" with scenarios {
  path = each("channel.json", "forecast.json", "ship.json", "plan.json")
  is_on_one_line = each(true, false)
  wrong = each("true", "null", `{"stray": 1}`)
  with_example(() => {
    tree = json.parse(text_of(path)).tree()
    for place in places(tree) {
      text = spoiled(tree, place, wrong)
      write_file(path, if is_on_one_line { text } else { json.pretty(text) })
      expect_refusal("{path}: \"{place.text}")
    }
  })
}

test "a table's name is given as it reads, and can't forge a line" with scenarios {
  (written, shown) = each(
    ("St. Mary's [2]", "St. Mary's [2]"),
    ("Höfn", "Höfn"),
    (`H\u00f6fn`, "Höfn"),
    (`x\ny`, `x\x0ay`),
  )
  with_example(() => {
    change("forecast.json", `"Basin"`, "\"{written}\"")
    change("forecast.json", "840", "0")
    expect_refusal("\"currents.{shown}.max_gap_minutes, line 39\": must be 1 to 1000000\n")
  })
}

test "a table of only high and low waters is refused" with scenarios {
  options = "--draft 1215 --depart 2027-01-08T09:50:00+01:00"
  with_example(() => {
    give_loading()
    change("forecast.json", `"Harbor": {`, `"Harbor": {"max_gap_minutes": 420, `)
    keep_readings("tides", "Harbor", time => time is "09:00" | "15:00" | "22:00")
    for word in ["Harbor", "max_gap_minutes"] { expect_refusal(word, options) }
  })
}

test "a tide that moves may allow a gap of 60 minutes, and not of 61" with scenarios {
  with_example(() => {
    change("forecast.json", `"Harbor": {`, `"Harbor": {"max_gap_minutes": 60, `)
    expect run_command(inputs).exit_code == 0

    change("forecast.json", `minutes": 60`, `minutes": 61`)
    for word in ["Harbor", "max_gap_minutes"] { expect_refusal(word) }
  })
}

test "a current may allow a long gap only if it never changes" with scenarios {
  with_example(() => {
    change("forecast.json", `"knots": 0}`, `"knots": 0.5}`)
    expect run_command(inputs).exit_code == 0

    change("forecast.json", `"knots": 0.5},`, `"knots": 0},`)
    change("forecast.json", `"knots": 0.5}`, `"knots": 0.1}`)
    for word in ["Basin", "max_gap_minutes"] { expect_refusal(word) }
  })
}

test "a gauge's 9999 isn't taken for water" with scenarios {
  with_example(() => {
    change("channel.json", `, "bridge_height_cm": 5400`, "")
    change("forecast.json", `"height_cm": 61`, `"height_cm": 9999`)
    expect_refusal("tides.Harbor.readings[2]", "--depart 2027-01-08T09:30:00+01:00")
  })
}

test "a tide may be 2000 cm from chart datum, and no further" with scenarios {
  (limit, beyond) = each((2000, 9999), (2000, 2001), (-2000, -2001))
  with_example(() => {
    change("forecast.json", `"height_cm": 61`, "\"height_cm\": {limit}")
    run = run_command(inputs)
    expect run.exit_code == 0
    expect run.stdout.ends_with(usual_ending([("13:30", "16:08")]))

    change("forecast.json", "\"height_cm\": {limit}", "\"height_cm\": {beyond}")
    expect_refusal("tides.Harbor.readings[2]")
  })
}

test "a percentage written as a fraction is refused" with scenarios {
  (given, slip, place) = each(
    ("15", "0.15", "stretches[0].margins"),
    ("15", "0.01", "stretches[0].margins"),
    ("15", "0.99", "stretches[0].margins"),
    ("10", "0.1", "margins"),
  )
  with_example(() => {
    give_loading()
    change("channel.json", "percent\": {given}", "percent\": {slip}")
    for words in ["\"{place}.under_keel_percent\"", "write 15 for 15%"] {
      expect_refusal(words, "--draft 1500")
    }
  })
}

test "a percentage may be 0 or 1" with scenarios {
  percent = each(0, 1)
  with_example(() => {
    give_loading()
    change("channel.json", `percent": 15`, "percent\": {percent}")
    run = run_command("{inputs} --draft 1500")
    expect run.exit_code == 0
    expect rows_of(run).has("Outer Bar 14:00:00 14:23:00 398 10.03 80 198/100 - 1.40/- 0/0")
  })
}

test "only the part of the search that lacks data is named, and a short squat table isn't"
    with scenarios {
  window = "pass:\n" + listing([("13:30", "16:08")])
  with_example(() => {
    expect run_command("{inputs} --hours 7").stdout
      .ends_with(window + uncovered("2027-01-08T07:00:00+01:00", "2027-01-08T07:59:00+01:00"))
    expect run_command("{inputs} --hours 6").stdout.ends_with(window)

    change("plan.json", "inbound", "outbound")
    report = run_command("{inputs} --hours 6").stdout
    expect report.contains("beyond the squat table") and not report.contains("don't cover")
  })
}

test "a search that runs out of tides says so, before --deepest's answers" with scenarios {
  ending = """
    Of the departures from 2027-01-07T21:30:00+01:00 to 2027-01-08T21:30:00+01:00, these would pass:
      2027-01-08T08:00:00+01:00 to 2027-01-08T09:54:00+01:00
    The tide or current tables don't cover the departures from 2027-01-07T21:30:00+01:00 to 2027-01-08T07:59:00+01:00.
    The tide or current tables don't cover the departures from 2027-01-08T13:05:00+01:00 to 2027-01-08T21:30:00+01:00.

    At this departure, drafts from 1100 to 1173 cm would pass.
      At 1174 cm, Outer Bar: 176 cm under the keel at 09:30:00, 1 cm short
    The deepest draft with a window of at least 30 min is 1170 cm:
      2027-01-08T09:23:00+01:00 to 2027-01-08T09:54:00+01:00
    """
  with_example(() => {
    give_loading()
    keep_readings("tides", "Harbor", time => time <= "14:00")
    run = run_command("{inputs} --draft 1150 --deepest --depart 2027-01-08T09:30:00+01:00")
    expect run.exit_code == 0 and run.stdout.ends_with(ending + "\n")
  })
}

test "a hole in a current table is named, whether or not a limit is broken" with scenarios {
  hole = uncovered("2027-01-08T13:18:00+01:00", "2027-01-08T15:59:00+01:00")
  with_example(() => {
    keep_readings("currents", "Narrows", time => time != "15:00")
    run = run_command("{inputs} --hours 6")
    expect run.exit_code == 1
    expect run.stdout.ends_with("pass:\n" + listing([("16:00", "16:08")]) + hole)

    cut = run_command("{inputs} --hours 6 --cut 500")
    expect cut.exit_code == 1 and cut.stdout.starts_with("NOT CLEARED (a limit is broken)")
    expect cut.stdout.ends_with(" would pass.\n" + hole)
  })
}

test "a search that's all beyond the tables says so" with scenarios {
  ending = """
    No departure from 2027-01-10T02:00:00+01:00 to 2027-01-11T02:00:00+01:00 would pass.
    The tide or current tables don't cover the departures from 2027-01-10T02:00:00+01:00 to 2027-01-11T02:00:00+01:00.
    """
  with_example(() => {
    run = run_command("{inputs} --depart 2027-01-10T14:00:00+01:00")
    expect run.exit_code == 1 and run.stdout.ends_with(ending + "\n")
  })
}
