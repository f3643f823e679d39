// Helpers for the command's tests, which run the real main on a simulated machine that has the
// example's files.
import json { Tree }
import server/scenarios { CommandResult, read_file, run_command, write_file }
import ./main

const files = embed "../../example/"
pub const inputs = "channel.json forecast.json ship.json plan.json"

pub fn with_example(scene: fn()) {
  scenarios.run(main.main, autostart: false, () => {
    for (name, contents) in files { write_file(name, contents) }
    scene()
  })
}

pub fn text_of(file: Str) -> Text { read_file(file) else panic("the example has that file") }

// Replaces text wherever it is in a file. This keeps the file's lines, and can write bad JSON.
pub fn change(file: Str, before: Str, after: Str) {
  text = text_of(file)
  expect text.contains(before)
  write_file(file, text.replace(before, after))
}

// Edits the value that `steps` lead to. This lays the whole file out again.
pub fn edit_json(file: Str, steps: [Str], edit_value: fn(edit Tree)) {
  var tree = json.parse(text_of(file)).tree()
  expect tree.edit_at(steps, edit_value) is not none
  write_file(file, json.pretty(tree.json()))
}

// Keeps just some of a table's readings, by their time of day, such as "14:00".
pub fn keep_readings(kind: Str, name: Str, is_kept: fn(Str) -> Bool) {
  edit_json("forecast.json", [kind, name, "readings"], readings => {
    :list(all) = readings else panic("readings are a list")
    kept = all.filter(reading => is_kept(reading.at("time").text()[11..16]))
    expect kept.size < all.size
    readings = :list(kept)
  })
}

pub const usual_loading = `{"lightest_cm": 1100, "deepest_cm": 1550}`

pub fn give_loading(loading: Str = usual_loading) {
  change("ship.json", `"squat":`, "\"loading\": {loading}, \"squat\":")
}

pub fn expect_refusal(message: Str, options: Str = "") {
  run = run_command("{inputs} {options}")
  expect run.exit_code == 2 and run.stdout == ""
  expect run.stderr.contains(message)
}

// `--deepest` has to add a blank line and `answers` to the report, and keep its exit code.
pub fn expect_answers(options: Str, exit_code: Int, answers: Str) {
  report = run_command("{inputs} {options}")
  expect report.exit_code == exit_code
  expect run_command("{inputs} {options} --deepest")
    == CommandResult { ..report, stdout: "{report.stdout}\n{answers}\n" }
}

// The report's lines, without the padding in its table.
pub fn rows_of(run: CommandResult) -> List<Text> {
  run.stdout.lines().map(line => line.words().list().join(" "))
}

// The lines that list these windows of the example's day.
pub fn listing(windows: [(Str, Str)]) -> Text {
  windows
    .map(((first, last)) => "  2027-01-08T{first}:00+01:00 to 2027-01-08T{last}:00+01:00\n")
    .join("")
}

// The line that says that these departures lack data.
pub fn uncovered(first: Str, last: Str) -> Text {
  "The tide or current tables don't cover the departures from {first} to {last}.\n"
}

// How the usual search ends: with these windows, and then the departures before and after the
// example's tables. Those after them start at `too_late`.
pub fn usual_ending(windows: [(Str, Str)], too_late: Str = "21:05") -> Text {
  "pass:\n"
    + listing(windows)
    + uncovered("2027-01-08T02:00:00+01:00", "2027-01-08T07:59:00+01:00")
    + uncovered("2027-01-08T{too_late}:00+01:00", "2027-01-09T02:00:00+01:00")
}
