// passage CHANNEL FORECAST SHIP PLAN
//
// Reads the four JSON files, judges the passage and prints the report.
import cli
import harbor { Cut, Minute, Passage, Seconds, Verdict, WindowMinutes }
import io
import json
import system

// Judges a ship's planned passage. Exits with 0 if it's cleared, and 1 if it isn't.
data Options {
  channel: cli.File,
  forecast: cli.File,
  ship: cli.File,
  plan: cli.File,
  depart: Minute?,  // judge this departure in place of the plan's
  hours: Hours = 12,  // look for departures this long before and after it
  draft: Int?,  // judge the ship at this draft, which has to be within its loading
  deepest: Bool,  // say which drafts would pass, and the deepest that has a long enough window
  window: WindowMinutes?,  // how long that window has to be (30 by default)
  cut: Cut?,  // allow for the tide being up to this much lower than its tables say
} where deepest or window is none, "--window needs --deepest"

Options is cli.Cli {
  channel as "CHANNEL"
  forecast as "FORECAST"
  ship as "SHIP"
  plan as "PLAN"
  depart as "--depart TIME"
  draft as "--draft CM"
  window as "--window MINUTES"
  cut as "--cut CM"
}

// The upper limit spans every year that a time can be written in.
type Hours = Int where 0 <= it <= 100_000_000

const default_window_minutes = 30

data BadInput { message: Text }

// The departure to judge, and the ends of the search around it.
data Search { departure: Minute, from: Seconds, to: Seconds }

fn Search.around(departure: Minute, hours: Hours) -> Search {
  Search {
    departure,
    from: max(departure.seconds - hours * 3600, harbor.first_second),
    to: min(departure.seconds + hours * 3600, harbor.last_second),
  }
}

fn run(options: Options) -> (Verdict, Text) {
  (passage, planned) = read_passage(options)
  search = Search.around(options.depart else planned, options.hours)
  at_draft = options.draft.map(draft => passage.at_draft(draft)) catch e {
    fail BadInput { message: "--draft: {e}" }
  }

  // --deepest tries the whole loading, which a passage at one draft no longer has. It's printed
  // last but asked first, so that a ship with no loading is refused before a long search.
  answers = if options.deepest { draft_answers(passage, search, options.window) } else { "" }
  (verdict, text) = report(at_draft else passage, search)
  (verdict, text + answers)
}

// Returns the passage that the four files describe, with any cut, and its planned departure.
fn read_passage(options: Options) -> (Passage, Minute) {
  channel = read(options.channel, harbor.read_channel)
  forecast = read(options.forecast, harbor.read_forecast)
  ship = read(options.ship, harbor.read_ship)
  plan = read(options.plan, harbor.read_plan)
  var passage = Passage.new(channel, forecast, ship, plan) catch e {
    fail BadInput { message: "{e}" }
  }

  if options.cut is some(cut_cm) { passage = passage.with_cut(cut_cm) }
  (passage, plan.departure)
}

fn read<T: Owned>(file: cli.File, reader: fn([u8]) -> T fails json.Error) -> T {
  bytes = io.read(file.path()) catch e { fail BadInput { message: "{e}" } }
  reader(bytes) catch e { fail BadInput { message: "{file.path()}: {problem(e)}" } }
}

// The json library words the message, and this program only chooses how it gives the place.
fn problem(e: json.Error) -> Text { json.Error { ..e, path: place(e) }.public_message() }

// An error has its place in two forms. `path` is as the file spells it, escapes and all. The one
// for a log has * for the name of a table or of a plan's stretch, and may add a line to make up for
// that. A person wants both the name and the line.
fn place(e: json.Error) -> Text {
  // A null's message gave the name before the others did, and gave no line. It's only special so
  // that it stays as users know it. The error has no cause of its own for a null.
  if e.reason.unquoted() == "is null" { return e.path }

  logged = e.logged_path()
  if not logged.contains("*") { return logged }

  // A long name may have been cut inside an escape, and then it stays as it's spelled.
  name = json.unquote("\"{e.path}\"") else e.path

  // No field holds this line. For a table that breaks a rule, it's where the table ends, and
  // `offset` is where it starts.
  line = logged.cut_text(", line ").1 else return name
  "{name}, line {line}"
}

// The judgment, and then the departures that would pass and those that lack data.
fn report(passage: Passage, search: Search) -> (Verdict, Text) {
  Search { departure, from, to } = search
  judgment = harbor.judge(passage, departure.seconds)
  open = harbor.departure_windows(passage, from, to)
  uncovered = harbor.uncovered_departures(passage, from, to)

  text = harbor.judgment_text(passage, departure, judgment)
    + "\n"
    + harbor.windows_text(open, from, to, departure)
    + harbor.uncovered_text(uncovered, departure)
  (judgment.verdict, text)
}

// What --deepest adds to the report.
fn draft_answers(passage: Passage, search: Search, window: WindowMinutes?) -> Text {
  Search { departure, from, to } = search
  minutes = window else default_window_minutes
  {
    passing = harbor.passing_drafts(passage, departure.seconds)
    deepest = harbor.deepest_draft(passage, from, to, minutes)
    "\n"
      + harbor.drafts_text(passage, departure, passing)
      + harbor.deepest_text(passage, departure, minutes, deepest)
  } catch e {
    fail BadInput { message: "--deepest: {e}" }
  }
}

fn main() -> u8 {
  options = cli.read<Options>("passage") catch e { return cli.report(e) }
  (verdict, text) = run(options) catch e {
    return io.report(2, "passage: {system.unquoted_line(e.message)}")
  }

  io.write_stdout(text) catch e {
    return io.report(3, "passage: the report is incomplete: {e}")
  }

  if verdict is :cleared { 0 } else { 1 }
}
