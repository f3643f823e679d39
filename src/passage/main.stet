// passage CHANNEL FORECAST SHIP PLAN
//
// Reads the four JSON files, judges the passage and prints the report.
import cli
import harbor { Cut, Minute, Passage, Seconds, Verdict, WindowMinutes }
import io
import json
import system

// Judges a ship's planned passage. Exits with 0 if it's cleared, and 1 if it isn't.
data Options {
  channel: cli.File,
  forecast: cli.File,
  ship: cli.File,
  plan: cli.File,
  depart: Minute?,  // judge this departure in place of the plan's
  hours: Hours = 12,  // look for departures this long before and after it
  draft: Int?,  // judge the ship at this draft, which has to be within its loading
  deepest: Bool,  // say which drafts would pass, and the deepest that has a long enough window
  window: WindowMinutes?,  // how long that window has to be (30 by default)
  cut: Cut?,  // allow for the tide being up to this much lower than its tables say
} where deepest or window is none, "--window needs --deepest"

Options is cli.Cli {
  channel as "CHANNEL"
  forecast as "FORECAST"
  ship as "SHIP"
  plan as "PLAN"
  depart as "--depart TIME"
  draft as "--draft CM"
  window as "--window MINUTES"
  cut as "--cut CM"
}

// The upper limit spans every year that a time can be written in.
type Hours = Int where 0 <= it <= 100_000_000

const default_window_minutes = 30

data BadInput { message: Text }

fn read<T: Owned>(file: cli.File, reader: fn([u8]) -> T fails json.Error) -> T {
  bytes = io.read(file.path()) catch e { fail BadInput { message: "{e}" } }
  reader(bytes) catch e { fail BadInput { message: "{file.path()}: {problem(e)}" } }
}

// An error's usual text is meant for a log, so it has * for the name of a table or of a plan's
// stretch, and may give a line to make up for that. This gives the name, and keeps the line.
fn problem(e: json.Error) -> Text {
  if e.reason.unquoted() == "is null" { return e.public_message() }
  if not e.logged_path().contains("*") { return "{e}" }

  // The path spells a name as the file does, escapes and all. A long name may be cut inside one.
  path = json.unquote("\"{e.path}\"") else e.path
  line = e.logged_path().cut_text(", line ").1.map(number => ", line {number}") else ""
  json.Error { ..e, path: path + line }.public_message()
}

fn run(options: Options) -> (Verdict, Text) {
  channel = read(options.channel, harbor.read_channel)
  forecast = read(options.forecast, harbor.read_forecast)
  ship = read(options.ship, harbor.read_ship)
  plan = read(options.plan, harbor.read_plan)
  var given = Passage.new(channel, forecast, ship, plan) catch e {
    fail BadInput { message: "{e}" }
  }

  if options.cut is some(cut_cm) { given = given.with_cut(cut_cm) }
  chosen = options.draft.map(draft => given.at_draft(draft)) catch e {
    fail BadInput { message: "--draft: {e}" }
  }

  passage: read Passage = chosen else given

  departure = options.depart else plan.departure
  from = max(departure.seconds - options.hours * 3600, harbor.first_second)
  to = min(departure.seconds + options.hours * 3600, harbor.last_second)
  answers = if options.deepest {
    minutes = options.window else default_window_minutes
    draft_answers(given, departure, from, to, minutes) catch e {
      fail BadInput { message: "--deepest: {e}" }
    }
  } else {
    ""
  }

  judged = harbor.judge(passage, departure.seconds)
  open = harbor.departure_windows(passage, from, to)
  uncovered = harbor.uncovered_departures(passage, from, to)

  text = harbor.judgment_text(passage, departure, judged)
    + "\n"
    + harbor.windows_text(open, from, to, departure)
    + harbor.uncovered_text(uncovered, departure)
    + answers
  (judged.verdict, text)
}

fn draft_answers(
  passage: Passage,
  departure: Minute,
  from: Seconds,
  to: Seconds,
  minutes: WindowMinutes,
) -> Text {
  passing = harbor.passing_drafts(passage, departure.seconds)
  deepest = harbor.deepest_draft(passage, from, to, minutes)
  "\n"
    + harbor.drafts_text(passage, departure, passing)
    + harbor.deepest_text(passage, departure, minutes, deepest)
}

fn main() -> u8 {
  options = cli.read<Options>("passage") catch e { return cli.report(e) }
  (verdict, text) = run(options) catch e {
    return io.report(2, "passage: {system.unquoted_line(e.message)}")
  }

  io.write_stdout(text) catch e {
    return io.report(3, "passage: the report is incomplete: {e}")
  }

  if verdict is :cleared { 0 } else { 1 }
}
