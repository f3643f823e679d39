#!/bin/sh
# Uses the library from another project, as a port's own program would.
set -eu

project=$(cd "$(dirname "$0")/.." && pwd)
scratch=$(mktemp -d)
trap 'rm -rf "$scratch"' EXIT
cd "$scratch"
stet new . tool empty > /dev/null
stet add "$project" port/harbor

# The caller is the README's own sample, so all that the README offers has to be within reach.
sed -n '/^```stet$/,/^```$/{/^```/!p;}' "$project/README.md" > src/sample.stet
cp -R "$project/example" .
cat > src/sample.tests <<'END'
import json
import port/harbor { DraftError, Mismatch }

const channel = embed "../example/channel.json"
const tables = embed "../example/forecast.json"
const ship = embed "../example/ship.json"
const plan = embed "../example/plan.json"

test "a caller gets the verdict, the tightest point and the departures" {
  (judgment, windows) = assess(channel, tables, ship, plan)
  expect judgment.verdict == :cleared
  expect judgment.tightest.map(point => (point.leg, point.clearance.spare_cm())) == (2, 23)
  expect windows.map(window => (window.last - window.first) / 60) == [128]
}

test "a caller can tell why its inputs were refused" {
  expect assess(channel, tables, ship, plan.replace("Basin", "Dock"))
    fails Mismatch.unknown_stretch("Dock")
}

fn passage_of(ship_text: [u8]) -> Passage {
  Passage.new(
    harbor.read_channel(channel),
    harbor.read_forecast(tables),
    harbor.read_ship(ship_text),
    harbor.read_plan(plan),
  )
}

fn loadable() -> Passage {
  passage_of(ship.replace(`"name"`, `"loading": {"lightest_cm": 1100, "deepest_cm": 1550}, "name"`))
}

test "a caller can try another draft, and gets both answers as figures and as words" {
  passage = loadable()
  departure = harbor.read_plan(plan).departure
  expect judge_at(passage, 1300, departure.seconds).verdict == :breaks_limits

  (passing, deepest) = how_deep(passage, departure.seconds)
  expect passing == harbor.Drafts { lightest_cm: 1322, deepest_cm: 1478 }
  expect deepest.map(found => (found.draft_cm, found.windows.size)) == (1487, 1)
  expect harbor.drafts_text(passage, departure, passing).contains("At 1479 cm, Outer Bar")
  expect harbor.deepest_text(passage, departure, 30, deepest).contains("30 min is 1487 cm")
}

test "a caller is refused a missing loading, or a draft outside it" {
  expect judge_at(passage_of(ship), 1345, 0) fails DraftError.no_loading
  expect how_deep(passage_of(ship), 0) fails DraftError.no_loading
  expect judge_at(loadable(), each(0, 1099, 1551), 0) fails DraftError.outside_loading(_)
}

test "a caller can allow for a cut, and gets the command's figures and words" {
  departure = harbor.read_plan(plan).departure
  expect judge_at(loadable(), 1460, departure.seconds).verdict == :cleared
  expect judge_with_cut(loadable(), 30, 1460, departure.seconds).verdict == :breaks_limits
  expect harbor.Cut.of(each(-1, 501)) is none

  passage = loadable().with_cut(30)
  judgment = harbor.judge(passage, departure.seconds)
  expect judgment.findings[0].tide?.lowest_cm == 368
  expect harbor.judgment_text(passage, departure, judgment).contains("a tide cut of 30 cm\n")

  (passing, deepest) = how_deep(passage, departure.seconds)
  expect passing == harbor.Drafts { lightest_cm: 1322, deepest_cm: 1453 }
  expect deepest.map(found => found.draft_cm) == 1462
  expect harbor.drafts_text(passage, departure, passing).contains("At 1454 cm, Outer Bar: 217 cm")
}

test "a caller gets the departures that lack data, and the command's words for them" {
  departure = harbor.read_plan(plan).departure
  expect missing_data(loadable(), departure)
    == "The tide or current tables don't cover the departures from 2027-01-08T21:05:00+01:00"
      + " to 2027-01-09T14:00:00+01:00.\n"
}

test "a caller is refused each dangerous slip, and can tell where it is" {
  expect harbor.read_forecast(tables.replace(`"Harbor": {`, `"Spare": {"max_gap_minutes": 61, `))
    fails json.Error { path: "tides.Spare", .. }
  expect harbor.read_forecast(tables.replace(": 61", ": 9999"))
    fails json.Error { path: "tides.Harbor.readings[2].height_cm", .. }
  expect harbor.read_channel(channel.replace(": 15", ": 0.15"))
    fails json.Error { path: "stretches[0].margins.under_keel_percent", .. }
}

test "a caller can build, edit and write out tables of its own" {
  given = harbor.read_forecast(tables)
  times = [0, 3600].map(seconds => harbor.Instant { seconds })
  var forecast = copy given
  forecast.tides["Spare"] = harbor.TideTable {
    readings: times.map(time => harbor.TideReading { time, height_cm: 5 }),
  }

  var still = harbor.CurrentTable { readings: times.map(time => harbor.CurrentReading { time, knots: 0 }) }
  still.max_gap_minutes = 90
  forecast.currents["Spare"] = still
  expect forecast != given and harbor.read_forecast(json.encode(forecast)) == forecast
}

test "a null isn't taken for a limit that was left out" {
  (field, value) = each(
    ("bridge_height_cm", "5400"),
    ("max_current_knots", "2.0"),
    ("margins", `{"under_keel_cm": 100, "under_keel_percent": 15, "overhead_cm": 200}`),
    ("draft_over_cm", "1200"),
  )
  expect harbor.read_channel(channel.replace("\"{field}\": {value}", "\"{field}\": null"))
    fails json.Error { .. }
}

test "a misspelled field is refused in each input" {
  expect harbor.read_channel(channel.replace("bridge_height_cm", "bridge_cm")) fails json.Error { .. }
  expect harbor.read_forecast(tables.replace("max_gap_minutes", "max_gap")) fails json.Error { .. }
  expect harbor.read_ship(ship.replace(`"name"`, `"draft": 1, "name"`)) fails json.Error { .. }
  expect harbor.read_plan(plan.replace("tugs", "tug")) fails json.Error { .. }
}
END
stet test

# Checks that the compiler refuses a statement that a caller might write, and says why.
refuse() {
  cat > src/misuse.stet <<END
import port/harbor { Passage }

pub fn misuse(edit passage: Passage) { $1 }
END
  if said=$(stet check src/misuse.stet 2>&1) || ! echo "$said" | grep -q "$2"; then
    echo "expected '$1' to be refused with '$2', but stet said: $said"
    exit 1
  fi
}

# A passage's times and order are worked out once, so they wouldn't follow a later change.
refuse 'passage.direction = :outbound' readonly
refuse 'passage.ship.length_m = 400' readonly
refuse 'passage.ship.draft_cm = 1300' readonly
refuse 'passage.legs[0].stretch.length_m = 1' readonly
refuse 'passage = Passage { ..passage, direction: :outbound }' private-field
refuse 'passage = Passage { ship: passage.ship, direction: :outbound, legs: passage.legs }' private-field
