#!/bin/sh
# Uses the library from another project, as a port's own program would.
set -eu

project=$(cd "$(dirname "$0")/.." && pwd)
scratch=$(mktemp -d)
trap 'rm -rf "$scratch"' EXIT
cd "$scratch"
stet new . tool empty > /dev/null
stet add "$project" port/harbor

# The caller is the README's own sample, so all that the README offers has to be within reach.
sed -n '/^```stet$/,/^```$/{/^```/!p;}' "$project/README.md" > src/sample.stet
cp -R "$project/example" .
cat > src/sample.tests <<'END'
import json
import port/harbor { Mismatch }

const channel = embed "../example/channel.json"
const tables = embed "../example/forecast.json"
const ship = embed "../example/ship.json"
const plan = embed "../example/plan.json"

fn assess_example(plan_text: [u8]) -> (Judgment, List<Window>) {
  assess(
    json.decode_strict<Channel>(channel),
    json.decode_strict<Forecast>(tables),
    json.decode_strict<Ship>(ship),
    json.decode_strict<Plan>(plan_text),
  )
}

test "a caller gets the verdict, the tightest point and the departures" {
  (judgment, windows) = assess_example(plan)
  expect judgment.verdict == :cleared
  expect judgment.tightest.map(point => (point.leg, point.clearance.spare_cm())) == (2, 23)
  expect windows.map(window => (window.last - window.first) / 60) == [128]
}

test "a caller can tell why its inputs were refused" {
  expect assess_example(plan.replace("Basin", "Dock")) fails Mismatch.unknown_stretch("Dock")
}
END
stet test

# Checks that the compiler refuses a statement that a caller might write, and says why.
refuse() {
  cat > src/misuse.stet <<END
import port/harbor { Passage }

pub fn misuse(edit passage: Passage) { $1 }
END
  if said=$(stet check src/misuse.stet 2>&1) || ! echo "$said" | grep -q "$2"; then
    echo "expected '$1' to be refused with '$2', but stet said: $said"
    exit 1
  fi
}

# A passage's times and order are worked out once, so they wouldn't follow a later change.
refuse 'passage.direction = :outbound' readonly
refuse 'passage.ship.length_m = 400' readonly
refuse 'passage.legs[0].stretch.length_m = 1' readonly
refuse 'passage = Passage { ..passage, direction: :outbound }' private-field
refuse 'passage = Passage { ship: passage.ship, direction: :outbound, legs: passage.legs }' private-field
