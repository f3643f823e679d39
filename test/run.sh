#!/bin/sh
# Tests the output and exit codes of the built program, $PROGRAM.
set -eu

cd "$(dirname "$0")/../example"

# Judges the example with the given options, and checks the exit code and a line of the output.
expect() {
  expected_code=$1
  expected_text=$2
  shift 2
  code=0
  out=$("$PROGRAM" channel.json forecast.json ship.json plan.json "$@" 2>&1) || code=$?
  if [ "$code" != "$expected_code" ] || ! echo "$out" | grep -qF -- "$expected_text"; then
    echo "$*: expected exit code $expected_code and '$expected_text', but got $code: $out"
    exit 1
  fi
}

expect 0 'Tightest point: High Bridge, 223 cm below the bridge'
expect 1 'Outer Bar: 198 cm under the keel at 12:00:00, 4 cm short' --depart 2027-01-08T12:00:00+01:00
expect 1 'NOT CLEARED (data is missing)' --depart 2027-01-09T14:00:00+01:00
expect 1 'Outer Bar: 201 cm under the keel at 14:00:00, 1 cm short' --cut 161
expect 2 'must be a whole minute' --depart 2027-01-08T14:00:30+01:00
