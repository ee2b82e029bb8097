#!/bin/sh
# Runs a house with a million combinations through the built program, $PROGRAM, with two budgets and
# two lists of quotes. The expected reports came from solving every set that was tried in full.
set -eu
. "$(dirname "$0")/helpers.sh"

examples="$(dirname "$0")/../examples"
house="$examples/twenty-fixtures.txt"

# Keeps the quotes for ten of the pipes that lead to the shower.
ten_quotes() {
  with_quotes_for 'cellar|heater-feed|(cold|hot)-(trunk|riser|bath1|shower)' < "$house"
}

{
  "$PROGRAM" "$house" --budget 5000 | tee advice
  "$PROGRAM" "$house" --budget 1500 | tail -n 5
  ten_quotes | "$PROGRAM" --budget 5000 | tail -n 17
  ten_quotes | "$PROGRAM" --budget 1500 | tail -n 5
} | diff "$examples/twenty-fixtures.reports.txt" -

# The weakest spray after the work is the one in the report on a house that has the new pipes.
renewed "$(recommended < advice)" < "$house" \
  | "$PROGRAM" | awk '$1 == "weakest" { print $2 }' > weakest
awk '$1 == "after" { print $6 }' advice | diff weakest -
