#!/bin/sh
# Runs a house with a million combinations through the built program, $PROGRAM, with a thermostatic
# mixer quoted and then fitted.
set -eu
. "$(dirname "$0")/helpers.sh"

house="$(dirname "$0")/../examples/twenty-fixtures.txt"

# Prints a report's swing, L/min, hottest, scalds and weakest.
figures() {
  awk '/^By itself/ { flow = $6 }
    $1 == "hottest" { hottest = $4 }
    $1 == "weakest" { weakest = $2 }
    /^It scalds/ { scalds = $3; swing = substr($NF, 1, length($NF) - 1) }
    END { print swing, flow, hottest, scalds, weakest }'
}

with_shower 'new_valve=16 cost=500' < "$house" | "$PROGRAM" --budget 5000 > advice
grep -F 'Within 5000.00, replace the mixer, ' advice

# The figures after the work are those in the report on a house that has the new parts.
renewed "$(recommended < advice)" < "$house" | without_quotes \
  | with_shower 'mixer=thermostatic valve=16' | "$PROGRAM" | figures > rebuilt
awk '$1 == "after" { print $2, $3, $4, $5, $6 }' advice | diff rebuilt -

# So are those in the mixer's own row. A few quotes keep this quick in a build that isn't optimized.
with_quotes_for 'cellar|cold-trunk|hot-trunk' < "$house" \
  | with_shower 'mixer=thermostatic valve=16' | "$PROGRAM" --budget 5000 > fitted
figures < fitted | cut -d ' ' -f 2-4 > row
awk '/^  the mixer/ { print $6, $7, $8 }' advice | diff row -

grep -F '1,048,576 settled, 0 unsettled' fitted
grep -F "No, it won't scald" fitted
grep -F 'Within 5000.00, replace' fitted
