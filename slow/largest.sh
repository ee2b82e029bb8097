#!/bin/sh
# Solves a house with the most fixtures that are allowed, using the built program, $PROGRAM.
set -eu

top="$(dirname "$0")/.."
for mixer in ordinary thermostatic; do
  awk -v fixtures=30 -v quotes=0 -f "$top/test/mansion.awk" "$top/examples/old-house.txt" \
    | sed "/^shower /s/\$/ mixer=$mixer/" \
    | "$PROGRAM" | grep -F '1,073,741,824 settled, 0 unsettled'
done
