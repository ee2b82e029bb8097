#!/bin/sh
# Runs large houses through the built program, $PROGRAM. slow/largest.sh has the largest.
set -eu

here=$(dirname "$0")
example="$here/../examples/old-house.txt"

awk -v fixtures=24 -v quotes=0 -f "$here/mansion.awk" "$example" | "$PROGRAM" > out
grep -F '16,777,216 settled, 0 unsettled' out

awk -v fixtures=16 -v quotes=1 -f "$here/mansion.awk" "$example" | "$PROGRAM" --budget 5000 > out
grep -F 'Within 5000.00, replace' out

# A long run of short pipes.
awk '{ print } END {
  print "pipe bit0 from=garden length=0.01 bore=40 material=plastic"
  for (i = 1; i <= 100000; i++) print "pipe bit" i, "from=bit" i - 1, "length=0.01 bore=40 material=plastic"
  print "fixture trough cold=bit100000 height=0 flow=10"
}' "$example" | "$PROGRAM" > out
grep -F '256 settled, 0 unsettled' out
