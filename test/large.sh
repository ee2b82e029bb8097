#!/bin/sh
# Runs large houses through the built program, $PROGRAM. slow/largest.sh has the largest.
set -eu

here=$(dirname "$0")
example="$here/../examples/old-house.txt"

awk -v fixtures=24 -v quotes=0 -f "$here/mansion.awk" "$example" | "$PROGRAM" > out
grep -F '16,777,216 settled, 0 unsettled' out

awk -v fixtures=16 -v quotes=1 -f "$here/mansion.awk" "$example" | "$PROGRAM" --budget 5000 > out
grep -F 'Within 5000.00, replace' out

# Sixty-six quotes, from cutting each of the three-bathroom house's pipes in three.
awk '$1 != "pipe" { print; next } {
  name = $2
  $4 = "length=" substr($4, 8) / 3
  $7 = "bends=1"
  $9 = "cost=" int(substr($9, 6) / 3)
  for (i = 1; i <= 3; i++) {
    $2 = i < 3 ? name i "of3" : name
    print
    $3 = "from=" $2
  }
}' "$here/../examples/three-baths.txt" | "$PROGRAM" --budget 5000 > out

# Whole pipes make it 75.8% steadier, and thirds of them can do at least as well.
sed -n 's/^Within.* is \(.*\)% steadier.$/\1/p' out | awk '$1 >= 75.8' | grep .

# A long run of short pipes.
awk '{ print } END {
  print "pipe bit0 from=garden length=0.01 bore=40 material=plastic"
  for (i = 1; i <= 100000; i++) print "pipe bit" i, "from=bit" i - 1, "length=0.01 bore=40 material=plastic"
  print "fixture trough cold=bit100000 height=0 flow=10"
}' "$example" | "$PROGRAM" > out
grep -F '256 settled, 0 unsettled' out
