#!/bin/sh
# Names parts in a house with a million combinations, and in one with a hundred quotes, using the
# built program, $PROGRAM.
set -eu
. "$(dirname "$0")/helpers.sh"

examples="$(dirname "$0")/../examples"
house="$examples/twenty-fixtures.txt"

# By itself, one of these does harm, and the other is far from the shower.
"$PROGRAM" "$house" --budget 5000 --include hot-shower --include cold-bath3 > advice
recommended < advice | tr '|' '\n' > chosen
grep -x hot-shower chosen
grep -x cold-bath3 chosen

# All that's above the recommendation is as it is without them.
sed '/^Within/,$d' "$examples/twenty-fixtures.reports.txt" > above
sed '/^Within/,$d' advice | diff above -

# The swing after the work is the one in the report on a house that has all of the new pipes.
renewed "$(recommended < advice)" < "$house" | without_quotes \
  | "$PROGRAM" | sed -n 's/.*average swing is \(.*\)\.$/\1/p' > swing
awk '$1 == "after" { print $2 }' advice | diff swing -

# Eighty more quotes, at 1.00 each, and all of them named. They cost 80.00 and change nothing else.
awk '{ print } END {
  for (i = 1; i <= 80; i++) print "pipe stub" i, "from=cellar length=1 bore=10 material=lead new_bore=13 cost=1"
}' "$examples/three-baths.txt" | "$PROGRAM" --budget 3080 $(seq -f '--include stub%g' 80) > out
grep -F 'That costs 2920.00, and is 72.1% steadier.' out
[ "$(grep '^Within' out | grep -o stub | wc -l)" -eq 80 ]
