#!/bin/sh
# Times the built program, $PROGRAM, on houses where thousands of sets do a harm too rare for a guess
# to show. The expected advice came from solving each of those sets for every combination.
set -eu
. "$(dirname "$0")/helpers.sh"

example="$(dirname "$0")/../examples/twenty-fixtures.txt"

# Runs the house on standard input, and prints the seconds of processor time that it took. Other
# scripts run at the same time, so the clock would be no guide.
cpu_time() {
  sh -ec '"$PROGRAM" --budget 5000 > advice; times' \
    | awk 'NR == 2 { split($1, time, /[ms]/); print 60 * time[1] + time[2] }'
}

usual=$(cpu_time < "$example")

# Expects the house on standard input to take under $1 times as long as the example, and to get $2.
expect_advice() {
  took=$(cpu_time)
  grep -F "$2" advice
  awk "BEGIN { exit !($took < $1 * $usual) }" \
    || { echo "that took $took s, and the example takes $usual s"; exit 1; }
}

# One toilet causes nearly all of the scalds, and most sets add a few in a million.
one_toilet() {
  renewed 'service|cold-(trunk|riser|bath1)|hot-(riser|bath1)' < "$example" | sed -E \
    -e '/^pipe cold-shower/s/bore=10(.*) new_bore.*/bore=8\1/' \
    -e '/^fixture toilet1/s/cold-bath1/cold-shower/; s/pressure=3.5/pressure=4/'
}

# Its hottest is 43.7 °C, and most sets take that past 44.
just_under() {
  renewed 'service|cellar|cold-(trunk|riser|bath[12]|shower|attic)' < "$example" \
    | sed '/^pipe hot-riser/s/ new_bore.*//; s/pressure=3.5/pressure=1.5/; s/flow=9.5/flow=15/'
}

one_toilet | expect_advice 35 'replace cellar, hot-bath2, hot-kitchen. That costs 1010.00, and is 8.5%'
just_under | expect_advice 35 'replace heater-feed. That costs 150.00, and is 13.9%'

{
  one_toilet
  echo 'fixture tap-a cold=garden height=0.5 flow=10 busy=2'
  echo 'fixture tap-b cold=patio height=0.5 flow=10 busy=2'
} | expect_advice 200 'replace cellar, hot-bath2, hot-kitchen. That costs 1010.00, and is 8.7%'

{
  just_under
  seq -f 'fixture tap%g hot=hot-kitchen height=1 flow=5 busy=2' 4
} | expect_advice 200 'replace heater-feed. That costs 150.00, and is 14.5%'

# Sets the scald limit $1 degrees above the hottest that the shower gets today.
with_limit_above() {
  cat > unlimited
  limit=$("$PROGRAM" unlimited | awk -v gap="$1" '$1 == "hottest" { print $4 + gap }')
  with_shower "scald=$limit" < unlimited
}

# Leaves few enough quotes for every set to be listed.
ten_quotes() {
  with_quotes_for 'cellar|heater-feed|hot-(trunk|kitchen|laundry|cloak|shower|bath.)'
}

# Others of both kinds. A limit that's under today's hottest leaves a shower that scalds a little.
for pressure in 2 3; do
  just_under | sed "s/pressure=1.5/pressure=$pressure/" > varied
  with_limit_above 0.3 < varied | expect_advice 12 'replace heater-feed. That'
  with_limit_above -1 < varied | expect_advice 12 'Nothing that helps'
  one_toilet | sed "s/pressure=4/pressure=$pressure.5/; s/flow=9.5/flow=12/" \
    | expect_advice 35 'replace cellar, '
done

one_toilet | ten_quotes | expect_advice 5 'replace cellar, hot-bath2, hot-kitchen. That'
