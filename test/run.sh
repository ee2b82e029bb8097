#!/bin/sh
# Tests the output and exit codes of the built program, $PROGRAM. It runs in an empty folder.
set -eu

example="$(dirname "$0")/../examples/old-house.txt"

# Runs a command, saves what it prints in the files out and err, and checks its exit code.
expect_exit() {
  expected_code=$1
  shift
  code=0
  "$@" > out 2> err || code=$?
  if [ "$code" != "$expected_code" ]; then
    echo "$*: expected exit code $expected_code, but got $code: $(cat err)"
    exit 1
  fi
}

expect_text() {
  grep -qF -- "$2" "$1" || { echo "expected '$2' in $1, but got: $(cat "$1")"; exit 1; }
}

# The other tests check this same report with no vector instructions.
expect_exit 0 "$PROGRAM" "$example" --budget 1500
diff "${example%.txt}.report.txt" out

three_baths="$(dirname "$example")/three-baths"
expect_exit 0 "$PROGRAM" "$three_baths.txt" --budget 3000
diff "$three_baths.report.txt" out

# Checks the last row of an example's report, for one budget.
expect_after() {
  expect_exit 0 "$PROGRAM" "$(dirname "$example")/$1" --budget "$2"
  expect_text out "  after   $3"
}

expect_after three-baths.txt 5000 '0.73    8.8     45.7   <0.1%      2.8   0%'
expect_after three-baths.txt 2839.99 '0.93    8.7     46.1   <0.1%      2.0   0%'
expect_after three-baths.txt 2000 '1.49    8.5     44.1   <0.1%      1.9   0%'
expect_after three-baths.txt 1000 '2.22    8.5     60.0   11.0%      1.7   0%'
expect_after two-baths.txt 2200 '0.98    8.6     41.2      0%      3.8   0%'
expect_after old-house.txt 2200 '0.86    8.2     48.0   <0.1%      2.1   0%'

expect_exit 1 "$PROGRAM" "$example" --passes 1
expect_text out '0 settled, 128 unsettled'

expect_exit 2 "$PROGRAM" missing
expect_text err 'no such file or folder'

printf '\377' > binary
expect_exit 2 "$PROGRAM" binary
expect_text err "isn't UTF-8"

expect_exit 0 "$PROGRAM" --help
expect_text out usage
