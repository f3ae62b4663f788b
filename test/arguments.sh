#!/bin/sh
# Checks which arguments the demo refuses, and that it runs the days at the ends of its range.
set -eu

folder=dist/arguments
hosts/c/build.sh "$folder" demo tower_model
. test/demo_helpers.sh

expect_usage() {
  expect_exit 2 "$folder/demo" "$@"
  grep -q "2020 to 2099" "$folder/errors.txt" || fail "For $*, the demo didn't print its usage."
}

for arguments in "--straight 1" "--straight --straight" "0 0 2027-01-01 --straight"; do
  expect_usage $arguments
done

for arguments in "1" "91 0 2027-01-01" "0 nan 2027-01-01" "0 0 2027-02-30" "0 0 1999-12-31" \
  "0 90 2000-01-01" "0 -90 2099-12-31" "0 0 2019-12-31" "0 15 2020-01-01"; do
  expect_usage $arguments
done

# In every time zone, a day runs exactly when all of it is within 2020 to 2099. At the South Pole,
# those days begin and end with the sun up.
for zone in $(seq -12 12); do
  place="-90 $((zone * 15))"
  for date in 1999-12-31 2000-01-01 2019-12-31 2100-01-01; do expect_usage $place "$date"; done

  first="$place 2020-01-01"
  last="$place 2099-12-31"
  if [ "$zone" -le 0 ]; then expect_straight_day $first; else expect_usage $first; fi
  if [ "$zone" -ge 0 ]; then expect_straight_day $last; else expect_usage $last; fi
done

expect_straight_day 0 0 2020-01-01
expect_straight_day 0 0 2099-12-31
