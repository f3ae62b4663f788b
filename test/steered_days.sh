#!/bin/sh
# Runs the demo as it steers, on the usual day and on some hard ones.
set -eu

folder=dist/steered_days
hosts/c/build.sh "$folder" demo
. test/demo_helpers.sh

# Every tick has to be clear, and no beam may miss.
expect_steered_day() {
  expect_exit 0 "$folder/demo" "$@"
  is_tower_spared || fail "For $*, a steered beam lit the tower."
  is_all_clear || fail "For $*, a step wasn't clear."
  is_every_miss_under_4_m || fail "For $*, a steered beam missed."
}

expect_usual_day "Not clear"

expect_steered_day 38.24 -117.36 2027-10-17
grep -q "[*]held" "$day" || fail "The southwest mirror wasn't held on 17 October."
hours_on_target | awk '{ exit $3 < 10.2 }' || fail "The southwest mirror lost too long."

expect_steered_day 0 -69.48 2027-03-20
expect_steered_day -90 -69.48 2027-12-21
expect_steered_day -90 0 2020-01-01
expect_steered_day -90 0 2099-12-31

# These are the days that steering finds hardest at each site. slow/year.sh runs them all.
for date in 2027-04-01 2027-09-11 2027-12-21; do expect_steered_day 38.24 -117.36 "$date"; done
for date in 2027-03-13 2027-03-19 2027-09-17; do expect_steered_day -22.77 -69.48 "$date"; done
