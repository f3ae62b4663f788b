#!/bin/sh
# Runs the demo with --straight, and compares its light on the tower with a separate model's.
set -eu

folder=dist/straight_days
hosts/c/build.sh "$folder" demo tower_model
. test/demo_helpers.sh

# Expects a report that matches this pattern, once its lines are joined.
expect_report() {
  tower_report | tr '\n' ' ' | grep -Eqx "$1 " || fail "The demo reported: $(tower_report)"
}

expect_usual_day "Unsafe parking" --straight

# The southwest mirror's azimuth motor can't keep up as it passes near facing straight up.
expect_straight_day 38.24 -117.36 2027-10-17
expect_report "22:0[78]:.. mirror 2 starts 22:1[67]:.. mirror 2 stops \
mirror 0 for 0 s mirror 1 for 0 s mirror 2 for 533 s mirror 3 for 0 s"

# The east mirror's beam crosses the tower as it turns from its parking pose.
expect_straight_day 38.24 -117.36 2027-03-20
expect_report "14:12:.. mirror 1 starts 14:12:.. mirror 1 stops \
mirror 0 for 0 s mirror 1 for 1[3-7] s mirror 2 for 0 s mirror 3 for 0 s"

for date in 2027-03-20 2027-06-21 2027-09-23 2027-12-21; do
  for latitude in 38.24 0 -22.77 -90; do expect_straight_day "$latitude" -69.48 "$date"; done
done

# Days that are scattered over the globe and the century, with both outcomes among them.
lit_days=0
for n in $(seq 40); do
  date=$(printf %d-%02d-%02d $((2021 + n * 29 % 78)) $((1 + n * 5 % 12)) $((1 + n * 11 % 28)))
  expect_straight_day $((n * 67 % 181 - 90)) $((n * 139 % 361 - 180)) "$date"
  is_tower_spared || lit_days=$((lit_days + 1))
done
test "$lit_days" -ge 5 && test "$lit_days" -le 35 || fail "$lit_days of 40 days lit the tower."
