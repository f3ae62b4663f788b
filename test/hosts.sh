#!/bin/sh
# Builds the library as firmware would use it, and runs the C caller's tests and its demo.
set -eu

hosts/c/build.sh dist tests demo tower_model faulty_demo
dist/tests

fail() {
  echo "$1"
  exit 1
}

# Prints one column of the summary in dist/day.txt, counting back from the end of each row.
summary() {
  awk -v back="$1" '/ to .* h .* m / { print $(NF - back) }' dist/day.txt
}

worst_misses() { summary 5; }
hours_on_target() { summary 7; }
not_clear() { summary 3; }
on_tower() { summary 1; }

# Prints what dist/day.txt says about the tower, in the words of tower_model.c.
tower_report() {
  awk -F '|' '/^[0-9][0-9]:/ {
    for (i = 0; i < 4; i++) {
      is_lit = $(i + 2) ~ /TOWER LIT/
      if (is_lit != was_lit[i] + 0 && $(i + 2) ~ /[*]/) {
        print substr($1, 1, 8), "mirror", i, is_lit ? "starts" : "stops"
      }
      was_lit[i] = is_lit
    }
  }' dist/day.txt
  on_tower | awk '{ print "mirror", NR - 1, "for", $1, "s" }'
}

# With no arguments, the day is safe. Its misses are all drift, since each aim is exact when given.
expect_usual_day() {
  heading=$1
  shift
  dist/demo "$@" > dist/day.txt
  for status in "sun down" "sun too low" "turning" "ON TARGET" "out of reach"; do
    grep -q "$status" dist/day.txt
  done
  grep -q "$heading  On tower$" dist/day.txt
  test "$(on_tower | grep -cx 0)" = 4 || fail "The usual day lit the tower."
  misses=$(worst_misses | paste -sd ' ' -)
  test "$misses" = "0.14 0.30 0.10 0.21" || fail "The usual day's worst misses were $misses."
  hours=$(hours_on_target | paste -sd ' ' -)
  test "$hours" = "14.3 14.2 14.3 6.7" || fail "The usual day's hours on target were $hours."
}

expect_usual_day "Not clear"
expect_usual_day "Unsafe parking" --straight

# Steers for a day into dist/day.txt. Every tick has to be clear, and no beam may miss.
expect_steered_day() {
  dist/demo "$@" > dist/day.txt || fail "For $*, the demo exited with $?."
  test "$(on_tower | grep -cx 0)" = 4 || fail "For $*, a steered beam lit the tower."
  test "$(not_clear | grep -cx 0)" = 4 || fail "For $*, a step wasn't clear."
  test "$(worst_misses | grep -c '^[0-3][.]')" = 4 || fail "For $*, a steered beam missed."
}

expect_steered_day 38.24 -117.36 2027-10-17
grep -q "[*]held" dist/day.txt || fail "The southwest mirror wasn't held on 17 October."
hours_on_target | awk 'NR == 3 { exit $1 < 10.2 }' || fail "The southwest mirror lost too long."

expect_steered_day 0 -69.48 2027-03-20
expect_steered_day -90 -69.48 2027-12-21
expect_steered_day -90 0 2020-01-01
expect_steered_day -90 0 2099-12-31

# These are the days that steering finds hardest at each site. slow/year.sh runs them all.
for date in 2027-04-01 2027-09-11 2027-12-21; do expect_steered_day 38.24 -117.36 "$date"; done
for date in 2027-03-13 2027-03-19 2027-09-17; do expect_steered_day -22.77 -69.48 "$date"; done

# Drives straight for a day into dist/day.txt. The demo has to report the same light on the tower as
# the model, and exit with 1 exactly when there's any. No beam may miss, and every parked one has to
# be clear.
expect_day() {
  dist/tower_model "$@" > dist/model.txt
  expected=0
  if grep -q starts dist/model.txt; then expected=1; fi

  code=0
  dist/demo --straight "$@" > dist/day.txt || code=$?
  test "$code" = "$expected" || fail "For $*, the demo exited with $code and not $expected."
  tower_report | diff dist/model.txt - || fail "For $*, the demo and the model disagree."
  test "$(worst_misses | grep -c '^[0-3][.]')" = 4 || fail "For $*, a beam missed."
  test "$(not_clear | grep -cx 0)" = 4 || fail "For $*, a parked beam wasn't clear."
}

expect_usage() {
  code=0
  dist/demo "$@" > /dev/null 2> dist/usage.txt || code=$?
  test "$code" = 2 || fail "For $*, the demo exited with $code and not 2."
  grep -q "2020 to 2099" dist/usage.txt || fail "For $*, the demo didn't print its usage."
}

# Expects a report that matches this pattern, once its lines are joined.
expect_report() {
  tower_report | tr '\n' ' ' | grep -Eqx "$1 " || fail "The demo reported: $(tower_report)"
}

# The southwest mirror's azimuth motor can't keep up as it passes near facing straight up.
expect_day 38.24 -117.36 2027-10-17
expect_report "22:0[78]:.. mirror 2 starts 22:1[67]:.. mirror 2 stops \
mirror 0 for 0 s mirror 1 for 0 s mirror 2 for 533 s mirror 3 for 0 s"

# The east mirror's beam crosses the tower as it turns from its parking pose.
expect_day 38.24 -117.36 2027-03-20
expect_report "14:12:.. mirror 1 starts 14:12:.. mirror 1 stops \
mirror 0 for 0 s mirror 1 for 1[3-7] s mirror 2 for 0 s mirror 3 for 0 s"

for date in 2027-03-20 2027-06-21 2027-09-23 2027-12-21; do
  for latitude in 38.24 0 -22.77 -90; do expect_day "$latitude" -69.48 "$date"; done
done

# Days that are scattered over the globe and the century, with both outcomes among them.
lit_days=0
for n in $(seq 40); do
  date=$(printf %d-%02d-%02d $((2021 + n * 29 % 78)) $((1 + n * 5 % 12)) $((1 + n * 11 % 28)))
  expect_day $((n * 67 % 181 - 90)) $((n * 139 % 361 - 180)) "$date"
  lit_days=$((lit_days + code))
done
test "$lit_days" -ge 5 && test "$lit_days" -le 35 || fail "$lit_days of 40 days lit the tower."

# In every time zone, a day runs exactly when all of it is within 2020 to 2099. At the South Pole,
# those days begin and end with the sun up.
for zone in $(seq -12 12); do
  place="-90 $((zone * 15))"
  for date in 1999-12-31 2000-01-01 2019-12-31 2100-01-01; do expect_usage $place "$date"; done
  if [ "$zone" -le 0 ]; then expect_day $place 2020-01-01; else expect_usage $place 2020-01-01; fi
  if [ "$zone" -ge 0 ]; then expect_day $place 2099-12-31; else expect_usage $place 2099-12-31; fi
done

expect_day 0 0 2020-01-01
expect_day 0 0 2099-12-31

# One bad answer in a day is enough, from any mirror. The receiver's radius is 4 m.
expect_exit() {
  for option in --straight ""; do
    code=0
    FAULT=$2 dist/faulty_demo $option 38.24 -117.36 2027-06-21 > dist/day.txt || code=$?
    test "$code" = "$1" || fail "With the fault '$2', the demo $option exited with $code."
    test "$(on_tower | grep -cx 0)" = 4 || fail "The fault '$2' lit the tower."
  done
}

for mirror in 0 1 2 3; do
  expect_exit 0 "$mirror 3.5"
  expect_exit 1 "$mirror 4.5"
  expect_exit 1 "$mirror unclear"
done

test "$(not_clear | paste -sd ' ' -)" = "0 0 0 5" || fail "A tick on target wasn't counted."

# The demo judges the tower for itself, whatever steering says.
code=0
FAULT="2 blind" dist/faulty_demo 38.24 -117.36 2027-10-17 > dist/day.txt || code=$?
test "$code" = 1 && grep -q "TOWER LIT" dist/day.txt || fail "The demo trusted a blind library."
test "$(not_clear | grep -cx 0)" = 4 || fail "The blind library didn't call every step clear."

for arguments in "--straight 1" "--straight --straight" "0 0 2027-01-01 --straight"; do
  expect_usage $arguments
done

for arguments in "1" "91 0 2027-01-01" "0 nan 2027-01-01" "0 0 2027-02-30" "0 0 1999-12-31" \
  "0 90 2000-01-01" "0 -90 2099-12-31" "0 0 2019-12-31" "0 15 2020-01-01"; do
  expect_usage $arguments
done
