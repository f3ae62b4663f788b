#!/bin/sh
# Builds the library as firmware would use it, and runs the C caller's tests and its demo.
set -eu

stet build --lib c --freestanding heliostat.stet -o dist/c
cc -O2 -ffreestanding -c dist/c/heliostat_rt.c -o dist/heliostat_rt.o

link() {
  cc -O2 -Wall -Wextra -Werror -Idist/c "hosts/c/$1.c" hosts/c/controller.c \
    dist/heliostat_rt.o dist/c/libheliostat.a -lm -o "dist/$1"
}

link tests
dist/tests

link demo
dist/demo > dist/day.txt
for status in "sun down" "sun too low" "turning" "ON TARGET" "out of reach"; do
  grep -q "$status" dist/day.txt
done

# The southwest mirror's azimuth motor can't keep up as it passes near facing straight up.
code=0
dist/demo 38.24 -117.36 2027-10-17 > dist/day.txt || code=$?
test "$code" = 1 || { echo "On a day that lights the tower, the demo exited with $code."; exit 1; }

# The demo fails if a beam misses, or a parked one isn't clear.
for date in 2027-03-20 2027-06-21 2027-09-23 2027-12-21; do
  for latitude in 38.24 0 -22.77 -90; do
    dist/demo "$latitude" -69.48 "$date" > /dev/null
  done
done

# In every time zone, a day runs exactly when all of it is within 2020 to 2099. At the South Pole,
# those days begin and end with the sun up.
expect_day() {
  code=0
  dist/demo -90 "$(($2 * 15))" "$3" > /dev/null 2>&1 || code=$?
  test "$code" = "$1" || { echo "On $3 in zone $2, the demo exited with $code."; exit 1; }
}

for zone in $(seq -12 12); do
  expect_day 2 "$zone" 1999-12-31
  expect_day 2 "$zone" 2000-01-01
  expect_day 2 "$zone" 2019-12-31
  expect_day "$((zone <= 0 ? 0 : 2))" "$zone" 2020-01-01
  expect_day "$((zone >= 0 ? 0 : 2))" "$zone" 2099-12-31
  expect_day 2 "$zone" 2100-01-01
done

dist/demo 0 0 2020-01-01 > /dev/null
dist/demo 0 0 2099-12-31 > /dev/null

# One bad answer in a day is enough, from any mirror. The receiver's radius is 4 m.
cc -O2 -Wall -Wextra -Werror -Idist/c hosts/c/demo.c hosts/c/faults.c \
  dist/heliostat_rt.o dist/c/libheliostat.a -lm -o dist/faulty_demo

expect_exit() {
  code=0
  FAULT=$2 dist/faulty_demo 38.24 -117.36 2027-12-21 > /dev/null || code=$?
  test "$code" = "$1" || { echo "With the fault '$2', the demo exited with $code."; exit 1; }
}

for mirror in 0 1 2 3; do
  expect_exit 0 "$mirror 3.5"
  expect_exit 1 "$mirror 4.5"
  expect_exit 1 "$mirror unclear"
done

for arguments in "1" "91 0 2027-01-01" "0 nan 2027-01-01" "0 0 2027-02-30" "0 0 1999-12-31" \
  "0 90 2000-01-01" "0 -90 2099-12-31" "0 0 2019-12-31" "0 15 2020-01-01"; do
  code=0
  dist/demo $arguments 2> dist/usage.txt || code=$?
  test "$code" = 2
  grep -q "2020 to 2099" dist/usage.txt
done
