#!/bin/sh
# Checks that the demo notices when hosts/c/faults.c spoils one of the library's answers.
set -eu

folder=dist/spoiled_answers
hosts/c/build.sh "$folder" faulty_demo
. test/demo_helpers.sh

# Expects an exit code with a fault, first driving straight and then steering.
expect_exit_with_fault() {
  for option in --straight ""; do
    expect_exit "$1" env FAULT="$2" "$folder/faulty_demo" $option 38.24 -117.36 2027-06-21
    is_tower_spared || fail "The fault '$2' lit the tower."
  done
}

# One bad answer in a day is enough, from any mirror. The receiver's radius is 4 m.
for mirror in 0 1 2 3; do
  expect_exit_with_fault 0 "$mirror 3.5"
  expect_exit_with_fault 1 "$mirror 4.5"
  expect_exit_with_fault 1 "$mirror unclear"
done

# The latest run steered, with one unclear tick for the last mirror.
test "$(not_clear)" = "0 0 0 5" || fail "A tick on target wasn't counted."

# The demo judges the tower for itself, whatever steering says.
expect_exit 1 env FAULT="2 blind" "$folder/faulty_demo" 38.24 -117.36 2027-10-17
grep -q "TOWER LIT" "$day" || fail "The demo trusted a blind library."
is_all_clear || fail "The blind library didn't call every step clear."
