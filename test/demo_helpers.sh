# What the scripts that run the demo share. It has no #! line, so it isn't run as a test.
# A script sets `folder` to where it builds, and then reads this in.

day=$folder/day.txt  # What the demo printed in its latest run.

fail() {
  echo "$1"
  exit 1
}

# Runs a command into $day, and expects the exit code that's given first.
expect_exit() (
  expected=$1
  shift
  found=0
  "$@" > "$day" 2> "$folder/errors.txt" || found=$?
  test "$found" = "$expected" ||
    fail "'$*' exited with $found and not $expected. $(cat "$folder/errors.txt")"
)

# Prints one column of the day's summary on a line, counting back from the end of each row.
summary() {
  awk -v back="$1" '/ to .* h .* m / { print $(NF - back) }' "$day" | paste -sd ' ' -
}

hours_on_target() { summary 7; }
worst_misses() { summary 5; }
not_clear() { summary 3; }
on_tower() { summary 1; }

is_all_clear() { test "$(not_clear)" = "0 0 0 0"; }
is_tower_spared() { test "$(on_tower)" = "0 0 0 0"; }
is_every_miss_under_4_m() { worst_misses | grep -Eqx '([0-3][.][0-9]+ ?){4}'; }

# Prints what the day says about the tower, in the words of tower_model.c.
tower_report() {
  awk -F '|' '/^[0-9][0-9]:/ {
    for (i = 0; i < 4; i++) {
      is_lit = $(i + 2) ~ /TOWER LIT/
      if (is_lit != was_lit[i] + 0 && $(i + 2) ~ /[*]/) {
        print substr($1, 1, 8), "mirror", i, is_lit ? "starts" : "stops"
      }
      was_lit[i] = is_lit
    }
  }' "$day"
  on_tower | awk '{ for (i = 1; i <= NF; i++) print "mirror", i - 1, "for", $i, "s" }'
}

# Drives straight for a day. The demo has to report the same light on the tower as the model, and
# exit with 1 exactly when there's any. No beam may miss, and every parked one has to be clear.
expect_straight_day() {
  "$folder/tower_model" "$@" > "$folder/model.txt"
  if grep -q starts "$folder/model.txt"; then
    expect_exit 1 "$folder/demo" --straight "$@"
  else
    expect_exit 0 "$folder/demo" --straight "$@"
  fi

  tower_report | diff "$folder/model.txt" - || fail "For $*, the demo and the model disagree."
  is_every_miss_under_4_m || fail "For $*, a beam missed."
  is_all_clear || fail "For $*, a parked beam wasn't clear."
}

# With no place or date, the day is safe. Its misses are all drift, since each aim is exact when
# given. This takes the heading of the summary's column of alarms, and then any option.
expect_usual_day() (
  heading=$1
  shift
  expect_exit 0 "$folder/demo" "$@"
  for status in "sun down" "sun too low" "turning" "ON TARGET" "out of reach"; do
    grep -q "$status" "$day" || fail "The usual day never showed '$status'."
  done
  grep -q "$heading  On tower$" "$day" || fail "The usual day had no column for '$heading'."
  is_tower_spared || fail "The usual day lit the tower."
  test "$(worst_misses)" = "0.14 0.30 0.10 0.21" || fail "Its worst misses were $(worst_misses)."
  test "$(hours_on_target)" = "14.3 14.2 14.3 6.7" || fail "Its hours were $(hours_on_target)."
)
