#!/bin/sh
# Runs the demo on every day of 2027 at two sites, which takes a few minutes. Each day has to exit
# with 0, and no mirror may have over 15 minutes less on target than with --straight.
set -eu

hosts/c/build.sh dist/year demo

# Prints each mirror's seconds on target. The summary rounds them, so they come from the table,
# which has a row for each change. At these sites, a day begins and ends with the sun down.
seconds_on_target() {
  awk -F '|' '/^[0-9][0-9]:/ {
    split($1, clock, /[: ]/)
    now = clock[1] * 3600 + clock[2] * 60 + clock[3]
    for (i = 2; i <= 5; i++) {
      if (is_on[i]) total[i] += (now - before + 86400) % 86400
      is_on[i] = $i ~ /ON TARGET/
    }
    before = now
  }
  END { for (i = 2; i <= 5; i++) print total[i] + 0 }'
}

run_year() {
  files=dist/year/$1
  worst=0
  for day in $(seq 0 364); do
    date=$(date -u -d "2027-01-01 + $day days" +%F)
    dist/year/demo "$@" "$date" > "$files.txt" || { echo "The demo failed for $* $date."; exit 1; }
    seconds_on_target < "$files.txt" > "$files.steered"
    loss=$(dist/year/demo --straight "$@" "$date" | seconds_on_target | paste - "$files.steered" |
      awk '$1 - $2 > most { most = $1 - $2 } END { print most + 0 }')
    test "$loss" -le 900 || { echo "A mirror lost $loss s for $* $date."; exit 1; }
    if [ "$loss" -gt "$worst" ]; then worst=$loss; fi
  done
  echo "At $*, every day passed, and no mirror lost over $worst s."
}

run_year 38.24 -117.36 &
nevada=$!
run_year -22.77 -69.48 &
atacama=$!

code=0
wait "$nevada" || code=1
wait "$atacama" || code=1
exit "$code"
