#!/bin/sh
# Steers 4,000 drawn days of each kind, for the table in README.md. It takes about 12 minutes.
set -eu

hosts/c/build.sh dist/all_days days

jobs=
for kind in usual overhead mixed; do
  dist/all_days/days "$kind" 4000 &
  jobs="$jobs $!"
done

# A cramped day may have no safe path at all, so those that go wrong are only counted.
dist/all_days/days cramped 4000 | tee dist/all_days/cramped.txt | tail -n 1

code=0
for job in $jobs; do wait "$job" || code=1; done
exit "$code"
