#!/bin/sh
# Steers a few hundred of the drawn days that are likeliest to go wrong. slow/days.sh runs more.
set -eu

hosts/c/build.sh dist/days days

dist/days/days overhead 200 &
overhead=$!

code=0
dist/days/days mixed 200 || code=1
wait "$overhead" || code=1
exit "$code"
