#!/bin/sh
# Checks that no steering call takes over 20 ms, in the library as firmware would build it.
set -eu

stet build --lib c --freestanding heliostat.stet -o dist/timing
cc -O2 -Wall -Wextra -Werror -Idist/timing hosts/c/timing.c dist/timing/heliostat_rt.c \
  dist/timing/libheliostat.a -lm -o dist/timing/timing
dist/timing/timing
