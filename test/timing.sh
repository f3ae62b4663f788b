#!/bin/sh
# Checks that no steering call takes over 20 ms, in the library as firmware would build it.
set -eu

hosts/c/build.sh dist/timing timing
dist/timing/timing
