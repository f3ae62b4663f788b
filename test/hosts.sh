#!/bin/sh
# Builds the library as firmware would use it, and runs the C caller's tests.
set -eu

stet build --lib c --freestanding heliostat.stet -o dist/c
cc -O2 -ffreestanding -c dist/c/heliostat_rt.c -o dist/heliostat_rt.o

link() {
  cc -O2 -Wall -Wextra -Werror -Idist/c "hosts/c/$1.c" hosts/c/controller.c \
    dist/heliostat_rt.o dist/c/libheliostat.a -lm -o "dist/$1"
}

link tests
dist/tests
