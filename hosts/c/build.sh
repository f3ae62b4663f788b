#!/bin/sh
# Builds the library as firmware would, and links some of this folder's programs with it.
#
# Usage, from the project's top: hosts/c/build.sh FOLDER PROGRAM...
# The tests' scripts may run side by side, so each has to build into a folder of its own.
set -eu

# Prints the files in this folder that a program is made of.
sources() {
  case $1 in
    demo | tests) echo "$1.c beam.c controller.c straight.c" ;;
    faulty_demo) echo "demo.c beam.c faults.c" ;;
    *) echo "$1.c" ;;
  esac
}

folder=$1
shift

stet build --lib c --freestanding heliostat.stet -o "$folder"
compile="cc -O2 -Wall -Wextra -Werror -I$folder"
$compile -ffreestanding -c "$folder/heliostat_rt.c" -o "$folder/heliostat_rt.o"

for program in "$@"; do
  $compile $(printf 'hosts/c/%s ' $(sources "$program")) "$folder/heliostat_rt.o" \
    "$folder/libheliostat.a" -lm -o "$folder/$program"
done
