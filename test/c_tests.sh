#!/bin/sh
# Runs the tests of the library's C header, and of the controller that calls it.
set -eu

hosts/c/build.sh dist/c_tests tests
dist/c_tests/tests
