#!/bin/sh
# Builds the library for C, and runs its callers. It runs in the package's folder.
set -eu

stet build --lib c drafter.stet -o dist/c
compile() { cc -O2 -Wall -Wextra -Werror -iquote dist/c "$@" dist/c/libdrafter.a -pthread; }
compile hosts/c/test_api.c -o dist/test_api
compile hosts/c/yard.c hosts/c/simulated_hardware.c -o dist/yard

dist/test_api

# The simulated yard fails if harm is done, or if the counts don't match its pens.
expect_sold() {
  dist/yard "$1" "$2" > dist/yard.log
  tail -n 1 dist/yard.log | grep "^sale $3,"
  if grep ALARM dist/yard.log; then exit 1; fi
}

expect_sold 0 10 0
expect_sold 50 0 0
expect_sold 600 200 200
# This is more than the whole flock of a large station.
expect_sold 100000 30000 30000
