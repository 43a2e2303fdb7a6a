#!/bin/sh
# Builds the library for C, and runs the example in hosts/c and the tests in test/c. It runs in the
# package's folder.
set -eu

stet build --lib c drafter.stet -o dist/c
compile() { cc -O2 -Wall -Wextra -Werror -iquote dist/c -iquote hosts/c "$@" dist/c/libdrafter.a -pthread; }
compile test/c/test_api.c -o dist/test_api
compile hosts/c/yard.c hosts/c/simulated_hardware.c -o dist/yard
compile hosts/c/yard.c test/c/scripted_hardware.c -o dist/scripted_yard
compile test/c/watched_yard.c hosts/c/simulated_hardware.c -o dist/watched_yard

dist/test_api

dist/scripted_yard 0 1 > dist/scripted_yard.log
diff - dist/scripted_yard.log <<END
ALARM: the stop button was pressed
ALARM: one or more strays are in the sale pen: take every one of them out (1 stray)
ALARM: one or more strays are in the sale pen: take every one of them out (2 strays)
ALARM: one or more strays are in the sale pen: take every one of them out (1 stray)
sale 0, paddock 0, check 0
END

# The simulated yard fails if harm is done, or if the counts don't match its pens.
expect_sold() {
  dist/yard "$1" "$2" > dist/yard.log
  tail -n 1 dist/yard.log | grep "^sale $3,"
  if grep ALARM dist/yard.log; then exit 1; fi
}

expect_sold 0 10 0
expect_sold 50 0 0
expect_sold 600 200 200
# This is more than the whole flock of a large station.
expect_sold 100000 30000 30000

# README.md's example prints just what it shows.
dist/yard 6 2 > dist/yard.log
sed -n '/^```text$/,/^```$/p' README.md | grep -v '^```' | diff - dist/yard.log

# These notice any change in how a single run goes, or a day that weighs first.
test "$(dist/yard 600 200 | cksum)" = "3217383936 37408"
test "$(dist/yard --weigh-first 600 200 | cksum)" = "599555905 82572"

expect_usage() {
  status=0
  dist/yard "$@" > dist/yard.log 2> dist/errors.log || status=$?
  test "$status" = 2
  test ! -s dist/yard.log
  test "$(cat dist/errors.log)" = "usage: yard [--weigh-first] HEAD PLACES"
}

expect_usage
expect_usage 5 -1
expect_usage 5 x
expect_usage --weigh-first 5

# The lists at the end have to agree with the exits above them, and with the roll's tags from 1001.
expect_drafted() {
  dist/yard --weigh-first "$1" "$2" > dist/yard.log
  grep "^sale $3," dist/yard.log
  if grep ALARM dist/yard.log; then exit 1; fi

  awk -v head="$1" '
    $5 == "to" { named[$1] = 1; if ($6 == "sale") sold[$1] = $2 }
    END {
      print "sold:"
      for (tag = 1001; tag <= 1000 + head; tag++) if (tag in sold) printf "%7d %5.1f kg\n", tag, sold[tag]
      print "named by no exit:"
      for (tag = 1001; tag <= 1000 + head; tag++) if (!(tag in named)) printf "%7d\n", tag
    }' dist/yard.log > dist/lists.log
  sed '1,/^sale /d; /^total /d' dist/yard.log | diff dist/lists.log -

  # Each printed weight, and the total, is rounded by up to 50 g.
  awk '
    NF == 3 && $3 == "kg" { gap += $1 == "total" ? -$2 : $2; slack += 0.05 }
    END { exit !(slack > 0 && -slack <= gap && gap <= slack) }' dist/yard.log
}

expect_drafted 0 10 0
expect_drafted 50 0 0
expect_drafted 24 6 6
expect_drafted 600 200 200
expect_drafted 100000 30000 30000

# The yard makes each pass of the check pen that's of use, and no other. No lamb is missing, and at
# these sizes none is unlucky in every pass. The larger truck is never filled.
for head in $(seq 1 700); do
  for places in $((head / 3)) "$head"; do
    dist/watched_yard --weigh-first "$head" "$places" || printf '\nFAILED: %s %s\n' "$head" "$places"
  done
done | if grep -e FAILED -e "gave up"; then exit 1; fi

# Lamb 1002 is the second heaviest for sale, and twice pushes in with another.
expect_drafted 19 6 6
if grep "gave up" dist/yard.log; then exit 1; fi
grep "^ *1002 .* to sale" dist/yard.log

# It's sold if its tag is read by the third pass, and otherwise another lamb gets its place.
READ_FROM_PASS=3 dist/watched_yard --weigh-first 19 6 > dist/yard.log
if grep "gave up" dist/yard.log; then exit 1; fi
grep "^ *1002 .* to sale" dist/yard.log

READ_FROM_PASS=4 dist/watched_yard --weigh-first 19 6 > dist/yard.log
test "$(grep "gave up" dist/yard.log)" = "gave up on 1002"
grep "^sale 6," dist/yard.log
