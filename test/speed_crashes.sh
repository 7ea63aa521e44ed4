#!/bin/sh
set -eu
# Crashes of a city that's far behind don't slow a run much.
. "$(dirname "$0")/speed_helpers.sh"

awk 'BEGIN {
  print "0 cut Brussels 86400"
  for (i = 1; i < 86400; i++) printf "%.1f sit %s\n", i / 2, i % 2 ? "Luxembourg" : "Strasbourg"
}' > plan.txt
run_baseline --plan plan.txt

awk '{ print } $2 == "sit" { print $1, "crash Brussels 0.1" }' plan.txt > crashes.txt
run_about_as_fast --plan crashes.txt
test "$(grep -c "Brussels's mover crashes" out)" = 86399
grep -q '^Every office has read the same 0 entries in 86,400 segments' out

run_about_as_fast --plan plan.txt --crashes 100000
