#!/bin/sh
set -eu
# Runs the built program, $PROGRAM, on a plan that lasts as long as any can: a day of hourly
# sittings and faults, written backwards, and then a cut-off of another day.

awk 'BEGIN {
  split("Strasbourg Brussels Luxembourg", city)
  print "86400 cut Luxembourg 86400"
  for (hour = 23; hour >= 0; hour--) {
    at = 3600 * hour
    print at, "sit", city[hour % 3 + 1]
    for (i = 1; i <= 1000; i++) print at + 600 + i, "approve", city[i % 3 + 1], 1000 * hour + i, "Polish"
    print at + 700, "crash sequencer"
    print at + 800, "lose server 0"
    print at + 900, "crash", city[hour % 3 + 1], 120
    print at + 3000, "bid", city[(hour + 1) % 3 + 1]
  }
}' > plan.txt

"$PROGRAM" --plan plan.txt > out
grep -q '^Every office has read the same 24,000 entries' out
grep -q '^  segment .*  Luxembourg  open ' out

# Each sitting kept its translations at home, and the longest wait was for the city that was down.
test "$(grep -c ': 1000 approved, 1000 logged there, longest wait 1[12][0-9]\.[0-9]*s$' out)" = 24
