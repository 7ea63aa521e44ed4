#!/bin/sh
set -eu
# A city with nothing to submit catches up on a long log without slowing the run much.
. "$(dirname "$0")/timing.sh"

awk 'BEGIN {
  for (at = 0; at < 43200; at++) {
    print at, "sit", at % 2 ? "Strasbourg" : "Brussels"
    for (i = 1; i <= 10; i++) print at, "approve Brussels", 10 * at + i, "French"
  }
}' > plan.txt
run_baseline --plan plan.txt

echo '0.2 cut Luxembourg 86400' >> plan.txt
run_about_as_fast --plan plan.txt
grep -q '^Every office has read the same 432,000 entries in 43,201 segments' out
