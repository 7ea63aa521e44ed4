#!/bin/sh
set -eu
# Any city that was cut off or down for a whole day catches up without slowing the run much. This
# takes a few minutes. Run it in an empty folder, with the built program's path in PROGRAM.
. "$(dirname "$0")/../test/timing.sh"

# The first city falls behind, while the other two pass the log between them.
try_behind() {
  awk -v even="$2" -v odd="$3" 'BEGIN {
    for (at = 0; at < 86400; at++) {
      print at, "sit", at % 2 ? odd : even
      for (i = 1; i <= 10; i++) print at, "approve", even, 10 * at + i, "French"
    }
  }' > plan.txt
  run_baseline --plan plan.txt

  for fault in cut crash; do
    echo "0.2 $fault $1 86400" | tee fault.txt
    cat plan.txt >> fault.txt
    run_about_as_fast --plan fault.txt
    grep -q '^Every office has read the same 864,000 entries in 86,401 segments' out
  done
}

try_behind Strasbourg Brussels Luxembourg
try_behind Brussels Luxembourg Strasbourg
try_behind Luxembourg Brussels Strasbourg
