#!/bin/sh
set -eu
# Whichever city falls far behind, and however it does, the run takes about as long as if it had
# kept up.
. "$(dirname "$0")/speed_helpers.sh"

# The first city falls behind, while the other two pass the log between them for an hour.
try_behind() {
  awk -v odd="$2" -v even="$3" 'BEGIN {
    for (i = 1; i <= 14400; i++) {
      printf "%.2f sit %s\n%.2f approve %s %d French\n", i / 4, i % 2 ? odd : even, i / 4, odd, i
    }
  }' > plan.txt
  run_baseline --plan plan.txt

  for faults in "cut $1 0.25" "crash $1 0.25" "cut $1 0.25,crash $1 0.1"; do
    echo "Trying $faults"

    # The faults come with every sitting but the first, which takes the log out of Strasbourg.
    awk -v faults="$faults" 'BEGIN { count = split(faults, fault, ",") }
      { print }
      $2 == "sit" && NR > 1 { for (i = 1; i <= count; i++) print $1, fault[i] }
    ' plan.txt > faults.txt
    run_about_as_fast --plan faults.txt
    grep -q '^Every office has read the same 14,400 entries in 14,401 segments' out
  done
}

try_behind Strasbourg Brussels Luxembourg
try_behind Brussels Luxembourg Strasbourg
try_behind Luxembourg Brussels Strasbourg
