#!/bin/sh
set -eu
# Runs the built program, $PROGRAM, on a long and troubled log, and checks what it prints.

"$PROGRAM" --translations 50000 --moves 1000 --crashes 2000 --partitions 500 --servers 5 \
  --loss 15 > out
grep -q '^Every office has read the same 50,000 entries' out

# The positions count up from 0, and no translation has two of them.
awk '$5 == "document" { if ($1 != count++ || seen[$6, $8]++) bad = 1 }
  END { exit bad || count != 50000 }' out
