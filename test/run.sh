#!/bin/sh
set -eu
# Runs the built program, $PROGRAM, on a long and troubled log, and checks what it prints.

"$PROGRAM" --translations 50000 --moves 1000 --crashes 2000 --partitions 500 --servers 5 \
  --loss 15 > out
grep -q '^Every office has read the same 50,000 entries' out

# The positions count up from 0, and no translation has two of them.
awk '$5 == "document" { if ($1 != count++ || seen[$6, $8]++) bad = 1 }
  END { exit bad || count != 50000 }' out

# The chain has no gaps or overlaps, each segment has the length and the successor that the events
# gave it, and each entry is listed under the segment that covers its position.
awk '
  BEGIN { home[0] = "Strasbourg" }
  $4 == "ends" { gsub(",", "", $6); size[$3] = $6; home[$3 + 1] = $NF; links++ }
  $1 == "segment" {
    first[$2] = end
    if ($5 != "empty") {
      bounds = split($6, range, "-")
      if (range[1] != end) bad = 1
      end = range[bounds] + 1
    }
    after[$2] = end
    if ($2 != segments++ || $3 != home[$2] || $4 != ($2 < links ? "sealed" : "open")) bad = 1
    if ($4 == "sealed" && end - first[$2] != size[$2] + 0) bad = 1
  }
  $5 == "document" && ($1 < first[$3] || $1 >= after[$3] || $4 != home[$3]) { bad = 1 }
  END { exit bad || end != 50000 || segments != links + 1 || links < 1000 }' out

# Two offices fall so far behind that following the links takes them over a simulated minute.
"$PROGRAM" --seed 3 --translations 0 --moves 200000 --servers 2 --loss 87 > out
grep -q '^Every office has read the same 0 entries' out
