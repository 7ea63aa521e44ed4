# Helps the speed scripts compare the times of two runs. It counts processor time, so that a busy
# machine doesn't fail them.

# These two pass their arguments to $PROGRAM, and save what it prints in `out`.
run_baseline() {
  ("$PROGRAM" --loss 0 "$@" > out; times > used)
  allowed=$(awk -F '[ms ]' 'NR == 2 { print int(3 * (60 * ($1 + $4) + $2 + $5)) + 1 }' used)
}

run_about_as_fast() {
  (ulimit -t "$allowed"; exec "$PROGRAM" --loss 0 "$@" > out) && return
  echo "$*: failed, or took over ${allowed}s, which is three times its baseline" >&2
  exit 1
}

# try_catch_up SECONDS TOTALS FAULTS BEHIND EVEN ODD
# EVEN and ODD pass the log between them for SECONDS, with ten approvals a second. Each of FAULTS
# in turn keeps BEHIND away for a day, and then it catches up. TOTALS is what every office must read.
try_catch_up() {
  seconds=$1 totals=$2 faults=$3 behind=$4
  awk -v seconds="$seconds" -v even="$5" -v odd="$6" 'BEGIN {
    for (at = 0; at < seconds; at++) {
      print at, "sit", at % 2 ? odd : even
      for (i = 1; i <= 10; i++) print at, "approve", even, 10 * at + i, "French"
    }
  }' > plan.txt
  run_baseline --plan plan.txt

  for fault in $faults; do
    echo "0.2 $fault $behind 86400" | tee fault.txt
    cat plan.txt >> fault.txt
    run_about_as_fast --plan fault.txt
    grep -q "^Every office has read the same $totals" out
  done
}
