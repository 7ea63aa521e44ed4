# Helps the scripts here compare the times of two runs. It counts processor time, so that a busy
# machine doesn't fail them. Each function passes its arguments to $PROGRAM, and saves what it
# prints in `out`.

run_baseline() {
  ("$PROGRAM" --loss 0 "$@" > out; times > used)
  allowed=$(awk -F '[ms ]' 'NR == 2 { print int(3 * (60 * ($1 + $4) + $2 + $5)) + 1 }' used)
}

run_about_as_fast() {
  (ulimit -t "$allowed"; exec "$PROGRAM" --loss 0 "$@" > out) && return
  echo "$*: failed, or took over ${allowed}s, which is three times its baseline" >&2
  exit 1
}
