#!/bin/sh
# Runs the built program, $PROGRAM, on 100,000 arguments of a kind that has 100,000 values.
set -eu

# In seconds of CPU time, for each process. A run needs about one, unless it goes through the kind.
ulimit -t 10

awk 'BEGIN { printf "kind K = v0"; for (i = 1; i < 100000; i++) printf " | v%d", i }' > kind.bt
echo ' fact f(k: K)  action go(k: K)  tree shared(k: K) { }  tree t { wait until f(v0) }' >> kind.bt

repeat() { awk -v line="$1" 'BEGIN { for (i = 0; i < 100000; i++) print line }'; }

# Repeats the statement $2 in a tree and the entry $3 in a timeline, and expects the exit code $1.
run_repeated() {
  { echo 'tree long(k: K) {'; repeat "$2"; echo '}'; } > long.bt
  repeat "step $3" > timeline
  code=0
  "$PROGRAM" run kind.bt long.bt -t timeline --summary > out 2>&1 || code=$?
  [ "$code" = "$1" ] || { echo "$2$3: expected exit code $1, but got $code"; exit 1; }
}

expect_lines() {
  actual=$(grep -c "$2" out || true)
  [ "$actual" = "$1" ] || { echo "expected $1 lines like '$2', but got $actual"; exit 1; }
}

is_accepted() {
  run_repeated 0 "$@"
  expect_lines 1 '^Unvisited: 0 of 2 lines$'
}

is_refused() {
  run_repeated 1 "$@"
  expect_lines 100000 ' v48, v49 and 99,950 more$'
}

# Makes the check $2 with the value $1 in each sort of call.
everywhere() {
  for statement in "do go($1)" "use shared($1)" "wait until f($1)"; do "$2" "$statement" ''; done
  for entry in "f($1) is true" "go($1) fails"; do "$2" '' "$entry"; done
}

everywhere v0 is_accepted
everywhere v99999 is_accepted
everywhere w99999 is_refused
is_accepted 'do go(k)' ''
