#!/bin/sh
# Runs the built program, $PROGRAM, on 100,000 arguments of a kind that has 100,000 values.
set -eu

# In seconds of CPU time, for each process. A run needs less than one, unless it searches the kind.
ulimit -t 10

expect_last_line() {
  actual=$(tail -n 1 out)
  [ "$actual" = "$1" ] || { echo "expected '$1', but got '$actual'"; exit 1; }
}

awk 'BEGIN { printf "kind K = v0"; for (i = 1; i < 100000; i++) printf " | v%d", i }' > kind.bt
echo ' fact f(k: K)  tree t { wait until f(v0) }' >> kind.bt

awk 'BEGIN { for (i = 0; i < 100000; i++) print "step f(v99999) is true" }' > timeline
"$PROGRAM" run kind.bt -t timeline --summary > out
expect_last_line 'Unvisited: 0 of 2 lines'
