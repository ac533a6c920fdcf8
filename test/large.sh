#!/bin/sh
# Runs the built program, $PROGRAM, on input that's far larger and deeper than designers write.
set -eu

expect_last_line() {
  actual=$(tail -n 1 out)
  [ "$actual" = "$1" ] || { echo "expected '$1', but got '$actual'"; exit 1; }
}

# Writes a timeline in which `go` succeeds in each of $1 steps.
write_timeline() {
  awk -v n="$1" 'BEGIN { for (i = 0; i < n; i++) print "step go succeeds" }' > timeline
}

# Each tree uses the next one twice, which gives 131,072 uses of the last.
awk 'BEGIN {
  print "action go  tree t17 { do go }"
  for (i = 0; i < 17; i++) printf "tree t%d { use t%d  use t%d }\n", i, i + 1, i + 1
}' > doubling.bt
write_timeline 131072
"$PROGRAM" run doubling.bt -t timeline --summary > out
expect_last_line 'Unvisited: 0 of 393,215 lines'

# One long sequence, which the timeline gets halfway through.
awk 'BEGIN { print "action go  tree t {"; for (i = 0; i < 200000; i++) print "do go"; print "}" }' > long.bt
write_timeline 100000
"$PROGRAM" run long.bt -t timeline --summary > out
expect_last_line 'Unvisited: 100,000 of 200,001 lines'

# A chain of trees that each use the next.
awk 'BEGIN {
  print "action go  tree t3000 { do go }"
  for (i = 0; i < 3000; i++) printf "tree t%d { use t%d }\n", i, i + 1
}' > chain.bt
write_timeline 1000
"$PROGRAM" run chain.bt -t timeline --summary > out
expect_last_line 'Unvisited: 0 of 3,002 lines'

# Blocks that are nested too deeply for a recursive parser.
awk 'BEGIN {
  print "tree t {"
  for (i = 0; i < 200000; i++) print "sequence {"
  for (i = 0; i <= 200000; i++) print "}"
}' > deep.bt
"$PROGRAM" check deep.bt > out
expect_last_line 'No mistakes in 1 tree, 0 actions and 0 facts.'

# A generated file that's all on one line.
tr '\n' ' ' < long.bt > one_line.bt
"$PROGRAM" check one_line.bt > out
expect_last_line 'No mistakes in 1 tree, 1 action and 0 facts.'

# The deepest condition that's accepted, which is then filled in, printed and tried.
awk 'BEGIN {
  print "fact on  action go  tree t { wait until"
  for (i = 0; i < 999; i++) print "(on and"
  print "on"
  for (i = 0; i < 999; i++) print "or on)"
  print "do go }"
}' > condition.bt
echo 'step  step on is true' > timeline
"$PROGRAM" run condition.bt -t timeline --summary > out
expect_last_line 'Unvisited: 0 of 3 lines'

# 131,072 choices in a row, each with a branch that fails and whose condition is never false.
sed 's/t17 { do go }/t17 { interruptible choice { when not on { do miss } otherwise { } } }/' \
  doubling.bt > failing.bt
echo 'fact on  action miss' >> failing.bt
awk 'BEGIN { for (i = 0; i <= 131072; i++) print "step miss fails" }' > timeline
"$PROGRAM" run failing.bt -t timeline --summary > out
expect_last_line 'Unvisited: 0 of 786,431 lines'

# The largest tree that's allowed. `d1` has 10 lines, and each of the others has ten times as many.
awk 'BEGIN {
  print "action go"
  statement = "do go"
  for (power = 1; power <= 6; power++) {
    for (i = 0; i < 9; i++) body = statement " " body
    printf "tree d%d { %s}\n", power, body
    statement = "use d" power
  }
}' > largest.bt
"$PROGRAM" check largest.bt > out
expect_last_line 'No mistakes in 6 trees, 1 action and 0 facts.'
"$PROGRAM" show largest.bt | awk 'END { print NR }' > out
expect_last_line 1000000
write_timeline 1
"$PROGRAM" run largest.bt -t timeline --summary > out
expect_last_line 'Unvisited: 999,993 of 1,000,000 lines'

# The longest `within`, which is due in the last step.
echo 'fact on  action go  tree t { within 1000000 steps { wait until on } }' > patient.bt
write_timeline 1000001
"$PROGRAM" run patient.bt -t timeline --summary | grep within > out
expect_last_line '  patient.bt:1    within 1000000 steps  1-1000001 timed out'

# 131,072 uses of a `within` in a row, each of which times out.
sed 's/t17 { do go }/t17 { choice { within 1 step { only while not on { do miss } } otherwise { } } }/' \
  doubling.bt > hurried.bt
echo 'fact on  action miss' >> hurried.bt
write_timeline 131073
"$PROGRAM" run hurried.bt -t timeline --summary | grep -c 'timed out$' > out
expect_last_line 131072

# A few steps from the middle of a long timeline, in which a line runs 500,000 times.
echo 'action go  tree t { do go }' > busy.bt
write_timeline 1000000
"$PROGRAM" run busy.bt -t timeline --steps 500000-500001 > printed
grep -c '^Step ' printed > out
expect_last_line 2
grep 'do go' printed > out
expect_last_line '  busy.bt:1    do go  499999-500000 succeeded, 500001-500002 succeeded'
