#!/bin/sh
# Tests the output and exit codes of the built program, $PROGRAM. It runs in an empty folder.
set -eu

# Runs a command, saves what it prints in the files out and err, and checks its exit code.
expect_exit() {
  expected_code=$1
  shift
  code=0
  "$@" > out 2> err || code=$?
  if [ "$code" != "$expected_code" ]; then
    echo "$*: expected exit code $expected_code, but got $code: $(cat err)"
    exit 1
  fi
}

expect_text() {
  grep -qF -- "$2" "$1" || { echo "expected '$2' in $1, but got: $(cat "$1")"; exit 1; }
}

echo 'action dive  tree slip { do dive }' > slip.bt
expect_exit 0 "$PROGRAM" check slip.bt
expect_text out 'No mistakes in 1 tree'

echo 'tree gully { do dive(left) }' > gully.bt
expect_exit 1 "$PROGRAM" check slip.bt gully.bt
expect_text err 'gully.bt:1:17: `dive` takes 0 arguments'

expect_exit 2 "$PROGRAM" check missing
expect_text err 'no such file or folder'

expect_exit 0 "$PROGRAM" --help
expect_text out usage

without_stdout() { "$@" >&-; }

echo step > timeline
for command in check show 'run -t timeline'; do
  expect_exit 2 without_stdout "$PROGRAM" $command slip.bt
  expect_text err 'fielder: "standard output": '
done
