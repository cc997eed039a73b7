#!/bin/sh
# Tests the output and exit codes of the built program, $PROGRAM. It runs in an empty folder.
set -eu

# Runs the program, saves what it prints in the files out and err, and checks its exit code.
expect_exit() {
  expected_code=$1
  shift
  code=0
  "$PROGRAM" "$@" > out 2> err || code=$?
  if [ "$code" != "$expected_code" ]; then
    echo "$*: expected exit code $expected_code, but got $code: $(cat err)"
    exit 1
  fi
}

expect_text() {
  grep -qF -- "$2" "$1" || { echo "expected '$2' in $1, but got: $(cat "$1")"; exit 1; }
}

printf 'instrument,key,low_hz,high_hz\njublag,ding,280,287\njublag,dong,300,306\n' > in
expect_exit 0 in --beat 7 --max-move 20 --leeway 10
expect_text out 'LOWER   300.00  299.00  -5.78'

expect_exit 1 in --beat 7 --max-move 2 --leeway 10
expect_text out 'its keys may not move far enough'

expect_exit 2 missing --beat 7 --max-move 20 --leeway 10
expect_text err 'no such file or folder'

expect_exit 0 --help
expect_text out usage
