#!/bin/sh
# Tests the output and exit codes of the built program, $PROGRAM. It runs in an empty folder.
set -eu
examples=$(dirname "$0")/../examples

# Runs a command, saves what it prints in the files out and err, and checks its exit code.
expect_exit() {
  expected_code=$1
  shift
  code=0
  "$@" > out 2> err || code=$?
  if [ "$code" != "$expected_code" ]; then
    echo "$*: expected exit code $expected_code, but got $code: $(cat err)"
    exit 1
  fi
}

expect_text() {
  grep -qF -- "$2" "$1" || { echo "expected '$2' in $1, but got: $(cat "$1")"; exit 1; }
}

expect_exit 1 "$PROGRAM" "$examples/workshop.json"
diff "$examples/workshop.txt" out

# Following the advice leaves nothing missed.
sed 's/"Welding", "places": 1/"Welding", "places": 2/' "$examples/workshop.json" > enlarged.json
expect_exit 0 "$PROGRAM" < enlarged.json
expect_text out 'Every requirement is met.'

expect_exit 2 "$PROGRAM" missing
expect_text err 'no such file or folder'

if [ -c /dev/full ]; then
  expect_exit 3 sh -c '"$PROGRAM" enlarged.json > /dev/full'
  expect_text err 'the output is incomplete'
fi
