#!/bin/sh
# Tests the output and exit codes of the built program, $PROGRAM. It runs in an empty folder.
set -eu

# Runs a command, saves what it prints in the files out and err, and checks its exit code.
expect_exit() {
  expected_code=$1
  shift
  code=0
  "$@" > out 2> err || code=$?
  if [ "$code" != "$expected_code" ]; then
    echo "$*: expected exit code $expected_code, but got $code: $(cat err)"
    exit 1
  fi
}

expect_text() {
  grep -qF -- "$2" "$1" || { echo "expected '$2' in $1, but got: $(cat "$1")"; exit 1; }
}

echo 'declare function wait(seconds: number): void;' > script
echo 'void Wait(int seconds);' > engine
echo 'number -> int 1' > table
expect_exit 0 "$PROGRAM" script engine table
expect_text out 'engine:1  Wait(int)  wait'

echo 'number -> int 1 lossy 0.5' > table
expect_exit 1 "$PROGRAM" script engine table
expect_text out 'example: wait(0.5)'

expect_exit 2 "$PROGRAM" script missing table
expect_text err 'no such file or folder'

if [ -w /dev/full ]; then
  expect_exit 3 sh -c '"$PROGRAM" script engine table > /dev/full'
  expect_text err 'the output is incomplete'
fi

expect_exit 0 "$PROGRAM" --help
expect_text out usage
