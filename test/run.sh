#!/bin/sh
# Tests the output and exit codes of the built program, $PROGRAM. It runs in an empty folder.
set -eu

# Runs a command, saves what it prints in the files out and err, and checks its exit code.
expect_exit() {
  expected_code=$1
  shift
  code=0
  "$@" > out 2> err || code=$?
  if [ "$code" != "$expected_code" ]; then
    echo "$*: expected exit code $expected_code, but got $code: $(cat err)"
    exit 1
  fi
}

expect_text() {
  grep -qF -- "$2" "$1" || { echo "expected '$2' in $1, but got: $(cat "$1")"; exit 1; }
}

printf 'matching: Animals\n- dog = perro\n- cat = gato\n- cow = vaca\n' > quiz
expect_exit 0 "$PROGRAM" quiz
expect_text out 'No pass mark meets your limit of 5%.'

expect_exit 0 "$PROGRAM" --limit '1 in 6' < quiz
expect_text out 'Suggested pass mark: 2 of 3'

# A report that's lost mustn't look like a success.
if [ -w /dev/full ]; then
  expect_exit 3 sh -c '"$PROGRAM" quiz > /dev/full'
  expect_text err 'the output is incomplete'
fi

echo 'not: vaca' >> quiz
expect_exit 1 "$PROGRAM" quiz
expect_text err 'line 5: this hint rules out'

expect_exit 2 "$PROGRAM" missing
expect_text err 'no such file or folder'

expect_exit 0 "$PROGRAM" --help
expect_text out usage
