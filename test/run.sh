#!/bin/sh
# Tests the output and exit codes of the built program, on small quizzes.
. "$(dirname "$0")/helpers.sh"

printf 'matching: Animals\n- dog = perro\n- cat = gato\n- cow = vaca\n' > quiz
run 'a file' quiz
expect_text 'No pass mark meets your limit of 5%.'

run 'standard input' --limit '1 in 6' < quiz
expect_text 'Suggested pass mark: 2 of 3'

# A report that's lost mustn't look like a success.
if [ -w /dev/full ]; then
  (output=/dev/full; run 'a full disk' quiz)
  expect_error 3 'the output is incomplete'
fi

echo 'not: vaca' >> quiz
run 'a mistake' quiz
expect_error 1 'line 5: this hint rules out'

run 'a missing file' missing
expect_error 2 'no such file or folder'

run 'help' --help
expect_text usage
