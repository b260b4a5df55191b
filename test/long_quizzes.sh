#!/bin/sh
# Runs long quizzes with a great many different scores. Each has to be added up in time. The checksums
# are of the reports that come from adding up every pair of scores in turn.
set -eu

failed=0

# It takes the name of the case, a line of the report, its checksum and any options. The quiz is in
# the file `quiz`.
expect_report() {
  name=$1 line=$2 sum=$3
  shift 3
  timeout 30 "$PROGRAM" quiz "$@" > out || echo 'it failed or took too long' > out
  if ! grep -qF -- "$line" out || [ "$(cksum < out)" != "$sum" ]; then
    echo "$name: expected '$line' and $sum, but got: $(head -c 300 out)"
    failed=1
  fi
}

# $1 selections, each with $2 right options and as many wrong ones, and a penalty of $3.
selections() {
  for _ in $(seq "$1"); do
    echo 'selection: Real words'
    echo "right: $(seq -s ' | ' -f 'r%g' "$2")"
    echo "wrong: $(seq -s ' | ' -f 'w%g' "$2")"
    echo "score: 1 per right, $3 off per wrong"
  done
}

selections 5 100 0.33 > quiz
expect_report '5 selections of 200' 'Suggested pass mark: 186.84 of 500' '4196687913 1435230'

selections 100 15 0.33 > quiz
expect_report '100 selections of 30' 'Suggested pass mark: 536.22 of 1500' '2889205135 4554110'

exit "$failed"
