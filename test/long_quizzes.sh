#!/bin/sh
# Runs long quizzes with a great many different scores. Each has to be added up in time. The checksums
# are of the reports that come from adding up every pair of scores in turn.
set -eu

failed=0

# It takes the name of the case, a line of the report, its checksum and any options. The quiz is in
# the file `quiz`.
expect_report() {
  name=$1 line=$2 sum=$3
  shift 3
  timeout 30 "$PROGRAM" quiz "$@" > out || echo 'it failed or took too long' > out
  if ! grep -qF -- "$line" out || [ "$(cksum < out)" != "$sum" ]; then
    echo "$name: expected '$line' and $sum, but got: $(head -c 300 out)"
    failed=1
  fi
}

# $1 selections, each with $2 right options and as many wrong ones, and a penalty of $3.
selections() {
  for _ in $(seq "$1"); do
    echo 'selection: Real words'
    echo "right: $(seq -s ' | ' -f 'r%g' "$2")"
    echo "wrong: $(seq -s ' | ' -f 'w%g' "$2")"
    echo "score: 1 per right, $3 off per wrong"
  done
}

# $1 matchings of ten blanks, with $2 points for each.
matchings() {
  for _ in $(seq "$1"); do
    echo 'matching: Ten'
    seq -f '- prompt = w%g' 10
    echo "score: $2 per right"
  done
}

selections 5 100 0.33 > quiz
expect_report '5 selections of 200' 'Suggested pass mark: 186.84 of 500' '4196687913 1435230'

selections 100 15 0.33 > quiz
expect_report '100 selections of 30' 'Suggested pass mark: 536.22 of 1500' '2889205135 4554110'

{
  matchings 20 1
  selections 1 90 0.33
  selections 1 100 0.17
  selections 1 110 0.67
  selections 2 120 0.29
} > quiz
expect_report 'small exercises, then unlike ones' 'Suggested pass mark: 216.84 of 740' '2378605390 2262911'

selections 10 49 0.33 > quiz
expect_report 'with 99 habits' 'Safe pass mark: 328.95 of 490' '1616564819 1410865' --habits

# These have few scores for their range, so there's no room to keep a count for every step.
{ selections 5 100 0.33; matchings 1 100000; } > quiz
expect_report 'one exercise worth far more' 'Suggested pass mark: 300167.26 of 1000500' '2798822315 16064958'

for _ in $(seq 30); do matchings 1 1; matchings 1 999.99; done > quiz
expect_report 'unlike amounts' 'Suggested pass mark: 39034.62 of 300297' '900175330 2892165'

exit "$failed"
