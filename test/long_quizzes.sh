#!/bin/sh
# Runs long quizzes with a great many different scores. Each has to be added up in time. The checksums
# are of the reports that come from adding up every pair of scores in turn.
. "$(dirname "$0")/helpers.sh"

# $1 selections, each with $2 right options and as many wrong ones, and a penalty of $3.
selections() {
  for _ in $(seq "$1"); do
    selection "$2" "$2"
    echo "score: 1 per right, $3 off per wrong"
  done
}

# $1 matchings of ten blanks, with $2 points for each.
matchings() {
  for _ in $(seq "$1"); do
    echo 'matching: Ten'
    seq -f '- prompt = w%g' 10
    echo "score: $2 per right"
  done
}

selections 5 100 0.33 > quiz
run '5 selections of 200' quiz
expect_text 'Suggested pass mark: 186.84 of 500'
expect_checksum '4196687913 1435230'

selections 100 15 0.33 > quiz
run '100 selections of 30' quiz
expect_text 'Suggested pass mark: 536.22 of 1500'
expect_checksum '2889205135 4554110'

{
  matchings 20 1
  selections 1 90 0.33
  selections 1 100 0.17
  selections 1 110 0.67
  selections 2 120 0.29
} > quiz
run 'small exercises, then unlike ones' quiz
expect_text 'Suggested pass mark: 216.84 of 740'
expect_checksum '2378605390 2262911'

selections 10 49 0.33 > quiz
run 'with 99 habits' quiz --habits
expect_text 'Safe pass mark: 328.95 of 490'
expect_checksum '1616564819 1410865'

# These have few scores for their range, so there's no room to keep a count for every step.
{ selections 5 100 0.33; matchings 1 100000; } > quiz
run 'one exercise worth far more' quiz
expect_text 'Suggested pass mark: 300167.26 of 1000500'
expect_checksum '2798822315 16064958'

for _ in $(seq 30); do matchings 1 1; matchings 1 999.99; done > quiz
run 'unlike amounts' quiz
expect_text 'Suggested pass mark: 39034.62 of 300297'
expect_checksum '900175330 2892165'
