#!/bin/sh
# Runs exercises whose blanks have too many answers to count. Each has to be refused in time.
. "$(dirname "$0")/helpers.sh"

same_answers 30 8 30 | run_within 60 'eight that accept all of 30'
expect_refusal 1

{
  same_answers 30 15 15
  for _ in $(seq 15); do echo "- prompt = $(seq -s ' | ' -f 'w%.0f' 16 30)"; done
} | run_within 60 'two sets of 15'
expect_refusal 1

same_answers 300 300 300 | run_within 60 '300 for 300'
expect_refusal 1

awk 'BEGIN {
  print "word bank: Unrelated"
  for (i = 0; i < 200; i++) printf "- prompt = w%d | w%d | w%d\n", i, (i * 7 + 1) % 200, (i * i + 3) % 200
}' | run_within 60 'three unrelated answers in each of 200'
expect_refusal 1

same_answers 200000 1 200000 | run_within 60 '200,000 answers'
expect_refusal 1

# Each of these answers has a dash after a space, which reading_cost.stet charges for.
{ same_answers 300 300 300 -; echo 'reuse: yes'; } | run_within 60 '300 endings for 300'
expect_refusal 1
