#!/bin/sh
# Runs large exercises whose blanks have several answers. Each has to be counted in time.
. "$(dirname "$0")/helpers.sh"

# With no hints, each blank holds each word equally often, which gives these averages.
{
  echo 'matching: Neighbors'
  for i in $(seq 300); do echo "- prompt = w$i | w$((i % 300 + 1))"; done
} | run 'a ring of 300' --habits --exact
expect_text 'Average score by guessing: 2 of 300'

same_answers 20000 1 10000 | run '10,000 answers' --habits --exact
expect_text 'Average score by guessing: 1/2 of 1'

same_answers 30 15 15 | run '15 for 15' --habits --exact
expect_text 'Average score by guessing: 15/2 of 15'

same_answers 30 6 30 | run 'six that accept all of 30' --exact
expect_text 'Sensible guesses: 427,518,000'

# Half of the words get every blank right, and the other half none.
{ same_answers 1000 1000 500; echo 'reuse: yes'; } | run '1,000 with reuse' --habits --exact
expect_text 'The best chance of even 1000 of 1000 is 1/2 (one word).'
