#!/bin/sh
# Runs quizzes that are far larger than a tutor would set, and whose answers are known.
. "$(dirname "$0")/helpers.sh"

# With no hints, a guess gets one match right on average, however many there are.
{
  echo 'matching: Long'
  for i in $(seq 300); do echo "- prompt = word$i"; done
} | run '300 matches'
expect_text 'Average score by guessing: 1.00 of 300'
expect_text 'Suggested pass mark: 4 of 300'

# Ruling out each blank's neighbor leaves as many guesses as there are derangements of 20.
{
  echo 'word bank: Neighbors'
  for i in $(seq 20); do
    echo "- prompt = word$i"
    echo "not: word$((i % 20 + 1))"
  done
} | run '20 neighbors'
expect_text 'Sensible guesses: 895,014,631,192,902,121'

# Four endings make four matches, and each gives one point on average.
{
  echo 'word bank: Endings'
  for ending in o a os as; do
    echo "group $ending: $(seq -s ' | ' -f "word%g$ending" 25)"
    for i in $(seq 25); do
      echo "- prompt = word$i$ending"
      echo "only: $ending"
    done
  done
} | run 'four endings' --exact
expect_text 'Average score by guessing: 4 of 100'

# Two genders, where 22 blanks of each also rule out a different word. By inclusion and exclusion,
# each gender has the sum of (-1)^k C(22, k) (25 - k)! guesses. This takes well under a second.
{
  echo 'word bank: Genders'
  for ending in o a; do
    echo "group $ending: $(seq -s ' | ' -f "word%g$ending" 25)"
    for i in $(seq 25); do
      echo "- prompt = word$i$ending"
      echo "only: $ending"
      if [ "$i" -le 22 ]; then echo "not: word$((i + 1))$ending"; fi
    done
  done
} | run_within 15 'two genders'
expect_text 'Sensible guesses: 41,215,766,858,465,337,663,738,563,605,258,276,110,744,062,970,564'

# A thousand coin tosses reach 527 heads with a chance of 4.68%, and 526 with 5.34%.
for i in $(seq 1000); do printf 'selection: Coin\nright: a\nwrong: b\nchoose: 1\n'; done \
  | run '1,000 coin tosses'
expect_text 'Suggested pass mark: 527 of 1000'
expect_text 'is 4.68%'

# These take one or two seconds, and are among the closest to the limit for their time.
{
  echo 'word bank: Given away'
  for i in $(seq 3500); do printf -- '- prompt = word%s\nonly: word%s\n' "$i" "$i"; done
} | run '3,500 given away'
expect_text 'Average score by guessing: 3500.00 of 3500'

{
  echo 'matching: Longer'
  for i in $(seq 650); do echo "- prompt = word$i"; done
} | run '650 matches'
expect_text 'Average score by guessing: 1.00 of 650'

# Twelve pairs have 24! / 2^12 orders.
repeated_words 24 | run 'twelve pairs'
expect_text 'Sensible guesses: 151,476,660,579,404,160,000'

# Each option is ticked on half of the sheets.
{ selection 1500 1500; echo 'score: 1 per right'; } | run '3,000 options'
expect_text 'Average score by guessing: 750.00 of 1500'
