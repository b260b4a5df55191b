#!/bin/sh
# Runs --habits on quizzes that are far larger than a tutor would set, and whose answers are known.
. "$(dirname "$0")/helpers.sh"

# With no hints, one word gets exactly one of these blanks right.
{ printf 'word bank: Long\nreuse: yes\n'; seq -f '- prompt = word%g' 2000; } \
  | run '2,000 blanks' --habits --exact
expect_row 'one word 1 0 2'

# Each word gets one blank of its gender right, and a guess gets one of the other's on average.
{
  printf 'word bank: Genders\nreuse: yes\n'
  for ending in o a; do
    echo "group $ending: $(seq -s ' | ' -f "word%g$ending" 200)"
    for i in $(seq 200); do printf -- '- prompt = word%s\nonly: %s\n' "$i$ending" "$ending"; done
  done
} | run 'two genders' --habits --exact
expect_row 'one word 2 .*'

# One tick makes each of these a coin toss, and a thousand reach 527 heads with a chance of 4.68%.
for i in $(seq 1000); do printf 'selection: Coin\nright: a\nwrong: b\n'; done \
  | run '1,000 coin tosses' --habits
expect_text 'Safe pass mark: 527 of 1000'
expect_text 'is 4.68% (tick 1)'

# A hundred habits in one of the widest selections. 2,048 ticks find 1,024 of the right options.
{
  selection 2000 2000
  echo 'choose: 1950 to 2048'
  echo 'score: 1 per right'
} | run '4,000 options' --habits
expect_text 'Exercise 1: tick 2048 raises its share'
expect_text 'to 51.20%.'

# A hundred habits share the work of adding up 200 matchings, so this takes about a second. With 49
# ticks the selection gets 25 on average, the matchings 200, and the last bank 1.
{
  selection 25 24
  echo 'score: 1 per right'
  for i in $(seq 200); do echo 'matching: Ten'; seq -f '- prompt = word%g' 10; done
  printf 'word bank: Two\nreuse: yes\n- prompt = a\n- prompt = b\n'
} | run_within 15 '200 matchings' --habits
expect_text 'tick 49, one word   226.00'
