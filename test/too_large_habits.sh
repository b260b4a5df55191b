#!/bin/sh
# Runs a word bank that's too large only with --habits. It has to be refused in time.
set -eu

# The quiz is in the file `quiz`, and the exercise to be named has its heading on line $2.
expect_refusal() {
  code=0
  timeout 30 "$PROGRAM" quiz --habits > out 2> err || code=$?
  if [ "$code" != 1 ] || [ -s out ] || ! grep -q "line $2: .*too large.*splitting" err; then
    echo "$1: expected line $2 to be refused, but got exit code $code: $(cat err)"
    exit 1
  fi
}

# Each word fits half of the 1,500 blanks.
bank() {
  printf 'word bank: Genders\nreuse: yes\n'
  for gender in 1 2; do echo "group g$gender: $(seq -s ' | ' -f 'w%.0f' "$gender" 2 1500)"; done
  for i in $(seq 1500); do printf -- '- prompt = w%s\nonly: g%s\n' "$i" $((2 - i % 2)); done
}

repeated_words() {
  half=$(seq -s ' ' -f 'w%.0f' $(($1 / 2)))
  printf 'ordering: Repeated\nsentence: %s %s\n' "$half" "$half"
}

bank > quiz
"$PROGRAM" quiz | grep -qF 'Check with --habits.' || { echo 'expected a plain report'; exit 1; }
expect_refusal 'the bank' 1

# The first is named, whether the other is too large to count or even to read.
{ repeated_words 4; bank; repeated_words 1000; } > quiz
expect_refusal 'small, the bank and large' 3
{ bank; repeated_words 100000; } > quiz
expect_refusal 'the bank, and then huge' 1
{ repeated_words 1000; bank; } > quiz
expect_refusal 'large, and then the bank' 1
