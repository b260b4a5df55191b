#!/bin/sh
# Runs large exercises whose blanks have several answers. Each is counted or refused in time.
set -eu

# Each of these takes the name of the case, and reads its quiz from standard input.
expect_text() {
  timeout 30 "$PROGRAM" --habits --exact > out || echo 'it failed or took too long' > out
  grep -qF -- "$2" out || { echo "$1: expected '$2', but got: $(head -c 500 out)"; exit 1; }
}

expect_refusal() {
  code=0
  timeout 60 "$PROGRAM" > out 2> err || code=$?
  if [ "$code" != 1 ] || [ -s out ] || ! grep -q 'line 1: .*too large.*splitting' err; then
    echo "$1: expected a refusal, but got exit code $code: $(cat err)"
    exit 1
  fi
}

# A bank of $1 words, whose $2 blanks each accept the first $3. The words all start with $4.
same_answers() {
  echo 'word bank: Any of them'
  echo "words: $(seq -s ' | ' -f "${4:-w}%.0f" "$1")"
  answers=$(seq -s ' | ' -f "${4:-w}%.0f" "$3")
  for _ in $(seq "$2"); do echo "- prompt = $answers"; done
}

# With no hints, each blank holds each word equally often, which gives these averages.
{
  echo 'matching: Neighbors'
  for i in $(seq 300); do echo "- prompt = w$i | w$((i % 300 + 1))"; done
} | expect_text 'a ring of 300' 'Average score by guessing: 2 of 300'

same_answers 20000 1 10000 | expect_text '10,000 answers' 'Average score by guessing: 1/2 of 1'
same_answers 30 15 15 | expect_text '15 for 15' 'Average score by guessing: 15/2 of 15'

# Half of the words get every blank right, and the other half none.
{ same_answers 1000 1000 500; echo 'reuse: yes'; } \
  | expect_text '1,000 with reuse' 'The best chance of even 1000 of 1000 is 1/2 (one word).'

same_answers 300 300 300 | expect_refusal '300 for 300'
awk 'BEGIN {
  print "word bank: Unrelated"
  for (i = 0; i < 200; i++) printf "- prompt = w%d | w%d | w%d\n", i, (i * 7 + 1) % 200, (i * i + 3) % 200
}' | expect_refusal 'three unrelated answers in each of 200'
same_answers 200000 1 200000 | expect_refusal '200,000 answers'

# Each of these answers looks like the start of another blank, which is charged for.
{ same_answers 300 300 300 -; echo 'reuse: yes'; } | expect_refusal '300 endings for 300'
