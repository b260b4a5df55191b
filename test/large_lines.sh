#!/bin/sh
# Runs exercises with thousands of places where a second line could start. None may be refused as too
# large, or take long, and a second line still has to be found among them.
. "$(dirname "$0")/helpers.sh"

# Each hyphen could start a blank, whose answer is `y`.
hyphens() {
  printf 'word bank: Hyphens\n- prompt = w-1\nwords: %s | x=y%s\n' "$(seq -s ' | ' -f 'w-%.0f' 8000)" "$1"
}

hyphens '' | run_within 20 '8,000 hyphens'
expect_text 'Sensible guesses: 8,001'

hyphens 'reuse: yes' | run_within 20 'a setting after them'
expect_error 1 'line 3: `reuse: yes` looks'

printf 'selection: Colons\nright: a\nchoose: 1\nwrong: %s\n' "$(seq -s ' | ' -f 'cannot:%.0f' 3000)" \
  | run_within 20 '3,000 options that end like a hint'
expect_text 'Sensible guesses: 3,001'

{
  echo 'word bank: Prompts'
  for i in $(seq 3500); do printf -- '- Keywords:a-b = w%s\nonly: w%s\n' "$i" "$i"; done
} | run_within 20 '3,500 prompts that end like a setting'
expect_text 'Average score by guessing: 3500.00 of 3500'

{
  printf 'word bank: One long word\n- prompt = a\nwords: a | '
  awk 'BEGIN { for (i = 0; i < 1000000; i++) printf "not"; print ":b" }'
} | run_within 20 'a word of 3 MB'
expect_text 'Sensible guesses: 2'
