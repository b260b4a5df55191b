#!/bin/sh
# Runs exercises with thousands of places where a second line could start. None may be refused as too
# large, or take long, and a second line still has to be found among them.
set -eu

# It takes the name of the case, and reads its quiz from standard input.
expect_text() {
  timeout 20 "$PROGRAM" > out 2>&1 || true
  grep -qF -- "$2" out || { echo "$1: expected '$2', but got: $(head -c 500 out)"; exit 1; }
}

# Each hyphen could start a blank, whose answer is `y`.
hyphens() {
  printf 'word bank: Hyphens\n- prompt = w-1\nwords: %s | x=y%s\n' "$(seq -s ' | ' -f 'w-%.0f' 8000)" "$1"
}
hyphens '' | expect_text '8,000 hyphens' 'Sensible guesses: 8,001'
hyphens 'reuse: yes' | expect_text 'a setting after them' 'line 3: `reuse: yes` looks'

printf 'selection: Colons\nright: a\nchoose: 1\nwrong: %s\n' "$(seq -s ' | ' -f 'cannot:%.0f' 3000)" \
  | expect_text '3,000 options that end like a hint' 'Sensible guesses: 3,001'

{
  echo 'word bank: Prompts'
  for i in $(seq 3500); do printf -- '- Keywords:a-b = w%s\nonly: w%s\n' "$i" "$i"; done
} | expect_text '3,500 prompts that end like a setting' 'Average score by guessing: 3500.00 of 3500'

{
  printf 'word bank: One long word\n- prompt = a\nwords: a | '
  awk 'BEGIN { for (i = 0; i < 1000000; i++) printf "not"; print ":b" }'
} | expect_text 'a word of 3 MB' 'Sensible guesses: 2'
