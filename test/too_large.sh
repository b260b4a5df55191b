#!/bin/sh
# Runs exercises that would take minutes and gigabytes to count. Each has to be refused in time.
set -eu

# The quiz is in the file `quiz`, and the exercise to be named has its heading on line $2.
expect_refusal() {
  code=0
  timeout "${TIME_LIMIT:-30}" "$PROGRAM" quiz > out 2> err || code=$?
  if [ "$code" != 1 ] || [ -s out ] || ! grep -q "line $2: .*too large.*splitting" err; then
    echo "$1: expected line $2 to be refused, but got exit code $code: $(cat err)"
    failed=1
  fi
}

failed=0

cat > quiz <<'END'
matching: Pets
- the cat = el gato
- the dog = el perro

ordering: Long sentence
sentence: Ayer mi hermana compró una camisa blanca en el mercado del pueblo con su amiga y después fueron a la playa para ver los barcos desde unas rocas
only after una: camisa | hermana | amiga | playa | blanca
only after el: mercado | pueblo
only after del: mercado | pueblo
only after la: camisa | hermana | amiga | playa | blanca
only after los: barcos
only after unas: rocas
only after mi: hermana | camisa | mercado | pueblo | amiga | playa
only after su: hermana | camisa | mercado | pueblo | amiga | playa
only after en: mi | una | el | su | la | los | unas
only after con: mi | una | el | su | la | los | unas
only after a: mi | una | su | la | los | unas | ver
only after para: mi | una | el | su | la | los | unas | ver
only after desde: mi | una | el | su | la | los | unas | Ayer
END
expect_refusal 'a sentence of 28 words' 5

# Each of these writes one of README.md's slow kinds, with $1 words.
after_hints() {
  echo 'ordering: After'
  echo "sentence: $(seq -s ' ' -f 'w%.0f' "$1")"
  awk -v n="$1" 'BEGIN {
    for (i = 1; i < n; i++) printf "only after w%d: w%d | w%d | w%d\n", i, i + 1, i * 7 % n + 1, i * 11 % n + 1
  }'
}

some_groups() {
  echo 'word bank: Groups'
  for group in $(seq 12); do echo "group g$group: $(seq -s ' | ' -f 'w%.0f' "$group" 12 "$1")"; done
  awk -v n="$1" 'BEGIN {
    for (i = 1; i <= n; i++) {
      printf "- prompt = w%d\n", i
      if (i % 5 < 3) printf "only: g%d\n", (i - 1) % 12 + 1
      else printf "not: w%d\n", (i + i * i % (n - 1)) % n + 1
    }
  }'
}

unrelated_words() {
  echo 'word bank: Unrelated'
  awk -v n="$1" 'BEGIN {
    for (i = 1; i <= n; i++) {
      printf "- prompt = w%d\n", i
      for (hint = 0; hint < 9; hint++) {
        drawn = (drawn * 75 + 74) % 65537
        printf "not: w%d\n", (i + drawn % (n - 1)) % n + 1
      }
    }
  }'
}

repeated_words() {
  half=$(seq -s ' ' -f 'w%.0f' $(($1 / 2)))
  printf 'ordering: Repeated\nsentence: %s %s\n' "$half" "$half"
}

# Selections and banks with reuse are quick for much longer, but have the same limit.
{
  echo 'selection: Wide'
  echo "right: $(seq -s ' | ' -f 'r%.0f' 2500)"
  echo "wrong: $(seq -s ' | ' -f 'w%.0f' 2500)"
} > quiz
expect_refusal 'a selection of 5,000' 1
{ printf 'word bank: Reuse\nreuse: yes\n'; seq -f '- prompt = w%.0f' 100000; } > quiz
expect_refusal '100,000 blanks with reuse' 1

for size in ${SIZES:-100 100000}; do
  for kind in after_hints some_groups unrelated_words repeated_words; do
    "$kind" "$size" > quiz
    expect_refusal "$kind $size" 1
  done
done

# The first is named, whether it's too large to count or even to read.
{ repeated_words 1000; repeated_words 100000; } > quiz
expect_refusal 'large, and then huge' 1
{ repeated_words 4; repeated_words 100000; repeated_words 1000; } > quiz
expect_refusal 'small, huge and large' 3
{ repeated_words 4; repeated_words 1000; repeated_words 2000; } > quiz
expect_refusal 'small, large and larger' 3

exit "$failed"
