#!/bin/sh
# Runs exercises that would take minutes and gigabytes to count. Each has to be refused in time.
. "$(dirname "$0")/helpers.sh"

cat > quiz <<'END'
matching: Pets
- the cat = el gato
- the dog = el perro

ordering: Long sentence
sentence: Ayer mi hermana compró una camisa blanca en el mercado del pueblo con su amiga y después fueron a la playa para ver los barcos desde unas rocas
only after una: camisa | hermana | amiga | playa | blanca
only after el: mercado | pueblo
only after del: mercado | pueblo
only after la: camisa | hermana | amiga | playa | blanca
only after los: barcos
only after unas: rocas
only after mi: hermana | camisa | mercado | pueblo | amiga | playa
only after su: hermana | camisa | mercado | pueblo | amiga | playa
only after en: mi | una | el | su | la | los | unas
only after con: mi | una | el | su | la | los | unas
only after a: mi | una | su | la | los | unas | ver
only after para: mi | una | el | su | la | los | unas | ver
only after desde: mi | una | el | su | la | los | unas | Ayer
END
run 'a sentence of 28 words' quiz
expect_refusal 5

# Each of these writes one of README.md's slow kinds, with $1 words.
after_hints() {
  echo 'ordering: After'
  echo "sentence: $(seq -s ' ' -f 'w%.0f' "$1")"
  awk -v n="$1" 'BEGIN {
    for (i = 1; i < n; i++) printf "only after w%d: w%d | w%d | w%d\n", i, i + 1, i * 7 % n + 1, i * 11 % n + 1
  }'
}

some_groups() {
  echo 'word bank: Groups'
  for group in $(seq 12); do echo "group g$group: $(seq -s ' | ' -f 'w%.0f' "$group" 12 "$1")"; done
  awk -v n="$1" 'BEGIN {
    for (i = 1; i <= n; i++) {
      printf "- prompt = w%d\n", i
      if (i % 5 < 3) printf "only: g%d\n", (i - 1) % 12 + 1
      else printf "not: w%d\n", (i + i * i % (n - 1)) % n + 1
    }
  }'
}

unrelated_words() {
  echo 'word bank: Unrelated'
  awk -v n="$1" 'BEGIN {
    for (i = 1; i <= n; i++) {
      printf "- prompt = w%d\n", i
      for (hint = 0; hint < 9; hint++) {
        drawn = (drawn * 75 + 74) % 65537
        printf "not: w%d\n", (i + drawn % (n - 1)) % n + 1
      }
    }
  }'
}

# Selections and banks with reuse are quick for much longer, but have the same limit.
selection 2500 2500 > quiz
run 'a selection of 5,000' quiz
expect_refusal 1

{ printf 'word bank: Reuse\nreuse: yes\n'; seq -f '- prompt = w%.0f' 100000; } > quiz
run '100,000 blanks with reuse' quiz
expect_refusal 1

for size in ${SIZES:-100 100000}; do
  for kind in after_hints some_groups unrelated_words repeated_words; do
    "$kind" "$size" > quiz
    run "$kind $size" quiz
    expect_refusal 1
  done
done
