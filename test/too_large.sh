#!/bin/sh
# Runs exercises that would take minutes and gigabytes to count. Each has to be refused in time.
set -eu

# The quiz is in the file `quiz`, and the exercise to be named has its heading on line $2.
expect_refusal() {
  code=0
  timeout "${TIME_LIMIT:-30}" "$PROGRAM" quiz > out 2> err || code=$?
  if [ "$code" != 1 ] || [ -s out ] || ! grep -q "line $2: .*too large.*splitting" err; then
    echo "$1: expected line $2 to be refused, but got exit code $code: $(cat err)"
    failed=1
  fi
}

failed=0

cat > quiz <<'END'
matching: Pets
- the cat = el gato
- the dog = el perro

ordering: Long sentence
sentence: Ayer mi hermana compró una camisa blanca en el mercado del pueblo con su amiga y después fueron a la playa para ver los barcos desde unas rocas
only after una: camisa | hermana | amiga | playa | blanca
only after el: mercado | pueblo
only after del: mercado | pueblo
only after la: camisa | hermana | amiga | playa | blanca
only after los: barcos
only after unas: rocas
only after mi: hermana | camisa | mercado | pueblo | amiga | playa
only after su: hermana | camisa | mercado | pueblo | amiga | playa
only after en: mi | una | el | su | la | los | unas
only after con: mi | una | el | su | la | los | unas
only after a: mi | una | su | la | los | unas | ver
only after para: mi | una | el | su | la | los | unas | ver
only after desde: mi | una | el | su | la | los | unas | Ayer
END
expect_refusal 'a sentence of 28 words' 5

exit "$failed"
