title: Colors
limit: 10%

word bank: Endings
  words: rojo | negro | roja | blanca | negra
  group feminine: roja | blanca | negra
  - La nieve es ___. = blanca
    only: feminine
  - La sangre es ___. = roja
    only: feminine
  - El carbón es ___. = negro
    not: feminine
