title: Spanish, unit 3: At the market
limit: 5%

matching: Shopping words
  - the basket = la cesta
  - the price = el precio
  - the change = el cambio
  - the stall = el puesto
  - the scales = la balanza

# The endings give a lot away here.
word bank: Adjectives
  words: maduro | caro | fresca | barata | verdes | dulces
  group masculine: maduro | caro
  group feminine: fresca | barata
  group plural: verdes | dulces
  - El plátano amarillo ya está ___. = maduro
    only: masculine
  - La leche de hoy está ___. = fresca
    only: feminine
  - Solo cuesta un euro: la sandía es ___. = barata
    only: feminine
  - Las fresas con azúcar son muy ___. = dulces
    only: plural

word bank: Articles
  words: el | la | los | las
  reuse: yes
  score: 0.5 per right
  - ___ tomates = los
    not: el | la
  - ___ cebolla = la
    not: los | las
  - ___ leche = la
    not: los | las
  - ___ uvas = las
    not: el | la

ordering: Asking for fruit
  sentence: Quiero | una | manzana | y | un | melón | por favor.
  only first: Quiero
  only last: por favor.
  not after una: melón
  not after un: manzana
  score: 3 if all right, 1 if at most 2 mistakes

selection: Which are vegetables?
  right: cebolla | zanahoria
  wrong: queso | pollo | huevo | compramos
  not: compramos
  choose: 2
