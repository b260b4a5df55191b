// What the command prints with --habits.
import server/scenarios { run_command }
import ./command_helpers { expect_mistake, expect_report, with_tool }

// ---- Ticks

test "one tick each beats the suggested mark, and the plain report says to check" with scenarios {
  text = """
    selection: The apple
      right: la manzana
      wrong: la pera | la uva | la fresa

    selection: The bread
      right: el pan
      wrong: el queso | el huevo | el arroz

    selection: The milk
      right: la leche
      wrong: la sopa | la miel | la sal

    selection: The fish
      right: el pescado
      wrong: el pollo | el jamón | el aceite
    """
  plain = """
    Sensible guesses: 50,625
    Average score by guessing: 0.27 of 4

    Score  Chance  This or more
        0  75.88%       100.00%  ##############################
        1  21.68%        24.12%  #########
        2   2.32%         2.44%  #
        3   0.11%         0.11%
        4  <0.01%        <0.01%

    Suggested pass mark: 2 of 4
    The chance of guessing that or more is 2.44%, and your limit is 5%.

    Most guessable first  Share    Average  Full marks  Guesses
    1. The apple          6.67%  0.07 of 1       6.67%       15
    2. The bread          6.67%  0.07 of 1       6.67%       15
    3. The milk           6.67%  0.07 of 1       6.67%       15
    4. The fish           6.67%  0.07 of 1       6.67%       15

    """
  habits = """
    Habit   Average  Reaches 2  Own mark
    random     0.27      2.44%         2
    tick 1     1.00     26.17%         4
    tick 2     0.00      0.00%         1
    tick 3     0.00      0.00%         1
    tick 4     0.00      0.00%         1

    Safe pass mark: 4 of 4
    The best chance of that or more is 0.39% (tick 1).

    Exercise 1: tick 1 raises its share from 6.67% to 25.00%.
    Exercise 2: tick 1 raises its share from 6.67% to 25.00%.
    Exercise 3: tick 1 raises its share from 6.67% to 25.00%.
    Exercise 4: tick 1 raises its share from 6.67% to 25.00%.

    """
  expect_report("--habits", text, "{plain}\n{habits}")
  expect_report("", text, "{plain}\nA student with a habit may do better. Check with --habits.\n")
}

test "a habit makes the nearest possible number of ticks" with scenarios {
  text = """
    limit: 1 in 4

    selection: Which are colors?
      right: rojo | verde
      wrong: mesa | corremos
      not: corremos
      score: 1 per right

    selection: Which are animals?
      right: gato
      wrong: silla
      score: 1 per right
    """
  expected = """
    Sensible guesses: 21
    Average score by guessing: 38/21 of 3

    Score  Chance  This or more
        0    1/21             1  ###
        1     2/7         20/21  ##################
        2   10/21           2/3  ##############################
        3    4/21          4/21  ############

    Suggested pass mark: 3 of 3
    The chance of guessing that or more is 4/21, and your limit is 1 in 4.

    Most guessable first   Share   Average  Full marks  Guesses
    2. Which are animals?    2/3  2/3 of 1         2/3        3
    1. Which are colors?     4/7  8/7 of 2         2/7        7

    Warning: ticking every sensible option gets full marks in exercise 1.

    Warning: ticking every sensible option gets full marks in exercise 2.

    Habit   Average  Reaches 3  Own mark
    random    38/21       4/21         3
    tick 1      7/6          0         3
    tick 2      7/3        1/3      none
    tick 3        3          1      none

    No pass mark is safe at your limit of 1 in 4.
    The best chance of even 3 of 3 is 1 (tick 3).

    Exercise 1: tick 3 raises its share from 4/7 to 1.
    Exercise 2: tick 2 raises its share from 2/3 to 1.

    """
  expect_report("--habits --exact", text, expected)
}

test "ticking nothing is a habit" with scenarios {
  text = """
    limit: 1 in 3

    selection: Which is misspelled?
      right: bentana
      wrong: puerta | techo | suelo
      choose: 0 to 2
      score: 2 if all right, 1 if at most 1 mistake
    """
  expected = """
    Sensible guesses: 11
    Average score by guessing: 6/11 of 2

    Score  Chance  This or more
        0    6/11             1  ##############################
        1    4/11          5/11  ####################
        2    1/11          1/11  #####

    Suggested pass mark: 2 of 2
    The chance of guessing that or more is 1/11, and your limit is 1 in 3.

    Most guessable first     Share    Average  Full marks  Guesses
    1. Which is misspelled?   3/11  6/11 of 2        1/11       11

    Habit   Average  Reaches 2  Own mark
    random     6/11       1/11         2
    tick 0        1          0         2
    tick 1      1/2        1/4         1
    tick 2      1/2          0         2

    Safe pass mark: 2 of 2
    The best chance of that or more is 1/4 (tick 1).

    Exercise 1: tick 0 raises its share from 3/11 to 1/2.

    """
  expect_report("--exact --habits", text, expected)
}

// ---- One word

test "one word may leave no mark safe" with scenarios {
  text = """
    limit: 10%

    word bank: Articles
      words: el | la | la | los | las | lo
      reuse: yes
      score: 2 if all right, 0.5 if at most 1 mistake
      - ___ mano = la
        only: el | la
      - ___ leche = la
        only: el | la
      - ___ crisis = la
        not: lo
      - ___ flores = las
        only: los | las
    """
  expected = """
    Sensible guesses: 32
    Average score by guessing: 5/32 of 2

    Score  Chance  This or more
        0   25/32             1  ##############################
      0.5    3/16          7/32  #######
        2    1/32          1/32  #

    Suggested pass mark: 1 of 2
    The chance of guessing that or more is 1/32, and your limit is 10%.

    Most guessable first  Share    Average  Full marks  Guesses
    1. Articles            5/64  5/32 of 2        1/32       32

    Habit     Average  Reaches 1  Own mark
    random       5/32       1/32         1
    one word    11/32        1/8      none

    No pass mark is safe at your limit of 10%.
    The best chance of even 2 of 2 is 1/8 (one word).

    Exercise 1: one word raises its share from 5/64 to 11/64.

    """
  expect_report("--habits --exact", text, expected)
}

test "one word is right in each blank that accepts it" with scenarios {
  text = """
    limit: 30%

    word bank: Prepositions
      reuse: yes
      - Voy ___ Madrid. = a | para
      - Es un regalo ___ ti. = para
      - Salimos ___ casa. = de | para | a
      - Vivo ___ Lima. = en
        not: a
    """
  expected = """
    Sensible guesses: 192
    Average score by guessing: 11/6 of 4

    Score  Chance  This or more
        0    1/16             1  #####
        1   29/96         15/16  ######################
        2   13/32         61/96  ##############################
        3   19/96         11/48  ###############
        4    1/32          1/32  ##

    Suggested pass mark: 3 of 4
    The chance of guessing that or more is 11/48, and your limit is 30%.

    Most guessable first  Share    Average  Full marks  Guesses
    1. Prepositions       11/24  11/6 of 4        1/32      192

    Habit     Average  Reaches 3  Own mark
    random       11/6      11/48         3
    one word     11/6        1/3         4

    Safe pass mark: 4 of 4
    The best chance of that or more is 1/32 (random).

    """
  expect_report("--habits --exact", text, expected)
}

// ---- Both kinds, none or too many

test "ticks and one word go together, under --limit" with scenarios {
  text = """
    title: Unit 4
    limit: 20%

    selection: Which are fruit?
      right: pera | uva | fresa
      wrong: pan | comemos
      not: comemos
      choose: 2 to 5

    selection: Which are drinks?
      right: agua
      wrong: sal | arroz
      choose: 1 to 2

    selection: Which is a verb?
      right: comer
      wrong: mesa | rojo | ayer | con | muy
      choose: 1

    word bank: Ser or estar
      words: es | está
      reuse: yes
      - Ana ___ alta. = es
      - Luis ___ médico. = es
      - Hoy ___ lunes. = es

    matching: Ser or estar again
      reuse: yes
      - where it is = estar
      - how it feels = estar
      - what it is = ser

    ordering: A sentence
      sentence: yo como pan
    """
  expected = """
    Unit 4
    Sensible guesses: 152,064
    Average score by guessing: 5.61 of 14

    Score  Chance  This or more
        0   0.10%       100.00%
        1   0.88%        99.90%  #
        2   3.58%        99.02%  #####
        3   8.96%        95.45%  #############
        4  15.56%        86.49%  #######################
        5  19.99%        70.93%  ##############################
        6  19.64%        50.94%  #############################
        7  15.06%        31.30%  #######################
        8   9.20%        16.24%  ##############
        9   4.55%         7.04%  #######
       10   1.81%         2.49%  ###
       11   0.55%         0.67%  #
       12   0.11%         0.13%
       13   0.01%         0.01%
       14  <0.01%        <0.01%

    Suggested pass mark: 11 of 14
    The chance of guessing that or more is 0.67%, and your limit is 1%.

    Most guessable first    Share    Average  Full marks  Guesses
    4. Ser or estar        50.00%  1.50 of 3      12.50%        8
    5. Ser or estar again  50.00%  1.50 of 3      12.50%        8
    1. Which are fruit?    42.42%  1.27 of 3       9.09%       11
    6. A sentence          33.33%  1.00 of 3      16.67%        6
    2. Which are drinks?   16.67%  0.17 of 1      16.67%        6
    3. Which is a verb?    16.67%  0.17 of 1      16.67%        6

    Habit             Average  Reaches 11  Own mark
    random               5.61       0.67%        11
    tick 1               5.50       0.61%        11
    tick 2               5.17       0.26%        11
    tick 3               5.67       0.68%        11
    tick 4               6.17       0.52%        11
    one word             5.61       1.06%        12
    tick 1, one word     5.50       1.04%        12
    tick 2, one word     5.17       0.35%        11
    tick 3, one word     5.67       1.22%        12
    tick 4, one word     6.17       0.69%        11

    Safe pass mark: 12 of 14
    The best chance of that or more is 0.17% (tick 3, one word).

    Exercise 1: tick 4 raises its share from 42.42% to 66.67%.
    Exercise 2: tick 1 raises its share from 16.67% to 33.33%.

    """
  expect_report("--habits --limit 1%", text, expected)
}

test "a quiz with no habits still gets the table" with scenarios {
  text = """
    matching: Pets
      - cat = gato
      - dog = perro

    selection: Which is a bird?
      right: loro
      wrong: pez | vaca
      choose: 1
    """
  expected = """
    Sensible guesses: 6
    Average score by guessing: 1.33 of 3

    Score  Chance  This or more
        0  33.33%       100.00%  ##############################
        1  16.67%        66.67%  ###############
        2  33.33%        50.00%  ##############################
        3  16.67%        16.67%  ###############

    No pass mark meets your limit of 5%.
    The chance of guessing even 3 of 3 is 16.67%.

    Most guessable first   Share    Average  Full marks  Guesses
    1. Pets               50.00%  1.00 of 2      50.00%        2
    2. Which is a bird?   33.33%  0.33 of 1      33.33%        3

    Habit   Average  Reaches 3  Own mark
    random     1.33     16.67%      none

    No pass mark is safe at your limit of 5%.
    The best chance of even 3 of 3 is 16.67% (random).

    """
  expect_report("--habits", text, expected)
}

test "too many habits are refused after any mistake, and only with --habits" with scenarios {
  even = List.filled_by(50, at => "{2 * at + 2}").join(" | ")
  odd = List.filled_by(50, at => "{2 * at + 1}").join(" | ")
  text = "selection: Which are even?\nright: {even}\nwrong: {odd}\n"
  expect_mistake(
    text,
    "this quiz has too many habits to check: 101, where the most is 100. "
      + "Try a narrower `choose` in its longest selections",
    options: "--habits",
  )
  expect_mistake(
    text + "matching: A\n- dog",
    "line 5: expected `- prompt = answer`",
    options: "--habits",
  )
  with_tool(() => {
    plain = run_command("", input: text)
    expect plain.exit_code == 0 and plain.stdout.ends_with("Check with --habits.\n")
  })
}
