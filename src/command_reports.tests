// What the command prints for a quiz, without --habits.
import server/scenarios { run_command }
import ./command_helpers { expect_report, with_tool }

// ---- Matchings and word banks

test "a second answer doubles a blank's chance" with scenarios {
  text = """
    word bank: Adjectives
      words: grande | enorme | roja | azul | frío
      - El elefante es ___. = grande | enorme
      - La sangre es ___. = roja
    """
  expected = """
    Sensible guesses: 20
    Average score by guessing: 0.60 of 2

    Score  Chance  This or more
        0  50.00%       100.00%  ##############################
        1  40.00%        50.00%  ########################
        2  10.00%        10.00%  ######

    No pass mark meets your limit of 5%.
    The chance of guessing even 2 of 2 is 10.00%.

    Most guessable first   Share    Average  Full marks  Guesses
    1. Adjectives         30.00%  0.60 of 2      10.00%       20

    """
  expect_report("", text, expected)
}

test "blanks may share answers, if the bank has copies enough" with scenarios {
  text = """
    word bank: Sizes
      words: grande | enorme | enorme | roja
      - El elefante es ___. = grande | enorme
      - La ballena es ___. = grande | enorme
      - El mar es ___. = grande
    """
  expected = """
    Sensible guesses: 12
    Average score by guessing: 7/4 of 3

    Score  Chance  This or more
        1     1/3             1  #################
        2    7/12           2/3  ##############################
        3    1/12          1/12  ####

    No pass mark meets your limit of 5%.
    The chance of guessing even 3 of 3 is 1/12.

    Most guessable first  Share   Average  Full marks  Guesses
    1. Sizes               7/12  7/4 of 3        1/12       12

    """
  expect_report("--exact", text, expected)
}

test "answers may have commas and slashes, and go with hints and bands" with scenarios {
  text = """
    limit: 20%

    matching: What would you say?
      words: hola | buenas | hola, qué tal | adiós | chao | gracias | él/ella
      group partings: adiós | chao
      - You arrive = hola | buenas | hola, qué tal
        not: partings
      - You leave = chao|adiós
      - he | she = él/ella
      score: 3 if all right, 1 if at most 1 mistake
    """
  expected = """
    Sensible guesses: 150
    Average score by guessing: 53/150 of 3

    Score   Chance  This or more
        0  109/150             1  ##############################
        1     7/30        41/150  ##########
        3     1/25          1/25  ##

    Suggested pass mark: 2 of 3
    The chance of guessing that or more is 1/25, and your limit is 20%.

    Most guessable first     Share      Average  Full marks  Guesses
    1. What would you say?  53/450  53/150 of 3        1/25      150

    """
  expect_report("--exact", text, expected)
}

test "several answers in a bank with reuse" with scenarios {
  text = """
    word bank: Articles
      words: el | la | un | una
      reuse: yes
      score: 1 per right, 0.5 off per wrong
      - Veo ___ gato. = el | un
      - Veo ___ casa. = la | una
      - Madrid es ___ capital de España. = la
        not: el

    ordering: A sentence
      sentence: Ana come pan
    """
  expected = """
    Sensible guesses: 288
    Average score by guessing: 1.75 of 6

    Score  Chance  This or more
        0  19.44%       100.00%  ####################
        1  29.17%        80.56%  ##############################
      1.5  11.11%        51.39%  ###########
      2.5  16.67%        40.28%  #################
        3  12.50%        23.61%  #############
        4   4.17%        11.11%  ####
      4.5   5.56%         6.94%  ######
        6   1.39%         1.39%  #

    Suggested pass mark: 5 of 6
    The chance of guessing that or more is 1.39%, and your limit is 5%.

    Most guessable first   Share    Average  Full marks  Guesses
    2. A sentence         33.33%  1.00 of 3      16.67%        6
    1. Articles           25.00%  0.75 of 3       8.33%       48

    A student with a habit may do better. Check with --habits.

    """
  expect_report("", text, expected)
}

// ---- Orderings

test "hints about places go with a repeated word" with scenarios {
  text = """
    limit: 1 in 4

    ordering: Step by step
      sentence: Voy paso a paso hoy.
      only first: Voy
      not at 2: a
      not last: a
    """
  expected = """
    Sensible guesses: 6
    Average score by guessing: 17/6 of 5

    Score  Chance  This or more
        1     1/6             1  ##########
        2     1/6           5/6  ##########
        3     1/2           2/3  ##############################
        5     1/6           1/6  ##########

    Suggested pass mark: 4 of 5
    The chance of guessing that or more is 1/6, and your limit is 1 in 4.

    Most guessable first  Share    Average  Full marks  Guesses
    1. Step by step       17/30  17/6 of 5         1/6        6

    """
  expect_report("--exact", text, expected)
}

test "an `after` hint lets its word go last, and a capital is no hint" with scenarios {
  text = """
    ordering: The house
      sentence: la casa es roja
      only after la: casa

    ordering: No hints
      sentence: Hoy como pan.
    """
  expected = """
    Sensible guesses: 72
    Average score by guessing: 23/12 of 7

    Score  Chance  This or more
        0     1/6             1  ###############
        1     1/3           5/6  ##############################
        2   13/72           1/2  ################
        3     1/6         23/72  ###############
        4    5/72         11/72  ######
        5    5/72          1/12  ######
        7    1/72          1/72  #

    Suggested pass mark: 6 of 7
    The chance of guessing that or more is 1/72, and your limit is 5%.

    Most guessable first  Share     Average  Full marks  Guesses
    2. No hints             1/3      1 of 3         1/6        6
    1. The house          11/48  11/12 of 4        1/12       12

    """
  expect_report("--exact", text, expected)
}

test "a sentence of 16 words with many hints isn't too large" with scenarios {
  sentence = """
    ordering: Long sentence
    sentence: Ayer mi hermana compró una camisa blanca en el mercado del pueblo con su amiga y
    only after una: camisa | hermana | amiga | blanca
    only after el: mercado | pueblo
    only after del: mercado | pueblo
    only after mi: hermana | camisa | mercado | pueblo | amiga
    only after su: hermana | camisa | mercado | pueblo | amiga
    only after en: mi | una | el | su
    only after con: mi | una | el | su
    """
  expected = """
    Sensible guesses: 905,748,480
    Average score by guessing: 1.06 of 16

    Score  Chance  This or more
        0  39.34%       100.00%  ##############################
        1  32.17%        60.66%  #########################
        2  17.30%        28.49%  #############
        3   7.31%        11.19%  ######
        4   2.65%         3.87%  ##
        5   0.87%         1.22%  #
        6   0.26%         0.36%
        7   0.07%         0.10%
        8   0.02%         0.03%
        9  <0.01%         0.01%
       10  <0.01%        <0.01%
       11  <0.01%        <0.01%
       12  <0.01%        <0.01%
       13  <0.01%        <0.01%
       14  <0.01%        <0.01%
       16  <0.01%        <0.01%

    Suggested pass mark: 4 of 16
    The chance of guessing that or more is 3.87%, and your limit is 5%.

    Most guessable first  Share     Average  Full marks      Guesses
    1. Long sentence      6.62%  1.06 of 16      <0.01%  905,748,480

    """
  expect_report("", sentence, expected)
}

// ---- Selections

test "the tutor is warned if ticking everything pays" with scenarios {
  fruit = "selection: Fruit\nright: pera | uva\nwrong: mesa\n"
  with_tool(() => {
    mention = "\nA student with a habit may do better. Check with --habits.\n"
    (pays, ending) = each(
      ("score: 1 per right", mention),
      ("score: 1 per right\nnot: mesa", mention),
      ("not: mesa\nchoose: 2", ""),
    )
    expect run_command("", input: fruit + pays).stdout.ends_with(
      "\nWarning: ticking every sensible option gets full marks in exercise 1.\n{ending}"
    )
    harmless = each("", "score: 1 per right\nchoose: 2")
    result = run_command("", input: fruit + harmless)
    expect result.exit_code == 0 and not result.stdout.contains("Warning")
  })
}

test "hints that rule out every wrong option bring the warning, and the same numbers"
    with scenarios {
  plurals = """
    selection: Las ___ son rojas
    right: fresas | cerezas
    wrong: plátano | limón
    not: plátano | limón
    """
  expected = """
    Sensible guesses: 3
    Average score by guessing: 4/3 of 2

    Score  Chance  This or more
        1     2/3             1  ##############################
        2     1/3           1/3  ###############

    No pass mark meets your limit of 5%.
    The chance of guessing even 2 of 2 is 1/3.

    Most guessable first  Share   Average  Full marks  Guesses
    1. Las ___ son rojas    2/3  4/3 of 2         1/3        3

    Warning: ticking every sensible option gets full marks in exercise 1.

    A student with a habit may do better. Check with --habits.

    """
  expect_report("--exact", plurals, expected)
}

// ---- Adding up exercises

test "quarter points add up with an exercise that's worth far more" with scenarios {
  text = """
    selection: Fruit
      right: pera | uva | fresa
      wrong: mesa | silla | casa | pan
      score: 1 per right, 0.25 off per wrong

    selection: Animals
      right: gato | perro | vaca
      wrong: sal | mar | luz | sol
      score: 1 per right, 0.25 off per wrong

    ordering: The big one
      sentence: yo como pan
      score: 1000 if all right
    """
  expected = """
    Sensible guesses: 96,774
    Average score by guessing: 168.81 of 1006

      Score  Chance  This or more
          0   1.67%       100.00%  #######
       0.25   2.23%        98.33%  #########
        0.5   4.09%        96.09%  #################
       0.75   4.46%        92.00%  ##################
          1   4.28%        87.54%  #################
       1.25   5.21%        83.26%  #####################
        1.5   6.70%        78.05%  ###########################
       1.75   7.44%        71.36%  ##############################
          2   7.25%        63.92%  #############################
       2.25   6.45%        56.66%  ##########################
        2.5   5.70%        50.21%  #######################
       2.75   5.70%        44.51%  #######################
          3   5.70%        38.81%  #######################
       3.25   4.59%        33.10%  ###################
        3.5   3.04%        28.51%  ############
       3.75   2.36%        25.48%  ##########
          4   2.25%        23.12%  #########
       4.25   1.78%        20.87%  #######
        4.5   1.01%        19.09%  ####
       4.75   0.54%        18.08%  ##
          5   0.39%        17.54%  ##
       5.25   0.29%        17.15%  #
        5.5   0.14%        16.86%  #
       5.75   0.04%        16.71%
          6   0.01%        16.67%
       1000   0.33%        16.67%  #
    1000.25   0.45%        16.33%  ##
     1000.5   0.82%        15.89%  ###
    1000.75   0.89%        15.07%  ####
       1001   0.86%        14.17%  ###
    1001.25   1.04%        13.32%  ####
     1001.5   1.34%        12.28%  #####
    1001.75   1.49%        10.94%  ######
       1002   1.45%         9.45%  ######
    1002.25   1.29%         8.00%  #####
     1002.5   1.14%         6.71%  #####
    1002.75   1.14%         5.57%  #####
       1003   1.14%         4.43%  #####
    1003.25   0.92%         3.29%  ####
     1003.5   0.61%         2.37%  ##
    1003.75   0.47%         1.76%  ##
       1004   0.45%         1.29%  ##
    1004.25   0.36%         0.84%  #
     1004.5   0.20%         0.48%  #
    1004.75   0.11%         0.28%
       1005   0.08%         0.17%
    1005.25   0.06%         0.10%
     1005.5   0.03%         0.04%
    1005.75   0.01%         0.01%
       1006  <0.01%        <0.01%

    Suggested pass mark: 1003 of 1006
    The chance of guessing that or more is 4.43%, and your limit is 5%.

    Most guessable first   Share         Average  Full marks  Guesses
    1. Fruit              35.70%       1.07 of 3       0.79%      127
    2. Animals            35.70%       1.07 of 3       0.79%      127
    3. The big one        16.67%  166.67 of 1000      16.67%        6

    A student with a habit may do better. Check with --habits.

    """
  expect_report("", text, expected)
}

// ---- Text that could be misread

test "an apostrophe or an ij is the same however it's typed, but œ isn't oe" with scenarios {
  text = """
    matching: Short forms
      - She is = 's
      - Tom has = ‘s
      - I am = 'm
      - We are = 're

    word bank: Spellings
      words: l´eau | l`eau | ĳs | cœur | coeur
      - water = l'eau
      - ice = ijs
    """
  expected = """
    Sensible guesses: 156
    Average score by guessing: 53/26 of 6

    Score  Chance  This or more
        0    7/78             1  #######
        1   19/78         71/78  ####################
        2   19/52           2/3  ##############################
        3  29/156        47/156  ###############
        4    1/13          3/26  ######
        5   5/156          1/26  ###
        6   1/156         1/156  #

    Suggested pass mark: 5 of 6
    The chance of guessing that or more is 1/26, and your limit is 5%.

    Most guessable first  Share    Average  Full marks  Guesses
    1. Short forms          3/8   3/2 of 4        1/12       12
    2. Spellings           7/26  7/13 of 2        1/13       13

    """
  expect_report("--exact", text, expected)
}

test "a comment is never cut, and a semicolon separates no options" with scenarios {
  text = """
    word bank: Articles
      words: el | el | la
      # reuse: yes
      # check thisreuse: yes
      - ___ gato = el
      - ___ casa = la

    selection: Fruit
      right: pera
      wrong: mesa; silla; casa
      choose: 1
    """
  expected = """
    Sensible guesses: 6
    Average score by guessing: 3/2 of 3

    Score  Chance  This or more
        0     1/6             1  ###############
        1     1/3           5/6  ##############################
        2     1/3           1/2  ##############################
        3     1/6           1/6  ###############

    No pass mark meets your limit of 5%.
    The chance of guessing even 3 of 3 is 1/6.

    Most guessable first  Share   Average  Full marks  Guesses
    2. Fruit                1/2  1/2 of 1         1/2        2
    1. Articles             1/2    1 of 2         1/3        3

    """
  expect_report("--exact", text, expected)
}

test "marks that only look like a mistake keep their report" with scenarios {
  text = """
    title: Quiz # 3

    ordering: A question
      sentence: Tu viens | ici | ?

    ordering: Cats
      sentence: 猫が 2 匹。

    word bank: Notes
      words: do | do# | re | #5
      - C sharp = do#

    selection: Which is right: a or b?
      right: uno + uno = dos
      wrong: uno + uno = tres
      score: 1 per right, 0.33 off per wrong
    """
  expected = """
    Quiz # 3
    Sensible guesses: 432
    Average score by guessing: 421/150 of 8

    Score  Chance  This or more
        0    1/36             1  #####
     0.67    1/36         35/36  #####
        1  13/108         17/18  ####################
     1.67    5/54        89/108  ###############
        2  79/432        79/108  ##############################
     2.67  13/144        79/144  ###############
        3    5/36         11/24  #######################
     3.67   7/144         23/72  ########
        4  43/432         13/48  ################
     4.67  11/216        37/216  ########
        5   7/108        13/108  ###########
     5.67    1/72          1/18  ##
        6    1/48          1/24  ###
     6.67   1/144          1/48  #
        7   1/108          1/72  ##
     7.67   1/432         1/216
        8   1/432         1/432

    Suggested pass mark: 5.68 of 8
    The chance of guessing that or more is 1/24, and your limit is 5%.

    Most guessable first          Share       Average  Full marks  Guesses
    4. Which is right: a or b?  167/300  167/300 of 1         1/3        3
    1. A question                   1/3        1 of 3         1/6        6
    2. Cats                         1/3        1 of 3         1/6        6
    3. Notes                        1/4      1/4 of 1         1/4        4

    A student with a habit may do better. Check with --habits.

    """
  expect_report("--exact", text, expected)
}
