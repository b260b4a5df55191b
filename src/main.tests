// These tests run the real main on a simulated machine.
import random
import server/scenarios { CommandResult, run_command, start_command }
import ./drawn_quizzes { DrawnQuiz, draw_limit, draw_quiz, without_padding }

const animals = """
  title: Unit 1
  matching: Animals
  - dog = perro
  - cat = gato
  - cow = vaca
  - hen = gallina
  """

fn with_tool(scene: fn()) {
  scenarios.run(main, autostart: false, files: [("quiz", animals)], scene)
}

test "the whole report" with scenarios {
  expected = """
    Unit 1
    Sensible guesses: 24
    Average score by guessing: 1.00 of 4

    Score  Chance  This or more
        0  37.50%       100.00%  ##############################
        1  33.33%        62.50%  ###########################
        2  25.00%        29.17%  ####################
        4   4.17%         4.17%  ###

    Suggested pass mark: 3 of 4
    The chance of guessing that or more is 4.17%, and your limit is 5%.

    Most guessable first   Share    Average  Full marks  Guesses
    1. Animals            25.00%  1.00 of 4       4.17%       24

    """
  with_tool(() => {
    expect run_command("quiz") == CommandResult { stdout: expected }
    expect run_command("", input: animals) == CommandResult { stdout: expected }
  })
}

test "exact fractions, and a limit that no pass mark meets" with scenarios {
  expected = """
    Unit 1
    Sensible guesses: 24
    Average score by guessing: 1 of 4

    Score  Chance  This or more
        0     3/8             1  ##############################
        1     1/3           5/8  ###########################
        2     1/4          7/24  ####################
        4    1/24          1/24  ###

    No pass mark meets your limit of 4%.
    The chance of guessing even 4 of 4 is 1/24.

    Most guessable first  Share  Average  Full marks  Guesses
    1. Animals              1/4   1 of 4        1/24       24

    """
  with_tool(() => {
    expect run_command("quiz --exact --limit 4%") == CommandResult { stdout: expected }
  })
}

test "a drawn quiz keeps its own limit, unless --limit gives another" with scenarios {
  var rng = random.new(each(0..20))
  drawn = draw_quiz(edit rng)
  limit = draw_limit(edit rng, drawn.sheets)
  with_tool(() => {
    expect without_padding(run_command("", input: drawn.file).stdout) == drawn.report(false)
    overridden = run_command("--exact --limit '{limit.written}'", input: drawn.file)
    expect without_padding(overridden.stdout) == DrawnQuiz { ..drawn, limit }.report(true)
    with_habits = run_command("--habits --exact --limit '{limit.written}'", input: drawn.file)
    expect without_padding(with_habits.stdout)
      == DrawnQuiz { ..drawn, limit }.report_with_habits(true)
  })
}

test "the tutor is warned if ticking everything pays" with scenarios {
  fruit = "selection: Fruit\nright: pera | uva\nwrong: mesa\n"
  with_tool(() => {
    mention = "\nA student with a habit may do better. Check with --habits.\n"
    (pays, ending) = each(
      ("score: 1 per right", mention),
      ("score: 1 per right\nnot: mesa", mention),
      ("not: mesa\nchoose: 2", ""),
    )
    expect run_command("", input: fruit + pays).stdout.ends_with(
      "\nWarning: ticking every sensible option gets full marks in exercise 1.\n{ending}"
    )
    harmless = each("", "score: 1 per right\nchoose: 2")
    result = run_command("", input: fruit + harmless)
    expect result.exit_code == 0 and not result.stdout.contains("Warning")
  })
}

test "hints that rule out every wrong option bring the warning, and the same numbers"
    with scenarios {
  plurals = """
    selection: Las ___ son rojas
    right: fresas | cerezas
    wrong: plátano | limón
    not: plátano | limón
    """
  expected = """
    Sensible guesses: 3
    Average score by guessing: 4/3 of 2

    Score  Chance  This or more
        1     2/3             1  ##############################
        2     1/3           1/3  ###############

    No pass mark meets your limit of 5%.
    The chance of guessing even 2 of 2 is 1/3.

    Most guessable first  Share   Average  Full marks  Guesses
    1. Las ___ son rojas    2/3  4/3 of 2         1/3        3

    Warning: ticking every sensible option gets full marks in exercise 1.

    A student with a habit may do better. Check with --habits.

    """
  with_tool(() => {
    expect run_command("--exact", input: plurals) == CommandResult { stdout: expected }
  })
}

test "options that are separated by commas are pointed out" with scenarios {
  with_tool(() => {
    fruits = "selection: Fruits\nright: manzana, pera\nwrong: mesa, silla, libro\n"
    expect run_command("", input: fruits) == CommandResult {
      exit_code: 1,
      stderr: "guessing: line 2: a comma doesn't separate options. Separate them by `|`, "
        + "or end the line with `|` if it's one option\n",
    }
  })
}

test "a sentence that wasn't cut is pointed out" with scenarios {
  with_tool(() => {
    expect run_command("", input: "ordering: Introductions\nsentence: 私は学生です\n")
      == CommandResult {
        exit_code: 1,
        stderr: "guessing: line 2: this sentence is just one piece, so every guess would be right. "
          + "Separate the pieces by `|`\n",
      }
  })
}

test "a sentence of 16 words with many hints isn't too large" with scenarios {
  sentence = """
    ordering: Long sentence
    sentence: Ayer mi hermana compró una camisa blanca en el mercado del pueblo con su amiga y
    only after una: camisa | hermana | amiga | blanca
    only after el: mercado | pueblo
    only after del: mercado | pueblo
    only after mi: hermana | camisa | mercado | pueblo | amiga
    only after su: hermana | camisa | mercado | pueblo | amiga
    only after en: mi | una | el | su
    only after con: mi | una | el | su
    """
  expected = """
    Sensible guesses: 905,748,480
    Average score by guessing: 1.06 of 16

    Score  Chance  This or more
        0  39.34%       100.00%  ##############################
        1  32.17%        60.66%  #########################
        2  17.30%        28.49%  #############
        3   7.31%        11.19%  ######
        4   2.65%         3.87%  ##
        5   0.87%         1.22%  #
        6   0.26%         0.36%
        7   0.07%         0.10%
        8   0.02%         0.03%
        9  <0.01%         0.01%
       10  <0.01%        <0.01%
       11  <0.01%        <0.01%
       12  <0.01%        <0.01%
       13  <0.01%        <0.01%
       14  <0.01%        <0.01%
       16  <0.01%        <0.01%

    Suggested pass mark: 4 of 16
    The chance of guessing that or more is 3.87%, and your limit is 5%.

    Most guessable first  Share     Average  Full marks      Guesses
    1. Long sentence      6.62%  1.06 of 16      <0.01%  905,748,480

    """
  with_tool(() => {
    expect run_command("", input: sentence) == CommandResult { stdout: expected }
  })
}

test "each way to fail" with scenarios {
  with_tool(() => {
    expect run_command("", input: "matching: A\n- dog")
      == CommandResult { exit_code: 1, stderr: "guessing: line 2: expected `- prompt = answer`\n" }
    expect run_command("x")
      == CommandResult { exit_code: 2, stderr: "guessing: \"x\": no such file or folder\n" }
    bad_limit = run_command("quiz --limit 5")
    expect bad_limit.exit_code == 2 and bad_limit.stderr.contains("must be from 0% to 100%")
  })
}

test "a quiz can't send control characters to the terminal" with scenarios {
  with_tool(() => {
    shown = run_command("", input: "title: \u{1b}[2J\nmatching: \u{1b}[2J\n- a = b")
    expect shown.exit_code == 0 and not shown.stdout.contains("\u{1b}")
    refused = run_command("", input: "\u{1b}[2J: a")
    expect refused.exit_code == 1 and not refused.stderr.contains("\u{1b}")
  })
}

test "a reader that goes away ends the tool with 141" with scenarios {
  with_tool(() => {
    process = start_command("quiz")
    process.close_output()
    expect process.wait_for_exit(1m) == 141
  })
}

// ---- With --habits

fn expect_report(options: Str, text: Str, expected: Str) {
  with_tool(() => {
    expect run_command(options, input: text) == CommandResult { stdout: expected }
  })
}

test "one tick each beats the suggested mark, and the plain report says to check" with scenarios {
  text = """
    selection: The apple
      right: la manzana
      wrong: la pera | la uva | la fresa

    selection: The bread
      right: el pan
      wrong: el queso | el huevo | el arroz

    selection: The milk
      right: la leche
      wrong: la sopa | la miel | la sal

    selection: The fish
      right: el pescado
      wrong: el pollo | el jamón | el aceite
    """
  plain = """
    Sensible guesses: 50,625
    Average score by guessing: 0.27 of 4

    Score  Chance  This or more
        0  75.88%       100.00%  ##############################
        1  21.68%        24.12%  #########
        2   2.32%         2.44%  #
        3   0.11%         0.11%
        4  <0.01%        <0.01%

    Suggested pass mark: 2 of 4
    The chance of guessing that or more is 2.44%, and your limit is 5%.

    Most guessable first  Share    Average  Full marks  Guesses
    1. The apple          6.67%  0.07 of 1       6.67%       15
    2. The bread          6.67%  0.07 of 1       6.67%       15
    3. The milk           6.67%  0.07 of 1       6.67%       15
    4. The fish           6.67%  0.07 of 1       6.67%       15

    """
  habits = """
    Habit   Average  Reaches 2  Own mark
    random     0.27      2.44%         2
    tick 1     1.00     26.17%         4
    tick 2     0.00      0.00%         1
    tick 3     0.00      0.00%         1
    tick 4     0.00      0.00%         1

    Safe pass mark: 4 of 4
    The best chance of that or more is 0.39% (tick 1).

    Exercise 1: tick 1 raises its share from 6.67% to 25.00%.
    Exercise 2: tick 1 raises its share from 6.67% to 25.00%.
    Exercise 3: tick 1 raises its share from 6.67% to 25.00%.
    Exercise 4: tick 1 raises its share from 6.67% to 25.00%.

    """
  expect_report("--habits", text, "{plain}\n{habits}")
  expect_report("", text, "{plain}\nA student with a habit may do better. Check with --habits.\n")
}

test "a habit makes the nearest possible number of ticks" with scenarios {
  text = """
    limit: 1 in 4

    selection: Which are colors?
      right: rojo | verde
      wrong: mesa | corremos
      not: corremos
      score: 1 per right

    selection: Which are animals?
      right: gato
      wrong: silla
      score: 1 per right
    """
  expected = """
    Sensible guesses: 21
    Average score by guessing: 38/21 of 3

    Score  Chance  This or more
        0    1/21             1  ###
        1     2/7         20/21  ##################
        2   10/21           2/3  ##############################
        3    4/21          4/21  ############

    Suggested pass mark: 3 of 3
    The chance of guessing that or more is 4/21, and your limit is 1 in 4.

    Most guessable first   Share   Average  Full marks  Guesses
    2. Which are animals?    2/3  2/3 of 1         2/3        3
    1. Which are colors?     4/7  8/7 of 2         2/7        7

    Warning: ticking every sensible option gets full marks in exercise 1.

    Warning: ticking every sensible option gets full marks in exercise 2.

    Habit   Average  Reaches 3  Own mark
    random    38/21       4/21         3
    tick 1      7/6          0         3
    tick 2      7/3        1/3      none
    tick 3        3          1      none

    No pass mark is safe at your limit of 1 in 4.
    The best chance of even 3 of 3 is 1 (tick 3).

    Exercise 1: tick 3 raises its share from 4/7 to 1.
    Exercise 2: tick 2 raises its share from 2/3 to 1.

    """
  expect_report("--habits --exact", text, expected)
}

test "one word may leave no mark safe" with scenarios {
  text = """
    limit: 10%

    word bank: Articles
      words: el | la | la | los | las | lo
      reuse: yes
      score: 2 if all right, 0.5 if at most 1 mistake
      - ___ mano = la
        only: el | la
      - ___ leche = la
        only: el | la
      - ___ crisis = la
        not: lo
      - ___ flores = las
        only: los | las
    """
  expected = """
    Sensible guesses: 32
    Average score by guessing: 5/32 of 2

    Score  Chance  This or more
        0   25/32             1  ##############################
      0.5    3/16          7/32  #######
        2    1/32          1/32  #

    Suggested pass mark: 1 of 2
    The chance of guessing that or more is 1/32, and your limit is 10%.

    Most guessable first  Share    Average  Full marks  Guesses
    1. Articles            5/64  5/32 of 2        1/32       32

    Habit     Average  Reaches 1  Own mark
    random       5/32       1/32         1
    one word    11/32        1/8      none

    No pass mark is safe at your limit of 10%.
    The best chance of even 2 of 2 is 1/8 (one word).

    Exercise 1: one word raises its share from 5/64 to 11/64.

    """
  expect_report("--habits --exact", text, expected)
}

test "ticks and one word go together, under --limit" with scenarios {
  text = """
    title: Unit 4
    limit: 20%

    selection: Which are fruit?
      right: pera | uva | fresa
      wrong: pan | comemos
      not: comemos
      choose: 2 to 5

    selection: Which are drinks?
      right: agua
      wrong: sal | arroz
      choose: 1 to 2

    selection: Which is a verb?
      right: comer
      wrong: mesa | rojo | ayer | con | muy
      choose: 1

    word bank: Ser or estar
      words: es | está
      reuse: yes
      - Ana ___ alta. = es
      - Luis ___ médico. = es
      - Hoy ___ lunes. = es

    matching: Ser or estar again
      reuse: yes
      - where it is = estar
      - how it feels = estar
      - what it is = ser

    ordering: A sentence
      sentence: yo como pan
    """
  expected = """
    Unit 4
    Sensible guesses: 152,064
    Average score by guessing: 5.61 of 14

    Score  Chance  This or more
        0   0.10%       100.00%
        1   0.88%        99.90%  #
        2   3.58%        99.02%  #####
        3   8.96%        95.45%  #############
        4  15.56%        86.49%  #######################
        5  19.99%        70.93%  ##############################
        6  19.64%        50.94%  #############################
        7  15.06%        31.30%  #######################
        8   9.20%        16.24%  ##############
        9   4.55%         7.04%  #######
       10   1.81%         2.49%  ###
       11   0.55%         0.67%  #
       12   0.11%         0.13%
       13   0.01%         0.01%
       14  <0.01%        <0.01%

    Suggested pass mark: 11 of 14
    The chance of guessing that or more is 0.67%, and your limit is 1%.

    Most guessable first    Share    Average  Full marks  Guesses
    4. Ser or estar        50.00%  1.50 of 3      12.50%        8
    5. Ser or estar again  50.00%  1.50 of 3      12.50%        8
    1. Which are fruit?    42.42%  1.27 of 3       9.09%       11
    6. A sentence          33.33%  1.00 of 3      16.67%        6
    2. Which are drinks?   16.67%  0.17 of 1      16.67%        6
    3. Which is a verb?    16.67%  0.17 of 1      16.67%        6

    Habit             Average  Reaches 11  Own mark
    random               5.61       0.67%        11
    tick 1               5.50       0.61%        11
    tick 2               5.17       0.26%        11
    tick 3               5.67       0.68%        11
    tick 4               6.17       0.52%        11
    one word             5.61       1.06%        12
    tick 1, one word     5.50       1.04%        12
    tick 2, one word     5.17       0.35%        11
    tick 3, one word     5.67       1.22%        12
    tick 4, one word     6.17       0.69%        11

    Safe pass mark: 12 of 14
    The best chance of that or more is 0.17% (tick 3, one word).

    Exercise 1: tick 4 raises its share from 42.42% to 66.67%.
    Exercise 2: tick 1 raises its share from 16.67% to 33.33%.

    """
  expect_report("--habits --limit 1%", text, expected)
}

test "a quiz with no habits still gets the table" with scenarios {
  text = """
    matching: Pets
      - cat = gato
      - dog = perro

    selection: Which is a bird?
      right: loro
      wrong: pez | vaca
      choose: 1
    """
  expected = """
    Sensible guesses: 6
    Average score by guessing: 1.33 of 3

    Score  Chance  This or more
        0  33.33%       100.00%  ##############################
        1  16.67%        66.67%  ###############
        2  33.33%        50.00%  ##############################
        3  16.67%        16.67%  ###############

    No pass mark meets your limit of 5%.
    The chance of guessing even 3 of 3 is 16.67%.

    Most guessable first   Share    Average  Full marks  Guesses
    1. Pets               50.00%  1.00 of 2      50.00%        2
    2. Which is a bird?   33.33%  0.33 of 1      33.33%        3

    Habit   Average  Reaches 3  Own mark
    random     1.33     16.67%      none

    No pass mark is safe at your limit of 5%.
    The best chance of even 3 of 3 is 16.67% (random).

    """
  expect_report("--habits", text, expected)
}

test "ticking nothing is a habit" with scenarios {
  text = """
    limit: 1 in 3

    selection: Which is misspelled?
      right: bentana
      wrong: puerta | techo | suelo
      choose: 0 to 2
      score: 2 if all right, 1 if at most 1 mistake
    """
  expected = """
    Sensible guesses: 11
    Average score by guessing: 6/11 of 2

    Score  Chance  This or more
        0    6/11             1  ##############################
        1    4/11          5/11  ####################
        2    1/11          1/11  #####

    Suggested pass mark: 2 of 2
    The chance of guessing that or more is 1/11, and your limit is 1 in 3.

    Most guessable first     Share    Average  Full marks  Guesses
    1. Which is misspelled?   3/11  6/11 of 2        1/11       11

    Habit   Average  Reaches 2  Own mark
    random     6/11       1/11         2
    tick 0        1          0         2
    tick 1      1/2        1/4         1
    tick 2      1/2          0         2

    Safe pass mark: 2 of 2
    The best chance of that or more is 1/4 (tick 1).

    Exercise 1: tick 0 raises its share from 3/11 to 1/2.

    """
  expect_report("--exact --habits", text, expected)
}

test "too many habits are refused after any mistake, and only with --habits" with scenarios {
  even = List.filled_by(50, at => "{2 * at + 2}").join(" | ")
  odd = List.filled_by(50, at => "{2 * at + 1}").join(" | ")
  text = "selection: Which are even?\nright: {even}\nwrong: {odd}\n"
  with_tool(() => {
    expect run_command("--habits", input: text) == CommandResult {
      exit_code: 1,
      stderr: "guessing: this quiz has too many habits to check: 101, where the most is 100. "
        + "Try a narrower `choose` in its longest selections\n",
    }

    expect run_command("--habits", input: text + "matching: A\n- dog")
      == CommandResult { exit_code: 1, stderr: "guessing: line 5: expected `- prompt = answer`\n" }
    plain = run_command("", input: text)
    expect plain.exit_code == 0 and plain.stdout.ends_with("Check with --habits.\n")
  })
}

// ---- With several answers in a blank

test "a second answer doubles a blank's chance" with scenarios {
  text = """
    word bank: Adjectives
      words: grande | enorme | roja | azul | frío
      - El elefante es ___. = grande | enorme
      - La sangre es ___. = roja
    """
  expected = """
    Sensible guesses: 20
    Average score by guessing: 0.60 of 2

    Score  Chance  This or more
        0  50.00%       100.00%  ##############################
        1  40.00%        50.00%  ########################
        2  10.00%        10.00%  ######

    No pass mark meets your limit of 5%.
    The chance of guessing even 2 of 2 is 10.00%.

    Most guessable first   Share    Average  Full marks  Guesses
    1. Adjectives         30.00%  0.60 of 2      10.00%       20

    """
  expect_report("", text, expected)
}

test "answers may have commas and slashes, and go with hints and bands" with scenarios {
  text = """
    limit: 20%

    matching: What would you say?
      words: hola | buenas | hola, qué tal | adiós | chao | gracias | él/ella
      group partings: adiós | chao
      - You arrive = hola | buenas | hola, qué tal
        not: partings
      - You leave = chao|adiós
      - he | she = él/ella
      score: 3 if all right, 1 if at most 1 mistake
    """
  expected = """
    Sensible guesses: 150
    Average score by guessing: 53/150 of 3

    Score   Chance  This or more
        0  109/150             1  ##############################
        1     7/30        41/150  ##########
        3     1/25          1/25  ##

    Suggested pass mark: 2 of 3
    The chance of guessing that or more is 1/25, and your limit is 20%.

    Most guessable first     Share      Average  Full marks  Guesses
    1. What would you say?  53/450  53/150 of 3        1/25      150

    """
  expect_report("--exact", text, expected)
}

test "several answers in a bank with reuse" with scenarios {
  text = """
    word bank: Articles
      words: el | la | un | una
      reuse: yes
      score: 1 per right, 0.5 off per wrong
      - Veo ___ gato. = el | un
      - Veo ___ casa. = la | una
      - Madrid es ___ capital de España. = la
        not: el

    ordering: A sentence
      sentence: Ana come pan
    """
  expected = """
    Sensible guesses: 288
    Average score by guessing: 1.75 of 6

    Score  Chance  This or more
        0  19.44%       100.00%  ####################
        1  29.17%        80.56%  ##############################
      1.5  11.11%        51.39%  ###########
      2.5  16.67%        40.28%  #################
        3  12.50%        23.61%  #############
        4   4.17%        11.11%  ####
      4.5   5.56%         6.94%  ######
        6   1.39%         1.39%  #

    Suggested pass mark: 5 of 6
    The chance of guessing that or more is 1.39%, and your limit is 5%.

    Most guessable first   Share    Average  Full marks  Guesses
    2. A sentence         33.33%  1.00 of 3      16.67%        6
    1. Articles           25.00%  0.75 of 3       8.33%       48

    A student with a habit may do better. Check with --habits.

    """
  expect_report("", text, expected)
}

test "one word is right in each blank that accepts it" with scenarios {
  text = """
    limit: 30%

    word bank: Prepositions
      reuse: yes
      - Voy ___ Madrid. = a | para
      - Es un regalo ___ ti. = para
      - Salimos ___ casa. = de | para | a
      - Vivo ___ Lima. = en
        not: a
    """
  expected = """
    Sensible guesses: 192
    Average score by guessing: 11/6 of 4

    Score  Chance  This or more
        0    1/16             1  #####
        1   29/96         15/16  ######################
        2   13/32         61/96  ##############################
        3   19/96         11/48  ###############
        4    1/32          1/32  ##

    Suggested pass mark: 3 of 4
    The chance of guessing that or more is 11/48, and your limit is 30%.

    Most guessable first  Share    Average  Full marks  Guesses
    1. Prepositions       11/24  11/6 of 4        1/32      192

    Habit     Average  Reaches 3  Own mark
    random       11/6      11/48         3
    one word     11/6        1/3         4

    Safe pass mark: 4 of 4
    The best chance of that or more is 1/32 (random).

    """
  expect_report("--habits --exact", text, expected)
}

fn expect_mistake(text: Str, message: Str) {
  with_tool(() => {
    expect run_command("", input: text)
      == CommandResult { exit_code: 1, stderr: "guessing: {message}\n" }
  })
}

test "a second answer doesn't join the bank" with scenarios {
  text = """
    matching: Things
      - the car = el coche | el auto
      - the house = la casa
    """
  expect_mistake(text, "line 2: `el auto` isn't one of this exercise's words")
}

test "a hint can't rule out a second answer" with scenarios {
  text = """
    word bank: Adjectives
      words: rojo | grande | roja
      group masculine: rojo
      - El coche es ___. = rojo | grande
        only: masculine
    """
  expect_mistake(text, "line 5: this hint rules out `grande`, which is a right answer")
}

test "an answer can't be empty" with scenarios {
  text = """
    word bank: Adjectives
      words: grande | enorme | roja
      - El elefante es ___. = grande | | enorme
    """
  expect_mistake(text, "line 3: there's a `|` with no word beside it")
}

// ---- Lines that could be misread

test "a slash, a dash or a question mark isn't a piece of a sentence" with scenarios {
  (sentence, piece) =
    each(("El gato / come / pan", "/"), ("El gato – come", "–"), ("Tu viens ici\u{a0}?", "?"))
  expect_mistake(
    "ordering: Cat\n  sentence: {sentence}\n",
    "line 2: `{piece}` has no letter or digit in it. Separate the pieces with bars (`|`)",
  )
}

test "a second = in a blank is pointed out" with scenarios {
  blank = each(
    "El elefante es ___. = grande = enorme",
    "big = grande, huge = enorme",
    "1 = grande | enorme - 2 = enorme",
  )
  text = """
    word bank: Adjectives
      words: grande | enorme | roja | azul | frío
      - La sangre es ___. = roja
      - {blank}
    """
  expect_mistake(
    text,
    "line 4: a blank has just one `=`. Give each blank its own line, and separate its answers "
      + "with bars (`|`)",
  )
}

test "an apostrophe or an ij is the same however it's typed, but œ isn't oe" with scenarios {
  text = """
    matching: Short forms
      - She is = 's
      - Tom has = ‘s
      - I am = 'm
      - We are = 're

    word bank: Spellings
      words: l´eau | l`eau | ĳs | cœur | coeur
      - water = l'eau
      - ice = ijs
    """
  expected = """
    Sensible guesses: 156
    Average score by guessing: 53/26 of 6

    Score  Chance  This or more
        0    7/78             1  #######
        1   19/78         71/78  ####################
        2   19/52           2/3  ##############################
        3  29/156        47/156  ###############
        4    1/13          3/26  ######
        5   5/156          1/26  ###
        6   1/156         1/156  #

    Suggested pass mark: 5 of 6
    The chance of guessing that or more is 1/26, and your limit is 5%.

    Most guessable first  Share    Average  Full marks  Guesses
    1. Short forms          3/8   3/2 of 4        1/12       12
    2. Spellings           7/26  7/13 of 2        1/13       13

    """
  expect_report("--exact", text, expected)
}

fn expect_run_on(text: Str, number: Int, rest: Str) {
  advice = "looks like a line of its own. Move it down, or reword this line"
  expect_mistake(text, "line {number}: `{rest}` {advice}")
}

test "a line can't swallow the next with no space between them" with scenarios {
  fruit = "selection: Fruit\nright: manzana\nwrong: mesa | silla | casa | perrochoose: 1\n"
  expect_run_on(fruit, 3, "choose: 1")
  expect_run_on("ordering: Cat\n  sentence: El gato come.# easy\n", 2, "# easy")
  limited = "title: Quiz 3limit: 1%\n\nordering: Cat\n  sentence: El gato come pan\n"
  expect_run_on(limited, 1, "limit: 1%")
}

test "nor with a bar between them" with scenarios {
  articles = """
    word bank: Articles
      words: el | la | los | las | reuse: yes
      - gato = el
      - casa = la
    """
  expect_run_on(articles, 2, "reuse: yes")
  expect_run_on("ordering: Cat\n  sentence: El | gato | come | # easy\n", 2, "# easy")
}

test "marks that only look like a mistake keep their report" with scenarios {
  text = """
    title: Quiz # 3

    ordering: A question
      sentence: Tu viens | ici | ?

    ordering: Cats
      sentence: 猫が 2 匹。

    word bank: Notes
      words: do | do# | re | #5
      - C sharp = do#

    selection: Which is right: a or b?
      right: uno + uno = dos
      wrong: uno + uno = tres
      score: 1 per right, 0.33 off per wrong
    """
  expected = """
    Quiz # 3
    Sensible guesses: 432
    Average score by guessing: 421/150 of 8

    Score  Chance  This or more
        0    1/36             1  #####
     0.67    1/36         35/36  #####
        1  13/108         17/18  ####################
     1.67    5/54        89/108  ###############
        2  79/432        79/108  ##############################
     2.67  13/144        79/144  ###############
        3    5/36         11/24  #######################
     3.67   7/144         23/72  ########
        4  43/432         13/48  ################
     4.67  11/216        37/216  ########
        5   7/108        13/108  ###########
     5.67    1/72          1/18  ##
        6    1/48          1/24  ###
     6.67   1/144          1/48  #
        7   1/108          1/72  ##
     7.67   1/432         1/216
        8   1/432         1/432

    Suggested pass mark: 5.68 of 8
    The chance of guessing that or more is 1/24, and your limit is 5%.

    Most guessable first          Share       Average  Full marks  Guesses
    4. Which is right: a or b?  167/300  167/300 of 1         1/3        3
    1. A question                   1/3        1 of 3         1/6        6
    2. Cats                         1/3        1 of 3         1/6        6
    3. Notes                        1/4      1/4 of 1         1/4        4

    A student with a habit may do better. Check with --habits.

    """
  expect_report("--exact", text, expected)
}
