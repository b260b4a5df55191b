// These tests run the real main on a simulated machine.
import random
import server/scenarios { CommandResult, run_command, start_command }
import ./drawn_quizzes { DrawnQuiz, draw_limit, draw_quiz, without_padding }

const animals = """
  title: Unit 1
  matching: Animals
  - dog = perro
  - cat = gato
  - cow = vaca
  - hen = gallina
  """

fn with_tool(scene: fn()) {
  scenarios.run(main, autostart: false, files: [("quiz", animals)], scene)
}

test "the whole report" with scenarios {
  expected = """
    Unit 1
    Sensible guesses: 24
    Average score by guessing: 1.00 of 4

    Score  Chance  This or more
        0  37.50%       100.00%  ##############################
        1  33.33%        62.50%  ###########################
        2  25.00%        29.17%  ####################
        4   4.17%         4.17%  ###

    Suggested pass mark: 3 of 4
    The chance of guessing that or more is 4.17%, and your limit is 5%.

    Most guessable first   Share    Average  Full marks  Guesses
    1. Animals            25.00%  1.00 of 4       4.17%       24

    """
  with_tool(() => {
    expect run_command("quiz") == CommandResult { stdout: expected }
    expect run_command("", input: animals) == CommandResult { stdout: expected }
  })
}

test "exact fractions, and a limit that no pass mark meets" with scenarios {
  expected = """
    Unit 1
    Sensible guesses: 24
    Average score by guessing: 1 of 4

    Score  Chance  This or more
        0     3/8             1  ##############################
        1     1/3           5/8  ###########################
        2     1/4          7/24  ####################
        4    1/24          1/24  ###

    No pass mark meets your limit of 4%.
    The chance of guessing even 4 of 4 is 1/24.

    Most guessable first  Share  Average  Full marks  Guesses
    1. Animals              1/4   1 of 4        1/24       24

    """
  with_tool(() => {
    expect run_command("quiz --exact --limit 4%") == CommandResult { stdout: expected }
  })
}

test "a drawn quiz keeps its own limit, unless --limit gives another" with scenarios {
  var rng = random.new(each(0..20))
  drawn = draw_quiz(edit rng)
  limit = draw_limit(edit rng, drawn.sheets)
  with_tool(() => {
    expect without_padding(run_command("", input: drawn.file).stdout) == drawn.report(false)
    overridden = run_command("--exact --limit '{limit.written}'", input: drawn.file)
    expect without_padding(overridden.stdout) == DrawnQuiz { ..drawn, limit }.report(true)
    with_habits = run_command("--habits --exact --limit '{limit.written}'", input: drawn.file)
    expect without_padding(with_habits.stdout)
      == DrawnQuiz { ..drawn, limit }.report_with_habits(true)
  })
}

test "the tutor is warned if ticking everything pays" with scenarios {
  fruit = "selection: Fruit\nright: pera | uva\nwrong: mesa\n"
  with_tool(() => {
    mention = "\nA student with a habit may do better. Check with --habits.\n"
    (pays, ending) = each(
      ("score: 1 per right", mention),
      ("score: 1 per right\nnot: mesa", mention),
      ("not: mesa\nchoose: 2", ""),
    )
    expect run_command("", input: fruit + pays).stdout.ends_with(
      "\nWarning: ticking every sensible option gets full marks in exercise 1.\n{ending}"
    )
    harmless = each("", "score: 1 per right\nchoose: 2")
    result = run_command("", input: fruit + harmless)
    expect result.exit_code == 0 and not result.stdout.contains("Warning")
  })
}

test "hints that rule out every wrong option bring the warning, and the same numbers"
    with scenarios {
  plurals = """
    selection: Las ___ son rojas
    right: fresas | cerezas
    wrong: plátano | limón
    not: plátano | limón
    """
  expected = """
    Sensible guesses: 3
    Average score by guessing: 4/3 of 2

    Score  Chance  This or more
        1     2/3             1  ##############################
        2     1/3           1/3  ###############

    No pass mark meets your limit of 5%.
    The chance of guessing even 2 of 2 is 1/3.

    Most guessable first  Share   Average  Full marks  Guesses
    1. Las ___ son rojas    2/3  4/3 of 2         1/3        3

    Warning: ticking every sensible option gets full marks in exercise 1.

    A student with a habit may do better. Check with --habits.

    """
  with_tool(() => {
    expect run_command("--exact", input: plurals) == CommandResult { stdout: expected }
  })
}

test "options that are separated by commas are pointed out" with scenarios {
  with_tool(() => {
    fruits = "selection: Fruits\nright: manzana, pera\nwrong: mesa, silla, libro\n"
    expect run_command("", input: fruits) == CommandResult {
      exit_code: 1,
      stderr: "guessing: line 2: a comma doesn't separate options. Separate them by `|`, "
        + "or end the line with `|` if it's one option\n",
    }
  })
}

test "a sentence that wasn't cut is pointed out" with scenarios {
  with_tool(() => {
    expect run_command("", input: "ordering: Introductions\nsentence: 私は学生です\n")
      == CommandResult {
        exit_code: 1,
        stderr: "guessing: line 2: this sentence is just one piece, so every guess would be right. "
          + "Separate the pieces by `|`\n",
      }
  })
}

test "a sentence of 16 words with many hints isn't too large" with scenarios {
  sentence = """
    ordering: Long sentence
    sentence: Ayer mi hermana compró una camisa blanca en el mercado del pueblo con su amiga y
    only after una: camisa | hermana | amiga | blanca
    only after el: mercado | pueblo
    only after del: mercado | pueblo
    only after mi: hermana | camisa | mercado | pueblo | amiga
    only after su: hermana | camisa | mercado | pueblo | amiga
    only after en: mi | una | el | su
    only after con: mi | una | el | su
    """
  expected = """
    Sensible guesses: 905,748,480
    Average score by guessing: 1.06 of 16

    Score  Chance  This or more
        0  39.34%       100.00%  ##############################
        1  32.17%        60.66%  #########################
        2  17.30%        28.49%  #############
        3   7.31%        11.19%  ######
        4   2.65%         3.87%  ##
        5   0.87%         1.22%  #
        6   0.26%         0.36%
        7   0.07%         0.10%
        8   0.02%         0.03%
        9  <0.01%         0.01%
       10  <0.01%        <0.01%
       11  <0.01%        <0.01%
       12  <0.01%        <0.01%
       13  <0.01%        <0.01%
       14  <0.01%        <0.01%
       16  <0.01%        <0.01%

    Suggested pass mark: 4 of 16
    The chance of guessing that or more is 3.87%, and your limit is 5%.

    Most guessable first  Share     Average  Full marks      Guesses
    1. Long sentence      6.62%  1.06 of 16      <0.01%  905,748,480

    """
  with_tool(() => {
    expect run_command("", input: sentence) == CommandResult { stdout: expected }
  })
}

test "each way to fail" with scenarios {
  with_tool(() => {
    expect run_command("", input: "matching: A\n- dog")
      == CommandResult { exit_code: 1, stderr: "guessing: line 2: expected `- prompt = answer`\n" }
    expect run_command("x")
      == CommandResult { exit_code: 2, stderr: "guessing: \"x\": no such file or folder\n" }
    bad_limit = run_command("quiz --limit 5")
    expect bad_limit.exit_code == 2 and bad_limit.stderr.contains("must be from 0% to 100%")
  })
}

test "a quiz can't send control characters to the terminal" with scenarios {
  with_tool(() => {
    shown = run_command("", input: "title: \u{1b}[2J\nmatching: \u{1b}[2J\n- a = b")
    expect shown.exit_code == 0 and not shown.stdout.contains("\u{1b}")
    refused = run_command("", input: "\u{1b}[2J: a")
    expect refused.exit_code == 1 and not refused.stderr.contains("\u{1b}")
  })
}

test "a reader that goes away ends the tool with 141" with scenarios {
  with_tool(() => {
    process = start_command("quiz")
    process.close_output()
    expect process.wait_for_exit(1m) == 141
  })
}
