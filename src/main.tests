// The command's input, options and exit codes. The command_ tests have its reports and messages.
import random
import server/scenarios { CommandResult, run_command, start_command }
import ./command_helpers { animals, expect_mistake, expect_report, with_tool }
import ./drawn_quizzes { DrawnQuiz, draw_limit, draw_quiz, without_padding }

test "the whole report" with scenarios {
  expected = """
    Unit 1
    Sensible guesses: 24
    Average score by guessing: 1.00 of 4

    Score  Chance  This or more
        0  37.50%       100.00%  ##############################
        1  33.33%        62.50%  ###########################
        2  25.00%        29.17%  ####################
        4   4.17%         4.17%  ###

    Suggested pass mark: 3 of 4
    The chance of guessing that or more is 4.17%, and your limit is 5%.

    Most guessable first   Share    Average  Full marks  Guesses
    1. Animals            25.00%  1.00 of 4       4.17%       24

    """
  expect_report("", animals, expected)
  with_tool(() => {
    expect run_command("quiz") == CommandResult { stdout: expected }
  })
}

test "exact fractions, and a limit that no pass mark meets" with scenarios {
  expected = """
    Unit 1
    Sensible guesses: 24
    Average score by guessing: 1 of 4

    Score  Chance  This or more
        0     3/8             1  ##############################
        1     1/3           5/8  ###########################
        2     1/4          7/24  ####################
        4    1/24          1/24  ###

    No pass mark meets your limit of 4%.
    The chance of guessing even 4 of 4 is 1/24.

    Most guessable first  Share  Average  Full marks  Guesses
    1. Animals              1/4   1 of 4        1/24       24

    """
  with_tool(() => {
    expect run_command("quiz --exact --limit 4%") == CommandResult { stdout: expected }
  })
}

test "a drawn quiz keeps its own limit, unless --limit gives another" with scenarios {
  var rng = random.new(each(0..20))
  drawn = draw_quiz(edit rng)
  limit = draw_limit(edit rng, drawn.sheets)
  with_tool(() => {
    expect without_padding(run_command("", input: drawn.file).stdout) == drawn.report(false)
    overridden = run_command("--exact --limit '{limit.written}'", input: drawn.file)
    expect without_padding(overridden.stdout) == DrawnQuiz { ..drawn, limit }.report(true)
    with_habits = run_command("--habits --exact --limit '{limit.written}'", input: drawn.file)
    expect without_padding(with_habits.stdout)
      == DrawnQuiz { ..drawn, limit }.report_with_habits(true)
  })
}

test "each way to fail" with scenarios {
  expect_mistake("matching: A\n- dog", "line 2: expected `- prompt = answer`")
  with_tool(() => {
    expect run_command("x")
      == CommandResult { exit_code: 2, stderr: "guessing: \"x\": no such file or folder\n" }
    bad_limit = run_command("quiz --limit {each("5", "101%")}")
    expect bad_limit.exit_code == 2 and bad_limit.stderr.contains("must be from 0% to 100%")
  })
}

test "a quiz can't send control characters to the terminal" with scenarios {
  with_tool(() => {
    shown = run_command("", input: "title: \u{1b}[2J\nmatching: \u{1b}[2J\n- a = b")
    expect shown.exit_code == 0 and not shown.stdout.contains("\u{1b}")
    refused = run_command("", input: "\u{1b}[2J: a")
    expect refused.exit_code == 1 and not refused.stderr.contains("\u{1b}")
  })
}

test "a reader that goes away ends the tool with 141" with scenarios {
  with_tool(() => {
    process = start_command("quiz")
    process.close_output()
    expect process.wait_for_exit(1m) == 141
  })
}
