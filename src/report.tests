// Whole quizzes, from the file's bytes to the report.
import random
import ./credit
import ./drawn_quizzes { draw_quiz, without_padding }
import ./mistake { Mistake }

const readme: [u8] = embed "../README.md"
const colors: [u8] = embed "../examples/colors.quiz"
const market: [u8] = embed "../examples/market.quiz"

// Whatever the file holds, it's refused with a mistake, or its results make sense.
fn check_quiz(bytes: [u8]) {
  parsed = quiz.read(bytes) catch Mistake(_) { return }
  results = counting.analyze(parsed)
  scores = results.scores.ways.keys()
  step = credit.common_step(parsed.exercises.map(exercise => exercise.credit))

  // The answer key is a sensible guess, and nothing beats it.
  expect scores.max() == results.full_marks
  expect scores.all(score => score >= 0 and score.units % step.units == 0)

  // The first row's chance of "this or more" is the sum of all the printed rows.
  first_row = score_table(results.scores, :exact).lines()[1]
  expect first_row.words().get(2) == "1"
  expect write(parsed, :rounded).contains("No pass mark") == (results.pass_mark is none)

  // Habits leave that report as it is, and never make a lower mark look safe.
  expect write_with_habits(parsed, :exact).starts_with(random_guessing(parsed, results, :exact))
  habits = counting.analyze_with_habits(parsed)
  if habits.safe_mark is some(safe) { expect results.pass_mark is some(mark) and mark <= safe }
  for outcome in habits.outcomes {
    expect outcome.scores.chance_to_reach(0).exact() == "1"
    expect outcome.scores.ways.all((score, _) => results.scores.ways.has(score))
  }
}

test "the README's first example prints what it shows" {
  shown = (readme.utf8() else panic("it's text")).replace("\n    ", "\n")
  expect shown.contains(colors.utf8() else panic("it's text"))
  expect shown.contains(write(quiz.read(colors), :rounded))
}

test "the example quiz" {
  check_quiz(market)

  // These figures come from a separate listing of every guess at each exercise.
  printed = write(quiz.read(market), :rounded)
  expect printed.contains("Sensible guesses: 11,980,800\n")
  expect printed.contains(
    "Suggested pass mark: 8 of 16\nThe chance of guessing that or more is 3.75%"
  )
}

test "a quiz with a damaged byte" (position: u16, new_byte: u8?) {
  var bytes = copy market
  index = Int(position) % bytes.size
  if new_byte is some(byte) { bytes[index] = byte } else { bytes.truncate(index) }
  check_quiz(bytes)
}

test "a quiz with a line left out, repeated or moved" {
  lines = (market.utf8() else panic("it's text")).lines()
  var changed = copy lines
  moved = changed.remove(each(0..lines.size))
  check_quiz(changed.join("\n"))
  for at in 0..changed.size by 5 {
    check_quiz((changed[..at] + [moved] + changed[at..]).join("\n"))
    check_quiz((lines[..at] + [moved] + lines[at..]).join("\n"))
  }
}

fn check_drawn_quiz(seed: Int) {
  var rng = random.new(seed)
  drawn = draw_quiz(edit rng)
  parsed = quiz.read(drawn.file)
  for style in Style.all {
    // The file is on both sides so that a failure shows it.
    expect (drawn.file, without_padding(write(parsed, style)))
      == (drawn.file, drawn.report(is_exact: style == :exact))
    expect (drawn.file, without_padding(write_with_habits(parsed, style)))
      == (drawn.file, drawn.report_with_habits(is_exact: style == :exact))
  }
}

test "a drawn quiz's report says what writing out every sheet does" (seed: Int) {
  check_drawn_quiz(seed)
}

// Generated seeds lean toward the same few numbers.
test "so do three hundred different ones" { check_drawn_quiz(each(0..300)) }
