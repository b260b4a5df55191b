// Puts a quiz's results into words and tables.
import big { Nat }
import printf
import unicode
import ./analysis { Analysis }
import ./counting
import ./distribution { Distribution }
import ./fraction { Fraction, nat }
import ./habit { habits_of }
import ./habit_analysis { HabitAnalysis }
import ./limit { Limit }
import ./points { show }
import ./quiz { Quiz }

const longest_bar = 30

pub type Style = rounded | exact

pub fn write(quiz: Quiz, style: Style) -> Text uses nothing {
  results = counting.analyze(quiz)
  random_guessing(quiz, results, style) + mention_habits(quiz)
}

pub fn write_with_habits(quiz: Quiz, style: Style) -> Text uses nothing {
  results = counting.analyze_with_habits(quiz)
  [
    random_guessing(quiz, results.plain, style),
    habit_table(results, style),
    safe_verdict(results, quiz.limit, style),
  ].join("\n") + raised_shares(results, style)
}

fn random_guessing(quiz: Quiz, results: Analysis, style: Style) -> Text {
  [
    summary(quiz, results, style),
    score_table(results.scores, style),
    verdict(results, quiz.limit, style),
    ranking(quiz, results, style),
  ].join("\n") + warnings(quiz)
}

fn Style.chance(self, chance: Fraction) -> Text {
  match self {
    :rounded => chance.percent()
    :exact => chance.exact()
  }
}

fn Style.average(self, scores: Distribution) -> Text {
  match self {
    :rounded => scores.average().rounded()
    :exact => scores.average().exact()
  }
}

fn summary(quiz: Quiz, results: Analysis, style: Style) -> Text {
  heading = if quiz.title is some(title) { "{printf.replace_control_chars(title)}\n" } else { "" }
  heading
    + "Sensible guesses: {results.scores.total.decimal().with_commas()}\n"
    + "Average score by guessing: {style.average(results.scores)} of {show(results.full_marks)}\n"
}

fn score_table(scores: Distribution, style: Style) -> Text {
  var likeliest = Nat.zero()
  for _, ways in scores.ways {
    if ways.compare(likeliest) > 0 { likeliest = ways }
  }

  var rows = List<List<Text>>(), reaching = Nat.zero()
  for entry in reverse scores.ways.entry_list().sorted_by(entry => entry.key) {
    reaching = reaching.add(entry.value)
    var row: List<Text> = [
      show(entry.key),
      style.chance(scores.chance(entry.value)),
      style.chance(scores.chance(reaching)),
    ]
    length = bar_length(entry.value, likeliest)
    if length > 0 { row.push("#".repeat(length)) }
    rows.push(row)
  }

  rows.push(["Score", "Chance", "This or more"])
  unicode.format_table(rows.reversed(), [:right, :right, :right])
}

fn bar_length(ways: Nat, likeliest: Nat) -> Int {
  length = ways.mul(nat(longest_bar)).to_integer().div_rounded(likeliest.to_integer(), :half_up)
  length?.to_int() else panic("some guess is the likeliest, and no bar is longer than its")
}

fn verdict(results: Analysis, limit: Limit, style: Style) -> Text {
  out_of = show(results.full_marks)
  to_reach = results.mark_or_full_marks(results.pass_mark)
  chance = style.chance(results.scores.chance_to_reach(to_reach))
  mark = results.pass_mark
    else return "No pass mark meets your limit of {limit}.\n"
      + "The chance of guessing even {out_of} of {out_of} is {chance}.\n"

  "Suggested pass mark: {show(mark)} of {out_of}\n"
    + "The chance of guessing that or more is {chance}, and your limit is {limit}.\n"
}

fn ranking(quiz: Quiz, results: Analysis, style: Style) -> Text {
  var rows: List<List<Text>> = [
    ["Most guessable first", "Share", "Average", "Full marks", "Guesses"],
  ]
  for part in results.ranking {
    rows.push([
      "{part.number}. {quiz.exercises[part.number - 1].title}",
      style.chance(part.share),
      "{style.average(part.scores)} of {show(part.full_marks)}",
      style.chance(part.chance_of_full_marks),
      part.scores.total.decimal().with_commas(),
    ])
  }

  unicode.format_table(rows, [:left, :right, :right, :right, :right])
}

fn warnings(quiz: Quiz) -> Text {
  var text = ""
  for index, exercise in quiz.exercises {
    if exercise.rewards_ticking_everything() {
      text.add(
        "\nWarning: ticking every sensible option gets full marks in exercise {index + 1}.\n"
      )
    }
  }

  text
}

fn mention_habits(quiz: Quiz) -> Text {
  if habits_of(quiz.exercises).size == 1 { return "" }
  "\nA student with a habit may do better. Check with --habits.\n"
}

fn habit_table(results: HabitAnalysis, style: Style) -> Text {
  mark = results.plain.mark_or_full_marks(results.plain.pass_mark)
  var rows: List<List<Text>> = [["Habit", "Average", "Reaches {show(mark)}", "Own mark"]]
  for outcome in results.outcomes {
    rows.push([
      "{outcome.habit}",
      style.average(outcome.scores),
      style.chance(outcome.scores.chance_to_reach(mark)),
      outcome.own_mark.map(own => show(own)) else "none",
    ])
  }

  unicode.format_table(rows, [:left, :right, :right, :right])
}

fn safe_verdict(results: HabitAnalysis, limit: Limit, style: Style) -> Text {
  out_of = show(results.plain.full_marks)
  strongest = results.outcomes[results.strongest]
  chance = strongest.scores.chance_to_reach(results.plain.mark_or_full_marks(results.safe_mark))
  best = "{style.chance(chance)} ({strongest.habit})"
  mark = results.safe_mark
    else return "No pass mark is safe at your limit of {limit}.\n"
      + "The best chance of even {out_of} of {out_of} is {best}.\n"

  "Safe pass mark: {show(mark)} of {out_of}\nThe best chance of that or more is {best}.\n"
}

fn raised_shares(results: HabitAnalysis, style: Style) -> Text {
  var text = ""
  for index, part in results.plain.parts {
    raise = results.raises[index] else continue
    text.add(
      "Exercise {part.number}: {raise.habit} raises its share "
        + "from {style.chance(part.share)} to {style.chance(raise.share)}.\n"
    )
  }

  if text.is_empty() { "" } else { "\n{text}" }
}
