import random
import ./drawn_exercises { draw_exercise }
import ./fraction { Fraction }
import ./mistake { Mistake }
import ./typed_quizzes { quiz_of }

fn only_exercise(text: Str) -> Exercise { quiz_of(text).exercises[0] }

fn chances(scores: Distribution) -> Map<Int, Text> {
  Map.of(scores.ways.entry_list(), entry => (entry.key.units, scores.chance(entry.value).exact()))
}

fn listed_chances(scores: [Int]) -> Map<Int, Text> {
  Map.of(
    Set.of(scores).keys(),
    score => (score, Fraction(scores.count(other => other == score), scores.size).exact()),
  )
}

test "each habit scores what writing out its sheets does" {
  var rng = random.new(each(0..300))
  drawn = draw_exercise(edit rng)
  exercise = only_exercise("{drawn.heading}: Drawn\n{drawn.lines.join("\n")}")
  scores = scores_by_habit(exercise, UntickedScores(exercise))
  numbers: List<Size?> = [none, 0, 1, 2, 3, 4, 5, 6, 7, 8]
  for ticks in numbers {
    for one_word in [false, true] {
      expect chances(scores[Habit { ticks, one_word }.within(exercise.task)])
        == listed_chances(drawn.scores_with(ticks.map(number => Int(number)), one_word))
    }
  }
}

test "a bank that can be counted may still be too large for `one word`" {
  blanks = List.filled_by(30, at => "- {at} = word{at}").join("\n")
  exercise = only_exercise("\nmatching: Wide\nreuse: yes\n{blanks}")
  expect exercise.scores(steps: 4000) succeeds
  expect UntickedScores(exercise, steps: 4000) fails Mistake { line: 2, .. }
  expect scores_by_habit(exercise, UntickedScores(exercise)).size == 2
}
