// What each habit scores on one exercise.
import ./budget { Budget, most_steps }
import ./credit { tallies }
import ./distribution { Distribution }
import ./exercise { AnySheets, Exercise, score_tallies, tally_blanks }
import ./habit { Habit, at_random }
import ./one_word

// What the habits without ticks score. Counting these shows whether the exercise is too large,
// since ticks take the same steps as a random guess. So ticks can wait until the quiz has passed.
pub data UntickedScores {
  random: Distribution,
  one_word: Distribution?,  // Only an exercise with reuse has it.
}

pub spec fn UntickedScores.describes(self, exercise: Exercise) -> Bool {
  @random.describes(exercise.guesses())
    and if @one_word is some(scores) {
      scores.describes(Habit { one_word: true }.guesses(exercise))
    }
}

// It fails if either count would take more than `steps`.
pub fn UntickedScores.new(exercise: Exercise, steps: Int = most_steps) -> UntickedScores {
  claim if succeeds { result.describes(exercise) }
  claim if succeeds { identical(result.random, exercise.scores(steps)) }

  random = exercise.scores(steps)
  :with_reuse(board) = exercise.task else return UntickedScores { random, one_word: none }
  var budget = Budget(exercise.line, steps)
  counts = tally_blanks(board, one_word.count(board, edit budget))
  spec sheets = AnySheets { marked: Habit { one_word: true }.marked_sheets(exercise.task) }
  prove tallies(counts, sheets.marked)
  UntickedScores { random, one_word: score_tallies(counts, exercise.credit) }
}

// It has an entry for each thing that `Habit.within` can give.
pub fn scores_by_habit(exercise: Exercise, unticked: UntickedScores) -> Map<Habit, Distribution> {
  proved require unticked.describes(exercise)
  claim if succeeds {
    every habit, scored in result { scored.describes(habit.guesses(exercise)) }
  }

  var scores = Map<Habit, Distribution>()
  scores[at_random] = unticked.random
  if unticked.one_word is some(scored) { scores[Habit { one_word: true }] = scored }
  if exercise.task is :selection(selection) and selection.has_choice_of_ticks() {
    var budget = Budget(exercise.line)
    counts = selection.count(edit budget)
    for ticks in selection.fewest..=selection.most_ticks() {
      ticked = counts.filter(row => row.0.right + row.0.wrong == ticks)
      spec sheets = AnySheets { marked: Habit { ticks }.marked_sheets(exercise.task) }
      prove tallies(ticked, sheets.marked)
      scores[Habit { ticks }] = score_tallies(ticked, exercise.credit)
    }
  }

  scores
}
