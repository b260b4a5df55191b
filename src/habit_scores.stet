// What each habit scores on one exercise.
import ./budget { Budget, most_steps }
import ./credit { tallies }
import ./distribution { Distribution }
import ./exercise { AnySheets, Exercise, score_tallies, tally_blanks }
import ./habit { Habit, at_random }
import ./one_word

// It has an entry for each thing that `Habit.within` can give. `random` is what a random guess
// scores. It fails if counting would take more than `steps`.
pub fn scores_by_habit(
  exercise: Exercise,
  random: Distribution,
  steps: Int = most_steps,
) -> Map<Habit, Distribution> {
  proved require random.describes(exercise.guesses())
  claim if succeeds {
    every habit, scored in result { scored.describes(habit.guesses(exercise)) }
  }

  var budget = Budget(exercise.line, steps), scores = Map<Habit, Distribution>()
  scores[at_random] = random
  match exercise.task {
    :each_word_once(_) => {}
    :with_reuse(board) => {
      counts = tally_blanks(board, one_word.count(board, edit budget))
      spec sheets = AnySheets { marked: Habit { one_word: true }.marked_sheets(exercise.task) }
      prove tallies(counts, sheets.marked)
      scores[Habit { one_word: true }] = score_tallies(counts, exercise.credit)
    }
    :selection(selection) => if selection.has_choice_of_ticks() {
      counts = selection.count(edit budget)
      for ticks in selection.fewest..=selection.most_ticks() {
        ticked = counts.filter(row => row.0.right + row.0.wrong == ticks)
        spec sheets = AnySheets { marked: Habit { ticks }.marked_sheets(exercise.task) }
        prove tallies(ticked, sheets.marked)
        scores[Habit { ticks }] = score_tallies(ticked, exercise.credit)
      }
    }
  }

  scores
}

// Fails if the exercise's habits are too much work, given that it can be counted without them.
// Ticks take the same steps as a random guess, so only `one word` can be.
pub fn check_size(exercise: Exercise) {
  :with_reuse(board) = exercise.task else return
  var budget = Budget(exercise.line)
  _ = one_word.count(board, edit budget)
}
