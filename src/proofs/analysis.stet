// How the exercises add up to a quiz.
part of analysis

import ../combining { pair_up }
import ../exercise { guesses_are_in_range }

spec fn are_steps_up_to(guesses: [Points], most: Points, hundredths: Int) -> Bool {
  hundredths > 0
    and most.units % hundredths == 0
    and every got in guesses { 0 <= got <= most and got.units % hundredths == 0 }
}

proof fn pairs_are_in_range(
  firsts: [Points],
  first_most: Points,
  seconds: [Points],
  second_most: Points,
  hundredths: Int,
) {
  require are_steps_up_to(firsts, first_most, hundredths),
    are_steps_up_to(seconds, second_most, hundredths)
  claim are_steps_up_to(pair_up(firsts, seconds), first_most + second_most, hundredths)
}

proof fn totals_are_in_range(exercises: [Exercise], hundredths: Int) {
  require hundredths > 0, every exercise in exercises { exercise.credit.goes_by(hundredths) }
  decreases exercises.size
  claim are_steps_up_to(
    quiz_guesses(exercises),
    exercises.sum(exercise => exercise.perfect_score()),
    hundredths,
  )

  if exercises.last() is some(last) {
    earlier = exercises[..exercises.size - 1]
    totals_are_in_range(earlier, hundredths)
    guesses_are_in_range(last, hundredths)
    prove exercises.map(exercise => exercise.guesses())[..earlier.size]
      == earlier.map(exercise => exercise.guesses())
    pairs_are_in_range(
      quiz_guesses(earlier),
      earlier.sum(exercise => exercise.perfect_score()),
      last.guesses(),
      last.perfect_score(),
      hundredths,
    )
  }
}
