// Why the highest of the habits' own marks is the lowest that's safe from them all.
part of habit_analysis

import ../pass_mark { meets_limit }

proof fn ticks_need_a_choice(habit: Habit, exercise: Exercise) {
  require not exercise.task.has_choice_of_ticks()
  claim Habit { ..habit, ticks: none }.guesses(exercise) == habit.guesses(exercise)

  prove Habit { ..habit, ticks: none }.within(exercise.task) == habit.within(exercise.task)
}

proof fn lowest_is_own_mark(
  mark: Points?,
  scores: Distribution,
  guesses: [Points],
  limit: Fraction,
  plain: Analysis,
) {
  require scores.describes(guesses), plain.step > 0
  require if mark is some(lowest) {
    0 <= lowest <= plain.full_marks
      and lowest.units % plain.step.units == 0
      and meets_limit(scores, lowest, limit)
      and (lowest == 0 or not meets_limit(scores, lowest - plain.step, limit))
  } else {
    not meets_limit(scores, plain.full_marks, limit)
  }

  claim is_own_mark(mark, guesses, limit, plain) and scores.total.value() == guesses.size

  distribution.chances_count_guesses(scores, guesses, plain.full_marks)
  if mark is some(lowest) {
    distribution.chances_count_guesses(scores, guesses, lowest)
    distribution.chances_count_guesses(scores, guesses, lowest - plain.step)
  }
}

spec fn is_highest(mark: Points, outcomes: [Outcome]) -> Bool {
  mark >= 0
    and (every outcome in outcomes { outcome.own_mark is some(own) and own <= mark })
    and (mark == 0 or any outcome in outcomes { outcome.own_mark == mark })
}

proof fn highest_is_safe(
  outcomes: [Outcome],
  mark: Points,
  exercises: [Exercise],
  limit: Fraction,
  plain: Analysis,
) {
  require is_highest(mark, outcomes)
  require every outcome in outcomes { outcome.is_about(exercises, limit, plain) }
  claim every outcome in outcomes {
    rarely_reach(guesses_with(outcome.habit, exercises), mark, limit)
  }
}

proof fn none_lower_is_safe(
  outcomes: [Outcome],
  mark: Points,
  exercises: [Exercise],
  limit: Fraction,
  plain: Analysis,
) {
  require is_highest(mark, outcomes), plain.step > 0
  require every outcome in outcomes { outcome.is_about(exercises, limit, plain) }
  claim every lower: Points {
    if 0 <= lower <= mark - plain.step {
      any outcome in outcomes {
        not rarely_reach(guesses_with(outcome.habit, exercises), lower, limit)
      }
    }
  }
}

proof fn none_is_safe(
  outcomes: [Outcome],
  exercises: [Exercise],
  limit: Fraction,
  plain: Analysis,
) {
  require outcomes.any(outcome => outcome.own_mark is none)
  require every outcome in outcomes { outcome.is_about(exercises, limit, plain) }
  claim every mark: Points {
    if mark <= plain.full_marks {
      any outcome in outcomes {
        not rarely_reach(guesses_with(outcome.habit, exercises), mark, limit)
      }
    }
  }
}

spec fn is_share(share: Fraction, habit: Habit, exercise: Exercise) -> Bool {
  guesses = habit.guesses(exercise)
  share.numerator.value() == guesses.sum(got => got.units)
    and share.denominator.value() == guesses.size * exercise.perfect_score().units
}

proof fn share_counts_guesses(scores: Distribution, habit: Habit, exercise: Exercise) {
  require scores.describes(habit.guesses(exercise))
  claim scores.total.value() == habit.guesses(exercise).size
    and scores.hundredths() == habit.guesses(exercise).sum(got => got.units)

  distribution.chances_count_guesses(scores, habit.guesses(exercise), 0)
  distribution.hundredths_add_up_guesses(scores, habit.guesses(exercise))
}

proof fn compare_shares(
  share: Fraction,
  habit: Habit,
  other_share: Fraction,
  other: Habit,
  exercise: Exercise,
) {
  require is_share(share, habit, exercise), is_share(other_share, other, exercise)
  claim share.is_above(other_share) == scores_more(habit, other, exercise)

  prove exercise.perfect_score().units > 0
}

// Whatever a habit comes to in an exercise is one of that exercise's own habits.
proof fn comes_to_own_habit(habit: Habit, exercise: Exercise) {
  claim habit.within(exercise.task).is_for([exercise])
  claim habit.within(exercise.task).guesses(exercise) == habit.guesses(exercise)
}

proof fn largest_share_is_best(shares: [Fraction], habits: [Habit], best: Int, exercise: Exercise) {
  require shares.size == habits.size, 0 <= best < habits.size, habits[0] == at_random
  require every habit: Habit {
    if habit.is_for([exercise]) { habits.has(habit) }
  }

  require every at, share in shares { is_share(share, habits[at], exercise) }
  require every share in shares { not share.is_above(shares[best]) }
  require best == 0 or shares[best].is_above(shares[0])
  claim best == 0 or scores_more(habits[best], at_random, exercise)
  claim every habit: Habit { not scores_more(habit, habits[best], exercise) } by {
    comes_to_own_habit(habit, exercise)
    if habits.find(habit.within(exercise.task)) is some(at) {
      compare_shares(shares[at], habits[at], shares[best], habits[best], exercise)
    }
  }
}
