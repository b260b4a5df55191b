// Why the highest of the habits' own marks is the lowest that's safe from them all.
part of habit_analysis

import ../pass_mark { meets_limit }

proof fn ticks_need_a_choice(habit: Habit, exercise: Exercise) {
  require not exercise.task.has_choice_of_ticks()
  claim Habit { ..habit, ticks: none }.guesses(exercise) == habit.guesses(exercise)

  prove Habit { ..habit, ticks: none }.within(exercise.task) == habit.within(exercise.task)
}

proof fn lowest_is_own_mark(
  mark: Points?,
  scores: Distribution,
  guesses: [Points],
  limit: Fraction,
  plain: Analysis,
) {
  require scores.describes(guesses), plain.step > 0
  require if mark is some(lowest) {
    0 <= lowest <= plain.full_marks
      and lowest.units % plain.step.units == 0
      and meets_limit(scores, lowest, limit)
      and (lowest == 0 or not meets_limit(scores, lowest - plain.step, limit))
  } else {
    not meets_limit(scores, plain.full_marks, limit)
  }

  claim is_own_mark(mark, guesses, limit, plain) and scores.total.value() == guesses.size

  distribution.chances_count_guesses(scores, guesses, plain.full_marks)
  if mark is some(lowest) {
    distribution.chances_count_guesses(scores, guesses, lowest)
    distribution.chances_count_guesses(scores, guesses, lowest - plain.step)
  }
}

proof fn higher_is_rarer(guesses: [Points], low: Points, high: Points, limit: Fraction) {
  require low <= high
  claim if rarely_reach(guesses, low, limit) { rarely_reach(guesses, high, limit) }
}

spec fn is_highest(mark: Points, outcomes: [Outcome]) -> Bool {
  mark >= 0
    and (every outcome in outcomes { outcome.own_mark is some(own) and own <= mark })
    and (mark == 0 or any outcome in outcomes { outcome.own_mark == mark })
}

proof fn highest_is_safe(
  outcomes: [Outcome],
  mark: Points,
  exercises: [Exercise],
  limit: Fraction,
  plain: Analysis,
) {
  require is_highest(mark, outcomes)
  require every outcome in outcomes { outcome.is_about(exercises, limit, plain) }
  claim every outcome in outcomes {
    rarely_reach(guesses_with(outcome.habit, exercises), mark, limit)
  } by {
    higher_is_rarer(guesses_with(outcome.habit, exercises), outcome.own_mark else 0, mark, limit)
  }
}

proof fn none_lower_is_safe(
  outcomes: [Outcome],
  mark: Points,
  exercises: [Exercise],
  limit: Fraction,
  plain: Analysis,
) {
  require is_highest(mark, outcomes), plain.step > 0
  require every outcome in outcomes { outcome.is_about(exercises, limit, plain) }
  claim every lower: Points {
    if 0 <= lower <= mark - plain.step {
      any outcome in outcomes {
        not rarely_reach(guesses_with(outcome.habit, exercises), lower, limit)
      }
    }
  } by {
    if outcomes.find_where(outcome => outcome.own_mark == mark) is some(at) {
      higher_is_rarer(guesses_with(outcomes[at].habit, exercises), lower, mark - plain.step, limit)
    }
  }
}

proof fn none_is_safe(
  outcomes: [Outcome],
  exercises: [Exercise],
  limit: Fraction,
  plain: Analysis,
) {
  require outcomes.any(outcome => outcome.own_mark is none)
  require every outcome in outcomes { outcome.is_about(exercises, limit, plain) }
  claim every mark: Points {
    if mark <= plain.full_marks {
      any outcome in outcomes {
        not rarely_reach(guesses_with(outcome.habit, exercises), mark, limit)
      }
    }
  } by {
    if outcomes.find_where(outcome => outcome.own_mark is none) is some(at) {
      higher_is_rarer(guesses_with(outcomes[at].habit, exercises), mark, plain.full_marks, limit)
    }
  }
}
