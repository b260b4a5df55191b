// Works out what each habit would score on a quiz, and the pass mark that's safe from them all.
import ./analysis { Analysis, rarely_reach }
import ./combining { all_together }
import ./distribution { Distribution }
import ./exercise { Exercise }
import ./fraction { Fraction, first_largest }
import ./habit { Habit, at_random, habits_of }
import ./habit_scores { UntickedScores, scores_by_habit }
import ./pass_mark
import ./points { Points }

part proofs/habit_analysis

pub data Outcome { habit: Habit, scores: Distribution, own_mark: Points? }

// The habit that raises an exercise's share most, as it's really carried out there.
pub data Raise { habit: Habit, share: Fraction }

pub data HabitAnalysis {
  plain: Analysis,  // The results without any habits.
  outcomes: List<Outcome>,
  safe_mark: Points?,
  // The first outcome with the best chance of the safe mark, or of full marks if none is safe.
  strongest: Size,
  raises: List<Raise?>,  // For each exercise, in the quiz's order.
}

// An exercise, and what each habit scores on it.
type Counted { exercise: Exercise, by_habit: Map<Habit, Distribution> }
  claim every habit, scores in @by_habit { scores.describes(habit.guesses(@exercise)) }

// The total score of each way that the habit may fill in the whole quiz. Each is as likely as the
// next.
pub spec fn guesses_with(habit: Habit, exercises: [Exercise]) -> List<Points> {
  all_together(exercises.map(exercise => habit.guesses(exercise)))
}

// The mark is the lowest step that the guesses rarely reach. If it's none, no mark would do.
pub spec fn is_own_mark(
  mark: Points?,
  guesses: [Points],
  limit: Fraction,
  plain: Analysis,
) -> Bool {
  lowest = mark else return not rarely_reach(guesses, plain.full_marks, limit)
  0 <= lowest <= plain.full_marks
    and plain.step > 0
    and lowest.units % plain.step.units == 0
    and rarely_reach(guesses, lowest, limit)
    and (lowest == 0 or not rarely_reach(guesses, lowest - plain.step, limit))
}

pub spec fn Outcome.is_about(
  self,
  exercises: [Exercise],
  limit: Fraction,
  plain: Analysis,
) -> Bool {
  guesses = guesses_with(@habit, exercises)
  @scores.describes(guesses)
    and @scores.total.value() == guesses.size
    and is_own_mark(@own_mark, guesses, limit, plain)
}

pub spec fn Outcome.reaches_more_often(self, other: Outcome, mark: Points) -> Bool {
  @scores.ways_to_reach(mark) * other.scores.total.value()
    > other.scores.ways_to_reach(mark) * @scores.total.value()
}

// The first habit has the higher average in this exercise.
pub spec fn scores_more(habit: Habit, other: Habit, exercise: Exercise) -> Bool {
  habit.guesses(exercise).sum(got => got.units) * other.guesses(exercise).size
    > other.guesses(exercise).sum(got => got.units) * habit.guesses(exercise).size
}

// No habit does better than the raise's, or than `random` if there's no raise.
pub spec fn is_best_raise(raise: Raise?, exercise: Exercise) -> Bool {
  best = raise else return every habit: Habit { not scores_more(habit, at_random, exercise) }
  guesses = best.habit.guesses(exercise)
  best.habit.is_for([exercise])
    and scores_more(best.habit, at_random, exercise)
    and (every habit: Habit { not scores_more(habit, best.habit, exercise) })
    and best.share.numerator.value() == guesses.sum(got => got.units)
    and best.share.denominator.value() == guesses.size * exercise.perfect_score().units
}

// `unticked` has an item for each exercise.
pub fn analyze(
  exercises: [Exercise],
  unticked: [UntickedScores],
  limit: Fraction,
) -> HabitAnalysis {
  proved require unticked.size == exercises.size
    and every at, scores in unticked { scores.describes(exercises[at]) }
  claim if succeeds {
    identical(result.plain, analysis.analyze(exercises, unticked.map(part => part.random), limit))
  }

  // There's an outcome for each of the quiz's habits, and for no other.
  claim if succeeds {
    every habit: Habit {
      habit.is_for(exercises) == result.outcomes.any(outcome => outcome.habit == habit)
    }
  }

  claim if succeeds {
    every outcome in result.outcomes { outcome.is_about(exercises, limit, result.plain) }
  }

  // The safe mark can be earned, and no habit reaches it more often than the limit.
  claim if succeeds and result.safe_mark is some(mark) {
    0 <= mark <= result.plain.full_marks and mark.units % result.plain.step.units == 0
  }

  claim if succeeds and result.safe_mark is some(mark) {
    every habit: Habit {
      if habit.is_for(exercises) { rarely_reach(guesses_with(habit, exercises), mark, limit) }
    }
  }

  // Some habit reaches each lower step too often.
  claim if succeeds and result.safe_mark is some(mark) {
    every lower: Points {
      if 0 <= lower <= mark - result.plain.step {
        any outcome in result.outcomes {
          not rarely_reach(guesses_with(outcome.habit, exercises), lower, limit)
        }
      }
    }
  }

  // The tutor is told that nothing is safe only if no mark is, even one between the steps.
  claim if succeeds and result.safe_mark is none {
    every mark: Points {
      if mark <= result.plain.full_marks {
        any outcome in result.outcomes {
          not rarely_reach(guesses_with(outcome.habit, exercises), mark, limit)
        }
      }
    }
  }

  // No habit has a better chance than the one that's named, and none before it has as good a one.
  claim if succeeds {
    mark = result.safe_mark else result.plain.full_marks
    result.strongest < result.outcomes.size and every at, outcome in result.outcomes {
      named = result.outcomes[result.strongest]
      not outcome.reaches_more_often(named, mark)
        and (at >= result.strongest or named.reaches_more_often(outcome, mark))
    }
  }

  claim if succeeds {
    result.raises.size == exercises.size
      and every at, raise in result.raises { is_best_raise(raise, exercises[at]) }
  }

  habits = habits_of(exercises)
  plain = analysis.analyze(exercises, unticked.map(part => part.random), limit)
  var counted = List<Counted>()
  for at, exercise in exercises {
    invariant counted.size == at
      and every done, part in counted { identical(part.exercise, exercises[done]) }

    counted.push(Counted { exercise, by_habit: scores_by_habit(exercise, unticked[at]) })
  }

  var outcomes = List<Outcome>()
  for at, scores in take quiz_scores(counted, habits) {
    invariant outcomes.size == at and every done, outcome in outcomes {
      outcome.habit == habits[done] and outcome.is_about(exercises, limit, plain)
    }

    own_mark = pass_mark.lowest(scores, limit, plain.step, plain.full_marks)
    proof lowest_is_own_mark(own_mark, scores, guesses_with(habits[at], exercises), limit, plain)
    outcomes.push(Outcome { habit: habits[at], scores, own_mark })
  }

  safe_mark = highest_mark(outcomes)
  proof if safe_mark is some(mark) {
    highest_is_safe(outcomes, mark, exercises, limit, plain)
    none_lower_is_safe(outcomes, mark, exercises, limit, plain)
  } else {
    none_is_safe(outcomes, exercises, limit, plain)
  }

  to_reach = plain.mark_or_full_marks(safe_mark)
  strongest = first_largest(outcomes.map(outcome => outcome.scores.chance_to_reach(to_reach)))
  raises = counted.map(part => part.best_raise())
  HabitAnalysis { plain, outcomes, safe_mark, strongest, raises }
}

fn Counted.scores(self, habit: Habit) -> Distribution {
  claim result.describes(habit.guesses(@exercise))

  @by_habit[habit.within(@exercise.task)]
}

// A tie goes to the earlier habit, which is `random` or else the one with fewer ticks.
fn Counted.best_raise(self) -> Raise? {
  claim is_best_raise(result, @exercise)

  habits = habits_of([@exercise])
  full_marks = @exercise.full_marks()
  shares = habits.map(habit => @scores(habit).share(full_marks))
  best = first_largest(shares)
  prove every at, share in shares { is_share(share, habits[at], @exercise) } by {
    share_counts_guesses(@scores(habits[at]), habits[at], @exercise)
  }

  proof largest_share_is_best(shares, habits, best, @exercise)
  if habits[best] == at_random { return none }
  Raise { habit: habits[best], share: shares[best] }
}

// What each habit scores on the whole quiz. Most habits differ only in their ticks, so they share
// the work of adding up the exercises where ticks make no difference.
fn quiz_scores(counted: [Counted], habits: [Habit]) -> List<Distribution> {
  claim result.size == habits.size
  claim every at, sum in result {
    sum.describes(all_together(counted.map(part => habits[at].guesses(part.exercise))))
  }

  ticked = counted.filter(part => part.exercise.task.has_choice_of_ticks())
  others = counted.filter(part => not part.exercise.task.has_choice_of_ticks())
  var shared = Map<Habit, Distribution>(), totals = List<Distribution>()
  for habit in habits {
    invariant every known, sum in shared {
      sum.describes(all_together(others.map(part => known.guesses(part.exercise))))
    }

    unticked = Habit { ..habit, ticks: none }
    if not shared.has(unticked) {
      shared[unticked] = combining.combine(others.map(part => part.scores(unticked)))
    }

    prove others.map(part => unticked.guesses(part.exercise))
        == others.map(part => habit.guesses(part.exercise)) by {
      prove every part in others {
        unticked.guesses(part.exercise) == habit.guesses(part.exercise)
      } by {
        ticks_need_a_choice(habit, part.exercise)
      }
    }

    parts = [shared[unticked]] + ticked.map(part => part.scores(habit))
    total = combining.combine(parts)
    proof combining.parts_can_be_regrouped(
      total,
      counted,
      part => part.exercise.task.has_choice_of_ticks(),
      part => habit.guesses(part.exercise),
    )
    totals.push(total)
  }

  totals
}

// Returns none if any habit has no mark of its own.
fn highest_mark(outcomes: [Outcome]) -> Points? {
  claim (result is none) == outcomes.any(outcome => outcome.own_mark is none)
  claim if result is some(mark) { is_highest(mark, outcomes) }

  var highest: Points = 0
  for outcome in outcomes { highest = max(highest, try outcome.own_mark) }
  highest
}
