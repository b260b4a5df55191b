// Works out what each habit would score on a quiz, and the pass mark that's safe from them all.
import ./analysis { Analysis }
import ./distribution { Distribution }
import ./exercise { Exercise }
import ./fraction { Fraction, first_largest }
import ./habit { Habit, at_random, habits_of }
import ./habit_scores { scores_by_habit }
import ./outline { Mistake }
import ./pass_mark
import ./points { Points }

const most_habits = 100

pub data Outcome { habit: Habit, scores: Distribution, own_mark: Points? }

// The habit that raises an exercise's share most, as it's really carried out there.
pub data Raise { habit: Habit, share: Fraction }

pub data HabitAnalysis {
  plain: Analysis,  // The results without any habits.
  outcomes: List<Outcome>,
  safe_mark: Points?,
  // The first outcome with the best chance of the safe mark, or of full marks if none is safe.
  strongest: Size,
  raises: List<Raise?>,  // For each exercise, in the quiz's order.
}

// An exercise, and what each habit scores on it.
data Counted { exercise: Exercise, by_habit: Map<Habit, Distribution> }

// It fails if there are too many habits, or else at the first exercise that's too large to count.
pub fn analyze(exercises: [Exercise], limit: Fraction) -> HabitAnalysis {
  habits = habits_of(exercises)
  if habits.size > most_habits {
    fail Mistake {
      line: none,
      message: "this quiz has too many habits to check: {habits.size}, where the most is "
        + "{most_habits}. Try a narrower `choose` in its longest selections",
    }
  }

  plain = analysis.analyze(exercises, limit) catch too_large {
    // The first has to be named, and an earlier one may be too large only with its habits.
    for exercise in exercises {
      if exercise.line == too_large.line { break }
      habit_scores.check_size(exercise)
    }

    fail too_large
  }

  var counted = List<Counted>()
  for at, exercise in exercises {
    counted.push(Counted { exercise, by_habit: scores_by_habit(exercise, plain.parts[at].scores) })
  }

  var outcomes = List<Outcome>()
  for at, scores in take quiz_scores(counted, habits) {
    own_mark = pass_mark.lowest(scores, limit, plain.step, plain.full_marks)
    outcomes.push(Outcome { habit: habits[at], scores, own_mark })
  }

  safe_mark = highest_mark(outcomes)
  strongest = first_largest(
    outcomes.map(outcome => outcome.scores.chance_to_reach(safe_mark else plain.full_marks))
  )
  raises = counted.map(part => part.best_raise())
  HabitAnalysis { plain, outcomes, safe_mark, strongest, raises }
}

fn Counted.scores(self, habit: Habit) -> Distribution { @by_habit[habit.within(@exercise.task)] }

// A tie goes to the earlier habit, which is `random` or else the one with fewer ticks.
fn Counted.best_raise(self) -> Raise? {
  habits = habits_of([@exercise])
  full_marks = @exercise.full_marks()
  shares = habits.map(habit => @by_habit[habit].share(full_marks))
  best = first_largest(shares)
  if habits[best] == at_random { return none }
  Raise { habit: habits[best], share: shares[best] }
}

// What each habit scores on the whole quiz. Most habits differ only in their ticks, so they share
// the work of adding up the exercises where ticks make no difference.
fn quiz_scores(counted: [Counted], habits: [Habit]) -> List<Distribution> {
  ticked = counted.filter(part => part.exercise.task.has_choice_of_ticks())
  others = counted.filter(part => not part.exercise.task.has_choice_of_ticks())
  var shared = Map<Habit, Distribution>(), totals = List<Distribution>()
  for habit in habits {
    unticked = Habit { ..habit, ticks: none }
    if not shared.has(unticked) {
      shared[unticked] = distribution.combine(others.map(part => part.scores(unticked)))
    }

    totals.push(distribution.combine([shared[unticked]] + ticked.map(part => part.scores(habit))))
  }

  totals
}

// Returns none if any habit has no mark of its own.
fn highest_mark(outcomes: [Outcome]) -> Points? {
  var highest: Points = 0
  for outcome in outcomes { highest = max(highest, try outcome.own_mark) }
  highest
}
