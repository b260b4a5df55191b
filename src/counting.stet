// Takes a quiz from its exercises to its results, and decides which refusal it gets if it's too
// large in several ways.
import ./analysis { Analysis }
import ./budget
import ./distribution { Distribution }
import ./exercise { Exercise }
import ./habit { habits_of }
import ./habit_analysis { HabitAnalysis }
import ./habit_scores { UntickedScores }
import ./mistake { Mistake }
import ./quiz { Quiz }

const most_habits = 100

pub fn analyze(quiz: Quiz) -> Analysis {
  // Nothing is left out to fit the limit.
  claim if succeeds { quiz.unread_from is none }

  analysis.analyze(quiz.exercises, count_at_random(quiz), quiz.limit.chance)
}

fn count_at_random(quiz: Quiz) -> List<Distribution> {
  count_in_turn(quiz, exercise => exercise.scores())
}

pub fn analyze_with_habits(quiz: Quiz) -> HabitAnalysis {
  // A quiz that's refused without habits is refused with them. Otherwise its plain results are the
  // same.
  claim if analyze(quiz) fails _ { fails }
  claim if succeeds { quiz.unread_from is none }
  claim if succeeds and analyze(quiz) returns plain { identical(result.plain, plain) }

  // A quiz's habits are known only if all of it was read.
  if quiz.unread_from is none { check_number_of_habits(quiz.exercises) }
  unticked = count_in_turn(quiz, exercise => UntickedScores(exercise))

  // These have the very scores that are counted without habits.
  prove every at, exercise in quiz.exercises { unticked[at].random.describes(exercise.guesses()) }
  prove if count_at_random(quiz) returns random {
    identical(unticked.map(part => part.random), random)
  }

  habit_analysis.analyze(quiz.exercises, unticked, quiz.limit.chance)
}

// `count` has to do all the work that can take an exercise over its limit. Then the first exercise
// that's too large is the one that's named, whichever way it's too large.
fn count_in_turn<T>(quiz: Quiz, count: fn(Exercise) -> T fails Mistake) -> List<T> {
  claim succeeds
    == (quiz.unread_from is none and every exercise in quiz.exercises { count(exercise) succeeds })
  claim if succeeds {
    result.size == quiz.exercises.size
      and every at, counted in result { identical(counted, count(quiz.exercises[at])) }
  }

  counted = quiz.exercises.map(count)
  if quiz.unread_from is some(line) { fail budget.too_large(line) }
  counted
}

fn check_number_of_habits(exercises: [Exercise]) {
  habits = habits_of(exercises).size
  if habits > most_habits {
    fail Mistake {
      line: none,
      message: "this quiz has too many habits to check: {habits}, where the most is "
        + "{most_habits}. Try a narrower `choose` in its longest selections",
    }
  }
}
