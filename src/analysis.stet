// Works out what guessing would score on a quiz.
import ./combining { all_together }
import ./credit { is_step }
import ./distribution { Distribution }
import ./exercise { Exercise }
import ./fraction { Fraction }
import ./pass_mark
import ./points { Points }

part proofs/analysis

pub data Guessability {
  number: Int,  // The exercise's place in the quiz, from 1.
  scores: Distribution,
  full_marks: Points,
  share: Fraction,  // How much of the exercise's points a guess gets, on average.
  chance_of_full_marks: Fraction,
}

pub data Analysis {
  scores: Distribution,
  full_marks: Points,
  step: Points,  // The marks go up by this much.
  pass_mark: Points?,
  parts: List<Guessability>,    // In the quiz's order.
  ranking: List<Guessability>,  // The most guessable exercise is first.
}

// The score whose chance is reported for a pass mark. If no mark will do, that's full marks.
pub fn Analysis.mark_or_full_marks(self, mark: Points?) -> Points { mark else @full_marks }

// The total score of each way to hand in one sensible sheet for every exercise.
pub spec fn quiz_guesses(exercises: [Exercise]) -> List<Points> {
  all_together(exercises.map(exercise => exercise.guesses()))
}

// The share of the guesses that score `mark` or more is at most `limit`.
pub spec fn rarely_reach(guesses: [Points], mark: Points, limit: Fraction) -> Bool {
  guesses.count(got => got >= mark) * limit.denominator.value()
    <= limit.numerator.value() * guesses.size
}

// `random` is what a random guess scores on each exercise.
pub fn analyze(exercises: [Exercise], random: [Distribution], limit: Fraction) -> Analysis {
  proved require random.size == exercises.size
    and every at, scores in random { scores.describes(exercises[at].guesses()) }
  spec guesses = quiz_guesses(exercises)
  spec rules = exercises.map(exercise => exercise.credit)

  // A score's chance is the number of guesses that get it, out of all of them.
  claim result.scores.describes(guesses) and result.scores.total.value() == guesses.size

  claim result.full_marks == exercises.sum(exercise => exercise.perfect_score())

  // The step is the largest that divides one point and the rules' amounts, and no score is between
  // steps.
  claim is_step(result.step.units, rules)
  claim every other in 1..=100 {
    if is_step(other, rules) { other <= result.step.units }
  }

  claim every got in guesses {
    0 <= got <= result.full_marks and got.units % result.step.units == 0
  }

  // The pass mark can be earned, and meets the limit. No lower step does.
  claim if result.pass_mark is some(mark) {
    0 <= mark <= result.full_marks
      and mark.units % result.step.units == 0
      and rarely_reach(guesses, mark, limit)
  }

  claim if result.pass_mark is some(mark) {
    every lower: Points {
      if 0 <= lower <= mark - result.step { not rarely_reach(guesses, lower, limit) }
    }
  }

  // Nobody fails needlessly: a mark that let any failing score pass would break the limit.
  claim if result.pass_mark is some(mark) {
    every got in guesses {
      if got < mark { not rarely_reach(guesses, got, limit) }
    }
  }

  // The tutor is told that nothing will do only if no mark would, even one between the steps.
  claim if result.pass_mark is none {
    every mark: Points {
      if mark <= result.full_marks { not rarely_reach(guesses, mark, limit) }
    }
  }

  claim result.parts.size == exercises.size
    and every at, part in result.parts { part.number == at + 1 and part.is_about(exercises) }

  // The ranking has each exercise once, with its own scores.
  claim is_permutation(result.ranking.map(part => part.number), range_list(1, exercises.size + 1))

  claim every part in result.ranking { part.is_about(exercises) }

  // No exercise is more guessable than the one above it.
  claim every at in 1..result.ranking.size {
    not goes_before(result.ranking[at], result.ranking[at - 1])
  }

  var parts = List<Guessability>()
  for index, exercise in exercises {
    invariant every at, part in parts { part.number == at + 1 and part.is_about(exercises) }

    parts.push(Guessability(index + 1, exercise, random[index]))
  }

  scores = combining.combine(random)
  prove scores.describes(guesses)
  full_marks = parts.sum(part => part.full_marks)
  step = credit.common_step(exercises.map(exercise => exercise.credit))
  proof totals_are_in_range(exercises, step.units)
  mark = pass_mark.lowest(scores, limit, step, full_marks)
  prove every reached: Points {
    pass_mark.meets_limit(scores, reached, limit) == rarely_reach(guesses, reached, limit)
  } by {
    distribution.chances_count_guesses(scores, guesses, reached)
  }

  prove if mark is some(lowest) {
    every lower: Points {
      if 0 <= lower <= lowest - step { not rarely_reach(guesses, lower, limit) }
    }
  } by {
    prove if mark is some(lowest) and lowest >= step {
      not rarely_reach(guesses, lowest - step, limit)
    }
  }

  ranking = rank(parts)
  Analysis { scores, full_marks, step, pass_mark: mark, parts, ranking }
}

pub spec fn Guessability.is_about(self, exercises: [Exercise]) -> Bool {
  exercise = exercises.get(@number - 1) else return false
  @describes(exercise)
}

// The share is the points that all the guesses get, out of those that they could have got.
pub spec fn Guessability.describes(self, exercise: Exercise) -> Bool {
  guesses = exercise.guesses()
  @scores.describes(guesses)
    and @full_marks == exercise.perfect_score()
    and @share.numerator.value() == guesses.sum(got => got.units)
    and @share.denominator.value() == guesses.size * @full_marks.units
    and @chance_of_full_marks.numerator.value() == guesses.count(got => got >= @full_marks)
    and @chance_of_full_marks.denominator.value() == guesses.size
}

fn Guessability.new(number: Int, exercise: Exercise, scores: Distribution) -> Guessability {
  proved require scores.describes(exercise.guesses())
  claim result.number == number and result.describes(exercise)

  full_marks = exercise.full_marks()
  proof distribution.chances_count_guesses(scores, exercise.guesses(), full_marks)
  proof distribution.hundredths_add_up_guesses(scores, exercise.guesses())
  share = scores.share(full_marks)
  chance_of_full_marks = scores.chance_to_reach(full_marks)
  Guessability { number, scores, full_marks, share, chance_of_full_marks }
}

// The first has a larger share, or else the same share and a better chance of full marks.
pub spec fn goes_before(a: Guessability, b: Guessability) -> Bool {
  a.share.is_above(b.share)
    or (not b.share.is_above(a.share) and a.chance_of_full_marks.is_above(b.chance_of_full_marks))
}

// Puts each part below all those that it doesn't go before, so ties stay in the quiz's order. The
// claims of `sort_with` can't be used here, since they need a comparison that never panics.
fn rank(parts: [Guessability]) -> List<Guessability> {
  claim is_permutation(result, parts)
  claim every at in 1..result.size { not goes_before(result[at], result[at - 1]) }

  var ranking = List<Guessability>()
  for part in parts {
    var place = ranking.size
    while place > 0 and is_more_guessable(part, ranking[place - 1]) {
      invariant place == ranking.size or goes_before(part, ranking[place])

      place -= 1
    }

    ranking.insert(place, part)
  }

  ranking
}

fn is_more_guessable(a: Guessability, b: Guessability) -> Bool {
  claim result == goes_before(a, b)

  by_share = a.share.compare(b.share)
  if by_share != 0 { return by_share > 0 }
  a.chance_of_full_marks.compare(b.chance_of_full_marks) > 0
}
