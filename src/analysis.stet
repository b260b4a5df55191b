// Works out what guessing would score on a quiz.
import ./credit
import ./distribution { Distribution }
import ./exercise { Exercise }
import ./fraction { Fraction, nat }
import ./pass_mark
import ./points { Points }

pub data Guessability {
  number: Int,  // The exercise's place in the quiz, from 1.
  scores: Distribution,
  full_marks: Points,
}

pub data Analysis {
  scores: Distribution,
  full_marks: Points,
  pass_mark: Points?,
  ranking: List<Guessability>,  // The most guessable exercise is first.
}

pub fn analyze(exercises: [Exercise], limit: Fraction) -> Analysis {
  var parts = List<Guessability>()
  for index, exercise in exercises {
    parts.push(Guessability {
      number: index + 1,
      scores: exercise.scores(),
      full_marks: exercise.full_marks(),
    })
  }

  scores = distribution.combine(parts.map(part => part.scores))
  full_marks = parts.sum(part => part.full_marks)
  step = credit.common_step(exercises.map(exercise => exercise.credit))
  parts.sort_with(is_more_guessable)
  Analysis {
    scores,
    full_marks,
    pass_mark: pass_mark.lowest(scores, limit, step, full_marks),
    ranking: parts,
  }
}

// How much of the exercise's points a guess gets, on average.
pub fn Guessability.share(self) -> Fraction {
  average = @scores.average()
  Fraction {
    numerator: average.numerator.mul(nat(100)),
    denominator: average.denominator.mul(nat(@full_marks.units)),
  }
}

pub fn Guessability.chance_of_full_marks(self) -> Fraction { @scores.chance_to_reach(@full_marks) }

fn is_more_guessable(a: Guessability, b: Guessability) -> Bool {
  by_share = a.share().compare(b.share())
  if by_share != 0 { return by_share > 0 }
  a.chance_of_full_marks().compare(b.chance_of_full_marks()) > 0
}
