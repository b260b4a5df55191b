// Finds the lowest pass mark that guessing reaches rarely enough.
import ./distribution { Distribution }
import ./fraction { Fraction }
import ./points { Points }

// Guessing scores `mark` or more with a chance of at most `limit`.
pub spec fn meets_limit(scores: Distribution, mark: Points, limit: Fraction) -> Bool {
  scores.ways_to_reach(mark) * limit.denominator.value()
    <= limit.numerator.value() * scores.total.value()
}

// Chooses among the multiples of `step` from zero to full marks. Returns none if none of them meets
// the limit.
pub fn lowest(scores: Distribution, limit: Fraction, step: Points, full_marks: Points) -> Points? {
  require step > 0, full_marks >= 0, full_marks.units % step.units == 0
  claim if result is some(mark) {
    0 <= mark <= full_marks and mark.units % step.units == 0 and meets_limit(scores, mark, limit)
  }

  claim if result is some(mark) {
    every lower: Points {
      if 0 <= lower < mark and lower.units % step.units == 0 {
        not meets_limit(scores, lower, limit)
      }
    }
  }

  // The tutor is never told that nothing will do when some mark would, even one between the steps.
  claim if result is none {
    every mark: Points {
      if mark <= full_marks { not meets_limit(scores, mark, limit) }
    }
  }

  if not is_rare(scores, full_marks, limit) { return none }

  // A higher mark is never easier to reach, so we can bisect. These two count steps.
  var too_low = -1, enough = full_marks.units / step.units
  while enough - too_low > 1 {
    middle = too_low + (enough - too_low) / 2
    if is_rare(scores, step * middle, limit) { enough = middle } else { too_low = middle }
  }

  step * enough
}

fn is_rare(scores: Distribution, mark: Points, limit: Fraction) -> Bool {
  claim result == meets_limit(scores, mark, limit)

  scores.chance_to_reach(mark).compare(limit) <= 0
}
