// Why a quiz's exercises can be added up in halves, by pairing and by packing.
part of combining

import ../distribution { chances_count_guesses, sum_by_score, ways_are_guesses }
import ../packing { AnySteps, all_sums, are_sums, fit }
import ../sheets { is_histogram }

spec data AnyTwo { firsts: List<Points>, seconds: List<Points> }
spec data AnyMore { firsts: List<Points>, by_part: List<List<Points>> }

// `whole` has the scores for doing both, whichever guesses the two describe.
spec fn adds(whole: Distribution, first: Distribution, second: Distribution) -> Bool {
  every guesses: AnyTwo {
    if first.describes(guesses.firsts) and second.describes(guesses.seconds) {
      whole.describes(pair_up(guesses.firsts, guesses.seconds))
    }
  }
}

spec fn adds_all(whole: Distribution, first: Distribution, parts: [Distribution]) -> Bool {
  every guesses: AnyMore {
    if first.describes(guesses.firsts) and all_describe(parts, guesses.by_part) {
      whole.describes(pair_up(guesses.firsts, all_together(guesses.by_part)))
    }
  }
}

spec fn combines(whole: Distribution, parts: [Distribution]) -> Bool {
  every guesses: AnyGuesses {
    if all_describe(parts, guesses.by_part) { whole.describes(all_together(guesses.by_part)) }
  }
}

// ---- In halves

proof fn halves_make_whole(
  parts: [Distribution],
  half: Int,
  first: Distribution,
  whole: Distribution,
) {
  require 0 <= half <= parts.size,
    combines(first, parts[..half]),
    adds_all(whole, first, parts[half..])
  claim combines(whole, parts)

  prove every guesses: AnyGuesses {
    if all_describe(parts, guesses.by_part) { whole.describes(all_together(guesses.by_part)) }
  } by {
    spec sooner = AnyGuesses { by_part: guesses.by_part[..half] }
    spec later = AnyMore { firsts: all_together(sooner.by_part), by_part: guesses.by_part[half..] }
    split_anywhere(guesses.by_part, half)
    describes_alike(
      whole,
      pair_up(later.firsts, all_together(later.by_part)),
      all_together(guesses.by_part),
    )
  }
}

proof fn add_only_part(first: Distribution, parts: [Distribution], whole: Distribution) {
  require parts.size == 1, adds(whole, first, parts[0])
  claim adds_all(whole, first, parts)
}

proof fn add_by_halves(
  first: Distribution,
  parts: [Distribution],
  half: Int,
  halfway: Distribution,
  whole: Distribution,
) {
  require 0 <= half <= parts.size
  require adds_all(halfway, first, parts[..half]), adds_all(whole, halfway, parts[half..])
  claim adds_all(whole, first, parts)

  prove every guesses: AnyMore {
    if first.describes(guesses.firsts) and all_describe(parts, guesses.by_part) {
      whole.describes(pair_up(guesses.firsts, all_together(guesses.by_part)))
    }
  } by {
    spec sooner = AnyMore { firsts: guesses.firsts, by_part: guesses.by_part[..half] }
    spec later = AnyMore {
      firsts: pair_up(sooner.firsts, all_together(sooner.by_part)),
      by_part: guesses.by_part[half..],
    }

    prove halfway.describes(later.firsts)
    pair_by_halves(guesses.firsts, guesses.by_part, half)
    describes_alike(
      whole,
      pair_up(later.firsts, all_together(later.by_part)),
      pair_up(guesses.firsts, all_together(guesses.by_part)),
    )
  }
}

// ---- By pairing

proof fn sums_describe_pairs(
  first: Distribution,
  second: Distribution,
  both: Distribution,
  firsts: [Points],
  seconds: [Points],
) {
  require first.describes(firsts), second.describes(seconds)
  require every sum: AnyScore {
    both.ways_of(sum.points) == pairs_making(sum.points, first.ways.entry_list(), second)
  }

  claim both.describes(pair_up(firsts, seconds))

  prove every sum: AnyScore {
    both.ways_of(sum.points) == pair_up(firsts, seconds).count(got => got == sum.points)
  } by {
    count_pairs(firsts, seconds, sum.points)
    sum_by_score(first, firsts, got => second.ways_of(sum.points - got))
  }
}

proof fn pairs_add_up(first: Distribution, second: Distribution, both: Distribution) {
  require every sum: AnyScore {
    both.ways_of(sum.points) == pairs_making(sum.points, first.ways.entry_list(), second)
  }

  claim adds(both, first, second)

  prove every guesses: AnyTwo {
    if first.describes(guesses.firsts) and second.describes(guesses.seconds) {
      both.describes(pair_up(guesses.firsts, guesses.seconds))
    }
  } by {
    sums_describe_pairs(first, second, both, guesses.firsts, guesses.seconds)
  }
}

// ---- By packing

spec fn divides(step: Int, hundredths: Int) -> Bool {
  if step == 0 { hundredths == 0 } else { hundredths % step == 0 }
}

spec fn count_by_steps(counts: [Nat], step: Int, score: Points) -> Int {
  is_listed = step > 0 and score.units % step == 0 and 0 <= score.units / step < counts.size
  if is_listed { counts[score.units / step].value() } else { 0 }
}

// These are the ways to score 0 steps, 1 step and so on, and no guess scores anything else.
spec fn has_steps(scores: Distribution, counts: [Nat], step: Int) -> Bool {
  every score: AnyScore {
    scores.ways_of(score.points) == count_by_steps(counts, step, score.points)
  }
}

spec fn in_steps(guesses: [Points], step: Int) -> List<Int> {
  require step > 0

  guesses.map(got => got.units / step)
}

spec fn are_whole_steps(guesses: [Points], step: Int) -> Bool {
  step > 0 and every got in guesses { got.units % step == 0 }
}

proof fn count_in_steps(guesses: [Points], step: Int, score: Points) {
  require are_whole_steps(guesses, step), score.units % step == 0
  claim guesses.count(got => got == score)
    == in_steps(guesses, step).count(steps => steps == score.units / step)
}

proof fn steps_count_guesses(scores: Distribution, guesses: [Points], counts: [Nat], step: Int) {
  require step > 0, scores.describes(guesses), has_steps(scores, counts, step)
  claim are_whole_steps(guesses, step) and is_histogram(counts, in_steps(guesses, step))

  prove every got in guesses {
    got.units % step == 0 and 0 <= got.units / step < counts.size
  } by {
    ways_are_guesses(scores, guesses, got)
  }

  prove every steps, count in counts {
    count.value() == in_steps(guesses, step).count(other => other == steps)
  } by {
    spec score = AnyScore { points: Points.units(steps * step) }
    ways_are_guesses(scores, guesses, score.points)
    count_in_steps(guesses, step, score.points)
  }
}

proof fn steps_describe_guesses(scores: Distribution, guesses: [Points], counts: [Nat], step: Int) {
  require are_whole_steps(guesses, step), is_histogram(counts, in_steps(guesses, step))
  require has_steps(scores, counts, step)
  claim scores.describes(guesses)
}

proof fn pair_in_steps(firsts: [Points], seconds: [Points], step: Int) {
  require are_whole_steps(firsts, step), are_whole_steps(seconds, step)
  decreases firsts.size
  claim are_whole_steps(pair_up(firsts, seconds), step)
  claim in_steps(pair_up(firsts, seconds), step)
    == all_sums(in_steps(firsts, step), in_steps(seconds, step))

  if firsts.last() is some(last) {
    pair_in_steps(firsts[..firsts.size - 1], seconds, step)
    prove in_steps(seconds.map(second => last + second), step)
      == in_steps(seconds, step).map(second => last.units / step + second)
  }
}

proof fn steps_add_up(
  first: Distribution,
  second: Distribution,
  both: Distribution,
  firsts: [Nat],
  seconds: [Nat],
  counts: [Nat],
  step: Int,
  width: Int,
) {
  require step > 0, fit(first.total.value(), second.total.value(), width)
  require has_steps(first, firsts, step),
    has_steps(second, seconds, step),
    has_steps(both, counts, step)
  require are_sums(counts, firsts, seconds, width)
  claim adds(both, first, second)

  prove every guesses: AnyTwo {
    if first.describes(guesses.firsts) and second.describes(guesses.seconds) {
      both.describes(pair_up(guesses.firsts, guesses.seconds))
    }
  } by {
    // Each list counts its own guesses, and their totals fit, so `counts` counts the pairs.
    steps_count_guesses(first, guesses.firsts, firsts, step)
    steps_count_guesses(second, guesses.seconds, seconds, step)
    chances_count_guesses(first, guesses.firsts, 0)
    chances_count_guesses(second, guesses.seconds, 0)

    pair_in_steps(guesses.firsts, guesses.seconds, step)
    steps_describe_guesses(both, pair_up(guesses.firsts, guesses.seconds), counts, step)
  }
}
