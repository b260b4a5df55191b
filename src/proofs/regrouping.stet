// Why the parts of a quiz can be added up in any order and in any groups.
part of combining

// The two lists have each score equally often.
spec fn score_alike(some_guesses: [Points], others: [Points]) -> Bool {
  every score: AnyScore {
    some_guesses.count(got => got == score.points) == others.count(got => got == score.points)
  }
}

proof fn describes_alike(scores: Distribution, guesses: [Points], others: [Points]) {
  require scores.describes(guesses), score_alike(guesses, others)
  claim scores.describes(others)
}

// ---- Pairs

proof fn count_pairs(firsts: [Points], seconds: [Points], sum: Points) {
  claim pair_up(firsts, seconds).count(got => got == sum)
    == firsts.sum(first => seconds.count(got => got == sum - first))
}

proof fn count_pairs_by_second(firsts: [Points], seconds: [Points], sum: Points) {
  claim pair_up(firsts, seconds).count(got => got == sum)
    == seconds.sum(second => firsts.count(got => got == sum - second))

  count_pairs(firsts, seconds, sum)
  sum_by_rows_or_columns(
    firsts,
    seconds,
    (first, second) => Int(first + second == sum),
    first => seconds.count(got => got == sum - first),
    second => firsts.count(got => got == sum - second),
  )
}

// One more part can be paired with the second of two lists, in place of with their pairs.
proof fn pair_with_second(
  both: [Points],
  firsts: [Points],
  seconds: [Points],
  more: [Points],
  sum: Points,
) {
  require score_alike(both, pair_up(firsts, seconds))
  claim pair_up(both, more).count(got => got == sum)
    == pair_up(firsts, pair_up(seconds, more)).count(got => got == sum)

  prove every last in more {
    both.count(got => got == sum - last)
      == firsts.sum(first => seconds.count(got => got == sum - last - first))
  } by {
    count_pairs(firsts, seconds, sum - last)
  }

  prove every first in firsts {
    pair_up(seconds, more).count(got => got == sum - first)
      == more.sum(last => seconds.count(got => got == sum - last - first))
  } by {
    count_pairs_by_second(seconds, more, sum - first)
  }

  sum_by_rows_or_columns(
    more,
    firsts,
    (last, first) => seconds.count(got => got == sum - last - first),
    last => both.count(got => got == sum - last),
    first => pair_up(seconds, more).count(got => got == sum - first),
  )
}

proof fn pairs_commute(firsts: [Points], seconds: [Points]) {
  claim score_alike(pair_up(firsts, seconds), pair_up(seconds, firsts))

  prove every sum: AnyScore {
    pair_up(firsts, seconds).count(got => got == sum.points)
      == pair_up(seconds, firsts).count(got => got == sum.points)
  } by {
    count_pairs(firsts, seconds, sum.points)
    count_pairs_by_second(seconds, firsts, sum.points)
  }
}

proof fn pair_with_either(both: [Points], firsts: [Points], seconds: [Points], more: [Points]) {
  require score_alike(both, pair_up(firsts, seconds))
  claim score_alike(pair_up(both, more), pair_up(firsts, pair_up(seconds, more)))
  claim score_alike(pair_up(both, more), pair_up(pair_up(firsts, more), seconds))

  prove every sum: AnyScore {
    ways = pair_up(both, more).count(got => got == sum.points)
    ways == pair_up(firsts, pair_up(seconds, more)).count(got => got == sum.points)
      and ways == pair_up(seconds, pair_up(firsts, more)).count(got => got == sum.points)
  } by {
    pair_with_second(both, firsts, seconds, more, sum.points)
    pair_with_second(both, seconds, firsts, more, sum.points)
  }
}

proof fn pair_with_nothing(guesses: [Points]) {
  claim pair_up([0], guesses) == guesses
  claim score_alike(guesses, pair_up(guesses, [0]))

  pairs_commute([0], guesses)
}

proof fn pair_with_alike(firsts: [Points], seconds: [Points], others: [Points]) {
  require score_alike(seconds, others)
  claim score_alike(pair_up(firsts, seconds), pair_up(firsts, others))

  prove every sum: AnyScore {
    pair_up(firsts, seconds).count(got => got == sum.points)
      == pair_up(firsts, others).count(got => got == sum.points)
  } by {
    count_pairs(firsts, seconds, sum.points)
    prove every first in firsts {
      seconds.count(got => got == sum.points - first)
        == others.count(got => got == sum.points - first)
    } by {
      spec rest = AnyScore { points: sum.points - first }
      prove seconds.count(got => got == rest.points) == others.count(got => got == rest.points)
    }
  }
}

// ---- Lists of parts

proof fn split_anywhere(parts: [List<Points>], at: Int) {
  require 0 <= at <= parts.size
  decreases parts.size
  claim score_alike(
    all_together(parts),
    pair_up(all_together(parts[..at]), all_together(parts[at..])),
  )

  if at == parts.size {
    pair_with_nothing(all_together(parts))
  } else {
    earlier = parts[..parts.size - 1]
    split_anywhere(earlier, at)
    pair_with_either(
      all_together(earlier),
      all_together(parts[..at]),
      all_together(earlier[at..]),
      parts[parts.size - 1],
    )
  }
}

proof fn pair_by_halves(firsts: [Points], parts: [List<Points>], half: Int) {
  require 0 <= half <= parts.size
  claim score_alike(
    pair_up(pair_up(firsts, all_together(parts[..half])), all_together(parts[half..])),
    pair_up(firsts, all_together(parts)),
  )

  sooner = all_together(parts[..half])
  later = all_together(parts[half..])
  split_anywhere(parts, half)
  pair_with_either(pair_up(firsts, sooner), firsts, sooner, later)
  pair_with_alike(firsts, all_together(parts), pair_up(sooner, later))
}

proof fn split_parts<T: Exact>(
  parts: [T],
  is_later: fn(T) -> Bool,
  guesses: fn(T) -> List<Points>,
) {
  decreases parts.size
  claim score_alike(
    all_together(parts.map(guesses)),
    pair_up(
      all_together(parts.filter(part => not is_later(part)).map(guesses)),
      all_together(parts.filter(is_later).map(guesses)),
    ),
  )

  if parts.last() is some(last) {
    rest = parts[..parts.size - 1]
    split_parts(rest, is_later, guesses)
    sooner = rest.filter(part => not is_later(part)).map(guesses)
    later = rest.filter(is_later).map(guesses)
    pair_with_either(
      all_together(rest.map(guesses)),
      all_together(sooner),
      all_together(later),
      guesses(last),
    )
  }
}

// Some of the parts can be added up first, wherever they are in the quiz.
pub proof fn parts_can_be_regrouped<T: Exact>(
  scores: Distribution,
  parts: [T],
  is_later: fn(T) -> Bool,
  guesses: fn(T) -> List<Points>,
) {
  require scores.describes(
    all_together(
      [all_together(parts.filter(part => not is_later(part)).map(guesses))]
        + parts.filter(is_later).map(guesses)
    )
  )
  claim scores.describes(all_together(parts.map(guesses)))

  split_parts(parts, is_later, guesses)
  sooner = all_together(parts.filter(part => not is_later(part)).map(guesses))
  later = parts.filter(is_later).map(guesses)

  // The parts that were added up first count as one part, which is split off.
  split_anywhere([sooner] + later, 1)
  prove ([sooner] + later)[..1] == [sooner] and ([sooner] + later)[1..] == later
  prove all_together([sooner]) == sooner
}
