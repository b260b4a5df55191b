// Why a distribution can stand in for the list of guesses that it describes.
part of distribution

import ./sums

spec fn listed_ways(entries: [MapEntry<Points, Nat>], score: Points) -> Int {
  entries.sum(entry => if entry.key == score { entry.value.value() } else { 0 })
}

proof fn ways_are_listed(scores: Distribution, score: Points) {
  claim listed_ways(scores.ways.entry_list(), score) == scores.ways_of(score)
}

pub proof fn ways_are_guesses(scores: Distribution, guesses: [Points], score: Points) {
  require scores.describes(guesses)
  claim scores.ways_of(score) == guesses.count(got => got == score)
}

// A sum over the guesses can be taken a score at a time.
proof fn sum_by_score(scores: Distribution, guesses: [Points], f: fn(Points) -> Int) {
  require scores.describes(guesses)
  claim scores.ways.entry_list().sum(entry => entry.value.value() * f(entry.key)) == guesses.sum(f)

  entries = scores.ways.entry_list()

  sums.sum_by_rows(entries, entry => entry.key, entry => entry.value.value(), guesses, f)
}

proof fn count_pairs(firsts: [Points], seconds: [Points], sum: Points) {
  claim pair_up(firsts, seconds).count(got => got == sum)
    == firsts.sum(first => seconds.count(got => got == sum - first))
}

proof fn sums_describe_pairs(
  first: Distribution,
  second: Distribution,
  both: Distribution,
  firsts: [Points],
  seconds: [Points],
) {
  require first.describes(firsts), second.describes(seconds)
  require every sum: AnyScore {
    both.ways_of(sum.points) == pairs_making(sum.points, first.ways.entry_list(), second)
  }

  claim both.describes(pair_up(firsts, seconds))

  prove every sum: AnyScore {
    both.ways_of(sum.points) == pair_up(firsts, seconds).count(got => got == sum.points)
  } by {
    count_pairs(firsts, seconds, sum.points)
    sum_by_score(first, firsts, got => second.ways_of(sum.points - got))
  }
}

// So a chance is the number of guesses that reach the mark, out of all of them.
pub proof fn chances_count_guesses(scores: Distribution, guesses: [Points], mark: Points) {
  require scores.describes(guesses)
  claim scores.total.value() == guesses.size
  claim scores.ways_to_reach(mark) == guesses.count(got => got >= mark)

  sum_by_score(scores, guesses, _ => 1)
  sum_by_score(scores, guesses, got => if got >= mark { 1 } else { 0 })
}

pub proof fn hundredths_add_up_guesses(scores: Distribution, guesses: [Points]) {
  require scores.describes(guesses)
  claim scores.hundredths() == guesses.sum(got => got.units)

  sum_by_score(scores, guesses, got => got.units)
}

// The two lists have each score equally often.
spec fn score_alike(some_guesses: [Points], others: [Points]) -> Bool {
  every score: AnyScore {
    some_guesses.count(got => got == score.points) == others.count(got => got == score.points)
  }
}

proof fn count_pairs_by_second(firsts: [Points], seconds: [Points], sum: Points) {
  claim pair_up(firsts, seconds).count(got => got == sum)
    == seconds.sum(second => firsts.count(got => got == sum - second))

  count_pairs(firsts, seconds, sum)
  sum_by_rows_or_columns(
    firsts,
    seconds,
    (first, second) => Int(first + second == sum),
    first => seconds.count(got => got == sum - first),
    second => firsts.count(got => got == sum - second),
  )
}

// One more part can be paired with the second of two lists, in place of with their pairs.
proof fn pair_with_second(
  both: [Points],
  firsts: [Points],
  seconds: [Points],
  more: [Points],
  sum: Points,
) {
  require score_alike(both, pair_up(firsts, seconds))
  claim pair_up(both, more).count(got => got == sum)
    == pair_up(firsts, pair_up(seconds, more)).count(got => got == sum)

  prove every last in more {
    both.count(got => got == sum - last)
      == firsts.sum(first => seconds.count(got => got == sum - last - first))
  } by {
    count_pairs(firsts, seconds, sum - last)
  }

  prove every first in firsts {
    pair_up(seconds, more).count(got => got == sum - first)
      == more.sum(last => seconds.count(got => got == sum - last - first))
  } by {
    count_pairs_by_second(seconds, more, sum - first)
  }

  sum_by_rows_or_columns(
    more,
    firsts,
    (last, first) => seconds.count(got => got == sum - last - first),
    last => both.count(got => got == sum - last),
    first => pair_up(seconds, more).count(got => got == sum - first),
  )
}

proof fn pairs_commute(firsts: [Points], seconds: [Points]) {
  claim score_alike(pair_up(firsts, seconds), pair_up(seconds, firsts))

  prove every sum: AnyScore {
    pair_up(firsts, seconds).count(got => got == sum.points)
      == pair_up(seconds, firsts).count(got => got == sum.points)
  } by {
    count_pairs(firsts, seconds, sum.points)
    count_pairs_by_second(seconds, firsts, sum.points)
  }
}

proof fn pair_with_either(both: [Points], firsts: [Points], seconds: [Points], more: [Points]) {
  require score_alike(both, pair_up(firsts, seconds))
  claim score_alike(pair_up(both, more), pair_up(firsts, pair_up(seconds, more)))
  claim score_alike(pair_up(both, more), pair_up(pair_up(firsts, more), seconds))

  prove every sum: AnyScore {
    ways = pair_up(both, more).count(got => got == sum.points)
    ways == pair_up(firsts, pair_up(seconds, more)).count(got => got == sum.points)
      and ways == pair_up(seconds, pair_up(firsts, more)).count(got => got == sum.points)
  } by {
    pair_with_second(both, firsts, seconds, more, sum.points)
    pair_with_second(both, seconds, firsts, more, sum.points)
  }
}

proof fn split_first_part(first: List<Points>, parts: [List<Points>]) {
  decreases parts.size
  claim score_alike(all_together([first] + parts), pair_up(first, all_together(parts)))

  if parts.last() is some(last) {
    earlier = parts[..parts.size - 1]
    split_first_part(first, earlier)
    pair_with_either(all_together([first] + earlier), first, all_together(earlier), last)
  } else {
    pairs_commute([0], first)
  }
}

proof fn split_parts<T: Exact>(
  parts: [T],
  is_later: fn(T) -> Bool,
  guesses: fn(T) -> List<Points>,
) {
  decreases parts.size
  claim score_alike(
    all_together(parts.map(guesses)),
    pair_up(
      all_together(parts.filter(part => not is_later(part)).map(guesses)),
      all_together(parts.filter(is_later).map(guesses)),
    ),
  )

  if parts.last() is some(last) {
    rest = parts[..parts.size - 1]
    split_parts(rest, is_later, guesses)
    sooner = rest.filter(part => not is_later(part)).map(guesses)
    later = rest.filter(is_later).map(guesses)
    prove parts.filter(part => not is_later(part)).map(guesses)
      == if is_later(last) { sooner } else { sooner + [guesses(last)] }
    prove parts.filter(is_later).map(guesses)
      == if is_later(last) { later + [guesses(last)] } else { later }
    pair_with_either(
      all_together(rest.map(guesses)),
      all_together(sooner),
      all_together(later),
      guesses(last),
    )
  }
}

// Some of the parts can be added up first, wherever they are in the quiz.
pub proof fn parts_can_be_regrouped<T: Exact>(
  scores: Distribution,
  parts: [T],
  is_later: fn(T) -> Bool,
  guesses: fn(T) -> List<Points>,
) {
  require scores.describes(
    all_together(
      [all_together(parts.filter(part => not is_later(part)).map(guesses))]
        + parts.filter(is_later).map(guesses)
    )
  )
  claim scores.describes(all_together(parts.map(guesses)))

  split_parts(parts, is_later, guesses)
  split_first_part(
    all_together(parts.filter(part => not is_later(part)).map(guesses)),
    parts.filter(is_later).map(guesses),
  )
}
