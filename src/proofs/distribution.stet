// Why a distribution can stand in for the list of guesses that it describes.
part of distribution

import ./sums

pub spec fn listed_ways(entries: [MapEntry<Points, Nat>], score: Points) -> Int {
  entries.sum(entry => if entry.key == score { entry.value.value() } else { 0 })
}

pub proof fn ways_are_listed(scores: Distribution, score: Points) {
  claim listed_ways(scores.ways.entry_list(), score) == scores.ways_of(score)
}

pub proof fn ways_are_guesses(scores: Distribution, guesses: [Points], score: Points) {
  require scores.describes(guesses)
  claim scores.ways_of(score) == guesses.count(got => got == score)
}

// A sum over the guesses can be taken a score at a time.
pub proof fn sum_by_score(scores: Distribution, guesses: [Points], f: fn(Points) -> Int) {
  require scores.describes(guesses)
  claim scores.ways.entry_list().sum(entry => entry.value.value() * f(entry.key)) == guesses.sum(f)

  entries = scores.ways.entry_list()

  sums.sum_by_rows(entries, entry => entry.key, entry => entry.value.value(), guesses, f)
}

// So a chance is the number of guesses that reach the mark, out of all of them.
pub proof fn chances_count_guesses(scores: Distribution, guesses: [Points], mark: Points) {
  require scores.describes(guesses)
  claim scores.total.value() == guesses.size
  claim scores.ways_to_reach(mark) == guesses.count(got => got >= mark)

  sum_by_score(scores, guesses, _ => 1)
  sum_by_score(scores, guesses, got => if got >= mark { 1 } else { 0 })
}

pub proof fn hundredths_add_up_guesses(scores: Distribution, guesses: [Points]) {
  require scores.describes(guesses)
  claim scores.hundredths() == guesses.sum(got => got.units)

  sum_by_score(scores, guesses, got => got.units)
}
