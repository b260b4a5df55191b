// Adds up the exercises' scores to get a quiz's, where any guess at one can go with any guess at
// another. There are two ways to add up, which give the same result, and this picks the quicker.
import big { Nat }
import ./distribution { AnyScore, Distribution, listed_ways, ways_are_listed }
import ./fraction { nat }
import ./packing
import ./points { Points }

part proofs/combining, proofs/regrouping

// Packing isn't used if it would leave more room than this for each score that's there.
const most_steps_per_score = 8

// By measurement, packing and multiplying one 64-bit limb takes about as long as this many pairs.
const pairs_per_packed_limb = 3

// The score of each pair of guesses, one from each list.
pub spec fn pair_up(firsts: [Points], seconds: [Points]) -> List<Points> {
  firsts.flat_map(first => seconds.map(second => first + second))
}

// The score of each way to make one guess at every part.
pub spec fn all_together(parts: [List<Points>]) -> List<Points> {
  last = parts.last() else return [0]
  pair_up(all_together(parts[..parts.size - 1]), last)
}

pub spec data AnyGuesses { by_part: List<List<Points>> }

pub spec fn all_describe(parts: [Distribution], by_part: [List<Points>]) -> Bool {
  parts.size == by_part.size and every at, part in parts { part.describes(by_part[at]) }
}

// The scores for doing all of the exercises.
pub fn combine(parts: [Distribution]) -> Distribution {
  claim every guesses: AnyGuesses {
    if all_describe(parts, guesses.by_part) { result.describes(all_together(guesses.by_part)) }
  }

  // With no exercises there's one guess, and it scores 0.
  if parts.is_empty() { return of_steps([nat(1)], step: 1) }
  if parts is [only] { return only }

  half = parts.size / 2
  first = combine(parts[..half])
  whole = add_all(first, parts[half..])
  proof halves_make_whole(parts, half, first, whole)
  whole
}

// The scores for doing these exercises as well as `first`. Pairing scores is quickest an exercise
// at a time, and packing them is quickest for many at once, so this takes as many as are worth
// packing.
fn add_all(first: Distribution, parts: [Distribution]) -> Distribution {
  require not parts.is_empty()
  claim adds_all(result, first, parts)

  if is_worth_packing(first, parts) { return add_by_packing(first, combine(parts)) }
  if parts is [only] {
    paired = add_by_pairing(first, only)
    proof add_only_part(first, parts, paired)
    return paired
  }

  half = parts.size / 2
  halfway = add_all(first, parts[..half])
  whole = add_all(halfway, parts[half..])
  proof add_by_halves(first, parts, half, halfway, whole)
  whole
}

// Packing needs room for every step up to the highest score, even if no guess gets it. The answer
// only affects time and memory.
fn is_worth_packing(first: Distribution, parts: [Distribution]) -> Bool {
  var step = gcd_with_scores(0, first)
  for part in parts { step = gcd_with_scores(step, part) }
  steps = (highest(first) + parts.sum(part => highest(part))).units / max(step, 1) + 1
  limbs = (first.total.bit_length() + parts.sum(part => part.total.bit_length())).ceil_div(64)

  // Pairing would take at least `first.ways.size * scores` pairs.
  scores = parts.sum(part => part.ways.size)
  steps <= most_steps_per_score * (first.ways.size + scores)
    and steps * limbs * pairs_per_packed_limb < first.ways.size * scores
}

// ---- By pairing

// It takes a time that goes by the number of pairs of scores.
fn add_by_pairing(first: Distribution, second: Distribution) -> Distribution {
  claim adds(result, first, second)

  // No pair of guesses is lost or counted twice.
  claim result.total.value() == first.total.value() * second.total.value()

  var both = Distribution()
  entries = first.ways.entry_list()
  for at, entry in entries {
    invariant both.total.value()
      == entries[..at].sum(done => done.value.value()) * second.total.value()

    // Each pair lands on the sum of its two scores.
    invariant every sum: AnyScore {
      both.ways_of(sum.points) == pairs_making(sum.points, entries[..at], second)
    }

    add_pairs(edit both, entry.key, entry.value, second)
  }

  proof pairs_add_up(first, second, both)
  both
}

// The ways to get one of the first scores, and the rest of the sum from the second exercise.
spec fn pairs_making(sum: Points, firsts: [MapEntry<Points, Nat>], second: Distribution) -> Int {
  firsts.sum(first => first.value.value() * second.ways_of(sum - first.key))
}

// Counts each of these guesses, which get `score`, together with each guess at another exercise.
fn add_pairs(edit both: Distribution, score: Points, guesses: Nat, other: Distribution) {
  claim both.total.value() == (old both.total).value() + guesses.value() * other.total.value()
  claim every sum: AnyScore {
    both.ways_of(sum.points)
      == (old both).ways_of(sum.points) + guesses.value() * other.ways_of(sum.points - score)
  }

  entries = other.ways.entry_list()
  for at, entry in entries {
    invariant both.total.value()
      == (old both.total).value() + guesses.value() * entries[..at].sum(done => done.value.value())

    invariant every sum: AnyScore {
      both.ways_of(sum.points)
        == (old both).ways_of(sum.points)
          + guesses.value() * listed_ways(entries[..at], sum.points - score)
    }

    both.add(score + entry.key, guesses.mul(entry.value))
  }

  prove every sum: AnyScore {
    listed_ways(entries, sum.points - score) == other.ways_of(sum.points - score)
  } by {
    ways_are_listed(other, sum.points - score)
  }
}

// ---- By packing

// It takes a time that goes by the range of the scores, and not by their pairs.
fn add_by_packing(first: Distribution, second: Distribution) -> Distribution {
  claim adds(result, first, second)

  step = max(gcd_with_scores(gcd_with_scores(0, first), second), 1)
  first_bits = first.total.bit_length()
  second_bits = second.total.bit_length()
  width = (first_bits + second_bits + 63) / 64
  proof packing.both_fit(first.total.value(), first_bits, second.total.value(), second_bits)

  firsts = by_steps(first, step)
  seconds = by_steps(second, step)
  counts = packing.count_sums(firsts, seconds, width)
  both = of_steps(counts, step)
  proof steps_add_up(first, second, both, firsts, seconds, counts, step, width)
  both
}

// The most hundredths that go evenly into `so_far` and every score. It's 0 if they all are.
fn gcd_with_scores(so_far: Size, scores: Distribution) -> Size {
  claim divides(result, so_far)
  claim every score, _ in scores.ways { divides(result, score.units) }

  var step = so_far
  listed = scores.ways.keys()
  for at, score in listed {
    invariant divides(step, so_far) and every done in listed[..at] { divides(step, done.units) }

    step = step.gcd(score.units)
  }

  step
}

fn highest(scores: Distribution) -> Points { scores.ways.keys().max() else 0 }

// The ways to score 0 steps, 1 step, and so on.
fn by_steps(scores: Distribution, step: Size) -> List<Nat> {
  require step > 0, scores.ways.keys().all(score => score >= 0)
  proved require every score, _ in scores.ways { score.units % step == 0 }
  claim has_steps(scores, result, step)

  List.filled_by(
    highest(scores).units / step + 1,
    steps => scores.ways.get(Points.units(steps * step)) else Nat.zero(),
  )
}

fn of_steps(counts: [Nat], step: Size) -> Distribution {
  require step > 0
  claim has_steps(result, counts, step)

  var scores = Distribution()
  for steps, count in counts {
    invariant has_steps(scores, counts[..steps], step)

    scores.add(Points.units(steps * step), count)
  }

  scores
}
