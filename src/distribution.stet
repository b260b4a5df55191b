// How many sensible guesses get each score, for one exercise or a whole quiz.
import big { Nat }
import ./fraction { Fraction, nat }
import ./packing
import ./points { Points }

part proofs/distribution, proofs/combining, proofs/regrouping

// Packing isn't used if it would leave more room than this for each score that's there.
const most_steps_per_score = 8

// By measurement, packing and multiplying one 64-bit limb takes about as long as this many pairs.
const pairs_per_packed_limb = 3

// A score's chance is its ways out of the total, so the claim says that the chances add up to one.
pub type Distribution {
  pub readonly ways: Map<Points, Nat> = Map(),
  pub readonly total: Nat = Nat.zero(),
}
  claim @total.value() == @ways.values().sum(count => count.value())

pub spec fn Distribution.ways_of(self, score: Points) -> Int {
  if @ways.get(score) is some(count) { count.value() } else { 0 }
}

// Any score at all, where `every score: Points` would stop at 64 bits.
pub spec data AnyScore { points: Points }

// `guesses` has one item for each guess, which is its score. This counts each of them once, under
// that score, and counts nothing else.
pub spec fn Distribution.describes(self, guesses: [Points]) -> Bool {
  opaque
  every score: AnyScore {
    @ways_of(score.points) == guesses.count(got => got == score.points)
  }
}

// The score of each pair of guesses, one from each list.
pub spec fn pair_up(firsts: [Points], seconds: [Points]) -> List<Points> {
  firsts.flat_map(first => seconds.map(second => first + second))
}

// The score of each way to make one guess at every part.
pub spec fn all_together(parts: [List<Points>]) -> List<Points> {
  last = parts.last() else return [0]
  pair_up(all_together(parts[..parts.size - 1]), last)
}

pub fn Distribution.new() -> Distribution {
  claim result.total.value() == 0 and result.ways.is_empty()

  Distribution {}
}

// Counts more guesses that get this score.
pub fn Distribution.add(edit self, score: Points, guesses: Nat) {
  claim @total.value() == (old @total).value() + guesses.value()
  claim @ways_of(score) == (old self).ways_of(score) + guesses.value()
  claim every other: AnyScore {
    other.points == score or @ways_of(other.points) == (old self).ways_of(other.points)
  }

  if guesses.is_zero() { return }
  edit count = @ways.get_or_insert(score, Nat.zero())
  count = count.add(guesses)
  @total = @total.add(guesses)
}

// The scores for doing both exercises, where any guess at one can go with any guess at the other.
pub fn Distribution.plus(self, other: Distribution) -> Distribution {
  // No pair of guesses is lost or counted twice.
  claim result.total.value() == @total.value() * other.total.value()

  // Each pair lands on the sum of its two scores.
  claim every sum: AnyScore {
    result.ways_of(sum.points) == pairs_making(sum.points, @ways.entry_list(), other)
  }

  var both = Distribution()
  entries = @ways.entry_list()
  for at, entry in entries {
    invariant both.total.value()
      == entries[..at].sum(done => done.value.value()) * other.total.value()

    invariant every sum: AnyScore {
      both.ways_of(sum.points) == pairs_making(sum.points, entries[..at], other)
    }

    both.add_pairs(entry.key, entry.value, other)
  }

  both
}

// The ways to get one of the first scores, and the rest of the sum from the second exercise.
pub spec fn pairs_making(
  sum: Points,
  firsts: [MapEntry<Points, Nat>],
  second: Distribution,
) -> Int {
  firsts.sum(first => first.value.value() * second.ways_of(sum - first.key))
}

// Counts each of these guesses, which get `score`, together with each guess at another exercise.
fn Distribution.add_pairs(edit self, score: Points, guesses: Nat, other: Distribution) {
  claim @total.value() == (old @total).value() + guesses.value() * other.total.value()
  claim every sum: AnyScore {
    @ways_of(sum.points)
      == (old self).ways_of(sum.points) + guesses.value() * other.ways_of(sum.points - score)
  }

  entries = other.ways.entry_list()
  for at, entry in entries {
    invariant @total.value()
      == (old @total).value() + guesses.value() * entries[..at].sum(done => done.value.value())

    invariant every sum: AnyScore {
      @ways_of(sum.points)
        == (old self).ways_of(sum.points)
          + guesses.value() * listed_ways(entries[..at], sum.points - score)
    }

    @add(score + entry.key, guesses.mul(entry.value))
  }

  prove every sum: AnyScore {
    listed_ways(entries, sum.points - score) == other.ways_of(sum.points - score)
  } by {
    ways_are_listed(other, sum.points - score)
  }
}

pub spec data AnyGuesses { by_part: List<List<Points>> }

pub spec fn all_describe(parts: [Distribution], by_part: [List<Points>]) -> Bool {
  parts.size == by_part.size and every at, part in parts { part.describes(by_part[at]) }
}

// The scores for doing all of the exercises.
pub fn combine(parts: [Distribution]) -> Distribution {
  claim every guesses: AnyGuesses {
    if all_describe(parts, guesses.by_part) { result.describes(all_together(guesses.by_part)) }
  }

  // With no exercises there's one guess, and it scores 0.
  if parts.is_empty() { return Distribution.of_steps([nat(1)], step: 1) }
  if parts is [only] { return only }

  half = parts.size / 2
  first = combine(parts[..half])
  whole = first.plus_all(parts[half..])
  proof halves_make_whole(parts, half, first, whole)
  whole
}

// The scores for doing these exercises as well. Pairing scores is quickest an exercise at a time,
// and packing them is quickest for many at once, so this takes as many as are worth packing.
fn Distribution.plus_all(self, parts: [Distribution]) -> Distribution {
  require not parts.is_empty()
  claim result.adds_all(self, parts)

  if @is_worth_packing(parts) { return @plus_by_packing(combine(parts)) }
  if parts is [only] {
    paired = @plus(only)
    proof add_only_part(self, parts, paired)
    return paired
  }

  half = parts.size / 2
  halfway = @plus_all(parts[..half])
  whole = halfway.plus_all(parts[half..])
  proof add_by_halves(self, parts, half, halfway, whole)
  whole
}

// Packing needs room for every step up to the highest score, even if no guess gets it. The answer
// only affects time and memory.
fn Distribution.is_worth_packing(self, parts: [Distribution]) -> Bool {
  var step = @common_step(0)
  for part in parts { step = part.common_step(step) }
  steps = (@highest() + parts.sum(part => part.highest())).units / max(step, 1) + 1
  limbs = (@total.bit_length() + parts.sum(part => part.total.bit_length())).ceil_div(64)

  // Pairing would take at least `@ways.size * scores` pairs.
  scores = parts.sum(part => part.ways.size)
  steps <= most_steps_per_score * (@ways.size + scores)
    and steps * limbs * pairs_per_packed_limb < @ways.size * scores
}

// It gives what `plus` does, in a time that goes by the range of the scores and not by their pairs.
fn Distribution.plus_by_packing(self, other: Distribution) -> Distribution {
  claim result.adds(self, other)

  step = max(other.common_step(@common_step(0)), 1)
  bits = @total.bit_length()
  other_bits = other.total.bit_length()
  width = (bits + other_bits + 63) / 64
  proof packing.both_fit(@total.value(), bits, other.total.value(), other_bits)

  firsts = @by_steps(step)
  seconds = other.by_steps(step)
  counts = packing.count_sums(firsts, seconds, width)
  both = Distribution.of_steps(counts, step)
  proof steps_add_up(self, other, both, firsts, seconds, counts, step, width)
  both
}

// The most hundredths that go evenly into `so_far` and every score. It's 0 if they all are.
fn Distribution.common_step(self, so_far: Size) -> Size {
  claim divides(result, so_far)
  claim every score, _ in @ways { divides(result, score.units) }

  var step = so_far
  scores = @ways.keys()
  for at, score in scores {
    invariant divides(step, so_far) and every done in scores[..at] { divides(step, done.units) }

    step = step.gcd(score.units)
  }

  step
}

fn Distribution.highest(self) -> Points { @ways.keys().max() else 0 }

// The ways to score 0 steps, 1 step, and so on.
fn Distribution.by_steps(self, step: Size) -> List<Nat> {
  require step > 0, @ways.keys().all(score => score >= 0)
  proved require every score, _ in @ways { score.units % step == 0 }
  claim @has_steps(result, step)

  List.filled_by(
    @highest().units / step + 1,
    steps => @ways.get(Points.units(steps * step)) else Nat.zero(),
  )
}

fn Distribution.of_steps(counts: [Nat], step: Size) -> Distribution {
  require step > 0
  claim result.has_steps(counts, step)

  var scores = Distribution()
  for steps, count in counts {
    invariant scores.has_steps(counts[..steps], step)

    scores.add(Points.units(steps * step), count)
  }

  scores
}

// The chance of making one of this many guesses.
pub fn Distribution.chance(self, guesses: Nat) -> Fraction {
  claim result.numerator == guesses and result.denominator == @total

  Fraction { numerator: guesses, denominator: @total }
}

pub spec fn Distribution.ways_to_reach(self, mark: Points) -> Int {
  @ways.entry_list().sum(entry => if entry.key >= mark { entry.value.value() } else { 0 })
}

// The chance that a guess scores `mark` or more.
pub fn Distribution.chance_to_reach(self, mark: Points) -> Fraction {
  claim result.numerator.value() == @ways_to_reach(mark) and result.denominator == @total

  var reaching = Nat.zero()
  for score, count in @ways {
    if score >= mark { reaching = reaching.add(count) }
  }

  @chance(reaching)
}

// All the guesses' scores added up, in hundredths.
pub spec fn Distribution.hundredths(self) -> Int {
  @ways.entry_list().sum(entry => entry.value.value() * entry.key.units)
}

pub fn Distribution.points_in_hundredths(self) -> Nat {
  claim result.value() == @hundredths()

  var hundredths = Nat.zero()
  for score, count in @ways { hundredths = hundredths.add(count.mul(nat(score.units))) }
  hundredths
}

// The average score, in points.
pub fn Distribution.average(self) -> Fraction {
  claim result.numerator.value() == @hundredths()
    and result.denominator.value() == @total.value() * 100

  Fraction { numerator: @points_in_hundredths(), denominator: @total.mul(nat(100)) }
}

// How much of the full marks a guess gets, on average.
pub fn Distribution.share(self, full_marks: Points) -> Fraction {
  claim result.numerator.value() == @hundredths()
    and result.denominator.value() == @total.value() * full_marks.units

  Fraction { numerator: @points_in_hundredths(), denominator: @total.mul(nat(full_marks.units)) }
}
