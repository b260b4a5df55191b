// How many sensible guesses get each score, for one exercise or a whole quiz.
import big { Nat }
import ./fraction { Fraction, nat }
import ./points { Points }

part proofs/distribution

// A score's chance is its ways out of the total, so the claim says that the chances add up to one.
pub type Distribution {
  pub readonly ways: Map<Points, Nat> = Map(),
  pub readonly total: Nat = Nat.zero(),
}
  claim @total.value() == @ways.values().sum(count => count.value())

pub spec fn Distribution.ways_of(self, score: Points) -> Int {
  if @ways.get(score) is some(count) { count.value() } else { 0 }
}

// Any score at all, where `every score: Points` would stop at 64 bits.
pub spec data AnyScore { points: Points }

// `guesses` has one item for each guess, which is its score. This counts each of them once, under
// that score, and counts nothing else.
pub spec fn Distribution.describes(self, guesses: [Points]) -> Bool {
  opaque
  every score: AnyScore {
    @ways_of(score.points) == guesses.count(got => got == score.points)
  }
}

pub fn Distribution.new() -> Distribution {
  claim result.total.value() == 0 and result.ways.is_empty()

  Distribution {}
}

// Counts more guesses that get this score.
pub fn Distribution.add(edit self, score: Points, guesses: Nat) {
  claim @total.value() == (old @total).value() + guesses.value()
  claim @ways_of(score) == (old self).ways_of(score) + guesses.value()
  claim every other: AnyScore {
    other.points == score or @ways_of(other.points) == (old self).ways_of(other.points)
  }

  if guesses.is_zero() { return }
  edit count = @ways.get_or_insert(score, Nat.zero())
  count = count.add(guesses)
  @total = @total.add(guesses)
}

// The chance of making one of this many guesses.
pub fn Distribution.chance(self, guesses: Nat) -> Fraction {
  claim result.numerator == guesses and result.denominator == @total

  Fraction { numerator: guesses, denominator: @total }
}

pub spec fn Distribution.ways_to_reach(self, mark: Points) -> Int {
  @ways.entry_list().sum(entry => if entry.key >= mark { entry.value.value() } else { 0 })
}

// The chance that a guess scores `mark` or more.
pub fn Distribution.chance_to_reach(self, mark: Points) -> Fraction {
  claim result.numerator.value() == @ways_to_reach(mark) and result.denominator == @total

  var reaching = Nat.zero()
  for score, count in @ways {
    if score >= mark { reaching = reaching.add(count) }
  }

  @chance(reaching)
}

// All the guesses' scores added up, in hundredths.
pub spec fn Distribution.hundredths(self) -> Int {
  @ways.entry_list().sum(entry => entry.value.value() * entry.key.units)
}

pub fn Distribution.points_in_hundredths(self) -> Nat {
  claim result.value() == @hundredths()

  var hundredths = Nat.zero()
  for score, count in @ways { hundredths = hundredths.add(count.mul(nat(score.units))) }
  hundredths
}

// The average score, in points.
pub fn Distribution.average(self) -> Fraction {
  claim result.numerator.value() == @hundredths()
    and result.denominator.value() == @total.value() * 100

  Fraction { numerator: @points_in_hundredths(), denominator: @total.mul(nat(100)) }
}

// How much of the full marks a guess gets, on average.
pub fn Distribution.share(self, full_marks: Points) -> Fraction {
  claim result.numerator.value() == @hundredths()
    and result.denominator.value() == @total.value() * full_marks.units

  Fraction { numerator: @points_in_hundredths(), denominator: @total.mul(nat(full_marks.units)) }
}
