// How many sensible guesses get each score, for one exercise or a whole quiz.
import big { Nat }
import ./fraction { Fraction, nat }
import ./points { Points }

// A score's chance is its ways out of the total, so the claim says that the chances add up to one.
pub type Distribution {
  pub readonly ways: Map<Points, Nat> = Map(),
  pub readonly total: Nat = Nat.zero(),
}
  claim @total.value() == @ways.values().sum(count => count.value())

pub spec fn Distribution.ways_of(self, score: Points) -> Int {
  if @ways.get(score) is some(count) { count.value() } else { 0 }
}

pub fn Distribution.new() -> Distribution {
  claim result.total.value() == 0 and result.ways.is_empty()

  Distribution {}
}

// Counts more guesses that get this score.
pub fn Distribution.add(edit self, score: Points, guesses: Nat) {
  claim @total.value() == (old @total).value() + guesses.value()
  claim @ways_of(score) == (old self).ways_of(score) + guesses.value()
  claim every other: Points {
    other == score or @ways_of(other) == (old self).ways_of(other)
  }

  if guesses.is_zero() { return }
  edit count = @ways.get_or_insert(score, Nat.zero())
  count = count.add(guesses)
  @total = @total.add(guesses)
}

// The scores for doing both exercises, where any guess at one can go with any guess at the other.
pub fn Distribution.plus(self, other: Distribution) -> Distribution {
  // No pair of guesses is lost or counted twice.
  claim result.total.value() == @total.value() * other.total.value()

  var both = Distribution()
  entries = @ways.entry_list()
  for at, entry in entries {
    invariant both.total.value()
      == entries[..at].sum(done => done.value.value()) * other.total.value()

    both.add_pairs(entry.key, entry.value, other)
  }

  both
}

// Counts each of these guesses, which get `score`, together with each guess at another exercise.
fn Distribution.add_pairs(edit self, score: Points, guesses: Nat, other: Distribution) {
  claim @total.value() == (old @total).value() + guesses.value() * other.total.value()

  entries = other.ways.entry_list()
  for at, entry in entries {
    invariant @total.value()
      == (old @total).value() + guesses.value() * entries[..at].sum(done => done.value.value())

    @add(score + entry.key, guesses.mul(entry.value))
  }
}

// The scores for doing all of the exercises.
pub fn combine(parts: [Distribution]) -> Distribution {
  var whole = Distribution()
  whole.add(0, nat(1))
  for part in parts { whole = whole.plus(part) }
  whole
}

// The chance of making one of this many guesses.
pub fn Distribution.chance(self, guesses: Nat) -> Fraction {
  Fraction { numerator: guesses, denominator: @total }
}

pub spec fn Distribution.ways_to_reach(self, mark: Points) -> Int {
  @ways.entry_list().sum(entry => if entry.key >= mark { entry.value.value() } else { 0 })
}

// The chance that a guess scores `mark` or more.
pub fn Distribution.chance_to_reach(self, mark: Points) -> Fraction {
  claim result.numerator.value() == @ways_to_reach(mark) and result.denominator == @total

  var reaching = Nat.zero()
  for score, count in @ways {
    if score >= mark { reaching = reaching.add(count) }
  }

  @chance(reaching)
}

// The average score, in points.
pub fn Distribution.average(self) -> Fraction {
  var hundredths = Nat.zero()
  for score, count in @ways { hundredths = hundredths.add(count.mul(nat(score.units))) }
  Fraction { numerator: hundredths, denominator: @total.mul(nat(100)) }
}
