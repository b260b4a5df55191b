// Exact fractions, for chances and averages. Nothing is rounded until it's printed.
import big { Nat }

// It needn't be in lowest terms, so use `compare` and not `==`.
pub data Fraction { numerator: Nat, denominator: Nat } where not denominator.is_zero()

pub fn nat(n: Int) -> Nat {
  require n >= 0
  claim result.value() == n

  Nat.from_u64(u64(n))
}

pub fn Fraction.new(numerator: Int, denominator: Int) -> Fraction {
  Fraction { numerator: nat(numerator), denominator: nat(denominator) }
}

pub spec fn Fraction.is_above(self, other: Fraction) -> Bool {
  @numerator.value() * other.denominator.value() > other.numerator.value() * @denominator.value()
}

// Returns -1, 0 or 1, as this fraction is less than, equal to or greater than the other.
pub fn Fraction.compare(self, other: Fraction) -> Int {
  claim (result > 0) == @is_above(other) and (result < 0) == other.is_above(self)

  @numerator.mul(other.denominator).compare(other.numerator.mul(@denominator))
}

// The position of the largest, or of the first of those that tie for it.
pub fn first_largest(fractions: [Fraction]) -> Size {
  require not fractions.is_empty()
  claim result < fractions.size
  claim every fraction in fractions { not fraction.is_above(fractions[result]) }
  claim every at in 0..result { fractions[result].is_above(fractions[at]) }

  var largest: Size = 0
  for at, fraction in fractions {
    invariant largest < fractions.size and largest <= at
    invariant every done in 0..at { not fractions[done].is_above(fractions[largest]) }

    if fraction.compare(fractions[largest]) > 0 { largest = at }
  }

  largest
}

// In lowest terms, as in "3/8" or "1".
pub fn Fraction.exact(self) -> Text {
  common = @numerator.gcd(@denominator)
  top = quotient(@numerator, common)
  bottom = quotient(@denominator, common)
  if bottom == nat(1) { "{top}" } else { "{top}/{bottom}" }
}

// Rounded half up to two places, as in "0.38".
pub fn Fraction.rounded(self) -> Text {
  hundredths = quotient(@numerator.mul(nat(200)).add(@denominator), @denominator.mul(nat(2)))
  digits = hundredths.decimal().pad_start(3, '0')
  "{digits[..digits.size - 2]}.{digits[digits.size - 2..]}"
}

// As in "37.50%". Rounding never makes a chance look impossible or certain when it isn't.
pub fn Fraction.percent(self) -> Text {
  digits = Fraction { ..self, numerator: @numerator.mul(nat(100)) }.rounded()
  if digits == "0.00" and not @numerator.is_zero() { return "<0.01%" }
  if digits == "100.00" and @numerator != @denominator { return ">99.99%" }
  "{digits}%"
}

fn quotient(dividend: Nat, divisor: Nat) -> Nat {
  division = dividend.div_rem(divisor) else panic("a denominator isn't zero")
  division.quotient
}
