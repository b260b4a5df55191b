// Polynomials in one variable, x, with whole coefficients of any size.
import big { Integer, Nat }
import ./budget { Budget }
import ./sheets { is_histogram }

part proofs/polynomial

// The coefficients start with the constant one.
pub data Polynomial { coefficients: List<Integer> = [] }

// Any whole number, where `every x: Int` would stop at 64 bits.
pub spec data AnyNumber { value: Int }

// The polynomial's value at x.
pub spec fn Polynomial.at(self, x: Int) -> Int { value_at(@coefficients, x) }

pub spec fn value_at(coefficients: [Integer], x: Int) -> Int {
  constant = coefficients.first() else return 0
  constant.value() + x * value_at(coefficients[1..], x)
}

// It's the sum of x to the power of each of the numbers.
pub spec fn Polynomial.enumerates(self, numbers: [Int]) -> Bool {
  (every number in numbers { number >= 0 })
    and (every x: AnyNumber { @at(x.value) == numbers.sum(number => x.value.power(number)) })
}

pub spec data AnyNumbers { values: List<Int> }

pub fn Polynomial.of(coefficients: [Int]) -> Polynomial {
  claim if coefficients == [1] {
    every x: AnyNumber { result.at(x.value) == 1 }
  }

  Polynomial { coefficients: coefficients.map(n => Integer.from_int(n)) }
}

// About how many 64-bit numbers it takes up. A coefficient has some besides its digits.
pub fn Polynomial.footprint(self) -> Int {
  @coefficients.sum(coefficient => 5 + coefficient.magnitude.limbs.size)
}

// Adds `other` times `factor` times x to the `power`.
pub fn Polynomial.add(edit self, other: Polynomial, factor: Int = 1, power: Size = 0) {
  claim every x: AnyNumber {
    @at(x.value) == (old self).at(x.value) + other.at(x.value) * factor * x.value.power(power)
  }

  spec before = @coefficients
  @coefficients.grow_to(
    max(@coefficients.size, other.coefficients.size + power),
    Integer.from_int(0),
  )
  for at, coefficient in other.coefficients {
    invariant every i in 0..@coefficients.size {
      @coefficients[i].value()
        == term(before, i)
          + if i < at + power { factor * term(other.coefficients, i - power) } else { 0 }
    }

    edit sum = @coefficients[at + power]
    sum = if factor == 1 { sum.add(coefficient) } else { sum.add(coefficient.mul_int(factor)) }
  }

  prove every x: AnyNumber {
    @at(x.value) == value_at(before, x.value) + other.at(x.value) * factor * x.value.power(power)
  } by {
    values_add(before, other.coefficients, factor, power, @coefficients, x.value)
  }
}

pub fn Polynomial.scale(edit self, factor: Int) {
  claim every x: AnyNumber { @at(x.value) == (old self).at(x.value) * factor }

  spec before = @coefficients
  for edit coefficient in @coefficients { coefficient = coefficient.mul_int(factor) }
  prove every x: AnyNumber { @at(x.value) == value_at(before, x.value) * factor } by {
    values_add([], before, factor, 0, @coefficients, x.value)
  }
}

// Multiplies by `constant + slope * x`.
pub fn Polynomial.times_linear(self, constant: Int, slope: Int) -> Polynomial {
  claim every x: AnyNumber {
    result.at(x.value) == @at(x.value) * (constant + slope * x.value)
  }

  var product = Polynomial {}
  product.add(self, constant)
  product.add(self, slope, power: 1)
  product
}

// Puts x - 1 in place of x, by Horner's rule.
pub fn Polynomial.at_x_minus_one(self, edit budget: Budget) -> Polynomial {
  claim if succeeds {
    every x: AnyNumber { result.at(x.value) == @at(x.value - 1) }
  }

  var shifted = Polynomial {}
  for at, coefficient in reverse @coefficients {
    invariant every x: AnyNumber {
      shifted.at(x.value) == value_at(@coefficients[at..], x.value - 1)
    }

    budget.spend(shifted.footprint())
    if not shifted.coefficients.is_empty() { shifted = shifted.times_linear(-1, 1) }
    shifted.add(Polynomial { coefficients: [coefficient] })
  }

  shifted
}

// The coefficients of a polynomial that counts things.
pub fn Polynomial.counts(self) -> List<Nat> {
  require @coefficients.all(coefficient => not coefficient.negative)
  claim every numbers: AnyNumbers {
    if @enumerates(numbers.values) { is_histogram(result, numbers.values) }
  } by {
    coefficients_count(self, numbers.values, result)
  }

  @coefficients.map(coefficient => coefficient.magnitude)
}

expect Polynomial.of([1, 2]).times_linear(3, 1) == Polynomial.of([3, 7, 2])

test "putting x - 1 in place of x" {
  var budget = Budget(line: 1)
  expect Polynomial.of([6, 6, 3, 1]).at_x_minus_one(edit budget) == Polynomial.of([2, 3, 0, 1])
}
