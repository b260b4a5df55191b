// How a polynomial's values follow from its coefficients, and its coefficients from its values.
part of polynomial

import ./sums

// The coefficient of x to this power.
spec fn term(coefficients: [Integer], power: Int) -> Int {
  if 0 <= power < coefficients.size { coefficients[power].value() } else { 0 }
}

// The value of the terms from this power on, divided by x to that power.
spec fn value_from(coefficients: [Integer], power: Int, x: Int) -> Int {
  decreases coefficients.size - power
  claim if 0 <= power <= coefficients.size { result == value_at(coefficients[power..], x) }

  if power >= coefficients.size { return 0 }
  term(coefficients, power) + x * value_from(coefficients, power + 1, x)
}

proof fn values_add(a: [Integer], b: [Integer], factor: Int, power: Int, sum: [Integer], x: Int) {
  require power >= 0, sum.size >= a.size, sum.size >= b.size + power
  require every i in 0..sum.size { sum[i].value() == term(a, i) + factor * term(b, i - power) }
  claim value_at(sum, x) == value_at(a, x) + value_at(b, x) * factor * x.power(power)

  values_add_from(a, b, factor, power, sum, x, 0)
  low_terms_are_zero(b, power, x)
}

proof fn values_add_from(
  a: [Integer],
  b: [Integer],
  factor: Int,
  power: Int,
  sum: [Integer],
  x: Int,
  from: Int,
) {
  require power >= 0, from >= 0, sum.size >= a.size, sum.size >= b.size + power
  require every i in 0..sum.size { sum[i].value() == term(a, i) + factor * term(b, i - power) }
  decreases sum.size - from
  claim value_from(sum, from, x) == value_from(a, from, x) + factor * value_from(b, from - power, x)

  if from < sum.size { values_add_from(a, b, factor, power, sum, x, from + 1) }
}

proof fn low_terms_are_zero(coefficients: [Integer], power: Int, x: Int) {
  require power >= 0
  decreases power
  claim value_from(coefficients, -power, x) == value_at(coefficients, x) * x.power(power)

  if power > 0 { low_terms_are_zero(coefficients, power - 1, x) }
}

// Like `value_from`, for the sum of x to the power of each number.
pub spec fn powers_from(numbers: [Int], power: Int, x: Int) -> Int {
  numbers.sum(number => if number >= power { x.power(number - power) } else { 0 })
}

pub proof fn split_lowest_power(numbers: [Int], power: Int, x: Int) {
  claim powers_from(numbers, power, x)
    == numbers.count(number => number == power) + x * powers_from(numbers, power + 1, x)

  sums.sum_plus_scaled(
    numbers,
    number => if number == power { 1 } else { 0 },
    x,
    number => if number >= power + 1 { x.power(number - (power + 1)) } else { 0 },
    number => if number >= power { x.power(number - power) } else { 0 },
  )
}

// Two polynomials with the same values have the same constant, since every x divides the constants'
// difference. Take that away, divide by x, and go on to the next power.
proof fn agree_from(polynomial: Polynomial, numbers: [Int], power: Int, x: Int) {
  require polynomial.enumerates(numbers), power >= 0, x >= 1
  decreases (power, 0)
  claim value_from(polynomial.coefficients, power, x) == powers_from(numbers, power, x)

  if power == 0 {
    spec named = AnyNumber { value: x }
    prove polynomial.at(named.value) == numbers.sum(number => named.value.power(number))
  } else {
    agree_from(polynomial, numbers, power - 1, x)
    agree_at(polynomial, numbers, power - 1)
    split_lowest_power(numbers, power - 1, x)
  }
}

proof fn agree_at(polynomial: Polynomial, numbers: [Int], power: Int) {
  require polynomial.enumerates(numbers), power >= 0
  decreases (power, 1)
  claim term(polynomial.coefficients, power) == numbers.count(number => number == power)

  gap = term(polynomial.coefficients, power) - numbers.count(number => number == power)
  x = max(gap, -gap) + 1
  agree_from(polynomial, numbers, power, x)
  split_lowest_power(numbers, power, x)
}

proof fn coefficients_count(polynomial: Polynomial, numbers: [Int], counts: [Nat]) {
  require polynomial.enumerates(numbers), counts.size == polynomial.coefficients.size
  require every power, count in counts { count.value() == polynomial.coefficients[power].value() }
  claim is_histogram(counts, numbers)

  prove every number in numbers { number < counts.size } by {
    agree_at(polynomial, numbers, number)
  }
}
